import ./samples { Short, air_at, at_second, evening, show_of, with_spares }

test "every part airs in order, with each introduction just before its report" {
  var show = show_of(evening), cues = List<Text>()
  while show.next_cue() is some(cue) {
    cues.push(if cue.part is :intro { "({cue.slug})" } else { "{cue.slug}" })
    show.air(cue, at_second(cues.size))
  }

  expect cues.join(" ") == "headlines (fire) fire council panda ads (sport) sport weather end"
  expect show.aired[1] == Airing { slug: "fire", at: at_second(2), report_at: at_second(3) }
  expect show.is_over()
}

test "nothing airs out of turn" {
  var show = show_of(evening)
  air_at(edit show, [0])
  slug: Slug = each("headlines", "fire", "council")
  expect show.air(Cue { slug, part: :main }, at_second(30)) fails :out_of_turn(_)
}

test "a show needs an end, and a slug for each item" {
  planned = show_of(evening).items
  expect Show.new([]) fails :no_end
  expect Show.new(planned[..2]) fails :no_end
  expect Show.new(planned + planned) fails :in_use("headlines")
}

test "only stories start out floated, and not those that are in the order" {
  planned = show_of(evening).items
  expect Show.new(planned[1..], [planned[0], planned[0]]) fails :in_use("headlines")
  expect Show.new(planned, [planned[0]]) fails :in_use("headlines")
  expect Show.new(planned[5..], [planned[4]]) fails :is_break("ads")
}

test "a floated story can't be moved or be a neighbor, and keeps its slug" {
  var show = show_of(with_spares)
  change: Change = each(
    :move("otter", :after("fire")),
    :move("fire", :after("otter")),
    :unfloat("cats", :after("otter")),
    :swap("cats", "otter"),
    :swap("otter", "otter"),
    :unfloat("otter", :before("otter")),
    :insert("moose", Story { length: 10 }, :before("otter")),
    :insert("otter", Story { length: 10 }, :after("fire")),
  )
  expect show.change(change) fails :is_floated("otter")
}

fn Show.slugs(self) -> List<Text> { @items.map(item => "{item.slug}") }

test "the place just behind the next story is the first that can change" {
  var show = show_of(evening)
  air_at(edit show, [0])
  expect show.change(:move("sport", :before("fire"))) fails :too_late_for(_)
  expect show.change(:move("fire", :after("panda"))) fails :too_late("fire")
  show.change(:move("sport", :after("fire")))
  expect show.slugs().join(" ") == "headlines fire sport council panda ads weather end"
  expect show.items[2].has_intro()
}

test "a drop of several stories is refused whole" {
  var show = show_of(evening)
  air_at(edit show, [0])
  expect show.change(:drop(["panda", "fire"])) fails :too_late("fire")
  expect show.change(:drop(["panda", "ads"])) fails :is_break("ads")
  expect show.change(:drop(["panda", "otter"])) fails :unknown("otter")
  expect show.items == show_of(evening).items
}

test "floated stories join the list in running order, just as they were" {
  earlier = show_of(with_spares)
  var show = copy earlier
  show.change(:float(["panda", "fire", "panda"]))
  expect show.slugs().join(" ") == "lead ads weather end"
  expect show.floated == earlier.floated + earlier.items[1..3]
}

test "a float of several stories is refused whole" {
  var show = show_of(with_spares)
  air_at(edit show, [0])
  earlier = copy show
  expect show.change(:float(["panda", "fire"])) fails :too_late("fire")
  expect show.change(:float(["panda", "lead"])) fails :too_late("lead")
  expect show.change(:float(["panda", "ads"])) fails :is_break("ads")
  expect show.change(:float(["panda", "moose"])) fails :unknown("moose")
  expect show.change(:float(["panda", "cats"])) fails :is_floated("cats")
  expect show == earlier
}

test "a drop takes floated stories too, and frees their slugs" {
  var show = show_of(with_spares)
  expect show.change(:drop(["cats", "ads"])) fails :is_break("ads")
  expect show == show_of(with_spares)

  show.change(:drop(["cats", "weather"]))
  show.change(:insert("cats", Story { length: 10 }, :after("lead")))
  expect show.slugs().join(" ") == "lead cats fire panda ads end"
  expect show.floated.map(story => story.slug) == ["otter", "chess"]
}

test "a floated story can be dropped until the show is over" {
  var show = show_of("story a 0:10\nstory b 0:10 floated\nstory c 0:10 floated\nend at 0:10")
  air_at(edit show, [0])
  show.change(:drop(["b"]))
  air_at(edit show, [10])
  expect show.change(:drop(["c"])) fails :show_is_over
}

test "a story comes back unchanged, wherever an insert could go" {
  var show = show_of(with_spares)
  air_at(edit show, [0])
  expect show.change(:unfloat("cats", :before("fire"))) fails :too_late_for(_)
  expect show.change(:unfloat("cats", :after("end"))) fails :no_end
  expect show.change(:unfloat(each("panda", "ads", "moose"), :after("fire"))) fails :not_floated(_)

  show.change(:unfloat("cats", :after("fire")))
  expect show.slugs().join(" ") == "lead fire cats panda ads weather end"
  expect show.items[2] == show_of(with_spares).floated[1]
  expect show.floated.map(story => story.slug) == ["otter", "chess"]
}

test "a story takes another's place only if that one could be floated" {
  var show = show_of(with_spares)
  air_at(edit show, [0])
  earlier = copy show
  expect show.change(:swap("cats", "fire")) fails :too_late("fire")
  expect show.change(:swap("cats", "ads")) fails :is_break("ads")
  expect show.change(:swap("cats", "moose")) fails :unknown("moose")
  expect show.change(:swap("weather", "panda")) fails :not_floated("weather")
  expect show == earlier

  show.change(:swap("cats", "panda"))
  expect show.slugs().join(" ") == "lead fire cats ads weather end"
  expect show.items[2] == earlier.floated[1]
  expect show.floated == [earlier.floated[0], earlier.floated[2], earlier.items[2]]
}

test "a retime changes just the lengths that it gives, in the order or in the floated list" {
  var show = show_of(with_spares)
  show.change(:retime("fire", Lengths { report: 75 }))
  show.change(:retime("panda", Lengths { intro: 8, report: 40 }))
  show.change(:retime("cats", Lengths { intro: 2, report: 9 }))
  expect show == show_of(
    with_spares
      .replace("fire 1:00", "fire 1:15")
      .replace("panda 0:40", "panda 0:40 intro 0:08")
      .replace("cats 0:15 intro 0:05", "cats 0:09 intro 0:02")
  )
}

test "a retime to the lengths that a story has changes nothing" {
  var show = show_of(with_spares)
  show.change(:retime("fire", Lengths { intro: each(none, 10), report: 60 }))
  expect show == show_of(with_spares)
}

test "only a story that playout hasn't reached can be retimed" {
  var show = show_of(with_spares)
  air_at(edit show, [0, 30])
  earlier = copy show
  lengths = Lengths { intro: each(none, 5), report: 40 }
  expect show.change(:retime(each("lead", "fire", "panda"), lengths)) fails :too_late(_)
  expect show.change(:retime(each("ads", "end"), lengths)) fails :is_break(_)
  expect show.change(:retime("moose", lengths)) fails :unknown("moose")
  expect show == earlier
}

test "a floated story can be retimed until the show is over" {
  var show = show_of("story a 0:10\nstory b 0:10 floated\nend at 0:10")
  air_at(edit show, [0])
  show.change(:retime("b", Lengths { report: 20 }))
  air_at(edit show, [10])
  expect show.change(:retime("b", Lengths { report: 30 })) fails :show_is_over
  expect show.floated[0].length() == 20
}

type Name = a | b | c | d | e | f | g | ads | end

type Step =
  | advance
  | standby(Bool)
  | insert(Name, Spot)
  | move(Name, Spot)
  | drop(Name, Name)
  | float(Name, Name)
  | unfloat(Name, Spot)
  | swap(Name, Name)
  | retime(Name, intro: Short?, report: Short)

data Spot { neighbor: Name, is_after: Bool }

fn Name.slug(self) -> Slug { Slug.of(@name) else panic("each name is a slug") }

fn Spot.place(self) -> Place {
  if @is_after { :after(@neighbor.slug()) } else { :before(@neighbor.slug()) }
}

// The model keeps what playout has reached apart from what producers may still change.
data Model {
  reached: List<Text> = [],
  open: List<Text>,
  floated: List<Text>,
  retimed: Map<Text, Story> = Map(),
  has_aired: Bool = false,
  is_over: Bool = false,
}

fn Model.can_remove(self, story: Name) -> Bool {
  story is not :ads | :end and @open.has(story.name)
}

fn Model.can_drop(self, story: Name) -> Bool {
  @can_remove(story) or (@floated.has(story.name) and not @is_over)
}

// Each story has the same length until it's retimed.
fn Model.story(self, name: Str) -> Story { @retimed.get(name) else Story { length: 10 } }

// Puts a story at a spot, and takes it out of wherever it was.
fn Model.put(edit self, story: Name, spot: Spot) -> Bool {
  var rebuilt = List<Text>(), previous = copy (@reached.last() else ""), is_placed = false
  for name in @open {
    if spot.neighbor.name == (if spot.is_after { previous } else { name }) {
      rebuilt.push(story.name)
      is_placed = true
    }

    if name != story.name { rebuilt.push(name) }
    previous = name
  }

  if is_placed { @open = rebuilt }
  is_placed
}

fn Model.accepts(edit self, step: Step) -> Bool {
  match step {
    :advance => {
      @is_over = @open.is_empty()
      for _ in 0..min(if @reached.is_empty() { 2 } else { 1 }, @open.size) {
        @reached.push(@open.remove(0))
      }

      @has_aired = true
      true
    }
    :standby(is_on) => {
      if not @has_aired {
        @open = @reached + @open
        @reached = if is_on { [@open.remove(0)] } else { [] }
      }

      true
    }
    :insert(story, spot) => not (@reached + @open + @floated).has(story.name) and @put(story, spot)
    :move(story, spot) => @can_remove(story) and @put(story, spot)
    :drop(first, second) => {
      if not (@can_drop(first) and @can_drop(second)) { return false }
      @retimed.retain((name, _) => name != first.name and name != second.name)
      @floated.retain(name => name != first.name and name != second.name)
      @open.retain(name => name != first.name and name != second.name)
      true
    }
    :float(first, second) => {
      if not (@can_remove(first) and @can_remove(second)) { return false }
      @floated += @open.filter(name => name == first.name or name == second.name)
      @open.retain(name => not @floated.has(name))
      true
    }
    :unfloat(story, spot) => {
      if not (@floated.has(story.name) and @put(story, spot)) { return false }
      @floated.retain(name => name != story.name)
      true
    }
    :swap(story, other) => {
      if not (@floated.has(story.name) and @can_remove(other)) { return false }
      @open = @open.map(name => if name == other.name { "{story.name}" } else { name })
      @floated.retain(name => name != story.name)
      @floated.push(other.name)
      true
    }
    :retime(story, intro, report) => {
      if not @can_drop(story) { return false }
      var retimed = @story(story.name)
      retimed.length = report
      if intro is some(length) { retimed.intro = length }
      @retimed[story.name] = retimed
      true
    }
  }
}

fn Show.take_step(edit self, step: Step) {
  match step {
    :advance => {
      if not @is_over() { air_at(edit self, [0]) }
      if @is_in_intro() { air_at(edit self, [0]) }  // The model advances by whole items.
    }
    :standby(is_on) => @set_standby(is_on)
    :insert(story, spot) => @change(:insert(story.slug(), Story { length: 10 }, spot.place()))
    :move(story, spot) => @change(:move(story.slug(), spot.place()))
    :drop(first, second) => @change(:drop([first.slug(), second.slug()]))
    :float(first, second) => @change(:float([first.slug(), second.slug()]))
    :unfloat(story, spot) => @change(:unfloat(story.slug(), spot.place()))
    :swap(story, other) => @change(:swap(story.slug(), other.slug()))
    :retime(story, intro, report) => @change(:retime(story.slug(), Lengths { intro, report }))
  }
}

test "changes and takes agree with a plain model" (steps: List<Step>) {
  spares = "story f 0:10 floated\nstory g 0:10 floated\n"
  first_block = "story a 0:10\nstory b 0:10\nstory c 0:10\nbreak ads 0:10 at 1:00\n"
  var show = show_of("{spares}{first_block}story d 0:10\nend at 2:00")
  var model = Model { open: ["a", "b", "c", "ads", "d", "end"], floated: ["f", "g"] }
  for step in steps {
    var is_accepted = true
    show.take_step(step) catch _ { is_accepted = false }
    expect is_accepted == model.accepts(step)
    expect show.slugs() == model.reached + model.open
    expect show.floated.map(story => "{story.slug}") == model.floated
    for item in show.items + show.floated {
      if item.kind is :story(story) { expect story == model.story(item.slug) }
    }
  }
}

import ./samples { DrawnShow, Spares, add_spares, air_at, at_second, show_of, with_spares }
import ./timing

// The slugs that are suggested for each block.
fn suggested(show: Show, second: Int = 0) -> List<Text> {
  blocks = timing.blocks(show, at_second(second))
  fills = suggest(show, blocks, blocks.map(block => block.own_over))
  fills.map(fill => fill.map(story => "{story.slug}").join(" "))
}

// Adds optional floated stories with these lengths to a plan. They're named a, b, c and so on.
fn with_floated(lengths: [Str], plan: Str) -> Show {
  var text = ""
  for index, length in lengths {
    text.add("story {Char(u8('a' + index))} {length} optional floated\n")
  }

  show_of(text + plan)
}

test "two short stories are suggested if they fill more than one long one" {
  expect suggested(with_floated(["0:50", "0:25", "0:30"], "end at 1:00")) == ["b c"]
  expect suggested(with_floated(["0:50", "0:25", "0:30"], "end at 0:24")) == [""]
}

test "an introduction counts toward a fill" {
  expect suggested(with_floated(["0:20 intro 0:10", "0:25"], "end at 0:30")) == ["a"]
  expect suggested(with_floated(["0:20 intro 0:10", "0:15"], "end at 0:29")) == ["b"]
}

test "of two equal fills, the one with the last story that they don't share loses" {
  expect suggested(with_floated(["0:30", "0:30"], "end at 0:40")) == ["a"]
  expect suggested(with_floated(["0:10", "0:20", "0:30", "0:40"], "end at 0:50")) == ["b c"]
  expect suggested(with_floated(["0:01", "0:02", "0:03", "0:40"], "end at 0:43")) == ["a b d"]
}

test "a required story is never suggested" {
  expect suggested(show_of("story a 0:30 floated\nstory b 0:05 optional floated\nend at 0:30"))
    == ["b"]
}

test "earlier blocks choose first, until their break is next" {
  var show = show_of(with_spares)
  show.change(:float(["panda"]))
  air_at(edit show, [0])
  expect suggested(show) == ["cats", "chess"]
  air_at(edit show, [30])
  expect suggested(show, 30) == ["", "otter cats"]
}

test "nothing is suggested ahead of an opening break that playout is standing by with" {
  var show = with_floated(["0:10"], "break ads 0:10 at 0:10\nend at 0:30")
  expect suggested(show) == ["a", ""]
  show.set_standby(true)
  expect suggested(show) == ["", "a"]
}

// Really brings back each choice of optional stories, and returns the one that fills the most.
// Those with later stories are tried later, and have to do better.
fn best_choice(show: Show, block_number: Int, now: Moment) -> List<Slug> {
  var choices: List<List<Slug>> = [[]]
  for story in show.floated {
    if story.is_optional() { choices += choices.map(choice => choice + [story.slug]) }
  }

  block = timing.blocks(show, now)[block_number]
  var best = List<Slug>(), best_over = block.own_over
  for choice in choices {
    var filled = copy show
    bring_back(edit filled, choice, show.items[block.closing].slug) catch _ { continue }
    over = timing.blocks(filled, now)[block_number].own_over
    if best_over < over <= 0 { (best, best_over) = (choice, over) }
  }

  best
}

fn bring_back(edit show: Show, slugs: [Slug], closing: Slug) {
  for slug in slugs { show.change(:unfloat(slug, :before(closing))) }
}

test "the fills are the best of all choices, come back together and put no block over" (
  drawn: DrawnShow,
  spares: Spares,
  is_standing_by: Bool,
) {
  var (show, second) = drawn.build()
  add_spares(edit show, spares)
  show.set_standby(is_standing_by and show.aired.is_empty())
  now = at_second(second)
  blocks = timing.blocks(show, now)
  var filled = copy show
  for number, fill in suggest(show, blocks, blocks.map(block => block.own_over)) {
    slugs = fill.map(story => story.slug)
    expect slugs == best_choice(filled, number, now)
    bring_back(edit filled, slugs, show.items[blocks[number].closing].slug)
  }

  for number, block in timing.blocks(filled, now) {
    expect block.own_over <= max(blocks[number].own_over, 0)
  }
}

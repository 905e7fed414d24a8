// A running order, and how far playout has got through it. It knows nothing of files or processes,
// so its rules can be proved.
import ./items { Item, Lengths, Part, Slug, Story }

// What playout puts on air in one step, which is called a take.
pub data Cue { slug: Slug, part: Part }

// When an item went to air. If it has an introduction, `report_at` is when its report followed.
pub data Airing { slug: Slug, at: Moment, report_at: Moment? = none, was_interrupted: Bool = false }

pub fn Airing.latest_take(self) -> Moment { @report_at else @at }

// Whether this says all that an earlier record of the same item did.
spec fn Airing.carries_on(self, earlier: Airing) -> Bool {
  @slug == earlier.slug
    and @at == earlier.at
    and (earlier.report_at is none or @report_at == earlier.report_at)
    and (@was_interrupted or not earlier.was_interrupted)
}

// A place is named by a neighbor, since positions shift while a producer types.
pub type Place = before(Slug) | after(Slug)

pub type Change =
  | insert(Slug, Story, Place)
  | move(Slug, Place)
  | drop(List<Slug>)
  | float(List<Slug>)
  | unfloat(Slug, Place)
  // A producer types this as `unfloat SLUG --for OTHER`. The two stories trade places.
  | swap(Slug, Slug)
  | retime(Slug, Lengths)

pub type Refusal =
  | unknown(Slug)
  | in_use(Slug)
  | is_break(Slug)
  | is_floated(Slug)
  | not_floated(Slug)
  | too_late(Slug)
  | too_late_for(Place)
  | show_is_over
  | no_end
  | out_of_turn(Slug)

pub Refusal is Shown {
  fn text(self) -> LogLine {
    match self {
      :in_use(slug) => "{slug} is already in the running order"
      :unknown(slug) => "{slug} isn't in the running order"
      :is_break(slug) => "{slug} is a fixed break"
      :is_floated(slug) => "{slug} is floated"
      :not_floated(slug) => "{slug} isn't floated"
      :too_late(slug) => "too late: {slug} is next, on air or aired"
      :too_late_for(:before(slug)) => "too late: playout has locked the place before {slug}"
      :too_late_for(:after(slug)) => "too late: playout has locked the place after {slug}"
      :show_is_over => "too late: the show is over"
      :no_end => "nothing can follow the end of the show"
      :out_of_turn(slug) => "{slug} isn't next to air"
    }
  }
}

// The last entry of `aired` is on air now, unless it's the end of the show.
pub type Show {
  pub readonly items: List<Item>,
  pub readonly floated: List<Item>,  // These stories have no place in the order.
  pub readonly aired: List<Airing>,
  pub readonly is_standing_by: Bool = false,  // Playout is waiting to take its first cue.
}
  claim @items.size > 0 and @items[@items.size - 1].is_break()
  claim has_unique_slugs(@items)
  // Only stories are floated, each just once, and none is in the order too.
  claim every story in @floated { not story.is_break() }
  claim has_unique_slugs(@floated)
  claim every story in @floated { not has_slug(@items, story.slug) }
  // What has aired is the top of the running order, so nothing was skipped.
  claim @aired.size <= @items.size
  claim every i in 0..@aired.size { @aired[i].slug == @items[i].slug }
  // Nothing follows an introduction until its report has aired.
  claim every i in 0..@aired.size - 1 {
    if @items[i].has_intro() { @aired[i].report_at is not none }
  }
  // Only an item with an introduction has a second take.
  claim every i in 0..@aired.size {
    if not @items[i].has_intro() { @aired[i].report_at is none }
  }
  // The breaks keep their order, their times and their lengths.
  claim every method { breaks(@items) == breaks(old @items) }
  // The record of what has aired is only added to.
  claim every method {
    (old @aired).size <= @aired.size
      and every i in 0..(old @aired).size { @aired[i].carries_on((old @aired)[i]) }
  }
  // No take is ever forgotten.
  claim every method {
    every cue: Cue {
      if (old self).has_aired(cue) { @has_aired(cue) }
    }
  }

// Whether playout has reached the show, so that some item is next.
pub spec fn Show.is_live(self) -> Bool { @is_standing_by or not @aired.is_empty() }

pub spec fn Show.has_aired(self, cue: Cue) -> Bool {
  any i in 0..min(@aired.size, @items.size) {
    @aired[i].slug == cue.slug
      and (cue.part is :intro or not @items[i].has_intro() or @aired[i].report_at is not none)
  }
}

spec fn breaks(order: [Item]) -> [Item] { order.filter(item => item.is_break()) }

pub spec fn has_slug(list: [Item], slug: Slug) -> Bool {
  any item in list { item.slug == slug }
}

pub spec fn has_unique_slugs(order: [Item]) -> Bool {
  every j in 0..order.size {
    every i in 0..j { order[i].slug != order[j].slug }
  }
}

pub proof fn nothing_airs_twice(show: Show) {
  claim every j in 0..show.aired.size {
    every i in 0..j { show.aired[i].slug != show.aired[j].slug }
  }
}

pub proof fn nothing_floated_has_aired(show: Show) {
  claim every story in show.floated {
    every airing in show.aired { airing.slug != story.slug }
  }
}

pub fn Show.new(planned: [Item], floated: [Item] = []) -> Show {
  claim if succeeds { result.items == planned and result.floated == floated }
  claim if succeeds { not result.is_live() }

  if planned.last()?.is_break() != true { fail Refusal.no_end }
  var slugs = Set<Text>()
  for item in planned {
    if not slugs.add(item.slug) { fail Refusal.in_use(item.slug) }
  }

  for story in floated {
    invariant every item in planned { slugs.has(item.slug) }

    if story.is_break() { fail Refusal.is_break(story.slug) }
    if not slugs.add(story.slug) { fail Refusal.in_use(story.slug) }
  }

  Show { items: planned, floated, aired: [] }
}

pub fn Show.is_over(self) -> Bool { @aired.size == @items.size }

pub fn Show.is_in_intro(self) -> Bool {
  @aired.last() is some(airing) and airing.report_at is none and @items[@aired.size - 1].has_intro()
}

// Returns none once the show is over.
pub fn Show.next_cue(self) -> Cue? {
  claim (result is none) == @is_over()

  // It's the first cue in the order that hasn't aired, and an introduction comes before its report.
  claim if result is some(cue) {
    any i in 0..@items.size {
      @items[i].slug == cue.slug
        and not @has_aired(cue)
        and (cue.part is :intro) == (@items[i].has_intro() and i >= @aired.size)
        and every item in @items[..i] { @has_aired(Cue { slug: item.slug, part: :main }) }
    }
  }

  if @is_in_intro() {
    return Cue { slug: @items[@aired.size - 1].slug, part: :main }
  }

  next = try @items.get(@aired.size)
  Cue { slug: next.slug, part: if next.has_intro() { :intro } else { :main } }
}

// Records that a cue went to air.
pub fn Show.air(edit self, cue: Cue, at: Moment) {
  claim succeeds == ((old self).next_cue() == cue)
  claim if fails { identical(self, old self) }
  claim @items == old @items and @floated == old @floated
  claim if succeeds { not (old self).has_aired(cue) and @has_aired(cue) }
  claim if succeeds {
    @aired.last() is some(latest)
      and latest.slug == cue.slug
      and (latest.report_at else latest.at) == at
  }

  // It records this take and nothing else.
  spec earlier = old @aired
  claim if succeeds {
    if earlier.last() is some(intro) and intro.slug == cue.slug {
      @aired == earlier[..earlier.size - 1] + [Airing { ..intro, report_at: at }]
    } else {
      @aired == earlier + [Airing { slug: cue.slug, at }]
    }
  }

  if @next_cue() != cue { fail Refusal.out_of_turn(cue.slug) }
  if @is_in_intro() {
    @aired[@aired.size - 1].report_at = at
  } else {
    @aired.push(Airing { slug: cue.slug, at })
  }
}

// Returns none before the show and after it.
pub fn Show.cue_on_air(self) -> Cue? {
  if @is_over() { return none }
  Cue { slug: (try @aired.last()).slug, part: if @is_in_intro() { :intro } else { :main } }
}

// Records that playout stopped during the item on air, so that some of it may not have gone out.
pub fn Show.mark_interrupted(edit self) {
  claim @items == old @items and @floated == old @floated and @aired.size == (old @aired).size
  claim every i, airing in old @aired {
    @aired[i]
      == if i == @aired.size - 1 { Airing { ..airing, was_interrupted: true } } else { airing }
  }

  if not @aired.is_empty() { @aired[@aired.size - 1].was_interrupted = true }
}

// During standby the first item is next, though nothing has aired.
pub fn Show.set_standby(edit self, is_standing_by: Bool) {
  claim identical(self, Show { ..old self, is_standing_by })

  @is_standing_by = is_standing_by
}

// How many items at the top can no longer change: those that have aired, the one that's on air and
// the next.
pub fn Show.locked_count(self) -> Size {
  if @aired.is_empty() and not @is_standing_by { 0 } else { min(@aired.size + 1, @items.size) }
}

pub fn Show.is_floated(self, slug: Slug) -> Bool { @floated.any(story => story.slug == slug) }

fn Show.position(self, slug: Slug) -> Size {
  @items.find_where(item => item.slug == slug)
    else fail if @is_floated(slug) { Refusal.is_floated(slug) } else { Refusal.unknown(slug) }
}

// Returns where a story is in the floated list.
pub fn Show.floated_story(self, slug: Slug) -> Size {
  claim succeeds == has_slug(@floated, slug)

  @floated.find_where(story => story.slug == slug) else fail Refusal.not_floated(slug)
}

// Returns the position of a story that may still be moved, dropped or floated.
pub fn Show.open_story(self, slug: Slug) -> Size {
  claim succeeds == @can_remove(slug)

  position = @position(slug)
  if @items[position].is_break() { fail Refusal.is_break(slug) }
  if position < @locked_count() { fail Refusal.too_late(slug) }
  position
}

// Like `open_story`, but it also accepts a floated story, which has no position.
pub fn Show.story_to_edit(self, slug: Slug) -> Size? {
  claim succeeds == @can_edit(slug)

  if not @is_floated(slug) { return @open_story(slug) }
  if @is_over() { fail Refusal.show_is_over }
  none
}

// Returns the position of the item that follows a place where a story may still be put.
pub fn Show.open_gap(self, place: Place) -> Size {
  claim succeeds == @can_fill(place)

  gap = match place {
    :before(slug) => @position(slug)
    :after(slug) => @position(slug) + 1
  }

  if gap == @items.size { fail Refusal.no_end }
  if gap < @locked_count() { fail Refusal.too_late_for(place) }
  gap
}

pub spec fn is_gap(order: [Item], gap: Int, place: Place) -> Bool {
  match place {
    :before(slug) => order.get(gap)?.slug == slug
    :after(slug) => order.get(gap - 1)?.slug == slug
  }
}

// Whether this is a story that playout hasn't reached. It doesn't use `locked_count`, so that a
// slip there can't change the rule too.
pub spec fn Show.can_remove(self, slug: Slug) -> Bool {
  any i in 0..@items.size {
    @items[i].slug == slug and @items[i].kind is :story(_) and (not @is_live() or i > @aired.size)
  }
}

spec fn Show.can_edit(self, slug: Slug) -> Bool {
  @can_remove(slug) or (has_slug(@floated, slug) and @aired.size < @items.size)
}

// Whether this place is behind the next item and ahead of the show's end.
pub spec fn Show.can_fill(self, place: Place) -> Bool {
  any i in 0..@items.size {
    is_gap(@items, i, place) and (not @is_live() or i > @aired.size)
  }
}

spec fn Show.allows(self, change: Change) -> Bool {
  match change {
    :insert(slug, _, place) =>
      @can_fill(place) and not has_slug(@items, slug) and not has_slug(@floated, slug)
    :move(slug, place) => @can_fill(place) and @can_remove(slug)
    :drop(slugs) => every slug in slugs { @can_edit(slug) }
    :float(slugs) => every slug in slugs { @can_remove(slug) }
    :unfloat(slug, place) => @can_fill(place) and has_slug(@floated, slug)
    :swap(slug, other) => @can_remove(other) and has_slug(@floated, slug)
    :retime(slug, _) => @can_edit(slug)
  }
}

// The story is where it was asked to go, unless that's beside itself, and the rest keep their
// order.
spec fn was_placed(earlier: [Item], order: [Item], slug: Slug, place: Place) -> Bool {
  if place == :before(slug) or place == :after(slug) { return order == earlier }
  is_at(order, slug, place) and without(order, [slug]) == without(earlier, [slug])
}

// Whether the item is right beside the neighbor that the place names, on the right side.
spec fn is_at(order: [Item], slug: Slug, place: Place) -> Bool {
  any i in 0..order.size {
    order[i].slug == slug and match place {
      :before(neighbor) => order.get(i + 1)?.slug == neighbor
      :after(neighbor) => order.get(i - 1)?.slug == neighbor
    }
  }
}

// The floated story is just where the other one was, and nothing else has moved.
spec fn was_swapped(earlier: Show, order: [Item], slug: Slug, other: Slug) -> Bool {
  order.size == earlier.items.size and every i, item in earlier.items {
    if item.slug == other {
      order[i].slug == slug and earlier.floated.has(order[i])
    } else {
      order[i] == item
    }
  }
}

// If the story is in this list, it has the lengths that were given. Nothing else is different.
spec fn was_retimed(earlier: [Item], list: [Item], slug: Slug, lengths: Lengths) -> Bool {
  list.size == earlier.size and every i, item in earlier {
    if item.slug == slug { is_retimed(item, list[i], lengths) } else { list[i] == item }
  }
}

spec fn is_retimed(earlier: Item, item: Item, lengths: Lengths) -> Bool {
  (:story(was), :story(story)) = (earlier.kind, item.kind) else return false
  item.slug == earlier.slug
    and story.is_optional == was.is_optional
    and story.length == lengths.report
    and story.intro == if lengths.intro is none { was.intro } else { lengths.intro }
}

pub fn Show.change(edit self, change: Change) {
  claim succeeds == (old self).allows(change)
  claim if fails { identical(self, old self) }
  claim @aired == old @aired and @is_standing_by == old @is_standing_by

  // What has aired, what's on air and what's next all stay as they are.
  claim if @is_live() {
    every i in 0..=@aired.size { @items.get(i) == (old @items).get(i) }
  }

  // The operator's next Enter takes the cue that it would have.
  claim if @is_live() { @next_cue() == (old self).next_cue() }

  // Only a drop, a float or a swap takes anything out, and no story is copied or parted from its
  // introduction.
  claim if succeeds {
    match change {
      :insert(slug, story, _) =>
        is_permutation(@items, old @items + [Item { slug, kind: :story(story) }])
      :move(_, _) => is_permutation(@items, old @items)
      :drop(slugs) | :float(slugs) => @items == without(old @items, slugs)
      :unfloat(slug, _) => is_permutation(@items, old @items + named(old @floated, [slug]))
      :swap(slug, other) => was_swapped(old self, @items, slug, other)
      :retime(slug, lengths) => was_retimed(old @items, @items, slug, lengths)
    }
  }

  // Between them, the order and the list keep every story that isn't dropped or retimed, just as it
  // was.
  claim if change is not :insert(_, _, _) | :drop(_) | :retime(_, _) {
    is_permutation(@items + @floated, old @items + old @floated)
  }

  // A story that's floated joins the end of the list, and the others there keep their order.
  claim if succeeds {
    match change {
      :insert(_, _, _) | :move(_, _) => @floated == old @floated
      :drop(slugs) => @floated == without(old @floated, slugs)
      :float(slugs) => @floated == old @floated + named(old @items, slugs)
      :unfloat(slug, _) => @floated == without(old @floated, [slug])
      :swap(slug, other) => @floated == without(old @floated, [slug]) + named(old @items, [other])
      :retime(slug, lengths) => was_retimed(old @floated, @floated, slug, lengths)
    }
  }

  claim if succeeds
      and change is :insert(slug, _, place) | :move(slug, place) | :unfloat(slug, place) {
    was_placed(old @items, @items, slug, place)
  }

  match change {
    :insert(slug, story, place) => @insert(Item { slug, kind: :story(story) }, place)
    :move(slug, place) => @move(slug, place)
    :drop(slugs) => @drop(slugs)
    :float(slugs) => @float(slugs)
    :unfloat(slug, place) => @unfloat(slug, place)
    :swap(slug, other) => @swap(slug, other)
    :retime(slug, lengths) => @retime(slug, lengths)
  }
}

fn Show.insert(edit self, story: Item, place: Place) {
  proved require not story.is_break()
  claim if succeeds { is_permutation(@items, old @items + [story]) }
  claim if succeeds { was_placed(old @items, @items, story.slug, place) }

  gap = @open_gap(place)
  if @items.any(item => item.slug == story.slug) { fail Refusal.in_use(story.slug) }
  if @is_floated(story.slug) { fail Refusal.is_floated(story.slug) }
  @items.insert(gap, story)
}

fn Show.move(edit self, slug: Slug, place: Place) {
  claim is_permutation(@items, old @items)
  claim if succeeds { was_placed(old @items, @items, slug, place) }

  from = @open_story(slug)
  gap = @open_gap(place)
  story = @items.remove(from)
  spec others = @items
  @items.insert(if gap > from { gap - 1 } else { gap }, story)
  proof one_story_apart(old @items, from, others)
  proof one_story_apart(@items, if gap > from { gap - 1 } else { gap }, others)
}

fn Show.drop(edit self, slugs: [Slug]) {
  claim succeeds == every slug in slugs { (old self).can_edit(slug) }
  claim if fails { identical(self, old self) }
  claim if succeeds { @items == without(old @items, slugs) }

  for slug in slugs { _ = @story_to_edit(slug) }
  @take_out(slugs)
  @floated.retain(story => not slugs.has(story.slug))
}

fn Show.float(edit self, slugs: [Slug]) {
  claim is_permutation(@items + @floated, old @items + old @floated)

  for slug in slugs { _ = @open_story(slug) }
  stories = @items.filter(item => slugs.has(item.slug))
  @take_out(slugs)
  @floated.append(stories)
}

fn Show.unfloat(edit self, slug: Slug, place: Place) {
  claim is_permutation(@items + @floated, old @items + old @floated)
  claim if succeeds {
    is_permutation(@items, old @items + named(old @floated, [slug]))
  }

  claim if succeeds { was_placed(old @items, @items, slug, place) }
  claim if succeeds { @floated == without(old @floated, [slug]) }

  from = @floated_story(slug)
  gap = @open_gap(place)
  proof names_one(@floated, from)
  story = @floated.remove(from)
  @items.insert(gap, story)
  proof one_story_apart(@items, gap, old @items)
}

fn Show.swap(edit self, slug: Slug, other: Slug) {
  claim is_permutation(@items + @floated, old @items + old @floated)
  claim if succeeds { was_swapped(old self, @items, slug, other) }
  claim if succeeds {
    @floated == without(old @floated, [slug]) + named(old @items, [other])
  }

  from = @floated_story(slug)
  position = @open_story(other)
  proof names_one(@floated, from)
  proof names_one(@items, position)
  story = @floated.remove(from)
  @floated.push(replace(edit @items[position], story))
}

fn Show.retime(edit self, slug: Slug, lengths: Lengths) {
  match @story_to_edit(slug) {
    some(position) => @items[position].retime(lengths)
    none => @floated[@floated_story(slug)].retime(lengths)
  }
}

// Takes these stories out of the running order, if that's where they are.
fn Show.take_out(edit self, slugs: [Slug]) {
  proved require every slug in slugs { @can_edit(slug) }
  claim @items == without(old @items, slugs)

  prove not slugs.has(@items[@items.size - 1].slug)
  proof keeps_top(@items, slugs, @locked_count())
  proof keeps_breaks(@items, slugs)
  @items.retain(item => not slugs.has(item.slug))
}

pub spec fn named(stories: [Item], slugs: [Slug]) -> [Item] {
  stories.filter(story => slugs.has(story.slug))
}

pub spec fn without(order: [Item], slugs: [Slug]) -> [Item] {
  order.filter(item => not slugs.has(item.slug))
}

proof fn keeps_top(order: [Item], slugs: [Slug], count: Int) {
  require 0 <= count <= order.size
  require every i in 0..count { not slugs.has(order[i].slug) }
  claim order[..count].is_prefix_of(without(order, slugs))
}

proof fn keeps_breaks(order: [Item], slugs: [Slug]) {
  require every item in order { not (item.is_break() and slugs.has(item.slug)) }
  claim breaks(without(order, slugs)) == breaks(order)
}

proof fn one_story_apart(order: [Item], position: Int, others: [Item]) {
  require 0 <= position < order.size and not order[position].is_break()
  require others == order.without(position)
  claim breaks(order) == breaks(others)
  claim without(order, [order[position].slug]) == without(others, [order[position].slug])
}

proof fn names_one(stories: [Item], position: Int) {
  require 0 <= position < stories.size and has_unique_slugs(stories)
  claim named(stories, [stories[position].slug]) == [stories[position]]
  claim without(stories, [stories[position].slug]) == stories.without(position)
}

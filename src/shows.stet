// A running order, and how far playout has got through it. It knows nothing of files or processes,
// so its rules can be proved.
part shows/takes, shows/lookups, shows/changes, shows/refusals, shows/specs, proofs/shows

import ./items { Item, Lengths, Part, Slug, Story }

// What playout puts on air in one step, which is called a take.
pub data Cue { slug: Slug, part: Part }

// When an item went to air. If it has an introduction, `report_at` is when its report followed.
pub data Airing { slug: Slug, at: Moment, report_at: Moment? = none, was_interrupted: Bool = false }

pub fn Airing.latest_take(self) -> Moment { @report_at else @at }

// A place is named by a neighbor, since positions shift while a producer types.
pub type Place = before(Slug) | after(Slug)

pub type Change =
  | insert(Slug, Story, Place)
  | move(Slug, Place)
  | drop(List<Slug>)
  | float(List<Slug>)
  | unfloat(Slug, Place)
  // A producer types this as `unfloat SLUG --for OTHER`. The two stories trade places.
  | swap(Slug, Slug)
  | retime(Slug, Lengths)

// The last entry of `aired` is on air now, unless it's the end of the show.
pub type Show {
  pub readonly items: List<Item>,
  pub readonly floated: List<Item>,  // These stories have no place in the order.
  pub readonly aired: List<Airing>,
  pub readonly is_standing_by: Bool = false,  // Playout is waiting to take its first cue.
}
  claim @items.size > 0 and @items[@items.size - 1].is_break()
  claim has_unique_slugs(@items)
  // Only stories are floated, each just once, and none is in the order too.
  claim every story in @floated { not story.is_break() }
  claim has_unique_slugs(@floated)
  claim every story in @floated { not has_slug(@items, story.slug) }
  // What has aired is the top of the running order, so nothing was skipped.
  claim @aired.size <= @items.size
  claim every i in 0..@aired.size { @aired[i].slug == @items[i].slug }
  // Nothing follows an introduction until its report has aired.
  claim every i in 0..@aired.size - 1 {
    if @items[i].has_intro() { @aired[i].report_at is not none }
  }
  // Only an item with an introduction has a second take.
  claim every i in 0..@aired.size {
    if not @items[i].has_intro() { @aired[i].report_at is none }
  }
  // The breaks keep their order, their times and their lengths.
  claim every method { breaks(@items) == breaks(old @items) }
  // The record of what has aired is only added to.
  claim every method {
    (old @aired).size <= @aired.size
      and every i in 0..(old @aired).size { @aired[i].carries_on((old @aired)[i]) }
  }
  // No take is ever forgotten.
  claim every method {
    every cue: Cue {
      if (old self).has_aired(cue) { @has_aired(cue) }
    }
  }

pub fn Show.new(planned: [Item], floated: [Item] = []) -> Show {
  claim if succeeds { result.items == planned and result.floated == floated }
  claim if succeeds { not result.is_live() }

  if planned.last()?.is_break() != true { fail Refusal.no_end }
  var slugs = Set<Text>()
  for item in planned {
    if not slugs.add(item.slug) { fail Refusal.in_use(item.slug) }
  }

  for story in floated {
    invariant every item in planned { slugs.has(item.slug) }

    if story.is_break() { fail Refusal.is_break(story.slug) }
    if not slugs.add(story.slug) { fail Refusal.in_use(story.slug) }
  }

  Show { items: planned, floated, aired: [] }
}

pub fn Show.is_over(self) -> Bool { @aired.size == @items.size }

// During standby the first item is next, though nothing has aired.
pub fn Show.set_standby(edit self, is_standing_by: Bool) {
  claim identical(self, Show { ..old self, is_standing_by })

  @is_standing_by = is_standing_by
}

// How many items at the top can no longer change: those that have aired, the one that's on air and
// the next.
pub fn Show.locked_count(self) -> Size {
  if @aired.is_empty() and not @is_standing_by { 0 } else { min(@aired.size + 1, @items.size) }
}

// Finds the stories and places that a change names, and refuses those that aren't open.
part of shows

// Fails with a Refusal unless the stories and the place that a change names are still open. It
// doesn't ask whether a new story's slug is free, since one that's in use may yet be dropped.
pub fn Show.check_open(self, change: Change) {
  claim succeeds == @is_open(change)

  match change {
    :insert(_, _, place) => _ = @open_gap(place)
    :move(slug, place) => _ = (@open_position(slug), @open_gap(place))
    :drop(slugs) => for slug in slugs { _ = @open_location(slug) }
    :float(slugs) => for slug in slugs { _ = @open_position(slug) }
    :unfloat(slug, place) => _ = (@floated_position(slug), @open_gap(place))
    :swap(slug, other) => _ = (@floated_position(slug), @open_position(other))
    :retime(slug, _) => _ = @open_location(slug)
  }
}

pub fn Show.is_floated(self, slug: Slug) -> Bool { @floated.any(story => story.slug == slug) }

fn Show.position(self, slug: Slug) -> Size {
  @items.find_where(item => item.slug == slug)
    else fail if @is_floated(slug) { Refusal.is_floated(slug) } else { Refusal.unknown(slug) }
}

pub fn Show.floated_position(self, slug: Slug) -> Size {
  claim succeeds == has_slug(@floated, slug)

  @floated.find_where(story => story.slug == slug) else fail Refusal.not_floated(slug)
}

// Returns the position of a story that may still be moved, dropped or floated.
pub fn Show.open_position(self, slug: Slug) -> Size {
  claim succeeds == @can_remove(slug)

  position = @position(slug)
  if @items[position].is_break() { fail Refusal.is_break(slug) }
  if position < @locked_count() { fail Refusal.too_late(slug) }
  position
}

// Which of the two lists a story is in, and its position there.
pub type Location = in_order(Size) | floated(Size)

// Returns where a story is that may still be dropped or retimed.
pub fn Show.open_location(self, slug: Slug) -> Location {
  claim succeeds == @can_edit(slug)

  position =
    @floated.find_where(story => story.slug == slug) else return :in_order(@open_position(slug))
  if @is_over() { fail Refusal.show_is_over }
  :floated(position)
}

// Returns the position of the item that follows a place where a story may still be put.
pub fn Show.open_gap(self, place: Place) -> Size {
  claim succeeds == @can_fill(place)

  gap = match place {
    :before(slug) => @position(slug)
    :after(slug) => @position(slug) + 1
  }

  if gap == @items.size { fail Refusal.no_end }
  if gap < @locked_count() { fail Refusal.too_late_for(place) }
  gap
}

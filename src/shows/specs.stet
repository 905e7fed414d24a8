// The terms in which a show's claims are written. None of this runs.
part of shows

spec fn breaks(order: [Item]) -> [Item] { order.filter(item => item.is_break()) }

pub spec fn has_slug(list: [Item], slug: Slug) -> Bool {
  any item in list { item.slug == slug }
}

pub spec fn has_unique_slugs(order: [Item]) -> Bool {
  every j in 0..order.size {
    every i in 0..j { order[i].slug != order[j].slug }
  }
}

pub spec fn named(stories: [Item], slugs: [Slug]) -> [Item] {
  stories.filter(story => slugs.has(story.slug))
}

pub spec fn without(order: [Item], slugs: [Slug]) -> [Item] {
  order.filter(item => not slugs.has(item.slug))
}

pub spec fn is_gap(order: [Item], gap: Int, place: Place) -> Bool {
  match place {
    :before(slug) => order.get(gap)?.slug == slug
    :after(slug) => order.get(gap - 1)?.slug == slug
  }
}

// Whether this says all that an earlier record of the same item did.
spec fn Airing.carries_on(self, earlier: Airing) -> Bool {
  @slug == earlier.slug
    and @at == earlier.at
    and (earlier.report_at is none or @report_at == earlier.report_at)
    and (@was_interrupted or not earlier.was_interrupted)
}

// Whether playout has reached the show, so that some item is next.
pub spec fn Show.is_live(self) -> Bool { @is_standing_by or not @aired.is_empty() }

pub spec fn Show.has_aired(self, cue: Cue) -> Bool {
  any i in 0..min(@aired.size, @items.size) {
    @aired[i].slug == cue.slug
      and (cue.part is :intro or not @items[i].has_intro() or @aired[i].report_at is not none)
  }
}

// Whether this is a story that playout hasn't reached. It doesn't use `locked_count`, so that a
// slip there can't change the rule too.
pub spec fn Show.can_remove(self, slug: Slug) -> Bool {
  any i in 0..@items.size {
    @items[i].slug == slug and @items[i].kind is :story(_) and (not @is_live() or i > @aired.size)
  }
}

spec fn Show.can_edit(self, slug: Slug) -> Bool {
  @can_remove(slug) or (has_slug(@floated, slug) and @aired.size < @items.size)
}

// Whether this place is behind the next item and ahead of the show's end.
pub spec fn Show.can_fill(self, place: Place) -> Bool {
  any i in 0..@items.size {
    is_gap(@items, i, place) and (not @is_live() or i > @aired.size)
  }
}

// Whether the stories and the place that a change names are there, and playout hasn't reached them.
pub spec fn Show.is_open(self, change: Change) -> Bool {
  match change {
    :insert(_, _, place) => @can_fill(place)
    :move(slug, place) => @can_fill(place) and @can_remove(slug)
    :drop(slugs) => every slug in slugs { @can_edit(slug) }
    :float(slugs) => every slug in slugs { @can_remove(slug) }
    :unfloat(slug, place) => @can_fill(place) and has_slug(@floated, slug)
    :swap(slug, other) => @can_remove(other) and has_slug(@floated, slug)
    :retime(slug, _) => @can_edit(slug)
  }
}

spec fn Show.allows(self, change: Change) -> Bool {
  @is_open(change)
    and if change is :insert(slug, _, _) {
      not has_slug(@items, slug) and not has_slug(@floated, slug)
    }
}

// The story is where it was asked to go, unless that's beside itself, and the rest keep their
// order.
spec fn was_placed(earlier: [Item], order: [Item], slug: Slug, place: Place) -> Bool {
  if place == :before(slug) or place == :after(slug) { return order == earlier }
  is_at(order, slug, place) and without(order, [slug]) == without(earlier, [slug])
}

// Whether the item is right beside the neighbor that the place names, on the right side.
spec fn is_at(order: [Item], slug: Slug, place: Place) -> Bool {
  any i in 0..order.size {
    order[i].slug == slug and match place {
      :before(neighbor) => order.get(i + 1)?.slug == neighbor
      :after(neighbor) => order.get(i - 1)?.slug == neighbor
    }
  }
}

// The floated story is just where the other one was, and nothing else has moved.
spec fn was_swapped(earlier: Show, order: [Item], slug: Slug, other: Slug) -> Bool {
  order.size == earlier.items.size and every i, item in earlier.items {
    if item.slug == other {
      order[i].slug == slug and earlier.floated.has(order[i])
    } else {
      order[i] == item
    }
  }
}

// If the story is in this list, it has the lengths that were given. Nothing else is different.
spec fn was_retimed(earlier: [Item], list: [Item], slug: Slug, lengths: Lengths) -> Bool {
  list.size == earlier.size and every i, item in earlier {
    if item.slug == slug { is_retimed(item, list[i], lengths) } else { list[i] == item }
  }
}

spec fn is_retimed(earlier: Item, item: Item, lengths: Lengths) -> Bool {
  (:story(was), :story(story)) = (earlier.kind, item.kind) else return false
  item.slug == earlier.slug
    and story.is_optional == was.is_optional
    and story.length == lengths.report
    and story.intro == if lengths.intro is none { was.intro } else { lengths.intro }
}

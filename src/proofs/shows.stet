// What follows from a show's claims, and the lemmas behind its changes.
part of shows

pub proof fn nothing_airs_twice(show: Show) {
  claim every j in 0..show.aired.size {
    every i in 0..j { show.aired[i].slug != show.aired[j].slug }
  }
}

pub proof fn nothing_floated_has_aired(show: Show) {
  claim every story in show.floated {
    every airing in show.aired { airing.slug != story.slug }
  }
}

proof fn keeps_top(order: [Item], slugs: [Slug], count: Int) {
  require 0 <= count <= order.size
  require every i in 0..count { not slugs.has(order[i].slug) }
  claim order[..count].is_prefix_of(without(order, slugs))
}

proof fn keeps_breaks(order: [Item], slugs: [Slug]) {
  require every item in order { not (item.is_break() and slugs.has(item.slug)) }
  claim breaks(without(order, slugs)) == breaks(order)
}

proof fn one_story_apart(order: [Item], position: Int, others: [Item]) {
  require 0 <= position < order.size and not order[position].is_break()
  require others == order.without(position)
  claim breaks(order) == breaks(others)
  claim without(order, [order[position].slug]) == without(others, [order[position].slug])
}

proof fn names_one(stories: [Item], position: Int) {
  require 0 <= position < stories.size and has_unique_slugs(stories)
  claim named(stories, [stories[position].slug]) == [stories[position]]
  claim without(stories, [stories[position].slug]) == stories.without(position)
}

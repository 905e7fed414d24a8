// The changes that producers make to the running order and the floated list.
part of shows

pub fn Show.change(edit self, change: Change) {
  claim succeeds == (old self).allows(change)
  claim if fails { identical(self, old self) }
  claim @aired == old @aired and @is_standing_by == old @is_standing_by

  // What has aired, what's on air and what's next all stay as they are.
  claim if @is_live() {
    every i in 0..=@aired.size { @items.get(i) == (old @items).get(i) }
  }

  // The operator's next Enter takes the cue that it would have.
  claim if @is_live() { @next_cue() == (old self).next_cue() }

  // Only a drop, a float or a swap takes anything out, and no story is copied or parted from its
  // introduction.
  claim if succeeds {
    match change {
      :insert(slug, story, _) =>
        is_permutation(@items, old @items + [Item { slug, kind: :story(story) }])
      :move(_, _) => is_permutation(@items, old @items)
      :drop(slugs) | :float(slugs) => @items == without(old @items, slugs)
      :unfloat(slug, _) => is_permutation(@items, old @items + named(old @floated, [slug]))
      :swap(slug, other) => was_swapped(old self, @items, slug, other)
      :retime(slug, lengths) => was_retimed(old @items, @items, slug, lengths)
    }
  }

  // Between them, the order and the list keep every story that isn't dropped or retimed, just as it
  // was.
  claim if change is not :insert(_, _, _) | :drop(_) | :retime(_, _) {
    is_permutation(@items + @floated, old @items + old @floated)
  }

  // A story that's floated joins the end of the list, and the others there keep their order.
  claim if succeeds {
    match change {
      :insert(_, _, _) | :move(_, _) => @floated == old @floated
      :drop(slugs) => @floated == without(old @floated, slugs)
      :float(slugs) => @floated == old @floated + named(old @items, slugs)
      :unfloat(slug, _) => @floated == without(old @floated, [slug])
      :swap(slug, other) => @floated == without(old @floated, [slug]) + named(old @items, [other])
      :retime(slug, lengths) => was_retimed(old @floated, @floated, slug, lengths)
    }
  }

  claim if succeeds
      and change is :insert(slug, _, place) | :move(slug, place) | :unfloat(slug, place) {
    was_placed(old @items, @items, slug, place)
  }

  match change {
    :insert(slug, story, place) => @insert(Item { slug, kind: :story(story) }, place)
    :move(slug, place) => @move(slug, place)
    :drop(slugs) => @drop(slugs)
    :float(slugs) => @float(slugs)
    :unfloat(slug, place) => @unfloat(slug, place)
    :swap(slug, other) => @swap(slug, other)
    :retime(slug, lengths) => @retime(slug, lengths)
  }
}

fn Show.insert(edit self, story: Item, place: Place) {
  proved require not story.is_break()
  claim if succeeds { is_permutation(@items, old @items + [story]) }
  claim if succeeds { was_placed(old @items, @items, story.slug, place) }

  gap = @open_gap(place)
  if @items.any(item => item.slug == story.slug) { fail Refusal.in_use(story.slug) }
  if @is_floated(story.slug) { fail Refusal.is_floated(story.slug) }
  @items.insert(gap, story)
}

fn Show.move(edit self, slug: Slug, place: Place) {
  claim is_permutation(@items, old @items)
  claim if succeeds { was_placed(old @items, @items, slug, place) }

  from = @open_position(slug)
  gap = @open_gap(place)
  story = @items.remove(from)
  spec others = @items
  @items.insert(if gap > from { gap - 1 } else { gap }, story)
  proof one_story_apart(old @items, from, others)
  proof one_story_apart(@items, if gap > from { gap - 1 } else { gap }, others)
}

fn Show.drop(edit self, slugs: [Slug]) {
  claim succeeds == every slug in slugs { (old self).can_edit(slug) }
  claim if fails { identical(self, old self) }
  claim if succeeds { @items == without(old @items, slugs) }

  for slug in slugs { _ = @open_location(slug) }
  @take_out(slugs)
  @floated.retain(story => not slugs.has(story.slug))
}

fn Show.float(edit self, slugs: [Slug]) {
  claim is_permutation(@items + @floated, old @items + old @floated)

  for slug in slugs { _ = @open_position(slug) }
  stories = @items.filter(item => slugs.has(item.slug))
  @take_out(slugs)
  @floated.append(stories)
}

fn Show.unfloat(edit self, slug: Slug, place: Place) {
  claim is_permutation(@items + @floated, old @items + old @floated)
  claim if succeeds {
    is_permutation(@items, old @items + named(old @floated, [slug]))
  }

  claim if succeeds { was_placed(old @items, @items, slug, place) }
  claim if succeeds { @floated == without(old @floated, [slug]) }

  from = @floated_position(slug)
  gap = @open_gap(place)
  proof names_one(@floated, from)
  story = @floated.remove(from)
  @items.insert(gap, story)
  proof one_story_apart(@items, gap, old @items)
}

fn Show.swap(edit self, slug: Slug, other: Slug) {
  claim is_permutation(@items + @floated, old @items + old @floated)
  claim if succeeds { was_swapped(old self, @items, slug, other) }
  claim if succeeds {
    @floated == without(old @floated, [slug]) + named(old @items, [other])
  }

  from = @floated_position(slug)
  position = @open_position(other)
  proof names_one(@floated, from)
  proof names_one(@items, position)
  story = @floated.remove(from)
  @floated.push(replace(edit @items[position], story))
}

fn Show.retime(edit self, slug: Slug, lengths: Lengths) {
  match @open_location(slug) {
    :in_order(position) => @items[position].retime(lengths)
    :floated(position) => @floated[position].retime(lengths)
  }
}

// Takes these stories out of the running order, if that's where they are.
fn Show.take_out(edit self, slugs: [Slug]) {
  proved require every slug in slugs { @can_edit(slug) }
  claim @items == without(old @items, slugs)

  prove not slugs.has(@items[@items.size - 1].slug)
  proof keeps_top(@items, slugs, @locked_count())
  proof keeps_breaks(@items, slugs)
  @items.retain(item => not slugs.has(item.slug))
}

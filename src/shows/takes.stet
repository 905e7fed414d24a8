// How playout steps through the running order, and records what has aired.
part of shows

pub fn Show.is_in_intro(self) -> Bool {
  @aired.last() is some(airing) and airing.report_at is none and @items[@aired.size - 1].has_intro()
}

// Returns none before the show and after it.
pub fn Show.cue_on_air(self) -> Cue? {
  if @is_over() { return none }
  Cue { slug: (try @aired.last()).slug, part: if @is_in_intro() { :intro } else { :main } }
}

// Returns none once the show is over.
pub fn Show.next_cue(self) -> Cue? {
  claim (result is none) == @is_over()

  // It's the first cue in the order that hasn't aired, and an introduction comes before its report.
  claim if result is some(cue) {
    any i in 0..@items.size {
      @items[i].slug == cue.slug
        and not @has_aired(cue)
        and (cue.part is :intro) == (@items[i].has_intro() and i >= @aired.size)
        and every item in @items[..i] { @has_aired(Cue { slug: item.slug, part: :main }) }
    }
  }

  if @is_in_intro() {
    return Cue { slug: @items[@aired.size - 1].slug, part: :main }
  }

  next = try @items.get(@aired.size)
  Cue { slug: next.slug, part: if next.has_intro() { :intro } else { :main } }
}

// Records that a cue went to air.
pub fn Show.air(edit self, cue: Cue, at: Moment) {
  claim succeeds == ((old self).next_cue() == cue)
  claim if fails { identical(self, old self) }
  claim @items == old @items and @floated == old @floated
  claim if succeeds { not (old self).has_aired(cue) and @has_aired(cue) }
  claim if succeeds {
    @aired.last() is some(latest)
      and latest.slug == cue.slug
      and (latest.report_at else latest.at) == at
  }

  // It records this take and nothing else.
  spec earlier = old @aired
  claim if succeeds {
    if earlier.last() is some(intro) and intro.slug == cue.slug {
      @aired == earlier[..earlier.size - 1] + [Airing { ..intro, report_at: at }]
    } else {
      @aired == earlier + [Airing { slug: cue.slug, at }]
    }
  }

  if @next_cue() != cue { fail Refusal.out_of_turn(cue.slug) }
  if @is_in_intro() {
    @aired[@aired.size - 1].report_at = at
  } else {
    @aired.push(Airing { slug: cue.slug, at })
  }
}

// Records that playout stopped during the item on air, so that some of it may not have gone out.
pub fn Show.mark_interrupted(edit self) {
  claim @items == old @items and @floated == old @floated and @aired.size == (old @aired).size
  claim every i, airing in old @aired {
    @aired[i]
      == if i == @aired.size - 1 { Airing { ..airing, was_interrupted: true } } else { airing }
  }

  if not @aired.is_empty() { @aired[@aired.size - 1].was_interrupted = true }
}

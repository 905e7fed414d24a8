// A running order, and how far playout has got through it. It knows nothing of files or processes,
// so its rules can be proved.
import ./items { Item, Slug }

// A story's `main` part is its report. A break has only that part.
pub type Part = intro | main

// What playout puts on air in one step, which is called a take.
pub data Cue { slug: Slug, part: Part }

// When an item went to air. If it has an introduction, `report_at` is when its report followed.
pub data Airing { slug: Slug, at: Moment, report_at: Moment? = none }

pub type Refusal = in_use(Slug) | no_end | out_of_turn(Slug)

pub Refusal is Shown {
  fn text(self) -> LogLine {
    match self {
      :in_use(slug) => "{slug} is already in the running order"
      :no_end => "nothing can follow the end of the show"
      :out_of_turn(slug) => "{slug} isn't next to air"
    }
  }
}

// The last entry of `aired` is on air now, unless it's the end of the show.
pub type Show { pub readonly items: List<Item>, pub readonly aired: List<Airing> }
  claim @items.size > 0 and @items[@items.size - 1].is_break()
  claim has_unique_slugs(@items)
  // What has aired is the top of the running order, so nothing was skipped.
  claim @aired.size <= @items.size
  claim every i in 0..@aired.size { @aired[i].slug == @items[i].slug }
  // Nothing follows an introduction until its report has aired.
  claim every i in 0..@aired.size - 1 {
    if @items[i].has_intro() { @aired[i].report_at is not none }
  }

pub spec fn has_unique_slugs(order: [Item]) -> Bool {
  every j in 0..order.size {
    every i in 0..j { order[i].slug != order[j].slug }
  }
}

pub proof fn nothing_airs_twice(show: Show) {
  claim every j in 0..show.aired.size {
    every i in 0..j { show.aired[i].slug != show.aired[j].slug }
  }
}

pub fn Show.new(planned: [Item]) -> Show {
  claim if succeeds { result.items == planned and result.aired.is_empty() }

  if planned.last()?.is_break() != true { fail Refusal.no_end }
  var slugs = Set<Text>()
  for index, item in planned {
    invariant every i in 0..index { slugs.has(planned[i].slug) }
    invariant has_unique_slugs(planned[..index])

    if not slugs.add(item.slug) { fail Refusal.in_use(item.slug) }
  }

  Show { items: planned, aired: [] }
}

pub fn Show.is_over(self) -> Bool { @aired.size == @items.size }

pub fn Show.is_in_intro(self) -> Bool {
  @aired.last() is some(airing) and airing.report_at is none and @items[@aired.size - 1].has_intro()
}

// Returns none once the show is over.
pub fn Show.next_cue(self) -> Cue? {
  claim (result is none) == @is_over()

  if @is_in_intro() {
    return Cue { slug: @items[@aired.size - 1].slug, part: :main }
  }

  next = try @items.get(@aired.size)
  Cue { slug: next.slug, part: if next.has_intro() { :intro } else { :main } }
}

// Records that a cue went to air.
pub fn Show.air(edit self, cue: Cue, at: Moment) {
  claim succeeds == ((old self).next_cue() == cue)
  claim if fails { identical(self, old self) }
  claim @items == old @items
  claim if succeeds {
    @aired.last() is some(latest)
      and latest.slug == cue.slug
      and (latest.report_at else latest.at) == at
  }

  if @next_cue() != cue { fail Refusal.out_of_turn(cue.slug) }
  if @is_in_intro() {
    @aired[@aired.size - 1].report_at = at
  } else {
    @aired.push(Airing { slug: cue.slug, at })
  }
}

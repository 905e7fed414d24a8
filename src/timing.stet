// Counts backward from each fixed break, to find how far over or under its block is.
import ./items { Item, total_length }
import ./shows { Show }

// The stories that are still to start before one break. They're at the positions `first..closing`,
// and the break is at `closing`.
pub data Block {
  first: Size,
  closing: Size,
  // When each story has to start for the break to be on time, followed by the break's own time.
  backtimes: List<Int>,
  // The seconds by which the block is too long by itself, with nothing carried from the block
  // before. It's negative if the block is under.
  own_over: Int,
}

// Whether these are all the stories that are still to start before one break, and no others.
pub spec fn is_block(show: Show, block: Block) -> Bool {
  show.aired.size <= block.first <= block.closing < show.items.size
    and show.items[block.closing].kind is :fixed(_)
    and (block.first == show.aired.size or show.items[block.first - 1].kind is :fixed(_))
    and every i in block.first..block.closing { show.items[i].kind is :story(_) }
}

// Whether the block's numbers are right, if the item after the one on air starts at `next`.
spec fn is_timed(show: Show, block: Block, next: Int) -> Bool {
  if not is_block(show, block) { return false }
  :fixed(closing) = show.items[block.closing].kind else return false
  stories = show.items[block.first..block.closing]
  block_start(show, block.first, next) + total_length(stories) == closing.at + block.own_over
    and are_backtimes(block.backtimes, stories, closing.at)
}

spec fn block_start(show: Show, first: Int, next: Int) -> Int {
  if first > show.aired.size and show.items.get(first - 1)?.kind is some(:fixed(opening)) {
    return opening.at + opening.length
  }

  next
}

spec fn are_backtimes(backtimes: [Int], stories: [Item], deadline: Int) -> Bool {
  backtimes.size == stories.size + 1
    and every i in 0..=stories.size { backtimes[i] + total_length(stories[i..]) == deadline }
}

// Returns a block for each break that hasn't started.
pub fn blocks(show: Show, now: Moment) -> List<Block> {
  claim result.map(block => Int(block.closing))
    == range_list(show.aired.size, show.items.size).filter(i => show.items[i].kind is :fixed(_))
  claim every block in result { is_block(show, block) }
  claim every block in result { is_timed(show, block, next_start(show, now)) }
  claim every i, block in result {
    block.first == if i == 0 { show.aired.size } else { result[i - 1].closing + 1 }
  }

  var found = List<Block>(), first = show.aired.size, start = next_start(show, now)
  for closing in show.aired.size..show.items.size {
    invariant show.aired.size <= first <= closing
    invariant start == block_start(show, first, next_start(show, now))

    :fixed(fixed) = show.items[closing].kind else continue
    backtimes = count_back(show.items[first..closing], fixed.at)
    found.push(Block { first, closing, own_over: start - backtimes[0], backtimes })

    // Each block is timed by itself here. What one leaves over for the next depends on its cuts.
    (first, start) = (closing + 1, fixed.at + fixed.length)
  }

  found
}

fn count_back(stories: [Item], deadline: Int) -> List<Int> {
  claim are_backtimes(result, stories, deadline)

  var backtimes = List.filled(stories.size + 1, deadline)
  for index, story in reverse stories { backtimes[index] = backtimes[index + 1] - story.length() }
  backtimes
}

// What the show's clock reads at a moment, to the nearest second.
pub fn show_clock(show: Show, moment: Moment) -> Int {
  claim match top_of_show(show) {
    some(top) => -500_000 <= moment.micros() - top.micros() - result * 1_000_000 < 500_000
    none => result == 0
  }

  top = top_of_show(show) else return 0
  ((moment - top).micros() + 500_000).floor_div(1_000_000)
}

// When the show's clock read 0:00. A show that opens with a break starts at that break's time.
fn top_of_show(show: Show) -> Moment? {
  claim result == show.aired.first().map(opening => match show.items[0].kind {
    :story(_) => opening.at
    :fixed(fixed) => opening.at - fixed.at * 1s
  })

  opening = try show.aired.first()
  if show.items[0].kind is :fixed(fixed) { opening.at - fixed.at * 1s } else { opening.at }
}

// When timed playout's first take is due. A story's is due at once. A break's is due once playout
// has stood by for that break's time, so it's none until playout stands by.
pub fn first_take(show: Show, now: Moment, stood_by_at: Moment?) -> Moment? {
  match show.items[0].kind {
    :story(_) => now
    :fixed(fixed) => (try stood_by_at) + fixed.at * 1s
  }
}

// When timed playout's latest cue was due, and when it really went out.
pub data Sent { due: Moment, printed: Moment }

// A cue that goes out later than this has been delayed by enough to notice.
const stall = 500ms

// Every take is a little late, so a part is timed from when it was due, or the delays would add up.
// One that went out noticeably late still gets its whole length.
fn timed_from(sent: Sent) -> Moment {
  claim result == if sent.printed - sent.due > 500ms { sent.printed } else { sent.due }

  if sent.printed - sent.due > stall { sent.printed } else { sent.due }
}

// When the next take is due. It's none before the show. A break never starts early, so whatever is
// on air before it is held until its time. Without `sent`, that part is timed from its logged take.
pub fn next_take(show: Show, sent: Sent? = none) -> Moment? {
  claim (result is none) == show.aired.is_empty()

  // Whatever it's told, the part makes up no more than half a second, as it's logged or as it's
  // seen.
  claim if result is some(due) and part_end(show) is some(end) { due >= end - 500ms }
  claim if result is some(due) and sent is some(latest) {
    due >= latest.printed + planned_on_air(show) - 500ms
  }

  // The part has had its length and no break is early, and there's no other reason to wait.
  claim if result is some(due)
      and part_end(show) is some(logged_end)
      and top_of_show(show) is some(top) {
    end = match sent {
      some(latest) => max(timed_from(latest) + planned_on_air(show), logged_end - 500ms)
      none => logged_end
    }

    if report_to_come(show) is none
        and show.items.get(show.aired.size)?.kind is some(:fixed(fixed)) {
      due == max(end, top + fixed.at * 1s)
    } else {
      due == end
    }
  }

  var end = try part_end(show)
  if sent is some(latest) {
    // The journal has the last word, in case its latest take isn't the cue that was sent.
    end = max(timed_from(latest) + planned_on_air(show), end - stall)
  }

  if not show.is_in_intro() and show.items.get(show.aired.size)?.kind is some(:fixed(fixed)) {
    return max(end, (try top_of_show(show)) + fixed.at * 1s)
  }

  end
}

// The planned length of the part that's on air. It's 0 before the show.
pub fn planned_on_air(show: Show) -> Duration {
  claim result == match show.aired.last() {
    some(airing) => match (show.items[show.aired.size - 1].kind, airing.report_at) {
      (:story(story), some(_)) => story.length * 1s
      (:story(story), none) => (story.intro else story.length) * 1s
      (:fixed(fixed), _) => fixed.length * 1s
    }
    none => 0s
  }

  if show.aired.is_empty() { return 0s }
  show.items[show.aired.size - 1].part_length(if show.is_in_intro() { :intro } else { :main }) * 1s
}

// When the part that's on air reaches its planned length. It's none before the show.
fn part_end(show: Show) -> Moment? {
  claim result == show.aired.last().map(airing => {
    match (show.items[show.aired.size - 1].kind, airing.report_at) {
      (:story(story), some(report_at)) => report_at + story.length * 1s
      (:story(story), none) => airing.at + (story.intro else story.length) * 1s
      (:fixed(fixed), _) => airing.at + fixed.length * 1s
    }
  })

  (try show.aired.last()).latest_take() + planned_on_air(show)
}

// When the item after the one on air can start. A part that's running long is taken to end now.
pub fn next_start(show: Show, now: Moment) -> Int {
  claim result == match part_end(show) {
    some(end) => max(show_clock(show, end), show_clock(show, now)) + (report_to_come(show) else 0)
    none => 0
  }

  end = show_clock(show, max(part_end(show) else return 0, now))
  if show.is_in_intro() and show.items[show.aired.size - 1].kind is :story(story) {
    return end + story.length
  }

  end
}

// The length of the report whose introduction is on air, if one is.
spec fn report_to_come(show: Show) -> Int? {
  airing = try show.aired.last()
  :story(story) = show.items[show.aired.size - 1].kind else return none
  if story.intro is not none and airing.report_at is none { story.length } else { none }
}

// Counts backward from each fixed break, to find how far over or under its block is.
import ./items { Item }
import ./shows { Show }

// The stories that are still to start before one break. They're at the positions `first..closing`,
// and the break is at `closing`.
pub data Block {
  first: Size,
  closing: Size,
  // When each story has to start for the break to be on time, followed by the break's own time.
  backtimes: List<Int>,
  // The seconds by which the block is too long. It's negative if the block is under.
  over: Int,
}

// Returns a block for each break that hasn't started.
pub fn blocks(show: Show, now: Moment) -> List<Block> {
  var found = List<Block>(), first = show.aired.size, start = next_start(show, now)
  for closing in show.aired.size..show.items.size {
    :fixed(fixed) = show.items[closing].kind else continue
    backtimes = count_back(show.items[first..closing], fixed.at)
    found.push(Block { first, closing, over: start - backtimes[0], backtimes })

    // Each block answers for its own length, so a break is taken to be on time until it airs.
    (first, start) = (closing + 1, fixed.at + fixed.length)
  }

  found
}

fn count_back(stories: [Item], deadline: Int) -> List<Int> {
  claim result.size == stories.size + 1
  claim every i in 0..=stories.size {
    result[i] + stories[i..].sum(story => story.length()) == deadline
  }

  var backtimes = List.filled(stories.size + 1, deadline)
  for index, story in reverse stories { backtimes[index] = backtimes[index + 1] - story.length() }
  backtimes
}

// What the show's clock reads at a moment, to the nearest second.
pub fn show_clock(show: Show, moment: Moment) -> Int {
  top = top_of_show(show) else return 0
  (moment - top + 500ms).ms().floor_div(1000)
}

// When the show's clock read 0:00. A show that opens with a break starts at that break's time.
fn top_of_show(show: Show) -> Moment? {
  opening = try show.aired.first()
  if show.items[0].kind is :fixed(fixed) { opening.at - fixed.at * 1s } else { opening.at }
}

// When the next take is due. It's none before the show. A break never starts early, so whatever is
// on air before it is held until its time.
pub fn next_take(show: Show) -> Moment? {
  end = try part_end(show)
  if not show.is_in_intro() and show.items.get(show.aired.size)?.kind is some(:fixed(fixed)) {
    return max(end, (try top_of_show(show)) + fixed.at * 1s)
  }

  end
}

// When the part that's on air reaches its planned length. It's none before the show.
pub fn part_end(show: Show) -> Moment? {
  airing = try show.aired.last()
  length =
    show.items[show.aired.size - 1].part_length(if show.is_in_intro() { :intro } else { :main })
  airing.latest_take() + length * 1s
}

// When the item after the one on air can start. A part that's running long is taken to end now.
fn next_start(show: Show, now: Moment) -> Int {
  end = show_clock(show, max(part_end(show) else return 0, now))
  if show.is_in_intro() and show.items[show.aired.size - 1].kind is :story(story) {
    return end + story.length
  }

  end
}

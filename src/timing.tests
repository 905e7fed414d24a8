import ./samples { DrawnShow, air_at, at_second, evening, show_of }

// How far over each block of the sample is at this second, after takes at those.
fn overs(takes: [Int], second: Int) -> List<Int> {
  var show = show_of(evening)
  air_at(edit show, takes)
  blocks(show, at_second(second)).map(block => block.own_over)
}

test "before the show, each block is counted back from its own break" {
  expect blocks(show_of(evening), at_second(0)) == [
    Block { first: 0, closing: 4, backtimes: [-30, 0, 90, 140, 180], own_over: 30 },
    Block { first: 5, closing: 7, backtimes: [260, 320, 360], own_over: -20 },
  ]
}

test "a show that runs to plan keeps its timing" {
  expect overs([0], 10) == [30, -20]
  expect overs([0, 30], 35) == [30, -20]
  expect overs([0, 30, 40], 119) == [30, -20]
}

test "a part that ran short or is running long changes its block" {
  expect overs([0, 25], 26) == [25, -20]
  expect overs([0], 37) == [37, -20]

  // The introduction is long, and its report is still to come.
  expect overs([0, 30], 44) == [34, -20]
}

test "a break that starts late takes its time from the next block" {
  expect overs([0, 30, 40, 120, 170, 210], 211) == [10]
}

test "a clock that's set back doesn't shorten what's on air" {
  expect overs([0, 30], -3600) == [30, -20]
}

test "an empty block is under by all of its time, and a finished show has no blocks" {
  var show = show_of("break ads 1:00 at 0:30\nend at 1:30")
  expect blocks(show, at_second(0)).map(block => block.own_over) == [-30, 0]
  air_at(edit show, [30, 90])
  expect blocks(show, at_second(90)).is_empty()
}

test "a show that opens with a break keeps the distance between its breaks" {
  var show = show_of("break ads 1:00 at 0:30\nend at 2:00")
  air_at(edit show, [0])
  expect show_clock(show, at_second(0)) == 30 and next_take(show) == at_second(90)
}

test "an opening story is due at once, and an opening break at its time after the standby" {
  now = at_second(7)
  expect first_take(show_of(evening), now, stood_by_at: none) == now

  show = show_of("break ads 1:00 at 0:30\nend at 2:00")
  expect first_take(show, now, stood_by_at: none) is none
  expect first_take(show, now, stood_by_at: at_second(5)) == at_second(35)
}

test "a part is timed from when it was due, unless it went out over half a second late" {
  var show = show_of(evening)
  air_at(edit show, [0])
  due = at_second(0)
  expect next_take(show, Sent { due, printed: due + 500ms }) == at_second(30)
  expect next_take(show, Sent { due, printed: due + 501ms }) == at_second(30) + 501ms

  // What was sent is long past, so the journal's take is another playout's.
  expect next_take(show, Sent { due: due - 1h, printed: due - 1h }) == at_second(30) - 500ms
}

test "the show's clock rounds to the nearest second" {
  var show = show_of(evening)
  expect show_clock(show, at_second(7)) == 0
  air_at(edit show, [0])
  offsets = [-501ms, -500ms, 499ms, 500ms, 1499ms, 1500ms]
  expect offsets.map(offset => show_clock(show, at_second(0) + offset)) == [-1, 0, 0, 1, 1, 2]
}

test "if the rest goes to plan, a break is as late as its block was said to be over" (
  drawn: DrawnShow,
) {
  var (show, second) = drawn.build()
  var is_on_schedule = true
  for block in blocks(show, at_second(second)) {
    while show.aired.size <= block.closing {
      second = max(second, show_clock(show, next_take(show) else at_second(second)))
      air_at(edit show, [second])
    }

    :fixed(fixed) = show.items[block.closing].kind else panic("a break closes each block")
    late = second - fixed.at
    if is_on_schedule { expect late == max(block.own_over, 0) }
    is_on_schedule = late == 0
  }

  expect show.is_over()
}

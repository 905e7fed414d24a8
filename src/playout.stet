// Steps through the running order, and prints each cue as it goes to air.
import clock
import file_watch
import io
import tasks
import ./journal { Journal }
import ./locks { PlayoutLocks }
import ./shows { Cue }
import ./timing
import ./views

// The kernel doesn't say when a lock has become free.
const lock_retry = 100ms

// A save that takes longer than this has delayed its cue by enough to notice.
const stall = 500ms

// The time of day is read once, so that setting the machine's clock can't cut a story short.
type SteadyClock { began_at: Moment, began: MonotonicTime }

fn SteadyClock.now(self) -> Moment { @began_at + clock.since(@began) }

type Playout {
  saved: Journal,
  held: PlayoutLocks,
  clock: SteadyClock,
  last_timings: Text = "",
  not_before: Moment,
}

pub fn run(folder: Path) {
  var playout = Playout.start(folder)

  // The watch begins before the next read, so that no change can arrive unseen between the two.
  var watch = journal.watch(folder)
  loop {
    playout.saved.catch_up()
    cue = playout.saved.show.next_cue() else return
    now = playout.clock.now()
    due = max(timing.next_take(playout.saved.show) else now, playout.not_before)
    if due <= now { playout.try_air(cue, now) } else { playout.wait(edit watch, due) }
  }
}

// Carries on from where an earlier playout stopped, if there was one.
fn Playout.start(folder: Path) -> Playout {
  var saved = journal.open(folder)
  held = locks.open_for_playout(folder)
  saved.catch_up()
  if saved.show.cue_on_air() is some(cue) {
    saved.add(:resumed)
    io.write_stdout(views.indent("resuming with {views.cue_name(cue)} on air"))
  }

  // The log mustn't run backward, even if the machine's clock has.
  var now = Clock.now()
  if saved.show.aired.last() is some(airing) { now = max(now, airing.latest_take()) }
  Playout {
    saved,
    held,
    clock: SteadyClock { began_at: now, began: Clock.monotonic() },
    not_before: now,
  }
}

// Does nothing if a producer's change gets in first.
fn Playout.try_air(edit self, cue: Cue, now: Moment) {
  // A cue is saved before it goes out, so that a restart can't air it again.
  claim before io.write_stdout(_) { Journal.try_add returned true }

  if not @saved.try_add(:aired(cue, now)) { return }
  io.write_stdout(views.cue_line(@saved.show, cue, now))

  // A cue that went out late still gets its whole length.
  delay = @clock.now() - now
  if delay > stall and timing.part_end(@saved.show) is some(end) { @not_before = end + delay }
}

// Waits until the next take is due, or a producer has changed something.
fn Playout.wait(edit self, edit watch: file_watch.TreeWatch, due: Moment) {
  has_locks = @held.follow(@saved.show)
  @report_timings()

  time_left = due - @clock.now()
  pause = if has_locks { time_left } else { min(time_left, lock_retry) }
  _ = tasks.limit_waits(pause, () => watch.next())
}

fn Playout.report_timings(edit self) {
  timings = views.block_timings(@saved.show, @clock.now())
  if timings == @last_timings { return }
  io.write_stdout(views.indent(timings))
  @last_timings = timings
}

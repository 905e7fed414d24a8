// Steps through the running order, and prints each cue as it goes to air.
import clock
import file_watch { TreeWatch }
import io
import tasks
import ./journal { Event, Journal }
import ./locks { PlayoutLocks }
import ./shows { Cue }
import ./timing { Sent }
import ./views

// The kernel doesn't say when a lock has become free.
const lock_retry = 100ms

// The time of day is read once, so that setting the machine's clock can't cut a story short.
type SteadyClock { began_at: Moment, began: MonotonicTime }

fn SteadyClock.now(self) -> Moment {
  claim last Clock.monotonic returned reading and result == @began_at + (reading - @began)

  @began_at + clock.since(@began)
}

type Playout { saved: Journal, held: PlayoutLocks, clock: SteadyClock, last_timings: Text = "" }

// Whether each take comes at its planned time, or when the operator presses Enter.
pub type Pace = timed | manual

pub data InputEnded {}

pub fn run(folder: Path, pace: Pace) {
  // Whatever playout saves, it has first asked changes to give way.
  claim before Journal.try_add(_, _) {
    last PlayoutLocks.set_taking(_, is_taking) returned _ and is_taking
  }

  var playout = Playout.start(folder)
  if playout.saved.show.is_over() {
    io.write_stdout(views.indent(views.show_is_over))
    return
  }

  // The watch begins before the next read, so that no change can arrive unseen between the two.
  var watch = journal.watch(folder)
  match pace {
    :timed => playout.run_timed(edit watch)
    :manual => playout.run_manual(edit watch)
  }
}

fn Playout.run_timed(edit self, edit watch: TreeWatch) {
  // No part is cut short. Since each earlier cue was printed, the clock has run for the planned
  // length of the part on air, less the half second that it may make up.
  claim before Playout.try_air(playout, _, now) {
    after Playout.try_air(_, _, _) returned true {
      any SteadyClock.now(reader) returned printed {
        reader == playout.clock
          and now >= printed + timing.planned_on_air(playout.saved.show) - 500ms
      }
    }
  }

  // That holds in the log too, and a part that an earlier playout took makes nothing up.
  claim before Playout.try_air(playout, _, now) {
    if playout.saved.show.aired.last() is some(airing) {
      end = airing.latest_take() + timing.planned_on_air(playout.saved.show)
      now >= end or (now >= end - 500ms and Playout.try_air returned true)
    }
  }

  // The show's clock is set by the first take, so a break that opens the show has to wait until
  // playout's own has run for that break's time.
  claim before Playout.try_air(playout, _, now) {
    if playout.saved.show.aired.is_empty() and playout.saved.show.items[0].kind is :fixed(fixed) {
      any SteadyClock.now(reader) returned start {
        reader == playout.clock and now >= start + fixed.at * 1s
      }
    }
  }

  // Those times are the clock's own, and a take waits until it's due.
  claim before Playout.try_air(playout, _, now) {
    last SteadyClock.now(playout.clock) returned now
      and last timing.next_take(show, _) returned due
      and show == playout.saved.show
      and (due else now) <= now
  }

  var sent: Sent? = none, stood_by_at: Moment? = none
  while @next_cue() is some(cue) {
    invariant (sent is none) == (Playout.try_air never returned true)
    invariant after Playout.try_air(_, _, _) returned true {
      sent is some(latest) and SteadyClock.now(@clock) returned latest.printed
    }

    invariant if stood_by_at is some(start) { SteadyClock.now(@clock) returned start }

    // This is worked out at each try, since a change that beats the first take may empty its block.
    now = @clock.now()
    due = timing.next_take(@saved.show, sent)
      else timing.first_take(@saved.show, now, stood_by_at) else {
        // The show opens with a break, whose time counts from the standby.
        if @try_stand_by() { stood_by_at = @clock.now() }
        continue
      }

    if due <= now {
      if @try_air(cue, now) { sent = Sent { due, printed: @clock.now() } }
      continue
    }

    pause = @settle()
    _ = tasks.limit_waits(min(pause, due - @clock.now()), () => watch.next())
  }
}

fn Playout.run_manual(edit self, edit watch: TreeWatch) {
  while @saved.show.aired.is_empty() and not @try_stand_by() { @saved.catch_up() }

  var presses = 0
  while @next_cue() is some(cue) {
    if presses > 0 {
      if @try_air(cue, @clock.now()) { presses -= 1 }
      continue
    }

    pause = @settle()
    presses = wait_for_presses(edit watch, pause)
  }
}

// Makes the first item next, and tells the operator which cue that is. Returns false if a
// producer's change gets in first.
fn Playout.try_stand_by(edit self) -> Bool {
  // Whoever reads the entry finds its lock held, and no cue is named until the entry is saved.
  claim before Journal.try_add(saved, _) {
    PlayoutLocks.hold_standby(_, saved.lookout.standby_count + 1) returned _
  }

  claim before Playout.next_cue(_) { Journal.try_add(_, :stood_by) returned true }
  claim before views.cue_name(named) {
    last Playout.next_cue(_) returned some(cue) and named == cue
  }

  @held.hold_standby(@saved.lookout.standby_count + 1)
  if not try_save(edit @saved, @held, :stood_by) { return false }
  if @next_cue() is some(cue) {
    io.write_stdout(views.indent("standing by with {views.cue_name(cue)} next"))
  }

  true
}

// Returns how many times Enter was pressed, which is 0 if a change or the time limit comes first.
fn wait_for_presses(edit watch: TreeWatch, limit: Duration) -> Int {
  var failure: io.Error? = none
  (_, input) = tasks.race(
    () => {
      _ = tasks.limit_waits(limit, () => watch.next()) catch cause { failure = cause }
    },
    () => Stdin.read(4096),
  )

  if failure is some(cause) { fail cause }
  match input {
    :ok(typed) => typed.count(byte => byte == '\n')
    :timed_out | :canceled => 0
    :closed | :failed(_) | :malformed => fail InputEnded {}
  }
}

// Carries on from where an earlier playout stopped, if there was one.
fn Playout.start(folder: Path) -> Playout {
  claim if succeeds and result.saved.show.aired.last() is some(airing) {
    result.clock.began_at >= airing.latest_take()
  }

  // A restart is saved once, and before it's announced.
  claim before Journal.try_add(_, event) {
    event is :resumed and Journal.try_add never returned true
  }

  claim before io.write_stdout(_) { Journal.try_add(_, :resumed) returned true }

  var saved = journal.open(folder)
  held = locks.open_for_playout(saved.folder)
  saved.catch_up()
  saved.sync()
  if saved.show.cue_on_air() is some(cue) {
    while not try_save(edit saved, held, :resumed) { saved.catch_up() }
    io.write_stdout(views.indent("resuming with {views.cue_name(cue)} on air"))
  }

  // The log mustn't run backward, even if the machine's clock has.
  var now = Clock.now()
  if saved.show.aired.last() is some(airing) { now = max(now, airing.latest_take()) }
  Playout { saved, held, clock: SteadyClock { began_at: now, began: Clock.monotonic() } }
}

fn Playout.next_cue(edit self) -> Cue? {
  @saved.catch_up()
  @saved.show.next_cue()
}

// Returns false if a producer's change gets in first.
fn Playout.try_air(edit self, cue: Cue, now: Moment) -> Bool {
  // A cue is saved before it goes out, so that a restart can't air it again.
  claim before io.write_stdout(_) { Journal.try_add(_, :aired(cue, now)) returned true }

  // It prints that cue's line once, and nothing else.
  claim io.write_stdout.calls.size <= 1
  claim before io.write_stdout(line) {
    last views.cue_line(_, cue, now) returned text and line == text.bytes
  }

  claim if succeeds and result { io.write_stdout returned _ }

  // Changes are asked to give way for as long as the take hasn't won.
  claim if succeeds {
    last PlayoutLocks.set_taking(_, is_taking) returned _ and is_taking != result
  }

  if not try_save(edit @saved, @held, :aired(cue, now)) { return false }
  io.write_stdout(views.cue_line(@saved.show, cue, now))
  true
}

// Saves one of playout's entries, while changes give way. Returns false if one still gets in first.
fn try_save(edit saved: Journal, held: PlayoutLocks, event: Event) -> Bool {
  // They're still asked to after a lost race, so that no change can win the next number too.
  claim if succeeds {
    last PlayoutLocks.set_taking(_, is_taking) returned _ and is_taking != result
  }

  held.set_taking(true)
  if not saved.try_add(event) { return false }
  held.set_taking(false)
  true
}

// Brings the locks and the printed timing up to date. Returns how long playout may wait before it
// calls this again.
fn Playout.settle(edit self) -> Duration {
  has_locks = @held.follow(@saved.show)
  @report_timings()
  if has_locks { forever } else { lock_retry }
}

fn Playout.report_timings(edit self) {
  timings = views.block_timings(@saved.show, @clock.now())
  if timings == @last_timings { return }
  io.write_stdout(views.indent(timings))
  @last_timings = timings
}

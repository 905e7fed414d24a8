// Makes one producer's change, while playout and other producers carry on.
import clock
import io
import tasks
import ./items { Slug }
import ./journal { Journal }
import ./locks { Locks }
import ./shows { Change, Show }
import ./views

// This is long enough for other commands to finish. It's not worth waiting for a person.
const patience = 2s

// How often a change that's waiting for an answer looks at the journal. A watch would be quicker,
// but would use up one of the account's inotify instances, and playout can't start without one.
const recheck = 100ms

pub type GaveUp = busy(Slug) | declined

pub GaveUp is Shown {
  fn text(self) -> LogLine {
    match self {
      :busy(slug) => "another producer has locked {slug}"
      :declined => "the change wasn't confirmed"
    }
  }
}

pub fn run(folder: Path, change: Change, asks_first: Bool) {
  // It saves just the change that it was given, once, and only after it has been locked and
  // confirmed.
  claim Journal.add.calls.size <= 1
  claim before Journal.add(_, event) {
    event == :changed(change)
      and lock_neighbors(change: change) returned _
      and (not asks_first or confirm(change: change) returned _)
  }

  claim if succeeds {
    Journal.add returned _ and Journal.try_add(_, :changed(change)) returned true
  }

  var saved = journal.open(folder)
  held = lock_neighbors(edit saved, change)
  if asks_first {
    confirm(edit saved, change)
    saved.catch_up()  // A standby may have ended meanwhile, which changes the advice.
  }

  // Playout doesn't wait for these locks, so the change may still turn out to be too late.
  saved.add(:changed(change))
  _ = take held

  io.write_stdout(views.block_timings(saved.show, Clock.now()))
}

fn lock_neighbors(edit saved: Journal, change: Change) -> Locks {
  // What it locked is what the change touches, in the order as it was read after the locking.
  claim if succeeds {
    last Locks.try_all(holder, wanted) returned none
      and wanted == locks.touched_by(saved.show, change)
      and holder.is_same(result)
  }

  claim if succeeds {
    after Locks.try_all(_, _) returned _ { Journal.catch_up returned _ }
  }

  began = Clock.monotonic()
  loop {
    wanted = locks.touched_by(saved.show, change)
    held = locks.open(saved.folder)
    obstacle = held.try_all(wanted)

    // The neighbors may have changed, or gone to air, before they were locked.
    saved.catch_up()
    if locks.touched_by(saved.show, change) != wanted { continue }
    slug = obstacle else return held

    _ = take held
    if clock.since(began) > patience { fail GaveUp.busy(slug) }
    _ = tasks.sleep(1ms + Random.below(20) * 1ms)
  }
}

fn confirm(edit saved: Journal, change: Change) {
  var preview = copy saved.show
  preview.change(change)
  io.write_stdout("{views.block_timings(preview, Clock.now())}Make this change? [y/N] ")
  answer = wait_for_answer(edit saved, change) else fail GaveUp.declined
  if answer.utf8_lossy().trim().lower_ascii() is not "y" | "yes" { fail GaveUp.declined }
}

// Returns none if the input ends. Fails with a Refusal as soon as it's too late for the change, so
// that its locks don't hold up changes that can still be made.
fn wait_for_answer(edit saved: Journal, change: Change) -> List<u8>? {
  var input = io.stdin()
  loop {
    return tasks.limit_waits(recheck, () => input.read_line()) catch cause {
      if cause.reason is not :busy | :canceled { fail cause }

      // Its locks keep other producers from its story and its place, so only playout can close
      // them.
      saved.catch_up()
      saved.show.check_open(change)
      continue
    }
  }
}

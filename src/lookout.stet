// What a process can tell about playout, from playout's entries in the journal and its locks.
//
// A standby has to end when its playout does, so it takes both an entry and a lock. Playout gets
// the lock first. Any change then either wins an earlier number than the entry, or reads the entry
// and finds the lock held.
//
// Each race that playout loses costs it two syncs, so a change gives way to it just before its own
// rename. Only those that have already passed that point can beat it, and only to one number.
import clock
import io { Folder }
import tasks
import ./journal { Event }
import ./locks

pub type Lookout {
  pub readonly standby_count: Int = 0,
  is_playout_stalled: Bool = false,  // A change has waited in vain since playout's latest entry.
}

pub fn Lookout.new() -> Lookout { Lookout {} }

// This has to be told of each entry in the journal, in order.
pub fn Lookout.note(edit self, event: Event) {
  if event is :stood_by { @standby_count += 1 }

  // Only playout saves anything but a change, so it's moving again.
  if event is not :changed(_) { @is_playout_stalled = false }
}

// Whether the playout that began the latest standby is still running.
pub fn Lookout.is_standby_held(self, folder: Folder) -> Bool {
  @standby_count > 0 and locks.is_standby_held(folder, @standby_count)
}

// Waits while playout is saving, unless it seems to have been suspended.
pub fn Lookout.give_way(edit self, folder: Folder, sync_time: Duration) {
  began = Clock.monotonic()
  while not @is_playout_stalled and locks.is_playout_taking(folder) {
    if tasks.sleep(1ms) is not :woke { return }
    @is_playout_stalled = clock.since(began) >= stall_limit(sync_time)
  }
}

// How long a save may take before playout counts as suspended. It's longer on a very slow disk,
// where a take that loses one race needs five syncs: two for each try, and one for its entry's
// name. The sixth is a margin.
fn stall_limit(sync_time: Duration) -> Duration { max(2s, 6 * sync_time) }

expect stall_limit(50ms) == 2s and stall_limit(1s) == 6s

// Suspends a command just before one of its file operations, so that something else can happen.
import sim
import server/scenarios { start_command, wait }
import ../main { with_show }
import ./observing { is_asked_to_give_way, is_saving }

// Timed playout's operations, counted from while it waits for its next take. At the first it has
// just woken. At the other it has begun to save the take, but has no draft yet.
pub const on_waking = 1
pub const before_draft = 5

// Playout has just created a take's draft, so it's in the middle of its race for a number. These
// count from an Enter, and from when timed playout is started.
pub const drafted_after_enter = 11
pub const drafted_after_start = 40

// No command in a scene gets this far.
const past_the_end = 120

// Runs the test once for each file operation, and also with nothing suspended.
pub fn each_operation() -> Int { each(1..=past_the_end) }

// Runs `action`, and when the processes reach that file operation, counted from now, suspends them
// while `meanwhile` runs. Returns both results, and the second is none if `action` ended first.
pub fn suspend_at<A, B>(
  operation: Int,
  action: concurrent fn() -> A,
  meanwhile: concurrent fn() -> B,
) -> (A, B?) {
  (acted, interrupted) = sim.pause_at_file_operation(operation, 1m, action, _ => meanwhile())
  if operation == 1 { expect interrupted is not none }
  if operation == past_the_end { expect interrupted is none }  // So no operation was left out.
  (acted, interrupted)
}

test "the operations that have names are where their names say" with scenarios {
  with_show(() => {
    (operation, arguments, lead_time, is_taking, has_draft) = each(
      (on_waking, "play", 29s, false, false),
      (before_draft, "play", 29s, true, false),
      (drafted_after_enter, "play --manual", 1s, true, true),
      (drafted_after_start, "play", 0s, true, true),
    )
    playout = start_command("six {arguments}")
    if lead_time > 0s { wait(lead_time) }
    (_, found) = suspend_at(
      operation,
      () => {
        playout.type_text("\n")
        wait(3s)
      },
      () => (is_asked_to_give_way(), is_saving()),
    )

    expect found == (is_taking, has_draft)
  })
}

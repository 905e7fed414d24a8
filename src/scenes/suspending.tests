// Suspends a command just before one of its file operations, so that something else can happen.
import sim

// No command in a scene gets this far.
const past_the_end = 120

// Runs the test once for each file operation, and also with nothing suspended.
pub fn each_operation() -> Int { each(1..=past_the_end) }

// Runs `action`, and when the processes reach that file operation, counted from now, suspends them
// while `meanwhile` runs. Returns both results, and the second is none if `action` ended first.
pub fn suspend_at<A, B>(
  operation: Int,
  action: concurrent fn() -> A,
  meanwhile: concurrent fn() -> B,
) -> (A, B?) {
  (acted, interrupted) = sim.pause_at_file_operation(operation, 1m, action, _ => meanwhile())
  if operation == 1 { expect interrupted is not none }
  if operation == past_the_end { expect interrupted is none }  // So no operation was left out.
  (acted, interrupted)
}

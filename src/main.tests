// A scene runs the real main, as several processes on a simulated machine. This file has the ways
// to set one up, and src/scenes has the scenes themselves, in a file for each subject.
import server/scenarios { CommandResult, HostProcess, becomes_true, run_command, start_command }
import ./samples { evening }

pub fn on_empty_machine(scene: fn()) { scenarios.run(main, autostart: false, scene) }

// Runs a scene in which the file `plan` has this text, and there's no show yet.
pub fn before_new(plan: Str, scene: fn()) {
  scenarios.run(main, autostart: false, files: [("plan", plan)], scene)
}

// Runs a scene in which the folder `six` has a show with this plan.
pub fn with_plan(plan: Str, scene: fn()) {
  before_new(plan, () => {
    expect run_command("six new plan").exit_code == 0
    scene()
  })
}

// Runs a scene in which the folder `six` has the sample show.
pub fn with_show(scene: fn()) { with_plan(evening, scene) }

pub fn failure(exit_code: Int, message: Str) -> CommandResult {
  CommandResult { exit_code, stderr: "rundown: {message}\n" }
}

// Starts a change, and returns once it holds its locks and is waiting for an answer.
pub fn propose(change: Str) -> HostProcess {
  producer = start_command("six {change} --confirm")
  expect becomes_true(1s, () => producer.stdout().ends_with("Make this change? [y/N] "))
  producer
}

// Checks that a change has left its prompt as too late, or does within a second.
pub fn expect_too_late(producer: HostProcess) {
  expect producer.wait_for_exit(1s) == 1 and producer.stderr().contains("too late")
}

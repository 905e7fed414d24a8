// These tests run the real main, as several processes on a simulated machine.
import server/scenarios {
  CommandResult, check_all_or_nothing, check_concurrent, run_command, write_file,
}
import ./samples { evening }

// Runs a scene in which the folder `six` has the sample show.
fn with_show(scene: fn()) {
  scenarios.run(main, autostart: false, files: [("plan", evening)], () => {
    expect run_command("six new plan").exit_code == 0
    scene()
  })
}

fn failure(exit_code: Int, message: Str) -> CommandResult {
  CommandResult { exit_code, stderr: "rundown: {message}\n" }
}

test "a new show can be read by another command" with scenarios {
  with_show(() => {
    expect run_command("six show").stdout
      .ends_with("\nto ads: 0:30 over; cut panda to be 0:10 under\nto end: 0:20 under\n")
  })
}

test "a missing show, a second show and a bad plan are reported" with scenarios {
  with_show(() => {
    write_file("bad", "story a")
    expect run_command("ten new bad")
      == failure(2, "line 1 of the plan: expected: story SLUG LENGTH [intro LENGTH] [optional]")
    expect run_command("ten new lost") == failure(3, "\"lost\": no such file or folder")
    expect run_command("ten show") == failure(3, "that folder has no show in it")
    expect run_command("six new plan") == failure(3, "that folder already has a show in it")
  })
}

test "a show is created once, even by two commands at the same time" with scenarios {
  with_show(() => check_concurrent("ten new plan", "ten new plan", reads: ["ten show"]))
}

test "a show is created whole or not at all" with scenarios {
  with_show(() => check_all_or_nothing("ten new plan", reads: ["ten show"]))
}

// What each change does, and why one is refused, when no other producer is in its way.
import server/scenarios { CommandResult, becomes_true, main_host, run_command, start_command, wait }
import ../main { failure, with_plan, with_show }
import ../samples { with_spares }
import ./observing { floated, logged, logged_lengths, order, takes }

test "each change prints the new timing" with scenarios {
  with_show(() => {
    expect run_command("six move fire --after ads") == CommandResult {
      stdout: "to ads: 1:00 under\nto end: 1:10 over; no optional story can be cut\n",
    }

    expect run_command("six insert otter 1:00 --intro 0:05 --optional --before council").stdout
      .starts_with("to ads: 0:05 over; cut panda to be 0:35 under\n")
    expect run_command("six drop panda sport").stdout
      == "to ads: 0:35 under\nto end: 0:10 over; no optional story can be cut\n"
    expect order() == "headlines otter council ads fire weather end"
  })
}

test "a change that can't be made says why, and changes nothing" with scenarios {
  with_show(() => {
    before = order()
    expect run_command("six drop panda otter")
      == failure(1, `refused: "otter" isn't in the running order`)
    expect run_command("six move ads --after fire") == failure(1, `refused: "ads" is a fixed break`)
    expect run_command("six move fire --after end")
      == failure(1, "refused: nothing can follow the end of the show")
    expect run_command("six insert fire 0:10 --after ads")
      == failure(1, `refused: "fire" is already in the running order`)
    for wrong in [
      "drop",
      "move fire",
      "move fire --after ads --before end",
      "insert a 90 --after ads",
      "insert 'a b' 0:10 --after ads",
    ] {
      expect run_command("six {wrong}").exit_code == 2
    }

    expect order() == before
  })
}

test "insert and move take either --before or --after, and the last of a kind counts"
    with scenarios {
  with_show(() => {
    command = each("insert otter 0:10", "move weather")
    for options in ["", "--before fire --after ads"] {
      expect run_command("six {command} {options}")
        == failure(2, "give either --before or --after (see --help)")
    }

    expect run_command("six {command} --after ads --after fire").exit_code == 0
    expect order().starts_with("headlines fire {command.words().list()[1]} council")
  })
}

test "a floated story leaves the timing, and playout sees that and passes it by" with scenarios {
  with_plan("story a 0:10\nstory b 0:10\nstory c 0:40 optional\nstory d 0:10\nend at 0:30", () => {
    playout = start_command("six play")
    wait(1s)
    expect run_command("six float c") == CommandResult { stdout: "to end: on time\n" }
    expect becomes_true(50ms, () => playout.stdout().contains("to end: on time"))
    expect playout.wait_for_exit(1m) == 0
    expect takes(playout) == "0:00 a, 0:10 b, 0:20 d, 0:30 end"
    expect order() == "a b d end" and floated() == "c"
  })
}

test "a command that takes a floated story for one in the order is refused" with scenarios {
  with_plan(with_spares, () => {
    fresh = run_command("six show")
    for command in [
      "float weather cats",
      "move cats --after fire",
      "move fire --before cats",
      "insert moose 0:10 --after cats",
      "insert cats 0:10 --after fire",
      "unfloat otter --before cats",
      "unfloat otter --for cats",
    ] {
      expect run_command("six {command}") == failure(1, `refused: "cats" is floated`)
    }

    expect run_command("six float").exit_code == 2
    expect run_command("six show") == fresh
  })
}

test "unfloat takes just one of --before, --after and --for" with scenarios {
  with_plan(with_spares, () => {
    options = [each("", "--before fire"), each("", "--after lead"), each("", "--for panda")]
    is_valid = options.count(option => option != "") == 1
    outcome = run_command("six unfloat cats {options.join(" ")}")
    expect outcome.exit_code == if is_valid { 0 } else { 2 }
    expect is_valid or outcome == failure(2, "give one of --before, --after and --for (see --help)")
    expect order().contains("cats") == is_valid
  })
}

test "a retime that's refused, mistyped or not needed changes nothing" with scenarios {
  with_plan(with_spares, () => {
    fresh = run_command("six show")
    expect run_command("six retime end 0:10") == failure(1, `refused: "end" is a fixed break`)
    expect run_command("six retime moose 0:10")
      == failure(1, `refused: "moose" isn't in the running order`)
    expect run_command("six retime fire 0:20 --intro 0:20 --confirm", input: "n\n").exit_code == 1
    for wrong in ["", "90", "0:00", "0:60", "24:00:01"] {
      expect run_command("six retime fire {wrong} --intro 0:20").exit_code == 2
      expect run_command("six retime fire 0:20 --intro {wrong}").exit_code == 2
    }

    for same in ["fire 1:00", "fire 1:00 --intro 0:10", "cats 0:15"] {
      expect run_command("six retime {same}")
        == CommandResult { stdout: fresh.stdout.cut_text("\n\n").1 else "" }
    }

    expect run_command("six show") == fresh
  })
}

test "playout and the log go by the new lengths, even after a restart" with scenarios {
  with_plan("story a 0:10\nstory b 0:10\nstory c 0:10\nstory d 0:10 floated\nend at 0:30", () => {
    var playout = start_command("six play")
    wait(1s)
    expect run_command("six retime c 0:22 --intro 0:03").exit_code == 0
    expect becomes_true(50ms, () => playout.stdout().contains("to end: 0:15 over"))
    expect run_command("six retime d 0:07").exit_code == 0
    expect run_command("six unfloat d --after c").exit_code == 0
    if each(false, true) {
      if each(false, true) { main_host().kill() } else { main_host().power_loss() }
      playout = start_command("six play")
    }

    expect playout.wait_for_exit(1m) == 0
    expect logged() == "0:00 a, 0:10 b, 0:20 c/intro, 0:23 c, 0:45 d, 0:52 end"
    expect logged_lengths() == "a 0:10, b 0:10, c/intro 0:03, c 0:22, d 0:07, end 0:00"
  })
}

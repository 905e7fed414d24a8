// A playout that carries on from an earlier one.
import server/scenarios { main_host, move_clock, run_command, start_command, wait }
import ../main { with_plan, with_show }
import ./observing { logged, takes }
import ./suspending { each_operation, suspend_at }

test "a restarted playout carries on, and the log says where it stopped" with scenarios {
  with_show(() => {
    _ = start_command("six play")
    wait(35s)
    if each(true, false) { main_host().kill() } else { main_host().power_loss() }
    playout = start_command("six play")
    wait(10s)
    expect playout.stdout().contains("resuming with fire/intro on air")
    expect takes(playout) == "0:40 fire"
    expect logged() == "0:00 headlines, 0:30 fire/intro, 0:40 fire"
    expect run_command("six log").stdout.lines()[2].ends_with("playout was interrupted")
    expect not run_command("six log").stdout.lines()[1].contains("interrupted")
  })
}

test "a restart that's overdue takes the next cue at once, and gives it its whole length"
    with scenarios {
  with_show(() => {
    _ = start_command("six play")
    wait(5s)
    main_host().kill()
    wait(1m)
    _ = start_command("six play")
    wait(15s)
    expect logged() == "0:00 headlines, 1:05 fire/intro, 1:15 fire"
  })
}

test "the log doesn't run backward if the clock was set back while playout was down"
    with scenarios {
  with_show(() => {
    _ = start_command("six play")
    wait(35s)
    main_host().kill()
    move_clock(-1h)

    // The show's clock carries on from the last take.
    is_manual = each(true, false)
    playout = start_command(if is_manual { "six play --manual" } else { "six play" })
    wait(2s)
    playout.type_text("\n")
    wait(10s)
    expect logged()
      == "0:00 headlines, 0:30 fire/intro, {if is_manual { "0:32" } else { "0:40" }} fire"
  })
}

test "a playout knows of a take that another made while it was starting" with scenarios {
  with_show(() => {
    operation = each_operation()
    (playout, rival) = suspend_at(
      operation,
      () => {
        starting = start_command("six play --manual")
        wait(5s)
        starting
      },
      // This takes one cue and stops with 3, unless it's refused.
      () => run_command("six play --manual", input: "\n").exit_code,
    )

    if operation == 1 { expect rival == 3 }
    expect playout.stdout().contains("resuming with headlines on air") == (rival == 3)
  })
}

test "however far another playout gets, one that exits with 0 says how the show ended"
    with scenarios {
  with_plan("end at 0:01", () => {
    command = each("six play", "six play --manual")
    is_killed = each(true, false)
    (first, second) = suspend_at(
      each_operation(),
      () => {
        starting = start_command("six play")
        wait(5s)
        starting
      },
      () => {
        if is_killed { main_host().kill() }
        (logged(), run_command(command, input: "\n"))
      },
    )

    (log, outcome) = second else return
    over = "     the show is over\n"
    if outcome.stderr.contains("already playing") {
      standby = "     standing by with end next\n     to end: 0:01 under\n"
      expect not is_killed and first.stdout() == "{standby}0:01 TAKE end\n"
    } else {
      expect outcome.exit_code == 0
      expect if log == "" {
        outcome.stdout.ends_with("0:01 TAKE end\n")
      } else {
        outcome.stdout == over
      }

      expect is_killed or (first.exit_code() == 0 and first.stdout() == over)
    }
  })
}

test "once playout has exited with 0, the end of the show survives a power cut" with scenarios {
  with_plan("end at 0:01", () => {
    _ = simulate(() => run_command("six play"))
    expect run_command("six play").exit_code == 0
    main_host().power_loss()
    expect logged() == "0:01 end"
  })
}

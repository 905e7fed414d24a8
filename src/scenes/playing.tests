// Playout, by the clock and by hand, and its locks.
import server/scenarios {
  CommandResult, becomes_true, move_clock, run_command, set_disk_fault, start_command, wait,
}
import ../main { failure, propose, with_show }
import ./observing { held, logged, takes }

test "playout airs each part on time, holds for a break and reports each change" with scenarios {
  with_show(() => {
    playout = start_command("six play")
    wait(5s)
    expect run_command("six drop panda").exit_code == 0
    expect becomes_true(50ms, () => playout.stdout().contains("to ads: 0:10 under"))
    expect playout.wait_for_exit(10m) == 0
    expect playout.stdout() == """
      0:00 TAKE headlines
           to ads: 0:30 over; cut panda to be 0:10 under
           to end: 0:20 under
           to ads: 0:10 under
           to end: 0:20 under
      0:30 TAKE fire/intro
      0:40 TAKE fire
      2:00 TAKE council
      3:00 TAKE ads
           to end: 0:20 under
      4:00 TAKE sport/intro
      4:10 TAKE sport
      5:00 TAKE weather
      6:00 TAKE end

      """
  })
}

test "a block that's left over makes its break late, and the log agrees with playout"
    with scenarios {
  with_show(() => {
    expect logged() == ""
    playout = start_command("six play")
    expect playout.wait_for_exit(10m) == 0
    expect logged() == takes(playout)
    expect logged()
      .ends_with("2:50 panda, 3:30 ads, 4:30 sport/intro, 4:40 sport, 5:30 weather, 6:10 end")
  })
}

test "setting the machine's clock doesn't move a take" with scenarios {
  with_show(() => {
    playout = start_command("six play")
    wait(1s)
    move_clock(each(1h, -1h))
    wait(40s)
    expect takes(playout) == "0:00 headlines, 0:30 fire/intro, 0:40 fire"
    expect playout.stdout().count("to ads: ") == 1  // Its timing hasn't changed either.
  })
}

test "by hand, each Enter takes one cue, and the timing follows what really happened"
    with scenarios {
  with_show(() => {
    expect run_command("six move council --before headlines").exit_code == 0
    playout = start_command("six play --manual")
    wait(5s)
    playout.type_text("\n")
    wait(1m)
    expect run_command("six drop headlines").exit_code == 1
    expect run_command("six drop panda").stdout.starts_with("to ads: on time\n")
    expect becomes_true(50ms, () => playout.stdout().contains("to ads: on time"))

    playout.type_text("\n\n")
    playout.close_input()
    expect playout.wait_for_exit(1s) == 3
    expect takes(playout) == "0:00 council, 1:00 headlines, 1:00 fire/intro"
  })
}

test "playout's locks move with it, and survive a restart" with scenarios {
  with_show(() => {
    manual = each("", "--manual")
    playout = start_command("six play {manual}")
    playout.type_text("\n")
    wait(29s)
    expect held() == "(headlines) (fire)"
    playout.type_text("\n")
    wait(2s)
    expect held() == "(fire) (council)"

    playout.signal(:kill)
    wait(1s)
    expect held() == ""
    _ = start_command("six play {manual}")
    wait(1s)
    expect held() == "(fire) (council)"
  })
}

test "playout locks the next story as soon as a producer lets go of it" with scenarios {
  with_show(() => {
    _ = start_command("six play")
    producer = propose("drop council")
    producer.signal(:stop)
    wait(31s)
    expect held() == "(fire) council panda"
    producer.signal(:kill)
    wait(200ms)
    expect held() == "(fire) (council)"
  })
}

test "a second playout is refused" with scenarios {
  with_show(() => {
    _ = start_command("six play")
    wait(1s)
    expect run_command("six play") == failure(1, "refused: the show is already playing")
  })
}

test "playing a show that's over says so, and changes nothing" with scenarios {
  with_show(() => {
    expect start_command("six play").wait_for_exit(10m) == 0
    log = run_command("six log")
    expect run_command(each("six play", "six play --manual"), input: "\n")
      == CommandResult { stdout: "     the show is over\n" }
    expect run_command("six log") == log
    shown = run_command("six show").stdout
    expect shown.count("\naired ") == 8 and shown.ends_with("\nthe show is over\n")
  })
}

test "playout stops if it can't save a take, and doesn't print that cue" with scenarios {
  with_show(() => {
    playout = start_command("six play")
    wait(5s)
    set_disk_fault(each(:full, :error))
    expect playout.wait_for_exit(30s) == 3
    set_disk_fault(:ok)
    expect takes(playout) == "0:00 headlines" and logged() == "0:00 headlines"
  })
}

test "playout stops at the first cue that it can't print" with scenarios {
  with_show(() => {
    playout = start_command("six play", has_piped_output: true)
    wait(5s)
    playout.close_output()
    expect playout.wait_for_exit(30s) == 3
    expect logged() == "0:00 headlines, 0:30 fire/intro"
  })
}

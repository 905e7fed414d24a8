// How changes give way while playout saves, even if it's suspended or the disk is slow.
import sim
import tasks
import server/scenarios {
  HostProcess, becomes_true, run_command, set_disk_fault, start_command, wait,
}
import ../main { failure, with_plan, with_show }
import ./observing { is_saving, logged, order, take_times, takes }
import ./suspending { drafted_after_enter, drafted_after_start, each_operation, suspend_at }

test "a change gives way to a take that's being saved" with scenarios {
  with_show(() => {
    playout = start_command("six play --manual")
    wait(1s)
    _ = suspend_at(
      drafted_after_enter,
      () => {
        playout.type_text("\n")
        wait(1s)
      },
      () => {
        expect is_saving() and logged() == ""
        expect start_command("six drop weather").wait_for_exit(500ms) is none
      },
    )

    expect takes(playout) == "0:00 headlines"
    expect order() == "headlines fire council panda ads sport end"
  })
}

test "a change gives way to a restart that's being saved" with scenarios {
  with_show(() => {
    expect run_command("six play --manual", input: "\n").exit_code == 3
    _ = suspend_at(
      each_operation(),
      () => run_command("six play --manual"),
      () => if is_saving() {
        expect start_command("six drop weather").wait_for_exit(500ms) is none
      },
    )

    // Once the restart is saved, nothing has to wait for it.
    _ = start_command("six play --manual")
    wait(1s)
    expect start_command("six drop panda").wait_for_exit(500ms) == 0
  })
}

test "a playout that's suspended during a take holds a change up for only 2 s" with scenarios {
  with_show(() => {
    (playout, _) = suspend_at(
      drafted_after_start,
      () => {
        starting = start_command("six play")
        wait(5s)
        starting
      },
      () => {
        expect is_saving()
        producer = start_command("six move fire --before headlines")
        expect producer.wait_for_exit(1.9s) is none
        expect producer.wait_for_exit(300ms) == 0
      },
    )

    // The take lost its race, so playout took the story that had become the first.
    expect takes(playout) == "0:00 fire/intro"
    expect start_command("six drop weather").wait_for_exit(200ms) == 0
  })
}

test "a first Enter whose take loses a race still takes the lead" with scenarios {
  with_show(() => {
    playout = start_command("six play --manual")
    wait(1s)
    _ = suspend_at(
      drafted_after_enter,
      () => {
        playout.type_text("\n")
        wait(5s)
      },
      () => {
        expect is_saving()
        expect run_command("six move fire --before headlines").stderr.contains("too late")
        expect run_command("six drop fire").exit_code == 0
      },
    )

    expect takes(playout) == "0:00 headlines"
    expect start_command("six drop weather").wait_for_exit(200ms) == 0
  })
}

// Four stories that just fit, and a floated one for each producer to retime.
fn tight_plan(producers: Int) -> Text {
  stories = List.filled_by(4, index => "story s{index + 1} 0:02\n")
  spares = List.filled_by(producers, index => "story f{index} 0:02 floated\n")
  "{(stories + spares).join("")}end at 0:08"
}

test "wherever playout is suspended in a take, changes that race each other wait 2 s in all"
    with scenarios {
  with_plan(tight_plan(3), () => {
    playout = start_command("six play --manual")
    wait(1s)
    _ = suspend_at(
      each_operation(),
      () => {
        playout.type_text("\n")
        wait(5s)
      },
      () => {
        producers = List.filled_by(3, index => start_command("six retime f{index} 0:03"))
        expect becomes_true(2.5s, () => producers.all(producer => producer.exit_code() == 0))
      },
    )

    expect takes(playout) == "0:00 s1"
  })
}

const on_time = "0:00 s1, 0:02 s2, 0:04 s3, 0:06 s4, 0:08 end"

test "on a slow disk, six changes just before a take are saved, and don't make it late"
    with scenarios {
  sim.set_max_delay(0ms)
  with_plan(tight_plan(6), () => {
    set_disk_fault(:slow(50ms))
    playout = start_command("six play")
    wait(1.9s)
    producers = List.filled_by(6, index => start_command("six retime f{index} 0:03"))
    expect playout.wait_for_exit(1m) == 0
    expect takes(playout) == on_time
    expect producers.all(producer => producer.exit_code() == 0)
    expect run_command("six show").stdout.count(" 0:03\n") == 6
  })
}

// When each producer starts, in milliseconds.
type Start = Int where 0 <= it <= 2000
type Starts = List<Start> where it.size <= 12

// Each producer retimes its own story over and over. No change may fail until the show is over.
fn keep_changing(starts: Starts) {
  _ = tasks.map_index(starts.size, index => {
    wait(starts[index] * 1ms)
    loop {
      outcome = run_command("six retime f{index} 0:03")
      if outcome == failure(1, "refused: too late: the show is over") { break }
      expect outcome.exit_code == 0
    }
  })
}

test "at 50 ms a sync, no producers change a TAKE line" (starts: Starts) with scenarios {
  sim.set_max_delay(0ms)
  with_plan(tight_plan(starts.size), () => {
    set_disk_fault(:slow(50ms))
    playout = start_command("six play")
    keep_changing(starts)
    expect playout.wait_for_exit(1m) == 0
    expect takes(playout) == on_time
  })
}

test "at 90 ms a sync, every TAKE line is on time even if each take loses a race" with scenarios {
  sim.set_max_delay(0ms)
  with_plan(tight_plan(0), () => {
    set_disk_fault(:slow(90ms))
    playout = start_command("six play")
    for _ in 0..4 {
      earlier = takes(playout)
      expect becomes_true(3s, () => takes(playout) != earlier)
      FileControl.rename_new_in.answer_next(:failed(:exists))
    }

    expect playout.wait_for_exit(1m) == 0
    expect takes(playout) == on_time
    expect take_times()[1] >= 2s + 180ms  // So it really did lose.
  })
}

// Presses Enter, and returns how long it is until the cue goes out.
fn time_to_take(playout: HostProcess) -> Duration {
  (earlier, pressed) = (takes(playout), Clock.monotonic())
  playout.type_text("\n")
  while takes(playout) == earlier { wait(10ms) }
  Clock.monotonic() - pressed
}

type SyncTime = Int where 50 <= it <= 2500

test "however slow the disk and however many the producers, they cost a take two syncs at most" (
  starts: Starts,
  milliseconds: SyncTime,
  pause: Start,
) with scenarios {
  set_time_limit(120s)
  sim.set_max_delay(0ms)
  with_plan(tight_plan(starts.size), () => {
    playout = start_command("six play --manual")
    wait(1s)
    sync = milliseconds * 1ms
    set_disk_fault(:slow(sync))
    alone = time_to_take(playout)
    _ = tasks.all(
      () => for _ in 0..4 {
        wait(pause * 1ms)
        expect time_to_take(playout) <= alone + 2 * sync + 20ms
      },
      () => keep_changing(starts),
    )
  })
}

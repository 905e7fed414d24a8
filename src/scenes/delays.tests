// When timed playout takes its cues, if it wakes late or stalls.
import sim
import server/scenarios { HostProcess, becomes_true, main_host, run_command, start_command, wait }
import ../journal
import ../main { on_empty_machine, with_plan, with_show }
import ../plan
import ../samples { DrawnShow }
import ./observing { logged, take_times, takes }
import ./suspending { before_draft, each_operation, on_waking, suspend_at }

const seconds_apart =
  "story a 0:01\nstory b 0:01\nstory c 0:01\nstory d 0:01\nstory e 0:01\nend at 0:01"

test "a change just before a take doesn't bring it forward" with scenarios {
  sim.set_max_delay(0ms)
  with_plan(seconds_apart, () => {
    playout = start_command("six play")
    wait(1s - each(20ms, 200ms, 450ms, 900ms))
    expect run_command("six drop e").exit_code == 0
    expect playout.wait_for_exit(10s) == 0
    expect take_times() == [0s, 1s, 2s, 3s, 4s]
  })
}

test "a cue that's saved a second late keeps its length, and is logged from when the save began"
    with scenarios {
  with_show(() => {
    playout = start_command("six play")
    wait(29s)
    _ = suspend_at(before_draft, () => wait(3s), () => wait(1s))
    wait(10s)
    expect takes(playout) == "0:00 headlines, 0:30 fire/intro, 0:41 fire"
    expect logged() == takes(playout)
  })
}

test "wherever playout stalls, the first story gets its whole length" with scenarios {
  with_show(() => {
    _ = suspend_at(
      each_operation(),
      () => {
        playout = start_command("six play")
        expect becomes_true(2m, () => takes(playout).contains("headlines"))
        wait(20s)
        expect not takes(playout).contains("fire")
      },
      // At 30 s a file call fails, and playout stops as it does for any disk error.
      () => wait(25s),
    )
  })
}

// Waits for playout's next take, which is held up for this long at one of its file operations.
fn delay_next_take(playout: HostProcess, operation: Int, lateness: Duration) {
  wait(100ms)
  earlier = takes(playout)
  _ = suspend_at(
    operation,
    () => { expect becomes_true(10m, () => takes(playout) != earlier) },
    () => wait(lateness),
  )
}

test "a late cue makes up as much as half a second, and a later one gets its whole length"
    with scenarios {
  sim.set_max_delay(0ms)
  with_plan(seconds_apart, () => {
    playout = start_command("six play")
    lateness = each(10ms, 480ms, 501ms, 700ms, 950ms, 3s)
    delay_next_take(playout, each(on_waking, before_draft), lateness)
    expect playout.wait_for_exit(10s) == 0
    times = take_times()
    if lateness < 500ms {
      expect times[2] == 2s
    } else {
      expect 2s + lateness <= times[2] < 2s + lateness + 20ms  // The save itself takes a little.
    }

    expect times[3..] == [times[2] + 1s, times[2] + 2s, times[2] + 3s]
  })
}

// Linux ends a wait of 90 s about 90 ms late.
test "a show that fits ends on time, though playout wakes 90 ms late for each take" with scenarios {
  stories = List.filled_by(7, index => "story s{index} 1:30\n").join("")
  plan = "{stories}story otter 0:20\nstory panda 0:20 optional\nend at 11:10"
  with_plan(plan, () => {
    playout = start_command("six play")
    for _ in 0..7 { delay_next_take(playout, on_waking, 90ms) }
    expect playout.wait_for_exit(1m) == 0
    expect not playout.stdout().contains("cut panda")
    expect logged().ends_with("10:50 panda, 11:10 end")
  })
}

test "delays of under half a second never change what playout prints" (drawn: DrawnShow)
    with scenarios {
  sim.set_max_delay(0ms)  // So that these are the only delays.
  planned = plan.Plan { items: drawn.build().0.items }
  on_empty_machine(() => {
    for folder in ["six", "ten"] {
      main_host().run_function(() => { _ = journal.create("./{folder}", planned) })
    }

    prompt = start_command("ten play")
    expect prompt.wait_for_exit(1h) == 0

    // Each later take is held up as playout wakes, or at some point of its save.
    delayed = start_command("six play")
    for _ in 0..takes(prompt).count(",") {
      operation = on_waking + Sim.below(before_draft - on_waking + 1)
      delay_next_take(delayed, operation, 450ms - Sim.below(450) * 1ms)
    }

    expect delayed.wait_for_exit(1h) == 0
    expect delayed.stdout() == prompt.stdout()
  })
}

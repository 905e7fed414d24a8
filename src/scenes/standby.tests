// Standby: playout's wait for its first Enter, or for the time of a break that opens the show.
import server/scenarios {
  CommandResult, HostProcess, becomes_true, main_host, run_command, start_command, wait,
}
import ../journal
import ../main { before_new, expect_too_late, failure, on_empty_machine, propose, with_plan }
import ../plan
import ../samples { DrawnShow, lead_and_fire, with_spares }
import ./observing { floated, held, logged, marked_next, order, standby_cue, takes }
import ./suspending { each_operation, suspend_at }

test "the lead can't be dropped while playout waits for its first Enter" with scenarios {
  with_plan(lead_and_fire, () => {
    playout = start_command("six play --manual")
    wait(1s)
    expect run_command("six drop lead")
      == failure(1, "refused: too late: lead is next, on air or aired")
    playout.type_text("\n")
    wait(1s)
    expect playout.stdout()
      == "     standing by with lead/intro next\n     to end: on time\n0:00 TAKE lead/intro\n"
  })
}

test "no command suggests the lead as a cut during standby, and the rest stays open"
    with scenarios {
  with_plan("story a 0:10 optional\nstory b 0:20 optional\nstory c 0:30\nend at 0:50", () => {
    playout = start_command("six play --manual")
    wait(1s)
    advice = "to end: 0:10 over; cut b to be 0:10 under\n"
    expect playout.stdout() == "     standing by with a next\n     {advice}"
    expect run_command("six show").stdout == """
      STATE  SLUG  LENGTH  BACKTIME  NOTES
      NEXT   a       0:10     -0:10  optional
      open   b       0:20      0:00  optional
      open   c       0:30      0:20
      open   end     0:00      0:50  == fixed ==

      {advice}
      """

    expect run_command("six move c --after a").stdout == advice
    producer = propose("move b --after a")
    expect producer.stdout().starts_with(advice)

    playout.signal(:kill)
    wait(1s)
    producer.type_text("y\n")
    expect producer.wait_for_exit(1s) == 0
    expect producer.stdout().ends_with("] to end: 0:10 over; cut a to be on time\n")
  })
}

test "a standby that ends leaves the lead open, and the next one names the new lead"
    with scenarios {
  with_plan(lead_and_fire, () => {
    expect run_command("six play --manual") == CommandResult {
      ..failure(3, "the input ended before the show did"),
      stdout: "     standing by with lead/intro next\n     to end: on time\n",
    }

    expect run_command("six move fire --before lead")
      == CommandResult { stdout: "to end: on time\n" }
    expect run_command("six play --manual", input: "\n\n\n\n") == CommandResult {
      stdout: """
             standing by with fire next
             to end: on time
        0:00 TAKE fire
        0:00 TAKE lead/intro
        0:00 TAKE lead
        0:00 TAKE end

        """,
    }
  })
}

test "a restart mid-show doesn't stand by" with scenarios {
  with_plan(lead_and_fire, () => {
    expect run_command("six play --manual", input: "\n").exit_code == 3
    expect run_command("six play --manual").stdout
      == "     resuming with lead/intro on air\n     to end: on time\n"
  })
}

test "wherever playout is killed before its first take, the show is as it was" with scenarios {
  with_plan(lead_and_fire, () => {
    fresh = run_command("six show")
    (_, killed) = suspend_at(
      each_operation(),
      () => {
        _ = start_command("six play --manual")
        wait(5s)
      },
      () => main_host().kill(),
    )

    if killed is none { main_host().power_loss() }
    expect run_command("six show") == fresh and logged() == "" and held() == ""
    expect run_command("six drop lead").exit_code == 0
    expect run_command("six play").stdout.starts_with("0:00 TAKE fire\n")
  })
}

// Each of these changes what comes first.
table LeadChange | arguments: Str                    | first_cue: Str | new_order: Str {
  drop           | "drop lead"                       | "fire"         | "fire end"
  float          | "float lead"                      | "fire"         | "fire end"
  move_away      | "move lead --after fire"          | "fire"         | "fire lead end"
  move_ahead     | "move fire --before lead"         | "fire"         | "fire lead end"
  insert_ahead   | "insert otter 0:10 --before lead" | "otter"        | "otter lead fire end"
}

// Checks that the change either came before the standby or was refused whole, and that Enter takes
// the cue that playout has named.
fn expect_one_winner(playout: HostProcess, change: LeadChange, outcome: CommandResult) {
  was_made = outcome.exit_code == 0
  expect was_made or (outcome.exit_code == 1 and outcome.stderr.contains("too late"))
  cue = if was_made { change.first_cue } else { "lead/intro" }
  expect standby_cue(playout) == cue

  playout.type_text("\n")
  wait(1s)
  expect takes(playout) == "0:00 {cue}"
  expect order() == if was_made { change.new_order } else { "lead fire end" }
}

test "wherever a producer is suspended, playout stands by, and Enter takes the cue that it named"
    with scenarios {
  with_plan(lead_and_fire, () => {
    change = each(LeadChange.all)
    operation = each_operation()
    (outcome, started) = suspend_at(
      operation,
      () => run_command("six {change.arguments}"),
      () => {
        playout = start_command("six play --manual")
        expect becomes_true(1s, () => standby_cue(playout) is not none)
        playout
      },
    )

    if operation == 1 { expect outcome.exit_code == 1 }
    if started is some(playout) { expect_one_winner(playout, change, outcome) }
  })
}

test "wherever playout is suspended on its way to standby, a story that's marked next stays next"
    with scenarios {
  with_plan(lead_and_fire, () => {
    if each(false, true) { expect run_command("six play --manual").exit_code == 3 }
    change = each(LeadChange.drop, LeadChange.insert_ahead)
    operation = each_operation()
    (playout, rival) = suspend_at(
      operation,
      () => {
        starting = start_command("six play --manual")
        wait(5s)
        starting
      },
      () => (marked_next(), run_command("six {change.arguments}")),
    )

    if operation == 1 { expect rival?.1.exit_code == 0 }
    (next, outcome) = rival else return
    expect next == if outcome.exit_code == 0 { none } else { "lead" }
    expect_one_winner(playout, change, outcome)
  })
}

fn stand_by() -> HostProcess {
  playout = start_command("six play --manual")
  expect becomes_true(200ms, () => standby_cue(playout) is not none)
  playout
}

// Stands by while a change is at its prompt. The test runs once with no answer there, and once with
// a yes that the change has read but not yet acted on.
fn stand_by_ahead_of(producer: HostProcess) -> HostProcess {
  is_answered = each(false, true)
  if not is_answered { return stand_by() }

  first_after_answer = 1
  (_, playout) = suspend_at(
    first_after_answer,
    () => {
      producer.type_text("y\n")
      wait(1s)
    },
    () => stand_by(),
  )

  playout else panic("a confirmed change reads the journal again")
}

test "playout doesn't wait for a change to the lead that's at --confirm, which is then refused"
    with scenarios {
  with_plan(lead_and_fire, () => {
    change = each(LeadChange.all)
    producer = propose(change.arguments)
    playout = stand_by_ahead_of(producer)
    expect_too_late(producer)
    wait(200ms)
    expect held() == "(lead)"
    expect_one_winner(playout, change, CommandResult { exit_code: 1, stderr: producer.stderr() })
  })
}

test "no floated story can get ahead of the lead during standby" with scenarios {
  with_plan(with_spares, () => {
    producer = propose(each("unfloat cats --for lead", "unfloat cats --before lead"))
    playout = stand_by_ahead_of(producer)
    expect standby_cue(playout) == "lead"
    expect_too_late(producer)
    playout.type_text("\n")
    wait(1s)
    expect takes(playout) == "0:00 lead" and floated() == "otter cats chess"
  })
}

test "a show that opens with a break stands by with that" with scenarios {
  with_plan("break ads 0:10 at 0:10\nend at 0:20", () => {
    playout = start_command("six play --manual")
    wait(1s)
    expect standby_cue(playout) == "ads" and marked_next() == "ads"
    expect run_command("six insert otter 0:10 --before ads").stderr.contains("too late")
    expect run_command("six insert otter 0:10 --after ads").exit_code == 0
  })
}

test "by hand, a break that opens the show is taken at the first Enter" with scenarios {
  with_plan("break ads 0:02 at 0:30\nend at 0:50", () => {
    playout = start_command("six play --manual")
    playout.type_text("\n")
    expect becomes_true(1s, () => takes(playout) == "0:30 ads")
  })
}

test "with its first block emptied, timed playout stands by until the break's time" with scenarios {
  plan = "story a 0:02 optional\nbreak ads 0:01 at 0:02\nstory b 0:01\nend at 0:04\n"
  before_new(plan, () => {
    expect run_command("six new plan") == CommandResult {
      stdout: """
        STATE  SLUG  LENGTH  BACKTIME  NOTES
        open   a       0:02      0:00  optional
        open   ads     0:01      0:02  == fixed ==
        open   b       0:01      0:03
        open   end     0:00      0:04  == fixed ==

        to ads: on time
        to end: on time

        """,
    }

    expect run_command("six float a")
      == CommandResult { stdout: "to ads: 0:02 under; unfloat a to be on time\nto end: on time\n" }

    playout = start_command("six play")
    wait(1.9s)
    expect takes(playout) == ""
    expect playout.wait_for_exit(3s) == 0
    expect playout.stdout() == """
           standing by with ads next
           to ads: 0:02 under
           to end: on time
      0:02 TAKE ads
           to end: on time
      0:03 TAKE b
      0:04 TAKE end

      """
  })
}

test "a break that timed playout is standing by with is next, and a restart waits again"
    with scenarios {
  with_plan("story a 0:10 floated\nbreak ads 0:02 at 0:30\nend at 0:50", () => {
    producer = propose("unfloat a --before ads")
    first = start_command("six play")
    expect_too_late(producer)
    expect marked_next() == "ads" and held() == "(ads)"

    // A change behind it is reported, and neither ends the wait nor begins it again.
    wait(10s)
    expect run_command("six unfloat a --after ads").exit_code == 0
    expect becomes_true(50ms, () => first.stdout().contains("to end: 0:08 under"))
    if each(false, true) {
      expect becomes_true(20s, () => takes(first) == "0:30 ads")
      return
    }

    wait(15s)
    first.signal(:kill)
    wait(1s)
    expect marked_next() is none and held() == "" and logged() == ""

    second = start_command("six play")
    wait(29.9s)
    expect standby_cue(second) == "ads" and takes(second) == ""
    expect second.wait_for_exit(1m) == 0
    expect logged() == "0:30 ads, 0:32 a, 0:50 end"
  })
}

fn machine_time() -> Moment { main_host().run_function(() => Clock.now()) }

// Checks that no break aired before its time, by the machine's clock and not the show's.
fn expect_no_early_break(started: Moment) {
  show = main_host().run_function(() => copy journal.open("six").show)
  expect show.is_over()
  for position, item in show.items {
    if item.kind is :fixed(fixed) { expect show.aired[position].at >= started + fixed.at * 1s }
  }
}

test "whatever the order, and whenever it's restarted, timed playout takes no break early" (
  drawn: DrawnShow,
  killed_at: samples.Room,
) with scenarios {
  planned = plan.Plan { items: drawn.build().0.items }
  on_empty_machine(() => {
    main_host().run_function(() => { _ = journal.create("six", planned) })
    var started = machine_time()
    _ = start_command("six play")
    wait(killed_at * 1s + 500ms)
    main_host().kill()

    // The show starts with the playout that takes its first cue.
    if logged() == "" { started = machine_time() }
    expect start_command("six play").wait_for_exit(1h) == 0
    expect_no_early_break(started)
  })
}

test "wherever timed playout is suspended, it stands by just if the first block ends up empty"
    with scenarios {
  (mark, change) = each(("", "float a"), ("floated", "unfloat a --before ads"))
  with_plan("story a 0:10 {mark}\nbreak ads 0:02 at 0:30\nend at 0:40", () => {
    started = machine_time()
    operation = each_operation()
    (playout, rival) = suspend_at(
      operation,
      () => {
        starting = start_command("six play")
        wait(5s)
        starting
      },
      () => run_command("six {change}"),
    )

    if operation == 1 { expect rival?.exit_code == 0 }
    outcome = rival else return
    expect outcome.exit_code == 0
      or (outcome.exit_code == 1 and outcome.stderr.contains("too late"))

    expect playout.wait_for_exit(1m) == 0
    expect_no_early_break(started)
    is_empty = (mark == "") == (outcome.exit_code == 0)
    expect standby_cue(playout) == if is_empty { "ads" } else { none }
    expect takes(playout) == "{if is_empty { "" } else { "0:00 a, " }}0:30 ads, 0:40 end"
  })
}

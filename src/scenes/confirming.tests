// A change at its --confirm prompt. Those that a standby overtakes there are in standby.tests.
import server/scenarios { CommandResult, run_command, start_command, wait }
import ../main { expect_too_late, failure, propose, with_plan, with_show }
import ../samples { with_spares }
import ./observing { floated, held, logged_lengths, order, takes }

test "an insert can be confirmed too, and keeps its options" with scenarios {
  with_show(() => {
    is_optional = each(true, false)
    producer =
      propose("insert otter 0:30 --after sport {if is_optional { "--optional" } else { "" }}")
    advice = if is_optional { "cut otter to be 0:20 under" } else { "no optional story can be cut" }
    expect producer.stdout().contains("to end: 0:10 over; {advice}\n")
    expect held() == "(sport) weather" and not order().contains("otter")

    producer.type_text(each("y\n", " Yes \n"))
    expect producer.wait_for_exit(1s) == 0
    expect order() == "headlines fire council panda ads sport otter weather end"
  })
}

test "a change that's declined or killed leaves no trace and no lock" with scenarios {
  with_show(() => {
    producer = propose("drop council")
    way = each(0..4)
    match way {
      0 => producer.type_text("\n")
      1 => producer.type_text("n\n")
      2 => producer.close_input()
      else => producer.signal(:kill)
    }

    if way < 3 {
      expect producer.wait_for_exit(1s) == 1
      expect producer.stderr() == "rundown: refused: the change wasn't confirmed\n"
    }

    expect run_command("six drop fire").exit_code == 0
    expect order() == "headlines council panda ads sport weather end"
  })
}

test "playout doesn't wait for a change at its prompt, which is refused whole" with scenarios {
  with_show(() => {
    playout = start_command("six play")
    producer = propose(
      each("drop council weather", "float council weather", "move weather --before council")
    )
    wait(31s)
    expect takes(playout) == "0:00 headlines, 0:30 fire/intro"
    expect_too_late(producer)
    expect order() == "headlines fire council panda ads sport weather end"
  })
}

test "a story that loses the race to air stays floated" with scenarios {
  with_plan(with_spares, () => {
    playout = start_command(each("six play", "six play --manual"))
    change = each("unfloat cats --for panda", "unfloat cats --before panda")
    producer = propose(change)
    playout.type_text("\n\n")
    wait(31s)
    expect takes(playout).ends_with("fire/intro")
    expect_too_late(producer)
    expect order() == "lead fire panda ads weather end" and floated() == "otter cats chess"
  })
}

test "a drop holds its floated story, and is too late if the show ends meanwhile" with scenarios {
  with_plan(with_spares, () => {
    producer = propose("drop cats")
    expect held() == "cats"
    expect run_command("six drop cats") == failure(1, "refused: another producer has locked cats")
    expect run_command("six drop otter").exit_code == 0

    expect start_command("six play").wait_for_exit(10m) == 0
    expect_too_late(producer)
    expect producer.stderr() == "rundown: refused: too late: the show is over\n"
    expect floated() == "cats chess"
  })
}

test "a retime is too late once its story is next, or the show is over" with scenarios {
  with_plan(with_spares, () => {
    in_order = propose("retime panda 0:05 --intro 0:05")
    spare = propose("retime cats 0:50")
    playout = start_command("six play")
    wait(31s)
    expect_too_late(in_order)
    expect in_order.stderr() == "rundown: refused: too late: panda is next, on air or aired\n"

    expect playout.wait_for_exit(10m) == 0
    expect logged_lengths().contains("fire 1:00, panda 0:40, ads")
    expect_too_late(spare)
    expect spare.stderr() == "rundown: refused: too late: the show is over\n"
  })
}

test "a change that's left at its prompt lets go once it's too late, so a cut can be made"
    with scenarios {
  with_plan("story a 0:10\nstory b 0:10\nstory c 0:10\nstory d 0:10 optional\nend at 0:30", () => {
    producer = propose("retime c 0:05")
    playout = start_command("six play")
    wait(9.9s)
    expect producer.exit_code() is none and held() == "(a) (b) c"

    expect producer.wait_for_exit(1.1s) == 1
    expect producer.stderr() == "rundown: refused: too late: c is next, on air or aired\n"
    expect playout.stdout().contains("cut d")
    expect run_command("six drop d") == CommandResult { stdout: "to end: on time\n" }
  })
}

// A change of each kind, and how many takes make it too late. 0 means that a standby does.
table Pending  | arguments: Str                    | last_take: Int {
  retime_lead  | "retime lead 0:05"                | 0
  insert_first | "insert moose 0:05 --before lead" | 0
  move_early   | "move weather --after lead"       | 1
  move_late    | "move fire --before end"          | 1
  drop         | "drop weather panda cats"         | 2
  trade        | "unfloat cats --for panda"        | 2
  unfloat      | "unfloat cats --after panda"      | 4
  float        | "float weather"                   | 5
  insert_last  | "insert moose 0:05 --before end"  | 6
  drop_spare   | "drop cats"                       | 7
  retime_spare | "retime cats 0:05"                | 7
}

test "a change waits at its prompt for just as long as it can succeed" with scenarios {
  with_plan(with_spares, () => {
    change = each(Pending.all)
    producer = propose(change.arguments)
    producer.type_text("y")  // Half an answer neither ends the wait nor gets lost in it.
    playout = start_command("six play --manual")
    take_count = each(0..=change.last_take)
    for _ in 0..take_count {
      expect producer.wait_for_exit(3s) is none
      playout.type_text("\n")
    }

    if take_count < change.last_take {
      expect producer.wait_for_exit(3s) is none
      producer.type_text("es\n")
      expect producer.wait_for_exit(1s) == 0
    } else {
      expect_too_late(producer)
      expect held().words().all(slug => slug.starts_with("("))  // Only playout's locks are left.
      expect order() == "lead fire panda ads weather end" and floated() == "otter cats chess"
    }
  })
}

test "a change keeps waiting while another producer's story has the slug that it wants"
    with scenarios {
  with_show(() => {
    producer = propose("insert otter 0:10 --after fire")
    expect run_command("six insert otter 0:20 --before end").exit_code == 0
    expect producer.wait_for_exit(1m) is none
    expect run_command("six drop otter").exit_code == 0
    producer.type_text("y\n")
    expect producer.wait_for_exit(1s) == 0
  })
}

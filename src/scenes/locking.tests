// The locks that producers hold against each other.
import sim
import server/scenarios { becomes_true, run_command, start_command, wait }
import ../main { failure, propose, with_plan, with_show }
import ../samples { with_spares }
import ./observing { floated, held, order, takes }
import ./suspending { each_operation, suspend_at }

test "a producer who is deciding holds up only changes to the same neighbors" with scenarios {
  with_show(() => {
    producer = propose("drop council")
    expect producer.stdout().starts_with("to ads: 0:20 under\n")
    expect run_command("six drop fire") == failure(1, "refused: another producer has locked fire")
    expect run_command("six insert otter 0:10 --before panda").exit_code == 1
    expect run_command("six move weather --before sport").exit_code == 0

    producer.type_text("y\n")
    expect producer.wait_for_exit(1s) == 0
    expect order() == "headlines fire panda ads weather sport end"
  })
}

test "a drop of several stories holds the neighbors of each" with scenarios {
  stories = "abcdefghijkl".chars.map(slug => "story {slug} 0:10\n").join("")
  with_plan("{stories}end at 2:00", () => {
    _ = propose("drop b f j")
    expect held() == "(a) b c (e) f g (i) j k"
    expect run_command("six drop k") == failure(1, "refused: another producer has locked j")
    expect run_command("six insert x 0:10 --before i")
      == failure(1, "refused: another producer has locked i")
  })
}

test "a story that's brought back for another holds both, and then they trade places"
    with scenarios {
  with_plan(with_spares, () => {
    producer = propose("unfloat cats --for fire")
    expect held() == "(lead) fire panda cats"
    producer.type_text("y\n")
    expect producer.wait_for_exit(1s) == 0
    expect order() == "lead cats panda ads weather end" and floated() == "otter chess fire"

    playout = start_command("six play")
    wait(40s)
    expect takes(playout) == "0:00 lead, 0:30 cats/intro, 0:35 cats"
  })
}

test "a change waits 2 s for a busy neighbor, and holds nothing between its tries" with scenarios {
  sim.set_max_delay(0ms)  // Each try then takes no time, so the probe never lands inside one.
  with_show(() => {
    _ = propose("drop weather")
    waiter = start_command("six move fire --before weather")
    for _ in 0..19 {
      expect waiter.wait_for_exit(100ms) is none
      expect held() == "(sport) weather end"
    }

    expect waiter.wait_for_exit(200ms) == 1
    expect waiter.stderr() == "rundown: refused: another producer has locked weather\n"
  })
}

test "a second producer waits for a story that's being brought back, and others stay free"
    with scenarios {
  with_plan(with_spares, () => {
    producer = propose("unfloat cats --after weather")
    expect held() == "(weather) end cats"
    waiter = start_command(each("six unfloat cats --after lead", "six drop cats"))
    expect waiter.wait_for_exit(1.9s) is none
    expect waiter.wait_for_exit(1s) == 1
    expect waiter.stderr() == "rundown: refused: another producer has locked cats\n"
    expect run_command("six unfloat otter --after lead").exit_code == 0

    late = start_command("six unfloat cats --before lead")
    wait(1s)
    producer.type_text("y\n")
    expect producer.wait_for_exit(1s) == 0 and late.wait_for_exit(1s) == 1
    expect late.stderr() == "rundown: refused: \"cats\" isn't floated\n"
    expect order() == "lead otter fire panda ads weather cats end" and floated() == "chess"
  })
}

test "a second producer waits for a story that's being retimed, and others stay free"
    with scenarios {
  with_plan(with_spares, () => {
    (slug, relocation) =
      each(("fire", "move fire --after ads"), ("cats", "unfloat cats --for lead"))
    producer = propose("retime {slug} 0:20")
    expect held() == slug
    waiter = start_command("six {each("retime {slug} 0:30", "drop {slug}", relocation)}")
    expect waiter.wait_for_exit(1.9s) is none
    expect waiter.wait_for_exit(1s) == 1
    expect waiter.stderr() == "rundown: refused: another producer has locked {slug}\n"
    for other in ["lead", "panda", "otter"] {
      expect start_command("six retime {other} 0:05").wait_for_exit(200ms) == 0
    }

    producer.type_text("y\n")
    expect producer.wait_for_exit(1s) == 0 and held() == ""
  })
}

test "a change that has waited goes ahead, with the locks of its new neighbors" with scenarios {
  with_show(() => {
    first = propose("drop panda")
    second = start_command("six drop council --confirm")
    wait(1.8s)
    first.type_text("y\n")
    wait(100ms)
    expect held() == "(fire) council ads"

    second.type_text("y\n")
    expect second.wait_for_exit(1s) == 0
    expect order() == "headlines fire ads sport weather end"
  })
}

test "a retime that has waited keeps the introduction that it waited for" with scenarios {
  with_plan(with_spares, () => {
    first = propose("retime fire 0:20 --intro 0:07")
    second = start_command("six retime fire 0:40")
    wait(1s)
    first.type_text("y\n")
    expect first.wait_for_exit(1s) == 0 and second.wait_for_exit(1s) == 0
    expect run_command("six show").stdout.contains("fire       0:47      0:33  with 0:07 intro\n")
  })
}

test "a change whose neighbors change before it has locked them locks the new ones" with scenarios {
  with_show(() => {
    operation = each_operation()
    (_, rival) = suspend_at(
      operation,
      () => {
        producer = start_command("six drop council --confirm")
        expect becomes_true(10s, () => producer.stdout().contains("Make this change?"))
      },
      () => run_command("six drop fire panda").exit_code,
    )

    if operation == 1 { expect rival == 0 }
    expect held() == if rival == 0 { "(headlines) council ads" } else { "(fire) council panda" }
  })
}

test "a drop whose story comes back before it's locked locks its new neighbors" with scenarios {
  with_plan(with_spares, () => {
    operation = each_operation()
    (_, rival) = suspend_at(
      operation,
      () => {
        producer = start_command("six drop cats --confirm")
        expect becomes_true(10s, () => producer.stdout().contains("Make this change?"))
      },
      () => run_command("six unfloat cats --after fire").exit_code,
    )

    if operation == 1 { expect rival == 0 }
    expect held() == if rival == 0 { "(fire) cats panda" } else { "cats" }
  })
}

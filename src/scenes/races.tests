// Commands that race each other or playout, while processes are killed and the disk fails.
import tasks
import server/scenarios { check_all_or_nothing, check_concurrent, run_command, start_command, wait }
import ../main { with_plan, with_show }
import ../samples { evening, with_spares }
import ./observing { floated, logged, logged_lengths, order, standby_cue }
import ./suspending { each_operation, suspend_at }

fn each_command_on_the_order() -> Str {
  each(
    "insert otter 0:20 --after panda",
    "insert otter 0:30 --before end",
    "move panda --after sport",
    "drop panda weather",
    "float panda fire",
    "show",
  )
}

fn each_command_on_spares() -> Str {
  each(
    "float panda weather",
    "unfloat cats --after lead",
    "unfloat cats --before end",
    "unfloat cats --for panda",
    "unfloat chess --for weather",
    "drop cats panda",
  )
}

fn each_retime_and_rival() -> (Str, Str) {
  each(
    ("retime panda 0:20", "retime panda 0:30 --intro 0:05"),
    ("retime panda 0:20", "retime fire 0:30"),
    ("retime panda 0:20", "unfloat cats --for panda"),
    ("retime cats 0:20", "unfloat cats --after lead"),
    ("retime cats 0:20", "drop cats"),
  )
}

type Contest = for_the_order | for_spares | with_a_retime

test "two commands at once act as if one ran after the other" with scenarios {
  (plan, (first, second)) = match each(Contest.all) {
    :for_the_order => (evening, (each_command_on_the_order(), each_command_on_the_order()))
    :for_spares => (with_spares, (each_command_on_spares(), each_command_on_spares()))
    :with_a_retime => (with_spares, each_retime_and_rival())
  }

  with_plan(plan, () => {
    check_concurrent("six {first}", "six {second}", reads: ["six show"], busy: [
      "another producer has locked",
    ])
  })
}

test "whatever fails, a change is made whole or not at all" with scenarios {
  command = each("six move fire --after sport", "six drop panda weather", "six float fire sport")
  with_show(() => check_all_or_nothing(command, reads: ["six show"]))
}

test "whatever fails, a floated story comes back or is dropped whole, or not at all"
    with scenarios {
  change = each("unfloat cats --after lead", "unfloat cats --for panda", "drop cats panda")
  with_plan(with_spares, () => check_all_or_nothing("six {change}", reads: ["six show"]))
}

test "whatever fails, a retime sets both lengths or neither" with scenarios {
  command = "six retime {each("fire", "otter")} 0:20 --intro 0:03"
  with_plan(with_spares, () => check_all_or_nothing(command, reads: ["six show"]))
}

test "wherever a retime of the lead is suspended, the lead airs as it did when playout reached it"
    with scenarios {
  with_plan("story lead 0:30\nend at 0:10", () => {
    manual = each("", "--manual")
    operation = each_operation()
    (outcome, started) = suspend_at(
      operation,
      () => run_command("six retime lead 0:20 --intro 0:05"),
      () => {
        playout = start_command("six play {manual}")
        wait(1s)
        playout
      },
    )

    if operation == 1 { expect outcome.exit_code == 1 }
    playout = started else return
    was_made = outcome.exit_code == 0
    expect was_made or (outcome.exit_code == 1 and outcome.stderr.contains("too late"))
    if manual != "" {
      expect standby_cue(playout) == if was_made { "lead/intro" } else { "lead" }
    }

    playout.type_text("\n\n\n")
    expect playout.wait_for_exit(1m) == 0
    expect logged_lengths()
      == if was_made { "lead/intro 0:05, lead 0:20, end 0:00" } else { "lead 0:30, end 0:00" }
  })
}

const brief = """
  story a 0:01
  story b 0:01 intro 0:01
  story c 0:01 intro 0:01
  story d 0:01
  story e 0:01
  end at 0:07
  """

test "whatever races or fails, each story airs once, straight after its introduction"
    with scenarios {
  with_plan(brief, () => {
    commands = ["play", "move c --after e", "move e --before b", "move b --after d"]
    results = simulate(() => tasks.map(commands, command => run_command("six {command}")))
    rest = run_command("six play")
    expect rest.exit_code == 0

    expected = order().replace("b", "b/intro b").replace("c", "c/intro c")
    expect logged().split(',').filter_map(entry => entry.words().get(1)).join(" ") == expected
    expect order().words().list().sorted().join(" ") == "a b c d e end"
    for cue in expected.words() {
      expect (results[0].stdout + rest.stdout).count("TAKE {cue}\n") <= 1
    }
  })
}

test "whatever races or fails, each story either airs whole or stays floated" with scenarios {
  with_plan("story f 0:01 intro 0:01 floated\n{brief}", () => {
    commands = ["play", "float b e", "unfloat f --for c", "unfloat b --after d"]
    _ = simulate(() => tasks.map(commands, command => run_command("six {command}")))
    expect run_command("six play").exit_code == 0

    (aired, spare) = (order(), floated())
    expect "{aired} {spare}".words().list().sorted().join(" ") == "a b c d e end f"

    var expected = List<Text>()
    for slug in aired.words() {
      if slug is "b" | "c" | "f" { expected.push("{slug}/intro") }
      expected.push(slug)
    }

    log = run_command("six log").stdout
    (table, never_aired) = log.cut_text("never aired: ")
    expect table.lines()[1..].filter_map(row => row.words().get(2)).join(" ") == expected.join(" ")
    expect never_aired == "{spare}\n"
  })
}

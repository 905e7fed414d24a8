// Creating a show from a plan.
import io
import sim
import server/scenarios {
  check_all_or_nothing, check_concurrent, main_host, run_command, set_disk_fault, write_file,
}
import ../main { before_new, failure, with_show }

test "a new show can be read by another command" with scenarios {
  with_show(() => {
    expect run_command("six show").stdout
      .ends_with("\nto ads: 0:30 over; cut panda to be 0:10 under\nto end: 0:20 under\n")
  })
}

test "a missing show, a second show and a bad plan are reported" with scenarios {
  with_show(() => {
    write_file("bad", "story a")
    expect run_command("ten new bad") == failure(
      2,
      "line 1 of the plan: expected: story SLUG LENGTH [intro LENGTH] [optional] [floated]",
    )
    expect run_command("ten new lost") == failure(3, "\"lost\": no such file or folder")
    expect run_command("ten show") == failure(3, "that folder has no show in it")
    expect run_command("six new plan")
      == failure(1, "refused: that folder already has a show in it")
  })
}

test "a show is created once, even by two commands at the same time" with scenarios {
  with_show(() => check_concurrent("ten new plan", "ten new plan", reads: ["ten show"]))
}

test "a show is created whole or not at all" with scenarios {
  with_show(() => check_all_or_nothing("ten new plan", reads: ["ten show"]))
}

// The names and sizes of all that's in the show's folder.
fn folder_contents() -> Text {
  main_host().run_function(() => {
    io.walk("six", _ => true).map(entry => "{entry.name} {entry.stat.size}").join(", ")
  })
}

type Damage = spared | deleted | overwritten

fn Damage.apply_to(self, path: Path) {
  main_host().run_function(() => {
    if self is not :spared { io.remove(path) }
    if self is :overwritten { io.save(path, "junk") }
  })
}

test "whatever state a show is in, `new` is refused and changes nothing" with scenarios {
  with_show(() => {
    to_plan = each(Damage.all)
    if to_plan is :deleted or each(false, true) {
      expect run_command("six drop panda").exit_code == 0
    }

    to_plan.apply_to("six/journal/000000.json")
    each(Damage.all).apply_to("six/drafts")
    before = folder_contents()
    if each(false, true) { set_disk_fault(:full, optional: true) }
    expect run_command("six new plan")
      == failure(1, "refused: that folder already has a show in it")
    expect folder_contents() == before
  })
}

test "a plan that ends during its last break is a mistake on that line" with scenarios {
  plan = "story a 1:00\nbreak ads 1:00 at 1:00\nend at 1:59\n"
  before_new(plan, () => {
    expect run_command("six new plan")
      == failure(2, "line 3 of the plan: that time is before the previous break is over")
  })
}

fn has_folder(path: Path) -> Bool { main_host().run_function(() => io.exists(path)) }

test "a plan with a Latin-1 letter is a mistake on that line" with scenarios {
  with_show(() => {
    write_file("latin", concat(["story a 0:10\nstory caf", [0xe9], " 0:10\nend at 0:20\n"]))
    expect run_command("ten new latin") == failure(2, "line 2 of the plan: the line isn't UTF-8")
    expect not has_folder("ten")
  })
}

test "whatever bytes a plan's line has, it's accepted or named as a mistake" (
  junk: List<u8>,
  is_comment: Bool,
  has_windows_marks: Bool,
) with scenarios {
  with_show(() => {
    number = 1 + Sim.below(3)
    var contents = concat([if has_windows_marks { "\u{feff}" } else { "" }])
    for index, line in ["story a 0:10", "story b 0:10", "end at 0:20"] {
      contents.extend(line)
      if index + 1 == number {
        contents.extend(if is_comment { " # " } else { " ?" })
        contents.extend(junk.filter(byte => byte != '\n'))
      }

      contents.extend(if has_windows_marks { "\r\n" } else { "\n" })
    }

    write_file("drawn", contents)
    outcome = run_command("ten new drawn")
    is_valid = is_comment and contents.utf8() is not none
    expect outcome.exit_code == if is_valid { 0 } else { 2 }
    expect is_valid or outcome.stderr.starts_with("rundown: line {number} of the plan: ")
    expect has_folder("ten") == is_valid
  })
}

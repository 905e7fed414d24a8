// A scene runs the real main, as several processes on a simulated machine. This file has the ways
// to set one up, and src/scenes has the scenes themselves, in a file for each subject.
import file_details
import io
import server/scenarios {
  CommandResult, HostProcess, becomes_true, main_host, run_command, start_command, wait, write_file,
}
import ./samples { evening, lead_and_fire }
import ./scenes/observing { is_asked_to_give_way, is_saving, logged, order, takes }
import ./scenes/suspending {
  before_draft, drafted_after_enter, drafted_after_start, each_operation, on_waking, suspend_at,
}

pub fn on_empty_machine(scene: fn()) { scenarios.run(main, autostart: false, scene) }

// Runs a scene in which the file `plan` has this text, and there's no show yet.
pub fn before_new(plan: Str, scene: fn()) {
  scenarios.run(main, autostart: false, files: [("plan", plan)], scene)
}

// Runs a scene in which the folder `six` has a show with this plan.
pub fn with_plan(plan: Str, scene: fn()) {
  before_new(plan, () => {
    expect run_command("six new plan").exit_code == 0
    scene()
  })
}

// Runs a scene in which the folder `six` has the sample show.
pub fn with_show(scene: fn()) { with_plan(evening, scene) }

pub fn failure(exit_code: Int, message: Str) -> CommandResult {
  CommandResult { exit_code, stderr: "rundown: {message}\n" }
}

// Starts a change, and returns once it holds its locks and is waiting for an answer.
pub fn propose(change: Str) -> HostProcess {
  producer = start_command("six {change} --confirm")
  expect becomes_true(1s, () => producer.stdout().ends_with("Make this change? [y/N] "))
  producer
}

// Checks that a change has left its prompt as too late, or does within a second.
pub fn expect_too_late(producer: HostProcess) {
  expect producer.wait_for_exit(1s) == 1 and producer.stderr().contains("too late")
}

test "the operations that have names are where their names say" with scenarios {
  with_show(() => {
    (operation, arguments, lead_time, is_taking, has_draft) = each(
      (on_waking, "play", 29s, false, false),
      (before_draft, "play", 29s, true, false),
      (drafted_after_enter, "play --manual", 1s, true, true),
      (drafted_after_start, "play", 0s, true, true),
    )
    playout = start_command("six {arguments}")
    if lead_time > 0s { wait(lead_time) }
    (_, found) = suspend_at(
      operation,
      () => {
        playout.type_text("\n")
        wait(3s)
      },
      () => (is_asked_to_give_way(), is_saving()),
    )

    expect found == (is_taking, has_draft)
  })
}

test "a playout whose folder is moved aside stays with its own show, and leaves a new one alone"
    with scenarios {
  with_show(() => {
    playout = start_command("six play")
    wait(5s)
    main_host().run_function(() => io.rename("six", "rehearsal"))
    fresh = run_command("six new plan")
    wait(30s)
    expect run_command("six show") == fresh
    expect takes(playout) == "0:00 headlines, 0:30 fire/intro"
    expect run_command("rehearsal log").stdout.contains("0:30  fire/intro")
  })
}

type Clearing = moved | deleted | emptied

// Gives the name `six` to a new show, which has none of the old one's stories.
fn replace_show(clearing: Clearing) {
  main_host().run_function(() => match clearing {
    :moved => io.rename("six", "old")
    :deleted => io.remove_tree("six")
    :emptied => for name in io.list_names("six") { io.remove_tree("six/{name}") }
  })

  write_file("other", "story otter 0:10\nend at 0:10")
  expect run_command("six new other").exit_code == 0
}

test "whenever a show is replaced, a command only saves to the show that it has read"
    with scenarios {
  with_show(() => {
    clearing = each(Clearing.all)
    command = each("drop panda", "play --manual")
    (outcome, replaced) = suspend_at(
      each_operation(),
      () => run_command("six {command}", input: "\n"),
      () => replace_show(clearing),
    )

    if replaced is none { return }

    expect run_command("six show").exit_code == 0 and order() == "otter end"
    expect logged() == if outcome.stdout.contains("TAKE otter") { "0:00 otter" } else { "" }
    if clearing is :moved {
      expect run_command("old show").stdout.contains("panda") == (outcome.exit_code != 0)
      expect run_command("old log").stdout.contains("headlines")
        == outcome.stdout.contains("TAKE headlines")
    }
  })
}

const newsroom = 50  // This group isn't the account's own.

// Runs a scene in which `six` is an empty folder with this mode, which belongs to the newsroom.
fn with_shared_folder(mode: Int, umask: Int, scene: fn()) {
  before_new(lead_and_fire, () => {
    main_host().run_function(() => {
      io.make_folders("six")
      file_details.chown("six", none, newsroom)
      file_details.chmod("six", mode)
    })

    main_host().edit_disk(disk => { disk.default_umask = umask })
    scene()
  })
}

// The mode and the group of something in the show's folder.
fn access(name: Str) -> (Int, Int) {
  main_host().run_function(() => {
    found = file_details.metadata_in(io.Folder.open_to_read("six"), name) else panic("no {name}")
    (found.mode, found.group)
  })
}

test "a change under a strict umask leaves files that the show's group can use" with scenarios {
  with_shared_folder(0o770, umask: 0o077, () => {
    expect run_command("six new plan").exit_code == 0
    expect run_command("six drop fire").exit_code == 0
    expect access("journal/000001.json") == (0o660, newsroom)
    expect access("locks") == (0o660, newsroom)
    expect access("journal") == (0o770, newsroom) and access("drafts") == (0o770, newsroom)
  })
}

// Checks that all that's in the show's folder follows that folder, which has kept this mode. Only a
// draft that nothing reads may lack the group, and only if that's allowed.
fn expect_shared(mode: Int, group: Int = newsroom, spares_drafts: Bool = false) {
  expect access("") == (mode, newsroom)
  for entry in main_host().run_function(() => io.walk("six", _ => true)) {
    (found_mode, found_group) = access(entry.name)
    expect found_mode == if entry.stat.kind is :folder { mode } else { mode & 0o666 }
    is_draft = entry.name.starts_with("drafts") and entry.name != "drafts"
    expect found_group == group or (spares_drafts and is_draft)
  }
}

// Between them, these create every kind of file and folder that a show has.
const creators: List<Text> = ["new plan", "retime fire 0:10", "play --manual", "play"]

type Bits = Int where 0 <= it <= 0o777

test "whatever the umask, all that commands create has the group and the permissions of SHOW" (
  others: Bits,
  umask: Bits,
) with scenarios {
  mode = 0o700 | others
  with_shared_folder(mode, umask, () => {
    for command in creators {
      expect start_command("six {command}", piped_input: "\n\n\n\n").wait_for_exit(10m) == 0
      expect_shared(mode)
    }
  })
}

test "wherever a command is killed, the show's group can use what it leaves" with scenarios {
  with_shared_folder(0o770, umask: 0o077, () => {
    command = each("new plan", "retime fire 0:10", "play --manual")
    if command != "new plan" { expect run_command("six new plan").exit_code == 0 }
    _ = suspend_at(
      each_operation(),
      () => run_command("six {command}", input: "\n"),
      () => main_host().kill(),
    )

    expect_shared(0o770, spares_drafts: true)

    _ = run_command("six new plan")
    expect run_command("six insert otter 0:10 --before end").exit_code == 0
    expect_shared(0o770, spares_drafts: true)
  })
}

test "an account that can't give the show's group goes ahead without it" with scenarios {
  with_shared_folder(0o777, umask: 0o077, () => {
    main_host().edit_disk(disk => { (disk.user, disk.group) = (1000, 1000) })
    for command in creators {
      outcome = run_command("six {command}", input: "\n\n\n\n")
      expect outcome.exit_code == 0 and outcome.stderr == ""
    }

    expect_shared(0o777, group: 1000)
  })
}

test "a new SHOW follows the umask, and what's in it already is left alone" with scenarios {
  before_new(lead_and_fire, () => {
    main_host().edit_disk(disk => { disk.default_umask = 0o027 })
    expect run_command("six new plan").exit_code == 0
    expect run_command("six retime fire 0:10").exit_code == 0
    names: List<Text> = ["journal", "drafts", "locks", "journal/000000.json"]
    expect access("").0 == 0o750
    expect names.map(name => access(name).0) == [0o750, 0o750, 0o640, 0o640]

    before = names.map(name => access(name))
    main_host().run_function(() => {
      file_details.chown("six", none, newsroom)
      file_details.chmod("six", 0o770)
    })

    expect run_command("six new plan").exit_code == 1
    expect run_command("six drop fire").exit_code == 0
    expect names.map(name => access(name)) == before
    expect access("journal/000002.json") == (0o660, newsroom)
  })
}

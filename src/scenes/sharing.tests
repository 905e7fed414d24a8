// The group and the permissions of what commands create in the show's folder.
import file_details
import io
import server/scenarios { main_host, run_command, start_command }
import ../main { before_new }
import ../samples { lead_and_fire }
import ./suspending { each_operation, suspend_at }

const newsroom = 50  // This group isn't the account's own.

// Runs a scene in which `six` is an empty folder with this mode, which belongs to the newsroom.
fn with_shared_folder(mode: Int, umask: Int, scene: fn()) {
  before_new(lead_and_fire, () => {
    main_host().run_function(() => {
      io.make_folders("six")
      file_details.chown("six", none, newsroom)
      file_details.chmod("six", mode)
    })

    main_host().edit_disk(disk => { disk.default_umask = umask })
    scene()
  })
}

// The mode and the group of something in the show's folder.
fn access(name: Str) -> (Int, Int) {
  main_host().run_function(() => {
    found = file_details.metadata_in(io.Folder.open_to_read("six"), name) else panic("no {name}")
    (found.mode, found.group)
  })
}

test "a change under a strict umask leaves files that the show's group can use" with scenarios {
  with_shared_folder(0o770, umask: 0o077, () => {
    expect run_command("six new plan").exit_code == 0
    expect run_command("six drop fire").exit_code == 0
    expect access("journal/000001.json") == (0o660, newsroom)
    expect access("locks") == (0o660, newsroom)
    expect access("journal") == (0o770, newsroom) and access("drafts") == (0o770, newsroom)
  })
}

// Checks that all that's in the show's folder follows that folder, which has kept this mode. Only a
// draft that nothing reads may lack the group, and only if that's allowed.
fn expect_shared(mode: Int, group: Int = newsroom, spares_drafts: Bool = false) {
  expect access("") == (mode, newsroom)
  for entry in main_host().run_function(() => io.walk("six", _ => true)) {
    (found_mode, found_group) = access(entry.name)
    expect found_mode == if entry.stat.kind is :folder { mode } else { mode & 0o666 }
    is_draft = entry.name.starts_with("drafts") and entry.name != "drafts"
    expect found_group == group or (spares_drafts and is_draft)
  }
}

// Between them, these create every kind of file and folder that a show has.
const creators: List<Text> = ["new plan", "retime fire 0:10", "play --manual", "play"]

type Bits = Int where 0 <= it <= 0o777

test "whatever the umask, all that commands create has the group and the permissions of SHOW" (
  others: Bits,
  umask: Bits,
) with scenarios {
  mode = 0o700 | others
  with_shared_folder(mode, umask, () => {
    for command in creators {
      expect start_command("six {command}", piped_input: "\n\n\n\n").wait_for_exit(10m) == 0
      expect_shared(mode)
    }
  })
}

test "wherever a command is killed, the show's group can use what it leaves" with scenarios {
  with_shared_folder(0o770, umask: 0o077, () => {
    command = each("new plan", "retime fire 0:10", "play --manual")
    if command != "new plan" { expect run_command("six new plan").exit_code == 0 }
    _ = suspend_at(
      each_operation(),
      () => run_command("six {command}", input: "\n"),
      () => main_host().kill(),
    )

    expect_shared(0o770, spares_drafts: true)

    _ = run_command("six new plan")
    expect run_command("six insert otter 0:10 --before end").exit_code == 0
    expect_shared(0o770, spares_drafts: true)
  })
}

test "an account that can't give the show's group goes ahead without it" with scenarios {
  with_shared_folder(0o777, umask: 0o077, () => {
    main_host().edit_disk(disk => { (disk.user, disk.group) = (1000, 1000) })
    for command in creators {
      outcome = run_command("six {command}", input: "\n\n\n\n")
      expect outcome.exit_code == 0 and outcome.stderr == ""
    }

    expect_shared(0o777, group: 1000)
  })
}

test "a new SHOW follows the umask, and what's in it already is left alone" with scenarios {
  before_new(lead_and_fire, () => {
    main_host().edit_disk(disk => { disk.default_umask = 0o027 })
    expect run_command("six new plan").exit_code == 0
    expect run_command("six retime fire 0:10").exit_code == 0
    names: List<Text> = ["journal", "drafts", "locks", "journal/000000.json"]
    expect access("").0 == 0o750
    expect names.map(name => access(name).0) == [0o750, 0o750, 0o640, 0o640]

    before = names.map(name => access(name))
    main_host().run_function(() => {
      file_details.chown("six", none, newsroom)
      file_details.chmod("six", 0o770)
    })

    expect run_command("six new plan").exit_code == 1
    expect run_command("six drop fire").exit_code == 0
    expect names.map(name => access(name)) == before
    expect access("journal/000002.json") == (0o660, newsroom)
  })
}

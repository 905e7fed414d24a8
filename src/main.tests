// A scene runs the real main, as several processes on a simulated machine. This file has the ways
// to set one up, and src/scenes has the scenes themselves, in a file for each subject.
import file_details
import io
import server/scenarios {
  CommandResult, HostProcess, becomes_true, main_host, run_command, start_command, wait, write_file,
}
import ./samples { evening, lead_and_fire, with_spares }
import ./scenes/observing { is_asked_to_give_way, is_saving, logged, order, takes }
import ./scenes/suspending {
  before_draft, drafted_after_enter, drafted_after_start, each_operation, on_waking, suspend_at,
}

pub fn on_empty_machine(scene: fn()) { scenarios.run(main, autostart: false, scene) }

// Runs a scene in which the file `plan` has this text, and there's no show yet.
pub fn before_new(plan: Str, scene: fn()) {
  scenarios.run(main, autostart: false, files: [("plan", plan)], scene)
}

// Runs a scene in which the folder `six` has a show with this plan.
pub fn with_plan(plan: Str, scene: fn()) {
  before_new(plan, () => {
    expect run_command("six new plan").exit_code == 0
    scene()
  })
}

// Runs a scene in which the folder `six` has the sample show.
pub fn with_show(scene: fn()) { with_plan(evening, scene) }

pub fn failure(exit_code: Int, message: Str) -> CommandResult {
  CommandResult { exit_code, stderr: "rundown: {message}\n" }
}

// Starts a change, and returns once it holds its locks and is waiting for an answer.
pub fn propose(change: Str) -> HostProcess {
  producer = start_command("six {change} --confirm")
  expect becomes_true(1s, () => producer.stdout().ends_with("Make this change? [y/N] "))
  producer
}

// Checks that a change has left its prompt as too late, or does within a second.
pub fn expect_too_late(producer: HostProcess) {
  expect producer.wait_for_exit(1s) == 1 and producer.stderr().contains("too late")
}

test "every command counts a part that's running long" with scenarios {
  with_show(() => {
    playout = start_command("six play --manual")
    playout.type_text("go\n")  // Only the Enter counts.
    wait(1m)
    expect takes(playout) == "0:00 headlines"
    expect run_command("six show").stdout.contains("\nto ads: 1:00 over; ")
    expect propose("drop weather").stdout().starts_with("to ads: 1:00 over; ")
  })
}

test "the operations that have names are where their names say" with scenarios {
  with_show(() => {
    (operation, arguments, lead_time, is_taking, has_draft) = each(
      (on_waking, "play", 29s, false, false),
      (before_draft, "play", 29s, true, false),
      (drafted_after_enter, "play --manual", 1s, true, true),
      (drafted_after_start, "play", 0s, true, true),
    )
    playout = start_command("six {arguments}")
    if lead_time > 0s { wait(lead_time) }
    (_, found) = suspend_at(
      operation,
      () => {
        playout.type_text("\n")
        wait(3s)
      },
      () => (is_asked_to_give_way(), is_saving()),
    )

    expect found == (is_taking, has_draft)
  })
}

test "a playout whose folder is moved aside stays with its own show, and leaves a new one alone"
    with scenarios {
  with_show(() => {
    playout = start_command("six play")
    wait(5s)
    main_host().run_function(() => io.rename("six", "rehearsal"))
    fresh = run_command("six new plan")
    wait(30s)
    expect run_command("six show") == fresh
    expect takes(playout) == "0:00 headlines, 0:30 fire/intro"
    expect run_command("rehearsal log").stdout.contains("0:30  fire/intro")
  })
}

type Clearing = moved | deleted | emptied

// Gives the name `six` to a new show, which has none of the old one's stories.
fn replace_show(clearing: Clearing) {
  main_host().run_function(() => match clearing {
    :moved => io.rename("six", "old")
    :deleted => io.remove_tree("six")
    :emptied => for name in io.list_names("six") { io.remove_tree("six/{name}") }
  })

  write_file("other", "story otter 0:10\nend at 0:10")
  expect run_command("six new other").exit_code == 0
}

test "whenever a show is replaced, a command only saves to the show that it has read"
    with scenarios {
  with_show(() => {
    clearing = each(Clearing.all)
    command = each("drop panda", "play --manual")
    (outcome, replaced) = suspend_at(
      each_operation(),
      () => run_command("six {command}", input: "\n"),
      () => replace_show(clearing),
    )

    if replaced is none { return }

    expect run_command("six show").exit_code == 0 and order() == "otter end"
    expect logged() == if outcome.stdout.contains("TAKE otter") { "0:00 otter" } else { "" }
    if clearing is :moved {
      expect run_command("old show").stdout.contains("panda") == (outcome.exit_code != 0)
      expect run_command("old log").stdout.contains("headlines")
        == outcome.stdout.contains("TAKE headlines")
    }
  })
}

test "stories are floated, traded and brought back through a show, with advice at each step"
    with scenarios {
  before_new(with_spares, () => {
    expect run_command("six new plan") == CommandResult {
      stdout: """
        STATE    SLUG     LENGTH  BACKTIME  NOTES
        open     lead       0:30     -0:20
        open     fire       1:10      0:10  with 0:10 intro
        open     panda      0:40      1:20  optional
        open     ads        1:00      2:00  == fixed ==
        open     weather    1:00      3:45
        open     end        0:00      4:45  == fixed ==
        floated  otter      0:25            optional
        floated  cats       0:20            with 0:05 intro, optional
        floated  chess      0:45            optional

        to ads: 0:20 over; cut panda to be 0:20 under
        to end: 0:45 under; unfloat otter cats to be on time

        """,
    }

    expect run_command("six float panda") == CommandResult {
      stdout: """
        to ads: 0:20 under; unfloat cats to be on time
        to end: 0:45 under; unfloat chess to be on time

        """,
    }

    expect run_command("six float weather cats") == failure(1, `refused: "cats" is floated`)
    expect run_command("six unfloat chess --for fire") == CommandResult {
      stdout: """
        to ads: 0:45 under; unfloat otter cats to be on time
        to end: 0:45 under; unfloat panda to be 0:05 under
        required but floated: fire

        """,
    }

    expect run_command("six play --manual", input: "\n\n") == CommandResult {
      ..failure(3, "the input ended before the show did"),
      stdout: """
             standing by with lead next
             to ads: 0:45 under; unfloat otter cats to be on time
             to end: 0:45 under; unfloat panda to be 0:05 under
             required but floated: fire
        0:00 TAKE lead
        0:00 TAKE chess
             to ads: 1:15 under
             to end: 0:45 under; unfloat otter cats to be on time
             required but floated: fire

        """,
    }

    expect run_command("six unfloat otter --before ads")
      == failure(1, "refused: too late: playout has locked the place before ads")

    timings = "to ads: 1:15 under\nto end: 0:25 over; no optional story can be cut\n"
    expect run_command("six unfloat fire --after ads --confirm", input: "y\n")
      == CommandResult { stdout: "{timings}Make this change? [y/N] {timings}" }
    expect run_command("six drop cats weather") == CommandResult {
      stdout: "to ads: 1:15 under\nto end: 0:35 under; unfloat otter to be 0:10 under\n",
    }

    expect run_command("six play").exit_code == 0
    expect run_command("six log").stdout.ends_with("\nnever aired: otter panda\n")
  })
}

const three_blocks = """
  story lead 0:30
  story fire 1:00 intro 0:10
  story panda 0:20 optional
  break ads 1:00 at 2:00
  story weather 1:00
  break promo 0:30 at 4:30
  story sport 0:45
  story otter 0:30 optional floated
  story cats 0:40 optional floated
  story court 1:00 floated
  end at 6:00
  """

test "stories are retimed before and during a show, with advice at each step" with scenarios {
  before_new(three_blocks, () => {
    expect run_command("six new plan") == CommandResult {
      stdout: """
        STATE    SLUG     LENGTH  BACKTIME  NOTES
        open     lead       0:30      0:00
        open     fire       1:10      0:30  with 0:10 intro
        open     panda      0:20      1:40  optional
        open     ads        1:00      2:00  == fixed ==
        open     weather    1:00      3:30
        open     promo      0:30      4:30  == fixed ==
        open     sport      0:45      5:15
        open     end        0:00      6:00  == fixed ==
        floated  otter      0:30            optional
        floated  cats       0:40            optional
        floated  court      1:00

        to ads: on time
        to promo: 0:30 under; unfloat otter to be on time
        to end: 0:15 under
        required but floated: court

        """,
    }

    expect run_command("six retime fire 1:15") == CommandResult {
      stdout: """
        to ads: 0:15 over; cut panda to be 0:05 under
        to promo: 0:30 under; unfloat otter to be on time
        to end: 0:15 under
        required but floated: court

        """,
    }

    expect run_command("six retime cats 0:10 --intro 0:05") == CommandResult {
      stdout: """
        to ads: 0:15 over; cut panda to be 0:05 under
        to promo: 0:30 under; unfloat otter to be on time
        to end: 0:15 under; unfloat cats to be on time
        required but floated: court

        """,
    }

    expect run_command("six retime ads 0:30") == failure(1, `refused: "ads" is a fixed break`)

    timings = """
      to ads: on time
      to promo: 0:30 under; unfloat otter to be on time
      to end: 0:15 under; unfloat cats to be on time
      required but floated: court

      """

    expect run_command("six retime fire 0:50 --intro 0:20 --confirm", input: "y\n")
      == CommandResult { stdout: "{timings}Make this change? [y/N] {timings}" }
    expect run_command("six play --manual", input: "\n") == CommandResult {
      ..failure(3, "the input ended before the show did"),
      stdout: "     standing by with lead next\n{views.indent(timings)}0:00 TAKE lead\n",
    }

    later = """
      to ads: on time
      to promo: 0:15 under; unfloat cats to be on time
      to end: 0:15 under
      required but floated: court

      """

    expect run_command("six retime weather 1:15") == CommandResult { stdout: later }
    expect run_command("six show") == CommandResult {
      stdout: """
        STATE    SLUG     LENGTH  BACKTIME  NOTES
        ON AIR   lead       0:30
        NEXT     fire       1:10      0:30  with 0:20 intro
        open     panda      0:20      1:40  optional
        open     ads        1:00      2:00  == fixed ==
        open     weather    1:15      3:15
        open     promo      0:30      4:30  == fixed ==
        open     sport      0:45      5:15
        open     end        0:00      6:00  == fixed ==
        floated  otter      0:30            optional
        floated  cats       0:15            with 0:05 intro, optional
        floated  court      1:00

        {later}
        """,
    }
  })
}

test "no fill is advised for a block that will start late" with scenarios {
  plan = """
    story a 2:00
    break ads 0:30 at 1:00
    story b 1:00
    story x 0:30 optional floated
    end at 3:00
    """

  before_new(plan, () => {
    expect run_command("six new plan") == CommandResult {
      stdout: """
        STATE    SLUG  LENGTH  BACKTIME  NOTES
        open     a       2:00     -1:00
        open     ads     0:30      1:00  == fixed ==
        open     b       1:00      2:00
        open     end     0:00      3:00  == fixed ==
        floated  x       0:30            optional

        to ads: 1:00 over; no optional story can be cut
        to end: 0:30 over; no optional story can be cut

        """,
    }
  })
}

test "what a block's cuts leave over is carried down the show, and nothing else is" with scenarios {
  plan = """
    story a 2:00
    story p 0:20 optional
    break ads 0:30 at 1:00
    story b 1:00
    story q 0:10 optional
    break promo 0:30 at 3:00
    story c 1:00
    story x 0:30 optional floated
    story y 0:10 optional floated
    end at 5:10
    """

  before_new(plan, () => {
    expect run_command("six new plan") == CommandResult {
      stdout: """
        STATE    SLUG   LENGTH  BACKTIME  NOTES
        open     a        2:00     -1:20
        open     p        0:20      0:40  optional
        open     ads      0:30      1:00  == fixed ==
        open     b        1:00      1:50
        open     q        0:10      2:50  optional
        open     promo    0:30      3:00  == fixed ==
        open     c        1:00      4:10
        open     end      0:00      5:10  == fixed ==
        floated  x        0:30            optional
        floated  y        0:10            optional

        to ads: 1:20 over; cut p and it's still 1:00 over
        to promo: 0:40 over; cut q and it's still 0:30 over
        to end: 0:10 under; unfloat y to be on time

        """,
    }

    expect run_command("six retime a 1:25") == CommandResult {
      stdout: """
        to ads: 0:45 over; cut p and it's still 0:25 over
        to promo: 0:05 over; cut q to be 0:05 under
        to end: 0:40 under; unfloat x y to be on time

        """,
    }

    timings = """
      to ads: 0:20 over; cut p to be on time
      to promo: 0:20 under; unfloat y to be 0:10 under
      to end: 0:40 under; unfloat x to be 0:10 under

      """

    expect run_command("six retime a 1:00") == CommandResult { stdout: timings }

    // Once p is next it can't be cut, so its block's overrun is carried.
    on_air = """
      to ads: 0:20 over; no optional story can be cut
      to promo: on time
      to end: 0:40 under; unfloat x y to be on time

      """

    expect run_command("six play --manual", input: "\n") == CommandResult {
      ..failure(3, "the input ended before the show did"),
      stdout: "     standing by with a next\n{views.indent(timings)}0:00 TAKE a\n{views.indent(on_air)}",
    }
  })
}

const newsroom = 50  // This group isn't the account's own.

// Runs a scene in which `six` is an empty folder with this mode, which belongs to the newsroom.
fn with_shared_folder(mode: Int, umask: Int, scene: fn()) {
  before_new(lead_and_fire, () => {
    main_host().run_function(() => {
      io.make_folders("six")
      file_details.chown("six", none, newsroom)
      file_details.chmod("six", mode)
    })

    main_host().edit_disk(disk => { disk.default_umask = umask })
    scene()
  })
}

// The mode and the group of something in the show's folder.
fn access(name: Str) -> (Int, Int) {
  main_host().run_function(() => {
    found = file_details.metadata_in(io.Folder.open_to_read("six"), name) else panic("no {name}")
    (found.mode, found.group)
  })
}

test "a change under a strict umask leaves files that the show's group can use" with scenarios {
  with_shared_folder(0o770, umask: 0o077, () => {
    expect run_command("six new plan").exit_code == 0
    expect run_command("six drop fire").exit_code == 0
    expect access("journal/000001.json") == (0o660, newsroom)
    expect access("locks") == (0o660, newsroom)
    expect access("journal") == (0o770, newsroom) and access("drafts") == (0o770, newsroom)
  })
}

// Checks that all that's in the show's folder follows that folder, which has kept this mode. Only a
// draft that nothing reads may lack the group, and only if that's allowed.
fn expect_shared(mode: Int, group: Int = newsroom, spares_drafts: Bool = false) {
  expect access("") == (mode, newsroom)
  for entry in main_host().run_function(() => io.walk("six", _ => true)) {
    (found_mode, found_group) = access(entry.name)
    expect found_mode == if entry.stat.kind is :folder { mode } else { mode & 0o666 }
    is_draft = entry.name.starts_with("drafts") and entry.name != "drafts"
    expect found_group == group or (spares_drafts and is_draft)
  }
}

// Between them, these create every kind of file and folder that a show has.
const creators: List<Text> = ["new plan", "retime fire 0:10", "play --manual", "play"]

type Bits = Int where 0 <= it <= 0o777

test "whatever the umask, all that commands create has the group and the permissions of SHOW" (
  others: Bits,
  umask: Bits,
) with scenarios {
  mode = 0o700 | others
  with_shared_folder(mode, umask, () => {
    for command in creators {
      expect start_command("six {command}", piped_input: "\n\n\n\n").wait_for_exit(10m) == 0
      expect_shared(mode)
    }
  })
}

test "wherever a command is killed, the show's group can use what it leaves" with scenarios {
  with_shared_folder(0o770, umask: 0o077, () => {
    command = each("new plan", "retime fire 0:10", "play --manual")
    if command != "new plan" { expect run_command("six new plan").exit_code == 0 }
    _ = suspend_at(
      each_operation(),
      () => run_command("six {command}", input: "\n"),
      () => main_host().kill(),
    )

    expect_shared(0o770, spares_drafts: true)

    _ = run_command("six new plan")
    expect run_command("six insert otter 0:10 --before end").exit_code == 0
    expect_shared(0o770, spares_drafts: true)
  })
}

test "an account that can't give the show's group goes ahead without it" with scenarios {
  with_shared_folder(0o777, umask: 0o077, () => {
    main_host().edit_disk(disk => { (disk.user, disk.group) = (1000, 1000) })
    for command in creators {
      outcome = run_command("six {command}", input: "\n\n\n\n")
      expect outcome.exit_code == 0 and outcome.stderr == ""
    }

    expect_shared(0o777, group: 1000)
  })
}

test "a new SHOW follows the umask, and what's in it already is left alone" with scenarios {
  before_new(lead_and_fire, () => {
    main_host().edit_disk(disk => { disk.default_umask = 0o027 })
    expect run_command("six new plan").exit_code == 0
    expect run_command("six retime fire 0:10").exit_code == 0
    names: List<Text> = ["journal", "drafts", "locks", "journal/000000.json"]
    expect access("").0 == 0o750
    expect names.map(name => access(name).0) == [0o750, 0o750, 0o640, 0o640]

    before = names.map(name => access(name))
    main_host().run_function(() => {
      file_details.chown("six", none, newsroom)
      file_details.chmod("six", 0o770)
    })

    expect run_command("six new plan").exit_code == 1
    expect run_command("six drop fire").exit_code == 0
    expect names.map(name => access(name)) == before
    expect access("journal/000002.json") == (0o660, newsroom)
  })
}

test "a show of over an hour is planned, changed, started and resumed" with scenarios {
  plan = """
    # The long edition
    story lead 20:00 intro 0:30
    story otter 5:00 optional
    story cats 5:00 optional   # as long as otter

    story court 25:00
    break ads 2:00 at 52:00
    story sport 10:00
    end at 1:05:00

    """

  before_new(plan, () => {
    expect run_command("six new plan") == CommandResult {
      stdout: """
        STATE  SLUG   LENGTH  BACKTIME  NOTES
        open   lead    20:30     -3:30  with 0:30 intro
        open   otter    5:00     17:00  optional
        open   cats     5:00     22:00  optional
        open   court   25:00     27:00
        open   ads      2:00     52:00  == fixed ==
        open   sport   10:00     55:00
        open   end      0:00   1:05:00  == fixed ==

        to ads: 3:30 over; cut cats to be 1:30 under
        to end: 1:00 under

        """,
    }

    timings = "to ads: 7:00 over; cut moose cats to be 1:30 under\nto end: 1:00 under\n"
    expect run_command("six insert moose 3:00 --intro 0:30 --optional --after lead")
      == CommandResult { stdout: timings }
    expect run_command("six drop cats --confirm", input: "n\n") == CommandResult {
      ..failure(1, "refused: the change wasn't confirmed"),
      stdout: "to ads: 2:00 over; cut moose to be 1:30 under\nto end: 1:00 under\nMake this change? [y/N] ",
    }

    expect run_command("six log")
      == CommandResult { stdout: "UTC  CLOCK  CUE  PLANNED  RAN  NOTES\n" }

    // Once moose is next, otter has to go instead.
    on_air = "     to ads: 7:00 over; cut otter cats to be 3:00 under\n     to end: 1:00 under\n"
    expect run_command("six play --manual", input: "\n") == CommandResult {
      ..failure(3, "the input ended before the show did"),
      stdout: "     standing by with lead/intro next\n{views.indent(timings)}0:00 TAKE lead/intro\n{on_air}",
    }

    expect run_command("six play --manual") == CommandResult {
      ..failure(3, "the input ended before the show did"),
      stdout: "     resuming with lead/intro on air\n{on_air}",
    }

    expect run_command("six insert lead 0:10 --before end")
      == failure(1, `refused: "lead" is already in the running order`)
  })
}

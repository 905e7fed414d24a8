// A show whose folder is renamed, deleted or replaced while a command runs.
import io
import server/scenarios { main_host, run_command, start_command, wait, write_file }
import ../main { with_show }
import ./observing { logged, order, takes }
import ./suspending { each_operation, suspend_at }

test "a playout whose folder is moved aside stays with its own show, and leaves a new one alone"
    with scenarios {
  with_show(() => {
    playout = start_command("six play")
    wait(5s)
    main_host().run_function(() => io.rename("six", "rehearsal"))
    fresh = run_command("six new plan")
    wait(30s)
    expect run_command("six show") == fresh
    expect takes(playout) == "0:00 headlines, 0:30 fire/intro"
    expect run_command("rehearsal log").stdout.contains("0:30  fire/intro")
  })
}

type Clearing = moved | deleted | emptied

// Gives the name `six` to a new show, which has none of the old one's stories.
fn replace_show(clearing: Clearing) {
  main_host().run_function(() => match clearing {
    :moved => io.rename("six", "old")
    :deleted => io.remove_tree("six")
    :emptied => for name in io.list_names("six") { io.remove_tree("six/{name}") }
  })

  write_file("other", "story otter 0:10\nend at 0:10")
  expect run_command("six new other").exit_code == 0
}

test "whenever a show is replaced, a command only saves to the show that it has read"
    with scenarios {
  with_show(() => {
    clearing = each(Clearing.all)
    command = each("drop panda", "play --manual")
    (outcome, replaced) = suspend_at(
      each_operation(),
      () => run_command("six {command}", input: "\n"),
      () => replace_show(clearing),
    )

    if replaced is none { return }

    expect run_command("six show").exit_code == 0 and order() == "otter end"
    expect logged() == if outcome.stdout.contains("TAKE otter") { "0:00 otter" } else { "" }
    if clearing is :moved {
      expect run_command("old show").stdout.contains("panda") == (outcome.exit_code != 0)
      expect run_command("old log").stdout.contains("headlines")
        == outcome.stdout.contains("TAKE headlines")
    }
  })
}

// rundown SHOW COMMAND
//
// Each command is a process of its own, and they share only the folder SHOW.
import cli
import io
import ./journal
import ./plan
import ./shows { Show }
import ./views

// Edits a news running order while it's on air.
data Rundown {
  folder: cli.File,  // the folder that holds the show
  command: Command,
}

type Command =
  | new(plan: cli.File)  // create the show from a plan
  | show                 // print the running order and its timing

Rundown is cli.Cli { folder as "SHOW", command as "COMMAND" }

const exit_refused: u8 = 1
const exit_bad_input: u8 = 2
const exit_trouble: u8 = 3

fn run(folder: Path, command: Command) {
  match command {
    :new(file) => print_order(journal.create(folder, plan.parse(io.read_text(file.path()))).show)
    :show => print_order(journal.open(folder).show)
  }
}

fn print_order(show: Show) { io.write_stdout(views.running_order(show, Clock.now())) }

fn main() -> u8 {
  rundown = cli.read<Rundown>("rundown") catch e { return cli.report(e) }
  run(rundown.folder.path(), rundown.command) catch failure {
    return match failure {
      shows.Refusal(refusal) => io.report(exit_refused, "rundown: refused: {refusal}")
      plan.BadPlan(mistake) => io.report(exit_bad_input, "rundown: {mistake}")
      journal.Trouble(trouble) => io.report(exit_trouble, "rundown: {trouble}")
      io.Error(cause) => io.report(exit_trouble, "rundown: {cause}")
    }
  }

  0
}

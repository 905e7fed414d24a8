// rundown SHOW COMMAND
//
// Each command is a process of its own, and they share only the folder SHOW.
import cli
import io
import ./editor
import ./items { Lengths, Slug, Story }
import ./journal
import ./locks
import ./plan
import ./playout
import ./shows { Change, Place, Show }
import ./times { Length }
import ./views

// No command can go around the functions whose claims cover TAKE lines and the journal.
claim never uses views.cue_line except [playout.Playout.try_air]
claim never uses journal.publish except [journal.create, journal.Journal.try_add]

claim never uses files except [
  files.read,
  io.Folder.open_to_edit,
  journal.create,
  journal.write_draft,
  journal.publish,
  journal.Journal.sync,
  journal.watch,
  locks.open,
  locks.Locks.try_set,
]

// Edits a news running order while it's on air.
data Rundown {
  folder: cli.File,  // the folder that holds the show
  confirm: Bool,     // hold a change's locks, print its timing and ask before making it
  command: Command,
}
  where not confirm or command is not :new(_) | :show | :play(_) | :log,
    "--confirm is only for insert, move, drop, float, unfloat and retime"

type Command =
  | new(plan: cli.File)                         // create the show from a plan
  | show                                        // print the running order and its timing
  | insert(slug: Slug, length: Length, Insert)  // add a story
  | move(slug: Slug, Move)                      // move a story, with its introduction
  | drop(slugs: Slugs)                          // take out all of these stories, or none
  | float(slugs: Slugs)                         // set all of these stories aside, or none
  | unfloat(slug: Slug, Unfloat)                // bring a floated story back
  | retime(slug: Slug, length: Length, Retime)  // give a story's report a new length
  | play(Play)                                  // put the show on air
  | log                                         // print what has aired

// The options that name a place. Each command that has them says how many it takes.
data Beside {
  before: Slug?,  // put it before this item
  after: Slug?,   // put it after this item
}

fn Beside.places(self) -> List<Place> {
  var places = List<Place>()
  if @before is some(slug) { places.push(:before(slug)) }
  if @after is some(slug) { places.push(:after(slug)) }
  places
}

fn Beside.only_place(self) -> Place {
  proved require @places().size == 1

  @places()[0]
}

data Insert {
  beside: Beside,
  intro: Length?,  // begin with an introduction of this length
  optional: Bool,  // let it be suggested as a cut
} where beside.places().size == 1, "give either --before or --after"

data Move { beside: Beside } where beside.places().size == 1, "give either --before or --after"

data Unfloat {
  beside: Beside,
  other: Slug?,  // put it in this story's place, and float that story
}
  where beside.places().size == if other is none { 1 } else { 0 },
    "give one of --before, --after and --for"

fn Unfloat.change(self, slug: Slug) -> Change {
  match @other {
    some(other) => :swap(slug, other)
    none => :unfloat(slug, @beside.only_place())
  }
}

data Retime {
  intro: Length?,  // also give it an introduction of this length, in place of any that it has
}

data Play {
  manual: Bool,  // take each cue when Enter is pressed, and not by the clock
}

type Slugs = List<Slug> where it.size > 0

Rundown is cli.Cli { folder as "SHOW", command as "COMMAND" }
Beside is cli.Cli { before as "--before SLUG", after as "--after SLUG" }
Insert is cli.Cli { intro as "--intro LENGTH" }
Unfloat is cli.Cli { other as "--for OTHER" }
Retime is cli.Cli { intro as "--intro LENGTH" }

const exit_refused: u8 = 1
const exit_bad_input: u8 = 2
const exit_trouble: u8 = 3

fn run(folder: Path, command: Command, asks_first: Bool) {
  // A change only succeeds once the editor has saved it.
  claim if succeeds and command is not :new(_) | :show | :play(_) | :log { editor.run returned _ }

  match command {
    :new(file) => print_order(journal.create(folder, plan.parse(io.read(file.path()))).show)
    :show => print_order(journal.open(folder).show)
    :insert(slug, length, options) => {
      story = Story {
        intro: options.intro?.seconds,
        length: length.seconds,
        is_optional: options.optional,
      }

      editor.run(folder, :insert(slug, story, options.beside.only_place()), asks_first)
    }
    :move(slug, options) => editor.run(folder, :move(slug, options.beside.only_place()), asks_first)
    :drop(slugs) => editor.run(folder, :drop(slugs), asks_first)
    :float(slugs) => editor.run(folder, :float(slugs), asks_first)
    :unfloat(slug, options) => editor.run(folder, options.change(slug), asks_first)
    :retime(slug, length, options) => {
      lengths = Lengths { intro: options.intro?.seconds, report: length.seconds }
      editor.run(folder, :retime(slug, lengths), asks_first)
    }
    :log => io.write_stdout(views.as_run(journal.open(folder).show))
    :play(options) => playout.run(folder, if options.manual { :manual } else { :timed })
  }
}

fn print_order(show: Show) { io.write_stdout(views.running_order(show, Clock.now())) }

fn main() -> u8 {
  // Once the command line is read, it exits with 0 only if the command succeeded.
  claim if result == 0 {
    after cli.read<Rundown>(_, _, _, _, _) returned rundown {
      run(command: rundown.command) returned _
    }
  }

  rundown = cli.read<Rundown>("rundown") catch e { return cli.report(e) }
  run(rundown.folder.path(), rundown.command, rundown.confirm) catch failure {
    return match failure {
      shows.Refusal(refusal) => io.report(exit_refused, "rundown: refused: {refusal}")
      editor.GaveUp(reason) => io.report(exit_refused, "rundown: refused: {reason}")
      locks.AlreadyPlaying(_) =>
        io.report(exit_refused, "rundown: refused: the show is already playing")
      journal.ShowExists(_) =>
        io.report(exit_refused, "rundown: refused: that folder already has a show in it")
      plan.BadPlan(mistake) => io.report(exit_bad_input, "rundown: {mistake}")
      journal.Trouble(trouble) => io.report(exit_trouble, "rundown: {trouble}")
      playout.InputEnded(_) =>
        io.report(exit_trouble, "rundown: the input ended before the show did")
      io.Error(cause) => io.report(exit_trouble, "rundown: {cause}")
    }
  }

  0
}

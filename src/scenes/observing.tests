// What a scene can find out about the show `six`, and about its playout.
import io
import server/scenarios { HostProcess, main_host, run_command }
import ../journal
import ../locks
import ../probes

// The slugs that `show` prints, in the running order or in the floated list.
fn listed(is_floated: Bool) -> Text {
  rows = run_command("six show").stdout.cut_text("\n\n").0.replace("ON AIR", "on")
  rows.lines()[1..]
    .filter(row => row.starts_with("floated") == is_floated)
    .filter_map(row => row.words().get(1))
    .join(" ")
}

pub fn order() -> Text { listed(is_floated: false) }
pub fn floated() -> Text { listed(is_floated: true) }

// The slug that `show` marks as next.
pub fn marked_next() -> Text? {
  row = try run_command("six show").stdout.lines().first_where(row => row.starts_with("NEXT"))
  "{try row.words().get(1)}"
}

// Some of the log's columns, for each cue. Column 0 is the time of day.
fn log_columns(first: Int, last: Int) -> Text {
  log = run_command("six log").stdout
  log.lines()[1..].map(row => row.words().list()[first..=last].join(" ")).join(", ")
}

// The cues in the log, each with its time on the show's clock, or with its planned length.
pub fn logged() -> Text { log_columns(first: 1, last: 2) }
pub fn logged_lengths() -> Text { log_columns(first: 2, last: 3) }

// When each cue was taken, counted from the first, as the journal has it.
pub fn take_times() -> List<Duration> {
  aired = main_host().run_function(() => copy journal.open("six").show.aired)
  aired.map(airing => airing.at - aired[0].at)
}

// The lines for the cues that playout has put on air.
pub fn takes(playout: HostProcess) -> Text {
  playout.stdout()
    .lines()
    .filter(line => line.contains(" TAKE "))
    .map(line => line.replace(" TAKE", ""))
    .join(", ")
}

// The cue that playout has said it's standing by with.
pub fn standby_cue(playout: HostProcess) -> Text? {
  output = playout.stdout()
  first_line = output.cut('\n').0
  copy try first_line.strip_prefix("     standing by with ")?.strip_suffix(" next")
}

// The items that any process has locked, with the shared ones in parentheses.
pub fn held() -> Text {
  main_host().run_function(() => {
    saved = journal.open("six")
    probes.held_items("six", saved.show.items + saved.show.floated)
  })
}

pub fn is_asked_to_give_way() -> Bool {
  main_host().run_function(() => locks.is_playout_taking(io.Folder.open_to_read("six")))
}

// Whether some process has drafted an entry, and hasn't renamed it yet.
pub fn is_saving() -> Bool {
  main_host().run_function(() => io.list_names("six/drafts")).size > 0
}

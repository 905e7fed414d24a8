// A show on disk, which any number of processes read and add to at once.
//
// SHOW/journal has the plan in 000000.json, and then a numbered file for each change and each take.
// A writer prepares its entry in SHOW/drafts, and renames it to the next number with a rename that
// can't replace a file. So the kernel picks one winner for each number, and a loser reads what won
// and decides again. No lock covers the journal, so a writer that's suspended holds nobody up.
// src/lookout.stet says how a change keeps out of playout's way.
import clock
import file_watch
import io { Folder }
import json { Json }
import ./lookout { Lookout }
import ./plan { Plan }
import ./sharing
import ./shows { Change, Cue, Show }

pub type Event = changed(Change) | aired(Cue, Moment) | resumed | stood_by

Event is Json { is_saved = true }

pub data ShowExists {}

pub type Trouble = no_show | damaged(entry: Int) | unconfirmed(io.Error)

pub Trouble is Shown {
  fn text(self) -> LogLine {
    match self {
      :no_show => "that folder has no show in it"
      :damaged(entry) => "entry {entry} of the journal is missing or damaged"
      :unconfirmed(cause) => "the disk failed, so this may or may not have been saved: {cause}"
    }
  }
}

// `show` is what the first `entry_count` entries add up to. The folders are held open, since their
// paths may lead to another show by the time that an entry is saved.
pub type Journal {
  pub readonly folder: Folder,
  entries: Folder,
  pub readonly show: Show,
  entry_count: Int,
  pub readonly lookout: Lookout = Lookout(),
}

const entries_name = "journal"

pub fn create(path: Path, planned: Plan) -> Journal {
  show = Show.new(planned.items, planned.floated)
  folder = Folder.open_or_create(path)
  sharing.make_folder(folder, entries_name)
  entries = folder.subfolder(entries_name)

  // Any entry counts, since a new plan mustn't inherit those of one that's been deleted.
  if not entry_numbers(entries).is_empty() { fail ShowExists {} }

  sharing.make_folder(folder, sharing.drafts_name)
  folder.sync()  // Another command may have made those folders, and stopped before it synced them.
  draft = write_draft(folder, json.encode(planned))
  if not publish(folder, draft, entries, 0) { fail ShowExists {} }

  Journal { folder, entries, show, entry_count: 1 }
}

pub fn open(path: Path) -> Journal {
  (folder, entries) = open_folders(path) catch io.Error { reason: :missing, .. } {
    fail Trouble.no_show
  }

  // An entry that's been deleted would look like the end, and playout would repeat all that aired
  // after it. The listing comes first, so that it can't have entries that are merely new.
  numbers = entry_numbers(entries)
  if numbers.is_empty() { fail Trouble.no_show }

  saved = read_entry(entries, 0) else fail Trouble.damaged(0)
  planned = json.decode_saved<Plan>(saved) catch _ { fail Trouble.damaged(0) }
  show = Show.new(planned.items, planned.floated) catch _ { fail Trouble.damaged(0) }
  var journal = Journal { folder, entries, show, entry_count: 1 }
  journal.catch_up()
  if numbers.any(number => number >= journal.entry_count) {
    fail Trouble.damaged(journal.entry_count)
  }

  journal
}

fn open_folders(path: Path) -> (Folder, Folder) {
  folder = Folder.open_to_edit(path)
  entries = folder.subfolder(entries_name)
  (folder, entries)
}

// Reports each new entry, through inotify.
pub fn watch(path: Path) -> file_watch.TreeWatch {
  file_watch.watch_tree("{path}/{entries_name}", [])
}

// Brings the show up to date with the journal, and with whether playout is standing by.
pub fn Journal.catch_up(edit self) {
  // No entry says when a standby ended, so a saved change can't be judged by one.
  @show.set_standby(false)
  @read_new_entries()
  @show.set_standby(@show.aired.is_empty() and @lookout.is_standby_held(@folder))
}

fn Journal.read_new_entries(edit self) {
  while read_entry(@entries, @entry_count) is some(saved) {
    event = json.decode_saved<Event>(saved) catch _ { fail Trouble.damaged(@entry_count) }
    apply(edit @show, event) catch _ { fail Trouble.damaged(@entry_count) }
    @advance_past(event)
  }
}

fn Journal.advance_past(edit self, event: Event) {
  @entry_count += 1
  @lookout.note(event)
}

// Makes the entries that have been read durable, in case their writer stopped before it could.
pub fn Journal.sync(self) { @entries.sync() }

// Saves an event, or fails with a Refusal if the show doesn't allow it. Returns false, with nothing
// saved, if another process has added an entry since this one caught up.
pub fn Journal.try_add(edit self, event: Event) -> Bool {
  claim before publish(_, _, _, number) { number == old @entry_count and apply returned _ }

  // An entry gets its name after it and the earlier ones are durable.
  claim before publish(_, draft, entries, _) {
    entries.handle == old @entries.handle
      and Folder.sync(entries, "") returned _
      and write_draft(_, json.encode(event)) returned draft
      and apply(event: event) returned _
  }

  // A change gives way at each try, and after all that could keep it waiting for the disk.
  claim before publish(_, _, _, _) {
    if event is :changed(_) {
      (after Folder.sync(_, _) returned _ { Lookout.give_way returned _ })
        and after io.File.sync(_) returned _ { Lookout.give_way returned _ }
    }
  }

  claim publish.calls.size <= 1
  claim if succeeds { result == (publish returned true) }
  claim if fails or not result { @show == old @show and @entry_count == old @entry_count }

  var next = copy @show
  apply(edit next, event)

  // A race that's already lost isn't worth any syncs.
  if @entries.exists(entry_name(@entry_count)) { return false }

  draft = @prepare(event)
  if event is :changed(_) { @lookout.give_way(@folder, draft.sync_time) }
  if not publish(@folder, draft.path, @entries, @entry_count) { return false }
  @show = next
  @advance_past(event)
  true
}

// An entry that only lacks its number. `sync_time` is how long each of its two syncs took.
type Draft { path: Text, sync_time: Duration }

fn Journal.prepare(self, event: Event) -> Draft {
  began = Clock.monotonic()

  // The last writer may not have synced its entry's name yet, and a power cut mustn't keep this
  // entry and lose that one.
  @sync()
  path = write_draft(@folder, json.encode(event))
  Draft { path, sync_time: clock.since(began) / 2 }
}

// Like `try_add`, but each time that it loses a race, it judges the event again by what won.
pub fn Journal.add(edit self, event: Event) {
  // However many races it loses, it only returns once the event is saved, and saves it once.
  claim if succeeds { Journal.try_add(_, event) returned true }
  claim before Journal.try_add(_, tried) { tried == event and Journal.try_add never returned true }

  while not @try_add(event) { @catch_up() }
}

fn apply(edit show: Show, event: Event) {
  match event {
    :changed(change) => show.change(change)
    :aired(cue, at) => show.air(cue, at)
    :resumed => show.mark_interrupted()
    :stood_by => {}  // That depends on its lock, which `catch_up` tests.
  }
}

fn entry_name(number: Int) -> Text { "{number.zero_pad(6)}.json" }

fn entry_numbers(entries: Folder) -> List<Int> {
  entries.list_names().filter_map(name => name.strip_suffix(".json")?.to_int())
}

fn read_entry(entries: Folder, number: Int) -> List<u8>? {
  entries.read(entry_name(number)) catch io.Error { reason: :missing, .. } { return none }
}

// Returns the path of a new file in the show's folder, which holds this entry durably.
fn write_draft(folder: Folder, entry: Str) -> Text {
  claim if succeeds {
    Folder.create_new(_, result, _, _, _) returned _
      and io.File.add returned _
      and after io.File.add(file, _) returned _ { io.File.sync(file) returned _ }
  }

  (draft, file) = sharing.new_draft(folder)
  {
    file.add("{entry}\n")
    file.sync()
  } catch cause {
    folder.remove(draft, durable: false)
    fail cause
  }

  draft
}

// Returns false if that number is taken.
fn publish(folder: Folder, draft: Str, entries: Folder, number: Int) -> Bool {
  // The draft gets its name by a rename that can't replace an entry, and that name is then synced.
  claim before Folder.rename_new(_, source, name, _, target) {
    source == draft and name == entry_name(number) and target?.handle == entries.handle
  }

  claim if succeeds { result == (Folder.rename_new returned _) }
  claim if succeeds {
    after Folder.rename_new(_, _, _, _, _) returned _ { Folder.sync(entries, "") returned _ }
  }

  claim never uses files except [Folder.sync, Folder.rename_new, Folder.remove]

  // A durable rename would sync the draft again first, and a take could begin during that.
  folder.rename_new(draft, entry_name(number), durable: false, into: entries) catch cause {
    if cause.reason is :other | :busy { fail Trouble.unconfirmed(cause) }
    folder.remove(draft, durable: false)
    if cause.reason is :exists { return false }
    fail cause
  }

  entries.sync() catch cause { fail Trouble.unconfirmed(cause) }
  true
}

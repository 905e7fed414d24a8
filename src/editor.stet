// Makes one producer's change, while playout and other producers carry on.
import io
import ./journal
import ./shows { Change }
import ./views

pub fn run(folder: Path, change: Change) {
  var saved = journal.open(folder)
  event = journal.Event.changed(change)
  while not saved.try_add(event) { saved.catch_up() }
  io.write_stdout(views.block_timings(saved.show, Clock.now()))
}

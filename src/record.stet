// Adds a run's entry to relief.log: the time, the whole report and an empty line.
import io
import time
import ./plan { record_name }

pub type Record {
  root: Path,
  unsaved: Text,
  is_due: Bool = false,  // the run has changed a file
}

pub fn Record.new(root: Path, began: Moment) -> Record {
  Record { root, unsaved: "{time.Timestamp.of(began).format_fixed(0)}\n" }
}

pub fn Record.add(edit self, text: Str) { @unsaved.add(text) }

pub fn Record.note_change(edit self) { @is_due = true }

// The entry is whole and durable if this succeeds.
pub fn Record.finish(edit self) {
  if not @is_due { return }
  @add("\n")
  var log = open_log(@root)
  log.add(@unsaved)
  log.sync()
}

// A Folder follows no link, so an entry can't end up in a reading. Nor does relief wait for a lock.
fn open_log(root: Path) -> io.Appender {
  var log = io.Folder.open_to_edit(root).open_appender(record_name, wait: 0s)
  if log.size > 0 and log.file.read_exact(log.size - 1, 1) != ['\n'] { log.add("\n") }
  log
}

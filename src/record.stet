// Adds a run's entry to relief.log: the time, the whole report and an empty line.
import file_details
import io
import printf
import time
import ./plan { record_name }
import ./site { measure }
import ./steps { BlockSize }

// An entry's time and its last lines take less than this.
pub const frame_size = 256

// A little more than a line of the report takes, if it has this name once.
pub fn line_size(name: Str) -> Size { 70 + printf.replace_control_chars(name).size }

// Where relief.log ends.
pub data End { size: Size, block_size: BlockSize, is_missing: Bool = false }

pub fn End.find(root: Path) -> End {
  folder = io.Folder.open_to_read(root)
  found = file_details.metadata_in(folder, record_name)
  if found is some(log) and log.kind is not :file { fail folder.error(record_name, :not_file) }

  block_size = (found else file_details.metadata_of(folder)).block_size
  End {
    size: Size.of(found?.size else 0) else fail folder.error(record_name, :too_large),
    block_size: BlockSize.of(block_size) else fail folder.error(record_name, :invalid),
    is_missing: found is none,
  }
}

// What the disk would lose to that many more bytes.
pub fn End.room_for(self, bytes: Size) -> Size {
  Int(@size + bytes).round_up(@block_size) - Int(@size).round_up(@block_size)
}

// Why an entry has to give way to the logger.
pub table Shortage | message: Str {
  bytes            | "it would leave the disk less than --need"
  inode            | "it would take the disk's last inode"
}

pub type Record {
  root: Path,
  counts_reserve: Bool,
  unsaved: Text,
  is_due: Bool = false,  // the run has changed a file
}

pub fn Record.new(root: Path, counts_reserve: Bool, began: Moment) -> Record {
  Record { root, counts_reserve, unsaved: "{time.Timestamp.of(began).format_fixed(0)}\n" }
}

pub fn Record.add(edit self, text: Str) { @unsaved.add(text) }

pub fn Record.note_change(edit self) { @is_due = true }

// The entry is whole and durable if this succeeds. `floor` is the space that it has to leave.
pub fn Record.finish(edit self, floor: Size?) {
  if not @is_due { return }
  @add("\n")
  if floor is some(need) { @check_room(need) }
  var log = open_log(@root)
  log.add(@unsaved)
  log.sync()
}

fn Record.check_room(self, need: Size) {
  end = End.find(@root)
  room = end.room_for(1 + @unsaved.size)  // A line break may have to come first.
  if room == 0 { return }

  space = measure(@root, @counts_reserve)
  if space.available - room < need { fail Shortage.bytes }
  if end.is_missing and space.has_one_inode { fail Shortage.inode }
}

// A Folder follows no link, so an entry can't end up in a reading. Nor does relief wait for a lock.
fn open_log(root: Path) -> io.Appender {
  var log = io.Folder.open_to_edit(root).open_appender(record_name, wait: 0s)
  if log.size > 0 and log.file.read_exact(log.size - 1, 1) != ['\n'] { log.add("\n") }
  log
}

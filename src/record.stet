// Adds a run's entry to relief.log: the time, the whole report and an empty line.
import file_details
import io
import time
import ./entry_room { LogEnd, frame_size }
import ./plan { record_name }
import ./site { measure }
import ./steps { BlockSize }

// Why an entry isn't saved.
pub table NotSaved | message: Str {
  not_file         | "it isn't a regular file"
  linked           | "it has other hard links"
  no_room          | "it would leave the disk less than --need"
  last_inode       | "it would take the disk's last inode"
}

pub fn find_end(folder: io.Folder) -> LogEnd {
  found = file_details.metadata_in(folder, record_name)
  if found is some(log) and log.kind is not :file { fail NotSaved.not_file }
  if found is some(log) and log.links != 1 { fail NotSaved.linked }  // It may be a reading too.

  block_size = (found else file_details.metadata_of(folder)).block_size
  LogEnd {
    size: Size.of(found?.size else 0) else fail folder.error(record_name, :too_large),
    block_size: BlockSize.of(block_size) else fail folder.error(record_name, :invalid),
  }
}

pub type Record {
  root: Path,
  counts_reserve: Bool,
  unsaved: Text,
  is_due: Bool = false,      // the run has changed a file
  holds_room: Bool = false,  // it's saved after each step, and not just at the end
  log: OpenLog? = none,
  failure: io.Error? = none,  // one that leaves in doubt what the log now holds
}

pub fn Record.new(root: Path, counts_reserve: Bool, began: Moment) -> Record {
  Record { root, counts_reserve, unsaved: "{time.Timestamp.of(began).format_fixed(0)}\n" }
}

pub fn Record.add(edit self, text: Str) { @unsaved.add(text) }

pub fn Record.hold_room(edit self) { @holds_room = true }

// What's saved now shows in the disk's next measure, so the ladder frees the entry's room too. What
// doesn't fit yet is kept for the next time.
pub fn Record.note_change(edit self) {
  @is_due = true
  if not @holds_room or @failure is not none { return }
  {
    if @log is none { @check_inodes() }
    @save(is_last: false)
  } catch e {
    if @log is not none and e is io.Error(error) and error.reason is not :full | :busy {
      @failure = error
    }
  }
}

// The entry is whole and durable if this succeeds. `floor` is the space that it has to leave.
pub fn Record.finish(edit self, floor: Size?) {
  claim if not old @is_due { Record.save never called }
  claim if succeeds and old @is_due { io.Appender.sync returned _ }

  if not @is_due { return }
  if @failure is some(error) { fail error }
  @add("\n")
  if floor is some(need) {
    @check_inodes()
    @check_room(need)
  }

  @save(is_last: true)
}

fn Record.check_inodes(self) {
  if io.Folder.open_to_read(@root).exists(record_name) { return }
  if measure(@root).has_one_inode { fail NotSaved.last_inode }
}

fn Record.check_room(self, need: Size) {
  bytes = 1 + @unsaved.size - (@log?.padding() else 0)  // A line break may have to come first.
  room = find_end(io.Folder.open_to_read(@root)).room_for(max(bytes, 0))
  if room > 0 and measure(@root, @counts_reserve).available - room < need { fail NotSaved.no_room }
}

fn Record.save(edit self, is_last: Bool) {
  // The log is only added to, and no cut reaches what it held before this run.
  claim never uses files except [
    files.read,
    io.Folder.open_to_edit,
    io.Folder.open_appender,
    io.Appender.add,
    io.Appender.sync,
    OpenLog.drop_padding,
  ]

  if @log is none { @log = OpenLog.new(@root) }
  edit log = @log else panic("it has just been opened")
  log.add(@unsaved)
  @unsaved.clear()
  if is_last { log.appender.sync() } else { log.pad() }
}

// The entry's text goes from `start` to `end`, and any padding follows.
type OpenLog { appender: io.Appender, start: Size, end: LogEnd }
  claim @start <= @end.size

// It doesn't wait for a lock, since that would hold up the relief.
fn OpenLog.new(root: Path) -> OpenLog {
  claim before io.Folder.open_appender(_, name, _, _, _, _) { name == record_name }
  claim if succeeds {
    every io.Folder.open_appender returned opened { result.start >= opened.size }
  }

  folder = io.Folder.open_to_edit(root)
  block_size = find_end(folder).block_size
  var appender = folder.open_appender(record_name, wait: 0s)
  if appender.size > 0 and appender.file.read_exact(appender.size - 1, 1) != ['\n'] {
    appender.add("\n")
  }

  end = LogEnd { size: appender.size, block_size }
  OpenLog { appender, start: end.size, end }
}

fn OpenLog.padding(self) -> Int { @appender.size - @end.size }

fn OpenLog.drop_padding(edit self) {
  claim before io.Appender.cut_to(_, size) { size >= old @start }
  claim never uses files except [io.Appender.cut_to]

  if @padding() > 0 { @appender.cut_to(@end.size) }
}

fn OpenLog.add(edit self, text: Str) {
  @drop_padding()
  @appender.add(text)
  @end.size += text.size
}

// The report's last lines come after the last measure, so any block that they need is taken now.
fn OpenLog.pad(edit self) {
  if @end.room_for(frame_size) > 0 { @appender.add(" ".repeat(frame_size)) }
}

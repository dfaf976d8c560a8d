// Helpers that arrange the machine's files for a test, and look at them afterward.
import file_details
import io
import sha256
import system
import time
import server/scenarios { main_host, read_file, read_file_bytes, write_file }
import ../listing { ListedFile }
import ../machine { fill_disk, on_machine }

with scenarios

pub fn exists(name: Str) -> Bool { read_file("plant/{name}") is not none }

// Each file, folder and link below `top`, with its time, owner and mode, and a file's contents.
pub fn state_of(top: Path) -> List<Text> {
  var state = List<Text>()
  on_machine(() => {
    folder = io.Folder.open_to_read(top)
    for entry in folder.walk("", _ => true) { state.push(details_of(folder, entry.name)) }
  })

  state
}

fn details_of(folder: io.Folder, path: Str) -> Text {
  found = file_details.metadata_in(folder, path) else return "{path} is missing"
  if found.kind is not :file { return path }
  "{path} {found.modified} {found.user}:{found.group} {found.mode} {folder.read_text(path)}"
}

// The list's readable lines.
pub fn listed() -> List<ListedFile> {
  list = read_file_bytes("usb/relief.list") else []
  list.split('\n').filter_map(line => listing.parse(line))
}

// The contents of the copy that the path's latest line names, if they're as that line says.
pub fn listed_copy(path: Str) -> Text? {
  latest = copy try listed().last_where(line => line.path == path)
  contents = try read_file("usb/{latest.copy_name}")
  if contents.size == latest.size and sha256.sha256(contents) == latest.checksum {
    contents
  } else {
    none
  }
}

pub fn record() -> Text? { read_file("plant/relief.log") }

pub fn give_room(bytes: Int) {
  fill_disk()
  main_host().edit_disk(machine => machine.free_bytes += bytes)
}

pub fn logger_opens(name: Str) {
  on_machine(() => file_details.make_symlink(system.any_path("/here/plant/{name}"), "/proc/7/fd/3"))
}

pub fn link(at: Str, to: Str) {
  on_machine(() => file_details.make_symlink(system.any_path(to), system.any_path("plant/{at}")))
}

pub fn start_keeping_record() {
  write_file("plant/relief.plan", "keep-record\n{read_file("plant/relief.plan") else ""}")
}

pub fn edit_list(from: Str, to: Str) {
  write_file("usb/relief.list", (read_file("usb/relief.list") else "").replace(from, to))
}

// Makes a file of one block in plant, with contents of its own.
pub fn add_aged_file(name: Str, days: Int) {
  write_file("plant/{name}", block_of(name))
  set_age(name, days)
  fill_disk()
}

pub fn set_age(name: Str, days: Int) {
  modified = days_ago(days)
  on_machine(() => {
    folder = io.Folder.open_to_edit("plant")
    file_details.set_metadata(folder, name, modified: modified)
    folder.sync(name)  // A power cut would make the file new again.
  })
}

pub fn days_ago(days: Int) -> system.FileTime {
  system.FileTime.of(time.date(Clock.now()).start_of_day() - 24h * days)
}

pub fn set_owner(name: Str, user: u16, mode: listing.Mode) {
  on_machine(() => {
    file_details.set_metadata(
      io.Folder.open_to_edit("plant"),
      name,
      mode: mode,
      user: user,
      group: 7,
    )
  })
}

pub fn block_of(name: Str) -> Text { name.pad_end(4096) }

pub fn numbered_lines(from: Int, to: Int) -> Text {
  List.filled_by(to - from, at => "line {(from + at).zero_pad(4)}\n").join("")
}

pub fn zeros(bytes: Size) -> Text { "\0".repeat(bytes) }

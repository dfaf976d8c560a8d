// The lines of relief.list, which say what's on the spare drive and where it came from.
import codec
import io
import system { FileTime }
import time

pub const file_name = "relief.list"

pub type Checksum = [u8; 32]
pub type OwnerId = Int where 0 <= it < 0xffff_ffff
pub type Mode = Int where 0 <= it <= 0o7777

pub data ListedFile {
  date: Moment,     // when it was moved
  folder: Text,     // the plan's folder, as a full path
  path: Text,       // in that folder
  copy_name: Text,  // on the spare drive
  size: Size,
  checksum: Checksum,
  modified: FileTime,
  user: OwnerId,
  group: OwnerId,
  mode: Mode,
}

// The mode is last and has a fixed width, so a line that's cut short can't pass for a whole one.
const mode_digits = 4

pub fn ListedFile.line(self) -> Text {
  fields: List<Text> = [
    time.format(@date),
    escape(@folder),
    escape(@path),
    escape(@copy_name),
    "{@size}",
    codec.hex(@checksum),
    @modified.text(),
    "{@user}:{@group}",
    @mode.to_radix(8, mode_digits),
  ]

  "{fields.join("\t")}\n"
}

// About how much a file's line will take, for a forecast.
pub fn line_size(folder: Str, path: Str) -> Int {
  other_fields = 150
  other_fields + escape(folder).size + 2 * escape(path).size
}

// Reads a line without its line ending. Whether its names are safe to use isn't decided here.
pub fn parse(line: [u8]) -> ListedFile? {
  text = try line.utf8()
  [date, folder, path, copy_name, size, checksum, modified, owner, mode] =
    text.split('\t').list() else return none
  (user, some(group)) = owner.cut(':') else return none
  if mode.size != mode_digits { return none }

  ListedFile {
    date: try time.parse(date),
    folder: try unescape(folder),
    path: try unescape(path),
    copy_name: try unescape(copy_name),
    size: try Size.of(try size.to_u64()),
    checksum: try parse_checksum(checksum),
    modified: try FileTime.read(modified),
    user: try OwnerId.of(try user.to_u64()),
    group: try OwnerId.of(try group.to_u64()),
    mode: try Mode.of(try mode.parse_digits(8)),
  }
}

fn parse_checksum(hex: Str) -> Checksum? {
  bytes = try codec.from_hex(hex)
  var checksum: Checksum = [0; 32]
  if bytes.size != checksum.size { return none }
  for at, byte in bytes { checksum[at] = byte }
  checksum
}

// A line whose checksum isn't that of its path's latest one. Once a copy has been taken off the
// drive, a later line may give its name to other contents, from any path or folder.
pub data Earlier { listed: ListedFile, is_name_reused: Bool }

// `unreadable` has the numbers of lines.
pub data Listing { latest: List<ListedFile>, earlier: List<Earlier>, unreadable: List<Int> }

// Finds the latest line for each of one folder's paths, and puts the newest file first. The order
// of the lines says which is latest, since the clock may have been wrong.
pub fn read(list: io.File, folder: Str) -> Listing {
  var latest = Map<Text, ListedFile>(), unreadable = List<Int>(), number = 0
  var superseded = Map<(Text, Text, Checksum), ListedFile>(), last_copied = Map<Text, Checksum>()
  list.each_line(line => {
    number += 1
    if parse(line) is some(listed) {
      last_copied[listed.copy_name] = listed.checksum
      if listed.folder != folder { return }
      if latest.get(listed.path) is some(had) {
        superseded[(had.path, had.copy_name, had.checksum)] = had
      }

      latest[listed.path] = listed
    } else if not line.is_empty() {
      unreadable.push(number)
    }
  })

  earlier = superseded.values()
    .filter(listed => listed.checksum != latest[listed.path].checksum)
    .map(listed => Earlier {
      listed,
      is_name_reused: last_copied[listed.copy_name] != listed.checksum,
    })

  var newest_first = latest.values()
  newest_first.sort_with((first, second) => first.modified > second.modified)
  Listing { latest: newest_first, earlier, unreadable }
}

// A name in any script stays readable. Tabs, line breaks and bytes that aren't UTF-8 become %XX.
fn escape(name: Str) -> Text {
  var escaped = ""
  for char in name.chars {
    if char == '%' or char.is_unsafe_to_print() {
      escaped.add(system.raw_name_bytes("{char}").percent_encode())
    } else {
      escaped.push_char(char)
    }
  }

  escaped
}

// A power cut can leave zeros in the middle of a line, and no name has those.
fn unescape(field: Str) -> Text? {
  if field.has('\0') { return none }
  system.decode_file_name(try field.bytes.percent_decode())
}

import system { FakeDisk }

with Fs, Disk, FileInfo, FileControl = FakeDisk.new()

fn sample() -> ListedFile {
  ListedFile {
    date: Moment.from_seconds(1_799_452_800),
    folder: "/var/oxygen",
    path: "readings/a.csv",
    copy_name: "moved/readings/a.csv.1",
    size: 4096,
    checksum: [0xab; 32],
    modified: FileTime.from_seconds(1_782_172_800, 5),
    user: 1000,
    group: 100,
    mode: 0o640,
  }
}

fn read_back(listed: ListedFile) -> ListedFile? { parse(listed.line().trim_suffix("\n")) }

test "a line has the form that README.md gives" {
  expect sample().line()
    == "2027-01-09T00:00:00.000Z\t/var/oxygen\treadings/a.csv\tmoved/readings/a.csv.1\t4096\t"
      + "{"ab".repeat(32)}\t1782172800000000005\t1000:100\t0640\n"
}

test "only what would break a line or a terminal is escaped" {
  expect escape("ऑक्सीजन/a b.csv") == "ऑक्सीजन/a b.csv"
  expect escape(system.decode_file_name(concat(["5%\t\r\n", [0xff]]))) == "5%25%09%0D%0A%FF"
}

test "any name reads back, from one line" (bytes: List<u8>, text: Text) {
  name = system.decode_file_name(concat([bytes, text, each("", "%41", "\u{10feff}", " \r")]))
  listed = ListedFile { ..sample(), folder: name, path: name, copy_name: name }
  expect read_back(listed) == listed and listed.line().lines().size == 1
}

test "any size, checksum, time, owner and mode read back" (
  size: Size,
  checksum: Checksum,
  seconds: Int,
  user: OwnerId,
  group: OwnerId,
  mode: Mode,
) {
  modified = FileTime.from_seconds(seconds, each(0, 1, 999_999_999))
  listed = ListedFile { ..sample(), size, checksum, modified, user, group, mode }
  expect read_back(listed) == listed
}

test "a line that's cut short, or has lost a byte to a power cut, is unreadable" {
  var line = copy sample().line().trim_suffix("\n").bytes
  at = each(0..line.size)
  expect parse(line[..at]) is none

  line[at] = 0
  expect parse(line) is none
}

test "no field makes it panic" (field: Text) {
  var fields = sample().line().trim_suffix("\n").split('\t').map(part => copy part)
  fields[each(0..9)] = field
  _ = parse(fields.join("\t"))
}

test "a folder's latest lines are read, newest file first, and the unreadable ones are numbered" {
  lines = [("a", 5, "/a"), ("b", 2, "/a"), ("a", 1, "/a"), ("c", 3, "/a"), ("b", 9, "/a/b")].map(
    ((path, seconds, folder)) => {
      ListedFile { ..sample(), folder, path, modified: FileTime.from_seconds(seconds) }.line()
    }
  )

  io.save("list", concat([lines[0], [0xff], "\n\n", lines[1..].join(""), lines[0][..90]]))
  list = read(io.open("list"), "/a")
  expect list.latest.map(listed => "{listed.path} {listed.modified.seconds}")
    == ["c 3", "b 2", "a 1"]
  expect list.unreadable == [2, 8]
}

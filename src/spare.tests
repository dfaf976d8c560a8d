import exec { FakeExec, FakeStreams, Script, Scripts }
import sim
import system { FakeDisk, FileTime }

with Fs, Disk, FileInfo, FileControl = FakeDisk.new(),
  Exec, Scripts = FakeExec.new(),
  Net = FakeStreams.new()

fn prepare() -> Spare {
  Exec.register("/bin/dd", Script {})
  io.make_folders("usb")
  Fs.mount("usb")
  io.save("original", "a report")
  Spare.open("usb", "/plant")
}

test "a copy keeps its folders, its mode and its time" {
  spare = prepare()
  file_details.set_metadata(
    io.open_to_write("original"),
    mode: 0o640,
    modified: FileTime.from_seconds(9),
  )
  expect spare.store(io.open("original"), "a/b").name == "usb/moved/a/b"
  expect io.read_text("usb/moved/a/b") == "a report" and io.list_names("usb") == ["moved"]
  expect file_details.metadata("usb/moved/a/b", false) is some(file)
    and file.mode == 0o640
    and file.modified.seconds == 9
}

test "another file of that name is kept, and an earlier copy is used again with no room" {
  spare = prepare()
  io.make_folders("usb/moved/a.1")
  io.save("usb/moved/a", "A REPORT")
  expect spare.store(io.open("original"), "a").name == "usb/moved/a.2"

  Fs.free_bytes = 0
  expect spare.store(io.open("original"), "a").name == "usb/moved/a.2"
  expect io.read_text("usb/moved/a") == "A REPORT"
}

test "a drive with no room is left as it was" {
  spare = prepare()
  if each(true, false) { Fs.free_bytes = 7 } else { Disk.write_at.answer_next(:failed(:full)) }
  expect spare.store(io.open("original"), "a") fails NoRoom {}
  expect io.list_names("usb") == ["moved"] and io.list_names("usb/moved").is_empty()
}

test "a drive that drops what's written is found out" {
  spare = prepare()
  Disk.write_at.answer_next(:done)
  expect spare.store(io.open("original"), "a") fails Mismatch { name: "usb/moved/a" }
  expect io.list_names("usb/moved").is_empty()
}

test "a place that isn't a drive of its own is refused" {
  _ = prepare()
  device = file_details.metadata_of(io.open("usb")).device
  expect check("usb", device) fails Unsuitable.same_disk

  Fs.files["/proc/self/mountinfo"] = copy "31 25 0:{device} / /usb rw - tmpfs tmpfs rw\n".bytes
  expect check("usb", device + 1) fails Unsuitable.in_memory

  Fs.files["/proc/self/mountinfo"] = copy "31 25 0:{device} / /usb rw - vfat /dev/sdb rw\n".bytes
  check("usb", device + 1)
}

test "a file isn't taken for its own copy, where the full disk is mounted at moved" {
  spare = prepare()
  io.make_folders("usb/moved")
  Fs.mount("usb/moved")
  io.save("usb/moved/a", "a report")
  expect spare.store(io.open("usb/moved/a"), "a") fails io.Error { reason: :cross_device, .. }
  expect io.list_names("usb/moved") == ["a"]
}

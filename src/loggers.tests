import system { FakeDisk }
import tasks
import unix { FakeProcess }

with Fs, Disk, FileInfo, FileControl = FakeDisk.new(), Process = FakeProcess.new()

// Makes a process that has the file /here/PID.log open.
fn start(pid: Int, command: Str, own_name: Str = "other") -> FileId {
  io.save("./{pid}.log", "a line\n")
  io.make_folders("/proc/{pid}/fd")
  io.save("/proc/{pid}/cmdline", "{command} ".replace(" ", "\0"))
  io.save("/proc/{pid}/comm", "{own_name}\n")
  file_details.make_symlink(system.any_path("/here/{pid}.log"), "/proc/{pid}/fd/3")
  file = io.stat("./{pid}.log") else panic("it was just saved")
  FileId { device: file.device, inode: file.inode }
}

fn holdings() -> Holdings {
  var loggers = Loggers.new(["oxylog"])
  loggers.holdings()
}

test "a logger is known by its program, its script or its own name" {
  files = [
    start(10, "/usr/bin/oxylog --port 3"),
    start(11, "python3 -u /opt/oxylog"),
    start(12, "java", own_name: "oxylog"),
  ]
  _ = start(13, "/usr/bin/oxylog2")
  _ = start(14, "sudo relief /var/oxylog")
  _ = start(Process.pid(), "relief /var/oxylog")

  expect holdings() == Holdings { running: Set.of(["oxylog"]), files: Set.of(files) }
}

test "a script is known whatever its interpreter is told first" {
  interpreter = each(
    "python3 -W ignore",
    "python3 -X utf8",
    "python3 -u -W ignore -X utf8 -m",
    "bash +o history",
    "java -cp /opt/relief -jar",
    "deno run --allow-read",
  )

  _ = start(Process.pid(), "relief /var/oxygen")
  file = start(10, "{interpreter} oxylog --port 3")
  expect holdings() == Holdings { running: Set.of(["oxylog"]), files: Set.of([file]) }
}

test "no other words on its command line hide a logger" (before: List<Text>, after: List<Text>) {
  _ = start(Process.pid(), "relief /var/oxygen")
  file = start(10, (before + ["/opt/oxylog"] + after).join(" "))
  expect holdings().files.has(file)
}

test "a logger that starts this run is still a logger" {
  _ = start(Process.pid(), "relief /var/oxygen")
  file = start(10, "sh oxylog relief /var/oxygen")
  expect holdings().files.has(file)
}

test "a logger that has exited holds nothing" {
  _ = start(10, "oxylog", own_name: "oxylog")
  io.save("/proc/10/cmdline", "")
  expect holdings() == Holdings {}
}

test "a file that's only mapped is held" {
  _ = start(10, "oxylog")
  io.save("/proc/10/maps", "7f00-7f01 rw-s 00000000 fe:101 1234    /var/a ring\n")
  expect holdings().files.has(FileId { device: 0x10fe01, inode: 1234 })
}

test "a logger whose files can't be seen is a failure, and not one that holds nothing" {
  _ = start(10, "oxylog")
  file_details.chmod("/proc/10/fd", 0)
  expect holdings() fails io.Error { reason: :denied, .. }
}

test "a new logger is seen at once, and a process that turns into one within a second" {
  var loggers = Loggers.new(["oxylog"])
  first = start(10, "sh")
  expect loggers.holdings().files.is_empty()

  second = start(11, "oxylog")
  expect loggers.holdings().files.has(second)

  io.save("/proc/10/cmdline", "oxylog\0")
  _ = tasks.sleep(1s)
  expect loggers.holdings().files.has(first)
}

test "a descriptor that's reused while it's looked at is looked at again" {
  file = start(10, "oxylog")
  FileInfo.stat.answer_next(:failed(:denied))
  expect holdings().files.has(file)
}

test "a descriptor that stays hidden is a failure" {
  _ = start(10, "oxylog")
  for _ in 0..most_looks { FileInfo.stat.answer_next(:failed(:denied)) }
  expect holdings() fails io.Error { reason: :denied, .. }
}

test "a logger that has rewritten its command line as one string is known" {
  file = start(10, "perl")
  io.save("/proc/10/cmdline", "perl /opt/oxylog --port 3\0")
  expect holdings().files.has(file)
}

test "a logger can be named by several of the words that ps shows" {
  file = start(10, "/usr/bin/python3 -u /opt/oxylog.py")
  _ = start(11, "/usr/bin/python3 backup.py")
  var loggers = Loggers.new(["python3 oxylog.py"])
  expect loggers.holdings().files == Set.of([file])
}

// Linux then shows nothing of the process but its name, except in its other threads' folders.
fn end_main_thread(pid: Int) {
  for thread in [pid, pid + 1] { io.make_folders("/proc/{pid}/task/{thread}") }
  for name in ["cmdline", "fd"] {
    io.rename("/proc/{pid}/{name}", "/proc/{pid}/task/{pid + 1}/{name}")
  }
}

test "a logger whose main thread has ended is known by its other threads" {
  file = start(10, "oxylog")
  end_main_thread(10)
  expect holdings().files.has(file)
}

test "any run of the words that ps shows names the logger, however the process holds them" {
  shown = ["/usr/bin/python3", "-u", "/opt/oxylog.py", "--port", "3"]
  file = start(10, "python3")
  io.save("/proc/10/cmdline", shown.join(each("\0", " ")) + each("\0", "", "\0\0\0"))
  if each(false, true) { end_main_thread(10) }

  from = each(0..5)
  name = ["python3", "-u", "oxylog.py", "--port", "3"][from..].first_items(each(1..=3)).join(" ")
  var loggers = Loggers.new([name])
  expect loggers.holdings() == Holdings { running: Set.of([name]), files: Set.of([file]) }
}

// Finds the files that the named loggers hold open, by reading /proc.
import file_details
import io
import system
import unix { Metadata, Process }
import ./devices { parse_device }
import ./steps { FileId }

pub data Holdings {
  running: Set<Text> = Set(),  // the names that were found
  files: Set<FileId> = Set(),
  deleted: Map<FileId, Int> = Map(),  // the bytes taken by each open file that has no name left
}

// Reading every process's name before every step would take far longer than the steps do. So one
// that isn't a logger is passed over until `forget_at`, though it could still turn into one.
pub type Loggers {
  names: List<Text>,
  own_command: Text,
  others: Set<Text>,
  forget_at: MonotonicTime,
}

pub fn Loggers.new(take names: List<Text>) -> Loggers {
  own_command = read_process_file("/proc/{Process.pid()}", "cmdline")
  Loggers { names, own_command, others: Set(), forget_at: Clock.monotonic() }
}

// Fails if a logger is running and this user may not see its files.
pub fn Loggers.holdings(edit self) -> Holdings {
  if Clock.monotonic() >= @forget_at {
    @others = Set.of(["{Process.pid()}"])
    @forget_at = Clock.monotonic() + 1s
  }

  var holdings = Holdings {}
  for pid in io.list_names("/proc") {
    if pid.to_u64() is none or @others.has(pid) { continue }

    thread = live_thread(pid)
    programs = program_names(pid, thread, @own_command)
    found = @names.filter(name => name.words().all(word => programs.has(word)))
    if found.is_empty() {
      @others.add(pid)
      continue
    }

    holdings.running.extend(found)
    holdings.add_files_of(thread) catch e {
      if not has_exited(thread) { fail e }
    }
  }

  holdings
}

// The folder that shows the process's command line and files. Once its main thread has ended, only
// another thread's does.
fn live_thread(pid: Str) -> Path {
  process: Path = "/proc/{pid}"
  if not has_exited(process) { return process }

  threads = io.list_names("{process}/task") catch e {
    if io.exists("{process}/task") { fail e }
    []
  }

  live =
    threads.first_where(thread => not has_exited("{process}/task/{thread}")) else return process
  "{process}/task/{live}"
}

// A thread that has exited has no command line, even before its parent has collected it.
fn has_exited(thread: Path) -> Bool { read_process_file(thread, "cmdline").is_empty() }

// It's empty if the process is gone, which Linux reports in more than one way.
fn read_process_file(thread: Path, name: Str) -> Text {
  bytes = io.read("{thread}/{name}") catch e {
    if e.reason is not :missing and io.exists("{thread}/{name}") { fail e }
    []
  }

  system.decode_file_name(bytes)
}

// The names that a process goes by: its own, and every word of its command line. Only an
// interpreter knows which word is its script, as in `python3 -W ignore oxylog.py` or
// `deno run oxylog.ts`, and to take a process for the logger does far less harm than to miss the
// logger.
fn program_names(pid: Str, thread: Path, own_command: Str) -> List<Text> {
  command = read_process_file(thread, "cmdline")
  if command.is_empty() { return [] }

  // What started this run, as in `sudo relief /var/oxylog`, isn't named by this run's arguments.
  shown = command.trim_suffix("\0{own_command}").replace("\0", " ")
  own_name = read_process_file("/proc/{pid}", "comm")
  "{shown} {own_name}".words().map(word => copy base_name(word))
}

fn base_name(path: Str) -> Str {
  if path.find_last('/') is some(slash) { path[slash + 1..] } else { path }
}

fn Holdings.add_files_of(edit self, thread: Path) {
  for descriptor in io.list_names("{thread}/fd") {
    file = file_behind("{thread}/fd/{descriptor}") else continue
    id = FileId { device: file.device, inode: file.inode }
    @files.add(id)
    if file.kind is :file and file.links == 0 { @deleted[id] = file.blocks * 512 }
  }

  // A file that's mapped into memory keeps its blocks too, even once it has been closed.
  @files.extend(read_process_file(thread, "maps").lines().filter_map(mapped_file))
}

const most_looks = 20

// Following the link reaches the open file itself, whatever has become of its name. A look is also
// denied if the descriptor is closed halfway through it, so only a denial that lasts is a failure.
fn file_behind(descriptor: Path) -> Metadata? {
  link = descriptor.any_links()
  for _ in 1..most_looks {
    return file_details.metadata(link, follow: true) catch io.Error { reason: :denied, .. } {
      continue
    }
  }

  file_details.metadata(link, follow: true)
}

// Reads a line such as `7f00-7f01 rw-s 00000000 fe:01 1234 /var/oxygen/ring`.
fn mapped_file(line: Str) -> FileId? {
  [_, _, _, device, inode, ..] = line.words().list() else return none
  FileId { device: try parse_device(device, radix: 16), inode: try inode.to_int() }
}

// relief FOLDER --need SIZE
import cli
import io
import system
import ./disk { FullDisk }
import ./ladder { Goal }
import ./loggers { Loggers }
import ./plan { Plan }
import ./report { Report, size }
import ./site { Site }
import ./survey

// Frees space on FOLDER's disk, by the plan in FOLDER/relief.plan.
data Options {
  folder: cli.File,
  need: Text,    // how much space the disk has to end up with, such as 500MB
  anyway: Bool,  // go on to more painful steps even if a milder one fails
}

Options is cli.Cli { folder as "FOLDER", need as "--need SIZE" }

const enough_space: u8 = 0
const not_enough_space: u8 = 1
const could_not_start: u8 = 2
const report_lost: u8 = 3

// A reason not to start.
type Refusal { message: Text }

fn read_plan(folder: io.Folder) -> Plan {
  plan.parse(folder.read_text(plan.file_name)) catch plan.Error(e) {
    fail Refusal { message: "{plan.file_name}: {e}" }
  }
}

// The lock is on the folder itself, since there's no room to make a file.
fn lock(folder: io.Folder) -> io.Lock {
  folder.lock(wait: 0s) catch io.Error { reason: :busy, .. } {
    fail Refusal { message: "another run is already at work on {folder.name}" }
  }
}

fn check_loggers(names: [Text], device: Int, edit report: Report) -> Loggers {
  var loggers = Loggers.new(names)
  holdings = loggers.holdings() catch e {
    fail Refusal { message: "can't see the logger's open files, so try sudo: {e.unquoted()}" }
  }

  for name in names {
    if not holdings.running.has(name) { report.line("Note: the logger {name} isn't running.") }
  }

  hidden =
    holdings.deleted.filter_map((id, bytes) => if id.device == device { bytes } else { none })
  if hidden.sum() > 0 {
    report.line("Note: restarting the logger would release {size(hidden.sum())} of deleted files.")
  }

  loggers
}

fn relieve(options: Options, edit report: Report) -> u8 {
  need = plan.parse_size(options.need)
    else fail Refusal { message: "--need has to be a size, such as 500MB" }

  goal = Goal { need, anyway: options.anyway }
  root = options.folder.path()
  folder = io.Folder.open_to_edit(root)
  _lock = lock(folder)
  ranking = read_plan(folder)

  report.line("The disk has {size(site.measure(root).available)}, and needs {size(need)}.")
  found = survey.survey(root, ranking)
  for warning in found.warnings { report.line("Note: {warning}") }
  loggers = check_loggers(ranking.loggers, found.device, edit report)

  with Site = FullDisk { root, folder, survey: found, loggers } {
    outcome = ladder.climb(found.steps, goal, event => report.tell(event)) catch e {
      report.line("STOPPED: can't measure the disk: {e.unquoted()}")
      return not_enough_space
    }

    report.conclude(outcome, goal)
    if outcome.ending is :met { enough_space } else { not_enough_space }
  }
}

fn main() -> u8 {
  options = cli.read<Options>("relief") catch e { return cli.report(e) }
  var report = Report.new()
  code = relieve(options, edit report) catch e {
    message = match e {
      Refusal(refusal) => refusal.message
      io.Error(error) => error.unquoted()
    }

    return io.report(could_not_start, "relief: {system.unquoted_line(message)}")
  }

  if not report.finish() and code == enough_space { report_lost } else { code }
}

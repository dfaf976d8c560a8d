// relief FOLDER --need SIZE [--spare FOLDER] [--restore] [--dry-run] [--anyway]
import cli
import io
import system
import unix { FileControl }
import ./disk { FullDisk }
import ./entry_room { Estimate, LogEnd }
import ./ladder { Event, Goal }
import ./landing
import ./listing { Listing }
import ./loggers { Loggers }
import ./matches { Unmatched }
import ./plan { Plan }
import ./protection
import ./real_folder { RealFolder }
import ./record { Record }
import ./rehearsal { Rehearsal }
import ./rehearsed_folder { RehearsedFolder }
import ./report { Report, size }
import ./restore { Restorer }
import ./schedule
import ./shorten
import ./site { Site, measure }
import ./spare { Spare, Unsuitable }
import ./steps { Facts }
import ./survey { Survey }
import ./tree { Unseen }

// Files are sacrificed only by the ladder's steps, and only through these two functions.
claim never uses disk.FullDisk.act except [ladder.climb]
claim never uses disk.FullDisk.delete except [disk.FullDisk.act]
claim never uses disk.FullDisk.shorten except [disk.FullDisk.act]

// Whatever is changed is a step that the plan asks for, and only `archive` takes a protected file.
claim before disk.FullDisk.act(_, step, _) {
  last plan.parse returned ranking
    and schedule.is_planned(step, ranking.rungs)
    and (step.action is :archive(_)
      or every rule in ranking.protected { not protection.is_named_by(rule, step.path) })
}

// Under `keep-record`, no step is on the record.
claim before disk.FullDisk.act(_, step, _) {
  last plan.parse returned ranking and not (ranking.keeps_record and step.path == plan.record_name)
}

// A record is kept only if the plan asks for it, and never of a dry run.
claim before Record.new(_, _, _) {
  last plan.parse returned ranking
    and ranking.keeps_record
    and last cli.read<Options> returned options
    and not options.dry_run
}

// Nothing is changed until a match has been found for each alternative of each `protect` line.
claim before disk.FullDisk.act(_, _, _) {
  last plan.parse returned ranking and matches.has_matched(ranking.protected)
}

// A shortening writes only where its own file was found to have blocks for what it keeps.
claim before shorten.keep_end(_, _, keep, place) {
  last landing.find(_, file, wanted) returned some(found)
    and found == place
    and wanted == keep
    and last disk.FullDisk.confirm(_, _, confirmed) returned _
    and confirmed == Facts { ..file, landing: place }
}

// Nor is a file shortened unless what it would keep was found to be more than zeros.
claim before shorten.keep_end(_, size, keep, _) {
  last shorten.would_keep_only_zeros(_, length, wanted) returned false
    and length == size
    and wanted == keep
}

// Each step is announced just before it's taken, so even a run that's killed has named it.
claim before disk.FullDisk.act(_, step, _) {
  last Report.announce(_, named, _) returned _ and named == step
}

claim before disk.FullDisk.act(_, _, _) {
  last cli.read<Options> returned options and not options.dry_run and not options.restore
}

// A restore changes nothing in a dry run.
claim before RealFolder.tidy(_) { is_real_restore() }
claim before RealFolder.put_back(_, _, _, _, _) { is_real_restore() }
claim before RealFolder.clear_away(_, _) { is_real_restore() }

// Nor does it open the spare drive for moves, which would tidy that.
claim before Spare.open(_, _) {
  last cli.read<Options> returned options and not options.restore
}

spec fn is_real_restore() -> Bool {
  last cli.read<Options> returned options and options.restore and not options.dry_run
}

claim never uses files except [
  files.read,
  io.Folder.open_to_edit,
  io.Folder.lock,
  FileControl.sync_filesystem,
  Spare.open,
  Spare.store,
  Spare.add_to_list,
  disk.FullDisk.delete,
  disk.FullDisk.shorten,
  RealFolder.tidy,
  RealFolder.put_back,
  RealFolder.clear_away,
  Record.save,
]

// Frees space on FOLDER's disk, by the plan in FOLDER/relief.plan, or brings moved files back.
data Options {
  folder: cli.File,
  need: Text,        // how much space the disk has to end up with, such as 500MB
  spare: cli.File?,  // a folder on another drive, to move files to
  restore: Bool,     // bring back the files that the spare drive lists, as far as --need allows
  dry_run: Bool,     // print what would be done, and change nothing
  anyway: Bool,      // go on even if the target is out of reach, or a milder step has failed
}

Options is cli.Cli {
  folder as "FOLDER", need as "--need SIZE", spare as "--spare FOLDER"
}

const enough_space: u8 = 0
const not_enough_space: u8 = 1
const all_back: u8 = 0
const some_still_away: u8 = 1
const could_not_start: u8 = 2
const report_lost: u8 = 3

// A reason not to start.
type Refusal { message: Text }

fn read_plan(folder: io.Folder) -> Plan {
  plan.parse(folder.read_text(plan.file_name)) catch plan.Error(e) {
    fail Refusal { message: "{plan.file_name}: {e}" }
  }
}

// The lock is on the folder itself, since there's no room to make a file.
fn lock(folder: io.Folder, shared: Bool) -> io.Lock {
  folder.lock(wait: 0s, shared: shared) catch io.Error { reason: :busy, .. } {
    fail Refusal { message: "another run is already at work on {folder.name}" }
  }
}

fn check_loggers(names: [Text], device: Int, edit report: Report) -> Loggers {
  var loggers = Loggers.new(names)
  holdings = loggers.holdings() catch e {
    fail Refusal { message: "can't see the logger's open files, so try sudo: {e.unquoted()}" }
  }

  for name in names {
    if not holdings.running.has(name) { report.line("Note: the logger {name} isn't running.") }
  }

  hidden =
    holdings.deleted.filter_map((id, bytes) => if id.device == device { bytes } else { none })
  if hidden.sum() > 0 {
    report.line("Note: restarting the logger would release {size(hidden.sum())} of deleted files.")
  }

  loggers
}

fn check_spare(place: Path, device: Int) {
  spare.check(place, device) catch Unsuitable(why) {
    fail Refusal { message: "{place} isn't a spare drive: {why.message}. Is the drive plugged in?" }
  }
}

fn open_spare(place: Path?, source: Str) -> Spare? { Spare.open(try place, source) }

// What a relief and a restore both begin with.
data Start {
  need: Size,
  root: Path,
  folder: io.Folder,
  ranking: Plan,
  found: Survey,
  record_end: LogEnd?,  // none if the run's entry is to be given no room
}

// Keep the lock until the run ends. This prints nothing, since it may still refuse the plan.
fn start_run(options: Options, edit report: Report) -> (Start, io.Lock) {
  began = Clock.now()
  need = plan.parse_size(options.need)
    else fail Refusal { message: "--need has to be a size, such as 500MB" }

  // In a dry run, the folder is opened so that nothing can be changed through it.
  root = options.folder.path()
  folder = if options.dry_run { io.Folder.open_to_read(root) } else { io.Folder.open_to_edit(root) }
  held = lock(folder, shared: options.dry_run)
  ranking = read_plan(folder)
  found = survey.survey(root, ranking)
  if ranking.keeps_record and not options.dry_run {
    report.keep(Record.new(root, ranking.counts_reserve, began))
  }

  // A record that can't be looked at is given no room, and gets its note at the end.
  record_end: LogEnd? = if ranking.keeps_record {
    record.find_end(folder) catch _ { none }
  } else {
    none
  }

  (Start { need, root, folder, ranking, found, record_end }, held)
}

fn run(options: Options, edit report: Report) -> u8 {
  (start, _lock) = start_run(options, edit report)
  if options.restore {
    restore_files(options, start, edit report)
  } else {
    relieve(options, start, edit report)
  }
}

fn relieve(options: Options, take start: Start, edit report: Report) -> u8 {
  Start { need, root, folder, ranking, found, record_end } = take start
  counts_reserve = ranking.counts_reserve
  report.begin(measure(root, counts_reserve).available, need)
  for warning in found.warnings { report.line("Note: {warning}") }
  loggers = check_loggers(ranking.loggers, found.device, edit report)

  spare_root = options.spare?.path()
  if spare_root is some(place) { check_spare(place, found.device) }
  drive = if options.dry_run { none } else { open_spare(spare_root, found.folder) }
  spare_room = spare_root.map(place => Int(measure(place).available))
  plain = Rehearsal.new(found, measure(root, counts_reserve), spare_room)

  goal = Goal { need, anyway: options.anyway }
  is_met = with Site = FullDisk {
    root,
    counts_reserve,
    keeps_record: ranking.keeps_record,
    folder,
    survey: found,
    loggers,
    spare: drive,
  } {
    rehearsal = choose_rehearsal(found, goal, plain, record_end, report.length)
    if options.dry_run {
      with Site = take rehearsal { climb_and_report(found, goal, edit report) }
    } else {
      sacrifice(found, goal, rehearsal, edit report)
    }
  }

  report.finish_record(floor: if is_met { need } else { none })
  if is_met { enough_space } else { not_enough_space }
}

// Returns the one forecast that the run goes by. That frees the entry's room too, unless it would
// then miss the target.
fn choose_rehearsal(
  found: Survey,
  goal: Goal,
  take plain: Rehearsal,
  record_end: LogEnd?,
  printed: Size,
) -> Rehearsal {
  end = record_end else return plain
  with_entry = plain.with_entry(Estimate.new(end, printed))
  if would_meet(found, goal, with_entry) { with_entry } else { plain }
}

// Returns whether there's now enough space.
fn sacrifice(found: Survey, goal: Goal, take rehearsal: Rehearsal, edit report: Report) -> Bool {
  if rehearsal.frees_entry_room() {
    report.hold_room_for_record()  // This one was chosen because it meets the target.
  } else if not goal.anyway and not is_within_reach(found, goal, rehearsal, edit report) {
    return false
  }

  climb_and_report(found, goal, edit report)
}

fn would_meet(found: Survey, goal: Goal, take rehearsal: Rehearsal) -> Bool {
  with Site = take rehearsal {
    ladder.climb(found.steps, goal, _ => {}).ending is :met
  }
}

// Nothing is sacrificed for a target that can't be met, which may well have been mistyped.
fn is_within_reach(
  found: Survey,
  goal: Goal,
  take rehearsal: Rehearsal,
  edit report: Report,
) -> Bool {
  var obstacles = List<Event>()
  forecast = with Site = take rehearsal {
    ladder.climb(found.steps, goal, event => {
      if event is :left(_, _, _) | :failed(_, _) { obstacles.push(event) }
    })
  }

  if forecast.ending is :met { return true }
  for event in obstacles { report.tell(event) }
  report.decline(forecast, goal)
  false
}

fn climb_and_report(found: Survey, goal: Goal, edit report: Report) -> Bool {
  outcome = ladder.climb(found.steps, goal, event => report.tell(event)) catch e {
    report.abandon("can't measure the disk: {e.unquoted()}")
    return false
  }

  report.conclude(outcome, goal)
  outcome.is_enough()
}

fn restore_files(options: Options, take start: Start, edit report: Report) -> u8 {
  Start { need, root, folder, ranking, found, record_end } = take start
  place = options.spare?.path()
    else fail Refusal { message: "--restore needs the drive, as --spare FOLDER" }
  check_spare(place, found.device)

  // Nothing on the drive can be changed through the folder that the restorer gets.
  _spare_lock: io.Lock? = if options.dry_run {
    none
  } else {
    lock(io.Folder.open_to_edit(place), shared: false)
  }

  drive = io.Folder.open_to_read(place)
  list = read_list(drive, found.folder, edit report)
  real = RealFolder { root, counts_reserve: ranking.counts_reserve, folder, device: found.device }
  if options.dry_run {
    var restorer = Restorer { destination: RehearsedFolder.new(real), drive, need }
    restorer.restore_all(list, record_end, edit report)
  } else {
    real.tidy()
    var restorer = Restorer { destination: real, drive, need }
    restorer.restore_all(list, record_end, edit report)
  }

  report.finish_record(floor: need)
  if report.still_away == 0 { all_back } else { some_still_away }
}

fn read_list(drive: io.Folder, folder: Str, edit report: Report) -> Listing {
  file = drive.open(listing.file_name)
  list = listing.read(file, folder)
  for number in list.unreadable {
    report.line("Note: line {number} of {file.name} can't be read.")
  }

  if list.latest.is_empty() {
    fail Refusal { message: "{file.name} has no line for {folder}" }
  }

  list
}

fn main() -> u8 {
  options = cli.read<Options>("relief") catch e { return cli.report(e) }
  var report = Report.new(is_forecast: options.dry_run)
  code = run(options, edit report) catch e {
    message = match e {
      Refusal(refusal) => refusal.message
      Unmatched(slip) =>
        "{plan.file_name}: nothing matches {slip.alternative} in the line: protect {slip.rule}"
      Unseen(place) => "can't tell what's protected, so try sudo: {place.cause.unquoted()}"
      io.Error(error) => error.unquoted()
    }

    return io.report(could_not_start, "relief: {system.unquoted_line(message)}")
  }

  if not report.finish() and code == 0 { report_lost } else { code }
}

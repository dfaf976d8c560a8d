// These tests run the real main on a simulated machine.
import exec { Exec, Script }
import file_details
import sha256
import system { Disk }
import tasks
import unix { FileInfo, Stderr }
import server/scenarios {
  CommandResult, check_concurrent, main_host, power_loss, read_file, read_file_bytes, run_command,
  start_command, write_file,
}
import ./destination { partial_file }
import ./listing { ListedFile }
import ./machine { Drives, fill_disk, on_machine, released }
import ./runs/archiving { with_old_readings }
import ./runs/commands {
  at_each_file_operation, during_first_move, entry_of, last_line, lines_that_begin, move_all,
  refusal, restore_all, run_recorded, run_restore, unsaved_note, was_killed,
}
import ./runs/plant {
  add_aged_file, block_of, days_ago, edit_list, exists, give_room, link, record, set_age, set_owner,
  start_keeping_record, state_of,
}

with scenarios

// Every test runs in this. The logger is running, a spare drive is at usb, and the disk has no free
// space. The folder plant has files of the given sizes, and a plan that protects readings.
pub fn with_plant(rungs: Str, files: [(Str, Int)], drives: Drives = Drives {}, scene: fn()) {
  scenarios.run(() => main_on(drives), autostart: false, () => {
    write_file("plant/relief.plan", "logger oxylog\nprotect readings\n{rungs}")
    write_file("plant/readings/today.tmp", reading)
    for (name, bytes) in files { write_file("plant/{name}", "x".repeat(bytes)) }
    machine.set_up(drives)

    scene()
    expect read_file("plant/readings/today.tmp") == reading
  })
}

fn main_on(drives: Drives) -> u8 {
  if drives.has_one_pool { return main() }

  options = cli.read<Options>("relief") catch _ { panic("the test's command is wrong") }
  limited = Drives {
    ..drives,
    floor: if options.restore { plan.parse_size(options.need) } else { none },
  }

  with Disk = limited, FileInfo = limited { main() }
}

const reading = "93.1% oxygen\n"

test "the newest file comes back first, as it was, and only as far as --need allows" {
  with_old_readings(() => {
    set_owner("readings/a.csv", user: 1000, mode: 0o640)
    set_owner("readings/b.csv", user: 1001, mode: 0o4750)
    readings = state_of("plant/readings")
    for _ in 0..2 {
      FileControl.chown_in.answer_next(:failed(:unsupported))
      FileControl.chmod_in.answer_next(:failed(:unsupported))
    }

    expect run_command("plant --need 16384 --spare usb").exit_code == 0
    drive = state_of("usb")
    give_room(12_288)
    expect run_restore("8192") == CommandResult {
      exit_code: 1,
      stdout: """
        The disk has 12.3 kB, and needs 8.2 kB.
        restore readings/b.csv (4.1 kB): now 8.2 kB
        leave readings/a.csv, 4.1 kB: it would leave the disk less than --need
        Listed files: 1 restored, 1 still away.

        """,
    }

    expect run_restore("4096") == CommandResult {
      stdout: """
        The disk has 8.2 kB, and needs 4.1 kB.
        restore readings/a.csv (4.1 kB): now 4.1 kB
        Listed files: 1 restored, 0 still away.

        """,
    }

    power_loss()
    expect state_of("plant/readings") == readings and state_of("usb") == drive
  })
}

fn with_reports(scene: fn()) {
  with_plant("move reports/**", [], Drives { spare_size: 100_000 }, scene)
}

// Makes the reports, of which the first is the oldest, and moves them. The disk then has 1 GB.
fn move_reports(names: [Str]) {
  for at, name in names { add_aged_file("reports/{name}", 100 - at) }
  expect run_command("plant --need {names.size * 4096} --spare usb").exit_code == 0
  give_room(1_000_000_000)
}

test "a damaged copy, a taken name and a path that leads out stop no other file" {
  with_reports(() => {
    move_reports(["old/d.pdf", "c.pdf", "b.pdf", "a.pdf"])
    write_file("usb/moved/reports/a.pdf", block_of("reports/A.pdf"))
    write_file("plant/reports/b.pdf", block_of("a new one"))
    edit_list("\treports/c.pdf", "\t../c.pdf")
    on_machine(() => io.remove("plant/reports/old"))

    result = run_restore("1MB")
    expect result.exit_code == 1
      and result.stdout.lines()[1..] == [
        "FAILED reports/a.pdf: its copy is damaged",
        "leave reports/b.pdf, 4.1 kB: something else has its name",
        "FAILED ../c.pdf: its path leads out of the folder",
        "restore reports/old/d.pdf (4.1 kB): now 1.0 GB",
        "Listed files: 1 restored, 3 still away.",
      ]

    expect read_file("plant/reports/old/d.pdf") == block_of("reports/old/d.pdf")
    expect read_file("plant/reports/b.pdf") == block_of("a new one")
    expect not ["reports/a.pdf", "reports/c.pdf", partial_file].any(name => exists(name))
    expect read_file("c.pdf") is none
  })
}

test "a forecast knows when one listed file is in the way of another" {
  with_reports(() => {
    move_reports(["a", "b"])
    (edited, under) = each(("a", "b"), ("b", "a"))
    edit_list("\treports/{edited}\t", "\treports/{under}/{edited}\t")
    expect last_line(run_restore("1MB")) == "Listed files: 1 restored, 1 still away."
  })
}

test "what an interrupted restore left is removed, and its space counts" {
  with_reports(() => {
    move_reports(["a.pdf"])
    write_file("plant/{partial_file}", block_of("half"))
    give_room(1000)
    expect run_restore("1000").exit_code == 0 and not exists(partial_file)
  })
}

table Mishap      | line: Str {
  missing_copy    | "FAILED reports/old/a.pdf: usb/moved/reports/old/a.pdf: no such file or folder"
  short_copy      | "FAILED reports/old/a.pdf: its copy is damaged"
  full_path       | "FAILED /here/a.pdf: its path leads out of the folder"
  linked_folder   | "FAILED reports/old/a.pdf: plant/reports/old: "
  file_for_folder | "FAILED reports/old/a.pdf: plant/reports/old: "
  own_plan        | "FAILED reports/old/a.pdf: it's in a folder that has its own plan"
  other_disk      | "FAILED reports/old/a.pdf: its folder is on another disk"
  link_for_file   | "leave reports/old/a.pdf, 4.1 kB: something else has its name"
}

fn bring_about(mishap: Mishap) {
  if mishap is :linked_folder | :file_for_folder {
    on_machine(() => io.remove("plant/reports/old"))
  }

  match mishap {
    :missing_copy => on_machine(() => io.remove("usb/moved/reports/old/a.pdf"))
    :short_copy => write_file("usb/moved/reports/old/a.pdf", "")
    :full_path => edit_list("\treports/old/a.pdf", "\t/here/a.pdf")
    :linked_folder => link("reports/old", to: "../readings")
    :file_for_folder => write_file("plant/reports/old", "")
    :own_plan => write_file("plant/reports/old/relief.plan", "")
    :other_disk => main_host().edit_disk(machine => machine.mount("plant/reports/old"))
    :link_for_file => link("reports/old/a.pdf", to: "nowhere")
  }
}

test "a file that can't come back is named, nothing is made for it, and the run goes on" {
  with_reports(() => {
    move_reports(["b.pdf", "old/a.pdf"])
    mishap = each(Mishap.all)
    bring_about(mishap)
    before = state_of("plant")

    result = run_restore(each("1MB", "1MB --anyway"))
    expect result.exit_code == 1 and result.stdout.lines()[1].starts_with(mishap.line)
    expect last_line(result) == "Listed files: 1 restored, 1 still away."
    expect state_of("plant").filter(file => not file.starts_with("reports/b.pdf ")) == before
  })
}

test "only this folder's latest lines are restored, and an unreadable one gets a note" {
  with_reports(() => {
    move_reports(["a.pdf", "b.pdf", "c.pdf"])
    edit_list("/here/plant\treports/b.pdf", "/here/plant/other\treports/b.pdf")
    edit_list("\treports/c.pdf", "\treports\tc.pdf")
    write_file("plant/reports/a.pdf", block_of("the second"))
    set_age("reports/a.pdf", 900)
    fill_disk()
    expect run_command("plant --need 4096 --spare usb").exit_code == 0

    give_room(1_000_000)
    result = run_restore("0")
    expect result.exit_code == 1 and last_line(result) == "Listed files: 1 restored, 1 still away."
    expect lines_that_begin(result, "leave")
      == ["reports/a.pdf, 4.1 kB: an earlier version is at usb/moved/reports/a.pdf"]
    expect lines_that_begin(result, "Note:") == ["line 3 of usb/relief.list can't be read."]
    expect read_file("plant/reports/a.pdf") == block_of("the second")
      and not exists("reports/b.pdf")
  })
}

// Archives one readings/jan.csv after another. The disk then has 1 GB.
fn with_archived_versions(versions: [Text], scene: fn()) {
  drives = Drives { spare_size: 100_000 }
  with_plant("archive 90d readings/**", [("readings/now.csv", 16)], drives, () => {
    for contents in versions {
      write_file("plant/readings/jan.csv", contents)
      set_age("readings/jan.csv", 300)
      fill_disk()
      expect run_command("plant --need 1 --spare usb").exit_code == 0
    }

    give_room(1_000_000_000)
    scene()
  })
}

const earlier_version =
  "leave readings/jan.csv, 5.0 kB: an earlier version is at usb/moved/readings/jan.csv"

test "an earlier version is still away until its copy is taken off the drive" {
  with_archived_versions(["1".repeat(5000), "2".repeat(6000)], () => {
    first = run_restore("1MB")
    expect first.exit_code == 1
      and first.stdout.lines()[1..] == [
        "restore readings/jan.csv (6.0 kB): now 1.0 GB",
        earlier_version,
        "Listed files: 1 restored, 1 still away.",
      ]

    second = run_restore("1MB")
    expect second.exit_code == 1
      and second.stdout.lines()[1..] == [earlier_version, "Listed files: 0 restored, 1 still away."]

    on_machine(() => io.remove("usb/moved/readings/jan.csv"))
    third = run_restore("1MB")
    expect third.exit_code == 0
      and third.stdout.lines()[1..] == ["Listed files: 0 restored, 0 still away."]
    expect read_file("plant/readings/jan.csv") == "2".repeat(6000)
  })
}

test "a file that was archived twice with the same contents is all back" {
  with_archived_versions(["1".repeat(5000), "1".repeat(5000)], () => {
    result = run_restore("1MB")
    expect result.exit_code == 0 and last_line(result) == "Listed files: 1 restored, 0 still away."
  })
}

test "an earlier version that's damaged, or can't be looked for, is still away" {
  with_archived_versions(["1".repeat(5000), "2".repeat(6000)], () => {
    expect run_command(restore_all).exit_code == 1
    line = if each(false, true) {
      write_file("usb/moved/readings/jan.csv", "1".repeat(4096))
      earlier_version
    } else {
      on_machine(() => file_details.chmod("usb/moved/readings", 0))
      "FAILED readings/jan.csv: usb/moved/readings/jan.csv: access is denied"
    }

    result = run_restore("1MB")
    expect result.exit_code == 1
      and result.stdout.lines()[1..] == [line, "Listed files: 0 restored, 1 still away."]
  })
}

// With these names, one file's copy often gets the name that another's had.
table Source | folder: Str | path: Str {
  report     | "plant"     | "reports/a"
  numbered   | "plant"     | "reports/a.1"
  elsewhere  | "other"     | "reports/a"
}

type Version = Int where 1 <= it <= 3
type CopyNumber = Size where it <= 2
type Happening = move(Source, Version) | take_off(CopyNumber) | restore
type History = List<Happening> where 4 <= it.size <= 10

// A file that was moved from plant, and where the report said that it went.
data Moved { path: Text, contents: Text, place: Text }

// Returns plant's moves, in order. The first is of reports/a.
fn live_through(history: History) -> List<Moved> {
  write_file("other/relief.plan", "logger oxylog\nmove reports/**")
  var moves = List<Moved>()
  for happening in [Happening.move(:report, 1)] + history {
    give_room(1_000_000_000)
    match happening {
      :move(source, version) => {
        for path in ["reports/a", "reports/a.1"] {
          on_machine(() => io.remove(system.any_path("{source.folder}/{path}")))
        }

        contents = block_of("version {version}")
        write_file("{source.folder}/{source.path}", contents)
        report = run_command("{source.folder} --need 2GB --spare usb --anyway").stdout
        place = report.cut_text("verified at ").1?.cut(',').0 else panic("it wasn't moved")
        if source.folder == "plant" { moves.push(Moved { path: source.path, contents, place }) }
      }
      :take_off(number) => {
        suffix = if number == 0 { "" } else { ".{number}" }
        on_machine(() => io.remove("usb/moved/reports/a{suffix}"))
      }
      :restore => _ = run_command(restore_all)
    }
  }

  moves
}

test "whatever was moved or taken off the drive, a restore counts each version that isn't back" (
  history: History,
) {
  with_reports(() => {
    moves = live_through(history)
    result = run_restore("1MB")

    on_drive = moves.filter(moved => read_file(moved.place) == moved.contents)
    if last_line(result).ends_with(" 0 still away.") {
      expect on_drive.all(moved => read_file("plant/{moved.path}") == moved.contents)
    }

    latest = Map.of(moves, moved => (moved.path, moved.contents))
    earlier = Set.of(
      on_drive
        .filter(moved => moved.contents != latest[moved.path])
        .map(moved => "{moved.path}, 4.1 kB: an earlier version is at {moved.place}")
    )

    expect lines_that_begin(result, "leave").sorted() == earlier.keys().sorted()
    away = earlier.size + latest.count((path, contents) => read_file("plant/{path}") != contents)
    expect last_line(result).ends_with(" {away} still away.") and result.exit_code == min(away, 1)
  })
}

test "a restore is refused without a spare drive, a line for its folder or a sound plan" {
  with_reports(() => {
    move_reports(["a.pdf"])
    expect run_command("plant --restore --need 1MB")
      == refusal("--restore needs the drive, as --spare FOLDER")
    expect run_command("plant --restore --need 1MB --spare plant").stderr
      .contains("isn't a spare drive")

    edit_list("/here/plant", "/here/other")
    expect run_restore("1MB") == refusal("usb/relief.list has no line for /here/plant")
    on_machine(() => io.remove("usb/relief.list"))
    expect run_restore("1MB") == refusal("usb/relief.list: no such file or folder")
    write_file("plant/relief.plan", "logger oxylog\nprotect raedings\ndelete *.tmp")
    expect run_restore("1MB")
      == refusal("relief.plan: nothing matches raedings in the line: protect raedings")
    expect not exists("reports/a.pdf")
  })
}

test "a restore's report that can't be printed goes to standard error" {
  with_reports(() => {
    move_reports(["a.pdf"])
    process = start_command(restore_all)
    process.close_output()
    expect process.wait_for_exit(1m) == 3 and exists("reports/a.pdf")
    expect process.stderr().contains("restore reports/a.pdf")
  })
}

test "a restore leaves a file if the disk has no free inode" {
  with_plant("move reports/**", [], Drives { spare_size: 100_000, inodes: 3 }, () => {
    move_reports(["a.pdf"])
    write_file("plant/new", "")
    expect run_restore("1MB").stdout.contains("4.1 kB: the disk can make no more files")
  })
}

test "a restored file that can't have its owner doesn't get its set-user-ID bit" {
  with_reports(() => {
    move_reports(["a.pdf"])
    edit_list("\t0:0\t0644", "\t1000:0\t6755")
    for _ in 0..2 { FileControl.chown_in.answer_next(:failed(:denied)) }
    expect run_restore("1MB").exit_code == 0
    on_machine(() => expect file_details.metadata("plant/reports/a.pdf", false)?.mode == 0o755)
  })
}

test "a partial file that a move took isn't brought back" {
  files = [(partial_file, 4096), ("a.pdf", 4096)]
  with_plant("move *", files, Drives { spare_size: 9000 }, () => {
    expect run_command("plant --need 8192 --spare usb").exit_code == 0
    give_room(1_000_000)
    expect run_restore("0").exit_code == 0 and exists("a.pdf") and not exists(partial_file)
  })
}

test "whatever fails, a restore leaves no partial file under a listed name, and a second one ends it" {
  with_reports(() => {
    add_aged_file("reports/old/b.pdf", 200)
    add_aged_file("reports/a.pdf", 100)
    whole = state_of("plant/reports")
    expect run_command("plant --need 8192 --spare usb").exit_code == 0
    on_machine(() => io.remove("plant/reports/old"))
    give_room(2_000_000)
    drive = state_of("usb")

    simulate(() => _ = run_command(restore_all))
    if each(false, true) { power_loss() }
    expect state_of("plant/reports").all(file => whole.has(file))

    expect run_command(restore_all).exit_code == 0
    power_loss()
    expect state_of("plant/reports") == whole and state_of("usb") == drive
    on_machine(() => expect io.list_names("plant") == ["readings", "relief.plan", "reports"])
  })
}

test "a file that takes the name at any moment of a restore isn't replaced" {
  with_reports(() => {
    move_reports(["a.pdf"])
    (_, was_written) = at_each_file_operation(
      200,
      () => run_command(restore_all),
      () => { write_file("plant/reports/a.pdf", "newer") },
    )

    if was_written { expect read_file("plant/reports/a.pdf") == "newer" }
    expect not exists(partial_file)
  })
}

test "a copy that's damaged at any moment of a restore doesn't come back wrong" {
  with_reports(() => {
    move_reports(["a.pdf"])
    (result, _) = at_each_file_operation(
      200,
      () => run_command(restore_all),
      () => { write_file("usb/moved/reports/a.pdf", block_of("damaged")) },
    )

    expect read_file("plant/reports/a.pdf")
      == if result.exit_code == 0 { block_of("reports/a.pdf") } else { none }
  })
}

test "a file that takes more than was reckoned is taken away again, with its folder" {
  drives = Drives { spare_size: 100_000, has_one_pool: true }
  with_plant("move reports/**", [("reports/old/a.pdf", 512)], drives, () => {
    _ = run_command(move_all)
    on_machine(() => io.remove("plant/reports/old"))
    before = state_of("plant")

    // The disk is measured for the first line, before the copy, and on each side of the rename.
    ample = unix.DiskSpace {
      total: 1 << 30,
      free: 1 << 29,
      available: 1 << 29,
      files: 0,
      files_free: 0,
    }

    for _ in 0..each(2, 3) { FileInfo.disk_space.answer_next(:ok(ample)) }
    FileInfo.disk_space.answer_next(:ok(unix.DiskSpace { ..ample, available: 999_999 }))
    result = run_command(restore_all)
    expect result.exit_code == 1 and result.stdout.contains("would leave the disk less than --need")
    expect state_of("plant") == before
  })
}

test "a restore and another run don't work at the same time" {
  with_reports(() => {
    move_reports(["a.pdf"])
    write_file("other/relief.plan", "logger oxylog\nmove *.pdf")
    second = each(restore_all, "plant --need 1", "other --need 1 --spare usb")
    check_concurrent(restore_all, second, busy: ["already at work", "busy"])
  })
}

test "a restore is refused while a run on another folder has the spare drive" {
  with_reports(() => {
    move_reports(["a.pdf"])
    write_file("other/relief.plan", "logger oxylog\nmove *.pdf")
    write_file("other/b.pdf", "a report")
    result = during_first_move("other --need 2GB --spare usb --anyway", () => {
      expect run_command(restore_all) == refusal("another run is already at work on usb")
    })

    expect result.exit_code == 1
  })
}

test "a missing folder counts for a block" {
  with_reports(() => {
    move_reports(["old/a.pdf"])
    on_machine(() => io.remove("plant/reports/old"))
    give_room(8192)
    expect run_restore("1").exit_code == 1
    expect run_command("plant --restore --need 0 --spare usb").exit_code == 0
  })
}

// The disk has 1,000 MB free, so an entry's room hardly matters.
fn with_ample_disk(rungs: Str, files: [(Str, Int)], scene: fn()) {
  with_plant(rungs, files, Drives { spare_size: 10_000_000 }, () => {
    give_room(1_000_000_000)
    scene()
  })
}

const two_files: List<(Str, Int)> = [("a.tmp", 5_000_000), ("b.tmp", 5_000_000)]

test "each run that changes a file adds its entry, and no other does" {
  with_ample_disk("keep-record\ndelete *.tmp", two_files, () => {
    expect run_command("plant --need 1001MB --dry-run").exit_code == 0 and record() is none
    expect run_recorded("plant --need 1001MB").exit_code == 0
    expect not exists("a.tmp") and exists("b.tmp")

    before = state_of("plant")
    expect run_command("plant --need 1001MB").exit_code == 0 and state_of("plant") == before

    _ = tasks.sleep(25h)
    expect run_recorded("plant --need 1007MB").exit_code == 0 and not exists("b.tmp")
    whole = record()
    power_loss()
    expect record() == whole
  })
}

test "a run that fails has its entry too, on a new line, and the record isn't a step" {
  files = [("relief.log", 2_000_000), ("old/relief.log", 5_000_000), ("x.log", 5_000_000)]
  keeps_record = each(true, false)
  with_ample_disk("delete *.log\n{if keeps_record { "keep-record" } else { "" }}", files, () => {
    expect run_command("plant --need 2GB").exit_code == 1
    expect files.all(((name, bytes)) => read_file("plant/{name}")?.size == bytes)

    command = "plant --need 2GB --anyway"
    result = if keeps_record { run_recorded(command) } else { run_command(command) }
    expect result.exit_code == 1 and not exists("old/relief.log") and not exists("x.log")
    expect exists("relief.log") == keeps_record
    expect result.stdout.contains(" relief.log") != keeps_record
  })
}

test "a report that can't be printed is recorded, and so is a restore" {
  with_ample_disk("keep-record\nmove reports/**", [("reports/a.pdf", 5_000_000)], () => {
    began = Clock.now()
    process = start_command("plant --need 1001MB --spare usb")
    process.close_output()
    expect process.wait_for_exit(1m) == 3 and record() == entry_of(began, process.stderr())
    expect process.stderr()
      .contains("move reports/a.pdf (was 5.0 MB): verified at usb/moved/reports/a.pdf")

    result = run_recorded(restore_all)
    expect result.exit_code == 0 and exists("reports/a.pdf")
    expect result.stdout.contains("\nrestore reports/a.pdf")

    before = record()
    expect run_command(restore_all).exit_code == 0 and record() == before
  })
}

test "a record that can't be written gets a note, and changes nothing else" {
  with_ample_disk("keep-record\ndelete *.tmp", two_files, () => {
    match each("a folder", "a link", "a link to nowhere", "a hard link", "read-only") {
      "a folder" => write_file("plant/relief.log/kept", "kept")
      "a link" => link("relief.log", to: "readings/today.tmp")
      "a link to nowhere" => link("relief.log", to: "readings/new")
      "a hard link" => on_machine(
        () => file_details.make_hard_link("plant/readings/today.tmp", "plant/relief.log")
      )
      else => {
        write_file("plant/relief.log", "earlier\n")
        on_machine(() => file_details.chmod("plant/relief.log", 0o444))
      }
    }

    before = state_of("plant")
    result = run_command("plant --need 1001MB")
    expect result.exit_code == 0 and result.stderr.starts_with(unsaved_note)
    expect result.stderr.lines().size == 1
    expect state_of("plant") == before.filter(file => not file.starts_with("a.tmp "))
  })
}

test "an entry has the time at which its run began" {
  with_ample_disk("keep-record\nmove *.pdf", [("a.pdf", 4096)], () => {
    Exec.register("/bin/dd", Script { steps: [:sleep(10s)] })
    expect run_recorded("plant --need 2GB --spare usb --anyway").exit_code == 1
  })
}

test "a run whose steps all fail and change nothing has no entry" {
  with_ample_disk("keep-record\nmove *.pdf\ndelete old/*", [("a.pdf", 512), ("old/b", 512)], () => {
    on_machine(() => file_details.chmod("plant/old", 0o555))
    result = run_command("plant --need 2GB --anyway")
    expect result.stdout.count("FAILED: ") == 2 and exists("old/b") and record() is none
  })
}

const earlier_entry = "2026-12-31T23:59:59Z\nThe disk has 0 B, and needs 1 B.\n\n"

// The earlier entry stays, and the new one has only what the run has printed. If a file has
// changed, it has all of that, unless the run was killed or has tried to say otherwise.
fn expect_true_record(result: CommandResult, has_changed: Bool) {
  entry = copy record()?.strip_prefix(earlier_entry) else panic("the earlier entry has changed")
  recorded = entry.cut('\n').1 else ""

  // After a failed write, the report goes on in standard error, and may end up in both.
  printed = "{result.stdout}{result.stderr}"
  expect recorded.lines().all(line => printed.contains(line.trim_end()))
  if not has_changed {
    expect entry.is_empty() or recorded.contains("FAILED")
    return
  }

  is_noted = Stderr.write.calls.any(call => call.args.bytes.contains(unsaved_note))
  if was_killed(result) or is_noted { return }
  expect recorded.ends_with("\n\n")
  if result.stderr.is_empty() { expect recorded == "{result.stdout}\n" }
}

test "whatever fails, a run that has changed a file has its entry or a note" {
  rung = each("delete", "move", "shorten 1000")
  with_ample_disk("keep-record\n{rung} a.log", [("a.log", 20_000)], () => {
    write_file("plant/relief.log", earlier_entry)
    result = simulate(() => run_command("plant --need 1000010000 --spare usb"))
    expect_true_record(result, has_changed: read_file("plant/a.log")?.size != 20_000)
  })
}

test "whatever fails, a restore that has brought a file back has its entry or a note" {
  with_reports(() => {
    move_reports(["a.pdf"])
    start_keeping_record()
    write_file("plant/relief.log", earlier_entry)
    result = simulate(() => run_command(restore_all))
    expect_true_record(result, has_changed: exists("reports/a.pdf"))
  })
}

test "a restore leaves room for its entry, however many files it goes on to name" {
  with_reports(() => {
    move_reports(List.filled_by(20, number => "{number}".pad_end(200, '-')).map(name => name[..]))
    start_keeping_record()

    // The entry takes two blocks, and is reckoned at three.
    blocks = each(3, 4, 6)
    give_room(blocks * 4096 + 1000)
    forecast = run_command("plant --restore --need 1000 --spare usb --dry-run")
    expect lines_that_begin(forecast, "restore").size == blocks - 3 and record() is none

    command = "plant --restore --need 1000 --spare usb"
    result = if blocks == 3 { run_command(command) } else { run_recorded(command) }
    expect result.exit_code == 1 and lines_that_begin(result, "restore").size == blocks - 3
    expect result.stdout.lines()[1].starts_with("restore reports/19-") == (blocks > 3)
    expect released() >= 1000 and exists("relief.log") == (blocks > 3)
  })
}

test "a restore leaves room in its entry for the earlier versions that it names" {
  with_archived_versions(List.filled_by(60, number => "version {number}"), () => {
    start_keeping_record()

    // The file takes one block, and the entry two.
    give_room(3 * 4096)
    expect last_line(run_restore("1")) == "Listed files: 0 restored, 60 still away."
    expect last_line(run_recorded("plant --restore --need 0 --spare usb"))
      == "Listed files: 1 restored, 59 still away."
  })
}

// A list's line for a file that was last changed that many days ago.
fn line_for(path: Str, contents: Str, days: Int) -> Text {
  ListedFile {
    date: Clock.now(),
    folder: "/here/plant",
    path,
    copy_name: "moved/{path}",
    size: contents.size,
    checksum: sha256.sha256(contents),
    modified: days_ago(days),
    user: 0,
    group: 0,
    mode: 0o644,
  }.line()
}

test "lines that a restore has nothing to say of make no difference to what comes back" {
  with_reports(() => {
    move_reports(["a.pdf", "b.pdf"])
    start_keeping_record()
    room = each(1..=4) * 4096
    give_room(room)
    alone = run_command("plant --restore --need 0 --spare usb --dry-run")

    // They may be older or newer than the reports, and may have had a version that's off the drive.
    days = each(1, 400)
    versions = each(["new"], ["old", "new"], ["new", "new"])
    var list = read_file("usb/relief.list") else ""
    for number in 0..20 {
      path = "readings/{"{number}".pad_end(200, '-')}"
      write_file("plant/{path}", "new")
      for contents in versions { list.add(line_for(path, contents, days)) }
    }

    write_file("usb/relief.list", list + line_for(partial_file, "half", days))
    give_room(room)
    expect run_command("plant --restore --need 0 --spare usb --dry-run") == alone
    expect lines_that_begin(run_restore("0"), "restore").size == min(room / 4096 - 1, 2)
  })
}

test "a restore gives up its entry if the logger has taken the room" {
  drives = Drives { spare_size: 100_000, has_one_pool: true }
  with_plant("move reports/**", [("reports/a.pdf", 512)], drives, () => {
    _ = run_command(move_all)
    start_keeping_record()

    // The disk is measured four times for a file, and then for the entry.
    ample = unix.DiskSpace {
      total: 1 << 30,
      free: 1 << 29,
      available: 1 << 29,
      files: 0,
      files_free: 0,
    }

    for _ in 0..4 { FileInfo.disk_space.answer_next(:ok(ample)) }
    FileInfo.disk_space.answer_next(:ok(unix.DiskSpace { ..ample, available: 1_004_095 }))
    result = run_command(restore_all)
    expect result.exit_code == 0 and exists("reports/a.pdf") and record() is none
    expect result.stderr == "{unsaved_note}it would leave the disk less than --need\n"
  })
}

test "a plan that can only just reach the target gives up its entry, and not that space" {
  (inodes, need, why) = each(
    (1000, 4097, "it would leave the disk less than --need"),
    (3, 4096, "it would take the disk's last inode"),
  )

  with_plant("keep-record\ndelete *.tmp", [("a.tmp", 8192)], Drives { inodes }, () => {
    result = run_command("plant --need {need}")
    expect result.exit_code == 0 and result.stderr == "{unsaved_note}{why}\n"
    expect released() == 8192 and record() is none
  })
}

test "the ladder frees the entry's room too, so a second run has nothing to do" {
  // With long names, the last lines fall on either side of a block's end.
  names = List.filled_by(40, number => "{number.zero_pad(2).pad_end(200, '-')}.tmp")
  with_plant("keep-record\ndelete *.tmp", names.map(name => (name[..], 4096)), () => {
    blocks = each(1..=32)
    command = "plant --need {blocks * 4096}"
    forecast = run_command("{command} --dry-run")
    result = run_recorded(command)

    // It hasn't waited for the room that the entry took.
    expect FileControl.sync_filesystem never called
    expect result.exit_code == 0 and released() >= blocks * 4096

    // At most one file goes for a block that the last lines then didn't need.
    deleted = names.count(name => not exists(name))
    expect released() <= (blocks + 1) * 4096
    expect result.stdout.count("gained 4.1 kB, now") == deleted
    expect deleted <= forecast.stdout.count("would gain 4.1 kB, now") <= deleted + 1

    before = state_of("plant")
    expect run_command(command).exit_code == 0 and state_of("plant") == before
  })
}

test "an entry that doesn't fit at first is saved once there's room" {
  held = List.filled_by(40, number => "{number.zero_pad(2).pad_end(200, '-')}.old")
  files = held.map(name => (name[..], 512)) + [("a.tmp", 512), ("b.tmp", 100_000)]
  rungs = "keep-record\ndelete *.old\ndelete *.tmp"
  with_plant(rungs, files, Drives { has_one_pool: true }, () => {
    for name in held {
      on_machine(() => file_details.make_hard_link("plant/{name}", "./{name}"))
    }

    expect run_recorded("plant --need 50kB").stdout.count("other hard links") == 40
  })
}

test "a run that's killed at any moment has recorded only what it did" {
  files = [("a.tmp", 8192), ("b.tmp", 8192), ("c.tmp", 8192)]
  with_plant("keep-record\ndelete *.tmp", files, () => {
    earlier = "x".repeat(3900)  // So the entry is padded.
    write_file("plant/relief.log", earlier)
    fill_disk()
    process = start_command("plant --need 12kB")
    _ = at_each_file_operation(300, () => process.wait_for_exit(2m), () => process.signal(:kill))
    entry = copy record()?.strip_prefix(earlier) else panic("the earlier text has changed")
    for (name, _) in files { expect not (entry.contains(name) and exists(name)) }
    if not exists("b.tmp") { expect entry.contains("delete a.tmp") }
    expect run_recorded("plant --need 1GB --anyway").exit_code == 1
  })
}

test "two runs at once record no more than one" {
  with_ample_disk("keep-record\ndelete *.tmp", [("a.tmp", 8192), ("b.tmp", 8192)], () => {
    command = "plant --need 1000000001"
    runs = [start_command(command), start_command(command)]
    expect runs.map(run => run.wait_for_exit(1m)).has(0) and exists("b.tmp")
    expect record()?.count("The disk has") == 1 and record()?.count("delete a.tmp") == 1
  })
}

test "whatever fails on a full disk, a power cut loses no earlier entry" {
  with_plant("keep-record\ndelete *.tmp", [("a.tmp", 8192), ("b.tmp", 8192)], () => {
    // The new entry is padded, and then crosses into a new block.
    earlier = earlier_entry.repeat(72)
    write_file("plant/relief.log", earlier)
    on_machine(() => io.sync("plant/relief.log"))
    fill_disk()
    result = simulate(() => run_command("plant --need 12288"))

    // A failed sync is followed by a power cut, which brings that step's file back.
    has_failed = "{result.stdout}{result.stderr}".contains("FAILED")
    if result.exit_code == 0 and not has_failed { expect released() >= 12_288 }

    power_loss()
    entry =
      copy read_file_bytes("plant/relief.log")?.strip_prefix(earlier) else panic("it has changed")
    expect entry.utf8_lossy().count("delete a.tmp") <= 1
  })
}

test "a line that has lost its end gets a note, and isn't still away" {
  with_reports(() => {
    move_reports(["a.pdf", "b.pdf"])
    list = read_file("usb/relief.list") else ""
    write_file("usb/relief.list", list[..list.size - 3])
    expect run_restore("1MB") == CommandResult {
      stdout: """
        Note: line 2 of usb/relief.list can't be read.
        The disk has 1.0 GB, and needs 1.0 MB.
        restore reports/a.pdf (4.1 kB): now 1.0 GB
        Listed files: 1 restored, 0 still away.

        """,
    }

    expect exists("reports/a.pdf") and not exists("reports/b.pdf")
  })
}

test "a restore needs a block for a small file, and exactly one more for its entry" {
  with_reports(() => {
    move_reports(["a.pdf"])
    start_keeping_record()
    give_room(1_000_000)
    expect run_restore("{1_000_000 - 8191}").exit_code == 1
    expect not exists("reports/a.pdf") and record() is none

    began = Clock.now()
    result = run_restore("{1_000_000 - 8192}")
    expect result.exit_code == 0 and exists("reports/a.pdf")
    expect record() == entry_of(began, result.stdout)
  })
}

test "a file that can't be compared with its line is FAILED, and not passed over" {
  with_reports(() => {
    move_reports(["a.pdf"])
    write_file("plant/reports/a.pdf", block_of("reports/a.pdf"))
    on_machine(() => file_details.chmod("plant/reports/a.pdf", 0))
    expect run_restore("1MB").stdout.lines()[1..] == [
      "FAILED reports/a.pdf: plant/reports/a.pdf: access is denied",
      "Listed files: 0 restored, 1 still away.",
    ]
  })
}

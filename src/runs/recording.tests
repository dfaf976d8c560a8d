// Which runs get an entry in relief.log, and what it says.
import exec { Exec, Script }
import file_details
import io
import tasks
import unix { Stderr }
import server/scenarios {
  CommandResult, power_loss, read_file, read_file_bytes, run_command, start_command, write_file,
}
import ../machine { Drives, fill_disk, on_machine, released }
import ../main { with_plant }
import ./commands {
  at_each_file_operation, entry_of, restore_all, run_recorded, unsaved_note, was_killed,
}
import ./plant { exists, give_room, link, record, start_keeping_record, state_of }
import ./restoring { move_reports, with_reports }

with scenarios

// The disk has 1,000 MB free, so an entry's room hardly matters.
fn with_ample_disk(rungs: Str, files: [(Str, Int)], scene: fn()) {
  with_plant(rungs, files, Drives { spare_size: 10_000_000 }, () => {
    give_room(1_000_000_000)
    scene()
  })
}

const two_files: List<(Str, Int)> = [("a.tmp", 5_000_000), ("b.tmp", 5_000_000)]
const earlier_entry = "2026-12-31T23:59:59Z\nThe disk has 0 B, and needs 1 B.\n\n"

// The earlier entry stays, and the new one has only what the run has printed. If a file has
// changed, it has all of that, unless the run was killed or has tried to say otherwise.
fn expect_true_record(result: CommandResult, has_changed: Bool) {
  entry = copy record()?.strip_prefix(earlier_entry) else panic("the earlier entry has changed")
  recorded = entry.cut('\n').1 else ""

  // After a failed write, the report goes on in standard error, and may end up in both.
  printed = "{result.stdout}{result.stderr}"
  expect recorded.lines().all(line => printed.contains(line.trim_end()))
  if not has_changed {
    expect entry.is_empty() or recorded.contains("FAILED")
    return
  }

  is_noted = Stderr.write.calls.any(call => call.args.bytes.contains(unsaved_note))
  if was_killed(result) or is_noted { return }
  expect recorded.ends_with("\n\n")
  if result.stderr.is_empty() { expect recorded == "{result.stdout}\n" }
}

test "each run that changes a file adds its entry, and no other does" {
  with_ample_disk("keep-record\ndelete *.tmp", two_files, () => {
    expect run_command("plant --need 1001MB --dry-run").exit_code == 0 and record() is none
    expect run_recorded("plant --need 1001MB").exit_code == 0
    expect not exists("a.tmp") and exists("b.tmp")

    before = state_of("plant")
    expect run_command("plant --need 1001MB").exit_code == 0 and state_of("plant") == before

    _ = tasks.sleep(25h)
    expect run_recorded("plant --need 1007MB").exit_code == 0 and not exists("b.tmp")
    whole = record()
    power_loss()
    expect record() == whole
  })
}

test "a run that fails has its entry too, on a new line, and the record isn't a step" {
  files = [("relief.log", 2_000_000), ("old/relief.log", 5_000_000), ("x.log", 5_000_000)]
  keeps_record = each(true, false)
  with_ample_disk("delete *.log\n{if keeps_record { "keep-record" } else { "" }}", files, () => {
    expect run_command("plant --need 2GB").exit_code == 1
    expect files.all(((name, bytes)) => read_file("plant/{name}")?.size == bytes)

    command = "plant --need 2GB --anyway"
    result = if keeps_record { run_recorded(command) } else { run_command(command) }
    expect result.exit_code == 1 and not exists("old/relief.log") and not exists("x.log")
    expect exists("relief.log") == keeps_record
    expect result.stdout.contains(" relief.log") != keeps_record
  })
}

test "a report that can't be printed is recorded, and so is a restore" {
  with_ample_disk("keep-record\nmove reports/**", [("reports/a.pdf", 5_000_000)], () => {
    began = Clock.now()
    process = start_command("plant --need 1001MB --spare usb")
    process.close_output()
    expect process.wait_for_exit(1m) == 3 and record() == entry_of(began, process.stderr())
    expect process.stderr()
      .contains("move reports/a.pdf (was 5.0 MB): verified at usb/moved/reports/a.pdf")

    result = run_recorded(restore_all)
    expect result.exit_code == 0 and exists("reports/a.pdf")
    expect result.stdout.contains("\nrestore reports/a.pdf")

    before = record()
    expect run_command(restore_all).exit_code == 0 and record() == before
  })
}

test "a record that can't be written gets a note, and changes nothing else" {
  with_ample_disk("keep-record\ndelete *.tmp", two_files, () => {
    match each("a folder", "a link", "a link to nowhere", "a hard link", "read-only") {
      "a folder" => write_file("plant/relief.log/kept", "kept")
      "a link" => link("relief.log", to: "readings/today.tmp")
      "a link to nowhere" => link("relief.log", to: "readings/new")
      "a hard link" => on_machine(
        () => file_details.make_hard_link("plant/readings/today.tmp", "plant/relief.log")
      )
      else => {
        write_file("plant/relief.log", "earlier\n")
        on_machine(() => file_details.chmod("plant/relief.log", 0o444))
      }
    }

    before = state_of("plant")
    result = run_command("plant --need 1001MB")
    expect result.exit_code == 0 and result.stderr.starts_with(unsaved_note)
    expect result.stderr.lines().size == 1
    expect state_of("plant") == before.filter(file => not file.starts_with("a.tmp "))
  })
}

test "an entry has the time at which its run began" {
  with_ample_disk("keep-record\nmove *.pdf", [("a.pdf", 4096)], () => {
    Exec.register("/bin/dd", Script { steps: [:sleep(10s)] })
    expect run_recorded("plant --need 2GB --spare usb --anyway").exit_code == 1
  })
}

test "a run whose steps all fail and change nothing has no entry" {
  with_ample_disk("keep-record\nmove *.pdf\ndelete old/*", [("a.pdf", 512), ("old/b", 512)], () => {
    on_machine(() => file_details.chmod("plant/old", 0o555))
    result = run_command("plant --need 2GB --anyway")
    expect result.stdout.count("FAILED: ") == 2 and exists("old/b") and record() is none
  })
}

test "whatever fails, a run that has changed a file has its entry or a note" {
  rung = each("delete", "move", "shorten 1000")
  with_ample_disk("keep-record\n{rung} a.log", [("a.log", 20_000)], () => {
    write_file("plant/relief.log", earlier_entry)
    result = simulate(() => run_command("plant --need 1000010000 --spare usb"))
    expect_true_record(result, has_changed: read_file("plant/a.log")?.size != 20_000)
  })
}

test "whatever fails, a restore that has brought a file back has its entry or a note" {
  with_reports(() => {
    move_reports(["a.pdf"])
    start_keeping_record()
    write_file("plant/relief.log", earlier_entry)
    result = simulate(() => run_command(restore_all))
    expect_true_record(result, has_changed: exists("reports/a.pdf"))
  })
}

test "a run that's killed at any moment has recorded only what it did" {
  files = [("a.tmp", 8192), ("b.tmp", 8192), ("c.tmp", 8192)]
  with_plant("keep-record\ndelete *.tmp", files, () => {
    earlier = "x".repeat(3900)  // So the entry is padded.
    write_file("plant/relief.log", earlier)
    fill_disk()
    process = start_command("plant --need 12kB")
    _ = at_each_file_operation(300, () => process.wait_for_exit(2m), () => process.signal(:kill))
    entry = copy record()?.strip_prefix(earlier) else panic("the earlier text has changed")
    for (name, _) in files { expect not (entry.contains(name) and exists(name)) }
    if not exists("b.tmp") { expect entry.contains("delete a.tmp") }
    expect run_recorded("plant --need 1GB --anyway").exit_code == 1
  })
}

test "two runs at once record no more than one" {
  with_ample_disk("keep-record\ndelete *.tmp", [("a.tmp", 8192), ("b.tmp", 8192)], () => {
    command = "plant --need 1000000001"
    runs = [start_command(command), start_command(command)]
    expect runs.map(run => run.wait_for_exit(1m)).has(0) and exists("b.tmp")
    expect record()?.count("The disk has") == 1 and record()?.count("delete a.tmp") == 1
  })
}

test "whatever fails on a full disk, a power cut loses no earlier entry" {
  with_plant("keep-record\ndelete *.tmp", [("a.tmp", 8192), ("b.tmp", 8192)], () => {
    // The new entry is padded, and then crosses into a new block.
    earlier = earlier_entry.repeat(72)
    write_file("plant/relief.log", earlier)
    on_machine(() => io.sync("plant/relief.log"))
    fill_disk()
    result = simulate(() => run_command("plant --need 12288"))

    // A failed sync is followed by a power cut, which brings that step's file back.
    has_failed = "{result.stdout}{result.stderr}".contains("FAILED")
    if result.exit_code == 0 and not has_failed { expect released() >= 12_288 }

    power_loss()
    entry =
      copy read_file_bytes("plant/relief.log")?.strip_prefix(earlier) else panic("it has changed")
    expect entry.utf8_lossy().count("delete a.tmp") <= 1
  })
}

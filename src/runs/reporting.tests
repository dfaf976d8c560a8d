// The report names every file that's sacrificed, whatever goes wrong.
import unix { FileInfo }
import server/scenarios { CommandResult, read_file, run_command, start_command, write_file }
import ../machine { Drives, fill_disk }
import ../main { with_plant }
import ./commands { at_each_file_operation, during_first_move, was_killed }
import ./plant { exists, numbered_lines }

with scenarios

// What a report has to say of a file that the run has changed, even if a step failed halfway.
fn expect_named(result: CommandResult, step: Str, where_to: Str = "") {
  // After a failed write, the report goes on in standard error, and may end up in both.
  report = "{result.stdout}{result.stderr}"
  line = report.lines().first_where(each => each.starts_with("{step} ")) else ""
  expect not line.is_empty()
  if was_killed(result) { return }

  expect line.contains(where_to)
  if line.contains("FAILED") {
    expect line.contains(" may ") and report.contains("Not counted")
  }
}

test "a report that can't be printed goes to standard error, and the work goes on" {
  with_plant("delete *.tmp", [("a.tmp", 512)], () => {
    process = start_command("plant --need 1")
    process.close_output()
    expect process.wait_for_exit(1m) == 3
    expect process.stderr().contains("delete a.tmp (was 512 B): gained 512 B")
      and not exists("a.tmp")
  })
}

test "whatever fails, each file that's sacrificed is named and counted" {
  rungs = "delete *.tmp\nmove *.pdf\nshorten 5000 *.log"
  with_plant(rungs, [("a.tmp", 512), ("b.pdf", 512)], Drives { spare_size: 12_000 }, () => {
    write_file("plant/c.log", numbered_lines(0, 2000))
    fill_disk()
    result = simulate(() => run_command("plant --need 16kB --spare usb --anyway"))

    is_shortened = read_file("plant/c.log") != numbered_lines(0, 2000)
    if not exists("a.tmp") { expect_named(result, "delete a.tmp") }
    if not exists("b.pdf") {
      expect_named(result, "move b.pdf", where_to: "usb/moved/b.pdf")
    }

    if is_shortened { expect_named(result, "shorten c.log") }

    if result.stdout.contains("Files sacrificed") and not result.stdout.contains("Not counted") {
      [deleted, moved, shortened] = [not exists("a.tmp"), not exists("b.pdf"), is_shortened].map(
        is_so => if is_so { 1 } else { 0 }
      ) else panic("there are three")
      expect result.stdout.contains("{deleted} deleted, {moved} moved, {shortened} shortened")
    }
  })
}

test "a file is counted, and its copy named, even if the disk can't be measured afterward" {
  with_plant("move *.pdf", [("a.pdf", 512)], Drives { spare_size: 12_000 }, () => {
    result = during_first_move("plant --need 1 --spare usb", () => {
      FileInfo.disk_space.answer_next(:failed(:denied))
    })

    expect result.exit_code == 1 and not exists("a.pdf")
    expect result.stdout.contains("move a.pdf (was 512 B): verified at usb/moved/a.pdf")
    expect result.stdout.contains("0 deleted, 1 moved, 0 shortened.\nSTOPPED: can't measure")
  })
}

test "a run that's killed has named its file on standard error, if its output was closed" {
  with_plant("delete *.tmp", [("a.tmp", 512), ("b.tmp", 512)], () => {
    process = start_command("plant --need 1kB")
    process.close_output()
    _ = at_each_file_operation(150, () => process.wait_for_exit(2m), () => process.signal(:kill))
    for name in ["a.tmp", "b.tmp"] {
      expect exists(name) or process.stderr().contains("delete {name} (was 512 B)")
    }
  })
}

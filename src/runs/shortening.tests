// Shortening logs, with holes and zeros too.
import file_details
import io
import system
import server/scenarios {
  main_host, power_loss, read_file, read_file_bytes, run_command, write_file,
}
import ../machine { Drives, add_holed_file, fill_disk, on_machine }
import ../main { with_plant }
import ./commands { at_each_file_operation, during_first_move, gains_in }
import ./plant { exists, logger_opens, numbered_lines, zeros }

with scenarios

// With these, the zeros often begin within a line or two of a cut.
type Cut = Int where 0 <= it <= 3
type Nudge = Int where -25 <= it <= 5

test "a log is shortened before it's deleted, and only if that isn't enough" {
  with_plant("shorten 1005 *.log\ndelete *.log", [], Drives { has_one_pool: true }, () => {
    write_file("plant/a.log", numbered_lines(0, 2000))
    expect run_command("plant --need 10kB").stdout
      .contains("shorten a.log to 1.0 kB (was 20.0 kB): gained 19.0 kB")
    expect read_file("plant/a.log") == numbered_lines(1900, 2000)

    expect run_command("plant --need 20kB").exit_code == 0
    expect not exists("a.log")
  })
}

test "whatever fails, a shortened log keeps its newest lines" {
  with_plant("shorten 5000 *.log", [], Drives { has_one_pool: true }, () => {
    write_file("plant/a.log", numbered_lines(0, 2000))
    simulate(() => _ = run_command("plant --need 10kB"))
    power_loss()  // This undoes a cut whose sync failed, so that the next run has it to do again.
    newest = numbered_lines(1500, 2000)
    expect read_file_bytes("plant/a.log") is some(log) and log.ends_with(newest)

    main_host().edit_disk(machine => machine.free_bytes = 0)
    _ = run_command("plant --need 10kB")
    expect read_file("plant/a.log") == newest
  })
}

test "a log that's rotated at any moment doesn't have its successor cut" {
  with_plant("shorten 5000 *.log", [], Drives { has_one_pool: true }, () => {
    write_file("plant/a.log", numbered_lines(0, 2000))
    write_file("plant/next", "a new log\n")
    (_, was_rotated) = at_each_file_operation(
      150,
      () => run_command("plant --need 10kB"),
      () => on_machine(() => io.rename("plant/next", "plant/a.log")),
    )

    if was_rotated { expect read_file("plant/a.log") == "a new log\n" }
  })
}

test "a log that begins with a hole is shortened with no free space, as was forecast" {
  with_plant("shorten 5000 *.log\ndelete *.log", [], () => {
    add_holed_file("a.log", 40_960, numbered_lines(0, 2048))
    fill_disk()
    expect run_command("plant --need 12kB --dry-run").stdout.contains("would gain 12.3 kB")
    expect run_command("plant --need 12kB").stdout.contains(
      "shorten a.log to 5.0 kB (was 61.4 kB): kept after a hole, at 41.0 kB, gained 15.5 kB"
    )
    expect read_file("plant/a.log") == "\0".repeat(40_960) + numbered_lines(1548, 2048)
  })
}

test "a log that's nearly all hole is named, and left alone" {
  with_plant("shorten 5000 *.log", [], () => {
    add_holed_file("a.log", 40_960, numbered_lines(0, 1000))
    fill_disk()
    expect run_command("plant --need 1 --anyway").stdout
      .contains("leave a.log, 10.2 kB: its holes leave no room to shorten it")
    expect read_file("plant/a.log") == "\0".repeat(40_960) + numbered_lines(0, 1000)
  })
}

test "whatever fails, a log with a hole keeps its newest lines" {
  with_plant("shorten 5000 *.log", [], () => {
    add_holed_file("a.log", 8192, numbered_lines(0, 2048))
    fill_disk()
    simulate(() => _ = run_command("plant --need 10kB"))
    power_loss()
    newest = numbered_lines(1548, 2048)
    expect read_file_bytes("plant/a.log") is some(log) and log.ends_with(newest)

    fill_disk()
    _ = run_command("plant --need 10kB")
    expect read_file("plant/a.log") == "\0".repeat(8192) + newest
  })
}

test "a log that an earlier run shortened is still the oldest" {
  with_plant("shorten 5000 *.log\ndelete *.log", [("new.log", 5000), ("old.log", 20_000)], () => {
    for (name, day) in [("old.log", 1), ("new.log", 2)] {
      modified = system.FileTime.from_seconds(day * 86_400)
      on_machine(
        () => file_details.set_metadata(io.open_to_write("plant/{name}"), modified: modified)
      )
    }

    expect run_command("plant --need 15kB").exit_code == 0
    expect run_command("plant --need 20kB").exit_code == 0
    expect exists("new.log") and not exists("old.log")
  })
}

test "a log that ends in zeros is named, and keeps its lines" {
  with_plant("shorten 8192 *.log", [], () => {
    lines = List.filled_by(2560, at => "{at.zero_pad(15)}\n").join("")
    write_file("plant/a.log", lines + zeros(8192))
    write_file("plant/b.log", lines + zeros(4096))
    result = run_command("plant --need 4096")
    expect read_file("plant/a.log")?.size == 49_152
    expect result.exit_code == 0
      and result.stdout.contains("leave a.log, 49.2 kB: it ends in zeros")
    expect read_file("plant/a.log") == lines + zeros(8192)
    expect read_file("plant/b.log") == lines.last_bytes(4096) + zeros(4096)
  })
}

test "a log that ends in zeros counts for nothing, and a later line may still take it" {
  with_plant("shorten 100kB *.log", [], () => {
    write_file("plant/a.log", numbered_lines(0, 9999).repeat(10) + zeros(1_000_000))
    result = run_command("plant --need 1")
    expect result.exit_code == 1 and result.stdout.contains("it ends in zeros\nNOTHING WAS CHANGED")

    write_file(
      "plant/relief.plan",
      "logger oxylog\nshorten 100kB *.log\n{each("delete", "shorten 0")} *.log",
    )
    expect run_command("plant --need 1").exit_code == 0
    expect (read_file("plant/a.log") else "").is_empty()
  })
}

test "wherever a log's zeros begin, no shortening keeps only those, and the forecast knows" (
  cut: Cut,
  nudge: Nudge,
) {
  with_plant("shorten 20000 *.log\nshorten 8000 *.log\nshorten 1000 *.log", [], () => {
    tail = zeros(max([0, 1000, 8000, 20_000][cut] + nudge, 0))
    log = numbered_lines(0, 5000) + tail
    write_file("plant/a.log", log)
    forecast = run_command("plant --need 1GB --anyway --dry-run")
    result = run_command("plant --need 1GB --anyway")

    kept = read_file("plant/a.log") else panic("it's never deleted")
    expect log.ends_with(kept) and kept.size > tail.size

    // A cut is made if it leaves a whole line, which has 10 bytes.
    cuts = [20_000, 8000, 1000].count(keep => tail.size + 10 <= keep)
    for (report, verb) in [(forecast, "would gain"), (result, "gained")] {
      expect gains_in(report, verb).size == cuts
      expect report.stdout.count("it ends in zeros") == Int(cuts < 3)
    }
  })
}

test "a log that was in use is named again if it turns out to end in zeros" {
  rungs = "shorten 5000 *.log\nmove *.pdf\ndelete *.tmp"
  with_plant(rungs, [("b.pdf", 512), ("c.tmp", 512)], Drives { spare_size: 12_000 }, () => {
    write_file("plant/a.log", numbered_lines(0, 2000) + zeros(5000))
    fill_disk()
    logger_opens("a.log")
    result = during_first_move("plant --need 1kB --spare usb", () => {
      on_machine(() => io.remove("/proc/7/fd/3"))
    })

    expect result.exit_code == 0
    expect result.stdout.lines().filter(line => line.starts_with("leave")) == [
      "leave a.log, 25.1 kB: the logger holds it open",
      "leave a.log, 25.1 kB: it ends in zeros",
    ]
  })
}

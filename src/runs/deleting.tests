// Deleting up to the target, and the files that the logger or a link keeps.
import exec { Exec }
import file_details
import io
import server/scenarios {
  CommandResult, check_concurrent, main_host, read_file, run_command, write_file,
}
import ../machine { Drives, fill_disk, on_machine }
import ../main { with_plant }
import ./commands { during_first_move, move_all }
import ./plant { exists, give_room, logger_opens, numbered_lines }

with scenarios

test "it deletes the mildest files, stops at the target, and a second run does nothing" {
  files = [("a.old", 2048), ("b.old", 2048), ("c.tmp", 1024)]
  with_plant("delete *.tmp\ndelete *.old", files, Drives { has_one_pool: true }, () => {
    expect run_command("plant --need 3kB") == CommandResult {
      stdout: """
        The disk has 0 B, and needs 3.0 kB.
        delete c.tmp (was 1.0 kB): gained 1.0 kB, now 1.0 kB
        delete a.old (was 2.0 kB): gained 2.0 kB, now 3.1 kB
        Files sacrificed: 2 deleted, 0 moved, 0 shortened.
        There is enough space: 3.1 kB.

        """,
    }

    expect run_command("plant --need 3kB").exit_code == 0
    expect exists("b.old") and not exists("a.old") and not exists("c.tmp")
  })
}

test "linked and held files are left alone, even when the plan runs out" {
  with_plant("delete *", [("held", 2048), ("linked", 2048), ("plain", 1024)], () => {
    logger_opens("held")
    on_machine(() => file_details.make_hard_link("plant/linked", "elsewhere"))
    expect run_command("plant --need 3kB --anyway") == CommandResult {
      exit_code: 1,
      stdout: """
        The disk has 0 B, and needs 3.0 kB.
        leave held, 2.0 kB: the logger holds it open
        leave linked, 2.0 kB: it has other hard links
        delete plain (was 1.0 kB): gained 1.0 kB, now 1.0 kB
        Files sacrificed: 1 deleted, 0 moved, 0 shortened.
        NOT ENOUGH SPACE: 1.0 kB, which is 2.0 kB short. The plan allows nothing more.

        """,
    }

    expect exists("held") and exists("linked") and exists("relief.plan")
  })
}

test "two runs at once sacrifice no more than one" {
  with_plant("delete *.tmp", [("a.tmp", 512), ("b.tmp", 512)], () => {
    check_concurrent("plant --need 512", "plant --need 512", busy: ["already at work"])
  })
}

test "a logger that isn't running is noted" {
  with_plant("logger backup\ndelete *.tmp", [("a.tmp", 512)], () => {
    result = run_command("plant --need 1")
    expect result.stdout.lines().filter(line => line.starts_with("Note"))
      == ["Note: the logger backup isn't running."]
  })
}

test "a target that's out of reach costs nothing, and the obstacles are named" {
  with_plant("delete *.tmp", [("a.tmp", 1024), ("b.tmp", 2048)], () => {
    logger_opens("b.tmp")
    expect run_command("plant --need 3kB") == CommandResult {
      exit_code: 1,
      stdout: """
        The disk has 0 B, and needs 3.0 kB.
        leave b.tmp, 2.0 kB: the logger holds it open
        NOTHING WAS CHANGED, since there would only be 1.0 kB, which is 2.0 kB short. The plan allows nothing more.
        Ask for less, or add --anyway to free what it can.

        """,
    }

    expect exists("a.tmp")
  })
}

test "a dry run changes nothing, and counts no file's space twice" {
  rungs = "shorten 4096 *.log\nmove *.pdf\ndelete *"
  files = [("a.log", 20_480), ("b.pdf", 1024), ("c.pdf", 1024)]
  with_plant(rungs, files, Drives { spare_size: 2000 }, () => {
    give_room(2000)
    changes = main_host().edit_disk(machine => machine.changes_tried)
    expect run_command("plant --need 24kB --spare usb --dry-run") == CommandResult {
      stdout: """
        Dry run: this is a forecast, and nothing is changed.
        The disk has 2.0 kB, and needs 24.0 kB.
        shorten a.log to 4.1 kB (was 20.5 kB): would gain 16.4 kB, now 18.4 kB
        move b.pdf (was 1.0 kB): would gain 1.0 kB, now 19.4 kB
        move c.pdf (was 1.0 kB): left alone: the spare drive has no room for it
        delete a.log (was 4.1 kB): would gain 4.1 kB, now 23.5 kB
        delete c.pdf (was 1.0 kB): would gain 1.0 kB, now 24.5 kB
        Files to sacrifice: 2 deleted, 1 moved, 1 shortened.
        There would be enough space: 24.5 kB.

        """,
    }

    expect main_host().edit_disk(machine => machine.changes_tried) == changes
    expect Exec.calls.is_empty()
  })
}

test "a file that the logger opens during the run is left alone" {
  files = [("a.pdf", 512), ("b.log", 512)]
  with_plant("move *.pdf\ndelete *.log", files, Drives { spare_size: 100_000 }, () => {
    opened = each("a.pdf", "b.log")
    result = during_first_move(move_all, () => logger_opens(opened))

    expect result.exit_code == 1
    expect ["a.pdf", "b.log"].filter(name => exists(name)) == [opened]
  })
}

test "a file that stays open is named once, however many lines come after its own" {
  files = [("a.log", 512), ("b.tmp", 512)]
  with_plant("delete *.log\ndelete *.tmp\ndelete *", files, () => {
    logger_opens("a.log")
    expect run_command("plant --need 1kB").stdout.count("a.log") == 1
    expect run_command("plant --need 1kB --anyway").stdout.count("a.log") == 1
  })
}

test "a log that the logger closes during the run is shortened, and not deleted" {
  rungs = "shorten 5000 *.log\nmove *.pdf\ndelete *.log"
  with_plant(rungs, [("b.pdf", 512)], Drives { spare_size: 12_000 }, () => {
    write_file("plant/a.log", numbered_lines(0, 2000))
    fill_disk()
    logger_opens("a.log")
    result = during_first_move("plant --need 10kB --spare usb --anyway", () => {
      on_machine(() => io.remove("/proc/7/fd/3"))
    })

    expect result.exit_code == 0
    expect read_file("plant/a.log") == numbered_lines(1500, 2000)
  })
}

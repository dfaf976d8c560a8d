// Archiving old readings, and what `archive` has to leave.
import exec { Exec }
import file_details
import io
import server/scenarios { CommandResult, power_loss, read_file, run_command, write_file }
import ../machine { Drives, fill_disk, on_machine }
import ../main { with_plant }
import ./commands { during_first_move, gains_in, lines_that_begin }
import ./plant { add_aged_file, block_of, exists, link, listed, listed_copy, logger_opens, set_age }

with scenarios

// The newest reading is 100 days old, so a and b are old enough to archive, and c just isn't.
pub fn with_old_readings(scene: fn()) {
  rungs = "delete *.tmp\narchive 30d readings/**\nshorten 0 *.log"
  with_plant(rungs, [("a.tmp", 4096), ("b.log", 40_960)], Drives { spare_size: 100_000 }, () => {
    set_age("readings/today.tmp", 100)
    for (name, days) in [("a", 200), ("b", 131), ("c", 130), ("d", 100)] {
      add_aged_file("readings/{name}.csv", days)
    }

    scene()
  })
}

fn readings_left() -> List<Str> {
  ["a", "b", "c", "d"].filter(name => exists("readings/{name}.csv"))
}

// Two old alarms in `folder`, and a new file that sets the starting point.
fn with_old_alarms(rule: Str, folder: Str, scene: fn()) {
  with_plant("protect {rule}\narchive 1d *.csv", [], Drives { spare_size: 100_000 }, () => {
    for (name, days) in [("1.csv", 400), ("2.csv", 300)] { add_aged_file("{folder}/{name}", days) }
    add_aged_file("new.csv", 0)
    scene()
  })
}

test "the oldest reading is archived, and counted as moved" {
  with_old_readings(() => {
    expect run_command("plant --need 8192 --spare usb") == CommandResult {
      stdout: """
        The disk has 0 B, and needs 8.2 kB.
        delete a.tmp (was 4.1 kB): gained 4.1 kB, now 4.1 kB
        archive readings/a.csv (was 4.1 kB): verified at usb/moved/readings/a.csv, gained 4.1 kB, now 8.2 kB
        Files sacrificed: 1 deleted, 1 moved, 0 shortened.
        There is enough space: 8.2 kB.

        """,
    }

    expect readings_left() == ["b", "c", "d"] and listed().size == 1
    expect listed_copy("readings/a.csv") == block_of("readings/a.csv")
  })
}

test "young readings are passed over in silence, and the climb goes on" {
  with_old_readings(() => {
    result = run_command("plant --need 16384 --spare usb")
    expect result.exit_code == 0
      and readings_left() == ["c", "d"]
      and read_file("plant/b.log") == ""
    expect not result.stdout.contains("c.csv") and not result.stdout.contains("d.csv")
  })
}

test "with no spare drive, nothing is archived or given up in its place" {
  with_old_readings(() => {
    expect run_command("plant --need 8192").exit_code == 1 and Exec.calls.is_empty()
    expect readings_left().size == 4
      and exists("a.tmp")
      and read_file("plant/b.log")?.size == 40_960
  })
}

test "a reading that's written to during the run is too young" {
  with_old_readings(() => {
    result = during_first_move("plant --need 16384 --spare usb", () => {
      write_file("plant/readings/b.csv", block_of("corrected"))
    })

    expect result.exit_code == 0 and readings_left() == ["b", "c", "d"]
    expect not result.stdout.contains("b.csv")
  })
}

test "whatever fails, an archived reading has its copy and its line" {
  with_old_readings(() => {
    simulate(() => _ = run_command("plant --need 12288 --spare usb"))
    if each(false, true) {
      expect run_command("plant --need 12288 --spare usb").exit_code == 0
    }

    power_loss()
    for path in ["readings/a.csv", "readings/b.csv"] {
      expect (read_file("plant/{path}") else listed_copy(path)) == block_of(path)
    }

    expect readings_left().ends_with(["c", "d"])
  })
}

test "archive leaves what a link or a protect line needs, and another plan's files" {
  with_plant("protect alarms/*.csv\narchive 1d *.csv", [], Drives { spare_size: 100_000 }, () => {
    write_file("plant/tank/relief.plan", "logger oxylog\ndelete *.tmp\n")
    oldest = ["alarms/1.csv", "readings/a.csv", "readings/b.csv", "readings/c.csv", "tank/x.csv"]
    for name in oldest { add_aged_file(name, 400) }
    add_aged_file("alarms/2.csv", 300)
    add_aged_file("readings/new.csv", 0)
    link("readings/first", to: "b.csv")
    on_machine(() => file_details.make_hard_link("plant/readings/c.csv", "elsewhere"))

    command = "plant --need 1GB --anyway --spare usb"
    for (option, archived) in [(" --dry-run", 2), ("", 2), ("", 0)] {
      result = run_command("{command}{option}")
      expect result.exit_code == 1 and lines_that_begin(result, "archive").size == archived
      expect lines_that_begin(result, "leave") == [
        "readings/b.csv, 4.1 kB: a protected link leads to it",
        "readings/c.csv, 4.1 kB: it has other hard links",
        "alarms/2.csv, 4.1 kB: it's the last match for a protect line",
      ]
    }

    expect listed().map(line => line.path) == ["alarms/1.csv", "readings/a.csv"]
    expect not exists("alarms/1.csv") and not exists("readings/a.csv")
    expect ["readings/b.csv", "tank/x.csv", "alarms/2.csv"].all(name => exists(name))
  })
}

test "a last match is kept for each alternative, even beyond a link, and the forecast knows" {
  (rule, folder) =
    each(("alarms/*.csv", "alarms"), (`{readings,[12].CSV}`, "alarms"), ("alarms/*.csv", "store"))

  with_old_alarms(rule, folder, () => {
    if folder == "store" { link("alarms", to: "store") }
    expect run_command("plant --need 8192 --spare usb").stdout.contains("NOTHING WAS CHANGED")
    for _ in 0..2 {
      expect run_command("plant --need 8192 --spare usb --anyway").exit_code == 1
    }

    expect listed().map(line => line.path) == ["{folder}/1.csv"] and exists("{folder}/2.csv")
  })
}

test "the newest match is archived if another stays" {
  with_old_alarms("alarms/*.csv", "alarms", () => {
    match each("held", "too large", "young", "a folder") {
      "held" => logger_opens("alarms/1.csv")
      "too large" => {
        write_file("plant/alarms/1.csv", "x".repeat(200_000))
        set_age("alarms/1.csv", 400)
      }
      "young" => set_age("alarms/1.csv", 0)
      else => on_machine(() => io.make_folders("plant/alarms/3.csv"))
    }

    fill_disk()
    command = "plant --need 1GB --spare usb --anyway"
    forecast = gains_in(run_command("{command} --dry-run"), "would gain")
    expect gains_in(run_command(command), "gained") == forecast and not exists("alarms/2.csv")
    expect run_command(command).exit_code == 1
  })
}

test "a match is the last one if the others are removed during the run" {
  with_old_alarms("alarms/*.csv", "alarms", () => {
    add_aged_file("readings/a.csv", 500)
    result = during_first_move("plant --need 1GB --spare usb --anyway", () => {
      on_machine(() => io.remove("plant/alarms/2.csv"))
    })

    expect result.exit_code == 1 and exists("alarms/1.csv")
  })
}

test "archive takes what a reading's link leads into, but not what another plan's does" {
  with_plant("delete *.csv\narchive 30d *.csv", [], Drives { spare_size: 100_000 }, () => {
    for name in ["loose.csv", "shelf/a.csv", "store/b.csv"] { add_aged_file(name, 400) }
    add_aged_file("readings/now.csv", 0)
    write_file("plant/tank/relief.plan", "logger oxylog\ndelete *.tmp\n")
    link("readings/old", to: "../shelf")
    link("tank/old", to: "../store")

    for (option, verb) in [(" --dry-run", "would gain"), ("", "gained")] {
      result = run_command("plant --need 1GB --spare usb --anyway{option}")
      expect result.exit_code == 1 and not result.stdout.contains("b.csv")
      expect gains_in(result, verb).map(((step, _)) => step)
        == ["delete loose.csv", "archive shelf/a.csv"]
    }

    expect not exists("loose.csv") and not exists("shelf/a.csv") and exists("store/b.csv")
    expect listed_copy("shelf/a.csv") == block_of("shelf/a.csv")
  })
}

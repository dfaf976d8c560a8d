// Bringing files back with --restore.
import file_details
import io
import unix { FileControl, FileInfo }
import server/scenarios {
  CommandResult, check_concurrent, main_host, power_loss, read_file, run_command, start_command,
  write_file,
}
import ../destination { partial_file }
import ../machine { Drives, on_machine }
import ../main { with_plant }
import ./archiving { with_old_readings }
import ./commands {
  at_each_file_operation, during_first_move, last_line, move_all, refusal, restore_all, run_restore,
}
import ./plant { add_aged_file, block_of, edit_list, exists, give_room, link, set_owner, state_of }

with scenarios

pub fn with_reports(scene: fn()) {
  with_plant("move reports/**", [], Drives { spare_size: 100_000 }, scene)
}

// Makes the reports, of which the first is the oldest, and moves them. The disk then has 1 GB.
pub fn move_reports(names: [Str]) {
  for at, name in names { add_aged_file("reports/{name}", 100 - at) }
  expect run_command("plant --need {names.size * 4096} --spare usb").exit_code == 0
  give_room(1_000_000_000)
}

table Mishap      | line: Str {
  missing_copy    | "FAILED reports/old/a.pdf: usb/moved/reports/old/a.pdf: no such file or folder"
  short_copy      | "FAILED reports/old/a.pdf: its copy is damaged"
  full_path       | "FAILED /here/a.pdf: its path leads out of the folder"
  linked_folder   | "FAILED reports/old/a.pdf: plant/reports/old: "
  file_for_folder | "FAILED reports/old/a.pdf: plant/reports/old: "
  own_plan        | "FAILED reports/old/a.pdf: it's in a folder that has its own plan"
  other_disk      | "FAILED reports/old/a.pdf: its folder is on another disk"
  link_for_file   | "leave reports/old/a.pdf, 4.1 kB: something else has its name"
}

fn bring_about(mishap: Mishap) {
  if mishap is :linked_folder | :file_for_folder {
    on_machine(() => io.remove("plant/reports/old"))
  }

  match mishap {
    :missing_copy => on_machine(() => io.remove("usb/moved/reports/old/a.pdf"))
    :short_copy => write_file("usb/moved/reports/old/a.pdf", "")
    :full_path => edit_list("\treports/old/a.pdf", "\t/here/a.pdf")
    :linked_folder => link("reports/old", to: "../readings")
    :file_for_folder => write_file("plant/reports/old", "")
    :own_plan => write_file("plant/reports/old/relief.plan", "")
    :other_disk => main_host().edit_disk(machine => machine.mount("plant/reports/old"))
    :link_for_file => link("reports/old/a.pdf", to: "nowhere")
  }
}

test "the newest file comes back first, as it was, and only as far as --need allows" {
  with_old_readings(() => {
    set_owner("readings/a.csv", user: 1000, mode: 0o640)
    set_owner("readings/b.csv", user: 1001, mode: 0o4750)
    readings = state_of("plant/readings")
    for _ in 0..2 {
      FileControl.chown_in.answer_next(:failed(:unsupported))
      FileControl.chmod_in.answer_next(:failed(:unsupported))
    }

    expect run_command("plant --need 16384 --spare usb").exit_code == 0
    drive = state_of("usb")
    give_room(12_288)
    expect run_restore("8192") == CommandResult {
      exit_code: 1,
      stdout: """
        The disk has 12.3 kB, and needs 8.2 kB.
        restore readings/b.csv (4.1 kB): now 8.2 kB
        leave readings/a.csv, 4.1 kB: it would leave the disk less than --need
        Listed files: 1 restored, 1 still away.

        """,
    }

    expect run_restore("4096") == CommandResult {
      stdout: """
        The disk has 8.2 kB, and needs 4.1 kB.
        restore readings/a.csv (4.1 kB): now 4.1 kB
        Listed files: 1 restored, 0 still away.

        """,
    }

    power_loss()
    expect state_of("plant/readings") == readings and state_of("usb") == drive
  })
}

test "a damaged copy, a taken name and a path that leads out stop no other file" {
  with_reports(() => {
    move_reports(["old/d.pdf", "c.pdf", "b.pdf", "a.pdf"])
    write_file("usb/moved/reports/a.pdf", block_of("reports/A.pdf"))
    write_file("plant/reports/b.pdf", block_of("a new one"))
    edit_list("\treports/c.pdf", "\t../c.pdf")
    on_machine(() => io.remove("plant/reports/old"))

    result = run_restore("1MB")
    expect result.exit_code == 1
      and result.stdout.lines()[1..] == [
        "FAILED reports/a.pdf: its copy is damaged",
        "leave reports/b.pdf, 4.1 kB: something else has its name",
        "FAILED ../c.pdf: its path leads out of the folder",
        "restore reports/old/d.pdf (4.1 kB): now 1.0 GB",
        "Listed files: 1 restored, 3 still away.",
      ]

    expect read_file("plant/reports/old/d.pdf") == block_of("reports/old/d.pdf")
    expect read_file("plant/reports/b.pdf") == block_of("a new one")
    expect not ["reports/a.pdf", "reports/c.pdf", partial_file].any(name => exists(name))
    expect read_file("c.pdf") is none
  })
}

test "a forecast knows when one listed file is in the way of another" {
  with_reports(() => {
    move_reports(["a", "b"])
    (edited, under) = each(("a", "b"), ("b", "a"))
    edit_list("\treports/{edited}\t", "\treports/{under}/{edited}\t")
    expect last_line(run_restore("1MB")) == "Listed files: 1 restored, 1 still away."
  })
}

test "what an interrupted restore left is removed, and its space counts" {
  with_reports(() => {
    move_reports(["a.pdf"])
    write_file("plant/{partial_file}", block_of("half"))
    give_room(1000)
    expect run_restore("1000").exit_code == 0 and not exists(partial_file)
  })
}

test "a file that can't come back is named, nothing is made for it, and the run goes on" {
  with_reports(() => {
    move_reports(["b.pdf", "old/a.pdf"])
    mishap = each(Mishap.all)
    bring_about(mishap)
    before = state_of("plant")

    result = run_restore(each("1MB", "1MB --anyway"))
    expect result.exit_code == 1 and result.stdout.lines()[1].starts_with(mishap.line)
    expect last_line(result) == "Listed files: 1 restored, 1 still away."
    expect state_of("plant").filter(file => not file.starts_with("reports/b.pdf ")) == before
  })
}

test "a restore is refused without a spare drive, a line for its folder or a sound plan" {
  with_reports(() => {
    move_reports(["a.pdf"])
    expect run_command("plant --restore --need 1MB")
      == refusal("--restore needs the drive, as --spare FOLDER")
    expect run_command("plant --restore --need 1MB --spare plant").stderr
      .contains("isn't a spare drive")

    edit_list("/here/plant", "/here/other")
    expect run_restore("1MB") == refusal("usb/relief.list has no line for /here/plant")
    on_machine(() => io.remove("usb/relief.list"))
    expect run_restore("1MB") == refusal("usb/relief.list: no such file or folder")
    write_file("plant/relief.plan", "logger oxylog\nprotect raedings\ndelete *.tmp")
    expect run_restore("1MB")
      == refusal("relief.plan: nothing matches raedings in the line: protect raedings")
    expect not exists("reports/a.pdf")
  })
}

test "a restore is refused while a run on another folder has the spare drive" {
  with_reports(() => {
    move_reports(["a.pdf"])
    write_file("other/relief.plan", "logger oxylog\nmove *.pdf")
    write_file("other/b.pdf", "a report")
    result = during_first_move("other --need 2GB --spare usb --anyway", () => {
      expect run_command(restore_all) == refusal("another run is already at work on usb")
    })

    expect result.exit_code == 1
  })
}

test "a restore's report that can't be printed goes to standard error" {
  with_reports(() => {
    move_reports(["a.pdf"])
    process = start_command(restore_all)
    process.close_output()
    expect process.wait_for_exit(1m) == 3 and exists("reports/a.pdf")
    expect process.stderr().contains("restore reports/a.pdf")
  })
}

test "a restore leaves a file if the disk has no free inode" {
  with_plant("move reports/**", [], Drives { spare_size: 100_000, inodes: 3 }, () => {
    move_reports(["a.pdf"])
    write_file("plant/new", "")
    expect run_restore("1MB").stdout.contains("4.1 kB: the disk can make no more files")
  })
}

test "a restored file that can't have its owner doesn't get its set-user-ID bit" {
  with_reports(() => {
    move_reports(["a.pdf"])
    edit_list("\t0:0\t0644", "\t1000:0\t6755")
    for _ in 0..2 { FileControl.chown_in.answer_next(:failed(:denied)) }
    expect run_restore("1MB").exit_code == 0
    on_machine(() => expect file_details.metadata("plant/reports/a.pdf", false)?.mode == 0o755)
  })
}

test "a partial file that a move took isn't brought back" {
  files = [(partial_file, 4096), ("a.pdf", 4096)]
  with_plant("move *", files, Drives { spare_size: 9000 }, () => {
    expect run_command("plant --need 8192 --spare usb").exit_code == 0
    give_room(1_000_000)
    expect run_restore("0").exit_code == 0 and exists("a.pdf") and not exists(partial_file)
  })
}

test "whatever fails, a restore leaves no partial file under a listed name, and a second one ends it" {
  with_reports(() => {
    add_aged_file("reports/old/b.pdf", 200)
    add_aged_file("reports/a.pdf", 100)
    whole = state_of("plant/reports")
    expect run_command("plant --need 8192 --spare usb").exit_code == 0
    on_machine(() => io.remove("plant/reports/old"))
    give_room(2_000_000)
    drive = state_of("usb")

    simulate(() => _ = run_command(restore_all))
    if each(false, true) { power_loss() }
    expect state_of("plant/reports").all(file => whole.has(file))

    expect run_command(restore_all).exit_code == 0
    power_loss()
    expect state_of("plant/reports") == whole and state_of("usb") == drive
    on_machine(() => expect io.list_names("plant") == ["readings", "relief.plan", "reports"])
  })
}

test "a file that takes the name at any moment of a restore isn't replaced" {
  with_reports(() => {
    move_reports(["a.pdf"])
    (_, was_written) = at_each_file_operation(
      200,
      () => run_command(restore_all),
      () => { write_file("plant/reports/a.pdf", "newer") },
    )

    if was_written { expect read_file("plant/reports/a.pdf") == "newer" }
    expect not exists(partial_file)
  })
}

test "a file that takes more than was reckoned is taken away again, with its folder" {
  drives = Drives { spare_size: 100_000, has_one_pool: true }
  with_plant("move reports/**", [("reports/old/a.pdf", 512)], drives, () => {
    _ = run_command(move_all)
    on_machine(() => io.remove("plant/reports/old"))
    before = state_of("plant")

    // The disk is measured for the first line, before the copy, and on each side of the rename.
    ample = unix.DiskSpace {
      total: 1 << 30,
      free: 1 << 29,
      available: 1 << 29,
      files: 0,
      files_free: 0,
    }

    for _ in 0..each(2, 3) { FileInfo.disk_space.answer_next(:ok(ample)) }
    FileInfo.disk_space.answer_next(:ok(unix.DiskSpace { ..ample, available: 999_999 }))
    result = run_command(restore_all)
    expect result.exit_code == 1 and result.stdout.contains("would leave the disk less than --need")
    expect state_of("plant") == before
  })
}

test "a copy that's damaged at any moment of a restore doesn't come back wrong" {
  with_reports(() => {
    move_reports(["a.pdf"])
    (result, _) = at_each_file_operation(
      200,
      () => run_command(restore_all),
      () => { write_file("usb/moved/reports/a.pdf", block_of("damaged")) },
    )

    expect read_file("plant/reports/a.pdf")
      == if result.exit_code == 0 { block_of("reports/a.pdf") } else { none }
  })
}

test "a restore and another run don't work at the same time" {
  with_reports(() => {
    move_reports(["a.pdf"])
    write_file("other/relief.plan", "logger oxylog\nmove *.pdf")
    second = each(restore_all, "plant --need 1", "other --need 1 --spare usb")
    check_concurrent(restore_all, second, busy: ["already at work", "busy"])
  })
}

test "a missing folder counts for a block" {
  with_reports(() => {
    move_reports(["old/a.pdf"])
    on_machine(() => io.remove("plant/reports/old"))
    give_room(8192)
    expect run_restore("1").exit_code == 1
    expect run_command("plant --restore --need 0 --spare usb").exit_code == 0
  })
}

test "a line that has lost its end gets a note, and isn't still away" {
  with_reports(() => {
    move_reports(["a.pdf", "b.pdf"])
    list = read_file("usb/relief.list") else ""
    write_file("usb/relief.list", list[..list.size - 3])
    expect run_restore("1MB") == CommandResult {
      stdout: """
        Note: line 2 of usb/relief.list can't be read.
        The disk has 1.0 GB, and needs 1.0 MB.
        restore reports/a.pdf (4.1 kB): now 1.0 GB
        Listed files: 1 restored, 0 still away.

        """,
    }

    expect exists("reports/a.pdf") and not exists("reports/b.pdf")
  })
}

test "a file that can't be compared with its line is FAILED, and not passed over" {
  with_reports(() => {
    move_reports(["a.pdf"])
    write_file("plant/reports/a.pdf", block_of("reports/a.pdf"))
    on_machine(() => file_details.chmod("plant/reports/a.pdf", 0))
    expect run_restore("1MB").stdout.lines()[1..] == [
      "FAILED reports/a.pdf: plant/reports/a.pdf: access is denied",
      "Listed files: 0 restored, 1 still away.",
    ]
  })
}

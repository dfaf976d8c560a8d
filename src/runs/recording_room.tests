// The room that an entry in relief.log takes, in a relief and in a restore.
import file_details
import sha256
import unix { FileControl, FileInfo }
import server/scenarios { read_file, run_command, write_file }
import ../destination { partial_file }
import ../listing { ListedFile }
import ../machine { Drives, on_machine, released }
import ../main { with_plant }
import ./commands {
  entry_of, last_line, lines_that_begin, move_all, restore_all, run_recorded, run_restore,
  unsaved_note,
}
import ./earlier_versions { with_archived_versions }
import ./plant { days_ago, exists, give_room, record, start_keeping_record, state_of }
import ./restoring { move_reports, with_reports }

with scenarios

// A list's line for a file that was last changed that many days ago.
fn line_for(path: Str, contents: Str, days: Int) -> Text {
  ListedFile {
    date: Clock.now(),
    folder: "/here/plant",
    path,
    copy_name: "moved/{path}",
    size: contents.size,
    checksum: sha256.sha256(contents),
    modified: days_ago(days),
    user: 0,
    group: 0,
    mode: 0o644,
  }.line()
}

test "a restore leaves room for its entry, however many files it goes on to name" {
  with_reports(() => {
    move_reports(List.filled_by(20, number => "{number}".pad_end(200, '-')).map(name => name[..]))
    start_keeping_record()

    // The entry takes two blocks, and is reckoned at three.
    blocks = each(3, 4, 6)
    give_room(blocks * 4096 + 1000)
    forecast = run_command("plant --restore --need 1000 --spare usb --dry-run")
    expect lines_that_begin(forecast, "restore").size == blocks - 3 and record() is none

    command = "plant --restore --need 1000 --spare usb"
    result = if blocks == 3 { run_command(command) } else { run_recorded(command) }
    expect result.exit_code == 1 and lines_that_begin(result, "restore").size == blocks - 3
    expect result.stdout.lines()[1].starts_with("restore reports/19-") == (blocks > 3)
    expect released() >= 1000 and exists("relief.log") == (blocks > 3)
  })
}

test "a restore leaves room in its entry for the earlier versions that it names" {
  with_archived_versions(List.filled_by(60, number => "version {number}"), () => {
    start_keeping_record()

    // The file takes one block, and the entry two.
    give_room(3 * 4096)
    expect last_line(run_restore("1")) == "Listed files: 0 restored, 60 still away."
    expect last_line(run_recorded("plant --restore --need 0 --spare usb"))
      == "Listed files: 1 restored, 59 still away."
  })
}

test "lines that a restore has nothing to say of make no difference to what comes back" {
  with_reports(() => {
    move_reports(["a.pdf", "b.pdf"])
    start_keeping_record()
    room = each(1..=4) * 4096
    give_room(room)
    alone = run_command("plant --restore --need 0 --spare usb --dry-run")

    // They may be older or newer than the reports, and may have had a version that's off the drive.
    days = each(1, 400)
    versions = each(["new"], ["old", "new"], ["new", "new"])
    var list = read_file("usb/relief.list") else ""
    for number in 0..20 {
      path = "readings/{"{number}".pad_end(200, '-')}"
      write_file("plant/{path}", "new")
      for contents in versions { list.add(line_for(path, contents, days)) }
    }

    write_file("usb/relief.list", list + line_for(partial_file, "half", days))
    give_room(room)
    expect run_command("plant --restore --need 0 --spare usb --dry-run") == alone
    expect lines_that_begin(run_restore("0"), "restore").size == min(room / 4096 - 1, 2)
  })
}

test "a restore gives up its entry if the logger has taken the room" {
  drives = Drives { spare_size: 100_000, has_one_pool: true }
  with_plant("move reports/**", [("reports/a.pdf", 512)], drives, () => {
    _ = run_command(move_all)
    start_keeping_record()

    // The disk is measured four times for a file, and then for the entry.
    ample = unix.DiskSpace {
      total: 1 << 30,
      free: 1 << 29,
      available: 1 << 29,
      files: 0,
      files_free: 0,
    }

    for _ in 0..4 { FileInfo.disk_space.answer_next(:ok(ample)) }
    FileInfo.disk_space.answer_next(:ok(unix.DiskSpace { ..ample, available: 1_004_095 }))
    result = run_command(restore_all)
    expect result.exit_code == 0 and exists("reports/a.pdf") and record() is none
    expect result.stderr == "{unsaved_note}it would leave the disk less than --need\n"
  })
}

test "a plan that can only just reach the target gives up its entry, and not that space" {
  (inodes, need, why) = each(
    (1000, 4097, "it would leave the disk less than --need"),
    (3, 4096, "it would take the disk's last inode"),
  )

  with_plant("keep-record\ndelete *.tmp", [("a.tmp", 8192)], Drives { inodes }, () => {
    result = run_command("plant --need {need}")
    expect result.exit_code == 0 and result.stderr == "{unsaved_note}{why}\n"
    expect released() == 8192 and record() is none
  })
}

test "the ladder frees the entry's room too, so a second run has nothing to do" {
  // With long names, the last lines fall on either side of a block's end.
  names = List.filled_by(40, number => "{number.zero_pad(2).pad_end(200, '-')}.tmp")
  with_plant("keep-record\ndelete *.tmp", names.map(name => (name[..], 4096)), () => {
    blocks = each(1..=32)
    command = "plant --need {blocks * 4096}"
    forecast = run_command("{command} --dry-run")
    result = run_recorded(command)

    // It hasn't waited for the room that the entry took.
    expect FileControl.sync_filesystem never called
    expect result.exit_code == 0 and released() >= blocks * 4096

    // At most one file goes for a block that the last lines then didn't need.
    deleted = names.count(name => not exists(name))
    expect released() <= (blocks + 1) * 4096
    expect result.stdout.count("gained 4.1 kB, now") == deleted
    expect deleted <= forecast.stdout.count("would gain 4.1 kB, now") <= deleted + 1

    before = state_of("plant")
    expect run_command(command).exit_code == 0 and state_of("plant") == before
  })
}

test "an entry that doesn't fit at first is saved once there's room" {
  held = List.filled_by(40, number => "{number.zero_pad(2).pad_end(200, '-')}.old")
  files = held.map(name => (name[..], 512)) + [("a.tmp", 512), ("b.tmp", 100_000)]
  rungs = "keep-record\ndelete *.old\ndelete *.tmp"
  with_plant(rungs, files, Drives { has_one_pool: true }, () => {
    for name in held {
      on_machine(() => file_details.make_hard_link("plant/{name}", "./{name}"))
    }

    expect run_recorded("plant --need 50kB").stdout.count("other hard links") == 40
  })
}

test "a restore needs a block for a small file, and exactly one more for its entry" {
  with_reports(() => {
    move_reports(["a.pdf"])
    start_keeping_record()
    give_room(1_000_000)
    expect run_restore("{1_000_000 - 8191}").exit_code == 1
    expect not exists("reports/a.pdf") and record() is none

    began = Clock.now()
    result = run_restore("{1_000_000 - 8192}")
    expect result.exit_code == 0 and exists("reports/a.pdf")
    expect record() == entry_of(began, result.stdout)
  })
}

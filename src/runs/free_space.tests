// What counts as enough space: root's reserve, and inodes.
import unix { FileInfo }
import server/scenarios { main_host, run_command }
import ../machine { Drives }
import ../main { with_plant }
import ./commands { last_line }
import ./plant { exists }

with scenarios

test "with count-reserve, a disk that even root can't write to hasn't enough space" {
  with_plant("count-reserve\ndelete *.tmp", [], Drives { has_one_pool: true }, () => {
    // This is what a full ext4 disk reports.
    space = unix.DiskSpace {
      total: 100 << 30,
      free: 16 << 20,
      available: 0,
      files: 9,
      files_free: 9,
    }

    for _ in 0..2 { FileInfo.disk_space.answer_next(:ok(space)) }
    result = run_command("plant --need 10MB")
    expect result.exit_code == 1 and result.stdout.starts_with("The disk has 0 B")
  })
}

test "it stops when what it frees goes to root's reserve, unless it's told not to" {
  names = List.filled_by(12, number => "{number.zero_pad(2)}.tmp")
  files = names.map(name => (name[..], 40_960))
  with_plant("delete *.tmp", files, Drives { overdrawn: 409_600 }, () => {
    if each(false, true) {
      expect run_command("plant --need 81920 --anyway").exit_code == 0
      expect not names.any(name => exists(name))
    } else {
      result = run_command("plant --need 81920")
      expect names.filter(name => not exists(name)) == ["00.tmp", "01.tmp"]
      expect result.exit_code == 1
      expect last_line(result)
        == "NOT ENOUGH SPACE: 0 B, which is 81.9 kB short. The space went to root's reserve. Add --anyway to go on."
    }
  })
}

test "root's reserve is named, but not --anyway, if no step is left to go on to" {
  with_plant("delete *.tmp", [("a.tmp", 4096)], Drives { overdrawn: 409_600 }, () => {
    expect last_line(run_command("plant --need 4096"))
      .ends_with("The space went to root's reserve. The plan allows nothing more.")
  })
}

test "a disk with no free inode hasn't enough space, but only bytes cost a file" {
  // The plan and a reading take the other two inodes.
  with_plant("delete *.tmp", [("a.tmp", 4096)], Drives { inodes: 3 }, () => {
    main_host().edit_disk(machine => machine.free_bytes += 1_024_000)
    option = each("", " --dry-run")
    result = run_command("plant --need 1000{option}")
    expect last_line(result)
      == "NOT ENOUGH SPACE: 1.0 MB is free, but the disk can make no more files. It's out of inodes."
    expect result.exit_code == 1 and exists("a.tmp")

    expect run_command("plant --need 1028096{option}").exit_code == 0
    expect exists("a.tmp") == not option.is_empty()
  })
}

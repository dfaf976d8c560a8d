// Moving files to the spare drive, and the lines that they get in relief.list.
import exec { Exec, Script }
import file_details
import io
import system
import time
import server/scenarios { CommandResult, main_host, power_loss, read_file, run_command, write_file }
import ../machine { Drives, fill_disk, on_machine, released }
import ../main { with_plant }
import ./commands { at_each_file_operation, during_first_move, move_all }
import ./plant { exists, listed, listed_copy, numbered_lines }

with scenarios

test "a spare drive that's forgotten or unplugged doesn't lead to a deletion" {
  with_plant("move *.pdf\ndelete *.pdf", [("a.pdf", 512)], () => {
    result = run_command("plant --need 1")
    expect result.exit_code == 1 and result.stdout.contains("FAILED: no spare drive was named")

    on_machine(() => io.make_folders("mnt"))
    expect run_command("plant --need 1 --spare mnt").stderr
      == "relief: mnt isn't a spare drive: it's on the full disk itself. Is the drive plugged in?\n"
    expect exists("a.pdf")

    expect run_command("plant --need 1 --anyway").exit_code == 0 and not exists("a.pdf")
  })
}

test "whatever fails, a moved file is whole on one drive or the other" {
  with_plant("move *.pdf", [], Drives { spare_size: 100_000, has_one_pool: true }, () => {
    contents = numbered_lines(0, 500)
    write_file("plant/2026/a.pdf", contents)
    simulate(() => _ = run_command(move_all))
    power_loss()
    expect (read_file("plant/2026/a.pdf") else read_file("usb/moved/2026/a.pdf")) == contents

    _ = run_command(move_all)
    power_loss()
    expect not exists("2026/a.pdf") and read_file("usb/moved/2026/a.pdf") == contents
    expect read_file("usb/moved/2026/a.pdf.1") is none
  })
}

test "a file that's written to during its move isn't lost" {
  with_plant("move *.pdf", [("a.pdf", 5)], Drives { spare_size: 100_000 }, () => {
    (_, was_rewritten) = at_each_file_operation(
      200,
      () => run_command(move_all),
      () => { write_file("plant/a.pdf", "newer") },
    )

    if was_rewritten {
      latest_copy = read_file("usb/moved/a.pdf.1") else read_file("usb/moved/a.pdf")
      expect (read_file("plant/a.pdf") else latest_copy) == "newer"
      expect exists("a.pdf") or listed_copy("a.pdf") == "newer"
    }
  })
}

test "a copy that the drive damages leaves the original, and stops the climb" {
  with_plant("move *.pdf\ndelete *.pdf", [("a.pdf", 512)], Drives { spare_size: 100_000 }, () => {
    result = during_first_move("plant --need 1 --spare usb", () => {
      write_file("usb/moved/a.pdf", "x".repeat(511) + "!")
    })

    expect result.exit_code == 1
    expect result.stdout.contains("FAILED: usb/moved/a.pdf didn't read back correctly")
    expect exists("a.pdf") and read_file("usb/moved/a.pdf") is none
  })
}

test "a copy that may have been read from memory is said to be" {
  with_plant("move *.pdf", [("a.pdf", 512)], Drives { spare_size: 100_000 }, () => {
    Exec.register("/bin/dd", Script { code: 1 })
    expect run_command(move_all).stdout.contains("verified (perhaps from memory, as dd failed)")
  })
}

test "the spare drive may be mounted inside the folder, and isn't searched" {
  drives = Drives { spare_size: 100_000, has_one_pool: true }
  with_plant("move *.pdf\ndelete *.pdf", [("a.pdf", 512), ("usb/b.pdf", 512)], drives, () => {
    main_host().edit_disk(machine => machine.mount("plant/usb"))
    _ = run_command("plant --need 1GB --spare plant/usb --anyway")
    expect not exists("a.pdf") and exists("usb/moved/a.pdf") and exists("usb/b.pdf")
  })
}

test "moves meet the target on a disk with no free space, and nothing is deleted" {
  files = [("a.pdf", 4096), ("b.pdf", 8192), ("c.pdf", 4096), ("d.pdf", 4096)]
  with_plant("move *.pdf\ndelete *.pdf", files, Drives { spare_size: 12_000 }, () => {
    expect run_command("plant --need 8kB --spare usb") == CommandResult {
      stdout: """
        The disk has 0 B, and needs 8.0 kB.
        move a.pdf (was 4.1 kB): verified at usb/moved/a.pdf, gained 4.1 kB, now 4.1 kB
        move b.pdf (was 8.2 kB): left alone: the spare drive has no room for it
        move c.pdf (was 4.1 kB): verified at usb/moved/c.pdf, gained 4.1 kB, now 8.2 kB
        Files sacrificed: 0 deleted, 2 moved, 0 shortened.
        There is enough space: 8.2 kB.

        """,
    }

    power_loss()
    for (name, bytes) in files {
      is_moved = name is "a.pdf" | "c.pdf"
      expect exists(name) != is_moved
      expect read_file(if is_moved { "usb/moved/{name}" } else { "plant/{name}" })
        == "x".repeat(bytes)
    }
  })
}

test "whatever fails, a move from a full disk loses nothing, and a second run finishes it" {
  with_plant("move *.pdf", [], Drives { spare_size: 12_000 }, () => {
    contents = numbered_lines(0, 500)
    write_file("plant/a.pdf", contents)
    fill_disk()
    simulate(() => _ = run_command("plant --need 5kB --spare usb"))
    power_loss()
    expect (read_file("plant/a.pdf") else listed_copy("a.pdf")) == contents

    expect run_command("plant --need 5kB --spare usb").exit_code == 0
    expect listed_copy("a.pdf") == contents
    expect released() == 5000 and read_file("usb/moved/a.pdf") == contents
  })
}

test "a moved file's line describes the original, and names its copy" {
  with_plant("move *.pdf", [("old/a.pdf", 3)], Drives { spare_size: 12_000 }, () => {
    write_file("usb/moved/old/a.pdf", "another")
    on_machine(
      () => file_details.set_metadata(
        io.open_to_write("plant/old/a.pdf"),
        mode: 0o2644,
        modified: system.FileTime.from_seconds(9, 7),
        user: 1000,
        group: 100,
      )
    )

    fill_disk()
    expect run_command("./plant/ --need 3 --spare usb").exit_code == 0
    expect read_file("usb/relief.list")?.cut('\t').1
      == "/here/plant\told/a.pdf\tmoved/old/a.pdf.1\t3\t"
        + "cd2eb0837c9b4c962c22d2ff8b5441b7b45805887f051d39bf133b583baf6860\t9000000007\t1000:100\t2644\n"
    expect listed().map(line => time.date(line.date)) == [time.date(Clock.now())]
  })
}

test "a line that a crash cut short stays, and harms no other" {
  with_plant("move *.pdf", [("a.pdf", 512), ("b.pdf", 512)], Drives { spare_size: 12_000 }, () => {
    _ = run_command("plant --need 512 --spare usb")
    whole = read_file("usb/relief.list") else ""
    torn = whole + whole[..each(1, 60, whole.size - 2)]
    write_file("usb/relief.list", torn)

    _ = run_command("plant --need 1024 --spare usb")
    expect read_file("usb/relief.list") is some(list) and list.starts_with(torn)
    expect listed().map(line => line.path) == ["a.pdf", "b.pdf"]
  })
}

test "a line that can't be saved fails its step, and the original stays" {
  drives = Drives { spare_size: 600, has_one_pool: true }
  with_plant("move *.pdf\ndelete *.pdf", [("a.pdf", 512)], drives, () => {
    if each(false, true) { on_machine(() => io.make_folders("usb/relief.list")) }

    result = run_command("plant --need 1000 --spare usb")
    expect result.stdout.contains("move a.pdf (was 512 B): FAILED: usb/relief.list: ")
    expect result.exit_code == 1 and exists("a.pdf") and listed().is_empty()
  })
}

test "the forecast counts the room that the list takes" {
  with_plant("move *.pdf", [("a.pdf", 4096), ("b.pdf", 4096)], Drives { spare_size: 8192 }, () => {
    result = run_command("plant --need 8192 --spare usb")
    expect result.stdout.contains("the spare drive has no room for it\nNOTHING WAS CHANGED")
    expect Exec.calls.is_empty()
  })
}

// What a restore says of a path that was moved more than once.
import file_details
import io
import system
import server/scenarios { read_file, run_command, write_file }
import ../machine { Drives, fill_disk, on_machine }
import ../main { with_plant }
import ./commands { last_line, lines_that_begin, restore_all, run_restore }
import ./plant { block_of, edit_list, exists, give_room, set_age }
import ./restoring { move_reports, with_reports }

with scenarios

// Archives one readings/jan.csv after another. The disk then has 1 GB.
pub fn with_archived_versions(versions: [Text], scene: fn()) {
  drives = Drives { spare_size: 100_000 }
  with_plant("archive 90d readings/**", [("readings/now.csv", 16)], drives, () => {
    for contents in versions {
      write_file("plant/readings/jan.csv", contents)
      set_age("readings/jan.csv", 300)
      fill_disk()
      expect run_command("plant --need 1 --spare usb").exit_code == 0
    }

    give_room(1_000_000_000)
    scene()
  })
}

const earlier_version =
  "leave readings/jan.csv, 5.0 kB: an earlier version is at usb/moved/readings/jan.csv"

// With these names, one file's copy often gets the name that another's had.
table Source | folder: Str | path: Str {
  report     | "plant"     | "reports/a"
  numbered   | "plant"     | "reports/a.1"
  elsewhere  | "other"     | "reports/a"
}

type Version = Int where 1 <= it <= 3
type CopyNumber = Size where it <= 2
type Happening = move(Source, Version) | take_off(CopyNumber) | restore
type History = List<Happening> where 4 <= it.size <= 10

// A file that was moved from plant, and where the report said that it went.
data Moved { path: Text, contents: Text, place: Text }

// Returns plant's moves, in order. The first is of reports/a.
fn live_through(history: History) -> List<Moved> {
  write_file("other/relief.plan", "logger oxylog\nmove reports/**")
  var moves = List<Moved>()
  for happening in [Happening.move(:report, 1)] + history {
    give_room(1_000_000_000)
    match happening {
      :move(source, version) => {
        for path in ["reports/a", "reports/a.1"] {
          on_machine(() => io.remove(system.any_path("{source.folder}/{path}")))
        }

        contents = block_of("version {version}")
        write_file("{source.folder}/{source.path}", contents)
        report = run_command("{source.folder} --need 2GB --spare usb --anyway").stdout
        place = report.cut_text("verified at ").1?.cut(',').0 else panic("it wasn't moved")
        if source.folder == "plant" { moves.push(Moved { path: source.path, contents, place }) }
      }
      :take_off(number) => {
        suffix = if number == 0 { "" } else { ".{number}" }
        on_machine(() => io.remove("usb/moved/reports/a{suffix}"))
      }
      :restore => _ = run_command(restore_all)
    }
  }

  moves
}

test "only this folder's latest lines are restored, and an unreadable one gets a note" {
  with_reports(() => {
    move_reports(["a.pdf", "b.pdf", "c.pdf"])
    edit_list("/here/plant\treports/b.pdf", "/here/plant/other\treports/b.pdf")
    edit_list("\treports/c.pdf", "\treports\tc.pdf")
    write_file("plant/reports/a.pdf", block_of("the second"))
    set_age("reports/a.pdf", 900)
    fill_disk()
    expect run_command("plant --need 4096 --spare usb").exit_code == 0

    give_room(1_000_000)
    result = run_restore("0")
    expect result.exit_code == 1 and last_line(result) == "Listed files: 1 restored, 1 still away."
    expect lines_that_begin(result, "leave")
      == ["reports/a.pdf, 4.1 kB: an earlier version is at usb/moved/reports/a.pdf"]
    expect lines_that_begin(result, "Note:") == ["line 3 of usb/relief.list can't be read."]
    expect read_file("plant/reports/a.pdf") == block_of("the second")
      and not exists("reports/b.pdf")
  })
}

test "an earlier version is still away until its copy is taken off the drive" {
  with_archived_versions(["1".repeat(5000), "2".repeat(6000)], () => {
    first = run_restore("1MB")
    expect first.exit_code == 1
      and first.stdout.lines()[1..] == [
        "restore readings/jan.csv (6.0 kB): now 1.0 GB",
        earlier_version,
        "Listed files: 1 restored, 1 still away.",
      ]

    second = run_restore("1MB")
    expect second.exit_code == 1
      and second.stdout.lines()[1..] == [earlier_version, "Listed files: 0 restored, 1 still away."]

    on_machine(() => io.remove("usb/moved/readings/jan.csv"))
    third = run_restore("1MB")
    expect third.exit_code == 0
      and third.stdout.lines()[1..] == ["Listed files: 0 restored, 0 still away."]
    expect read_file("plant/readings/jan.csv") == "2".repeat(6000)
  })
}

test "an earlier version that's damaged, or can't be looked for, is still away" {
  with_archived_versions(["1".repeat(5000), "2".repeat(6000)], () => {
    expect run_command(restore_all).exit_code == 1
    line = if each(false, true) {
      write_file("usb/moved/readings/jan.csv", "1".repeat(4096))
      earlier_version
    } else {
      on_machine(() => file_details.chmod("usb/moved/readings", 0))
      "FAILED readings/jan.csv: usb/moved/readings/jan.csv: access is denied"
    }

    result = run_restore("1MB")
    expect result.exit_code == 1
      and result.stdout.lines()[1..] == [line, "Listed files: 0 restored, 1 still away."]
  })
}

test "a file that was archived twice with the same contents is all back" {
  with_archived_versions(["1".repeat(5000), "1".repeat(5000)], () => {
    result = run_restore("1MB")
    expect result.exit_code == 0 and last_line(result) == "Listed files: 1 restored, 0 still away."
  })
}

test "whatever was moved or taken off the drive, a restore counts each version that isn't back" (
  history: History,
) {
  with_reports(() => {
    moves = live_through(history)
    result = run_restore("1MB")

    on_drive = moves.filter(moved => read_file(moved.place) == moved.contents)
    if last_line(result).ends_with(" 0 still away.") {
      expect on_drive.all(moved => read_file("plant/{moved.path}") == moved.contents)
    }

    latest = Map.of(moves, moved => (moved.path, moved.contents))
    earlier = Set.of(
      on_drive
        .filter(moved => moved.contents != latest[moved.path])
        .map(moved => "{moved.path}, 4.1 kB: an earlier version is at {moved.place}")
    )

    expect lines_that_begin(result, "leave").sorted() == earlier.keys().sorted()
    away = earlier.size + latest.count((path, contents) => read_file("plant/{path}") != contents)
    expect last_line(result).ends_with(" {away} still away.") and result.exit_code == min(away, 1)
  })
}

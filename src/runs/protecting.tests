// What `protect` lines, links and folders' own plans keep from the ladder.
import io
import server/scenarios { read_file, run_command, write_file }
import ../machine { on_machine }
import ../main { with_plant }
import ./plant { exists, link, numbered_lines }

with scenarios

// To shorten the log frees 11 MB, and so spares the report.
fn with_log_and_report(lines: Str, scene: fn()) {
  files = [("readings/jan.csv", 16), ("alarms/a.csv", 16), ("reports/2025.pdf", 9_000_000)]
  with_plant("", files, () => {
    ladder = "shorten 1MB logs/*.log\ndelete reports/**"
    write_file("plant/relief.plan", "logger oxylog\n{lines}\n{ladder}")
    write_file("plant/logs/debug.log", numbered_lines(0, 1000).repeat(1200))
    scene()
  })
}

test "ignoring case doesn't take a reading's protection away" {
  files = [("data/Tank1.csv", 512), ("data/flow.csv", 512), ("data/temp.txt", 512)]
  with_plant("protect data/[!t]*\ndelete data/*", files, () => {
    expect run_command("plant --need 1GB --anyway").exit_code == 1
    expect exists("data/Tank1.csv") and exists("data/flow.csv") and not exists("data/temp.txt")
  })
}

test "a folder below that has its own plan is named, and left whole" {
  names = ["old.csv", "oxygen/readings/jan.csv", "oxygen/a.tmp", "b.tmp"]
  with_plant("protect keep\ndelete *.csv\ndelete *.tmp", names.map(name => (name, 4096)), () => {
    on_machine(() => io.make_folders("plant/keep"))
    write_file("plant/oxygen/relief.plan", each("nonsense", "protect readings"))
    expect run_command("plant --need 8193").exit_code == 1 and names.all(name => exists(name))

    result = run_command("plant --need 8192")
    expect result.exit_code == 0
    expect names.filter(name => exists(name)) == ["oxygen/readings/jan.csv", "oxygen/a.tmp"]
    expect result.stdout.lines().filter(line => line.starts_with("Note"))
      == ["Note: oxygen has its own relief.plan, so all of it is protected"]
  })
}

test "a link to a log keeps it whole only if the link is itself protected" {
  (rule, at, to, is_protected) = each(
    ("**/*.csv", "logs/latest", "debug.log", false),
    ("*/*.csv", "latest", "logs/debug.log", false),
    (`{readings,alarms/*.csv}`, "latest", "logs/debug.log", false),
    ("**/*.csv", "logs/now.csv", "debug.log", true),
  )

  with_log_and_report("protect {rule}", () => {
    link(at, to)
    expect run_command("plant --need 5MB").exit_code == 0
    expect exists("reports/2025.pdf") != is_protected
    expect read_file("plant/logs/debug.log")?.size
      == if is_protected { 12_000_000 } else { 1_000_000 }
  })
}

test "an alternative with no slash passes through no link, though another has one" {
  with_log_and_report("protect \{readings,alarms/*.csv}\ndelete *.tmp", () => {
    write_file("plant/cache/a.tmp", "x".repeat(6_000_000))
    link("tmp", to: "cache")
    result = run_command("plant --need 5MB")
    expect result.exit_code == 0 and not exists("cache/a.tmp")
    expect result.stdout.contains("1 deleted, 0 moved, 0 shortened")
  })
}

// Plans, commands and machines on which a run doesn't start.
import file_details
import server/scenarios { run_command, write_file }
import ../machine { on_machine }
import ../main { with_plant }
import ./commands { refusal, refusal_of }
import ./plant { exists }

with scenarios

table Slip   | lines: Str                               | options: Str               | quoted: Str {
  misspelled | "protect raedings"                       | "--need 1"                 | "raedings"
  two_names  | "protect readings archive"               | "--need 900000GB --anyway" | "readings archive"
  in_braces  | `protect {readings,archve}`              | "--need 1 --dry-run"       | `{readings,archve}`
  second     | "protect READINGS\nprotect alarms/*.cvs" | "--need 900000GB --anyway" | "alarms/*.cvs"
  both       | "protect raedings\nprotect archve"       | "--need 0"                 | "raedings"
}

test "a wrong plan or amount is refused" {
  with_plant("delete *.tmp\nprotect", [("a.tmp", 512)], () => {
    expect run_command("plant --need 1") == refusal("relief.plan: line 4: expected a pattern")
    expect run_command("plant --need lots") == refusal("--need has to be a size, such as 500MB")
    expect run_command("plant/readings --need 1")
      == refusal("plant/readings/relief.plan: no such file or folder")
    expect exists("a.tmp")
  })
}

test "it doesn't start if the logger's files can't be seen" {
  with_plant("delete *.tmp", [("a.tmp", 512)], () => {
    on_machine(() => file_details.chmod("/proc/7/fd", 0))
    result = run_command("plant --need 1")
    expect result.exit_code == 2 and result.stderr.contains("try sudo") and exists("a.tmp")
  })
}

test "it doesn't start if the readings can't be seen" {
  with_plant("delete *.tmp", [("a.tmp", 512)], () => {
    on_machine(() => file_details.chmod("plant/readings", 0))
    result = run_command("plant --need 1 --anyway")
    expect result.exit_code == 2 and exists("a.tmp")
    expect result.stderr
      == "relief: can't tell what's protected, so try sudo: readings: access is denied\n"
  })
}

test "a slip in a protect line refuses the plan" {
  files = [("readings/jan.csv", 16), ("archive/2026.csv", 16), ("alarms/jan.csv", 22)]
  with_plant("", files, () => {
    slip = each(Slip.all)
    message = refusal_of("logger oxylog\n{slip.lines}\ndelete *.csv", slip.options)
    expect message.ends_with("protect {slip.quoted}\n") and message.lines().size == 1
  })
}

test "a protect line's match may be as it's written, or in another case" {
  any_cost = "--need 900000GB --anyway"
  (lines, names, options, named) = each(
    (
      "protect data/[!t]*\nprotect raedings\ndelete data/*",
      "data/Tank1.csv data/temp.txt readings/jan.csv",
      any_cost,
      "raedings",
    ),
    (
      "protect \{readings,data/[!A-Z]*}\nprotect alrams\ndelete *.csv",
      "data/flow.csv readings/jan.csv alarms/jan.csv",
      "--need 1 --dry-run",
      "alrams",
    ),
    (
      "protect DATA/[!t]*.CSV\nprotect raedings\ndelete data/*",
      "data/flow.csv readings/jan.csv",
      any_cost,
      "raedings",
    ),
    ("protect data/[!t]*\ndelete data/*", "data/temp.txt data/tank1.csv", any_cost, "data/[!t]*"),
  )

  with_plant("", names.words().map(name => (name, 16)), () => {
    expect refusal_of("logger oxylog\n{lines}", options)
      == "relief: relief.plan: nothing matches {named} in the line: protect {named}\n"
  })
}

test "an archive line with no days, or under a wrong protect line, refuses the plan" {
  with_plant("", [("readings/jan.csv", 16)], () => {
    (lines, options, named) = each(
      ("protect readings\narchive readings/**", "--need 1", "line 3"),
      ("protect readings\narchive 0d readings/**", "--need 900000GB --anyway", "line 3"),
      ("protect raedings\narchive 90d readings/**", "--need 900000GB --anyway", "raedings"),
    )

    expect refusal_of("logger oxylog\n{lines}", options).contains(named)
  })
}

test "a refusal under keep-record makes no file" {
  with_plant("", [("readings/jan.csv", 16), ("a.tmp", 8)], () => {
    any_cost = "--need 900000GB --anyway"
    (lines, options, named) = each(
      ("logger oxylog\nkeep-record runs.txt\ndelete *.tmp", any_cost, "line 2"),
      ("logger oxylog\nkeep-record\nprotect raedings\ndelete *.tmp", any_cost, "raedings"),
      (
        "keep-record\nlogger oxylog\nkeep-record\ndelete *.tmp\narchive 0d readings/**",
        any_cost,
        "line 5",
      ),
      (
        "logger oxylog\nprotect readings\ndelete *.tmp\nkeep-record",
        "--restore --need 1MB",
        "spare",
      ),
    )

    expect refusal_of(lines, options).contains(named)
  })
}

test "of several things that are wrong, the same one is always named, and nothing is changed" {
  any_cost = "--need 900000GB --anyway"
  (lines, options, named) = each(
    (
      "logger oxylog\nprotect raedings\ndelete *.tmp",
      "--restore --need lots",
      "--need has to be a size",
    ),
    (
      "logger oxylog\nkeep-record\nprotect raedings\ndelete *.tmp",
      "--restore --need 1MB",
      "nothing matches raedings",
    ),
    (
      "logger oxylog\nkeep-record\nprotect readings\nmove *.tmp",
      "--restore --need 1MB --spare mnt",
      "isn't a spare drive",
    ),
    ("protect readings\ndelete *.tmp", any_cost, "it needs a logger line"),
    ("logger oxylog\nprotect readings\ndelete \{*.tmp,../*.tmp}", any_cost, "line 3"),
  )

  with_plant("", [("readings/jan.csv", 16), ("a.tmp", 8)], () => {
    write_file("mnt/relief.list", "\n")
    write_file("outside.tmp", "scratch\n")
    expect refusal_of(lines, options).contains(named)
  })
}

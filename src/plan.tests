test "reads each kind of line, and keeps the rungs in order" {
  plan = parse("""
    # The oxygen plant
    logger oxylog

    protect readings
    delete  *.tmp
    move\told reports/**
      shorten 2KiB logs/*.log
    """)

  expect plan.loggers == ["oxylog"]
  expect plan.protected.map(rule => rule.spelling) == ["readings"]
  expect plan.rungs.map(rung => rung.action) == [:delete, :move, :shorten(2048)]
  expect plan.rungs.map(rung => rung.files.spelling) == ["*.tmp", "old reports/**", "logs/*.log"]
}

test "a plan that was saved on Windows reads the same" {
  plan = parse("\u{feff}logger oxylog\r\ndelete *.tmp\r\n")
  expect plan.loggers == ["oxylog"] and plan.rungs[0].files.spelling == "*.tmp"
}

table BadLine     | line: Str                 | problem: Problem {
  misspelled      | "protetc readings"        | :unknown_word
  named_record    | "keep-record runs.txt"    | :unknown_word
  nameless_logger | "logger"                  | :bad_logger
  logger_path     | "logger /bin/oxylog"      | :bad_logger
  no_size         | "shorten logs/*.log"      | :bad_size
  negative_size   | "shorten -1 a"            | :bad_size
  no_days         | "archive readings/**"     | :bad_days
  zero_days       | "archive 0d readings/**"  | :bad_days
  no_unit         | "archive 90 readings/**"  | :bad_days
  part_of_a_day   | "archive 1.5d a"          | :bad_days
  signed_days     | "archive +1d a"           | :bad_days
  only_days       | "archive 90d"             | :no_pattern
  only_size       | "shorten 1MB"             | :no_pattern
  only_word       | "protect"                 | :no_pattern
  absolute        | "protect /var/readings"   | :outside_folder
  parent          | "delete ../*"             | :outside_folder
  double_slash    | "protect readings//*"     | :outside_folder
  late_comment    | "protect readings # keep" | :comment
}

test "a bad line fails the whole plan" {
  bad = each(BadLine.all)
  expect parse("logger oxylog\n{bad.line}\ndelete *.tmp") fails :bad_line(2, bad.problem.message)
}

expect parse("logger oxylog\nprotect readings/") fails :bad_line(2, _)
expect parse("logger oxylog\ncount-reserve\ndelete *.tmp").counts_reserve
expect parse("count-reserve no") fails :bad_line(1, _)
expect parse("keep-record\nlogger oxylog\ndelete *.tmp\nkeep-record").keeps_record
expect not parse("logger oxylog\n# keep-record\ndelete keep-record").keeps_record
expect parse("logger oxylog\nkeep-record") fails :no_rungs
expect parse("delete *.tmp") fails :no_logger
expect parse("logger oxylog") fails :no_rungs

test "no line makes it panic" (line: Text) {
  plan = parse("logger oxylog\ndelete *.tmp\n{line}") catch _ { return }
  expect plan.rungs[0].action == :delete
}

test "a pattern that could never match is refused between braces too" {
  never_matches = each("/var/readings", "../readings", "readings/.")
  text = "logger oxylog\nprotect \{archive,{never_matches}}\ndelete *.tmp"
  expect parse(text) fails :bad_line(2, Problem.outside_folder.message)
}

expect parse("logger oxylog\ndelete \{./a,old/*.log\{,.1}}").rungs.size == 1

test "a size with a space before its unit isn't taken for bytes" {
  rung = parse("logger oxylog\nshorten 1 MB logs/*.log").rungs[0]
  expect rung.action == :shorten(1_000_000) and rung.files.spelling == "logs/*.log"
}

test "a shorten line reads a size as --need does, or is refused if that would be" {
  unit = each("", "B", "kB", "MB", "mb", "M", "m", "GiB", "megabytes", "lines")
  size = "{each("0", "100", "1.5")}{each("", " ")}{unit}".trim()
  text = "logger oxylog\nshorten {size} logs/*.log"
  if parse_size(size) is some(keep) {
    rung = parse(text).rungs[0]
    expect rung.action == :shorten(keep) and rung.files.spelling == "logs/*.log"
  } else {
    expect parse(text) fails :bad_line(2, Problem.bad_size.message)
  }
}

expect parse("logger oxylog\nshorten 0B old logs/*").rungs[0].files.spelling == "old logs/*"

test "an archive line has a number of days, however large" {
  days = each(1, 90, Int.max_value())
  rung = parse("logger oxylog\narchive {days}d old readings/**").rungs[0]
  expect rung.action == :archive(days) and rung.files.spelling == "old readings/**"
}

// The prepared ranking: what may be sacrificed, mildest first, and what never may.
import glob
import settings

// The plan is kept in the folder that it governs, so that it can't be applied to the wrong one.
pub const file_name = "relief.plan"

// The record of runs is kept beside it.
pub const record_name = "relief.log"

pub type Days = Int where it >= 1
pub type Action = delete | move | archive(Days) | shorten(keep: Size)

// A pattern for paths below the plan's folder, and the way that the plan spells it.
pub data Files { spelling: Text, pattern: glob.Pattern }

// A `protect` line. For `{a,b}/c`, its alternatives are a/c and b/c.
pub type Rule {
  pub readonly spelling: Text,
  pub readonly alternatives: List<Alternative>,
  pattern: EitherCase,
}

// A few spellings, such as !a, can only be read between braces. Such an alternative has no pattern
// and matches nothing, so it's taken for a slip.
pub type Alternative { pub readonly spelling: Text, pattern: EitherCase? }

// To ignore case isn't enough by itself, since `[!t]` then turns down a T too.
type EitherCase { as_written: glob.Pattern, in_any_case: glob.Pattern }

pub data Rung { action: Action, files: Files }

pub data Plan {
  loggers: List<Text> = [],
  counts_reserve: Bool = false,  // The logger runs as root, so it can write in root's reserve.
  keeps_record: Bool = false,
  protected: List<Rule> = [],
  rungs: List<Rung> = [],  // The mildest is first.
}

pub table Problem | message: Str {
  unknown_word    | "a line has to begin with logger, count-reserve, keep-record, protect, delete, move, archive or shorten"
  bad_logger      | "expected the name of the logger's program, without its folder"
  bad_size        | "expected the size to keep and then a pattern, as in: shorten 1MB logs/*.log"
  bad_days        | "expected a whole number of days from 1 up and then a pattern, as in: archive 90d readings/**"
  no_pattern      | "expected a pattern"
  outside_folder  | "a pattern is relative to the plan's folder, with no .., // or leading /"
  comment         | "a comment needs a line of its own"
}

pub type Error = bad_line(number: Int, message: Text) | no_logger | no_rungs

Error is Shown {
  fn text(self) -> Text {
    match self {
      :bad_line(number, message) => "line {number}: {message}"
      :no_logger => "it needs a logger line, which names the logger's program"
      :no_rungs => "it needs at least one delete, move, archive or shorten line"
    }
  }
}

// Reads a size such as 4096, 500MB or 2GiB.
pub fn parse_size(text: Str) -> Size? { Size.of(try settings.SizeBase.decimal.parse_size(text)) }

// Reads an age such as 90d.
fn parse_days(text: Str) -> Days? { Days.of(try (try text.strip_suffix("d")).to_u64()) }

// Any line that isn't understood fails the whole plan, since it may have been meant to protect.
pub fn parse(text: Str) -> Plan {
  // No line is lost, and the rungs are in the order of their lines.
  claim if succeeds { result.is_read_from(text.lines()) }

  var plan = Plan {}
  lines = text.lines()
  for index, line in lines {
    invariant plan.is_read_from(lines[..index])

    plan.add_line(line.trim()) catch e {
      fail Error.bad_line(index + 1, match e {
        Problem(problem) => problem.message
        glob.Error(error) => error.kind.message
      })
    }
  }

  if plan.loggers.is_empty() { fail Error.no_logger }
  if plan.rungs.is_empty() { fail Error.no_rungs }
  plan
}

spec fn Plan.is_read_from(self, lines: [Str]) -> Bool {
  protect_lines = lines.filter(line => cut_word(line.trim()).0 == "protect")
  rung_lines =
    lines.filter(line => cut_word(line.trim()).0 is "delete" | "move" | "archive" | "shorten")
  @protected.size == protect_lines.size
    and (every at, rule in @protected { rule.is_spelled(cut_word(protect_lines[at].trim()).1) })
    and @keeps_record == lines.any(line => cut_word(line.trim()).0 == "keep-record")
    and @rungs.size == rung_lines.size
    and every at, rung in @rungs { rung.is_read_from(rung_lines[at].trim()) }
}

spec fn Rung.is_read_from(self, line: Str) -> Bool {
  (word, rest) = cut_word(line)
  match @action {
    :delete => word == "delete" and @files.is_spelled(rest)
    :move => word == "move" and @files.is_spelled(rest)
    :archive(days) => word == "archive"
      and parse_days(cut_word(rest).0) == days
      and @files.is_spelled(cut_word(rest).1)
    :shorten(keep) => word == "shorten"
      and parse_size(cut_size(rest).0) == keep
      and @files.is_spelled(cut_size(rest).1)
  }
}

spec fn Files.is_spelled(self, spelling: Str) -> Bool {
  @spelling == spelling and @pattern.is_compiled_from(spelling, glob.Options {})
}

spec fn Rule.is_spelled(self, spelling: Str) -> Bool {
  @spelling == spelling
    and @alternatives.map(alternative => alternative.spelling) == expand(spelling)
    and @pattern.as_written.is_compiled_from(spelling, glob.Options {})
    and @pattern.in_any_case.is_compiled_from(spelling, glob.Options { ignore_case: true })
}

const blank = ascii_set(" \t")

fn Plan.add_line(edit self, line: Str) {
  claim if succeeds {
    if cut_word(line).0 is "delete" | "move" | "archive" | "shorten" {
      @rungs.size == old @rungs.size + 1
        and identical(@rungs[..old @rungs.size], (old @rungs)[..])
        and @rungs[old @rungs.size].is_read_from(line)
    } else {
      identical(@rungs, old @rungs)
    }
  }

  if line.is_empty() or line.starts_with("#") { return }
  if line.contains(" #") or line.contains("\t#") { fail Problem.comment }

  (word, rest) = cut_word(line)
  match word {
    "logger" => {
      if rest.is_empty() or rest.has('/') { fail Problem.bad_logger }
      @loggers.push(rest)
    }
    "count-reserve" if rest.is_empty() => @counts_reserve = true
    "keep-record" if rest.is_empty() => @keeps_record = true
    "protect" => @protected.push(parse_rule(rest))
    "delete" => @rungs.push(Rung { action: :delete, files: parse_files(rest) })
    "move" => @rungs.push(Rung { action: :move, files: parse_files(rest) })
    "archive" => {
      (age, pattern) = cut_word(rest)
      days = parse_days(age) else fail Problem.bad_days
      @rungs.push(Rung { action: :archive(days), files: parse_files(pattern) })
    }
    "shorten" => {
      (size, pattern) = cut_size(rest)
      keep = parse_size(size) else fail Problem.bad_size
      @rungs.push(Rung { action: :shorten(keep), files: parse_files(pattern) })
    }
    else => fail Problem.unknown_word
  }
}

fn cut_word(text: Str) -> (Str, Str) {
  end = text.find_in(blank) else text.size
  (text[..end], text[end..].trim())
}

// The word after a bare number is its unit, as in `1 MB logs/*`, unless that would leave no
// pattern.
fn cut_size(text: Str) -> (Str, Str) {
  (number, rest) = cut_word(text)
  pattern = cut_word(rest).1
  if number.to_float() is none or pattern.is_empty() { return (number, rest) }
  (text.trim_suffix(pattern).trim(), pattern)
}

// A pattern that could never match is refused, since a `protect` line with one protects nothing.
fn parse_files(spelling: Str) -> Files {
  if spelling.is_empty() { fail Problem.no_pattern }
  files = Files { spelling, pattern: glob.Pattern.read(spelling, glob.Options {}) }
  for alternative in expand(spelling) {
    if alternative.trim_prefix("./").split('/').any(name => name is "" | "." | "..") {
      fail Problem.outside_folder
    }
  }

  files
}

fn expand(spelling: Str) -> List<Text> {
  glob.expand_braces(spelling, glob.Options {}.max_expanded_bytes)
    else panic("a pattern that was read has few enough alternatives")
}

fn parse_rule(spelling: Str) -> Rule {
  pattern = EitherCase.parse(spelling)
  Rule { spelling, alternatives: expand(spelling).map(parse_alternative), pattern }
}

fn parse_alternative(spelling: Text) -> Alternative {
  Alternative { spelling, pattern: EitherCase.parse(spelling) catch _ { none } }
}

fn EitherCase.parse(spelling: Str) -> EitherCase {
  EitherCase {
    as_written: parse_files(spelling).pattern,
    in_any_case: glob.Pattern.read(spelling, glob.Options { ignore_case: true }),
  }
}

fn EitherCase.matches(self, path: Str) -> Bool {
  @in_any_case.matches(path) or @as_written.matches(path)
}

pub spec fn Rule.matches_path(self, path: [u8]) -> Bool {
  @pattern.as_written.matches_path(path) or @pattern.in_any_case.matches_path(path)
}

pub fn Rule.matches(self, path: Str) -> Bool {
  claim result == @matches_path(path)

  @pattern.matches(path)
}

pub fn Alternative.matches(self, path: Str) -> Bool {
  @pattern is some(pattern) and pattern.matches(path)
}

pub fn Alternative.may_match_inside(self, folder: Str) -> Bool {
  @pattern is some(pattern)
    and (pattern.in_any_case.may_match_inside(folder)
      or pattern.as_written.may_match_inside(folder))
}

// Helpers that run the program in a test, and read its report.
import exec { Exec, Script }
import sim
import tasks
import time
import server/scenarios { CommandResult, main_host, run_command, start_command, write_file }
import ./plant { record, state_of }

with scenarios

pub const move_all = "plant --need 1GB --spare usb --anyway"
pub const restore_all = "plant --restore --need 1MB --spare usb"

// Runs the test once for each file operation of `work`, with `meanwhile` just before it, and then
// without. Returns whether `meanwhile` ran. `limit` has to be more than the number of operations.
pub fn at_each_file_operation<T>(
  limit: Int,
  work: concurrent fn() -> T,
  meanwhile: concurrent fn(),
) -> (T, Bool) {
  operation = each(1..=limit)
  (result, pause) = sim.pause_at_file_operation(operation, 1m, work, _ => meanwhile())
  if operation == limit { expect pause is none }  // So no operation was left out.
  (result, pause is not none)
}

// Runs the command, and `meanwhile` when its first copy has been written but not yet compared.
pub fn during_first_move(command: Str, meanwhile: fn()) -> CommandResult {
  Exec.register("/bin/dd", Script { steps: [:sleep(10s)] })
  process = start_command(command)
  _ = tasks.sleep(5s)
  meanwhile()
  exit_code = process.wait_for_exit(1m) else panic("it hasn't ended")
  CommandResult { exit_code, stdout: process.stdout(), stderr: process.stderr() }
}

// Runs plant under that plan, which has to be refused with no report and no change to any file.
// Returns the message.
pub fn refusal_of(lines: Str, options: Str) -> Text {
  write_file("plant/relief.plan", "{lines}\n")
  before = state_of(".")
  result = run_command("plant {options}")
  expect result.exit_code == 2 and result.stdout.is_empty() and state_of(".") == before
  result.stderr
}

pub fn refusal(message: Str) -> CommandResult {
  CommandResult { exit_code: 2, stderr: "relief: {message}\n" }
}

// A dry run comes first. It has to change nothing, and to foretell the whole report.
pub fn run_restore(need: Str) -> CommandResult {
  command = "plant --restore --need {need} --spare usb"
  changes = main_host().edit_disk(machine => machine.changes_tried)
  forecast = run_command("{command} --dry-run")
  expect main_host().edit_disk(machine => machine.changes_tried) == changes

  result = run_command(command)
  foretold = forecast.stdout
    .replace("Dry run: this is a forecast, and nothing is changed.\n", "")
    .replace("): would leave ", "): now ")
    .replace("There would be", "Listed files:")
  expect CommandResult { ..forecast, stdout: foretold } == result
  result
}

// Runs a command that has to add its entry to the record, and change nothing else in it.
pub fn run_recorded(command: Str) -> CommandResult {
  earlier = record() else ""
  began = Clock.now()
  result = run_command(command)
  line_break = if earlier.is_empty() or earlier.ends_with("\n") { "" } else { "\n" }
  expect record() == earlier + line_break + entry_of(began, result.stdout)
  expect result.stderr.is_empty()
  result
}

pub fn entry_of(began: Moment, report: Str) -> Text { "{time.format_ms(began)[..19]}Z\n{report}\n" }

pub const unsaved_note = "Note: this run's entry in relief.log couldn't be saved whole: "

pub fn was_killed(result: CommandResult) -> Bool { result.exit_code > 128 }

pub fn last_line(result: CommandResult) -> Text { result.stdout.lines().last() else "" }

pub fn lines_that_begin(result: CommandResult, word: Str) -> List<Text> {
  result.stdout.lines().filter_map(line => copy try line.strip_prefix("{word} "))
}

// Each step that gained something, as its first two words and all that follows `verb`.
pub fn gains_in(result: CommandResult, verb: Str) -> List<(Text, Text)> {
  result.stdout.lines().filter_map(line => {
    (step, gain) = line.cut_text(" {verb} ")
    (step.words().list().first_items(2).join(" "), copy try gain)
  })
}

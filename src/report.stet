// Tells the operator what happens, as it happens.
import io
import printf
import unix { Stderr }
import ./destination
import ./ladder { Event, Goal, Outcome }
import ./listing { ListedFile }
import ./plan { record_name }
import ./record { Record, NotSaved }
import ./site { Failure }
import ./steps { Step }

pub type Report {
  is_forecast: Bool,
  deleted: Int = 0,
  moved: Int = 0,
  shortened: Int = 0,
  unfinished: Int = 0,  // steps that were begun and failed
  restored: Int = 0,
  pub readonly still_away: Int = 0,
  pub readonly length: Size = 0,  // in bytes, so far
  is_line_open: Bool = false,     // a step has been announced, and its result hasn't
  unwritten: Text = "",
  record: Record? = none,

  // The ladder may come back to a file, but it's named just once for ending in zeros, and once for
  // any other reason.
  left_alone: Set<(Text, Bool)> = Set(),
}

pub fn Report.new(is_forecast: Bool) -> Report { Report { is_forecast } }

pub fn size(bytes: Int) -> Text { printf.format_size(bytes, :decimal) }

pub fn Report.line(edit self, text: Str) {
  @write("{printf.replace_control_chars(text)}\n")
  @is_line_open = false
}

// Standard output may be a file on the full disk, which is no reason to stop. From the first
// failure on, the report goes to standard error, and is kept for `finish` to try again.
fn Report.write(edit self, text: Str) {
  // Nothing is held back in a buffer, where a kill would lose it.
  claim io.write_stdout(text) returned _ or Stderr.write(text) called

  @length += text.size
  if edit @record is some(record) { record.add(text) }
  if @unwritten.is_empty() and try_to_print(text) { return }
  @unwritten.add(text)
  _ = Stderr.write(text)
}

// Returns false if part of the report never reached standard output.
pub fn Report.finish(take self) -> Bool { @unwritten.is_empty() or try_to_print(@unwritten) }

// Call this before anything is printed.
pub fn Report.keep(edit self, take record: Record) { @record = record }

pub fn Report.hold_room_for_record(edit self) {
  if edit @record is some(record) { record.hold_room() }
}

fn Report.note_change(edit self) {
  if edit @record is some(record) { record.note_change() }
}

// Call this once everything has been printed. `floor` is the space that the entry has to leave.
pub fn Report.finish_record(edit self, floor: Size?) {
  var record = @record.take() else return
  record.finish(floor) catch e {
    why = match e {
      NotSaved(reason) => reason.message
      io.Error(error) => error.unquoted()
    }

    io.print_error("Note: this run's entry in {record_name} couldn't be saved whole: {why}")
  }
}

fn try_to_print(text: Str) -> Bool {
  io.write_stdout(text) catch _ { return false }
  true
}

pub fn Report.begin(edit self, available: Size, need: Size) {
  if @is_forecast {
    @line("Dry run: this is a forecast, and nothing is changed.")
  }

  @line("The disk has {size(available)}, and needs {size(need)}.")
}

pub fn Report.tell(edit self, event: Event) {
  match event {
    :starting(step, file) => @announce(step, file.size)
    :done(step, note) => {
      @count(step)
      @write(printf.replace_control_chars(note))
      @note_change()
    }
    :measured(gain) => {
      verb = if @is_forecast { "would gain" } else { "gained" }
      doubt = if gain.is_poor() { " of an expected {size(gain.expected)}" } else { "" }
      @line("{verb} {size(gain.released())}{doubt}, now {size(gain.available)}")
    }
    :left(_, reason, _) if reason.is_silent() => {}
    :left(_, reason, _) if @is_line_open => @line("left alone: {reason.message}")
    :left(step, reason, allocated) => {
      if @left_alone.add((step.path, reason is :zeros)) {
        @line("leave {step.path}, {size(allocated)}: {reason.message}")
      }
    }
    :failed(step, Failure { message, is_halfway }) => {
      if is_halfway { @note_change() }
      if @is_line_open { @unfinished += 1 }
      @line(if @is_line_open { "FAILED: {message}" } else { "{describe(step)}: FAILED: {message}" })
    }
  }
}

// The file is named first, so that even a run that's killed has said what it may have cost.
fn Report.announce(edit self, step: Step, bytes: Int) {
  claim last Report.write(_, text) returned _
    and text == printf.replace_control_chars("{describe(step)} (was {size(bytes)}): ")

  @write(printf.replace_control_chars("{describe(step)} (was {size(bytes)}): "))
  @is_line_open = true
}

fn describe(step: Step) -> Text {
  claim result.contains(step.path)

  match step.action {
    :delete => "delete {step.path}"
    :move => "move {step.path}"
    :archive(_) => "archive {step.path}"
    :shorten(keep) => "shorten {step.path} to {size(keep)}"
  }
}

fn Report.count(edit self, step: Step) {
  match step.action {
    :delete => @deleted += 1
    :move | :archive(_) => @moved += 1
    :shorten(_) => @shortened += 1
  }
}

pub fn Report.conclude(edit self, outcome: Outcome, goal: Goal) {
  @sum_up()
  @line(
    if outcome.is_enough() {
      "There {if @is_forecast { "would be" } else { "is" }} enough space: {size(outcome.available)}."
    } else if outcome.ending is :met {
      "NOT ENOUGH SPACE: {size(outcome.available)} is free, but the disk can make no more files. It's out of inodes."
    } else {
      "NOT ENOUGH SPACE: {shortfall(outcome, goal)}"
    }
  )
}

pub fn Report.abandon(edit self, why: Str) {
  @sum_up()
  @line("STOPPED: {why}")
}

pub fn Report.decline(edit self, forecast: Outcome, goal: Goal) {
  @line("NOTHING WAS CHANGED, since there would only be {shortfall(forecast, goal)}")
  if forecast.ending is :exhausted { @line("Ask for less, or add --anyway to free what it can.") }
}

fn Report.sum_up(edit self) {
  if @is_line_open { @line("") }
  heading = if @is_forecast { "Files to sacrifice" } else { "Files sacrificed" }
  @line("{heading}: {@deleted} deleted, {@moved} moved, {@shortened} shortened.")
  if @unfinished > 0 {
    @line("Not counted: {@unfinished.with_noun("step", "steps")} that FAILED.")
  }
}

fn shortfall(outcome: Outcome, goal: Goal) -> Text {
  why = match outcome.ending {
    :met => panic("there's no shortfall")
    :exhausted => "The plan allows nothing more."
    :blocked => "Mend what FAILED, or add --anyway to go on to more painful steps."
    :fruitless => "A snapshot or another program is keeping the space. Add --anyway to go on."
    :diverted => "Add --anyway to go on."
  }

  reserve = if outcome.went_to_reserve { "The space went to root's reserve. " } else { "" }
  "{size(outcome.available)}, which is {size(goal.need - outcome.available)} short. {reserve}{why}"
}

// Only a file that has come back has a line that begins with `restore`.
pub fn Report.tell_of_listed(edit self, listed: ListedFile, outcome: destination.Outcome) {
  match outcome {
    :already_back => {}
    :restored(available) => {
      @restored += 1
      @note_change()
      verb = if @is_forecast { "would leave" } else { "now" }
      @line("restore {listed.path} ({size(listed.size)}): {verb} {size(available)}")
    }
    :left(obstacle) => {
      @still_away += 1
      @line("leave {listed.path}, {size(listed.size)}: {obstacle.message}")
    }
    :earlier_version(place) => {
      @still_away += 1
      @line("leave {listed.path}, {size(listed.size)}: an earlier version is at {place}")
    }
    :failed(Failure { message, is_halfway }) => {
      if is_halfway { @note_change() }
      @still_away += 1
      @line("FAILED {listed.path}: {message}")
    }
  }
}

pub fn Report.conclude_restore(edit self) {
  heading = if @is_forecast { "There would be" } else { "Listed files:" }
  @line("{heading} {@restored} restored, {@still_away} still away.")
}

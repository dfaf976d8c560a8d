// Takes the steps from the mildest up, until the disk has enough space.
import ./site { Site }
import ./steps { Facts, Reason, Step, assess, is_expendable }

// With `anyway`, it goes on to a more painful rung even though a milder step has failed.
pub data Goal { need: Size, anyway: Bool = false }

pub type Ending =
  | met
  | exhausted  // no step is left
  | blocked    // a step failed, and only more painful ones are left

pub data Outcome { ending: Ending, available: Size }

pub data Gain { expected: Size, measured: Int, available: Size }

pub type Event =
  | starting(Step, Facts)  // This is followed by one of the others, for the same step.
  | done(Step, Gain, note: Text)
  | left(Step, Reason, allocated: Size)
  | failed(Step, message: Text)

pub spec fn is_mildest_first(steps: [Step]) -> Bool {
  every later in 0..steps.size {
    every earlier in 0..later { steps[earlier].rank <= steps[later].rank }
  }
}

const no_answer = "the system gave no answer"

pub fn climb(steps: [Step], goal: Goal, tell: fn(Event)) -> Outcome {
  proved require is_mildest_first(steps)

  // Only a file that has just been seen to be unprotected, unlinked and closed is touched.
  claim before Site.carry_out(step, file) {
    last Site.look(step) returned :found(seen) and seen == file and is_expendable(file)
  }

  // Work stops as soon as the target is met, and the disk is measured anew before each step.
  claim before Site.carry_out(_, _) {
    last Site.space returned space and space.available < goal.need
  }

  claim before Site.carry_out(_, _) {
    after Site.carry_out returned _ { Site.space called }
  }

  claim if succeeds {
    last Site.space returned space
      and result.available == space.available
      and (result.ending is :met) == (space.available >= goal.need)
  }

  // Every milder step has been considered first, and taken if it would release anything.
  claim before Site.carry_out(step, _) {
    every other in steps {
      if other.rank < step.rank { Site.look(other) called }
    }
  }

  claim before Site.carry_out(step, _) {
    every Site.look(other) returned answer {
      if other.rank < step.rank
          and answer is :found(file)
          and assess(other.action, file) is :releases(_) {
        Site.carry_out(other, file) called
      }
    }
  }

  // A failure doesn't lead to a greater sacrifice, unless the operator says so.
  claim before Site.carry_out(step, _) {
    goal.anyway
      or every Site.carry_out(other, _) returned answer {
        if answer is :failed(_) { step.rank <= other.rank }
      }
  }

  // It doesn't say that nothing is left until it has considered everything.
  claim if succeeds and result.ending is :exhausted {
    every step in steps { Site.look(step) called }
  }

  var failed_rank: Int? = none
  for step in steps {
    invariant every Site.carry_out(other, _) returned answer {
      if answer is :failed(_) { failed_rank is some(rank) and rank <= other.rank }
    }

    space = Site.space()
    if space.available >= goal.need { return Outcome { ending: :met, available: space.available } }

    is_blocked = not goal.anyway and failed_rank is some(rank) and rank < step.rank
    match try_step(step, space, is_blocked, tell) {
      :finished => {}
      :failed => failed_rank = min(failed_rank else step.rank, step.rank)
      :blocked => return Outcome { ending: :blocked, available: space.available }
    }
  }

  available = Site.space().available
  Outcome { ending: if available >= goal.need { :met } else { :exhausted }, available }
}

type Attempt = finished | failed | blocked

fn try_step(step: Step, space: site.Space, is_blocked: Bool, tell: fn(Event)) -> Attempt {
  file = match Site.look(step) {
    :found(facts) => facts
    :gone => return :finished
    :failed(message) => return fail_step(step, message, tell)
    :timed_out | :canceled | :malformed => return fail_step(step, no_answer, tell)
  }

  expected = match assess(step.action, file) {
    :releases(bytes) => bytes
    :leave(reason) => {
      tell(:left(step, reason, file.allocated))
      return :finished
    }
  }

  if is_blocked { return :blocked }

  tell(:starting(step, file))
  match Site.carry_out(step, file) {
    :done(note) => {
      now = Site.space()
      gain = Gain { expected, measured: Int(now.free) - space.free, available: now.available }
      tell(:done(step, gain, note))
    }
    :left(reason) => tell(:left(step, reason, file.allocated))
    :failed(message) => return fail_step(step, message, tell)
    :timed_out | :canceled | :malformed => return fail_step(step, no_answer, tell)
  }

  :finished
}

fn fail_step(step: Step, message: Str, tell: fn(Event)) -> Attempt {
  tell(:failed(step, message))
  :failed
}

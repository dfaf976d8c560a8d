// Takes the steps from the mildest up, until the disk has enough space.
import ./gauge { Gain, Gauge }
import ./site { Failure, Site, Space }
import ./steps { Facts, Reason, Step, assess, is_expendable }

// With `anyway`, it goes on to a more painful rung even though a milder step has failed, and it
// goes on when steps gain nothing, or only refill root's reserve.
pub data Goal { need: Size, anyway: Bool = false }

pub type Ending =
  | met        // there are enough bytes
  | exhausted  // no step is left
  | blocked    // a step failed, and only more painful ones are left
  | fruitless  // several steps in a row gained far less than they should have
  | diverted   // the steps gained all that's needed, and the disk still has nothing

// `went_to_reserve` explains `diverted`, and may be true of another ending too.
pub data Outcome { ending: Ending, available: Size, went_to_reserve: Bool, is_out_of_inodes: Bool }

fn Outcome.new(ending: Ending, space: Space, gauge: Gauge, goal: Goal) -> Outcome {
  Outcome {
    ending,
    available: space.available,
    went_to_reserve: gauge.is_refilling_reserve(space, goal.need),
    is_out_of_inodes: space.is_out_of_inodes,
  }
}

// Bytes alone decide what's sacrificed, but the logger also has to be able to make a file.
pub fn Outcome.is_enough(self) -> Bool { @ending is :met and not @is_out_of_inodes }

pub type Event =
  | starting(Step, Facts)  // This is followed by `done`, `left` or `failed`, for the same step.
  | done(Step, note: Text)
  | measured(Gain)  // This follows `done`, unless the disk can't be measured.
  | left(Step, Reason, allocated: Size)
  | failed(Step, Failure)

pub spec fn is_mildest_first(steps: [Step]) -> Bool {
  every later in 0..steps.size {
    every earlier in 0..later { steps[earlier].rank <= steps[later].rank }
  }
}

// Whether the step has been considered at a moment when its file wasn't in use.
spec fn has_had_its_turn(step: Step) -> Bool {
  any Site.look(seen) returned answer {
    seen == step and not (answer is :found(file) and file.is_in_use())
  }
}

// Whether the step has had its turn, or has been put off because its file was in use.
spec fn is_considered(step: Step) -> Bool { has_had_its_turn(step) or was_in_use(step.path) }

spec fn was_in_use(path: Str) -> Bool {
  any Site.look(seen) returned answer {
    seen.path == path and answer is :found(file) and file.is_in_use()
  }
}

spec fn gains() -> Int { Gauge.check.calls.sum(call => call.result?.measured else 0) }

const no_answer = "the system gave no answer"

pub fn climb(steps: [Step], goal: Goal, tell: fn(Event)) -> Outcome {
  proved require is_mildest_first(steps)

  // Only a file that has just been seen to be unlinked and closed is touched, and only `archive`
  // touches a protected one, if it's old enough.
  claim before Site.carry_out(step, file) {
    last Site.look(step) returned :found(seen) and seen == file and is_expendable(step, file)
  }

  claim before Site.carry_out(step, _) { steps.has(step) }

  // Work stops as soon as the target is met, and the disk is measured anew before each step.
  claim before Site.carry_out(_, _) {
    last Site.space returned space and space.available < goal.need
  }

  claim before Site.carry_out(_, _) {
    after Site.carry_out returned _ { Site.space called }
  }

  claim if succeeds {
    last Site.space returned space
      and result.available == space.available
      and (result.ending is :met) == (space.available >= goal.need)
      and result.is_enough() == (space.available >= goal.need and not space.is_out_of_inodes)
  }

  // Every milder step has been considered first, and taken if it would release anything.
  claim before Site.carry_out(step, _) {
    every other in steps {
      if other.rank < step.rank { is_considered(other) }
    }
  }

  claim before Site.carry_out(step, _) {
    every Site.look(other) returned answer {
      if other.rank < step.rank and answer is :found(file) and assess(other, file) is :releases(_) {
        Site.carry_out(other, file) called
      }
    }
  }

  // No file suffers a more painful step just because it was in use when a milder one came.
  claim before Site.carry_out(step, _) {
    every other in steps {
      if other.rank < step.rank and other.path == step.path { has_had_its_turn(other) }
    }
  }

  // A failure doesn't lead to a greater sacrifice, unless the operator says so.
  claim before Site.carry_out(step, _) {
    goal.anyway
      or every Site.carry_out(other, _) returned answer {
        if answer is :failed(_) { step.rank <= other.rank }
      }
  }

  // Nor does a file that couldn't be looked at.
  claim before Site.carry_out(step, _) {
    goal.anyway
      or every Site.look(other) returned answer {
        if answer is not :found(_) | :gone { step.rank <= other.rank }
      }
  }

  // Nothing more is sacrificed once the gains add up to the target and the disk still has nothing.
  claim before Site.carry_out(_, _) {
    goal.anyway or (last Site.space returned space and space.available > 0) or gains() < goal.need
  }

  // It doesn't say that nothing is left until it has considered everything.
  claim if succeeds and result.ending is :exhausted {
    every step in steps { is_considered(step) }
  }

  var gauge = Gauge.new(), failed_rank: Int? = none
  var at = 0, highest_rank = 0
  var is_over = List.filled(steps.size, false), in_use = Set<Text>()
  while at < steps.size {
    invariant every Site.carry_out(other, _) returned answer {
      if answer is :failed(_) { failed_rank is some(rank) and rank <= other.rank }
    }

    invariant every Site.look(other) returned answer {
      if answer is not :found(_) | :gone { failed_rank is some(rank) and rank <= other.rank }
    }

    invariant every index in 0..steps.size {
      if is_over[index] { has_had_its_turn(steps[index]) }
    }

    invariant every index in 0..at { is_over[index] or in_use.has(steps[index].path) }
    invariant every path in in_use { was_in_use(path) }
    invariant gauge.gained == gains()

    // Each new rung begins with the milder steps that were put off, whose files may now be closed.
    step = steps[at]
    if step.rank > highest_rank {
      highest_rank = step.rank
      at = 0
      in_use = Set()
      continue
    }

    if is_over[at] or in_use.has(step.path) {
      at += 1
      continue
    }

    space = Site.space()
    if space.available >= goal.need { return Outcome(:met, space, gauge, goal) }

    is_blocked = failed_rank is some(rank) and rank < step.rank
    halt: Ending? = if goal.anyway {
      none
    } else if is_blocked {
      :blocked
    } else if gauge.is_refilling_reserve(space, goal.need) {
      :diverted
    } else if gauge.has_lost_hope() {
      :fruitless
    } else {
      none
    }

    attempt = try_step(step, halt, tell)
    is_over[at] = attempt is not :put_off
    at += 1
    match attempt {
      :skipped => {}
      :put_off => in_use.add(step.path)
      :done(expected) => tell(:measured(gauge.check(space, expected, goal.need)))
      :failed(failure) => {
        failed_rank = min(failed_rank else step.rank, step.rank)
        tell(:failed(step, failure))
      }
      :halted(ending) => return Outcome(ending, space, gauge, goal)
    }
  }

  space = Site.space()
  Outcome(if space.available >= goal.need { :met } else { :exhausted }, space, gauge, goal)
}

type Attempt = skipped | put_off | done(expected: Size) | failed(Failure) | halted(Ending)

// A reason to halt only ends the climb at a step that would sacrifice something.
fn try_step(step: Step, halt: Ending?, tell: fn(Event)) -> Attempt {
  file = match Site.look(step) {
    :found(facts) => facts
    :gone => return :skipped
    :failed(message) => return :failed(Failure { message })
    :timed_out | :canceled | :malformed => return :failed(Failure { message: no_answer })
  }

  expected = match assess(step, file) {
    :releases(bytes) => bytes
    :leave(reason) => {
      tell(:left(step, reason, file.allocated))
      return if file.is_in_use() { :put_off } else { :skipped }
    }
  }

  if halt is some(ending) { return :halted(ending) }

  tell(:starting(step, file))
  match Site.carry_out(step, file) {
    :done(note) => {
      tell(:done(step, note))
      :done(expected)
    }
    :no_room => {
      tell(:left(step, :no_room, file.allocated))
      :skipped
    }
    :failed(failure) => :failed(failure)
    :timed_out | :canceled | :malformed => :failed(Failure { message: no_answer, is_halfway: true })
  }
}

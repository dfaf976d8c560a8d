// Checks what each step really gained. Some file systems release space a little late, and some
// never do, as when a snapshot or a program other than the logger still has the file.
import ./site { Site, Space }

// `measured` is what's left once the run's record has taken `recorded`.
pub data Gain { expected: Size, measured: Int, recorded: Int, available: Size }

pub fn Gain.released(self) -> Int { @measured + @recorded }

pub fn Gain.is_poor(self) -> Bool { 2 * @released() < @expected }

const max_waits = 25  // about five seconds
const worth_a_wait = 1 << 20
const max_fruitless_steps = 3

pub type Gauge {
  due: Int = 0,  // the free space that the disk should come to, once it has released everything
  fruitless_steps: Int = 0,
  pub readonly gained: Int = 0,  // by all of the steps so far
}

pub fn Gauge.new() -> Gauge { Gauge {} }

// Whether further steps are likely to be sacrifices for nothing.
pub fn Gauge.has_lost_hope(self) -> Bool { @fruitless_steps >= max_fruitless_steps }

// Whether the steps have gained all that's needed, and none of it has reached the logger.
pub fn Gauge.is_refilling_reserve(self, now: Space, need: Size) -> Bool {
  now.available == 0 and 0 < need <= @gained
}

pub fn Gauge.check(edit self, before: Space, expected: Size, need: Size) -> Gain {
  // It doesn't stand still once the logger has been seen to take what the step was worth.
  claim before Site.settle() {
    Site.space.calls[0].result is some(first)
      and last Site.space returned latest
      and first.free - latest.free < expected
  }

  var now = Site.space()
  recorded = if (before.record_room, now.record_room) is (some(had), some(has)) {
    has - had
  } else {
    0
  }

  @due = max(@due, before.free) + expected - recorded
  free_at_first = now.free
  for _ in 0..max_waits {
    if not @should_wait(now, need) or free_at_first - now.free >= expected { break }
    _ = Site.settle()  // However it ends, the measure that follows decides.
    now = Site.space()
  }

  gain = Gain {
    expected,
    measured: Int(now.free) - before.free,
    recorded,
    available: now.available,
  }

  @gained += gain.measured
  if not gain.is_poor() { @fruitless_steps = 0 }
  if @should_wait(now, need) {
    @due = 0
    if gain.is_poor() { @fruitless_steps += 1 }
  }

  gain
}

// It waits if the missing space would meet the target, so that a slow disk costs no extra file. A
// small amount is otherwise left to add up, since the logger's own writes could account for it.
fn Gauge.should_wait(self, now: Space, need: Size) -> Bool {
  missing = @due - now.free
  now.available < need and missing >= min(worth_a_wait, need - now.available)
}

import ./steps { Facts, Step }

// A disk whose logger takes `writing` bytes in each pause. A step's `gain` comes after `delay`
// pauses.
type BusyDisk { free: Size = 1000, writing: Size, gain: Size, delay: Int, pauses: Int = 0 }

BusyDisk is Site {
  fn space(self) -> Space { Space { available: @free, free: @free } }

  fn settle(edit self) -> Site.settle {
    @pauses += 1
    @free -= @writing
    if @pauses == @delay { @free += @gain }
    :done
  }

  fn look(self, _step: Step) -> Site.look { :gone }

  fn carry_out(self, _step: Step, _file: Facts) -> Site.carry_out { :no_room }
}

// Checks a step whose gain would just meet the target.
fn check_step(edit gauge: Gauge, edit disk: BusyDisk) {
  before = disk.space()
  expected = disk.gain
  _ = with Site = edit disk { gauge.check(before, expected, need: before.available + 1) }
}

test "a wait ends early just if the target is met, or the logger has taken the step's worth" {
  var gauge = Gauge.new()
  var disk = BusyDisk { writing: each(0..=4), gain: each(1, 4, 30, 200), delay: each(1..=26) }
  check_step(edit gauge, edit disk)

  fallen = 1000 - disk.free
  expect fallen < disk.gain + disk.writing and disk.pauses <= 25
  expect disk.pauses == 25 or fallen < 0 or fallen >= disk.gain
}

test "a wait that the logger ends counts as one that ran out" {
  var gauge = Gauge.new(), disk = BusyDisk { writing: 5, gain: 5, delay: 99 }
  for step in 1..=3 {
    check_step(edit gauge, edit disk)
    expect disk.pauses == step and gauge.due == 0 and gauge.has_lost_hope() == (step == 3)
  }
}

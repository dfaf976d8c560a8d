const log = Facts {
  id: FileId { device: 1, inode: 7 },
  size: 40_000,
  allocated: 40_960,
  landing: 0,
}

const day = 86_400

fn step_to(action: Action) -> Step {
  Step { rank: 0, action, path: "a.log", starting_point: FileTime.from_seconds(100 * day, 5) }
}

test "a file counts for its blocks, and not for its length" {
  action = each(Action.delete, Action.move, Action.archive(1))
  expect assess(step_to(action), log) == :releases(40_960)
  expect assess(step_to(action), Facts { ..log, size: 1 << 60, allocated: 4096 }) == :releases(4096)
  expect assess(step_to(action), Facts { ..log, size: 1 << 60, allocated: 0 }) == :leave(:too_small)
}

test "a shortened file counts for the whole blocks that it loses" {
  expect assess(step_to(:shorten(0)), log) == :releases(40_960)
  expect assess(step_to(:shorten(4096)), log) == :releases(36_864)
  expect assess(step_to(:shorten(4097)), log) == :releases(32_768)
  expect assess(step_to(:shorten(19_999)), log) == :releases(20_480)
  expect assess(step_to(:shorten(20_000)), log) == :leave(:too_small)
  expect assess(step_to(:shorten(10)), Facts { ..log, size: 4000, allocated: 4096 })
    == :leave(:too_small)
}

test "a file with holes isn't shortened if that would fill them" {
  expect assess(step_to(:shorten(10_000)), Facts { ..log, allocated: 4096 }) == :leave(:too_small)
}

test "a file with a hole counts only for what comes after its landing" {
  holed = Facts { ..log, size: 81_920 + 40_000, landing: 81_920 }
  expect assess(step_to(:shorten(4096)), holed) == :releases(36_864)
  expect assess(step_to(:shorten(4096)), Facts { ..holed, allocated: 122_880 }) == :releases(36_864)
  expect assess(step_to(:shorten(20_000)), holed) == :leave(:too_small)
  expect assess(step_to(:shorten(4096)), Facts { ..holed, landing: none }) == :leave(:holes)
}

test "a file that's protected, linked or open is left alone by every action" {
  action = each(Action.delete, Action.move, Action.shorten(0))
  expect assess(step_to(action), Facts { ..log, is_protected: true }) == :leave(:protected)
  expect assess(step_to(action), Facts { ..log, links: 2 }) == :leave(:linked)
  expect assess(step_to(action), Facts { ..log, is_held_by_logger: true }) == :leave(:held)
  expect assess(step_to(action), Facts { ..log, is_being_written: true }) == :leave(:being_written)
}

test "archive takes a protected file, but no other that a move would leave" {
  step = step_to(:archive(1))
  reading = Facts { ..log, is_protected: true }
  expect assess(step, reading) == :releases(40_960)
  expect assess(step, Facts { ..reading, is_off_limits: true }) == :leave(:protected)
  expect assess(step, Facts { ..reading, is_link_target: true }) == :leave(:link_target)
  expect assess(step, Facts { ..reading, is_last_match: true }) == :leave(:last_match)
  expect assess(step, Facts { ..reading, links: 2 }) == :leave(:linked)
  expect assess(step, Facts { ..reading, is_held_by_logger: true }) == :leave(:held)
  expect assess(step, Facts { ..reading, is_being_written: true }) == :leave(:being_written)
}

test "a file is old enough only if it's more than its days old, if only by a nanosecond" {
  step = step_to(:archive(30))
  expect step.is_old_enough(FileTime.from_seconds(70 * day, 4))
  expect step.is_old_enough(FileTime.from_seconds(Int.min_value()))
  expect not step.is_old_enough(FileTime.from_seconds(70 * day, 5))
  expect not step.is_old_enough(FileTime.from_seconds(Int.max_value()))
  expect assess(step_to(:archive(Int.max_value())), log) == :leave(:too_young)
}

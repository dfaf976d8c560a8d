const log = Facts {
  id: FileId { device: 1, inode: 7 },
  size: 40_000,
  allocated: 40_960,
  landing: 0,
}

test "a file counts for its blocks, and not for its length" {
  action = each(Action.delete, Action.move)
  expect assess(action, log) == :releases(40_960)
  expect assess(action, Facts { ..log, size: 1 << 60, allocated: 4096 }) == :releases(4096)
  expect assess(action, Facts { ..log, size: 1 << 60, allocated: 0 }) == :leave(:too_small)
}

test "a shortened file counts for the whole blocks that it loses" {
  expect assess(:shorten(0), log) == :releases(40_960)
  expect assess(:shorten(4096), log) == :releases(36_864)
  expect assess(:shorten(4097), log) == :releases(32_768)
  expect assess(:shorten(19_999), log) == :releases(20_480)
  expect assess(:shorten(20_000), log) == :leave(:too_small)
  expect assess(:shorten(10), Facts { ..log, size: 4000, allocated: 4096 }) == :leave(:too_small)
}

test "a file with holes isn't shortened if that would fill them" {
  expect assess(:shorten(10_000), Facts { ..log, allocated: 4096 }) == :leave(:too_small)
}

test "a file with a hole counts only for what comes after its landing" {
  holed = Facts { ..log, size: 81_920 + 40_000, landing: 81_920 }
  expect assess(:shorten(4096), holed) == :releases(36_864)
  expect assess(:shorten(4096), Facts { ..holed, allocated: 122_880 }) == :releases(36_864)
  expect assess(:shorten(20_000), holed) == :leave(:too_small)
  expect assess(:shorten(4096), Facts { ..holed, landing: none }) == :leave(:holes)
}

test "a file that's protected, linked or open is left alone by every action" {
  action = each(Action.delete, Action.move, Action.shorten(0))
  expect assess(action, Facts { ..log, is_protected: true }) == :leave(:protected)
  expect assess(action, Facts { ..log, links: 2 }) == :leave(:linked)
  expect assess(action, Facts { ..log, is_held_by_logger: true }) == :leave(:held)
  expect assess(action, Facts { ..log, is_being_written: true }) == :leave(:being_written)
}

fn estimate(log_size: Size, printed: Size = 0) -> Estimate {
  Estimate.new(LogEnd { size: log_size, block_size: 4096 }, printed)
}

test "an entry takes only the blocks that the log hasn't got yet" {
  expect estimate(0).room() == 4096 and estimate(4096).room() == 4096
  expect estimate(4096 - frame_size).room() == 0
  expect estimate(4096 - frame_size, printed: 1).room() == 4096
}

test "a step that's passed over in silence takes no room" {
  step = Step { rank: 0, action: :delete, path: "a.tmp" }
  file = Facts { id: steps.FileId { device: 1, inode: 1 }, size: 1, allocated: 4096 }
  var reckoned = estimate(4096 - frame_size)
  reckoned.add_step(step, Facts { ..file, is_protected: true })
  expect reckoned.room() == 0

  reckoned.add_step(step, file)
  expect reckoned.room() == 4096
}

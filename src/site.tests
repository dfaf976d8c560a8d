import system { FakeDisk }
import unix { DiskSpace }

with Fs, Disk, FileInfo, FileControl = FakeDisk.new()

const nearly_full = DiskSpace { total: 1000, free: 30, available: 0, files: 9, files_free: 9 }

test "root's reserve counts only if the plan says so" {
  counts_reserve = each(false, true)
  FileInfo.disk_space.answer_next(:ok(nearly_full))
  expect measure(".", counts_reserve)
    == Space { available: if counts_reserve { 30 } else { 0 }, free: 30 }
}

test "a disk that doesn't report its space isn't taken to be full" {
  FileInfo.disk_space.answer_next(:ok(DiskSpace { ..nearly_full, total: 0, free: 0 }))
  expect measure(".") fails io.Error { reason: :unsupported, .. }
}

import system { FakeDisk }
import unix { DiskSpace }

with Fs, Disk, FileInfo, FileControl = FakeDisk.new()

const nearly_full = DiskSpace { total: 1000, free: 30, available: 0, files: 9, files_free: 9 }

test "root's reserve counts only if the plan says so" {
  counts_reserve = each(false, true)
  FileInfo.disk_space.answer_next(:ok(nearly_full))
  expect measure(".", counts_reserve)
    == Space { available: if counts_reserve { 5 } else { 0 }, free: 30 }
}

test "a disk that doesn't report its space isn't taken to be full" {
  FileInfo.disk_space.answer_next(:ok(DiskSpace { ..nearly_full, total: 0, free: 0 }))
  expect measure(".") fails io.Error { reason: :unsupported, .. }
}

type Megabytes = Size where 20 <= it <= 2000
type Percent = Size where it <= 10

test "on ext4, what counts is what the logger can write, or a little less" (
  size: Megabytes,
  overhead: Percent,
  reserved: Percent,
  unused: Percent,
  is_root: Bool,
) {
  // This is how Linux works out an ext4 disk's space.
  bytes = size * 1_000_000
  kept_from_root = min(bytes / 50, 4096 * 4096)
  free = bytes * unused / 100
  for_root = max(free - kept_from_root, 0)
  for_others = max(for_root - bytes * reserved / 100, 0)
  total = bytes - bytes * overhead / 100
  FileInfo.disk_space.answer_next(:ok(DiskSpace {
    ..nearly_full,
    total,
    free,
    available: for_others,
  }))

  counted = measure(".", counts_reserve: is_root).available
  if is_root {
    expect max(for_others, for_root - 4_000_000) <= counted <= for_root
  } else {
    expect counted == for_others
  }
}

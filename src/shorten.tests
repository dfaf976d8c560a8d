import system { FakeDisk }

with Fs, Disk, FileInfo, FileControl = FakeDisk.new()

fn shortened(contents: [u8], keep: Size) -> List<u8> {
  io.save("log", contents)
  Fs.free_bytes = 0
  keep_end(io.open_to_write("log"), contents.size, keep)
  io.read("log")
}

test "it starts at a whole line" {
  expect shortened("one\ntwo\nthree\nfour\n", 7) == "four\n".bytes
}

test "a line that just fits is kept" {
  expect shortened("first line\na\nbc\n", 5) == "a\nbc\n".bytes
}

test "a long line is cut rather than lost" { expect shortened("0123456789\n", 4) == "789\n".bytes }
test "it can keep nothing" { expect shortened("one\n", 0).is_empty() }

test "what's kept is the end of the file" (dropped: List<u8>, end: List<u8>) {
  kept = shortened(concat([dropped, "x".repeat(end.size + 1), end]), end.size)
  expect end.ends_with(kept) and kept.size >= end.size / 2
}

test "a file that has grown isn't cut" {
  io.save("log", "0123456789 and more")
  expect keep_end(io.open_to_write("log"), 10, 4) fails io.Error { reason: :changed, .. }
  expect io.read_text("log").ends_with("6789 and more")
}

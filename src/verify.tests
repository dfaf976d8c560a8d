import system { FakeDisk }

with Fs, Disk, FileInfo, FileControl = FakeDisk.new()

fn compare(first: [u8], second: [u8]) -> Bool {
  io.save("first", first)
  io.save("second", second)
  have_same_bytes(io.open("first"), io.open("second"))
}

test "a copy that's longer or shorter differs" {
  expect compare("", "") and compare("abc", "abc")
  expect not compare("abc", "ab") and not compare("ab", "abc")
}

test "one wrong byte is found, on either side of a chunk's end" {
  good = List.filled(chunk_size + 2, u8(7))
  var bad = copy good
  bad[each(0, chunk_size - 1, chunk_size, chunk_size + 1)] = 8
  expect not compare(good, bad)
}

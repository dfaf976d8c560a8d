import system { FakeDisk }
import ./shorten
import ./steps { FileId, Step, assess }

with Fs, Disk, FileInfo, FileControl = FakeDisk.new()

const block = 512

// `zeros` have been written, so they take space, and a `hole` doesn't.
type Block = lines | zeros | hole

// Makes the file "log". It has `reserved` more blocks past its end.
fn make(blocks: [Block], reserved: Size = 0) -> Facts {
  log = io.open_to_write("log")
  log.resize(blocks.size * block)
  for index, kind in blocks {
    if kind is :lines {
      log.write_at(index * block, "{index.zero_pad(7)}\n".repeat(block / 8))
    }

    if kind is :zeros { log.write_at(index * block, List.filled(block, u8(0))) }
  }

  Facts {
    id: FileId { device: 1, inode: 1 },
    size: blocks.size * block,
    allocated: (blocks.count(kind => kind is not :hole) + reserved) * block,
    block_size: block,
  }
}

fn landing_in(blocks: [Block], keep: Size, reserved: Size = 0) -> Size? {
  file = make(blocks, reserved)
  find(io.open("log"), file, keep)
}

const lines = List.filled(5, Block.lines)

test "it's the start of a file with no holes" { expect landing_in(lines, 1000) == 0 }

test "it's just past a leading hole, even if reserved blocks hide that from the count" {
  expect landing_in([Block.hole, :hole] + lines, 1000, reserved: each(0, 1, 2, 100)) == 1024
}

test "data that's too short for the copy is passed over" {
  expect landing_in([Block.lines, :hole] + lines, each(0, 1, 512)) == 0
  expect find(io.open("log"), make([Block.lines, :hole] + lines), 513) == 1024
}

test "there's none unless the copy fits before the part that's kept" {
  holed = List.filled(20, Block.hole) + lines
  expect landing_in(holed, 1279, reserved: each(0, 100)) == 10_240
  expect landing_in(holed, 1280, reserved: each(0, 100)) is none
}

test "a file of written zeros is shortened from its start" {
  expect landing_in(List.filled(5, Block.zeros), 1000) == 0
}

test "a long hole isn't read through" {
  _ = landing_in(List.filled(500, Block.hole) + lines, 1000)
  expect Disk.read_at.calls.size == 3
}

type Keep = Size where it <= 4 * block

test "wherever the holes are, shortening needs no space and keeps the end" (
  blocks: List<Block>,
  keep: Keep,
) {
  found = make(blocks)
  file = Facts { ..found, landing: find(io.open("log"), found, keep) }
  if assess(Step { rank: 0, action: :shorten(keep), path: "log" }, file) is :leave(_) {
    expect blocks.has(:hole) or blocks.has(:zeros) or file.size <= 2 * keep + block
    return
  }

  before = io.read("log")
  landing = file.landing else panic("it can be shortened")
  Fs.free_bytes = 0
  shorten.keep_end(io.open_to_write("log"), file.size, keep, landing)

  after = io.read("log")
  expect after[..landing] == before[..landing]
  expect before.ends_with(after[landing..]) and keep / 2 <= after.size - landing <= keep
}

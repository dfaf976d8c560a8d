// Finds the place in a file that its newest part can be copied to without taking a new block.
//
// That's its start, unless there's a hole there, as there is in a log after logrotate's
// copytruncate. A hole has no blocks, so a write to it needs free space. Stet can't ask where the
// holes are, but a hole reads as zeros, so a block that holds any other byte is really there.
import io
import ./steps { Facts, can_shorten }

// Some file systems report a larger block than the one that they make holes of.
const largest_block = 4096

// Whether the block with this number holds a byte that a hole couldn't.
spec fn has_data(contents: [u8], number: Int, block: Int) -> Bool {
  any at in 0..contents.size {
    number * block <= at < (number + 1) * block and contents[at] != 0
  }
}

// Returns the offset of `keep` bytes that are all on the disk, and end before the last `keep`.
pub fn find(opened: io.File, file: Facts, keep: Size) -> Size? {
  claim never uses files except [files.read]
  claim if succeeds and result is some(start) { start + keep < file.size - keep }

  // Each block that the copy would touch holds data, if nothing changes the file meanwhile.
  claim every contents: List<u8> {
    if succeeds and result is some(start) and io.holds(opened.name, contents) {
      block = min(file.block_size, largest_block)
      (start == 0 and has_blocks_for_its_length(file))
        or every at in start..start + keep { has_data(contents, at / block, block) }
    }
  }

  size = Size.of(file.size) else fail opened.error(:too_large)
  block = min(file.block_size, largest_block)

  // A hole can be far longer than the disk, so what's known to be missing isn't read through.
  past_holes = max(size - file.allocated, 0) / block

  var first = 0, next = 0
  while can_shorten(size - first * block, keep) {
    invariant 0 <= first <= next
    invariant every contents: List<u8> {
      if io.holds(opened.name, contents) {
        every number in first..next { has_data(contents, number, block) }
      }
    }

    if (next - first) * block >= keep { return first * block }

    bytes = opened.read_exact(next * block, min(block, size - next * block))
      else fail opened.error(:changed)
    next += 1
    if bytes.all(byte => byte == 0) {
      first = max(next, past_holes)
      next = first
    }
  }

  if can_shorten(size, keep) and has_blocks_for_its_length(file) { 0 } else { none }
}

// Then its zeros are taken to have been written. A few blocks more are the file system's own map of
// the file. Many more were reserved past its end, and could hide a hole.
fn has_blocks_for_its_length(file: Facts) -> Bool {
  claim never panics

  0 <= file.size <= file.allocated
    and file.allocated - file.size <= file.size / 100 + 2 * largest_block
}

// Cuts a file down to its newest part, in place, since there's no room for a second file.
import io
import ./steps { can_shorten }

const chunk_size = 1 << 20

// The first line is dropped if it's been cut, unless that would cost more than this.
const longest_partial_line = 4096

// The end is copied to `landing`, and only then is the file cut. So after a crash or a failure the
// file still ends as it did, and running this again finishes the job.
pub fn keep_end(file: io.File, size: Size, keep: Size, landing: Size = 0) {
  require can_shorten(size - landing, keep)

  // Nothing is written over the part that's kept, and the cut waits until its copy is durable.
  claim before io.File.write_at(_, at, bytes) { at + bytes.size < size - keep }
  claim before io.File.resize(_, _) {
    after io.File.write_at returned _ { io.File.sync returned _ }
  }

  // It writes only to the landing, and never makes the file longer.
  claim before io.File.write_at(_, at, bytes) {
    landing <= at and at + bytes.size <= landing + keep
  }

  claim before io.File.resize(_, length) { landing + keep / 2 <= length <= landing + keep }
  claim never uses files except [files.read, io.File.write_at, io.File.sync, io.File.resize]

  // Each byte before the cut has been written, with the one that was as far from the old end.
  claim before io.File.write_at(_, at, bytes) {
    last first_kept_byte returned start
      and last io.File.read_exact(_, from, _) returned some(chunk)
      and chunk == bytes
      and from - start == at - landing
  }

  claim before io.File.resize(_, length) {
    last first_kept_byte returned start
      and length - landing == size - start
      and every place in landing..length {
        any io.File.write_at(_, at, bytes) returned _ { at <= place < at + bytes.size }
      }
  }

  start = first_kept_byte(file, size, keep)
  for from in start..size by chunk_size {
    chunk = file.read_exact(from, min(chunk_size, size - from)) else fail file.error(:changed)
    file.write_at(landing + from - start, chunk)
  }

  file.sync()
  if file.size() != size { fail file.error(:changed) }  // The cut would lose what was added.
  file.resize(landing + size - start)
  file.sync()
}

// Whether `keep_end` would keep something, and all of it zeros. A log ends that way if its logger
// sets its length in advance.
pub fn would_keep_only_zeros(file: io.File, size: Size, keep: Size) -> Bool {
  require keep < size
  claim never uses files except [files.read]
  claim if succeeds and keep == 0 { not result }
  claim every contents: List<u8> {
    if succeeds and keep > 0 and io.holds(file.name, contents) {
      last first_kept_byte returned start
        and result == every at in start..size { contents.get(at) == 0 }
    }
  }

  if keep == 0 { return false }
  start = first_kept_byte(file, size, keep)
  for from in start..size by chunk_size {
    chunk = file.read_exact(from, min(chunk_size, size - from)) else fail file.error(:changed)
    if chunk.any(byte => byte != 0) { return false }
  }

  true
}

fn first_kept_byte(file: io.File, size: Size, keep: Size) -> Int {
  require keep < size
  claim if succeeds {
    size - keep <= result <= size - keep + min(keep / 2, longest_partial_line)
  }

  last_dropped = size - keep - 1
  nearby = file.read_exact(last_dropped, 1 + min(keep / 2, longest_partial_line))
    else fail file.error(:changed)
  last_dropped + 1 + (nearby.find('\n') else 0)
}

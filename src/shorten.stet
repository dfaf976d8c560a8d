// Cuts a file down to its newest part, in place, since there's no room for a second file.
import io
import ./steps { can_shorten }

const chunk_size = 1 << 20

// The first line is dropped if it's been cut, unless that would cost more than this.
const longest_partial_line = 4096

// The end is copied to `landing`, and only then is the file cut. So after a crash or a failure the
// file still ends as it did, and running this again finishes the job.
pub fn keep_end(file: io.File, size: Size, keep: Size, landing: Size = 0) {
  require can_shorten(size - landing, keep)

  // Nothing is written over the part that's kept, and the cut waits until its copy is durable.
  claim before io.File.write_at(_, at, bytes) { at + bytes.size < size - keep }
  claim before io.File.resize(_, _) {
    after io.File.write_at returned _ { io.File.sync returned _ }
  }

  start = first_kept_byte(file, size, keep)
  for from in start..size by chunk_size {
    chunk = file.read_exact(from, min(chunk_size, size - from)) else fail file.error(:changed)
    file.write_at(landing + from - start, chunk)
  }

  file.sync()
  if file.size() != size { fail file.error(:changed) }  // The cut would lose what was added.
  file.resize(landing + size - start)
  file.sync()
}

fn first_kept_byte(file: io.File, size: Size, keep: Size) -> Int {
  require keep < size
  claim if succeeds {
    size - keep <= result <= size - keep + min(keep / 2, longest_partial_line)
  }

  last_dropped = size - keep - 1
  nearby = file.read_exact(last_dropped, 1 + min(keep / 2, longest_partial_line))
    else fail file.error(:changed)
  last_dropped + 1 + (nearby.find('\n') else 0)
}

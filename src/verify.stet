// Compares a copy with its original.
import exec { Exec }
import io
import sha256 { Sha256 }
import ./listing { Checksum, ListedFile }

const chunk_size = 1 << 20

pub fn have_same_bytes(original: io.File, duplicate: io.File) -> Bool {
  // Whatever the two files hold, if nothing changes them meanwhile, the answer is right.
  claim never uses files except [files.read]
  claim every first: List<u8> {
    every second: List<u8> {
      if succeeds and io.holds(original.name, first) and io.holds(duplicate.name, second) {
        result == (first == second)
      }
    }
  }

  size = original.size()
  if duplicate.size() != size { return false }

  var at = 0
  while at < size {
    invariant 0 <= at <= size
    invariant every first: List<u8> {
      every second: List<u8> {
        if io.holds(original.name, first) and io.holds(duplicate.name, second) {
          first[..at] == second[..at]
        }
      }
    }

    count = min(chunk_size, size - at)
    expected = original.read_exact(at, count) else fail original.error(:changed)
    if duplicate.read_exact(at, count) != expected { return false }
    at += count
  }

  true
}

pub fn checksum(file: io.File) -> Checksum {
  claim never uses files except [files.read]
  claim every contents: List<u8> {
    if succeeds and io.holds(file.name, contents) { result == sha256.sha256(contents) }
  }

  size = file.size()
  var hash = Sha256.new(), at = 0
  while at < size {
    invariant every contents: List<u8> {
      if io.holds(file.name, contents) { hash.has_input(contents[..at]) }
    }

    count = min(chunk_size, size - at)
    hash.add(file.read_exact(at, count) else fail file.error(:changed))
    at += count
  }

  hash.digest()
}

pub fn has_listed_contents(folder: io.Folder, path: Str, listed: ListedFile) -> Bool {
  folder.stat(path) is some(found)
    and found.kind is :file
    and found.size == listed.size
    and checksum(folder.open(path)) == listed.checksum
}

// Linux would answer a read of a new file from memory, which says nothing about the drive. This has
// it forget a file that's been synced, through GNU dd, since Stet has no call for that. Returns
// false if it couldn't.
pub fn evict_from_memory(file: io.File) -> Bool {
  :ok(input) = Exec.from_file(file.handle, 0) else return false
  start = exec.Start { input: :conn(input.id()), input_permit: exec.any_input() }
  run = exec.run("/bin/dd iflag=nocache count=0 status=none", start, timeout: 1m) catch _ {
    return false
  }

  run.output_if_ok() is not none
}

// The spare drive, where moved files go. Nothing that's already on it is ever replaced.
import file_details
import io
import ./attributes
import ./devices
import ./listing { ListedFile, Mode, OwnerId }
import ./site { measure }
import ./verify

const moved_folder = "moved"
const partial_copy = ".relief-partial"

// The likeliest cause of either is a mount point whose drive isn't plugged in.
pub table Unsuitable | message: Str {
  same_disk          | "it's on the full disk itself"
  in_memory          | "it's in memory, which a restart would empty"
}

pub fn check(root: Path, full_device: Int) {
  device = file_details.metadata_of(io.Folder.open_to_read(root)).device
  if device == full_device { fail Unsuitable.same_disk }
  if devices.is_in_memory(device) { fail Unsuitable.in_memory }
}

// `source` is the full path of the plan's folder, since several folders may share a drive.
pub type Spare { root: Path, folder: io.Folder, lock: io.Lock, source: Text }

pub fn Spare.open(root: Path, source: Str) -> Spare {
  folder = io.Folder.open_to_edit(root)
  lock = folder.lock(wait: 0s)
  folder.remove(partial_copy)  // A run that was killed may have left it.
  Spare { root, folder, lock, source }
}

// `name` is for the report, and `copy_name` is its path from the top of the drive.
pub data Stored { name: Text, copy_name: Text, was_read_from_drive: Bool }

pub data NoRoom {}

// The failure for a new copy that didn't read back as it was written.
pub data Mismatch { name: Text }

// Succeeds only once the drive durably holds a copy that has been compared with the original. One
// that an interrupted run left will do. If another file has the name, a number is added to it.
pub fn Spare.store(self, original: io.File, path: Str) -> Stored {
  claim if succeeds {
    last verify.have_same_bytes(original: original) returned true
  }

  // Only a file on another disk counts as a copy, so the original never does.
  claim before verify.have_same_bytes(_, compared) {
    any io.File.stat(first) returned source {
      first.name == original.name and any io.File.stat(second) returned duplicate {
        second.name == compared.name and duplicate.device != source.device
      }
    }
  }

  @make_parents("{moved_folder}/{path}")
  var name = "{moved_folder}/{path}", number = 0
  while @folder.stat(name) is some(taken) {
    if taken.kind is :file
        and taken.size == original.size()
        and @verified(original, name) is some(stored) {
      return stored
    }

    number += 1
    name = "{moved_folder}/{path}.{number}"
  }

  if original.size() > measure(@root).available { fail NoRoom {} }
  @write_copy(original, name) catch e {
    @folder.remove(partial_copy)
    if e.reason is :full { fail NoRoom {} }
    fail e
  }

  if @verified(original, name) is some(stored) { return stored }
  @folder.remove(name)
  fail Mismatch { name: @folder.name_of(name) }
}

// Each is made by itself, since that syncs its name even if a run that was killed made it.
fn Spare.make_parents(self, name: Str) {
  for at, byte in name.bytes {
    if byte == '/' { @folder.make_folders(name[..at]) }
  }
}

fn Spare.write_copy(self, original: io.File, name: Str) {
  details = file_details.metadata_of(original)
  duplicate = @folder.create_new(partial_copy, replacing: none, mode: 0o600)
  original.read_with(chunk => duplicate.add(chunk))
  attributes.set_on_copy(duplicate, details)
  duplicate.sync()
  duplicate.close()
  @folder.rename_new(partial_copy, name)
}

// Returns none if the file called `name` differs from the original, or is on the same disk.
fn Spare.verified(self, original: io.File, name: Str) -> Stored? {
  claim before verify.have_same_bytes(_, compared) {
    io.Folder.sync(path: name) returned _ and any io.Folder.open(_, path) returned opened {
      path == name and opened.name == compared.name
    }
  }

  @folder.sync(name)
  @folder.sync(name.cut_last('/').0)
  duplicate = @folder.open(name)
  if duplicate.stat().device == original.stat().device { return none }

  was_read_from_drive = verify.evict_from_memory(duplicate)
  if not verify.have_same_bytes(original, duplicate) { return none }
  Stored { name: @folder.name_of(name), copy_name: name, was_read_from_drive }
}

// It describes the original, since the drive may not have kept the copy's time, owner or mode.
pub fn Spare.describe(self, original: io.File, path: Str, stored: Stored) -> ListedFile {
  details = file_details.metadata_of(original)
  ListedFile {
    date: Clock.now(),
    folder: @source,
    path,
    copy_name: stored.copy_name,
    size: original.size(),
    checksum: verify.checksum(original),
    modified: details.modified,
    user: OwnerId.of(details.user) else fail original.error(:invalid),
    group: OwnerId.of(details.group) else fail original.error(:invalid),
    mode: Mode.of(details.mode) else fail original.error(:invalid),
  }
}

// The line is durable once this returns. If a crash cut the last one short, this begins a new one.
pub fn Spare.add_to_list(self, listed: ListedFile) {
  claim never uses files except [io.Folder.append_lines]

  @folder.append_lines(listing.file_name, listed.line())
}

// The real Site, where the ladder's files are deleted, moved and shortened. The only other changes
// to the full disk are a restore's, in real_folder.stet, and the record's, in record.stet.
import file_details
import io
import tasks
import unix { FileControl }
import ./landing
import ./listing
import ./loggers { Loggers }
import ./record
import ./report { size }
import ./shorten
import ./site { Failure, Site, Space, measure, no_spare }
import ./spare { Mismatch, NoRoom, Spare, Stored }
import ./steps { BlockSize, Facts, FileId, Step, assess, depends_on_contents }
import ./survey { Survey }
import ./verify

// A Folder follows no link, so one that's swapped in can't lead a step to another file.
pub data FullDisk {
  root: Path,
  counts_reserve: Bool,
  keeps_record: Bool,
  folder: io.Folder,
  survey: Survey,
  loggers: Loggers,
  spare: Spare?,
}

pub FullDisk is Site {
  fn space(self) -> Space {
    space = measure(@root, @counts_reserve)
    if not @keeps_record { return space }

    // A record that can't be looked at is no reason to stop.
    end = record.find_end(@folder) catch _ { return space }
    Space { ..space, record_room: end.room() }
  }

  // Not every file system can be synced as a whole, and then the pause has to do.
  fn settle(self) -> Site.settle {
    _ = FileControl.sync_filesystem(@folder.handle)
    _ = tasks.sleep(200ms)
    :done
  }

  fn look(edit self, step: Step) -> Site.look {
    facts = @facts_for(step) catch e { return :failed(e.unquoted()) }
    if facts is some(file) { :found(file) } else { :gone }
  }

  fn carry_out(edit self, step: Step, file: Facts) -> Site.carry_out {
    note = @act(step, file) catch e {
      return match e {
        NoRoom(_) => :no_room
        io.Error(error) => :failed(Failure { message: error.unquoted() })
        NoSpare(_) => :failed(Failure { message: no_spare })
        Mismatch(bad) => :failed(Failure {
          message: "{bad.name} didn't read back correctly, so the original stays",
        })
        Halfway(half) => :failed(Failure { message: half.message, is_halfway: true })
      }
    }

    :done(note)
  }
}

// A file is read only if it's to be shortened, and nothing else is in the way.
fn FullDisk.facts_for(edit self, step: Step) -> Facts? {
  file = try @facts(step.path)
  if step.action is :archive(_) and assess(step, file) is :releases(_) {
    is_last_match = @survey.matches.is_last(file.id, other => @folder.exists(other))
    return Facts { ..file, is_last_match }
  }

  :shorten(keep) = step.action else return file
  if not depends_on_contents(step, file) { return file }

  log = @folder.open(step.path)
  length = Size.of(file.size) else fail log.error(:too_large)
  if shorten.would_keep_only_zeros(log, length, keep) {
    return Facts { ..file, ends_in_zeros: true }
  }

  Facts { ..file, landing: landing.find(log, file, keep) }
}

fn FullDisk.facts(edit self, path: Str) -> Facts? {
  claim if succeeds and result is some(found) {
    found.is_protected == @survey.protected.has(path, found.id)
      and found.is_off_limits == @survey.off_limits.has(path, found.id)
      and found.is_link_target == @survey.link_target_ids.has(found.id)
  }

  // What the logger holds is found out anew for each look.
  claim if succeeds and result is some(found) {
    last Loggers.holdings returned holdings
      and found.is_held_by_logger == holdings.files.has(found.id)
  }

  held = @loggers.holdings().files
  file = try file_details.metadata_in(@folder, path)
  if file.kind is not :file or file.device != @survey.device { return none }

  id = FileId { device: file.device, inode: file.inode }
  is_off_limits = @survey.off_limits.has(path, id)
  Facts {
    id,
    size: file.size,
    allocated: Size.of(file.blocks * 512) else fail @folder.error(path, :too_large),
    block_size: BlockSize.of(file.block_size) else fail @folder.error(path, :invalid),
    links: file.links,
    modified: file.modified,
    is_protected: @survey.protected.has(path, id),
    is_off_limits,
    is_link_target: @survey.link_target_ids.has(id),
    is_held_by_logger: held.has(id),

    // To ask opens the file, and one that no line may take isn't even opened.
    is_being_written: not is_off_limits and @folder.is_open_for_writing(path) == true,
  }
}

// Time has passed since the ladder looked, if only while a slow terminal took its report.
fn FullDisk.confirm(edit self, path: Str, file: Facts) {
  claim if succeeds {
    last FullDisk.facts(path: path) returned now and now == Facts { ..file, landing: none }
  }

  // The landing needn't be found again, since a write would have changed the file's time.
  if @facts(path) != Facts { ..file, landing: none } { fail @folder.error(path, :changed) }
}

fn FullDisk.act(edit self, step: Step, file: Facts) -> Text {
  // Only the step's own file is touched, and only once it's been seen to be as it was described.
  claim before FullDisk.delete(_, path, seen) {
    path == step.path
      and seen == file
      and (step.action is :delete
        or (step.action is :move | :archive(_) and Spare.store(path: path) returned _))
  }

  claim before FullDisk.shorten(_, path, seen, keep) {
    path == step.path and seen == file and step.action == :shorten(keep)
  }

  match step.action {
    :delete => {
      @delete(step.path, file)
      ""
    }
    :shorten(keep) => @shorten(step.path, file, keep)
    :move | :archive(_) => @move(step.path, file)
  }
}

// The failure of a step that may have cost its file all the same. The message has to say so.
type Halfway { message: Text }

fn FullDisk.delete(edit self, path: Str, file: Facts) {
  claim before io.Folder.remove(_, removed, _) {
    removed == path and FullDisk.confirm(path: path, file: file) returned _
  }

  claim never uses files except [files.read, io.Folder.remove]

  @confirm(path, file)
  @folder.remove(path) catch e {
    // What failed may be the sync that follows the removal.
    is_still_there = (@folder.stat(path) is not none) catch _ { false }
    if is_still_there { fail e }
    fail Halfway { message: "{e.unquoted()}, but it may be gone" }
  }
}

type NoSpare {}

// Returns a note of where the file went.
fn FullDisk.move(edit self, path: Str, file: Facts) -> Text {
  // The original goes only once its copy has been stored and found equal to it.
  claim before FullDisk.delete(_, _, _) {
    Spare.store(path: path) returned _ and last verify.have_same_bytes returned true
  }

  // And only once the list has a line for that copy.
  claim before FullDisk.delete(_, _, _) {
    last Spare.store returned stored
      and last Spare.add_to_list(_, listed) returned _
      and listed.path == path
      and listed.copy_name == stored.copy_name
      and io.Folder.append_lines(_, listing.file_name, listed.line().bytes) returned _
  }

  claim never uses io.Folder.remove except [FullDisk.delete, Spare.store]

  original = @folder.open(path)
  if not is_file(original, file) { fail @folder.error(path, :changed) }
  var stored = @store(original, path)
  @delete(path, file) catch Halfway(half) {
    fail Halfway { message: "{half.message}, and its copy is {stored.name}" }
  }

  // A write may have come just between the last look and the removal. The open file still has it.
  {
    if not is_file(original, file) { stored = @store(original, path) }
  } catch _ {
    fail Halfway { message: "it's moved, but {stored.name} may lack a last-moment change" }
  }

  caveat = if stored.was_read_from_drive { "" } else { " (perhaps from memory, as dd failed)" }
  "verified{caveat} at {stored.name}, "
}

fn FullDisk.store(self, original: io.File, path: Str) -> Stored {
  drive = @spare else fail NoSpare {}

  // A change in between would give the line a checksum that isn't its copy's.
  (stored, listed) = original.fail_if_changed(() => {
    duplicate = drive.store(original, path)
    (duplicate, drive.describe(original, path, duplicate))
  })

  drive.add_to_list(listed)
  stored
}

// Returns a note if the start of the file had to stay.
fn FullDisk.shorten(edit self, path: Str, file: Facts, keep: Size) -> Text {
  claim before io.Folder.open_to_write(_, opened, create, _, _) {
    opened == path and not create and FullDisk.confirm(path: path, file: file) returned _
  }

  claim never uses files except [
    files.read,
    io.Folder.open_to_write,
    shorten.keep_end,
    file_details.set_metadata,
  ]

  @confirm(path, file)
  log = @folder.open_to_write(path, create: false)
  if not is_file(log, file) { fail @folder.error(path, :changed) }
  length = Size.of(file.size) else fail log.error(:too_large)
  place = file.landing else panic("the ladder took a step with no landing")
  shorten.keep_end(log, length, keep, place) catch e {
    fail Halfway { message: "{e.unquoted()}, and its older lines may be lost" }
  }

  // A later run goes by the file's age. Only its owner or root may set that, and the step is done.
  file_details.set_metadata(log, modified: file.modified) catch _ {}

  if place == 0 { "" } else { "kept after a hole, at {size(place)}, " }
}

// Whether what was opened by name is the file that was looked at.
fn is_file(opened: io.File, file: Facts) -> Bool {
  stat = opened.stat()
  FileId { device: stat.device, inode: stat.inode } == file.id
    and stat.size == file.size
    and stat.modified == file.modified
}

// Brings listed files back from the spare drive. The list may have been edited, so its paths are
// checked like any other input.
import file_details
import io
import unix { FileControl }
import ./entry_room { Estimate, LogEnd }
import ./listing { Earlier, ListedFile, Listing }
import ./plan
import ./report { Report }
import ./site { Failure, Space, measure }
import ./spare { if_allowed }
import ./steps { BlockSize }
import ./verify

// Each file is written here first, at the top of the folder, where the next restore can find it.
pub const partial_file = ".relief-restoring"

// Why a file is left on the spare drive.
pub table Obstacle | message: Str {
  taken            | "something else has its name"
  no_room          | "it would leave the disk less than --need"
  no_inode         | "the disk can make no more files"
}

table Fault  | message: Str {
  outside    | "its path leads out of the folder"
  own_plan   | "it's in a folder that has its own plan"
  other_disk | "its folder is on another disk"
  damaged    | "its copy is damaged"
}

pub type Outcome =
  | restored(available: Size)
  | already_back
  | left(Obstacle)
  | earlier_version(place: Text)
  | failed(Failure)

// Neither Folder follows a link, or lets a path lead out of it.
pub data Restorer {
  root: Path,
  counts_reserve: Bool,
  need: Size,
  folder: io.Folder,
  device: Int,
  drive: io.Folder,
  forecast: Forecast? = none,  // for a dry run
}

// What the disk would have by now.
data Forecast { space: Space, files: Set<Text> = Set(), folders: Set<Text> = Set() }

// Makes this a dry run, which starts from the space that `tidy` would leave.
pub fn Restorer.rehearse(edit self) {
  var space = @space()
  if file_details.metadata_in(@folder, partial_file) is some(stray) and stray.links == 1 {
    space = Space {
      ..space,
      available: space.available + stray.blocks * 512,
      is_out_of_inodes: false,
    }
  }

  @forecast = Forecast { space }
}

// An interrupted restore may have left a partial file, or a name that isn't durable yet. Not every
// file system can be synced as a whole.
pub fn Restorer.tidy(self) {
  claim before io.Folder.remove(_, removed, _) { removed == partial_file }
  claim never uses files except [io.Folder.remove, FileControl.sync_filesystem]

  @folder.remove(partial_file)
  _ = FileControl.sync_filesystem(@folder.handle)
}

pub fn Restorer.restore_all(edit self, list: Listing, record_end: LogEnd?, edit report: Report) {
  report.begin(@space().available, @need)

  // The entry needs room only for the files that will get a line, so those are found first.
  away = list.latest.filter(listed => not @passes_over(listed))
  earlier = list.earlier.filter_map(version => (version.listed, try @look_for(version)))
  var estimate = record_end.map(end => Estimate.new(end, report.length))
  if edit estimate is some(room) {
    for listed in away { room.add_restore(listed) }
    for (listed, _) in earlier {
      room.add_earlier_version(listed.path, @drive.name_of(listed.copy_name))
    }
  }

  for listed in away {
    invariant if old @forecast is not none { @forecast is not none }

    length_before = report.length
    report.tell_of_listed(listed, @restore(listed, set_aside: estimate?.room() else 0))

    // The estimate falls as lines are told. Once a file has been left, that mustn't let an older
    // one take its place.
    if report.still_away == 0 and edit estimate is some(room) {
      room.correct_restore(listed, printed: report.length - length_before)
    }
  }

  for (listed, outcome) in earlier { report.tell_of_listed(listed, outcome) }
  report.conclude_restore()
}

fn Restorer.space(self) -> Space { @forecast?.space else measure(@root, @counts_reserve) }

// Whether there's nothing to do or say for this line. If its file can't be looked at, there is.
fn Restorer.passes_over(self, listed: ListedFile) -> Bool {
  // A `move` may have taken what an interrupted restore left.
  if listed.path == partial_file { return true }
  if leads_outside(listed.path) { return false }
  has_listed_contents(@folder, listed.path, listed) catch _ { false }
}

// `set_aside` is the room that the run's record will take.
fn Restorer.restore(edit self, listed: ListedFile, set_aside: Size) -> Outcome {
  claim if old @forecast is not none { @forecast is not none and Restorer.put_back never called }

  @bring_back(listed, set_aside) catch e {
    match e {
      Obstacle(obstacle) => :left(obstacle)
      Fault(fault) => :failed(Failure { message: fault.message })
      io.Error(error) => :failed(Failure { message: error.unquoted() })
    }
  }
}

fn Restorer.bring_back(edit self, listed: ListedFile, set_aside: Size) -> Outcome {
  claim if old @forecast is not none { @forecast is not none }

  // Nothing is written unless the disk has just been seen to have room for it, on top of `need`.
  claim before Restorer.put_back(_, written, _, _) {
    written == listed and last measure returned space and space.available - listed.size >= old @need
  }

  if leads_outside(listed.path) { fail Fault.outside }
  if has_listed_contents(@folder, listed.path, listed) { return :already_back }
  way = @way_to(listed.path)
  if @folder.exists(listed.path) or @forecast?.folders.has(listed.path) == true {
    fail Obstacle.taken
  }

  duplicate = @drive.open(listed.copy_name)
  if duplicate.size() != listed.size { fail Fault.damaged }

  space = @space()
  left = space.available - way.cost(listed.size)
  if left - set_aside < @need { fail Obstacle.no_room }
  if space.is_out_of_inodes { fail Obstacle.no_inode }

  if edit @forecast is some(forecast) {
    if verify.checksum(duplicate) != listed.checksum { fail Fault.damaged }
    forecast.space.available = left
    forecast.files.add(listed.path)
    forecast.folders.extend(way.missing)
    return :restored(left)
  }

  available = {
    @put_back(listed, duplicate, way) catch e {
      @clear_away(way)
      fail e
    }
  } catch io.Error(error) {
    // What failed may have come after the file got its name.
    is_halfway = @folder.exists(listed.path) catch _ { true }
    return :failed(Failure { message: error.unquoted(), is_halfway })
  }

  :restored(available)
}

fn leads_outside(path: Str) -> Bool { path.split('/').any(name => name is "" | "." | "..") }

fn has_listed_contents(folder: io.Folder, path: Str, listed: ListedFile) -> Bool {
  folder.stat(path) is some(found)
    and found.kind is :file
    and found.size == listed.size
    and verify.checksum(folder.open(path)) == listed.checksum
}

// Returns none if the version is off the drive. Even a damaged copy may be all that's left of it,
// so the contents only decide if its name has been reused.
fn Restorer.look_for(self, version: Earlier) -> Outcome? {
  listed = version.listed
  if listed.path == partial_file { return none }
  is_there = {
    if version.is_name_reused {
      has_listed_contents(@drive, listed.copy_name, listed)
    } else {
      @drive.stat(listed.copy_name)?.kind == :file
    }
  } catch e {
    return :failed(Failure { message: e.unquoted() })
  }

  if is_there { :earlier_version(@drive.name_of(listed.copy_name)) } else { none }
}

// `missing` has the folders to make above a file, from the top down. Each takes a block on some
// disks and none on others, which the nearest one that's there shows.
data Way { missing: List<Text>, block_size: BlockSize, do_folders_take_space: Bool }

fn Restorer.way_to(self, path: Str) -> Way {
  var nearest = file_details.metadata_of(@folder), missing = List<Text>()
  for at, byte in path.bytes {
    if byte != '/' { continue }
    parent = path[..at]
    if @forecast is some(forecast) {
      if forecast.files.has(parent) { fail @folder.error(parent, :not_folder) }
      if forecast.folders.has(parent) { continue }
    }

    found = file_details.metadata_in(@folder, parent) else {
      missing.push(parent)
      continue
    }

    if found.kind is not :folder { fail @folder.error(parent, :not_folder) }
    if found.device != @device { fail Fault.other_disk }
    if @folder.stat("{parent}/{plan.file_name}") is some(own) and own.kind is not :folder {
      fail Fault.own_plan
    }

    nearest = found
  }

  Way {
    missing,
    block_size: BlockSize.of(nearest.block_size) else fail @folder.error(path, :invalid),
    do_folders_take_space: nearest.blocks > 0,
  }
}

fn Way.cost(self, size: Size) -> Int {
  per_folder = if @do_folders_take_space { @block_size } else { 0 }
  Int(size).round_up(@block_size) + @missing.size * per_folder
}

// Returns the space that's left.
fn Restorer.put_back(self, listed: ListedFile, duplicate: io.File, way: Way) -> Size {
  // A file gets its name only when it's whole and durable, and the disk still has enough.
  claim before io.Folder.rename_new(_, from, to, _, _) {
    from == partial_file
      and to == listed.path
      and (last verify.checksum(file) returned checksum
        and checksum == listed.checksum
        and file.name == @folder.name_of(partial_file))
      and (after io.File.add returned _ { verify.checksum returned _ and io.File.sync returned _ })
      and last measure returned space
      and space.available >= @need
  }

  // No file is replaced or opened to be written over, and only this one is ever taken away.
  claim before io.Folder.create_new(_, name, _, _, _) { name == partial_file }
  claim before io.Folder.remove(_, removed, _) {
    removed == listed.path
      and io.Folder.rename_new returned _
      and last io.File.stat returned written
      and last io.Folder.stat(_, looked_at) returned found
      and looked_at == listed.path
      and found == written
  }

  claim never uses files except [
    files.read,
    io.Folder.create_new,
    io.File.add,
    file_details.set_metadata,
    io.File.sync,
    io.File.close,
    io.Folder.make_folders,
    io.Folder.rename_new,
    io.Folder.remove,
  ]

  partial = @folder.create_new(partial_file, replacing: none, mode: 0o600)
  duplicate.read_with(max_bytes: listed.size, chunk => partial.add(chunk))
  if verify.checksum(@folder.open(partial_file)) != listed.checksum { fail Fault.damaged }
  set_details(partial, listed)
  partial.sync()
  written = partial.stat()
  partial.close()

  // The logger may have been writing too, and the cost was only an estimate.
  for parent in way.missing { @folder.make_folders(parent) }
  if measure(@root, @counts_reserve).available < @need { fail Obstacle.no_room }
  @folder.rename_new(partial_file, listed.path) catch io.Error { reason: :exists, .. } {
    fail Obstacle.taken
  }

  // Even its name may have taken a block. But once something has changed the file, it has to stay.
  available = measure(@root, @counts_reserve).available
  if available < @need and @folder.stat(listed.path) == written {
    @folder.remove(listed.path)
    fail Obstacle.no_room
  }

  available
}

fn set_details(file: io.File, listed: ListedFile) {
  if_allowed(() => file_details.set_metadata(file, modified: listed.modified))
  if_allowed(() => file_details.set_metadata(file, group: listed.group))
  if_allowed(() => file_details.set_metadata(file, user: listed.user))

  // With another owner, set-user-ID would run the file with rights that it never had.
  details = file_details.metadata_of(file)
  has_owner = details.user == listed.user and details.group == listed.group
  mode = if has_owner { listed.mode } else { listed.mode & 0o1777 }
  if_allowed(() => file_details.set_metadata(file, mode: mode))
}

// Removes what was made for a file that isn't coming back.
fn Restorer.clear_away(self, way: Way) {
  claim before io.Folder.remove(_, removed, _) { removed == partial_file }
  claim never uses files except [io.Folder.remove, io.Folder.remove_folder_if_empty]

  @folder.remove(partial_file)
  for _, parent in reverse way.missing { _ = @folder.remove_folder_if_empty(parent) }
}

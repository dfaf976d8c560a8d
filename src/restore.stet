// Brings listed files back from the spare drive. The list may have been edited, so its paths are
// checked like any other input.
import io
import ./destination { Destination, Fault, Obstacle, Outcome, partial_file }
import ./entry_room { Estimate, LogEnd }
import ./listing { Earlier, ListedFile, Listing }
import ./real_folder { RealFolder }
import ./report { Report }
import ./site { Failure, measure }
import ./verify { has_listed_contents }

// The drive's Folder follows no link, and lets no path lead out of it.
pub data Restorer<D: Destination> { destination: D, drive: io.Folder, need: Size }

pub fn Restorer.restore_all(edit self, list: Listing, record_end: LogEnd?, edit report: Report) {
  report.begin(@destination.space().available, @need)

  // The entry needs room only for the files that will get a line, so those are found first.
  away = list.latest.filter(listed => not @passes_over(listed))
  earlier = list.earlier.filter_map(version => (version.listed, try @look_for(version)))
  var estimate = record_end.map(end => Estimate.new(end, report.length))
  if edit estimate is some(room) {
    for listed in away { room.add_restore(listed) }
    for (listed, _) in earlier {
      room.add_earlier_version(listed.path, @drive.name_of(listed.copy_name))
    }
  }

  for listed in away {
    length_before = report.length
    report.tell_of_listed(listed, @restore(listed, set_aside: estimate?.room() else 0))

    // The estimate falls as lines are told. Once a file has been left, that mustn't let an older
    // one take its place.
    if report.still_away == 0 and edit estimate is some(room) {
      room.correct_restore(listed, printed: report.length - length_before)
    }
  }

  for (listed, outcome) in earlier { report.tell_of_listed(listed, outcome) }
  report.conclude_restore()
}

// Whether there's nothing to do or say for this line. If its file can't be looked at, there is.
fn Restorer.passes_over(self, listed: ListedFile) -> Bool {
  // A `move` may have taken what an interrupted restore left.
  if listed.path == partial_file { return true }
  if leads_outside(listed.path) { return false }
  @destination.is_back(listed) catch _ { false }
}

// `set_aside` is the room that the run's record will take.
fn Restorer.restore(edit self, listed: ListedFile, set_aside: Size) -> Outcome {
  @bring_back(listed, set_aside) catch e {
    match e {
      Obstacle(obstacle) => :left(obstacle)
      Fault(fault) => :failed(Failure { message: fault.message })
      io.Error(error) => :failed(Failure { message: error.unquoted() })
    }
  }
}

fn Restorer.bring_back(edit self, listed: ListedFile, set_aside: Size) -> Outcome {
  // Nothing is written unless the disk has just been seen to have room for it, on top of `need`.
  claim before RealFolder.put_back(_, written, _, _, need) {
    written == listed
      and need == old @need
      and last measure returned space
      and space.available - listed.size >= need
  }

  if leads_outside(listed.path) { fail Fault.outside }

  // `passes_over` has asked this too, but before any file was restored, and it hid any failure. A
  // file that has come back since isn't to be named as taken, and a failure is to be told.
  if @destination.is_back(listed) { return :already_back }

  way = @destination.way_through(listed.path, parents_of(listed.path))
  if @destination.is_taken(listed.path) { fail Obstacle.taken }

  duplicate = @drive.open(listed.copy_name)
  if duplicate.size() != listed.size { fail Fault.damaged }

  space = @destination.space()
  if space.available - way.cost(listed.size) - set_aside < @need { fail Obstacle.no_room }
  if space.is_out_of_inodes { fail Obstacle.no_inode }
  @destination.receive(listed, duplicate, way, @need)
}

// For a/b/c, it returns a and a/b.
fn parents_of(path: Str) -> List<Str> {
  var parents = List<Str>()
  for at, byte in path.bytes {
    if byte == '/' { parents.push(path[..at]) }
  }

  parents
}

fn leads_outside(path: Str) -> Bool { path.split('/').any(name => name is "" | "." | "..") }

// Returns none if the version is off the drive. Even a damaged copy may be all that's left of it,
// so the contents only decide if its name has been reused.
fn Restorer.look_for(self, version: Earlier) -> Outcome? {
  listed = version.listed
  if listed.path == partial_file { return none }
  is_there = {
    if version.is_name_reused {
      has_listed_contents(@drive, listed.copy_name, listed)
    } else {
      @drive.stat(listed.copy_name)?.kind == :file
    }
  } catch e {
    return :failed(Failure { message: e.unquoted() })
  }

  if is_there { :earlier_version(@drive.name_of(listed.copy_name)) } else { none }
}

// The plan's folder as a restore sees it. It's either the real one or a rehearsal.
import io
import ./listing { ListedFile }
import ./site { Failure, Space }
import ./steps { BlockSize }

// Each file is written here first, at the top of the folder, where the next restore can find it.
pub const partial_file = ".relief-restoring"

pub trait Destination {
  space(self) -> Space fails io.Error

  // Whether the file is at its path, with its listed contents.
  is_back(self, listed: ListedFile) -> Bool fails io.Error

  // `parents` has the folders above `path` that are to be looked at, from the top down.
  way_through(self, path: Str, parents: [Str]) -> Way fails Fault | io.Error

  is_taken(self, path: Str) -> Bool fails io.Error

  // Takes in the file from its copy, and leaves the disk at least `need`.
  receive(edit self, listed: ListedFile, duplicate: io.File, way: Way, need: Size) -> Outcome
    fails Obstacle | Fault | io.Error
}

// Why a file is left on the spare drive.
pub table Obstacle | message: Str {
  taken            | "something else has its name"
  no_room          | "it would leave the disk less than --need"
  no_inode         | "the disk can make no more files"
}

pub table Fault | message: Str {
  outside       | "its path leads out of the folder"
  own_plan      | "it's in a folder that has its own plan"
  other_disk    | "its folder is on another disk"
  damaged       | "its copy is damaged"
}

pub type Outcome =
  | restored(available: Size)
  | already_back
  | left(Obstacle)
  | earlier_version(place: Text)
  | failed(Failure)

// `missing` has the folders to make above a file, from the top down. Each takes a block on some
// disks and none on others, which the nearest one that's there shows.
pub data Way { missing: List<Text>, block_size: BlockSize, do_folders_take_space: Bool }

pub fn Way.cost(self, size: Size) -> Int {
  per_folder = if @do_folders_take_space { @block_size } else { 0 }
  Int(size).round_up(@block_size) + @missing.size * per_folder
}

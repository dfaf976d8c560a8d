// A Destination that changes nothing. It looks at the real folder, and works out what a restore
// would have put there by now.
import file_details
import io
import ./destination { Destination, Fault, Outcome, Way, partial_file }
import ./listing { ListedFile }
import ./real_folder { RealFolder }
import ./site { Space }
import ./verify

// `files` and `folders` are those that the restore would have made.
pub type RehearsedFolder {
  real: RealFolder,
  space_left: Space,
  files: Set<Text> = Set(),
  folders: Set<Text> = Set(),
}

// It starts from the space that `RealFolder.tidy` would leave.
pub fn RehearsedFolder.new(take real: RealFolder) -> RehearsedFolder {
  var space = real.space()
  if file_details.metadata_in(real.folder, partial_file) is some(stray) and stray.links == 1 {
    space = Space {
      ..space,
      available: space.available + stray.blocks * 512,
      is_out_of_inodes: false,
    }
  }

  RehearsedFolder { real, space_left: space }
}

pub RehearsedFolder is Destination {
  fn space(self) -> Space { @space_left }

  fn is_back(self, listed: ListedFile) -> Bool { @real.is_back(listed) }

  fn way_through(self, path: Str, parents: [Str]) -> Way {
    for parent in parents {
      if @files.has(parent) { fail @real.folder.error(parent, :not_folder) }
    }

    @real.way_through(path, parents.filter(parent => not @folders.has(parent)))
  }

  fn is_taken(self, path: Str) -> Bool { @real.is_taken(path) or @folders.has(path) }

  fn receive(edit self, listed: ListedFile, duplicate: io.File, way: Way, _need: Size) -> Outcome {
    claim never uses files except [files.read]

    if verify.checksum(duplicate) != listed.checksum { fail Fault.damaged }
    @space_left.available -= way.cost(listed.size)
    @files.add(listed.path)
    @folders.extend(way.missing)
    :restored(@space_left.available)
  }
}

// The real folder that a restore brings files back to. Apart from its entry in the record, all that
// a restore changes is changed here.
import file_details
import io
import unix { FileControl }
import ./attributes
import ./destination { Destination, Fault, Obstacle, Outcome, Way, partial_file }
import ./listing { ListedFile }
import ./plan
import ./site { Failure, Space, measure }
import ./steps { BlockSize }
import ./verify

// A Folder follows no link, and lets no path lead out of it.
pub data RealFolder { root: Path, counts_reserve: Bool, folder: io.Folder, device: Int }

// An interrupted restore may have left a partial file, or a name that isn't durable yet. Not every
// file system can be synced as a whole.
pub fn RealFolder.tidy(self) {
  claim before io.Folder.remove(_, removed, _) { removed == partial_file }
  claim never uses files except [io.Folder.remove, FileControl.sync_filesystem]

  @folder.remove(partial_file)
  _ = FileControl.sync_filesystem(@folder.handle)
}

pub RealFolder is Destination {
  fn space(self) -> Space { measure(@root, @counts_reserve) }

  fn is_back(self, listed: ListedFile) -> Bool {
    verify.has_listed_contents(@folder, listed.path, listed)
  }

  fn way_through(self, path: Str, parents: [Str]) -> Way {
    var nearest = file_details.metadata_of(@folder), missing = List<Text>()
    for parent in parents {
      found = file_details.metadata_in(@folder, parent) else {
        missing.push(parent)
        continue
      }

      if found.kind is not :folder { fail @folder.error(parent, :not_folder) }
      if found.device != @device { fail Fault.other_disk }
      if @folder.stat("{parent}/{plan.file_name}") is some(own) and own.kind is not :folder {
        fail Fault.own_plan
      }

      nearest = found
    }

    Way {
      missing,
      block_size: BlockSize.of(nearest.block_size) else fail @folder.error(path, :invalid),
      do_folders_take_space: nearest.blocks > 0,
    }
  }

  fn is_taken(self, path: Str) -> Bool { @folder.exists(path) }

  fn receive(edit self, listed: ListedFile, duplicate: io.File, way: Way, need: Size) -> Outcome {
    available = {
      @put_back(listed, duplicate, way, need) catch e {
        @clear_away(way)
        fail e
      }
    } catch io.Error(error) {
      // What failed may have come after the file got its name.
      is_halfway = @folder.exists(listed.path) catch _ { true }
      return :failed(Failure { message: error.unquoted(), is_halfway })
    }

    :restored(available)
  }
}

// Returns the space that's left.
fn RealFolder.put_back(self, listed: ListedFile, duplicate: io.File, way: Way, need: Size) -> Size {
  // A file gets its name only when it's whole and durable, and the disk still has enough.
  claim before io.Folder.rename_new(_, from, to, _, _) {
    from == partial_file
      and to == listed.path
      and (last verify.checksum(file) returned checksum
        and checksum == listed.checksum
        and file.name == @folder.name_of(partial_file))
      and (after io.File.add returned _ { verify.checksum returned _ and io.File.sync returned _ })
      and last measure returned space
      and space.available >= need
  }

  // No file is replaced or opened to be written over, and only this one is ever taken away.
  claim before io.Folder.create_new(_, name, _, _, _) { name == partial_file }
  claim before io.Folder.remove(_, removed, _) {
    removed == listed.path
      and io.Folder.rename_new returned _
      and last io.File.stat returned written
      and last io.Folder.stat(_, looked_at) returned found
      and looked_at == listed.path
      and found == written
  }

  claim never uses files except [
    files.read,
    io.Folder.create_new,
    io.File.add,
    file_details.set_metadata,
    io.File.sync,
    io.File.close,
    io.Folder.make_folders,
    io.Folder.rename_new,
    io.Folder.remove,
  ]

  partial = @folder.create_new(partial_file, replacing: none, mode: 0o600)
  duplicate.read_with(max_bytes: listed.size, chunk => partial.add(chunk))
  if verify.checksum(@folder.open(partial_file)) != listed.checksum { fail Fault.damaged }
  attributes.set_as_listed(partial, listed)
  partial.sync()
  written = partial.stat()
  partial.close()

  // The logger may have been writing too, and the cost was only an estimate.
  for parent in way.missing { @folder.make_folders(parent) }
  if measure(@root, @counts_reserve).available < need { fail Obstacle.no_room }
  @folder.rename_new(partial_file, listed.path) catch io.Error { reason: :exists, .. } {
    fail Obstacle.taken
  }

  // Even its name may have taken a block. But once something has changed the file, it has to stay.
  available = measure(@root, @counts_reserve).available
  if available < need and @folder.stat(listed.path) == written {
    @folder.remove(listed.path)
    fail Obstacle.no_room
  }

  available
}

// Removes what was made for a file that isn't coming back.
fn RealFolder.clear_away(self, way: Way) {
  claim before io.Folder.remove(_, removed, _) { removed == partial_file }
  claim never uses files except [io.Folder.remove, io.Folder.remove_folder_if_empty]

  @folder.remove(partial_file)
  for _, parent in reverse way.missing { _ = @folder.remove_folder_if_empty(parent) }
}

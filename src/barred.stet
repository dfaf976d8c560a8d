// The files that a line of the ladder may not take.
import ./protection { Protection }
import ./steps { FileId }
import ./tree { File }

// They're known by their ids as well as their paths, since a bind mount can give a file a second
// path.
pub type Barred { pub readonly paths: Protection, pub readonly ids: Set<FileId> }

pub fn Barred.new(take paths: Protection, files: [File]) -> Barred {
  ids = Set.of(files.filter_map(file => if paths.covers(file.path) { file.id } else { none }))
  Barred { paths, ids }
}

pub fn Barred.has(self, path: Str, id: FileId) -> Bool { @ids.has(id) or @paths.covers(path) }

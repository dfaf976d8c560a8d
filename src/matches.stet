// The matches of the `protect` alternatives that `archive` could leave without any. That would have
// the next run refused.
import ./steps { FileId }

// Each alternative's files have the paths that their steps use. The one to go last comes first, so
// the search for another that's still there is short.
pub data Matches { by_alternative: List<Map<FileId, Text>> = [] }

pub fn Matches.is_last<E>(self, id: FileId, is_there: fn(Str) -> Bool fails E) -> Bool {
  for files in @by_alternative {
    if files.has(id) and not has_another(files, id, is_there) { return true }
  }

  false
}

fn has_another<E>(files: Map<FileId, Text>, id: FileId, is_there: fn(Str) -> Bool fails E) -> Bool {
  for other, path in files {
    if other != id and is_there(path) { return true }
  }

  false
}

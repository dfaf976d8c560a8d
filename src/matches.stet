// Finds the matches of the `protect` lines. Each alternative needs one, or the plan is refused.
import file_trees
import io
import system
import ./plan { Alternative, Rule }
import ./protection { Link, Protection }
import ./steps { FileId, Step }
import ./tree { Tree }

// The failure for a `protect` line with an alternative that matches nothing. It may be a slip that
// leaves the readings unprotected.
pub data Unmatched { rule: Text, alternative: Text }

pub spec fn has_matched(rules: [Rule]) -> Bool {
  every rule in rules {
    every wanted in rule.alternatives { has_match(alternative: wanted) returned true }
  }
}

pub fn check(tree: Tree, protection: Protection) {
  for rule in protection.rules {
    for alternative in rule.alternatives {
      if not has_match(tree, alternative, protection, _ => true) {
        fail Unmatched { rule: rule.spelling, alternative: alternative.spelling }
      }
    }
  }
}

// The search goes on past a file that `counts` turns down.
fn has_match(
  tree: Tree,
  alternative: Alternative,
  protection: Protection,
  counts: fn(FileId) -> Bool,
) -> Bool {
  tree.others.any(path => alternative.matches(path))
    or tree.files.any(file => alternative.matches(file.path) and counts(file.id))
    or has_match_beyond_links(tree, alternative, protection, counts)
}

// `readings/*.csv` also has a match if readings is a link or another disk, where the walk stopped.
fn has_match_beyond_links(
  tree: Tree,
  alternative: Alternative,
  protection: Protection,
  counts: fn(FileId) -> Bool,
) -> Bool {
  var ways = tree.links.filter(link => {
    not link.path.starts_with("/") and protection.may_lead_to_reading(link.path)
  })

  // Links may form a loop, so each leads on from just one of the paths that reach it.
  var unfollowed = Map.of(tree.links, link => (link.path, link.target)), is_found = false
  while not is_found and ways.pop() is some(way) {
    if way.target.is_empty() or not alternative.may_match_inside(way.path) { continue }
    if io.stat(tree.path_to(way.target))?.kind != :folder { continue }

    file_trees.walk_in(io.Folder.open_to_read(tree.path_to(way.target)), entry => {
      name = system.decode_file_name(entry.relative_path)
      path = "{way.path}/{name}"
      if alternative.matches(path) and (file_id(entry).map(counts) else true) {
        is_found = true
        return :stop
      }

      if not alternative.may_match_inside(path) { return :skip }
      if unfollowed.swap_remove("{way.target}/{name}") is some(target) {
        ways.push(Link { path, target })
      }

      :enter
    })
  }

  is_found
}

// Returns none for anything but a regular file.
fn file_id(entry: file_trees.WalkEntry) -> FileId? {
  if entry.event is not :found(:file) { return none }
  found = try file_trees.metadata_of(entry)
  FileId { device: found.device, inode: found.inode }
}

// The matches of the alternatives that `archive` could leave without any. That would have the next
// run refused.
//
// Each alternative's files have the paths that their steps use. The one to go last comes first, so
// the search for another that's still there is short.
pub data Matches { by_alternative: List<Map<FileId, Text>> = [] }

// An alternative is at risk if each of its matches has an `archive` step.
pub fn Matches.at_risk(tree: Tree, protection: Protection, steps: [Step]) -> Matches {
  var matches = Matches {}
  archived = steps.filter(step => step.action is :archive(_))
  if archived.is_empty() { return matches }

  ids = Map.of(tree.files, file => (file.path, file.id))
  paths = Map.of(archived, step => (ids[step.path], step.path))
  last_first = paths.keys().reversed()
  for rule in protection.rules {
    for alternative in rule.alternatives {
      var found = Set<FileId>()
      is_safe = has_match(tree, alternative, protection, id => {
        found.add(id)
        not paths.has(id)
      })

      if is_safe { continue }
      files = last_first.filter(id => found.has(id))
      matches.by_alternative.push(Map.of(files, id => (id, paths[id])))
    }
  }

  matches
}

pub fn Matches.is_last<E>(self, id: FileId, is_there: fn(Str) -> Bool fails E) -> Bool {
  for files in @by_alternative {
    if files.has(id) and not has_another(files, id, is_there) { return true }
  }

  false
}

fn has_another<E>(files: Map<FileId, Text>, id: FileId, is_there: fn(Str) -> Bool fails E) -> Bool {
  for other, path in files {
    if other != id and is_there(path) { return true }
  }

  false
}

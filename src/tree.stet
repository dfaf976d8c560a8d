// Walks the plan's folder once, and notes what's in it.
part links

import file_details
import file_trees
import io
import system { FileTime }
import unix { Metadata }
import ./plan { Plan, file_name, record_name }
import ./protection { Link, Protection }
import ./steps { FileId }

// The failure for a link or a folder among the readings that couldn't be read. Any file might be
// what it leads to.
pub data Unseen { path: Text, cause: io.Error }

pub data File { path: Text, id: FileId, modified: FileTime }

pub data Tree {
  top: Text,  // the folder's real path, with a slash at the end
  device: Int,
  keeps_record: Bool,
  files: List<File> = [],
  others: List<Text> = [],  // the path of each entry that isn't in `files`, such as a folder
  planned_folders: Set<Text> = Set(),
  links: List<Link> = [],
  unseen: List<Unseen> = [],
  warnings: List<Text> = [],
}

// It lists the files of one disk, since nothing on another would help this one.
pub fn walk(root: Path, plan: Plan) -> Tree {
  claim if succeeds and plan.keeps_record {
    every file in result.files { file.path != record_name }
  }

  folder = io.Folder.open_to_read(root)
  var tree = Tree {
    top: "{io.real_path(root).trim_suffix("/")}/",
    device: file_details.metadata_of(folder).device,
    keeps_record: plan.keeps_record,
  }

  file_trees.walk_in(folder, entry => {
    path = system.decode_file_name(entry.relative_path)
    tree.visit(entry, path) catch cause {
      tree.warnings.push("passed over {cause.unquoted()}")
      tree.unseen.push(Unseen { path, cause })
      tree.look_for_plan(path)
      :skip
    }
  })

  places = Protection.new(plan.protected, tree.planned_folders, tree.links).linked_places.keys()
  tree.follow_links(places, may_archive: plan.rungs.any(rung => rung.action is :archive(_)))
  tree
}

fn Tree.visit(edit self, entry: file_trees.WalkEntry, path: Str) -> file_trees.WalkAction {
  found = details_of(entry, path) else return :skip
  @note_if_plan(path, found)

  // No line of the ladder matches the record, so it can't set `archive`'s starting point either.
  is_for_ladder = found.kind is :file and not (@keeps_record and path == record_name)
  if not is_for_ladder or found.device != @device { @others.push(path) }
  if found.device != @device {
    @warnings.push("passed over {path}: it's on another disk")
    @links.push(Link { path, target: path })  // Like a link, it may lead to readings.
    @look_for_plan(path)
    return :skip
  }

  if is_for_ladder {
    id = FileId { device: found.device, inode: found.inode }
    @files.push(File { path, id, modified: found.modified })
  }

  if found.kind is :link { @add_link(path) }
  :enter
}

// The plan isn't read, so even one that's wrong, or a link that leads nowhere, protects its folder.
fn Tree.note_if_plan(edit self, path: Str, found: Metadata) {
  (folder, some(name)) = path.cut_last('/') else return
  if name == file_name and found.kind is not :folder and @planned_folders.add(folder) {
    @warnings.push("{folder} has its own {file_name}, so all of it is protected")
  }
}

// For a folder that the walk passes over. Its files are safe anyway, but its links may lead to
// others.
fn Tree.look_for_plan(edit self, folder: Str) {
  path = "{folder}/{file_name}"
  found = file_details.metadata(@path_to(path), follow: false) catch _ { return }
  if found is some(details) { @note_if_plan(path, details) }
}

// Returns none for an entry that's gone, or that the walk is leaving.
fn details_of(entry: file_trees.WalkEntry, path: Str) -> Metadata? {
  match entry.event {
    :found(_) => file_trees.metadata_of(entry)
    :failed(reason) if reason is not :missing => fail io.Error { path, reason }
    else => none
  }
}

pub fn Tree.folder(self) -> Str {
  if @top == "/" { @top } else { @top.trim_suffix("/") }
}

fn Tree.absolute(self, place: Str) -> Text {
  if place.starts_with("/") { place } else { @top + place }
}

// A link may lead anywhere, and what's there is only looked at.
pub fn Tree.path_to(self, place: Str) -> Path { system.any_path(@absolute(place)) }

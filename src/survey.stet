// Walks the plan's folder once, and lists the steps that the plan allows.
import file_details
import file_trees
import io
import system { FileTime }
import ./ladder { is_mildest_first }
import ./plan { Plan, Rung }
import ./protection { Link, Protection, is_covered_by, is_named_by }
import ./steps { FileId, Step }

pub type Survey {
  pub readonly steps: List<Step>,  // Within a rung, the file that was changed longest ago is first.
  pub readonly device: Int,
  pub readonly warnings: List<Text>,
  protection: Protection,
  protected_ids: Set<FileId>,  // A bind mount can give a protected file a second path.
}
  claim is_mildest_first(@steps)

pub fn Survey.is_protected(self, path: Str, id: FileId) -> Bool {
  @protected_ids.has(id) or @protection.covers(path)
}

// The failure for a link or a folder among the readings that couldn't be read. Any file might be
// what it leads to.
pub data Unseen { path: Text, cause: io.Error }

pub fn survey(root: Path, plan: Plan) -> Survey {
  // Each step is one that the plan asks for, on a file that none of its `protect` lines names.
  claim if succeeds {
    every step in result.steps {
      is_planned(step, plan.rungs)
        and not result.protection.covers(step.path)
        and every rule in plan.protected { not is_named_by(rule, step.path) }
    }
  }

  // What a protected link leads to is protected, and nothing protected was passed over unread.
  claim if succeeds {
    identical(result.protection.rules, plan.protected)
      and last walk returned tree
      and (every link in tree.links {
        if result.protection.covers(link.path) { result.protection.link_targets.has(link.target) }
      })
      and every place in tree.unseen { not result.protection.covers(place.path) }
  }

  // Any other file that was found is on every rung that names it.
  claim if succeeds {
    last walk returned tree and every file in tree.files {
      if tree.files.any(other => other.id == file.id and result.protection.covers(other.path)) {
        result.protected_ids.has(file.id)
      } else {
        is_listed(file.path, plan.rungs, result.steps)
      }
    }
  }

  var tree = walk(root)
  for rule in plan.protected {
    if not tree.files.any(file => is_covered_by(rule, file.path)) {
      tree.warnings.push("no file matches the line: protect {rule.spelling}")
    }
  }

  protection = Protection.new(plan.protected, tree.links)
  for place in tree.unseen {
    if protection.may_lead_to_reading(place.path) { fail place }
  }

  protected_ids = Set.of(tree.files.filter_map(file => {
    if protection.covers(file.path) { file.id } else { none }
  }))

  // The ladder would refuse these too, but only after a slow look at each.
  tree.files.retain(file => not protected_ids.has(file.id))
  tree.files.sort_by(file => (file.modified.seconds, file.modified.subsecond_nanos))

  steps = list_steps(plan.rungs, tree.files)
  Survey { steps, device: tree.device, warnings: tree.warnings, protection, protected_ids }
}

// Whether the step is what its rung of the plan says to do with its file.
pub spec fn is_planned(step: Step, rungs: [Rung]) -> Bool {
  0 <= step.rank < rungs.size
    and step.action == rungs[step.rank].action
    and rungs[step.rank].files.pattern.matches_path(step.path)
}

// Whether there's a step for the file on each rung that names it.
spec fn is_listed(path: Str, rungs: [Rung], steps: [Step]) -> Bool {
  every rank, rung in rungs {
    if rung.files.pattern.matches_path(path) {
      any step in steps { step.rank == rank and step.path == path }
    }
  }
}

fn list_steps(rungs: [Rung], files: [File]) -> List<Step> {
  claim is_mildest_first(result)
  claim every step in result {
    is_planned(step, rungs) and any file in files { file.path == step.path }
  }

  claim every file in files { is_listed(file.path, rungs, result) }

  var steps = List<Step>()
  for rank, rung in rungs {
    invariant is_mildest_first(steps) and every step in steps { step.rank < rank }

    for file in files {
      if rung.files.pattern.matches(file.path) {
        steps.push(Step { rank, action: rung.action, path: file.path })
      }
    }
  }

  steps
}

data File { path: Text, id: FileId, modified: FileTime }

data Tree {
  device: Int,
  files: List<File> = [],
  links: List<Link> = [],
  unseen: List<Unseen> = [],
  warnings: List<Text> = [],
}

// It stays on one disk, since nothing on another would help this one.
fn walk(root: Path) -> Tree {
  folder = io.Folder.open_to_read(root)
  top = io.real_path(root)
  var tree = Tree { device: file_details.metadata_of(folder).device }
  file_trees.walk_in(folder, entry => {
    path = system.decode_file_name(entry.relative_path)
    tree.visit(entry, path, root, top) catch cause {
      tree.warnings.push("passed over {cause.unquoted()}")

      // What's gone leads nowhere, and nor do links that form a loop.
      if cause.reason is not :missing | :invalid { tree.unseen.push(Unseen { path, cause }) }
      :skip
    }
  })

  tree
}

fn Tree.visit(
  edit self,
  entry: file_trees.WalkEntry,
  path: Str,
  root: Path,
  top: Str,
) -> file_trees.WalkAction {
  if entry.event is :failed(reason) { fail io.Error { path, reason } }
  if entry.event is not :found(_) { return :skip }

  found = file_trees.metadata_of(entry) else return :skip
  if found.device != @device {
    @warnings.push("passed over {path}: it's on another disk")
    return :skip
  }

  if found.kind is :file {
    id = FileId { device: found.device, inode: found.inode }
    @files.push(File { path, id, modified: found.modified })
  } else if found.kind is :link and link_target(root, top, path) is some(target) {
    @links.push(Link { path, target })
  }

  :enter
}

// Returns none if the link leads nowhere, or away from the folder whose real path is `top`.
fn link_target(root: Path, top: Str, path: Str) -> Text? {
  link = root.inside(path) else fail io.Error { path, reason: :invalid }
  target = io.real_path(link.any_links()) catch io.Error { reason: :missing | :not_folder, .. } {
    return none
  }

  inside = "{top.trim_suffix("/")}/"
  if inside.starts_with("{target.trim_suffix("/")}/") { return "" }
  copy target.strip_prefix(inside)
}

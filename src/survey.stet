// What a run knows of its folder: what's protected, and the steps that the plan allows.
import system { FileTime }
import ./ladder { is_mildest_first }
import ./matches { Matches, has_matched }
import ./plan { Plan, record_name }
import ./protection { Link, Protection, is_named_by, is_within }
import ./schedule { is_listed, is_planned, is_starting_point, list_steps }
import ./steps { FileId, Step }
import ./tree { File, Unseen, walk }

pub type Survey {
  pub readonly steps: List<Step>,  // Within a rung, the file that was changed longest ago is first.
  pub readonly folder: Text,       // its full path, with no links
  pub readonly device: Int,
  pub readonly warnings: List<Text>,
  pub readonly link_targets: Set<FileId>,  // the files that a protected link leads straight to
  pub readonly matches: Matches,
  protection: Protection,
  protected_ids: Set<FileId>,  // A bind mount can give a protected file a second path.
  off_limits: Protection,      // the plans, and what the folders' own plans protect
  off_limit_ids: Set<FileId>,
}
  claim is_mildest_first(@steps)

pub fn Survey.is_protected(self, path: Str, id: FileId) -> Bool {
  @protected_ids.has(id) or @protection.covers(path)
}

// Whether even `archive` has to leave it.
pub fn Survey.is_off_limits(self, path: Str, id: FileId) -> Bool {
  @off_limit_ids.has(id) or @off_limits.covers(path)
}

pub fn survey(root: Path, plan: Plan) -> Survey {
  // Each step is one that the plan asks for. Only `archive` has a file that a `protect` line names.
  claim if succeeds {
    every step in result.steps {
      is_planned(step, plan.rungs)
        and if step.action is :archive(_) {
          not result.off_limits.covers(step.path)
        } else {
          not result.protection.covers(step.path)
            and every rule in plan.protected { not is_named_by(rule, step.path) }
        }
    }
  }

  // A file's age is counted neither from the future, nor from after its line's newest file.
  claim if succeeds {
    last Clock.now returned now and last walk returned tree and every step in result.steps {
      if step.action is :archive(_) {
        is_starting_point(step.starting_point, plan.rungs[step.rank], tree.files, FileTime.of(now))
      }
    }
  }

  claim if succeeds { has_matched(plan.protected) }

  claim if succeeds and plan.keeps_record {
    every step in result.steps { step.path != record_name }
  }

  // A folder that was found to have its own plan is protected whole.
  claim if succeeds {
    last walk returned tree
      and identical(result.protection.planned_folders, tree.planned_folders)
      and every step in result.steps {
        every folder in tree.planned_folders { not is_within(folder, step.path) }
      }
  }

  // What a protected link leads to is protected, and nothing protected was passed over unread.
  claim if succeeds {
    identical(result.protection.rules, plan.protected)
      and last walk returned tree
      and (every link in tree.links {
        if result.protection.covers(link.path) { result.protection.link_targets.has(link.target) }
      })
      and every place in tree.unseen { not result.protection.covers(place.path) }
  }

  // So is what a link in a folder with its own plan leads to, even from `archive`.
  claim if succeeds {
    last walk returned tree
      and identical(result.off_limits.planned_folders, tree.planned_folders)
      and every link in tree.links {
        if result.off_limits.covers(link.path) { result.off_limits.link_targets.has(link.target) }
      }
  }

  // A link to a file keeps it off the ladder only if the link is itself protected.
  claim if succeeds {
    last walk returned tree and every target in result.protection.link_targets {
      any link in tree.links {
        link.target == target and (not link.ends_at_file or result.protection.covers(link.path))
      }
    }
  }

  // Each file that a protected link leads straight to is known, so that `archive` leaves it.
  claim if succeeds {
    last walk returned tree and every file in tree.files {
      every link in tree.links {
        if link.target == file.path and result.protection.covers(link.path) {
          result.link_targets.has(file.id)
        }
      }
    }
  }

  // Any other file that was found is on every rung that names it, but for those of `archive`.
  claim if succeeds {
    last walk returned tree and every file in tree.files {
      if tree.files.any(other => other.id == file.id and result.protection.covers(other.path)) {
        result.protected_ids.has(file.id)
      } else {
        is_listed(file.path, plan.rungs, result.steps)
      }
    }
  }

  now = FileTime.of(Clock.now())
  var tree = walk(root, plan)
  protection = Protection.new(plan.protected, tree.planned_folders, tree.links)
  check_all_seen(tree.unseen, protection)
  matches.check(tree, protection)

  off_limits = Protection.new([], tree.planned_folders, tree.links)
  protected_ids = ids_covered_by(protection, tree.files)
  off_limit_ids = ids_covered_by(off_limits, tree.files)
  tree.files.sort_by(file => (file.modified.seconds, file.modified.subsecond_nanos))

  steps = list_steps(plan.rungs, tree.files, protected_ids, off_limit_ids, now)
  at_risk = Matches.at_risk(tree, protection, steps)
  Survey {
    steps,
    folder: tree.folder(),
    device: tree.device,
    warnings: tree.warnings,
    link_targets: ids_of_link_targets(protection, tree.links, tree.files),
    matches: at_risk,
    protection,
    protected_ids,
    off_limits,
    off_limit_ids,
  }
}

fn check_all_seen(unseen: [Unseen], protection: Protection) {
  claim if succeeds {
    every place in unseen { not protection.covers(place.path) }
  }

  for place in unseen {
    if protection.may_lead_to_reading(place.path) { fail place }
  }
}

fn ids_covered_by(protection: Protection, files: [File]) -> Set<FileId> {
  Set.of(files.filter_map(file => if protection.covers(file.path) { file.id } else { none }))
}

fn ids_of_link_targets(protection: Protection, links: [Link], files: [File]) -> Set<FileId> {
  claim every file in files {
    every link in links {
      if link.target == file.path and protection.covers(link.path) { result.has(file.id) }
    }
  }

  targets =
    Set.of(links.filter_map(link => if protection.covers(link.path) { link.target } else { none }))
  Set.of(files.filter_map(file => if targets.has(file.path) { file.id } else { none }))
}

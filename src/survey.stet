// What a run knows of its folder: what's protected, and the steps that the plan allows.
import system { FileTime }
import ./barred { Barred }
import ./ladder { is_mildest_first }
import ./matches { Matches, has_matched }
import ./plan { Plan, record_name }
import ./protection { Link, Protection, is_named_by, is_within }
import ./schedule { is_listed, is_planned, is_starting_point, list_steps }
import ./steps { FileId, Step }
import ./tree { File, Unseen, walk }

pub type Survey {
  pub readonly steps: List<Step>,  // Within a rung, the file that was changed longest ago is first.
  pub readonly folder: Text,       // its full path, with no links
  pub readonly device: Int,
  pub readonly warnings: List<Text>,
  pub readonly matches: Matches,
  pub readonly protected: Barred,  // from every line but `archive`
  pub readonly off_limits: Barred,  // even to `archive`: the plans, and what other plans protect
  pub readonly link_target_ids: Set<FileId>,  // the files that a protected link leads straight to
}
  claim is_mildest_first(@steps)

pub fn survey(root: Path, plan: Plan) -> Survey {
  // Each step is one that the plan asks for. Only `archive` has a file that a `protect` line names.
  claim if succeeds {
    every step in result.steps {
      is_planned(step, plan.rungs)
        and if step.action is :archive(_) {
          not result.off_limits.paths.covers(step.path)
        } else {
          not result.protected.paths.covers(step.path)
            and every rule in plan.protected { not is_named_by(rule, step.path) }
        }
    }
  }

  // A file's age is counted neither from the future, nor from after its line's newest file.
  claim if succeeds {
    last Clock.now returned now and last walk returned tree and every step in result.steps {
      if step.action is :archive(_) {
        is_starting_point(step.starting_point, plan.rungs[step.rank], tree.files, FileTime.of(now))
      }
    }
  }

  claim if succeeds { has_matched(plan.protected) }

  claim if succeeds and plan.keeps_record {
    every step in result.steps { step.path != record_name }
  }

  // A folder that was found to have its own plan is protected whole.
  claim if succeeds {
    last walk returned tree
      and identical(result.protected.paths.planned_folders, tree.planned_folders)
      and every step in result.steps {
        every folder in tree.planned_folders { not is_within(folder, step.path) }
      }
  }

  // What a protected link leads to is protected, and nothing protected was passed over unread.
  claim if succeeds {
    identical(result.protected.paths.rules, plan.protected)
      and last walk returned tree
      and (every link in tree.links {
        if result.protected.paths.covers(link.path) {
          result.protected.paths.linked_places.has(link.target)
        }
      })
      and every place in tree.unseen { not result.protected.paths.covers(place.path) }
  }

  // So is what a link in a folder with its own plan leads to, even from `archive`.
  claim if succeeds {
    last walk returned tree
      and identical(result.off_limits.paths.planned_folders, tree.planned_folders)
      and every link in tree.links {
        if result.off_limits.paths.covers(link.path) {
          result.off_limits.paths.linked_places.has(link.target)
        }
      }
  }

  // A link to a file keeps it off the ladder only if the link is itself protected.
  claim if succeeds {
    last walk returned tree and every target in result.protected.paths.linked_places {
      any link in tree.links {
        link.target == target
          and (not link.ends_at_file or result.protected.paths.covers(link.path))
      }
    }
  }

  // Each file that a protected link leads straight to is known, so that `archive` leaves it.
  claim if succeeds {
    last walk returned tree and every file in tree.files {
      every link in tree.links {
        if link.target == file.path and result.protected.paths.covers(link.path) {
          result.link_target_ids.has(file.id)
        }
      }
    }
  }

  // Any other file that was found is on every rung that names it, but for those of `archive`.
  claim if succeeds {
    last walk returned tree and every file in tree.files {
      if tree.files.any(
        other => other.id == file.id and result.protected.paths.covers(other.path)
      ) {
        result.protected.ids.has(file.id)
      } else {
        is_listed(file.path, plan.rungs, result.steps)
      }
    }
  }

  now = FileTime.of(Clock.now())
  var tree = walk(root, plan)
  protection = Protection.new(plan.protected, tree.planned_folders, tree.links)
  check_all_seen(tree.unseen, protection)
  matches.check(tree, protection)

  protected = Barred.new(protection, tree.files)
  off_limits = Barred.new(Protection.new([], tree.planned_folders, tree.links), tree.files)
  tree.files.sort_by(file => (file.modified.seconds, file.modified.subsecond_nanos))

  steps = list_steps(plan.rungs, tree.files, protected, off_limits, now)
  at_risk = Matches.at_risk(tree, protected.paths, steps)
  link_target_ids = ids_of_link_targets(protected.paths, tree.links, tree.files)
  Survey {
    steps,
    folder: tree.folder(),
    device: tree.device,
    warnings: tree.warnings,
    matches: at_risk,
    protected,
    off_limits,
    link_target_ids,
  }
}

fn check_all_seen(unseen: [Unseen], protection: Protection) {
  claim if succeeds {
    every place in unseen { not protection.covers(place.path) }
  }

  for place in unseen {
    if protection.may_lead_to_reading(place.path) { fail place }
  }
}

fn ids_of_link_targets(protection: Protection, links: [Link], files: [File]) -> Set<FileId> {
  claim every file in files {
    every link in links {
      if link.target == file.path and protection.covers(link.path) { result.has(file.id) }
    }
  }

  targets =
    Set.of(links.filter_map(link => if protection.covers(link.path) { link.target } else { none }))
  Set.of(files.filter_map(file => if targets.has(file.path) { file.id } else { none }))
}

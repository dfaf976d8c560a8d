// Lists the steps that the plan's ladder has for the files that were found, from the mildest up.
import system { FileTime }
import ./barred { Barred }
import ./ladder { is_mildest_first }
import ./plan { Rung }
import ./steps { Step }
import ./tree { File }

// Whether the step is what its rung of the plan says to do with its file.
pub spec fn is_planned(step: Step, rungs: [Rung]) -> Bool {
  0 <= step.rank < rungs.size
    and step.action == rungs[step.rank].action
    and rungs[step.rank].files.pattern.matches_path(step.path)
}

// Whether there's a step for the file on each rung that names it, and that doesn't go by age.
pub spec fn is_listed(path: Str, rungs: [Rung], steps: [Step]) -> Bool {
  every rank, rung in rungs {
    if rung.action is not :archive(_) and rung.files.pattern.matches_path(path) {
      any step in steps { step.rank == rank and step.path == path }
    }
  }
}

pub spec fn is_starting_point(start: FileTime, rung: Rung, files: [File], now: FileTime) -> Bool {
  start <= now and any file in files {
    rung.files.pattern.matches_path(file.path) and start <= file.modified
  }
}

// The ladder would refuse the protected and young files too, but only after a slow look at each.
pub fn list_steps(
  rungs: [Rung],
  files: [File],
  protected: Barred,
  off_limits: Barred,
  now: FileTime,
) -> List<Step> {
  claim is_mildest_first(result)
  claim every step in result {
    is_planned(step, rungs) and any file in files {
      file.path == step.path
        and if step.action is :archive(_) {
          not off_limits.ids.has(file.id)
        } else {
          not protected.ids.has(file.id)
        }
    }
  }

  claim every step in result {
    if step.action is :archive(_) {
      is_starting_point(step.starting_point, rungs[step.rank], files, now)
    }
  }

  claim every file in files {
    protected.ids.has(file.id) or is_listed(file.path, rungs, result)
  }

  var steps = List<Step>()
  for rank, rung in rungs {
    // Each rung's steps are added after all of the milder ones.
    invariant is_mildest_first(steps) and every step in steps { step.rank < rank }

    barred = if rung.action is :archive(_) { off_limits } else { protected }
    starting_point = starting_point_of(rung, files, now)
    for file in files {
      if barred.ids.has(file.id) or not rung.files.pattern.matches(file.path) { continue }
      step = Step { rank, action: rung.action, path: file.path, starting_point }
      if step.is_old_enough(file.modified) { steps.push(step) }
    }
  }

  steps
}

// The clock may be ahead, which would make every reading look old. `files` has the newest last.
fn starting_point_of(rung: Rung, files: [File], now: FileTime) -> FileTime {
  if rung.action is not :archive(_) { return now }
  newest = files.last_where(file => rung.files.pattern.matches(file.path)) else return now
  min(now, newest.modified)
}

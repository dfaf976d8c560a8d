// A Site that changes nothing. It looks at the real files through the Site outside it, and works
// out what each step would do to them.
import ./entry_room { Estimate }
import ./listing
import ./matches { Matches }
import ./site { Failure, Site, Space, no_spare }
import ./steps { Facts, Step, assess }
import ./survey { Survey }

pub type Rehearsal {
  folder: Text,
  matches: Matches,
  space: Space,
  spare_room: Int?,            // none if there's no spare drive
  changed: Map<Text, Facts?>,  // what has become of each file so far, which is none if it's gone
  entry: Estimate? = none,     // of the run's entry by now
}

pub fn Rehearsal.new(found: Survey, space: Space, spare_room: Int?) -> Rehearsal {
  Rehearsal { folder: found.folder, matches: found.matches, space, spare_room, changed: Map() }
}

// The same for a run that holds room for its entry in the record.
pub fn Rehearsal.with_entry(take self, estimate: Estimate) -> Rehearsal {
  @entry = estimate
  @space.record_room = 0
  self
}

pub fn Rehearsal.frees_entry_room(self) -> Bool { @entry is not none }

pub Rehearsal is Site {
  fn space(self) -> Space { @space }

  fn settle(self) -> Site.settle { :done }

  fn look(edit self, step: Step) -> Site.look {
    answer = @look_at(step)
    if edit @entry is some(entry) and answer is :found(file) { entry.add_step(step, file) }
    answer
  }

  fn carry_out(edit self, step: Step, file: Facts) -> Site.carry_out {
    :releases(bytes) = assess(step, file) else panic("the ladder took a useless step")
    if step.action is :move | :archive(_) {
      room = @spare_room else return :failed(Failure { message: no_spare })
      if file.size > room { return :no_room }
      @spare_room =
        room - file.size.round_up(file.block_size) - listing.line_size(@folder, step.path)
    }

    @changed[step.path] = match step.action {
      :delete | :move | :archive(_) => none
      :shorten(keep) => Facts {
        ..file,
        size: (file.landing else panic("it can't be shortened")) + keep,
        allocated: file.allocated - bytes,
      }
    }

    // The entry takes as much of its room as there is.
    had = @space.record_room else 0
    wanted = @entry?.room() else 0
    recorded = min(wanted - had, @space.available + bytes)
    @space = Space {
      available: @space.available + bytes - recorded,
      free: @space.free + bytes - recorded,
      record_room: had + recorded,
      is_out_of_inodes: @space.is_out_of_inodes and step.action is :shorten(_),
    }

    :done("")
  }
}

fn Rehearsal.look_at(self, step: Step) -> Site.look {
  rehearsed = @changed.get(step.path) else return @look_at_unchanged(step)
  file = rehearsed else return :gone
  if step.action is not :shorten(_) { return :found(file) }

  // A file that's been shortened still ends as the real one does.
  answer = Site.look(step)
  :found(real) = answer else return answer
  :found(Facts { ..file, ends_in_zeros: real.ends_in_zeros })
}

// A file that a `protect` line matches is either archived or untouched, so a changed one is gone.
fn Rehearsal.look_at_unchanged(self, step: Step) -> Site.look {
  answer = Site.look(step)
  :found(file) = answer else return answer
  if assess(step, file) is :leave(_) { return answer }
  :found(Facts {
    ..file,
    is_last_match: @matches.is_last(file.id, other => not @changed.has(other)),
  })
}

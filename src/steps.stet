// One action on one file, and the rule for how much space it would really release.
import system { FileTime }
import ./plan { Action, Days }

// `rank` is the position of its rung in the plan, so a higher one is more painful.
pub data Step {
  rank: Int,
  action: Action,
  path: Text,
  starting_point: FileTime = FileTime.from_seconds(0),  // what `archive` counts its days back from
}

pub fn Step.is_old_enough(self, modified: FileTime) -> Bool {
  claim result
    == if @action is :archive(days) { is_older(modified, days, @starting_point) } else { true }

  :archive(days) = @action else return true
  nanoseconds(modified) + i128(days) * 86_400_000_000_000 < nanoseconds(@starting_point)
}

fn nanoseconds(time: FileTime) -> i128 { i128(time.seconds) * 1_000_000_000 + time.subsecond_nanos }

// Whether `modified` is more than that many times 24 hours before `start`.
pub spec fn is_older(modified: FileTime, days: Days, start: FileTime) -> Bool {
  (start.seconds - modified.seconds - days * 24 * 60 * 60) * 1_000_000_000
    > modified.subsecond_nanos - start.subsecond_nanos
}

pub data FileId { device: Int, inode: Int }

// What's known about a file at one moment.
pub data Facts {
  id: FileId,
  size: Int,
  allocated: Size,  // what it takes on the disk, which is less than `size` if it has holes
  block_size: BlockSize = 4096,
  links: Int = 1,
  modified: FileTime = FileTime.from_seconds(0),
  is_protected: Bool = false,
  // even to `archive`, as it's a plan or a folder's own plan protects it
  is_off_limits: Bool = false,
  is_link_target: Bool = false,  // a protected link leads straight to it
  is_held_by_logger: Bool = false,
  is_being_written: Bool = false,  // by any program, as far as the system can tell
  landing: Size? = none,  // for a shortening, where the part that's kept can go without new blocks
  ends_in_zeros: Bool = false,  // for a shortening, whether zeros are all that it would keep
  is_last_match: Bool = false,  // for archiving, whether a `protect` line would have no match left
}

pub fn Facts.is_in_use(self) -> Bool { @is_held_by_logger or @is_being_written }

pub type BlockSize = Size where it > 0

// Why a file is left alone.
pub table Reason | message: Str {
  protected      | "it's protected"
  too_young      | "it's too young to archive"
  linked         | "it has other hard links"
  held           | "the logger holds it open"
  being_written  | "a program is writing to it"
  link_target    | "a protected link leads to it"
  last_match     | "it's the last match for a protect line"
  too_small      | "it's too small to release anything"
  holes          | "its holes leave no room to shorten it"
  zeros          | "it ends in zeros"
  no_room        | "the spare drive has no room for it"
}

// These are as planned, and there may be very many.
pub fn Reason.is_silent(self) -> Bool { self is :protected | :too_young | :too_small }

pub type Verdict = releases(Size) | leave(Reason)

// Whether the file is the ladder's to touch at all.
pub spec fn is_expendable(step: Step, file: Facts) -> Bool {
  is_allowed = if step.action is :archive(days) {
    is_older(file.modified, days, step.starting_point) and not file.is_off_limits
  } else {
    not file.is_protected
  }

  is_allowed
    and file.links == 1
    and not file.is_held_by_logger
    and not file.is_being_written
    and not file.is_link_target
    and not file.is_last_match
}

pub fn assess(step: Step, file: Facts) -> Verdict {
  // Nothing is sacrificed for nothing, and no file is counted for more than it takes.
  claim if result is :releases(bytes) { is_expendable(step, file) and 0 < bytes <= file.allocated }
  claim if step.action is :delete | :move | :archive(_)
      and is_expendable(step, file)
      and file.allocated > 0 {
    result == :releases(file.allocated)
  }

  claim if step.action is :shorten(keep) and result is :releases(bytes) {
    file.size > 2 * keep
      and not file.ends_in_zeros
      and bytes + keep <= file.allocated
      and file.landing is some(landing)
      and landing + keep < file.size - keep
  }

  claim never panics

  if objection(step, file) is some(reason) { return :leave(reason) }
  match step.action {
    :delete | :move | :archive(_) => if_any(file.allocated)
    :shorten(keep) => assess_shortening(file, keep)
  }
}

// Whether it's a shortening that nothing rules out so far, so that its file has to be read for
// `ends_in_zeros` and `landing`.
pub fn depends_on_contents(step: Step, file: Facts) -> Bool {
  // A file that isn't read is left for a reason that reading it wouldn't change.
  claim every place: Size? {
    every zeros: Bool {
      result
        or assess(step, Facts { ..file, landing: place, ends_in_zeros: zeros })
          == assess(step, file)
    }
  }

  step.action is :shorten(keep) and objection(step, file) is none and is_large_enough(file, keep)
}

// What keeps the step from its file, whatever it would release.
fn objection(step: Step, file: Facts) -> Reason? {
  is_barred = if step.action is :archive(_) { file.is_off_limits } else { file.is_protected }
  if is_barred { return :protected }
  if not step.is_old_enough(file.modified) { return :too_young }
  if file.is_link_target { return :link_target }
  if file.is_last_match { return :last_match }
  if file.links != 1 { return :linked }
  if file.is_held_by_logger { return :held }
  if file.is_being_written { return :being_written }
  none
}

fn is_large_enough(file: Facts, keep: Size) -> Bool {
  file.allocated > Int(keep).round_up(file.block_size) and can_shorten(file.size, keep)
}

fn assess_shortening(file: Facts, keep: Size) -> Verdict {
  if not is_large_enough(file, keep) { return :leave(:too_small) }
  if file.ends_in_zeros { return :leave(:zeros) }

  landing = file.landing else return :leave(:holes)
  if not can_shorten(file.size - landing, keep) { return :leave(:too_small) }

  dropped = file.allocated - Int(keep).round_up(file.block_size)
  if landing == 0 { return :releases(dropped) }

  // What comes before the landing stays, and it may not all be a hole.
  cut = min(dropped, file.size - Int(landing + keep).round_up(file.block_size))
  if_any(min(dropped, cut.round_up(file.block_size)))
}

fn if_any(released: Int) -> Verdict {
  if released > 0 { :releases(released) } else { :leave(:too_small) }
}

// With no free space, the part that's kept has to be copied over the part that's dropped. Unless it
// fits there, a crash during the copy would damage it.
pub fn can_shorten(size: Int, keep: Size) -> Bool { size > 2 * keep }

// Reckons the room that a run's entry will take in relief.log, before all of it has been printed.
import printf
import ./listing { ListedFile }
import ./steps { BlockSize, Facts, Step, assess }

// An entry's time and its last lines take less than this.
pub const frame_size = 256

// A little more than a line of the report takes, if it has this name once.
fn size_to_name(name: Str) -> Size { 70 + printf.replace_control_chars(name).size }

// A FAILED line may name the copy too.
fn size_to_tell_of(listed: ListedFile) -> Size {
  size_to_name(listed.path) + size_to_name(listed.copy_name)
}

// Where relief.log ends.
pub data LogEnd { size: Size, block_size: BlockSize }

pub fn LogEnd.room(self) -> Size { Int(@size).round_up(@block_size) }

// What the disk would lose to that many more bytes.
pub fn LogEnd.room_for(self, bytes: Size) -> Size {
  Int(@size + bytes).round_up(@block_size) - @room()
}

// About how many bytes the entry will have, and a little high.
pub type Estimate { start: LogEnd, size: Size }

// For a run that has printed that many bytes already.
pub fn Estimate.new(start: LogEnd, printed: Size) -> Estimate {
  Estimate { start, size: frame_size + printed }
}

pub fn Estimate.room(self) -> Size { @start.room_for(@size) }

pub fn Estimate.add_step(edit self, step: Step, file: Facts) {
  if assess(step, file) is :leave(reason) and reason.is_silent() { return }
  names = if step.action is :move | :archive(_) { 2 } else { 1 }
  @size += names * size_to_name(step.path)
}

pub fn Estimate.add_restore(edit self, listed: ListedFile) { @size += size_to_tell_of(listed) }

// Counts the bytes that were really printed of a file, in place of what `add_restore` allowed.
pub fn Estimate.correct_restore(edit self, listed: ListedFile, printed: Size) {
  @size += printed - size_to_tell_of(listed)
}

// `place` is where its copy is.
pub fn Estimate.add_earlier_version(edit self, path: Str, place: Str) {
  @size += size_to_name(path + place)
}

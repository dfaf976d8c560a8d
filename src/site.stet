// The full disk as the ladder sees it. It's either the real one or a rehearsal.
import io
import unix { DiskSpace, FileInfo }
import ./steps { Facts, Step }

// `available` is what the logger can write. `free` includes root's reserve, so it shows a
// gain even while `available` is still 0.
pub data Space {
  available: Size,
  free: Size,
  is_out_of_inodes: Bool = false,
  has_one_inode: Bool = false,
  record_room: Size? = none,  // what relief.log takes, if that's known
}

// A move with no spare drive is a failure, so that forgetting one doesn't lead to a worse step.
pub const no_spare = "no spare drive was named with --spare"

// `is_halfway` means that the file may have been changed all the same.
pub data Failure { message: Text, is_halfway: Bool = false }

pub port Site {
  space() readonly -> Space fails io.Error

  // Has the disk catch up with the changes so far, and gives it a moment to.
  settle() within forever -> done

  look(step: Step) within forever -> found(Facts) | gone | failed(Text)

  // It fails unless the file is still as `file` describes it. `note` is for the report.
  carry_out(step: Step, file: Facts) keeps within forever
    -> done(note: Text) | no_room | failed(Failure)
}

pub fn measure(place: Path, counts_reserve: Bool = false) -> Space {
  space = match FileInfo.disk_space(place) {
    :ok(answer) => answer
    :failed(reason) => fail io.error(place, reason)
  }

  if space.total == 0 { fail io.error(place, :unsupported) }
  Space {
    available: Size.of(if counts_reserve { available_to_root(space) } else { space.available })
      else fail io.error(place, :too_large),
    free: Size.of(space.free) else fail io.error(place, :too_large),
    is_out_of_inodes: space.files != 0 and space.files_free == 0,  // Some disks don't count them.
    has_one_inode: space.files != 0 and space.files_free == 1,
  }
}

// Ext4 reports some space as free that even root can't write to. It's 2% of the disk, which is a
// little larger than `total`, and at most 16 MiB.
fn available_to_root(space: DiskSpace) -> Int {
  max(space.available, space.free - min(space.total / 40, 16 << 20))
}

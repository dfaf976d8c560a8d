// Gives a new file the time, owner and mode of its original, as far as that's allowed. A USB stick
// often can't hold an owner or a mode, and only root can give a file away.
import file_details
import io
import unix { Metadata }
import ./listing { ListedFile }

pub fn set_on_copy(duplicate: io.File, original: Metadata) {
  if_allowed(() => file_details.set_metadata(duplicate, modified: original.modified))
  if_allowed(() => file_details.set_metadata(duplicate, user: original.user, group: original.group))
  if_allowed(() => file_details.set_metadata(duplicate, mode: original.mode & 0o777))
}

pub fn set_as_listed(file: io.File, listed: ListedFile) {
  if_allowed(() => file_details.set_metadata(file, modified: listed.modified))
  if_allowed(() => file_details.set_metadata(file, group: listed.group))
  if_allowed(() => file_details.set_metadata(file, user: listed.user))

  // With another owner, set-user-ID would run the file with rights that it never had.
  details = file_details.metadata_of(file)
  has_owner = details.user == listed.user and details.group == listed.group
  mode = if has_owner { listed.mode } else { listed.mode & 0o1777 }
  if_allowed(() => file_details.set_metadata(file, mode: mode))
}

fn if_allowed(change: fn() fails io.Error) {
  change() catch io.Error { reason: :denied | :unsupported, .. } {}
}

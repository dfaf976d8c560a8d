# Notes

## Rules that must always hold
1. A protected reading is never deleted or shortened. It leaves the disk only by `archive`, only if
   it's old enough, and only once its verified copy and its line are safely on the spare drive.
2. Nothing more painful is done while something milder could still be done.
3. Once there's enough space, nothing more is sacrificed, and "enough" is what the disk reports.
4. No file is sacrificed for nothing: one that has other hard links, or that the logger holds open,
   is left alone and counts for no space.
5. A moved file's original goes only after its copy is safely on the spare drive, has been compared
   with it, and has its line in `relief.list`. A shortened file keeps its newest part, even if the
   power fails.
6. It works with no free space at all.
7. Every file that's sacrificed is named.
8. Nothing is changed under a plan with a `protect` line that matches nothing, or inside a folder below
   that has its own plan.
9. A shortening to more than 0 never keeps only zeros.
10. A run never says that there's enough space on a disk that has no free inode.
11. `archive` never takes a plan, anything that a folder's own plan protects, a file that a protected
    link leads straight to, or the last match left for a `protect` line or alternative.
12. Lines are only added to `relief.list`, and one that a crash cut short harms no other.
13. A restore never replaces a file, puts back wrong bytes, takes the disk below `--need` or changes
    the spare drive. One that's interrupted leaves no partial file under a listed name.
14. Earlier entries in `relief.log` are never changed or lost.
15. An entry says nothing that the run didn't do.
16. A file that a `protect` pattern matches as written is never deleted or shortened.
17. A restore never says "0 still away" while the drive holds a listed version of one of the folder's
    files that isn't back. A line that can't be read lists nothing: it gets a note, and doesn't count.

## Other rules
- Space that only root may use counts only if the plan says `count-reserve`, and the 16 MiB or so that
  ext4 keeps even from root never does. Otherwise the space is the Avail column of `df`.
- Only regular files on the folder's own disk are touched. Folders and symbolic links stay, and no
  link is followed. A folder that can't be read, or is on another disk, is passed over with a note.
- Links are looked for below the plan's folder, and wherever a protected link leads. An unreadable
  folder stops the run, and another disk is searched for links, only if it's protected or a `protect`
  pattern with a slash could pass through it. A link counts as unreadable if its path is too long to
  resolve, or passes through itself as a folder.
- If a folder or link among the readings can't be read, nothing is done, even with `--anyway`, since it
  may lead to any file. So a bad sector there stops all relief until it's mended.
- A log that the logger holds open isn't shortened, since that could lose the line that's being
  written. It's named, so stop the logger and run again.
- A file with several hard links is left alone even if the plan names all of them.
- A file that any program is writing to is left alone too, where Linux can tell.
- A step on a file that's in use is put off, and tried again before each later line begins. Until it
  has had its turn, no later line touches that file.
- `protect` also covers whatever a protected link leads to. A link to a folder protects all of that folder
  if a pattern with a slash could pass through it. A `relief.plan` is always protected.
- A `protect` line's match may be a link that leads nowhere, or lie beyond a link or on another disk
  that's searched for links. It can't be in a folder that's unreadable, or beyond a link back up to the
  plan's folder. A link that several paths reach is followed from just one. `readings/**` has no match
  while readings is empty.
- A folder's own plan may be a file or a link, but not a folder. It protects just that folder, and what
  the links in it lead to. A plan isn't looked for beyond a link, or below the top of another disk.
- A process counts as the logger if each word of NAME is its own name, or a word of its command line
  without the folders. So `less /var/log/oxylog` counts too, but the `sudo` that started this run
  doesn't. One that turns into the logger during a run may be missed for up to a second.
- A logger that isn't running gets a note and no more. If it's running and its files can't be seen,
  nothing is done. A line of the ladder that matches nothing is passed over in silence.
- `--need` is the space to end up with, so a second run sacrifices nothing more. If the whole ladder
  can't reach it, nothing is changed without `--anyway`, since a mistyped amount would cost every file.
- One wrong line refuses the whole plan. A comment needs a line of its own.
- kB, MB and GB are powers of 1,000, and KiB, MiB and GiB are powers of 1,024.
- In a `shorten` line, the word after a bare number is its unit, unless it's the last word. So before
  a pattern that has a space, write `0B` and not `0`.
- A spare folder that's on the full disk, or in memory, is refused.
- Nothing on the spare drive is replaced. If another file has the name, the copy gets `.1`, `.2` and
  so on. It keeps its time, owner and mode where the drive allows.
- A copy is read back from the drive itself, with help from GNU `/bin/dd`. Without that it may be
  read from memory, and the report says so.
- A file that doesn't fit on the spare drive is passed over, and that isn't a failure. The forecast
  doesn't know of a copy that an interrupted run left there, so finishing may take `--anyway`.
- A shortened file starts at a whole line, if that costs at most 4 KiB and half of what's kept.
  It keeps its time where that's allowed, so a later run still knows its age.
- A file also "ends in zeros" if they're all that would follow the partial line that's dropped. One
  that's too small for a shortening to release anything is passed over in silence, however it ends.
- A shortening never writes to a hole, such as the one that logrotate's copytruncate leaves, since
  that would take space. The part that's kept goes to the first stretch of data that's long enough,
  and what's before that stays, so the file may still look long. With no such stretch, the file is
  named and left alone. With several holes, it may gain less than was forecast.
- A whole block of zeros is taken for a hole, unless that would leave no stretch and the file has as
  many blocks as its length needs. So a log with many such blocks gains little or nothing, and a later
  `delete` line may take all of it.
- An interrupted shortening may leave the file's start overwritten. On a full copy-on-write disk,
  such as Btrfs, shortening to anything but 0 may fail for lack of room.
- It gives up after three waits for a late gain that each ran out and brought under half of what was
  expected, with no good gain between them. A wait that ends because the free space fell has run out too.
- Whether the space went to root's reserve goes by the sum of this run's measured gains. The last line
  says so even with `--anyway`, or if no step is left, and then it doesn't advise `--anyway`.
- A second run on the same folder or spare drive is refused while the first is at work.
- A file is named before it's sacrificed, so a run that's killed has named the one it was working on.
  A step that fails halfway says what it may have cost, and is counted apart from those that ended.
- If the report can't be printed, the work goes on. The report goes to standard error, and is tried
  on standard output again at the end.
- `archive` also takes unprotected files that it matches. Its starting point goes by the regular files
  on the folder's own disk. A file that's written to during the run is young again.
- A link leads straight to a file if it ends at that file, through any number of links. One that ends
  at the file's folder doesn't keep it from `archive`.
- A match beyond a link counts toward the last match too. Since the oldest file goes first, the one
  that's left is the newest, unless another had to stay anyway.
- If the spare drive has room for a copy and not for its line, the step fails, and the copy stays for
  the next run. The forecast counts the room that lines take, but doesn't foresee that failure.
- A restore doesn't look at the logger, and gives no notes on folders that are passed over or have
  their own plan.
- A restore knows its folder by the full path, with links resolved. A path's latest line is the last
  readable one in the list, whatever its date.
- Earlier versions are named after the other files. One whose copy is damaged is still away too, and one
  that can't be looked for is FAILED. If a later line has given the copy's name to other contents, the
  version counts only if the file of that name has its checksum.
- A restore counts whole blocks for a file and its missing folders, and measures the disk again once
  the file is written. If that shows less than `--need`, it takes the file away again, and names it.
  It also leaves a file if the disk has no free inode.
- A restore reads a latest copy only if its file is to come back, so a damaged one may first be named as left.
  A path that leads onto another disk, or through a file, is FAILED.
- A restore writes each file as `.relief-restoring` at the top of the folder, and then renames it. The
  next restore removes what has that name, and passes over a line for it.
- A folder that a restore makes belongs to whoever ran it. A restored file that can't have its listed
  owner gets no set-user-ID or set-group-ID bit.
- Under `keep-record`, `relief.log` doesn't set `archive`'s starting point. It can still be a `protect`
  line's match, and gets its entries even if it's protected.
- A step or a restore that FAILED, and may have changed its file all the same, gets its run an entry.
- No entry is saved if `relief.log` isn't a regular file, or stays locked by another program. Nor is one
  if it's a symbolic link or has other hard links, since it could then be a reading.
- An entry is brought up to date after each step, before the disk is measured. So a line's `gained` is
  what the step released, and its `now` is what the entry has left. The rule on root's reserve goes by
  the gains less the entry's room. A killed run's entry may end in spaces, which held room for its end.
- The ladder frees the entry's room too, even if that takes it on to a more painful line.
- If the forecast can't reach the target with room for the entry too, nothing is sacrificed for that
  room, and the entry is only written at the end. So is a restore's.
- A restore, or a run that has said that there's enough space, gives up its entry rather than take the
  disk below `--need` or take its last inode. Any other run's entry takes what it needs.
- A restore leaves a file away if the disk wouldn't have `--need` after both the file and the entry. Files
  that are already back get no line in it, and make no difference to that.
- Forecasts and restores reckon an entry's size a little high, so a dry run may name a few files more
  than the run takes.
- A `relief.log` that was moved before the plan had `keep-record` is restored like any other file, so
  it's named and left once the folder's own has other contents.

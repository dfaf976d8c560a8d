# Notes

## Rules that must always hold
1. A protected reading, which includes any file that a `protect` pattern matches as written, is never
   deleted or shortened. It leaves the disk only by `archive`, and only if it's old enough.
2. `archive` never takes a plan, anything that a folder's own plan protects, a file that a protected
   link leads straight to, or the last match left for a `protect` line or alternative.
3. Nothing is changed under a plan with a `protect` line that matches nothing, or inside a folder below
   that has its own plan.
4. Nothing more painful is done while something milder could still be done.
5. Once there's enough space, nothing more is sacrificed, and "enough" is what the disk reports. A run
   never says that there's enough on a disk that has no free inode.
6. No file is sacrificed for nothing: one that has other hard links, or that the logger holds open,
   is left alone and counts for no space.
7. A moved or archived file's original goes only after its copy is safely on the spare drive, has been
   compared with it, and has its line safely in `relief.list`.
8. A shortened file keeps its newest part, even if the power fails. A shortening to more than 0 never
   keeps only zeros.
9. It works with no free space at all.
10. Every file that's sacrificed is named.
11. Lines are only added to `relief.list`, and one that a crash cut short harms no other.
12. A restore never replaces a file, puts back wrong bytes, takes the disk below `--need` or changes
    the spare drive. One that's interrupted leaves no partial file under a listed name.
13. A restore never says "0 still away" while the drive holds a version of one of the folder's files
    that has a readable line and isn't back.
14. Earlier entries in `relief.log` are never changed or lost, and an entry says nothing that the run
    didn't do.

## Other rules

### The plan and the command

- One wrong line refuses the whole plan. A comment needs a line of its own. A line of the ladder that
  matches nothing is passed over in silence.
- kB, MB and GB are powers of 1,000, and KiB, MiB and GiB are powers of 1,024.
- In a `shorten` line, the word after a bare number is its unit, unless it's the last word. So before a
  pattern that has a space, write `0B` and not `0`.
- A second run on the same folder or spare drive is refused while the first is at work.

### What's searched, and what's protected

- Only regular files on the folder's own disk are touched. Folders and symbolic links stay, and no step
  follows a link. A folder that can't be read, or is on another disk, is passed over with a note.
- Links are looked for below the plan's folder, and wherever a protected link leads. Another disk is
  searched for them only if it's protected, or a `protect` pattern with a slash could pass through it.
- If such a folder or link can't be read, nothing is done, even with `--anyway`, since it may lead to any
  file. So a bad sector there stops all relief until it's mended. A link counts as unreadable if its path
  is too long to resolve, or passes through itself as a folder.
- A `relief.plan` is always protected. A folder's own plan may be a file or a link, but not a folder. It
  protects just that folder, and what the links in it lead to. A plan isn't looked for beyond a link, or
  below the top of another disk.
- A `protect` line's match may be a link that leads nowhere, or lie beyond a link or on another disk
  that's searched for links. It can't be in a folder that's unreadable, or beyond a link back up to the
  plan's folder. A link that several paths reach is followed from just one. `readings/**` has no match
  while readings is empty.

### Files in use

- A process counts as the logger if each word of NAME is its own name, or a word of its command line
  without the folders. So `less /var/log/oxylog` counts too, but the `sudo` that started this run
  doesn't. One that turns into the logger during a run may be missed for up to a second.
- A logger that isn't running gets a note and no more. If it's running and its files can't be seen,
  nothing is done.
- A file with several hard links is left alone even if the plan names all of them.
- A file is in use if the logger holds it open, or any program is writing to it, where Linux can tell. A
  step on it, even a shortening, is put off, and tried again before each later line begins. Until that
  has had its turn, no later line touches the file.

### Space

- The space is the Avail column of `df`. `count-reserve` adds root's reserve, but never the 16 MiB or so
  that ext4 keeps even from root.
- A run gives up after three waits for a late gain that each ran out and brought under half of what was
  expected, with no good gain between them. A wait that ends because the free space fell has run out too.
- Whether the space went to root's reserve goes by the sum of this run's measured gains, less its entry's
  room. The last line says so even with `--anyway`, or if no step is left, and then it doesn't advise
  `--anyway`.

### Moving and archiving

- A spare folder that's on the full disk, or in memory, is refused.
- Nothing on the spare drive is replaced. If another file has the name, the copy gets `.1`, `.2` and so
  on. It keeps its time, owner and mode where the drive allows.
- A copy is read back from the drive itself, with help from GNU `/bin/dd`. Without that it may be read
  from memory, and the report says so.
- The forecast doesn't know of a copy that an interrupted run left on the drive, so finishing may take
  `--anyway`.
- If the spare drive has room for a copy and not for its line, the step fails, and the copy stays for the
  next run. The forecast counts the room that lines take, but doesn't foresee that failure.
- `archive` also takes unprotected files that it matches. Its starting point goes by the regular files on
  the folder's own disk. A file that's written to during the run is young again.
- A link leads straight to a file if it ends at that file, through any number of links. One that ends at
  the file's folder doesn't keep it from `archive`.
- A match beyond a link counts toward the last match too. Since the oldest file goes first, the one
  that's left is the newest, unless another had to stay anyway.

### Shortening

- A shortened file starts at a whole line, if that costs at most 4 KiB and half of what's kept. It keeps
  its time where that's allowed, so a later run still knows its age.
- A file also "ends in zeros" if they're all that would follow the partial line that's dropped. One
  that's too small for a shortening to release anything is passed over in silence, however it ends.
- A shortening never writes to a hole, such as the one that logrotate's copytruncate leaves, since that
  would take space. The part that's kept goes to the first stretch of data that's found to be long
  enough, and what's before that stays, so the file may still look long. With no such stretch, the file
  is named and left alone. With several holes, it may gain less than was forecast.
- A whole block of zeros is taken for a hole, unless that would leave no stretch and the file has as many
  blocks as its length needs.
- An interrupted shortening may leave the file's start overwritten. On a full copy-on-write disk, such as
  Btrfs, shortening to anything but 0 may fail for lack of room.

### The report

- A step that fails halfway says what it may have cost, and is counted apart from those that ended. The
  counts are of steps, so a log that's shortened and then deleted counts twice.
- A dry run for a target that's out of reach still lists files to sacrifice, though the run itself would
  change nothing without `--anyway`.
- A tab, a line break or a byte that isn't UTF-8 is printed as U+FFFD, so two names can look alike.
- If the report can't be printed, the work goes on. The report goes to standard error, and is tried on
  standard output again at the end.

### Restoring

- A restore doesn't look at the logger, and gives no notes on folders that are passed over or have their
  own plan.
- A restore knows its folder by the full path, with links resolved. A path's latest line is the last
  readable one in the list, whatever its date.
- Earlier versions are named after the other files. One whose copy is damaged is still away too, and one
  that can't be looked for is FAILED. If a later line has given the copy's name to other contents, the
  version counts only if the file of that name has its checksum.
- A restore counts whole blocks for a file and its missing folders. It also leaves a file if the disk has
  no free inode.
- A restore reads a latest copy only if its file is to come back, so a damaged one may first be named as
  left. A path that leads onto another disk, or through a file, is FAILED.
- A restore writes each file as `.relief-restoring` at the top of the folder, and then renames it. The
  next restore removes what has that name, and passes over a line for it.
- A folder that a restore makes belongs to whoever ran it. A restored file that can't have its listed
  owner gets no set-user-ID or set-group-ID bit.

### The record

- Under `keep-record`, `relief.log` doesn't set `archive`'s starting point. It can still be a `protect`
  line's match, and gets its entries even if it's protected. One that was moved before the plan had that
  line is restored like any other file, so it's named and left once the folder's own has other contents.
- A step or a restore that FAILED, and may have changed its file all the same, gets its run an entry.
- No entry is saved if `relief.log` isn't a regular file, or stays locked by another program. Nor is one
  if it's a symbolic link or has other hard links, since it could then be a reading.
- An entry's room is reckoned a little high, and only for the files that get a line, so a dry run may
  name a few more than the run takes. A restore leaves a file away unless `--need` is left after both the
  file and that room. The ladder frees the room only if its forecast can reach the target with it. An
  entry never takes the disk below `--need`, or takes its last inode, after a restore or a run that has
  said that there's enough space. Any other run's entry takes what it needs.
- If the ladder is freeing an entry's room, the entry is brought up to date after each step, before the
  disk is measured. So a line's `gained` is what the step released, and its `now` is what the entry has
  left. A killed run's entry may end in spaces, which held room for its end. Any other entry is written
  at the end.

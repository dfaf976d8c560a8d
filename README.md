# relief

Frees a required amount of space on a completely full Linux disk. It follows a prepared ladder of
what may be deleted, moved to a spare drive or shortened, from the mildest step up. It counts only
the space that a step would really release, checks the gain after each, stops as soon as there's
enough, and prints what was sacrificed. It needs no free space to begin. Once there's room again, it
brings back the files that it moved.

Build it with `stet release -o out/relief`, and install it before the disk fills.

## Preparing the plan

The plan is a file called `relief.plan`, in the folder that it governs, such as `/var/oxygen`:

    # The program that writes the readings, as ps shows it.
    logger oxylog

    # Add each run's report to relief.log, beside this plan.
    keep-record

    # Never deleted or shortened, and moved only by an archive line.
    protect readings

    # The ladder, mildest first.
    delete *.tmp
    move reports/**
    archive 90d readings/**
    shorten 1MB logs/*.log
    delete logs/*.log

| Line | Meaning |
|-|-|
| `logger NAME` | Files that this program or script holds open are left alone. There may be several. |
| `count-reserve` | Add this if the logger runs as root, so that the space reserved for root counts. |
| `keep-record` | Keeps a record of each run in `relief.log`. It may stand anywhere in the plan. |
| `protect PATTERN` | These files, and everything in these folders, are never touched, except by `archive`. |
| `delete PATTERN` | Deletes each file. |
| `move PATTERN` | Copies each file to `moved/` on the spare drive, verifies it, lists it, and removes the original. |
| `archive 90d PATTERN` | Moves each file that's over that many days old, even a protected one. The days are a whole number from 1 up. |
| `shorten SIZE PATTERN` | Keeps just the last SIZE of each file that's over twice that long. A hole at its start stays. |

Each line has one pattern, relative to the folder, and any spaces or quotes in it are part of the
name. `*`, `?`, `[a-z]` and `{a,b}` work as in the shell, but match hidden files too. `**` matches any
number of folders, and a pattern with no slash matches that name in every folder. Only `protect`
takes a folder's name for its contents, so elsewhere write `reports/**`. Within a line, the oldest
file goes first.

If SIZE is above 0 and only zeros would be kept, as in a log whose logger sets its length in advance,
`shorten` names the file and leaves it alone. It counts for no space, and a later line may still take
all of it. Zeros at the end otherwise count toward SIZE.

A `protect` pattern matches all that it would on a line of the ladder, and also all that it matches if
the case of ASCII letters is ignored. So `protect data/[!t]*` covers both data/Tank1.csv and DATA/flow.csv.

A `protect` line that matches no file, link or folder refuses the plan, even with `--anyway`, and each
alternative between braces needs a match of its own. So name something that's always there, such as
the readings' folder, which may be empty. Check a new plan with `--dry-run`.

A folder below that has its own `relief.plan` is protected whole, whatever that plan says, and a note
names it. Plans above the run's folder aren't read, so what they protect isn't safe from this one.

A protected link also protects what it leads to, and so does a link to a folder that a pattern with a
slash could pass through. A link that ends at a regular file protects it only if the link is itself
protected. Alternatives between braces protect just what they would on lines of their own. Links are
followed by path, so one that reaches a file through a bind mount, such as a second mount of the plan's
folder, doesn't protect that file.

## Archiving old readings

**An archived reading's only copy is on the spare drive,** so look after that drive, or copy it.

`archive` takes a file only if it was last changed more than that many times 24 hours before a starting
point. The clock may be wrong, so that point is now, or the time of the newest file that the line
matches when the run begins, whichever is earlier. Younger files are passed over in silence.

**One new file is enough to set that point,** even one that the line can't take, such as a plan. So if
the clock jumps ahead and a file that the line matches is then written, every earlier reading looks old.

It never takes a plan, or anything that a folder's own plan protects. It names and leaves a file that a
protected link leads straight to, and one that's the last match left for a `protect` line or
alternative, since the next run would be refused. Otherwise it works as `move` does, and its files are
counted as moved.

## When the disk is full

    sudo relief /var/oxygen --need 20MB --spare /media/usb

`--need` is the free space to end up with. It prints something like this:

    The disk has 0 B, and needs 20.0 MB.
    leave cache/open.tmp, 4.0 MB: the logger holds it open
    delete cache/old.tmp (was 3.0 MB): gained 3.0 MB, now 3.0 MB
    move reports/2025.pdf (was 9.0 MB): verified at /media/usb/moved/reports/2025.pdf, gained 9.0 MB, now 12.0 MB
    archive readings/jan.csv (was 2.0 MB): verified at /media/usb/moved/readings/jan.csv, gained 2.0 MB, now 14.0 MB
    shorten logs/debug.log to 1.0 MB (was 14.9 MB): gained 13.9 MB, now 27.9 MB
    Files sacrificed: 1 deleted, 2 moved, 1 shortened.
    There is enough space: 27.9 MB.

It changes nothing if its forecast says that the plan can't reach the target. It stops short of a
more painful line if a milder step has failed, as a move does with no `--spare`. It also stops if
several steps in a row gain almost nothing. Each time it says why, and `--anyway` overrules it. It's
safe to run again.

If a step's gain is late, the run waits up to five seconds for it. The wait ends sooner once the free
space is seen to have fallen, since the wait began, by as much as that step was expected to gain. **A late
gain can't always be told from the logger's writing.** So if the logger writes that much before a late gain
comes, the run goes on, and may sacrifice a file that a longer wait would have spared. And a wait may still
lose that much to the logger, and what it writes in the fifth of a second between two measures.

If root has filled the space that's reserved for it, what's freed refills that first. The forecast
can't foresee this. Once the steps have gained as much as `--need` and the disk still has 0 B, the run
stops and says so, and `--anyway` goes on.

Bytes alone decide what's sacrificed, so nothing is given up just to free an inode. A run that ends
with enough bytes and no free inode says that the disk can make no more files, and that isn't enough
space. A dry run counts an inode freed for each deletion or move.

It exits with 0 if there's enough space, 1 if there isn't, 2 if it couldn't start, and 3 if there's
enough but the report couldn't be printed. NOTES.md has the finer rules.

## Bringing files back

    sudo relief /var/oxygen --restore --need 20MB --spare /media/usb

This brings back the folder's listed files, newest first, and leaves the disk at least `--need`. It
sacrifices nothing, replaces nothing and doesn't change the spare drive. **Files that were moved before
there was a list aren't restored,** so copy those from `moved/` by hand.

    The disk has 27.9 MB, and needs 20.0 MB.
    restore readings/jan.csv (2.0 MB): now 25.9 MB
    leave reports/2025.pdf, 9.0 MB: it would leave the disk less than --need
    Listed files: 1 restored, 1 still away.

Each file is checked against its checksum, and gets its listed time, owner and mode where that's
allowed. So as root, restore only from a drive that you trust. Missing folders are made. A file that's
already back with the same contents is passed over in silence, and one whose name something else has is
named and left. A missing or damaged copy is named as FAILED. So is a path that leads out of the folder,
through a link, or into a folder with its own plan. The run goes on after each of these.

Only a path's latest line is restored. Any other copy that's listed for that path with a different
checksum, and is still on the drive, is named and counts as still away. **It stays so until someone takes
that copy off the drive,** and it may be that version's only copy, so keep it somewhere else first.

    leave readings/jan.csv, 5.0 kB: an earlier version is at /media/usb/moved/readings/jan.csv

A line of the list that can't be read gets a note, and doesn't count as still away. **After such a note,
"0 still away" doesn't mean that the drive can be wiped.**

`--dry-run` forecasts it, and `--anyway` makes no difference. If it's interrupted, run it again. It exits
with 0 if no file is still away, 1 if one is, 2 if it couldn't start, as when the list has no line for
this folder, and 3 if all are back but the report couldn't be printed.

## The record

Under `keep-record`, a run that sacrifices or restores any file adds an entry to the end of `relief.log`,
beside the plan, even if it fails or its report can't be printed. An entry is the time at which the run
began, in UTC, then the whole report, and then an empty line:

    2027-01-09T02:25:58Z
    The disk has 0 B, and needs 2.0 MB.
    delete cache/old.tmp (was 3.0 MB): gained 3.0 MB, now 3.0 MB
    Files sacrificed: 1 deleted, 0 moved, 0 shortened.
    There is enough space: 3.0 MB.

A dry run, a refusal and a run that changes no file add nothing. No line of the ladder matches that
`relief.log`, so it only grows. Without `keep-record` it's a file like any other, as one in a folder below
always is.

**An entry takes room on the same disk,** about 70 bytes for each deletion, and `--need` is what's left
after it. So a run may sacrifice a little more than it would have, and a restore may bring back a little
less. If the forecast says that the plan can reach `--need` only without the entry, the entry may be
given up.

If an entry can't be saved whole, a note on standard error says so, and the run and its exit code are
otherwise the same. A run that's killed may leave its entry unfinished or missing.

## The list

Each file that's moved or archived gets a line in `relief.list`, at the top of the spare drive, before
its original goes. Lines are only added, and a path's latest one is restored. A line is UTF-8 text, and has
nine fields with a tab between them:

| Field | Example |
|-|-|
| When it was moved, in UTC | `2027-01-09T02:02:22.794149Z` |
| The plan's folder | `/var/oxygen` |
| The file's path in that folder | `readings/jan.csv` |
| The copy's path on the drive | `moved/readings/jan.csv` |
| Its size, in bytes | `2000000` |
| Its SHA-256 | 64 hex digits, as `sha256sum` prints them |
| When it was last changed, in nanoseconds since 1970 | `1769904000000000000` |
| Its owner and group, by number | `1000:1000` |
| Its mode, always as four octal digits | `0644` |

In the three names, `%` and two hex digits stand for one byte. That's how `%` itself is written, and any
tab, line break, other character that's unsafe to print, or byte that isn't UTF-8. A line that a crash
cut short can't be read. A restore gives it a note, and it harms no other.

## What's proved, and what's only tested

A *step* is one line of the ladder applied to one file. A run first searches the folder and works out its
steps, and then looks at each file again when its turn comes.

**The proofs cover what's done with what a run finds. The finding is only tested.** That means finding the
files, the links and where they lead, the folders with their own plans, each `protect` line's matches, which
processes are the logger, which files are open, and what the disk has free or has gained.

Proved of the plan, and of what's protected:
- A plan that's accepted keeps every `protect` line, and every line of the ladder in order. Splitting a line
  into words, and reading a size or a number of days, are only tested.
- No step is taken until a match has been found for each alternative of each `protect` line.
- Every step is one that the plan asks for. A dry run or a restore takes none.
- Only `archive` takes a file that a `protect` line names, as written or with case ignored, a file in a folder
  that one names, or what a protected link leads to, through any chain of links.
- A link that was found to end at a regular file protects it only if the link is itself protected. That
  braces protect no more than separate lines is only tested.
- No step touches a folder that has its own plan, or what the links in it lead to.
- Nothing is sacrificed if a protected link or folder can't be read.
- A file is archived only if it's more than its line's days older than the starting point. That point is
  never after the clock's time, or after the line's newest file.
- `archive` never takes a plan, a file that a protected link leads straight to, or a `protect` line's last
  match.
- No step is taken on a file that has other hard links, is held by the logger or is open for writing.

Proved of the order, and of when a run stops:
- Each file that the run takes to be unprotected has a step for every `delete`, `move` or `shorten` line that
  names it. **It isn't proved that a run protects no more than the plan asks,** and a file that a link keeps
  off the ladder is passed over in silence. That `archive` misses no file, and that the oldest goes first,
  are only tested.
- Before a step is taken, each milder one that would release anything has been tried, or put off because its
  file was in use. A file gets no step while a milder one of its own is put off. Coming back to such a step,
  and how much a shortening would release, are only tested.
- Without `--anyway`, no step follows a milder one that failed, or whose file couldn't be looked at. A move
  that doesn't fit on the spare drive hasn't failed, so a later line may delete that file.
- The disk is measured before each step, and no step is taken once it has `--need`. The ladder succeeds
  exactly when its last measure shows that much, and the disk isn't out of inodes. The report's last line and
  the exit code are only tested.
- No wait goes on once a measure shows that the free space has fallen, since it began, by what the step was
  expected to gain. That it waits at all, and for how long otherwise, are only tested.
- Without `--anyway`, no step is taken while the disk still has 0 B although the gains, less the record's
  room, add up to `--need`.

Proved of deleting, moving and shortening:
- A deletion only removes its file.
- A moved or archived file's original goes only after a copy in the spare folder, on another disk, has been
  synced and compared with it, and a line with its path and the copy's name has been saved in `relief.list`.
  The comparison passes only for equal bytes, if neither file changes meanwhile. The line's other fields, that
  it reads back, and that a move writes only to the spare drive, are only tested.
- A shortening never writes over the part that it keeps, and cuts the file only after all of that part has
  been copied to its place and synced. That it starts at a whole line is only tested.
- A shortening to more than 0 begins only after the part to keep was found to be more than zeros. That this
  same part is then kept is only tested.
- A shortening makes no file and lengthens none. It fills no hole either, if nothing changes the file
  meanwhile, since it writes only to blocks in which it has read data. But where a file's block count shows
  no hole, that count may be trusted instead.

Proved of restoring:
- A file is written only after a measure has shown room for its bytes on top of `--need`. It gets its name
  only once it has been synced, it has the listed SHA-256, and the disk still has `--need`. Counting whole
  blocks and folders, and taking the file away again if its name used up the rest, are only tested.
- Apart from its entry in the record, a restore writes only to files that it has newly made, and replaces
  nothing. It removes only its partial file, empty folders, and a file that it has just put back and found
  unchanged. In a dry run it changes nothing.
- It isn't proved that every file that fits comes back. That, the order, the files' times, owners and modes,
  what counts as still away, and that the spare drive isn't changed, are only tested.

Proved of the report and the record:
- Before each step, its file's name has been written to standard output, or else tried on standard error. The
  rest of the report is only tested.
- A record is kept only if the plan says `keep-record`, and never of a dry run.
- Under that line, no step is taken on the path `relief.log`. **If that's a symbolic link, the file that it
  leads to isn't kept from the ladder.**
- Saving an entry only adds to `relief.log`, and never cuts what the file held before. Which runs get an entry,
  what it says, the room that it takes, and what a failed write or a power cut leaves, are only tested.

Only tested:
- On a simulated disk with no free space: all four actions, logs with holes, restoring, the forecasts,
  the report and two runs at once. The tests with two drives fail if a write takes any of the full one,
  or if a restore's takes it below `--need`.
- On drawn folders and plans: the forecast, the steps, the free space and every file's bytes agree
  with a plain model (src/model.tests). They include slips in `protect` lines, folders with their own
  plans, logs that end in zeros, an overdrawn reserve, disks with no free inode, a restore after
  the run, and the record, on ladders of two lines.
- On drawn histories of moves, restores and copies taken off the drive: a restore names and counts just
  the versions that aren't back.
- With kills, power cuts and disk errors throughout: no moved file or newest line is lost, nothing
  linked or held is changed, a protected file leaves only with its copy and its line, and every file
  that's sacrificed is named. A restore leaves no partial file under a listed name, and the next one
  finishes it. Earlier entries in the record stay, a new one has only what its run printed, and a run
  that changed a file and wasn't killed has its whole entry or a note.
- On real files and processes: all four actions, restoring, the record, logs with holes or zeros, open
  and mapped files, a busy logger, one behind an interpreter's options, and a gain that's late or never comes.
  Those disks aren't really full, or out of inodes.
  slow/large.py, which deletes 100,000 of 400,000 files, archives 4,999, moves 2 GiB, shortens 2 GiB
  and then restores, all under `keep-record`, takes one to two minutes. Its logger has few files open,
  and one with many makes a run far slower.

Each file is checked again at run time, just before it's deleted or shortened. Linux can't make the
check and the change one step, so what another program writes in that instant can be lost. The
proofs take the folder as it was when the run searched it, so a link that's made later protects nothing.
Nor can a restore reserve space. If the logger writes meanwhile, or a file takes more than was reckoned,
the disk is below `--need` until that file has been taken away again, and a folder that grew may keep
its new block. The same goes for the record: the disk can end up a block or so below `--need` if the
logger writes just as an entry is finished, or if the name `relief.log` makes its folder grow.

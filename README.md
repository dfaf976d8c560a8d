# relief

`relief` frees a required amount of space on a completely full Linux disk, such as that of the computer
that logs a hospital's oxygen plant. Someone who knows the machine writes a plan in advance. It names the
readings to protect, and has a *ladder* of what may be deleted, moved to a spare drive or shortened. On
the day, anyone can run one command, which works up the ladder from its mildest line, stops as soon as
there's enough space, and prints what was sacrificed. It needs no free space to begin. Once there's room
again, it can bring back the files that it moved.

## Try it

This example is safe on a disk that isn't full. Run it in a shell, from the top of this project. It
builds the program, makes a folder with three files and a plan, and asks for 30 MB more than the disk has
now.

```sh
stet release -o out/relief

demo=$(mktemp -d)
mkdir "$demo/readings" "$demo/cache" "$demo/logs"
echo 2027-01-09,93.1 > "$demo/readings/jan.csv"
head -c 20000000 /dev/urandom > "$demo/cache/old.tmp"
seq 5000000 > "$demo/logs/debug.log"

cat > "$demo/relief.plan" <<END
logger oxylog
protect readings
delete *.tmp
shorten 1MB logs/*.log
delete logs/*.log
END

free=$(df -B1 --output=avail "$demo" | tail -n 1)
out/relief "$demo" --need $((free + 30000000))
```

The last command prints this report:

    The disk has 84.2 GB, and needs 84.2 GB.
    Note: the logger oxylog isn't running.
    delete cache/old.tmp (was 20.0 MB): gained 20.0 MB, now 84.2 GB
    shorten logs/debug.log to 1.0 MB (was 38.9 MB): gained 37.9 MB, now 84.3 GB
    Files sacrificed: 1 deleted, 0 moved, 1 shortened.
    There is enough space: 84.3 GB.

The figures in GB are the disk's free space, so yours will differ. The two gains are measured, and may
differ too if another program is using the disk. Deleting the scratch file wasn't enough, so the log was
shortened. That met the target, so the last line of the plan wasn't used. Tidy up with `rm -r "$demo"`.

## When the disk is full

The program and the plan have to be installed before the disk fills. Plug in the spare drive, and name
the folder that holds the plan:

    sudo relief /var/oxygen --need 20MB --spare /media/usb

`--need` is the free space to end up with, so it's safe to run the command again. Add `--dry-run` to see
a forecast and change nothing. The report names each file that's sacrificed, and says why any was left:

    The disk has 0 B, and needs 20.0 MB.
    leave cache/open.tmp, 4.0 MB: the logger holds it open
    delete cache/old.tmp (was 3.0 MB): gained 3.0 MB, now 3.0 MB
    move reports/2025.pdf (was 9.0 MB): verified at /media/usb/moved/reports/2025.pdf, gained 9.0 MB, now 12.0 MB
    archive readings/jan.csv (was 2.0 MB): verified at /media/usb/moved/readings/jan.csv, gained 2.0 MB, now 14.0 MB
    shorten logs/debug.log to 1.0 MB (was 14.9 MB): gained 13.9 MB, now 27.9 MB
    Files sacrificed: 1 deleted, 2 moved, 1 shortened.
    There is enough space: 27.9 MB.

If the run doesn't get enough space, the end of its report says why.

| The report says | What happened, and what to do |
|-|-|
| `NOTHING WAS CHANGED` | The forecast says that the plan can't reach the target. Ask for less, or add `--anyway` to free what it can. |
| `Mend what FAILED` | A milder step failed, as a move does with no `--spare`, so no more painful line was begun. Mend it and run again, or add `--anyway`. |
| `The plan allows nothing more` | No step is left. If a file was left because the logger holds it open, stop the logger, run again and restart it. |
| `A snapshot or another program is keeping the space` | Several steps in a row gained almost nothing. Remove the snapshot or stop the program, or add `--anyway`. |
| `The space went to root's reserve` | Root had filled the space that's reserved for it, and what's freed refills that first. Add `--anyway` to go on. |
| `It's out of inodes` | There are enough bytes, but no more files can be made. Remove some files by hand. |

**`--anyway` can cost every file that the ladder names,** so try it with `--dry-run` first.

The program exits with 0 if there's enough space, 1 if there isn't, 2 if it couldn't start, and 3 if
there's enough but the report couldn't be printed.

**A moved or archived file's only copy is on the spare drive,** so look after that drive, or copy it.

## Bringing files back

Once there's room again, plug in the same drive and add `--restore`:

    sudo relief /var/oxygen --restore --need 20MB --spare /media/usb

This brings back the files that the drive lists for the folder, newest first, and leaves the disk at
least `--need`. It sacrifices nothing, replaces nothing and doesn't change the spare drive. It gives each
file its listed time, owner and mode where that's allowed, so as root, restore only from a drive that you
trust.

    The disk has 27.9 MB, and needs 20.0 MB.
    restore readings/jan.csv (2.0 MB): now 25.9 MB
    leave reports/2025.pdf, 9.0 MB: it would leave the disk less than --need
    Listed files: 1 restored, 1 still away.

`--dry-run` forecasts it, and `--anyway` makes no difference. If it's interrupted, run it again. It exits
with 0 if no file is still away, 1 if one is, 2 if it couldn't start, as when the list has no line for
this folder, and 3 if all are back but the report couldn't be printed.

Before you wipe the drive, check these things:

- A restore counts only its own folder's files, and other folders may share the drive.
- A line of the drive's list that can't be read gets a note, and doesn't count as still away. **After
  such a note, "0 still away" doesn't mean that the drive can be wiped.** Look in `moved/` for that
  line's file.
- Files that were moved before there was a list aren't restored or counted, so copy those from `moved/`
  by hand.
- If the report says that `an earlier version is at` some place, that may be the version's only copy. It
  counts as still away until someone takes it off the drive, so keep it somewhere else first.

## Preparing the plan

The plan is a file called `relief.plan`, in the folder that it governs, such as `/var/oxygen`:

    # The program that writes the readings, as ps shows it.
    logger oxylog

    # Add each run's report to relief.log, beside this plan.
    keep-record

    # Never deleted or shortened, and moved only by an archive line.
    protect readings

    # The ladder, mildest first.
    delete *.tmp
    move reports/**
    archive 90d readings/**
    shorten 1MB logs/*.log
    delete logs/*.log

| Line | Meaning |
|-|-|
| `logger NAME` | Files that this program or script holds open are left alone. There may be several. |
| `count-reserve` | Add this if the logger runs as root, so that the space reserved for root counts. |
| `keep-record` | Keeps a record of each run in `relief.log`. It may stand anywhere in the plan. |
| `protect PATTERN` | These files, and everything in these folders, are never touched, except by `archive`. |
| `delete PATTERN` | Deletes each file. |
| `move PATTERN` | Copies each file to `moved/` on the spare drive, verifies it, lists it, and removes the original. |
| `archive 90d PATTERN` | Moves each file that's over that many days old, even a protected one. The days are a whole number from 1 up. |
| `shorten SIZE PATTERN` | Keeps just the last SIZE of each file that's over twice that long. A hole at its start stays. |

Each line has one pattern, relative to the folder, and any spaces or quotes in it are part of the name.
`*`, `?`, `[a-z]` and `{a,b}` work as in the shell, but match hidden files too. `**` matches any number
of folders, and a pattern with no slash matches that name in every folder. Only `protect` takes a
folder's name for its contents, so elsewhere write `reports/**`. Within a line, the oldest file goes
first.

A `protect` line that matches no file, link or folder refuses the plan, even with `--anyway`, and each
alternative between braces needs a match of its own. So name something that's always there, such as the
readings' folder, which may be empty. Check a new plan with `--dry-run`.

## Known limits

These can cost a file:

- **A plan above the run's folder isn't read.** Repeat its `protect` lines in each plan below it.
- **`protect *.csv` doesn't look beyond a link to a folder,** so it misses a file that a link in there
  leads back to. Protect the readings' folder by name, or write `**/*.csv`.
- **A damaged plan can be accepted,** such as one with zero bytes in a line, or with a bare carriage
  return that joins a `protect` line to a comment. Look at it with `cat -v`, and check it with
  `--dry-run`.
- **One link can keep every file off the ladder, with no note,** as `x/up -> ..` does under
  `protect **/*.csv`. If a dry run offers too little, remove that link, or protect the readings' folder
  by name instead.
- **A wrong clock misleads `archive`.** If it's behind, nothing is archived, with no note, and a later
  line is taken. If it's ahead, recent readings can look old. Check `date` before a run.
- **A file that doesn't fit on the spare drive isn't a failure,** so a later line may delete it. Use a
  drive with ample room, and let no `delete` line name what has to be kept.
- **A log with two holes, or with many blocks of zeros, may be shortened little or not at all,** and a
  later line may then delete it. If a log matters, name it in no `delete` line.
- **A logger that opens its log for each line isn't seen to hold it.** Shortening it can then fail, and
  `--anyway` goes on to delete it. Stop such a logger during the run.
- **A file that another program is reading is deleted for no gain,** and the run goes on. Close such
  programs first.
- **If `relief.log` is a symbolic link, the ladder may take the file that it leads to,** with every
  earlier entry. Keep it a regular file, or protect that file.
- **An entry in `relief.log` can be lost,** in part if the file is append-only, or whole if the plan can
  only just reach the target. A note says so. Don't use `chattr +a` on it, and after that note, save the
  printed report.

These can widen access to a file:

- **A move drops a file's ACL and other extended attributes,** which can give its group rights that it
  didn't have, on the copy and after a restore. Keep such files off `move` and `archive` lines, or set
  their ACLs again.
- **A folder's mode isn't kept,** so a file from a private folder may be open to everyone, on the spare
  drive and in a folder that a restore makes. Give the drive's top mode 0700, and leave emptied private
  folders in place.

These can keep a file away:

- **A moved file's holes are filled in,** so it needs room for its whole length on the drive, and again
  to come back. Shorten such a log instead of moving it, or copy it back with `cp --sparse=always`.
- **A restore is refused if the protected folder is gone,** as on a new disk. Make the empty folder
  first.
- **The list never learns that a file came back.** One that's then changed counts as still away, and one
  that's deleted on purpose returns. Once everything is safely back, start again with an empty drive.

These can hold up a run:

- **A logger with many open files makes a run far slower.** With 100 of them, 100,000 deletions took six
  minutes instead of 14 seconds. Stop the logger during the run, or restart it if it leaks files.
- **Another program's lock can refuse a run or hang it,** if it's on the folder or on `relief.list`, and
  a lease, as Samba takes, can cost 45 seconds a file. Find the holder with `lslocks`, and stop it.
- **A move FAILS, and blocks the later lines, if the spare drive has no room even for a folder.** So it
  does if an earlier copy has the name of one of the file's folders, or has its name and that's too long
  to take a `.1`. Use another drive, or add `--anyway`.
- **A move from 900 or more nested folders takes from half a minute to many minutes.** Let no line move
  such a file.
- **A run is refused if its own `relief.plan` is a symbolic link.** Put a copy of the plan there in
  advance.

## Finer points

### What's protected

A `protect` pattern matches all that it would on a line of the ladder, and also all that it matches if
the case of ASCII letters is ignored. So `protect data/[!t]*` covers both data/Tank1.csv and
DATA/flow.csv.

A folder below that has its own `relief.plan` is protected whole, whatever that plan says, and a note
names it.

A protected link also protects what it leads to, and so does a link to a folder that a pattern with a
slash could pass through. A link that ends at a regular file protects it only if the link is itself
protected. Alternatives between braces protect just what they would on lines of their own. Links are
followed by path, so one that reaches a file through a bind mount, such as a second mount of the plan's
folder, doesn't protect that file. A file that a link keeps off a `delete`, `move` or `shorten` line is
passed over in silence.

### Archiving old readings

`archive` takes a file only if it was last changed more than that many times 24 hours before a starting
point. The clock may be wrong, so that point is now, or the time of the newest file that the line matches
when the run begins, whichever is earlier. Younger files are passed over in silence.

**One new file is enough to set that point,** even one that the line can't take, such as a plan. So if
the clock jumps ahead and a file that the line matches is then written, every earlier reading looks old.

It never takes a plan, or anything that a folder's own plan protects. It names and leaves a file that a
protected link leads straight to, and one that's the last match left for a `protect` line or alternative,
since the next run would be refused. Otherwise it works as `move` does, and its files are counted as
moved.

### Shortening a log

If SIZE is above 0 and only zeros would be kept, as in a log whose logger sets its length in advance,
`shorten` names the file and leaves it alone. It counts for no space, and a later line may still take all
of it. Zeros at the end otherwise count toward SIZE.

### Measuring the space

If a step's gain is late, the run waits up to five seconds for it. The wait ends sooner once the free
space is seen to have fallen, since the wait began, by as much as that step was expected to gain. **A
late gain can't always be told from the logger's writing.** So if the logger writes that much before a
late gain comes, the run goes on, and may sacrifice a file that a longer wait would have spared. And a
wait may still lose that much to the logger, and what it writes in the fifth of a second between two
measures.

The forecast can't foresee that space will go to root's reserve. The run stops for that once the steps
have gained as much as `--need`, and the disk still has 0 B.

Bytes alone decide what's sacrificed, so nothing is given up just to free an inode. A run that ends with
enough bytes and no free inode says that the disk can make no more files, and that isn't enough space. A
dry run counts an inode freed for each deletion or move.

### Restoring

Each file is checked against its checksum, and missing folders are made. A file that's already back with
the same contents is passed over in silence, and one whose name something else has is named and left. A
missing or damaged copy is named as FAILED. So is a path that leads out of the folder, through a link, or
into a folder with its own plan. The run goes on after each of these.

Only a path's latest line is restored. Any other copy that's listed for that path with a different
checksum, and is still on the drive, is named as an earlier version:

    leave readings/jan.csv, 5.0 kB: an earlier version is at /media/usb/moved/readings/jan.csv

### The record

Under `keep-record`, a run that sacrifices or restores any file adds an entry to the end of `relief.log`,
beside the plan, even if it fails or its report can't be printed. An entry is the time at which the run
began, in UTC, then the whole report, and then an empty line:

    2027-01-09T02:25:58Z
    The disk has 0 B, and needs 2.0 MB.
    delete cache/old.tmp (was 3.0 MB): gained 3.0 MB, now 3.0 MB
    Files sacrificed: 1 deleted, 0 moved, 0 shortened.
    There is enough space: 3.0 MB.

A dry run, a refusal and a run that changes no file add nothing. No line of the ladder matches that
`relief.log`, so it only grows. Without `keep-record` it's a file like any other, as one in a folder
below always is.

**An entry takes room on the same disk,** about 70 bytes for each deletion, and `--need` is what's left
after it. So a run may sacrifice more than it would have, even a file on a more painful line, and a
restore may bring back a little less. If the forecast says that the plan can reach `--need` only without
the entry, the entry may be given up.

If an entry can't be saved whole, a note on standard error says so, and the run and its exit code are
otherwise the same. A run that's killed may leave its entry unfinished or missing.

### The list

Each file that's moved or archived gets a line in `relief.list`, at the top of the spare drive, before
its original goes. Lines are only added, and a path's latest one is restored. A line is UTF-8 text, and
has nine fields with a tab between them:

| Field | Example |
|-|-|
| When it was moved, in UTC | `2027-01-09T02:02:22.794149Z` |
| The plan's folder | `/var/oxygen` |
| The file's path in that folder | `readings/jan.csv` |
| The copy's path on the drive | `moved/readings/jan.csv` |
| Its size, in bytes | `2000000` |
| Its SHA-256 | 64 hex digits, as `sha256sum` prints them |
| When it was last changed, in nanoseconds since 1970 | `1769904000000000000` |
| Its owner and group, by number | `1000:1000` |
| Its mode, always as four octal digits | `0644` |

In the three names, `%` and two hex digits stand for one byte. That's how `%` itself is written, and any
tab, line break, other character that's unsafe to print, or byte that isn't UTF-8. A line that a crash
cut short can't be read. A restore gives it a note, and it harms no other.

### While other programs are at work

Each file is checked again at run time, just before it's deleted or shortened. Linux can't make the check
and the change one step, so what another program writes in that instant can be lost. Links are found when
the run begins, so one that's made later protects nothing. While a file is being looked at, even in a dry
run, another program's non-blocking open of it for writing can fail.

A restore can't reserve space. If the logger writes meanwhile, or a file takes more than was reckoned,
the disk is below `--need` until that file has been taken away again, and a folder that grew may keep its
new block. The same goes for the record: the disk can end up a block or so below `--need` if the logger
writes just as an entry is finished, or if the name `relief.log` makes its folder grow.

## What's proved, and what's only tested

A run first searches the folder, and then takes *steps*, each of which is one line of the ladder applied
to one file. **The proofs cover what's done with what a run finds. The finding is only tested.** That
means finding the files, links, other plans and `protect` matches, which files are open, and what the
disk has free or has gained.

These things are proved:

- Every step is one that the plan asks for, and none is taken until each `protect` line has a match. A
  dry run or a restore takes none.
- Only `archive` takes a protected file. It takes only one that's old enough, and never a plan, a file
  that a protected link leads straight to, or a `protect` line's last match. No step touches a folder
  with its own plan.
- No step is taken on a file that has other hard links, is held by the logger or is open for writing.
- Before a step is taken, each milder one that would release anything has been tried, or put off because
  its file was in use. Without `--anyway`, no step follows a milder one that failed.
- The disk is measured before each step, and none is taken once it has `--need`.
- A moved file's original goes only after its copy on another disk has been synced and found equal, and a
  line for that copy has been saved in `relief.list`. The comparison is right if neither file changes
  meanwhile.
- A shortening never writes over the part that it keeps, and cuts the file only once that part has been
  copied and synced.
- Before each step, its file's name has been written to standard output, or else tried on standard error.
- A restore replaces no file, and changes nothing in a dry run. A file gets its name only once it has
  been synced, it has the listed checksum, and the disk still has `--need`.
- Saving an entry never cuts what `relief.log` held before, and under `keep-record` no step is on that
  path.

The claims in src/ give the exact conditions and some finer rules, and `stet prove --list-claims` prints
them.

Take anything else as only tested. That includes reading a plan's words and sizes, that a run protects no
more than the plan asks, that the oldest file goes first, the forecasts, the rest of the report and the
exit codes. It also includes that every file that fits comes back, what counts as still away, that a
restore leaves the spare drive unchanged, and what an entry says and the room that it takes.

The tests in src/runs/ run the whole program on a simulated disk with no free space, with kills, power
cuts, disk errors and two runs at once. They also compare it with a plain model, on drawn folders and
plans. test/real_disk.py tries real files and processes, though on a disk that isn't really full, and
slow/large.py tries 400,000 files in a minute or two. To check a change, run `stet prove --thorough`, and
then `stet test --thorough --scripts`. NOTES.md has the rules that must always hold, and the finest
points of all.

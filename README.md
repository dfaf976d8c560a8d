# relief

Frees a required amount of space on a completely full Linux disk. It follows a prepared ladder of
what may be deleted, moved to a spare drive or shortened, from the mildest step up. It counts only
the space that a step would really release, checks the gain after each, stops as soon as there's
enough, and prints what was sacrificed. It needs no free space to begin.

Build it with `stet release -o out/relief`, and install it before the disk fills.

## Preparing the plan

The plan is a file called `relief.plan`, in the folder that it governs, such as `/var/oxygen`:

    # The program that writes the readings, as ps shows it.
    logger oxylog

    # Never deleted, moved or shortened.
    protect readings

    # The ladder, mildest first.
    delete *.tmp
    move reports/**
    shorten 1MB logs/*.log
    delete logs/*.log

| Line | Meaning |
|-|-|
| `logger NAME` | Files that this program or script holds open are left alone. There may be several. |
| `count-reserve` | Add this if the logger runs as root, so that the space reserved for root counts. |
| `protect PATTERN` | These files, and everything in these folders, are never touched. |
| `delete PATTERN` | Deletes each file. |
| `move PATTERN` | Copies each file to `moved/` on the spare drive, verifies it, and removes the original. |
| `shorten SIZE PATTERN` | Keeps just the last SIZE of each file that's over twice that long. A hole at its start stays. |

Each line has one pattern, relative to the folder, and any spaces or quotes in it are part of the
name. `*`, `?`, `[a-z]` and `{a,b}` work as in the shell, but match hidden files too. `**` matches any
number of folders, and a pattern with no slash matches that name in every folder. Only `protect`
takes a folder's name for its contents, so elsewhere write `reports/**`. Within a line, the oldest
file goes first.

If SIZE is above 0 and only zeros would be kept, as in a log whose logger sets its length in advance,
`shorten` names the file and leaves it alone. It counts for no space, and a later line may still take
all of it. Zeros at the end otherwise count toward SIZE.

A `protect` line that matches no file, link or folder refuses the plan, even with `--anyway`, and each
alternative between braces needs a match of its own. So name something that's always there, such as
the readings' folder, which may be empty. Check a new plan with `--dry-run`.

A folder below that has its own `relief.plan` is protected whole, whatever that plan says, and a note
names it. Plans above the run's folder aren't read, so what they protect isn't safe from this one.

A protected link also protects what it leads to. But links are followed by path, so one that reaches
a file through a bind mount, such as a second mount of the plan's folder, doesn't protect that file.

## When the disk is full

    sudo relief /var/oxygen --need 20MB --spare /media/usb

`--need` is the free space to end up with. It prints something like this:

    The disk has 0 B, and needs 20.0 MB.
    leave cache/open.tmp, 4.0 MB: the logger holds it open
    delete cache/old.tmp (was 3.0 MB): gained 3.0 MB, now 3.0 MB
    move reports/2025.pdf (was 9.0 MB): verified at /media/usb/moved/reports/2025.pdf, gained 9.0 MB, now 12.0 MB
    shorten logs/debug.log to 1.0 MB (was 14.9 MB): gained 13.9 MB, now 25.9 MB
    Files sacrificed: 1 deleted, 1 moved, 1 shortened.
    There is enough space: 25.9 MB.

It changes nothing if its forecast says that the plan can't reach the target. It stops short of a
more painful line if a milder step has failed, as a move does with no `--spare`. It also stops if
several steps in a row gain almost nothing. Each time it says why, and `--anyway` overrules it. It's
safe to run again.

If root has filled the space that's reserved for it, what's freed refills that first. The forecast
can't foresee this. Once the steps have gained as much as `--need` and the disk still has 0 B, the run
stops and says so, and `--anyway` goes on.

Bytes alone decide what's sacrificed, so nothing is given up just to free an inode. A run that ends
with enough bytes and no free inode says that the disk can make no more files, and that isn't enough
space. A dry run counts an inode freed for each deletion or move.

It exits with 0 if there's enough space, 1 if there isn't, 2 if it couldn't start, and 3 if there's
enough but the report couldn't be printed. NOTES.md has the finer rules.

## What's proved, and what's only tested

Proved:
- A plan that's accepted has a rule for each `protect` line, and a rung for each line of the ladder,
  in order. Splitting a line into words and reading a size are only tested.
- Every step on the disk is one that the plan asks for, and a dry run takes none. None is on a file
  that a `protect` line names, or in a folder that one names.
- No step is taken until the search for a match has succeeded for each alternative of each `protect`
  line. The search itself, and the message that refuses the plan, are only tested.
- No step is listed inside a folder that was found to have its own plan. Finding those folders is
  only tested.
- No step is listed for what a protected link leads to, through any chain of links, and nothing is
  done if a protected link or folder was found unreadable. Finding the links, in the folder and
  wherever the readings are kept, and where each leads, is only tested.
- Every unprotected file that the walk found is listed on each rung that names it. That the oldest
  goes first is only tested.
- No step is taken on a file that has just been found to be hard-linked, held by the logger or open
  for writing. Finding those things out, and which processes are the logger, is only tested.
- Before a step is taken, every milder step on the list has been tried if it would release anything,
  or put off because its file was in use. A file gets no step while a milder one of its own is put
  off. Without `--anyway`, no step follows a milder one that failed, or whose file couldn't be looked
  at. Coming back to a step that was put off, and how much a shortening would release, are only tested.
- The disk is measured anew before each step, and no step is taken once that shows enough bytes. The
  climb ends in success exactly when its last measure shows those, and isn't out of inodes. Which
  space counts, reading the count of inodes, and the last line and exit code are only tested.
- Without `--anyway`, no step is taken while the disk has 0 B and the measured gains add up to the
  target. Measuring a gain, and the line that names root's reserve, are only tested.
- A moved file's original is removed only after a file in the spare folder, and on another disk, has
  been synced and compared with it. If neither changes meanwhile, the comparison passes only for
  equal bytes.
- Shortening never writes over the part that it keeps, and cuts the file only after all of that part
  has been copied to its place and synced. That it starts at a whole line is only tested.
- A shortening to more than 0 begins only after the part to keep was read, and found to hold a byte
  that isn't zero. That it's the same part of the same file that's then kept is only tested.
- A deletion only removes its file. A shortening makes no file, never lengthens one, and writes only
  to blocks in which it has read data, so it fills no hole if nothing changes the file meanwhile. The
  one exception is a file whose block count shows no hole, where that count may be trusted. That a
  move writes only to the spare drive is only tested.
- Before each step on the disk, a line that names its file has been written to standard output, or
  else tried on standard error. The rest of the report, with its gains and counts, is only tested.

Only tested:
- On a simulated disk with no free space: all three actions, logs with holes, the forecast, the
  report and two runs at once. The tests with two drives fail if a write takes any of the full one.
- On drawn folders and plans: the forecast, the steps, the free space and every file's bytes agree
  with a plain model (src/model.tests). They include slips in `protect` lines, folders with their own
  plans, logs that end in zeros, an overdrawn reserve and disks with no free inode.
- With kills, power cuts and disk errors throughout: no moved file or newest line is lost, nothing
  protected, linked or held is changed, and every file that's changed is named.
- On real files and processes: all three actions, logs with holes or zeros, open and mapped files, a
  busy logger, one behind an interpreter's options, and a gain that never comes. Those disks aren't
  really full, or out of inodes.
  slow/large.py, which deletes 100,000 of 400,000 files, moves 2 GiB and shortens 2 GiB, takes one
  to two minutes.

Each file is checked again at run time, just before it's deleted or shortened. Linux can't make the
check and the change one step, so what another program writes in that instant can be lost. The
proofs take the folder as it was when the run walked it, so a link that's made later protects nothing.

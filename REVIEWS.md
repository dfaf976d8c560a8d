# Reviews

## 2027-01-09, of 1cc47b7

I ran the built program as root on real files, mostly on a tmpfs with an ext4 spare drive. I tried patterns,
sizes, odd names and times through a move and a restore, 500 drawn logs with holes and zeros, links, nested
plans, a list cut short, 60 kills, three runs at once, lost output, and a `relief.log` that was a folder, a
pipe, linked, locked, append-only, rotated or the run's own output. I didn't try a disk that's really full,
a FAT drive or another user, since this machine allows no mount and no change of user.

Every plan below also has `logger oxylog`, and "5 MB more" is a `--need` that far above the free space.

### Bugs, worst first

**1. A link to a log keeps that log off the ladder in silence, so a more painful line is taken.**

    protect **/*.csv
    shorten 1MB logs/*.log
    delete reports/**

- Input: readings/jan.csv, logs/debug.log with 12 MB of lines, reports/2025.pdf of 9 MB, and the symbolic
  link `logs/latest -> debug.log`. Ask for 5 MB more.
- Right: debug.log is shortened, and the report stays. No `protect` line names the log or the link. NOTES.md
  protects a link that a pattern "could pass through", and no path passes through a link to a regular file.
  SPEC.md allows a more painful action only when the milder ones can't reach the target.
- Seen: reports/2025.pdf is deleted, debug.log is neither shortened nor mentioned, and it exits 0. Asked for
  10 MB more, it changes nothing and says "The plan allows nothing more". With `protect *.csv` it's right.
- With the link at the top, as `latest -> logs/debug.log`, the same happens under `protect */*.csv` and under
  `protect {readings,alarms/*.csv}`, though those two alternatives on lines of their own give the right
  answer. The braces differ from two lines for a link to a folder too: with `tmp -> cache`, `delete *.tmp`
  passes over cache/a.tmp, and the report is deleted.

**2. The ladder deletes the earlier entries if `relief.log` is a symbolic link.**
- Input: the plan is `keep-record`, `delete *.tmp` and `delete logs/*.log`. After a run has made an entry,
  move relief.log to logs/, and leave the link `relief.log -> logs/relief.log`. Add a newer logs/debug.log of
  5 MB, and ask for 1 MB more.
- Right: what `cat relief.log` showed before the run is still there after it, as "Earlier entries are never
  changed or lost" must hold. NOTES.md says only that such a run saves no new entry.
- Seen: `delete logs/relief.log`, and exit 0. Every entry is gone, and the link leads nowhere. The note on
  standard error speaks only of this run's entry.

**3. A logger with many open files turns seconds into minutes.**
- Input: `delete *.tmp`, 100,000 files of one byte, and a `--need` that takes them all. The logger is an idle
  Python script that has 100 descriptors open, none of them in the folder.
- Right: about as long as with no logger, which is 14 s, with the first file gone after 4 s.
- Seen: 356 s. For the first 119 s nothing is freed, so the logger is still without space. With 1,000
  descriptors, as in a logger that leaks them, just 9,000 deletions took 319 s, against 1.3 s.

**4. Under `keep-record`, a restore leaves a file that fits, and gives a false reason.**
- Input: the plan is `keep-record`, `protect readings`, `move reports/**` and `archive 90d readings/**`.
  Archive 10,000 readings, named like readings/2025/oxygen-00001.csv, and restore them all. Then move a new
  reports/a.pdf of 1 MB, and restore with a `--need` 3 MB below the free space.
- Right: a.pdf comes back, and it exits 0. The file and the entry, which has 147 bytes, leave 2 MB to spare.
  NOTES.md allows an entry to be reckoned only "a little high".
- Seen: `leave reports/a.pdf, 1.0 MB: it would leave the disk less than --need`, and exit 1. It comes back
  only with a `--need` 3.1 MB below the free space.

**5. An append-only `relief.log` loses much of a long entry.**
- Input: `keep-record` and `delete *.tmp` on ext4, with `chattr +a relief.log`, which is the usual way to guard
  a record. There are 200 files of 100 kB. Ask for 15 MB more.
- Right: the whole entry is added, since there's room and the file can be added to.
- Seen: 147 files are deleted, and the entry names 64. It stops in mid-line, and ends in 256 spaces. The note
  is given, with "access is denied", and then `Disk.resize failed: denied (said once an hour)`.

### For the owner to decide

I saw each of these. The first eight follow from what README.md or NOTES.md says, but could hurt a user.

1. **A name that's archived twice comes back once.** Archive readings/jan.csv, and next year a different
   readings/jan.csv. A restore brings back the second, says "0 still away" and exits 0. The first year's only
   copy is still on the spare drive, which the operator may now wipe. A line that's cut short in the list
   also ends in "0 still away" and exit 0, though that gets a note.
2. **The record can cost a far worse file** (the open question in NOTES.md). Where a.tmp alone just met the
   target, the next line deleted a file of 50 MB to make room for an entry of a few lines.
3. **A large run can lose its whole entry.** With 3,000 small files and a target that takes 2,950, no
   relief.log was made, and a note said so. The 50 files that stayed held 205 kB, and the entry needed 160 kB.
4. **A spare drive with no room leads to a deletion without `--anyway`.** Under `move reports/**` and then
   `delete reports/**`, a file that didn't fit was deleted. A drive that's forgotten stops the run instead.
5. **A few blocks of zeros can cost a whole log.** A log of 19.5 MB had 20 runs of 8 kB of zeros, as power cuts
   leave, and no hole. `shorten 1MB` gained only 1.5 MB, and the next line deleted it.
6. **Files that another program is reading are deleted for nothing.** Two gained 0 B each, and the run went on
   to a more painful line.
7. **A plan above doesn't protect.** The upper plan said `protect site/readings`, and a run on site, whose own
   plan said `delete *.csv`, deleted a reading.
8. **One link can protect everything, with no note.** Under `protect **/*.csv`, the link `x/up -> ..` left the
   ladder with no step, and the run said only "The plan allows nothing more".
9. A top `relief.plan` that's a symbolic link is refused, though NOTES.md lets a folder's own plan be one. So
   neither its own run nor the one above can relieve such a folder.
10. Once a file reports/2026 has been moved, a later reports/2026/a.pdf FAILS on every run, and blocks the lines
    after it, until the spare drive is rearranged by hand.
11. A move and a restore drop a file's extended attributes, and nothing says so.
12. While a file is being looked at, even in a dry run, another program's non-blocking open of it for writing
    can fail with EAGAIN. I saw that only with a program that opened it in a tight loop.
13. Moving one file from 900 nested folders took 29 s, and from 1,200 it hadn't ended after nine minutes. From
    800 it took under a second.

# Reviews

Bugs 1, 4 and 6 have since been fixed. So have case 14, and case 1 but for the line that's cut short. The owner
has settled case 2 as built. The rest are open.

## 2027-01-09, of 1cc47b7

I ran the built program as root on real files, mostly on a tmpfs with an ext4 spare drive. I tried patterns,
sizes, odd names and times through a move and a restore, 500 drawn logs with holes and zeros, links, nested
plans, a list cut short, 60 kills, three runs at once, lost output, and a `relief.log` that was a folder, a
pipe, linked, locked, append-only, rotated or the run's own output. I didn't try a disk that's really full,
a FAT drive or another user, since this machine allows no mount and no change of user.

Every plan below also has `logger oxylog`, and "5 MB more" is a `--need` that far above the free space.

### Bugs, worst first

**1. A link to a log keeps that log off the ladder in silence, so a more painful line is taken.**

    protect **/*.csv
    shorten 1MB logs/*.log
    delete reports/**

- Input: readings/jan.csv, logs/debug.log with 12 MB of lines, reports/2025.pdf of 9 MB, and the symbolic
  link `logs/latest -> debug.log`. Ask for 5 MB more.
- Right: debug.log is shortened, and the report stays. No `protect` line names the log or the link. NOTES.md
  protects a link that a pattern "could pass through", and no path passes through a link to a regular file.
  SPEC.md allows a more painful action only when the milder ones can't reach the target.
- Seen: reports/2025.pdf is deleted, debug.log is neither shortened nor mentioned, and it exits 0. Asked for
  10 MB more, it changes nothing and says "The plan allows nothing more". With `protect *.csv` it's right.
- With the link at the top, as `latest -> logs/debug.log`, the same happens under `protect */*.csv` and under
  `protect {readings,alarms/*.csv}`, though those two alternatives on lines of their own give the right
  answer. The braces differ from two lines for a link to a folder too: with `tmp -> cache`, `delete *.tmp`
  passes over cache/a.tmp, and the report is deleted.

**2. The ladder deletes the earlier entries if `relief.log` is a symbolic link.**
- Input: the plan is `keep-record`, `delete *.tmp` and `delete logs/*.log`. After a run has made an entry,
  move relief.log to logs/, and leave the link `relief.log -> logs/relief.log`. Add a newer logs/debug.log of
  5 MB, and ask for 1 MB more.
- Right: what `cat relief.log` showed before the run is still there after it, as "Earlier entries are never
  changed or lost" must hold. NOTES.md says only that such a run saves no new entry.
- Seen: `delete logs/relief.log`, and exit 0. Every entry is gone, and the link leads nowhere. The note on
  standard error speaks only of this run's entry.

**3. A logger with many open files turns seconds into minutes.**
- Input: `delete *.tmp`, 100,000 files of one byte, and a `--need` that takes them all. The logger is an idle
  Python script that has 100 descriptors open, none of them in the folder.
- Right: about as long as with no logger, which is 14 s, with the first file gone after 4 s.
- Seen: 356 s. For the first 119 s nothing is freed, so the logger is still without space. With 1,000
  descriptors, as in a logger that leaks them, just 9,000 deletions took 319 s, against 1.3 s.

**4. Under `keep-record`, a restore leaves a file that fits, and gives a false reason.**
- Input: the plan is `keep-record`, `protect readings`, `move reports/**` and `archive 90d readings/**`.
  Archive 10,000 readings, named like readings/2025/oxygen-00001.csv, and restore them all. Then move a new
  reports/a.pdf of 1 MB, and restore with a `--need` 3 MB below the free space.
- Right: a.pdf comes back, and it exits 0. The file and the entry, which has 147 bytes, leave 2 MB to spare.
  NOTES.md allows an entry to be reckoned only "a little high".
- Seen: `leave reports/a.pdf, 1.0 MB: it would leave the disk less than --need`, and exit 1. It comes back
  only with a `--need` 3.1 MB below the free space.

**5. An append-only `relief.log` loses much of a long entry.**
- Input: `keep-record` and `delete *.tmp` on ext4, with `chattr +a relief.log`, which is the usual way to guard
  a record. There are 200 files of 100 kB. Ask for 15 MB more.
- Right: the whole entry is added, since there's room and the file can be added to.
- Seen: 147 files are deleted, and the entry names 64. It stops in mid-line, and ends in 256 spaces. The note
  is given, with "access is denied", and then `Disk.resize failed: denied (said once an hour)`.

### For the owner to decide

I saw each of these. The first eight follow from what README.md or NOTES.md says, but could hurt a user.

1. **A name that's archived twice comes back once.** Archive readings/jan.csv, and next year a different
   readings/jan.csv. A restore brings back the second, says "0 still away" and exits 0. The first year's only
   copy is still on the spare drive, which the operator may now wipe. A line that's cut short in the list
   also ends in "0 still away" and exit 0, though that gets a note.
2. **The record can cost a far worse file** (the open question in NOTES.md). Where a.tmp alone just met the
   target, the next line deleted a file of 50 MB to make room for an entry of a few lines.
3. **A large run can lose its whole entry.** With 3,000 small files and a target that takes 2,950, no
   relief.log was made, and a note said so. The 50 files that stayed held 205 kB, and the entry needed 160 kB.
4. **A spare drive with no room leads to a deletion without `--anyway`.** Under `move reports/**` and then
   `delete reports/**`, a file that didn't fit was deleted. A drive that's forgotten stops the run instead.
5. **A few blocks of zeros can cost a whole log.** A log of 19.5 MB had 20 runs of 8 kB of zeros, as power cuts
   leave, and no hole. `shorten 1MB` gained only 1.5 MB, and the next line deleted it.
6. **Files that another program is reading are deleted for nothing.** Two gained 0 B each, and the run went on
   to a more painful line.
7. **A plan above doesn't protect.** The upper plan said `protect site/readings`, and a run on site, whose own
   plan said `delete *.csv`, deleted a reading.
8. **One link can protect everything, with no note.** Under `protect **/*.csv`, the link `x/up -> ..` left the
   ladder with no step, and the run said only "The plan allows nothing more".
9. A top `relief.plan` that's a symbolic link is refused, though NOTES.md lets a folder's own plan be one. So
   neither its own run nor the one above can relieve such a folder.
10. Once a file reports/2026 has been moved, a later reports/2026/a.pdf FAILS on every run, and blocks the lines
    after it, until the spare drive is rearranged by hand.
11. A move and a restore drop a file's extended attributes, and nothing says so.
12. While a file is being looked at, even in a dry run, another program's non-blocking open of it for writing
    can fail with EAGAIN. I saw that only with a program that opened it in a tight loop.
13. Moving one file from 900 nested folders took 29 s, and from 1,200 it hadn't ended after nine minutes. From
    800 it took under a second.

## 2027-01-09, a second review, of 5d4f817

The code is the same, so the five bugs above still stand, and these are numbered on from them. I ran the built
program as root, on a tmpfs with an ext4 spare drive. I tried a logger that writes during the run, reopens its log
or holds odd descriptors, 600 runs while links and processes came and went, locks and leases, moves of files with
holes, private folders and ACLs, 23 odd `protect` patterns, damaged plans, closed standard streams, and 3,000 moves
and restores with 64 descriptors. I too had no full disk, no FAT drive and no other user, so bugs 7 and 8 go by
the permissions that I saw, and bug 10 by an injected error.

### Bugs, worst first

**6. If the logger is writing, a run pauses just short of the target, and the pause costs more files.**
- Input: `protect readings`, `delete *.tmp` and `delete reports/**`. There are 4,000 .tmp files of 4 kB, and
  reports/2025.pdf of 9 MB. The logger adds 40 kB to a reading ten times a second, as one with a backlog might.
  Ask for 10 MB more.
- Right: about 2,550 .tmp files go, in about a second, and the report stays. Every gain comes at once, and
  NOTES.md has a wait only "when a gain is late". The milder line has 6 MB to spare, so SPEC.md rules out the next.
- Seen, in four runs of four: after a second and 2,471 files, it's 280 kB short. It then waits five seconds, and
  prints `gained -2.0 MB of an expected 4.1 kB`. That happens twice more, each time within 100 kB of the target.
  All 4,000 files and the report are deleted, and it exits 0. With an idle logger, 2,442 files go.
- At a tenth of that rate, with 3,000 files and 12.1 MB more, one wait cost the report. At a hundredth it still
  waited, which cost a few .tmp files.

**7. A move and a restore give a file's group rights that it didn't have.**
- Input: `move *.pdf`. a.pdf belongs to 1000:100 and has mode 0600, and an ACL then lets user 1001 read and write
  it, as `setfacl -m u:1001:rw` does. Its group has no rights. Move it, and restore it.
- Right: group 100 can still neither read nor write it, even if the ACL can't be kept (case 11 above).
- Seen: the copy and the restored file are both plain 0660, so all of group 100 can read and change them. Both
  runs exit 0 with no note.

**8. A file from a private folder can be read by everyone on the spare drive.**
- Input: `move private/**`, with umask 022. The folder has mode 0700, and private/p.csv has the usual 0644. The
  top of the spare drive has 0755, as a new ext4 drive does.
- Right: users who couldn't read the file can't read its copy, on a drive that holds modes.
- Seen: moved and moved/private have 0755, and the copy has 0644. If the emptied folder is removed, a restore makes
  it again with 0755, so the file is then open to all on the first disk too.

**9. A moved log with a hole can't come back into the room that it left.**
- Input: `move logs/*.log`. logs/a.log has a hole of 1 GB, as copytruncate leaves, and then 5 MB of lines. Move it,
  which gains 5.0 MB. Then restore with a `--need` 500 MB below the free space.
- Right: it comes back, and takes about 5 MB, as it did before. The disk has a hundred times that to spare.
- Seen: `leave logs/a.log, 1.0 GB: it would leave the disk less than --need`, and exit 1. With a lower `--need` it
  comes back, and takes 1,005 MB of the disk. The copy takes that much too. With a hole of 300 GB, the spare drive
  "has no room" for those 5 MB, and a later `delete logs/*.log` deletes them.

**10. A spare drive with no room even for a folder stops the run, after files have been sacrificed.**
- Input: `delete *.tmp`, `move reports/**` and `shorten 1MB *.log`, with a.tmp of 1 MB, a.log of 9 MB, and a
  reports/a.pdf that doesn't fit on the drive. Ask for 3 MB more. The drive has no moved folder yet, and can't make
  one. I stood in for that with `strace -f -e inject=mkdirat:error=ENOSPC`.
- Right: a.pdf is passed over, a.log is shortened, and it exits 0, as the dry run says. In NOTES.md, a file that
  doesn't fit "isn't a failure".
- Seen: a.tmp is deleted, the move is `FAILED: …/moved: the disk is full`, a.log stays whole, and it exits 1.

**11. A log with two holes is said to have no room to be shortened, and is deleted.**
- Input: `shorten 1MB *.log` and `delete *.log`. a.log has a hole of 8,192 bytes, 20 MB of lines, a hole up to
  100 MB, and 1.5 MB of lines. Ask for 5 MB more.
- Right: it's shortened, which gains about 20 MB. NOTES.md puts the kept part in "the first stretch of data that's
  long enough", and leaves a file only if it has none.
- Seen: `its holes leave no room to shorten it`, and then `delete a.log`, with exit 0.

### For the owner to decide

I saw each of these.

14. **Ignoring case can make `protect` cover less than the shell would.** Under `protect data/[!t]*` and
    `delete data/*`, data/Tank1.csv was deleted, though bash lists it for that pattern. README.md says that
    patterns work as in the shell, and only NOTES.md mentions case.
15. **`protect *.csv` is weaker than `protect **/*.csv`.** readings was a link to a folder outside, where jan.csv
    was a link back to store/1.dat. Under the first, `delete *.dat` took the reading's only copy.
16. **A damaged plan can be accepted.** A `protect` line that followed a comment after a bare carriage return was
    taken as part of it, and a reading was deleted. A line with a run of zero bytes in it isn't refused either.
17. **A clock that's behind turns `archive` off in silence.** With every reading dated in the future, as after a
    dead clock battery, none was archived, and the next line deleted a report.
18. **Any program that can read the folder or the list can hold up relief.** A shared `flock` on the folder gets
    "another run is already at work", even with `--anyway`, though a dry run passes. With one on relief.list, a
    move had hung with no word for two minutes when I ended it. A lease on a file, as Samba takes, cost 45 s
    when its holder didn't answer.
19. A logger that opens its log for each line doesn't count as holding it. At 50 lines a second, `shorten 100MB`
    failed twice, once halfway, and `--anyway`, which the report offers, then deleted the whole log.
20. A restore is refused if the protected folder is gone, as it is on a new disk, with "nothing matches readings".
    Nothing tells the operator to make the empty folder.
21. The list never learns that a file came back. One that's then deleted on purpose returns with the next restore,
    and one that's added to is "still away", with exit 1, from then on.
22. A dry run for a target that's out of reach lists "Files to sacrifice", though the same run would change nothing.
23. The count is of steps, and not of files. One log ended as "Files sacrificed: 1 deleted, 0 moved, 2 shortened".
24. The report prints a tab, a line break or a byte that isn't UTF-8 as U+FFFD, so two files can get the same name.
25. A name of 255 bytes FAILS if it's moved again with other contents, since there's no room for the `.1`.

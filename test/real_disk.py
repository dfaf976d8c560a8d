#!/usr/bin/env python3
"""Tries the built program, $PROGRAM, on real files, with real processes holding them.

/dev/shm stands in for the full disk, since little else changes its free space. It isn't filled:
each run asks for so much more than it has.
"""
import calendar
import fcntl
import hashlib
import os
import subprocess
import sys
import tempfile
import time
import unittest
import urllib.parse
from pathlib import Path

MB = 1 << 20
READING = b"93.1% oxygen\n" * 100_000
LOGGER = f"oxylog-{os.getpid()}.py"


def available():
    disk = os.statvfs("/dev/shm")
    return disk.f_bavail * disk.f_frsize


class RealDisk(unittest.TestCase):
    def setUp(self):
        folder = tempfile.TemporaryDirectory(dir="/dev/shm")
        self.addCleanup(folder.cleanup)
        self.plant = Path(folder.name)
        self.reading = self.add("readings/today.tmp", READING)

    def tearDown(self):
        self.assertEqual(self.reading.read_bytes(), READING)

    def add(self, name, contents=bytes(2 * MB)):
        path = self.plant / name
        path.parent.mkdir(parents=True, exist_ok=True)
        path.write_bytes(contents)
        return path

    def start(self, name, code, options=()):
        """Runs a script that opens files in the plant's folder, until the test ends."""
        Path(name).write_text(f"{code}\nprint(flush=True)\nimport sys\nsys.stdin.read()\n")
        process = subprocess.Popen(
            [sys.executable, *options, Path(name).resolve()],
            cwd=self.plant, stdin=subprocess.PIPE, stdout=subprocess.PIPE)
        self.addCleanup(process.communicate)
        self.assertEqual(process.stdout.readline(), b"\n")

    def relieve(self, rungs, more, *options, code=0, stdout=subprocess.PIPE):
        self.add("relief.plan", f"logger {LOGGER}\nprotect readings\n{rungs}\n".encode())
        result = subprocess.run(
            [os.environ["PROGRAM"], self.plant, "--need", str(available() + more), *options],
            stdout=stdout, stderr=subprocess.PIPE, text=True, timeout=50)
        self.assertEqual(result.returncode, code, f"{result.stdout}\n{result.stderr}")
        return result

    def test_only_what_releases_space_is_deleted(self):
        kept = [self.add(f"a-{name}.tmp") for name in ["read", "mapped", "written", "linked"]]
        os.link(self.plant / "a-linked.tmp", self.plant / "other-name")
        kept.append(self.add("a-holes.tmp", b""))
        os.truncate(kept[-1], 1 << 40)
        self.add("gone")
        self.start(LOGGER, """
import ctypes, mmap, os
held, gone = open("a-read.tmp"), open("gone")
os.remove("gone")
with open("a-mapped.tmp") as file:
    ctypes.CDLL(None).mmap(None, ctypes.c_size_t(4096), mmap.PROT_READ, mmap.MAP_SHARED,
                           file.fileno(), ctypes.c_long(0))
""")
        self.start("editor.py", "file = open('a-written.tmp', 'a')")
        deleted = [self.add("b.tmp"), self.add("c.old")]
        kept.append(self.add("d.old"))

        output = self.relieve("delete *.tmp\ndelete *.old", 3 * MB).stdout
        self.assertEqual([path for path in kept + deleted if path.exists()], kept)
        for line in [
            "restarting the logger would release 2.1 MB",
            "a-read.tmp, 2.1 MB: the logger holds it open",
            "a-mapped.tmp, 2.1 MB: the logger holds it open",
            "a-written.tmp, 2.1 MB: a program is writing to it",
            "a-linked.tmp, 2.1 MB: it has other hard links",
        ]:
            self.assertIn(line, output)

    def test_a_logger_is_found_behind_its_interpreters_options(self):
        files = [self.add(name) for name in ["a.tmp", "b.tmp", "c.tmp"]]
        self.start(LOGGER, "held = open('a.tmp')", ["-W", "ignore"])
        self.start(LOGGER, "held = open('b.tmp')", ["-X", "utf8"])
        output = self.relieve("delete *.tmp", MB).stdout
        self.assertEqual([file.exists() for file in files], [True, True, False])
        self.assertNotIn("isn't running", output)

    def test_a_busy_logger_fails_no_step_and_keeps_its_file(self):
        held = self.add("a.tmp")
        files = [self.add(f"b/{number}.tmp", b"x") for number in range(1000)]
        self.start(LOGGER, """
import mmap, socket, subprocess, threading
held = open("a.tmp")
def repeat(work):
    def forever():
        while True:
            work()
    threading.Thread(target=forever, daemon=True).start()
repeat(lambda: [open("readings/today.tmp") for _ in range(5)])
repeat(lambda: (socket.socket(), mmap.mmap(-1, 4096)))
repeat(lambda: subprocess.run(["sh", "-c", "true", __file__]))
""")
        output = self.relieve("delete *.tmp", 1000 * MB, "--anyway", code=1).stdout
        self.assertEqual([line for line in output.splitlines() if "FAILED" in line], [])
        self.assertEqual([path for path in [held, *files] if path.exists()], [held])

    def test_a_gain_that_never_comes_is_not_counted(self):
        files = [self.add(name) for name in ["a.tmp", "b.tmp", "c.tmp"]]
        self.start("viewer.py", "file = open('a.tmp')")
        output = self.relieve("delete *.tmp", MB).stdout
        self.assertEqual([file.exists() for file in files], [False, False, True])
        self.assertIn("of an expected 2.1 MB", output)

    def start_writing_logger(self, size):
        """It adds that many bytes to a reading, ten times a second."""
        self.start(LOGGER, f"""
import threading, time
def write():
    with open("readings/now.csv", "ab", buffering=0) as reading:
        while True:
            reading.write(b"x" * {size})
            time.sleep(0.1)
threading.Thread(target=write, daemon=True).start()
""")

    def test_a_wait_does_not_let_the_logger_use_up_what_was_freed(self):
        files = [self.add(f"{number}.tmp", bytes(4000)) for number in range(4000)]
        report = self.add("reports/2025.pdf", bytes(9_000_000))
        self.start_writing_logger(40_000)
        self.relieve("delete *.tmp\ndelete reports/**", 10_000_000)
        self.assertTrue(report.exists())
        self.assertGreater(sum(file.exists() for file in files), 1000)

    def test_a_late_gain_is_waited_for_while_the_logger_writes_a_little(self):
        files = [self.add(name, bytes(5_000_000)) for name in ["a.tmp", "b.tmp"]]
        self.start_writing_logger(400)
        self.start("viewer.py", """
import os, threading, time
file = open("a.tmp")
def close_late():
    while os.path.exists("a.tmp"):
        time.sleep(0.01)
    time.sleep(2)
    file.close()
threading.Thread(target=close_late, daemon=True).start()
""")
        self.relieve("delete *.tmp", 1_000_000)
        self.assertEqual([file.exists() for file in files], [False, True])

    def test_a_large_log_keeps_its_newest_lines(self):
        lines = [b"%09d\n" % number for number in range(2_000_000)]
        log = self.add("a.log", b"".join(lines))
        self.relieve("shorten 3000005 *.log", 10 * MB)
        self.assertTrue(log.read_bytes() == b"".join(lines[-300_000:]))

    def test_a_log_with_a_hole_takes_no_new_block(self):
        lines = [b"%09d\n" % number for number in range(2_000_000)]
        log, hole = self.add("a.log", b""), (1 << 40) + 100
        with open(log, "r+b") as file:
            file.seek(hole)
            file.write(b"".join(lines))
        self.relieve("shorten 3000005 *.log", 10 * MB)
        with open(log, "rb", buffering=0) as file:
            # Nothing has been written to the hole, and the newest lines are all that follows it.
            self.assertEqual(file.seek(0, os.SEEK_DATA), 1 << 40)
            self.assertTrue(file.read() == b"".join(lines[-300_000:]))

    def test_a_log_whose_length_was_set_in_advance_keeps_its_lines(self):
        lines = b"".join(b"%09d\n" % number for number in range(1_000_000))
        written, holed = self.add("a.log", lines + bytes(4 * MB)), self.add("b.log", lines)
        os.truncate(holed, 1 << 40)
        shortened = self.add("c.log", lines + bytes(2_000_000))
        output = self.relieve("shorten 3MB *.log", MB).stdout
        self.assertEqual(output.count("it ends in zeros"), 2)
        self.assertTrue(written.read_bytes() == lines + bytes(4 * MB))
        self.assertEqual(holed.stat().st_size, 1 << 40)
        self.assertTrue(shortened.read_bytes() == lines[-1_000_000:] + bytes(2_000_000))

    def spare(self):
        folder = tempfile.TemporaryDirectory(dir=".")
        self.addCleanup(folder.cleanup)
        kind = subprocess.check_output(["stat", "-f", "-c", "%T", folder.name], text=True)
        if kind.strip() in ("tmpfs", "ramfs"):
            self.skipTest("the working folder is in memory")
        return Path(folder.name)

    def test_a_moved_file_arrives_whole(self):
        contents, spare = os.urandom(5 * MB + 1), self.spare()
        file = self.add("reports/" + "a" * 251 + ".pdf", contents)
        output = self.relieve("move reports/*", 4 * MB, "--spare", spare).stdout
        self.assertFalse(file.exists())
        self.assertTrue((spare / "moved/reports" / file.name).read_bytes() == contents)
        self.assertIn("verified at", output)

    def add_old(self, name, contents, days):
        path = self.add(name, contents)
        modified = time.time_ns() - days * 86_400 * 10**9
        os.utime(path, ns=(modified, modified))
        return path

    def test_readings_of_any_name_are_archived_and_come_back_as_they_were(self):
        def details(path):
            stat = path.stat()
            return path.read_bytes(), stat.st_mtime_ns, stat.st_uid, stat.st_gid, stat.st_mode

        spare, plan = self.spare(), "archive 30d readings/**"
        names = [b"-\xff\n\t%41\r", "ऑक्सीजन 1.csv".encode(), b"2025/" + b"a" * 255]
        files = [self.add_old("readings/" + os.fsdecode(name), os.urandom(2 * MB + 1), 400 - at)
                 for at, name in enumerate(names)]
        if os.geteuid() == 0:
            os.chown(files[0], 1234, 567)
        files[0].chmod(0o4750)
        before = [details(file) for file in files]
        written = self.add_old("readings/open.csv", READING, 500)
        self.start("editor.py", "file = open('readings/open.csv', 'a')")

        output = self.relieve(plan, 5 * MB, "--spare", spare).stdout
        self.assertIn("open.csv, 1.3 MB: a program is writing to it", output)
        self.assertEqual([path for path in [written, *files] if path.exists()], [written])

        # This reads the list as README.md describes it.
        lines = (spare / "relief.list").read_text("utf-8").splitlines()
        self.assertEqual(len(lines), 3)
        for line, name, (contents, modified, user, group, mode) in zip(lines, names, before):
            self.assertEqual([urllib.parse.unquote_to_bytes(field) for field in line.split("\t")[1:]], [
                bytes(self.plant.resolve()), b"readings/" + name, b"moved/readings/" + name,
                b"%d" % len(contents), hashlib.sha256(contents).hexdigest().encode(),
                b"%d" % modified, b"%d:%d" % (user, group), b"%04o" % (mode & 0o7777)])

        (self.plant / "readings/2025").rmdir()
        self.relieve(plan, -5 * MB, "--restore", "--spare", spare, code=1)
        self.assertEqual([file.exists() for file in files], [False, True, True])
        self.relieve(plan, -5 * MB, "--restore", "--spare", spare)
        self.assertTrue([details(file) for file in files] == before)

    def test_a_restore_that_is_killed_is_finished_by_the_next(self):
        contents, spare = os.urandom(MB) * 200, self.spare()
        file = self.add("big", contents)
        self.relieve("move big", 100 * MB, "--spare", spare)
        command = [os.environ["PROGRAM"], self.plant, "--restore", "--need", "0", "--spare", spare]
        with subprocess.Popen(command, stdout=subprocess.DEVNULL) as process:
            while process.poll() is None and not (self.plant / ".relief-restoring").exists():
                pass
            process.kill()
        self.assertTrue(not file.exists() or file.read_bytes() == contents)

        self.relieve("move big", -300 * MB, "--restore", "--spare", spare)
        self.assertTrue(file.read_bytes() == contents)
        self.assertEqual(sorted(os.listdir(self.plant)), ["big", "readings", "relief.plan"])

    def test_odd_names_and_pipes(self):
        odd = self.add(os.fsdecode(b"-\xff\n\x1b[2J.tmp"))
        os.mkfifo(self.plant / "pipe.tmp")
        output = self.relieve("delete *.tmp", MB).stdout
        self.assertFalse(odd.exists())
        self.assertIn("delete -\ufffd\ufffd\ufffd[2J.tmp", output)

    def test_a_link_that_is_too_long_to_resolve_is_not_taken_for_a_loop(self):
        (self.plant / "readings/loop").symlink_to("../readings/loop")
        self.add("a.tmp")
        self.relieve("delete *.tmp", MB)

        long_path = "/".join(["d" * 250] * 10)
        (self.plant / long_path).mkdir(parents=True)
        (self.plant / "halfway").symlink_to(long_path)
        reading = self.add(f"halfway/{long_path}/b.tmp")
        (self.plant / "readings/b.csv").symlink_to(reading)
        result = self.relieve("delete *.tmp", MB, code=2)
        self.assertIn("can't tell what's protected", result.stderr)
        self.assertTrue(reading.exists())

    def test_a_protected_link_to_no_file_does_not_stop_it(self):
        for number, target in enumerate(["/dev/stdout", "/dev/null", "nowhere", "today.tmp/x"]):
            (self.plant / f"readings/{number}").symlink_to(target)
        file = self.add("a.tmp")
        self.relieve("delete *.tmp", MB)
        self.assertFalse(file.exists())

    def test_a_protect_line_needs_a_match_which_may_be_beyond_a_link(self):
        file, store = self.add("a.tmp"), self.spare()
        (store / "jan.csv").write_text("93.1")
        (store / "loop").symlink_to(".")
        (self.plant / "archive").symlink_to(store.resolve())
        for slip in ["archive/*.cvs", "**/*.cvs", "{readings,archve}"]:
            result = self.relieve(f"protect {slip}\ndelete *.tmp", MB, "--anyway", code=2)
            self.assertEqual(result.stdout, "")
            self.assertIn(f"protect {slip}", result.stderr)
        self.assertTrue(file.exists())
        self.relieve("protect archive/*.csv\ndelete *.tmp", MB)

    def test_a_long_entry_is_whole_and_leaves_the_disk_what_it_needs(self):
        for number in range(4000):
            self.add(f"cache/{number}.tmp", b"x")
        plan, log = "keep-record\ndelete *", self.plant / "relief.log"
        self.add("relief.plan", b"x")  # So that its block is taken before the disk is measured.
        need = available() + 3165 * 4096
        output = self.relieve(plan, 3165 * 4096).stdout
        self.assertGreaterEqual(available(), need)
        began, rest = log.read_text().split("\n", 1)
        self.assertTrue(rest == output + "\n")
        seconds = calendar.timegm(time.strptime(began, "%Y-%m-%dT%H:%M:%SZ"))
        self.assertTrue(0 <= time.time() - seconds < 60)

        first = log.read_text()
        with open("/dev/full", "w") as full:
            result = self.relieve(plan, 1000 * MB, "--anyway", code=1, stdout=full)
        self.assertTrue(log.read_text().startswith(first))
        self.assertTrue(log.read_text()[len(first):].split("\n", 1)[1] == result.stderr + "\n")

    def test_readings_that_are_back_do_not_keep_a_report_away(self):
        spare, plan = self.spare(), "keep-record\nmove reports/**\narchive 90d readings/**"

        # To archive and restore these would take too long, so they're given the lines that it leaves.
        with open(spare / "relief.list", "w") as lines:
            for number in range(1, 10_001):
                name = f"readings/2025/oxygen-{number:05}.csv"
                modified = self.add_old(name, b"93.1\n", 400).stat().st_mtime_ns
                print("2027-01-09T02:02:22Z", self.plant.resolve(), name, f"moved/{name}", 5,
                      hashlib.sha256(b"93.1\n").hexdigest(), modified, "0:0", "0644",
                      sep="\t", file=lines)

        report = self.add("reports/a.pdf", bytes(1_000_000))
        self.relieve(plan, 500_000, "--spare", spare)
        restore = ["--restore", "--spare", spare]
        self.relieve(plan, -900_000, *restore, code=1)
        self.assertFalse(report.exists())

        forecast = self.relieve(plan, -1_100_000, *restore, "--dry-run").stdout
        output = self.relieve(plan, -1_100_000, *restore).stdout
        self.assertTrue(forecast.endswith("There would be 1 restored, 0 still away.\n"))
        self.assertTrue(output.endswith("Listed files: 1 restored, 0 still away.\n"))
        self.assertTrue(report.exists())
        self.assertTrue((self.plant / "relief.log").read_text().endswith(output + "\n"))

    def test_a_record_that_is_a_pipe_or_locked_does_not_hold_the_run_up(self):
        log = self.plant / "relief.log"

        def check():
            file = self.add("a.tmp")
            self.assertIn("relief.log", self.relieve("keep-record\ndelete *.tmp", MB).stderr)
            self.assertFalse(file.exists())

        os.mkfifo(log)
        check()
        log.unlink()
        with open(log, "w") as locked:
            fcntl.flock(locked, fcntl.LOCK_EX)
            check()

    def test_no_room_for_the_report(self):
        file = self.add("a.tmp")
        with open("/dev/full", "w") as full:
            result = self.relieve("delete *.tmp", MB, code=3, stdout=full)
        self.assertFalse(file.exists())
        self.assertIn("delete a.tmp", result.stderr)


if not os.access("/dev/shm", os.W_OK) or available() < 1024 * MB:
    Path(os.environ["SKIP_FILE"]).write_text("it needs 1 GiB free in /dev/shm")
else:
    unittest.main()

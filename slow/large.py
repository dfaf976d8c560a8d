#!/usr/bin/env python3
"""Times the built program on 400,000 files and two of 2 GiB: PROGRAM=path slow/large.py

It needs 7 GiB in /dev/shm, and 2 GiB in the working folder, which has to be on a real drive.
"""
import filecmp
import os
import shutil
import subprocess
import tempfile
import time
from pathlib import Path

with tempfile.TemporaryDirectory(dir="/dev/shm") as top, tempfile.TemporaryDirectory(dir=".") as spare:
    plant = Path(top)
    for folder, thousands in [("cache", 100), ("readings", 300)]:
        for group in range(thousands):
            (plant / folder / str(group)).mkdir(parents=True)
            for number in range(1000):
                (plant / folder / str(group) / f"{number}.tmp").write_text("x")

    with open(plant / "big", "wb") as big:
        for _ in range(2048):
            big.write(os.urandom(1 << 20))
    shutil.copy(plant / "big", plant / "big.log")
    shutil.copy(plant / "big", plant / "readings/big")
    for reading in plant.glob("readings/[0-4]/*"):
        os.utime(reading, (0, 0))
    (plant / "relief.plan").write_text(
        "logger large.py\nkeep-record\nprotect readings\nprotect readings/[0-4]/*\n"
        "delete *.tmp\nmove big\narchive 90d readings/**\nshorten 400MB *.log\n")

    need = shutil.disk_usage(plant).free + 4 * 10**9
    start = time.monotonic()
    output = subprocess.check_output(
        [os.environ["PROGRAM"], plant, "--need", str(need), "--spare", spare], text=True)
    print(f"It took {time.monotonic() - start:.0f} s.")

    assert "100000 deleted, 5000 moved, 1 shortened" in output
    assert filecmp.cmp(plant / "readings/big", Path(spare) / "moved/big", shallow=False)
    assert sum(1 for _ in plant.glob("readings/*/*.tmp")) == 295_001
    first = (plant / "relief.log").read_text()
    assert first.split("\n", 1)[1] == output + "\n"

    start = time.monotonic()
    output = subprocess.check_output(
        [os.environ["PROGRAM"], plant, "--restore", "--need", "0", "--spare", spare], text=True)
    print(f"Restoring took {time.monotonic() - start:.0f} s.")

    assert "5000 restored, 0 still away" in output
    assert filecmp.cmp(plant / "readings/big", plant / "big", shallow=False)
    assert sum(1 for _ in plant.glob("readings/*/*.tmp")) == 300_000
    assert (plant / "relief.log").read_text().removeprefix(first).split("\n", 1)[1] == output + "\n"

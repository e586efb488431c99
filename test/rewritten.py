#!/usr/bin/env python3
"""Rewrites a feed while the built program, $PROGRAM, is reading it.

A simulated machine can't redirect standard input from a file, so each way to do that is tried here.
"""
import os
import shutil
import signal
import subprocess
import sys
from datetime import datetime, timedelta
from pathlib import Path

from program import PROGRAM, rollups

FEED = Path("feed.csv").resolve()

# Which of these the program reads with depends on how it was built.
READ_CALLS = "read,readv,pread64,preadv,preadv2"

if not shutil.which("strace") or subprocess.run(["strace", "-o", os.devnull, "true"]).returncode:
    Path(os.environ["SKIP_FILE"]).write_text("it needs strace, to hold up a read")
    sys.exit()


def version(value):
    times = (datetime(2026, 1, 1) + timedelta(minutes=10 * at) for at in range(365 * 144))
    return "time,value\n" + "".join(f"{at.isoformat()}Z,{value}\n" for at in times)


OLD, NEW = version("19.9"), version("20.1")


def load(name, mode, banner, meanwhile):
    """Loads OLD into a new store, stopping after its first read of the feed to call `meanwhile`."""
    shutil.rmtree("store", ignore_errors=True)
    rollups("init store")
    FEED.write_text(banner + OLD)
    strace = ["strace", "-P", FEED, "-e", f"inject={READ_CALLS}:signal=STOP:when=1"]
    with open(FEED, mode, buffering=0) as stdin:
        stdin.read(len(banner))
        process = subprocess.Popen(
            [*strace, PROGRAM, "load", "store", name],
            stdin=stdin,
            stdout=subprocess.DEVNULL,
            stderr=subprocess.PIPE,
            text=True,
            start_new_session=True,
        )

    stops, message = 0, ""
    for line in process.stderr:
        if line.startswith("rollups:"):
            message += line
        elif "stopped by SIGSTOP" in line:
            stops += 1
            if stops == 1:
                meanwhile(banner + NEW)
            os.killpg(process.pid, signal.SIGCONT)

    assert stops > 0
    return process.wait(), message, rollups("export store")


def overwrite(text):
    with open(FEED, "r+") as file:
        file.write(text)


def backdate(text):
    before = FEED.stat()
    overwrite(text)
    os.utime(FEED, ns=(before.st_atime_ns, before.st_mtime_ns))


def rename(text):
    Path("feed.new").write_text(text)
    os.replace("feed.new", FEED)


# Named, as by `< feed`, as by `<> feed`, and after a script has read a banner from it.
for way in ("feed.csv", "rb", ""), ("-", "rb", ""), ("-", "r+b", ""), ("-", "rb", "Berlin\n"):
    for rewrite in overwrite, backdate, FEED.write_text:
        exit_code, message, stored = load(*way, rewrite)
        assert exit_code == 1 and "the file changed" in message, (way, rewrite, exit_code, message)
        assert stored == "time,value\n", (way, rewrite)

    assert load(*way, rename) == (0, "", OLD), way

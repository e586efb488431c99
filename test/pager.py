#!/usr/bin/env python3
"""Changes a store with the built program, $PROGRAM, while an export waits on a pager."""
import os
import subprocess
from datetime import datetime, timedelta

from program import PROGRAM, rollups


def month_files():
    return [name for name in os.listdir("store") if name.endswith(".month")]


# Four years of hours are far more than a pipe holds.
hours = [datetime(2020, 1, 1) + timedelta(hours=at) for at in range(1461 * 24)]
readings = "time,value\n" + "".join(f"{at.isoformat()}Z,{at.day}\n" for at in hours)
rollups("init store")
rollups("load store -", readings)

with subprocess.Popen([PROGRAM, "export", "store"], stdout=subprocess.PIPE, text=True) as export:
    first_line = export.stdout.readline()

    correction = "time,value\n2023-12-31T23:00:00Z,-1\n"
    assert rollups("load store -", correction) == "0 added, 1 corrected, 0 unchanged\n"
    assert rollups("repair store") == "3 repaired\n"
    deletion = "delete store --from 2023-11-01T00:00:00Z --until 2023-12-01T00:00:00Z"
    assert rollups(deletion) == "720 deleted\n"
    assert rollups("export store").endswith("2023-12-31T23:00:00Z,-1\n")

    # The export has yet to open those months, and gives them as they were.
    assert export.poll() is None
    assert first_line + export.stdout.read() == readings

assert export.returncode == 0
assert rollups("repair store") == "0 repaired\n"
assert len(month_files()) == 47

#!/usr/bin/env python3
"""Asks the built program, $PROGRAM, for one total of far more months than it may have open files."""
import resource
from datetime import datetime, timedelta

from program import rollups

resource.setrlimit(resource.RLIMIT_NOFILE, (64, 64))
with open("offsets.csv", "w") as table:
    table.write("from,offset\n1990-01-01T00:00:00Z,+00:00\n2030-01-01T00:00:00Z,end\n")

hours = [datetime(2000, 1, 1) + timedelta(hours=at) for at in range(7305 * 24)]
rollups("init store")
rollups("load store -", "time,value\n" + "".join(f"{at.isoformat()}Z,{at.day}\n" for at in hours))

query = "query store --offsets offsets.csv --from 2000-01-01 --to 2019-12-31 --by total"
peak = [at for at in hours if at.weekday() < 5 and 8 <= at.hour < 20]
for options, chosen in ("", hours), ("--peak 08:00-20:00", peak):
    _, row = rollups(f"{query} {options}").splitlines()
    total = sum(at.day for at in chosen)
    assert row.startswith(f"2000-01-01..2019-12-31,{len(chosen)},{len(chosen)},{total},"), options

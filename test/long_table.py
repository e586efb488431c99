#!/usr/bin/env python3
"""Asks the built program, $PROGRAM, for a century of days by a table with a row for every hour.

A calendar that's exported from a database often looks like that. The answers have to be those of a
table with only the clock changes, and come in seconds.
"""
from datetime import datetime, timedelta

from program import rollups


def write(name, header, rows):
    with open(name, "w") as file:
        file.write(f"{header}\n")
        file.writelines(f"{at.isoformat()}Z,{cell}\n" for at, cell in rows)


hours = [datetime(1949, 12, 1, 1) + timedelta(hours=at) for at in range(101 * 366 * 24)]
hourly = [(at, "+02:00" if 4 <= (at - timedelta(hours=1)).month <= 10 else "+01:00") for at in hours]
changes = hourly[:1] + [row for before, row in zip(hourly, hourly[1:]) if row[1] != before[1]]
end = [(hours[-1] + timedelta(hours=1), "end")]
write("hourly.csv", "from,offset", hourly + end)
write("changes.csv", "from,offset", changes + end)
write("readings.csv", "time,value", [(at, at.day) for at in hours if at.year == 2026])

rollups("init store")
rollups("load store readings.csv")
off_peak = "--off-peak 08:00-20:00"
for options in "--day-start 06:00", f"--by month {off_peak}", f"--by total {off_peak}":
    query = f"query store --from 1950-01-01 --to 2049-12-31 {options} --offsets"
    assert rollups(f"{query} hourly.csv") == rollups(f"{query} changes.csv"), options

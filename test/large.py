#!/usr/bin/env python3
"""Runs two years of readings, one a minute, through the built program, $PROGRAM.

Each answer is compared with one that's worked out here from the readings alone.
"""
import csv
import random
from datetime import datetime, timedelta, timezone
from decimal import Decimal

from program import rollups

HOUR = timedelta(hours=1)


def utc(*parts):
    return datetime(*parts, tzinfo=timezone.utc)


def load(readings):
    rows = "".join(f"{at.isoformat()},{tenths / 10}\n" for at, tenths in readings.items())
    rollups("load store -", "time,value\n" + rows)


# Adelaide, whose days start halfway through a universal hour.
CHANGES = [
    (utc(2023, 9, 30, 16, 30), 10),
    (utc(2024, 4, 6, 16, 30), 9),
    (utc(2024, 10, 5, 16, 30), 10),
    (utc(2025, 4, 5, 16, 30), 9),
    (utc(2025, 10, 4, 16, 30), 10),
]


def local_clock(at):
    return at + HOUR * (next(hours for start, hours in reversed(CHANGES) if start <= at) + 0.5)


def check(readings, options, period_of):
    expected = {}
    for at, tenths in readings.items():
        period = period_of(local_clock(at))
        if period and period.year in (2024, 2025):
            expected.setdefault(period.isoformat(), []).append(tenths)

    query = f"query store --offsets offsets.csv --from 2024-01-01 --to 2025-12-31 {options}"
    for flags in "", "--totals-only":
        rows = list(csv.DictReader(rollups(f"{query} {flags}").splitlines()))
        assert [row["period"][:10] for row in rows] == sorted(expected), options
        for row in rows:
            values = expected[row["period"][:10]]
            assert (int(row["count"]), Decimal(row["sum"]) * 10) == (len(values), sum(values)), row
            if not flags:
                assert Decimal(row["low"]) * 10 == min(values), row
                assert Decimal(row["high"]) * 10 == max(values), row
                assert "subtract" not in row["pieces"], row


def gas_day(clock):
    return (clock - 6 * HOUR).date()


def off_peak_month(clock):
    return None if clock.weekday() < 5 and 8 <= clock.hour < 20 else clock.date().replace(day=1)


with open("offsets.csv", "w") as table:
    table.write("from,offset\n")
    table.writelines(f"{start.isoformat()},+{hours:02}:30\n" for start, hours in CHANGES)
    table.write("2026-04-04T16:30:00Z,end\n")

rng = random.Random(1)
minutes = [utc(2023, 12, 30) + timedelta(minutes=at) for at in range(735 * 24 * 60)]
readings = {at: rng.randrange(-99_999, 99_999) for at in minutes}
rollups("init store")
load(readings)
check(readings, "--day-start 06:00", gas_day)

corrections = {at: rng.randrange(-999_999, 999_999) for at in rng.sample(minutes, 300)}
readings.update(corrections)
load(corrections)
check(readings, "--by month --off-peak 08:00-20:00", off_peak_month)

assert rollups("repair store") != "0 repaired\n"
check(readings, "--by month --day-start 06:00", lambda clock: gas_day(clock).replace(day=1))
assert rollups("export store").count("\n") == len(readings) + 1

#!/usr/bin/env python3
"""Runs thirty years of ten-minute readings, at two stations, through the built program, $PROGRAM.

Its degree days are compared with those that are worked out here from the readings alone.
"""
import csv
import random
import re
import resource
from datetime import date, datetime, timedelta
from fractions import Fraction
from functools import cache
from itertools import product

from program import rollups

HOUR = timedelta(hours=1)


# The clocks are five hours behind, and four from April to October.
def offset(at):
    return -4 if 4 <= (at - 7 * HOUR).month <= 10 else -5


# The times of each local day's readings.
days = {}
for step in range(10_962 * 144):
    at = datetime(1995, 12, 30) + timedelta(minutes=10 * step)
    days.setdefault((at + offset(at) * HOUR).date(), []).append(f"{at.isoformat()}Z")
dates = [day for day in days if 1996 <= day.year <= 2025]

with open("offsets.csv", "w") as table:
    table.write("from,offset\n")
    for year in range(1995, 2027):
        table.write(f"{year}-04-01T07:00:00Z,-04:00\n{year}-11-01T07:00:00Z,-05:00\n")
    table.write("2027-01-01T00:00:00Z,end\n")

rng = random.Random(1)


def make_station(name, outages):
    """Leaves out `outages[day]` readings in a row, and returns each day's values, in tenths."""
    values, rows = {}, ["time,value\n"]
    for day, times in days.items():
        lost = outages.get(day, 0)
        first = rng.randrange(len(times) - lost + 1)
        kept = times[:first] + times[first + lost:]
        values[day] = rng.choices(range(300, 1000), k=len(kept))
        rows += [f"{at},{tenths / 10}\n" for at, tenths in zip(kept, values[day])]

    rollups(f"init {name}")
    rollups(f"load {name} -", "".join(rows))
    return values


# Five readings in a row may be lost, but six make an empty hour.
outages = {day: rng.choice([5, 6]) for day in rng.sample(dates, 2000)}
park, airport = make_station("park", outages), make_station("airport", {})
filled = [day for day in dates if outages.get(day) == 6]


@cache
def temperature(day, method):
    values, shift = (airport[day], Fraction(-3, 2)) if outages.get(day) == 6 else (park[day], 0)
    if method == "midrange":
        values = [min(values), max(values)]
    return round(Fraction(sum(values), 10 * len(values)), 6) + shift


def listed_dates(cell):
    for run in filter(None, cell.split("; ")):
        first, last = date.fromisoformat(run[:10]), date.fromisoformat(run[-10:])
        yield from (first + timedelta(days=at) for at in range((last - first).days + 1))


def check_sum(cell, figures, places):
    if places is not None:
        assert re.fullmatch(r"\d+" + (r"\." + r"\d" * places if places else ""), cell), cell
        figures = [round(one, places) for one in figures]
    assert Fraction(cell) == sum(figures), (cell, places)


resource.setrlimit(resource.RLIMIT_NOFILE, (64, 64))
question = "degree-days park --offsets offsets.csv --from 1996-01-01 --to 2025-12-31 --base 65"
groupings = ("day", "mean", 10_958), ("month", "midrange", 360), ("total", "mean", 1)
for (by, method, count), places in product(groupings, (None, 0, 1, 2, 6)):
    options = f"--by {by} --method {method} --fallback airport --fallback-shift -1.5"
    if places is not None:
        options += f" --places {places}"
    rows = list(csv.DictReader(rollups(f"{question} {options}").splitlines()))
    assert len(rows) == count
    assert [day for row in rows for day in listed_dates(row["period"])] == dates
    assert [day for row in rows for day in listed_dates(row["filled"])] == filled
    for row in rows:
        each = [temperature(day, method) for day in listed_dates(row["period"])]
        assert (int(row["days"]), row["missing"]) == (len(each), ""), row
        check_sum(row["hdd"], [max(65 - one, 0) for one in each], places)
        check_sum(row["cdd"], [max(one - 65, 0) for one in each], places)
        check_sum(row["cat"], each, places)

[row] = csv.DictReader(rollups(f"{question} --by total").splitlines())
assert (row["hdd"], row["filled"], list(listed_dates(row["missing"]))) == ("", "", filled)

# Reviews

## 2027-01-08, at cef1b83
**No bug was found.**

### What was tried, on the built program
- About 13,600 random `query` and `degree-days` commands, after random loads, corrections, deletions and repairs. All matched a separate model with exact fractions and twelve real time zones, among them Samoa, Kwajalein, Lord Howe and St John's. They mixed day starts, peak hours, fallbacks, `--places`, ties and the largest values.
- Odd times, numbers, CSV, offsets and options, and the years 0 and 9999. Stores were reached through links, put inside each other, given as their own fallback and piped into themselves.
- About 3,800 cut, changed or zeroed store files, each read before and after a load and a repair. Every answer was right or refused.
- Three writers and two readers at once, with loads killed at random. No acknowledged reading was lost, and no reader saw part of a change. Power cuts, and several users sharing a store, weren't tried.
- Five million readings a second apart, and a century of hourly ones, also with every summary awaiting repair. No command took 3 s.

### For the owner to decide
README.md or NOTES.md allows each of these, but they could hurt a user. The worst is first.

1. **Should a total with `--places` be rounded once?** This is the open question in NOTES.md. Each day is rounded, so the errors add up, with no warning. March of the sample winter (`--base 18 --max-gap 12:00`) has an exact `hdd` of 382.25, and `--places 0` prints `380`, not `382`. A January at a steady 17.5 has 15.5, and prints `0`. At two places, a month can be out by up to 0.155.
2. **Should a day's mean be weighted by time?** Take a day of hourly readings of 0, and add 59 readings of 10, a minute apart from 14:01. The day is complete, and its temperature is 7.108434, though it was 10 for under an hour. So its `hdd` at base 18 is 10.891566, where weighting by time gives about 17.6. A station that reports more often in bad weather would move a settlement, with no warning.
3. **Should a failed export end in a way that `load` refuses?** With one damaged hour in the sample winter, `export old | load new -` loads 122 of its 295 readings, and the pipeline exits with 0. `export` does report the damage and exit with 1, but it stops between lines, so what it wrote passes for a whole file.

The owner has accepted these already, and each still does what NOTES.md says:
- An older catalog that's put back alone makes later months count as empty, and the next change removes their files.
- Berlin's table without its October row gives 2026-10-25 24 hours, with no warning.
- Santiago's 2026-04-04 has 24 hours, with a warning, by a table that ends just there.
- Samoa's six-hour 2011-12-30 adds a whole day's degrees from one reading.
- `status` doesn't see a damaged hour.

### What's called proved
In a scratch copy, `stet prove` still passed with each of these slips:
- Reading a damaged hour from its file gives no readings, so the day looks like a gap and can be filled.
- A change writes over a month's file that the saved catalog names.
- Clearing away old files removes the catalog too.
- `--explain` lists bypassed summaries for just a period's first month.

The program has none of them. Only its tests guard against them, which the list of what's proved in README.md didn't make plain.

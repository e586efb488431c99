# rollups

`rollups` keeps a series of readings, such as a weather station's temperatures, and gives their totals, lows and highs for local trading days, peak hours and months. A trading day may start at any time, and may be longer or shorter when the clocks change. The program builds each answer from stored summaries of universal hours, days and months, and shows which ones it used. It also adds up heating and cooling degree days.

## Run a query
You need two CSV files. The first has your readings, as [samples/temperatures.csv](samples/temperatures.csv) does:

    time,value
    2026-10-23T00:00:00Z,5.5
    2026-10-23T01:00:00Z,5.1

The second is an offset table, such as [samples/berlin.csv](samples/berlin.csv), which says how far the local clock is ahead of universal time. Each offset holds until the next row, and the last row says where the table ends:

    from,offset
    2025-10-26T01:00:00Z,+01:00
    2026-03-29T01:00:00Z,+02:00
    2026-10-25T01:00:00Z,+01:00
    2027-03-28T01:00:00Z,end

Build the program, load the readings into a store (a folder that holds one series), and ask for two days that start at six in the morning:

    stet build -o tmp/rollups
    tmp/rollups init tmp/berlin
    tmp/rollups load tmp/berlin samples/temperatures.csv
    tmp/rollups query tmp/berlin --offsets samples/berlin.csv --from 2026-10-23 --to 2026-10-24 --day-start 06:00

The second day has 25 hours, because the clocks go back:

    period,hours,count,sum,mean,low,low_at,high,high_at,pieces
    2026-10-23,24,24,204.9,8.5375,4.2,2026-10-24T02:00:00Z,12.6,2026-10-23T14:00:00Z,add hour 2026-10-23T04..2026-10-24T03
    2026-10-24,25,25,191.6,7.664,3.5,2026-10-25T02:00:00Z,11.9,2026-10-24T14:00:00Z,add hour 2026-10-24T04..2026-10-25T04

Periods are local dates, every other time is universal, and `a..b` includes both ends. Add `--by month` or `--by total` for longer periods, `--peak 08:00-20:00` for those hours from Monday to Friday, or `--explain` to see the working. With `--totals-only` you get no lows or highs, so the program may subtract pieces as well as add them.

## Add up degree days
This made-up winter has two readings a day, and lacks some on four days. A second station, half a degree colder, fills those days:

    tmp/rollups init tmp/city
    tmp/rollups load tmp/city samples/winter.csv
    tmp/rollups init tmp/airport
    tmp/rollups load tmp/airport samples/winter-airport.csv
    tmp/rollups degree-days tmp/city --offsets samples/berlin.csv --from 2025-11-01 --to 2026-03-31 --by total --base 18 --max-gap 12:00 --fallback tmp/airport --fallback-shift 0.5

The last command prints:

    period,days,hdd,cdd,cat,filled,missing
    2025-11-01..2026-03-31,151,2465,0,253,2025-12-09; 2026-01-17..2026-01-19,

- A day's temperature is its mean, or with `--method midrange` halfway between its low and high, rounded to six places. `hdd` sums how far each day is below `--base`, `cdd` sums how far it's above, and `cat` sums the temperatures.
- A day is complete if it has a reading, and so does every stretch of it that lasts `--max-gap`, which is an hour by default.
- Any other day is filled if it's complete in the `--fallback` store, and `--fallback-shift` is then added to its temperature. Otherwise it's missing, and its period has no sums. You get a warning, but the exit code is still 0.
- `--places N` rounds each day's figures to N decimal places, from 0 to 6, and a period adds up its rounded days. That can differ from rounding the total: with `--places 1`, this season's `hdd` is `2464.9`.

## The commands
Each command lists its options with `--help`, and [NOTES.md](NOTES.md) has the finer rules.

| Command | What it does |
|-|-|
| `init STORE` | It makes an empty store. |
| `load STORE FILE` | It adds readings from a file, or from standard input for `-`. A new value for a stored time corrects it. |
| `query STORE …`, `degree-days STORE …` | They print a row for each period. |
| `delete STORE --from TIME --until TIME` | It deletes readings up to, but not including, `--until`, which may be `end`. |
| `repair STORE` | It rebuilds the summaries that a correction, a deletion or damage has spoiled. Until then, queries bypass them and give the same figures. |
| `status STORE` | It counts each universal month's readings, and its summaries that await repair. |
| `export STORE` | It prints every reading. |

A command exits with 1 if it fails, and with 2 if its command line is wrong. If a failure says that the change `may have been saved`, run it again, which is safe, since a power cut could still undo it. A change that's saved but can't print its counts exits with 101.

## Limits on your files
- A reading's time is in RFC 3339, in whole seconds and with its offset. Its value has up to six decimal places, and is within about 9.2 trillion of zero.
- Each row has to be on one line, so no cell may hold a line break. Two ditto marks (`"`) make such a cell, so write each as `""""`.
- A file of readings has to end in a line break, and a table needs its `end` row, or it's refused as cut short. Readings that are cut exactly between lines aren't noticed, and nor is a changed digit or a row that's lost from the middle of either file.
- Let the table run two days past your dates at both ends. A period that reaches outside it is refused. One near an end gets a warning, since it's short of some hours if the clocks go back just there.
- Deliver a file by writing it under another name and renaming it into place. A file that changes while it's read is refused, but a writer that pauses for more than about 50 ms, or writes from another machine, can go unnoticed. The command may then use a value that neither version had. A pipe isn't checked at all.

## Looking after a store
- Commands can run at once. Changes wait only for each other, by the file `changes.lock`, so don't remove that while one is running. A reader needs no permission to write, and sees every change that was acknowledged before it began.
- Replaced files stay while anything is reading, so the folder grows if queries never pause. The next change with nothing reading removes them, even a `repair` with nothing to do.
- To share a store or make it private, run `chmod` on its folder and all of its files. New files get the permissions of the one named `catalog`.
- Before a backup, check every reading with `rollups export STORE > /dev/null`, since `status` and `repair` may not notice damage. Copy the whole folder while no change is running.
- Restore the whole folder, and never the catalog alone. Otherwise the months that were added since count as empty, with no warning, and the next change removes their files.
- An export that fails partway ends with the line `export failed`, which `load` refuses. One that's killed or can't print has no such line, so check its exit code too.
- A load holds its input in memory, and a change rewrites the file of each month that it touches. Loading ten million readings took about 2 s and 900 MB. A century of daily totals, or thirty years of degree days, took under a second.

## What's proved
These rules hold unless the program panics or never finishes. The proofs start once your files and options have been read, and end before anything is printed. They assume that a store's files give back what was put in them.

- Each offset in a table holds from its row until the next, and a table with no end row is refused.
- Each date that you ask for is in exactly one period, and a query answers each period once, in order.
- A period has exactly the seconds at which the local clock, by the table, shows one of its chosen hours. Neighboring periods share no second and lose none, and the same goes for peak and off-peak. Time can be lost only near an end of the table, if the clocks go back at or beyond that end.
- An answer's count, sum, low and high are those of the readings in its period, each counted once. Nothing is subtracted for a low or a high, and a summary that awaits repair is never used.
- Within one month in memory, a load stores each of its readings and keeps those at other times, and a deletion removes exactly those in its span. Each summary is then right or awaits repair. A repair changes no reading, and leaves nothing to repair.
- A day's temperature comes from your own store if the day is complete there, and otherwise from the fallback alone if it's complete there. Any other day that has time in it is missing. Damage that a read reports is never taken for a gap.
- A day's temperature and figures are worked out and rounded as described above, and its `hdd` and `cdd` are never negative or both above 0. A period's figures are exactly the sums of its days', wherever it's split, and it lists exactly its filled and missing days.
- `query` and `degree-days` change no file, and any lock that they take on a store's folder is shared. A change takes an exclusive lock before it reads the catalog. If it succeeds, it has saved the catalog, and the months' files that it wrote, durably. It clears away old files only after that, when nothing is reading, and keeps each month's file that the new catalog names.

## What's checked as it runs
Each part of a stored file is compared with its checksum as it's decoded, which misses about one in four billion random changes. The command panics, and saves and prints nothing, if a sum doesn't fit in 128 bits, a month is given readings that are out of order or outside it, or printing to `--places` would drop a digit other than 0.

## What's only tested
- **It's only tested that a crash or another command can't lose or mix up your data.** The tests kill changes, cut the power and fail the disk at each step, run commands at once, and replace a store while it's in use.
- It's only tested that a store gives back what was put in it or reports damage, and that a change goes to the right months, saves each one and spoils no more summaries than it has to. The same goes for permissions, clearing away old files, failed exports and the message `may have been saved`.
- Reading CSV, times and options is only tested, with files that are cut at every byte or rewritten at every step.
- All printing is only tested, including a query's mean, warnings and `--explain`. Whole rows are compared with simple models, under random changes and offset tables, and through the built program on over a million readings.
- It's only tested that no other choice of pieces is cheaper, and that long tables and periods are quick.

To check all of this, run `stet prove --thorough` and then `stet test --thorough --scripts`. Each module's tests are beside it in src/, the tests of whole commands are in src/scenarios/ by subject, and the scripts in test/ run the built program.

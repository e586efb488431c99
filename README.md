# rollups

Stores readings with summaries by universal hour, day and month, and answers questions about local trading days, peak hours and months. It turns each period into exact spans of time by your offset table, finds the cheapest stored pieces to add or subtract, and returns totals and extremes with the pieces that it used. It also adds up heating and cooling degree days, and finds and fills gaps as it does.

## Try it
Build it with `stet build -o tmp/rollups`. A store is a folder, and holds one series.

    tmp/rollups init tmp/berlin
    tmp/rollups load tmp/berlin samples/temperatures.csv
    tmp/rollups query tmp/berlin --offsets samples/berlin.csv --from 2026-10-23 --to 2026-10-24 --day-start 06:00

The clocks go back during the second of those gas days:

    period,hours,count,sum,mean,low,low_at,high,high_at,pieces
    2026-10-23,24,24,204.9,8.5375,4.2,2026-10-24T02:00:00Z,12.6,2026-10-23T14:00:00Z,add hour 2026-10-23T04..2026-10-24T03
    2026-10-24,25,25,191.6,7.664,3.5,2026-10-25T02:00:00Z,11.9,2026-10-24T14:00:00Z,add hour 2026-10-24T04..2026-10-25T04

Lows and highs need pieces that are only added, and those give the totals too. With `--totals-only` the planner may subtract, so this day takes 4 pieces in place of 25:

    tmp/rollups query tmp/berlin --offsets samples/berlin.csv --from 2026-10-25 --to 2026-10-25 --totals-only --explain

    2026-10-25: 25 hours
      from 2026-10-24T22:00:00Z until 2026-10-25T23:00:00Z
      add hour 2026-10-24T22: count 1, sum 5.6
      add hour 2026-10-24T23: count 1, sum 4.8
      add day 2026-10-25: count 24, sum 173.2
      subtract hour 2026-10-25T23: count 1, sum 4
      in all: count 25, sum 179.6

A month's peak hours, from Monday to Friday:

    tmp/rollups query tmp/berlin --offsets samples/berlin.csv --from 2026-10-01 --to 2026-10-31 --by month --peak 08:00-20:00

`--by total` gives one row for all the dates.

## Degree days for a season
This made-up winter has two readings a day, so a stretch of 12 hours with none is a gap:

    tmp/rollups init tmp/city
    tmp/rollups load tmp/city samples/winter.csv
    season="--offsets samples/berlin.csv --from 2025-11-01 --to 2026-03-31 --base 18 --max-gap 12:00"
    tmp/rollups degree-days tmp/city $season --by month

    period,days,hdd,cdd,cat,filled,missing
    2025-11-01..2025-11-30,30,421.9,0,118.1,,
    2025-12-01..2025-12-31,31,,,,,2025-12-09
    2026-01-01..2026-01-31,31,,,,,2026-01-17..2026-01-19
    2026-02-01..2026-02-28,28,517.15,0,-13.15,,
    2026-03-01..2026-03-31,31,382.25,0,175.75,,

Four days are missing, so their months have no sums. The exit code is still 0, with a warning on standard error. A second station, half a degree colder, fills them:

    tmp/rollups init tmp/airport
    tmp/rollups load tmp/airport samples/winter-airport.csv
    tmp/rollups degree-days tmp/city $season --by total --fallback tmp/airport --fallback-shift 0.5

    period,days,hdd,cdd,cat,filled,missing
    2025-11-01..2026-03-31,151,2465,0,253,2025-12-09; 2026-01-17..2026-01-19,

Adding `--explain` prints what a counterparty needs to check each day, such as:

    2025-12-09: 24 hours
      from 2025-12-08T23:00:00Z until 2025-12-09T23:00:00Z
      not complete in tmp/city: no reading between 2025-12-09T04:00:00Z and the day's end
      filled from tmp/airport
      add day 2025-12-09: count 2, sum -2.4, low -3, high 0.6
      in all: count 2, sum -2.4, low -3, high 0.6
      temperature -0.7 (mean -1.2, shifted by 0.5), base 18: hdd 18.7, cdd 0

For a confirmation, `--places N` gives `hdd`, `cdd` and `cat` to N decimal places, from 0 to 6:

    tmp/rollups degree-days tmp/city $season --by total --fallback tmp/airport --fallback-shift 0.5 --places 2

    period,days,hdd,cdd,cat,filled,missing
    2025-11-01..2026-03-31,151,2465.00,0.00,253.00,2025-12-09; 2026-01-17..2026-01-19,

- **A day's temperature** is its mean, or with `--method midrange` halfway between its low and high. It's rounded once, to six places with halves to even, and without `--places` all that follows is exact. `hdd` sums how far each day is below `--base`, `cdd` how far it's above, and `cat` the temperatures themselves.
- **`--places` rounds each day, and a period adds up its rounded days,** so a statement's rows always add up to its total. That can differ from rounding the exact total: with `--places 1`, this season's `hdd` is `2464.9`. A day's three figures are rounded separately, to the nearest with halves to even, and a zero has no sign. `--explain` gives the same figures, and still shows readings, temperatures, the base and the shift in full.
- **A day is complete** in a store if it has a reading there, and so does every stretch of it that lasts `--max-gap` (00:01 to 24:00, and 01:00 by default). A stretch includes its start but not its end, so readings an hour apart pass. A neighboring day's readings don't help, and a day that the clocks split is joined end to end.
- **Any other day is filled** if it's complete in the `--fallback` store. Its temperature comes from that store alone, and `--fallback-shift` is added after rounding. Otherwise it's missing. A date that a country skipped is neither, and adds nothing, if its trading day has no time in it at all.
- A fallback has to be a store even if no day needs it. Damaged readings that are needed fail the command, which names their store and prints no rows.

## Commands
| Command | What it does |
|-|-|
| `init STORE` | Makes an empty store. |
| `load STORE FILE` | Adds readings from CSV, or from standard input for `-`. A new value for a stored time corrects it. |
| `query STORE …` | Prints a row for each period. `query --help` lists its options. |
| `degree-days STORE --base VALUE …` | Prints degree days for each period, with the trading days, refusals and warnings of `query`. `degree-days --help` lists its options. |
| `delete STORE --from TIME --until TIME` | Deletes readings, up to but not including `--until`, which may be `end`. |
| `repair STORE` | Rebuilds the summaries that await repair after a correction, a deletion or damage. Until then queries bypass them, and give the same figures. |
| `status STORE` | Counts each universal month's readings, and its summaries that await repair. |
| `export STORE` | Prints every reading. |

It exits with 1 if a command fails, and with 2 if the command line is wrong. If a change fails once readers may see it, its message adds that it `may have been saved`, and is safe to run again. Do run it again, since a power cut could still undo it. A change that's saved but can't print its counts, as on a full disk, exits with 101.

**Commands can run at once.** `load`, `delete` and `repair` wait only for each other. `query`, `degree-days`, `status` and `export` each read a store as it stood at one moment, with every change that was acknowledged before they began, and need no permission to write. Replaced files stay while anything is reading, so the folder grows if queries never pause. The next change that's made with nothing reading removes them, even a `repair` with nothing to do. Changes take turns by the empty file `changes.lock`, so don't remove it while one is running. A crash leaves nothing locked.

**Each month's file that a change writes gets the catalog's permissions,** whatever the umask. Other months' files are left alone, so to share a store or make it private, run `chmod` on its folder and all of its files.

**Before you make a backup, check every reading with `export`,** as in `rollups export STORE > /dev/null`. It exits with 1 if any is damaged, which `status` and `repair` may not notice. Back up the whole folder while no change is running, and put back the whole folder, never the catalog alone. An older catalog isn't noticed: months that were added since count as empty, and the next change removes their files.

**An export that fails after its header ends with the line `export failed`,** if it can still print. `load` refuses that line, so `rollups export old | rollups load new -` then loads nothing. An export that's killed has no such line, so check its exit code too, as `set -o pipefail` does.

**Readings** have the columns `time` and `value`. A time is in RFC 3339, in whole seconds and with its offset. A value is exact, has up to six decimal places, and is within about 9.2 trillion of zero. The last line has to end in a line break (LF or CRLF), or the load is refused whole, since the file may be cut short. A file that's cut exactly between lines can't be told from a whole one, so the lines that it still has are loaded.

**An offset table** has the columns `from` and `offset`, as in [samples/berlin.csv](samples/berlin.csv). Each offset holds until the next row. The last row has to be an end row, whose offset is the word `end`. It says where the table stops, and needs no line break after it. A table without one is refused, since it may be cut short, and so is a period that reaches outside the table. For a zone whose clocks never change, such as Tokyo's, write:

    from,offset
    2000-01-01T00:00:00Z,+09:00
    2100-01-01T00:00:00Z,end

**In both kinds of file, each row has to be on one line.** A file is refused if any cell has a line break (LF or CR) inside it, even in the header or a column that's ignored. Two ditto marks (`"`) make such a cell, so write one as `""""`.

**Neither kind of file has a checksum,** so a changed digit, or a row that's lost from the middle, isn't noticed.

**Deliver a feed or a table by renaming it into place.** Write it under another name in the same folder, and then run `mv feed.new feed.csv`. A command then gets all of one version, whenever it starts.

If a file is rewritten in place while it's read, whether it's named or redirected to standard input, the command says that the file changed, exits with 1 and changes nothing. To notice that, it reads the file twice, watches its size and modification time, and waits until that time is 50 ms old. **Some rewrites can't be noticed,** such as one that's paused halfway for longer than all that takes, or one on another machine that a network disk has yet to show. The command may then mix two versions, and use a value that neither had. A pipe is read just once, so `cat feed.csv | rollups load STORE -` has no such check.

**Let the table run two days past your dates, at both ends.** It can't tell what the clocks do outside it, so if they go back just where it starts or ends, a period that it seems to cover is short of the repeated time. Santiago's 2026-04-04 has 25 hours, but 24 by a table that ends at `2026-04-05T03:00:00Z`. A query answers for a period that's so near an end, with a warning on standard error.

Periods are local dates. Every other time that's printed is universal, and `a..b` includes both ends.

## What's proved
These rules hold unless the program panics or never finishes. They share three gaps, which are only tested:
- **Input and output.** The proofs start once your files and options have been read, and end before anything is printed. That leaves out warnings, `--explain`'s text and printing the right number of places.
- **The store's files.** Answers and degree days are proved right if the store gives back what was put in it. That it does, or else reports damage, is only tested.
- **Changes across months.** Readings and summaries are proved right for one month in memory. That `load`, `delete` and `repair` go to the right months, and save each one that they change, is only tested.

**Periods** (src/offsets.stet, src/calendar.stet and src/query.stet)
- Each offset in a table holds from its row until the next, with no gap or overlap. A table whose last row isn't an end row is refused.
- Each date that you ask for is in exactly one period: that day, its month or the total. A query that succeeds answers each period once, in order.
- A period has exactly the seconds at which the local clock, by the table, shows one of its chosen hours. Neighboring periods share no second and lose none, and the same goes for peak and off-peak.
- A period can lack time only if it's near an end of the table, and the clocks go back at or beyond that end.
- However long the table is, a period is worked out from just the offsets that hold within a day of it. That finding those is quick is only tested.

**Readings and summaries** (src/month.stet)
- A load stores each of its readings in place of any other at that time, and keeps the rest. A deletion removes exactly the readings in its span.
- A new month's summaries are right. After any change that succeeds, each is still right or awaits repair.
- A repair changes no reading, and leaves no summary awaiting repair.
- It's only tested that a change marks no more summaries for repair than it has to, and that a month refuses a change only for a damaged hour.

**Answers** (src/query.stet, src/planner.stet, src/tally.stet and src/report.stet)
- An answer's count, sum, low and high are those of the readings in its period, each counted once, however many months it reaches into.
- Nothing is subtracted for a low or a high.
- A summary that awaits repair is never used. Which ones `--explain` lists as bypassed is only tested.
- Each piece is costed by the rule in NOTES.md. That no other choice of pieces is cheaper is only tested.
- Joining pieces into a range, as in `add hour a..b`, doesn't change what they count.

**Degree days** (src/gaps.stet, src/station.stet, src/degrees.stet, src/degree_days.stet and src/report.stet)
- A day that's complete in your own store comes from its readings there, and is never filled or missing. Any other day is filled from the fallback alone if it's complete there, and is missing if it isn't. A date is skipped exactly when it has no time in it.
- Damage is never taken for a gap, so long as reading the file reports it. That part is only tested.
- A day's temperature is its mean or its midrange to the nearest millionth, with halves to even. Only a filled day's is shifted, after the rounding.
- A day's heating and cooling degrees are never negative, and at least one is 0.
- With `--places`, each of a day's three figures is rounded to the nearest, with halves to even. Without it, they're exact. The places never change which days are filled or missing.
- A period takes each of its dates once. Its figures are exactly the sums of its days' figures, after any rounding, and it has none if a day is missing. Wherever it's split, the parts add up to the whole.
- A period lists exactly its filled days and its missing days. Joining dates into ranges keeps each one, and adds none.

**Files** (src/store.stet, src/month_file.stet, src/chunk.stet and src/main.stet)

A store has a file for each month, and a catalog that names them. The proofs cover some of the steps that keep those safe. **That a crash or another command can't lose or mix up your data is only tested.** That includes holding each lock for long enough, and never writing over a month's file that's in use.
- `query` and `degree-days` change no file.
- A change takes an exclusive lock before it reads the catalog. If it succeeds, it has saved the catalog durably. Month files are saved durably too.
- A reader takes a shared lock on the folder before it reads the catalog, takes no other kind, and writes nothing. A change never waits to lock readers out of the folder.
- A change clears away old files only after it has saved the catalog, and then found that nothing is reading. That removes no month's file that the new catalog names. Which other files it removes is only tested.
- Writing a month's file removes nothing but a file of the same name. That only an interrupted change leaves one is only tested.
- The catalog lists its months in order, and none twice.
- Stored bytes that are decoded with their checksum are refused if it doesn't match. That every read does this is only tested.

## What's checked as it runs
- Each part of a file is compared with its CRC-32C as it's decoded, so about one in four billion random changes would get through. A catalog whose months are out of order counts as damaged.
- A batch for a month has to be in order and inside that month, and a sum has to fit in 128 bits. Otherwise the command panics, and saves nothing.
- Printing a figure to `--places` may drop only zeros. Otherwise the command panics, and prints no rows.

## What's only tested
- That a month reads back as it was written, that a command saves each month that it changed, and that `load`, `delete` and `repair` go to the right months. Whole answers are compared with a model that looks at each reading, through random changes and under random offset tables, and on a million readings through the built program.
- Printing, and the mean. In the model's test, each row and explanation is read back, and its figures and pieces have to match the readings. The bypassed summaries, each change's counts and the export are compared too.
- Whole rows of degree days, with `--places` and without. They're compared with a model that tries every stretch of each day, under random offset tables, outages and summaries that await repair, and on thirty years of ten-minute readings through the built program. That a failure names the right store, that unneeded damage doesn't stop the command, and that `--explain` rounds as the rows do, are tested by example.
- That no plan is cheaper. This is compared with a wider search, for periods of half hours, and hours with up to 40 readings.
- That a change is all or nothing through kills, power cuts and a failing disk, that commands can run at once, and that a command stays in one store if another is moved or linked into its place.
- That a failed change says that it may have been saved if readers see it, and otherwise doesn't, unless it can't read the catalog back. The disk is failed at each step in turn.
- That changes finish wherever a reader stalls, that the reader still gives one whole state, and that the replaced files are removed afterward.
- That every read goes through the checksum. A month's file that's changed or cut at any byte gives the right answer or a refusal, and one that's missing or swapped for another is refused.
- That the files which a change writes have the catalog's mode and group, under several umasks, and that other months' files keep theirs.
- That `load` takes all of an export or none of it, with damage at each byte of the store, and with a failure at each call on the disk.
- That a file is used as it stood at one moment, or refused. It's rewritten in several ways at each step of `load`, `query` and `degree-days`, and during loads from standard input by the built program.
- Reading CSV, times and options. Other columns and fractions of a second are drawn at random. Whatever quotes and line breaks its notes have, a file gives each time the value or offset on its own line, or is refused. A file of readings that's cut at any byte gives just its whole rows, or is refused. An offset table that's cut at any byte is refused, or has every era that it had.

## Size
Loading ten million readings took about 2 s and 900 MB, since a load holds its input in memory. Every gas day of a century of hourly readings took 0.7 s. Degree days for thirty years of ten-minute readings took 0.2 s, or 0.3 s if every day needed the fallback too. With five loops reading 30 years of hourly readings, the slowest of 1,500 small loads took 0.1 s. A change rewrites the file of each month that it touches.

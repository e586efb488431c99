# rollups

Stores readings with summaries by universal hour, day and month, and answers questions about local trading days, peak hours and months. It turns each period into exact spans of time by your offset table, finds the cheapest stored pieces to add or subtract, and returns totals and extremes with the pieces that it used.

## Try it
Build it with `stet build -o tmp/rollups`. A store is a folder, and holds one series.

    tmp/rollups init tmp/berlin
    tmp/rollups load tmp/berlin samples/temperatures.csv
    tmp/rollups query tmp/berlin --offsets samples/berlin.csv --from 2026-10-23 --to 2026-10-24 --day-start 06:00

The clocks go back during the second of those gas days:

    period,hours,count,sum,mean,low,low_at,high,high_at,pieces
    2026-10-23,24,24,204.9,8.5375,4.2,2026-10-24T02:00:00Z,12.6,2026-10-23T14:00:00Z,add hour 2026-10-23T04..2026-10-24T03
    2026-10-24,25,25,191.6,7.664,3.5,2026-10-25T02:00:00Z,11.9,2026-10-24T14:00:00Z,add hour 2026-10-24T04..2026-10-25T04

Lows and highs need pieces that are only added, and those give the totals too. With `--totals-only` the planner may subtract, so this day takes 4 pieces in place of 25:

    tmp/rollups query tmp/berlin --offsets samples/berlin.csv --from 2026-10-25 --to 2026-10-25 --totals-only --explain

    2026-10-25: 25 hours
      from 2026-10-24T22:00:00Z until 2026-10-25T23:00:00Z
      add hour 2026-10-24T22: count 1, sum 5.6
      add hour 2026-10-24T23: count 1, sum 4.8
      add day 2026-10-25: count 24, sum 173.2
      subtract hour 2026-10-25T23: count 1, sum 4
      in all: count 25, sum 179.6

A month's peak hours, from Monday to Friday:

    tmp/rollups query tmp/berlin --offsets samples/berlin.csv --from 2026-10-01 --to 2026-10-31 --by month --peak 08:00-20:00

## Commands
| Command | What it does |
|-|-|
| `init STORE` | Makes an empty store. |
| `load STORE FILE` | Adds readings from CSV, or from standard input for `-`. A new value for a stored time corrects it. |
| `query STORE …` | Prints a row for each period. `query --help` lists its options. |
| `delete STORE --from TIME --until TIME` | Deletes readings, up to but not including `--until`, which may be `end`. |
| `repair STORE` | Rebuilds the summaries that await repair after a correction, a deletion or damage. Until then queries bypass them, and give the same figures. |
| `status STORE` | Counts each universal month's readings, and its summaries that await repair. |
| `export STORE` | Prints every reading. |

It exits with 1 if a command fails, and with 2 if the command line is wrong.

**Readings** have the columns `time` and `value`. A time is in RFC 3339, in whole seconds and with its offset. A value is exact, has up to six decimal places, and is within about 9.2 trillion of zero.

**An offset table** has the columns `from` and `offset`, as in [samples/berlin.csv](samples/berlin.csv). Each offset holds until the next row. A last row with the offset `end` says where the table stops, and without one the last offset goes on. A period that reaches outside the table is refused.

**Let the table run two days past your dates, at both ends.** It can't tell what the clocks do outside it, so if they go back just where it starts or ends, a period that it seems to cover is short of the repeated time. Santiago's 2026-04-04 has 25 hours, but 24 by a table that ends at `2026-04-05T03:00:00Z`. A query answers for a period that's so near an end, with a warning on standard error.

Periods are local dates. Every other time that's printed is universal, and `a..b` includes both ends.

## What's proved
These hold for every call that returns.
- A period's spans are exactly the seconds at which the local clock, by the table, shows one of its chosen hours. Neighboring periods share no second and lose none, and the same goes for peak and off-peak. (src/calendar.stet)
- A plan for a stored month counts each wanted second once and no other, in every hour that has readings. It subtracts nothing for a low or a high, and uses only summaries that it's told are ready. (src/planner.stet)
- If each piece of that plan holds what its readings come to, then the count, sum, low and high are those of the wanted readings. (src/tally.stet)
- A summary that's made from readings, or from two right summaries, is right. (src/summary.stet)
- The function that decodes stored bytes refuses any that don't match their checksum. That every read goes through it is only tested. (src/chunk.stet)

## What's only tested
- That stored summaries stay right, or else await repair, through loads, corrections and deletions. So are listing a query's periods, reading the pieces, joining the months of a period, and the mean. Whole answers are compared with a model that looks at each reading, under random offset tables, and on a million readings through the built program.
- That no plan is cheaper. This is compared with a wider search, for periods of whole hours.
- That a change is all or nothing through kills, power cuts and a failing disk, and that commands can run at once.
- That a file which is changed or cut at any byte gives the right readings or a refusal.
- Reading CSV and options, and printing.

## Size
Loading ten million readings took about 2 s and 900 MB, since a load holds its input in memory. Every gas day of a century of hourly readings took 0.7 s. A change rewrites the file of each month that it touches.

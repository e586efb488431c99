# Notes

## Rules that must always hold
1. Every reading counts exactly once, in its own period, even on a day with a repeated or missing hour. So an answer is the one that the readings themselves give, to the last digit, whichever pieces were used.
2. A high or a low never comes from a subtraction.
3. A summary that awaits repair is never used.
4. A change is saved whole or not at all, and once it's acknowledged, no crash or other command loses it.
5. No reader delays a change, and every answer comes from one whole state of each store that it reads.
6. A damaged file, or an offset table that doesn't reach the dates, never gives a wrong number without a warning, within the limits that README.md lists.
7. Every value and offset that's used is whole, and comes from the same line as its time, wherever its file is cut. Within README.md's limit, the file is used as it stood at one moment, or refused.
8. `load` never accepts the output of an export that stopped at damage.
9. A day's degrees come from one station, at which the day is complete. A day that's complete in the user's own store is never filled or called missing.
10. A period's degree days are exactly the sum of its days' own, rounded or not, however the dates are grouped or split.
11. `--places N` changes only `hdd`, `cdd` and `cat`, and gives each that isn't blank exactly N decimal places. Without it, nothing is rounded after a day's temperature, and figures have no trailing zeros.

## Other rules

### Periods and answers
- A trading day is named for the date on which it starts, or for the next if `--day-start` is negative. Its weekday is that date's, even for its hours after midnight. A trading month is the trading days with that month's dates.
- A reading belongs to the day that the local clock showed when it was taken, even if the day starts in a repeated hour. So if days start at 02:30 and the clocks go back from 03:00 to 02:00, both runs of 02:00 to 02:30 are in the old day, and both runs of 02:30 to 03:00 are in the new one. A reading from outside the offset table is in no period.
- Peak hours go by the weekday alone, and don't leave out public holidays.
- A month is cut short where `--from` or `--to` falls inside it. A row names the days that it covers, so a month or a total of one day is named by its date.
- A period with no readings has a count and a sum of 0, and no mean, low or high. A date that a country skipped has 0 hours.
- A mean is of the readings, not weighted by time. It and `hours` are rounded to six places. All rounding is to the nearest, with halves to even.
- If several readings tie for the low or the high, the earliest is given.
- A period is warned of as near an end of the table if its local times, read as universal ones, come within 24 hours of the table's start or end. No offset can reach further.
- A summary costs 1, and reading from an hour's own readings costs 1 plus their number. An hour with no readings needs no piece, so a piece may reach outside its period over such hours.
- An option that's given two values is refused. So a query has one window of peak hours, and several days are listed as `--peak-days fri,sat`.
- A `query` or `degree-days` that fails prints no rows. An export that fails before its header prints nothing, which `load` refuses too.

### Degree days
- `degree-days` has the trading days, refusals and warnings of `query`.
- `--max-gap` is from 00:01 to 24:00. A stretch includes its start but not its end, so readings an hour apart pass by default. A neighboring day's readings don't help, and a day that the clocks split is joined end to end.
- A day that's shorter than `--max-gap` is complete with one reading. So Samoa's six-hour 2011-12-30, with days from 06:00, adds a whole day's degrees.
- A date is skipped if its trading day has no time in it at all. It's neither filled nor missing, and by itself has a row of zeros. It breaks a run of dates, so the days on either side of it are listed apart, as in `2011-12-29; 2011-12-31`.
- `degree-days` needs every reading of each day in the user's own store, even after it has found a gap. In the fallback it needs just those of the days that aren't complete in the first. Damage to those stops it, and names their store, but other damage doesn't.
- A period with missing days still lists its filled ones.
- A fallback has to be a store even if no day needs it. A store that's given as its own fallback fills nothing.
- With `--places`, a day's three figures are rounded separately, from the six-place temperature after any shift, and the whole base. So a rounded `hdd` needn't be the base less the rounded `cat`. A zero has no sign. `--explain` rounds those figures too, but shows readings, temperatures, the base and the shift in full.

### Files of readings and offset tables
- A load is refused whole if any line is bad, or if it gives two values for one time. A line that repeats another counts once. A blank value, a fraction of a second and a leap second are bad. Other columns are ignored, whatever their names, but each row needs a cell for each.
- A file that's named, or redirected to standard input, is read twice, and its size and modification time are watched until that time is 50 ms old. Any change counts, even one that only adds to it. The command then doesn't try again, and reports none of the file's mistakes.
- Lines end in LF or CRLF, but an offset table's end row needs neither.
- A last line with no line break is reported ahead of any other mistake in a file of readings. An empty file counts as one such line.
- A cell that runs over several lines is refused even in the header or a column that's ignored, and ahead of any other mistake in its row. A quote that's never closed makes such a cell, unless it's on the last line, and so does a CR inside an unquoted cell.
- In an offset table, any other mistake is reported ahead of a missing end row. If it's on the last line, the message gives both.
- One end row does need a line break after it: one whose time comes last, and has an offset with no minutes, as in `end,2030-01-01T00:00:00+05`. That may be the front of `+05:30`, so rule 7 refuses it.

### Stores
- `init` leaves an existing store as it is, and refuses any other folder that isn't empty.
- New readings, however late, go straight into their summaries, and leave nothing to repair.
- Damaged readings stop any command that needs them, until their whole hour or month is deleted. If a repair needs one damaged hour, it repairs no month at all.
- A damaged catalog, or one whose months are out of order, stops every command, and the store can't be rebuilt without a backup.
- A reader waits only while a store is being made, or a change is removing replaced files. `init` on an existing store counts as a reader. A crash leaves nothing locked.
- A store's first change makes `changes.lock`, with the catalog's permissions. Changes also take turns with those of earlier releases, which don't know that file.
- If saving the catalog fails and it can't be read back, there's no telling whether it was replaced, so the message says that the change may have been saved. `init` reports such failures as a change does.
- Each month's file that a change writes takes the catalog's mode, group and ACL, whatever the umask, and its owner too if root makes the change. Other months' files are left alone.
- A command stays in the store that it opened, even if that's moved away, or a link to it is changed, while it runs. The store's folder may be a link, but the files in it may not.

# Notes

## Open questions
- Should a change that's saved, but can't print its counts, exit with 1 and say that it may have been saved? It exits with 101, as README.md says, and its message is only about the output. The change itself hasn't failed, and is durable, so it's been left that way.

## Rules that must always hold
1. Every reading counts exactly once in its period, and in no other, even on a day with a repeated or missing hour.
2. An answer is the one that I'd get from the readings themselves, to the last digit, whichever pieces were used.
3. A high or a low never comes from a subtraction.
4. A summary that awaits repair is never used.
5. A change is saved whole or not at all, and once it's acknowledged, no crash or other command loses it.
6. A damaged file, or an offset table that doesn't reach my dates, never gives me a wrong number without a warning. These limits remain:
   - A period near an end of the table is answered, with a warning. It's short of some hours if the clocks go back just there.
   - A file of readings that's cut exactly between lines can't be told from a whole one. Its values are right, but periods lack the readings that it lost.
   - Readings and offset tables have no checksum, so a changed digit, or a row that's lost from the middle, isn't noticed.
   - An older catalog that's put back alone isn't noticed. Months that were added since count as empty, and the next change removes their files.
   - About one in four billion random changes to a stored file gets past its checksum.
7. Wherever a file of readings or an offset table is cut, it never gives me a wrong value or a wrong offset.
8. No reader delays a change, and every answer comes from one whole state of each store that it reads.
9. A period's degree days are exactly the sum of its days' own, however I group or split the dates. That goes for the figures that `--places` prints too, with no exception: a period is the sum of its rounded days.
10. No degree-day figure rests on a day that isn't complete, or on two stations' readings mixed within a day.
11. A day that's complete in my own store is never filled or called missing.
12. With `--places N`, each of `hdd`, `cdd` and `cat` that isn't blank has exactly N decimal places.
13. `--places` never changes which days are filled or missing.
14. Without `--places`, nothing is rounded after a day's temperature, and figures have no trailing zeros.
15. Every value and offset that's used comes from the same line as its time.
16. Within README.md's limit, a file of readings or an offset table is used as it stood at one moment, or refused.
17. `load` never accepts the output of an export that stopped at damage.

## Other rules
- A trading day is named for the date on which it starts, or for the next if `--day-start` is negative. Its weekday is that date's, even for its hours after midnight. A trading month is the trading days with that month's dates.
- A reading belongs to the day that the local clock showed when it was taken, even if the day starts in a repeated hour. So if days start at 02:30 and the clocks go back from 03:00 to 02:00, both runs of 02:00 to 02:30 are in the old day, and both runs of 02:30 to 03:00 are in the new one.
- Peak hours go by the weekday alone, and don't leave out public holidays.
- With `--by month`, a month is cut short where `--from` or `--to` falls inside it, and its row names the days that it covers. `--by total` is named in the same way, so a total of one day is named by its date.
- A period with no readings has a count and a sum of 0, and no mean, low or high. A date that a country skipped has 0 hours.
- A mean is of the readings, not weighted by time. It and `hours` are rounded to six places, with halves to even.
- If several readings tie for the low or the high, the earliest is given.
- A reading from before an offset table's start, or after its end, is in no period.
- A period is warned of as near an end of the table if its local times, read as universal ones, come within 24 hours of the table's start or end. No offset can reach further.
- A summary costs 1, and reading from an hour's own readings costs 1 plus their number. An hour with no readings needs no piece, so a piece may reach outside its period over such hours.
- A load is refused whole if any line is bad, or if it gives two values for one time. A line that repeats another counts once. A blank value, a fraction of a second and a leap second are bad. Other columns are ignored, whatever their names, but each row needs a cell for each.
- A file that's seen to change while it's read is refused, even if it was only added to. The command doesn't try again, and reports none of the file's mistakes.
- A last line with no line break is reported ahead of any other mistake in a file of readings. An empty file counts as one such line.
- A cell that runs over several lines is reported ahead of any other mistake in its row. A quote that's never closed makes such a cell, unless it's on the last line, and so does a CR inside an unquoted cell.
- In an offset table, any other mistake is reported ahead of a missing end row. If it's on the last line, the message gives both.
- One end row does need a line break after it: one whose time comes last, and has an offset with no minutes, as in `end,2030-01-01T00:00:00+05`. That may be the front of `+05:30`, so rule 7 refuses it.
- An option that's given two values is refused. So a query has one window of peak hours, and several days are listed as `--peak-days fri,sat`.
- A query that fails prints no rows. An export that fails before its header prints nothing, which `load` refuses too.
- A summary needs repair after a corrected or deleted reading, or damage on disk. New readings, however late, go straight into their summaries.
- Damaged readings stop any command that needs them, until their whole hour or month is deleted. If a repair needs one damaged hour, it repairs no month at all. `status` doesn't read the readings, so it doesn't see their damage.
- A damaged catalog stops every command, and the store can't be rebuilt without a backup. Put back the whole folder, never the catalog alone, and make the later changes again.
- A reader waits only while a store is being made, or a change is removing replaced files. `init` on an existing store counts as a reader.
- A store's first change makes `changes.lock`, with the catalog's permissions. Changes also take turns with those of earlier releases, which don't know that file.
- If saving the catalog fails and it can't be read back, there's no telling whether it was replaced, so the message says that the change may have been saved. `init` reports such failures as a change does.
- A month's file takes the catalog's group and ACL along with its mode, and its owner too if root makes the change.
- A command stays in the store that it opened, even if that's moved away, or a link to it is changed, while it runs. The store's folder may be a link, but the files in it may not.
- `init` leaves an existing store as it is, and refuses any other folder that isn't empty.
- In `degree-days`, a date is skipped only if its trading day has no time in it at all. So Samoa's six-hour 2011-12-30, with days from 06:00, is a day, and adds a whole day's degrees. By itself a skipped date has a row of zeros. It breaks a run of dates, so the days on either side of it are listed apart, as in `2011-12-29; 2011-12-31`.
- A day that's shorter than `--max-gap` is complete with one reading.
- `degree-days` needs every reading of each day in my own store, even after it has found a gap. In the fallback it needs just those of the days that aren't complete in mine. Damage to other readings doesn't stop it.
- A period with missing days still lists its filled ones.
- A store that's given as its own fallback fills nothing.
- `--places` rounds each day's `hdd`, `cdd` and `cat` separately, to the nearest with halves to even. All three come from the six-place temperature, after any shift, and the whole base. So a rounded `hdd` needn't be the base less the rounded `cat`.

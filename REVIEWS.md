# Reviews

Each review describes the program as it was then. README.md and NOTES.md say what holds today, and which questions are still open.

## 2027-01-08, at cef1b83
**No bug was found.**

### What was tried, on the built program
- About 13,600 random `query` and `degree-days` commands, after random loads, corrections, deletions and repairs. All matched a separate model with exact fractions and twelve real time zones, among them Samoa, Kwajalein, Lord Howe and St John's. They mixed day starts, peak hours, fallbacks, `--places`, ties and the largest values.
- Odd times, numbers, CSV, offsets and options, and the years 0 and 9999. Stores were reached through links, put inside each other, given as their own fallback and piped into themselves.
- About 3,800 cut, changed or zeroed store files, each read before and after a load and a repair. Every answer was right or refused.
- Three writers and two readers at once, with loads killed at random. No acknowledged reading was lost, and no reader saw part of a change. Power cuts, and several users sharing a store, weren't tried.
- Five million readings a second apart, and a century of hourly ones, also with every summary awaiting repair. No command took 3 s.

### For the owner to decide
README.md or NOTES.md allows each of these, but they could hurt a user. The worst is first.

1. **Should a total with `--places` be rounded once?** This is the open question in NOTES.md. Each day is rounded, so the errors add up, with no warning. March of the sample winter (`--base 18 --max-gap 12:00`) has an exact `hdd` of 382.25, and `--places 0` prints `380`, not `382`. A January at a steady 17.5 has 15.5, and prints `0`. At two places, a month can be out by up to 0.155.
2. **Should a day's mean be weighted by time?** Take a day of hourly readings of 0, and add 59 readings of 10, a minute apart from 14:01. The day is complete, and its temperature is 7.108434, though it was 10 for under an hour. So its `hdd` at base 18 is 10.891566, where weighting by time gives about 17.6. A station that reports more often in bad weather would move a settlement, with no warning.
3. **Should a failed export end in a way that `load` refuses?** With one damaged hour in the sample winter, `export old | load new -` loads 122 of its 295 readings, and the pipeline exits with 0. `export` does report the damage and exit with 1, but it stops between lines, so what it wrote passes for a whole file.

The owner has accepted these already, and each still does what NOTES.md says:
- An older catalog that's put back alone makes later months count as empty, and the next change removes their files.
- Berlin's table without its October row gives 2026-10-25 24 hours, with no warning.
- Santiago's 2026-04-04 has 24 hours, with a warning, by a table that ends just there.
- Samoa's six-hour 2011-12-30 adds a whole day's degrees from one reading.
- `status` doesn't see a damaged hour.

### What's called proved
In a scratch copy, `stet prove` still passed with each of these slips:
- Reading a damaged hour from its file gives no readings, so the day looks like a gap and can be filled.
- A change writes over a month's file that the saved catalog names.
- Clearing away old files removes the catalog too.
- `--explain` lists bypassed summaries for just a period's first month.

The program has none of them. Only its tests guard against them, which the list of what's proved in README.md didn't make plain.

## 2027-01-08, at 843f1cc
**One bug was found.** This review looked where the one above didn't, and didn't check what's called proved again.

### Bug: a feed that's rewritten during its load can store a value that it never had
- **Input.** `old.csv` has a reading of 19.9 every ten minutes through 2026, in rows such as `2026-01-01T00:00:00Z,19.9` under `time,value`, with LF line ends. `new.csv` has the same times, with 20.1. The store holds `old.csv`. Then the new version is copied over the feed while a load is reading it. Here `strace` only holds up one read, as a slow disk would:

      cp old.csv feed.csv
      (sleep 0.5; cp new.csv feed.csv) &
      strace -o /dev/null -P feed.csv -e inject=pread64:delay_enter=1s:when=4 rollups load store feed.csv

- **The right answer.** The load takes one version of the file, or is refused and changes nothing. At every moment the file was all of one good version, or the front of one, and rule 7 says that such a file never gives a wrong value.
- **What it did,** three times out of three. It printed `0 added, 49253 corrected, 3307 unchanged`, and exited with 0. The good reading at 2026-01-23T23:10:00Z became **19.1**, which neither version has, and Berlin's 2026-01-24 then has 19.1 as its low. Earlier readings kept the old version's value, and later ones got the new one's.
- **How likely it is.** The rewrite has to fall within the load's reading of the file. With nothing held up, and both started together, a writer that overwrites in place (`dd conv=notrunc`) gave a value from neither version in 12 of 500 loads. Plain `cp` mixed the versions once in 5,300, on a busy machine, and that time made no new value.

### For the owner to decide
The worst is first.

1. **Should a month's file keep the store's permissions?** The catalog and `changes.lock` keep theirs, but a rewritten month gets the umask of whoever made the change. In a store whose files were 664, one correction under umask 077 left all of October at 600, which would shut colleagues and the feed out of that month. In one whose files were set to 600, a correction under umask 022 left the month at 644. Only the modes were seen, since there was no second user to try.
2. **Should a cell that runs over several lines be refused, or warned of?** Ditto marks (`"`) in a `note` column on two rows make one quoted cell, which swallows the rows after the first mark, up to and including the second's. A day of 24 readings loaded as `23 added`, with exit 0. That is valid CSV, but a reading is lost with no warning.
3. **Should a change that fails at its last step say that it may be saved?** If the disk fails the sync after the catalog is replaced, `load`, `delete` and `repair` exit with 1 and say `catalog: the system reported an error`, though the whole change is there for readers. Running it again is safe.

### What else was tried, on the built program
- About 4,700 runs of all eight commands, with an error or a kill at each call on a file. The store was always wholly as before or wholly as after, every exit of 0 had the right output, and every change worked when it was run again. Traces of `init` and `load` show files and folders synced in a safe order. No real power cut was tried.
- 1,500 random plans, against a separate search for the cheapest, with up to 300 readings an hour, offsets and peak hours to the second, and summaries awaiting repair. Each cost the least, and had the right count and sum.
- Builds of 32e478a and 2cbeb34 sharing a store with this one, with 18 writers and three readers at once. Nothing was lost or seen in part. Without `--places`, the sample winter's degree days match 2cbeb34's byte for byte.
- A backup copied back over a newer store, one made of hard links, and a load that waited 70 s for its turn.
- Signals during a piped load and an export, closed and full outputs, few open files, tables from pipes, odd store names, lone CRs, stray quotes and text that isn't UTF-8.
- 368 years of daily readings, with queries and degree days over the years 1 to 9999. None took over 5 s.

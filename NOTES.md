# Notes

## Open questions
- **Which day has a repeated hour, if the day starts inside it?** SPEC.md doesn't say. Here a reading belongs to the day that the local clock showed when it was taken. So if days start at 02:30 and the clocks go back from 03:00 to 02:00, both runs of 02:00 to 02:30 are in the old day, and both runs of 02:30 to 03:00 are in the new one. A contract might instead start the day once, at the first 02:30. Days that start at 00:00 or 06:00 in Europe are the same either way.
- **What puts a summary in need of repair?** Here it's a corrected or deleted reading, since a high or a low can't be taken back, or damage on disk. New readings, however late, go straight into their summaries.
- **Do peak hours leave out public holidays?** Here they don't. They go by the weekday alone.

## Rules that must always hold
1. Every reading counts exactly once in its period, and in no other, even on a day with a repeated or missing hour.
2. An answer is the one that I'd get from the readings themselves, to the last digit, whichever pieces were used.
3. A high or a low never comes from a subtraction.
4. A summary that awaits repair is never used.
5. A change is saved whole or not at all, and once it's acknowledged, no crash or other command loses it.
6. A damaged file, or an offset table that doesn't reach my dates, never gives me a wrong number.

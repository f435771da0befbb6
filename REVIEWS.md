# Reviews

## 2027-01-09, at d0cc280

**No bug was found.**

### What was tried
- 4,000 random festivals through the built program, against a new model that compared every line of the
  report. They had six time zones, changes of the clocks, up to three nights and three stages, every kind
  of step, drops and desks, dead meters, and shuffled and repeated rows with seconds and offsets. There
  were 8,734 sanctions and 2,093 cleared minutes, and no difference. For a meter that's over at any level,
  the model checked only that its level is within the limit.
- 20,000 short evenings, looking for a crew that's over at any level, keeps to its level, and gets a
  sanction that near silence would have avoided. The only one had a gap, and is number 7 below.
- About 60 ways to write a time, each as a reading, a warning and `--at`, and 50 ways to write a level.
  Odd permits and options.
- Files with a byte-order mark, CR LF, repeated rows, a second header or an open quote. A last row cut at
  every byte, a link, a pipe, swapped files, the report piped back in, and a full disk.
- A month at 20 homes with 8 desks took 6 to 8 s, and 20 s with day-long averages. With no desks, and
  every stage warned in every minute, it took 37 s. Four days took under 3 s.

### Gaps for the owner to decide
None of these goes against README.md or NOTES.md, but each could hurt a user. They use
example/permit.json, with both stages on from 20:00, Main warned at 20:00, and overall levels at Mill
Lane from 20:00. Those with desks use example/drops.csv.

1. **Should one lost desk reading sanction a quiet stage for another's sound?** The home reads 70 for 15
   minutes, with Dub Tent's desk at 108 and Main's at 80, so Main is cleared ten times. At 20:15 the home
   reads 40 and Main's desk cell is empty. Main gets a notice in that quiet minute, on the strength of
   the minutes that it was cleared of.
2. **Should a silent stage fare worse than one that plays?** In that case, a desk that reads 15 throughout
   gets Main a notice at 20:05, where one that reads 80 doesn't.
3. **Should a stage without a desk meter take away the home's last word?** The home reads 80 and Main's desk
   80. With no rows for Dub Tent's desk, Main is cleared in every minute. Yet with both desks at 80, a home
   that reads only 66, as from traffic, gets Main a notice at 20:05.
4. **Does a row's time mark the start of its minute, or the end?** Some loggers stamp a row as they write
   it. If the home is at 64 until 23:00 and 54 after, such a logger writes `23:00:05` for a minute of 64.
   That's judged by the late limit of 55, and Main gets a notice at 23:00.
5. **Should a clock that drifts stop the report?** Rows at `20:00:00.1` (60.0) and `20:00:59.9` (60.2) have
   the whole file refused, in the middle of a show. So do `20:00:60.0` and `20:01:59.9`.
6. **Should a warning be used up by a sanction in its own minute?** The home reads 70 throughout. Main gets
   a notice for 20:05, and is warned again at 20:05:50. That warning counts for nothing and isn't shown,
   so at 20:30 there's still just the notice, and another breach brings "a warning".
7. **Should a crew that keeps to its level be sanctioned as a gap rolls out?** Make the evening average 8
   minutes and the time to respond 0, and move the warning to 20:04. The home reads 40, 40, 65, nothing,
   40, 70, 40, 68, 65. Main is told 65.0, "OVER at any level", plays 65, and gets a notice at 20:11. At 55
   it gets none.
8. **Should playing on count for something?** With Main's act listed to end at 20:05, 25 more minutes at
   80 bring no sanction. With a shutdown as the only step, Main is shut down from 20:06, and another hour at
   64 brings nothing but the line "Past the curfew".
9. **Should a warning lapse?** Main's warning from 20:00, with no excess that night, brings a notice the
   next night for a single reading of 65.1, the first of the evening.
10. **Should a stuck meter be believed?** After 15 minutes of 68, a meter that sticks at 25 closes the
    incident at 20:22, and the crew is allowed 69.7.
11. **Should a row with no levels move the report's time?** One row `2027-07-10 22:30,Mill Lane,,`, as in a
    sheet that's filled in ahead, gives a report for the next night unless `--at` is passed.
12. **Should a file with extra columns pass for the warnings?** The desks' file is accepted in place of
    WARNINGS without a word, and each of its rows becomes a warning.

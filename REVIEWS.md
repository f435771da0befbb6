# Reviews

## 2027-01-09, at d0cc280

**No bug was found.**

### What was tried
- 4,000 random festivals through the built program, against a new model that compared every line of the
  report. They had six time zones, changes of the clocks, up to three nights and three stages, every kind
  of step, drops and desks, dead meters, and shuffled and repeated rows with seconds and offsets. There
  were 8,734 sanctions and 2,093 cleared minutes, and no difference. For a meter that's over at any level,
  the model checked only that its level is within the limit.
- 20,000 short evenings, looking for a crew that's over at any level, keeps to its level, and gets a
  sanction that near silence would have avoided. The only one had a gap, and is number 7 below.
- About 60 ways to write a time, each as a reading, a warning and `--at`, and 50 ways to write a level.
  Odd permits and options.
- Files with a byte-order mark, CR LF, repeated rows, a second header or an open quote. A last row cut at
  every byte, a link, a pipe, swapped files, the report piped back in, and a full disk.
- A month at 20 homes with 8 desks took 6 to 8 s, and 20 s with day-long averages. With no desks, and
  every stage warned in every minute, it took 37 s. Four days took under 3 s.

### Gaps for the owner to decide
None of these goes against README.md or NOTES.md, but each could hurt a user. They use
example/permit.json, with both stages on from 20:00, Main warned at 20:00, and overall levels at Mill
Lane from 20:00. Those with desks use example/drops.csv.

1. **Should one lost desk reading sanction a quiet stage for another's sound?** The home reads 70 for 15
   minutes, with Dub Tent's desk at 108 and Main's at 80, so Main is cleared ten times. At 20:15 the home
   reads 40 and Main's desk cell is empty. Main gets a notice in that quiet minute, on the strength of
   the minutes that it was cleared of.
2. **Should a silent stage fare worse than one that plays?** In that case, a desk that reads 15 throughout
   gets Main a notice at 20:05, where one that reads 80 doesn't.
3. **Should a stage without a desk meter take away the home's last word?** The home reads 80 and Main's desk
   80. With no rows for Dub Tent's desk, Main is cleared in every minute. Yet with both desks at 80, a home
   that reads only 66, as from traffic, gets Main a notice at 20:05.
4. **Does a row's time mark the start of its minute, or the end?** Some loggers stamp a row as they write
   it. If the home is at 64 until 23:00 and 54 after, such a logger writes `23:00:05` for a minute of 64.
   That's judged by the late limit of 55, and Main gets a notice at 23:00.
5. **Should a clock that drifts stop the report?** Rows at `20:00:00.1` (60.0) and `20:00:59.9` (60.2) have
   the whole file refused, in the middle of a show. So do `20:00:60.0` and `20:01:59.9`.
6. **Should a warning be used up by a sanction in its own minute?** The home reads 70 throughout. Main gets
   a notice for 20:05, and is warned again at 20:05:50. That warning counts for nothing and isn't shown,
   so at 20:30 there's still just the notice, and another breach brings "a warning".
7. **Should a crew that keeps to its level be sanctioned as a gap rolls out?** Make the evening average 8
   minutes and the time to respond 0, and move the warning to 20:04. The home reads 40, 40, 65, nothing,
   40, 70, 40, 68, 65. Main is told 65.0, "OVER at any level", plays 65, and gets a notice at 20:11. At 55
   it gets none.
8. **Should playing on count for something?** With Main's act listed to end at 20:05, 25 more minutes at
   80 bring no sanction. With a shutdown as the only step, Main is shut down from 20:06, and another hour at
   64 brings nothing but the line "Past the curfew".
9. **Should a warning lapse?** Main's warning from 20:00, with no excess that night, brings a notice the
   next night for a single reading of 65.1, the first of the evening.
10. **Should a stuck meter be believed?** After 15 minutes of 68, a meter that sticks at 25 closes the
    incident at 20:22, and the crew is allowed 69.7.
11. **Should a row with no levels move the report's time?** One row `2027-07-10 22:30,Mill Lane,,`, as in a
    sheet that's filled in ahead, gives a report for the next night unless `--at` is passed.
12. **Should a file with extra columns pass for the warnings?** The desks' file is accepted in place of
    WARNINGS without a word, and each of its rows becomes a warning.

## 2027-01-09, at 6496c43

**No bug was found,** but number 13 below is a case in which rules 5 and 7 in NOTES.md promise too much.

### What was tried
This review looked where the one above didn't.
- Reports run again as the files grow, with rows that come late, and averages that span a limit's off hours.
- 3,000 random festivals at the extremes: levels of 0 and 200, up to 40 stages, one-minute nights, the
  longest times to respond, and the years 1 and 9999. None panicked. Rows after `--at` never changed a
  report, and a later report never changed an earlier sanction.
- The library, from a caller that isn't committed: late warnings, minutes out of order, new stage times
  in mid-act, and an amended permit.
- Quotes, line breaks and control characters in names. Repeated, extra and reordered columns, decimal
  commas, bare CRs and other encodings. Repeated and misplaced terms in the permit.
- One July time in 2027 and in 2041 for each of 598 time zones, against Python. Only Morocco's two zones
  differ, and the program's zone data is the newer (2026f against 2025b).
- Permits that are mostly idle. A year at 20 homes took 2 s, or 8 s with a day-long average, and three
  years of that took 24 s. `--next 1440` at 100 homes took 0.2 s.

### More gaps for the owner to decide
These are set up as those above are, and the worst comes first.

13. **Should a reading that comes late sanction a crew that kept to its level?** The home reads 50 for ten
    minutes and 69 for five. The row for 20:14 isn't in the file yet, so `--at "2027-07-09 20:15"` tells
    Main 63.8, where the whole file gives 61.5. Main plays 63 for five minutes. Once that row is in, the
    report has an incident and a notice at 20:18. If the row never comes, it has neither. With all five
    69s late, Main is told 67.9, plays 67, and gets a notice at 20:16.

    This could be common, since README.md says to pass the current time, and a logger can't write a row
    until its minute is over. It isn't listed as a bug because each report is just what the rules require
    of its own files. But rules 5 and 7 hold only if no earlier minute is filled in afterwards, and neither
    NOTES.md, README.md nor the report says so.
14. **Should a sanction be shown before the desk's row is in?** The home reads 70 for eight minutes, with
    Dub Tent's desk at 108 and Main's at 80. If the desks' file is one minute behind, Main has a notice at
    20:07. When it catches up, the notice is gone. Nothing marks it as provisional, and it could as well
    be a shutdown.
15. **Should a legal day bring an incident the next morning?** Make the only limit 60 dB over 960 minutes,
    from 07:00 until 23:00, and give both nights those hours. The home reads 40 until 19:00, 65 until 23:00
    and then 40, which is within the limit all that day. The next morning the average has lost the quiet
    hours but kept the loud ones. So there's an incident from 07:00 to 12:29, in which the home reads 40.
    If Main comes on at 11:00 with one minute of 60.1, it gets a notice.
16. **Should an afternoon's penalty lapse before that evening's show?** Start the evening limit at 12:00,
    and make a shutdown for the night the only step. Main has a soundcheck at 17:00 on 10 July, is warned
    then, and plays 80. It's shut down at 17:05 "for the rest of the night", which is the night before. At
    18:00 it has its full hours.
17. **Should a calibration tone sanction a stage?** The home reads 50, but for one minute of 94 at 20:10,
    and both desks read 80 throughout. Main gets a notice. A meter that logs 999.9 as its fault code has
    the whole file refused.
18. **Should a warning be lost without a word?** If the warnings have a column for notes, and two rows in
    turn have a ditto mark (`"`) in it, the second row is read as part of the first one's note. Its stage is
    never warned. And `2027-07-09 20:00-20:05`, meant as a span, is read as having an offset. That warning,
    and the report, move to 17:05 the next day.
19. **Should a limit's hours be able to end at `24:00`?** That's refused, and the natural second try is
    `23:59`, which leaves a minute with no limit. With the late limit from 00:00, twenty minutes of 70 from
    23:50 are then two incidents. With `00:00` they're one.
20. **Should a drops file that's cut short be believed?** If example/drops.csv loses its last digit and line
    break, Dub Tent's bass drop at Church Farm is 2, and its desk is told 64.0 in place of 90.0.
21. **Should the library refuse what was made for an earlier permit?** Amend the permit so that Church Farm
    hears Main, and keep the old `Drops`. `Monitor.new` takes them, as its comment warns, and the next
    outlook panics. Rename a stage and keep the old `Programme`, and that stage is never on, so it's never
    sanctioned.
22. **Should the library and the command agree about warnings that are entered late?** The home reads 70
    for twenty minutes, and Main's warnings of 20:00 and 20:07 are both entered at 20:10. A live monitor gives
    one notice, at 20:10. The command gives a notice at 20:05 and a cut at 20:12.

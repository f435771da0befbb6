# Notes

## Open questions
None.

## Rules that must always hold
1. Loudness is averaged as energy, and never as decibels.
2. A missing minute is never treated as silence: it earns no headroom, and ends no incident. The same
   goes for a reading of 20 dB or less.
3. One unbroken excess is exactly one incident, across acts, homes, bands and changes of limit.
4. A stage escalates only after it has been warned and given the stated time to respond, and one
   warning never costs it two steps. That time runs from the second of the warning.
5. A crew that keeps to the level it was told for a home doesn't break a limit in those minutes,
   provided that none of them is missing and no earlier reading arrives afterwards, and unless it was
   told that it's over at any level.
6. What the crew is told another breach would bring is what it does bring.
7. A stage that keeps to the levels it was told for the homes is never sanctioned in those minutes,
   whichever readings go missing, provided that no earlier reading arrives afterwards, and unless it
   was told that it's over at any level.
8. If every stage keeps to its desk levels, their sound at a home, by the drops, never adds up to more
   than Allowed.
9. A live stage whose desk shows it keeping to its steady levels is never sanctioned in those minutes,
   whatever the other acts play, provided that no earlier reading arrives afterwards, and unless the
   home has the last word.
10. A missing desk reading never clears its stage. It can be an excuse, which isn't counted as cleared.
11. Adding seconds to the times of the readings, at the homes or at the desks, never changes the report
    for files that are accepted without them.
12. The order of the rows never changes the report.
13. Filling in a missing minute never changes an Allowed level that wasn't provisional.
14. Sound from before a limit's hours last began never counts toward that limit.

## Other rules
- An average is over the measured minutes alone, which is the same as taking each missing one to be
  right on the limit. Exactly on the limit isn't over it.
- A limit's first minutes each day are judged on a shorter average, as are those after a long gap. Under
  a 55 dB limit from 23:00, one minute of 56 dB at 23:00 sanctions a warned stage.
- A limit rolls on if the clocks skip all of the time that's outside its hours.
- The average that's shown, and whether it's provisional, are as of the last minute before the report's
  time, even if the limit's hours end with that minute. The level that's told for its next hours is
  still worked out afresh.
- Averages are shown rounded up, and allowed levels rounded down.
- An incident starts only in a measured minute, and is recorded even if no stage is on.
- A gap keeps an incident open until the meter that was over reads again, or no limit applies to it.
  Excesses at other homes in the meantime join the same incident.
- A meter at a home can't tell stages apart. An excess counts against every stage that is on and that
  the home hears, unless it's excused or its desk clears it, and only those that were warned can
  escalate.
- The stage times say who is playing. An act that's listed past a curfew still answers for an excess,
  and the report names it. One that runs on past its listed end answers for nothing. Playing past a
  curfew, or above a cut, isn't itself a breach.
- A breach counts against a stage only if the minutes since its time to respond ran out, and since its
  act began, are over the limit by themselves too. So turning down to the limit in time is enough.
- An average has a gap when some minute of its span has no reading for that home and band. While it has
  one, that limit counts against a stage only in a minute whose own reading is above the limit's level.
  An excused minute is no breach, so it leaves the warning and its time to respond as they were. It's
  still part of an incident.
- The excuse ends as the gap rolls out. So a stage that's over at any level can be sanctioned in that
  minute while it keeps to its level, where playing more quietly would have brought the average back.
- A warning counts whether or not there was an excess at the time. It never lapses, but stands across
  acts and nights until it brings a step. Repeating it neither restarts the time to respond nor stores
  up a step.
- One long excess can cost a stage several steps, each after a new warning and a new time to respond.
  It's still one incident.
- A stage keeps its place in the steps for the whole festival, even once a night's penalty has lapsed.
- Cuts add up, and so do earlier curfews. A cut holds the stage that far below the lowest limit in the
  coming minutes. A curfew is never moved to before the end of the minute that earned it.
- The allowed level is one figure for all of the coming minutes, so it drops as soon as they reach a
  tighter limit. It may use up all the headroom, and leave less for the minutes after.
- A row is provisional for any gap in a limit that's coming, even one that's about to roll out, or
  where no late row could change the level.
- The levels told, and "OVER at any level", are worked out from 0 dB up. So a level can be 20 dB or
  less, although a reading that low would be missing.
- When not even silence would bring an average within its limit, the row says "OVER at any level", and
  the level given is that limit. It's lower if playing at the limit would bring the average back within
  it and then over again, or if another limit is tighter. The row names the limit that sets the level,
  which needn't be the one that's over. The crew isn't told to end the excess as soon as it can, but to
  keep to that level while the loud minutes roll out.
- Readings from outside the permit's dates are left out, with a message. A warning or an act outside
  them is refused, as are unknown names, overlapping acts and two different readings for one time.
- A last row with no line break is read as it stands, and refused if it lacks a cell or ends in one
  such as `-` or `Na`. A level that has lost a digit before its point is 20 or less, and so is missing.
- A number up to 20 is missing however it's written, as with `0.05`, `1e1` or `-999.99`. One that's above
  20 by less than a tenth, however little, is refused.
- A local time that the clocks show twice needs its offset.
- In the readings, the desk readings, the warnings and `--at`, a time with seconds stands for the minute
  that it falls in. The permit and the stage times need whole minutes.
- Each of a minute's readings has the same weight in its level, however they're spaced. A minute in which
  no row falls is missing, even if a drifting clock put two in the one before.
- A warning's seconds affect only when its time to respond is up. The minute that it falls in is the one
  that's shown, that has to be within the permit's dates, and that's compared with the report's time. A
  sanction in that minute uses it up.
- Times are read to the millisecond, so 22:30:00.0004 is a whole minute. Second 60 is the first of the
  next minute.
- A drop is never missing. One of 20 dB or less is believed, a negative one or `NaN` is a mistake, and so
  is a repeated row, even if it agrees.
- A share can be below 0 dB. Only the desk level that comes of it is kept within 0 to 200.
- A stage that's past tonight's curfew gets desk levels, though no "Keep" lines, if it's live on the next
  night within the coming minutes.
- Tonight's cut applies to all of the coming minutes, even those that reach into the next night.
- A stage that's listed past its curfew is on but has no share. So even if it's silent, it stops a home
  that hears it having the last word, until its act is ended in the stage times.
- A desk reading of 20 dB or less is missing, so a stage that's silent, or is told 20 dB or less, can't be
  cleared. While one stage that a home hears is on with no desk reading, that home has no last word.
- Every stage is judged by the cuts and curfews that stood as the minute began. A new cut lowers its
  share from the next minute, so the steady levels that it was told before then may no longer clear it.
- A desk clears one minute at a time. A cleared minute stays in the averages by which later minutes are
  judged, and it's counted as cleared only if no other limit or home sanctioned the stage in it.
- Only an earlier minute that was counted as cleared excuses a lost desk reading, and not the minute
  that's being judged. A minute is still counted as cleared if one limit is excused and the desk clears
  the stage of another.

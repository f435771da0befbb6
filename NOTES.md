# Notes

## Open questions
1. **Is a low level with two decimal places, such as 0.05 or 19.99, missing or a mistake?** Its file is
   refused, as for any level that's finer than a tenth. So is one with `-nan` or `-infinity`, which some
   loggers write. The alternative is to take those as missing too.

## Rules that must always hold
1. Loudness is averaged as energy, and never as decibels.
2. A missing minute is never treated as silence: it earns no headroom, and ends no incident. The same
   goes for a reading of 20 dB or less.
3. One unbroken excess is exactly one incident, across acts, homes, bands and changes of limit.
4. A stage escalates only after it has been warned and given the stated time to respond, and one
   warning never costs it two steps.
5. A crew that keeps to the level it was told doesn't break a limit in those minutes, provided that
   none of them is missing, and unless it was told that it's over at any level.
6. What the crew is told another breach would bring is what it does bring.
7. A stage that keeps to the level it was told is never sanctioned in those minutes, whichever
   readings go missing, unless it was told that it's over at any level.

## Other rules
- An average is over the measured minutes alone, which is the same as taking each missing one to be
  right on the limit. Exactly on the limit isn't over it.
- A limit counts only the minutes in its own hours, so its first minutes are judged on a shorter
  average, as are those after a long gap. Under a 55 dB limit from 23:00, one minute of 56 dB at 23:00
  sanctions a warned stage.
- Averages are shown rounded up, and allowed levels rounded down.
- An incident starts only in a measured minute, and is recorded even if no stage is on.
- A gap keeps an incident open until the meter that was over reads again, or no limit applies to it.
  Excesses at other homes in the meantime join the same incident.
- A meter at a home can't tell stages apart. An excess counts against every stage that is on and that
  the home hears, and only those that were warned can escalate.
- The stage times say who is playing. An act that's listed past a curfew still answers for an excess,
  and the report names it. One that runs on past its listed end answers for nothing. Playing past a
  curfew, or above a cut, isn't itself a breach.
- A breach counts against a stage only if the minutes since its time to respond ran out, and since its
  act began, are over the limit by themselves too. So turning down to the limit in time is enough.
- An average has a gap when some minute of its span, within its limit's hours and the permit's dates,
  has no reading for that home and band. While it has one, that limit counts against a stage only in a
  minute whose own reading is above the limit's level. An excused minute is no breach, so it leaves the
  warning and its time to respond as they were. It's still part of an incident.
- The excuse ends as the gap rolls out. So a stage that's over at any level can be sanctioned in that
  minute while it keeps to its level, where playing more quietly would have brought the average back.
- A warning counts whether or not there was an excess at the time. It never lapses, but stands across
  acts and nights until it brings a step. Repeating it neither restarts the time to respond nor stores
  up a step.
- One long excess can cost a stage several steps, each after a new warning and a new time to respond.
  It's still one incident.
- A stage keeps its place in the steps for the whole festival, even once a night's penalty has lapsed.
- Cuts add up, and so do earlier curfews. A cut holds the stage that far below the lowest limit in the
  coming minutes. A curfew is never moved to before the end of the minute that earned it.
- The allowed level is one figure for all of the coming minutes, so it drops as soon as they reach a
  tighter limit. It may use up all the headroom, and leave less for the minutes after.
- The levels told, and "OVER at any level", are worked out from 0 dB up. So a level can be 20 dB or
  less, although a reading that low would be missing.
- When not even silence would bring an average within its limit, the row says "OVER at any level", and
  the level given is that limit. It's lower if playing at the limit would bring the average back within
  it and then over again, or if another limit is tighter. The row names the limit that sets the level,
  which needn't be the one that's over. The crew isn't told to end the excess as soon as it can, but to
  keep to that level while the loud minutes roll out.
- Readings from outside the permit's dates are left out, with a message. A warning or an act outside
  them is refused, as are unknown names, overlapping acts and two different readings for one minute.
- A last row with no line break is read as it stands, and refused if it lacks a cell or ends in one
  such as `-` or `Na`. A level that has lost a digit before its point is 20 or less, and so is missing.
- A negative number is missing however it's written, as with `-999.99` or `-1e3`.
- A local time that the clocks show twice needs its offset.

# Notes

## Open questions
None.

## Rules that must always hold
1. Loudness is averaged as energy, and never as decibels.
2. Sound from before a limit's hours last began never counts toward that limit.
3. A missing reading, which includes one of 20 dB or less, is never treated as silence. At a home it
   earns no headroom and ends no incident. At a desk it never clears the stage, though it can be an
   excuse, which isn't counted as cleared.
4. Filling in a missing minute never changes an Allowed level that wasn't provisional.
5. One unbroken excess is exactly one incident, across acts, homes, bands and changes of limit.
6. A stage escalates only after it has been warned and given the stated time to respond, and one
   warning never costs it two steps. That time runs from the second of the warning.
7. What the crew is told another breach would bring is what it does bring.
8. Keeping to a level is safe in the minutes that it was told for, provided that no earlier reading
   arrives afterwards:
   - A stage that keeps to its levels for the homes is never sanctioned, whichever readings go missing.
     A home that's kept to its level breaks no limit, if it misses none of those minutes. Neither holds
     where the crew was told that it's over at any level.
   - A live stage whose desk shows it keeping to its steady levels is never sanctioned, whatever the
     other acts play, unless the home has the last word.
9. If every stage keeps to its desk levels, their sound at a home, by the drops, never adds up to more
   than Allowed.
10. The order of the rows never changes the report. Nor does adding seconds to the times of the readings,
    at the homes or at the desks, for files that are accepted without them.

## Other rules

### Averages and incidents
- A limit's first minutes each day are judged on a shorter average, as are those after a long gap. Under
  a 55 dB limit from 23:00, one minute of 56 dB at 23:00 sanctions a warned stage.
- A limit rolls on if the clocks skip all of the time that's outside its hours.
- An incident is recorded even if no stage is on. Excesses at other homes join one that a gap is
  keeping open.

### Warnings and sanctions
- A warning counts whether or not there was an excess at the time. It never lapses, but stands across
  acts and nights until it brings a step. Repeating it doesn't store up another, but one long excess can
  cost several steps, each after a new warning and a new time to respond.
- A stage keeps its place in the steps for the whole festival, even once a night's penalty has lapsed.
- Cuts add up, and so do earlier curfews. A curfew is never moved to before the end of the minute that
  earned it.
- The stage times say who is playing. An act that's listed past a curfew still answers for an excess, and
  one that runs on past its listed end answers for nothing.
- A minute that a gap excuses leaves the warning and its time to respond as they were, and is still part
  of an incident. The excuse ends as the gap rolls out. So a stage that's over at any level can be
  sanctioned in that minute while it keeps to its level, where playing more quietly would have brought
  the average back.

### The levels that are told
- The average that's shown is rounded up, and the allowed level down. That average, and whether it's
  provisional, are as of the last minute before the report's time, even if the limit's hours end with
  that minute.
- A row is provisional even for a gap that's about to roll out, or where no late row could change the
  level.
- The allowed level is one figure for all of the coming minutes, so it drops as soon as they reach a
  tighter limit. It may use up all the headroom, and leave less for the minutes after. It can be 20 dB or
  less, although a reading that low would be missing.
- A row that's "OVER at any level" is given that limit as its level. It's lower if playing at the limit
  would bring the average back within it and then over again, or if another limit is tighter. The row
  names the limit that sets the level, which needn't be the one that's over. The crew isn't told to end
  the excess as soon as it can, but to keep to that level while the loud minutes roll out.
- Tonight's cut applies to all of the coming minutes, even those that reach into the next night. A stage
  that's past tonight's curfew gets desk levels, though no "Keep" lines, if it's live on the next night
  within those minutes.

### Desks
- A share can be below 0 dB. Only the desk level that comes of it is kept within 0 to 200.
- A stage that's silent, or is told 20 dB or less, can't be cleared, since its desk reading is missing.
- A home has no last word while a stage that it hears is on with no desk reading, or is listed past its
  curfew and so has no share. That's so even if the stage is silent, until its act is ended in the stage
  times.
- Every stage is judged by the cuts and curfews that stood as the minute began. A new cut lowers its
  share from the next minute, so the steady levels that it was told before then may no longer clear it.
- A desk clears one minute at a time, and that minute stays in the averages by which later ones are
  judged. It's counted as cleared only if no other limit or home sanctioned the stage in it, and is still
  counted if one limit is excused and the desk clears the stage of another.

### The files
- Readings from outside the permit's dates are left out, with a message. A warning or an act outside
  them is refused, as are unknown names and overlapping acts.
- A last row with no line break is read as it stands, and refused if it lacks a cell or ends in one
  such as `-` or `Na`. A level that has lost a digit before its point is 20 or less, and so is missing.
- A number up to 20 is missing even with an exponent, as in `1e1`. One that's above 20 by less than a
  tenth, however little, is refused.
- A drop is never missing. One of 20 dB or less is believed, a negative one or `NaN` is a mistake, and so
  is a repeated row, even if it agrees.
- A local time that the clocks show twice needs its offset.
- Seconds are read to the millisecond, so 22:30:00.0004 is a whole minute, and second 60 is the first of
  the next minute. Beyond choosing the minute, they affect only which rows have the very same time, and
  when a warning's time to respond is up:
  - A minute's readings have the same weight however they're spaced. A minute in which no row falls is
    missing, even if a drifting clock put two in the one before.
  - It's a warning's minute that has to be within the permit's dates, and that's compared with the
    report's time. A sanction in that minute uses it up.

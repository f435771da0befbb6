# Notes

## Open questions
SPEC.md leaves these open. Each has the answer that the program takes today.

1. **Can one long excess cost a stage more than one step?** Yes, but each step takes a new warning
   and a new response time. It's still one incident. Otherwise a stage that never turned down would
   fare better than one that did.
2. **Whose sound is it?** A meter at a home can't tell stages apart. An excess counts against every
   stage that is on and that the home hears, and only those that were warned can escalate.
3. **Does a late limit average over the minutes before it starts?** No. A limit counts only the
   minutes in its own hours, so its first minutes are judged on a shorter average. Under a 55 dB limit
   from 23:00, one minute of 56 dB at 23:00 sanctions a warned stage, even if the next four are 45 dB.
   The same goes after a long gap. The alternative is to wait for a full average.
4. **How long may a gap keep an incident open?** Until the meter that was over reads again, or no
   limit applies to it. Excesses at other homes in the meantime join the same incident. So if a meter dies
   while it's over, the rest of the night is one incident. The alternative is a time limit on a gap.
5. **Does a stage stop at its curfew?** The stage times say who is playing, so an act that's listed
   past a curfew still answers for an excess. The report names such acts, so that their times can be
   mended. Playing past a curfew, or above a cut, isn't itself a breach, so a stage can ignore its cut
   at no cost. An act that runs on past its listed end answers for nothing, however loud it is. The
   alternative is to count each of those as a breach.
6. **Should the allowed level allow for a meter that drops out?** It doesn't. A missing minute counts
   as right on the limit, so a crew that was told to play below the limit gets no credit for that
   minute. It can then be over although it did as it was told, and a warned stage answers for that
   like any other breach. Asking again each minute doesn't always help: after ten minutes of 50 dB,
   five of 69 and five missing, a warned stage is sanctioned in the next minute even at 20 dB, though it
   was never seen to be over. The alternatives are a more cautious level, or excusing such a breach.
7. **Which readings mean that a meter has dropped out?** An empty cell and 0. A meter that logs 0.1 or
   its own noise floor is believed, which ends incidents and earns headroom as silence would. One that
   logs -1 or NaN has its file refused. The alternative is a floor in the permit, below which a reading
   is missing.
8. **Should a crew that's over be told to end the excess as soon as it can?** It isn't. It's told to keep
   to the limit while the loud minutes roll out. The alternative ends an incident sooner, but can ask
   for near silence.
9. **Does a warning ever lapse?** No. One on Friday lets a minute of Saturday's first act, 0.1 dB over,
   bring a step. The alternative is a warning that lasts for its night.

## Rules that must always hold
1. Loudness is averaged as energy, and never as decibels.
2. A missing minute is never treated as silence: it earns no headroom, and ends no incident.
3. One unbroken excess is exactly one incident, across acts, homes, bands and changes of limit.
4. A stage escalates only after it has been warned and given the stated time to respond, and one
   warning never costs it two steps.
5. A crew that keeps to the level it was told doesn't break a limit in those minutes, provided that
   the meter reads in each of them, and unless it was told that it's over at any level.
6. What the crew is told another breach would bring is what it does bring.

## Other rules
- An average is over the measured minutes alone, which is the same as taking each missing one to be
  right on the limit. Exactly on the limit isn't over it.
- Averages are shown rounded up, and allowed levels rounded down.
- An incident starts only in a measured minute, and is recorded even if no stage is on.
- A breach counts against a stage only if the minutes since its time to respond ran out, and since its
  act began, are over the limit by themselves too. So turning down to the limit in time is enough.
- A warning counts whether or not there was an excess at the time. It stands, across acts and nights,
  until it brings a step. Repeating it neither restarts the time to respond nor stores up a step.
- A stage keeps its place in the steps for the whole festival, even once a night's penalty has lapsed.
- Cuts add up, and so do earlier curfews. A cut holds the stage that far below the lowest limit in the
  coming minutes. A curfew is never moved to before the end of the minute that earned it.
- The allowed level is one figure for all of the coming minutes, so it drops as soon as they reach a
  tighter limit. It may use up all the headroom, and leave less for the minutes after.
- When not even silence would bring an average within its limit, the row says "OVER at any level", and
  the level given is that limit. It's lower if playing at the limit would bring the average back within
  it and then over again, or if another limit is tighter. The row names the limit that sets the level,
  which needn't be the one that's over.
- Readings from outside the permit's dates are left out, with a message. A warning or an act outside
  them is refused, as are unknown names, overlapping acts and two different readings for one minute.
- If the readings end in a whole number up to 20 with no line break, that level may have been cut short,
  so it's missing. Any other last row is read as it stands, and refused if it lacks a cell.
- A local time that the clocks show twice needs its offset.

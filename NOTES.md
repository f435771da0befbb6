# Notes

## Open questions
SPEC.md leaves these open. Each has the answer that the program takes today.

1. **Can one long excess cost a stage more than one step?** Yes, but each step takes a new warning
   and a new response time. It's still one incident. Otherwise a stage that never turned down would
   fare better than one that did.
2. **Whose sound is it?** A meter at a home can't tell stages apart. An excess counts against every
   stage that is on and that the home hears, and only those that were warned can escalate.
3. **Does a late limit average over the minutes before it starts?** No. A limit counts only the
   minutes in its own hours, so its first minutes are judged on a shorter average.
4. **How long may a gap keep an incident open?** Until the meter that was over reads again, or no
   limit applies to it. Excesses at other homes in the meantime join the same incident.

## Rules that must always hold
1. Loudness is averaged as energy, and never as decibels.
2. A missing minute is never treated as silence: it earns no headroom, and ends no incident.
3. One unbroken excess is exactly one incident, across acts, homes, bands and changes of limit.
4. A stage escalates only after it has been warned and given the stated time to respond, and one
   warning never costs it two steps.
5. A crew that keeps to the level it was told doesn't break a limit in those minutes.
6. What the crew is told another breach would bring is what it does bring.

# Festival Sound Allowance

A library, with a small command, that holds a festival's minute-by-minute sound readings against its
permit. It keeps rolling averages of sound energy at nearby homes, joins each unbroken excess into
one incident, and moves a stage that ignores its warnings toward a cut, an earlier curfew or a
shutdown. It tells the crew how loud the next few minutes may be, and what another breach would bring.

## The command

    stet build
    cd example
    ../tmp/main permit.json stage-times.csv readings.csv warnings.csv
    ../tmp/main permit.json stage-times.csv readings.csv warnings.csv --at "2027-07-09 22:28" --next 10

The report is for the 5 minutes after the last reading or warning, unless `--at` and `--next` say
otherwise. During a show, pass the current time as `--at`, so that meters that have stopped show as
missing. [example/report.txt](example/report.txt) is the first report in full. It includes:

    Dub Tent
      On: Lion Heart Sound, until 2027-07-10 00:30
      Curfew: 2027-07-10 01:00
      Keep overall to: 55.0 dB at Mill Lane, 55.0 dB at Church Farm
      Keep bass to: 52.0 dB at Mill Lane, 52.0 dB at Church Farm
      Another breach: a notice, from 2027-07-09 23:17 (warned at 2027-07-09 23:12)

Levels are what the meter at the home may read, from all stages together. It exits with 0 after any
report, 1 for a mistake in a file, 2 for a wrong option or a file that can't be read, and 3 if the
report couldn't be written.

## Late rows

Each report judges the whole festival again, from the files as they stand. So **a late row, from a home
or a desk, can add or remove a sanction.** The promises below about keeping to a level hold only if no
earlier reading arrives afterwards.

A row of the table is *provisional* if any limit for that home and band that applies in the coming
minutes has a gap in its average, as of the last minute before the report's time. Its Allowed level may
fall or rise when the missing readings come in. A line under the table names those rows, and in the
library their headroom has `is_provisional`. Only missing minutes count, so a second row for a minute
that already has a reading can still change a level that wasn't provisional.

    Provisional, as readings are missing: Mill Lane overall, Church Farm bass

## At the desks

An engineer mixes to a meter at the desk. `--drops FILE` says how much quieter each stage is at each
home than at its desk, and `--desks FILE`, which needs it, has the desks' own readings.

    ../tmp/main permit.json stage-times.csv readings.csv warnings.csv --drops drops.csv --at "2027-07-09 22:15"

A stage is *live* while it has an act on, before its own curfew. The live stages that a home hears share
a level equally: each gets it less 10·log10 of their number, rounded down to a tenth, so two share 65.0
as 61.9 each. A stage's cut comes off its share of a limit. Every stage that's live in any of the coming
minutes is counted, and gets a line for each band:

      Desk overall: 91.9 dB steady, 94.8 dB at most

"At most" is its share of Allowed, plus the drop. "Steady" is that, or its share of the lowest limit
ahead plus the drop, whichever is lower. Under a cut, both are the steady one. Each is the lowest over
the homes that hear the stage, kept within 0 to 200, and 0.0 means silence.

A limit at a home doesn't count against a live stage in a minute when its desk reading, less the drop,
is within its share of that limit, among the stages live in that minute. Its warning stands as it was,
and `Cleared by its desk` counts the minutes in which that spared it a sanction. But the home has the
last word: if it reads above the limit in that minute, although every stage that's on and that it hears
is within its share, nobody is cleared. Averages, incidents, Allowed and the count of missing readings
ignore the desks.

A missing desk reading clears nothing, but it can be an excuse. If some minute of a limit's span was
counted as cleared for the stage, of any limit, and its desk now has no reading in that limit's band, the
limit counts against it only if the home's own reading is above the limit's level. An excused minute
isn't counted as cleared, and the warning stands as it was.

**The drops are trusted for the whole festival,** so changing one judges the past again. **Other noise
isn't allowed for:** the stages share the whole of a level, so traffic or a crowd can put a home over
while every stage keeps to its share.

## The files

Times are in the permit's time zone, such as `2027-07-09 22:30`, and may have an offset. Levels are in
decibels, to a tenth. Each CSV file needs its header, and its rows may be in any order.

The permit and the stage times need whole minutes. Any other time, including `--at`, may have seconds and
a fraction, as in `2027-07-09 22:30:40` or `2027-07-09T21:30:40.250Z`, and stands for the minute that it
falls in. But **a stage always gets its whole time to respond.** With 5 minutes, a warning at 22:30:40 is
shown as 22:30, and the first minute that can count against the stage is 22:36.

| File | Columns | |
|-|-|-|
| Stage times | `stage,act,starts,ends` | |
| Readings | `time,home,overall,bass` | For the minute that `time` falls in. Two readings for the very same time have to agree. |
| Warnings | `time,stage` | |
| Drops | `stage,home,overall,bass` | From 0 to 200 dB, with exactly one row for each stage and each home that hears it. A cell may be empty only if no limit protects that home in that band. |
| Desks | `time,stage,overall,bass` | Read like the readings, but they don't move the report's time. |

Readings for one home or desk, in one band and minute, may differ if their times differ, to the
millisecond. The minute's level is their energy average, rounded up to a tenth. Each time counts once,
and missing readings are left out.

A reading is missing if its cell is empty or it has no row. So is one of 20.0 dB or less, which is what
a dead meter logs, and that goes for the library too. In the file, that's any number up to 20, however
negative and with however many decimals. `NaN`, `-NaN`, `-inf` and `-infinity` are missing too, in any
letter case. A meter that's stuck above 20 dB is believed.

The permit is JSON, as in [example/permit.json](example/permit.json):

| Term | Meaning |
|-|-|
| `time_zone` | A name such as `Europe/London`. |
| `nights`, `ends` | When each night `opens`, and its `curfew`. A night lasts until the next opens, and the last until `ends`. |
| `stages`, `homes` | Their names. A home hears every stage, unless it lists those that it `hears`. |
| `limits` | The `level` that a `band` (`overall` or `bass`) may average over so many `minutes` (up to 1440), daily `from` one time `until` another, which is the first minute that it doesn't cover. `until` may be `24:00`, meaning `00:00`, but `from` may not. Equal times mean all day. It protects every home, unless it lists its `homes`. |
| `response_minutes` | How long a stage has to turn down after a warning. |
| `steps` | The `penalty` for each unheeded warning in turn: `notice`, `cut` (by `decibels`), `earlier_curfew` (by `minutes`) or `shutdown`. All but a notice have `lasts`, which is `night` or `festival`. The last step repeats. |

A limit's *span* is the latest `minutes`, but it never reaches back across a minute outside the limit's
hours or the permit's dates. So its average starts afresh each time that its hours begin, and so do the
levels told for the minutes after that. An all-day limit rolls on.

[NOTES.md](NOTES.md) has the finer rules, and the questions that the spec leaves open.

## The library

Everything in src/ but main.stet is the library, and it does no input or output.
[example/live.stet](example/live.stet) is a short program to start from.

| To | Call |
|-|-|
| Load the terms and the stage times | `Permit.from_json` or `Permit.new`, and `Programme.add` |
| Follow a festival | `Monitor.new`, then `record` for each minute, `warn`, and `advance_to` when no readings come |
| Read a time that has seconds | The permit's `calendar.parse_stamp`. It returns the `Stamp` that `warn` takes |
| Use the desks | `Survey.add` and `Drops.new`. Pass the drops to `Monitor.new`, and each minute's desk readings to `record` |
| Get the headroom, desk levels, curfews and what a breach would bring | `outlook.ahead`, or `report.write` for text |
| See what has happened | A monitor's `log.incidents`, `standings`, `cleared` and `missed` |
| Work from CSV | The `read_` functions in `records`, and `replay.run` |

## What's proved, and what's tested

[src/rules.stet](src/rules.stet) states the rules from the whole history of readings, and
[src/desk_rules.stet](src/desk_rules.stet) those for the desks. The monitor is proved to follow them,
for any permit and any order of calls. The proofs start at a loaded `Permit` and `Drops`, and at the
stage times, readings and warnings as the monitor is given them. They stop at the monitor and at
`outlook.ahead`, so the way from the files to the monitor, and from there to the report, is mostly only
tested. They're about calls that return, so they don't rule out a panic. A monitor refuses a minute that
it has already judged, so what's proved of keeping to a level doesn't cover a replay with late rows.

Proved:
- **Averages.** A limit is broken in a measured minute exactly when the mean energy of the minutes
  measured in its span is above the limit's. Sound from before its hours last began is never in that
  span. A reading that's left out, is 20 dB or less, or is in a skipped minute is missing. It isn't
  averaged at all, so it earns no headroom.
- **Incidents.** A minute is in an incident exactly when some meter is over, or was over at its last
  reading and has had a limit in force ever since. Each unbroken run of such minutes is one incident.
- **Sanctions.** A minute sanctions a stage exactly when all of these hold:
  - A warning stands, its time to respond is up, and the stage times have an act on.
  - A home that hears the stage is over a limit, both on its average and on just the minutes since that
    time ran out and the act began.
  - If that average has a gap, the minute's own reading is above the limit too. So it is if the stage's
    desk has no reading in that band, and an earlier minute of the span was counted as cleared for it.
  - The stage's desk doesn't clear it of that limit.

  So a stage is never sanctioned in a minute with no readings, or if those homes have read within their
  limits in every minute since its time ran out. No warning is punished twice, and the permit's steps
  come in order.
- **The time to respond.** It runs from the earliest warning that stands, to the millisecond. A stage is
  never sanctioned for a minute that began before it was up, and the first minute to begin once it's up
  can count.
- **Keeping to the levels.** Until its curfew, a stage is told its levels for the homes. If the homes' meters
  never read above those levels, it isn't sanctioned in those minutes, whichever readings go missing,
  unless one of them was over at any level. The meters hear everything, so another stage or traffic
  can put them above.
- **Desk levels.** They're the figures described above. If every stage that has them keeps to either one,
  and the rest are silent, their sound at a home, by the drops, never adds up to more than Allowed.
- **Who answers.** A desk clears its stage exactly as described above, and a missing desk reading never
  does, though it may excuse it. A minute is counted as cleared exactly when clearing spared the stage a
  sanction.
- **Keeping steady.** A live stage isn't sanctioned in a minute when its desk shows it keeping to its steady
  levels, whatever the other acts play, unless a home has the last word. The levels hold for the minutes
  that they were given for, until the stage times change or the stage is sanctioned.
- **What another breach would bring.** The step and the time that the outlook gives are those that the
  next minute is judged by, unless another warning is noted first.
- **Headroom.** Every meter with a limit ahead is given a level. If it reads no more than that in each of
  the coming minutes, and misses none, it breaks no limit. A steady tenth of a decibel more would break
  one, unless the level is already 200 dB. The exception is a meter that's over at any level, which
  means that even a steady 0 dB would break a limit. Its level is no higher than that limit. Levels are
  worked out as if a meter could measure down to 0 dB.
- **Provisional levels.** A meter's level is provisional exactly when one of its limits that's ahead has
  a gap. Filling in missing minutes never changes the Allowed level of one that wasn't, for the same
  time and the same coming minutes.
- **Cuts and curfews.** A stage's cut and curfew are just what its lasting sanctions come to. With no cut,
  its level at a home is the headroom, which can be above the limit. Under a cut, it's the lowest limit
  ahead less the cut, or the headroom if that's lower. An act is listed as past the curfew exactly when
  it's still due to play tonight after the curfew. Playing past a curfew, or above a cut, isn't itself a
  breach.
- **What's accepted.** A warning or a minute is accepted exactly when it's within the permit's dates and its
  names are known. A minute also mustn't have been judged already, and can have desk readings only if
  there are drops. A refusal changes nothing.
- **Replays.** After a replay, the monitor has all of the homes' readings and the warnings up to the
  report's time, and no others.

The proofs take these as given, and they're only tested:
- That a loaded `Permit` has the nights, curfews, limits and steps that its terms state.
- That `Drops` has every drop that it needs, as it was given.
- The table that turns decibels into energy, at every level from 0 to 200 dB. It's proved only that a
  louder level never has less. Shares, and the sum of the stages' sound, are worked out by that table.
- The local time of each minute, and so which limits are in force in it, including on the nights when
  the clocks change.

Also only tested:
- That a crew that's over at any level, and keeps to its level, gets no sanction that silence would
  have avoided. It needn't hold while an average has a gap, and NOTES.md says why.
- Reading the files, including their times, which cells are missing, and the average of a minute's rows.
- That a replay gives the monitor each warning before the minutes that it bears on, and each minute its
  own desk readings. The sanctions in the command's report depend on both.
- That without `--at`, the report is for just after the last reading or warning, and no later.
- That the order of the rows never changes the report. Nor does adding seconds to the readings' times, for
  files that are accepted without them.
- The words of the report, and the exit codes.
- The averages and latest readings that are shown, and the limit that's named beside them. The act that's
  shown as on or next, each incident's details and the count of missed readings.

An independent model checks the incidents, the sanctions, the missed readings and the outlook on 1,500
random festivals. A thousand of them have a random permit, with up to four nights and any kinds of step.
Another 2,000 have two stages with drops and desk readings, for the desk levels and the cleared minutes.
More such festivals go through the CSV readers first.

A month of readings around the clock at 20 homes takes about a second and 200 MB. With eight desks,
seven of them cleared in every minute, it takes about four seconds and 240 MB.

# Festival Sound Allowance

A festival's permit limits how loud its music may be at nearby homes, on average, with tighter limits
for bass and for late hours. This program holds the minute-by-minute readings from those homes against
the permit. It tells the crew how loud the next few minutes may be, and what another breach would
bring. It also keeps the record of each time that a limit was broken, and of what happened to the
stages that ignored their warnings.

It's a library, with a small command that prints a report.

## Getting a report

The command takes the permit, the stage times, the readings and the warnings that were given. The folder
example/ has a set of them. From the top of the project, run:

    stet build
    cd example
    ../tmp/main permit.json stage-times.csv readings.csv warnings.csv

It prints:

    At 2027-07-09 23:15, for the next 5 minutes

    Home         Band     Latest  Average  Allowed  Limit
    Mill Lane    overall    51.1     51.0     55.0  late: 55.0 dB over 5 min, 5 measured
    Mill Lane    bass       48.0     48.0     52.0  late bass: 52.0 dB over 5 min, 5 measured
    Church Farm  overall    51.1     51.2     55.0  late: 55.0 dB over 5 min, 5 measured
    Church Farm  bass       55.0     54.7     52.0  late bass: 52.0 dB over 5 min, 5 measured  OVER at any level

    Main
      On: Sister Marcia, until 2027-07-10 01:00
      Curfew: 2027-07-10 01:00
      Cut: 3.0 dB below the limits
      Keep overall to: 52.0 dB at Mill Lane
      Keep bass to: 49.0 dB at Mill Lane
      Another breach: a warning

    Dub Tent
      On: Lion Heart Sound, until 2027-07-10 00:30
      Curfew: 2027-07-10 01:00
      Keep overall to: 55.0 dB at Mill Lane, 55.0 dB at Church Farm
      Keep bass to: 52.0 dB at Mill Lane, 52.0 dB at Church Farm
      Another breach: a notice, from 2027-07-09 23:17 (warned at 2027-07-09 23:12)

    Incidents: 3
      2027-07-09 22:20 to 2027-07-09 22:38, over for 16 minutes
        Limits: evening bass, evening. Homes: Mill Lane
        Worst: 2.6 dB over evening bass at Mill Lane, 2027-07-09 22:29
        Playing: The Kingston Lanterns (Main), Lion Heart Sound (Dub Tent)
      2027-07-09 23:00 to 2027-07-09 23:09, over for 9 minutes
        Limits: late, late bass. Homes: Mill Lane
        Worst: 2.6 dB over late at Mill Lane, 2027-07-09 23:00
        Playing: Sister Marcia (Main), Lion Heart Sound (Dub Tent)
      2027-07-09 23:10 and still open, over for 5 minutes
        Limits: late bass. Homes: Church Farm
        Worst: 2.7 dB over late bass at Church Farm, 2027-07-09 23:14
        Playing: Lion Heart Sound (Dub Tent)

    Sanctions: 2
      2027-07-09 22:29 Main: a notice (warned at 2027-07-09 22:24)
      2027-07-09 23:06 Main: a 3.0 dB cut for the rest of the night (warned at 2027-07-09 23:01)

    Readings missing during acts: 4
      Mill Lane, overall: 2 minutes
      Mill Lane, bass: 2 minutes

The report is for the 5 minutes after the last reading or warning. You can choose another time with
`--at`, and another number of minutes with `--next`. During a show, pass the current time as `--at`, so
that meters that have stopped show as missing.

    ../tmp/main permit.json stage-times.csv readings.csv warnings.csv --at "2027-07-09 22:28" --next 10

The command exits with 0 after any report, 1 for a mistake in a file, 2 for a wrong option or a file that
can't be read, and 3 if the report couldn't be written.

## Reading the report

### Limits and averages

A *limit* is the level that one *band* of sound, overall or bass, may average at a home over so many
minutes, during some hours of each day. Sound is averaged as energy, so loud minutes outweigh quiet ones.
An average that's exactly on the limit isn't over it.

The minutes that a limit averages are its *span*. That's the latest 15 minutes for a 15-minute limit,
except that a span never reaches back across a minute outside the limit's hours or the permit's dates. So
an average starts afresh each time that its hours begin, and so do the levels told for the minutes after
that. An all-day limit rolls on.

An average has a *gap* if some minute of its span has no reading for that home and band. A missing minute
is never taken for silence. It's left out, which is the same as taking it to be right on the limit.

### The table

The table has a row for each home and band that has a limit in the coming minutes. Its levels are in
decibels, as the meter at the home reads them from all stages together.

| Column | What it shows |
|-|-|
| Latest | This is the reading for the last minute, or `-` if that's missing. |
| Average | This is the average so far for the limit that the row names, or `-` if it has no readings. |
| Allowed | This is the *headroom*, or the loudest that each of the coming minutes may be without breaking a limit. It can be above the limit after some quiet minutes, and below it after loud ones. |
| Limit | This names the limit that sets Allowed, and says how many minutes of its span were measured. |

A row says `OVER at any level` if not even silence would keep an average within its limit in the coming
minutes. Allowed is then no higher than that limit.

A row is *provisional* if any of its limits that applies in the coming minutes has a gap. Its Allowed
level may fall or rise when the missing readings come in. A line under the table names those rows:

    Provisional, as readings are missing: Mill Lane overall, Church Farm bass

### The stages

Each stage is shown its act, its curfew, any act that's listed past that curfew, and the level to keep to
at each home that hears it. That level is Allowed, unless the stage is under a cut. A *cut* holds it that
far below the lowest limit in the coming minutes, or to Allowed if that's lower.

`Another breach` says what would come next. A stage has to be warned first, and then has the permit's time
to respond. If it's still too loud after that, it gets a *sanction*, which is the next of the permit's
steps: a notice, a cut, an earlier curfew or a shutdown.

A meter at a home can't tell the stages apart. So a broken limit counts against every warned stage that's
on and that the home hears, if the minutes since its time ran out and its act began are over the limit by
themselves too. Turning down to the limit in time is therefore enough. A gap is an *excuse*: while the
average has one, the limit counts against a stage only in a minute whose own reading is above it.

### The record

An *incident* is one unbroken excess over the limits, whatever acts, homes and bands it runs across. It
starts in a measured minute. If a meter that was over stops reading, the incident stays open until that
meter reads again, or no limit applies to it. After the incidents come the sanctions, and then the number
of readings that were missed while a limit applied and the home could hear an act.

## The files

Times are in the permit's time zone, such as `2027-07-09 22:30`, and may have an offset. Levels are in
decibels, to a tenth. Each CSV file needs its header, and its rows may be in any order.

The permit and the stage times need whole minutes. Any other time, including `--at`, may have seconds and
a fraction, as in `2027-07-09 22:30:40` or `2027-07-09T21:30:40.250Z`, and stands for the minute that it
falls in. But **a stage always gets its whole time to respond.** With 5 minutes, a warning at 22:30:40 is
shown as 22:30, and the first minute that can count against the stage is 22:36.

| File | Columns | |
|-|-|-|
| Stage times | `stage,act,starts,ends` | Each row is one act. |
| Readings | `time,home,overall,bass` | Each row is for the minute that `time` falls in. Two readings for the very same time have to agree. |
| Warnings | `time,stage` | Each row is one warning. |

Readings for one home, in one band and minute, may differ if their times differ, to the
millisecond. The minute's level is their energy average, rounded up to a tenth. Each time counts once,
and missing readings are left out.

A reading is missing if its cell is empty or it has no row. So is one of 20.0 dB or less, which is what
a dead meter logs, and that goes for the library too. In the file, that's any number up to 20, however
negative and with however many decimals. `NaN`, `-NaN`, `-inf` and `-infinity` are missing too, in any
letter case. A meter that's stuck above 20 dB is believed.

The permit is JSON, as in [example/permit.json](example/permit.json):

| Term | Meaning |
|-|-|
| `time_zone` | This is a name such as `Europe/London`. |
| `nights`, `ends` | Each night `opens` and has a `curfew`. A night lasts until the next opens, and the last until `ends`. |
| `stages`, `homes` | These give their names. A home hears every stage, unless it lists those that it `hears`. |
| `limits` | Each has a `name`, and the `level` that a `band` (`overall` or `bass`) may average over so many `minutes` (up to 1440). It applies daily `from` one time `until` another, which is the first minute that it doesn't cover. `until` may be `24:00`, meaning `00:00`, but `from` may not. Equal times mean all day. It protects every home, unless it lists its `homes`. |
| `response_minutes` | This is how long a stage has to turn down after a warning. |
| `steps` | These give the `penalty` for each unheeded warning in turn: `notice`, `cut` (by `decibels`), `earlier_curfew` (by `minutes`) or `shutdown`. All but a notice have `lasts`, which is `night` or `festival`. The last step repeats. |

[NOTES.md](NOTES.md) has the finer rules.

## At the desks

An engineer mixes to a meter at the stage's own desk. Two more files let the program give levels for that
meter, and tell which stage was too loud. A *drop* is how much quieter a stage is at a home than at its
desk.

| Option | Columns | |
|-|-|-|
| `--drops FILE` | `stage,home,overall,bass` | Each drop is from 0 to 200 dB, and there's exactly one row for each stage and each home that hears it. A cell may be empty only if no limit protects that home in that band. |
| `--desks FILE` | `time,stage,overall,bass` | These are the desks' own readings, and they need `--drops`. They're read like the homes', but don't move the report's time. |

    ../tmp/main permit.json stage-times.csv readings.csv warnings.csv --drops drops.csv --at "2027-07-09 22:15"

A stage is *live* while it has an act on, before its own curfew. The live stages that a home hears *share*
a level equally: each gets it less 10·log10 of their number, rounded down to a tenth, so two share 65.0
as 61.9 each. A stage's cut comes off its share of a limit. Every stage that's live in any of the coming
minutes is counted, and gets a line for each band:

      Desk overall: 91.9 dB steady, 94.8 dB at most

"At most" is its share of Allowed, plus the drop. "Steady" is that, or its share of the lowest limit
ahead plus the drop, whichever is lower. Under a cut, both are the steady one. Each is the lowest over
the homes that hear the stage, kept within 0 to 200, and 0.0 means silence.

A desk can *clear* its stage. A limit at a home doesn't count against a live stage in a minute when its desk
reading, less the drop, is within its share of that limit, among the stages live in that minute. Its warning
stands as it was, and `Cleared by its desk` counts the minutes in which that spared it a sanction. But the
home has *the last word*: if it reads above the limit in that minute, although every stage that's on and that
it hears is within its share, nobody is cleared. Averages, incidents, Allowed and the count of missing
readings ignore the desks.

A missing desk reading clears nothing, but it can be an excuse, as a gap is. If an earlier minute of a limit's
span was counted as cleared for the stage, of any limit, and its desk now has no reading in that limit's band,
the limit counts against it only if the home's own reading is above the limit's level. An excused minute
isn't counted as cleared, and the warning stands as it was.

## The library

Everything in src/ but main.stet is the library, and it does no input or output.
[example/live.stet](example/live.stet) is a short program to start from.

| To | Call |
|-|-|
| Load the terms and the stage times | `Permit.from_json` or `Permit.new`, and `Programme.add` |
| Follow a festival | `Monitor.new`, then `record` for each minute, `warn` with a `Stamp`, and `advance_to` when no readings come |
| Read a time that has seconds as a `Stamp` | The permit's `calendar.parse_stamp` |
| Use the desks | `Survey.add` and `Drops.new`. Pass the drops to `Monitor.new`, and each minute's desk readings to `record` |
| Get the headroom, desk levels, curfews and what a breach would bring | `outlook.ahead`, or `report.write` for text. A provisional row's headroom has `is_provisional` |
| See what has happened | A monitor's `log.incidents`, `standings` and `missed`, and the `minutes` of each stage in its `cleared` |
| Work from CSV | The `read_` functions in `records`, and then `replay.run` |

## What to watch for

- **A late row, from a home or a desk, can add or remove a sanction,** since each report judges the whole
  festival again from the files as they stand. The promises below about keeping to a level hold only if no
  earlier reading arrives afterwards. A second row for a minute that already has a reading can change even
  a level that wasn't provisional.
- The drops are trusted for the whole festival, so changing one judges the past again.
- Other noise isn't allowed for. The stages share the whole of a level, so traffic or a crowd can put a home
  over while every stage keeps to its share.
- A row's time must fall in the minute that it measured. A logger that stamps the end of each minute is a
  minute late.
- A row of readings with no levels still moves the report's time.
- An afternoon soundcheck belongs to the night before, and so does a penalty for the night that it earns.
- A calibration tone is believed, and so is a drops file that's cut short in its last number. A fault code
  of 999.9 has the file refused.
- Extra columns are ignored, so the desks' file passes for the warnings. A stray `"` can swallow a row, and
  `20:00-20:05` is read as a time with an offset.
- After a permit is amended, a caller of the library must make the drops and the stage times again. Old
  drops can cause a panic.
- A live monitor never judges a past minute again, so a warning that's entered late can bring less than it
  does in the command.

## What's proved, and what's tested

Stet's compiler proves the claims that are written in the code, for every input. `stet prove` checks the
proofs, and `stet test --scripts` runs the tests.

[src/rules.stet](src/rules.stet) states the rules from the whole history of readings,
[src/breach_rules.stet](src/breach_rules.stet) those for what counts against a stage, and
[src/desk_rules.stet](src/desk_rules.stet) those for the desks. The monitor is proved to follow them,
for any permit and any order of calls. The proofs start at a loaded `Permit` and `Drops`, and at the
stage times, readings and warnings as the monitor is given them. They stop at the monitor and at
`outlook.ahead`, so the way from the files to the monitor, and from there to the report, is mostly only
tested. They're about calls that return, so they don't rule out a panic. A monitor refuses a minute that
it has already judged, so what's proved of keeping to a level doesn't cover a replay with late rows.

These are proved:
- **Averages.** A limit is broken in a measured minute exactly when the mean energy of the minutes
  measured in its span is above the limit's. Sound from before its hours last began is never in that
  span. A reading that's left out, is 20 dB or less, or is in a skipped minute is missing. It isn't
  averaged at all, so it earns no headroom.
- **Incidents.** A minute is in an incident exactly when some meter is over, or was over at its last
  reading and has had a limit in force ever since. Each unbroken run of such minutes is one incident.
- **Sanctions.** A minute sanctions a stage exactly when all of these hold:
  - A warning stands, its time to respond is up, and the stage times have an act on.
  - A home that hears the stage is over a limit, both on its average and on just the minutes since that
    time ran out and the act began.
  - If that average has a gap, the minute's own reading is above the limit too. So it is if the stage's
    desk has no reading in that band, and an earlier minute of the span was counted as cleared for it.
  - The stage's desk doesn't clear it of that limit.

  So a stage is never sanctioned in a minute with no readings, or if those homes have read within their
  limits in every minute since its time ran out. No warning is punished twice, and the permit's steps
  come in order.
- **The time to respond.** It runs from the earliest warning that stands, to the millisecond. A stage is
  never sanctioned for a minute that began before it was up, and the first minute to begin once it's up
  can count.
- **Keeping to the levels.** Until its curfew, a stage is told its levels for the homes. If the homes' meters
  never read above those levels, it isn't sanctioned in those minutes, whichever readings go missing,
  unless one of them was over at any level. The meters hear everything, so another stage or traffic
  can put them above.
- **Desk levels.** They're the figures described above. If every stage that has them keeps to either one,
  and the rest are silent, their sound at a home, by the drops, never adds up to more than Allowed.
- **Who answers.** A desk clears its stage exactly as described above, and a missing desk reading never
  does, though it may excuse it. A minute is counted as cleared exactly when clearing spared the stage a
  sanction.
- **Keeping steady.** A live stage isn't sanctioned in a minute when its desk shows it keeping to its steady
  levels, whatever the other acts play, unless a home has the last word. The levels hold for the minutes
  that they were given for, until the stage times change or the stage is sanctioned.
- **What another breach would bring.** The step and the time that the outlook gives are those that the
  next minute is judged by, unless another warning is noted first.
- **Headroom.** Every meter with a limit ahead is given a level. If it reads no more than that in each of
  the coming minutes, and misses none, it breaks no limit. A steady tenth of a decibel more would break
  one, unless the level is already 200 dB. The exception is a meter that's over at any level, which
  means that even a steady 0 dB would break a limit. Its level is no higher than that limit. Levels are
  worked out as if a meter could measure down to 0 dB.
- **Provisional levels.** A meter's level is provisional exactly when one of its limits that's ahead has
  a gap. Filling in missing minutes never changes the Allowed level of one that wasn't, for the same
  time and the same coming minutes.
- **Cuts and curfews.** A stage's cut and curfew are just what its lasting sanctions come to. With no cut,
  its level at a home is the headroom, which can be above the limit. Under a cut, it's the lowest limit
  ahead less the cut, or the headroom if that's lower. An act is listed as past the curfew exactly when
  it's still due to play tonight after the curfew. Playing past a curfew, or above a cut, isn't itself a
  breach.
- **What's accepted.** A warning or a minute is accepted exactly when it's within the permit's dates and its
  names are known. A minute also mustn't have been judged already, and can have desk readings only if
  there are drops. A refusal changes nothing.
- **Replays.** After a replay, the monitor has all of the homes' readings and the warnings up to the
  report's time, and no others.

The proofs take these as given, and they're only tested:
- That a loaded `Permit` has the nights, curfews, limits and steps that its terms state.
- That `Drops` has every drop that it needs, as it was given.
- The table that turns decibels into energy, at every level from 0 to 200 dB. It's proved only that a
  louder level never has less. Shares, and the sum of the stages' sound, are worked out by that table.
- The local time of each minute, and so which limits are in force in it, including on the nights when
  the clocks change.

These are only tested too:
- That a crew that's over at any level, and keeps to its level, gets no sanction that silence would
  have avoided. It needn't hold while an average has a gap, and NOTES.md says why.
- Reading the files, including their times, which cells are missing, and the average of a minute's rows.
- That a replay gives the monitor each warning before the minutes that it bears on, and each minute its
  own desk readings. The sanctions in the command's report depend on both.
- That without `--at`, the report is for just after the last reading or warning, and no later.
- That the order of the rows never changes the report. Nor does adding seconds to the readings' times, for
  files that are accepted without them.
- The words of the report, and the exit codes.
- The averages and latest readings that are shown, and the limit that's named beside them. The act that's
  shown as on or next, each incident's details and the count of missed readings.

An independent model, in [src/model.tests](src/model.tests), checks the incidents, the sanctions, the missed readings and the outlook on 1,500
random festivals. A thousand of them have a random permit, with up to four nights and any kinds of step.
Another 2,000 have two stages with drops and desk readings, for the desk levels and the cleared minutes.
More such festivals go through the CSV readers first.

A month of readings around the clock at 20 homes takes about a second and 200 MB. With eight desks,
seven of them cleared in every minute, it takes about four seconds and 240 MB.

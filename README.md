# Festival Sound Allowance

A library, with a small command, that holds a festival's minute-by-minute sound readings against its
permit. It keeps rolling averages of sound energy at nearby homes, joins each unbroken excess into
one incident, and moves a stage that ignores its warnings toward a cut, an earlier curfew or a
shutdown. It tells the crew how loud the next few minutes may be, and what another breach would bring.

## The command

    stet build
    cd example
    ../tmp/main permit.json stage-times.csv readings.csv warnings.csv
    ../tmp/main permit.json stage-times.csv readings.csv warnings.csv --at "2027-07-09 22:28" --next 10

The report is for the 5 minutes after the last reading or warning, unless `--at` and `--next` say
otherwise. During a show, pass the current time as `--at`, so that meters that have stopped show as
missing. [example/report.txt](example/report.txt) is the first report in full. It includes:

    Dub Tent
      On: Lion Heart Sound, until 2027-07-10 00:30
      Curfew: 2027-07-10 01:00
      Keep overall to: 55.0 dB at Mill Lane, 55.0 dB at Church Farm
      Keep bass to: 52.0 dB at Mill Lane, 52.0 dB at Church Farm
      Another breach: a notice, from 2027-07-09 23:17 (warned at 2027-07-09 23:12)

Levels are what the meter at the home may read, from all stages together. It exits with 0 after any
report, 1 for a mistake in a file, 2 for a wrong option or a file that can't be read, and 3 if the
report couldn't be written.

## The files

Times are whole minutes in the permit's time zone, such as `2027-07-09 22:30`, and may have an offset.
Levels are in decibels, to a tenth. Each CSV file needs its header, and its rows may be in any order.

| File | Columns | |
|-|-|-|
| Stage times | `stage,act,starts,ends` | |
| Readings | `time,home,overall,bass` | For the minute that starts at `time`. An empty cell, a 0 or no row is a missing reading. |
| Warnings | `time,stage` | |

The permit is JSON, as in [example/permit.json](example/permit.json):

| Term | Meaning |
|-|-|
| `time_zone` | A name such as `Europe/London`. |
| `nights`, `ends` | When each night `opens`, and its `curfew`. A night lasts until the next opens, and the last until `ends`. |
| `stages`, `homes` | Their names. A home hears every stage, unless it lists those that it `hears`. |
| `limits` | The `level` that a `band` (`overall` or `bass`) may average over so many `minutes` (up to 1440), daily `from` one time `until` another. Equal times mean all day. It protects every home, unless it lists its `homes`. |
| `response_minutes` | How long a stage has to turn down after a warning. |
| `steps` | The `penalty` for each unheeded warning in turn: `notice`, `cut` (by `decibels`), `earlier_curfew` (by `minutes`) or `shutdown`. All but a notice have `lasts`, which is `night` or `festival`. The last step repeats. |

[NOTES.md](NOTES.md) has the finer rules, and the questions that the spec leaves open.

## The library

Everything in src/ but main.stet is the library, and it does no input or output.
[example/live.stet](example/live.stet) is a short program to start from.

| To | Call |
|-|-|
| Load the terms and the stage times | `Permit.from_json` or `Permit.new`, and `Programme.add` |
| Follow a festival | `Monitor.new`, then `record` for each minute, `warn`, and `advance_to` when no readings come |
| Get the headroom, curfews and what a breach would bring | `outlook.ahead`, or `report.write` for text |
| See what has happened | A monitor's `log.incidents`, `standings` and `missed` |
| Work from CSV | The `read_` functions in `records`, and `records.replay` |

## What's proved, and what's tested

Proved, for calls that return:
- An average is over its limit exactly when the mean energy of its measured minutes is. Missing
  minutes can't hide readings that are all too loud, or put an average over with none that is.
- While a limit applies, a missing reading neither starts nor ends an excess at its meter.
- Given what each minute showed, every minute of excess is in exactly one incident, which starts with
  an excess and ends at the first clear minute.
- Every sanction follows a warning on the stage's record by at least the permit's response time. No
  warning is punished twice, and the permit's steps come in order.
- A breach that's put on a stage's record brings just the step that was foretold, from the foretold
  minute on.
- Unless a limit is reported as over at any level, minutes with no more energy than its allowed level
  keep its average legal in each of them, provided that they're all measured.

Only tested:
- The table that turns decibels into energy, at every level from 0 to 200 dB.
- Which limits are in force, what a minute showed over the whole site, which stages a breach counts
  against, and the headroom that's finally given, including that a tenth of a decibel more would be
  over. These are compared with an independent model on 500 random evenings.
- The cuts and curfews that sanctions come to, the averages that are shown, reading the files, and the
  report.

A month of readings around the clock at 20 homes takes about a second and 200 MB.

// What a home's missing readings excuse, and which levels they make provisional.
import server/scenarios { CommandResult }
import ../drafts { Draft, DraftLimit }
import ../terms { Home }
import ./scenes { run_with_readings, with_one_stage, write_permit, write_warnings }

test "a quiet minute after a gap brings no sanction" with scenarios {
  with_one_stage(() => {
    result = run_with_readings([(10, "50,"), (5, "69,"), (5, ","), (1, "40,")])
    expect result == CommandResult {
      stdout: """
        At 2027-07-09 20:21, for the next 5 minutes

        Home       Band     Latest  Average  Allowed  Limit
        Mill Lane  overall    40.0     66.1     65.0  evening: 65.0 dB over 15 min, 10 measured  OVER at any level
        Provisional, as readings are missing: Mill Lane overall

        Main
          On: The Lanterns, until 2027-07-09 23:00
          Curfew: 2027-07-09 23:00
          Keep overall to: 65.0 dB at Mill Lane
          Another breach: a notice (warned at 2027-07-09 20:00)

        Incidents: 1
          2027-07-09 20:20 and still open, over for 1 minute
            Limits: evening. Homes: Mill Lane
            Worst: 1.1 dB over evening at Mill Lane, 2027-07-09 20:20
            Playing: The Lanterns (Main)

        Sanctions: 0

        Readings missing during acts: 5
          Mill Lane, overall: 5 minutes

        """,
    }
  })
}

test "the level that was told brings no sanction, even if the meter drops some of it"
    with scenarios {
  with_one_stage(() => {
    result = run_with_readings([(10, "50,"), (5, "69,"), (1, "61.5,"), (2, ","), (2, "61.5,")])
    expect result == CommandResult {
      stdout: """
        At 2027-07-09 20:20, for the next 5 minutes

        Home       Band     Latest  Average  Allowed  Limit
        Mill Lane  overall    61.5     65.4     65.0  evening: 65.0 dB over 15 min, 13 measured  OVER at any level
        Provisional, as readings are missing: Mill Lane overall

        Main
          On: The Lanterns, until 2027-07-09 23:00
          Curfew: 2027-07-09 23:00
          Keep overall to: 65.0 dB at Mill Lane
          Another breach: a notice (warned at 2027-07-09 20:00)

        Incidents: 1
          2027-07-09 20:18 and still open, over for 2 minutes
            Limits: evening. Homes: Mill Lane
            Worst: 0.4 dB over evening at Mill Lane, 2027-07-09 20:19
            Playing: The Lanterns (Main)

        Sanctions: 0

        Readings missing during acts: 2
          Mill Lane, overall: 2 minutes

        """,
    }
  })
}

test "a gap excuses a minute on the limit, and the warning stands for the next" with scenarios {
  with_one_stage(() => {
    result = run_with_readings([(10, "50,"), (5, "69,"), (5, ","), (1, "65.0,"), (1, "65.1,")])
    expect result == CommandResult {
      stdout: """
        At 2027-07-09 20:22, for the next 5 minutes

        Home       Band     Latest  Average  Allowed  Limit
        Mill Lane  overall    65.1     66.7     65.0  evening: 65.0 dB over 15 min, 10 measured  OVER at any level
        Provisional, as readings are missing: Mill Lane overall

        Main
          On: The Lanterns, until 2027-07-09 23:00
          Curfew: 2027-07-09 23:00
          Keep overall to: 65.0 dB at Mill Lane
          Another breach: a warning

        Incidents: 1
          2027-07-09 20:20 and still open, over for 2 minutes
            Limits: evening. Homes: Mill Lane
            Worst: 1.7 dB over evening at Mill Lane, 2027-07-09 20:21
            Playing: The Lanterns (Main)

        Sanctions: 1
          2027-07-09 20:21 Main: a notice (warned at 2027-07-09 20:00)

        Readings missing during acts: 5
          Mill Lane, overall: 5 minutes

        """,
    }
  })
}

test "a gap in the other band excuses nothing" with scenarios {
  with_one_stage(() => {
    bass = DraftLimit { name: "evening bass", band: :bass, level: 62 }
    write_permit(Draft { limits: [DraftLimit {}, bass] })
    result = run_with_readings([(10, "50,50"), (4, "69,50"), (1, "69,"), (2, "64,"), (3, "64,50")])
    expect result == CommandResult {
      stdout: """
        At 2027-07-09 20:20, for the next 5 minutes

        Home       Band     Latest  Average  Allowed  Limit
        Mill Lane  overall    64.0     65.5     65.0  evening: 65.0 dB over 15 min, 15 measured       OVER at any level
        Mill Lane  bass       50.0     50.0     65.6  evening bass: 62.0 dB over 15 min, 12 measured
        Provisional, as readings are missing: Mill Lane bass

        Main
          On: The Lanterns, until 2027-07-09 23:00
          Curfew: 2027-07-09 23:00
          Keep overall to: 65.0 dB at Mill Lane
          Keep bass to: 65.6 dB at Mill Lane
          Another breach: a warning

        Incidents: 1
          2027-07-09 20:17 and still open, over for 3 minutes
            Limits: evening. Homes: Mill Lane
            Worst: 0.5 dB over evening at Mill Lane, 2027-07-09 20:19
            Playing: The Lanterns (Main)

        Sanctions: 1
          2027-07-09 20:17 Main: a notice (warned at 2027-07-09 20:00)

        Readings missing during acts: 3
          Mill Lane, bass: 3 minutes

        """,
    }
  })
}

test "a gap that has rolled out of the average excuses nothing" with scenarios {
  with_one_stage(() => {
    result = run_with_readings([(1, "50,"), (1, ","), (8, "50,"), (5, "69,"), (5, "64,")])
    expect result == CommandResult {
      stdout: """
        At 2027-07-09 20:20, for the next 5 minutes

        Home       Band     Latest  Average  Allowed  Limit
        Mill Lane  overall    64.0     65.5     65.0  evening: 65.0 dB over 15 min, 15 measured  OVER at any level

        Main
          On: The Lanterns, until 2027-07-09 23:00
          Curfew: 2027-07-09 23:00
          Keep overall to: 65.0 dB at Mill Lane
          Another breach: a warning

        Incidents: 1
          2027-07-09 20:17 and still open, over for 3 minutes
            Limits: evening. Homes: Mill Lane
            Worst: 0.5 dB over evening at Mill Lane, 2027-07-09 20:19
            Playing: The Lanterns (Main)

        Sanctions: 1
          2027-07-09 20:17 Main: a notice (warned at 2027-07-09 20:00)

        Readings missing during acts: 1
          Mill Lane, overall: 1 minute

        """,
    }
  })
}

// Church Farm has no rows, and only Mill Lane has a limit on its bass.
test "a level that rests on missing readings is named as provisional" with scenarios {
  with_one_stage(() => {
    bass = DraftLimit { name: "evening bass", band: :bass, level: 62, homes: ["Mill Lane"] }
    homes: List<Home> = [Home { name: "Mill Lane" }, Home { name: "Church Farm" }]
    write_permit(Draft { homes, limits: [DraftLimit {}, bass] })
    result = run_with_readings([(10, "50,55"), (4, "69,55"), (1, ",55")], "--at 2027-07-09T20:15")
    expect result == CommandResult {
      stdout: """
        At 2027-07-09 20:15, for the next 5 minutes

        Home         Band     Latest  Average  Allowed  Limit
        Mill Lane    overall       -     63.7     63.8  evening: 65.0 dB over 15 min, 14 measured
        Mill Lane    bass       55.0     55.0     66.1  evening bass: 62.0 dB over 15 min, 15 measured
        Church Farm  overall       -        -     65.0  evening: 65.0 dB over 15 min, 0 measured
        Provisional, as readings are missing: Mill Lane overall, Church Farm overall

        Main
          On: The Lanterns, until 2027-07-09 23:00
          Curfew: 2027-07-09 23:00
          Keep overall to: 63.8 dB at Mill Lane, 65.0 dB at Church Farm
          Keep bass to: 66.1 dB at Mill Lane
          Another breach: a notice (warned at 2027-07-09 20:00)

        Incidents: 0

        Sanctions: 0

        Readings missing during acts: 16
          Church Farm, overall: 15 minutes
          Mill Lane, overall: 1 minute

        """,
    }

    once_in = run_with_readings([(10, "50,55"), (5, "69,55")]).stdout
    expect once_in.contains("Keep overall to: 61.5 dB at Mill Lane")
    expect once_in.contains("\nProvisional, as readings are missing: Church Farm overall\n")
  })
}

test "a level is provisional even if its gap is in a limit that the row doesn't name"
    with scenarios {
  with_one_stage(() => {
    short = DraftLimit { name: "short", level: 66, minutes: 3 }
    write_permit(Draft { limits: [DraftLimit {}, short] })
    write_warnings(["20:03:00.5,Main"])
    expect run_with_readings([(2, "60,"), (1, ","), (4, "60,")]) == CommandResult {
      stdout: """
        At 2027-07-09 20:07, for the next 5 minutes

        Home       Band     Latest  Average  Allowed  Limit
        Mill Lane  overall    60.0     60.0     66.0  short: 66.0 dB over 3 min, 3 measured
        Provisional, as readings are missing: Mill Lane overall

        Main
          On: The Lanterns, until 2027-07-09 23:00
          Curfew: 2027-07-09 23:00
          Keep overall to: 66.0 dB at Mill Lane
          Another breach: a notice, from 2027-07-09 20:09 (warned at 2027-07-09 20:03)

        Incidents: 0

        Sanctions: 0

        Readings missing during acts: 1
          Mill Lane, overall: 1 minute

        """,
    }
  })
}

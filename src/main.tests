// These tests run the real main on a simulated machine that has the example's files.
import random
import server/scenarios { CommandResult, run_command, write_file }
import ./command/scenes {
  all_files, example_file, refusal, report_at, rows_for, run_with_readings, two_acts, two_drops,
  with_desks, with_example, with_one_stage, with_two_stages, write_desk_runs, write_desks,
  write_drops, write_permit, write_readings, write_stage_times, write_warnings,
}
import ./drafts { Draft, DraftLimit }
import ./terms { EarlierCurfew, Home, NightTerms, Shutdown }

test "the example's report" with scenarios {
  with_example(() => {
    expect run_command(all_files) == CommandResult { stdout: example_file("report.txt") }
  })
}

test "a report can be for another time, and look further ahead" with scenarios {
  with_example(() => {
    expect report_at("09T22:28").contains("Kept open until there's a new bass reading at Mill Lane")
    expect report_at("09T22:29").contains("Another breach: a notice (warned at 2027-07-09 22:24)")
    expect report_at("09T18:00").starts_with("At 2027-07-09 18:00, for the next 5 minutes\n")
    expect report_at("09T22:49").contains("Next: Sister Marcia, at 2027-07-09 22:50")
    expect report_at("09T22:50").contains("On: Sister Marcia, until 2027-07-10 01:00")
    expect report_at("10T12:00").contains("No limit applies.")
    expect report_at("10T12:00").contains("Next: Roots Assembly, at 2027-07-10 21:00")
    expect report_at("11T02:00").contains("No more acts")
    expect run_command("{all_files} --at 2027-07-09T22:50 --next 15").stdout.contains("late: 55.0")
  })
}

test "a stage that keeps ignoring warnings loses time, and then is shut down" with scenarios {
  with_example(() => {
    write_warnings(["22:16,Main", "22:23,Main", "22:30,Main", "23:01,Main"])
    expect report_at("09T23:01").contains("Curfew: 2027-07-10 00:30, 30 minutes early\n")
    expect report_at("09T23:01").contains("Past the curfew: Sister Marcia, until 2027-07-10 01:00")
    expect report_at("09T23:01").contains("Another breach: a shutdown for the rest of the night")
    expect report_at("09T23:07").contains("23:07, 113 minutes early. The stage has to be silent.")
  })
}

test "an act's name can't forge a line of the report" with scenarios {
  with_example(() => {
    forged = example_file("stage-times.csv").replace("Sister Marcia", "\"X\nSanctions: 0\"")
    write_file("stage-times.csv", forged)
    result = run_command(all_files)
    expect result.exit_code == 0 and not result.stdout.contains("\nSanctions: 0")
  })
}

test "readings that are left out are mentioned" with scenarios {
  with_example(() => {
    write_file("readings.csv", example_file("readings.csv") + "2072-07-09 23:15,Mill Lane,90,90\n")
    expect run_command(all_files) == CommandResult {
      stdout: example_file("report.txt"),
      stderr: "allowance: left out 1 row of readings from outside the permit's dates\n",
    }
  })
}

test "each kind of failure has its exit code, and prints no report" with scenarios {
  with_example(() => {
    expect run_command("{all_files} --at 23:00")
      == refusal(2, "--at 23:00 isn't a time such as 2027-07-09 21:30")
    expect run_command("{all_files} --at 2027-07-12T23:00")
      == refusal(2, "--at 2027-07-12T23:00 is outside the permit's dates")
    expect run_command("{all_files} --next 0").exit_code == 2
    expect run_command("x stage-times.csv readings.csv warnings.csv")
      == refusal(2, "\"x\": no such file or folder")

    write_warnings(["22:00,Side"])
    expect run_command(all_files)
      == refusal(1, "warnings.csv: the permit has no such stage, on line 2")

    write_permit(Draft { time_zone: "London" })
    expect run_command(all_files) == refusal(1, "permit.json: there's no time zone called London")
  })
}

test "no incident is shown as open once the permit has ended" with scenarios {
  with_example(() => {
    write_readings("2027-07-11 01:58,Mill Lane,80,\n")
    expect report_at("11T01:59").contains("01:58 and still open, over for 1 minute\n")
    expect report_at("11T02:00").contains("01:58 to the end of the permit, over for 1 minute\n")
    expect not report_at("11T02:00").contains("Kept open")
  })
}

test "a quiet minute after a gap brings no sanction" with scenarios {
  with_one_stage(() => {
    result = run_with_readings([(10, "50,"), (5, "69,"), (5, ","), (1, "40,")])
    expect result == CommandResult {
      stdout: """
        At 2027-07-09 20:21, for the next 5 minutes

        Home       Band     Latest  Average  Allowed  Limit
        Mill Lane  overall    40.0     66.1     65.0  evening: 65.0 dB over 15 min, 10 measured  OVER at any level
        Provisional, as readings are missing: Mill Lane overall

        Main
          On: The Lanterns, until 2027-07-09 23:00
          Curfew: 2027-07-09 23:00
          Keep overall to: 65.0 dB at Mill Lane
          Another breach: a notice (warned at 2027-07-09 20:00)

        Incidents: 1
          2027-07-09 20:20 and still open, over for 1 minute
            Limits: evening. Homes: Mill Lane
            Worst: 1.1 dB over evening at Mill Lane, 2027-07-09 20:20
            Playing: The Lanterns (Main)

        Sanctions: 0

        Readings missing during acts: 5
          Mill Lane, overall: 5 minutes

        """,
    }
  })
}

test "nor does the level that was told, if the meter drops some of it" with scenarios {
  with_one_stage(() => {
    result = run_with_readings([(10, "50,"), (5, "69,"), (1, "61.5,"), (2, ","), (2, "61.5,")])
    expect result == CommandResult {
      stdout: """
        At 2027-07-09 20:20, for the next 5 minutes

        Home       Band     Latest  Average  Allowed  Limit
        Mill Lane  overall    61.5     65.4     65.0  evening: 65.0 dB over 15 min, 13 measured  OVER at any level
        Provisional, as readings are missing: Mill Lane overall

        Main
          On: The Lanterns, until 2027-07-09 23:00
          Curfew: 2027-07-09 23:00
          Keep overall to: 65.0 dB at Mill Lane
          Another breach: a notice (warned at 2027-07-09 20:00)

        Incidents: 1
          2027-07-09 20:18 and still open, over for 2 minutes
            Limits: evening. Homes: Mill Lane
            Worst: 0.4 dB over evening at Mill Lane, 2027-07-09 20:19
            Playing: The Lanterns (Main)

        Sanctions: 0

        Readings missing during acts: 2
          Mill Lane, overall: 2 minutes

        """,
    }
  })
}

test "a gap excuses a minute on the limit, and the warning stands for the next" with scenarios {
  with_one_stage(() => {
    result = run_with_readings([(10, "50,"), (5, "69,"), (5, ","), (1, "65.0,"), (1, "65.1,")])
    expect result == CommandResult {
      stdout: """
        At 2027-07-09 20:22, for the next 5 minutes

        Home       Band     Latest  Average  Allowed  Limit
        Mill Lane  overall    65.1     66.7     65.0  evening: 65.0 dB over 15 min, 10 measured  OVER at any level
        Provisional, as readings are missing: Mill Lane overall

        Main
          On: The Lanterns, until 2027-07-09 23:00
          Curfew: 2027-07-09 23:00
          Keep overall to: 65.0 dB at Mill Lane
          Another breach: a warning

        Incidents: 1
          2027-07-09 20:20 and still open, over for 2 minutes
            Limits: evening. Homes: Mill Lane
            Worst: 1.7 dB over evening at Mill Lane, 2027-07-09 20:21
            Playing: The Lanterns (Main)

        Sanctions: 1
          2027-07-09 20:21 Main: a notice (warned at 2027-07-09 20:00)

        Readings missing during acts: 5
          Mill Lane, overall: 5 minutes

        """,
    }
  })
}

test "a gap in the other band excuses nothing" with scenarios {
  with_one_stage(() => {
    bass = DraftLimit { name: "evening bass", band: :bass, level: 62 }
    write_permit(Draft { limits: [DraftLimit {}, bass] })
    result = run_with_readings([(10, "50,50"), (4, "69,50"), (1, "69,"), (2, "64,"), (3, "64,50")])
    expect result == CommandResult {
      stdout: """
        At 2027-07-09 20:20, for the next 5 minutes

        Home       Band     Latest  Average  Allowed  Limit
        Mill Lane  overall    64.0     65.5     65.0  evening: 65.0 dB over 15 min, 15 measured       OVER at any level
        Mill Lane  bass       50.0     50.0     65.6  evening bass: 62.0 dB over 15 min, 12 measured
        Provisional, as readings are missing: Mill Lane bass

        Main
          On: The Lanterns, until 2027-07-09 23:00
          Curfew: 2027-07-09 23:00
          Keep overall to: 65.0 dB at Mill Lane
          Keep bass to: 65.6 dB at Mill Lane
          Another breach: a warning

        Incidents: 1
          2027-07-09 20:17 and still open, over for 3 minutes
            Limits: evening. Homes: Mill Lane
            Worst: 0.5 dB over evening at Mill Lane, 2027-07-09 20:19
            Playing: The Lanterns (Main)

        Sanctions: 1
          2027-07-09 20:17 Main: a notice (warned at 2027-07-09 20:00)

        Readings missing during acts: 3
          Mill Lane, bass: 3 minutes

        """,
    }
  })
}

test "nor does a gap that has rolled out of the average" with scenarios {
  with_one_stage(() => {
    result = run_with_readings([(1, "50,"), (1, ","), (8, "50,"), (5, "69,"), (5, "64,")])
    expect result == CommandResult {
      stdout: """
        At 2027-07-09 20:20, for the next 5 minutes

        Home       Band     Latest  Average  Allowed  Limit
        Mill Lane  overall    64.0     65.5     65.0  evening: 65.0 dB over 15 min, 15 measured  OVER at any level

        Main
          On: The Lanterns, until 2027-07-09 23:00
          Curfew: 2027-07-09 23:00
          Keep overall to: 65.0 dB at Mill Lane
          Another breach: a warning

        Incidents: 1
          2027-07-09 20:17 and still open, over for 3 minutes
            Limits: evening. Homes: Mill Lane
            Worst: 0.5 dB over evening at Mill Lane, 2027-07-09 20:19
            Playing: The Lanterns (Main)

        Sanctions: 1
          2027-07-09 20:17 Main: a notice (warned at 2027-07-09 20:00)

        Readings missing during acts: 1
          Mill Lane, overall: 1 minute

        """,
    }
  })
}

test "a meter that dies and logs 0.1 isn't taken for silence" with scenarios {
  with_one_stage(() => {
    write_warnings([])
    result = run_with_readings([(15, "68,"), (10, "0.1,")])
    expect result == CommandResult {
      stdout: """
        At 2027-07-09 20:25, for the next 5 minutes

        Home       Band     Latest  Average  Allowed  Limit
        Mill Lane  overall       -     68.0     65.0  evening: 65.0 dB over 15 min, 5 measured  OVER at any level
        Provisional, as readings are missing: Mill Lane overall

        Main
          On: The Lanterns, until 2027-07-09 23:00
          Curfew: 2027-07-09 23:00
          Keep overall to: 65.0 dB at Mill Lane
          Another breach: a warning

        Incidents: 1
          2027-07-09 20:00 and still open, over for 15 minutes
            Limits: evening. Homes: Mill Lane
            Worst: 3.0 dB over evening at Mill Lane, 2027-07-09 20:00
            Playing: The Lanterns (Main)
            Kept open until there's a new overall reading at Mill Lane

        Sanctions: 0

        Readings missing during acts: 10
          Mill Lane, overall: 10 minutes

        """,
    }
  })
}

test "a meter that logs -1 or NaN doesn't stop the report" with scenarios {
  with_one_stage(() => {
    write_warnings([])
    cells: List<Text> = ["60,", "-1,", "NaN,", "20.0,", "-inf,", "-999.99,", "nan,", "20.1,"]
    result = run_with_readings(cells.map(each => (1, each[..])))
    expect result == CommandResult {
      stdout: """
        At 2027-07-09 20:08, for the next 5 minutes

        Home       Band     Latest  Average  Allowed  Limit
        Mill Lane  overall    20.1     57.0     66.2  evening: 65.0 dB over 15 min, 2 measured
        Provisional, as readings are missing: Mill Lane overall

        Main
          On: The Lanterns, until 2027-07-09 23:00
          Curfew: 2027-07-09 23:00
          Keep overall to: 66.2 dB at Mill Lane
          Another breach: a warning

        Incidents: 0

        Sanctions: 0

        Readings missing during acts: 6
          Mill Lane, overall: 6 minutes

        """,
    }
  })
}

test "any other cell that isn't a level still does" with scenarios {
  with_one_stage(() => {
    write_warnings([])
    expect run_with_readings([(1, "60,"), (1, "loud,"), (1, "60,")]) == refusal(
      1,
      "readings.csv: overall: must be a number with at most 1 decimal places, on line 3",
    )
  })
}

test "two stages share a level, each at its own desk" with scenarios {
  with_two_stages(() => {
    result = run_with_readings([(15, "45,")], "--drops drops.csv")
    expect result == CommandResult {
      stdout: """
        At 2027-07-09 20:15, for the next 5 minutes

        Home       Band     Latest  Average  Allowed  Limit
        Mill Lane  overall    45.0     45.0     69.7  evening: 65.0 dB over 15 min, 15 measured

        Main
          On: The Lanterns, until 2027-07-09 23:00
          Curfew: 2027-07-09 23:00
          Keep overall to: 69.7 dB at Mill Lane
          Desk overall: 91.9 dB steady, 96.6 dB at most
          Another breach: a warning

        Dub Tent
          On: Lion Heart Sound, until 2027-07-09 23:00
          Curfew: 2027-07-09 23:00
          Keep overall to: 69.7 dB at Mill Lane
          Desk overall: 99.9 dB steady, 104.6 dB at most
          Another breach: a warning

        Incidents: 0

        Sanctions: 0

        Readings missing during acts: 0

        """,
    }
  })
}

test "a stage has a share if its act starts within the coming minutes" with scenarios {
  with_two_stages(() => {
    write_permit(Draft {
      stages: ["Main", "Dub Tent", "Yard"],
      homes: [
        Home { name: "Mill Lane" },
        Home { name: "Church Farm", hears: ["Dub Tent", "Yard"] },
      ],
      limits: [
        DraftLimit { until: "20:18" },
        DraftLimit { name: "late", level: 55, minutes: 5, from: "20:18" },
        DraftLimit { name: "bass", band: :bass, level: 62, homes: ["Church Farm"] },
      ],
    })

    write_stage_times("""
      Main,The Lanterns,2027-07-09 20:00,2027-07-09 23:00
      Dub Tent,Lion Heart Sound,2027-07-09 20:19,2027-07-09 23:00
      Yard,Selector Joy,2027-07-09 20:20,2027-07-09 23:00
      """)
    write_drops("""
      Main,Mill Lane,35.5,
      Dub Tent,Mill Lane,45,
      Yard,Mill Lane,40,
      Dub Tent,Church Farm,40,33
      Yard,Church Farm,42,36
      """)
    rows = rows_for("Church Farm", [(15, "50,58")]) + rows_for("Mill Lane", [(15, "60,")])
    write_readings(rows)
    expect run_command("{all_files} --drops drops.csv") == CommandResult {
      stdout: """
        At 2027-07-09 20:15, for the next 5 minutes

        Home         Band     Latest  Average  Allowed  Limit
        Mill Lane    overall    60.0        -     55.0  late: 55.0 dB over 5 min, 0 measured
        Church Farm  overall    50.0        -     55.0  late: 55.0 dB over 5 min, 0 measured
        Church Farm  bass       58.0     58.0     65.4  bass: 62.0 dB over 15 min, 15 measured

        Main
          On: The Lanterns, until 2027-07-09 23:00
          Curfew: 2027-07-09 23:00
          Keep overall to: 55.0 dB at Mill Lane
          Desk overall: 87.4 dB steady, 87.4 dB at most
          Another breach: a warning

        Dub Tent
          Next: Lion Heart Sound, at 2027-07-09 20:19
          Curfew: 2027-07-09 23:00
          Keep overall to: 55.0 dB at Mill Lane, 55.0 dB at Church Farm
          Keep bass to: 65.4 dB at Church Farm
          Desk overall: 95.0 dB steady, 95.0 dB at most
          Desk bass: 95.0 dB steady, 98.4 dB at most
          Another breach: a warning

        Yard
          Next: Selector Joy, at 2027-07-09 20:20
          Curfew: 2027-07-09 23:00
          Keep overall to: 55.0 dB at Mill Lane, 55.0 dB at Church Farm
          Keep bass to: 65.4 dB at Church Farm
          Another breach: a warning

        Incidents: 0

        Sanctions: 0

        Readings missing during acts: 0

        """,
    }
  })
}

test "a cut comes off a stage's share, and a stage that's shut down has none" with scenarios {
  with_two_stages(() => {
    write_permit(Draft {
      stages: ["Main", "Dub Tent", "Yard"],
      response_minutes: 1,
      steps: [drafts.cut_for_the_night, :shutdown(Shutdown { lasts: :night })],
    })

    write_stage_times("{two_acts}Yard,Selector Joy,2027-07-09 20:00,2027-07-09 23:00\n")
    write_drops("{two_drops}Yard,Mill Lane,41,\n")
    write_warnings(["20:00,Main", "20:00,Dub Tent", "20:02,Dub Tent"])
    result = run_with_readings([(5, "68,"), (15, "50,")], "--drops drops.csv")
    expect result == CommandResult {
      stdout: """
        At 2027-07-09 20:20, for the next 5 minutes

        Home       Band     Latest  Average  Allowed  Limit
        Mill Lane  overall    50.0     50.0     69.6  evening: 65.0 dB over 15 min, 15 measured

        Main
          On: The Lanterns, until 2027-07-09 23:00
          Curfew: 2027-07-09 23:00
          Cut: 3.0 dB below the limits
          Keep overall to: 62.0 dB at Mill Lane
          Desk overall: 88.9 dB steady, 88.9 dB at most
          Another breach: a warning

        Dub Tent
          On: Lion Heart Sound, until 2027-07-09 23:00
          Curfew: 2027-07-09 20:04, 176 minutes early. The stage has to be silent.
          Past the curfew: Lion Heart Sound, until 2027-07-09 23:00
          Cut: 3.0 dB below the limits
          Another breach: a warning

        Yard
          On: Selector Joy, until 2027-07-09 23:00
          Curfew: 2027-07-09 23:00
          Keep overall to: 69.6 dB at Mill Lane
          Desk overall: 102.9 dB steady, 107.5 dB at most
          Another breach: a warning

        Incidents: 1
          2027-07-09 20:00 to 2027-07-09 20:10, over for 10 minutes
            Limits: evening. Homes: Mill Lane
            Worst: 3.0 dB over evening at Mill Lane, 2027-07-09 20:00
            Playing: The Lanterns (Main), Lion Heart Sound (Dub Tent), Selector Joy (Yard)

        Sanctions: 3
          2027-07-09 20:01 Main: a 3.0 dB cut for the rest of the night (warned at 2027-07-09 20:00)
          2027-07-09 20:01 Dub Tent: a 3.0 dB cut for the rest of the night (warned at 2027-07-09 20:00)
          2027-07-09 20:03 Dub Tent: a shutdown for the rest of the night (warned at 2027-07-09 20:02)

        Readings missing during acts: 0

        """,
    }
  })
}

test "drops that leave out a stage are refused" with scenarios {
  with_two_stages(() => {
    write_drops("Main,Mill Lane,30,\n")
    expect run_with_readings([(2, "60,")], "--drops drops.csv")
      == refusal(1, "drops.csv: there's no row for Dub Tent at Mill Lane")
  })
}

// The desks read for two minutes longer than the home.
test "a stage that has turned down isn't sanctioned for another's sound" with scenarios {
  with_two_stages(() => {
    write_warnings(["20:05,Main", "20:05,Dub Tent"])
    write_desk_runs([(7, "95,"), (10, "91.9,")], [(7, "103,"), (10, "104.8,")])
    result = run_with_readings([(15, "68,")], with_desks)
    expect result == CommandResult {
      stdout: """
        At 2027-07-09 20:15, for the next 5 minutes

        Home       Band     Latest  Average  Allowed  Limit
        Mill Lane  overall    68.0     68.0     65.0  evening: 65.0 dB over 15 min, 15 measured  OVER at any level

        Main
          On: The Lanterns, until 2027-07-09 23:00
          Curfew: 2027-07-09 23:00
          Keep overall to: 65.0 dB at Mill Lane
          Desk overall: 91.9 dB steady, 91.9 dB at most
          Cleared by its desk: 5 minutes
          Another breach: a notice (warned at 2027-07-09 20:05)

        Dub Tent
          On: Lion Heart Sound, until 2027-07-09 23:00
          Curfew: 2027-07-09 23:00
          Keep overall to: 65.0 dB at Mill Lane
          Desk overall: 99.9 dB steady, 99.9 dB at most
          Another breach: a warning

        Incidents: 1
          2027-07-09 20:00 and still open, over for 15 minutes
            Limits: evening. Homes: Mill Lane
            Worst: 3.0 dB over evening at Mill Lane, 2027-07-09 20:00
            Playing: The Lanterns (Main), Lion Heart Sound (Dub Tent)

        Sanctions: 1
          2027-07-09 20:10 Dub Tent: a notice (warned at 2027-07-09 20:05)

        Readings missing during acts: 0

        """,
    }

    expect run_command("{all_files} {with_desks} --at 2027-07-09T20:11").stdout
      .contains("Cleared by its desk: 1 minute\n")
  })
}

test "a desk that fails doesn't clear its stage, and nor does one a tenth over" with scenarios {
  with_two_stages(() => {
    write_warnings(["20:05,Main", "20:14,Main"])
    write_desk_runs(
      [(13, "91.9,"), (1, "-nan,"), (5, "91.9,"), (1, "92,")],
      [(11, "104.8,"), (1, "-Infinity,"), (8, "104.8,")],
    )
    result = run_with_readings([(12, "68,"), (1, "0.05,"), (7, "68,")], with_desks)
    expect result == CommandResult {
      stdout: """
        At 2027-07-09 20:20, for the next 5 minutes

        Home       Band     Latest  Average  Allowed  Limit
        Mill Lane  overall    68.0     68.0     65.0  evening: 65.0 dB over 15 min, 14 measured  OVER at any level
        Provisional, as readings are missing: Mill Lane overall

        Main
          On: The Lanterns, until 2027-07-09 23:00
          Curfew: 2027-07-09 23:00
          Cut: 3.0 dB below the limits
          Keep overall to: 62.0 dB at Mill Lane
          Desk overall: 88.9 dB steady, 88.9 dB at most
          Cleared by its desk: 2 minutes
          Another breach: a warning

        Dub Tent
          On: Lion Heart Sound, until 2027-07-09 23:00
          Curfew: 2027-07-09 23:00
          Keep overall to: 65.0 dB at Mill Lane
          Desk overall: 99.9 dB steady, 99.9 dB at most
          Another breach: a warning

        Incidents: 1
          2027-07-09 20:00 and still open, over for 19 minutes
            Limits: evening. Homes: Mill Lane
            Worst: 3.0 dB over evening at Mill Lane, 2027-07-09 20:00
            Playing: The Lanterns (Main), Lion Heart Sound (Dub Tent)

        Sanctions: 2
          2027-07-09 20:13 Main: a notice (warned at 2027-07-09 20:05)
          2027-07-09 20:19 Main: a 3.0 dB cut for the rest of the night (warned at 2027-07-09 20:14)

        Readings missing during acts: 1
          Mill Lane, overall: 1 minute

        """,
    }
  })
}

test "the home has the last word when every desk is within its share" with scenarios {
  with_two_stages(() => {
    write_warnings(["20:05,Main", "20:05,Dub Tent"])
    write_desk_runs([(12, "91.9,")], [(12, "99.9,")])
    result = run_with_readings([(12, "66,")], with_desks)
    expect result == CommandResult {
      stdout: """
        At 2027-07-09 20:12, for the next 5 minutes

        Home       Band     Latest  Average  Allowed  Limit
        Mill Lane  overall    66.0     66.0     65.0  evening: 65.0 dB over 15 min, 12 measured  OVER at any level

        Main
          On: The Lanterns, until 2027-07-09 23:00
          Curfew: 2027-07-09 23:00
          Keep overall to: 65.0 dB at Mill Lane
          Desk overall: 91.9 dB steady, 91.9 dB at most
          Another breach: a warning

        Dub Tent
          On: Lion Heart Sound, until 2027-07-09 23:00
          Curfew: 2027-07-09 23:00
          Keep overall to: 65.0 dB at Mill Lane
          Desk overall: 99.9 dB steady, 99.9 dB at most
          Another breach: a warning

        Incidents: 1
          2027-07-09 20:00 and still open, over for 12 minutes
            Limits: evening. Homes: Mill Lane
            Worst: 1.0 dB over evening at Mill Lane, 2027-07-09 20:00
            Playing: The Lanterns (Main), Lion Heart Sound (Dub Tent)

        Sanctions: 2
          2027-07-09 20:10 Main: a notice (warned at 2027-07-09 20:05)
          2027-07-09 20:10 Dub Tent: a notice (warned at 2027-07-09 20:05)

        Readings missing during acts: 0

        """,
    }
  })
}

test "desk readings without drops are a wrong option" with scenarios {
  with_two_stages(() => {
    write_desk_runs([(2, "90,")], [])
    expect run_with_readings([(2, "60,")], "--desks desks.csv")
      == refusal(2, "--desks needs --drops")
  })
}

test "desk readings are refused or left out as those at the homes are" with scenarios {
  with_two_stages(() => {
    write_desks("2027-07-09 19:59,Main,90,\n")
    expect run_with_readings([(2, "60,")], with_desks) == CommandResult {
      stdout: run_command("{all_files} --drops drops.csv").stdout,
      stderr: "allowance: left out 1 row of desk readings from outside the permit's dates\n",
    }

    write_desks("2027-07-09 20:00,Mill Lane,90,\n")
    expect run_command("{all_files} {with_desks}")
      == refusal(1, "desks.csv: the permit has no such stage, on line 2")

    write_desks("2027-07-09 20:00,Main,90,\n2027-07-09 20:00,Main,91,\n")
    expect run_command("{all_files} {with_desks}") == refusal(
      1,
      "desks.csv: an earlier row gives 90.0 dB overall for that stage and time, on line 3",
    )
  })
}

test "a meter may log each minute from the second that it was switched on" with scenarios {
  with_one_stage(() => {
    write_warnings(["20:04,Main"])
    write_readings(rows_for("Mill Lane", [(3, "62,"), (7, "70,")], ":40"))
    expect run_command(all_files) == CommandResult {
      stdout: """
        At 2027-07-09 20:10, for the next 5 minutes

        Home       Band     Latest  Average  Allowed  Limit
        Mill Lane  overall    70.0     68.8     65.0  evening: 65.0 dB over 15 min, 10 measured  OVER at any level

        Main
          On: The Lanterns, until 2027-07-09 23:00
          Curfew: 2027-07-09 23:00
          Keep overall to: 65.0 dB at Mill Lane
          Another breach: a warning

        Incidents: 1
          2027-07-09 20:03 and still open, over for 7 minutes
            Limits: evening. Homes: Mill Lane
            Worst: 3.8 dB over evening at Mill Lane, 2027-07-09 20:09
            Playing: The Lanterns (Main)

        Sanctions: 1
          2027-07-09 20:09 Main: a notice (warned at 2027-07-09 20:04)

        Readings missing during acts: 0

        """,
    }
  })
}

test "meters may differ in their seconds, fractions and offsets" with scenarios {
  with_one_stage(() => {
    write_permit(Draft { homes: [Home { name: "Mill Lane" }, Home { name: "Church Farm" }] })
    write_warnings([])
    in_utc = rows_for("Church Farm", [(2, "60,"), (1, "70,"), (1, "55,")], ":59.9Z")
    write_readings(
      in_utc.replace(" 20:", "T19:") + rows_for("Mill Lane", [(4, "60,")], ":01+01:00")
    )
    expect run_command(all_files) == CommandResult {
      stdout: """
        At 2027-07-09 20:04, for the next 5 minutes

        Home         Band     Latest  Average  Allowed  Limit
        Mill Lane    overall    60.0     60.0     66.8  evening: 65.0 dB over 15 min, 4 measured
        Church Farm  overall    55.0     64.9     65.0  evening: 65.0 dB over 15 min, 4 measured

        Main
          On: The Lanterns, until 2027-07-09 23:00
          Curfew: 2027-07-09 23:00
          Keep overall to: 66.8 dB at Mill Lane, 65.0 dB at Church Farm
          Another breach: a warning

        Incidents: 1
          2027-07-09 20:02 to 2027-07-09 20:03, over for 1 minute
            Limits: evening. Homes: Church Farm
            Worst: 1.1 dB over evening at Church Farm, 2027-07-09 20:02
            Playing: The Lanterns (Main)

        Sanctions: 0

        Readings missing during acts: 0

        """,
    }
  })
}

test "a report for a time with seconds is for the start of that minute" with scenarios {
  with_one_stage(() => {
    write_warnings([])
    write_readings(rows_for("Mill Lane", [(5, "60,"), (2, "80,")], ":10"))
    expect run_command("{all_files} --at 2027-07-09T20:05:59") == CommandResult {
      stdout: """
        At 2027-07-09 20:05, for the next 5 minutes

        Home       Band     Latest  Average  Allowed  Limit
        Mill Lane  overall    60.0     60.0     67.2  evening: 65.0 dB over 15 min, 5 measured

        Main
          On: The Lanterns, until 2027-07-09 23:00
          Curfew: 2027-07-09 23:00
          Keep overall to: 67.2 dB at Mill Lane
          Another breach: a warning

        Incidents: 0

        Sanctions: 0

        Readings missing during acts: 0

        """,
    }

    expect report_at("09T23:00:59").starts_with("At 2027-07-09 23:00,")
    expect run_command("{all_files} --at 2027-07-09T19:59:59")
      == refusal(2, "--at 2027-07-09T19:59:59 is outside the permit's dates")
  })
}

// Neither desk has a row for 20:08.
test "a desk's reading goes with the home's for the same minute" with scenarios {
  with_two_stages(() => {
    write_stage_times(two_acts.replace("Lion Heart Sound", "Lion Heart"))
    write_drops("Main,Mill Lane,30,\nDub Tent,Mill Lane,30,\n")
    write_warnings(["20:00,Main"])
    write_readings(rows_for("Mill Lane", [(10, "70.1,")], ":20"))
    rows = rows_for("Dub Tent", [(10, "100,")], ":05") + rows_for("Main", [(10, "85,")], ":55")
    kept = rows.lines().filter(row => not row.contains(" 20:08:"))
    write_desks("{kept.join("\n")}\n")
    expect run_command("{all_files} {with_desks}") == CommandResult {
      stdout: """
        At 2027-07-09 20:10, for the next 5 minutes

        Home       Band     Latest  Average  Allowed  Limit
        Mill Lane  overall    70.1     70.1     65.0  evening: 65.0 dB over 15 min, 10 measured  OVER at any level

        Main
          On: The Lanterns, until 2027-07-09 23:00
          Curfew: 2027-07-09 23:00
          Keep overall to: 65.0 dB at Mill Lane
          Desk overall: 91.9 dB steady, 91.9 dB at most
          Cleared by its desk: 3 minutes
          Another breach: a warning

        Dub Tent
          On: Lion Heart, until 2027-07-09 23:00
          Curfew: 2027-07-09 23:00
          Keep overall to: 65.0 dB at Mill Lane
          Desk overall: 91.9 dB steady, 91.9 dB at most
          Another breach: a warning

        Incidents: 1
          2027-07-09 20:00 and still open, over for 10 minutes
            Limits: evening. Homes: Mill Lane
            Worst: 5.1 dB over evening at Mill Lane, 2027-07-09 20:00
            Playing: The Lanterns (Main), Lion Heart (Dub Tent)

        Sanctions: 1
          2027-07-09 20:08 Main: a notice (warned at 2027-07-09 20:00)

        Readings missing during acts: 0

        """,
    }
  })
}

test "rows in one minute may agree, and a minute with none is missing" with scenarios {
  with_one_stage(() => {
    write_warnings([])
    write_readings("""
      2027-07-09 19:59:59,Mill Lane,90,
      2027-07-09 20:00:59,Mill Lane,60,
      2027-07-09 20:01:00,Mill Lane,64,
      2027-07-09 20:01:59,Mill Lane,64,
      2027-07-09 20:03:00,Mill Lane,66,
      """)
    expect run_command(all_files) == CommandResult {
      stdout: """
        At 2027-07-09 20:04, for the next 5 minutes

        Home       Band     Latest  Average  Allowed  Limit
        Mill Lane  overall    66.0     64.0     65.5  evening: 65.0 dB over 15 min, 3 measured
        Provisional, as readings are missing: Mill Lane overall

        Main
          On: The Lanterns, until 2027-07-09 23:00
          Curfew: 2027-07-09 23:00
          Keep overall to: 65.5 dB at Mill Lane
          Another breach: a warning

        Incidents: 0

        Sanctions: 0

        Readings missing during acts: 1
          Mill Lane, overall: 1 minute

        """,
      stderr: "allowance: left out 1 row of readings from outside the permit's dates\n",
    }
  })
}

test "a minute's average is rounded up" with scenarios {
  with_one_stage(() => {
    write_warnings([])
    write_readings("2027-07-09 20:00:10,Mill Lane,60,\n2027-07-09 20:00:40,Mill Lane,61,\n")
    expect run_command(all_files) == CommandResult {
      stdout: """
        At 2027-07-09 20:01, for the next 5 minutes

        Home       Band     Latest  Average  Allowed  Limit
        Mill Lane  overall    60.6     60.6     65.5  evening: 65.0 dB over 15 min, 1 measured

        Main
          On: The Lanterns, until 2027-07-09 23:00
          Curfew: 2027-07-09 23:00
          Keep overall to: 65.5 dB at Mill Lane
          Another breach: a warning

        Incidents: 0

        Sanctions: 0

        Readings missing during acts: 0

        """,
    }
  })
}

test "rows for the very same time that differ are a mistake, at a home or at a desk"
    with scenarios {
  with_two_stages(() => {
    write_readings("""
      2027-07-09 20:00:10,Mill Lane,60,
      2027-07-09 20:00:40,Mill Lane,62,
      2027-07-09 20:00:10.0,Mill Lane,61,
      """)
    expect run_command(all_files) == refusal(
      1,
      "readings.csv: an earlier row gives 60.0 dB overall for that home and time, on line 4",
    )

    rows = "2027-07-09 20:00:10,Main,90,\n2027-07-09T19:00:10.0009Z,Main,91,\n"
    write_desks(rows)
    expect run_with_readings([(1, "60,")], with_desks) == refusal(
      1,
      "desks.csv: an earlier row gives 90.0 dB overall for that stage and time, on line 3",
    )
  })
}

test "the stage times and the permit still need whole minutes" with scenarios {
  with_one_stage(() => {
    write_readings("2027-07-09 20:00:40,Mill Lane,60,\n")
    write_stage_times("Main,The Lanterns,2027-07-09 20:00:30,2027-07-09 23:00\n")
    expect run_command(all_files)
      == refusal(1, "stage-times.csv: 2027-07-09 20:00:30 isn't on a whole minute, on line 2")

    night = NightTerms { opens: "2027-07-09 20:00:30", curfew: "2027-07-09 23:00" }
    write_permit(Draft { nights: [night] })
    expect run_command(all_files)
      == refusal(1, "permit.json: 2027-07-09 20:00:30 isn't on a whole minute")
  })
}

test "a warning may have seconds, and a repeat buys no time" with scenarios {
  with_one_stage(() => {
    write_warnings(["20:02:00,Main", "20:04:30,Main"])
    expect run_with_readings([(10, "70,")]) == CommandResult {
      stdout: """
        At 2027-07-09 20:10, for the next 5 minutes

        Home       Band     Latest  Average  Allowed  Limit
        Mill Lane  overall    70.0     70.0     65.0  evening: 65.0 dB over 15 min, 10 measured  OVER at any level

        Main
          On: The Lanterns, until 2027-07-09 23:00
          Curfew: 2027-07-09 23:00
          Keep overall to: 65.0 dB at Mill Lane
          Another breach: a warning

        Incidents: 1
          2027-07-09 20:00 and still open, over for 10 minutes
            Limits: evening. Homes: Mill Lane
            Worst: 5.0 dB over evening at Mill Lane, 2027-07-09 20:00
            Playing: The Lanterns (Main)

        Sanctions: 1
          2027-07-09 20:07 Main: a notice (warned at 2027-07-09 20:02)

        Readings missing during acts: 0

        """,
    }
  })
}

// Its time is up at 20:09:30, so half of 20:09 may still be loud.
test "a stage that's warned partway through a minute loses none of its time" with scenarios {
  with_one_stage(() => {
    write_warnings(["20:04:30,Main"])
    expect run_with_readings([(10, "70,"), (5, "60,")]).stdout.contains("Sanctions: 0\n")
    expect run_with_readings([(15, "70,")]).stdout
      .contains("Sanctions: 1\n  2027-07-09 20:10 Main: a notice (warned at 2027-07-09 20:04)\n")

    told = "Another breach: a notice, from 2027-07-09 20:10 (warned at 2027-07-09 20:04)\n"
    for time in ["20:04", "20:04:45", "20:09:45"] { expect report_at("09T{time}").contains(told) }
    expect report_at("09T20:03:59").contains("Another breach: a warning\n")
  })
}

// Church Farm has no rows, and only Mill Lane has a limit on its bass.
test "a level that rests on missing readings is named as provisional" with scenarios {
  with_one_stage(() => {
    bass = DraftLimit { name: "evening bass", band: :bass, level: 62, homes: ["Mill Lane"] }
    homes: List<Home> = [Home { name: "Mill Lane" }, Home { name: "Church Farm" }]
    write_permit(Draft { homes, limits: [DraftLimit {}, bass] })
    result = run_with_readings([(10, "50,55"), (4, "69,55"), (1, ",55")], "--at 2027-07-09T20:15")
    expect result == CommandResult {
      stdout: """
        At 2027-07-09 20:15, for the next 5 minutes

        Home         Band     Latest  Average  Allowed  Limit
        Mill Lane    overall       -     63.7     63.8  evening: 65.0 dB over 15 min, 14 measured
        Mill Lane    bass       55.0     55.0     66.1  evening bass: 62.0 dB over 15 min, 15 measured
        Church Farm  overall       -        -     65.0  evening: 65.0 dB over 15 min, 0 measured
        Provisional, as readings are missing: Mill Lane overall, Church Farm overall

        Main
          On: The Lanterns, until 2027-07-09 23:00
          Curfew: 2027-07-09 23:00
          Keep overall to: 63.8 dB at Mill Lane, 65.0 dB at Church Farm
          Keep bass to: 66.1 dB at Mill Lane
          Another breach: a notice (warned at 2027-07-09 20:00)

        Incidents: 0

        Sanctions: 0

        Readings missing during acts: 16
          Church Farm, overall: 15 minutes
          Mill Lane, overall: 1 minute

        """,
    }

    once_in = run_with_readings([(10, "50,55"), (5, "69,55")]).stdout
    expect once_in.contains("Keep overall to: 61.5 dB at Mill Lane")
    expect once_in.contains("\nProvisional, as readings are missing: Church Farm overall\n")
  })
}

test "so is one whose gap is in a limit that the row doesn't name" with scenarios {
  with_one_stage(() => {
    short = DraftLimit { name: "short", level: 66, minutes: 3 }
    write_permit(Draft { limits: [DraftLimit {}, short] })
    write_warnings(["20:03:00.5,Main"])
    expect run_with_readings([(2, "60,"), (1, ","), (4, "60,")]) == CommandResult {
      stdout: """
        At 2027-07-09 20:07, for the next 5 minutes

        Home       Band     Latest  Average  Allowed  Limit
        Mill Lane  overall    60.0     60.0     66.0  short: 66.0 dB over 3 min, 3 measured
        Provisional, as readings are missing: Mill Lane overall

        Main
          On: The Lanterns, until 2027-07-09 23:00
          Curfew: 2027-07-09 23:00
          Keep overall to: 66.0 dB at Mill Lane
          Another breach: a notice, from 2027-07-09 20:09 (warned at 2027-07-09 20:03)

        Incidents: 0

        Sanctions: 0

        Readings missing during acts: 1
          Mill Lane, overall: 1 minute

        """,
    }
  })
}

// The limit lapses from 20:20 until 20:25.
test "a limit's average starts afresh when its hours begin again" with scenarios {
  with_one_stage(() => {
    long = DraftLimit { name: "long", level: 60, minutes: 20, from: "20:25", until: "20:20" }
    write_permit(Draft { limits: [long] })
    result = run_with_readings([(15, "40,"), (5, "65,"), (8, "40,"), (1, "60.1,"), (1, "40,")])
    expect result == CommandResult {
      stdout: """
        At 2027-07-09 20:30, for the next 5 minutes

        Home       Band     Latest  Average  Allowed  Limit
        Mill Lane  overall    40.0     53.3     62.5  long: 60.0 dB over 20 min, 5 measured

        Main
          On: The Lanterns, until 2027-07-09 23:00
          Curfew: 2027-07-09 23:00
          Keep overall to: 62.5 dB at Mill Lane
          Another breach: a notice (warned at 2027-07-09 20:00)

        Incidents: 0

        Sanctions: 0

        Readings missing during acts: 0

        """,
    }
  })
}

// Main's desk clears it from 20:05 until 20:14, and then has no readings.
fn run_after_losing_the_desk(last_at_home: Str) -> CommandResult {
  write_warnings(["20:00,Main"])
  write_desk_runs([(15, "80,"), (2, ",")], [(15, "108,"), (1, "70,"), (1, "103,")])
  run_with_readings([(15, "70,"), (1, "40,"), (1, last_at_home)], with_desks)
}

test "a lost desk reading doesn't sanction a stage for minutes that it was cleared of"
    with scenarios {
  with_two_stages(() => {
    expect run_after_losing_the_desk("65,") == CommandResult {
      stdout: """
        At 2027-07-09 20:17, for the next 5 minutes

        Home       Band     Latest  Average  Allowed  Limit
        Mill Lane  overall    65.0     69.5     65.0  evening: 65.0 dB over 15 min, 15 measured  OVER at any level

        Main
          On: The Lanterns, until 2027-07-09 23:00
          Curfew: 2027-07-09 23:00
          Keep overall to: 65.0 dB at Mill Lane
          Desk overall: 91.9 dB steady, 91.9 dB at most
          Cleared by its desk: 10 minutes
          Another breach: a notice (warned at 2027-07-09 20:00)

        Dub Tent
          On: Lion Heart Sound, until 2027-07-09 23:00
          Curfew: 2027-07-09 23:00
          Keep overall to: 65.0 dB at Mill Lane
          Desk overall: 99.9 dB steady, 99.9 dB at most
          Another breach: a warning

        Incidents: 1
          2027-07-09 20:00 and still open, over for 17 minutes
            Limits: evening. Homes: Mill Lane
            Worst: 5.0 dB over evening at Mill Lane, 2027-07-09 20:00
            Playing: The Lanterns (Main), Lion Heart Sound (Dub Tent)

        Sanctions: 0

        Readings missing during acts: 0

        """,
    }
  })
}

test "but it's no excuse for a minute that's above the limit itself" with scenarios {
  with_two_stages(() => {
    expect run_after_losing_the_desk("65.1,") == CommandResult {
      stdout: """
        At 2027-07-09 20:17, for the next 5 minutes

        Home       Band     Latest  Average  Allowed  Limit
        Mill Lane  overall    65.1     69.5     65.0  evening: 65.0 dB over 15 min, 15 measured  OVER at any level

        Main
          On: The Lanterns, until 2027-07-09 23:00
          Curfew: 2027-07-09 23:00
          Keep overall to: 65.0 dB at Mill Lane
          Desk overall: 91.9 dB steady, 91.9 dB at most
          Cleared by its desk: 10 minutes
          Another breach: a warning

        Dub Tent
          On: Lion Heart Sound, until 2027-07-09 23:00
          Curfew: 2027-07-09 23:00
          Keep overall to: 65.0 dB at Mill Lane
          Desk overall: 99.9 dB steady, 99.9 dB at most
          Another breach: a warning

        Incidents: 1
          2027-07-09 20:00 and still open, over for 17 minutes
            Limits: evening. Homes: Mill Lane
            Worst: 5.0 dB over evening at Mill Lane, 2027-07-09 20:00
            Playing: The Lanterns (Main), Lion Heart Sound (Dub Tent)

        Sanctions: 1
          2027-07-09 20:16 Main: a notice (warned at 2027-07-09 20:00)

        Readings missing during acts: 0

        """,
    }
  })
}

// The last row repeats an earlier one, and no row falls in 20:01.
test "readings at different times in one minute are averaged, at a home or at a desk"
    with scenarios {
  with_two_stages(() => {
    write_readings("""
      2027-07-09 20:00:00.1,Mill Lane,60.0,
      2027-07-09 20:00:59.9,Mill Lane,60.2,
      2027-07-09 20:02:00.1,Mill Lane,60,
      2027-07-09 20:02:30,Mill Lane,NaN,
      2027-07-09 20:02:59.9,Mill Lane,70,
      2027-07-09 20:02:00.100,Mill Lane,60.0,
      """)
    rows = "2027-07-09 20:00:00.1,Main,80,\n2027-07-09 20:00:59.9,Main,81,\n"
    write_desks(rows)
    expect run_command("{all_files} {with_desks}") == CommandResult {
      stdout: """
        At 2027-07-09 20:03, for the next 5 minutes

        Home       Band     Latest  Average  Allowed  Limit
        Mill Lane  overall    67.5     65.3     64.4  evening: 65.0 dB over 15 min, 2 measured
        Provisional, as readings are missing: Mill Lane overall

        Main
          On: The Lanterns, until 2027-07-09 23:00
          Curfew: 2027-07-09 23:00
          Keep overall to: 64.4 dB at Mill Lane
          Desk overall: 91.3 dB steady, 91.3 dB at most
          Another breach: a warning

        Dub Tent
          On: Lion Heart Sound, until 2027-07-09 23:00
          Curfew: 2027-07-09 23:00
          Keep overall to: 64.4 dB at Mill Lane
          Desk overall: 99.3 dB steady, 99.3 dB at most
          Another breach: a warning

        Incidents: 1
          2027-07-09 20:02 and still open, over for 1 minute
            Limits: evening. Homes: Mill Lane
            Worst: 0.3 dB over evening at Mill Lane, 2027-07-09 20:02
            Playing: The Lanterns (Main), Lion Heart Sound (Dub Tent)

        Sanctions: 0

        Readings missing during acts: 1
          Mill Lane, overall: 1 minute

        """,
    }
  })
}

// Rows at other seconds are added to the example's readings, and to its desks'.
test "the order of the rows never changes the report" (seed: u32) with scenarios {
  with_example(() => {
    var rng = random.new(seed), readings = example_file("readings.csv")
    var desks = "time,stage,overall,bass\n"
    for minute in 20..40 {
      for second in ["00.1", "30", "59.9"] {
        time = "2027-07-09 22:{minute}:{second}"
        readings.add("{time},Mill Lane,{60 + rng.below(15)},{55 + rng.below(15)}\n")
        desks.add("{time},Main,{80 + rng.below(14)},{["", "70", "75"][rng.below(3)]}\n")
      }
    }

    files = [("readings.csv", readings), ("desks.csv", desks)]
      + ["stage-times.csv", "warnings.csv", "drops.csv"].map(name => (name, example_file(name)))
    for (name, text) in files { write_file(name, text) }
    in_order = run_command("{all_files} {with_desks}")
    expect in_order.exit_code == 0

    for (name, text) in files {
      var lines = text.lines()
      rng.shuffle(edit lines[1..])
      write_file(name, lines.join("\n"))
    }

    expect run_command("{all_files} {with_desks}") == in_order
  })
}

test "a limit may end at 24:00, so an excess across midnight is one incident" with scenarios {
  with_one_stage(() => {
    write_permit(Draft {
      nights: [NightTerms { opens: "2027-07-09 20:00", curfew: "2027-07-10 01:00" }],
      ends: "2027-07-10 01:00",
      limits: [
        DraftLimit { until: "24:00" },
        DraftLimit { name: "late", level: 55, minutes: 5, from: "00:00", until: "01:00" },
      ],
    })

    write_stage_times("Main,The Lanterns,2027-07-09 23:50,2027-07-10 01:00\n")
    write_warnings([])
    rows = rows_for("Mill Lane", [(20, "70,")])
    write_readings(rows.replace("09 20:0", "09 23:5").replace("09 20:1", "10 00:0"))
    expect run_command(all_files) == CommandResult {
      stdout: """
        At 2027-07-10 00:10, for the next 5 minutes

        Home       Band     Latest  Average  Allowed  Limit
        Mill Lane  overall    70.0     70.0     55.0  late: 55.0 dB over 5 min, 5 measured  OVER at any level

        Main
          On: The Lanterns, until 2027-07-10 01:00
          Curfew: 2027-07-10 01:00
          Keep overall to: 55.0 dB at Mill Lane
          Another breach: a warning

        Incidents: 1
          2027-07-09 23:50 and still open, over for 20 minutes
            Limits: evening, late. Homes: Mill Lane
            Worst: 15.0 dB over late at Mill Lane, 2027-07-10 00:00
            Playing: The Lanterns (Main)

        Sanctions: 0

        Readings missing during acts: 0

        """,
    }
  })
}

// Main is warned first, but it isn't on until 20:10.
test "sanctions are listed in the order of their breaches, and not of their warnings"
    with scenarios {
  with_two_stages(() => {
    write_stage_times("""
      Main,The Lanterns,2027-07-09 20:10,2027-07-09 23:00
      Dub Tent,Lion Heart Sound,2027-07-09 20:00,2027-07-09 23:00
      """)
    write_warnings(["20:00,Main", "20:02,Dub Tent"])
    expect run_with_readings([(12, "70,")]) == CommandResult {
      stdout: """
        At 2027-07-09 20:12, for the next 5 minutes

        Home       Band     Latest  Average  Allowed  Limit
        Mill Lane  overall    70.0     70.0     65.0  evening: 65.0 dB over 15 min, 12 measured  OVER at any level

        Main
          On: The Lanterns, until 2027-07-09 23:00
          Curfew: 2027-07-09 23:00
          Keep overall to: 65.0 dB at Mill Lane
          Another breach: a warning

        Dub Tent
          On: Lion Heart Sound, until 2027-07-09 23:00
          Curfew: 2027-07-09 23:00
          Keep overall to: 65.0 dB at Mill Lane
          Another breach: a warning

        Incidents: 1
          2027-07-09 20:00 and still open, over for 12 minutes
            Limits: evening. Homes: Mill Lane
            Worst: 5.0 dB over evening at Mill Lane, 2027-07-09 20:00
            Playing: Lion Heart Sound (Dub Tent), The Lanterns (Main)

        Sanctions: 2
          2027-07-09 20:07 Dub Tent: a notice (warned at 2027-07-09 20:02)
          2027-07-09 20:10 Main: a notice (warned at 2027-07-09 20:00)

        Readings missing during acts: 0

        """,
    }
  })
}

test "an act can't start a fraction of a second into a minute" with scenarios {
  with_one_stage(() => {
    write_stage_times("Main,The Lanterns,2027-07-09 20:00:00.5,2027-07-09 23:00\n")
    write_warnings([])
    expect run_with_readings([(1, "60,")])
      == refusal(1, "stage-times.csv: 2027-07-09 20:00:00.5 isn't on a whole minute, on line 2")
  })
}

test "a night's cut lapses, but an earlier curfew and a warning last into the next night"
    with scenarios {
  with_one_stage(() => {
    write_permit(Draft {
      nights: [
        NightTerms { opens: "2027-07-09 20:00", curfew: "2027-07-09 23:00" },
        NightTerms { opens: "2027-07-10 20:00", curfew: "2027-07-10 23:00" },
      ],
      ends: "2027-07-10 23:00",
      limits: [DraftLimit { minutes: 3 }],
      response_minutes: 1,
      steps: [
        drafts.cut_for_the_night,
        :earlier_curfew(EarlierCurfew { minutes: 30, lasts: :festival }),
        :shutdown(Shutdown { lasts: :night }),
      ],
    })

    write_stage_times("""
      Main,The Lanterns,2027-07-09 20:00,2027-07-09 20:10
      Main,Roots Assembly,2027-07-10 20:00,2027-07-10 23:00
      """)
    write_warnings(["20:00,Main", "20:05,Main", "20:08,Main"])
    first_night = rows_for("Mill Lane", [(2, "70,"), (3, "40,"), (2, "70,"), (3, "40,")])
    second_night = rows_for("Mill Lane", [(3, "60,")]).replace("07-09", "07-10")
    write_readings(first_night + second_night)
    expect run_command(all_files) == CommandResult {
      stdout: """
        At 2027-07-10 20:03, for the next 5 minutes

        Home       Band     Latest  Average  Allowed  Limit
        Mill Lane  overall    60.0     60.0     65.0  evening: 65.0 dB over 3 min, 3 measured

        Main
          On: Roots Assembly, until 2027-07-10 23:00
          Curfew: 2027-07-10 22:30, 30 minutes early
          Past the curfew: Roots Assembly, until 2027-07-10 23:00
          Keep overall to: 65.0 dB at Mill Lane
          Another breach: a shutdown for the rest of the night (warned at 2027-07-09 20:08)

        Incidents: 2
          2027-07-09 20:00 to 2027-07-09 20:04, over for 4 minutes
            Limits: evening. Homes: Mill Lane
            Worst: 5.0 dB over evening at Mill Lane, 2027-07-09 20:00
            Playing: The Lanterns (Main)
          2027-07-09 20:05 to 2027-07-09 20:09, over for 4 minutes
            Limits: evening. Homes: Mill Lane
            Worst: 3.3 dB over evening at Mill Lane, 2027-07-09 20:06
            Playing: The Lanterns (Main)

        Sanctions: 2
          2027-07-09 20:01 Main: a 3.0 dB cut for the rest of the night (warned at 2027-07-09 20:00)
          2027-07-09 20:06 Main: a curfew 30 minutes earlier for the rest of the festival (warned at 2027-07-09 20:05)

        Readings missing during acts: 0

        """,
    }
  })
}

test "an excess and a time to respond run on as the clocks go back" with scenarios {
  with_one_stage(() => {
    write_permit(Draft {
      nights: [NightTerms { opens: "2027-10-31 01:55+01:00", curfew: "2027-10-31 03:00" }],
      ends: "2027-10-31 03:00",
      limits: [DraftLimit { name: "late", level: 55, minutes: 5, from: "23:00", until: "03:00" }],
    })

    write_stage_times("Main,The Lanterns,2027-10-31 01:55+01:00,2027-10-31 03:00\n")
    write_warnings(["01:57+01:00,Main"], day: "2027-10-31")
    var rows = ""
    for minute in 55..60 { rows.add("2027-10-31 01:{minute}+01:00,Mill Lane,58,\n") }
    for minute in 0..5 { rows.add("2027-10-31 01:0{minute}+00:00,Mill Lane,58,\n") }
    write_readings(rows)
    expect run_command(all_files) == CommandResult {
      stdout: """
        At 2027-10-31 01:05+00:00, for the next 5 minutes

        Home       Band     Latest  Average  Allowed  Limit
        Mill Lane  overall    58.0     58.0     55.0  late: 55.0 dB over 5 min, 5 measured  OVER at any level

        Main
          On: The Lanterns, until 2027-10-31 03:00
          Curfew: 2027-10-31 03:00
          Keep overall to: 55.0 dB at Mill Lane
          Another breach: a warning

        Incidents: 1
          2027-10-31 01:55+01:00 and still open, over for 10 minutes
            Limits: late. Homes: Mill Lane
            Worst: 3.0 dB over late at Mill Lane, 2027-10-31 01:55+01:00
            Playing: The Lanterns (Main)

        Sanctions: 1
          2027-10-31 01:02+00:00 Main: a notice (warned at 2027-10-31 01:57+01:00)

        Readings missing during acts: 0

        """,
    }
  })
}

test "an excess with nobody playing is an incident, up to the end of the permit" with scenarios {
  with_one_stage(() => {
    write_permit(Draft {
      nights: [NightTerms { opens: "2027-07-09 20:00", curfew: "2027-07-09 20:03" }],
      ends: "2027-07-09 20:06",
    })

    write_stage_times("Main,The Lanterns,2027-07-09 20:00,2027-07-09 20:03\n")
    write_warnings([])
    expect run_with_readings([(3, "60,"), (3, "75,")]) == CommandResult {
      stdout: """
        At 2027-07-09 20:06, for the next 5 minutes

        No limit applies.

        Main
          No more acts
          Curfew: 2027-07-09 20:03. The stage has to be silent.
          Another breach: a warning

        Incidents: 1
          2027-07-09 20:03 to the end of the permit, over for 3 minutes
            Limits: evening. Homes: Mill Lane
            Worst: 7.2 dB over evening at Mill Lane, 2027-07-09 20:05
            Playing: nobody

        Sanctions: 0

        Readings missing during acts: 0

        """,
    }
  })
}

test "columns may be in any order, extra ones are ignored, and cells may be quoted" with scenarios {
  with_one_stage(() => {
    write_stage_times("Main,\"Roots, Rock\",2027-07-09 20:00,2027-07-09 23:00\n")
    write_file("warnings.csv", "stage,note,time\nMain,\"by radio, twice\",2027-07-09 20:03\n")
    var readings = "bass,overall,home,battery,time\n"
    for minute in 0..5 { readings.add(",60,Mill Lane,98,2027-07-09 20:0{minute}\n") }
    write_file("readings.csv", readings)
    expect run_command(all_files) == CommandResult {
      stdout: """
        At 2027-07-09 20:05, for the next 5 minutes

        Home       Band     Latest  Average  Allowed  Limit
        Mill Lane  overall    60.0     60.0     67.2  evening: 65.0 dB over 15 min, 5 measured

        Main
          On: Roots, Rock, until 2027-07-09 23:00
          Curfew: 2027-07-09 23:00
          Keep overall to: 67.2 dB at Mill Lane
          Another breach: a notice, from 2027-07-09 20:08 (warned at 2027-07-09 20:03)

        Incidents: 0

        Sanctions: 0

        Readings missing during acts: 0

        """,
    }
  })
}

test "a limit can't start at 24:00" with scenarios {
  with_one_stage(() => {
    late = DraftLimit { name: "late", level: 55, minutes: 5, from: "24:00", until: "02:00" }
    write_permit(Draft { limits: [late] })
    write_warnings([])
    expect run_with_readings([(1, "60,")])
      == refusal(1, `permit.json: "limits[0].from": must be a time of day, such as 09:30`)
  })
}

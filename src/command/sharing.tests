// The levels that stages are given for their desks, with --drops.
import server/scenarios { CommandResult, run_command }
import ../drafts { Draft, DraftLimit }
import ../terms { Home, Shutdown }
import ./scenes {
  all_files, refusal, rows_for, run_with_readings, two_acts, two_drops, with_two_stages,
  write_drops, write_permit, write_readings, write_stage_times, write_warnings,
}

test "two stages share a level, each at its own desk" with scenarios {
  with_two_stages(() => {
    result = run_with_readings([(15, "45,")], "--drops drops.csv")
    expect result == CommandResult {
      stdout: """
        At 2027-07-09 20:15, for the next 5 minutes

        Home       Band     Latest  Average  Allowed  Limit
        Mill Lane  overall    45.0     45.0     69.7  evening: 65.0 dB over 15 min, 15 measured

        Main
          On: The Lanterns, until 2027-07-09 23:00
          Curfew: 2027-07-09 23:00
          Keep overall to: 69.7 dB at Mill Lane
          Desk overall: 91.9 dB steady, 96.6 dB at most
          Another breach: a warning

        Dub Tent
          On: Lion Heart Sound, until 2027-07-09 23:00
          Curfew: 2027-07-09 23:00
          Keep overall to: 69.7 dB at Mill Lane
          Desk overall: 99.9 dB steady, 104.6 dB at most
          Another breach: a warning

        Incidents: 0

        Sanctions: 0

        Readings missing during acts: 0

        """,
    }
  })
}

test "a stage has a share if its act starts within the coming minutes" with scenarios {
  with_two_stages(() => {
    write_permit(Draft {
      stages: ["Main", "Dub Tent", "Yard"],
      homes: [
        Home { name: "Mill Lane" },
        Home { name: "Church Farm", hears: ["Dub Tent", "Yard"] },
      ],
      limits: [
        DraftLimit { until: "20:18" },
        DraftLimit { name: "late", level: 55, minutes: 5, from: "20:18" },
        DraftLimit { name: "bass", band: :bass, level: 62, homes: ["Church Farm"] },
      ],
    })

    write_stage_times("""
      Main,The Lanterns,2027-07-09 20:00,2027-07-09 23:00
      Dub Tent,Lion Heart Sound,2027-07-09 20:19,2027-07-09 23:00
      Yard,Selector Joy,2027-07-09 20:20,2027-07-09 23:00
      """)
    write_drops("""
      Main,Mill Lane,35.5,
      Dub Tent,Mill Lane,45,
      Yard,Mill Lane,40,
      Dub Tent,Church Farm,40,33
      Yard,Church Farm,42,36
      """)
    rows = rows_for("Church Farm", [(15, "50,58")]) + rows_for("Mill Lane", [(15, "60,")])
    write_readings(rows)
    expect run_command("{all_files} --drops drops.csv") == CommandResult {
      stdout: """
        At 2027-07-09 20:15, for the next 5 minutes

        Home         Band     Latest  Average  Allowed  Limit
        Mill Lane    overall    60.0        -     55.0  late: 55.0 dB over 5 min, 0 measured
        Church Farm  overall    50.0        -     55.0  late: 55.0 dB over 5 min, 0 measured
        Church Farm  bass       58.0     58.0     65.4  bass: 62.0 dB over 15 min, 15 measured

        Main
          On: The Lanterns, until 2027-07-09 23:00
          Curfew: 2027-07-09 23:00
          Keep overall to: 55.0 dB at Mill Lane
          Desk overall: 87.4 dB steady, 87.4 dB at most
          Another breach: a warning

        Dub Tent
          Next: Lion Heart Sound, at 2027-07-09 20:19
          Curfew: 2027-07-09 23:00
          Keep overall to: 55.0 dB at Mill Lane, 55.0 dB at Church Farm
          Keep bass to: 65.4 dB at Church Farm
          Desk overall: 95.0 dB steady, 95.0 dB at most
          Desk bass: 95.0 dB steady, 98.4 dB at most
          Another breach: a warning

        Yard
          Next: Selector Joy, at 2027-07-09 20:20
          Curfew: 2027-07-09 23:00
          Keep overall to: 55.0 dB at Mill Lane, 55.0 dB at Church Farm
          Keep bass to: 65.4 dB at Church Farm
          Another breach: a warning

        Incidents: 0

        Sanctions: 0

        Readings missing during acts: 0

        """,
    }
  })
}

test "a cut comes off a stage's share, and a stage that's shut down has none" with scenarios {
  with_two_stages(() => {
    write_permit(Draft {
      stages: ["Main", "Dub Tent", "Yard"],
      response_minutes: 1,
      steps: [drafts.cut_for_the_night, :shutdown(Shutdown { lasts: :night })],
    })

    write_stage_times("{two_acts}Yard,Selector Joy,2027-07-09 20:00,2027-07-09 23:00\n")
    write_drops("{two_drops}Yard,Mill Lane,41,\n")
    write_warnings(["20:00,Main", "20:00,Dub Tent", "20:02,Dub Tent"])
    result = run_with_readings([(5, "68,"), (15, "50,")], "--drops drops.csv")
    expect result == CommandResult {
      stdout: """
        At 2027-07-09 20:20, for the next 5 minutes

        Home       Band     Latest  Average  Allowed  Limit
        Mill Lane  overall    50.0     50.0     69.6  evening: 65.0 dB over 15 min, 15 measured

        Main
          On: The Lanterns, until 2027-07-09 23:00
          Curfew: 2027-07-09 23:00
          Cut: 3.0 dB below the limits
          Keep overall to: 62.0 dB at Mill Lane
          Desk overall: 88.9 dB steady, 88.9 dB at most
          Another breach: a warning

        Dub Tent
          On: Lion Heart Sound, until 2027-07-09 23:00
          Curfew: 2027-07-09 20:04, 176 minutes early. The stage has to be silent.
          Past the curfew: Lion Heart Sound, until 2027-07-09 23:00
          Cut: 3.0 dB below the limits
          Another breach: a warning

        Yard
          On: Selector Joy, until 2027-07-09 23:00
          Curfew: 2027-07-09 23:00
          Keep overall to: 69.6 dB at Mill Lane
          Desk overall: 102.9 dB steady, 107.5 dB at most
          Another breach: a warning

        Incidents: 1
          2027-07-09 20:00 to 2027-07-09 20:10, over for 10 minutes
            Limits: evening. Homes: Mill Lane
            Worst: 3.0 dB over evening at Mill Lane, 2027-07-09 20:00
            Playing: The Lanterns (Main), Lion Heart Sound (Dub Tent), Selector Joy (Yard)

        Sanctions: 3
          2027-07-09 20:01 Main: a 3.0 dB cut for the rest of the night (warned at 2027-07-09 20:00)
          2027-07-09 20:01 Dub Tent: a 3.0 dB cut for the rest of the night (warned at 2027-07-09 20:00)
          2027-07-09 20:03 Dub Tent: a shutdown for the rest of the night (warned at 2027-07-09 20:02)

        Readings missing during acts: 0

        """,
    }
  })
}

test "drops that leave out a stage are refused" with scenarios {
  with_two_stages(() => {
    write_drops("Main,Mill Lane,30,\n")
    expect run_with_readings([(2, "60,")], "--drops drops.csv")
      == refusal(1, "drops.csv: there's no row for Dub Tent at Mill Lane")
  })
}

// Times that have seconds, in the files and in --at.
import server/scenarios { CommandResult, run_command }
import ../drafts { Draft }
import ../terms { Home, NightTerms }
import ./scenes {
  all_files, refusal, report_at, rows_for, run_with_readings, two_acts, with_desks, with_one_stage,
  with_two_stages, write_desks, write_drops, write_permit, write_readings, write_stage_times,
  write_warnings,
}

test "a meter may log each minute from the second that it was switched on" with scenarios {
  with_one_stage(() => {
    write_warnings(["20:04,Main"])
    write_readings(rows_for("Mill Lane", [(3, "62,"), (7, "70,")], ":40"))
    expect run_command(all_files) == CommandResult {
      stdout: """
        At 2027-07-09 20:10, for the next 5 minutes

        Home       Band     Latest  Average  Allowed  Limit
        Mill Lane  overall    70.0     68.8     65.0  evening: 65.0 dB over 15 min, 10 measured  OVER at any level

        Main
          On: The Lanterns, until 2027-07-09 23:00
          Curfew: 2027-07-09 23:00
          Keep overall to: 65.0 dB at Mill Lane
          Another breach: a warning

        Incidents: 1
          2027-07-09 20:03 and still open, over for 7 minutes
            Limits: evening. Homes: Mill Lane
            Worst: 3.8 dB over evening at Mill Lane, 2027-07-09 20:09
            Playing: The Lanterns (Main)

        Sanctions: 1
          2027-07-09 20:09 Main: a notice (warned at 2027-07-09 20:04)

        Readings missing during acts: 0

        """,
    }
  })
}

test "meters may differ in their seconds, fractions and offsets" with scenarios {
  with_one_stage(() => {
    write_permit(Draft { homes: [Home { name: "Mill Lane" }, Home { name: "Church Farm" }] })
    write_warnings([])
    in_utc = rows_for("Church Farm", [(2, "60,"), (1, "70,"), (1, "55,")], ":59.9Z")
    write_readings(
      in_utc.replace(" 20:", "T19:") + rows_for("Mill Lane", [(4, "60,")], ":01+01:00")
    )
    expect run_command(all_files) == CommandResult {
      stdout: """
        At 2027-07-09 20:04, for the next 5 minutes

        Home         Band     Latest  Average  Allowed  Limit
        Mill Lane    overall    60.0     60.0     66.8  evening: 65.0 dB over 15 min, 4 measured
        Church Farm  overall    55.0     64.9     65.0  evening: 65.0 dB over 15 min, 4 measured

        Main
          On: The Lanterns, until 2027-07-09 23:00
          Curfew: 2027-07-09 23:00
          Keep overall to: 66.8 dB at Mill Lane, 65.0 dB at Church Farm
          Another breach: a warning

        Incidents: 1
          2027-07-09 20:02 to 2027-07-09 20:03, over for 1 minute
            Limits: evening. Homes: Church Farm
            Worst: 1.1 dB over evening at Church Farm, 2027-07-09 20:02
            Playing: The Lanterns (Main)

        Sanctions: 0

        Readings missing during acts: 0

        """,
    }
  })
}

// Neither desk has a row for 20:08.
test "a desk's reading goes with the home's for the same minute" with scenarios {
  with_two_stages(() => {
    write_stage_times(two_acts.replace("Lion Heart Sound", "Lion Heart"))
    write_drops("Main,Mill Lane,30,\nDub Tent,Mill Lane,30,\n")
    write_warnings(["20:00,Main"])
    write_readings(rows_for("Mill Lane", [(10, "70.1,")], ":20"))
    rows = rows_for("Dub Tent", [(10, "100,")], ":05") + rows_for("Main", [(10, "85,")], ":55")
    kept = rows.lines().filter(row => not row.contains(" 20:08:"))
    write_desks("{kept.join("\n")}\n")
    expect run_command("{all_files} {with_desks}") == CommandResult {
      stdout: """
        At 2027-07-09 20:10, for the next 5 minutes

        Home       Band     Latest  Average  Allowed  Limit
        Mill Lane  overall    70.1     70.1     65.0  evening: 65.0 dB over 15 min, 10 measured  OVER at any level

        Main
          On: The Lanterns, until 2027-07-09 23:00
          Curfew: 2027-07-09 23:00
          Keep overall to: 65.0 dB at Mill Lane
          Desk overall: 91.9 dB steady, 91.9 dB at most
          Cleared by its desk: 3 minutes
          Another breach: a warning

        Dub Tent
          On: Lion Heart, until 2027-07-09 23:00
          Curfew: 2027-07-09 23:00
          Keep overall to: 65.0 dB at Mill Lane
          Desk overall: 91.9 dB steady, 91.9 dB at most
          Another breach: a warning

        Incidents: 1
          2027-07-09 20:00 and still open, over for 10 minutes
            Limits: evening. Homes: Mill Lane
            Worst: 5.1 dB over evening at Mill Lane, 2027-07-09 20:00
            Playing: The Lanterns (Main), Lion Heart (Dub Tent)

        Sanctions: 1
          2027-07-09 20:08 Main: a notice (warned at 2027-07-09 20:00)

        Readings missing during acts: 0

        """,
    }
  })
}

test "a report for a time with seconds is for the start of that minute" with scenarios {
  with_one_stage(() => {
    write_warnings([])
    write_readings(rows_for("Mill Lane", [(5, "60,"), (2, "80,")], ":10"))
    expect run_command("{all_files} --at 2027-07-09T20:05:59") == CommandResult {
      stdout: """
        At 2027-07-09 20:05, for the next 5 minutes

        Home       Band     Latest  Average  Allowed  Limit
        Mill Lane  overall    60.0     60.0     67.2  evening: 65.0 dB over 15 min, 5 measured

        Main
          On: The Lanterns, until 2027-07-09 23:00
          Curfew: 2027-07-09 23:00
          Keep overall to: 67.2 dB at Mill Lane
          Another breach: a warning

        Incidents: 0

        Sanctions: 0

        Readings missing during acts: 0

        """,
    }

    expect report_at("09T23:00:59").starts_with("At 2027-07-09 23:00,")
    expect run_command("{all_files} --at 2027-07-09T19:59:59")
      == refusal(2, "--at 2027-07-09T19:59:59 is outside the permit's dates")
  })
}

test "the stage times and the permit need whole minutes" with scenarios {
  with_one_stage(() => {
    write_readings("2027-07-09 20:00:40,Mill Lane,60,\n")
    write_stage_times("Main,The Lanterns,2027-07-09 20:00:30,2027-07-09 23:00\n")
    expect run_command(all_files)
      == refusal(1, "stage-times.csv: 2027-07-09 20:00:30 isn't on a whole minute, on line 2")

    night = NightTerms { opens: "2027-07-09 20:00:30", curfew: "2027-07-09 23:00" }
    write_permit(Draft { nights: [night] })
    expect run_command(all_files)
      == refusal(1, "permit.json: 2027-07-09 20:00:30 isn't on a whole minute")
  })
}

test "an act can't start a fraction of a second into a minute" with scenarios {
  with_one_stage(() => {
    write_stage_times("Main,The Lanterns,2027-07-09 20:00:00.5,2027-07-09 23:00\n")
    write_warnings([])
    expect run_with_readings([(1, "60,")])
      == refusal(1, "stage-times.csv: 2027-07-09 20:00:00.5 isn't on a whole minute, on line 2")
  })
}

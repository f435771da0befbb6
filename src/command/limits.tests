// Averages and incidents where a limit's hours, or the permit's dates, begin and end.
import server/scenarios { CommandResult, run_command }
import ../drafts { Draft, DraftLimit }
import ../terms { NightTerms }
import ./scenes {
  all_files, refusal, report_at, rows_for, run_with_readings, with_example, with_one_stage,
  write_permit, write_readings, write_stage_times, write_warnings,
}

// The limit lapses from 20:20 until 20:25.
test "a limit's average starts afresh when its hours begin again" with scenarios {
  with_one_stage(() => {
    long = DraftLimit { name: "long", level: 60, minutes: 20, from: "20:25", until: "20:20" }
    write_permit(Draft { limits: [long] })
    result = run_with_readings([(15, "40,"), (5, "65,"), (8, "40,"), (1, "60.1,"), (1, "40,")])
    expect result == CommandResult {
      stdout: """
        At 2027-07-09 20:30, for the next 5 minutes

        Home       Band     Latest  Average  Allowed  Limit
        Mill Lane  overall    40.0     53.3     62.5  long: 60.0 dB over 20 min, 5 measured

        Main
          On: The Lanterns, until 2027-07-09 23:00
          Curfew: 2027-07-09 23:00
          Keep overall to: 62.5 dB at Mill Lane
          Another breach: a notice (warned at 2027-07-09 20:00)

        Incidents: 0

        Sanctions: 0

        Readings missing during acts: 0

        """,
    }
  })
}

test "a limit may end at 24:00, so an excess across midnight is one incident" with scenarios {
  with_one_stage(() => {
    write_permit(Draft {
      nights: [NightTerms { opens: "2027-07-09 20:00", curfew: "2027-07-10 01:00" }],
      ends: "2027-07-10 01:00",
      limits: [
        DraftLimit { until: "24:00" },
        DraftLimit { name: "late", level: 55, minutes: 5, from: "00:00", until: "01:00" },
      ],
    })

    write_stage_times("Main,The Lanterns,2027-07-09 23:50,2027-07-10 01:00\n")
    write_warnings([])
    rows = rows_for("Mill Lane", [(20, "70,")])
    write_readings(rows.replace("09 20:0", "09 23:5").replace("09 20:1", "10 00:0"))
    expect run_command(all_files) == CommandResult {
      stdout: """
        At 2027-07-10 00:10, for the next 5 minutes

        Home       Band     Latest  Average  Allowed  Limit
        Mill Lane  overall    70.0     70.0     55.0  late: 55.0 dB over 5 min, 5 measured  OVER at any level

        Main
          On: The Lanterns, until 2027-07-10 01:00
          Curfew: 2027-07-10 01:00
          Keep overall to: 55.0 dB at Mill Lane
          Another breach: a warning

        Incidents: 1
          2027-07-09 23:50 and still open, over for 20 minutes
            Limits: evening, late. Homes: Mill Lane
            Worst: 15.0 dB over late at Mill Lane, 2027-07-10 00:00
            Playing: The Lanterns (Main)

        Sanctions: 0

        Readings missing during acts: 0

        """,
    }
  })
}

test "a limit can't start at 24:00" with scenarios {
  with_one_stage(() => {
    late = DraftLimit { name: "late", level: 55, minutes: 5, from: "24:00", until: "02:00" }
    write_permit(Draft { limits: [late] })
    write_warnings([])
    expect run_with_readings([(1, "60,")])
      == refusal(1, `permit.json: "limits[0].from": must be a time of day, such as 09:30`)
  })
}

test "an excess and a time to respond run on as the clocks go back" with scenarios {
  with_one_stage(() => {
    write_permit(Draft {
      nights: [NightTerms { opens: "2027-10-31 01:55+01:00", curfew: "2027-10-31 03:00" }],
      ends: "2027-10-31 03:00",
      limits: [DraftLimit { name: "late", level: 55, minutes: 5, from: "23:00", until: "03:00" }],
    })

    write_stage_times("Main,The Lanterns,2027-10-31 01:55+01:00,2027-10-31 03:00\n")
    write_warnings(["01:57+01:00,Main"], day: "2027-10-31")
    var rows = ""
    for minute in 55..60 { rows.add("2027-10-31 01:{minute}+01:00,Mill Lane,58,\n") }
    for minute in 0..5 { rows.add("2027-10-31 01:0{minute}+00:00,Mill Lane,58,\n") }
    write_readings(rows)
    expect run_command(all_files) == CommandResult {
      stdout: """
        At 2027-10-31 01:05+00:00, for the next 5 minutes

        Home       Band     Latest  Average  Allowed  Limit
        Mill Lane  overall    58.0     58.0     55.0  late: 55.0 dB over 5 min, 5 measured  OVER at any level

        Main
          On: The Lanterns, until 2027-10-31 03:00
          Curfew: 2027-10-31 03:00
          Keep overall to: 55.0 dB at Mill Lane
          Another breach: a warning

        Incidents: 1
          2027-10-31 01:55+01:00 and still open, over for 10 minutes
            Limits: late. Homes: Mill Lane
            Worst: 3.0 dB over late at Mill Lane, 2027-10-31 01:55+01:00
            Playing: The Lanterns (Main)

        Sanctions: 1
          2027-10-31 01:02+00:00 Main: a notice (warned at 2027-10-31 01:57+01:00)

        Readings missing during acts: 0

        """,
    }
  })
}

test "no incident is shown as open once the permit has ended" with scenarios {
  with_example(() => {
    write_readings("2027-07-11 01:58,Mill Lane,80,\n")
    expect report_at("11T01:59").contains("01:58 and still open, over for 1 minute\n")
    expect report_at("11T02:00").contains("01:58 to the end of the permit, over for 1 minute\n")
    expect not report_at("11T02:00").contains("Kept open")
  })
}

test "an excess with nobody playing is an incident, up to the end of the permit" with scenarios {
  with_one_stage(() => {
    write_permit(Draft {
      nights: [NightTerms { opens: "2027-07-09 20:00", curfew: "2027-07-09 20:03" }],
      ends: "2027-07-09 20:06",
    })

    write_stage_times("Main,The Lanterns,2027-07-09 20:00,2027-07-09 20:03\n")
    write_warnings([])
    expect run_with_readings([(3, "60,"), (3, "75,")]) == CommandResult {
      stdout: """
        At 2027-07-09 20:06, for the next 5 minutes

        No limit applies.

        Main
          No more acts
          Curfew: 2027-07-09 20:03. The stage has to be silent.
          Another breach: a warning

        Incidents: 1
          2027-07-09 20:03 to the end of the permit, over for 3 minutes
            Limits: evening. Homes: Mill Lane
            Worst: 7.2 dB over evening at Mill Lane, 2027-07-09 20:05
            Playing: nobody

        Sanctions: 0

        Readings missing during acts: 0

        """,
    }
  })
}

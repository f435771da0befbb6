// Which rows and cells are read, which are missing, and how a minute's rows are averaged.
import random
import server/scenarios { CommandResult, run_command, write_file }
import ./scenes {
  all_files, example_file, refusal, run_with_readings, with_desks, with_example, with_one_stage,
  with_two_stages, write_desks, write_readings, write_stage_times, write_warnings,
}

test "columns may be in any order, extra ones are ignored, and cells may be quoted" with scenarios {
  with_one_stage(() => {
    write_stage_times("Main,\"Roots, Rock\",2027-07-09 20:00,2027-07-09 23:00\n")
    write_file("warnings.csv", "stage,note,time\nMain,\"by radio, twice\",2027-07-09 20:03\n")
    var readings = "bass,overall,home,battery,time\n"
    for minute in 0..5 { readings.add(",60,Mill Lane,98,2027-07-09 20:0{minute}\n") }
    write_file("readings.csv", readings)
    expect run_command(all_files) == CommandResult {
      stdout: """
        At 2027-07-09 20:05, for the next 5 minutes

        Home       Band     Latest  Average  Allowed  Limit
        Mill Lane  overall    60.0     60.0     67.2  evening: 65.0 dB over 15 min, 5 measured

        Main
          On: Roots, Rock, until 2027-07-09 23:00
          Curfew: 2027-07-09 23:00
          Keep overall to: 67.2 dB at Mill Lane
          Another breach: a notice, from 2027-07-09 20:08 (warned at 2027-07-09 20:03)

        Incidents: 0

        Sanctions: 0

        Readings missing during acts: 0

        """,
    }
  })
}

// Rows at other seconds are added to the example's readings, and to its desks'.
test "the order of the rows never changes the report" (seed: u32) with scenarios {
  with_example(() => {
    var rng = random.new(seed), readings = example_file("readings.csv")
    var desks = "time,stage,overall,bass\n"
    for minute in 20..40 {
      for second in ["00.1", "30", "59.9"] {
        time = "2027-07-09 22:{minute}:{second}"
        readings.add("{time},Mill Lane,{60 + rng.below(15)},{55 + rng.below(15)}\n")
        desks.add("{time},Main,{80 + rng.below(14)},{["", "70", "75"][rng.below(3)]}\n")
      }
    }

    files = [("readings.csv", readings), ("desks.csv", desks)]
      + ["stage-times.csv", "warnings.csv", "drops.csv"].map(name => (name, example_file(name)))
    for (name, text) in files { write_file(name, text) }
    in_order = run_command("{all_files} {with_desks}")
    expect in_order.exit_code == 0

    for (name, text) in files {
      var lines = text.lines()
      rng.shuffle(edit lines[1..])
      write_file(name, lines.join("\n"))
    }

    expect run_command("{all_files} {with_desks}") == in_order
  })
}

test "readings that are left out are mentioned" with scenarios {
  with_example(() => {
    write_file("readings.csv", example_file("readings.csv") + "2072-07-09 23:15,Mill Lane,90,90\n")
    expect run_command(all_files) == CommandResult {
      stdout: example_file("report.txt"),
      stderr: "allowance: left out 1 row of readings from outside the permit's dates\n",
    }
  })
}

test "desk readings are refused or left out as those at the homes are" with scenarios {
  with_two_stages(() => {
    write_desks("2027-07-09 19:59,Main,90,\n")
    expect run_with_readings([(2, "60,")], with_desks) == CommandResult {
      stdout: run_command("{all_files} --drops drops.csv").stdout,
      stderr: "allowance: left out 1 row of desk readings from outside the permit's dates\n",
    }

    write_desks("2027-07-09 20:00,Mill Lane,90,\n")
    expect run_command("{all_files} {with_desks}")
      == refusal(1, "desks.csv: the permit has no such stage, on line 2")

    write_desks("2027-07-09 20:00,Main,90,\n2027-07-09 20:00,Main,91,\n")
    expect run_command("{all_files} {with_desks}") == refusal(
      1,
      "desks.csv: an earlier row gives 90.0 dB overall for that stage and time, on line 3",
    )
  })
}

test "a meter that dies and logs 0.1 isn't taken for silence" with scenarios {
  with_one_stage(() => {
    write_warnings([])
    result = run_with_readings([(15, "68,"), (10, "0.1,")])
    expect result == CommandResult {
      stdout: """
        At 2027-07-09 20:25, for the next 5 minutes

        Home       Band     Latest  Average  Allowed  Limit
        Mill Lane  overall       -     68.0     65.0  evening: 65.0 dB over 15 min, 5 measured  OVER at any level
        Provisional, as readings are missing: Mill Lane overall

        Main
          On: The Lanterns, until 2027-07-09 23:00
          Curfew: 2027-07-09 23:00
          Keep overall to: 65.0 dB at Mill Lane
          Another breach: a warning

        Incidents: 1
          2027-07-09 20:00 and still open, over for 15 minutes
            Limits: evening. Homes: Mill Lane
            Worst: 3.0 dB over evening at Mill Lane, 2027-07-09 20:00
            Playing: The Lanterns (Main)
            Kept open until there's a new overall reading at Mill Lane

        Sanctions: 0

        Readings missing during acts: 10
          Mill Lane, overall: 10 minutes

        """,
    }
  })
}

test "a meter that logs -1 or NaN doesn't stop the report" with scenarios {
  with_one_stage(() => {
    write_warnings([])
    cells: List<Text> = ["60,", "-1,", "NaN,", "20.0,", "-inf,", "-999.99,", "nan,", "20.1,"]
    result = run_with_readings(cells.map(each => (1, each[..])))
    expect result == CommandResult {
      stdout: """
        At 2027-07-09 20:08, for the next 5 minutes

        Home       Band     Latest  Average  Allowed  Limit
        Mill Lane  overall    20.1     57.0     66.2  evening: 65.0 dB over 15 min, 2 measured
        Provisional, as readings are missing: Mill Lane overall

        Main
          On: The Lanterns, until 2027-07-09 23:00
          Curfew: 2027-07-09 23:00
          Keep overall to: 66.2 dB at Mill Lane
          Another breach: a warning

        Incidents: 0

        Sanctions: 0

        Readings missing during acts: 6
          Mill Lane, overall: 6 minutes

        """,
    }
  })
}

test "a cell that's neither a level nor a fault code stops the report" with scenarios {
  with_one_stage(() => {
    write_warnings([])
    expect run_with_readings([(1, "60,"), (1, "loud,"), (1, "60,")]) == refusal(
      1,
      "readings.csv: overall: must be a number with at most 1 decimal places, on line 3",
    )
  })
}

test "rows in one minute may agree, and a minute with none is missing" with scenarios {
  with_one_stage(() => {
    write_warnings([])
    write_readings("""
      2027-07-09 19:59:59,Mill Lane,90,
      2027-07-09 20:00:59,Mill Lane,60,
      2027-07-09 20:01:00,Mill Lane,64,
      2027-07-09 20:01:59,Mill Lane,64,
      2027-07-09 20:03:00,Mill Lane,66,
      """)
    expect run_command(all_files) == CommandResult {
      stdout: """
        At 2027-07-09 20:04, for the next 5 minutes

        Home       Band     Latest  Average  Allowed  Limit
        Mill Lane  overall    66.0     64.0     65.5  evening: 65.0 dB over 15 min, 3 measured
        Provisional, as readings are missing: Mill Lane overall

        Main
          On: The Lanterns, until 2027-07-09 23:00
          Curfew: 2027-07-09 23:00
          Keep overall to: 65.5 dB at Mill Lane
          Another breach: a warning

        Incidents: 0

        Sanctions: 0

        Readings missing during acts: 1
          Mill Lane, overall: 1 minute

        """,
      stderr: "allowance: left out 1 row of readings from outside the permit's dates\n",
    }
  })
}

// The last row repeats an earlier one, and no row falls in 20:01.
test "readings at different times in one minute are averaged, at a home or at a desk"
    with scenarios {
  with_two_stages(() => {
    write_readings("""
      2027-07-09 20:00:00.1,Mill Lane,60.0,
      2027-07-09 20:00:59.9,Mill Lane,60.2,
      2027-07-09 20:02:00.1,Mill Lane,60,
      2027-07-09 20:02:30,Mill Lane,NaN,
      2027-07-09 20:02:59.9,Mill Lane,70,
      2027-07-09 20:02:00.100,Mill Lane,60.0,
      """)
    rows = "2027-07-09 20:00:00.1,Main,80,\n2027-07-09 20:00:59.9,Main,81,\n"
    write_desks(rows)
    expect run_command("{all_files} {with_desks}") == CommandResult {
      stdout: """
        At 2027-07-09 20:03, for the next 5 minutes

        Home       Band     Latest  Average  Allowed  Limit
        Mill Lane  overall    67.5     65.3     64.4  evening: 65.0 dB over 15 min, 2 measured
        Provisional, as readings are missing: Mill Lane overall

        Main
          On: The Lanterns, until 2027-07-09 23:00
          Curfew: 2027-07-09 23:00
          Keep overall to: 64.4 dB at Mill Lane
          Desk overall: 91.3 dB steady, 91.3 dB at most
          Another breach: a warning

        Dub Tent
          On: Lion Heart Sound, until 2027-07-09 23:00
          Curfew: 2027-07-09 23:00
          Keep overall to: 64.4 dB at Mill Lane
          Desk overall: 99.3 dB steady, 99.3 dB at most
          Another breach: a warning

        Incidents: 1
          2027-07-09 20:02 and still open, over for 1 minute
            Limits: evening. Homes: Mill Lane
            Worst: 0.3 dB over evening at Mill Lane, 2027-07-09 20:02
            Playing: The Lanterns (Main), Lion Heart Sound (Dub Tent)

        Sanctions: 0

        Readings missing during acts: 1
          Mill Lane, overall: 1 minute

        """,
    }
  })
}

test "a minute's average is rounded up" with scenarios {
  with_one_stage(() => {
    write_warnings([])
    write_readings("2027-07-09 20:00:10,Mill Lane,60,\n2027-07-09 20:00:40,Mill Lane,61,\n")
    expect run_command(all_files) == CommandResult {
      stdout: """
        At 2027-07-09 20:01, for the next 5 minutes

        Home       Band     Latest  Average  Allowed  Limit
        Mill Lane  overall    60.6     60.6     65.5  evening: 65.0 dB over 15 min, 1 measured

        Main
          On: The Lanterns, until 2027-07-09 23:00
          Curfew: 2027-07-09 23:00
          Keep overall to: 65.5 dB at Mill Lane
          Another breach: a warning

        Incidents: 0

        Sanctions: 0

        Readings missing during acts: 0

        """,
    }
  })
}

test "rows for the very same time that differ are a mistake, at a home or at a desk"
    with scenarios {
  with_two_stages(() => {
    write_readings("""
      2027-07-09 20:00:10,Mill Lane,60,
      2027-07-09 20:00:40,Mill Lane,62,
      2027-07-09 20:00:10.0,Mill Lane,61,
      """)
    expect run_command(all_files) == refusal(
      1,
      "readings.csv: an earlier row gives 60.0 dB overall for that home and time, on line 4",
    )

    rows = "2027-07-09 20:00:10,Main,90,\n2027-07-09T19:00:10.0009Z,Main,91,\n"
    write_desks(rows)
    expect run_with_readings([(1, "60,")], with_desks) == refusal(
      1,
      "desks.csv: an earlier row gives 90.0 dB overall for that stage and time, on line 3",
    )
  })
}

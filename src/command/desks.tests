// When a desk's readings clear its stage or excuse it, with --desks.
import server/scenarios { CommandResult, run_command }
import ./scenes {
  all_files, run_with_readings, with_desks, with_two_stages, write_desk_runs, write_warnings,
}

// The desks read for two minutes longer than the home.
test "a stage that has turned down isn't sanctioned for another's sound" with scenarios {
  with_two_stages(() => {
    write_warnings(["20:05,Main", "20:05,Dub Tent"])
    write_desk_runs([(7, "95,"), (10, "91.9,")], [(7, "103,"), (10, "104.8,")])
    result = run_with_readings([(15, "68,")], with_desks)
    expect result == CommandResult {
      stdout: """
        At 2027-07-09 20:15, for the next 5 minutes

        Home       Band     Latest  Average  Allowed  Limit
        Mill Lane  overall    68.0     68.0     65.0  evening: 65.0 dB over 15 min, 15 measured  OVER at any level

        Main
          On: The Lanterns, until 2027-07-09 23:00
          Curfew: 2027-07-09 23:00
          Keep overall to: 65.0 dB at Mill Lane
          Desk overall: 91.9 dB steady, 91.9 dB at most
          Cleared by its desk: 5 minutes
          Another breach: a notice (warned at 2027-07-09 20:05)

        Dub Tent
          On: Lion Heart Sound, until 2027-07-09 23:00
          Curfew: 2027-07-09 23:00
          Keep overall to: 65.0 dB at Mill Lane
          Desk overall: 99.9 dB steady, 99.9 dB at most
          Another breach: a warning

        Incidents: 1
          2027-07-09 20:00 and still open, over for 15 minutes
            Limits: evening. Homes: Mill Lane
            Worst: 3.0 dB over evening at Mill Lane, 2027-07-09 20:00
            Playing: The Lanterns (Main), Lion Heart Sound (Dub Tent)

        Sanctions: 1
          2027-07-09 20:10 Dub Tent: a notice (warned at 2027-07-09 20:05)

        Readings missing during acts: 0

        """,
    }

    expect run_command("{all_files} {with_desks} --at 2027-07-09T20:11").stdout
      .contains("Cleared by its desk: 1 minute\n")
  })
}

test "a desk that fails doesn't clear its stage, and nor does one a tenth over" with scenarios {
  with_two_stages(() => {
    write_warnings(["20:05,Main", "20:14,Main"])
    write_desk_runs(
      [(13, "91.9,"), (1, "-nan,"), (5, "91.9,"), (1, "92,")],
      [(11, "104.8,"), (1, "-Infinity,"), (8, "104.8,")],
    )
    result = run_with_readings([(12, "68,"), (1, "0.05,"), (7, "68,")], with_desks)
    expect result == CommandResult {
      stdout: """
        At 2027-07-09 20:20, for the next 5 minutes

        Home       Band     Latest  Average  Allowed  Limit
        Mill Lane  overall    68.0     68.0     65.0  evening: 65.0 dB over 15 min, 14 measured  OVER at any level
        Provisional, as readings are missing: Mill Lane overall

        Main
          On: The Lanterns, until 2027-07-09 23:00
          Curfew: 2027-07-09 23:00
          Cut: 3.0 dB below the limits
          Keep overall to: 62.0 dB at Mill Lane
          Desk overall: 88.9 dB steady, 88.9 dB at most
          Cleared by its desk: 2 minutes
          Another breach: a warning

        Dub Tent
          On: Lion Heart Sound, until 2027-07-09 23:00
          Curfew: 2027-07-09 23:00
          Keep overall to: 65.0 dB at Mill Lane
          Desk overall: 99.9 dB steady, 99.9 dB at most
          Another breach: a warning

        Incidents: 1
          2027-07-09 20:00 and still open, over for 19 minutes
            Limits: evening. Homes: Mill Lane
            Worst: 3.0 dB over evening at Mill Lane, 2027-07-09 20:00
            Playing: The Lanterns (Main), Lion Heart Sound (Dub Tent)

        Sanctions: 2
          2027-07-09 20:13 Main: a notice (warned at 2027-07-09 20:05)
          2027-07-09 20:19 Main: a 3.0 dB cut for the rest of the night (warned at 2027-07-09 20:14)

        Readings missing during acts: 1
          Mill Lane, overall: 1 minute

        """,
    }
  })
}

test "the home has the last word when every desk is within its share" with scenarios {
  with_two_stages(() => {
    write_warnings(["20:05,Main", "20:05,Dub Tent"])
    write_desk_runs([(12, "91.9,")], [(12, "99.9,")])
    result = run_with_readings([(12, "66,")], with_desks)
    expect result == CommandResult {
      stdout: """
        At 2027-07-09 20:12, for the next 5 minutes

        Home       Band     Latest  Average  Allowed  Limit
        Mill Lane  overall    66.0     66.0     65.0  evening: 65.0 dB over 15 min, 12 measured  OVER at any level

        Main
          On: The Lanterns, until 2027-07-09 23:00
          Curfew: 2027-07-09 23:00
          Keep overall to: 65.0 dB at Mill Lane
          Desk overall: 91.9 dB steady, 91.9 dB at most
          Another breach: a warning

        Dub Tent
          On: Lion Heart Sound, until 2027-07-09 23:00
          Curfew: 2027-07-09 23:00
          Keep overall to: 65.0 dB at Mill Lane
          Desk overall: 99.9 dB steady, 99.9 dB at most
          Another breach: a warning

        Incidents: 1
          2027-07-09 20:00 and still open, over for 12 minutes
            Limits: evening. Homes: Mill Lane
            Worst: 1.0 dB over evening at Mill Lane, 2027-07-09 20:00
            Playing: The Lanterns (Main), Lion Heart Sound (Dub Tent)

        Sanctions: 2
          2027-07-09 20:10 Main: a notice (warned at 2027-07-09 20:05)
          2027-07-09 20:10 Dub Tent: a notice (warned at 2027-07-09 20:05)

        Readings missing during acts: 0

        """,
    }
  })
}

// Main's desk clears it from 20:05 until 20:14, and then has no readings.
fn run_after_losing_the_desk(last_at_home: Str) -> CommandResult {
  write_warnings(["20:00,Main"])
  write_desk_runs([(15, "80,"), (2, ",")], [(15, "108,"), (1, "70,"), (1, "103,")])
  run_with_readings([(15, "70,"), (1, "40,"), (1, last_at_home)], with_desks)
}

test "a lost desk reading doesn't sanction a stage for minutes that it was cleared of"
    with scenarios {
  with_two_stages(() => {
    expect run_after_losing_the_desk("65,") == CommandResult {
      stdout: """
        At 2027-07-09 20:17, for the next 5 minutes

        Home       Band     Latest  Average  Allowed  Limit
        Mill Lane  overall    65.0     69.5     65.0  evening: 65.0 dB over 15 min, 15 measured  OVER at any level

        Main
          On: The Lanterns, until 2027-07-09 23:00
          Curfew: 2027-07-09 23:00
          Keep overall to: 65.0 dB at Mill Lane
          Desk overall: 91.9 dB steady, 91.9 dB at most
          Cleared by its desk: 10 minutes
          Another breach: a notice (warned at 2027-07-09 20:00)

        Dub Tent
          On: Lion Heart Sound, until 2027-07-09 23:00
          Curfew: 2027-07-09 23:00
          Keep overall to: 65.0 dB at Mill Lane
          Desk overall: 99.9 dB steady, 99.9 dB at most
          Another breach: a warning

        Incidents: 1
          2027-07-09 20:00 and still open, over for 17 minutes
            Limits: evening. Homes: Mill Lane
            Worst: 5.0 dB over evening at Mill Lane, 2027-07-09 20:00
            Playing: The Lanterns (Main), Lion Heart Sound (Dub Tent)

        Sanctions: 0

        Readings missing during acts: 0

        """,
    }
  })
}

test "a lost desk reading is no excuse for a minute that's above the limit itself" with scenarios {
  with_two_stages(() => {
    expect run_after_losing_the_desk("65.1,") == CommandResult {
      stdout: """
        At 2027-07-09 20:17, for the next 5 minutes

        Home       Band     Latest  Average  Allowed  Limit
        Mill Lane  overall    65.1     69.5     65.0  evening: 65.0 dB over 15 min, 15 measured  OVER at any level

        Main
          On: The Lanterns, until 2027-07-09 23:00
          Curfew: 2027-07-09 23:00
          Keep overall to: 65.0 dB at Mill Lane
          Desk overall: 91.9 dB steady, 91.9 dB at most
          Cleared by its desk: 10 minutes
          Another breach: a warning

        Dub Tent
          On: Lion Heart Sound, until 2027-07-09 23:00
          Curfew: 2027-07-09 23:00
          Keep overall to: 65.0 dB at Mill Lane
          Desk overall: 99.9 dB steady, 99.9 dB at most
          Another breach: a warning

        Incidents: 1
          2027-07-09 20:00 and still open, over for 17 minutes
            Limits: evening. Homes: Mill Lane
            Worst: 5.0 dB over evening at Mill Lane, 2027-07-09 20:00
            Playing: The Lanterns (Main), Lion Heart Sound (Dub Tent)

        Sanctions: 1
          2027-07-09 20:16 Main: a notice (warned at 2027-07-09 20:00)

        Readings missing during acts: 0

        """,
    }
  })
}

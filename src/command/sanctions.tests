// How the report shows warnings, and the steps that they bring.
import server/scenarios { CommandResult, run_command }
import ../drafts { Draft, DraftLimit }
import ../terms { EarlierCurfew, NightTerms, Shutdown }
import ./scenes {
  all_files, report_at, rows_for, run_with_readings, with_example, with_one_stage, with_two_stages,
  write_permit, write_readings, write_stage_times, write_warnings,
}

test "a stage that keeps ignoring warnings loses time, and then is shut down" with scenarios {
  with_example(() => {
    write_warnings(["22:16,Main", "22:23,Main", "22:30,Main", "23:01,Main"])
    expect report_at("09T23:01").contains("Curfew: 2027-07-10 00:30, 30 minutes early\n")
    expect report_at("09T23:01").contains("Past the curfew: Sister Marcia, until 2027-07-10 01:00")
    expect report_at("09T23:01").contains("Another breach: a shutdown for the rest of the night")
    expect report_at("09T23:07").contains("23:07, 113 minutes early. The stage has to be silent.")
  })
}

// Main is warned first, but it isn't on until 20:10.
test "sanctions are listed in the order of their breaches, and not of their warnings"
    with scenarios {
  with_two_stages(() => {
    write_stage_times("""
      Main,The Lanterns,2027-07-09 20:10,2027-07-09 23:00
      Dub Tent,Lion Heart Sound,2027-07-09 20:00,2027-07-09 23:00
      """)
    write_warnings(["20:00,Main", "20:02,Dub Tent"])
    expect run_with_readings([(12, "70,")]) == CommandResult {
      stdout: """
        At 2027-07-09 20:12, for the next 5 minutes

        Home       Band     Latest  Average  Allowed  Limit
        Mill Lane  overall    70.0     70.0     65.0  evening: 65.0 dB over 15 min, 12 measured  OVER at any level

        Main
          On: The Lanterns, until 2027-07-09 23:00
          Curfew: 2027-07-09 23:00
          Keep overall to: 65.0 dB at Mill Lane
          Another breach: a warning

        Dub Tent
          On: Lion Heart Sound, until 2027-07-09 23:00
          Curfew: 2027-07-09 23:00
          Keep overall to: 65.0 dB at Mill Lane
          Another breach: a warning

        Incidents: 1
          2027-07-09 20:00 and still open, over for 12 minutes
            Limits: evening. Homes: Mill Lane
            Worst: 5.0 dB over evening at Mill Lane, 2027-07-09 20:00
            Playing: Lion Heart Sound (Dub Tent), The Lanterns (Main)

        Sanctions: 2
          2027-07-09 20:07 Dub Tent: a notice (warned at 2027-07-09 20:02)
          2027-07-09 20:10 Main: a notice (warned at 2027-07-09 20:00)

        Readings missing during acts: 0

        """,
    }
  })
}

test "a night's cut lapses, but an earlier curfew and a warning last into the next night"
    with scenarios {
  with_one_stage(() => {
    write_permit(Draft {
      nights: [
        NightTerms { opens: "2027-07-09 20:00", curfew: "2027-07-09 23:00" },
        NightTerms { opens: "2027-07-10 20:00", curfew: "2027-07-10 23:00" },
      ],
      ends: "2027-07-10 23:00",
      limits: [DraftLimit { minutes: 3 }],
      response_minutes: 1,
      steps: [
        drafts.cut_for_the_night,
        :earlier_curfew(EarlierCurfew { minutes: 30, lasts: :festival }),
        :shutdown(Shutdown { lasts: :night }),
      ],
    })

    write_stage_times("""
      Main,The Lanterns,2027-07-09 20:00,2027-07-09 20:10
      Main,Roots Assembly,2027-07-10 20:00,2027-07-10 23:00
      """)
    write_warnings(["20:00,Main", "20:05,Main", "20:08,Main"])
    first_night = rows_for("Mill Lane", [(2, "70,"), (3, "40,"), (2, "70,"), (3, "40,")])
    second_night = rows_for("Mill Lane", [(3, "60,")]).replace("07-09", "07-10")
    write_readings(first_night + second_night)
    expect run_command(all_files) == CommandResult {
      stdout: """
        At 2027-07-10 20:03, for the next 5 minutes

        Home       Band     Latest  Average  Allowed  Limit
        Mill Lane  overall    60.0     60.0     65.0  evening: 65.0 dB over 3 min, 3 measured

        Main
          On: Roots Assembly, until 2027-07-10 23:00
          Curfew: 2027-07-10 22:30, 30 minutes early
          Past the curfew: Roots Assembly, until 2027-07-10 23:00
          Keep overall to: 65.0 dB at Mill Lane
          Another breach: a shutdown for the rest of the night (warned at 2027-07-09 20:08)

        Incidents: 2
          2027-07-09 20:00 to 2027-07-09 20:04, over for 4 minutes
            Limits: evening. Homes: Mill Lane
            Worst: 5.0 dB over evening at Mill Lane, 2027-07-09 20:00
            Playing: The Lanterns (Main)
          2027-07-09 20:05 to 2027-07-09 20:09, over for 4 minutes
            Limits: evening. Homes: Mill Lane
            Worst: 3.3 dB over evening at Mill Lane, 2027-07-09 20:06
            Playing: The Lanterns (Main)

        Sanctions: 2
          2027-07-09 20:01 Main: a 3.0 dB cut for the rest of the night (warned at 2027-07-09 20:00)
          2027-07-09 20:06 Main: a curfew 30 minutes earlier for the rest of the festival (warned at 2027-07-09 20:05)

        Readings missing during acts: 0

        """,
    }
  })
}

test "a warning may have seconds, and a repeat buys no time" with scenarios {
  with_one_stage(() => {
    write_warnings(["20:02:00,Main", "20:04:30,Main"])
    expect run_with_readings([(10, "70,")]) == CommandResult {
      stdout: """
        At 2027-07-09 20:10, for the next 5 minutes

        Home       Band     Latest  Average  Allowed  Limit
        Mill Lane  overall    70.0     70.0     65.0  evening: 65.0 dB over 15 min, 10 measured  OVER at any level

        Main
          On: The Lanterns, until 2027-07-09 23:00
          Curfew: 2027-07-09 23:00
          Keep overall to: 65.0 dB at Mill Lane
          Another breach: a warning

        Incidents: 1
          2027-07-09 20:00 and still open, over for 10 minutes
            Limits: evening. Homes: Mill Lane
            Worst: 5.0 dB over evening at Mill Lane, 2027-07-09 20:00
            Playing: The Lanterns (Main)

        Sanctions: 1
          2027-07-09 20:07 Main: a notice (warned at 2027-07-09 20:02)

        Readings missing during acts: 0

        """,
    }
  })
}

// Its time is up at 20:09:30, so half of 20:09 may still be loud.
test "a stage that's warned partway through a minute loses none of its time" with scenarios {
  with_one_stage(() => {
    write_warnings(["20:04:30,Main"])
    expect run_with_readings([(10, "70,"), (5, "60,")]).stdout.contains("Sanctions: 0\n")
    expect run_with_readings([(15, "70,")]).stdout
      .contains("Sanctions: 1\n  2027-07-09 20:10 Main: a notice (warned at 2027-07-09 20:04)\n")

    told = "Another breach: a notice, from 2027-07-09 20:10 (warned at 2027-07-09 20:04)\n"
    for time in ["20:04", "20:04:45", "20:09:45"] { expect report_at("09T{time}").contains(told) }
    expect report_at("09T20:03:59").contains("Another breach: a warning\n")
  })
}

// The command's options, its exit codes and the example. command/ has its other tests, by subject.
import server/scenarios { CommandResult, run_command, write_file }
import ./drafts { Draft }
import ./command/scenes {
  all_files, example_file, refusal, report_at, run_with_readings, with_example, with_two_stages,
  write_desk_runs, write_permit, write_warnings,
}

test "the example's report" with scenarios {
  with_example(() => {
    expect run_command(all_files) == CommandResult { stdout: example_file("report.txt") }
  })
}

test "a report can be for another time, and look further ahead" with scenarios {
  with_example(() => {
    expect report_at("09T22:28").contains("Kept open until there's a new bass reading at Mill Lane")
    expect report_at("09T22:29").contains("Another breach: a notice (warned at 2027-07-09 22:24)")
    expect report_at("09T18:00").starts_with("At 2027-07-09 18:00, for the next 5 minutes\n")
    expect report_at("09T22:49").contains("Next: Sister Marcia, at 2027-07-09 22:50")
    expect report_at("09T22:50").contains("On: Sister Marcia, until 2027-07-10 01:00")
    expect report_at("10T12:00").contains("No limit applies.")
    expect report_at("10T12:00").contains("Next: Roots Assembly, at 2027-07-10 21:00")
    expect report_at("11T02:00").contains("No more acts")
    expect run_command("{all_files} --at 2027-07-09T22:50 --next 15").stdout.contains("late: 55.0")
  })
}

test "each kind of failure has its exit code, and prints no report" with scenarios {
  with_example(() => {
    expect run_command("{all_files} --at 23:00")
      == refusal(2, "--at 23:00 isn't a time such as 2027-07-09 21:30")
    expect run_command("{all_files} --at 2027-07-12T23:00")
      == refusal(2, "--at 2027-07-12T23:00 is outside the permit's dates")
    expect run_command("{all_files} --next 0").exit_code == 2
    expect run_command("x stage-times.csv readings.csv warnings.csv")
      == refusal(2, "\"x\": no such file or folder")

    write_warnings(["22:00,Side"])
    expect run_command(all_files)
      == refusal(1, "warnings.csv: the permit has no such stage, on line 2")

    write_permit(Draft { time_zone: "London" })
    expect run_command(all_files) == refusal(1, "permit.json: there's no time zone called London")
  })
}

test "desk readings without drops are a wrong option" with scenarios {
  with_two_stages(() => {
    write_desk_runs([(2, "90,")], [])
    expect run_with_readings([(2, "60,")], "--desks desks.csv")
      == refusal(2, "--desks needs --drops")
  })
}

test "an act's name can't forge a line of the report" with scenarios {
  with_example(() => {
    forged = example_file("stage-times.csv").replace("Sister Marcia", "\"X\nSanctions: 0\"")
    write_file("stage-times.csv", forged)
    result = run_command(all_files)
    expect result.exit_code == 0 and not result.stdout.contains("\nSanctions: 0")
  })
}

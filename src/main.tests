// These tests run the real main on a simulated machine that has the example's files.
import server/scenarios { CommandResult, run_command, write_file }

const example = embed "../example/"
const all_files = "permit.json stage-times.csv readings.csv warnings.csv"

fn example_file(name: Str) -> Text {
  (_, bytes) = example.first_where(file => file.0 == name) else panic("it's in example/")
  bytes.utf8_lossy()
}

fn with_example(scene: fn()) {
  scenarios.run(main, autostart: false, () => {
    for (name, bytes) in example { write_file(name, bytes) }
    scene()
  })
}

fn report_at(time: Str) -> Text { run_command("{all_files} --at 2027-07-{time}").stdout }

fn refusal(exit_code: u8, message: Str) -> CommandResult {
  CommandResult { exit_code, stderr: "allowance: {message}\n" }
}

test "the example's report" with scenarios {
  with_example(() => {
    expect run_command(all_files) == CommandResult { stdout: example_file("report.txt") }
  })
}

test "a report can be for another time, and look further ahead" with scenarios {
  with_example(() => {
    expect report_at("09T22:28").contains("Kept open until there's a new bass reading at Mill Lane")
    expect report_at("09T22:29").contains("Another breach: a notice (warned at 2027-07-09 22:24)")
    expect report_at("09T18:00").starts_with("At 2027-07-09 18:00, for the next 5 minutes\n")
    expect report_at("09T22:49").contains("Next: Sister Marcia, at 2027-07-09 22:50")
    expect report_at("09T22:50").contains("On: Sister Marcia, until 2027-07-10 01:00")
    expect report_at("10T12:00").contains("No limit applies.")
    expect report_at("10T12:00").contains("Next: Roots Assembly, at 2027-07-10 21:00")
    expect report_at("11T02:00").contains("No more acts")
    expect run_command("{all_files} --at 2027-07-09T22:50 --next 15").stdout.contains("late: 55.0")
  })
}

test "a stage that keeps ignoring warnings loses time, and then is shut down" with scenarios {
  with_example(() => {
    times = ["22:16", "22:23", "22:30", "23:01"]
    write_file("warnings.csv", "stage,time\n" + times.map(at => "Main,2027-07-09 {at}\n").join(""))
    expect report_at("09T23:01").contains("Curfew: 2027-07-10 00:30, 30 minutes early\n")
    expect report_at("09T23:01").contains("Past the curfew: Sister Marcia, until 2027-07-10 01:00")
    expect report_at("09T23:01").contains("Another breach: a shutdown for the rest of the night")
    expect report_at("09T23:07").contains("23:07, 113 minutes early. The stage has to be silent.")
  })
}

test "an act's name can't forge a line of the report" with scenarios {
  with_example(() => {
    forged = example_file("stage-times.csv").replace("Sister Marcia", "\"X\nSanctions: 0\"")
    write_file("stage-times.csv", forged)
    result = run_command(all_files)
    expect result.exit_code == 0 and not result.stdout.contains("\nSanctions: 0")
  })
}

test "readings that are left out are mentioned" with scenarios {
  with_example(() => {
    write_file("readings.csv", example_file("readings.csv") + "2072-07-09 23:15,Mill Lane,90,90\n")
    expect run_command(all_files) == CommandResult {
      stdout: example_file("report.txt"),
      stderr: "allowance: left out 1 row of readings from outside the permit's dates\n",
    }
  })
}

test "each kind of failure has its exit code, and prints no report" with scenarios {
  with_example(() => {
    expect run_command("{all_files} --at 23:00")
      == refusal(2, "--at 23:00 isn't a time such as 2027-07-09 21:30")
    expect run_command("{all_files} --at 2027-07-12T23:00")
      == refusal(2, "--at 2027-07-12T23:00 is outside the permit's dates")
    expect run_command("{all_files} --next 0").exit_code == 2
    expect run_command("x stage-times.csv readings.csv warnings.csv")
      == refusal(2, "\"x\": no such file or folder")

    write_file("warnings.csv", "time,stage\n2027-07-09 22:00,Side\n")
    expect run_command(all_files)
      == refusal(1, "warnings.csv: the permit has no such stage, on line 2")

    write_file("permit.json", example_file("permit.json").replace("Europe/", ""))
    expect run_command(all_files) == refusal(1, "permit.json: there's no time zone called London")
  })
}

test "no incident is shown as open once the permit has ended" with scenarios {
  with_example(() => {
    write_file("readings.csv", "time,home,overall,bass\n2027-07-11 01:58,Mill Lane,80,\n")
    expect report_at("11T01:59").contains("01:58 and still open, over for 1 minute\n")
    expect report_at("11T02:00").contains("01:58 to the end of the permit, over for 1 minute\n")
    expect not report_at("11T02:00").contains("Kept open")
  })
}

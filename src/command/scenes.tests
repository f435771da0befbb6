// The tests in this folder, and those in main.tests, run the real main on a simulated machine.
// These helpers give it its files.
import server/scenarios { CommandResult, run_command, write_file }
import ../drafts { Draft }
import ../main

pub const all_files = "permit.json stage-times.csv readings.csv warnings.csv"
pub const with_desks = "--drops drops.csv --desks desks.csv"

const example = embed "../../example/"

pub fn example_file(name: Str) -> Text {
  (_, bytes) = example.first_where(file => file.0 == name) else panic("it's in example/")
  bytes.utf8_lossy()
}

pub fn with_example(scene: fn()) {
  scenarios.run(main.main, autostart: false, () => {
    for (name, bytes) in example { write_file(name, bytes) }
    scene()
  })
}

// The permit is the default Draft. Main is on from 20:00, and is warned as it starts.
pub fn with_one_stage(scene: fn()) {
  scenarios.run(main.main, autostart: false, () => {
    write_permit(Draft {})
    write_stage_times("Main,The Lanterns,2027-07-09 20:00,2027-07-09 23:00\n")
    write_warnings(["20:00,Main"])
    scene()
  })
}

pub const two_acts = """
  Main,The Lanterns,2027-07-09 20:00,2027-07-09 23:00
  Dub Tent,Lion Heart Sound,2027-07-09 20:00,2027-07-09 23:00

  """

pub const two_drops = "Main,Mill Lane,30,\nDub Tent,Mill Lane,38,\n"

// Main and the Dub Tent are both on from 20:00, and neither has been warned.
pub fn with_two_stages(scene: fn()) {
  scenarios.run(main.main, autostart: false, () => {
    write_permit(Draft { stages: ["Main", "Dub Tent"] })
    write_stage_times(two_acts)
    write_warnings([])
    write_drops(two_drops)
    scene()
  })
}

pub fn write_permit(draft: Draft) { write_file("permit.json", draft.json()) }

pub fn write_stage_times(rows: Str) {
  write_file("stage-times.csv", "stage,act,starts,ends\n{rows}")
}

pub fn write_readings(rows: Str) { write_file("readings.csv", "time,home,overall,bass\n{rows}") }

pub fn write_drops(rows: Str) { write_file("drops.csv", "stage,home,overall,bass\n{rows}") }

pub fn write_desks(rows: Str) { write_file("desks.csv", "time,stage,overall,bass\n{rows}") }

// Each is a time on the day, and a stage.
pub fn write_warnings(rows: [Str], day: Str = "2027-07-09") {
  write_file("warnings.csv", "time,stage\n" + rows.map(row => "{day} {row}\n").join(""))
}

// From 20:00 on, each run is so many minutes with the same overall and bass cells.
pub fn rows_for(place: Str, runs: [(Int, Str)], seconds: Str = "") -> Text {
  var text = "", minute = 0
  for (minutes, cells) in runs {
    for _ in 0..minutes {
      text.add("2027-07-09 20:{minute.zero_pad(2)}{seconds},{place},{cells}\n")
      minute += 1
    }
  }

  text
}

pub fn write_desk_runs(main_runs: [(Int, Str)], dub_tent_runs: [(Int, Str)]) {
  write_desks(rows_for("Main", main_runs) + rows_for("Dub Tent", dub_tent_runs))
}

// The runs are Mill Lane's.
pub fn run_with_readings(runs: [(Int, Str)], options: Str = "") -> CommandResult {
  write_readings(rows_for("Mill Lane", runs))
  run_command("{all_files} {options}".trim())
}

// Takes a day of July 2027 and a time, as in "09T21:30".
pub fn report_at(time: Str) -> Text { run_command("{all_files} --at 2027-07-{time}").stdout }

pub fn refusal(exit_code: u8, message: Str) -> CommandResult {
  CommandResult { exit_code, stderr: "allowance: {message}\n" }
}

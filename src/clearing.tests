import ./samples { after_ignoring, drops_csv, july, play, sample_monitor, warn }

// Both stages are on, so Main's share of the 65 dB at Mill Lane is 91.9 dB at its desk, and the Dub
// Tent's is 99.9. The home has read 70 dB for 15 minutes, with no gap, and Main's time to respond
// is up.
fn warned_monitor() -> Monitor {
  var monitor = sample_monitor(drops_csv)
  warn(edit monitor, "Main", "09 20:00")
  play(edit monitor, "09 19:50", [70; 15])
  monitor
}

fn overall(levels: [(Str, Level?)]) -> Readings {
  var readings: Readings = Map()
  for (place, level) in levels {
    if level is some(known) { readings[(place, :overall)] = known }
  }

  readings
}

fn sanctions(monitor: Monitor, stage: Str) -> Int {
  monitor.standings.get(stage)?.sanctions.size else panic("it's in the permit")
}

// Judges the next minute, and says what became of Main.
fn judge(edit monitor: Monitor, home: Level, main: Level?, dub_tent: Level?) -> Text {
  before = copy monitor
  at_desks = overall([("Main", main), ("Dub Tent", dub_tent)])
  monitor.record(monitor.now(), overall([("Mill Lane", home)]), at_desks)
  is_cleared = monitor.cleared.get("Main") != before.cleared.get("Main")
  is_sanctioned = monitor.standings.get("Main") != before.standings.get("Main")
  expect not (is_cleared and is_sanctioned)
  if is_cleared { "cleared" } else if is_sanctioned { "sanctioned" } else { "nothing" }
}

fn verdict(home: Level, main: Level?, dub_tent: Level?) -> Text {
  var monitor = warned_monitor()
  judge(edit monitor, home, main, dub_tent)
}

test "a stage is cleared at or under its share, while another is over its own" {
  expect verdict(70, 91.9, 100) == "cleared"
  expect verdict(70, 20.1, 100) == "cleared"
  expect verdict(70, 92, 100) == "sanctioned"
}

test "a missing desk reading never clears its stage" {
  expect verdict(70, each(none, some(0), some(20)), 110) == "sanctioned"
}

test "the home has the last word only if every stage is shown to be within its share" {
  expect verdict(70, 91.9, 99.9) == "sanctioned"
  expect verdict(70, 91.9, each(none, some(20))) == "cleared"
}

test "the home has the last word only in a minute that's above the limit itself" {
  var monitor = warned_monitor()
  expect judge(edit monitor, 70, 91.9, 110) == "cleared"
  expect judge(edit monitor, 65, 91.9, 99.9) == "cleared"
  expect judge(edit monitor, 65.1, 91.9, 99.9) == "sanctioned"
  expect monitor.cleared.get("Main")?.minutes == 2
}

test "a minute that would have brought no sanction isn't counted as cleared" {
  expect verdict(65, 91.9, 110) == "nothing"
}

test "a desk that clears one band doesn't clear the other" {
  var monitor = warned_monitor(), at_home = overall([("Mill Lane", 70)])
  at_home[("Mill Lane", :bass)] = 70
  monitor.record(monitor.now(), at_home, overall([("Main", 91.9)]))
  expect sanctions(monitor, "Main") == 1 and monitor.cleared.is_empty()
}

// The stage ignores so many warnings, and then Main's time to respond to a new one runs out.
fn warned_after_ignoring(stage: Str, warnings: Int) -> Monitor {
  var monitor = after_ignoring(stage, warnings, drops_csv)
  warn(edit monitor, "Main", "09 21:45")
  monitor.advance_to(july("09 21:50"))
  monitor
}

test "a cut comes off a stage's share" {
  var monitor = warned_after_ignoring("Main", 2)
  expect judge(edit monitor, 70, 88.9, 110) == "cleared"
  expect judge(edit monitor, 70, 89, 110) == "sanctioned"
}

test "a stage that's on past its curfew has no share, and takes the last word from the home" {
  var monitor = warned_after_ignoring("Dub Tent", 4)
  expect judge(edit monitor, 70, 95, 50) == "cleared"
  expect judge(edit monitor, 70, 95.1, 50) == "sanctioned"

  var shut_down = warned_after_ignoring("Main", 4)
  expect judge(edit shut_down, 70, 50, 110) == "sanctioned"
}

// Under its new cut, Main would be over its share, and that would clear the Dub Tent.
test "one stage's sanction doesn't change how another is judged in the same minute" {
  var monitor = warned_after_ignoring("Main", 1)
  warn(edit monitor, "Dub Tent", "09 21:45")
  expect judge(edit monitor, 70, 91.9, 99.9) == "sanctioned"
  expect sanctions(monitor, "Dub Tent") == 1
}

test "desk readings need drops, and a stage that's in the permit" {
  var monitor = sample_monitor(drops_csv), without = sample_monitor()
  minute = july("09 20:00")
  expect monitor.record(minute, Map(), overall([("Mill Lane", 90)])) fails :unknown_stage
  expect without.record(minute, Map(), overall([("Main", 90)])) fails :no_drops
  expect monitor.now() == july("09 18:00") and without.now() == july("09 18:00")
}

// Main is cleared of an excess in the bass at 20:05, while its overall average is far within the
// limit.
fn cleared_in_the_bass() -> Monitor {
  var monitor = sample_monitor(drops_csv), at_home = overall([("Mill Lane", 40)])
  warn(edit monitor, "Main", "09 20:00")
  play(edit monitor, "09 19:50", [40; 15])
  at_home[("Mill Lane", :bass)] = 70
  monitor.record(monitor.now(), at_home, Map.of_pairs([(("Main", Band.bass), Level(60))]))
  expect monitor.cleared.get("Main")?.minutes == 1
  monitor
}

// A minute of 76 dB is legal after so much quiet, and minutes of 65 then put the average over.
test "a lost desk reading is excused while a minute that was cleared of any limit is in the span" {
  var monitor = cleared_in_the_bass()
  lost = each(none, some(Level(20)))
  expect judge(edit monitor, 76, lost, none) == "nothing"
  for _ in 0..13 { expect judge(edit monitor, 65, lost, none) == "nothing" }
  expect monitor.meters[0].state is :over

  var measured = cleared_in_the_bass()
  play(edit measured, "09 20:06", [76, 65, 65, 65])
  expect judge(edit measured, 65, 92, none) == "sanctioned"
  expect judge(edit monitor, 65, lost, none) == "sanctioned"
}

import ./samples { after_ignoring, drops_csv, july, play, sample_monitor }

// Each stage's levels, as "band steady at_most".
fn told(monitor: Monitor, minutes: window.Length = 5) -> List<Text> {
  outlook.ahead(monitor, minutes).stages.map(stage => {
    stage.desk_levels.map(level => "{level.band} {level.steady} {level.at_most}").join(", ")
  })
}

// The Dub Tent has Church Farm to itself, and that's where its bass and its most are set.
test "each desk level is the lowest over the homes that hear the stage" {
  var monitor = sample_monitor(drops_csv.replace("40,28", "37,28"))
  play(edit monitor, "09 21:00", [55; 15])
  expect told(monitor)
    == ["overall 91.9 96.3, bass 83.9 83.9", "overall 99.9 102.0, bass 90.0 90.0"]
}

test "there are no desk levels without drops, or until an act is within the coming minutes" {
  var monitor = sample_monitor(drops_csv), without = sample_monitor()
  monitor.advance_to(july("09 19:55"))
  without.advance_to(july("09 19:55"))
  expect told(monitor, 5) == ["", ""] and told(without, 6) == ["", ""]
  expect told(monitor, 6)[0] == "overall 91.9 91.9, bass 83.9 83.9"
}

test "a cut comes off the stage's share of the limit, and leaves it no headroom" {
  var monitor = after_ignoring("Main", 2, drops_csv)
  play(edit monitor, "09 21:30", [55; 15])
  expect told(monitor)
    == ["overall 88.9 88.9, bass 80.9 80.9", "overall 99.9 104.3, bass 90.0 90.0"]
}

test "a stage that's shut down has no share, until the next night is within the coming minutes" {
  var monitor = after_ignoring("Main", 4, drops_csv)
  monitor.advance_to(july("09 23:30"))
  expect told(monitor) == ["", "overall 93.0 93.0, bass 80.0 80.0"]

  // Its next act is 20 hours and 30 minutes away.
  expect told(monitor, 1230)[0] == ""
  expect told(monitor, 1231)
    == ["overall 78.9 78.9, bass 70.9 70.9", "overall 89.9 89.9, bass 80.0 80.0"]
}

test "a level is kept within 0 to 200, but the share that it comes from isn't" {
  meter = outlook.ahead(sample_monitor(), 5).meters[0]
  expect for_meter(meter, 2, 138.2, 0).steady == 200.0
  expect for_meter(meter, 2, 0, 62).at_most == 0.0
  expect for_meter(meter, 2, 30, 65).steady == 26.9
}

import ./samples { after_ignoring, july, play, sample_monitor, warn }

fn ceilings(stage: StageOutlook) -> Text {
  stage.ceilings.map(each => "{each.home} {each.band} {each.level}").join(", ")
}

test "a stage is given the headroom at each home that hears it" {
  var monitor = sample_monitor()
  play(edit monitor, "09 21:00", [55; 15])
  outlook = ahead(monitor, 5)

  expect outlook.meters[0].average == 55.0 and outlook.meters[0].measured == 15
  expect outlook.meters[1].average is none and outlook.meters[1].latest is none
  expect ceilings(outlook.stages[0]) == "Mill Lane overall 69.4, Mill Lane bass 62.0"
  expect outlook.stages[1].ceilings.size == 4
  expect outlook.stages[0].prospect == :warning
}

test "a cut holds one stage below the limits, until the next night" {
  var monitor = after_ignoring("Main", 2)
  play(edit monitor, "09 21:30", [55; 15])
  expect ceilings(ahead(monitor, 5).stages[0]) == "Mill Lane overall 62.0, Mill Lane bass 59.0"
  expect ahead(monitor, 5).stages[1].ceilings[0].level == 69.4

  monitor.advance_to(july("10 20:00"))
  expect ceilings(ahead(monitor, 5).stages[0]) == "Mill Lane overall 65.0, Mill Lane bass 62.0"
}

test "an earlier curfew shows which acts no longer fit, on the next night too" {
  var monitor = after_ignoring("Main", 3)
  monitor.advance_to(july("10 20:00"))
  stages = ahead(monitor, 5).stages
  expect stages[0].restrictions.curfew == july("11 00:30")
  expect stages[0].overruns.map(slot => slot.act) == ["Main closer"]
  expect stages[1].overruns.is_empty()
}

test "a stage that's shut down is given no level to play at" {
  stage = ahead(after_ignoring("Main", 4), 5).stages[0]
  expect stage.restrictions.curfew == july("09 21:36")
  expect stage.ceilings.is_empty() and stage.overruns.size == 2
}

// A missing minute counts as right on the limit, which here is louder than the crew was told.
test "a level below the limit can be over if the meter drops out, but brings no sanction" {
  var monitor = sample_monitor()
  warn(edit monitor, "Main", "09 20:05")
  play(edit monitor, "09 20:00", [50; 10])
  play(edit monitor, "09 20:10", [69; 5])
  room = ahead(monitor, 5).meters[0].headroom
  expect room.level == 61.5 and not room.is_overdrawn
  expect ahead(monitor, 5).stages[0].ceilings[0].level == 61.5

  var measured = copy monitor
  play(edit measured, "09 20:15", [61.5; 5])
  expect measured.log.incidents.is_empty()

  play(edit monitor, "09 20:15", [61.5])
  play(edit monitor, "09 20:18", [61.5; 2])
  expect monitor.log.incidents.map(incident => incident.starts) == [july("09 20:18")]
  expect monitor.standings.get("Main")?.sanctions.size == 0
}

test "a cut comes off the lowest limit ahead, even if another limit sets the headroom" {
  var monitor = after_ignoring("Main", 2)
  play(edit monitor, "09 22:44", [50.5; 14])
  play(edit monitor, "09 22:58", [76.6])
  outlook = ahead(monitor, 2)
  room = outlook.meters[0].headroom
  expect room.level == 54.2 and room.limit.name == "evening" and room.lowest_limit == 55.0
  expect outlook.stages[0].ceilings[0].level == 52.0
}

test "a cut that's deeper than the limit leaves nothing to play" {
  room = ahead(sample_monitor(), 5).meters[0].headroom
  expect ceiling(room, 64.9) == 0.1 and ceiling(room, 65) == 0.0 and ceiling(room, 200) == 0.0
}

test "an act that has ended is no longer listed as past the curfew" {
  var monitor = after_ignoring("Main", 4)
  monitor.advance_to(july("09 21:59"))
  expect ahead(monitor, 5).stages[0].overruns.size == 2

  monitor.advance_to(july("09 22:00"))
  expect ahead(monitor, 5).stages[0].overruns.map(slot => slot.act) == ["Main closer"]
}

// Only the 80 dB holds the average over, but the quiet minutes roll out right behind it.
test "a stage that's over at any level isn't sanctioned for keeping to its level" {
  var monitor = sample_monitor()
  warn(edit monitor, "Main", "09 19:56")
  play(edit monitor, "09 20:00", [80])
  play(edit monitor, "09 20:01", [50; 9])
  play(edit monitor, "09 20:10", [70; 4])
  outlook = ahead(monitor, 5)
  expect outlook.meters[0].headroom.is_overdrawn

  level = outlook.stages[0].ceilings[0].level
  play(edit monitor, "09 20:14", [level; 5])
  expect monitor.standings.get("Main")?.sanctions.size == 0
  expect monitor.log.incidents.map(incident => incident.ends) == [july("09 20:15")]
  expect level == 61.3
}

// The meter misses 20:05, which excuses 20:15 to 20:19.
test "a stage that's over at any level can be sanctioned at its level once a gap has rolled out" {
  var monitor = sample_monitor()
  warn(edit monitor, "Main", "09 20:00")
  play(edit monitor, "09 20:00", [50; 5])
  play(edit monitor, "09 20:06", [50; 4])
  play(edit monitor, "09 20:10", [69; 5])
  play(edit monitor, "09 20:15", [65; 2])
  room = ahead(monitor, 5).meters[0].headroom
  expect room.is_overdrawn and room.level == 65.0

  var quiet = copy monitor
  play(edit quiet, "09 20:17", [40; 5])
  expect quiet.standings.get("Main")?.sanctions.size == 0

  play(edit monitor, "09 20:17", [65; 5])
  expect monitor.standings.get("Main")?.sanctions.last()?.breach == july("09 20:20")
}

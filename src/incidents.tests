import ./samples { sample_permit }

fn excess(home: Str, average: Level, act: Str = "Roots") -> Excess {
  heard = [Slot { stage: "Main", act, starts: 0, ends: 99 }]
  Excess { minute: 0, home, limit: sample_permit().terms.limits[0], average, heard: copy heard }
}

// Takes a character for each minute: X is over, ? is a gap, and a dot is clear.
fn spans(minutes: Str) -> Text {
  var log = IncidentLog.new(0)
  for minute in minutes.chars {
    log.record(match minute {
      'X' => :over([excess("Mill Lane", 66)])
      '?' => :gap
      else => :clear
    })
  }

  shown = log.incidents.map(incident => {
    if incident.ends is some(ends) { "{incident.starts}-{ends}" } else { "{incident.starts}-" }
  })

  shown.join(" ")
}

test spans {
  ""       => ""
  "..??."  => ""
  ".XXXX." => "1-5"
  "XX.XX"  => "0-2 3-"
  "X???X." => "0-5"
  "X??.X." => "0-3 4-5"
  "X??"    => "0-"
}

test "an incident keeps its worst excess, and each home and act once" {
  var log = IncidentLog.new(0)
  log.record(:over([excess("Mill Lane", 66)]))
  log.record(:over([excess("Mill Lane", 67), excess("Church Farm", 69, "Steppers")]))
  log.record(:gap)
  log.record(:over([excess("Mill Lane", 68, "Steppers")]))

  expect log.incidents.size == 1
  evidence = log.incidents[0].evidence
  expect evidence.worst.home == "Church Farm" and evidence.worst.amount() == 4.0
  expect evidence.minutes_over == 3
  expect evidence.homes.keys() == ["Mill Lane", "Church Farm"]
  expect evidence.acts.map(slot => slot.act) == ["Roots", "Steppers"]
}

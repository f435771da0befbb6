import ./samples { july, sample_permit }

// Returns the state after each reading, for the overall level at the first home.
fn states(day_and_time: Str, levels: [Level?]) -> Text {
  permit = sample_permit()
  var meter = Meter.new(permit, permit.terms.homes[0], :overall), names = List<Text>()
  for index, level in levels {
    meter.record(permit, july(day_and_time) + index, level)
    names.push(meter.state.name)
  }

  names.join(" ")
}

test "only a reading starts or ends an excess" {
  expect states("09 20:00", [none, 66, none, none, 66, 50, none])
    == "clear over gap gap over clear clear"
}

test "the late limit judges only the late minutes" {
  expect states("09 22:58", [65, 65, 55, 55, 56]) == "clear clear clear clear over"
}

test "a gap carries an excess from one limit to the next" {
  expect states("09 22:59", [66, none, 56]) == "over gap over"
}

test "an excess ends when no limit applies" {
  expect states("10 01:59", [70, 70]) == "over clear"
  expect states("10 01:58", [70, none, none]) == "over gap clear"
}

import ./monitor { Monitor }
import ./report
import ./samples { july, sample_permit }

fn slot(stage: Str, act: Str, starts: Str, ends: Str) -> Slot {
  Slot { stage, act, starts: july(starts), ends: july(ends) }
}

fn two_acts() -> Programme {
  var programme = Programme.new()
  programme.add(sample_permit(), slot("Main", "Second", "09 21:00", "09 22:00"))
  programme.add(sample_permit(), slot("Main", "First", "09 20:00", "09 21:00"))
  programme
}

fn act_at(stage: Str, day_and_time: Str) -> Text {
  two_acts().playing(stage, july(day_and_time))?.act else "nobody"
}

test act_at {
  "Main", "09 19:59"     => "nobody"
  "Main", "09 20:00"     => "First"
  "Main", "09 20:59"     => "First"
  "Main", "09 21:00"     => "Second"
  "Main", "09 22:00"     => "nobody"
  "Dub Tent", "09 20:30" => "nobody"
}

test "a slot that can't be right is refused" {
  permit = sample_permit()
  var programme = two_acts()
  expect programme.add(permit, slot("Side", "A", "09 18:00", "09 19:00")) fails :unknown_stage
  expect programme.add(permit, slot("Main", "A", "09 23:30", "09 00:30")) fails :backwards
  expect programme.add(permit, slot("Main", "A", "09 23:30", "09 23:30")) fails :backwards
  expect programme.add(permit, slot("Main", "A", "09 17:00", "09 18:00")) fails :outside_permit
  expect programme.add(permit, slot("Main", "A", "11 02:00", "11 03:00")) fails :outside_permit
  expect programme.add(permit, slot("Main", "A", "19 18:00", "19 19:00")) fails :outside_permit
  expect programme.add(permit, slot("Main", "A", "09 19:00", "09 20:01")) fails :overlap
  expect programme.add(permit, slot("Main", "A", "09 21:59", "09 23:00")) fails :overlap
  expect programme.add(permit, slot("Dub Tent", "A", "09 20:00", "09 22:00")) succeeds
}

test "an act with no end is refused, so the crew still gets its report" {
  permit = sample_permit()
  var programme = Programme.new()
  endless = Slot { stage: "Main", act: "A", starts: permit.starts(), ends: Int.max_value() }
  expect programme.add(permit, endless) fails :outside_permit
  expect report.write(Monitor.new(permit, programme), 5).contains("Main\n  No more acts\n")
}

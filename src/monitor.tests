import ./samples { july, play, sample_monitor }

fn reading(home: Str, band: Band, level: Level) -> Readings {
  Map.of_pairs([((Text(home), band), level)])
}

test "an excess that runs across acts and into the late limit is one incident" {
  var monitor = sample_monitor()
  play(edit monitor, "09 21:50", [67; 80])
  play(edit monitor, "09 23:10", [40; 10])

  expect monitor.log.incidents.size == 1
  incident = monitor.log.incidents[0]
  expect incident.starts == july("09 21:50") and incident.ends == july("09 23:14")
  expect incident.evidence.limits == ["evening", "late"]
  expect incident.evidence.acts.size == 4
}

test "an excess that passes from one home and band to another is one incident" {
  var monitor = sample_monitor()
  monitor.record(july("09 20:00"), reading("Mill Lane", :overall, 65.5))
  var both = reading("Mill Lane", :overall, 50)
  both[("Church Farm", :bass)] = 63
  monitor.record(july("09 20:01"), both)

  expect monitor.log.incidents.size == 1
  expect monitor.log.incidents[0].evidence.homes == ["Mill Lane", "Church Farm"]
}

test "a long gap doesn't split an incident, but a measured lull does" {
  var monitor = sample_monitor()
  play(edit monitor, "09 20:00", [66])
  play(edit monitor, "09 21:00", [66])
  expect monitor.log.incidents.size == 1
  expect monitor.missed.get(("Mill Lane", :overall)) == 59

  play(edit monitor, "09 21:01", [50, 70])
  expect monitor.log.incidents.size == 2
}

test "a reading of 0 dB is a missing minute" {
  var monitor = sample_monitor()
  play(edit monitor, "09 20:00", [66, 0, 0, 0])
  expect monitor.log.incidents[0].ends is none
  expect monitor.missed.get(("Mill Lane", :overall)) == 3
}

test "a minute that can't be judged is refused" {
  var monitor = sample_monitor()
  play(edit monitor, "09 20:00", [60])
  expect monitor.record(july("09 20:00"), Map()) fails :already_judged
  expect monitor.record(july("11 02:00"), Map()) fails :outside_permit
  expect monitor.record(july("09 21:00"), reading("Mill", :bass, 60)) fails :unknown_home
  expect monitor.advance_to(july("11 02:01")) fails :outside_permit
  expect monitor.now() == july("09 20:01")
}

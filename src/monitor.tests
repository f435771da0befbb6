import ./drafts { Draft, DraftLimit }
import ./samples { july, play, sample_monitor, sample_permit, warn }
import ./terms { NightTerms }

fn reading(home: Str, band: Band, level: Level) -> Readings {
  Map.of_pairs([((Text(home), band), level)])
}

test "an excess that runs across acts and into the late limit is one incident" {
  var monitor = sample_monitor()
  play(edit monitor, "09 21:50", [67; 80])
  play(edit monitor, "09 23:10", [40; 10])

  expect monitor.log.incidents.size == 1
  incident = monitor.log.incidents[0]
  expect incident.starts == july("09 21:50") and incident.ends == july("09 23:14")
  expect incident.evidence.limits.keys() == ["evening", "late"]
  expect incident.evidence.acts.size == 4
}

test "an excess that passes from one home and band to another is one incident" {
  var monitor = sample_monitor()
  monitor.record(july("09 20:00"), reading("Mill Lane", :overall, 65.5))
  var both = reading("Mill Lane", :overall, 50)
  both[("Church Farm", :bass)] = 63
  monitor.record(july("09 20:01"), both)

  expect monitor.log.incidents.size == 1
  expect monitor.log.incidents[0].evidence.homes.keys() == ["Mill Lane", "Church Farm"]
}

test "a long gap doesn't split an incident, but a measured lull does" {
  var monitor = sample_monitor()
  play(edit monitor, "09 20:00", [66])
  play(edit monitor, "09 21:00", [66])
  expect monitor.log.incidents.size == 1
  expect monitor.missed.get(("Mill Lane", :overall)) == 59

  play(edit monitor, "09 21:01", [50, 70])
  expect monitor.log.incidents.size == 2
}

test "a reading of 20 dB or less is a missing minute" {
  var monitor = sample_monitor()
  play(edit monitor, "09 20:00", [66, 0, 0.1, 20])
  expect monitor.log.incidents[0].ends is none
  expect monitor.missed.get(("Mill Lane", :overall)) == 3

  play(edit monitor, "09 20:04", [20.1])
  expect monitor.log.incidents[0].ends == july("09 20:04")
}

test "a minute that can't be judged is refused" {
  var monitor = sample_monitor()
  play(edit monitor, "09 20:00", [60])
  expect monitor.record(july("09 20:00"), Map()) fails :already_judged
  expect monitor.record(july("11 02:00"), Map()) fails :outside_permit
  expect monitor.record(july("09 21:00"), reading("Mill", :bass, 60)) fails :unknown_home
  expect monitor.advance_to(july("11 02:01")) fails :outside_permit
  expect monitor.now() == july("09 20:01")
}

// Returns the day and time of each breach for which the stage was sanctioned.
fn breaches(monitor: Monitor, stage: Str) -> Text {
  standing = monitor.standings.get(stage) else panic("it's in the permit")
  times = standing.sanctions.map(sanction => monitor.permit.calendar.show(sanction.breach))
  times.join(", ").replace("2027-07-", "")
}

test "only the stage that was warned escalates, and only once its time is up" {
  var monitor = sample_monitor()
  warn(edit monitor, "Main", "09 20:10")
  play(edit monitor, "09 20:00", [70; 60])
  expect breaches(monitor, "Main") == "09 20:15"
  expect breaches(monitor, "Dub Tent") == ""
}

test "a stage that turns down in time isn't punished while the average recovers" {
  var monitor = sample_monitor()
  warn(edit monitor, "Main", "09 20:10")
  play(edit monitor, "09 20:00", [75; 15])
  play(edit monitor, "09 20:15", [65; 10])
  expect monitor.log.incidents[0].ends is none
  expect breaches(monitor, "Main") == ""

  play(edit monitor, "09 20:25", [66])
  expect breaches(monitor, "Main") == "09 20:25"
}

test "a loud minute inside a legal average is no breach" {
  var monitor = sample_monitor()
  warn(edit monitor, "Main", "09 20:05")
  play(edit monitor, "09 20:00", [50; 10])
  play(edit monitor, "09 20:10", [70])
  expect breaches(monitor, "Main") == ""
}

test "a missing minute is never a breach" {
  var monitor = sample_monitor()
  warn(edit monitor, "Main", "09 20:00")
  play(edit monitor, "09 20:00", [80; 5])
  monitor.advance_to(july("09 21:00"))
  expect breaches(monitor, "Main") == ""
}

// The meter misses 20:05.
test "a gap excuses a stage until it has rolled out, and not a minute longer" {
  var monitor = sample_monitor()
  warn(edit monitor, "Main", "09 20:00")
  play(edit monitor, "09 20:00", [50; 5])
  play(edit monitor, "09 20:06", [50; 4])
  play(edit monitor, "09 20:10", [69; 5])
  play(edit monitor, "09 20:15", [64; 10])
  expect monitor.log.incidents[0].starts == july("09 20:16")
  expect breaches(monitor, "Main") == "09 20:20"
}

// The other meters never read at all.
test "minutes before a limit's hours are no gap, and nor are those that another meter misses" {
  var monitor = sample_monitor()
  play(edit monitor, "09 23:00", [60])
  warn(edit monitor, "Main", "09 22:50")
  play(edit monitor, "09 23:01", [55])
  expect breaches(monitor, "Main") == "09 23:01"
}

test "warnings and steps carry over to later acts and nights" {
  var monitor = sample_monitor()
  warn(edit monitor, "Main", "09 20:00")
  play(edit monitor, "09 22:30", [70])
  warn(edit monitor, "Main", "09 22:31")
  play(edit monitor, "10 20:30", [70])
  expect breaches(monitor, "Main") == "09 22:30, 10 20:30"
  expect monitor.standings.get("Main")?.sanctions.last()?.step is some(:cut(_))
}

test "a stage doesn't answer for sound from before its act, or at a home that can't hear it" {
  var monitor = sample_monitor()
  warn(edit monitor, "Main", "09 19:00")
  play(edit monitor, "09 19:55", [80, 80, 80, 80, 80, 60, 60])
  monitor.record(july("09 21:00"), reading("Church Farm", :bass, 90))
  expect breaches(monitor, "Main") == ""
}

test "a warning has to name a stage, within the permit's dates" {
  var monitor = sample_monitor()
  expect warn(edit monitor, "Side", "09 20:00") fails :unknown_stage
  expect warn(edit monitor, "Main", "08 20:00") fails :outside_permit
}

test "a reading is missed only while a limit applies and the home can hear an act" {
  permit = sample_permit()
  var programme = Programme.new()
  (starts, ends) = (july("10 17:00"), july("10 18:10"))
  programme.add(permit, Slot { stage: "Main", act: "Sound check", starts, ends })

  var monitor = Monitor.new(permit, programme)
  monitor.advance_to(july("10 19:00"))
  expect monitor.missed.keys() == [("Mill Lane", :overall), ("Mill Lane", :bass)]
  expect monitor.missed.values() == [10, 10]
}

test "a legal day under a long limit brings no incident the next morning" {
  permit = Draft {
    nights: [
      NightTerms { opens: "2027-07-09 07:00", curfew: "2027-07-09 23:00" },
      NightTerms { opens: "2027-07-10 07:00", curfew: "2027-07-10 23:00" },
    ],
    ends: "2027-07-10 23:00",
    limits: [DraftLimit { name: "day", level: 60, minutes: 960, from: "07:00", until: "23:00" }],
    steps: [:notice],
  }.load()

  var monitor = Monitor.new(permit, Programme.new())
  play(edit monitor, "09 07:00", [40; 720])
  play(edit monitor, "09 19:00", [65; 240])
  play(edit monitor, "09 23:00", [40; 1440])
  expect monitor.log.incidents.size == 0
}

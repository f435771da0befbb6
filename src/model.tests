// Compares the library with a slow, plain model of the rules, on random evenings. The model works
// in floating point from the whole history, and calls none of the library's code.
import random
import ./monitor { Monitor, Readings }
import ./outlook
import ./permit { Permit }
import ./programme { Programme, Slot }
import ./sound { Decibels }
import ./terms { Band }

const permit_json = """
  \{"time_zone": "America/Jamaica", "stages": ["A", "B"], "response_minutes": 2,
    "nights": [\{"opens": "2027-01-09 23:30", "curfew": "2027-01-10 00:30"}],
    "ends": "2027-01-10 01:00", "steps": [\{"penalty": "notice"}],
    "homes": [\{"name": "Near"}, \{"name": "Far", "hears": ["B"]}],
    "limits": [
      \{"name": "early", "band": "overall", "level": 65, "minutes": 6, "from": "23:33", "until": "23:50"},
      \{"name": "late", "band": "overall", "level": 62, "minutes": 3, "from": "23:50", "until": "00:15"},
      \{"name": "long", "band": "overall", "level": 61, "minutes": 9, "from": "00:05", "until": "00:20"},
      \{"name": "bass", "band": "bass", "level": 62, "minutes": 4, "from": "23:30", "until": "00:25",
        "homes": ["Far"]}]}
  """

// The same permit for the model, which counts minutes from the opening, and levels in tenths of a
// decibel. It numbers the meters that have limits.
const meters: [(Str, Band); 3] = [("Near", :overall), ("Far", :overall), ("Far", :bass)]
const response_minutes = 2

data Rule { meter: Int, tenths: Int, length: Int, from: Int, until: Int }

const rules = [
  Rule { meter: 0, tenths: 650, length: 6, from: 3, until: 20 },
  Rule { meter: 1, tenths: 650, length: 6, from: 3, until: 20 },
  Rule { meter: 0, tenths: 620, length: 3, from: 20, until: 45 },
  Rule { meter: 1, tenths: 620, length: 3, from: 20, until: 45 },
  Rule { meter: 0, tenths: 610, length: 9, from: 35, until: 50 },
  Rule { meter: 1, tenths: 610, length: 9, from: 35, until: 50 },
  Rule { meter: 2, tenths: 620, length: 4, from: 0, until: 55 },
]

const acts: [(Str, Int, Int); 4] = [("A", 2, 18), ("A", 18, 40), ("B", 5, 25), ("B", 30, 60)]

// `levels` has a row for each minute, and in it a reading for each meter.
data Evening { levels: List<List<Int?>> = [], warnings: List<(Text, Int)> = [] }

fn random_evening(seed: u32) -> Evening {
  var rng = random.new(seed), evening = Evening {}
  choices = [500, 550, 580, 600, 610, 620, 621, 650, 651, 700]
  (loudness, gaps_in_ten) = (6 + rng.below(5), rng.below(6))
  for minute in 0..rng.below(61) {
    var row = List<Int?>()
    for _ in meters {
      row.push(if rng.below(10) < gaps_in_ten { none } else { choices[rng.below(loudness)] })
    }

    evening.levels.push(row)
    for stage in ["A", "B"] {
      if rng.below(6) == 0 { evening.warnings.push((stage, minute)) }
    }
  }

  evening
}

// Whether a measured minute's average is over, counting no minute before `since`.
fn Evening.breaks(self, rule: Rule, minute: Int, since: Int = 0) -> Bool {
  if not (rule.from <= minute < rule.until) or @levels[minute][rule.meter] is none { return false }
  first = max(max(minute - rule.length + 1, rule.from), since)
  measured = @levels[first..minute + 1].filter_map(row => row[rule.meter])
  var total = 0.0
  for tenths in measured { total += F64(10).pow(F64(tenths) / 100.0) }
  100.0 * (total / F64(measured.size)).log10() > F64(rule.tenths) + 1e-9
}

fn Evening.is_over(self, meter: Int, minute: Int) -> Bool {
  rules.any(rule => rule.meter == meter and @breaks(rule, minute))
}

// Looks back through any missing minutes for the meter's last reading.
fn Evening.is_still_over(self, meter: Int, minute: Int) -> Bool {
  for earlier in reverse 0..minute + 1 {
    if not rules.any(rule => rule.meter == meter and rule.from <= earlier < rule.until) { break }
    if @levels[earlier][meter] is not none { return @is_over(meter, earlier) }
  }

  false
}

fn Evening.incidents(self) -> List<(Int, Int?)> {
  var spans = List<(Int, Int?)>(), was_open = false
  for minute in 0..@levels.size {
    is_open = [0, 1, 2].any(meter => @is_still_over(meter, minute))
    if is_open and not was_open { spans.push((minute, none)) }
    if was_open and not is_open { spans[spans.size - 1].1 = minute }
    was_open = is_open
  }

  spans
}

fn Evening.sanctioned_minutes(self, stage: Str) -> List<Int> {
  var sanctioned = List<Int>(), deadline: Int? = none
  for minute in 0..@levels.size {
    if deadline is none and @warnings.has((stage, minute)) { deadline = minute + response_minutes }
    act = acts.first_where(each => each.0 == stage and each.1 <= minute < each.2) else continue
    since = max(deadline else continue, act.1)
    if minute < since { continue }
    heard = rules.filter(rule => stage == "B" or meters[rule.meter].0 == "Near")
    if heard.any(rule => @breaks(rule, minute) and @breaks(rule, minute, since)) {
      sanctioned.push(minute)
      deadline = none
    }
  }

  sanctioned
}

fn Evening.would_go_over(self, meter: Int, tenths: Int, minutes: Int) -> Bool {
  var later = copy self, is_over = false
  for _ in 0..minutes {
    later.levels.push([tenths, tenths, tenths])
    is_over = is_over or later.is_over(meter, later.levels.size - 1)
  }

  is_over
}

fn monitor_through(evening: Evening) -> Monitor {
  permit = Permit.from_json(permit_json)
  opens = permit.starts()
  var programme = Programme.new()
  for (stage, starts, ends) in acts {
    programme.add(permit, Slot { stage, act: "act", starts: opens + starts, ends: opens + ends })
  }

  var monitor = Monitor.new(permit, programme)
  for minute, row in evening.levels {
    for (stage, warned) in evening.warnings {
      if warned == minute { monitor.warn(stage, opens + minute) }
    }

    var readings: Readings = Map()
    for meter, (home, band) in meters {
      if row[meter] is some(tenths) { readings[(home, band)] = Decibels.units(tenths) }
    }

    if not readings.is_empty() { monitor.record(opens + minute, readings) }
  }

  monitor.advance_to(opens + evening.levels.size)
  monitor
}

test "incidents, sanctions and headroom agree with the model" {
  var incidents = 0, sanctions = 0, overdrafts = 0
  for seed in 0..500 {
    evening = random_evening(u32(seed))
    monitor = monitor_through(evening)
    opens = monitor.permit.starts()

    spans =
      monitor.log.incidents.map(each => (each.starts - opens, each.ends.map(at => at - opens)))
    expect spans == evening.incidents()
    incidents += spans.size
    for stage, standing in monitor.standings {
      sanctions += standing.sanctions.size
      expect standing.sanctions.map(each => each.breach - opens)
        == evening.sanctioned_minutes(stage)
    }

    minutes = 1 + seed % 12
    given = outlook.ahead(monitor, minutes).meters
    for meter, (home, band) in meters {
      found = given.first_where(each => each.home.name == home and each.band == band)
      expect (found is not none) == evening.would_go_over(meter, 2000, minutes)
      room = found?.headroom else continue
      expect room.is_overdrawn == evening.would_go_over(meter, 0, minutes)
      expect room.is_overdrawn == evening.would_go_over(meter, room.level.units, minutes)
      expect evening.would_go_over(meter, room.level.units + 1, minutes)
      if room.is_overdrawn { overdrafts += 1 }
    }
  }

  // The evenings have to be eventful enough for the comparison to mean something.
  expect incidents > 500 and sanctions > 200 and overdrafts > 10
}

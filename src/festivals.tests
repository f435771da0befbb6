// Random festivals, in the model's terms, and the calls that feed one to the library.
import random
import ./calendar { Stamp }
import ./drafts { Draft, DraftLimit }
import ./drops { Drops }
import ./model { Festival, Plan, Rule, Warning, meters, stages }
import ./monitor { Monitor, Readings }
import ./permit { Permit }
import ./programme { Programme, Slot }
import ./records
import ./replay
import ./sound { Decibels }
import ./terms { Band, Cut, EarlierCurfew, Home, Lasts, NightTerms, Shutdown, Step }

fn act(stage: Str, starts: Int, ends: Int) -> Slot {
  Slot { stage, act: "{stage}{starts}", starts, ends }
}

pub fn fixed_plan() -> Plan {
  Plan {
    nights: [(0, 60)],
    ends: 90,
    rules: [
      Rule { name: "early", band: :overall, tenths: 650, length: 6, from: 3, until: 20 },
      Rule { name: "late", band: :overall, tenths: 620, length: 3, from: 20, until: 45 },
      Rule { name: "long", band: :overall, tenths: 610, length: 9, from: 35, until: 50 },
      Rule { name: "bass", band: :bass, tenths: 620, length: 4, from: 0, until: 55, home: "Far" },
    ],
    response_minutes: 2,
    steps: [:notice],
    acts: [act("A", 2, 18), act("A", 18, 40), act("B", 5, 25), act("B", 30, 60)],
  }
}

// Its nights are only minutes long, so that a short festival has several.
pub fn random_plan(seed: u32) -> Plan {
  var rng = random.new(seed), nights = List<(Int, Int)>(), ends = 0
  for _ in 0..1 + rng.below(4) {
    curfew = ends + 5 + rng.below(15)
    nights.push((ends, curfew))
    ends = curfew + rng.below(5)
  }

  var acts = List<Slot>()
  for stage in ["A", "B"] {
    var starts = rng.below(6) - 2
    while starts < ends {
      stops = max(starts, 0) + 1 + rng.below(15)
      acts.push(act(stage, starts, stops))
      starts = stops + [0, 0, 1, 5][rng.below(4)]
    }
  }

  rng.shuffle(edit acts)
  rules = List.filled_by(1 + rng.below(4), index => random_rule(edit rng, "limit {index}", ends))
  steps = List.filled_by(1 + rng.below(4), _ => random_step(edit rng))
  Plan { nights, ends, rules, response_minutes: rng.below(4), steps, acts }
}

// Hours that seem to run backward go the long way round the clock, so the limit lapses and returns.
fn random_rule(edit rng: random.Rng, name: Str, ends: Int) -> Rule {
  from = rng.below(ends + 5) - 5
  homes: List<Text?> = [none, none, "Near", "Far"]
  Rule {
    name,
    band: if rng.below(3) == 0 { :bass } else { :overall },
    tenths: [580, 600, 610, 620, 650][rng.below(5)],
    length: 1 + rng.below(12),
    from,
    until: from + [0, -1 - rng.below(8), 1 + rng.below(30)][rng.below(3)],
    home: homes[rng.below(4)],
  }
}

fn random_step(edit rng: random.Rng) -> Step {
  lasts = Lasts.all[rng.below(2)]
  match rng.below(8) {
    0 => :notice
    1..=4 => :cut(Cut { decibels: Decibels.units([0, 5, 30, 30, 400][rng.below(5)]), lasts })
    5 | 6 => :earlier_curfew(EarlierCurfew { minutes: u32(rng.below(9)), lasts })
    else => :shutdown(Shutdown { lasts })
  }
}

pub fn random_festival(take plan: Plan, seed: u32) -> Festival {
  var rng = random.new(seed), festival = Festival { plan }
  choices = [500, 550, 580, 600, 610, 620, 621, 650, 651, 700]
  (loudness, gaps_in_ten) = (6 + rng.below(5), rng.below(6))
  for minute in 0..rng.below(min(festival.plan.ends, 60) + 1) {
    var row = List<Int?>()
    for _ in meters {
      row.push(if rng.below(10) < gaps_in_ten { none } else { choices[rng.below(loudness)] })
    }

    festival.levels.push(row)
    for stage in ["A", "B"] {
      if rng.below(6) > 0 { continue }

      // Most warnings are noted as they're given, but some are noted late and some ahead of time.
      given = (minute + [0, 0, 0, 0, -3, 2][rng.below(6)]).clamp(0, festival.plan.ends - 1)
      second = [0, 0, 0, 1, 30, 59][rng.below(6)]
      festival.warnings.push(Warning { stage, minute: given, second, noted: minute })
    }
  }

  festival
}

// Adds drops, and desk readings that are mostly near a share of one of the limits.
pub fn with_desks(take festival: Festival, seed: u32) -> Festival {
  var rng = random.new(seed)
  for stage in stages {
    for meter in 0..meters.size {
      festival.drops[(stage, meter)] = [0, 300, 300, 300, 300, 300, 310, 1500][rng.below(8)]
    }

    choices = [700, 800, 849, 869, 879, 880, 889, 900, 910, 920, 950]
    loudness = 1 + rng.below(choices.size)
    for minute in 0..festival.levels.size {
      for band in Band.all {
        if rng.below(8) > 0 {
          festival.desks[(minute, stage, band)] = choices[rng.below(loudness)]
        }
      }
    }
  }

  festival
}

fn drops_for(festival: Festival, permit: Permit) -> Drops? {
  if festival.drops.is_empty() { return none }
  var text = "stage,home,overall,bass\n"
  for (stage, first) in [("A", 0), ("B", 0), ("B", 2)] {
    cells = [first, first + 1].map(meter => "{Decibels.units(festival.drops[(stage, meter)])}")
    text.add("{stage},{meters[first].0},{cells.join(",")}\n")
  }

  records.read_drops(permit, text)
}

fn clock(minute: Int) -> Text {
  of_day = (23 * 60 + 30 + minute) % 1440
  "{(of_day / 60).zero_pad(2)}:{(of_day % 60).zero_pad(2)}"
}

fn date_and_time(minute: Int) -> Text {
  "2027-01-{if minute < 30 { "09" } else { "10" }} {clock(minute)}"
}

// One of the ways that a meter may write a time in that minute.
fn logged_time(minute: Int, edit rng: random.Rng) -> Text {
  seconds = ["", ":00", ":01", ":40.250", ":59.9999"][rng.below(5)]
  "{date_and_time(minute)}{seconds}{["", "-05:00"][rng.below(2)]}"
}

fn permit_for(plan: Plan) -> Permit {
  nights = plan.nights.map(((opens, curfew)) => {
    NightTerms { opens: date_and_time(opens), curfew: date_and_time(curfew) }
  })

  limits = plan.rules.map(rule => DraftLimit {
    name: rule.name,
    band: rule.band,
    level: Decibels.units(rule.tenths),
    minutes: rule.length,
    from: clock(rule.from),
    until: clock(rule.until),
    homes: if rule.home is some(home) { [home] } else { none },
  })

  Draft {
    time_zone: "America/Jamaica",
    nights,
    ends: date_and_time(plan.ends),
    stages: ["A", "B"],
    homes: [Home { name: "Near" }, Home { name: "Far", hears: ["B"] }],
    limits,
    response_minutes: plan.response_minutes,
    steps: plan.steps,
  }.load()
}

// What a meter logs for a minute that it didn't measure, if it logs anything.
fn dead_reading(edit rng: random.Rng) -> Int? {
  [none, none, none, some(0), 200, rng.below(200)][rng.below(6)]
}

fn desk_readings(festival: Festival, minute: Int, edit rng: random.Rng) -> Readings {
  var readings: Readings = Map()
  if festival.drops.is_empty() { return readings }
  for stage in stages {
    for band in Band.all {
      tenths = festival.desks.get((minute, stage, band)) else dead_reading(edit rng) else continue
      readings[(stage, band)] = Decibels.units(tenths)
    }
  }

  readings
}

pub fn monitor_through(festival: Festival) -> Monitor {
  permit = permit_for(festival.plan)
  opens = permit.starts()
  var programme = Programme.new()
  for slot in festival.plan.acts {
    programme.add(permit, Slot { ..slot, starts: opens + slot.starts, ends: opens + slot.ends })
  }

  var monitor = Monitor.new(permit, programme, drops_for(festival, permit))
  var rng = random.new(u32(festival.levels.size))
  for minute, row in festival.levels {
    for warning in festival.warnings {
      if warning.noted == minute {
        time = Stamp { minute: opens + warning.minute, ms: warning.second * 1000 }
        monitor.warn(warning.stage, time)
      }
    }

    var readings: Readings = Map()
    for meter, (home, band) in meters {
      tenths = row[meter] else dead_reading(edit rng) else continue
      readings[(home, band)] = Decibels.units(tenths)
    }

    at_desks = desk_readings(festival, minute, edit rng)
    if not readings.is_empty() { monitor.record(opens + minute, readings, at_desks) }
  }

  monitor.advance_to(opens + festival.levels.size)
  monitor
}

// The same by way of CSV files, as the command does it. The rows are shuffled, some are repeated,
// and a missing reading is written in each of the ways that it can be.
pub fn monitor_from_files(festival: Festival, seed: u32) -> Monitor {
  var rng = random.new(seed), rows = List<Text>()
  for minute, levels in festival.levels {
    for (home, first) in [("Near", 0), ("Far", 2)] {
      pair = levels[first..first + 2]
      if pair.all(level => level is none) and rng.below(2) == 0 { continue }
      for _ in 0..1 + rng.below(2) {
        cells = pair.map(level => cell(level, edit rng))
        rows.push("{logged_time(minute, edit rng)},{home},{cells.join(",")}\n")
      }
    }
  }

  rng.shuffle(edit rows)
  acts = festival.plan.acts.map(slot => {
    "{slot.stage},{slot.act},{date_and_time(slot.starts)},{date_and_time(slot.ends)}\n"
  })

  warnings = festival.warnings.reversed().map(each => {
    "{date_and_time(each.minute)}:{each.second.zero_pad(2)},{each.stage}\n"
  })

  permit = permit_for(festival.plan)
  replay.run(
    permit,
    records.read_stage_times(permit, "stage,act,starts,ends\n" + acts.join("")),
    records.read_readings(permit, "time,home,overall,bass\n" + rows.join("")),
    records.read_warnings(permit, "time,stage\n" + warnings.join("")),
    permit.starts() + festival.levels.size,
    drops_for(festival, permit),
    records.read_desks(permit, desks_file(festival, edit rng)),
  )
}

fn desks_file(festival: Festival, edit rng: random.Rng) -> Text {
  var rows = List<Text>()
  for (minute, stage, _), _ in festival.desks {
    cells = Band.all.map(band => cell(festival.desks.get((minute, stage, band)), edit rng))
    rows.push("{logged_time(minute, edit rng)},{stage},{cells.join(",")}\n")
  }

  rng.shuffle(edit rows)
  "time,stage,overall,bass\n" + rows.join("")
}

fn cell(level: Int?, edit rng: random.Rng) -> Text {
  codes = ["", "", "-1", "NaN", "-inf", "-nan", "-Infinity", "0.05"]
  tenths = level else dead_reading(edit rng) else return codes[rng.below(codes.size)]
  "{Decibels.units(tenths)}"
}

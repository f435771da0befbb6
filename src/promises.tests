// Tries the promises that are made to the crew, on random festivals. Each test looks for the harm
// itself, which the library and the model could agree on:
// - a sanction for keeping to a level, at a home or at a desk
// - a level that wasn't provisional, but changes
// - sound that counts from before a limit's hours
// - a sanction for a quiet minute, just after the stage was cleared
import random
import ./festivals { fixed_plan, monitor_through, random_festival, random_plan, with_desks }
import ./model { Festival, Rule, Warning, every_meter, meters, stages }
import ./monitor { Readings }
import ./outlook
import ./report
import ./shares
import ./terms { Band }

// Whether the stage is sanctioned in the coming minutes, if the meter holds this level and the
// others read nothing.
fn Festival.is_sanctioned_at(self, stage: Str, meter: Int, tenths: Int, minutes: Int) -> Bool {
  var later = copy self, row = List<Int?>.filled(4, none)
  row[meter] = tenths
  for _ in 0..minutes { later.levels.push(row) }
  later.sanctions(stage).size > @sanctions(stage).size
}

// Whether each of the meter's averages is empty, or was judged in the latest minute.
fn Festival.is_up_to_date(self, meter: Int) -> Bool {
  latest = @levels.size - 1
  @rules_for(meter).all(rule => {
    @counted(meter, rule, latest).is_empty()
      or @is_in_force(rule, latest) and @levels[latest][meter] is not none
  })
}

// Its sound jumps between quiet, a little too loud and far too loud, and each stage is warned once.
fn uneven_festival(seed: u32) -> Festival {
  var rng = random.new(seed), festival = Festival { plan: random_plan(seed + 1) }
  for _ in 0..1 + rng.below(min(festival.plan.ends - 1, 20)) {
    festival.levels.push(List<Int?>.filled_by(4, _ => {
      [some(400), 400, 400, 600, 630, 630, 650, 750, none][rng.below(9)]
    }))
  }

  for stage in ["A", "B"] {
    minute = rng.below(festival.levels.size)
    festival.warnings.push(Warning { stage, minute, noted: minute })
  }

  festival
}

test "the level that a stage is told brings no sanction that a quieter one would avoid" {
  set_time_limit(120s)
  var at_risk = 0
  for seed in 0..3000 {
    festival = uneven_festival(u32(seed))
    minutes = 1 + seed % 12
    coming = outlook.ahead(monitor_through(festival), minutes)
    for told in coming.stages {
      for meter, (home, band) in meters {
        ceiling =
          told.ceilings.first_where(each => each.home == home and each.band == band) else continue
        if not festival.is_up_to_date(meter) { continue }
        if festival.is_sanctioned_at(told.stage, meter, 0, minutes) { continue }
        expect not festival.is_sanctioned_at(told.stage, meter, ceiling.level.units, minutes)

        if told.prospect is :sanction(_) and festival.would_go_over(meter, 0, minutes) {
          at_risk += 1
        }
      }
    }
  }

  // Enough of the stages had been warned, and were over at any level.
  expect at_risk > 300
}

test "a stage that keeps to its levels isn't sanctioned, whichever readings go missing" {
  set_time_limit(120s)
  var excused = 0
  for seed in 0..3000 {
    var rng = random.new(u32(seed)), before = monitor_through(uneven_festival(u32(seed)))
    coming = outlook.ahead(before, 1 + seed % 12)
    for told in coming.stages {
      heard = coming.meters.filter(shown => shown.home.can_hear(told.stage))
      if heard.any(shown => shown.headroom.is_overdrawn) { continue }

      var after = copy before
      for minute in coming.now..min(coming.now + coming.minutes, before.permit.ends()) {
        read = told.ceilings.filter(_ => rng.below(2) == 0)
        after.record(minute, Map.of(read, each => ((each.home, each.band), each.level)))
      }

      expect after.standings.get(told.stage) == before.standings.get(told.stage)
      if told.prospect is :sanction(_) and after.log.incidents != before.log.incidents {
        excused += 1
      }
    }
  }

  // Enough of the stages had been warned, and then had an average over its limit.
  expect excused > 50
}

// Near never has the last word, since the other stage is on and has no desk reading. Far, which
// hears only one stage, reads nothing.
test "a stage that keeps to its steady levels isn't sanctioned, however loud the other is" {
  set_time_limit(120s)
  var cleared = 0
  for seed in 0..3000 {
    var monitor = monitor_through(with_desks(uneven_festival(u32(seed)), u32(seed)))
    coming = outlook.ahead(monitor, 1 + seed % 12)
    (told, other) = (coming.stages[seed % 2], coming.stages[1 - seed % 2].stage)
    if told.desk_levels.any(level => level.steady <= 20) { continue }

    before = copy monitor
    for minute in coming.now..coming.now + coming.minutes {
      if not shares.status(monitor, told.stage, minute).is_live { break }
      if monitor.programme.playing(other, minute) is none { break }
      at_desks = Map.of(told.desk_levels, level => ((told.stage, level.band), level.steady))
      var at_homes: Readings = Map()
      for band in Band.all { at_homes[("Near", band)] = 80 }
      monitor.record(minute, at_homes, at_desks)
    }

    expect monitor.standings.get(told.stage) == before.standings.get(told.stage)
    if monitor.cleared.get(told.stage) != before.cleared.get(told.stage) { cleared += 1 }
  }

  expect cleared > 300
}

// The Allowed level in each row of the report's table that the report doesn't call provisional.
fn firm_levels(festival: Festival, minutes: Int) -> Map<Text, Int> {
  monitor = monitor_through(festival)
  text = report.write(monitor, minutes)
  notice = text.lines().first_where(line => line.starts_with("Provisional")) else ""
  var levels = Map<Text, Int>()
  for shown in outlook.ahead(monitor, minutes).meters {
    row = "{shown.home.name} {shown.band}"
    if not notice.contains(row) { levels[row] = shown.headroom.level.units }
  }

  levels
}

test "filling in missing minutes changes no Allowed level that wasn't provisional" {
  set_time_limit(120s)
  var firm = 0
  for seed in 0..1500 {
    var rng = random.new(u32(seed))
    var festival = random_festival(random_plan(u32(seed)), u32(seed + 6000))
    before = firm_levels(festival, 1 + seed % 12)

    var filled = Set<Text>()
    for edit row in festival.levels {
      for meter, (home, band) in meters {
        if row[meter] is not none or rng.below(2) == 0 { continue }
        row[meter] = [400, 900][rng.below(2)]
        filled.add("{home} {band}")
      }
    }

    after = firm_levels(festival, 1 + seed % 12)
    for row, level in before {
      expect after.get(row) == level
      if filled.has(row) { firm += 1 }
    }
  }

  // Calling every row provisional that has ever missed a minute wouldn't do.
  expect firm > 300
}

// The only limit lapses for a few minutes, and the stages are warned as it does.
test "nothing from before a limit's hours last began counts toward it" {
  set_time_limit(120s)
  for seed in 0..1000 {
    var rng = random.new(u32(seed)), plan = fixed_plan()
    until = 1 + rng.below(15)
    from = until + 1 + rng.below(4)
    length = 1 + rng.below(30)
    plan.rules = [Rule { name: "only", band: :overall, tenths: 620, length, from, until }]

    var festival = random_festival(plan, u32(seed + 7000))
    if festival.levels.size <= until { continue }
    festival.warnings = stages.map(stage => Warning { stage, minute: until, noted: until })

    var rewritten = copy festival
    for edit row in rewritten.levels[..until] {
      row = List<Int?>.filled_by(4, _ => [some(400), 900, none][rng.below(3)])
    }

    (one, other) = (monitor_through(festival), monitor_through(rewritten))
    later = [one, other].map(monitor => {
      monitor.log.incidents.filter(each => each.starts >= monitor.permit.starts() + until)
    })

    expect later[0] == later[1] and one.standings == other.standings
    expect outlook.ahead(one, 1 + seed % 12) == outlook.ahead(other, 1 + seed % 12)
  }
}

// A is well within its share while B puts Near over, and then Near is within every limit.
test "a stage that was just cleared isn't sanctioned for a quiet minute, whatever its desk loses" {
  set_time_limit(120s)
  var at_risk = 0
  for seed in 0..2000 {
    var rng = random.new(u32(seed)), festival = Festival { plan: random_plan(u32(seed)) }
    festival.warnings = [Warning { stage: "A", minute: 0, noted: 0 }]
    for stage in stages {
      for meter in every_meter { festival.drops[(stage, meter)] = 300 }
    }

    for minute in 0..1 + rng.below(festival.plan.ends - 1) {
      festival.levels.push([800, 800, none, none])
      for band in Band.all { festival.desks[(minute, "A", band)] = 600 }
    }

    before = monitor_through(festival)
    last = festival.levels.size - 1
    if not festival.records()["A"].cleared.has(last) { continue }

    festival.levels.push([400 + rng.below(181), 400 + rng.below(181), none, none])
    for band in Band.all {
      if rng.below(3) == 0 { festival.desks[(last + 1, "A", band)] = 600 }
    }

    after = monitor_through(festival)
    if not shares.status(after, "A", after.now() - 1).is_live { continue }
    expect after.standings.get("A") == before.standings.get("A")
    if after.meters.any(meter => meter.state is :over) { at_risk += 1 }
  }

  expect at_risk > 200
}

// Compares the library with the model, on random festivals.
import ./escalation { Prospect, Sanction, Threat }
import ./festivals { fixed_plan, monitor_through, random_festival, random_plan, with_desks }
import ./incidents { Evidence }
import ./model { Festival, average, hears, meters, share, stages }
import ./monitor { Monitor }
import ./outlook { Outlook, StageOutlook }
import ./terms { Band }

// The festivals have to be eventful enough for the comparison to mean something.
data Seen {
  incidents: Int = 0,
  sanctions: Int = 0,
  overdrafts: Int = 0,
  lowered_ceilings: Int = 0,
  earlier_curfews: Int = 0,
  overruns: Int = 0,
  cleared: Int = 0,
  desk_levels: Int = 0,
}

fn compare_record(festival: Festival, monitor: Monitor, edit seen: Seen) {
  opens = monitor.permit.starts()
  spans = monitor.log.incidents.map(each => (each.starts - opens, each.ends.map(at => at - opens)))
  expect spans == festival.incidents()
  seen.incidents += spans.size
  for index, (starts, ends) in spans {
    evidence = monitor.log.incidents[index].evidence
    compare_evidence(festival, evidence, starts, ends else festival.levels.size)
  }

  expect monitor.standings.keys() == ["A", "B"]
  for stage, standing in monitor.standings {
    sanctions = standing.sanctions.map(each => {
      Sanction { ..each, warned: each.warned - opens, breach: each.breach - opens }
    })

    expect sanctions == festival.sanctions(stage)
    seen.sanctions += sanctions.size

    cleared = festival.records()[stage].cleared.size
    expect monitor.cleared.get(stage)?.minutes == if cleared == 0 { none } else { some(cleared) }
    seen.cleared += cleared
  }

  for meter, (home, band) in meters {
    expect (monitor.missed.get((home, band)) else 0) == festival.missed(meter)
  }
}

fn compare_evidence(festival: Festival, evidence: Evidence, starts: Int, ends: Int) {
  var minutes = Set<Int>(), homes = Set<Text>(), limits = Set<Text>(), acts = Set<Text>(), worst = 0
  for minute in starts..ends {
    for meter, (home, _) in meters {
      for rule in festival.rules_for(meter) {
        if not festival.breaks(meter, rule, minute) { continue }
        minutes.add(minute)
        homes.add(home)
        limits.add(rule.name)
        worst = max(worst, average(festival.counted(meter, rule, minute)) - rule.tenths)
        for slot in festival.plan.acts {
          if hears(meter, slot.stage) and slot.starts <= minute < slot.ends { acts.add(slot.act) }
        }
      }
    }
  }

  expect evidence.minutes_over == minutes.size and evidence.worst.amount().units == worst
  expect evidence.homes == homes and evidence.limits == limits
  expect evidence.acts.map(slot => slot.act).sorted() == acts.keys().sorted()
}

fn compare_headroom(festival: Festival, coming: Outlook, edit seen: Seen) {
  (now, minutes) = (festival.levels.size, coming.minutes)
  for meter, (home, band) in meters {
    found = coming.meters.first_where(each => each.home.name == home and each.band == band)
    expect (found is not none) == festival.would_go_over(meter, 2000, minutes)
    shown = found else continue
    room = shown.headroom
    expect room.is_overdrawn == festival.would_go_over(meter, 0, minutes)
    expect room.is_overdrawn == festival.would_go_over(meter, room.level.units, minutes)
    expect festival.would_go_over(meter, room.level.units + 1, minutes)
    if room.is_overdrawn { seen.overdrafts += 1 }

    ahead = List.filled_by(minutes, index => now + index)
    expect room.is_provisional == festival.rules_for(meter).any(rule => {
      ahead.any(minute => festival.is_in_force(rule, minute))
        and festival.has_gap(meter, rule, now - 1)
    })

    rule = festival.rules_for(meter).first_where(each => each.name == room.limit.name)
      else panic("the limit is one of this meter's")
    counted = festival.counted(meter, rule, now - 1)
    expect shown.measured == counted.size
    expect shown.average?.units == if counted.is_empty() { none } else { some(average(counted)) }
    expect shown.latest?.units == if now == 0 { none } else { festival.levels[now - 1][meter] }
  }
}

// The model starts from the library's headroom, which `compare_headroom` has checked.
fn compare_stage(festival: Festival, coming: Outlook, given: StageOutlook, edit seen: Seen) {
  (stage, now) = (given.stage, festival.levels.size)
  opens = coming.now - now
  tonight = festival.night_at(festival.sanctions(stage), now)
  expect given.restrictions.cut.units == tonight.cut
  expect given.restrictions.curfew - opens == tonight.curfew
  if not festival.plan.nights.any(night => night.1 == tonight.curfew) { seen.earlier_curfews += 1 }

  var ceilings = List<(Text, Band, Int)>()
  for meter, (home, band) in meters {
    lowest = festival.lowest_limit(meter, coming.minutes) else continue
    if now >= tonight.curfew or not hears(meter, stage) { continue }
    shown = coming.meters.first_where(each => each.home.name == home and each.band == band)
    allowed = shown?.headroom.level.units else panic("a limit applies")
    is_lowered = tonight.cut > 0 and lowest - tonight.cut < allowed
    ceilings.push((home, band, if is_lowered { max(lowest - tonight.cut, 0) } else { allowed }))
    if is_lowered { seen.lowered_ceilings += 1 }
  }

  expect given.ceilings.map(each => (each.home, each.band, each.level.units)) == ceilings

  acts = festival.plan.acts.filter(slot => slot.stage == stage).sorted_by(slot => slot.starts)
  var overruns = List<Text>()
  for minute in now..tonight.ends {
    slot = acts.first_where(each => each.starts <= minute < each.ends) else continue
    if minute >= tonight.curfew { overruns.push_unique(slot.act) }
  }

  expect given.overruns.map(slot => slot.act) == overruns
  expect given.slot?.act == acts.first_where(slot => now < slot.ends)?.act
  seen.overruns += overruns.size

  sanctions = festival.sanctions(stage)
  expect given.prospect == match festival.standing_warning(stage, sanctions, now) {
    none => Prospect.warning
    some(warned) => :sanction(Threat {
      step: festival.plan.steps.get(sanctions.size) else festival.plan.steps.reversed()[0],
      warned: opens + warned / 60,
      deadline: opens + festival.deadline(warned),
    })
  }
}

fn compare_desk_levels(festival: Festival, coming: Outlook, given: StageOutlook, edit seen: Seen) {
  (stage, now, records) = (given.stage, festival.levels.size, festival.records())
  minutes = List.filled_by(coming.minutes, index => now + index)
  live = stages.filter(each => minutes.any(minute => festival.is_live(records, each, minute)))
  cut = festival.night_at(records[stage].sanctions, now).cut

  var expected = Map<Band, (Int, Int)>()
  for meter, (home, band) in meters {
    if not (live.has(stage) and hears(meter, stage)) { continue }
    drop = festival.drops.get((stage, meter)) else continue
    lowest = festival.lowest_limit(meter, coming.minutes) else continue
    shown = coming.meters.first_where(each => each.home.name == home and each.band == band)
    sharers = live.count(each => hears(meter, each))
    at_most = share(shown?.headroom.level.units else panic("a limit applies"), sharers) + drop
    steady = min(at_most, share(lowest, sharers) - cut + drop)

    edit figures = expected.get_or_insert(band, (2000, 2000))
    figures.0 = max(min(figures.0, steady), 0)
    figures.1 = if cut > 0 { figures.0 } else { max(min(figures.1, at_most), 0) }
  }

  expect given.desk_levels.size == expected.size
  for level in given.desk_levels {
    expect expected.get(level.band) == (level.steady.units, level.at_most.units)
  }

  seen.desk_levels += expected.size
}

fn compare(festival: Festival, monitor: Monitor, minutes: Int, edit seen: Seen) {
  compare_record(festival, monitor, edit seen)
  coming = outlook.ahead(monitor, minutes)
  compare_headroom(festival, coming, edit seen)
  expect coming.stages.map(each => each.stage) == ["A", "B"]
  for stage in coming.stages {
    compare_stage(festival, coming, stage, edit seen)
    compare_desk_levels(festival, coming, stage, edit seen)
  }
}

test "the library agrees with the model under a permit whose limits hand over and overlap" {
  set_time_limit(120s)
  var seen = Seen {}
  for seed in 0..500 {
    festival = random_festival(fixed_plan(), u32(seed))
    compare(festival, monitor_through(festival), 1 + seed % 12, edit seen)
  }

  expect seen.incidents > 500 and seen.sanctions > 200 and seen.overdrafts > 10
}

test "the library agrees with the model under random permits" {
  set_time_limit(120s)
  var seen = Seen {}
  for seed in 0..1000 {
    festival = random_festival(random_plan(u32(seed)), u32(seed + 1000))
    compare(festival, monitor_through(festival), 1 + seed % 12, edit seen)
  }

  expect seen.incidents > 1000 and seen.sanctions > 1000 and seen.overdrafts > 50
  expect seen.lowered_ceilings > 100 and seen.earlier_curfews > 100 and seen.overruns > 100
}

test "the library agrees with the model when the stages have desks" {
  set_time_limit(120s)
  var seen = Seen {}
  for seed in 0..2000 {
    festival =
      with_desks(random_festival(random_plan(u32(seed)), u32(seed + 2000)), u32(seed + 4000))
    compare(festival, monitor_through(festival), 1 + seed % 12, edit seen)
  }

  expect seen.sanctions > 1000 and seen.cleared > 500 and seen.desk_levels > 1000
}

test "a festival that's read from files agrees with the model" (seed: u32) {
  var festival = random_festival(random_plan(seed), seed +% 1), seen = Seen {}

  // A file doesn't say when a warning was written down.
  for edit warning in festival.warnings { warning.noted = warning.minute }
  if each(false, true) { festival = with_desks(festival, seed +% 2) }
  compare(festival, festivals.monitor_from_files(festival, seed), 1 + seed % 12, edit seen)
}

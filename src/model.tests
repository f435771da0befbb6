// Compares the library with a slow, plain model of the rules, on random festivals. The model works
// in floating point from the whole history, and calls none of the library's code.
import json
import random
import ./escalation { Prospect, Sanction, Threat }
import ./festivals {
  Festival, Rule, fixed_plan, monitor_through, random_festival, random_plan, stages, with_desks,
}
import ./incidents { Evidence }
import ./monitor { Monitor, Readings }
import ./outlook { Outlook, StageOutlook }
import ./report
import ./shares
import ./terms { Band, Step }

fn Festival.is_in_force(self, rule: Rule, minute: Int) -> Bool {
  hours = if rule.from == rule.until { 1440 } else { (rule.until - rule.from).floor_mod(1440) }
  0 <= minute < @plan.ends and (minute - rule.from).floor_mod(1440) < hours
}

fn Festival.rules_for(self, meter: Int) -> List<Rule> {
  (home, band) = festivals.meters[meter]
  @plan.rules.filter(rule => rule.band == band and (rule.home is none or rule.home == home))
}

fn Festival.has_limit(self, meter: Int, minute: Int) -> Bool {
  @rules_for(meter).any(rule => @is_in_force(rule, minute))
}

// The minutes in the span that ends with `minute`. It stops short at one outside the limit's hours.
fn Festival.span(self, rule: Rule, minute: Int) -> List<Int> {
  var span = List<Int>()
  while span.size < rule.length and @is_in_force(rule, minute - span.size) {
    span.push(minute - span.size)
  }

  span
}

// The readings in the average that ends with `minute`, counting no minute before `since`.
fn Festival.counted(self, meter: Int, rule: Rule, minute: Int, since: Int = 0) -> List<Int> {
  @span(rule, minute).filter(each => each >= since).filter_map(each => @levels[each][meter])
}

// It's in tenths of a decibel, rounded up.
fn average(readings: [Int]) -> Int {
  var total = 0.0
  for tenths in readings { total += F64(10).pow(F64(tenths) / 100.0) }
  (100.0 * (total / F64(readings.size)).log10() - 1e-9).ceil().to_int() else panic("it's a level")
}

// Whether a measured minute's average is over.
fn Festival.breaks(self, meter: Int, rule: Rule, minute: Int, since: Int = 0) -> Bool {
  @is_in_force(rule, minute)
    and @levels[minute][meter] is not none
    and average(@counted(meter, rule, minute, since)) > rule.tenths
}

fn Festival.is_over(self, meter: Int, minute: Int) -> Bool {
  @rules_for(meter).any(rule => @breaks(meter, rule, minute))
}

// Looks back through any missing minutes for the meter's last reading.
fn Festival.is_still_over(self, meter: Int, minute: Int) -> Bool {
  for earlier in reverse 0..minute + 1 {
    if not @has_limit(meter, earlier) { break }
    if @levels[earlier][meter] is not none { return @is_over(meter, earlier) }
  }

  false
}

const every_meter = [0, 1, 2, 3]

fn Festival.incidents(self) -> List<(Int, Int?)> {
  var spans = List<(Int, Int?)>(), was_open = false
  for minute in 0..@levels.size {
    is_open = every_meter.any(meter => @is_still_over(meter, minute))
    if is_open and not was_open { spans.push((minute, none)) }
    if was_open and not is_open { spans[spans.size - 1].1 = minute }
    was_open = is_open
  }

  spans
}

fn hears(meter: Int, stage: Str) -> Bool { stage == "B" or festivals.meters[meter].0 == "Near" }

// When the act that's on at `minute` began, or none if the stage is off.
fn Festival.act_began(self, stage: Str, minute: Int) -> Int? {
  @plan.acts.first_where(act => act.stage == stage and act.starts <= minute < act.ends)?.starts
}

// When the first warning since the last sanction was given, in seconds, among those that were known
// by `minute`.
fn Festival.standing_warning(self, stage: Str, sanctions: [Sanction], minute: Int) -> Int? {
  used_up = sanctions.last()?.breach else -1
  known = @warnings.filter(each => each.stage == stage and each.noted <= minute)
  known.filter(each => each.minute > used_up).map(each => each.minute * 60 + each.second).min()
}

// The first minute that has no second of the time to respond in it.
fn Festival.deadline(self, warned_second: Int) -> Int {
  var minute = 0
  while minute * 60 < warned_second + @plan.response_minutes * 60 { minute += 1 }
  minute
}

fn Festival.has_gap(self, meter: Int, rule: Rule, minute: Int) -> Bool {
  @span(rule, minute).any(each => @levels[each][meter] is none)
}

// A stage's sanctions, and the minutes in which its desk spared it one.
data Record { sanctions: List<Sanction> = [], cleared: List<Int> = [] }

type Records = Map<Text, Record>

// A minute that isn't above the limit by itself is excused if the average has a gap. So it is if
// the stage's desk reading is missing, and the span has a minute that was counted as cleared.
fn Festival.is_excused(
  self,
  records: Records,
  stage: Str,
  meter: Int,
  rule: Rule,
  minute: Int,
) -> Bool {
  if @levels[minute][meter] is some(tenths) and tenths > rule.tenths { return false }
  was_cleared = @span(rule, minute).any(each => records[stage].cleared.has(each))
  @has_gap(meter, rule, minute) or was_cleared and not @desks.has((minute, stage, rule.band))
}

fn Festival.is_live(self, records: Records, stage: Str, minute: Int) -> Bool {
  @act_began(stage, minute) is not none
    and minute < @night_at(records[stage].sanctions, minute).curfew
}

fn share(tenths: Int, sharers: Int) -> Int {
  (F64(tenths) - 100.0 * F64(sharers).log10() + 1e-9).floor().to_int() else panic("it's a level")
}

fn Festival.is_within_share(
  self,
  records: Records,
  stage: Str,
  meter: Int,
  rule: Rule,
  minute: Int,
) -> Bool {
  at_desk = @desks.get((minute, stage, rule.band)) else return false
  live = stages.filter(each => hears(meter, each) and @is_live(records, each, minute))
  cut = @night_at(records[stage].sanctions, minute).cut
  live.has(stage) and at_desk - @drops[(stage, meter)] <= share(rule.tenths, live.size) - cut
}

fn Festival.is_cleared(
  self,
  records: Records,
  stage: Str,
  meter: Int,
  rule: Rule,
  minute: Int,
) -> Bool {
  if not @is_within_share(records, stage, meter, rule, minute) { return false }
  if @levels[minute][meter] is some(tenths) and tenths <= rule.tenths { return true }
  on = stages.filter(each => hears(meter, each) and @act_began(each, minute) is not none)
  on.any(each => not @is_within_share(records, each, meter, rule, minute))
}

fn Festival.records(self) -> Records {
  var records: Records = Map.of(stages, stage => (Text(stage), Record {}))
  for minute in 0..@levels.size {
    before = copy records
    for stage, edit record in records {
      warned = @standing_warning(stage, record.sanctions, minute) else continue
      since = max(@deadline(warned), @act_began(stage, minute) else continue)
      cleared = every_meter.flat_map(meter => {
        @rules_for(meter)
          .filter(
            rule => minute >= since and hears(meter, stage) and @counts(meter, rule, minute, since)
          )
          .filter(rule => not @is_excused(before, stage, meter, rule, minute))
          .map(rule => @is_cleared(before, stage, meter, rule, minute))
      })

      if cleared.has(false) {
        step = @plan.steps.get(record.sanctions.size) else @plan.steps.reversed()[0]
        record.sanctions.push(Sanction { step, warned: warned / 60, breach: minute })
      } else if cleared.has(true) {
        record.cleared.push(minute)
      }
    }
  }

  records
}

fn Festival.counts(self, meter: Int, rule: Rule, minute: Int, since: Int) -> Bool {
  @breaks(meter, rule, minute) and @breaks(meter, rule, minute, since)
}

fn Festival.sanctions(self, stage: Str) -> List<Sanction> { @records()[stage].sanctions }

fn Festival.would_go_over(self, meter: Int, tenths: Int, minutes: Int) -> Bool {
  var later = copy self, is_over = false
  for _ in 0..minutes {
    later.levels.push([tenths, tenths, tenths, tenths])
    is_over = is_over or later.is_over(meter, later.levels.size - 1)
  }

  is_over
}

// A stage's cut in tenths of a decibel, and its curfew, on the night that lasts until `ends`.
data Tonight { cut: Int = 0, curfew: Int = 0, ends: Int = 0 }

// Lives through the festival, starting each night afresh with the penalties that were carried over.
fn Festival.night_at(self, sanctions: [Sanction], now: Int) -> Tonight {
  var tonight = Tonight {}, carried = List<Step>()
  for minute in 0..=now {
    for index, (opens, curfew) in @plan.nights {
      if opens != minute { continue }
      tonight = Tonight { curfew, ends: @plan.nights.get(index + 1)?.0 else @plan.ends }
      for step in carried { tonight.impose(step, minute) }
    }

    step = sanctions.first_where(each => each.breach == minute)?.step else continue
    tonight.impose(step, minute + 1)
    if json.encode(step).contains("festival") { carried.push(step) }
  }

  tonight
}

// Takes minutes off the night one at a time, while there are any left to play from `now` on.
fn Tonight.impose(edit self, step: Step, now: Int) {
  var to_lose = 0
  match step {
    :notice => {}
    :cut(cut) => @cut += cut.decibels.units
    :earlier_curfew(earlier) => to_lose = earlier.minutes
    :shutdown(_) => to_lose = 1440
  }

  while to_lose > 0 and @curfew > now {
    @curfew -= 1
    to_lose -= 1
  }
}

// The lowest limit that will be in force in the coming minutes.
fn Festival.lowest_limit(self, meter: Int, minutes: Int) -> Int? {
  var levels = List<Int>()
  for minute in @levels.size..@levels.size + minutes {
    for rule in @rules_for(meter) {
      if @is_in_force(rule, minute) { levels.push(rule.tenths) }
    }
  }

  levels.min()
}

fn Festival.missed(self, meter: Int) -> Int {
  var missed = 0
  for minute, row in @levels {
    is_playing =
      ["A", "B"].any(stage => hears(meter, stage) and @act_began(stage, minute) is not none)
    if row[meter] is none and is_playing and @has_limit(meter, minute) { missed += 1 }
  }

  missed
}

// The festivals have to be eventful enough for the comparison to mean something.
data Seen {
  incidents: Int = 0,
  sanctions: Int = 0,
  overdrafts: Int = 0,
  lowered_ceilings: Int = 0,
  earlier_curfews: Int = 0,
  overruns: Int = 0,
  cleared: Int = 0,
  desk_levels: Int = 0,
}

fn compare_record(festival: Festival, monitor: Monitor, edit seen: Seen) {
  opens = monitor.permit.starts()
  spans = monitor.log.incidents.map(each => (each.starts - opens, each.ends.map(at => at - opens)))
  expect spans == festival.incidents()
  seen.incidents += spans.size
  for index, (starts, ends) in spans {
    evidence = monitor.log.incidents[index].evidence
    compare_evidence(festival, evidence, starts, ends else festival.levels.size)
  }

  expect monitor.standings.keys() == ["A", "B"]
  for stage, standing in monitor.standings {
    sanctions = standing.sanctions.map(each => {
      Sanction { ..each, warned: each.warned - opens, breach: each.breach - opens }
    })

    expect sanctions == festival.sanctions(stage)
    seen.sanctions += sanctions.size

    cleared = festival.records()[stage].cleared.size
    expect monitor.cleared.get(stage)?.minutes == if cleared == 0 { none } else { some(cleared) }
    seen.cleared += cleared
  }

  for meter, (home, band) in festivals.meters {
    expect (monitor.missed.get((home, band)) else 0) == festival.missed(meter)
  }
}

fn compare_evidence(festival: Festival, evidence: Evidence, starts: Int, ends: Int) {
  var minutes = Set<Int>(), homes = Set<Text>(), limits = Set<Text>(), acts = Set<Text>(), worst = 0
  for minute in starts..ends {
    for meter, (home, _) in festivals.meters {
      for rule in festival.rules_for(meter) {
        if not festival.breaks(meter, rule, minute) { continue }
        minutes.add(minute)
        homes.add(home)
        limits.add(rule.name)
        worst = max(worst, average(festival.counted(meter, rule, minute)) - rule.tenths)
        for slot in festival.plan.acts {
          if hears(meter, slot.stage) and slot.starts <= minute < slot.ends { acts.add(slot.act) }
        }
      }
    }
  }

  expect evidence.minutes_over == minutes.size and evidence.worst.amount().units == worst
  expect evidence.homes == homes and evidence.limits == limits
  expect evidence.acts.map(slot => slot.act).sorted() == acts.keys().sorted()
}

fn compare_headroom(festival: Festival, coming: Outlook, edit seen: Seen) {
  (now, minutes) = (festival.levels.size, coming.minutes)
  for meter, (home, band) in festivals.meters {
    found = coming.meters.first_where(each => each.home.name == home and each.band == band)
    expect (found is not none) == festival.would_go_over(meter, 2000, minutes)
    shown = found else continue
    room = shown.headroom
    expect room.is_overdrawn == festival.would_go_over(meter, 0, minutes)
    expect room.is_overdrawn == festival.would_go_over(meter, room.level.units, minutes)
    expect festival.would_go_over(meter, room.level.units + 1, minutes)
    if room.is_overdrawn { seen.overdrafts += 1 }

    ahead = List.filled_by(minutes, index => now + index)
    expect room.is_provisional == festival.rules_for(meter).any(rule => {
      ahead.any(minute => festival.is_in_force(rule, minute))
        and festival.has_gap(meter, rule, now - 1)
    })

    rule = festival.rules_for(meter).first_where(each => each.name == room.limit.name)
      else panic("the limit is one of this meter's")
    counted = festival.counted(meter, rule, now - 1)
    expect shown.measured == counted.size
    expect shown.average?.units == if counted.is_empty() { none } else { some(average(counted)) }
    expect shown.latest?.units == if now == 0 { none } else { festival.levels[now - 1][meter] }
  }
}

// The model starts from the library's headroom, which `compare_headroom` has checked.
fn compare_stage(festival: Festival, coming: Outlook, given: StageOutlook, edit seen: Seen) {
  (stage, now) = (given.stage, festival.levels.size)
  opens = coming.now - now
  tonight = festival.night_at(festival.sanctions(stage), now)
  expect given.restrictions.cut.units == tonight.cut
  expect given.restrictions.curfew - opens == tonight.curfew
  if not festival.plan.nights.any(night => night.1 == tonight.curfew) { seen.earlier_curfews += 1 }

  var ceilings = List<(Text, Band, Int)>()
  for meter, (home, band) in festivals.meters {
    lowest = festival.lowest_limit(meter, coming.minutes) else continue
    if now >= tonight.curfew or not hears(meter, stage) { continue }
    shown = coming.meters.first_where(each => each.home.name == home and each.band == band)
    allowed = shown?.headroom.level.units else panic("a limit applies")
    is_lowered = tonight.cut > 0 and lowest - tonight.cut < allowed
    ceilings.push((home, band, if is_lowered { max(lowest - tonight.cut, 0) } else { allowed }))
    if is_lowered { seen.lowered_ceilings += 1 }
  }

  expect given.ceilings.map(each => (each.home, each.band, each.level.units)) == ceilings

  acts = festival.plan.acts.filter(slot => slot.stage == stage).sorted_by(slot => slot.starts)
  var overruns = List<Text>()
  for minute in now..tonight.ends {
    slot = acts.first_where(each => each.starts <= minute < each.ends) else continue
    if minute >= tonight.curfew { overruns.push_unique(slot.act) }
  }

  expect given.overruns.map(slot => slot.act) == overruns
  expect given.slot?.act == acts.first_where(slot => now < slot.ends)?.act
  seen.overruns += overruns.size

  sanctions = festival.sanctions(stage)
  expect given.prospect == match festival.standing_warning(stage, sanctions, now) {
    none => Prospect.warning
    some(warned) => :sanction(Threat {
      step: festival.plan.steps.get(sanctions.size) else festival.plan.steps.reversed()[0],
      warned: opens + warned / 60,
      deadline: opens + festival.deadline(warned),
    })
  }
}

fn compare_desk_levels(festival: Festival, coming: Outlook, given: StageOutlook, edit seen: Seen) {
  (stage, now, records) = (given.stage, festival.levels.size, festival.records())
  minutes = List.filled_by(coming.minutes, index => now + index)
  live = stages.filter(each => minutes.any(minute => festival.is_live(records, each, minute)))
  cut = festival.night_at(records[stage].sanctions, now).cut

  var expected = Map<Band, (Int, Int)>()
  for meter, (home, band) in festivals.meters {
    if not (live.has(stage) and hears(meter, stage)) { continue }
    drop = festival.drops.get((stage, meter)) else continue
    lowest = festival.lowest_limit(meter, coming.minutes) else continue
    shown = coming.meters.first_where(each => each.home.name == home and each.band == band)
    sharers = live.count(each => hears(meter, each))
    at_most = share(shown?.headroom.level.units else panic("a limit applies"), sharers) + drop
    steady = min(at_most, share(lowest, sharers) - cut + drop)

    edit figures = expected.get_or_insert(band, (2000, 2000))
    figures.0 = max(min(figures.0, steady), 0)
    figures.1 = if cut > 0 { figures.0 } else { max(min(figures.1, at_most), 0) }
  }

  expect given.desk_levels.size == expected.size
  for level in given.desk_levels {
    expect expected.get(level.band) == (level.steady.units, level.at_most.units)
  }

  seen.desk_levels += expected.size
}

fn compare(festival: Festival, monitor: Monitor, minutes: Int, edit seen: Seen) {
  compare_record(festival, monitor, edit seen)
  coming = outlook.ahead(monitor, minutes)
  compare_headroom(festival, coming, edit seen)
  expect coming.stages.map(each => each.stage) == ["A", "B"]
  for stage in coming.stages {
    compare_stage(festival, coming, stage, edit seen)
    compare_desk_levels(festival, coming, stage, edit seen)
  }
}

test "the library agrees with the model under a permit whose limits hand over and overlap" {
  set_time_limit(120s)
  var seen = Seen {}
  for seed in 0..500 {
    festival = random_festival(fixed_plan(), u32(seed))
    compare(festival, monitor_through(festival), 1 + seed % 12, edit seen)
  }

  expect seen.incidents > 500 and seen.sanctions > 200 and seen.overdrafts > 10
}

test "the library agrees with the model under random permits" {
  set_time_limit(120s)
  var seen = Seen {}
  for seed in 0..1000 {
    festival = random_festival(random_plan(u32(seed)), u32(seed + 1000))
    compare(festival, monitor_through(festival), 1 + seed % 12, edit seen)
  }

  expect seen.incidents > 1000 and seen.sanctions > 1000 and seen.overdrafts > 50
  expect seen.lowered_ceilings > 100 and seen.earlier_curfews > 100 and seen.overruns > 100
}

test "the library agrees with the model when the stages have desks" {
  set_time_limit(120s)
  var seen = Seen {}
  for seed in 0..2000 {
    festival =
      with_desks(random_festival(random_plan(u32(seed)), u32(seed + 2000)), u32(seed + 4000))
    compare(festival, monitor_through(festival), 1 + seed % 12, edit seen)
  }

  expect seen.sanctions > 1000 and seen.cleared > 500 and seen.desk_levels > 1000
}

test "a festival that's read from files agrees with the model" (seed: u32) {
  var festival = random_festival(random_plan(seed), seed +% 1), seen = Seen {}

  // A file doesn't say when a warning was written down.
  for edit warning in festival.warnings { warning.noted = warning.minute }
  if each(false, true) { festival = with_desks(festival, seed +% 2) }
  compare(festival, festivals.monitor_from_files(festival, seed), 1 + seed % 12, edit seen)
}

// Whether the stage is sanctioned in the coming minutes, if the meter holds this level and the
// others read nothing.
fn Festival.is_sanctioned_at(self, stage: Str, meter: Int, tenths: Int, minutes: Int) -> Bool {
  var later = copy self, row = List<Int?>.filled(4, none)
  row[meter] = tenths
  for _ in 0..minutes { later.levels.push(row) }
  later.sanctions(stage).size > @sanctions(stage).size
}

// Whether each of the meter's averages is empty, or was judged in the latest minute.
fn Festival.is_up_to_date(self, meter: Int) -> Bool {
  latest = @levels.size - 1
  @rules_for(meter).all(rule => {
    @counted(meter, rule, latest).is_empty()
      or @is_in_force(rule, latest) and @levels[latest][meter] is not none
  })
}

// Its sound jumps between quiet, a little too loud and far too loud, and each stage is warned once.
fn uneven_festival(seed: u32) -> Festival {
  var rng = random.new(seed), festival = Festival { plan: random_plan(seed + 1) }
  for _ in 0..1 + rng.below(min(festival.plan.ends - 1, 20)) {
    festival.levels.push(List<Int?>.filled_by(4, _ => {
      [some(400), 400, 400, 600, 630, 630, 650, 750, none][rng.below(9)]
    }))
  }

  for stage in ["A", "B"] {
    minute = rng.below(festival.levels.size)
    festival.warnings.push(festivals.Warning { stage, minute, noted: minute })
  }

  festival
}

test "the level that a stage is told brings no sanction that a quieter one would avoid" {
  set_time_limit(120s)
  var at_risk = 0
  for seed in 0..3000 {
    festival = uneven_festival(u32(seed))
    minutes = 1 + seed % 12
    coming = outlook.ahead(monitor_through(festival), minutes)
    for told in coming.stages {
      for meter, (home, band) in festivals.meters {
        ceiling =
          told.ceilings.first_where(each => each.home == home and each.band == band) else continue
        if not festival.is_up_to_date(meter) { continue }
        if festival.is_sanctioned_at(told.stage, meter, 0, minutes) { continue }
        expect not festival.is_sanctioned_at(told.stage, meter, ceiling.level.units, minutes)

        if told.prospect is :sanction(_) and festival.would_go_over(meter, 0, minutes) {
          at_risk += 1
        }
      }
    }
  }

  // Enough of the stages had been warned, and were over at any level.
  expect at_risk > 300
}

test "a stage that keeps to its levels isn't sanctioned, whichever readings go missing" {
  set_time_limit(120s)
  var excused = 0
  for seed in 0..3000 {
    var rng = random.new(u32(seed)), before = monitor_through(uneven_festival(u32(seed)))
    coming = outlook.ahead(before, 1 + seed % 12)
    for told in coming.stages {
      heard = coming.meters.filter(shown => shown.home.can_hear(told.stage))
      if heard.any(shown => shown.headroom.is_overdrawn) { continue }

      var after = copy before
      for minute in coming.now..min(coming.now + coming.minutes, before.permit.ends()) {
        read = told.ceilings.filter(_ => rng.below(2) == 0)
        after.record(minute, Map.of(read, each => ((each.home, each.band), each.level)))
      }

      expect after.standings.get(told.stage) == before.standings.get(told.stage)
      if told.prospect is :sanction(_) and after.log.incidents != before.log.incidents {
        excused += 1
      }
    }
  }

  // Enough of the stages had been warned, and then had an average over its limit.
  expect excused > 50
}

// Near never has the last word, since the other stage is on and has no desk reading. Far, which
// hears only one stage, reads nothing.
test "a stage that keeps to its steady levels isn't sanctioned, however loud the other is" {
  set_time_limit(120s)
  var cleared = 0
  for seed in 0..3000 {
    var monitor = monitor_through(with_desks(uneven_festival(u32(seed)), u32(seed)))
    coming = outlook.ahead(monitor, 1 + seed % 12)
    (told, other) = (coming.stages[seed % 2], coming.stages[1 - seed % 2].stage)
    if told.desk_levels.any(level => level.steady <= 20) { continue }

    before = copy monitor
    for minute in coming.now..coming.now + coming.minutes {
      if not shares.status(monitor, told.stage, minute).is_live { break }
      if monitor.programme.playing(other, minute) is none { break }
      at_desks = Map.of(told.desk_levels, level => ((told.stage, level.band), level.steady))
      var at_homes: Readings = Map()
      for band in Band.all { at_homes[("Near", band)] = 80 }
      monitor.record(minute, at_homes, at_desks)
    }

    expect monitor.standings.get(told.stage) == before.standings.get(told.stage)
    if monitor.cleared.get(told.stage) != before.cleared.get(told.stage) { cleared += 1 }
  }

  expect cleared > 300
}

// The Allowed level in each row of the report's table that the report doesn't call provisional.
fn firm_levels(festival: Festival, minutes: Int) -> Map<Text, Int> {
  monitor = monitor_through(festival)
  text = report.write(monitor, minutes)
  notice = text.lines().first_where(line => line.starts_with("Provisional")) else ""
  var levels = Map<Text, Int>()
  for shown in outlook.ahead(monitor, minutes).meters {
    row = "{shown.home.name} {shown.band}"
    if not notice.contains(row) { levels[row] = shown.headroom.level.units }
  }

  levels
}

test "filling in missing minutes changes no Allowed level that wasn't provisional" {
  set_time_limit(120s)
  var firm = 0
  for seed in 0..1500 {
    var rng = random.new(u32(seed))
    var festival = random_festival(random_plan(u32(seed)), u32(seed + 6000))
    before = firm_levels(festival, 1 + seed % 12)

    var filled = Set<Text>()
    for edit row in festival.levels {
      for meter, (home, band) in festivals.meters {
        if row[meter] is not none or rng.below(2) == 0 { continue }
        row[meter] = [400, 900][rng.below(2)]
        filled.add("{home} {band}")
      }
    }

    after = firm_levels(festival, 1 + seed % 12)
    for row, level in before {
      expect after.get(row) == level
      if filled.has(row) { firm += 1 }
    }
  }

  // Calling every row provisional that has ever missed a minute wouldn't do.
  expect firm > 300
}

// The only limit lapses for a few minutes, and the stages are warned as it does.
test "nothing from before a limit's hours last began counts toward it" {
  set_time_limit(120s)
  for seed in 0..1000 {
    var rng = random.new(u32(seed)), plan = fixed_plan()
    until = 1 + rng.below(15)
    from = until + 1 + rng.below(4)
    length = 1 + rng.below(30)
    plan.rules = [Rule { name: "only", band: :overall, tenths: 620, length, from, until }]

    var festival = random_festival(plan, u32(seed + 7000))
    if festival.levels.size <= until { continue }
    festival.warnings =
      stages.map(stage => festivals.Warning { stage, minute: until, noted: until })

    var rewritten = copy festival
    for edit row in rewritten.levels[..until] {
      row = List<Int?>.filled_by(4, _ => [some(400), 900, none][rng.below(3)])
    }

    (one, other) = (monitor_through(festival), monitor_through(rewritten))
    later = [one, other].map(monitor => {
      monitor.log.incidents.filter(each => each.starts >= monitor.permit.starts() + until)
    })

    expect later[0] == later[1] and one.standings == other.standings
    expect outlook.ahead(one, 1 + seed % 12) == outlook.ahead(other, 1 + seed % 12)
  }
}

// A is well within its share while B puts Near over, and then Near is within every limit.
test "a stage that was just cleared isn't sanctioned for a quiet minute, whatever its desk loses" {
  set_time_limit(120s)
  var at_risk = 0
  for seed in 0..2000 {
    var rng = random.new(u32(seed)), festival = Festival { plan: random_plan(u32(seed)) }
    festival.warnings = [festivals.Warning { stage: "A", minute: 0, noted: 0 }]
    for stage in stages {
      for meter in every_meter { festival.drops[(stage, meter)] = 300 }
    }

    for minute in 0..1 + rng.below(festival.plan.ends - 1) {
      festival.levels.push([800, 800, none, none])
      for band in Band.all { festival.desks[(minute, "A", band)] = 600 }
    }

    before = monitor_through(festival)
    last = festival.levels.size - 1
    if not festival.records()["A"].cleared.has(last) { continue }

    festival.levels.push([400 + rng.below(181), 400 + rng.below(181), none, none])
    for band in Band.all {
      if rng.below(3) == 0 { festival.desks[(last + 1, "A", band)] = 600 }
    }

    after = monitor_through(festival)
    if not shares.status(after, "A", after.now() - 1).is_live { continue }
    expect after.standings.get("A") == before.standings.get("A")
    if after.meters.any(meter => meter.state is :over) { at_risk += 1 }
  }

  expect at_risk > 200
}

// A slow, plain model of the rules. It works in floating point from the whole history, and calls
// none of the library's code. comparisons.tests holds the library to it.
//
// Times are minutes from the first opening, which is half an hour before midnight. Levels are
// tenths of a decibel.
import json
import ./escalation { Sanction }
import ./programme { Slot }
import ./terms { Band, Step }

// Near hears both stages, A and B. Far hears only B.
pub const meters: [(Str, Band); 4] = [
  ("Near", :overall),
  ("Near", :bass),
  ("Far", :overall),
  ("Far", :bass),
]

pub const stages: [Str; 2] = ["A", "B"]

// A limit, for one home or for both.
pub data Rule {
  name: Text,
  band: Band,
  tenths: Int,
  length: Int,
  from: Int,
  until: Int,
  home: Text? = none,
}

// The permit and the stage times.
pub data Plan {
  // When each opens, and its curfew.
  nights: List<(Int, Int)>,
  ends: Int,
  rules: List<Rule>,
  response_minutes: Int,
  steps: List<Step>,
  acts: List<Slot>,
}

// It was given at that `second` of `minute`, and the monitor hears of it at `noted`.
pub data Warning { stage: Text, minute: Int, second: Int = 0, noted: Int }

// `levels` has a row for each minute so far, and in it a reading for each meter.
pub data Festival {
  plan: Plan,
  levels: List<List<Int?>> = [],
  warnings: List<Warning> = [],
  // By stage and meter. It's empty if the festival has no drops.
  drops: Map<(Text, Int), Int> = Map(),
  // By minute, stage and band.
  desks: Map<(Int, Text, Band), Int> = Map(),
}

pub fn Festival.is_in_force(self, rule: Rule, minute: Int) -> Bool {
  hours = if rule.from == rule.until { 1440 } else { (rule.until - rule.from).floor_mod(1440) }
  0 <= minute < @plan.ends and (minute - rule.from).floor_mod(1440) < hours
}

pub fn Festival.rules_for(self, meter: Int) -> List<Rule> {
  (home, band) = meters[meter]
  @plan.rules.filter(rule => rule.band == band and (rule.home is none or rule.home == home))
}

fn Festival.has_limit(self, meter: Int, minute: Int) -> Bool {
  @rules_for(meter).any(rule => @is_in_force(rule, minute))
}

// The minutes in the span that ends with `minute`. It stops short at one outside the limit's hours.
fn Festival.span(self, rule: Rule, minute: Int) -> List<Int> {
  var span = List<Int>()
  while span.size < rule.length and @is_in_force(rule, minute - span.size) {
    span.push(minute - span.size)
  }

  span
}

// The readings in the average that ends with `minute`, counting no minute before `since`.
pub fn Festival.counted(self, meter: Int, rule: Rule, minute: Int, since: Int = 0) -> List<Int> {
  @span(rule, minute).filter(each => each >= since).filter_map(each => @levels[each][meter])
}

// It's in tenths of a decibel, rounded up.
pub fn average(readings: [Int]) -> Int {
  var total = 0.0
  for tenths in readings { total += F64(10).pow(F64(tenths) / 100.0) }
  (100.0 * (total / F64(readings.size)).log10() - 1e-9).ceil().to_int() else panic("it's a level")
}

// Whether a measured minute's average is over.
pub fn Festival.breaks(self, meter: Int, rule: Rule, minute: Int, since: Int = 0) -> Bool {
  @is_in_force(rule, minute)
    and @levels[minute][meter] is not none
    and average(@counted(meter, rule, minute, since)) > rule.tenths
}

fn Festival.is_over(self, meter: Int, minute: Int) -> Bool {
  @rules_for(meter).any(rule => @breaks(meter, rule, minute))
}

// Looks back through any missing minutes for the meter's last reading.
fn Festival.is_still_over(self, meter: Int, minute: Int) -> Bool {
  for earlier in reverse 0..minute + 1 {
    if not @has_limit(meter, earlier) { break }
    if @levels[earlier][meter] is not none { return @is_over(meter, earlier) }
  }

  false
}

pub const every_meter = [0, 1, 2, 3]

pub fn Festival.incidents(self) -> List<(Int, Int?)> {
  var spans = List<(Int, Int?)>(), was_open = false
  for minute in 0..@levels.size {
    is_open = every_meter.any(meter => @is_still_over(meter, minute))
    if is_open and not was_open { spans.push((minute, none)) }
    if was_open and not is_open { spans[spans.size - 1].1 = minute }
    was_open = is_open
  }

  spans
}

pub fn hears(meter: Int, stage: Str) -> Bool { stage == "B" or meters[meter].0 == "Near" }

// When the act that's on at `minute` began, or none if the stage is off.
fn Festival.act_began(self, stage: Str, minute: Int) -> Int? {
  @plan.acts.first_where(act => act.stage == stage and act.starts <= minute < act.ends)?.starts
}

// When the first warning since the last sanction was given, in seconds, among those that were known
// by `minute`.
pub fn Festival.standing_warning(self, stage: Str, sanctions: [Sanction], minute: Int) -> Int? {
  used_up = sanctions.last()?.breach else -1
  known = @warnings.filter(each => each.stage == stage and each.noted <= minute)
  known.filter(each => each.minute > used_up).map(each => each.minute * 60 + each.second).min()
}

// The first minute that has no second of the time to respond in it.
pub fn Festival.deadline(self, warned_second: Int) -> Int {
  var minute = 0
  while minute * 60 < warned_second + @plan.response_minutes * 60 { minute += 1 }
  minute
}

pub fn Festival.has_gap(self, meter: Int, rule: Rule, minute: Int) -> Bool {
  @span(rule, minute).any(each => @levels[each][meter] is none)
}

// A stage's sanctions, and the minutes in which its desk spared it one.
pub data Record { sanctions: List<Sanction> = [], cleared: List<Int> = [] }

pub type Records = Map<Text, Record>

// A minute that isn't above the limit by itself is excused if the average has a gap. So it is if
// the stage's desk reading is missing, and the span has a minute that was counted as cleared.
fn Festival.is_excused(
  self,
  records: Records,
  stage: Str,
  meter: Int,
  rule: Rule,
  minute: Int,
) -> Bool {
  if @levels[minute][meter] is some(tenths) and tenths > rule.tenths { return false }
  was_cleared = @span(rule, minute).any(each => records[stage].cleared.has(each))
  @has_gap(meter, rule, minute) or was_cleared and not @desks.has((minute, stage, rule.band))
}

pub fn Festival.is_live(self, records: Records, stage: Str, minute: Int) -> Bool {
  @act_began(stage, minute) is not none
    and minute < @night_at(records[stage].sanctions, minute).curfew
}

pub fn share(tenths: Int, sharers: Int) -> Int {
  (F64(tenths) - 100.0 * F64(sharers).log10() + 1e-9).floor().to_int() else panic("it's a level")
}

fn Festival.is_within_share(
  self,
  records: Records,
  stage: Str,
  meter: Int,
  rule: Rule,
  minute: Int,
) -> Bool {
  at_desk = @desks.get((minute, stage, rule.band)) else return false
  live = stages.filter(each => hears(meter, each) and @is_live(records, each, minute))
  cut = @night_at(records[stage].sanctions, minute).cut
  live.has(stage) and at_desk - @drops[(stage, meter)] <= share(rule.tenths, live.size) - cut
}

fn Festival.is_cleared(
  self,
  records: Records,
  stage: Str,
  meter: Int,
  rule: Rule,
  minute: Int,
) -> Bool {
  if not @is_within_share(records, stage, meter, rule, minute) { return false }
  if @levels[minute][meter] is some(tenths) and tenths <= rule.tenths { return true }
  on = stages.filter(each => hears(meter, each) and @act_began(each, minute) is not none)
  on.any(each => not @is_within_share(records, each, meter, rule, minute))
}

pub fn Festival.records(self) -> Records {
  var records: Records = Map.of(stages, stage => (Text(stage), Record {}))
  for minute in 0..@levels.size {
    before = copy records
    for stage, edit record in records {
      warned = @standing_warning(stage, record.sanctions, minute) else continue
      since = max(@deadline(warned), @act_began(stage, minute) else continue)
      cleared = every_meter.flat_map(meter => {
        @rules_for(meter)
          .filter(
            rule => minute >= since and hears(meter, stage) and @counts(meter, rule, minute, since)
          )
          .filter(rule => not @is_excused(before, stage, meter, rule, minute))
          .map(rule => @is_cleared(before, stage, meter, rule, minute))
      })

      if cleared.has(false) {
        step = @plan.steps.get(record.sanctions.size) else @plan.steps.reversed()[0]
        record.sanctions.push(Sanction { step, warned: warned / 60, breach: minute })
      } else if cleared.has(true) {
        record.cleared.push(minute)
      }
    }
  }

  records
}

fn Festival.counts(self, meter: Int, rule: Rule, minute: Int, since: Int) -> Bool {
  @breaks(meter, rule, minute) and @breaks(meter, rule, minute, since)
}

pub fn Festival.sanctions(self, stage: Str) -> List<Sanction> { @records()[stage].sanctions }

pub fn Festival.would_go_over(self, meter: Int, tenths: Int, minutes: Int) -> Bool {
  var later = copy self, is_over = false
  for _ in 0..minutes {
    later.levels.push([tenths, tenths, tenths, tenths])
    is_over = is_over or later.is_over(meter, later.levels.size - 1)
  }

  is_over
}

// A stage's cut in tenths of a decibel, and its curfew, on the night that lasts until `ends`.
pub data Tonight { cut: Int = 0, curfew: Int = 0, ends: Int = 0 }

// Lives through the festival, starting each night afresh with the penalties that were carried over.
pub fn Festival.night_at(self, sanctions: [Sanction], now: Int) -> Tonight {
  var tonight = Tonight {}, carried = List<Step>()
  for minute in 0..=now {
    for index, (opens, curfew) in @plan.nights {
      if opens != minute { continue }
      tonight = Tonight { curfew, ends: @plan.nights.get(index + 1)?.0 else @plan.ends }
      for step in carried { tonight.impose(step, minute) }
    }

    step = sanctions.first_where(each => each.breach == minute)?.step else continue
    tonight.impose(step, minute + 1)
    if json.encode(step).contains("festival") { carried.push(step) }
  }

  tonight
}

// Takes minutes off the night one at a time, while there are any left to play from `now` on.
fn Tonight.impose(edit self, step: Step, now: Int) {
  var to_lose = 0
  match step {
    :notice => {}
    :cut(cut) => @cut += cut.decibels.units
    :earlier_curfew(earlier) => to_lose = earlier.minutes
    :shutdown(_) => to_lose = 1440
  }

  while to_lose > 0 and @curfew > now {
    @curfew -= 1
    to_lose -= 1
  }
}

// The lowest limit that will be in force in the coming minutes.
pub fn Festival.lowest_limit(self, meter: Int, minutes: Int) -> Int? {
  var levels = List<Int>()
  for minute in @levels.size..@levels.size + minutes {
    for rule in @rules_for(meter) {
      if @is_in_force(rule, minute) { levels.push(rule.tenths) }
    }
  }

  levels.min()
}

pub fn Festival.missed(self, meter: Int) -> Int {
  var missed = 0
  for minute, row in @levels {
    is_playing =
      ["A", "B"].any(stage => hears(meter, stage) and @act_began(stage, minute) is not none)
    if row[meter] is none and is_playing and @has_limit(meter, minute) { missed += 1 }
  }

  missed
}

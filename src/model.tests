// Compares the library with a slow, plain model of the rules, on random festivals. The model works
// in floating point from the whole history, and calls none of the library's code.
import ./escalation { Sanction }
import ./festivals { Festival, Rule, fixed_plan, monitor_through, random_festival, random_plan }
import ./monitor { Monitor }
import ./outlook

fn Festival.is_in_force(self, rule: Rule, minute: Int) -> Bool {
  hours = if rule.from == rule.until { 1440 } else { (rule.until - rule.from).floor_mod(1440) }
  0 <= minute < @plan.ends and (minute - rule.from).floor_mod(1440) < hours
}

fn Festival.rules_for(self, meter: Int) -> List<Rule> {
  (home, band) = festivals.meters[meter]
  @plan.rules.filter(rule => rule.band == band and (rule.home is none or rule.home == home))
}

fn Festival.has_limit(self, meter: Int, minute: Int) -> Bool {
  @rules_for(meter).any(rule => @is_in_force(rule, minute))
}

// The readings in the average that ends with `minute`, counting no minute before `since`.
fn Festival.counted(self, meter: Int, rule: Rule, minute: Int, since: Int = 0) -> List<Int> {
  var counted = List<Int>()
  for earlier in max(minute - rule.length + 1, since)..minute + 1 {
    if @is_in_force(rule, earlier) and @levels[earlier][meter] is some(tenths) {
      counted.push(tenths)
    }
  }

  counted
}

// It's in tenths of a decibel, rounded up.
fn average(readings: [Int]) -> Int {
  var total = 0.0
  for tenths in readings { total += F64(10).pow(F64(tenths) / 100.0) }
  (100.0 * (total / F64(readings.size)).log10() - 1e-9).ceil().to_int() else panic("it's a level")
}

// Whether a measured minute's average is over.
fn Festival.breaks(self, meter: Int, rule: Rule, minute: Int, since: Int = 0) -> Bool {
  @is_in_force(rule, minute)
    and @levels[minute][meter] is not none
    and average(@counted(meter, rule, minute, since)) > rule.tenths
}

fn Festival.is_over(self, meter: Int, minute: Int) -> Bool {
  @rules_for(meter).any(rule => @breaks(meter, rule, minute))
}

// Looks back through any missing minutes for the meter's last reading.
fn Festival.is_still_over(self, meter: Int, minute: Int) -> Bool {
  for earlier in reverse 0..minute + 1 {
    if not @has_limit(meter, earlier) { break }
    if @levels[earlier][meter] is not none { return @is_over(meter, earlier) }
  }

  false
}

const every_meter = [0, 1, 2, 3]

fn Festival.incidents(self) -> List<(Int, Int?)> {
  var spans = List<(Int, Int?)>(), was_open = false
  for minute in 0..@levels.size {
    is_open = every_meter.any(meter => @is_still_over(meter, minute))
    if is_open and not was_open { spans.push((minute, none)) }
    if was_open and not is_open { spans[spans.size - 1].1 = minute }
    was_open = is_open
  }

  spans
}

fn hears(meter: Int, stage: Str) -> Bool { stage == "B" or festivals.meters[meter].0 == "Near" }

// When the act that's on at `minute` began, or none if the stage is off.
fn Festival.act_began(self, stage: Str, minute: Int) -> Int? {
  @plan.acts.first_where(act => act.stage == stage and act.starts <= minute < act.ends)?.starts
}

// The first warning since the last sanction, among those that were known by `minute`.
fn Festival.standing_warning(self, stage: Str, sanctions: [Sanction], minute: Int) -> Int? {
  used_up = sanctions.last()?.breach else -1
  known = @warnings.filter(each => each.stage == stage and each.noted <= minute)
  known.map(each => each.minute).filter(warned => warned > used_up).min()
}

fn Festival.sanctions(self, stage: Str) -> List<Sanction> {
  var sanctions = List<Sanction>(), step = 0
  for minute in 0..@levels.size {
    warned = @standing_warning(stage, sanctions, minute) else continue
    since = max(warned + @plan.response_minutes, @act_began(stage, minute) else continue)
    is_breach = minute >= since and every_meter.any(meter => {
      hears(meter, stage) and @rules_for(meter).any(rule => {
        @breaks(meter, rule, minute) and @breaks(meter, rule, minute, since)
      })
    })

    if not is_breach { continue }
    sanctions.push(Sanction { step: @plan.steps[step], warned, breach: minute })
    if step < @plan.steps.size - 1 { step += 1 }
  }

  sanctions
}

fn Festival.would_go_over(self, meter: Int, tenths: Int, minutes: Int) -> Bool {
  var later = copy self, is_over = false
  for _ in 0..minutes {
    later.levels.push([tenths, tenths, tenths, tenths])
    is_over = is_over or later.is_over(meter, later.levels.size - 1)
  }

  is_over
}

// The festivals have to be eventful enough for the comparison to mean something.
data Seen { incidents: Int = 0, sanctions: Int = 0, overdrafts: Int = 0 }

fn compare_record(festival: Festival, monitor: Monitor, edit seen: Seen) {
  opens = monitor.permit.starts()
  spans = monitor.log.incidents.map(each => (each.starts - opens, each.ends.map(at => at - opens)))
  expect spans == festival.incidents()
  seen.incidents += spans.size

  expect monitor.standings.keys() == ["A", "B"]
  for stage, standing in monitor.standings {
    sanctions = standing.sanctions.map(each => {
      Sanction { ..each, warned: each.warned - opens, breach: each.breach - opens }
    })

    expect sanctions == festival.sanctions(stage)
    seen.sanctions += sanctions.size
  }
}

fn compare_headroom(festival: Festival, monitor: Monitor, minutes: Int, edit seen: Seen) {
  given = outlook.ahead(monitor, minutes).meters
  for meter, (home, band) in festivals.meters {
    found = given.first_where(each => each.home.name == home and each.band == band)
    expect (found is not none) == festival.would_go_over(meter, 2000, minutes)
    room = found?.headroom else continue
    expect room.is_overdrawn == festival.would_go_over(meter, 0, minutes)
    expect room.is_overdrawn == festival.would_go_over(meter, room.level.units, minutes)
    expect festival.would_go_over(meter, room.level.units + 1, minutes)
    if room.is_overdrawn { seen.overdrafts += 1 }
  }
}

fn compare(festival: Festival, minutes: Int, edit seen: Seen) {
  monitor = monitor_through(festival)
  compare_record(festival, monitor, edit seen)
  compare_headroom(festival, monitor, minutes, edit seen)
}

test "the library agrees with the model under a permit whose limits hand over and overlap" {
  set_time_limit(120s)
  var seen = Seen {}
  for seed in 0..500 {
    compare(random_festival(fixed_plan(), u32(seed)), 1 + seed % 12, edit seen)
  }

  expect seen.incidents > 500 and seen.sanctions > 200 and seen.overdrafts > 10
}

test "the library agrees with the model under random permits" {
  set_time_limit(120s)
  var seen = Seen {}
  for seed in 0..1000 {
    compare(random_festival(random_plan(u32(seed)), u32(seed + 1000)), 1 + seed % 12, edit seen)
  }

  expect seen.incidents > 1000 and seen.sanctions > 1000 and seen.overdrafts > 50
}

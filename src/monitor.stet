// Follows a festival minute by minute. This is the library's way in.
import ./calendar { Minute, Stamp }
import ./clearing { Cleared }
import ./desk_rules { DeskMinute, Lineup }
import ./drops { Drops }
import ./escalation { Standing }
import ./incidents { Excess, Finding, IncidentLog }
import ./meter { Meter }
import ./permit { Permit }
import ./programme { Programme, Slot }
import ./rules { History }
import ./sound { Level }
import ./terms { Band, Home }
import ./verdicts

// One minute's levels, by band and by home, or for the desks by stage. One that's left out, or is
// 20 dB or less, is missing.
pub type Readings = Map<(Text, Band), Level>

pub type Monitor {
  pub readonly permit: Permit,
  // Replace it when the stage times change. Minutes that have passed aren't judged again.
  pub programme: Programme,
  pub readonly drops: Drops?,
  pub readonly meters: List<Meter>,
  pub readonly log: IncidentLog,
  pub readonly standings: Map<Text, Standing>,
  // How many readings each meter missed while a limit applied and its home could hear an act.
  pub readonly missed: Map<(Text, Band), Int> = Map(),
  // Just the stages that a desk has spared a sanction.
  pub readonly cleared: Map<Text, Cleared> = Map(),
  // All that it has been told of the minutes that it has judged.
  pub readonly history: ProofOnly<History>,
}
  claim identical(@history.permit, @permit)
  claim @log.now == @history.now() <= @permit.ends()

  // Every band at every home has a meter, whose averages hold just the minutes that they should.
  claim all_follow(@meters, @history)

  // What the log was told of each minute is what the readings up to then showed.
  claim @log.starts == @permit.starts()
  claim every index, finding in @log.findings { is_true_of(finding, @history.first(index + 1)) }

  // Every stage gets the response time and the steps that the permit states.
  claim every stage: Text { @standings.has(stage) == @permit.has_stage(stage) }
  claim every _, standing in @standings {
    standing.response_minutes == @permit.terms.response_minutes
      and standing.steps == @permit.terms.steps
  }

pub spec fn Monitor.lineup(self) -> Lineup {
  Lineup { permit: @permit, programme: @programme, standings: @standings }
}

pub spec fn Monitor.at_desks(self, minute: Int, readings: Readings) -> DeskMinute {
  DeskMinute { lineup: @lineup(), cleared: @cleared, drops: @drops, readings, minute }
}

spec fn Monitor.has_judged(self, desks: DeskMinute) -> Bool {
  every stage, before in desks.lineup.standings { @has_judged_stage(desks, stage, before) }
}

// Whether the stage got what the latest minute brought it, and has that minute counted as cleared
// just if its desk spared it.
spec fn Monitor.has_judged_stage(self, desks: DeskMinute, stage: Str, before: Standing) -> Bool {
  told = before.prospect()
  @standings.get(stage) is some(after)
    and @history.brings(desks, stage, told, before, after)
    and if @history.spares(desks, stage, told) {
      @cleared.get(stage) is some(cleared)
        and cleared.minutes == (desks.cleared.get(stage)?.minutes else 0) + 1
        and cleared.latest == @now() - 1
    } else {
      @cleared.get(stage) == desks.cleared.get(stage)
    }
}

spec fn all_follow(meters: [Meter], history: History) -> Bool {
  has_every_meter(meters, history.permit.terms.homes)
    and every meter in meters { meter.follows(history) }
}

spec fn has_every_meter(meters: [Meter], homes: [Home]) -> Bool {
  (every meter in meters { homes.has(meter.home) }) and every home in homes {
    every band: Band {
      any meter in meters { meter.home == home and meter.band == band }
    }
  }
}

spec fn is_true_of(finding: Finding, history: History) -> Bool {
  (finding is :over(_)) == history.shows_excess()
    and (finding is not :clear) == history.excess_goes_on()
}

pub table Refusal | message: Str {
  unknown_home    | "the permit has no such home"
  unknown_stage   | "the permit has no such stage"
  already_judged  | "that minute has already been judged"
  outside_permit  | "that time is outside the permit's dates"
  no_drops        | "desk readings need drops"
}

// Starts as the first night opens. Any drops have to have been checked against this permit.
pub fn Monitor.new(
  take permit: Permit,
  take programme: Programme,
  take drops: Drops? = none,
) -> Monitor {
  claim identical(result.permit, old permit) and identical(result.programme, old programme)
  claim identical(result.drops, old drops)
  claim result.history.minutes.is_empty()
  claim result.cleared.is_empty()
  claim every _, standing in result.standings { standing.warnings.is_empty() }

  spec history = History { permit, minutes: [] }
  var meters = List<Meter>()
  for index, home in permit.terms.homes {
    invariant has_every_meter(meters, permit.terms.homes[..index])

    meters.append(meters_at(home, permit))
  }

  var standings = Map<Text, Standing>()
  for stage in permit.terms.stages {
    standings[stage] = Standing.new(permit.terms.steps, permit.terms.response_minutes)
  }

  log = IncidentLog.new(permit.starts())
  Monitor { permit, programme, drops, meters, log, standings, history: proof_only(history) }
}

fn meters_at(home: Home, permit: Permit) -> List<Meter> {
  claim every meter in result {
    meter.home == home and meter.follows(History { permit, minutes: [] })
  }

  claim every band: Band {
    any meter in result { meter.band == band }
  }

  Band.all.map(band => Meter.new(permit, home, band))
}

// Returns the first minute that hasn't been judged.
pub fn Monitor.now(self) -> Minute { @log.now }

// Notes that a stage was warned. If `time` is in the past, the time to respond still runs from
// then, but minutes that have passed aren't judged again.
pub fn Monitor.warn(edit self, stage: Str, time: Stamp) fails Refusal {
  claim if fails { identical(self, old self) }
  claim succeeds == (@permit.covers(time.minute) and @permit.has_stage(stage))
  claim identical(self, Monitor { ..old self, standings: @standings })

  // It goes on that stage's record and no other, and brings nothing by itself.
  claim every name, before in old @standings {
    @standings.get(name) is some(after)
      and after.sanctions == before.sanctions
      and after.warnings
        == if succeeds and name == stage { before.warnings + [time] } else { before.warnings }
  }

  if not @permit.covers(time.minute) { fail :outside_permit }
  edit standing = @standings.get(stage) else fail :unknown_stage
  standing.warn(time)
}

// Judges a minute by all of its readings. Any minutes that were skipped to reach it are missing.
pub fn Monitor.record(edit self, minute: Minute, readings: Readings, at_desks: Readings = Map())
    fails Refusal {
  claim if fails { identical(self, old self) }
  claim succeeds
    == (old @now() <= minute < @permit.ends()
      and every key, _ in readings { @permit.has_home(key.0) }
      and every key, _ in at_desks { @permit.has_stage(key.0) and @drops is not none })
  claim if succeeds {
    identical(@history, (old @history).missing_until(minute).then(readings))
  }

  claim identical(@programme, old @programme) and identical(@drops, old @drops)

  // A stage is sanctioned exactly when the rules say, with the step that it was told of.
  claim if succeeds { @has_judged((old self).at_desks(minute, at_desks)) }

  if not @permit.covers(minute) { fail :outside_permit }
  if readings.any((key, _) => not @permit.has_home(key.0)) { fail :unknown_home }
  if at_desks.any((key, _) => not @permit.has_stage(key.0)) { fail :unknown_stage }
  if not at_desks.is_empty() and @drops is none { fail :no_drops }
  @advance_to(minute)
  @judge_minute(readings, at_desks)
}

// Lets time pass with no readings, until `minute` is the next to be judged.
pub fn Monitor.advance_to(edit self, minute: Minute) fails Refusal {
  claim if fails { identical(self, old self) }
  claim succeeds == (old @now() <= minute <= @permit.ends())
  claim if succeeds { identical(@history, (old @history).missing_until(minute)) }
  claim identical(@programme, old @programme) and identical(@drops, old @drops)

  // No stage is sanctioned in a minute that nobody measured.
  claim identical(@standings, old @standings) and identical(@cleared, old @cleared)

  if not (@permit.starts() <= minute <= @permit.ends()) { fail :outside_permit }
  if minute < @now() { fail :already_judged }
  while @now() < minute {
    invariant old @now() <= @now() <= minute
    invariant identical(@history, (old @history).missing_until(@now()))

    @judge_minute(Map(), Map())
  }
}

fn Monitor.judge_minute(edit self, readings: Readings, at_desks: Readings) {
  proved require @now() < @permit.ends()
  claim identical(@history, (old @history).then(readings))
  claim identical(@programme, old @programme) and identical(@drops, old @drops)
  claim if readings.is_empty() {
    identical(@standings, old @standings) and identical(@cleared, old @cleared)
  }

  claim @has_judged((old self).at_desks(old @now(), at_desks))

  minute = @now()
  @measure(readings)
  @count_missed(minute)
  @judge_stages(minute, at_desks)
}

// Feeds the next minute to the meters, and logs what they then show.
fn Monitor.measure(edit self, readings: Readings) {
  proved require @now() < @permit.ends()
  claim identical(@history, (old @history).then(readings))
  claim identical(self, Monitor { ..old self, meters: @meters, log: @log, history: @history })

  minute = @now()
  for edit meter in @meters {
    level = sound.as_measured(readings.get((meter.home.name, meter.band)))
    meter.record(@permit, minute, level)
  }

  // These two make the proof of `all_follow` much quicker.
  prove has_every_meter(@meters, @permit.terms.homes)
  prove every meter in @meters { meter.follows(@history.then(readings)) }

  @history = proof_only(@history.then(readings))
  found = finding(@meters, @permit, @programme, minute)
  prove all_follow(@meters, @history)
  prove is_true_of(found, @history)

  @log.record(found)
}

fn Monitor.count_missed(edit self, minute: Minute) {
  claim identical(self, Monitor { ..old self, missed: @missed })

  for meter in @meters {
    if meter.latest is not none or not meter.has_limit() { continue }
    if heard_at(meter.home, @permit, @programme, minute).is_empty() { continue }
    @missed.increment((meter.home.name, meter.band))
  }
}

// Sanctions or clears each stage for the minute that has just been measured.
fn Monitor.judge_stages(edit self, minute: Minute, at_desks: Readings) {
  proved require minute == @now() - 1
  claim identical(self, Monitor { ..old self, standings: @standings, cleared: @cleared })
  claim if @meters.all(meter => meter.latest is none) { identical(self, old self) }
  claim @has_judged((old self).at_desks(minute, at_desks))

  spec given = @at_desks(minute, at_desks)
  by_stage = verdicts.for_stages(self, at_desks)
  for stage, verdict in by_stage {
    invariant identical(self, Monitor { ..old self, standings: @standings, cleared: @cleared })
    invariant every name, before in old @standings {
      if _rest.has(name) {
        @standings.get(name) is some(after)
          and identical(after, before)
          and @cleared.get(name) == given.cleared.get(name)
      } else {
        @has_judged_stage(given, name, before)
      }
    }

    match verdict {
      :sanctioned => @standings[stage].breach(minute)
      :cleared => {
        minutes = (@cleared.get(stage)?.minutes else 0) + 1
        @cleared[stage] = Cleared { minutes, latest: minute }
      }
    }
  }
}

fn finding(meters: [Meter], permit: Permit, programme: Programme, minute: Minute) -> Finding {
  proved require every meter in meters {
    if meter.state is :over {
      any gauge in meter.gauges { gauge.is_over() }
    }
  }

  claim (result is :over(_)) == meters.any(meter => meter.state is :over)
  claim (result is :clear) == meters.all(meter => meter.state is :clear)

  var excesses = List<Excess>()
  for index, meter in meters {
    invariant excesses.is_empty() == not meters[..index].any(each => each.state is :over)

    if meter.state is not :over { continue }
    heard = heard_at(meter.home, permit, programme, minute)
    for position, gauge in meter.gauges {
      invariant if meter.gauges[..position].any(each => each.is_over()) { excesses.size > 0 }

      if not gauge.is_over() { continue }
      average = gauge.window.average() else panic("an excess has a measured minute")
      excesses.push(Excess { minute, home: meter.home.name, limit: gauge.limit, average, heard })
    }
  }

  if not excesses.is_empty() { return :over(excesses) }
  if meters.any(meter => meter.state is :gap) { :gap } else { :clear }
}

fn heard_at(home: Home, permit: Permit, programme: Programme, minute: Minute) -> List<Slot> {
  permit.terms.stages.filter_map(stage => {
    if home.can_hear(stage) { programme.playing(stage, minute) } else { none }
  })
}

// The incidents are exactly the unbroken excesses, whatever the acts, homes, bands and limits.
pub proof fn one_incident_for_each_excess(monitor: Monitor, minute: Int) {
  require monitor.permit.starts() <= minute < monitor.now()
  decreases minute - monitor.permit.starts()

  spec index = minute - monitor.permit.starts()
  spec history = monitor.history.first(index + 1)
  spec earlier = monitor.history.first(index)
  claim (any incident in monitor.log.incidents { incident.covers(minute) })
    == history.excess_goes_on()
  claim (any incident in monitor.log.incidents { incident.starts == minute })
    == (history.shows_excess() and not earlier.excess_goes_on())

  prove is_true_of(monitor.log.findings[index], history)
  if index > 0 { one_incident_for_each_excess(monitor, minute - 1) }
}

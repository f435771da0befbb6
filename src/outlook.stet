// What the crew needs to know about the coming minutes.
import ./calendar { Minute }
import ./desk_levels { Basis, DeskLevel }
import ./desk_rules { DeskMinute }
import ./escalation { Prospect, Standing }
import ./headroom { Headroom }
import ./meter { Meter }
import ./monitor { Monitor, Readings }
import ./programme { Programme, Slot }
import ./restrictions { Restrictions }
import ./rules { History }
import ./sound { Decibels, Level }
import ./terms { Band, Home }
import ./window

pub data Outlook {
  now: Minute,
  minutes: window.Length,
  // Just those under a limit in the coming minutes.
  meters: List<MeterOutlook>,
  stages: List<StageOutlook>,
}

pub data MeterOutlook {
  home: Home,
  band: Band,
  latest: Level?,
  // The average so far for the limit that sets the headroom, and how many minutes it rests on.
  average: Level?,
  measured: Size,
  headroom: Headroom,
}

pub data StageOutlook {
  stage: Text,
  // The act that's on, or else the next one.
  slot: Slot?,
  restrictions: Restrictions,
  // The acts that are still down to play after tonight's curfew.
  overruns: List<Slot>,
  // For each home that hears the stage. It's empty once the curfew has come.
  ceilings: List<Ceiling>,
  // By band, if the monitor has drops and the stage is live in any of the coming minutes.
  desk_levels: List<DeskLevel>,
  prospect: Prospect,
}

// The most that a home's meter may read while the stage plays, from all sources together.
pub data Ceiling { home: Text, band: Band, level: Level }

pub fn ahead(monitor: Monitor, minutes: window.Length) -> Outlook {
  claim result.now == monitor.now() and result.minutes == minutes

  // Each band at each home is given a level if a limit is coming, and can take that level.
  claim every home in monitor.permit.terms.homes {
    every limit in monitor.permit.terms.limits {
      if monitor.history.is_coming(limit, home, limit.band, minutes) {
        any shown in result.meters { shown.home == home and shown.band == limit.band }
      }
    }
  }

  claim every shown in result.meters { shown.is_right_for(monitor.history, minutes) }

  // It's that meter's headroom, so it's also no lower than it has to be.
  claim every shown in result.meters {
    any meter in monitor.meters {
      meter.home == shown.home
        and meter.band == shown.band
        and headroom.of_meter(meter, monitor.permit, monitor.now(), minutes) == shown.headroom
    }
  }

  // Each stage is told what its own record comes to.
  claim result.stages.map(told => told.stage) == monitor.standings.keys()
  claim every told in result.stages {
    monitor.standings.get(told.stage) is some(standing)
      and told.prospect == standing.prospect()
      and told.is_right_for(monitor, standing, result.meters)
  }

  claim every told in result.stages {
    told.basis(monitor, minutes).gives(told.desk_levels, result.meters)
  }

  meters = monitor.meters.filter_map(meter => for_meter(monitor, meter, minutes))
  prove every meter in monitor.meters {
    every limit in monitor.permit.terms.limits {
      if monitor.history.is_coming(limit, meter.home, meter.band, minutes) {
        any shown in meters { shown.home == meter.home and shown.band == meter.band }
      }
    }
  }

  stages =
    monitor.standings.map((stage, standing) => for_stage(monitor, stage, standing, meters, minutes))
  Outlook { now: monitor.now(), minutes, meters, stages }
}

fn for_meter(monitor: Monitor, meter: Meter, minutes: window.Length) -> MeterOutlook? {
  proved require meter.follows(monitor.history)
  claim (result is not none) == any limit in monitor.permit.terms.limits {
    monitor.history.is_coming(limit, meter.home, meter.band, minutes)
  }

  claim if result is some(shown) {
    shown.home == meter.home
      and shown.band == meter.band
      and shown.is_right_for(monitor.history, minutes)
  }

  claim result?.headroom == headroom.of_meter(meter, monitor.permit, monitor.now(), minutes)

  room = try headroom.of_meter(meter, monitor.permit, monitor.now(), minutes)
  prove if not room.is_overdrawn {
    monitor.history.can_take(meter.home, meter.band, room.level, minutes)
      and monitor.history.is_blameless_at(meter.home, meter.band, room.level, minutes)
  } by {
    headroom.steady_level_is_safe(meter, monitor.history, room.level, minutes)
    headroom.steady_level_is_blameless(meter, monitor.history, room.level, minutes)
  }

  prove room.is_provisional == monitor.history.is_provisional(meter.home, meter.band, minutes) by {
    prove every gauge in meter.gauges {
      gauge.has_gap() == monitor.history.has_gap(meter.home, gauge.limit)
    }
  }

  gauge = meter.gauges.first_where(each => each.limit.name == room.limit.name)
    else panic("the headroom comes from one of this meter's limits")
  MeterOutlook {
    home: meter.home,
    band: meter.band,
    latest: meter.latest,
    average: gauge.window.average(),
    measured: gauge.window.measured(),
    headroom: room,
  }
}

fn for_stage(
  monitor: Monitor,
  stage: Str,
  standing: Standing,
  meters: [MeterOutlook],
  minutes: window.Length,
) -> StageOutlook {
  claim result.stage == stage and result.prospect == standing.prospect()
  claim result.is_right_for(monitor, standing, meters)
  claim result.basis(monitor, minutes).gives(result.desk_levels, meters)

  now = monitor.now()
  night = monitor.permit.night_at(now)
  tonight = restrictions.on_night(night, standing.sanctions)
  ceilings = meters.filter_map(meter => {
    if now >= tonight.curfew or not meter.home.can_hear(stage) { return none }
    Ceiling { home: meter.home.name, band: meter.band, level: ceiling(meter.headroom, tonight.cut) }
  })

  StageOutlook {
    stage,
    slot: monitor.programme.current_or_next(stage, now),
    restrictions: tonight,
    overruns: monitor.programme.between(stage, max(now, tonight.curfew), night.ends),
    ceilings,
    desk_levels: desk_levels.for_stage(monitor, minutes, meters, stage, tonight.cut),
    prospect: standing.prospect(),
  }
}

// A cut is taken off the limit, so a stage can't undo it with headroom from quiet minutes.
fn ceiling(room: Headroom, cut: Decibels) -> Level {
  require cut >= 0
  claim result <= room.level
  claim if cut == 0 { result == room.level }
  claim result.units == tenths_allowed(room, cut)

  if cut == 0 { return room.level }
  if cut >= room.lowest_limit { return 0 }
  min(Decibels(room.level), room.lowest_limit - cut)
}

// A stage that keeps to the levels it was told is never in breach in those minutes, whichever
// readings go missing, unless a home that hears it was over at any level.
pub proof fn keeping_to_the_levels_is_enough(
  monitor: Monitor,
  minutes: window.Length,
  told: StageOutlook,
  coming: [Readings],
  desks: DeskMinute,
  deadline: Int,
) {
  spec given = ahead(monitor, minutes)
  spec later = monitor.history.then_all(coming)

  require given.stages.has(told) and given.now < told.restrictions.curfew
  require every shown in given.meters {
    if shown.home.can_hear(told.stage) { not shown.headroom.is_overdrawn }
  }

  require 1 <= coming.size <= minutes
  require every each in told.ceilings {
    later.never_above(each.home, each.band, each.level, given.now)
  }

  claim not later.is_breach(desks, told.stage, deadline)

  prove told.has_ceilings_for(given.meters)
  prove every shown in given.meters {
    if shown.home.can_hear(told.stage) { later.is_over_only_for_gaps(shown.home, shown.band) }
  } by {
    prove shown.is_right_for(monitor.history, minutes)
    prove any each in told.ceilings { each.is_for(shown, told.restrictions.cut) }
    prove later.never_above(shown.home.name, shown.band, shown.headroom.level, given.now)
  }

  prove every home in monitor.permit.terms.homes {
    every limit in monitor.permit.terms.limits {
      if limit.protects(home.name) and later.breaks(home, limit, limit.minutes) {
        any shown in given.meters { shown.home == home and shown.band == limit.band }
      }
    }
  } by {
    prove rules.schedule(monitor.permit, limit, given.now, minutes)[coming.size - 1]
  }
}

// Filling in missing minutes never changes an Allowed level that wasn't provisional, whatever else
// the two monitors have been told.
pub proof fn filling_in_changes_no_firm_level(
  monitor: Monitor,
  filled: Monitor,
  minutes: window.Length,
  shown: MeterOutlook,
  again: MeterOutlook,
) {
  require filled.history.fills_in(monitor.history)
  require ahead(monitor, minutes).meters.has(shown) and not shown.headroom.is_provisional
  require ahead(filled, minutes).meters.has(again)
  require again.home == shown.home and again.band == shown.band

  claim again.headroom.level == shown.headroom.level

  prove every meter in monitor.meters {
    every refilled in filled.meters {
      if meter.home == shown.home
          and meter.band == shown.band
          and refilled.home == shown.home
          and refilled.band == shown.band
          and headroom.of_meter(meter, monitor.permit, monitor.now(), minutes) == shown.headroom
          and headroom.of_meter(refilled, filled.permit, filled.now(), minutes) == again.headroom {
        again.headroom.level == shown.headroom.level
      }
    }
  } by {
    headroom.same_levels_suit(meter, monitor.history, refilled, filled.history, minutes)
    prove headroom.suits_meter(refilled, filled.permit, filled.now(), minutes, again.headroom.level)
  }
}

// The rules, for the claims.

spec fn tenths_allowed(room: Headroom, cut: Decibels) -> Int {
  if cut == 0 { return room.level.units }
  min(room.level.units, max(room.lowest_limit.units - cut.units, 0))
}

pub spec fn MeterOutlook.is_right_for(self, history: History, minutes: Int) -> Bool {
  (@headroom.is_overdrawn or history.can_take(@home, @band, @headroom.level, minutes))
    and (@headroom.is_overdrawn or history.is_blameless_at(@home, @band, @headroom.level, minutes))
    and @headroom.is_provisional == history.is_provisional(@home, @band, minutes)
    and (every limit in history.permit.terms.limits {
      if history.is_coming(limit, @home, @band, minutes) { @headroom.lowest_limit <= limit.level }
    })
    and any limit in history.permit.terms.limits {
      history.is_coming(limit, @home, @band, minutes) and @headroom.lowest_limit == limit.level
    }
}

pub spec fn StageOutlook.is_right_for(
  self,
  monitor: Monitor,
  standing: Standing,
  meters: [MeterOutlook],
) -> Bool {
  now = monitor.now()
  night = monitor.permit.night_at(now)
  @restrictions.cut.units == restrictions.tenths_cut(night, standing.sanctions)
    and @restrictions.curfew == restrictions.curfew_after(night, standing.sanctions)
    and @lists_overruns(monitor.programme, now, night.ends)
    and if now < @restrictions.curfew { @has_ceilings_for(meters) } else { @ceilings.is_empty() }
}

pub spec fn StageOutlook.basis(self, monitor: Monitor, minutes: Int) -> Basis {
  Basis { monitor, minutes, stage: @stage, cut: @restrictions.cut }
}

// An act is listed if it has a minute of tonight still to come that's past the curfew.
spec fn StageOutlook.lists_overruns(self, programme: Programme, now: Int, night_ends: Int) -> Bool {
  every slot: Slot {
    last = min(slot.ends, night_ends) - 1
    @overruns.has(slot)
      == (programme.slots(@stage).has(slot)
        and last >= slot.starts
        and last >= now
        and last >= @restrictions.curfew)
  }
}

spec fn StageOutlook.has_ceilings_for(self, meters: [MeterOutlook]) -> Bool {
  heard = meters.filter(shown => shown.home.can_hear(@stage))
  heard.all(shown => @ceilings.any(given => given.is_for(shown, @restrictions.cut)))
    and @ceilings.all(given => heard.any(shown => given.is_for(shown, @restrictions.cut)))
}

spec fn Ceiling.is_for(self, shown: MeterOutlook, cut: Decibels) -> Bool {
  @home == shown.home.name
    and @band == shown.band
    and @level.units == tenths_allowed(shown.headroom, cut)
}

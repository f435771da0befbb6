// What the crew needs to know about the coming minutes.
part outlook_rules, home_promises

import ./calendar { Minute }
import ./desk_levels { Basis, DeskLevel }
import ./desk_rules { DeskMinute }
import ./escalation { Prospect, Standing }
import ./headroom { Headroom }
import ./meter { Meter }
import ./monitor { Monitor, Readings }
import ./programme { Programme, Slot }
import ./restrictions { Restrictions }
import ./rules { History }
import ./sound { Decibels, Level }
import ./terms { Band, Home }
import ./window

pub data Outlook {
  now: Minute,
  minutes: window.Length,
  // Just those under a limit in the coming minutes.
  meters: List<MeterOutlook>,
  stages: List<StageOutlook>,
}

pub data MeterOutlook {
  home: Home,
  band: Band,
  latest: Level?,
  // The average so far for the limit that sets the headroom, and how many minutes it rests on.
  average: Level?,
  measured: Size,
  headroom: Headroom,
}

pub data StageOutlook {
  stage: Text,
  // The act that's on, or else the next one.
  slot: Slot?,
  restrictions: Restrictions,
  // The acts that are still down to play after tonight's curfew.
  overruns: List<Slot>,
  // For each home that hears the stage. It's empty once the curfew has come.
  ceilings: List<Ceiling>,
  // By band, if the monitor has drops and the stage is live in any of the coming minutes.
  desk_levels: List<DeskLevel>,
  prospect: Prospect,
}

// The most that a home's meter may read while the stage plays, from all sources together.
pub data Ceiling { home: Text, band: Band, level: Level }

pub fn ahead(monitor: Monitor, minutes: window.Length) -> Outlook {
  claim result.now == monitor.now() and result.minutes == minutes

  // Each band at each home is given a level if a limit is coming, and can take that level.
  claim every home in monitor.permit.terms.homes { result.shows_all_at(home, monitor.history) }
  claim every shown in result.meters { shown.is_right_for(monitor.history, minutes) }

  // It's that meter's headroom, so it's also no lower than it has to be.
  claim every shown in result.meters {
    any meter in monitor.meters {
      meter.home == shown.home
        and meter.band == shown.band
        and headroom.of_meter(meter, monitor.permit, monitor.now(), minutes) == shown.headroom
    }
  }

  // Each stage is told what its own record comes to.
  claim result.stages.map(told => told.stage) == monitor.standings.keys()
  claim every told in result.stages {
    monitor.standings.get(told.stage) is some(standing)
      and told.prospect == standing.prospect()
      and told.is_right_for(monitor, standing, result.meters)
  }

  claim every told in result.stages {
    told.basis(monitor, minutes).gives(told.desk_levels, result.meters)
  }

  meters = monitor.meters.filter_map(meter => for_meter(monitor, meter, minutes))
  prove every meter in monitor.meters { shows_if_limited(meters, meter, monitor.history, minutes) }
  stages =
    monitor.standings.map((stage, standing) => for_stage(monitor, stage, standing, meters, minutes))
  Outlook { now: monitor.now(), minutes, meters, stages }
}

fn for_meter(monitor: Monitor, meter: Meter, minutes: window.Length) -> MeterOutlook? {
  proved require meter.follows(monitor.history)
  claim (result is not none) == any limit in monitor.permit.terms.limits {
    monitor.history.is_coming(limit, meter.home, meter.band, minutes)
  }

  claim if result is some(shown) {
    shown.home == meter.home
      and shown.band == meter.band
      and shown.is_right_for(monitor.history, minutes)
  }

  claim result?.headroom == headroom.of_meter(meter, monitor.permit, monitor.now(), minutes)

  room = try headroom.of_meter(meter, monitor.permit, monitor.now(), minutes)
  proof headroom.holds_in_history(room, meter, monitor.history, minutes)
  gauge = meter.gauges.first_where(each => each.limit.name == room.limit.name)
    else panic("the headroom comes from one of this meter's limits")
  MeterOutlook {
    home: meter.home,
    band: meter.band,
    latest: meter.latest,
    average: gauge.window.average(),
    measured: gauge.window.measured(),
    headroom: room,
  }
}

fn for_stage(
  monitor: Monitor,
  stage: Str,
  standing: Standing,
  meters: [MeterOutlook],
  minutes: window.Length,
) -> StageOutlook {
  claim result.stage == stage and result.prospect == standing.prospect()
  claim result.is_right_for(monitor, standing, meters)
  claim result.basis(monitor, minutes).gives(result.desk_levels, meters)

  now = monitor.now()
  night = monitor.permit.night_at(now)
  tonight = restrictions.on_night(night, standing.sanctions)
  ceilings = meters.filter_map(meter => {
    if now >= tonight.curfew or not meter.home.can_hear(stage) { return none }
    Ceiling { home: meter.home.name, band: meter.band, level: ceiling(meter.headroom, tonight.cut) }
  })

  StageOutlook {
    stage,
    slot: monitor.programme.current_or_next(stage, now),
    restrictions: tonight,
    overruns: monitor.programme.between(stage, max(now, tonight.curfew), night.ends),
    ceilings,
    desk_levels: desk_levels.for_stage(monitor, minutes, meters, stage, tonight.cut),
    prospect: standing.prospect(),
  }
}

// A cut is taken off the limit, so a stage can't undo it with headroom from quiet minutes.
fn ceiling(room: Headroom, cut: Decibels) -> Level {
  require cut >= 0
  claim result <= room.level
  claim if cut == 0 { result == room.level }
  claim result.units == tenths_allowed(room, cut)

  if cut == 0 { return room.level }
  if cut >= room.lowest_limit { return 0 }
  min(Decibels(room.level), room.lowest_limit - cut)
}

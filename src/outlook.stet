// What the crew needs to know about the coming minutes.
import ./calendar { Minute }
import ./escalation { Prospect, Standing }
import ./headroom { Headroom }
import ./monitor { Monitor }
import ./programme { Slot }
import ./restrictions { Restrictions }
import ./sound { Decibels, Level }
import ./terms { Band, Home }
import ./window

pub data Outlook {
  now: Minute,
  minutes: window.Length,
  // Just those under a limit in the coming minutes.
  meters: List<MeterOutlook>,
  stages: List<StageOutlook>,
}

pub data MeterOutlook {
  home: Home,
  band: Band,
  latest: Level?,
  // The average so far for the limit that sets the headroom, and how many minutes it rests on.
  average: Level?,
  measured: Size,
  headroom: Headroom,
}

pub data StageOutlook {
  stage: Text,
  // The act that's on, or else the next one.
  slot: Slot?,
  restrictions: Restrictions,
  // The acts that are still down to play after tonight's curfew.
  overruns: List<Slot>,
  // For each home that hears the stage. It's empty once the curfew has come.
  ceilings: List<Ceiling>,
  prospect: Prospect,
}

// The most that a home's meter may read while the stage plays, from all sources together.
pub data Ceiling { home: Text, band: Band, level: Level }

pub fn ahead(monitor: Monitor, minutes: window.Length) -> Outlook {
  now = monitor.now()
  meters = monitor.meters.filter_map(meter => {
    room = try headroom.of_meter(meter, monitor.permit, now, minutes)
    gauge = meter.gauges.first_where(each => each.limit.name == room.limit.name)
      else panic("the headroom comes from one of this meter's limits")
    MeterOutlook {
      home: meter.home,
      band: meter.band,
      latest: meter.latest,
      average: gauge.window.average(),
      measured: gauge.window.measured(),
      headroom: room,
    }
  })

  stages = monitor.standings.map((stage, standing) => for_stage(monitor, stage, standing, meters))
  Outlook { now, minutes, meters, stages }
}

fn for_stage(
  monitor: Monitor,
  stage: Str,
  standing: Standing,
  meters: [MeterOutlook],
) -> StageOutlook {
  now = monitor.now()
  night = monitor.permit.night_at(now)
  tonight = restrictions.on_night(night, standing.sanctions)
  ceilings = meters.filter_map(meter => {
    if now >= tonight.curfew or not meter.home.can_hear(stage) { return none }
    Ceiling { home: meter.home.name, band: meter.band, level: ceiling(meter.headroom, tonight.cut) }
  })

  StageOutlook {
    stage,
    slot: monitor.programme.current_or_next(stage, now),
    restrictions: tonight,
    overruns: monitor.programme.between(stage, max(now, tonight.curfew), night.ends),
    ceilings,
    prospect: standing.prospect(),
  }
}

// A cut is taken off the limit, so a stage can't undo it with headroom from quiet minutes.
fn ceiling(room: Headroom, cut: Decibels) -> Level {
  require cut >= 0
  claim result <= room.level
  claim if cut == 0 { result == room.level }
  claim if cut > 0 {
    result.units == min(room.level.units, max(room.lowest_limit.units - cut.units, 0))
  }

  if cut == 0 { return room.level }
  if cut >= room.lowest_limit { return 0 }
  min(Decibels(room.level), room.lowest_limit - cut)
}

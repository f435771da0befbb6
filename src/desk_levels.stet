// How loud a stage may be at its own desk in the coming minutes.
import ./drops { Drops }
import ./monitor { Monitor }
import ./outlook { MeterOutlook }
import ./shares { share }
import ./sound { Decibels, Level }
import ./terms { Band }
import ./window

// A level of 0 means silence.
pub data DeskLevel {
  band: Band,
  // It spends no headroom, so the stage's desk can clear it.
  steady: Level,
  // It spends the stage's whole share of the headroom.
  at_most: Level,
}

// Returns a level for each band in which a home that hears the stage has a limit coming. It's empty
// if there are no drops, or if the stage isn't live in any of the minutes.
pub fn for_stage(
  monitor: Monitor,
  minutes: window.Length,
  meters: [MeterOutlook],
  stage: Str,
  cut: Decibels,
) -> List<DeskLevel> {
  drops = monitor.drops else return []
  if not is_live_ahead(monitor, stage, minutes) { return [] }
  live = monitor.permit.terms.stages.filter(each => is_live_ahead(monitor, each, minutes))
  by_meter = meters.filter_map(meter => {
    if not meter.home.can_hear(stage) { return none }
    drop = drops.get(stage, meter.home.name, meter.band) else panic("the drops are this permit's")
    for_meter(meter, live.count(each => meter.home.can_hear(each)), drop, cut)
  })

  Band.all.filter_map(band => lowest(by_meter, band))
}

fn is_live_ahead(monitor: Monitor, stage: Str, minutes: window.Length) -> Bool {
  for minute in monitor.now()..monitor.now() + minutes {
    if shares.status(monitor, stage, minute).is_live { return true }
  }

  false
}

fn for_meter(meter: MeterOutlook, sharers: Int, drop: Level, cut: Decibels) -> DeskLevel {
  at_most = share(meter.headroom.level, sharers) + drop
  steady = min(at_most, share(meter.headroom.lowest_limit, sharers) - cut + drop)
  DeskLevel {
    band: meter.band,
    steady: steady.clamp(0, 200),
    at_most: (if cut > 0 { steady } else { at_most }).clamp(0, 200),
  }
}

fn lowest(by_meter: [DeskLevel], band: Band) -> DeskLevel? {
  in_band = by_meter.filter(level => level.band == band)
  DeskLevel {
    band,
    steady: try in_band.map(level => level.steady).min(),
    at_most: try in_band.map(level => level.at_most).min(),
  }
}

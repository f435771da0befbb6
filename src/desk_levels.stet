// How loud a stage may be at its own desk in the coming minutes.
part desk_promises

import ./desk_rules { DeskMinute, Lineup }
import ./drops { Drops }
import ./escalation { Prospect, Standing }
import ./monitor { Monitor }
import ./outlook { MeterOutlook, StageOutlook }
import ./rules { History }
import ./shares { share }
import ./sound { Decibels, Level }
import ./terms { Band, Home, Limit }
import ./window

// A level of 0 means silence.
pub data DeskLevel {
  band: Band,
  // It spends no headroom, so the stage's desk can clear it.
  steady: Level,
  // It spends the stage's whole share of the headroom.
  at_most: Level,
}

// Returns a level for each band in which a home that hears the stage has a limit coming. It's empty
// if there are no drops, or if the stage isn't live in any of the minutes.
pub fn for_stage(
  monitor: Monitor,
  minutes: window.Length,
  meters: [MeterOutlook],
  stage: Str,
  cut: Decibels,
) -> List<DeskLevel> {
  claim Basis { monitor, minutes, stage, cut }.gives(result, meters)

  drops = monitor.drops else return []
  if not is_live_ahead(monitor, stage, minutes) { return [] }
  live = monitor.permit.terms.stages.filter(each => is_live_ahead(monitor, each, minutes))
  spec basis = Basis { monitor, minutes, stage, cut }
  prove every meter in meters {
    live.count(each => meter.home.can_hear(each))
      == monitor.lineup().sharers_in(meter.home, monitor.now(), minutes)
  }

  by_meter = meters.filter_map(meter => {
    if not meter.home.can_hear(stage) { return none }
    drop = drops.get(stage, meter.home.name, meter.band) else panic("the drops are this permit's")
    for_meter(meter, live.count(each => meter.home.can_hear(each)), drop, cut)
  })

  prove every meter in meters {
    if meter.home.can_hear(stage) {
      any level in by_meter { basis.is_set_by(level, meter) }
    }
  }

  prove every level in by_meter {
    any meter in meters { meter.home.can_hear(stage) and basis.is_set_by(level, meter) }
  }

  Band.all.filter_map(band => lowest(by_meter, band))
}

fn is_live_ahead(monitor: Monitor, stage: Str, minutes: window.Length) -> Bool {
  claim result == monitor.lineup().is_live_in(stage, monitor.now(), minutes)

  for minute in monitor.now()..monitor.now() + minutes {
    if shares.status(monitor, stage, minute).is_live { return true }
  }

  false
}

fn for_meter(meter: MeterOutlook, sharers: Int, drop: Level, cut: Decibels) -> DeskLevel {
  at_most = share(meter.headroom.level, sharers) + drop
  steady = min(at_most, share(meter.headroom.lowest_limit, sharers) - cut + drop)
  DeskLevel {
    band: meter.band,
    steady: steady.clamp(0, 200),
    at_most: (if cut > 0 { steady } else { at_most }).clamp(0, 200),
  }
}

fn lowest(by_meter: [DeskLevel], band: Band) -> DeskLevel? {
  claim (result is none) == not by_meter.any(level => level.band == band)
  claim if result is some(found) {
    found.band == band
      and (every level in by_meter {
        if level.band == band {
          found.steady <= level.steady and found.at_most <= level.at_most
        }
      })
      and by_meter.any(level => level.band == band and level.steady == found.steady)
      and by_meter.any(level => level.band == band and level.at_most == found.at_most)
  }

  in_band = by_meter.filter(level => level.band == band)
  DeskLevel {
    band,
    steady: try in_band.map(level => level.steady).min(),
    at_most: try in_band.map(level => level.at_most).min(),
  }
}

// The rules, for the claims. Their levels are in tenths of a decibel.

// What one stage's desk levels are worked out from.
pub spec data Basis { monitor: Monitor, minutes: Int, stage: Text, cut: Decibels }

spec fn Basis.drop(self, shown: MeterOutlook) -> Level? {
  (try @monitor.drops).get(@stage, shown.home.name, shown.band)
}

// The stage's share of a level at that meter, plus its drop.
spec fn Basis.at_desk(self, shown: MeterOutlook, level: Level) -> Int {
  sharers = @monitor.lineup().sharers_in(shown.home, @monitor.now(), @minutes)
  desk_rules.tenths_each(level, sharers) + (@drop(shown)?.units else 0)
}

spec fn Basis.steady(self, shown: MeterOutlook) -> Int {
  under_limit = @at_desk(shown, shown.headroom.lowest_limit) - @cut.units
  max(0, min(min(@at_desk(shown, shown.headroom.level), under_limit), 2000))
}

spec fn Basis.at_most(self, shown: MeterOutlook) -> Int {
  if @cut > 0 { @steady(shown) } else { max(0, min(@at_desk(shown, shown.headroom.level), 2000)) }
}

spec fn Basis.is_set_by(self, level: DeskLevel, shown: MeterOutlook) -> Bool {
  level.band == shown.band
    and @drop(shown) is not none
    and level.steady.units == @steady(shown)
    and level.at_most.units == @at_most(shown)
}

// Whether each figure is the lowest that any of the meters in its band sets.
spec fn Basis.is_lowest(self, level: DeskLevel, meters: [MeterOutlook]) -> Bool {
  (every shown in meters {
    if shown.home.can_hear(@stage) and shown.band == level.band {
      @drop(shown) is not none
        and level.steady.units <= @steady(shown)
        and level.at_most.units <= @at_most(shown)
    }
  })
    and (any shown in meters {
      shown.home.can_hear(@stage)
        and shown.band == level.band
        and level.steady.units == @steady(shown)
    })
    and any shown in meters {
      shown.home.can_hear(@stage)
        and shown.band == level.band
        and level.at_most.units == @at_most(shown)
    }
}

pub spec fn Basis.gives(self, levels: [DeskLevel], meters: [MeterOutlook]) -> Bool {
  opaque

  if @monitor.drops is none or not @monitor.lineup().is_live_in(@stage, @monitor.now(), @minutes) {
    return levels.is_empty()
  }

  levels.all(level => @is_lowest(level, meters)) and every shown in meters {
    if shown.home.can_hear(@stage) { levels.any(level => level.band == shown.band) }
  }
}

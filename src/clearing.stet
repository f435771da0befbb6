// Whether a stage's desk clears it of an excess at a home.
import ./calendar { Minute }
import ./desk_rules { DeskMinute }
import ./drops { Drops }
import ./monitor { Monitor, Readings }
import ./shares { Status, share }
import ./sound { Level }
import ./terms { Band, Home, Limit }

// In how many minutes a stage's desk has spared it a sanction, and the latest of them.
pub data Cleared { minutes: Int, latest: Minute }

// One minute's desk readings, and how every stage stood before any was sanctioned for that minute.
pub type Desks { drops: Drops, readings: Readings, stages: List<Status> }

// Returns none if there's nothing by which a stage could be cleared.
pub fn Desks.of(monitor: Monitor, minute: Minute, readings: Readings) -> Desks? {
  claim stands_for(result, monitor.at_desks(minute, readings))

  if readings.is_empty() { return none }
  drops = try monitor.drops
  stages = monitor.permit.terms.stages.map(stage => shares.status(monitor, stage, minute))
  Desks { drops, readings, stages }
}

// Whether the limit doesn't count against the stage, at a home that hears it and read `at_home`.
pub fn Desks.clears(self, stage: Str, home: Home, limit: Limit, at_home: Level) -> Bool {
  claim every given: DeskMinute {
    if @follows(given) and given.lineup.permit.has_stage(stage) {
      result == given.clears(stage, home, limit, at_home)
    }
  }

  sharers = @stages.count(each => each.is_live and home.can_hear(each.stage))
  is_within = @stages.any(each => each.stage == stage and @is_within(each, home, limit, sharers))

  // If the desks can't account for what the home heard, they or the drops are wrong.
  has_last_word = at_home > limit.level and @stages.all(each => {
    not (each.is_on and home.can_hear(each.stage)) or @is_within(each, home, limit, sharers)
  })

  is_within and not has_last_word
}

fn Desks.is_within(self, status: Status, home: Home, limit: Limit, sharers: Int) -> Bool {
  if not status.is_live { return false }
  level = monitor.as_measured(@readings.get((status.stage, limit.band))) else return false
  drop = @drops.get(status.stage, home.name, limit.band) else panic("the drops are this permit's")
  level - drop <= share(limit.level, sharers) - status.cut
}

// What a stage that has been cleared can fall back on when its desk loses a reading.
pub type Alibi { lost_bands: List<Band>, cleared_minutes_ago: Int }

// Returns none if the stage has never been cleared.
pub fn Alibi.of(stage: Str, last_cleared: Minute?, minute: Minute, readings: Readings) -> Alibi? {
  claim every given: DeskMinute {
    if last_cleared == given.cleared.get(stage)?.latest
        and minute == given.minute
        and identical(readings, given.readings) {
      is_alibi_for(result, given, stage)
    }
  }

  cleared_minutes_ago = minute - (try last_cleared)
  lost_bands = Band.all.filter(band => monitor.as_measured(readings.get((stage, band))) is none)
  Alibi { lost_bands, cleared_minutes_ago }
}

// Whether the desk has no reading in the band, and one of the latest `span` minutes was cleared.
pub fn Alibi.covers(self, band: Band, span: Size) -> Bool {
  @lost_bands.has(band) and @cleared_minutes_ago < span
}

pub spec fn is_alibi_for(alibi: Alibi?, given: DeskMinute, stage: Str) -> Bool {
  cleared = given.cleared.get(stage)?.latest else return alibi is none
  alibi is some(held) and held.cleared_minutes_ago == given.minute - cleared and every band: Band {
    held.lost_bands.has(band) == (given.level(stage, band) is none)
  }
}

pub spec fn Desks.follows(self, given: DeskMinute) -> Bool {
  names = given.lineup.permit.terms.stages
  given.drops is some(table)
    and identical(@drops, table)
    and identical(@readings, given.readings)
    and @stages.size == names.size
    and every index, status in @stages {
      status.stage == names[index] and status.is_right_for(given.lineup, given.minute)
    }
}

pub spec fn stands_for(desks: Desks?, given: DeskMinute) -> Bool {
  if desks is some(shown) {
    shown.follows(given)
  } else {
    given.readings.is_empty() or given.drops is none
  }
}

// What a stage's desk can do for it: clear it of an excess at a home, or excuse it while the desk
// has lost its reading.
import ./calendar { Minute }
import ./desk_rules { DeskMinute }
import ./monitor { Monitor, Readings }
import ./shares { Status, share }
import ./sound { Level }
import ./terms { Band, Home, Limit }

// In how many minutes a stage's desk has spared it a sanction, and the latest of them.
pub data Cleared { minutes: Int, latest: Minute }

// One minute's desk readings, with the monitor as it is before any stage is judged for that minute.
pub type Desks {
  monitor: read Monitor,
  pub readonly minute: Minute,
  readings: read Readings,
  // One for each stage. It's left empty if there are no readings, as no stage can be cleared then.
  by_stage: List<Desk>,
}
  claim @readings.is_empty() or has_every_desk(@by_stage, @monitor.at_desks(@minute, @readings))

// Every limit at every home asks about these, so they're looked up just once a minute.
data Desk { status: Status, overall: Level?, bass: Level? }

pub fn Desks.of(monitor: Monitor, minute: Minute, readings: Readings) -> Desks {
  claim result.minute == minute and identical(result.given(), monitor.at_desks(minute, readings))

  if readings.is_empty() { return Desks { monitor, minute, readings, by_stage: [] } }
  by_stage = monitor.permit.terms.stages.map(stage => Desk {
    status: shares.status(monitor, stage, minute),
    overall: level_at(readings, stage, :overall),
    bass: level_at(readings, stage, :bass),
  })

  Desks { monitor, minute, readings, by_stage }
}

// Whether the stage's desk clears it of the limit, at a home that hears it and read `at_home`.
pub fn Desks.clears(self, stage: Str, home: Home, limit: Limit, at_home: Level) -> Bool {
  claim if @given().lineup.permit.has_stage(stage) {
    result == @given().clears(stage, home, limit, at_home)
  }

  if @readings.is_empty() { return false }
  desk = @by_stage.first_where(each => each.status.stage == stage) else return false
  sharers = @by_stage.count(each => each.status.is_live and home.can_hear(each.status.stage))
  @is_within_share(desk, home, limit, sharers) and not @has_last_word(home, limit, sharers, at_home)
}

// Whether the stage's desk has no reading in the band, but cleared it in the latest `span` minutes.
pub fn Desks.was_lost_since_clearing(self, stage: Str, band: Band, span: Size) -> Bool {
  cleared = @monitor.cleared.get(stage) else return false
  @minute - cleared.latest < span and level_at(@readings, stage, band) is none
}

fn Desks.is_within_share(self, desk: Desk, home: Home, limit: Limit, sharers: Int) -> Bool {
  proved require desk.is_right_for(@given())
  proved require sharers == @monitor.lineup().sharers(home, @minute)
  claim result == @given().is_within_share(desk.status.stage, home, limit)

  if not desk.status.is_live { return false }
  level = desk.level(limit.band) else return false
  drops = @monitor.drops else return false
  drop =
    drops.get(desk.status.stage, home.name, limit.band) else panic("the drops are this permit's")
  level - drop <= share(limit.level, sharers) - desk.status.cut
}

// If the desks can't account for what the home heard, they or the drops are wrong.
fn Desks.has_last_word(self, home: Home, limit: Limit, sharers: Int, at_home: Level) -> Bool {
  proved require has_every_desk(@by_stage, @given())
  proved require sharers == @monitor.lineup().sharers(home, @minute)
  claim result == @given().has_last_word(home, limit, at_home)

  at_home > limit.level and @by_stage.all(desk => {
    is_heard = desk.status.is_on and home.can_hear(desk.status.stage)
    not is_heard or @is_within_share(desk, home, limit, sharers)
  })
}

fn Desk.level(self, band: Band) -> Level? {
  match band {
    :overall => @overall
    :bass => @bass
  }
}

fn level_at(readings: Readings, stage: Str, band: Band) -> Level? {
  sound.as_measured(readings.get((stage, band)))
}

// The same minute, as the rules see it.
pub spec fn Desks.given(self) -> DeskMinute { @monitor.at_desks(@minute, @readings) }

spec fn has_every_desk(desks: [Desk], given: DeskMinute) -> Bool {
  stages = given.lineup.permit.terms.stages
  desks.size == stages.size and every index, desk in desks {
    desk.status.stage == stages[index] and desk.is_right_for(given)
  }
}

spec fn Desk.is_right_for(self, given: DeskMinute) -> Bool {
  @status.is_right_for(given.lineup, given.minute)
    and @overall == given.level(@status.stage, :overall)
    and @bass == given.level(@status.stage, :bass)
}

// The rules for shares and desks, for the claims. As with rules.stet, none of this is ever run, so
// keep it plain, and apart from the code that it checks.
import ./clearing { Cleared }
import ./drops { Drops }
import ./escalation { Sanction, Standing }
import ./monitor { Readings }
import ./permit { Night, Permit }
import ./programme { Programme }
import ./sound { Level }
import ./terms { Band, Home, Limit }
import ./restrictions

// Who plays when, and each stage's record so far.
pub spec data Lineup { permit: Permit, programme: Programme, standings: Map<Text, Standing> }

pub spec fn Lineup.sanctions(self, stage: Str) -> [Sanction] {
  if @standings.get(stage) is some(standing) { standing.sanctions } else { [] }
}

pub spec fn Lineup.night(self, minute: Int) -> Night {
  @permit.night_at(min(max(minute, Int.min_value()), Int.max_value()))
}

pub spec fn Lineup.tenths_cut(self, stage: Str, minute: Int) -> Int {
  restrictions.tenths_cut(@night(minute), @sanctions(stage))
}

pub spec fn Lineup.is_on(self, stage: Str, minute: Int) -> Bool {
  any slot in @programme.slots(stage) { slot.starts <= minute < slot.ends }
}

pub spec fn Lineup.is_live(self, stage: Str, minute: Int) -> Bool {
  @is_on(stage, minute) and minute < restrictions.curfew_after(@night(minute), @sanctions(stage))
}

pub spec fn Lineup.sharers(self, home: Home, minute: Int) -> Int {
  @permit.terms.stages.count(stage => @is_live(stage, minute) and home.can_hear(stage))
}

pub spec fn Lineup.is_live_in(self, stage: Str, starts: Int, minutes: Int) -> Bool {
  any minute in starts..starts + minutes { @is_live(stage, minute) }
}

pub spec fn Lineup.sharers_in(self, home: Home, starts: Int, minutes: Int) -> Int {
  @permit.terms.stages.count(stage => @is_live_in(stage, starts, minutes) and home.can_hear(stage))
}

// Whether nothing has changed since then, but that stages may have had more sanctions.
pub spec fn Lineup.comes_after(self, earlier: Lineup) -> Bool {
  identical(@permit, earlier.permit)
    and identical(@programme, earlier.programme)
    and every stage: Text { earlier.sanctions(stage).is_prefix_of(@sanctions(stage)) }
}

// What each of so many stages gets of a level, in tenths of a decibel.
pub spec fn tenths_each(level: Level, stages: Int) -> Int {
  level.units - sound.split(min(max(stages, 1), Int.max_value())).units
}

// One minute's desk readings, with the lineup and the cleared minutes as that minute began.
pub spec data DeskMinute {
  lineup: Lineup,
  cleared: Map<Text, Cleared>,
  drops: Drops?,
  readings: Readings,
  minute: Int,
}

// A reading is missing if it was left out, or was 20 dB or less.
pub spec fn DeskMinute.level(self, stage: Str, band: Band) -> Level? {
  if @readings.get((stage, band)) is some(level) and level > 20 { level } else { none }
}

pub spec fn DeskMinute.is_within_share(self, stage: Str, home: Home, limit: Limit) -> Bool {
  share = tenths_each(limit.level, @lineup.sharers(home, @minute))
  @lineup.is_live(stage, @minute)
    and @level(stage, limit.band) is some(level)
    and @drops is some(table)
    and table.get(stage, home.name, limit.band) is some(drop)
    and level.units - drop.units <= share - @lineup.tenths_cut(stage, @minute)
}

// Whether the home read above the limit, although every stage that it hears and that's on was
// within its share.
pub spec fn DeskMinute.has_last_word(self, home: Home, limit: Limit, at_home: Level) -> Bool {
  at_home > limit.level and every stage in @lineup.permit.terms.stages {
    if @lineup.is_on(stage, @minute) and home.can_hear(stage) {
      @is_within_share(stage, home, limit)
    }
  }
}

pub spec fn DeskMinute.clears(self, stage: Str, home: Home, limit: Limit, at_home: Level) -> Bool {
  @is_within_share(stage, home, limit) and not @has_last_word(home, limit, at_home)
}

// Sanctions never lift a curfew, so the stages that are live in a minute were all counted for it.
pub proof fn nobody_becomes_live(
  earlier: Lineup,
  later: Lineup,
  home: Home,
  starts: Int,
  minutes: Int,
  minute: Int,
) {
  require later.comes_after(earlier) and starts <= minute < starts + minutes
  claim later.sharers(home, minute) <= earlier.sharers_in(home, starts, minutes)

  prove every stage: Text {
    if later.is_live(stage, minute) { earlier.is_live(stage, minute) }
  } by {
    restrictions.curfew_only_comes_forward(
      later.night(minute),
      earlier.sanctions(stage),
      later.sanctions(stage),
    )
  }
}

pub proof fn cuts_only_lapse(lineup: Lineup, stage: Str, earlier: Int, later: Int) {
  require earlier <= later
  claim lineup.tenths_cut(stage, later) <= lineup.tenths_cut(stage, earlier)
}

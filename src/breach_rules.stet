// What counts against a stage, from one limit up to the sanction. The stage answers only for the
// minutes from `since` on, which is when its time to respond ran out, or its act began if later.
part of rules

// There are two excuses, and neither covers a minute that's above the limit by itself.

// The first is that the average has a gap.
pub spec fn History.has_gap_excuse(self, home: Home, limit: Limit) -> Bool {
  @has_gap(home, limit) and not @reads_above(home, limit)
}

// The second is that the stage's desk has no reading in the limit's band, and a minute of the
// limit's span was counted as cleared for it.
pub spec fn History.has_lost_desk_excuse(
  self,
  desks: DeskMinute,
  stage: Str,
  home: Home,
  limit: Limit,
) -> Bool {
  desks.level(stage, limit.band) is none
    and desks.cleared.get(stage) is some(cleared)
    and cleared.latest >= @now() - @span(limit)
    and not @reads_above(home, limit)
}

spec fn History.reads_above(self, home: Home, limit: Limit) -> Bool {
  @level(home, limit.band, @now() - 1) is some(level) and level > limit.level
}

// Whether the limit is broken both on its average and on just the minutes from `since` on, and the
// stage has neither excuse.
pub spec fn History.limit_counts_against(
  self,
  desks: DeskMinute,
  stage: Str,
  home: Home,
  limit: Limit,
  since: Int,
) -> Bool {
  @breaks(home, limit, limit.minutes)
    and @breaks(home, limit, min(@now() - since, limit.minutes))
    and not @has_gap_excuse(home, limit)
    and not @has_lost_desk_excuse(desks, stage, home, limit)
}

// Whether any limit for one band at one home counts against the stage.
pub spec fn History.meter_counts_against(
  self,
  desks: DeskMinute,
  stage: Str,
  home: Home,
  band: Band,
  since: Int,
) -> Bool {
  any limit in @permit.terms.limits {
    is_limit_for(@permit, limit, home, band)
      and @limit_counts_against(desks, stage, home, limit, since)
  }
}

// Whether a gap excuses each limit that the meter breaks. If so, it counts against no stage.
pub spec fn History.is_over_only_for_gaps(self, home: Home, band: Band) -> Bool {
  every limit in @permit.terms.limits {
    if is_limit_for(@permit, limit, home, band) and @breaks(home, limit, limit.minutes) {
      @has_gap_excuse(home, limit)
    }
  }
}

// Whether a meter counts against the stage at any home that hears it.
pub spec fn History.any_home_counts_against(
  self,
  desks: DeskMinute,
  stage: Str,
  since: Int,
) -> Bool {
  since < @now() and any home in @permit.terms.homes {
    home.can_hear(stage)
      and any band: Band { @meter_counts_against(desks, stage, home, band, since) }
  }
}

// Whether a stage that had until `deadline` to turn down has an act on, and a home counts against
// it.
pub spec fn History.is_breach(self, desks: DeskMinute, stage: Str, deadline: Int) -> Bool {
  any slot in desks.lineup.programme.slots(stage) {
    slot.starts <= @now() - 1 < slot.ends
      and @any_home_counts_against(desks, stage, max(deadline, slot.starts))
  }
}

// Whether the stage's desk clears it of each limit that counts against it, for one band at one
// home.
pub spec fn History.is_cleared_at_meter(
  self,
  desks: DeskMinute,
  stage: Str,
  home: Home,
  band: Band,
  since: Int,
) -> Bool {
  every limit in @permit.terms.limits {
    if is_limit_for(@permit, limit, home, band)
        and @limit_counts_against(desks, stage, home, limit, since) {
      @level(home, band, @now() - 1) is some(level) and desks.clears(stage, home, limit, level)
    }
  }
}

pub spec fn History.is_cleared_at_every_home(
  self,
  desks: DeskMinute,
  stage: Str,
  since: Int,
) -> Bool {
  every home in @permit.terms.homes {
    every band: Band {
      if home.can_hear(stage) { @is_cleared_at_meter(desks, stage, home, band, since) }
    }
  }
}

// Whether the latest minute is a breach by the homes, and the stage's desk clears it of all of it.
pub spec fn History.spares(self, desks: DeskMinute, stage: Str, told: Prospect) -> Bool {
  opaque

  :sanction(threat) = told else return false
  any slot in desks.lineup.programme.slots(stage) {
    since = max(threat.deadline, slot.starts)
    slot.starts <= @now() - 1 < slot.ends
      and @any_home_counts_against(desks, stage, since)
      and @is_cleared_at_every_home(desks, stage, since)
  }
}

// Whether the latest minute brought a stage just what it had been `told`: the step if it was in
// breach and wasn't spared, and otherwise nothing.
pub spec fn History.brings(
  self,
  desks: DeskMinute,
  stage: Str,
  told: Prospect,
  before: Standing,
  after: Standing,
) -> Bool {
  if after.warnings != before.warnings { return false }
  if told is :sanction(threat)
      and @is_breach(desks, stage, threat.deadline)
      and not @spares(desks, stage, told) {
    after.sanctions.last() is some(added)
      and after.sanctions == before.sanctions + [added]
      and added.step == threat.step
      and added.warned == threat.warned
      and added.breach == @now() - 1
  } else {
    after.sanctions == before.sanctions
  }
}

// However loud it was before, a stage that's down to the limits by its deadline isn't in breach.
// Nor does it answer for missing minutes, or for a home that can't hear it.
pub proof fn turning_down_is_enough(
  history: History,
  desks: DeskMinute,
  stage: Str,
  deadline: Int,
) {
  require every home in history.permit.terms.homes {
    every limit in history.permit.terms.limits {
      every minute in deadline..history.now() {
        if home.can_hear(stage)
            and is_in_force(history.permit, limit, minute)
            and history.level(home, limit.band, minute) is some(level) {
          level <= limit.level or not limit.protects(home.name)
        }
      }
    }
  }

  claim not history.is_breach(desks, stage, deadline)

  sound.louder_has_no_less_energy()
  prove every home in history.permit.terms.homes {
    every limit in history.permit.terms.limits {
      every count in 0..=history.now() - deadline {
        if home.can_hear(stage) and limit.protects(home.name) {
          not history.breaks(home, limit, count)
        }
      }
    }
  } by {
    window.excess_has_a_loud_minute(history.latest(home, limit, count), sound.energy(limit.level))
  }
}

// A stage isn't cleared if its desk has no reading in a band that counts against it. Nor is it
// without drops.
pub proof fn missing_desk_reading_clears_nothing(
  history: History,
  desks: DeskMinute,
  stage: Str,
  since: Int,
) {
  require any home in history.permit.terms.homes {
    home.can_hear(stage) and any band: Band {
      history.meter_counts_against(desks, stage, home, band, since)
        and (desks.drops is none or (desks.readings.get((stage, band)) else 0) <= 20)
    }
  }

  claim not history.is_cleared_at_every_home(desks, stage, since)
}

// One band at one home, with a rolling average for each limit that protects it.
import ./calendar { Minute }
import ./clearing { Desks }
import ./monitor { Readings }
import ./permit { Permit }
import ./rules { History }
import ./sound { Energy, Level }
import ./terms { Band, Home, Limit }
import ./window { Window }

pub type Meter {
  pub readonly home: Home,
  pub readonly band: Band,
  pub readonly gauges: List<Gauge>,
  // The latest minute's reading, or none if that minute is missing.
  pub readonly latest: Level? = none,
  pub readonly state: State = :clear,
}

pub data Gauge {
  limit: Limit,
  window: Window,
  // How many minutes the average reaches back over. It's 0 outside the limit's hours.
  span: Size = 0,
  // How many more minutes it takes for the average's gap to roll out, or 0 if it has none. The
  // window can't tell a missing minute from one before the limit's hours began, which is no gap.
  gap_lasts: Size = 0,
}

pub type State =
  | clear
  | over
  | gap  // it was over when it last gave a reading

pub fn Meter.new(permit: Permit, home: Home, band: Band) -> Meter {
  claim result.home == home and result.band == band
  claim result.follows(History { permit, minutes: [] })

  limits = permit.terms.limits.filter(limit => limit.band == band and limit.protects(home.name))
  Meter { home, band, gauges: limits.map(limit => Gauge.new(limit)) }
}

// Takes the reading for the next minute, or none if it's missing.
pub fn Meter.record(edit self, permit: Permit, minute: Minute, level: Level?) {
  claim @home == old @home and @band == old @band
  claim every history: History {
    every readings: Readings {
      if (old self).follows(history)
          and identical(permit, history.permit)
          and minute == history.now()
          and level == history.then(readings).level(@home, @band, minute) {
        @follows(history.then(readings))
      }
    }
  } by {
    prove every index, gauge in @gauges { gauge.follows(history.then(readings), @home) } by {
      prove (old @gauges)[index].follows(history, @home)
    }

    spec next = history.then(readings)
    prove @has_gauges_for(permit)
    prove identical(next.first(history.minutes.size), history)
    prove @has_limit() == next.has_limit(@home, @band)
    prove every gauge in @gauges {
      next.breaks(@home, gauge.limit, gauge.limit.minutes)
        == (level is not none and gauge.is_over())
    }

    prove (@state is :over) == next.is_over(@home, @band)
    prove (@state is not :clear) == next.is_still_over(@home, @band)
  }

  // While a limit applies, a missing minute neither starts an excess nor ends one.
  claim if level is none and @has_limit() {
    @state == if old @state is :clear { State.clear } else { State.gap }
  }

  claim if level is not none { (@state is :over) == @gauges.any(gauge => gauge.is_over()) }

  for edit gauge in @gauges { gauge.record(permit.is_in_force(gauge.limit, minute), level) }

  @latest = level
  @state = if level is not none {
    if @gauges.any(gauge => gauge.is_over()) { :over } else { :clear }
  } else if @has_limit() and @state is not :clear {
    :gap
  } else {
    :clear
  }
}

// Whether any limit was in force in the latest minute.
pub fn Meter.has_limit(self) -> Bool { @gauges.any(gauge => gauge.span > 0) }

// Whether it's over a limit, both on its average and on just the minutes from `since` to the desks'
// minute, and the stage has no excuse for that.
pub fn Meter.counts_against(self, desks: Desks, stage: Str, since: Minute) -> Bool {
  require since <= desks.minute
  claim if result { @latest is not none }
  claim every history: History {
    if @follows(history) and desks.minute == history.now() - 1 {
      result == history.meter_counts_against(desks.given(), stage, @home, @band, since)
    }
  }

  level = @latest else return false
  @gauges.any(gauge => gauge.counts_against(desks, stage, since, level))
}

// Whether the stage's desk clears it of each of this meter's limits that counts against it.
pub fn Meter.is_cleared(self, desks: Desks, stage: Str, since: Minute) -> Bool {
  require since <= desks.minute
  claim every history: History {
    if @follows(history)
        and desks.minute == history.now() - 1
        and desks.given().lineup.permit.has_stage(stage) {
      result == history.is_cleared_at_meter(desks.given(), stage, @home, @band, since)
    }
  }

  level = @latest else return true
  @gauges.all(gauge => {
    not gauge.counts_against(desks, stage, since, level)
      or desks.clears(stage, @home, gauge.limit, level)
  })
}

fn Gauge.new(take limit: Limit) -> Gauge {
  Gauge { limit, window: Window.new(limit.level, limit.minutes) }
}

fn Gauge.record(edit self, is_in_force: Bool, level: Level?) {
  claim @limit == old @limit
  claim every history: History {
    every readings: Readings {
      every home: Home {
        next = history.then(readings)
        if (old self).follows(history, home)
            and is_in_force == rules.is_in_force(history.permit, @limit, history.now())
            and level == next.level(home, @limit.band, history.now()) {
          @follows(next, home)
        }
      }
    }
  } by {
    if is_in_force {
      rules.latest_moves_along(history, readings, home, @limit)
      rules.gap_moves_along(history, readings, home, @limit, old @gap_lasts)
    }
  }

  if is_in_force {
    @span = min(@span + 1, @limit.minutes)
    @window.push(level.map(known => sound.energy(known)))
    @gap_lasts = if level is none { @limit.minutes } else { max(@gap_lasts - 1, 0) }
  } else if @span > 0 {
    // The limit's hours are over, and its average starts afresh when they begin again.
    self = Gauge.new(@limit)
  }
}

fn Gauge.counts_against(self, desks: Desks, stage: Str, since: Minute, level: Level) -> Bool {
  require since <= desks.minute
  claim every history: History {
    every home: Home {
      if @follows(history, home)
          and desks.minute == history.now() - 1
          and history.level(home, @limit.band, desks.minute) == level {
        result == history.limit_counts_against(desks.given(), stage, home, @limit, since)
      }
    }
  }

  @is_over()
    and not @excuses(desks, stage, level)
    and @window.is_over_in_last(desks.minute - since + 1)
}

pub fn Gauge.is_over(self) -> Bool { @span > 0 and @window.is_over() }

pub fn Gauge.has_gap(self) -> Bool {
  claim every history: History {
    every home: Home {
      if @follows(history, home) { result == history.has_gap(home, @limit) }
    }
  }

  @gap_lasts > 0
}

// An average with a gap may be over only for want of the quiet minutes that went unmeasured, and
// one with a cleared minute only for the sound that the stage was cleared of.
fn Gauge.excuses(self, desks: Desks, stage: Str, level: Level) -> Bool {
  level <= @limit.level and (@has_gap() or desks.was_lost_since_clearing(stage, @limit.band, @span))
}

// Whether the meter holds just what the rules make of this history.
pub spec fn Meter.follows(self, history: History) -> Bool {
  @has_gauges_for(history.permit)
    and @latest == history.level(@home, @band, history.now() - 1)
    and (every gauge in @gauges { gauge.follows(history, @home) })
    and (@state is :over) == history.is_over(@home, @band)
    and (@state is not :clear) == history.is_still_over(@home, @band)
}

spec fn Meter.has_gauges_for(self, permit: Permit) -> Bool {
  (every gauge in @gauges { rules.is_limit_for(permit, gauge.limit, @home, @band) })
    and every limit in permit.terms.limits {
      if rules.is_limit_for(permit, limit, @home, @band) {
        any gauge in @gauges { gauge.limit == limit }
      }
    }
}

pub spec fn Gauge.follows(self, history: History, home: Home) -> Bool {
  @window.limit == sound.energy(@limit.level)
    and @window.minutes == history.latest(home, @limit, @limit.minutes)
    and @span == history.span(@limit)
    and history.gap_rolls_out_in(home, @limit, @gap_lasts)
}

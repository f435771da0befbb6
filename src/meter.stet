// One band at one home, with a rolling average for each limit that protects it.
import ./calendar { Minute }
import ./monitor { Readings }
import ./permit { Permit }
import ./rules { History }
import ./sound { Energy, Level }
import ./terms { Band, Home, Limit }
import ./window { Window }

pub type Meter {
  pub readonly home: Home,
  pub readonly band: Band,
  pub readonly gauges: List<Gauge>,
  // The latest minute's reading, or none if that minute is missing.
  pub readonly latest: Level? = none,
  pub readonly state: State = :clear,
}

// `applies` says whether the limit was in force in the latest minute.
pub data Gauge { limit: Limit, window: Window, applies: Bool = false }

pub type State =
  | clear
  | over
  | gap  // it was over when it last gave a reading

pub fn Meter.new(permit: Permit, home: Home, band: Band) -> Meter {
  claim result.home == home and result.band == band
  claim result.follows(History { permit, minutes: [] })

  limits = permit.terms.limits.filter(limit => limit.band == band and limit.protects(home.name))
  gauges = limits.map(limit => Gauge { limit, window: Window.new(limit.level, limit.minutes) })
  Meter { home, band, gauges }
}

// Takes the reading for the next minute, or none if it's missing.
pub fn Meter.record(edit self, permit: Permit, minute: Minute, level: Level?) {
  claim @home == old @home and @band == old @band
  claim every history: History {
    every readings: Readings {
      if (old self).follows(history)
          and identical(permit, history.permit)
          and minute == history.now()
          and level == history.then(readings).level(@home, @band, minute) {
        @follows(history.then(readings))
      }
    }
  } by {
    prove every index, gauge in @gauges { gauge.follows(history.then(readings), @home) } by {
      prove (old @gauges)[index].follows(history, @home)
      rules.latest_moves_along(history, readings, @home, gauge.limit)
      prove gauge.applies == rules.is_in_force(history.permit, gauge.limit, minute)
      prove history.then(readings).counted(@home, gauge.limit, minute)
        == gauge.window.minutes[gauge.window.minutes.size - 1]
    }

    spec next = history.then(readings)
    prove @has_gauges_for(permit)
    prove identical(next.first(history.minutes.size), history)
    prove @has_limit() == next.has_limit(@home, @band)
    prove every gauge in @gauges {
      next.breaks(@home, gauge.limit, gauge.limit.minutes)
        == (level is not none and gauge.is_over())
    }

    prove (@state is :over) == next.is_over(@home, @band)
    prove (@state is not :clear) == next.is_still_over(@home, @band)
  }

  // While a limit applies, a missing minute neither starts an excess nor ends one.
  claim if level is none and @has_limit() {
    @state == if old @state is :clear { State.clear } else { State.gap }
  }

  claim if level is not none { (@state is :over) == @gauges.any(gauge => gauge.is_over()) }

  energy = level.map(known => sound.energy(known))
  for edit gauge in @gauges {
    gauge.applies = permit.is_in_force(gauge.limit, minute)

    // What was played legally before a tighter limit began isn't held against that limit.
    gauge.window.push(if gauge.applies { energy } else { none })
  }

  prove every index, gauge in @gauges {
    gauge.limit == (old @gauges)[index].limit
      and gauge.window.limit == (old @gauges)[index].window.limit
      and gauge.applies == permit.is_in_force(gauge.limit, minute)
      and gauge.window.minutes
        == (old @gauges)[index].window.minutes[1..] + [if gauge.applies { energy } else { none }]
  }

  @latest = level
  @state = if level is not none {
    if @gauges.any(gauge => gauge.is_over()) { :over } else { :clear }
  } else if @has_limit() and @state is not :clear {
    :gap
  } else {
    :clear
  }
}

// Whether any limit was in force in the latest minute.
pub fn Meter.has_limit(self) -> Bool { @gauges.any(gauge => gauge.applies) }

// Whether it's over a limit that the latest `count` minutes are over by themselves too.
pub fn Meter.is_over_in_last(self, count: Size) -> Bool {
  claim every history: History {
    if @follows(history) {
      result == history.is_over_in_last(@home, @band, count) and (not result or @latest is not none)
    }
  } by {
    prove every gauge in @gauges {
      gauge.window.minutes.last_items(count)
        == history.latest(@home, gauge.limit, min(count, gauge.limit.minutes))
    }

    prove every gauge in @gauges {
      history.breaks(@home, gauge.limit, gauge.limit.minutes)
        == (@state is :over and gauge.is_over())
    }
  }

  @state is :over and @gauges.any(gauge => gauge.is_over() and gauge.window.is_over_in_last(count))
}

pub fn Gauge.is_over(self) -> Bool { @applies and @window.is_over() }

// Whether the meter holds just what the rules make of this history.
pub spec fn Meter.follows(self, history: History) -> Bool {
  @has_gauges_for(history.permit)
    and @latest == history.level(@home, @band, history.now() - 1)
    and (every gauge in @gauges { gauge.follows(history, @home) })
    and (@state is :over) == history.is_over(@home, @band)
    and (@state is not :clear) == history.is_still_over(@home, @band)
}

spec fn Meter.has_gauges_for(self, permit: Permit) -> Bool {
  (every gauge in @gauges { rules.is_limit_for(permit, gauge.limit, @home, @band) })
    and every limit in permit.terms.limits {
      if rules.is_limit_for(permit, limit, @home, @band) {
        any gauge in @gauges { gauge.limit == limit }
      }
    }
}

pub spec fn Gauge.follows(self, history: History, home: Home) -> Bool {
  @window.limit == sound.energy(@limit.level)
    and @window.minutes == history.latest(home, @limit, @limit.minutes)
    and @applies == rules.is_in_force(history.permit, @limit, history.now() - 1)
}

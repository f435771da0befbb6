// One band at one home, with a rolling average for each limit that protects it.
import ./calendar { Minute }
import ./permit { Permit }
import ./sound { Level }
import ./terms { Band, Home, Limit }
import ./window { Window }

pub type Meter {
  pub readonly home: Home,
  pub readonly band: Band,
  pub readonly gauges: List<Gauge>,
  // The latest minute's reading, or none if that minute is missing.
  pub readonly latest: Level? = none,
  pub readonly state: State = :clear,
}

// `applies` says whether the limit was in force in the latest minute.
pub data Gauge { limit: Limit, window: Window, applies: Bool = false }

pub type State =
  | clear
  | over
  | gap  // it was over when it last gave a reading

pub fn Meter.new(permit: Permit, home: Home, band: Band) -> Meter {
  limits = permit.terms.limits.filter(limit => limit.band == band and limit.protects(home.name))
  gauges = limits.map(limit => Gauge { limit, window: Window.new(limit.level, limit.minutes) })
  Meter { home, band, gauges }
}

// Takes the reading for the next minute, or none if it's missing.
pub fn Meter.record(edit self, permit: Permit, minute: Minute, level: Level?) {
  // While a limit applies, a missing minute neither starts an excess nor ends one.
  claim if level is none and @has_limit() {
    @state == if old @state is :clear { State.clear } else { State.gap }
  }

  claim if level is not none { (@state is :over) == @gauges.any(gauge => gauge.is_over()) }

  energy = level.map(known => sound.energy(known))
  for edit gauge in @gauges {
    gauge.applies = permit.is_in_force(gauge.limit, minute)

    // What was played legally before a tighter limit began isn't held against that limit.
    gauge.window.push(if gauge.applies { energy } else { none })
  }

  @latest = level
  @state = if level is not none {
    if @gauges.any(gauge => gauge.is_over()) { :over } else { :clear }
  } else if @has_limit() and @state is not :clear {
    :gap
  } else {
    :clear
  }
}

// Whether any limit was in force in the latest minute.
pub fn Meter.has_limit(self) -> Bool { @gauges.any(gauge => gauge.applies) }

pub fn Gauge.is_over(self) -> Bool { @applies and @window.is_over() }

// How loud one band at one home may be in the coming minutes.
part headroom_lemmas

import ./meter { Gauge, Meter }
import ./calendar { Minute }
import ./monitor { Readings }
import ./permit { Permit }
import ./rules { History, schedule }
import ./sound { Level }
import ./terms { Home, Limit }
import ./window

pub data Headroom {
  // The loudest that each of the minutes may be, provided that they're all measured.
  level: Level,
  // The limit that sets that level.
  limit: Limit,
  // Not even silence would keep some average within its limit. `level` is then that limit, or
  // lower if playing at the limit would bring the average back within it and then over again.
  is_overdrawn: Bool,
  // One of the limits that will be in force has a gap, so a late reading could change `level`.
  is_provisional: Bool,
  // The lowest of the limits that will be in force.
  lowest_limit: Level,
}

// Returns none if no limit will be in force in the `minutes` that start at `now`.
pub fn of_meter(meter: Meter, permit: Permit, now: Minute, minutes: Size) -> Headroom? {
  claim (result is none)
    == not meter.gauges.any(gauge => schedule(permit, gauge.limit, now, minutes).has(true))

  // The level is the loudest that every average can take, unless not even 0 dB would do.
  claim if result is some(room) {
    room.is_overdrawn == meter_goes_over(meter, permit, now, minutes, 0)
  }

  claim if result is some(room) and not room.is_overdrawn {
    not meter_goes_over(meter, permit, now, minutes, room.level)
  }

  claim if result is some(room) and not room.is_overdrawn and room.level < 200 {
    meter_goes_over(meter, permit, now, minutes, room.level + 0.1)
  }

  claim if result is some(room) {
    (every gauge in meter.gauges {
      if schedule(permit, gauge.limit, now, minutes).has(true) {
        room.lowest_limit <= gauge.limit.level
      }
    })
      and any gauge in meter.gauges {
        schedule(permit, gauge.limit, now, minutes).has(true)
          and room.lowest_limit == gauge.limit.level
      }
  }

  claim if result is some(room) {
    room.is_provisional == any gauge in meter.gauges {
      schedule(permit, gauge.limit, now, minutes).has(true) and gauge.has_gap()
    }
  }

  // A limit that's over at any level is still not to be played above, nor broken again.
  claim every gauge in meter.gauges {
    applies = schedule(permit, gauge.limit, now, minutes)
    if goes_over(gauge, applies, 0) {
      result is some(room) and can_hold(gauge, applies, room.level)
    }
  }

  // Over at any level or not, the level depends on nothing but the averages that are coming.
  claim if result is some(room) {
    every level: Level {
      (level <= room.level) == suits_meter(meter, permit, now, minutes, level)
    }
  }

  by_limit = meter.gauges.filter_map(gauge => {
    of_gauge(gauge, when_in_force(permit, gauge.limit, now, minutes))
  })

  tightest(by_limit)
}

fn when_in_force(permit: Permit, limit: Limit, now: Minute, minutes: Size) -> List<Bool> {
  claim result == schedule(permit, limit, now, minutes)

  List.filled_by(minutes, index => permit.is_in_force(limit, now + index))
}

fn of_gauge(gauge: Gauge, applies: [Bool]) -> Headroom? {
  // The level that's given is one that the average can take.
  claim if result is some(headroom) and not headroom.is_overdrawn {
    not goes_over(gauge, applies, headroom.level)
  }

  claim (result is none) == not applies.has(true)
  claim if result is some(headroom) and headroom.is_overdrawn {
    every level: Level { can_hold(gauge, applies, level) == (level <= headroom.level) }
  }

  claim if result is some(headroom) {
    headroom.lowest_limit == gauge.limit.level
      and headroom.is_overdrawn == goes_over(gauge, applies, 0)
      and headroom.is_provisional == gauge.has_gap()
  }

  claim if result is some(headroom) and not headroom.is_overdrawn {
    every level: Level { goes_over(gauge, applies, level) == (level > headroom.level) }
  }

  proof sound.louder_has_no_less_energy()
  loudest = sound.loudest_within(try gauge.window.allowance(applies))
  Headroom {
    level: loudest else level_in_excess(gauge, applies),
    limit: gauge.limit,
    is_overdrawn: loudest is none,
    is_provisional: gauge.has_gap(),
    lowest_limit: gauge.limit.level,
  }
}

fn level_in_excess(gauge: Gauge, applies: [Bool]) -> Level {
  claim every level: Level { can_hold(gauge, applies, level) == (level <= result) }

  proof sound.louder_has_no_less_energy()
  loudest = sound.loudest_within(gauge.window.allowance_in_excess(applies))
    else panic("the allowance is never below 0 dB")

  // The energies of two levels aren't proved to differ, so this bound is put on the level too.
  min(loudest, gauge.limit.level)
}

fn tightest(by_limit: [Headroom]) -> Headroom? {
  claim (result is none) == by_limit.is_empty()
  claim if result is some(joined) {
    every headroom in by_limit {
      joined.level <= headroom.level and (joined.is_overdrawn or not headroom.is_overdrawn)
    }
  }

  // It's no tighter than the tightest of them.
  claim if result is some(joined) {
    by_limit.any(headroom => headroom.level == joined.level and headroom.limit == joined.limit)
      and joined.is_overdrawn == by_limit.any(headroom => headroom.is_overdrawn)
      and joined.is_provisional == by_limit.any(headroom => headroom.is_provisional)
  }

  claim if result is some(joined) {
    by_limit.all(headroom => joined.lowest_limit <= headroom.lowest_limit)
      and by_limit.any(headroom => joined.lowest_limit == headroom.lowest_limit)
  }

  Headroom {
    ..(try by_limit.min_by(headroom => headroom.level)),
    is_overdrawn: by_limit.any(headroom => headroom.is_overdrawn),
    is_provisional: by_limit.any(headroom => headroom.is_provisional),
    lowest_limit: try by_limit.map(headroom => headroom.lowest_limit).min(),
  }
}

// Whether a steady level would put the average over in a minute when its limit applies.
spec fn goes_over(gauge: Gauge, applies: [Bool], level: Level) -> Bool {
  any index in 0..applies.size { gauge.window.is_over_at(applies, sound.energy(level), index) }
}

// Whether a steady level is within the limit, and keeps the average there once it has recovered.
spec fn can_hold(gauge: Gauge, applies: [Bool], level: Level) -> Bool {
  level <= gauge.limit.level
    and sound.energy(level) <= gauge.window.limit
    and not gauge.window.relapses(applies, sound.energy(level), applies.size)
}

// Whether one limit allows a steady level.
spec fn suits(gauge: Gauge, applies: [Bool], level: Level) -> Bool {
  if goes_over(gauge, applies, 0) {
    can_hold(gauge, applies, level)
  } else {
    not goes_over(gauge, applies, level)
  }
}

pub spec fn suits_meter(
  meter: Meter,
  permit: Permit,
  now: Int,
  minutes: Int,
  level: Level,
) -> Bool {
  every gauge in meter.gauges {
    suits(gauge, schedule(permit, gauge.limit, now, minutes), level)
  }
}

pub spec fn meter_goes_over(
  meter: Meter,
  permit: Permit,
  now: Int,
  minutes: Int,
  level: Level,
) -> Bool {
  any gauge in meter.gauges {
    goes_over(gauge, schedule(permit, gauge.limit, now, minutes), level)
  }
}

// What's safe as a steady level is safe for whatever is played beneath it.
pub proof fn steady_level_is_safe(meter: Meter, history: History, most: Level, minutes: Int) {
  require meter.follows(history)
  require not meter_goes_over(meter, history.permit, history.now(), minutes, most)
  claim history.can_take(meter.home, meter.band, most, minutes)

  prove every coming: List<Readings> {
    every gauge in meter.gauges {
      if 1 <= coming.size <= minutes
          and history.then_all(coming).keeps_to(meter.home, meter.band, most, history.now()) {
        not history.then_all(coming).breaks(meter.home, gauge.limit, gauge.limit.minutes)
      }
    }
  } by {
    limit_is_kept(gauge, meter.home, history, coming, most, minutes)
  }
}

// A level above the limit leaves room for a missing minute, and under any other a gap is excused.
pub proof fn steady_level_is_blameless(meter: Meter, history: History, most: Level, minutes: Int) {
  require meter.follows(history)
  require not meter_goes_over(meter, history.permit, history.now(), minutes, most)
  claim history.is_blameless_at(meter.home, meter.band, most, minutes)

  prove every coming: List<Readings> {
    every gauge in meter.gauges {
      later = history.then_all(coming)
      if 1 <= coming.size <= minutes
          and later.never_above(meter.home.name, meter.band, most, history.now())
          and not later.has_gap_excuse(meter.home, gauge.limit) {
        not later.breaks(meter.home, gauge.limit, gauge.limit.minutes)
      }
    }
  } by {
    limit_is_kept(gauge, meter.home, history, coming, most, minutes)
  }
}

// If a meter isn't provisional, readings that come late for missing minutes are in none of its
// coming averages.
pub proof fn same_levels_suit(
  meter: Meter,
  history: History,
  refilled: Meter,
  filled: History,
  minutes: Int,
) {
  require meter.follows(history) and refilled.follows(filled) and filled.fills_in(history)
  require refilled.home == meter.home and refilled.band == meter.band
  require not history.is_provisional(meter.home, meter.band, minutes)

  claim every level: Level {
    suits_meter(refilled, history.permit, history.now(), minutes, level)
      == suits_meter(meter, history.permit, history.now(), minutes, level)
  }

  prove every gauge in meter.gauges {
    every other in refilled.gauges {
      applies = schedule(history.permit, gauge.limit, history.now(), minutes)
      if other.limit == gauge.limit and applies.has(true) { identical(other.window, gauge.window) }
    }
  } by {
    rules.whole_span_stands(history, filled, meter.home, gauge.limit)
    window.same_minutes_make_same_window(other.window, gauge.window)
  }
}

// How loud one band at one home may be in the coming minutes.
part headroom_rules, headroom_lemmas

import ./meter { Gauge, Meter }
import ./calendar { Minute }
import ./monitor { Readings }
import ./permit { Permit }
import ./rules { History, schedule }
import ./sound { Level }
import ./terms { Home, Limit }
import ./window

pub data Headroom {
  // The loudest that each of the minutes may be, provided that they're all measured.
  level: Level,
  // The limit that sets that level.
  limit: Limit,
  // Not even silence would keep some average within its limit. `level` is then that limit, or
  // lower if playing at the limit would bring the average back within it and then over again.
  is_overdrawn: Bool,
  // One of the limits that will be in force has a gap, so a late reading could change `level`.
  is_provisional: Bool,
  // The lowest of the limits that will be in force.
  lowest_limit: Level,
}

// Returns none if no limit will be in force in the `minutes` that start at `now`.
pub fn of_meter(meter: Meter, permit: Permit, now: Minute, minutes: Size) -> Headroom? {
  claim (result is none) == not meter.gauges.any(gauge => is_coming(gauge, permit, now, minutes))
  claim if result is some(room) { room.is_right_for_meter(meter, permit, now, minutes) }

  by_limit = meter.gauges.filter_map(gauge => {
    of_gauge(gauge, when_in_force(permit, gauge.limit, now, minutes))
  })

  tightest(by_limit)
}

fn when_in_force(permit: Permit, limit: Limit, now: Minute, minutes: Size) -> List<Bool> {
  claim result == schedule(permit, limit, now, minutes)

  List.filled_by(minutes, index => permit.is_in_force(limit, now + index))
}

fn of_gauge(gauge: Gauge, applies: [Bool]) -> Headroom? {
  claim (result is none) == not applies.has(true)
  claim if result is some(room) { room.is_right_for_gauge(gauge, applies) }

  proof sound.louder_has_no_less_energy()
  loudest = sound.loudest_within(try gauge.window.allowance(applies))
  Headroom {
    level: loudest else level_in_excess(gauge, applies),
    limit: gauge.limit,
    is_overdrawn: loudest is none,
    is_provisional: gauge.has_gap(),
    lowest_limit: gauge.limit.level,
  }
}

fn level_in_excess(gauge: Gauge, applies: [Bool]) -> Level {
  claim every level: Level { can_hold(gauge, applies, level) == (level <= result) }

  proof sound.louder_has_no_less_energy()
  loudest = sound.loudest_within(gauge.window.allowance_in_excess(applies))
    else panic("the allowance is never below 0 dB")

  // The energies of two levels aren't proved to differ, so this bound is put on the level too.
  min(loudest, gauge.limit.level)
}

fn tightest(by_limit: [Headroom]) -> Headroom? {
  claim (result is none) == by_limit.is_empty()
  claim if result is some(joined) { joined.is_tightest_of(by_limit) }

  Headroom {
    ..(try by_limit.min_by(headroom => headroom.level)),
    is_overdrawn: by_limit.any(headroom => headroom.is_overdrawn),
    is_provisional: by_limit.any(headroom => headroom.is_provisional),
    lowest_limit: try by_limit.map(headroom => headroom.lowest_limit).min(),
  }
}

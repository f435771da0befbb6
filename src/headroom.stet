// How loud one band at one home may be in the coming minutes.
import ./meter { Gauge, Meter }
import ./calendar { Minute }
import ./permit { Permit }
import ./sound { Level }
import ./terms { Limit }
import ./window

pub data Headroom {
  // The loudest that each of the minutes may be, provided that they're all measured.
  level: Level,
  // The limit that sets that level.
  limit: Limit,
  // Not even silence would keep some average within its limit. `level` is then no higher than that
  // limit, which is enough to stop adding to the excess.
  is_overdrawn: Bool,
  // The lowest of the limits that will be in force.
  lowest_limit: Level,
}

// Returns none if no limit will be in force in the `minutes` that start at `now`.
pub fn of_meter(meter: Meter, permit: Permit, now: Minute, minutes: Size) -> Headroom? {
  by_limit = meter.gauges.filter_map(gauge => {
    of_gauge(gauge, List.filled_by(minutes, index => permit.is_in_force(gauge.limit, now + index)))
  })

  tightest(by_limit)
}

fn of_gauge(gauge: Gauge, applies: [Bool]) -> Headroom? {
  // The level that's given is one that the average can take.
  claim if result is some(headroom) and not headroom.is_overdrawn {
    every index in 0..applies.size {
      if applies[index] {
        not gauge.window.is_over_after(
          window.steady(applies, sound.energy(headroom.level)),
          index + 1,
        )
      }
    }
  }

  claim (result is none) == not applies.has(true)

  loudest = sound.loudest_within(try gauge.window.allowance(applies))
  Headroom {
    level: loudest else gauge.limit.level,
    limit: gauge.limit,
    is_overdrawn: loudest is none,
    lowest_limit: gauge.limit.level,
  }
}

fn tightest(by_limit: [Headroom]) -> Headroom? {
  claim (result is none) == by_limit.is_empty()
  claim if result is some(joined) {
    every headroom in by_limit {
      joined.level <= headroom.level and (joined.is_overdrawn or not headroom.is_overdrawn)
    }
  }

  // It's no tighter than the tightest of them.
  claim if result is some(joined) {
    by_limit.any(headroom => headroom.level == joined.level and headroom.limit == joined.limit)
      and joined.is_overdrawn == by_limit.any(headroom => headroom.is_overdrawn)
  }

  claim if result is some(joined) {
    by_limit.all(headroom => joined.lowest_limit <= headroom.lowest_limit)
      and by_limit.any(headroom => joined.lowest_limit == headroom.lowest_limit)
  }

  Headroom {
    ..(try by_limit.min_by(headroom => headroom.level)),
    is_overdrawn: by_limit.any(headroom => headroom.is_overdrawn),
    lowest_limit: try by_limit.map(headroom => headroom.lowest_limit).min(),
  }
}

// The rules for headroom, for the claims. None of this is ever run.
part of headroom

pub spec fn Headroom.is_right_for_meter(
  self,
  meter: Meter,
  permit: Permit,
  now: Int,
  minutes: Int,
) -> Bool {
  @is_loudest_for(meter, permit, now, minutes)
    and @sums_up_coming_limits(meter, permit, now, minutes)
    // A limit that's over at any level is still not to be played above, nor broken again.
    and (every gauge in meter.gauges {
      applies = schedule(permit, gauge.limit, now, minutes)
      if goes_over(gauge, applies, 0) { can_hold(gauge, applies, @level) }
    })
    // Over at any level or not, the level depends on nothing but the averages that are coming.
    and every level: Level {
      (level <= @level) == suits_meter(meter, permit, now, minutes, level)
    }
}

// Whether the level is the loudest that every average can take, unless not even 0 dB would do.
spec fn Headroom.is_loudest_for(
  self,
  meter: Meter,
  permit: Permit,
  now: Int,
  minutes: Int,
) -> Bool {
  @is_overdrawn == meter_goes_over(meter, permit, now, minutes, 0)
    and if not @is_overdrawn {
      not meter_goes_over(meter, permit, now, minutes, @level)
        and if @level < 200 { meter_goes_over(meter, permit, now, minutes, @level + 0.1) }
    }
}

// Whether it has the lowest of the limits that are coming, and is provisional just if one has a
// gap.
spec fn Headroom.sums_up_coming_limits(
  self,
  meter: Meter,
  permit: Permit,
  now: Int,
  minutes: Int,
) -> Bool {
  (every gauge in meter.gauges {
    if is_coming(gauge, permit, now, minutes) { @lowest_limit <= gauge.limit.level }
  })
    and (any gauge in meter.gauges {
      is_coming(gauge, permit, now, minutes) and @lowest_limit == gauge.limit.level
    })
    and @is_provisional
      == any gauge in meter.gauges { is_coming(gauge, permit, now, minutes) and gauge.has_gap() }
}

spec fn Headroom.is_right_for_gauge(self, gauge: Gauge, applies: [Bool]) -> Bool {
  @lowest_limit == gauge.limit.level
    and @is_overdrawn == goes_over(gauge, applies, 0)
    and @is_provisional == gauge.has_gap()
    and if @is_overdrawn {
      every level: Level { can_hold(gauge, applies, level) == (level <= @level) }
    } else {
      every level: Level { goes_over(gauge, applies, level) == (level > @level) }
    }
}

// Whether it's as tight as each of them, and no tighter than the tightest.
spec fn Headroom.is_tightest_of(self, by_limit: [Headroom]) -> Bool {
  by_limit.all(room => @level <= room.level and @lowest_limit <= room.lowest_limit)
    and by_limit.any(room => room.level == @level and room.limit == @limit)
    and by_limit.any(room => room.lowest_limit == @lowest_limit)
    and @is_overdrawn == by_limit.any(room => room.is_overdrawn)
    and @is_provisional == by_limit.any(room => room.is_provisional)
}

pub spec fn is_coming(gauge: Gauge, permit: Permit, now: Int, minutes: Int) -> Bool {
  schedule(permit, gauge.limit, now, minutes).has(true)
}

// Whether a steady level would put the average over in a minute when its limit applies.
spec fn goes_over(gauge: Gauge, applies: [Bool], level: Level) -> Bool {
  any index in 0..applies.size { gauge.window.is_over_at(applies, sound.energy(level), index) }
}

// Whether a steady level is within the limit, and keeps the average there once it has recovered.
spec fn can_hold(gauge: Gauge, applies: [Bool], level: Level) -> Bool {
  level <= gauge.limit.level
    and sound.energy(level) <= gauge.window.limit
    and not gauge.window.relapses(applies, sound.energy(level), applies.size)
}

// Whether one limit allows a steady level.
spec fn suits(gauge: Gauge, applies: [Bool], level: Level) -> Bool {
  if goes_over(gauge, applies, 0) {
    can_hold(gauge, applies, level)
  } else {
    not goes_over(gauge, applies, level)
  }
}

pub spec fn suits_meter(
  meter: Meter,
  permit: Permit,
  now: Int,
  minutes: Int,
  level: Level,
) -> Bool {
  every gauge in meter.gauges {
    suits(gauge, schedule(permit, gauge.limit, now, minutes), level)
  }
}

pub spec fn meter_goes_over(
  meter: Meter,
  permit: Permit,
  now: Int,
  minutes: Int,
  level: Level,
) -> Bool {
  any gauge in meter.gauges {
    goes_over(gauge, schedule(permit, gauge.limit, now, minutes), level)
  }
}

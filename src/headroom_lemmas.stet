// Why a level that suits a meter's windows is safe in any history that follows.
part of headroom

// What a meter's headroom means for the history that the meter follows.
pub proof fn holds_in_history(room: Headroom, meter: Meter, history: History, minutes: Int) {
  require meter.follows(history)
  require room.is_right_for_meter(meter, history.permit, history.now(), minutes)
  claim room.is_provisional == history.is_provisional(meter.home, meter.band, minutes)
  claim if not room.is_overdrawn {
    history.can_take(meter.home, meter.band, room.level, minutes)
      and history.is_blameless_at(meter.home, meter.band, room.level, minutes)
  }

  prove every gauge in meter.gauges { gauge.has_gap() == history.has_gap(meter.home, gauge.limit) }

  if not room.is_overdrawn {
    steady_level_is_safe(meter, history, room.level, minutes)
    steady_level_is_blameless(meter, history, room.level, minutes)
  }
}

// What's safe as a steady level is safe for whatever is played beneath it.
proof fn steady_level_is_safe(meter: Meter, history: History, most: Level, minutes: Int) {
  require meter.follows(history)
  require not meter_goes_over(meter, history.permit, history.now(), minutes, most)
  claim history.can_take(meter.home, meter.band, most, minutes)

  prove every coming: List<Readings> {
    every gauge in meter.gauges {
      if 1 <= coming.size <= minutes
          and history.then_all(coming).keeps_to(meter.home, meter.band, most, history.now()) {
        not history.then_all(coming).breaks(meter.home, gauge.limit, gauge.limit.minutes)
      }
    }
  } by {
    limit_is_kept(gauge, meter.home, history, coming, most, minutes)
  }
}

// A level above the limit leaves room for a missing minute, and under any other a gap is excused.
proof fn steady_level_is_blameless(meter: Meter, history: History, most: Level, minutes: Int) {
  require meter.follows(history)
  require not meter_goes_over(meter, history.permit, history.now(), minutes, most)
  claim history.is_blameless_at(meter.home, meter.band, most, minutes)

  prove every coming: List<Readings> {
    every gauge in meter.gauges {
      later = history.then_all(coming)
      if 1 <= coming.size <= minutes
          and later.never_above(meter.home.name, meter.band, most, history.now())
          and not later.has_gap_excuse(meter.home, gauge.limit) {
        not later.breaks(meter.home, gauge.limit, gauge.limit.minutes)
      }
    }
  } by {
    limit_is_kept(gauge, meter.home, history, coming, most, minutes)
  }
}

// If a meter isn't provisional, readings that come late for missing minutes are in none of its
// coming averages.
pub proof fn same_levels_suit(
  meter: Meter,
  history: History,
  refilled: Meter,
  filled: History,
  minutes: Int,
) {
  require meter.follows(history) and refilled.follows(filled) and filled.fills_in(history)
  require refilled.home == meter.home and refilled.band == meter.band
  require not history.is_provisional(meter.home, meter.band, minutes)

  claim every level: Level {
    suits_meter(refilled, history.permit, history.now(), minutes, level)
      == suits_meter(meter, history.permit, history.now(), minutes, level)
  }

  prove every gauge in meter.gauges {
    every other in refilled.gauges {
      applies = schedule(history.permit, gauge.limit, history.now(), minutes)
      if other.limit == gauge.limit and applies.has(true) { identical(other.window, gauge.window) }
    }
  } by {
    rules.whole_span_stands(history, filled, meter.home, gauge.limit)
    window.same_minutes_make_same_window(other.window, gauge.window)
  }
}

// The step from a window's coming minutes to the history that they would make.
proof fn limit_is_kept(
  gauge: Gauge,
  home: Home,
  history: History,
  coming: [Readings],
  most: Level,
  minutes: Int,
) {
  spec limit = gauge.limit
  spec now = history.now()
  spec later = history.then_all(coming)
  spec applies = schedule(history.permit, limit, now, minutes)

  require gauge.follows(history, home) and not goes_over(gauge, applies, most)
  require 1 <= coming.size <= minutes and later.never_above(home.name, limit.band, most, now)
  require limit.level <= most
    or every minute in max(later.now() - limit.minutes, now)..later.now() {
      not later.is_missed(home, limit, minute)
    }

  claim not later.breaks(home, limit, limit.minutes)

  spec began = later.hours_began(limit)
  sound.louder_has_no_less_energy()
  prove every minute in now..later.now() {
    applies[minute - now] == rules.is_in_force(history.permit, limit, minute)
  }

  if began > now {
    // The limit has lapsed since, so its average has only minutes that kept to the level.
    prove not applies[began - 1 - now]
    prove if began < later.now() {
      gauge.window.is_over_at(applies, sound.energy(most), coming.size - 1)
        == (sound.energy(most) > gauge.window.limit)
    }

    window.excess_has_a_loud_minute(later.latest(home, limit, limit.minutes), gauge.window.limit)
  } else {
    spec played = later.latest(home, limit, coming.size)
    prove began == history.hours_began(limit)
    prove not applies[..coming.size - 1].has(false)
    prove not gauge.window.is_over_at(applies, sound.energy(most), coming.size - 1)
    prove every index in 0..coming.size { played[index] == later.counted(home, limit, now + index) }
    window.quieter_is_safe(gauge.window, sound.energy(most), played)
    prove every minute in now - limit.minutes..now {
      later.counted(home, limit, minute) == history.counted(home, limit, minute)
    }

    prove (gauge.window.minutes + played)[coming.size..] == later.latest(home, limit, limit.minutes)
  }
}

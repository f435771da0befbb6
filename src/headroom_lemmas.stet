// The step from a window's coming minutes to the history that they would make.
part of headroom

proof fn limit_is_kept(
  gauge: Gauge,
  home: Home,
  history: History,
  coming: [Readings],
  most: Level,
  minutes: Int,
) {
  spec limit = gauge.limit
  spec now = history.now()
  spec later = history.then_all(coming)
  spec applies = schedule(history.permit, limit, now, minutes)

  require gauge.follows(history, home) and not goes_over(gauge, applies, most)
  require 1 <= coming.size <= minutes and later.never_above(home.name, limit.band, most, now)
  require limit.level <= most
    or every minute in max(later.now() - limit.minutes, now)..later.now() {
      not later.is_missed(home, limit, minute)
    }

  claim not later.breaks(home, limit, limit.minutes)

  spec began = later.hours_began(limit)
  sound.louder_has_no_less_energy()
  prove every minute in now..later.now() {
    applies[minute - now] == rules.is_in_force(history.permit, limit, minute)
  }

  if began > now {
    // The limit has lapsed since, so its average has only minutes that kept to the level.
    prove not applies[began - 1 - now]
    prove if began < later.now() {
      gauge.window.is_over_at(applies, sound.energy(most), coming.size - 1)
        == (sound.energy(most) > gauge.window.limit)
    }

    window.excess_has_a_loud_minute(later.latest(home, limit, limit.minutes), gauge.window.limit)
  } else {
    spec played = later.latest(home, limit, coming.size)
    prove began == history.hours_began(limit)
    prove not applies[..coming.size - 1].has(false)
    prove not gauge.window.is_over_at(applies, sound.energy(most), coming.size - 1)
    prove every index in 0..coming.size { played[index] == later.counted(home, limit, now + index) }
    window.quieter_is_safe(gauge.window, sound.energy(most), played)
    prove every minute in now - limit.minutes..now {
      later.counted(home, limit, minute) == history.counted(home, limit, minute)
    }

    prove (gauge.window.minutes + played)[coming.size..] == later.latest(home, limit, limit.minutes)
  }
}

// The step from a window's coming minutes to the history that they would make.
part of headroom

proof fn limit_is_kept(
  gauge: Gauge,
  home: Home,
  history: History,
  coming: [Readings],
  most: Level,
  minutes: Int,
) {
  spec limit = gauge.limit
  spec now = history.now()
  spec later = history.then_all(coming)
  spec applies = in_force(history.permit, limit, now, minutes)

  require gauge.follows(history, home) and not goes_over(gauge, applies, most)
  require 1 <= coming.size <= minutes and later.never_above(home.name, limit.band, most, now)
  require limit.level <= most
    or every minute in max(later.now() - limit.minutes, now)..later.now() {
      not later.is_missed(home, limit, minute)
    }

  claim not later.breaks(home, limit, limit.minutes)

  spec steady = window.steady(applies, sound.energy(most))
  spec played = later.latest(home, limit, coming.size) + steady[coming.size..]
  sound.louder_has_no_less_energy()
  prove every index in 0..coming.size { played[index] == later.counted(home, limit, now + index) }
  window.quieter_is_safe(gauge.window, applies, sound.energy(most), played, coming.size)
  prove every minute in now - limit.minutes..now {
    later.counted(home, limit, minute) == history.counted(home, limit, minute)
  }

  prove (gauge.window.minutes + played)[coming.size..coming.size + limit.minutes]
    == later.latest(home, limit, limit.minutes)
}

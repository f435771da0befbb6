// The facts about sums that a window's claims rest on.
part of window

proof fn spare_is_below_average(minutes: [Energy?], limit: Energy) {
  claim spare_of(minutes, limit)
    == limit * minutes.count(minute => minute is not none) - total_energy(minutes)

  if minutes.size > 0 { spare_is_below_average(minutes[..minutes.size - 1], limit) }
}

proof fn spare_of_steady(energy: Energy, minutes: Int, limit: Energy) {
  require minutes >= 0
  claim spare_of(steady(energy, minutes), limit) == minutes * (limit - energy)

  if minutes > 0 { spare_of_steady(energy, minutes - 1, limit) }
}

proof fn spare_after_steady(window: Window, energy: Energy, elapsed: Int) {
  require elapsed >= 1

  spec sharers = min(elapsed, window.minutes.size)
  spec kept = window.minutes[sharers..]
  claim window.is_over_after(steady(energy, elapsed))
    == (spare_of(kept, window.limit) < sharers * (energy - window.limit))

  spare_is_below_average(kept + steady(energy, sharers), window.limit)
  spare_of_steady(energy, sharers, window.limit)
}

proof fn spare_adds_up(quieter: [Energy?], louder: [Energy?], limit: Energy) {
  require quieter.size == louder.size
  require every index in 0..louder.size {
    spare_in(quieter[index], limit) >= spare_in(louder[index], limit)
  }

  claim spare_of(quieter, limit) >= spare_of(louder, limit)

  if louder.size > 0 {
    spare_adds_up(quieter[..louder.size - 1], louder[..louder.size - 1], limit)
  }
}

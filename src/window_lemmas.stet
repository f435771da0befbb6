// The facts about sums that a window's claims rest on.
part of window

proof fn spare_is_below_average(minutes: [Energy?], limit: Energy) {
  claim spare_of(minutes, limit)
    == limit * minutes.count(minute => minute is not none) - total_energy(minutes)

  if minutes.size > 0 { spare_is_below_average(minutes[..minutes.size - 1], limit) }
}

proof fn spare_of_steady(applies: [Bool], energy: Energy, limit: Energy) {
  claim spare_of(steady(applies, energy), limit)
    == applies.count(is_in_force => is_in_force) * (limit - energy)

  if applies.size > 0 { spare_of_steady(applies[..applies.size - 1], energy, limit) }
}

proof fn spare_after_steady(window: Window, applies: [Bool], energy: Energy, elapsed: Int) {
  require 1 <= elapsed <= applies.size

  spec length = window.minutes.size
  spec kept = window.minutes[min(elapsed, length)..]
  spec coming = applies[max(elapsed - length, 0)..elapsed]
  claim window.is_over_after(steady(applies, energy), elapsed)
    == (spare_of(kept, window.limit)
      < coming.count(is_in_force => is_in_force) * (energy - window.limit))

  spare_is_below_average(kept + steady(coming, energy), window.limit)
  spare_of_steady(coming, energy, window.limit)
}

proof fn spare_adds_up(quieter: [Energy?], louder: [Energy?], limit: Energy) {
  require quieter.size == louder.size
  require every index in 0..louder.size {
    spare_in(quieter[index], limit) >= spare_in(louder[index], limit)
  }

  claim spare_of(quieter, limit) >= spare_of(louder, limit)

  if louder.size > 0 {
    spare_adds_up(quieter[..louder.size - 1], louder[..louder.size - 1], limit)
  }
}

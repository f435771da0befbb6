// A rolling average of sound energy, held against one limit.
//
// A minute with no reading is left out of the average. That's the same as taking it to be right on
// the limit: it neither earns headroom, as silence would, nor spends any.
import ./sound { Energy, Level }

// How many minutes an average covers. A limit's hours come round daily, so a day is the longest.
pub type Length = Int where 1 <= it <= 1440

pub type Window {
  pub readonly limit: Energy,
  // The latest minutes, oldest first, with none for each one that wasn't measured.
  pub readonly minutes: List<Energy?>,
  // How much more energy those minutes could have had. It's negative in an excess.
  spare: i128,
}
  claim @minutes.size > 0
  claim @spare == spare_of(@minutes, @limit)

pub fn Window.new(limit: Level, length: Length) -> Window {
  claim result.limit == sound.energy(limit) and result.minutes.size == length
  claim every minute in result.minutes { minute is none }

  Window { limit: sound.energy(limit), minutes: List<Energy?>.filled(length, none), spare: 0 }
}

// Adds the newest minute, and forgets the oldest.
pub fn Window.push(edit self, minute: Energy?) {
  claim @minutes == (old @minutes)[1..] + [minute] and @limit == old @limit

  oldest = @minutes.remove(0)
  @minutes.push(minute)
  @spare += spare_in(minute, @limit) - spare_in(oldest, @limit)
}

pub fn Window.is_over(self) -> Bool {
  claim result == averages_above(@minutes, @limit)

  // No number of missing minutes hides an excess, or makes one up.
  claim if @minutes.any(minute => minute is not none)
      and @minutes.all(minute => minute is none or minute is some(energy) and energy > @limit) {
    result
  }

  claim if result {
    @minutes.any(minute => minute is some(energy) and energy > @limit)
  }

  proof spare_is_below_average(@minutes, @limit)
  @spare < 0
}

// Whether the latest `count` minutes are over the limit by themselves.
pub fn Window.is_over_in_last(self, count: Size) -> Bool {
  claim result == averages_above(@minutes.last_items(count), @limit)

  proof spare_is_below_average(@minutes.last_items(count), @limit)
  @minutes.last_items(count).sum(minute => spare_in(minute, @limit)) < 0
}

pub fn Window.measured(self) -> Size { @minutes.count(minute => minute is not none) }

// Returns the average of the measured minutes, rounded up, or none if there are none.
pub fn Window.average(self) -> Level? {
  measured = @measured()
  if measured == 0 { return none }
  sound.average(@limit * measured - @spare, measured)
}

fn spare_in(minute: Energy?, limit: Energy) -> i128 {
  if minute is some(energy) { limit - energy } else { 0 }
}

// The rule itself: the mean energy of the measured minutes is above the limit's.
pub spec fn averages_above(minutes: [Energy?], limit: Int) -> Bool {
  total_energy(minutes) > limit * minutes.count(minute => minute is not none)
}

spec fn total_energy(minutes: [Energy?]) -> Int {
  minutes.sum(minute => if minute is some(energy) { energy } else { 0 })
}

spec fn spare_of(minutes: [Energy?], limit: Energy) -> Int {
  minutes.sum(minute => spare_in(minute, limit))
}

proof fn spare_is_below_average(minutes: [Energy?], limit: Energy) {
  claim spare_of(minutes, limit)
    == limit * minutes.count(minute => minute is not none) - total_energy(minutes)

  if minutes.size > 0 { spare_is_below_average(minutes[..minutes.size - 1], limit) }
}

// A rolling average of sound energy, held against one limit.
//
// A minute with no reading is left out of the average. That's the same as taking it to be right on
// the limit: it neither earns headroom, as silence would, nor spends any.
part window_lemmas

import ./sound { Energy, Level }

// How many minutes an average covers. A limit's hours come round daily, so a day is the longest.
pub type Length = Int where 1 <= it <= 1440

pub type Window {
  pub readonly limit: Energy,
  // The latest minutes, oldest first, with none for each one that wasn't measured.
  pub readonly minutes: List<Energy?>,
  // How much more energy those minutes could have had. It's negative in an excess.
  spare: i128,
}
  claim @minutes.size > 0
  claim @spare == spare_of(@minutes, @limit)

pub fn Window.new(limit: Level, length: Length) -> Window {
  claim result.limit == sound.energy(limit) and result.minutes.size == length
  claim every minute in result.minutes { minute is none }

  Window { limit: sound.energy(limit), minutes: List<Energy?>.filled(length, none), spare: 0 }
}

// Adds the newest minute, and forgets the oldest.
pub fn Window.push(edit self, minute: Energy?) {
  claim @minutes == (old @minutes)[1..] + [minute] and @limit == old @limit

  oldest = @minutes.remove(0)
  @minutes.push(minute)
  @spare += spare_in(minute, @limit) - spare_in(oldest, @limit)
}

pub fn Window.is_over(self) -> Bool {
  claim result == averages_above(@minutes, @limit)

  // No number of missing minutes hides an excess, or makes one up.
  claim if @minutes.any(minute => minute is not none)
      and @minutes.all(minute => minute is none or minute is some(energy) and energy > @limit) {
    result
  }

  claim if result {
    @minutes.any(minute => minute is some(energy) and energy > @limit)
  }

  proof spare_is_below_average(@minutes, @limit)
  @spare < 0
}

// Whether the latest `count` minutes are over the limit by themselves.
pub fn Window.is_over_in_last(self, count: Size) -> Bool {
  claim result == averages_above(@minutes.last_items(count), @limit)

  proof spare_is_below_average(@minutes.last_items(count), @limit)
  @minutes.last_items(count).sum(minute => spare_in(minute, @limit)) < 0
}

pub fn Window.measured(self) -> Size { @minutes.count(minute => minute is not none) }

// Returns the average of the measured minutes, rounded up, or none if there are none.
pub fn Window.average(self) -> Level? {
  measured = @measured()
  if measured == 0 { return none }
  sound.average(@limit * measured - @spare, measured)
}

// Returns the most energy that each of the coming minutes may have without an excess in any of
// them. `applies` says whether the limit is in force in each, and if it never is, this returns
// none. The answer is 0 or less if not even silence would do.
pub fn Window.allowance(self, applies: [Bool]) -> i128? {
  claim (result is none) == not applies.has(true)

  // A steady sound stays within the limit if it's within the allowance, and only then.
  claim if result is some(most) {
    every energy: Energy {
      (energy <= most) == every index in 0..applies.size { not @is_over_at(applies, energy, index) }
    }
  }

  var most: i128? = none, has_lapsed = false
  for index, is_in_force in applies {
    invariant has_lapsed == applies[..index].has(false)
    invariant every energy: Energy {
      (most is none or most is some(known) and energy <= known)
        == every earlier in 0..index { not @is_over_at(applies, energy, earlier) }
    }

    if not is_in_force {
      has_lapsed = true
      continue
    }

    // When its hours begin again, the limit has neither headroom nor debt from before.
    here = if has_lapsed { @limit } else { @allowance_after(index + 1) }
    most = min(most else here, here)
  }

  most
}

// Returns the most energy that each of the coming minutes may have, for an average that's bound to
// be over in some of them. That's the limit, unless the average would come back within it and then
// go over again, as it can when quiet minutes roll out ahead of loud ones.
pub fn Window.allowance_in_excess(self, applies: [Bool]) -> Energy {
  claim result <= @limit
  claim every energy: Energy {
    if energy <= @limit {
      (energy > result) == @relapses(applies, energy, applies.size)
    }
  }

  var most = @limit, has_recovered = not @is_over()
  for index, is_in_force in applies {
    invariant not applies[..index].has(false)
    invariant most <= @limit and has_recovered == @recovers_within(index)
    invariant every energy: Energy {
      if energy <= @limit { (energy > most) == @relapses(applies, energy, index) }
    }

    if not is_in_force { break }
    has_recovered = has_recovered or not @is_over_in_last(max(@minutes.size - index - 1, 0))
    if not has_recovered { continue }
    here = @allowance_after(index + 1)
    if here >= sound.energy(0) { most = min(most, here) }
  }

  most
}

// The allowance for just the average that ends `elapsed` minutes from now, if the limit is in force
// until then. The coming minutes in it share whatever the older ones that are still in it have left
// spare.
fn Window.allowance_after(self, elapsed: Size) -> i128 {
  require elapsed >= 1
  claim every energy: Energy {
    (energy <= result) == not @is_over_after(steady(energy, elapsed))
  } by {
    spare_after_steady(self, energy, elapsed)
  }

  sharers = min(elapsed, @minutes.size)
  @limit + @minutes[sharers..].sum(minute => spare_in(minute, @limit)).floor_div(sharers)
}

// Nobody plays at one steady level, but anything no louder than a safe steady sound is safe too. A
// missing minute is as loud as the limit, until it has rolled out.
pub proof fn quieter_is_safe(window: Window, energy: Energy, played: [Energy?]) {
  require every index in max(played.size - window.minutes.size, 0)..played.size {
    (played[index] else window.limit) <= energy
  }

  claim if window.is_over_after(played) { window.is_over_after(steady(energy, played.size)) }

  spec quieter = (window.minutes + played)[played.size..]
  spec louder = (window.minutes + steady(energy, played.size))[played.size..]
  spare_is_below_average(quieter, window.limit)
  spare_is_below_average(louder, window.limit)
  spare_adds_up(quieter, louder, window.limit)
}

pub proof fn same_minutes_make_same_window(one: Window, other: Window) {
  require one.limit == other.limit and one.minutes == other.minutes
  claim identical(one, other)
}

pub proof fn excess_has_a_loud_minute(minutes: [Energy?], limit: Energy) {
  claim if averages_above(minutes, limit) {
    any minute in minutes { minute is some(energy) and energy > limit }
  }

  if minutes.size > 0 { excess_has_a_loud_minute(minutes[..minutes.size - 1], limit) }
}

fn spare_in(minute: Energy?, limit: Energy) -> i128 {
  if minute is some(energy) { limit - energy } else { 0 }
}

// The rule itself: the mean energy of the measured minutes is above the limit's.
pub spec fn averages_above(minutes: [Energy?], limit: Int) -> Bool {
  total_energy(minutes) > limit * minutes.count(minute => minute is not none)
}

// Whether the window would be over once these minutes had been pushed.
pub spec fn Window.is_over_after(self, coming: [Energy?]) -> Bool {
  averages_above((@minutes + coming)[coming.size..], @limit)
}

// Whether a steady sound would have the average over in that one of the coming minutes. If the
// limit has lapsed before then, the average has nothing but that sound.
pub spec fn Window.is_over_at(self, applies: [Bool], energy: Energy, index: Int) -> Bool {
  if not (0 <= index < applies.size and applies[index]) { return false }
  if applies[..index].has(false) {
    energy > @limit
  } else {
    @is_over_after(steady(energy, index + 1))
  }
}

// Whether sound right on the limit would have the average within it, now or in so many minutes.
spec fn Window.recovers_within(self, elapsed: Int) -> Bool {
  any gone in 0..=elapsed {
    not averages_above(@minutes.last_items(max(@minutes.size - gone, 0)), @limit)
  }
}

// Whether a steady sound would put the average over in one of the first `count` coming minutes,
// once it could have recovered, and when 0 dB wouldn't.
pub spec fn Window.relapses(self, applies: [Bool], energy: Energy, count: Int) -> Bool {
  any index in 0..min(count, applies.size) {
    @recovers_within(index + 1)
      and @is_over_at(applies, energy, index)
      and not @is_over_at(applies, sound.energy(0), index)
  }
}

spec fn steady(energy: Energy, minutes: Int) -> [Energy?] {
  range_list(0, minutes).map(_ => some(energy))
}

spec fn total_energy(minutes: [Energy?]) -> Int {
  minutes.sum(minute => if minute is some(energy) { energy } else { 0 })
}

spec fn spare_of(minutes: [Energy?], limit: Energy) -> Int {
  minutes.sum(minute => spare_in(minute, limit))
}

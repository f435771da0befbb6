// The permit's rules, stated from the whole history of readings. The monitor's claims say that it
// follows them. None of this is ever run, so keep it plain, and apart from the code that it checks.
part breach_rules

import ./desk_rules { DeskMinute }
import ./escalation { Prospect, Standing }
import ./monitor { Readings }
import ./permit { Permit }
import ./sound { Energy, Level }
import ./terms { Band, Home, Limit }
import ./window

// `minutes` has the readings for each minute since the first night opened. The rules are about the
// latest of them.
pub spec data History { permit: Permit, minutes: List<Readings> }

pub spec fn History.now(self) -> Int { @permit.starts() + @minutes.size }

pub spec fn History.then(self, readings: Readings) -> History {
  History { permit: @permit, minutes: @minutes + [readings] }
}

pub spec fn History.then_all(self, coming: [Readings]) -> History {
  History { permit: @permit, minutes: @minutes + coming }
}

// The history as it was once its first `count` minutes had been judged.
pub spec fn History.first(self, count: Int) -> History {
  History { permit: @permit, minutes: @minutes[..min(max(count, 0), @minutes.size)] }
}

// Each minute that's skipped has no readings.
pub spec fn History.missing_until(self, minute: Int) -> History {
  History { permit: @permit, minutes: @minutes + range_list(@now(), minute).map(_ => Readings()) }
}

// A reading is missing if it was left out, or was 20 dB or less.
pub spec fn History.level(self, home: Home, band: Band, minute: Int) -> Level? {
  readings = try @minutes.get(minute - @permit.starts())
  if readings.get((home.name, band)) is some(level) and level > 20 { level } else { none }
}

// Whether it's the same history as `earlier`, but that some missing readings may have come in.
pub spec fn History.fills_in(self, earlier: History) -> Bool {
  identical(@permit, earlier.permit) and @now() == earlier.now() and every home: Home {
    every band: Band {
      every minute: Int {
        if earlier.level(home, band, minute) is some(level) { @level(home, band, minute) == level }
      }
    }
  }
}

pub spec fn is_in_force(permit: Permit, limit: Limit, minute: Int) -> Bool {
  permit.starts() <= minute < permit.ends() and permit.is_in_force(limit, minute)
}

// The first of the unbroken run of minutes up to `now` in which the limit was in force.
spec fn run_began(permit: Permit, limit: Limit, now: Int) -> Int {
  decreases now - permit.starts()
  claim result <= now and not is_in_force(permit, limit, result - 1)
  claim every minute in result..now { is_in_force(permit, limit, minute) }

  if is_in_force(permit, limit, now - 1) { run_began(permit, limit, now - 1) } else { now }
}

// When the limit's hours last began, or now if the latest minute was outside them.
pub spec fn History.hours_began(self, limit: Limit) -> Int { run_began(@permit, limit, @now()) }

// How many of the latest minutes the limit's average reaches back over.
pub spec fn History.span(self, limit: Limit) -> Int {
  min(@now() - @hours_began(limit), limit.minutes)
}

// What a limit counts for one minute. It's none, and never a silence, if the reading is missing or
// is from before the limit's hours last began.
pub spec fn History.counted(self, home: Home, limit: Limit, minute: Int) -> Energy? {
  level = try @level(home, limit.band, minute)
  if minute >= @hours_began(limit) { sound.energy(level) } else { none }
}

// What a limit counts for each of the latest `count` minutes.
pub spec fn History.latest(self, home: Home, limit: Limit, count: Int) -> [Energy?] {
  range_list(@now() - count, @now()).map(minute => @counted(home, limit, minute))
}

// The limits that the permit sets for one band at one home.
pub spec fn is_limit_for(permit: Permit, limit: Limit, home: Home, band: Band) -> Bool {
  permit.terms.limits.has(limit) and limit.band == band and limit.protects(home.name)
}

// Whether the latest minute counts for the limit, and the latest `count` average more than it.
pub spec fn History.breaks(self, home: Home, limit: Limit, count: Int) -> Bool {
  @counted(home, limit, @now() - 1) is not none
    and window.averages_above(@latest(home, limit, count), sound.energy(limit.level))
}

pub spec fn History.is_over(self, home: Home, band: Band) -> Bool {
  any limit in @permit.terms.limits {
    is_limit_for(@permit, limit, home, band) and @breaks(home, limit, limit.minutes)
  }
}

pub spec fn History.has_limit(self, home: Home, band: Band) -> Bool {
  any limit in @permit.terms.limits {
    is_limit_for(@permit, limit, home, band) and is_in_force(@permit, limit, @now() - 1)
  }
}

// Whether the meter's last reading was over, and some limit has applied to it ever since.
pub spec fn History.is_still_over(self, home: Home, band: Band) -> Bool {
  decreases @minutes.size

  if @minutes.is_empty() or not @has_limit(home, band) { return false }
  if @level(home, band, @now() - 1) is not none { return @is_over(home, band) }
  @first(@minutes.size - 1).is_still_over(home, band)
}

// Whether any limit is seen to be broken, anywhere.
pub spec fn History.shows_excess(self) -> Bool {
  any home in @permit.terms.homes {
    any band: Band { @is_over(home, band) }
  }
}

// Whether there's an excess, or one that hasn't been seen to end.
pub spec fn History.excess_goes_on(self) -> Bool {
  any home in @permit.terms.homes {
    any band: Band { @is_still_over(home, band) }
  }
}

// Whether the limit has been in force since that minute, and had no reading for it.
pub spec fn History.is_missed(self, home: Home, limit: Limit, minute: Int) -> Bool {
  @hours_began(limit) <= minute < @now() and @level(home, limit.band, minute) is none
}

pub spec fn History.has_gap(self, home: Home, limit: Limit) -> Bool {
  any minute in @now() - limit.minutes..@now() { @is_missed(home, limit, minute) }
}

// Whether it takes just `count` more minutes for every missed one to roll out of the average.
pub spec fn History.gap_rolls_out_in(self, home: Home, limit: Limit, count: Int) -> Bool {
  gap_ends = @now() - limit.minutes + count
  0 <= count <= limit.minutes
    and (count == 0 or @is_missed(home, limit, gap_ends - 1))
    and every minute in gap_ends..@now() { not @is_missed(home, limit, minute) }
}

// A limit's schedule says, for each of the coming minutes, whether it's in force.
pub spec fn schedule(permit: Permit, limit: Limit, now: Int, minutes: Int) -> [Bool] {
  range_list(now, now + minutes).map(minute => is_in_force(permit, limit, minute))
}

pub spec fn History.is_coming(self, limit: Limit, home: Home, band: Band, minutes: Int) -> Bool {
  is_limit_for(@permit, limit, home, band) and schedule(@permit, limit, @now(), minutes).has(true)
}

pub spec fn History.is_provisional(self, home: Home, band: Band, minutes: Int) -> Bool {
  any limit in @permit.terms.limits {
    @is_coming(limit, home, band, minutes) and @has_gap(home, limit)
  }
}

// Whether the meter breaks no limit in the coming minutes, however the sound rises and falls, as
// long as it reads in each of them, and never more than `most`.
pub spec fn History.can_take(self, home: Home, band: Band, most: Level, minutes: Int) -> Bool {
  every coming: List<Readings> {
    later = @then_all(coming)
    if 1 <= coming.size <= minutes and later.keeps_to(home, band, most, @now()) {
      not later.is_over(home, band)
    }
  }
}

pub spec fn History.keeps_to(self, home: Home, band: Band, most: Level, since: Int) -> Bool {
  every minute in since..@now() { @level(home, band, minute) is some(level) and level <= most }
}

// Whether the meter has read no more than `most` from `since` on, however many minutes it missed.
pub spec fn History.never_above(self, home: Str, band: Band, most: Level, since: Int) -> Bool {
  every minute in since..@now() {
    if @minutes.get(minute - @permit.starts())?.get((home, band)) is some(level) { level <= most }
  }
}

// Whether the meter counts against no stage in the coming minutes, as long as it never reads
// more than `most`.
pub spec fn History.is_blameless_at(
  self,
  home: Home,
  band: Band,
  most: Level,
  minutes: Int,
) -> Bool {
  every coming: List<Readings> {
    later = @then_all(coming)
    if 1 <= coming.size <= minutes and later.never_above(home.name, band, most, @now()) {
      later.is_over_only_for_gaps(home, band)
    }
  }
}

// A reading of 20 dB or less ends no excess. It leaves each average just as no reading would, so it
// earns no headroom.
pub proof fn dead_meter_is_not_silence(
  history: History,
  readings: Readings,
  home: Home,
  limit: Limit,
) {
  require readings.get((home.name, limit.band)) is some(level) and level <= 20

  spec next = history.then(readings)
  claim if history.is_still_over(home, limit.band) and next.has_limit(home, limit.band) {
    next.is_still_over(home, limit.band)
  }

  claim next.latest(home, limit, limit.minutes)
    == history.then(Readings()).latest(home, limit, limit.minutes)
}

pub proof fn whole_span_stands(history: History, filled: History, home: Home, limit: Limit) {
  require filled.fills_in(history) and not history.has_gap(home, limit)
  claim filled.latest(home, limit, limit.minutes) == history.latest(home, limit, limit.minutes)
}

// A new minute within a limit's hours changes nothing about the earlier ones, so an average just
// moves along by one.
pub proof fn latest_moves_along(history: History, readings: Readings, home: Home, limit: Limit) {
  require is_in_force(history.permit, limit, history.now())

  spec next = history.then(readings)
  claim next.latest(home, limit, limit.minutes)
    == history.latest(home, limit, limit.minutes)[1..] + [next.counted(home, limit, history.now())]
}

// And so does its gap, unless the new minute is missed too.
pub proof fn gap_moves_along(
  history: History,
  readings: Readings,
  home: Home,
  limit: Limit,
  count: Int,
) {
  require is_in_force(history.permit, limit, history.now())
  require history.gap_rolls_out_in(home, limit, count)

  spec next = history.then(readings)
  spec is_missed = next.is_missed(home, limit, history.now())
  claim next.gap_rolls_out_in(
    home,
    limit,
    if is_missed { limit.minutes } else { max(count - 1, 0) },
  )
}

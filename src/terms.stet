// A permit's terms as the promoters write them, in JSON or in code. `Permit.new` checks that they
// agree with each other.
import json { Json }
import time
import ./sound { Level }
import ./window

pub data Terms {
  time_zone: Text,
  nights: List<NightTerms>,
  // When the last night is over, and the limits stop applying.
  ends: Text,
  stages: Names,
  homes: List<Home>,
  limits: List<Limit>,
  // How long a stage has to turn down after a warning.
  response_minutes: u32,
  // What each warning that goes unheeded brings, in order. The last step repeats.
  steps: Steps,
}
  where not nights.is_empty() and not homes.is_empty() and not limits.is_empty(),
    "needs at least one night, one home and one limit"

pub Terms is Json

pub type Name = Text where not it.is_blank(), "can't be blank"
pub type Names = List<Name> where it.size > 0, "can't be empty"
pub type Steps = List<Step> where it.size > 0, "can't be empty"

pub data NightTerms { opens: Text, curfew: Text }

// A home hears every stage, unless it lists some.
pub data Home { name: Name, hears: Names? = none }

pub fn Home.can_hear(self, stage: Str) -> Bool { includes(@hears, stage) }

pub type Band = overall | bass

// The most that one band may average over so many minutes, during some hours of each day.
pub data Limit {
  name: Name,
  band: Band,
  level: Level,
  minutes: window.Length,
  // The hours may run past midnight, which only `until` may write as 24:00. If the two are equal,
  // the limit applies all day.
  from: ClockTime<23>,
  until: ClockTime<24>,
  // It protects every home, unless it lists some.
  homes: Names? = none,
}

// One end of a limit's hours. It takes two types, because a type can give only one reason for text
// that it can't read, and 09:30:15 is refused for a different reason than 25:00 is.
pub type ClockTime<last_hour> = AnyClockTime<last_hour>
  where it.clock.second == 0 and it.clock.ms == 0, "must be a whole minute"

// A time of day as a permit writes it. If `last_hour` is 24, then 24:00 is read as 00:00.
pub data AnyClockTime<last_hour> { clock: time.TimeOfDay }

pub AnyClockTime<last_hour> is Shown {
  fn text(self) -> Text { "{@clock}" }
}

pub AnyClockTime<last_hour> is FromText {
  misfit = "must be a time of day, such as 09:30"

  fn read(text: Str) -> AnyClockTime<last_hour>? {
    clock = if last_hour == 24 and text.strip_prefix("24:") is some(rest) {
      try midnight(rest)
    } else {
      try time.TimeOfDay.parse(text)
    }

    AnyClockTime { clock }
  }
}

// Takes what follows "24:", which has to be all zeros.
fn midnight(rest: Str) -> time.TimeOfDay? {
  clock = try time.TimeOfDay.parse("00:{rest}")
  if clock.ms_since_midnight() == 0 { clock } else { none }
}

pub fn Limit.protects(self, home: Str) -> Bool { includes(@homes, home) }

pub fn Limit.covers(self, clock: time.TimeOfDay) -> Bool {
  // Going round the clock from `from`, it comes to this time before it comes to `until`.
  claim result
    == (@from.clock == @until.clock
      or ms_round_clock(@from.clock, clock) < ms_round_clock(@from.clock, @until.clock))

  now = clock.ms_since_midnight()
  (from, until) = (@from.clock.ms_since_midnight(), @until.clock.ms_since_midnight())
  is_overnight = until <= from
  if is_overnight { now >= from or now < until } else { from <= now < until }
}

spec fn ms_round_clock(from: time.TimeOfDay, until: time.TimeOfDay) -> Int {
  (until.ms_since_midnight() - from.ms_since_midnight()).floor_mod(24 * 60 * 60 * 1000)
}

pub type Step =
  | notice    // goes on the stage's record, and changes nothing else
  | cut(Cut)  // holds the stage below every limit
  | earlier_curfew(EarlierCurfew)
  | shutdown(Shutdown)  // stops the stage at once

pub Step is Json { tag = :member("penalty") }

pub data Cut { decibels: Level, lasts: Lasts }
pub data EarlierCurfew { minutes: u32, lasts: Lasts }
pub data Shutdown { lasts: Lasts }

// A penalty lasts for the rest of the night, or of the festival.
pub type Lasts = night | festival

fn includes(names: Names?, name: Str) -> Bool {
  claim result == (names is none or names is some(listed) and any each in listed { each == name })

  listed = names else return true
  listed.any(each => each == name)
}

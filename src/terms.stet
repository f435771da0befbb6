// A permit's terms as the promoters write them, in JSON or in code. `Permit.new` checks that they
// agree with each other.
import json { Json }
import time
import ./sound { Level }
import ./window

pub data Terms {
  time_zone: Text,
  nights: List<NightTerms>,
  // When the last night is over, and the limits stop applying.
  ends: Text,
  stages: Names,
  homes: List<Home>,
  limits: List<Limit>,
  // How long a stage has to turn down after a warning.
  response_minutes: u32,
  // What each warning that goes unheeded brings, in order. The last step repeats.
  steps: Steps,
}
  where not nights.is_empty() and not homes.is_empty() and not limits.is_empty(),
    "needs at least one night, one home and one limit"

pub Terms is Json

pub type Name = Text where not it.is_blank(), "can't be blank"
pub type Names = List<Name> where it.size > 0, "can't be empty"
pub type Steps = List<Step> where it.size > 0, "can't be empty"

pub data NightTerms { opens: Text, curfew: Text }

// A home hears every stage, unless it lists some.
pub data Home { name: Name, hears: Names? = none }

pub fn Home.can_hear(self, stage: Str) -> Bool { includes(@hears, stage) }

pub type Band = overall | bass

// The most that one band may average over so many minutes, during some hours of each day.
pub data Limit {
  name: Name,
  band: Band,
  level: Level,
  minutes: window.Length,
  // The hours may run past midnight. If the two are equal, the limit applies all day.
  from: ClockTime,
  until: EndTime,
  // It protects every home, unless it lists some.
  homes: Names? = none,
}

pub type ClockTime = time.TimeOfDay where it.second == 0 and it.ms == 0, "must be a whole minute"

pub type EndTime = Until where it.clock.second == 0 and it.clock.ms == 0, "must be a whole minute"

// A time of day at which something ends, so midnight may also be written as 24:00.
pub data Until { clock: time.TimeOfDay }

pub Until is Shown {
  fn text(self) -> Text { "{@clock}" }
}

pub Until is FromText {
  misfit = "must be a time of day, such as 09:30"

  fn read(text: Str) -> Until? {
    rest = text.strip_prefix("24:") else return Until { clock: try time.TimeOfDay.parse(text) }
    clock = try time.TimeOfDay.parse("00:{rest}")
    if clock.ms_since_midnight() == 0 { Until { clock } } else { none }
  }
}

pub fn Limit.protects(self, home: Str) -> Bool { includes(@homes, home) }

pub fn Limit.covers(self, clock: time.TimeOfDay) -> Bool {
  // Going round the clock from `from`, it comes to this time before it comes to `until`.
  claim result
    == (@from == @until.clock or ms_round_clock(@from, clock) < ms_round_clock(@from, @until.clock))

  now = clock.ms_since_midnight()
  has_started = now >= @from.ms_since_midnight()
  has_not_ended = now < @until.clock.ms_since_midnight()
  is_overnight = @until.clock.ms_since_midnight() <= @from.ms_since_midnight()
  if is_overnight { has_started or has_not_ended } else { has_started and has_not_ended }
}

spec fn ms_round_clock(from: time.TimeOfDay, until: time.TimeOfDay) -> Int {
  (until.ms_since_midnight() - from.ms_since_midnight()).floor_mod(24 * 60 * 60 * 1000)
}

pub type Step =
  | notice    // goes on the stage's record, and changes nothing else
  | cut(Cut)  // holds the stage below every limit
  | earlier_curfew(EarlierCurfew)
  | shutdown(Shutdown)  // stops the stage at once

pub Step is Json { tag = :member("penalty") }

pub data Cut { decibels: Level, lasts: Lasts }
pub data EarlierCurfew { minutes: u32, lasts: Lasts }
pub data Shutdown { lasts: Lasts }

// A penalty lasts for the rest of the night, or of the festival.
pub type Lasts = night | festival

fn includes(names: Names?, name: Str) -> Bool {
  claim result == (names is none or names is some(listed) and any each in listed { each == name })

  listed = names else return true
  listed.any(each => each == name)
}

// Minutes, the times within them, and how the clocks at the festival show them.
import time
import tzdata
import zone

// Counted from the start of 1970 in UTC, so a change of the clocks neither skips nor repeats one.
// A reading's minute is the one that starts at its time.
pub type Minute = Int

// Whether a Moment can stand for the minute, which it can within 18,000 years of 1970.
pub fn is_in_range(minute: Int) -> Bool { -9_607_679_205 <= minute <= 9_607_679_205 }

// How far into its minute a time is.
pub type Milliseconds = Int where 0 <= it < 60_000

// A time as a meter or a phone gives it, by the minute that it falls in.
pub data Stamp { minute: Minute, ms: Milliseconds = 0 }

pub spec fn Stamp.total_ms(self) -> Int { @minute * 60_000 + @ms }

// Returns the first minute that doesn't start before this time.
pub fn Stamp.rounded_up(self) -> Minute {
  if @ms == 0 { @minute } else { @minute + 1 }
}

pub type Calendar { zone: zone.Zone }

pub table TimeProblem | message: Str {
  malformed           | "isn't a time such as 2027-07-09 21:30"
  partial_minute      | "isn't on a whole minute"
  skipped             | "is skipped when the clocks go forward"
  repeated            | "comes twice when the clocks go back, so add its offset, such as +01:00"
}

// Takes a name such as Europe/London, and returns none if there's no such zone.
pub fn Calendar.in_zone(name: Str) -> Calendar? { Calendar { zone: try tzdata.load(name) } }

// Reads a time that has to be on a whole minute.
pub fn Calendar.parse(self, text: Str) -> Minute fails TimeProblem {
  claim if succeeds { is_in_range(result) }

  stamp = @parse_stamp(text)
  if stamp.ms != 0 { fail :partial_minute }
  stamp.minute
}

// Reads a date and a time, which may have seconds, and is local unless it has an offset.
pub fn Calendar.parse_stamp(self, text: Str) -> Stamp fails TimeProblem {
  // A date alone would be read as midnight, which is seldom what was meant.
  if not text.has(':') { fail :malformed }
  parsed = zone.parse_iso8601(text) else parse_long_fraction(text) else fail :malformed
  moment = match parsed.moment_in(@zone) {
    :unique(only) => only
    :ambiguous(_, _) => fail :repeated
    :skipped(_, _) => fail :skipped
  }

  stamp_of(moment)
}

// The zone package takes only nine digits of a fraction, but a logger that prints a float has more.
fn parse_long_fraction(text: Str) -> zone.ParsedTime? {
  fraction = (try text.find_in(ascii_set(".,"))) + 1
  ends = text.skip(fraction, ascii_set("0123456789"))
  if ends - fraction <= 9 { return none }
  zone.parse_iso8601("{text[..fraction + 9]}{text[ends..]}")
}

fn stamp_of(moment: Moment) -> Stamp {
  // A time belongs to the minute that it falls in, however near it is to the next.
  claim result.total_ms() == moment.ms()

  Stamp { minute: moment.ms().floor_div(60_000), ms: moment.ms().floor_mod(60_000) }
}

// Writes a minute in local time, with its offset only if the clocks show that time twice.
pub fn Calendar.show(self, minute: Minute) -> Text {
  moment = start_of(minute)
  is_repeated = @zone.to_moment(@zone.to_local(moment)) is :ambiguous(_, _)
  @zone.format(if is_repeated { "%F %H:%M%:z" } else { "%F %H:%M" }, moment)
}

pub fn Calendar.time_of_day(self, minute: Minute) -> time.TimeOfDay {
  @zone.to_local(start_of(minute)).time
}

fn start_of(minute: Minute) -> Moment { Moment.from_seconds(minute * 60) }

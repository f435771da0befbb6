// Reads one cell of a CSV file as a level or a time.
import ./calendar { Minute, Stamp, TimeProblem }
import ./permit { Permit }
import ./records { InvalidRecord }
import ./sound { Decibels, Level, dead_meter_level }
import ./terms { Band }

// Returns none if the cell is empty, or has what a meter logs in place of a level.
pub fn read_reading(band: Band, cell: Str) -> Level? {
  if is_fault_code(cell) { none } else { read_level(band, cell) }
}

// Returns none if the cell is empty.
pub fn read_level(band: Band, cell: Str) -> Level? {
  if cell.is_empty() { return none }

  // As the csv package does for a decimal, this takes 625e-1, but not 6e1, which may have lost
  // digits.
  is_scaled_up = (cell.has('e') or cell.has('E')) and not cell.has('-')
  number = if is_scaled_up { none } else { Decibels.read(cell) }
  decibels = number
    else fail InvalidRecord { reason: "{band}: must be a number with at most 1 decimal places" }
  Level.of(decibels) else fail InvalidRecord { reason: "{band}: must be 0 to 200" }
}

const fault_words: List<Text> = ["nan", "-nan", "-inf", "-infinity"]

// That's one of those words, or a number up to a dead meter's level, however negative or precise.
fn is_fault_code(cell: Str) -> Bool {
  if fault_words.any(word => cell.equals_no_case_ascii(word)) { return true }
  number = cell.parse_float() catch problem {
    return problem is :too_large and cell.starts_with("-")
  }

  if number != F64(dead_meter_level) { return number < F64(dead_meter_level) }

  // A float rounds a number that's a hair to either side of that level, so only its digits can
  // tell. Numbers that are so near are in the same order as their digits are in a dictionary.
  significant_digits(cell) <= dead_meter_digits
}

const dead_meter_digits: Text = significant_digits("{dead_meter_level}")

// Leaves out a plus sign, the point, the exponent and the zeros at each end.
fn significant_digits(number: Str) -> Text {
  mantissa = number[..number.find_in(ascii_set("eE")) else number.size]
  mantissa.trim_chars(ascii_set("+0.")).replace(".", "")
}

pub fn read_time(permit: Permit, text: Str) -> Minute {
  permit.calendar.parse(text) catch problem { fail bad_time(text, problem) }
}

pub fn read_stamp(permit: Permit, text: Str) -> Stamp {
  permit.calendar.parse_stamp(text) catch problem { fail bad_time(text, problem) }
}

fn bad_time(text: Str, problem: TimeProblem) -> InvalidRecord {
  InvalidRecord { reason: "{text} {problem.message}" }
}

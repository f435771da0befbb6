// Sound levels, and the energy that they stand for.
//
// Energy is a whole number, so sums are exact however long they roll, and a sound that sits right
// on a limit is never over it by a rounding error.

// A level, or the difference between two, to the tenth of a decibel that meters report.
pub type Decibels = Decimal(1)

// Air can't carry a sound above about 194 dB.
pub type Level = Decibels where 0 <= it <= 200

// No home is as quiet as this. It's the most that a meter logs when it has dropped out.
pub const dead_meter_level: Level = 20

// Returns none if there's no reading, or it's a dead meter's.
pub fn as_measured(reading: Level?) -> Level? {
  if reading is some(level) and level > dead_meter_level { level } else { none }
}

// One minute's sound energy, in trillionths of the energy of 0 dB.
pub type Energy = i128 where 0 < it <= 1_000_000_000_000_000_000_000_000_000_000_000

const top_tenths = 2000
const energy_by_tenths: List<Energy> = List.filled_by(top_tenths + 1, tenths => energy_of(tenths))

// Each 10 dB is exactly a factor of ten, so only the rest is worked out in floating point.
fn energy_of(tenths: Int) -> Energy {
  rest = F64(10).pow(12.0 + F64(tenths % 100) / 100.0).round()
  var energy = i128(rest.to_int() else panic("it's below 10^13"))
  for _ in 0..tenths / 100 { energy *= 10 }
  energy
}

pub fn energy(level: Level) -> Energy { energy_by_tenths[level.units] }

const is_table_sorted = energy_by_tenths.is_sorted()

pub proof fn louder_has_no_less_energy() {
  claim every quieter: Level {
    every louder: Level {
      if quieter <= louder { energy(quieter) <= energy(louder) }
    }
  } by {
    prove is_table_sorted
    earlier_is_no_more(energy_by_tenths, quieter.units, louder.units)
  }
}

proof fn earlier_is_no_more(energies: [Energy], earlier: Int, later: Int) {
  require energies.is_sorted() and 0 <= earlier <= later < energies.size
  claim energies[earlier] <= energies[later]

  if earlier < later { earlier_is_no_more(energies, earlier, later - 1) }
}

// Returns the loudest level whose energy is no more than `budget`, or none if even 0 dB has more.
pub fn loudest_within(budget: i128) -> Level? {
  claim (result is none) == (budget < energy(0))
  claim if result is some(level) { energy(level) <= budget }
  claim if result is some(level) and level < 200 { budget < energy(level + 0.1) }

  if budget < energy(0) { return none }
  var fits = 0, too_loud = top_tenths + 1
  while too_loud - fits > 1 {
    // The answer is always at least `fits`, and below `too_loud`.
    invariant energy(Decibels.units(fits)) <= budget
      and (too_loud > top_tenths or budget < energy(Decibels.units(too_loud)))

    middle = (fits + too_loud) / 2
    if energy(Decibels.units(middle)) <= budget { fits = middle } else { too_loud = middle }
  }

  Decibels.units(fits)
}

// Returns how much quieter each of so many equal sounds is than their total. That's 10·log10 of
// their number, rounded up.
pub fn split(sounds: Int) -> Level {
  require sounds >= 1

  // So many sounds that are this far below 200 dB have no more energy than it. A tenth louder, they
  // would have.
  claim sounds * energy(200 - result) <= energy(200)
  claim if result > 0 { sounds * energy(200.1 - result) > energy(200) }

  // The rules that other claims state rest on this, so it has to have an answer for every number.
  claim never panics
  claim terminates

  200 - (loudest_within(energy(200) / sounds) else panic("an Int is less than 10^20"))
}

pub proof fn more_sounds_are_split_further(fewer: Int, more: Int) {
  require 1 <= fewer <= more <= Int.max_value()
  claim split(fewer) <= split(more)

  louder_has_no_less_energy()
}

// Returns the average level of some minutes whose energies add up to `total`. It's rounded up, so
// it's above a limit exactly when the true average is.
pub fn average(total: i128, minutes: Int) -> Level {
  require minutes > 0 and total > 0

  too_quiet = loudest_within((total - 1) / minutes) else return 0
  too_quiet + 0.1
}

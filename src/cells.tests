import ./records { bad_reading, readings }
import ./samples { july }

// The cell is in each band, and both before and after a reading of the same minute.
fn expect_as_empty(cell: Str) {
  row = "2027-07-09 20:00,Mill Lane"
  rows = "{row},?,?\n{row},60,?\n{row},?,?\n2027-07-09 20:01,Mill Lane,?,?\n2027-07-09 17:00,Mill Lane,?,?"
  expect readings(rows.replace("?", cell)) == readings(rows.replace("?", ""))
}

test "any negative number is read as an empty cell" (whole: u64, fraction: u64, exponent: i16) {
  expect_as_empty(
    each(
      "-{whole}",
      " -{whole}.{fraction} ",
      "\"-.{fraction}\"",
      "-{whole}{fraction}{whole}",
      "-{whole}.{fraction}e{exponent}",
      "-{whole}E+999",
    )
  )
}

test "any number up to 20 is read as an empty cell, however many decimals it has" (
  whole: u8,
  fraction: u64,
) {
  expect_as_empty(each("{whole % 20}.{fraction}", "+0{whole % 20}.{fraction}{fraction}"))
}

test "a number up to 20 is missing even with an exponent, or within a float's precision of 20" {
  (nines, zeros) = ("9".repeat(40), "0".repeat(40))
  expect_as_empty(
    each("0.05", "19.99", "1E1", "2e1", "1e-999", ".2E+2", "19.{nines}", "20.{zeros}")
  )
}

test "NaN, -NaN, -inf and -infinity are read as empty cells, in any letter case" {
  expect_as_empty(each("", "-") + each("n", "N") + each("a", "A") + each("n", "N"))
  expect_as_empty(
    "-" + each("i", "I") + each("n", "N") + each("f", "F") + each("", "inity", "INITY", "iNitY")
  )
}

test "a cell that only looks like a fault code is refused, with its line" {
  cell = each(
    "-",
    "-.",
    "--1",
    "- 1",
    "-1x",
    "-1.2.3",
    "-1e",
    "inf",
    "+inf",
    "infinity",
    "-infinit",
    "+nan",
    "nano",
    "6e1",
    "1e999",
    "20.01",
    "20.0000000000000000000000001",
    "2.0000000000000000000000002E1",
  )
  expect bad_reading("2027-07-09 20:01,Mill Lane,60,{cell}")
    == "bass: must be a number with at most 1 decimal places, on line 3"
}

test "a level can be written in several ways" {
  cell = each("62.5", "+62.5", "062.50", "\" 62.5 \"", "625e-1")
  log = readings("2027-07-09 20:00,Mill Lane,{cell},\n")
  expect log.by_minute.get(july("09 20:00"))?.values() == [62.5]
}

test significant_digits {
  "19.9990"  => "19999"
  "+020.0"   => "2"
  ".2E+2"    => "2"
  "2.0001e1" => "20001"
}

import random
import ./calendar { Milliseconds }
import ./records { read_desks, read_readings, readings }
import ./samples { july, sample_permit }

test "rows for the same minute are merged, and an empty cell or a 0 gives way to a reading" {
  row = "2027-07-09 20:00,Mill Lane"
  log = readings("{row},60,\n{row},0,55\n{row},60.0,55\n")
  expect log.by_minute.get(july("09 20:00"))?.values() == [60.0, 55.0]
}

test "readings from outside the permit's dates are counted and left out" {
  log = readings("2027-07-09 17:59,Mill Lane,90,90\n2027-07-11 02:00,Mill Lane,90,90\n")
  expect log.rows_outside_permit == 2 and log.by_minute.is_empty()
}

// Each reading is written twice, and once more as missing, and the rows are shuffled.
test "a minute's level is the energy average of its readings, in any order" (
  readings_by_ms: Map<Milliseconds, Level>,
  seed: u32,
) {
  var rows = List<Text>(), total = 0.0, measured = 0, rng = random.new(seed)
  for ms, level in readings_by_ms {
    seconds = "{(ms / 1000).zero_pad(2)}.{(ms % 1000).zero_pad(3)}"
    rows.push("2027-07-09 20:00:{seconds},Mill Lane,Main,{level},50\n")
    rows.push("2027-07-09T19:00:{seconds}9Z,Mill Lane,Main,{level},\n")
    rows.push("2027-07-09 20:00:{seconds},Mill Lane,Main,NaN,50\n")
    if level <= 20 { continue }
    total += F64(10).pow(F64(level) / 10.0)
    measured += 1
  }

  rng.shuffle(edit rows)
  text = "time,home,stage,overall,bass\n{rows.join("")}"
  (log, place) = if each(true, false) {
    (read_readings(sample_permit(), text), "Mill Lane")
  } else {
    (read_desks(sample_permit(), text), "Main")
  }

  minute = log.by_minute.get(july("09 20:00")) else Map()
  expect minute.get((place, :bass)) == if rows.is_empty() { none } else { some(Level(50)) }
  expect (minute.get((place, :overall)) is none) == (measured == 0)
  if minute.get((place, :overall)) is some(level) {
    exact = 10.0 * (total / F64(measured)).log10()
    expect exact - 1e-9 <= F64(level) < exact + 0.1 + 1e-9
  }
}

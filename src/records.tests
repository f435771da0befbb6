import random
import ./calendar { Milliseconds }
import ./samples { drops_csv, july, sample_permit }

const stage_times =
  "stage,act,starts,ends\nMain,\"Roots, Rock\",2027-07-09 20:00,2027-07-09 21:00\n"

fn readings(rows: Str) -> MeterLog {
  read_readings(sample_permit(), "time,home,overall,bass\n{rows}")
}

fn replayed(reading_rows: Str, warning_rows: Str, until: Minute? = none) -> Monitor {
  permit = sample_permit()
  warnings = read_warnings(permit, "time,stage\n{warning_rows}")
  replay(permit, read_stage_times(permit, stage_times), readings(reading_rows), warnings, until)
}

const loud_rows = "2027-07-09 20:30,Mill Lane,70,\n2027-07-09 20:10, Mill Lane, 70.5, 50\n"

test "rows are replayed in order of time" {
  monitor = replayed(loud_rows, "2027-07-09 20:11,Main\n")
  expect monitor.now() == july("09 20:31")
  expect monitor.log.incidents.map(incident => incident.starts) == [july("09 20:10")]
  expect monitor.standings.get("Main")?.sanctions.size == 1
}

test "a replay up to some time knows nothing of what came later" {
  monitor = replayed(loud_rows, "2027-07-09 20:11,Main\n", july("09 20:10"))
  expect monitor.log.incidents.is_empty()
  expect monitor.standings.get("Main")?.warnings.size == 0
}

test "a warning after the last reading isn't lost" {
  expect replayed(loud_rows, "2027-07-09 20:35,Main\n").now() == july("09 20:35")
  expect replayed(loud_rows, "2027-07-09 20:35,Main\n2027-07-09 20:11,Main\n").now()
    == july("09 20:35")
}

test "a warning with seconds is within the permit's dates if its minute is" {
  monitor = replayed("", "2027-07-11 01:59:59,Main\n")
  expect monitor.now() == july("11 01:59") and monitor.standings.get("Main")?.warnings.size == 1
  outside = each("09 17:59:59", "11 02:00:01")
  expect read_warnings(
    sample_permit(),
    "time,stage\n2027-07-{outside},Main\n",
  ) fails InvalidRecord { reason: "that time is outside the permit's dates, on line 2" }
}

test "with no rows, the festival is about to open" {
  expect replayed("", "").now() == july("09 18:00")
}

test "rows for the same minute are merged, and an empty cell or a 0 gives way to a reading" {
  row = "2027-07-09 20:00,Mill Lane"
  log = readings("{row},60,\n{row},0,55\n{row},60.0,55\n")
  expect log.by_minute.get(july("09 20:00"))?.values() == [60.0, 55.0]
}

// The minutes run from just before the permit's dates until just after them.
test "adding seconds to the times changes nothing that's read" (
  rows: List<(u16, u16, u64, Level)>,
) {
  permit = sample_permit()
  offset = each("", "+01:00")
  var whole = "", stamped = ""
  for (minute, second, fraction, level) in rows {
    time =
      permit.calendar.show(permit.starts() - 1 + minute % (permit.ends() - permit.starts() + 2))
    if whole.contains(time) { continue }
    cells = "Mill Lane,Main,{level},\n"
    whole.add("{time},{cells}")
    stamped.add("{time}:{(second % 60).zero_pad(2)}.{fraction}{offset},{cells}")
  }

  header = "time,home,stage,overall,bass\n"
  expect read_readings(permit, header + stamped) == read_readings(permit, header + whole)
  expect read_desks(permit, header + stamped) == read_desks(permit, header + whole)
}

test "readings from outside the permit's dates are counted and left out" {
  log = readings("2027-07-09 17:59,Mill Lane,90,90\n2027-07-11 02:00,Mill Lane,90,90\n")
  expect log.rows_outside_permit == 2 and log.by_minute.is_empty()
}

fn bad_reading(row: Str) -> Text {
  _ = readings("2027-07-09 20:00,Mill Lane,60,50\n{row}\n") catch InvalidRecord(e) {
    return e.reason
  }

  "accepted"
}

test bad_reading {
  "2027-07-09 20:00,Mill Lane,60,51"    =>
    "an earlier row gives 50.0 dB bass for that home and time, on line 3"
  "2027-07-09 20:01,Mill,60,50"         => "the permit has no such home, on line 3"
  "20:01,Mill Lane,60,50"               => "20:01 isn't a time such as 2027-07-09 21:30, on line 3"
  "2027-07-09 20:01,Mill Lane,600,50"   => "overall: must be 0 to 200, on line 3"
  "2027-07-09 20:01,Mill Lane,60.25,50" => "overall: must be a number with at most 1 decimal places, on line 3"
  "2027-07-09 20:01,Mill Lane,60"       => "a row has a different number of cells than the header, on line 3"
}

test "bad warnings and stage times are refused with their line" {
  permit = sample_permit()
  expect read_warnings(permit, "time,stage\n2027-07-09 20:00,Side\n") fails InvalidRecord {
    reason: "the permit has no such stage, on line 2",
  }

  expect read_warnings(permit, "time,stage\n2026-07-09 20:00,Main\n") fails InvalidRecord {
    reason: "that time is outside the permit's dates, on line 2",
  }

  expect read_warnings(permit, "2027-07-09 20:00,Main\n") fails InvalidRecord {
    reason: "the header has no column called time",
  }

  expect read_stage_times(
    permit,
    "{stage_times}Main,B,2027-07-09 20:30,2027-07-09 22:00\n",
  ) fails InvalidRecord { reason: "another act is on that stage at the time, on line 3" }
}

test "spaces in the header are ignored, as they are in the rows" {
  expect read_warnings(sample_permit(), "time, stage\n2027-07-09 20:00, Main\n").size == 1
}

test "a level that the file's end cuts to one digit is missing, and not a near silence" {
  monitor = replayed("2027-07-09 23:00,Mill Lane,50.0,52.4\n2027-07-09 23:01,Mill Lane,50.0,5", "")
  expect monitor.log.incidents.map(incident => incident.ends is none) == [true]
  expect monitor.meters[0].latest == 50.0 and monitor.meters[1].latest is none
}

// "52" may be a whole row's last cell or the start of 52.4, so only the tenths can be lost.
test "wherever a file is cut, it's refused, or each reading in it is right to the decibel" (
  overall: Level,
  bass: Level,
) {
  (permit, time) = (sample_permit(), "2027-07-09 20:00")
  whole = each(
    "time,home,overall,bass\n{time},Mill Lane,{overall},{bass}\n",
    "bass, time, home, overall\r\n{bass}, {time}, Mill Lane, {overall}\r\n",
    "time,home,\"overall\",\"bass\"\n{time},Mill Lane,\"{overall}\",\"{bass}\"\n",
    "overall,bass,home,time\n{overall},{bass},Mill Lane,{time}\n",
    "time,home,overall,bass,battery\n{time},Mill Lane,{overall},{bass},15\n",
  )

  for size in 0..=whole.size {
    // A file that lacks only its last line break is whole.
    is_whole = size == whole.size or size == whole.trim_end().size
    log = read_readings(permit, whole[..size]) catch _ {
      expect not is_whole
      continue
    }

    believed = [overall, bass].count(level => level > 20)
    if is_whole {
      expect log.by_minute.values().sum(row => row.size) == believed
    }

    for minute, row in log.by_minute {
      expect minute == july("09 20:00")
      for (_, band), level in row {
        written = if band is :overall { overall } else { bass }
        expect written - 1 < level <= written
      }
    }
  }
}

test "a level of three digits that's cut to one or two is missing" {
  log = readings("2027-07-09 20:00,Mill Lane,60," + each("1", "10", "20"))
  expect log.by_minute.get(july("09 20:00"))?.values() == [60.0]
}

test "20.0 is missing and 20.1 is believed, however the row ends" {
  ending = each("", "\n", "\r\n")
  log = readings("2027-07-09 20:00,Mill Lane,20.1," + each("5", "5.0", "20.0") + ending)
  expect log.by_minute.get(july("09 20:00"))?.values() == [20.1]
}

// The cell is in each band, and both before and after a reading of the same minute.
fn expect_as_empty(cell: Str) {
  row = "2027-07-09 20:00,Mill Lane"
  rows = "{row},?,?\n{row},60,?\n{row},?,?\n2027-07-09 20:01,Mill Lane,?,?\n2027-07-09 17:00,Mill Lane,?,?"
  expect readings(rows.replace("?", cell)) == readings(rows.replace("?", ""))
}

test "any negative number is read as an empty cell" (whole: u64, fraction: u64, exponent: i16) {
  expect_as_empty(
    each(
      "-{whole}",
      " -{whole}.{fraction} ",
      "\"-.{fraction}\"",
      "-{whole}{fraction}{whole}",
      "-{whole}.{fraction}e{exponent}",
      "-{whole}E+999",
    )
  )
}

test "any number up to 20 is read as an empty cell, however many decimals it has" (
  whole: u8,
  fraction: u64,
) {
  expect_as_empty(each("{whole % 20}.{fraction}", "+0{whole % 20}.{fraction}{fraction}"))
}

test "a number up to 20 is missing even with an exponent, or within a float's precision of 20" {
  (nines, zeros) = ("9".repeat(40), "0".repeat(40))
  expect_as_empty(
    each("0.05", "19.99", "1E1", "2e1", "1e-999", ".2E+2", "19.{nines}", "20.{zeros}")
  )
}

test "NaN, -NaN, -inf and -infinity are read as empty cells, in any letter case" {
  expect_as_empty(each("", "-") + each("n", "N") + each("a", "A") + each("n", "N"))
  expect_as_empty(
    "-" + each("i", "I") + each("n", "N") + each("f", "F") + each("", "inity", "INITY", "iNitY")
  )
}

test "a cell that only looks like a fault code is refused, with its line" {
  cell = each(
    "-",
    "-.",
    "--1",
    "- 1",
    "-1x",
    "-1.2.3",
    "-1e",
    "inf",
    "+inf",
    "infinity",
    "-infinit",
    "+nan",
    "nano",
    "6e1",
    "1e999",
    "20.01",
    "20.0000000000000000000000001",
    "2.0000000000000000000000002E1",
  )
  expect bad_reading("2027-07-09 20:01,Mill Lane,60,{cell}")
    == "bass: must be a number with at most 1 decimal places, on line 3"
}

test "a level can be written in several ways" {
  cell = each("62.5", "+62.5", "062.50", "\" 62.5 \"", "625e-1")
  log = readings("2027-07-09 20:00,Mill Lane,{cell},\n")
  expect log.by_minute.get(july("09 20:00"))?.values() == [62.5]
}

test "a drop is read for each stage, home and band, and is believed however small" {
  table = read_drops(sample_permit(), drops_csv.replace("30,25", "0,200").replace("38", "5.5"))
  expect table.get("Main", "Mill Lane", :overall) == 0.0
  expect table.get("Main", "Mill Lane", :bass) == 200.0
  expect table.get("Dub Tent", "Mill Lane", :overall) == 5.5
  expect table.get("Dub Tent", "Church Farm", :bass) == 28.0
  expect table.get("Main", "Church Farm", :overall) is none
}

// The row takes the place of the one for the Dub Tent at Mill Lane.
fn bad_drop(row: Str) -> Text {
  text = drops_csv.replace("Dub Tent,Mill Lane,38,31.5\n", row)
  _ = read_drops(sample_permit(), text) catch InvalidRecord(e) { return e.reason }
  "accepted"
}

test bad_drop {
  ""                              => "there's no row for Dub Tent at Mill Lane"
  "Side,Mill Lane,38,31\n"        => "the permit has no such stage, on line 3"
  "Dub Tent,Mill,38,31\n"         => "the permit has no such home, on line 3"
  "Main,Church Farm,38,31\n"      => "that home doesn't hear that stage, on line 3"
  "Main,Mill Lane,30,25\n"        => "that stage already has a drop for that home, on line 3"
  "Dub Tent,Mill Lane,,31\n"      => "overall: can't be empty, since a limit protects that home in that band, on line 3"
  "Dub Tent,Mill Lane,38,\n"      => "bass: can't be empty, since a limit protects that home in that band, on line 3"
  "Dub Tent,Mill Lane,-1,31\n"    => "overall: must be 0 to 200, on line 3"
  "Dub Tent,Mill Lane,38,200.1\n" => "bass: must be 0 to 200, on line 3"
  "Dub Tent,Mill Lane,0.05,31\n"  => "overall: must be a number with at most 1 decimal places, on line 3"
  "Dub Tent,Mill Lane,38,NaN\n"   => "bass: must be a number with at most 1 decimal places, on line 3"
}

test "a home that no limit protects needs its rows, but they may be empty" {
  var given = sample_permit().terms
  for edit limit in given.limits { limit.homes = ["Mill Lane"] }
  permit = Permit.new(given)
  table = read_drops(permit, drops_csv.replace("40,28", ","))
  expect table.get("Dub Tent", "Church Farm", :bass) is none
  expect read_drops(
    permit,
    drops_csv.replace("Dub Tent,Church Farm,40,28\n", ""),
  ) fails InvalidRecord { reason: "there's no row for Dub Tent at Church Farm" }
}

test "a replay refuses desk readings without drops, even if no home has read" {
  permit = sample_permit()
  desks = read_desks(permit, "time,stage,overall,bass\n2027-07-09 20:00,Main,90,\n")
  expect replay(permit, Programme.new(), MeterLog {}, [], desks: desks) fails :no_drops
}

// Each reading is written twice, and once more as missing, and the rows are shuffled.
test "a minute's level is the energy average of its readings, in any order" (
  readings_by_ms: Map<Milliseconds, Level>,
  seed: u32,
) {
  var rows = List<Text>(), total = 0.0, measured = 0, rng = random.new(seed)
  for ms, level in readings_by_ms {
    seconds = "{(ms / 1000).zero_pad(2)}.{(ms % 1000).zero_pad(3)}"
    rows.push("2027-07-09 20:00:{seconds},Mill Lane,Main,{level},50\n")
    rows.push("2027-07-09T19:00:{seconds}9Z,Mill Lane,Main,{level},\n")
    rows.push("2027-07-09 20:00:{seconds},Mill Lane,Main,NaN,50\n")
    if level <= 20 { continue }
    total += F64(10).pow(F64(level) / 10.0)
    measured += 1
  }

  rng.shuffle(edit rows)
  text = "time,home,stage,overall,bass\n{rows.join("")}"
  (log, place) = if each(true, false) {
    (read_readings(sample_permit(), text), "Mill Lane")
  } else {
    (read_desks(sample_permit(), text), "Main")
  }

  minute = log.by_minute.get(july("09 20:00")) else Map()
  expect minute.get((place, :bass)) == if rows.is_empty() { none } else { some(Level(50)) }
  expect (minute.get((place, :overall)) is none) == (measured == 0)
  if minute.get((place, :overall)) is some(level) {
    exact = 10.0 * (total / F64(measured)).log10()
    expect exact - 1e-9 <= F64(level) < exact + 0.1 + 1e-9
  }
}

import ./samples { drops_csv, july, sample_permit }
import ./sound { Level }

pub const stage_times =
  "stage,act,starts,ends\nMain,\"Roots, Rock\",2027-07-09 20:00,2027-07-09 21:00\n"

pub fn readings(rows: Str) -> MeterLog {
  read_readings(sample_permit(), "time,home,overall,bass\n{rows}")
}

// The minutes run from just before the permit's dates until just after them.
test "adding seconds to the times changes nothing that's read" (
  rows: List<(u16, u16, u64, Level)>,
) {
  permit = sample_permit()
  offset = each("", "+01:00")
  var whole = "", stamped = ""
  for (minute, second, fraction, level) in rows {
    time =
      permit.calendar.show(permit.starts() - 1 + minute % (permit.ends() - permit.starts() + 2))
    if whole.contains(time) { continue }
    cells = "Mill Lane,Main,{level},\n"
    whole.add("{time},{cells}")
    stamped.add("{time}:{(second % 60).zero_pad(2)}.{fraction}{offset},{cells}")
  }

  header = "time,home,stage,overall,bass\n"
  expect read_readings(permit, header + stamped) == read_readings(permit, header + whole)
  expect read_desks(permit, header + stamped) == read_desks(permit, header + whole)
}

pub fn bad_reading(row: Str) -> Text {
  _ = readings("2027-07-09 20:00,Mill Lane,60,50\n{row}\n") catch InvalidRecord(e) {
    return e.reason
  }

  "accepted"
}

test bad_reading {
  "2027-07-09 20:00,Mill Lane,60,51"    =>
    "an earlier row gives 50.0 dB bass for that home and time, on line 3"
  "2027-07-09 20:01,Mill,60,50"         => "the permit has no such home, on line 3"
  "20:01,Mill Lane,60,50"               => "20:01 isn't a time such as 2027-07-09 21:30, on line 3"
  "2027-07-09 20:01,Mill Lane,600,50"   => "overall: must be 0 to 200, on line 3"
  "2027-07-09 20:01,Mill Lane,60.25,50" => "overall: must be a number with at most 1 decimal places, on line 3"
  "2027-07-09 20:01,Mill Lane,60"       => "a row has a different number of cells than the header, on line 3"
}

test "bad warnings and stage times are refused with their line" {
  permit = sample_permit()
  expect read_warnings(permit, "time,stage\n2027-07-09 20:00,Side\n") fails InvalidRecord {
    reason: "the permit has no such stage, on line 2",
  }

  expect read_warnings(permit, "time,stage\n2026-07-09 20:00,Main\n") fails InvalidRecord {
    reason: "that time is outside the permit's dates, on line 2",
  }

  expect read_warnings(permit, "2027-07-09 20:00,Main\n") fails InvalidRecord {
    reason: "the header has no column called time",
  }

  expect read_stage_times(
    permit,
    "{stage_times}Main,B,2027-07-09 20:30,2027-07-09 22:00\n",
  ) fails InvalidRecord { reason: "another act is on that stage at the time, on line 3" }
}

test "spaces in the header are ignored, as they are in the rows" {
  expect read_warnings(sample_permit(), "time, stage\n2027-07-09 20:00, Main\n").size == 1
}

// "52" may be a whole row's last cell or the start of 52.4, so only the tenths can be lost.
test "wherever a file is cut, it's refused, or each reading in it is right to the decibel" (
  overall: Level,
  bass: Level,
) {
  (permit, time) = (sample_permit(), "2027-07-09 20:00")
  whole = each(
    "time,home,overall,bass\n{time},Mill Lane,{overall},{bass}\n",
    "bass, time, home, overall\r\n{bass}, {time}, Mill Lane, {overall}\r\n",
    "time,home,\"overall\",\"bass\"\n{time},Mill Lane,\"{overall}\",\"{bass}\"\n",
    "overall,bass,home,time\n{overall},{bass},Mill Lane,{time}\n",
    "time,home,overall,bass,battery\n{time},Mill Lane,{overall},{bass},15\n",
  )

  for size in 0..=whole.size {
    // A file that lacks only its last line break is whole.
    is_whole = size == whole.size or size == whole.trim_end().size
    log = read_readings(permit, whole[..size]) catch _ {
      expect not is_whole
      continue
    }

    believed = [overall, bass].count(level => level > 20)
    if is_whole {
      expect log.by_minute.values().sum(row => row.size) == believed
    }

    for minute, row in log.by_minute {
      expect minute == july("09 20:00")
      for (_, band), level in row {
        written = if band is :overall { overall } else { bass }
        expect written - 1 < level <= written
      }
    }
  }
}

test "a level of three digits that's cut to one or two is missing" {
  log = readings("2027-07-09 20:00,Mill Lane,60," + each("1", "10", "20"))
  expect log.by_minute.get(july("09 20:00"))?.values() == [60.0]
}

test "20.0 is missing and 20.1 is believed, however the row ends" {
  ending = each("", "\n", "\r\n")
  log = readings("2027-07-09 20:00,Mill Lane,20.1," + each("5", "5.0", "20.0") + ending)
  expect log.by_minute.get(july("09 20:00"))?.values() == [20.1]
}

test "a drop is read for each stage, home and band, and is believed however small" {
  table = read_drops(sample_permit(), drops_csv.replace("30,25", "0,200").replace("38", "5.5"))
  expect table.get("Main", "Mill Lane", :overall) == 0.0
  expect table.get("Main", "Mill Lane", :bass) == 200.0
  expect table.get("Dub Tent", "Mill Lane", :overall) == 5.5
  expect table.get("Dub Tent", "Church Farm", :bass) == 28.0
  expect table.get("Main", "Church Farm", :overall) is none
}

// The row takes the place of the one for the Dub Tent at Mill Lane.
fn bad_drop(row: Str) -> Text {
  text = drops_csv.replace("Dub Tent,Mill Lane,38,31.5\n", row)
  _ = read_drops(sample_permit(), text) catch InvalidRecord(e) { return e.reason }
  "accepted"
}

test bad_drop {
  ""                              => "there's no row for Dub Tent at Mill Lane"
  "Side,Mill Lane,38,31\n"        => "the permit has no such stage, on line 3"
  "Dub Tent,Mill,38,31\n"         => "the permit has no such home, on line 3"
  "Main,Church Farm,38,31\n"      => "that home doesn't hear that stage, on line 3"
  "Main,Mill Lane,30,25\n"        => "that stage already has a drop for that home, on line 3"
  "Dub Tent,Mill Lane,,31\n"      => "overall: can't be empty, since a limit protects that home in that band, on line 3"
  "Dub Tent,Mill Lane,38,\n"      => "bass: can't be empty, since a limit protects that home in that band, on line 3"
  "Dub Tent,Mill Lane,-1,31\n"    => "overall: must be 0 to 200, on line 3"
  "Dub Tent,Mill Lane,38,200.1\n" => "bass: must be 0 to 200, on line 3"
  "Dub Tent,Mill Lane,0.05,31\n"  => "overall: must be a number with at most 1 decimal places, on line 3"
  "Dub Tent,Mill Lane,38,NaN\n"   => "bass: must be a number with at most 1 decimal places, on line 3"
}

test "a home that no limit protects needs its rows, but they may be empty" {
  var given = sample_permit().terms
  for edit limit in given.limits { limit.homes = ["Mill Lane"] }
  permit = Permit.new(given)
  table = read_drops(permit, drops_csv.replace("40,28", ","))
  expect table.get("Dub Tent", "Church Farm", :bass) is none
  expect read_drops(
    permit,
    drops_csv.replace("Dub Tent,Church Farm,40,28\n", ""),
  ) fails InvalidRecord { reason: "there's no row for Dub Tent at Church Farm" }
}

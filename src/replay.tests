import ./records {
  InvalidRecord, read_desks, read_stage_times, read_warnings, readings, stage_times,
}
import ./samples { july, sample_permit }

fn replayed(reading_rows: Str, warning_rows: Str, until: Minute? = none) -> Monitor {
  permit = sample_permit()
  warnings = read_warnings(permit, "time,stage\n{warning_rows}")
  run(permit, read_stage_times(permit, stage_times), readings(reading_rows), warnings, until)
}

const loud_rows = "2027-07-09 20:30,Mill Lane,70,\n2027-07-09 20:10, Mill Lane, 70.5, 50\n"

test "rows are replayed in order of time" {
  monitor = replayed(loud_rows, "2027-07-09 20:11,Main\n")
  expect monitor.now() == july("09 20:31")
  expect monitor.log.incidents.map(incident => incident.starts) == [july("09 20:10")]
  expect monitor.standings.get("Main")?.sanctions.size == 1
}

test "a replay up to some time knows nothing of what came later" {
  monitor = replayed(loud_rows, "2027-07-09 20:11,Main\n", july("09 20:10"))
  expect monitor.log.incidents.is_empty()
  expect monitor.standings.get("Main")?.warnings.size == 0
}

test "a warning after the last reading isn't lost" {
  expect replayed(loud_rows, "2027-07-09 20:35,Main\n").now() == july("09 20:35")
  expect replayed(loud_rows, "2027-07-09 20:35,Main\n2027-07-09 20:11,Main\n").now()
    == july("09 20:35")
}

test "a warning with seconds is within the permit's dates if its minute is" {
  monitor = replayed("", "2027-07-11 01:59:59,Main\n")
  expect monitor.now() == july("11 01:59") and monitor.standings.get("Main")?.warnings.size == 1
  outside = each("09 17:59:59", "11 02:00:01")
  expect read_warnings(
    sample_permit(),
    "time,stage\n2027-07-{outside},Main\n",
  ) fails InvalidRecord { reason: "that time is outside the permit's dates, on line 2" }
}

test "with no rows, the festival is about to open" {
  expect replayed("", "").now() == july("09 18:00")
}

test "a level that the file's end cuts to one digit is missing, and not a near silence" {
  monitor = replayed("2027-07-09 23:00,Mill Lane,50.0,52.4\n2027-07-09 23:01,Mill Lane,50.0,5", "")
  expect monitor.log.incidents.map(incident => incident.ends is none) == [true]
  expect monitor.meters[0].latest == 50.0 and monitor.meters[1].latest is none
}

test "a replay refuses desk readings without drops, even if no home has read" {
  permit = sample_permit()
  desks = read_desks(permit, "time,stage,overall,bass\n2027-07-09 20:00,Main,90,\n")
  expect run(permit, Programme.new(), MeterLog {}, [], desks: desks) fails :no_drops
}

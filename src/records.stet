// Reads the promoters' CSV files, whose rows may be in any order, and replays them.
import csv
import ./calendar { Minute, Stamp, TimeProblem }
import ./drops { Drop, Drops, Survey }
import ./monitor { Monitor, Readings, Refusal }
import ./permit { Permit }
import ./programme { Programme, Slot }
import ./rules { History }
import ./sound { Decibels, Level }
import ./terms { Band }

pub data InvalidRecord { reason: Text }

pub data Warning { stage: Text, time: Stamp }

// What the meters at the homes read, or those at the desks.
pub data MeterLog {
  by_minute: Map<Minute, Readings> = Map(),
  // Meters run before and after a festival. Those rows are left out, since no limit applies to
  // them.
  rows_outside_permit: Size = 0,
}

// One minute's readings, by the place's number, the band and the millisecond. The key is small
// because a month has millions of them.
type Samples = Map<(u32, Band, u16), Level>

// A meter log as it's being read, before each minute's readings are averaged.
data SampleLog {
  // Whether the places are homes or stages, and their names.
  kind: Text,
  places: List<Text>,
  by_minute: Map<Minute, Samples> = Map(),
  rows_outside_permit: Size = 0,
}

data SlotRow { stage: Text, act: Text, starts: Text, ends: Text }
data WarningRow { time: Text, stage: Text }
data ReadingRow { time: Text, home: Text, overall: Text, bass: Text }
data DeskRow { time: Text, stage: Text, overall: Text, bass: Text }
data DropRow { stage: Text, home: Text, overall: Text, bass: Text }

SlotRow is csv.Csv
WarningRow is csv.Csv
ReadingRow is csv.Csv
DeskRow is csv.Csv
DropRow is csv.Csv

pub fn read_stage_times(permit: Permit, text: Str) -> Programme {
  var programme = Programme.new()
  each_row<SlotRow>(text, row => {
    (starts, ends) = (read_time(permit, row.starts), read_time(permit, row.ends))
    programme.add(permit, Slot { stage: row.stage, act: row.act, starts, ends }) catch problem {
      fail InvalidRecord { reason: problem.message }
    }
  })

  programme
}

pub fn read_warnings(permit: Permit, text: Str) -> List<Warning> {
  var warnings = List<Warning>()
  each_row<WarningRow>(text, row => {
    time = read_stamp(permit, row.time)
    if not permit.has_stage(row.stage) { fail refused(:unknown_stage) }
    if not permit.covers(time.minute) { fail refused(:outside_permit) }
    warnings.push(Warning { stage: row.stage, time })
  })

  warnings
}

pub fn read_readings(permit: Permit, text: Str) -> MeterLog {
  var log = SampleLog { kind: "home", places: permit.terms.homes.map(home => Text(home.name)) }
  each_row<ReadingRow>(text, row => {
    (overall, bass) = (read_reading(:overall, row.overall), read_reading(:bass, row.bass))
    time = read_stamp(permit, row.time)
    place = log.places.find(row.home) else fail refused(:unknown_home)
    log.add(permit, time, place, overall, bass)
  })

  log.averaged()
}

pub fn read_desks(permit: Permit, text: Str) -> MeterLog {
  var log = SampleLog { kind: "stage", places: permit.terms.stages.map(stage => Text(stage)) }
  each_row<DeskRow>(text, row => {
    (overall, bass) = (read_reading(:overall, row.overall), read_reading(:bass, row.bass))
    time = read_stamp(permit, row.time)
    place = log.places.find(row.stage) else fail refused(:unknown_stage)
    log.add(permit, time, place, overall, bass)
  })

  log.averaged()
}

pub fn read_drops(permit: Permit, text: Str) -> Drops {
  var survey = Survey.new()
  each_row<DropRow>(text, row => {
    (overall, bass) = (read_level(:overall, row.overall), read_level(:bass, row.bass))
    survey.add(permit, Drop { stage: row.stage, home: row.home, overall, bass }) catch problem {
      fail InvalidRecord { reason: problem.message }
    }
  })

  Drops.new(permit, survey) catch missing {
    fail InvalidRecord { reason: "there's no row for {missing.stage} at {missing.home}" }
  }
}

// Judges every minute before `until`, given the warnings up to then. By default that's just after
// the last reading at a home, or the time of the last warning if that's later.
pub fn replay(
  take permit: Permit,
  take programme: Programme,
  log: MeterLog,
  warnings: [Warning],
  until: Minute? = none,
  take drops: Drops? = none,
  desks: MeterLog = MeterLog {},
) -> Monitor {
  claim if succeeds {
    identical(result.permit, old permit)
      and identical(result.programme, old programme)
      and identical(result.drops, old drops)
  }

  claim if succeeds {
    if until is some(minute) {
      result.now() == minute
    } else {
      (every minute, _ in log.by_minute { minute < result.now() })
        and warnings.all(warning => warning.time.minute <= result.now())
    }
  }

  // Each minute is judged by its own readings, and one that has no row has none.
  claim if succeeds { log.agrees_with(result.history) }

  // Each stage has its own warnings up to then, and no others.
  claim if succeeds {
    every stage, standing in result.standings {
      standing.warnings == given_to(stage, warnings, result.now())
    }
  }

  if drops is none and not desks.by_minute.is_empty() { fail Refusal.no_drops }
  minutes = log.by_minute.keys().sorted()
  now = until else max(
    minutes.last().map(last => last + 1) else permit.starts(),
    warnings.map(warning => warning.time.minute).max() else permit.starts(),
  )

  var monitor = Monitor.new(permit, programme, drops)
  for index, warning in warnings {
    invariant every stage, standing in monitor.standings {
      standing.warnings == given_to(stage, warnings[..index], now)
    }

    if warning.time.minute <= now { monitor.warn(warning.stage, warning.time) }
  }

  // In a minute with no readings at the homes, there's nothing for a desk to clear.
  for index, minute in minutes {
    invariant identical(monitor.permit, old permit) and identical(monitor.programme, old programme)
    invariant every stage, standing in monitor.standings {
      standing.warnings == given_to(stage, warnings, now)
    }

    invariant log.agrees_with(monitor.history)
    invariant every earlier in minutes[..index] { earlier < monitor.now() }

    if minute >= now { break }
    readings = log.by_minute.get(minute) else panic("it's one of the keys")
    monitor.record(minute, readings, desks.by_minute.get(minute) else Map())
  }

  monitor.advance_to(now)
  monitor
}

spec fn MeterLog.agrees_with(self, history: History) -> Bool {
  every index, readings in history.minutes {
    if @by_minute.get(history.permit.starts() + index) is some(logged) {
      identical(readings, logged)
    } else {
      readings.is_empty()
    }
  }
}

spec fn given_to(stage: Str, warnings: [Warning], now: Int) -> [Stamp] {
  warnings
    .filter(warning => warning.stage == stage and warning.time.minute <= now)
    .map(warning => warning.time)
}

// Returns none if the cell is empty, or has what a meter logs in place of a level.
fn read_reading(band: Band, cell: Str) -> Level? {
  if is_fault_code(cell) { none } else { read_level(band, cell) }
}

// Returns none if the cell is empty.
fn read_level(band: Band, cell: Str) -> Level? {
  if cell.is_empty() { return none }

  // As the csv package does for a decimal, this takes 625e-1, but not 6e1, which may have lost
  // digits.
  is_scaled_up = (cell.has('e') or cell.has('E')) and not cell.has('-')
  number = if is_scaled_up { none } else { Decibels.read(cell) }
  decibels = number
    else fail InvalidRecord { reason: "{band}: must be a number with at most 1 decimal places" }
  Level.of(decibels) else fail InvalidRecord { reason: "{band}: must be 0 to 200" }
}

const fault_words: List<Text> = ["nan", "-nan", "-inf", "-infinity"]

// That's one of those words, or a number up to 20, however negative or precise.
fn is_fault_code(cell: Str) -> Bool {
  if fault_words.any(word => cell.equals_no_case_ascii(word)) { return true }
  number = cell.parse_float() catch problem {
    return problem is :too_large and cell.starts_with("-")
  }

  if number != 20.0 { return number < 20.0 }

  // A number that's a hair to either side of 20 is rounded to it, so only its digits can tell.
  digits = cell.lower_ascii().cut('e').0.trim_chars(ascii_set("+0."))
  digits == "2" or digits.starts_with("1")
}

fn SampleLog.add(
  edit self,
  permit: Permit,
  time: Stamp,
  place: Size,
  overall: Level?,
  bass: Level?,
) {
  if not permit.covers(time.minute) {
    @rows_outside_permit += 1
    return
  }

  edit samples = @by_minute.get_or_insert(time.minute, Map())
  for (band, cell) in [(Band.overall, overall), (Band.bass, bass)] {
    level = monitor.as_measured(cell) else continue

    // Logs that overlap repeat rows, which is harmless as long as they agree.
    earlier = samples.get_or_insert((u32(place), band, u16(time.ms)), level)
    if earlier != level {
      fail InvalidRecord {
        reason: "an earlier row gives {earlier} dB {band} for that {@kind} and time",
      }
    }
  }
}

fn SampleLog.averaged(take self) -> MeterLog {
  var log = MeterLog { rows_outside_permit: @rows_outside_permit }
  for minute, samples in take @by_minute { log.by_minute[minute] = averages(samples, @places) }
  log
}

// A logger's clock drifts, so two of its rows can fall in one minute.
fn averages(samples: Samples, places: [Text]) -> Readings {
  var sums = Map<(u32, Band), (i128, Int)>()
  for (place, band, _), level in samples {
    edit sum = sums.get_or_insert((place, band), (0, 0))
    sum = (sum.0 + sound.energy(level), sum.1 + 1)
  }

  var readings: Readings = Map()
  for (place, band), (energy, count) in sums {
    readings[(places[place], band)] = sound.average(energy, count)
  }

  readings
}

fn each_row<Row: csv.Csv + Owned>(text: Str, handle: fn(Row) fails InvalidRecord) {
  var reader = csv.named_reader(text, ',') catch e { fail InvalidRecord { reason: "{e}" } }
  reader.rename_columns(name => name.trim()) catch e { fail InvalidRecord { reason: "{e}" } }

  // Without this, a lone row with no header above it would pass for an empty file.
  for column in csv.column_names<Row>() {
    if not reader.names.has(column) {
      fail InvalidRecord { reason: "the header has no column called {column}" }
    }
  }

  while reader.next() catch e { fail InvalidRecord { reason: "{e}" } } {
    row = reader.decode<Row>(csv.RecordOptions { trim_cells: true }) catch e {
      fail InvalidRecord { reason: "{e}" }
    }

    handle(row) catch e {
      fail InvalidRecord { reason: "{e.reason}, on line {reader.line}" }
    }
  }
}

fn read_time(permit: Permit, text: Str) -> Minute {
  permit.calendar.parse(text) catch problem { fail bad_time(text, problem) }
}

fn read_stamp(permit: Permit, text: Str) -> Stamp {
  permit.calendar.parse_stamp(text) catch problem { fail bad_time(text, problem) }
}

fn bad_time(text: Str, problem: TimeProblem) -> InvalidRecord {
  InvalidRecord { reason: "{text} {problem.message}" }
}

fn refused(refusal: Refusal) -> InvalidRecord { InvalidRecord { reason: refusal.message } }

// Reads the promoters' CSV files, whose rows may be in any order.
import csv
import ./cells { read_level, read_reading, read_stamp, read_time }
import ./drops { Drop, Drops, Survey }
import ./meter_log { MeterLog, PlaceKind, SampleLog }
import ./monitor { Refusal }
import ./permit { Permit }
import ./programme { Programme, Slot }
import ./replay { Warning }

pub data InvalidRecord { reason: Text }

data SlotRow { stage: Text, act: Text, starts: Text, ends: Text }
data WarningRow { time: Text, stage: Text }
data ReadingRow { time: Text, home: Text, overall: Text, bass: Text }
data DeskRow { time: Text, stage: Text, overall: Text, bass: Text }
data DropRow { stage: Text, home: Text, overall: Text, bass: Text }

SlotRow is csv.Csv
WarningRow is csv.Csv
ReadingRow is csv.Csv
DeskRow is csv.Csv
DropRow is csv.Csv

pub fn read_stage_times(permit: Permit, text: Str) -> Programme {
  var programme = Programme.new()
  each_row<SlotRow>(text, row => {
    (starts, ends) = (read_time(permit, row.starts), read_time(permit, row.ends))
    programme.add(permit, Slot { stage: row.stage, act: row.act, starts, ends }) catch problem {
      fail InvalidRecord { reason: problem.message }
    }
  })

  programme
}

pub fn read_warnings(permit: Permit, text: Str) -> List<Warning> {
  var warnings = List<Warning>()
  each_row<WarningRow>(text, row => {
    time = read_stamp(permit, row.time)
    if not permit.has_stage(row.stage) { fail refused(:unknown_stage) }
    if not permit.covers(time.minute) { fail refused(:outside_permit) }
    warnings.push(Warning { stage: row.stage, time })
  })

  warnings
}

pub fn read_readings(permit: Permit, text: Str) -> MeterLog {
  read_log<ReadingRow>(permit, text, :home, row => (row.time, row.home, row.overall, row.bass))
}

pub fn read_desks(permit: Permit, text: Str) -> MeterLog {
  read_log<DeskRow>(permit, text, :stage, row => (row.time, row.stage, row.overall, row.bass))
}

// The two logs differ only in the column that names the place.
fn read_log<Row: csv.Csv + Owned>(
  permit: Permit,
  text: Str,
  kind: PlaceKind,
  cells_of: fn(Row) -> (Str, Str, Str, Str),
) -> MeterLog {
  var log = SampleLog.new(permit, kind)
  each_row<Row>(text, row => {
    (time, place, overall, bass) = cells_of(row)
    levels = (read_reading(:overall, overall), read_reading(:bass, bass))
    log.add(read_stamp(permit, time), place, levels.0, levels.1)
  })

  log.averaged()
}

pub fn read_drops(permit: Permit, text: Str) -> Drops {
  var survey = Survey.new()
  each_row<DropRow>(text, row => {
    (overall, bass) = (read_level(:overall, row.overall), read_level(:bass, row.bass))
    survey.add(permit, Drop { stage: row.stage, home: row.home, overall, bass }) catch problem {
      fail InvalidRecord { reason: problem.message }
    }
  })

  Drops.new(permit, survey) catch missing {
    fail InvalidRecord { reason: "there's no row for {missing.stage} at {missing.home}" }
  }
}

fn each_row<Row: csv.Csv + Owned>(text: Str, handle: fn(Row) fails InvalidRecord) {
  var reader = csv.named_reader(text, ',') catch e { fail InvalidRecord { reason: "{e}" } }
  reader.rename_columns(name => name.trim()) catch e { fail InvalidRecord { reason: "{e}" } }

  // Without this, a lone row with no header above it would pass for an empty file.
  for column in csv.column_names<Row>() {
    if not reader.names.has(column) {
      fail InvalidRecord { reason: "the header has no column called {column}" }
    }
  }

  while reader.next() catch e { fail InvalidRecord { reason: "{e}" } } {
    row = reader.decode<Row>(csv.RecordOptions { trim_cells: true }) catch e {
      fail InvalidRecord { reason: "{e}" }
    }

    handle(row) catch e {
      fail InvalidRecord { reason: "{e.reason}, on line {reader.line}" }
    }
  }
}

fn refused(refusal: Refusal) -> InvalidRecord { InvalidRecord { reason: refusal.message } }

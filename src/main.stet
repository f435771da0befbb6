// allowance PERMIT STAGE_TIMES READINGS WARNINGS [--at TIME] [--next MINUTES]
//   [--drops FILE [--desks FILE]]
//
// Reads the promoters' files, replays them through the library, and prints a report.
import cli
import io
import system
import ./calendar { Minute }
import ./meter_log { MeterLog }
import ./permit { Permit }
import ./records
import ./replay
import ./report
import ./window

// Tells a festival's crew how loud the next few minutes may be, and what another breach would
// bring.
data Options {
  permit: cli.File,
  stage_times: cli.File,
  readings: cli.File,
  warnings: cli.File,
  at: Text?,                // report as of this time, and not just after the last reading
  next: window.Length = 5,  // how many minutes to look ahead
  drops: cli.File?,         // how much quieter each stage is at each home than at its desk
  desks: cli.File?,         // the readings at the stages' desks, which need --drops
}

Options is cli.Cli {
  permit as "PERMIT"
  stage_times as "STAGE_TIMES"
  readings as "READINGS"
  warnings as "WARNINGS"
  at as "--at TIME"
  next as "--next MINUTES"
  drops as "--drops FILE"
  desks as "--desks FILE"
}

data Failure { exit_code: u8, message: Text }

const invalid_input: u8 = 1
const cannot_start: u8 = 2
const output_lost: u8 = 3

fn run(options: Options) {
  if options.desks is not none and options.drops is none {
    fail Failure { exit_code: cannot_start, message: "--desks needs --drops" }
  }

  permit = Permit.from_json(read(options.permit)) catch permit.InvalidPermit(e) {
    fail invalid(options.permit, e.reason)
  }

  until = if options.at is some(time) { some(read_report_time(permit, time)) } else { none }
  programme = read_csv(options.stage_times, text => records.read_stage_times(permit, text))
  log = read_csv(options.readings, text => records.read_readings(permit, text))
  warnings = read_csv(options.warnings, text => records.read_warnings(permit, text))
  drops = options.drops.map(file => read_csv(file, text => records.read_drops(permit, text)))
  desks = options.desks.map(file => read_csv(file, text => records.read_desks(permit, text)))
    else MeterLog {}
  mention_left_out(log, "readings")
  mention_left_out(desks, "desk readings")

  monitor = replay.run(permit, programme, log, warnings, until, drops, desks) catch _ {
    panic("every name and time was checked as it was read")
  }

  io.with_stdout(add => add(report.write(monitor, options.next))) catch e {
    fail Failure { exit_code: output_lost, message: "the report is incomplete: {e}" }
  }
}

fn mention_left_out(log: MeterLog, what: Str) {
  if log.rows_outside_permit == 0 { return }
  rows = log.rows_outside_permit.with_noun("row", "rows")
  io.print_error("allowance: left out {rows} of {what} from outside the permit's dates")
}

fn read(file: cli.File) -> Text {
  io.read_text(file.path()) catch e { fail Failure { exit_code: cannot_start, message: "{e}" } }
}

fn read_csv<T: Owned>(file: cli.File, parse: fn(Str) -> T fails records.InvalidRecord) -> T {
  text = read(file)
  parse(text) catch e { fail invalid(file, e.reason) }
}

fn invalid(file: cli.File, reason: Str) -> Failure {
  Failure { exit_code: invalid_input, message: "{file}: {reason}" }
}

fn read_report_time(permit: Permit, text: Str) -> Minute {
  minute = permit.calendar.parse_stamp(text).minute catch problem {
    fail Failure { exit_code: cannot_start, message: "--at {text} {problem.message}" }
  }

  if not (permit.starts() <= minute <= permit.ends()) {
    fail Failure { exit_code: cannot_start, message: "--at {text} is outside the permit's dates" }
  }

  minute
}

fn main() -> u8 {
  options = cli.read<Options>("allowance") catch e { return cli.report(e) }
  run(options) catch failure {
    return io.report(failure.exit_code, "allowance: {system.unquoted_line(failure.message)}")
  }

  0
}

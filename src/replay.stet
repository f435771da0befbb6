// Takes a monitor through a festival's records, from the first night's opening.
import ./calendar { Minute, Stamp }
import ./drops { Drops }
import ./meter_log { MeterLog }
import ./monitor { Monitor, Refusal }
import ./permit { Permit }
import ./programme { Programme }
import ./rules { History }

pub data Warning { stage: Text, time: Stamp }

// Judges every minute before `until`, given the warnings up to then. By default that's just after
// the last reading at a home, or the time of the last warning if that's later.
pub fn run(
  take permit: Permit,
  take programme: Programme,
  log: MeterLog,
  warnings: [Warning],
  until: Minute? = none,
  take drops: Drops? = none,
  desks: MeterLog = MeterLog {},
) -> Monitor {
  claim if succeeds {
    identical(result.permit, old permit)
      and identical(result.programme, old programme)
      and identical(result.drops, old drops)
  }

  claim if succeeds {
    if until is some(minute) {
      result.now() == minute
    } else {
      (every minute, _ in log.by_minute { minute < result.now() })
        and warnings.all(warning => warning.time.minute <= result.now())
    }
  }

  // Each minute is judged by its own readings, and one that has no row has none.
  claim if succeeds { agrees(log, result.history) }

  // Each stage has its own warnings up to then, and no others.
  claim if succeeds {
    every stage, standing in result.standings {
      standing.warnings == given_to(stage, warnings, result.now())
    }
  }

  if drops is none and not desks.by_minute.is_empty() { fail Refusal.no_drops }
  minutes = log.by_minute.keys().sorted()
  now = until else max(
    minutes.last().map(last => last + 1) else permit.starts(),
    warnings.map(warning => warning.time.minute).max() else permit.starts(),
  )

  var monitor = Monitor.new(permit, programme, drops)
  for index, warning in warnings {
    invariant every stage, standing in monitor.standings {
      standing.warnings == given_to(stage, warnings[..index], now)
    }

    if warning.time.minute <= now { monitor.warn(warning.stage, warning.time) }
  }

  // In a minute with no readings at the homes, there's nothing for a desk to clear.
  for index, minute in minutes {
    invariant identical(monitor.permit, old permit) and identical(monitor.programme, old programme)
    invariant every stage, standing in monitor.standings {
      standing.warnings == given_to(stage, warnings, now)
    }

    invariant agrees(log, monitor.history)
    invariant every earlier in minutes[..index] { earlier < monitor.now() }

    if minute >= now { break }
    readings = log.by_minute.get(minute) else panic("it's one of the keys")
    monitor.record(minute, readings, desks.by_minute.get(minute) else Map())
  }

  monitor.advance_to(now)
  monitor
}

spec fn agrees(log: MeterLog, history: History) -> Bool {
  every index, readings in history.minutes {
    if log.by_minute.get(history.permit.starts() + index) is some(logged) {
      identical(readings, logged)
    } else {
      readings.is_empty()
    }
  }
}

spec fn given_to(stage: Str, warnings: [Warning], now: Int) -> [Stamp] {
  warnings
    .filter(warning => warning.stage == stage and warning.time.minute <= now)
    .map(warning => warning.time)
}

// Gathers a logger's rows into one reading a minute, for each home or each desk.
import ./calendar { Minute, Stamp }
import ./monitor { Readings }
import ./permit { Permit }
import ./records { InvalidRecord }
import ./sound { Level }
import ./terms { Band }

// What the meters at the homes read, or those at the desks.
pub data MeterLog {
  by_minute: Map<Minute, Readings> = Map(),
  // Meters run before and after a festival. Those rows are left out, since no limit applies to
  // them.
  rows_outside_permit: Size = 0,
}

// Whether the meters are at the homes, or at the stages' desks.
pub type PlaceKind = home | stage

// One minute's readings, by the place's number, the band and the millisecond. The key is small
// because a month has millions of them.
type Samples = Map<(u32, Band, u16), Level>

// A meter log as it's being read, before each minute's readings are averaged.
pub type SampleLog {
  permit: read Permit,
  kind: PlaceKind,
  places: List<Text>,
  by_minute: Map<Minute, Samples> = Map(),
  rows_outside_permit: Size = 0,
}

pub fn SampleLog.new(permit: Permit, kind: PlaceKind) -> SampleLog {
  places = match kind {
    :home => permit.terms.homes.map(home => Text(home.name))
    :stage => permit.terms.stages.map(stage => Text(stage))
  }

  SampleLog { permit, kind, places }
}

pub fn SampleLog.add(edit self, time: Stamp, name: Str, overall: Level?, bass: Level?) {
  place = @places.find(name) else fail InvalidRecord { reason: "the permit has no such {@kind}" }
  if not @permit.covers(time.minute) {
    @rows_outside_permit += 1
    return
  }

  edit samples = @by_minute.get_or_insert(time.minute, Map())
  for (band, cell) in [(Band.overall, overall), (Band.bass, bass)] {
    level = sound.as_measured(cell) else continue

    // Logs that overlap repeat rows, which is harmless as long as they agree.
    earlier = samples.get_or_insert((u32(place), band, u16(time.ms)), level)
    if earlier != level {
      fail InvalidRecord {
        reason: "an earlier row gives {earlier} dB {band} for that {@kind} and time",
      }
    }
  }
}

pub fn SampleLog.averaged(take self) -> MeterLog {
  var log = MeterLog { rows_outside_permit: @rows_outside_permit }
  for minute, samples in take @by_minute { log.by_minute[minute] = averages(samples, @places) }
  log
}

// A logger's clock drifts, so two of its rows can fall in one minute.
fn averages(samples: Samples, places: [Text]) -> Readings {
  var sums = Map<(u32, Band), (i128, Int)>()
  for (place, band, _), level in samples {
    edit sum = sums.get_or_insert((place, band), (0, 0))
    sum = (sum.0 + sound.energy(level), sum.1 + 1)
  }

  var readings: Readings = Map()
  for (place, band), (energy, count) in sums {
    readings[(places[place], band)] = sound.average(energy, count)
  }

  readings
}

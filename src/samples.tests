// The example permit and a festival under it, for the tests of several modules.
import ./calendar { Minute, Stamp }
import ./monitor { Monitor }
import ./permit { Permit }
import ./programme { Programme, Slot }
import ./records
import ./sound { Level }
import ./terms { Band }

const permit_bytes: [u8] = embed "../example/permit.json"

pub fn permit_json() -> Text { permit_bytes.utf8_lossy() }

pub fn sample_permit() -> Permit { Permit.from_json(permit_bytes) }

// Church Farm hears only the Dub Tent.
pub const drops_csv = """
  stage,home,overall,bass
  Main,Mill Lane,30,25
  Dub Tent,Mill Lane,38,31.5
  Dub Tent,Church Farm,40,28

  """

// Takes a day of July 2027 and a time, as in "09 21:30".
pub fn july(day_and_time: Str) -> Minute {
  sample_permit().calendar.parse("2027-07-{day_and_time}")
}

// On both nights, each stage has one act from 20:00 and another from 22:00 until the curfew.
pub fn sample_monitor(drops: Str? = none) -> Monitor {
  permit = sample_permit()
  var programme = Programme.new()
  for stage in permit.terms.stages {
    for night in permit.nights {
      (starts, changeover) = (night.opens + 120, night.opens + 240)
      programme.add(permit, Slot { stage, act: "{stage} opener", starts, ends: changeover })
      programme.add(permit, Slot {
        stage,
        act: "{stage} closer",
        starts: changeover,
        ends: night.curfew,
      })
    }
  }

  Monitor.new(permit, programme, drops.map(text => records.read_drops(permit, text)))
}

// Records overall levels at Mill Lane, which hears both stages, for consecutive minutes.
pub fn play(edit monitor: Monitor, day_and_time: Str, levels: [Level]) {
  first = july(day_and_time)
  for index, level in levels {
    monitor.record(first + index, Map.of_pairs([(("Mill Lane", Band.overall), level)]))
  }
}

pub fn warn(edit monitor: Monitor, stage: Str, day_and_time: Str) {
  monitor.warn(stage, Stamp { minute: july(day_and_time) })
}

// The stage is warned, and is still too loud five minutes later. It does that so many times, every
// ten minutes from 21:00.
pub fn after_ignoring(stage: Str, warnings: Int, drops: Str? = none) -> Monitor {
  var monitor = sample_monitor(drops)
  for index in 0..warnings {
    warn(edit monitor, stage, "09 21:{index}0")
    play(edit monitor, "09 21:{index}5", [70])
  }

  monitor
}

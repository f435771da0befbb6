// Feeds the library a minute at a time, as a program at the mixing desk would.
import /src/calendar { Stamp }
import /src/monitor { Monitor, Readings }
import /src/outlook
import /src/permit { Permit }
import /src/programme { Programme, Slot }

const permit_json: [u8] = embed "permit.json"

fn main() {
  permit = Permit.from_json(permit_json)
  starts = permit.calendar.parse("2027-07-09 21:00")
  var programme = Programme.new()
  programme.add(permit, Slot { stage: "Main", act: "Sister Marcia", starts, ends: starts + 60 })

  var monitor = Monitor.new(permit, programme)
  for minute in starts..starts + 10 {
    var readings: Readings = Map()
    readings[("Mill Lane", :overall)] = 62.5
    monitor.record(minute, readings)
  }

  monitor.warn("Main", Stamp { minute: monitor.now() })
  stage = outlook.ahead(monitor, 5).stages[0]
  for ceiling in stage.ceilings {
    Console.print("{ceiling.home} {ceiling.band}: {ceiling.level} dB")
  }

  if stage.prospect is :sanction(threat) {
    Console.print("A breach from {permit.calendar.show(threat.deadline)} brings: {threat.step}")
  }
}

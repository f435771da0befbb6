import ./monitor { Monitor }
import ./samples { july, play, sample_monitor }

// The overall headroom at Mill Lane.
fn ahead(monitor: Monitor, minutes: Size) -> Headroom {
  of_meter(monitor.meters[0], monitor.permit, monitor.now(), minutes) else panic("a limit applies")
}

test "the late limit sets the level as soon as the coming minutes reach it" {
  var monitor = sample_monitor()
  play(edit monitor, "09 22:40", [55; 15])
  expect ahead(monitor, 5).level == 69.4 and ahead(monitor, 5).limit.name == "evening"
  expect ahead(monitor, 6).level == 55.0 and ahead(monitor, 6).limit.name == "late"
}

test "an excess that can't be undone in time leaves the limit itself to hold to" {
  var monitor = sample_monitor()
  play(edit monitor, "09 21:00", [75; 15])
  expect ahead(monitor, 5).is_overdrawn and ahead(monitor, 5).level == 65.0
}

test "a level can be lower than any reading that's believed" {
  var monitor = sample_monitor()
  play(edit monitor, "09 23:00", [48.9, 59.4])
  expect not ahead(monitor, 1).is_overdrawn and ahead(monitor, 1).level == 19.7
}

test "there's no headroom to give while no limit applies" {
  monitor = sample_monitor()
  expect of_meter(monitor.meters[0], monitor.permit, july("10 09:00"), 5) is none
}

type Loudness = Level where 40 <= it <= 72
type Few = Int where 1 <= it <= 20

test "keeping to the level starts no excess, and a tenth of a decibel more does" (
  past: List<Loudness?>,
  minutes: Few,
) {
  var monitor = sample_monitor()
  play(edit monitor, "09 22:50", past.first_items(30).map(level => level else 0))
  headroom = ahead(monitor, minutes)

  for extra in [sound.Decibels(0), 0.1] {
    var meter = copy monitor.meters[0], was_over = false
    for index in 0..minutes {
      meter.record(monitor.permit, monitor.now() + index, headroom.level + extra)
      was_over = was_over or meter.state is :over
    }

    expect was_over == (headroom.is_overdrawn or extra > 0)
  }
}

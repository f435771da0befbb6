// The live stages that a home hears share its levels equally.
import ./calendar { Minute }
import ./monitor { Monitor }
import ./restrictions { Restrictions }
import ./sound { Decibels, Level }

// Returns what each of so many stages gets of a level. It may be below 0 dB.
pub fn share(level: Level, stages: Int) -> Decibels { level - sound.split(stages) }

// Whether the stage has an act on, before its own curfew for that minute's night.
pub fn is_live(monitor: Monitor, stage: Str, minute: Minute) -> Bool {
  monitor.programme.playing(stage, minute) is not none
    and minute < restrictions_at(monitor, stage, minute).curfew
}

fn restrictions_at(monitor: Monitor, stage: Str, minute: Minute) -> Restrictions {
  standing = monitor.standings.get(stage) else panic("it's one of the permit's stages")
  restrictions.on_night(monitor.permit.night_at(minute), standing.sanctions)
}

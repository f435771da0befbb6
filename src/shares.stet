// The live stages that a home hears share its levels equally.
import ./calendar { Minute }
import ./desk_rules { Lineup }
import ./monitor { Monitor }
import ./restrictions
import ./sound { Decibels, Level }

// Returns what each of so many stages gets of a level. It may be below 0 dB.
pub fn share(level: Level, stages: Int) -> Decibels {
  claim result.units == desk_rules.tenths_each(level, stages)

  level - sound.split(stages)
}

// How a stage stands in one minute, by its sanctions so far.
pub data Status {
  stage: Text,
  is_on: Bool,
  // It's on, before its own curfew for that minute's night.
  is_live: Bool,
  cut: Decibels,
}

pub fn status(monitor: Monitor, stage: Str, minute: Minute) -> Status {
  claim result.stage == stage and result.is_right_for(monitor.lineup(), minute)

  standing = monitor.standings.get(stage) else panic("it's one of the permit's stages")
  that_night = restrictions.on_night(monitor.permit.night_at(minute), standing.sanctions)
  is_on = monitor.programme.playing(stage, minute) is not none
  Status { stage, is_on, is_live: is_on and minute < that_night.curfew, cut: that_night.cut }
}

pub spec fn Status.is_right_for(self, lineup: Lineup, minute: Int) -> Bool {
  @is_on == lineup.is_on(@stage, minute)
    and @is_live == lineup.is_live(@stage, minute)
    and @cut.units == lineup.tenths_cut(@stage, minute)
}

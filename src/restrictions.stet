// What a stage's sanctions come to on one night.
import ./calendar { Minute }
import ./escalation { Sanction }
import ./permit { Night }
import ./sound { Decibels }
import ./terms { Lasts }

pub data Restrictions {
  // How far below each limit the stage is held.
  cut: Decibels = 0,
  // The first minute in which it may not play.
  curfew: Minute,
}

// Takes the sanctions so far, in the order that they were imposed. Those that still last add up.
pub fn on_night(night: Night, sanctions: [Sanction]) -> Restrictions {
  // A sanction never leaves a stage better off, and without one it has the permit's terms.
  claim result.cut >= 0 and result.curfew <= night.curfew
  claim if sanctions.is_empty() { result.cut == 0 and result.curfew == night.curfew }

  // Every penalty that still lasts is counted in full, and no other.
  claim result.cut.units == tenths_cut(night, sanctions)
  claim result.curfew == curfew_after(night, sanctions)

  // A stage that's shut down doesn't play another minute of the night.
  claim every sanction in sanctions {
    if is_shutdown(night, sanction) { result.curfew <= max(sanction.breach + 1, night.opens) }
  }

  // Any other loses no more time than its sanctions state.
  claim if not sanctions.any(sanction => is_shutdown(night, sanction)) {
    result.curfew >= night.curfew - sanctions.sum(sanction => minutes_lost(night, sanction))
  }

  // What it played up to its first breach is never past the curfew in hindsight.
  claim result.curfew == night.curfew or sanctions.any(sanction => sanction.breach < result.curfew)

  var cut: Decibels = 0, curfew = night.curfew
  for sanction in sanctions {
    // A curfew can't be moved into minutes that had already been played.
    soonest = max(sanction.breach + 1, night.opens)
    match sanction.step {
      :notice => {}
      :cut(step) => if still_lasts(step.lasts, sanction, night) { cut += step.decibels }
      :earlier_curfew(step) => if still_lasts(step.lasts, sanction, night) {
        curfew = min(curfew, max(curfew - step.minutes, soonest))
      }
      :shutdown(step) => if still_lasts(step.lasts, sanction, night) {
        curfew = min(curfew, soonest)
      }
    }
  }

  Restrictions { cut, curfew }
}

fn still_lasts(lasts: Lasts, sanction: Sanction, night: Night) -> Bool {
  match lasts {
    :night => sanction.breach >= night.opens
    :festival => true
  }
}

// The rules, for the claims.

pub spec fn tenths_cut(night: Night, sanctions: [Sanction]) -> Int {
  sanctions.sum(sanction => {
    if sanction.step is :cut(cut) and reaches(night, sanction, cut.lasts) {
      cut.decibels.units
    } else {
      0
    }
  })
}

pub spec fn curfew_after(night: Night, sanctions: [Sanction]) -> Int {
  latest = sanctions.last() else return night.curfew
  before = curfew_after(night, sanctions[..sanctions.size - 1])
  still_to_play = max(before - max(latest.breach + 1, night.opens), 0)
  if is_shutdown(night, latest) { return before - still_to_play }
  before - min(minutes_lost(night, latest), still_to_play)
}

spec fn minutes_lost(night: Night, sanction: Sanction) -> Int {
  :earlier_curfew(earlier) = sanction.step else return 0
  if reaches(night, sanction, earlier.lasts) { earlier.minutes } else { 0 }
}

spec fn is_shutdown(night: Night, sanction: Sanction) -> Bool {
  sanction.step is :shutdown(shutdown) and reaches(night, sanction, shutdown.lasts)
}

// A penalty has lapsed only if it was for one night, and a later night has opened since.
spec fn reaches(night: Night, sanction: Sanction, lasts: Lasts) -> Bool {
  not (lasts is :night and sanction.breach < night.opens)
}

pub proof fn curfew_only_comes_forward(night: Night, earlier: [Sanction], later: [Sanction]) {
  require earlier.is_prefix_of(later)
  decreases later.size
  claim curfew_after(night, later) <= curfew_after(night, earlier)

  if earlier.size < later.size {
    curfew_only_comes_forward(night, earlier, later[..later.size - 1])
  }
}

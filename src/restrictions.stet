// What a stage's sanctions come to on one night.
import ./calendar { Minute }
import ./escalation { Sanction }
import ./permit { Night }
import ./sound { Decibels }
import ./terms { Lasts }

pub data Restrictions {
  // How far below each limit the stage is held.
  cut: Decibels = 0,
  // The first minute in which it may not play.
  curfew: Minute,
}

// Takes the sanctions so far, in the order that they were imposed. Those that still last add up.
pub fn on_night(night: Night, sanctions: [Sanction]) -> Restrictions {
  // A sanction never leaves a stage better off, and without one it has the permit's terms.
  claim result.cut >= 0 and result.curfew <= night.curfew
  claim if sanctions.is_empty() { result.cut == 0 and result.curfew == night.curfew }

  var cut: Decibels = 0, curfew = night.curfew
  for sanction in sanctions {
    // A curfew can't be moved into minutes that had already been played.
    soonest = max(sanction.breach + 1, night.opens)
    match sanction.step {
      :notice => {}
      :cut(step) => if still_lasts(step.lasts, sanction, night) { cut += step.decibels }
      :earlier_curfew(step) => if still_lasts(step.lasts, sanction, night) {
        curfew = min(curfew, max(curfew - step.minutes, soonest))
      }
      :shutdown(step) => if still_lasts(step.lasts, sanction, night) {
        curfew = min(curfew, soonest)
      }
    }
  }

  Restrictions { cut, curfew }
}

fn still_lasts(lasts: Lasts, sanction: Sanction, night: Night) -> Bool {
  match lasts {
    :night => sanction.breach >= night.opens
    :festival => true
  }
}

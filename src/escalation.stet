// One stage's warnings, and the steps that it has been moved up for not heeding them.
import ./calendar { Minute, Stamp }
import ./terms { Step, Steps }

// A step that was imposed for a breach in the minute `breach`, after a warning in `warned`.
pub data Sanction { step: Step, warned: Minute, breach: Minute }

// What another breach would bring.
pub type Prospect =
  | warning  // no warning stands, so the stage would have to be given one first
  | sanction(Threat)

// A breach brings `step` in any minute from `deadline` on.
pub data Threat { step: Step, warned: Minute, deadline: Minute }

// It belongs to the stage, so it carries over from act to act and from night to night.
pub type Standing {
  pub readonly steps: Steps,
  pub readonly response_minutes: u32,
  pub readonly warnings: List<Stamp> = [],
  pub readonly sanctions: List<Sanction> = [],
}
  // Each sanction follows a real warning. None of the minute that it's for was in the response
  // time, not even a second.
  claim every sanction in @sanctions {
    any warning in @warnings {
      warning.minute == sanction.warned
        and sanction.breach * 60_000 - warning.total_ms() >= Int(@response_minutes) * 60_000
    }
  }

  // That warning came after every earlier sanction, so no warning is punished twice.
  claim every later in 0..@sanctions.size {
    every earlier in 0..later { @sanctions[earlier].breach < @sanctions[later].warned }
  }

  // No step is skipped, and the last one repeats.
  claim every index, sanction in @sanctions { sanction.step == @steps[min(index, @steps.size - 1)] }

pub fn Standing.new(steps: Steps, response_minutes: u32) -> Standing {
  Standing { steps, response_minutes }
}

// Warnings may be noted in any order.
pub fn Standing.warn(edit self, time: Stamp) {
  claim @warnings == old @warnings + [time] and @sanctions == old @sanctions

  @warnings.push(time)
}

// The earliest warning that stands is the one that counts, so repeating it buys no more time.
pub fn Standing.prospect(self) -> Prospect {
  claim (result is :warning) == not @warnings.any(warning => @still_stands(warning.minute))

  // The deadline is the first minute to start once the whole response time has passed.
  claim if result is :sanction(threat) {
    any first in @warnings {
      first.minute == threat.warned
        and 0 <= (threat.deadline - @response_minutes) * 60_000 - first.total_ms() < 60_000
        and every warning in @warnings {
          if @still_stands(warning.minute) { first.total_ms() <= warning.total_ms() }
        }
    }
  }

  claim if result is :sanction(threat) {
    @still_stands(threat.warned) and threat.step == @steps[min(@sanctions.size, @steps.size - 1)]
  }

  standing = @warnings.filter(warning => @still_stands(warning.minute))
  earliest = standing.min_by(warning => (warning.minute, warning.ms)) else return :warning
  step = @steps[min(@sanctions.size, @steps.size - 1)]
  :sanction(Threat {
    step,
    warned: earliest.minute,
    deadline: earliest.rounded_up() + @response_minutes,
  })
}

// Notes a breach, which moves the stage up one step if its time to respond has run out.
pub fn Standing.breach(edit self, minute: Minute) {
  // A breach brings just what the stage was told that it would.
  claim if (old self).prospect() is :sanction(threat) and minute >= threat.deadline {
    @sanctions
      == old @sanctions + [Sanction { step: threat.step, warned: threat.warned, breach: minute }]
  } else {
    @sanctions == old @sanctions
  }

  claim @warnings == old @warnings

  :sanction(threat) = @prospect() else return
  if minute < threat.deadline { return }
  @sanctions.push(Sanction { step: threat.step, warned: threat.warned, breach: minute })
}

// A sanction uses up every warning that was given in its minute or before.
fn Standing.still_stands(self, warned: Minute) -> Bool {
  claim result == every sanction in @sanctions { sanction.breach < warned }

  latest = @sanctions.last() else return true
  latest.breach < warned
}

// One stage's warnings, and the steps that it has been moved up for not heeding them.
import ./calendar { Minute }
import ./terms { Step, Steps }

// A step that was imposed for a breach in the minute `breach`, after the warning at `warned`.
pub data Sanction { step: Step, warned: Minute, breach: Minute }

// What another breach would bring.
pub type Prospect =
  | warning  // no warning stands, so the stage would have to be given one first
  | sanction(Threat)

// A breach brings `step` in any minute from `deadline` on.
pub data Threat { step: Step, warned: Minute, deadline: Minute }

// It belongs to the stage, so it carries over from act to act and from night to night.
pub type Standing {
  pub readonly steps: Steps,
  pub readonly response_minutes: u32,
  pub readonly warnings: List<Minute> = [],
  pub readonly sanctions: List<Sanction> = [],
}
  // Each sanction follows a real warning, by the whole response time.
  claim every sanction in @sanctions {
    @warnings.has(sanction.warned) and sanction.breach >= sanction.warned + @response_minutes
  }

  // That warning came after every earlier sanction, so no warning is punished twice.
  claim every later in 0..@sanctions.size {
    every earlier in 0..later { @sanctions[earlier].breach < @sanctions[later].warned }
  }

  // No step is skipped, and the last one repeats.
  claim every index, sanction in @sanctions { sanction.step == @steps[min(index, @steps.size - 1)] }

pub fn Standing.new(steps: Steps, response_minutes: u32) -> Standing {
  Standing { steps, response_minutes }
}

// Warnings may be noted in any order.
pub fn Standing.warn(edit self, minute: Minute) {
  claim @warnings == old @warnings + [minute] and @sanctions == old @sanctions

  @warnings.push(minute)
}

// The earliest warning that stands is the one that counts, so repeating it buys no more time.
pub fn Standing.prospect(self) -> Prospect {
  claim (result is :warning) == not @warnings.any(minute => @still_stands(minute))
  claim if result is :sanction(threat) {
    @warnings.has(threat.warned)
      and threat.deadline == threat.warned + @response_minutes
      and every minute in @warnings {
        if @still_stands(minute) { threat.warned <= minute }
      }
  }

  claim if result is :sanction(threat) {
    @still_stands(threat.warned) and threat.step == @steps[min(@sanctions.size, @steps.size - 1)]
  }

  warned = @warnings.filter(minute => @still_stands(minute)).min() else return :warning
  step = @steps[min(@sanctions.size, @steps.size - 1)]
  :sanction(Threat { step, warned, deadline: warned + @response_minutes })
}

// Notes a breach, which moves the stage up one step if its time to respond has run out.
pub fn Standing.breach(edit self, minute: Minute) {
  // A breach brings just what the stage was told that it would.
  claim if (old self).prospect() is :sanction(threat) and minute >= threat.deadline {
    @sanctions
      == old @sanctions + [Sanction { step: threat.step, warned: threat.warned, breach: minute }]
  } else {
    @sanctions == old @sanctions
  }

  claim @warnings == old @warnings

  :sanction(threat) = @prospect() else return
  if minute < threat.deadline { return }
  @sanctions.push(Sanction { step: threat.step, warned: threat.warned, breach: minute })
}

// A sanction uses up every warning that was given before it.
fn Standing.still_stands(self, warned: Minute) -> Bool {
  claim result == every sanction in @sanctions { sanction.breach < warned }

  latest = @sanctions.last() else return true
  latest.breach < warned
}

// Joins the minutes of an excess into one incident.
import ./calendar { Minute }
import ./programme { Slot }
import ./sound { Decibels, Level }
import ./terms { Limit }

// One limit that was broken at one home in one minute, with the acts that the home could hear.
pub data Excess { minute: Minute, home: Text, limit: Limit, average: Level, heard: List<Slot> }

pub fn Excess.amount(self) -> Decibels { @average - @limit.level }

pub type Excesses = List<Excess> where it.size > 0

// What one minute showed, over the whole site.
pub type Finding =
  | over(Excesses)
  | gap  // nothing was seen to be over, but a meter that was last over has no reading
  | clear

pub data Incident {
  starts: Minute,
  // The first clear minute after it, or none if it's still open.
  ends: Minute? = none,
  evidence: Evidence,
}

pub data Evidence {
  worst: Excess,
  minutes_over: Size = 0,
  // Each is in the order that its members first had a part in the incident.
  homes: Set<Text> = Set(),
  limits: Set<Text> = Set(),
  acts: Set<Slot> = Set(),
}

pub type IncidentLog {
  pub readonly incidents: List<Incident> = [],
  pub readonly starts: Minute,
  // The minute that the next finding is about.
  pub readonly now: Minute,
  pub readonly findings: ProofOnly<List<Finding>> = proof_only([]),
}
  claim @now == @starts + @findings.size

  // An incident starts with an excess, has no clear minute in it, and ends only at a clear minute.
  claim every incident in @incidents {
    @starts <= incident.starts < (incident.ends else @now) <= @now
      and @findings[incident.starts - @starts] is :over(_)
  }
  claim every incident in @incidents {
    every index, finding in @findings {
      if incident.covers(@starts + index) { finding is not :clear }
    }
  }
  claim every incident in @incidents {
    if incident.ends is some(ends) {
      @starts <= ends < @now and @findings[ends - @starts] is :clear
    }
  }

  // Every minute of excess is in an incident, and no two incidents share a minute.
  claim every index, finding in @findings {
    if finding is :over(_) {
      any incident in @incidents { incident.covers(@starts + index) }
    }
  }
  claim every later in 0..@incidents.size {
    every earlier in 0..later {
      @incidents[earlier].ends is some(ends) and ends < @incidents[later].starts
    }
  }

pub spec fn Incident.covers(self, minute: Int) -> Bool {
  @starts <= minute and (@ends is none or @ends is some(ends) and minute < ends)
}

pub fn IncidentLog.new(starts: Minute) -> IncidentLog { IncidentLog { starts, now: starts } }

// Takes what the minute `now` showed, and moves on to the next.
pub fn IncidentLog.record(edit self, finding: Finding) {
  claim @findings == old @findings + [finding] and @now == old @now + 1

  last = @incidents.size - 1
  is_open = last >= 0 and @incidents[last].ends is none
  match finding {
    :over(excesses) => if is_open {
      @incidents[last].evidence.add(excesses)
    } else {
      @incidents.push(Incident { starts: @now, evidence: Evidence.new(excesses) })
    }
    :gap => {}
    :clear => if is_open { @incidents[last].ends = @now }
  }

  @findings = proof_only(@findings + [finding])
  @now += 1
}

fn Evidence.new(excesses: Excesses) -> Evidence {
  var evidence = Evidence { worst: excesses[0] }
  evidence.add(excesses)
  evidence
}

fn Evidence.add(edit self, excesses: [Excess]) {
  @minutes_over += 1
  for excess in excesses {
    if excess.amount() > @worst.amount() { @worst = excess }
    @homes.add(excess.home)
    @limits.add(excess.limit.name)
    @acts.extend(excess.heard)
  }
}

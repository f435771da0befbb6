// A permit whose terms have been checked, with its dates as minutes.
import json
import ./calendar { Calendar, Minute }
import ./terms { Limit, Terms }

pub type Permit {
  pub readonly terms: Terms,
  pub readonly calendar: Calendar,
  pub readonly nights: List<Night>,
} where nights.size > 0
  claim are_in_order(@nights)
  claim calendar.is_in_range(@nights[0].opens)
    and calendar.is_in_range(@nights[@nights.size - 1].ends)

// Each night starts where the one before it ends.
spec fn are_in_order(nights: [Night]) -> Bool {
  every index, night in nights {
    night.opens < night.curfew <= night.ends
      and (index == 0 or nights[index - 1].ends == night.opens)
  }
}

// A night lasts until the next one opens, so it includes the hours after its curfew.
pub data Night { opens: Minute, curfew: Minute, ends: Minute }

pub data InvalidPermit { reason: Text }

pub fn Permit.from_json(text: [u8]) -> Permit {
  // A misspelled term would otherwise be dropped without a word.
  given = json.decode_strict<Terms>(text) catch e { fail InvalidPermit { reason: "{e}" } }
  Permit.new(given)
}

pub fn Permit.new(take given: Terms) -> Permit {
  local = Calendar.in_zone(given.time_zone)
    else fail InvalidPermit { reason: "there's no time zone called {given.time_zone}" }

  home_names = given.homes.map(home => Text(home.name))
  stage_names = given.stages.map(stage => Text(stage))
  check_unique("stage", stage_names)
  check_unique("home", home_names)
  check_unique("limit", given.limits.map(limit => Text(limit.name)))
  for home in given.homes { check_known("stage", home.hears, stage_names) }
  for limit in given.limits { check_known("home", limit.homes, home_names) }

  nights = read_nights(given, local)
  Permit { terms: given, calendar: local, nights }
}

pub fn Permit.starts(self) -> Minute { @nights[0].opens }
pub fn Permit.ends(self) -> Minute { @nights[@nights.size - 1].ends }
pub fn Permit.covers(self, minute: Minute) -> Bool { @starts() <= minute < @ends() }

// Returns the latest night to have opened by `minute`, or the first if none has.
pub fn Permit.night_at(self, minute: Minute) -> Night {
  claim @nights.has(result)
  claim if @covers(minute) { result.opens <= minute < result.ends }
  claim if minute >= @ends() { result.ends == @ends() }

  @nights.last_where(night => night.opens <= minute) else @nights[0]
}

pub fn Permit.is_in_force(self, limit: Limit, minute: Minute) -> Bool {
  // The rules that other claims state rest on this, so it has to have an answer for every minute.
  claim never panics
  claim terminates

  @covers(minute) and limit.covers(@calendar.time_of_day(minute))
}

pub fn Permit.has_stage(self, name: Str) -> Bool { @terms.stages.any(stage => stage == name) }
pub fn Permit.has_home(self, name: Str) -> Bool { @terms.homes.any(home => home.name == name) }

fn read_nights(given: Terms, local: Calendar) -> List<Night> {
  claim if succeeds { are_in_order(result) }
  claim if succeeds {
    every night in result {
      calendar.is_in_range(night.opens) and calendar.is_in_range(night.ends)
    }
  }

  var nights = List<Night>()
  for index, night in given.nights {
    opens = read_time(local, night.opens)
    curfew = read_time(local, night.curfew)
    ends = read_time(local, given.nights.get(index + 1)?.opens else given.ends)
    if not (opens < curfew <= ends) {
      fail InvalidPermit {
        reason: "the curfew {night.curfew} isn't between its night's opening and that night's end",
      }
    }

    nights.push(Night { opens, curfew, ends })
  }

  nights
}

fn read_time(local: Calendar, text: Str) -> Minute {
  local.parse(text) catch problem { fail InvalidPermit { reason: "{text} {problem.message}" } }
}

fn check_unique(kind: Str, names: [Text]) {
  var seen = Set<Text>()
  for name in names {
    if seen.has(name) {
      fail InvalidPermit { reason: "two {kind}s are called {name}" }
    }

    seen.add(name)
  }
}

fn check_known(kind: Str, names: terms.Names?, known: [Text]) {
  for name in names else return {
    if not known.has(name) {
      fail InvalidPermit { reason: "there's no {kind} called {name}" }
    }
  }
}

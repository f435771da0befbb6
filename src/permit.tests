import ./drafts { Draft, DraftLimit }
import ./samples { july, permit_json, sample_permit }
import ./terms { Home }

fn limits_at(day_and_time: Str) -> Text {
  permit = sample_permit()
  in_force = permit.terms.limits.filter(limit => permit.is_in_force(limit, july(day_and_time)))
  in_force.map(limit => Text(limit.name)).join(", ")
}

test limits_at {
  "09 18:00" => "evening, evening bass"
  "09 22:59" => "evening, evening bass"
  "09 23:00" => "late, late bass"
  "10 01:59" => "late, late bass"
  "10 02:00" => ""
  "09 01:00" => ""
  "11 18:00" => ""
}

// It has one limit, with these hours, and the example's dates.
fn with_hours(from: Str, until: Str) -> Permit {
  example = sample_permit().terms
  Draft { nights: example.nights, ends: example.ends, limits: [DraftLimit { from, until }] }.load()
}

test "a limit that starts and ends at the same time applies all day" {
  permit = with_hours("18:00", "18:00")
  for minute in permit.starts()..permit.ends() {
    expect permit.is_in_force(permit.terms.limits[0], minute)
  }
}

test "the small hours belong to the night before" {
  permit = sample_permit()
  expect permit.night_at(july("10 17:59")).curfew == july("10 01:00")
  expect permit.night_at(july("10 18:00")).curfew == july("11 01:00")
}

// Returns why the example permit is refused once `good` is replaced by `bad`.
fn refusal(good: Str, bad: Str) -> Text {
  _ = Permit.from_json(permit_json().replace(good, bad)) catch e { return e.reason }
  "accepted"
}

test refusal {
  "Europe/London", "London"               => "there's no time zone called London"
  `"Main",`, `"Dub Tent",`                => "two stages are called Dub Tent"
  "Church Farm", "Mill Lane"              => "two homes are called Mill Lane"
  "late bass", "late"                     => "two limits are called late"
  `["Dub Tent"]`, `["Dub"]`               => "there's no stage called Dub"
  `"late",`, `"late", "homes": ["Mill"],` => "there's no home called Mill"
  "2027-07-11 02:00", "Sunday"            => "Sunday isn't a time such as 2027-07-09 21:30"
  "2027-07-10 01:00", "2027-07-09 01:00"  =>
    "the curfew 2027-07-09 01:00 isn't between its night's opening and that night's end"
  "2027-07-10 01:00", "2027-07-09 18:00"  =>
    "the curfew 2027-07-09 18:00 isn't between its night's opening and that night's end"
  "2027-07-11 02:00", "2027-07-11 00:30"  =>
    "the curfew 2027-07-11 01:00 isn't between its night's opening and that night's end"
}

test "a term that's misspelled or out of range is refused by name" {
  expect refusal(`"hears"`, `"heard"`).contains("heard")
  expect refusal(`["Dub Tent"]`, "[]").contains("homes[1].hears")
  expect refusal(`"minutes": 15`, `"minutes": 0`).contains("limits[0].minutes")
  expect refusal(`"level": 65`, `"level": 650`).contains("limits[0].level")
  expect refusal(`"from": "18:00"`, `"from": "18:00:30"`).contains("limits[0].from")
  expect refusal(`"shutdown"`, `"fine"`).contains("steps[3]")
}

// Returns why the example permit is refused once one of its lists is emptied.
fn refusal_without(term: Str) -> Text {
  (_, some(rest)) = permit_json().cut_text("\"{term}\": [") else panic("it's in the permit")
  refusal(rest.cut_text("\n  ]").0, "")
}

test "a permit needs nights, homes, limits and steps" {
  expect refusal_without(each("nights", "homes", "limits")).contains("needs at least one night")
  expect refusal_without("steps").contains("can't be empty")
}

test "a home or a limit may list several names" {
  given = Draft {
    stages: ["Main", "Dub Tent"],
    homes: [Home { name: "Mill Lane" }, Home { name: "Church Farm", hears: ["Dub Tent", "Main"] }],
    limits: [DraftLimit { homes: ["Church Farm", "Mill Lane"] }],
  }.load().terms

  expect given.homes[1].can_hear("Main") and given.homes[1].can_hear("Dub Tent")
  expect given.limits[0].protects("Mill Lane") and given.limits[0].protects("Church Farm")
}

// The claims take `is_in_force` as given, so only tests say that it follows the local clocks.
test "a limit's hours follow the clocks when they change" {
  (day, next_day, late_minutes) =
    each(("2027-03-27", "2027-03-28", 120), ("2027-10-30", "2027-10-31", 240))
  var given = sample_permit().terms
  given.nights = [terms.NightTerms { opens: "{day} 18:00", curfew: "{next_day} 03:00" }]
  given.ends = "{next_day} 06:00"

  permit = Permit.new(given)
  late = permit.terms.limits[1]
  starts = permit.calendar.parse("{day} 23:00")
  for minute in permit.starts()..permit.ends() {
    expect permit.is_in_force(late, minute) == (starts <= minute < starts + late_minutes)
  }
}

test "limits that hand over on any hour, up to 24:00, leave no minute out and share none" {
  (hour, seconds) = (each(1..=24), each("", ":00", ":00.000"))
  before = with_hours("{(hour - 1).zero_pad(2)}:00", "{hour.zero_pad(2)}:00{seconds}")
  after = with_hours("{(hour % 24).zero_pad(2)}:00", "{(hour - 1).zero_pad(2)}:00")
  midnight = july("10 00:00")
  for minute in midnight..midnight + 1440 {
    is_in_hour = (minute - midnight) / 60 == hour - 1
    expect before.is_in_force(before.terms.limits[0], minute) == is_in_hour
    expect after.is_in_force(after.terms.limits[0], minute) != is_in_hour
  }
}

test "a limit until 24:00 is the same as one until 00:00" {
  from = each("00:00", "00:01", "18:00", "23:59")
  expect with_hours(from, "24:00").terms == with_hours(from, "00:00").terms
}

test "no limit starts at 24:00, or ends after it" {
  expect with_hours(each("24:00", "24:00:00"), "02:00") fails InvalidPermit {
    reason: `"limits[0].from": must be a time of day, such as 09:30`,
  }

  expect with_hours(
    "18:00",
    each("24:01", "24:00:01", "24:00:00.5", "25:00", "24", "24:"),
  ) fails InvalidPermit { reason: `"limits[0].until": must be a time of day, such as 09:30` }

  expect with_hours("18:00", "23:59:30") fails InvalidPermit {
    reason: `"limits[0].until": must be a whole minute`,
  }
}

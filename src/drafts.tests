// Writes permits for the tests. Each term has a default, so a test names only those that matter to
// it. Times are plain text, so that a draft can say what a permit may not.
import json { Json }
import ./permit { Permit }
import ./sound { Level }
import ./terms { Band, Cut, Home, NightTerms, Step }

pub const cut_for_the_night: Step = :cut(Cut { decibels: 3, lasts: :night })

// By default it's one evening, with one stage and one home.
pub data Draft {
  time_zone: Text = "Europe/London",
  nights: List<NightTerms> = [NightTerms { opens: "2027-07-09 20:00", curfew: "2027-07-09 23:00" }],
  ends: Text = "2027-07-09 23:00",
  stages: List<Text> = ["Main"],
  homes: List<Home> = [Home { name: "Mill Lane" }],
  limits: List<DraftLimit> = [DraftLimit {}],
  response_minutes: Int = 5,
  steps: List<Step> = [:notice, cut_for_the_night],
}

pub data DraftLimit {
  name: Text = "evening",
  band: Band = :overall,
  level: Level = 65,
  minutes: Int = 15,
  from: Text = "20:00",
  until: Text = "23:00",
  homes: List<Text>? = none,
}

Draft is Json

pub fn Draft.json(self) -> Text { json.encode(self) }

pub fn Draft.load(self) -> Permit { Permit.from_json(@json()) }

// How much quieter each stage is at each home that hears it than at its own desk.
import ./permit { Permit }
import ./sound { Level }
import ./terms { Band }

// A band may be left out only if no limit protects the home in it.
pub data Drop { stage: Text, home: Text, overall: Level?, bass: Level? }

fn Drop.in_band(self, band: Band) -> Level? {
  match band {
    :overall => @overall
    :bass => @bass
  }
}

// The drops that have been measured so far.
pub type Survey { rows: Map<(Text, Text), Drop> }

pub table DropProblem | message: Str {
  unknown_stage       | "the permit has no such stage"
  unknown_home        | "the permit has no such home"
  unheard             | "that home doesn't hear that stage"
  repeated            | "that stage already has a drop for that home"
  no_overall          | "overall: can't be empty, since a limit protects that home in that band"
  no_bass             | "bass: can't be empty, since a limit protects that home in that band"
}

pub fn Survey.new() -> Survey { Survey { rows: Map() } }

// Drops may be added in any order.
pub fn Survey.add(edit self, permit: Permit, take drop: Drop) fails DropProblem {
  if not permit.has_stage(drop.stage) { fail :unknown_stage }
  home = permit.terms.homes.first_where(each => each.name == drop.home) else fail :unknown_home
  if not home.can_hear(drop.stage) { fail :unheard }
  if @rows.has((drop.stage, drop.home)) { fail :repeated }
  for limit in permit.terms.limits {
    if limit.protects(home.name) and drop.in_band(limit.band) is none {
      fail if limit.band is :overall { DropProblem.no_overall } else { DropProblem.no_bass }
    }
  }

  @rows[(drop.stage, drop.home)] = drop
}

// A survey that leaves nothing out. It's good only for the permit that it was checked against.
pub type Drops { survey: Frozen<Survey> }

pub data MissingDrop { stage: Text, home: Text }

pub fn Drops.new(permit: Permit, take survey: Survey) -> Drops fails MissingDrop {
  for stage in permit.terms.stages {
    for home in permit.terms.homes {
      if home.can_hear(stage) and not survey.rows.has((stage, home.name)) {
        fail MissingDrop { stage, home: home.name }
      }
    }
  }

  Drops { survey: Frozen.of(survey) }
}

// There's always one if the home hears the stage, and a limit protects it in that band.
pub fn Drops.get(self, stage: Str, home: Str, band: Band) -> Level? {
  (try @survey.rows.get((stage, home))).in_band(band)
}

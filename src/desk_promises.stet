// What a crew can rely on if it keeps to its desk levels. There's no code here, only claims.
part of desk_levels

// If every stage keeps to either of its desk levels, their sound at a home never adds up to more
// than the meter there is allowed. `played` has the level at each desk in that meter's band.
pub proof fn shares_add_up(
  monitor: Monitor,
  minutes: window.Length,
  shown: MeterOutlook,
  played: Map<Text, Level>,
) {
  spec given = outlook.ahead(monitor, minutes)
  spec stages = monitor.permit.terms.stages

  require given.meters.has(shown)
  require every stage, level in played {
    level == 0 or any told in given.stages {
      told.stage == stage and any each in told.desk_levels {
        each.band == shown.band and (level <= each.steady or level <= each.at_most)
      }
    }
  }

  claim stages.sum(stage => scaled_energy(monitor.drops, shown, played, stage)) <= sound.energy(200)

  spec lineup = monitor.lineup()
  spec sharers = lineup.sharers_in(shown.home, monitor.now(), minutes)
  spec most = sound.energy(200 - sound.split(max(sharers, 1)))
  prove every stage in stages {
    scaled_energy(monitor.drops, shown, played, stage)
      <= if lineup.is_live_in(stage, monitor.now(), minutes) and shown.home.can_hear(stage) {
        most
      } else {
        0
      }
  } by {
    sound.louder_has_no_less_energy()
    prove every told in given.stages {
      every each in told.desk_levels {
        if told.stage == stage and each.band == shown.band and shown.home.can_hear(stage) {
          basis = told.basis(monitor, minutes)
          lineup.is_live_in(stage, monitor.now(), minutes)
            and basis.drop(shown) is not none
            and max(each.steady.units, each.at_most.units)
              <= max(basis.at_desk(shown, shown.headroom.level), 0)
        }
      }
    } by {
      prove told.basis(monitor, minutes).gives(told.desk_levels, given.meters)
      prove told.basis(monitor, minutes).is_lowest(each, given.meters)
    }
  }

  sum_is_within_count(
    stages,
    stage => scaled_energy(monitor.drops, shown, played, stage),
    stage => lineup.is_live_in(stage, monitor.now(), minutes) and shown.home.can_hear(stage),
    most,
  )
}

// The energy of a stage's sound at the home, by its drop. The table of energies starts at 0 dB, and
// that sound may be lower, so everything is turned up until the allowed level is at 200 dB. Where
// it still doesn't fit the table, or has no drop, it's counted in a way that can only hurt the
// claim.
spec fn scaled_energy(
  drops: Drops?,
  shown: MeterOutlook,
  played: Map<Text, Level>,
  stage: Str,
) -> Int {
  level = played.get(stage) else return 0
  if level == 0 or not shown.home.can_hear(stage) { return 0 }

  too_much = sound.energy(200) + 1
  table = drops else return too_much
  drop = table.get(stage, shown.home.name, shown.band) else return too_much
  tenths = level.units - drop.units + 2000 - shown.headroom.level.units
  if tenths > 2000 { too_much } else { sound.energy(Decibels.units(max(tenths, 0))) }
}

proof fn sum_is_within_count<T: Exact>(
  items: [T],
  amount: fn(T) -> Int,
  counts: fn(T) -> Bool,
  most: Int,
) {
  require every item in items {
    amount(item) <= if counts(item) { most } else { 0 }
  }

  claim items.sum(amount) <= items.count(counts) * most

  if items.size > 0 {
    sum_is_within_count(items[..items.size - 1], amount, counts, most)
  }
}

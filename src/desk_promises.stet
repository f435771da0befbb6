// What a crew can rely on if it keeps to its desk levels. There's no code here, only claims.
part of desk_levels

// If every stage keeps to either of its desk levels, their sound at a home never adds up to more
// than the meter there is allowed. `played` has the level at each desk in that meter's band.
pub proof fn shares_add_up(
  monitor: Monitor,
  minutes: window.Length,
  shown: MeterOutlook,
  played: Map<Text, Level>,
) {
  spec given = outlook.ahead(monitor, minutes)
  spec stages = monitor.permit.terms.stages

  require given.meters.has(shown)
  require every stage, level in played {
    level == 0 or any told in given.stages {
      told.stage == stage and any each in told.desk_levels {
        each.band == shown.band and (level <= each.steady or level <= each.at_most)
      }
    }
  }

  claim stages.sum(stage => scaled_energy(monitor.drops, shown, played, stage)) <= sound.energy(200)

  spec lineup = monitor.lineup()
  spec sharers = lineup.sharers_in(shown.home, monitor.now(), minutes)
  spec most = sound.energy(200 - sound.split(max(sharers, 1)))
  prove every stage in stages {
    scaled_energy(monitor.drops, shown, played, stage)
      <= if lineup.is_live_in(stage, monitor.now(), minutes) and shown.home.can_hear(stage) {
        most
      } else {
        0
      }
  } by {
    sound.louder_has_no_less_energy()
    prove every told in given.stages {
      every each in told.desk_levels {
        if told.stage == stage and each.band == shown.band and shown.home.can_hear(stage) {
          basis = told.basis(monitor, minutes)
          lineup.is_live_in(stage, monitor.now(), minutes)
            and basis.drop(shown) is not none
            and max(each.steady.units, each.at_most.units)
              <= max(basis.at_desk(shown, shown.headroom.level), 0)
        }
      }
    } by {
      prove told.basis(monitor, minutes).gives(told.desk_levels, given.meters)
      prove told.basis(monitor, minutes).is_lowest(each, given.meters)
    }
  }

  sum_is_within_count(
    stages,
    stage => scaled_energy(monitor.drops, shown, played, stage),
    stage => lineup.is_live_in(stage, monitor.now(), minutes) and shown.home.can_hear(stage),
    most,
  )
}

// The energy of a stage's sound at the home, by its drop. The table of energies starts at 0 dB, and
// that sound may be lower, so everything is turned up until the allowed level is at 200 dB. Where
// it still doesn't fit the table, or has no drop, it's counted in a way that can only hurt the
// claim.
spec fn scaled_energy(
  drops: Drops?,
  shown: MeterOutlook,
  played: Map<Text, Level>,
  stage: Str,
) -> Int {
  level = played.get(stage) else return 0
  if level == 0 or not shown.home.can_hear(stage) { return 0 }

  too_much = sound.energy(200) + 1
  table = drops else return too_much
  drop = table.get(stage, shown.home.name, shown.band) else return too_much
  tenths = level.units - drop.units + 2000 - shown.headroom.level.units
  if tenths > 2000 { too_much } else { sound.energy(Decibels.units(max(tenths, 0))) }
}

proof fn sum_is_within_count<T: Exact>(
  items: [T],
  amount: fn(T) -> Int,
  counts: fn(T) -> Bool,
  most: Int,
) {
  require every item in items {
    amount(item) <= if counts(item) { most } else { 0 }
  }

  claim items.sum(amount) <= items.count(counts) * most

  if items.size > 0 {
    sum_is_within_count(items[..items.size - 1], amount, counts, most)
  }
}

// A live stage whose desk shows it keeping to its steady levels isn't sanctioned in that minute,
// unless a home has the last word. The homes and the other desks may have read anything since it
// was told them, and the other stages may have been sanctioned.
pub proof fn keeping_steady_is_enough(
  monitor: Monitor,
  minutes: window.Length,
  told: StageOutlook,
  later: History,
  desks: DeskMinute,
) {
  spec terms = monitor.permit.terms

  require outlook.ahead(monitor, minutes).stages.has(told)
  require keeps_steady(monitor, minutes, told, desks)
  require identical(later.permit, monitor.permit) and desks.minute == later.now() - 1
  require every home in terms.homes {
    every limit in terms.limits {
      if home.can_hear(told.stage)
          and limit.protects(home.name)
          and later.breaks(home, limit, limit.minutes)
          and later.level(home, limit.band, desks.minute) is some(level) {
        not desks.has_last_word(home, limit, level)
      }
    }
  }

  claim every prospect: Prospect {
    every before: Standing {
      every after: Standing {
        if later.brings(desks, told.stage, prospect, before, after) {
          after.sanctions == before.sanctions
        }
      }
    }
  }

  prove every home in terms.homes {
    every limit in terms.limits {
      if home.can_hear(told.stage)
          and limit.protects(home.name)
          and later.breaks(home, limit, limit.minutes) {
        desks.is_within_share(told.stage, home, limit)
      }
    }
  } by {
    steady_is_within_share(monitor, minutes, told, desks, home, limit)
  }

  prove every since: Int { later.is_cleared_at_every_home(desks, told.stage, since) }
}

// Whether it's one of the coming minutes, the stage is live and has had no sanction since it was
// told its levels, and its desk reads no more than the steady ones.
spec fn keeps_steady(
  monitor: Monitor,
  minutes: Int,
  told: StageOutlook,
  desks: DeskMinute,
) -> Bool {
  monitor.drops is not none
    and identical(desks.drops, monitor.drops)
    and monitor.now() <= desks.minute < monitor.now() + minutes
    and desks.lineup.comes_after(monitor.lineup())
    and desks.lineup.sanctions(told.stage) == monitor.lineup().sanctions(told.stage)
    and desks.lineup.is_live(told.stage, desks.minute)
    and every each in told.desk_levels {
      desks.level(told.stage, each.band) is some(level) and level <= each.steady
    }
}

// Its share can only have grown: no more stages are live than were counted, no limit is lower than
// the lowest, and its cut is no deeper.
proof fn steady_is_within_share(
  monitor: Monitor,
  minutes: window.Length,
  told: StageOutlook,
  desks: DeskMinute,
  home: Home,
  limit: Limit,
) {
  spec given = outlook.ahead(monitor, minutes)

  require given.stages.has(told) and keeps_steady(monitor, minutes, told, desks)
  require monitor.permit.terms.homes.has(home) and home.can_hear(told.stage)
  require rules.is_limit_for(monitor.permit, limit, home, limit.band)
  require rules.is_in_force(monitor.permit, limit, desks.minute)

  claim desks.is_within_share(told.stage, home, limit)

  spec now = monitor.now()
  spec basis = told.basis(monitor, minutes)
  spec counted = monitor.lineup().sharers_in(home, now, minutes)
  spec sharers = desks.lineup.sharers(home, desks.minute)
  desk_rules.nobody_becomes_live(monitor.lineup(), desks.lineup, home, now, minutes, desks.minute)
  sound.more_sounds_are_split_further(max(sharers, 1), max(counted, 1))
  desk_rules.cuts_only_lapse(monitor.lineup(), told.stage, now, desks.minute)
  prove desks.lineup.tenths_cut(told.stage, desks.minute) <= told.restrictions.cut.units
  prove monitor.lineup().is_live(told.stage, desks.minute)
  prove monitor.lineup().is_live_in(told.stage, now, minutes)
  prove rules.schedule(monitor.permit, limit, now, minutes)[desks.minute - now]
  prove monitor.history.is_coming(limit, home, limit.band, minutes)
  prove basis.gives(told.desk_levels, given.meters)
  prove every shown in given.meters {
    if shown.home == home and shown.band == limit.band {
      desks.is_within_share(told.stage, home, limit)
    }
  } by {
    prove shown.headroom.lowest_limit <= limit.level
    prove any each in told.desk_levels {
      each.band == limit.band and basis.is_lowest(each, given.meters)
    }

    prove monitor.lineup().sharers_in(shown.home, now, minutes) == counted
    prove basis.drop(shown) is not none
    prove desks.level(told.stage, limit.band) is some(level) and level.units <= basis.steady(shown)
  }
}

// What a crew can rely on of its levels for the homes. There's no code here, only claims.
part of outlook

// A stage that keeps to the levels it was told is never in breach in those minutes, whichever
// readings go missing, unless a home that hears it was over at any level.
pub proof fn keeping_to_the_levels_is_enough(
  monitor: Monitor,
  minutes: window.Length,
  told: StageOutlook,
  coming: [Readings],
  desks: DeskMinute,
  deadline: Int,
) {
  spec given = ahead(monitor, minutes)
  spec later = monitor.history.then_all(coming)

  require given.stages.has(told) and given.now < told.restrictions.curfew
  require every shown in given.meters {
    if shown.home.can_hear(told.stage) { not shown.headroom.is_overdrawn }
  }

  require 1 <= coming.size <= minutes
  require every each in told.ceilings {
    later.never_above(each.home, each.band, each.level, given.now)
  }

  claim not later.is_breach(desks, told.stage, deadline)

  prove told.has_ceilings_for(given.meters)
  prove every shown in given.meters {
    if shown.home.can_hear(told.stage) { later.is_over_only_for_gaps(shown.home, shown.band) }
  } by {
    prove any each in told.ceilings { each.is_for(shown, told.restrictions.cut) }

    // A stage's level is never above the headroom, so keeping to the one keeps to the other.
    prove later.never_above(shown.home.name, shown.band, shown.headroom.level, given.now)
  }

  prove every home in monitor.permit.terms.homes {
    every limit in monitor.permit.terms.limits {
      if limit.protects(home.name) and later.breaks(home, limit, limit.minutes) {
        any shown in given.meters { shown.home == home and shown.band == limit.band }
      }
    }
  } by {
    prove rules.schedule(monitor.permit, limit, given.now, minutes)[coming.size - 1]
  }
}

// Filling in missing minutes never changes an Allowed level that wasn't provisional, whatever else
// the two monitors have been told.
pub proof fn filling_in_changes_no_firm_level(
  monitor: Monitor,
  filled: Monitor,
  minutes: window.Length,
  shown: MeterOutlook,
  again: MeterOutlook,
) {
  require filled.history.fills_in(monitor.history)
  require ahead(monitor, minutes).meters.has(shown) and not shown.headroom.is_provisional
  require ahead(filled, minutes).meters.has(again)
  require again.home == shown.home and again.band == shown.band

  claim again.headroom.level == shown.headroom.level

  prove every meter in monitor.meters {
    every refilled in filled.meters {
      if meter.home == shown.home
          and meter.band == shown.band
          and refilled.home == shown.home
          and refilled.band == shown.band
          and headroom.of_meter(meter, monitor.permit, monitor.now(), minutes) == shown.headroom
          and headroom.of_meter(refilled, filled.permit, filled.now(), minutes) == again.headroom {
        again.headroom.level == shown.headroom.level
      }
    }
  } by {
    headroom.same_levels_suit(meter, monitor.history, refilled, filled.history, minutes)
    prove headroom.suits_meter(refilled, filled.permit, filled.now(), minutes, again.headroom.level)
  }
}

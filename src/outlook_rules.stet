// The rules for an outlook, for the claims. None of this is ever run.
part of outlook

spec fn tenths_allowed(room: Headroom, cut: Decibels) -> Int {
  if cut == 0 { return room.level.units }
  min(room.level.units, max(room.lowest_limit.units - cut.units, 0))
}

// Whether each band in which the home has a limit coming is shown.
pub spec fn Outlook.shows_all_at(self, home: Home, history: History) -> Bool {
  every limit in history.permit.terms.limits {
    if history.is_coming(limit, home, limit.band, @minutes) {
      any shown in @meters { shown.home == home and shown.band == limit.band }
    }
  }
}

// Whether the meter is shown, if it has a limit coming.
spec fn shows_if_limited(
  meters: [MeterOutlook],
  meter: Meter,
  history: History,
  minutes: Int,
) -> Bool {
  every limit in history.permit.terms.limits {
    if history.is_coming(limit, meter.home, meter.band, minutes) {
      any shown in meters { shown.home == meter.home and shown.band == meter.band }
    }
  }
}

pub spec fn MeterOutlook.is_right_for(self, history: History, minutes: Int) -> Bool {
  (@headroom.is_overdrawn or history.can_take(@home, @band, @headroom.level, minutes))
    and (@headroom.is_overdrawn or history.is_blameless_at(@home, @band, @headroom.level, minutes))
    and @headroom.is_provisional == history.is_provisional(@home, @band, minutes)
    and (every limit in history.permit.terms.limits {
      if history.is_coming(limit, @home, @band, minutes) { @headroom.lowest_limit <= limit.level }
    })
    and any limit in history.permit.terms.limits {
      history.is_coming(limit, @home, @band, minutes) and @headroom.lowest_limit == limit.level
    }
}

pub spec fn StageOutlook.is_right_for(
  self,
  monitor: Monitor,
  standing: Standing,
  meters: [MeterOutlook],
) -> Bool {
  now = monitor.now()
  night = monitor.permit.night_at(now)
  @restrictions.cut.units == restrictions.tenths_cut(night, standing.sanctions)
    and @restrictions.curfew == restrictions.curfew_after(night, standing.sanctions)
    and @lists_overruns(monitor.programme, now, night.ends)
    and if now < @restrictions.curfew { @has_ceilings_for(meters) } else { @ceilings.is_empty() }
}

pub spec fn StageOutlook.basis(self, monitor: Monitor, minutes: Int) -> Basis {
  Basis { monitor, minutes, stage: @stage, cut: @restrictions.cut }
}

// An act is listed if it has a minute of tonight still to come that's past the curfew.
spec fn StageOutlook.lists_overruns(self, programme: Programme, now: Int, night_ends: Int) -> Bool {
  every slot: Slot {
    last = min(slot.ends, night_ends) - 1
    @overruns.has(slot)
      == (programme.slots(@stage).has(slot)
        and last >= slot.starts
        and last >= now
        and last >= @restrictions.curfew)
  }
}

spec fn StageOutlook.has_ceilings_for(self, meters: [MeterOutlook]) -> Bool {
  heard = meters.filter(shown => shown.home.can_hear(@stage))
  heard.all(shown => @ceilings.any(given => given.is_for(shown, @restrictions.cut)))
    and @ceilings.all(given => heard.any(shown => given.is_for(shown, @restrictions.cut)))
}

spec fn Ceiling.is_for(self, shown: MeterOutlook, cut: Decibels) -> Bool {
  @home == shown.home.name
    and @band == shown.band
    and @level.units == tenths_allowed(shown.headroom, cut)
}

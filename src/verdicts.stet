// Decides which stages the latest minute counts against. It changes nothing, so one stage's
// sanction can't affect how another is judged in the same minute.
import ./calendar { Minute }
import ./clearing { Desks }
import ./desk_rules { DeskMinute }
import ./escalation { Prospect }
import ./monitor { Monitor, Readings }
import ./rules { History }

// What becomes of a stage that a home holds the minute against, once its time to respond is up.
pub type Verdict = sanctioned | cleared

// Judges the minute that the monitor has just measured. A stage that isn't in breach is left out.
pub fn for_stages(monitor: Monitor, at_desks: Readings) -> Map<Text, Verdict> {
  spec given = monitor.at_desks(monitor.now() - 1, at_desks)
  claim every stage, standing in monitor.standings {
    is_right(result.get(stage), monitor.history, given, stage, standing.prospect())
  }

  claim every stage, _ in result { monitor.standings.has(stage) }
  claim if monitor.meters.all(meter => meter.latest is none) { result.is_empty() }

  desks = Desks.of(monitor, monitor.now() - 1, at_desks)
  var verdicts = Map<Text, Verdict>()
  for stage, standing in monitor.standings {
    verdicts[stage] = for_stage(monitor, desks, stage, standing.prospect()) else continue
  }

  verdicts
}

fn for_stage(monitor: Monitor, desks: Desks, stage: Str, told: Prospect) -> Verdict? {
  proved require desks.minute == monitor.now() - 1 and monitor.permit.has_stage(stage)
  proved require identical(desks.given().lineup, monitor.lineup())
  claim is_right(result, monitor.history, desks.given(), stage, told)
  claim if result is not none { monitor.meters.any(meter => meter.latest is not none) }

  :sanction(threat) = told else return none
  slot = try monitor.programme.playing(stage, desks.minute)

  // An average stays high for a while after a stage has turned down. So the stage answers only for
  // the minutes since its time ran out and its act began.
  since = max(threat.deadline, slot.starts)
  if since > desks.minute or not any_home_counts_against(monitor, desks, stage, since) {
    return none
  }

  if is_cleared_at_every_home(monitor, desks, stage, since) { :cleared } else { :sanctioned }
}

fn any_home_counts_against(monitor: Monitor, desks: Desks, stage: Str, since: Minute) -> Bool {
  proved require since <= desks.minute and desks.minute == monitor.now() - 1
  claim result == monitor.history.any_home_counts_against(desks.given(), stage, since)
  claim if result { monitor.meters.any(meter => meter.latest is not none) }

  monitor.meters.any(meter => {
    meter.home.can_hear(stage) and meter.counts_against(desks, stage, since)
  })
}

fn is_cleared_at_every_home(monitor: Monitor, desks: Desks, stage: Str, since: Minute) -> Bool {
  proved require since <= desks.minute and desks.minute == monitor.now() - 1
  proved require desks.given().lineup.permit.has_stage(stage)
  claim result == monitor.history.is_cleared_at_every_home(desks.given(), stage, since)

  monitor.meters.all(meter => {
    not meter.home.can_hear(stage) or meter.is_cleared(desks, stage, since)
  })
}

// The rule, for the claims.
pub spec fn is_right(
  verdict: Verdict?,
  history: History,
  desks: DeskMinute,
  stage: Str,
  told: Prospect,
) -> Bool {
  is_breach = told is :sanction(threat) and history.is_breach(desks, stage, threat.deadline)
  (verdict is not none) == is_breach
    and (verdict is some(:cleared)) == history.spares(desks, stage, told)
}

// Puts the outlook and the record so far into words for the crew.
import printf
import unicode
import ./escalation { Prospect, Sanction }
import ./incidents { Incident }
import ./calendar { Calendar, Minute }
import ./monitor { Monitor }
import ./outlook { MeterOutlook, StageOutlook }
import ./permit { Permit }
import ./sound { Level }
import ./terms { Band, Lasts, Step }
import ./window

pub fn write(monitor: Monitor, minutes: window.Length) -> Text {
  coming = outlook.ahead(monitor, minutes)
  local = monitor.permit.calendar
  var sections: List<List<Text>> = [
    ["At {local.show(coming.now)}, for the next {count_minutes(minutes)}"],
    headroom_lines(coming.meters) + provisional_lines(coming.meters),
  ]

  for stage in coming.stages { sections.push(stage_lines(stage, monitor)) }

  sections.push(incident_lines(monitor))
  sections.push(sanction_lines(monitor))
  sections.push(missing_lines(monitor))

  // Names come from the files, so they mustn't be able to start a line or move the cursor.
  paragraphs =
    sections.map(lines => lines.map(line => printf.replace_control_chars(line)).join("\n"))
  paragraphs.join("\n\n") + "\n"
}

fn headroom_lines(meters: [MeterOutlook]) -> List<Text> {
  if meters.is_empty() { return ["No limit applies."] }
  var rows: List<List<Text>> = [["Home", "Band", "Latest", "Average", "Allowed", "Limit"]]
  for meter in meters {
    limit = meter.headroom.limit
    var row: List<Text> = [
      meter.home.name,
      meter.band.name,
      level_or_dash(meter.latest),
      level_or_dash(meter.average),
      "{meter.headroom.level}",
      "{limit.name}: {limit.level} dB over {limit.minutes} min, {meter.measured} measured",
    ]

    if meter.headroom.is_overdrawn { row.push("OVER at any level") }
    rows.push(row)
  }

  unicode.format_table(rows, [:left, :left, :right, :right, :right]).lines().map(line => Text(line))
}

fn provisional_lines(meters: [MeterOutlook]) -> List<Text> {
  provisional = meters.filter(meter => meter.headroom.is_provisional)
  if provisional.is_empty() { return [] }
  names = provisional.map(meter => "{meter.home.name} {meter.band.name}")
  ["Provisional, as readings are missing: {names.join(", ")}"]
}

fn stage_lines(stage: StageOutlook, monitor: Monitor) -> List<Text> {
  now = monitor.now()
  local = monitor.permit.calendar
  var lines: List<Text> = [stage.stage]
  lines.push(match stage.slot {
    some(slot) if slot.starts <= now => "  On: {slot.act}, until {local.show(slot.ends)}"
    some(slot) => "  Next: {slot.act}, at {local.show(slot.starts)}"
    none => "  No more acts"
  })

  curfew = stage.restrictions.curfew
  lost = monitor.permit.night_at(now).curfew - curfew
  early = if lost > 0 { ", {count_minutes(lost)} early" } else { "" }
  passed = if now >= curfew { ". The stage has to be silent." } else { "" }
  lines.push("  Curfew: {local.show(curfew)}{early}{passed}")
  for slot in stage.overruns {
    lines.push("  Past the curfew: {slot.act}, until {local.show(slot.ends)}")
  }

  if stage.restrictions.cut > 0 {
    lines.push("  Cut: {stage.restrictions.cut} dB below the limits")
  }

  for band in Band.all {
    ceilings = stage.ceilings.filter(ceiling => ceiling.band == band)
    levels = ceilings.map(ceiling => "{ceiling.level} dB at {ceiling.home}")
    if not levels.is_empty() { lines.push("  Keep {band.name} to: {levels.join(", ")}") }
  }

  for level in stage.desk_levels {
    lines.push("  Desk {level.band.name}: {level.steady} dB steady, {level.at_most} dB at most")
  }

  if monitor.cleared.get(stage.stage) is some(cleared) {
    lines.push("  Cleared by its desk: {count_minutes(cleared.minutes)}")
  }

  lines.push("  Another breach: {describe_prospect(stage.prospect, local, now)}")
  lines
}

fn describe_prospect(prospect: Prospect, local: Calendar, now: Minute) -> Text {
  :sanction(threat) = prospect else return "a warning"
  wait = if threat.deadline > now { ", from {local.show(threat.deadline)}" } else { "" }
  "{describe_step(threat.step)}{wait} (warned at {local.show(threat.warned)})"
}

fn describe_step(step: Step) -> Text {
  match step {
    :notice => "a notice"
    :cut(cut) => "a {cut.decibels} dB cut for the rest of the {cut.lasts.name}"
    :earlier_curfew(curfew) => {
      "a curfew {count_minutes(curfew.minutes)} earlier for the rest of the {curfew.lasts.name}"
    }
    :shutdown(shutdown) => "a shutdown for the rest of the {shutdown.lasts.name}"
  }
}

fn incident_lines(monitor: Monitor) -> List<Text> {
  local = monitor.permit.calendar
  has_ended = monitor.now() == monitor.permit.ends()
  no_end = if has_ended { "to the end of the permit" } else { "and still open" }
  var lines: List<Text> = ["Incidents: {monitor.log.incidents.size}"]
  for incident in monitor.log.incidents {
    evidence = incident.evidence
    worst = evidence.worst
    ending = if incident.ends is some(ends) { "to {local.show(ends)}" } else { no_end }
    acts = evidence.acts.map(slot => "{slot.act} ({slot.stage})")
    lines.extend([
      "  {local.show(incident.starts)} {ending}, over for {count_minutes(evidence.minutes_over)}",
      "    Limits: {evidence.limits.keys().join(", ")}. Homes: {evidence.homes.keys().join(", ")}",
      "    Worst: {worst.amount()} dB over {worst.limit.name} at {worst.home}, {local.show(worst.minute)}",
      "    Playing: {if acts.is_empty() { "nobody" } else { acts.join(", ") }}",
    ])
  }

  for meter in monitor.meters {
    if meter.state is :gap and not has_ended {
      lines.push("    Kept open until there's a new {meter.band.name} reading at {meter.home.name}")
    }
  }

  lines
}

fn sanction_lines(monitor: Monitor) -> List<Text> {
  local = monitor.permit.calendar
  var imposed = List<(Text, Sanction)>()
  for stage, standing in monitor.standings {
    for sanction in standing.sanctions { imposed.push((stage, sanction)) }
  }

  imposed.sort_by(((_, sanction)) => sanction.breach)
  var lines: List<Text> = ["Sanctions: {imposed.size}"]
  for (stage, sanction) in imposed {
    step = describe_step(sanction.step)
    lines.push(
      "  {local.show(sanction.breach)} {stage}: {step} (warned at {local.show(sanction.warned)})"
    )
  }

  lines
}

fn missing_lines(monitor: Monitor) -> List<Text> {
  var lines: List<Text> = ["Readings missing during acts: {monitor.missed.values().sum()}"]
  for (home, band), minutes in monitor.missed {
    lines.push("  {home}, {band.name}: {count_minutes(minutes)}")
  }

  lines
}

fn count_minutes(minutes: Int) -> Text { minutes.with_noun("minute", "minutes") }

fn level_or_dash(level: Level?) -> Text {
  if level is some(known) { "{known}" } else { "-" }
}

// A regulator's check of a trail. It works out each verdict and order again from README.md and
// NOTES.md, the slow way, and shares no rule with the program. It's for a flat rule curve.
import time
import ./controller { Order }
import ./gauges { Reading, Rules, Verdict }
import ./manual { Cause, Release }
import ./release { Gate }
import ./report { Report }
import ./site { Site }
import ./trail { Commanded, Entry, Judged, Ordered }
import ./units { CubicMetersPerSecond }

// `earlier` is all that the report's station has sent before.
fn verdict_for(rules: Rules, earlier: [Judged], report: Report, now: Moment) -> Verdict {
  highest = earlier.map(each => each.report.sequence).max()
  if highest == report.sequence { return :repeated }
  if highest is some(number) and number > report.sequence { return :out_of_order }

  at = report.measured_at else return :bad_time
  is_overtaken = earlier.any(each => {
    each.verdict is not :repeated | :out_of_order | :from_the_future
      and each.report.measured_at is some(other)
      and other > at
  })

  if is_overtaken { return :out_of_order }
  if at > now + 1s * rules.max_clock_skew_seconds { return :from_the_future }
  if not rules.stations.has(report.station) { return :unknown_station }
  if at < now - 1s * rules.max_age_seconds { return :stale }
  level = report.level else return :bad_level
  if rules.lowest_level <= level <= rules.highest_level { :accepted } else { :bad_level }
}

fn readings_at(rules: Rules, reports: [Judged], now: Moment) -> List<Reading> {
  var readings = List<Reading>()
  for station in rules.stations {
    latest = reports.last_where(
      each => each.report.station == station and each.verdict is :accepted
    ) else continue
    measured_at = latest.report.measured_at else panic("an accepted report has a time")
    level = latest.report.level else panic("an accepted report has a level")
    if -1s * rules.max_clock_skew_seconds <= now - measured_at <= 1s * rules.max_age_seconds {
      readings.push(Reading { station, sequence: latest.report.sequence, measured_at, level })
    }
  }

  readings
}

// Levels are in millimeters, and flows in liters a second.
fn agreed_level(rules: Rules, readings: [Reading]) -> Int? {
  levels = readings.map(reading => Int(reading.level.units))
  median =
    try levels.filter(level => 2 * levels.count(other => other <= level) >= levels.size).min()
  agreeing = levels.count(level => (level - median).abs() <= rules.tolerance.units)
  if agreeing >= rules.quorum and 2 * agreeing > levels.size { median } else { none }
}

fn stuck_sum(gates: [Gate]) -> Int { gates.filter_map(gate => gate.stuck_at?.units).sum() }

fn free_capacity(gates: [Gate]) -> Int {
  gates.filter(gate => gate.stuck_at is none).sum(gate => gate.capacity.units)
}

pub fn passable(site: Site, outflow: Int) -> Int {
  stuck = stuck_sum(site.release.gates)
  min(max(outflow, stuck), stuck + free_capacity(site.release.gates))
}

// It's for an order that has the same gates as the site.
pub fn stuck_difference(gates: [Gate], order: Order) -> Int {
  var total = 0
  for i, gate in gates {
    if gate.stuck_at is some(flow) { total += (flow.units - order.settings[i].flow.units).abs() }
  }

  total
}

pub fn can_meet_limits(site: Site, gates: [Gate]) -> Bool {
  max(stuck_sum(gates), site.release.minimum_flow.units)
    <= min(stuck_sum(gates) + free_capacity(gates), site.release.maximum_flow.units)
}

pub fn wanted_at(site: Site, level: Int) -> Int {
  rules = site.release
  extra = rules.flow_per_meter.units * (level - site.rule_curve[0].level.units) / 1000
  called_for =
    min(max(rules.normal_flow.units + extra, rules.minimum_flow.units), rules.maximum_flow.units)
  passable(site, called_for)
}

pub fn step_size(site: Site) -> Int {
  site.release.ramp_per_hour.units * site.release.interval_seconds / 3600
}

fn one_step(site: Site, from: Int, wanted: Int) -> Int {
  step = step_size(site)
  if wanted > from { min(from + step, wanted) } else { max(from - step, wanted) }
}

// The outflow after a full rest, when no manual release is in force.
pub fn automatic_step(site: Site, from: Int, wanted: Int) -> Int {
  rules = site.release
  is_near = (wanted - from).abs() <= rules.deadband.units
  least = max(rules.minimum_flow.units, stuck_sum(rules.gates))
  most = min(rules.maximum_flow.units, stuck_sum(rules.gates) + free_capacity(rules.gates))
  is_drought = wanted == least and wanted < from
  is_flood = wanted == most and wanted > from
  can_stay = least <= from <= most
  if is_near and can_stay and not is_drought and not is_flood { return from }
  one_step(site, from, wanted)
}

fn word(text: Str, at: Int) -> Str { text.words().get(at) else "" }

// `earlier` is all the commands before it, from anyone.
fn command_verdict(
  site: Site,
  earlier: [Commanded],
  text: Str,
  is_manual: Bool,
  now: Moment,
) -> manual.Verdict {
  number = word(text, 2).to_u64() else return :malformed
  is_old = earlier.any(each => {
    word(each.text, 1) == word(text, 1)
      and word(each.text, 2).to_u64() is some(used)
      and used >= number
  })

  if is_old { return :old_number }
  sent = time.parse(word(text, 3)) else return :malformed
  is_fresh = now - 1m <= sent <= now + 1m
  if word(text, 0) == "AUTO" {
    if word(text, 4).is_empty() { return :malformed }
    return if not is_fresh { :bad_time } else if is_manual { :accepted } else { :not_manual }
  }

  until = time.parse(word(text, 4)) else return :malformed
  flow = CubicMetersPerSecond.read(word(text, 5)) else return :malformed
  if word(text, 6).is_empty() { return :malformed }
  if not is_fresh or not now < until <= now + 72h { return :bad_time }
  if site.release.minimum_flow <= flow <= site.release.maximum_flow { :accepted } else { :bad_flow }
}

fn release_of(commanded: Commanded) -> Release? {
  text = commanded.text
  Release {
    operator: commanded.operator,
    number: try word(text, 2).to_u64(),
    until: try time.parse(word(text, 4)),
    flow: try CubicMetersPerSecond.read(word(text, 5)),
    reason: text.words().list()[6..].join(" "),
  }
}

fn check_decision(site: Site, found: Findings, last: Ordered, next: Ordered, now: Moment) {
  expect next.rested_ms is some(rested) and rested >= 1s * site.release.interval_seconds
  readings = readings_at(site.gauges, found.reports, now)
  expect next.decision.readings == readings and next.decision.command == found.release
  if found.release is some(asked) {
    rules = site.release
    limited = min(max(asked.flow.units, rules.minimum_flow.units), rules.maximum_flow.units)
    expect next.decision.reason is :manual and next.decision.wanted.units == passable(site, limited)
  } else if agreed_level(site.gauges, readings) is some(level) {
    expect next.decision.level?.units == level
      and next.decision.wanted.units == wanted_at(site, level)
      and next.decision.reason.name
        == ["below_target", "on_target", "above_target"][
          (level - site.rule_curve[0].level.units).sign() + 1
        ]
  } else {
    expect next.decision.reason is :no_trusted_level
      and next.decision.wanted.units == passable(site, last.order.outflow.units)
  }

  (from, wanted) = (last.order.outflow.units, next.decision.wanted.units)
  outflow = if found.release is none {
    automatic_step(site, from, wanted)
  } else {
    one_step(site, from, wanted)
  }

  expect next.order.outflow.units == outflow and next.order.settings != last.order.settings
}

fn check_replacement(site: Site, last: Ordered, next: Ordered, since_start: Duration) {
  expect stuck_difference(site.release.gates, last.order) > 0
  expect next.order.outflow.units == passable(site, last.order.outflow.units)
  interval = 1s * site.release.interval_seconds
  if next.order.outflow == last.order.outflow {
    expect interval <= since_start < interval + 1s
  } else {
    expect interval + 1m <= since_start <= interval * 2 + 2m
  }
}

pub fn check_usual_shares(site: Site, order: Order) {
  gates = site.release.gates
  expect order.settings.size == gates.size
  for i, setting in order.settings {
    left = order.outflow.units - stuck_sum(gates) - free_capacity(gates[..i])
    expect setting.gate == gates[i].name
    expect setting.flow.units
      == (gates[i].stuck_at?.units else min(max(left, 0), gates[i].capacity.units))
  }
}

// How much more than a step it is from the gate's flow in the last order to `flow`.
fn overshoot(site: Site, last: Order, gate: Gate, flow: Int) -> Int {
  was = last.settings.filter(each => each.gate == gate.name).sum(each => each.flow.units)
  max((flow - was).abs() - step_size(site), 0)
}

// No liter could go to another gate so that the gates overshoot by less, nor to a gate that's
// listed earlier unless they'd overshoot by more. That leaves just one way to share the total.
pub fn check_handover(site: Site, last: Order, next: Order) {
  gates = site.release.gates
  flows = next.settings.map(each => Int(each.flow.units))
  expect next.settings.map(each => each.gate) == gates.map(gate => gate.name)
  expect flows.sum() == next.outflow.units
  for from, giver in gates {
    expect flows[from] <= giver.capacity.units
    if giver.stuck_at is some(stuck_at) {
      expect flows[from] == stuck_at.units
      continue
    }

    for to, taker in gates {
      has_room = taker.stuck_at is none and flows[to] < taker.capacity.units
      if to == from or flows[from] == 0 or not has_room { continue }
      now = overshoot(site, last, giver, flows[from]) + overshoot(site, last, taker, flows[to])
      moved =
        overshoot(site, last, giver, flows[from] - 1) + overshoot(site, last, taker, flows[to] + 1)
      expect moved > now or (moved == now and to > from)
    }
  }
}

pub data Findings {
  reports: List<Judged> = [],
  orders: List<Ordered> = [],
  commands: List<Commanded> = [],
  release: Release? = none,
}

// Fails the test at the first entry that doesn't follow from those before it. `sites` has the site
// file of each start, and the last one stays in force.
pub fn audit(sites: [Site], entries: [Entry]) -> Findings {
  var found = Findings {}, is_confirmed = false
  var site = copy sites[0], starts = List<Moment>()
  var due: Cause? = none  // Why the next entry has to end the manual release.
  for entry in entries {
    if found.release is some(release)
        and release.until <= entry.at
        and entry.event.value is not :start(_) {
      due = :expired
    }

    expect (due is not none) == (entry.event.value is :manual_ended(_))
    match entry.event.value {
      :start(started) => {
        site = sites[min(starts.size, sites.size - 1)]
        expect started.site == site
        starts.push(entry.at)
        if found.release is some(release) and not site.operators.has(release.operator) {
          due = :operator_removed
        }
      }
      :report(judged) => {
        earlier = found.reports.filter(each => each.report.station == judged.report.station)
        expect judged.verdict == verdict_for(site.gauges, earlier, judged.report, entry.at)
        found.reports.push(judged)
      }
      :order(ordered) => {
        expect ordered.order.number == found.orders.size + 1 and ordered.order.at == entry.at
        if found.orders.last() is some(last) {
          check_handover(site, last.order, ordered.order)
          expect is_confirmed == (ordered.decision.reason.name != "gate_stuck")
          if is_confirmed {
            check_decision(site, found, last, ordered, entry.at)
          } else {
            check_replacement(site, last, ordered, entry.at - starts[starts.size - 1])
          }
        } else {
          check_usual_shares(site, ordered.order)
        }

        found.orders.push(ordered)
        is_confirmed = false
      }
      :gates(replied) => {
        expect replied.order_number == found.orders.size
        is_confirmed = replied.reply is :confirmed
      }
      :command(commanded) => {
        text = commanded.text
        expect commanded.operator == word(text, 1) and site.operators.has(commanded.operator)
        expect commanded.verdict
          == command_verdict(site, found.commands, text, found.release is not none, entry.at)
        found.commands.push(commanded)
        if commanded.verdict is :accepted {
          if word(text, 0) == "AUTO" { due = :auto } else { found.release = release_of(commanded) }
        }
      }
      :manual_ended(ended) => {
        expect ended.cause == due and ended.manual == found.release
        found.release = none
        due = none
      }
      :malformed(_) | :unsigned(_) | :flood(_) => {}
    }
  }

  expect due is none
  found
}

// A regulator's check of a trail. It works out each verdict and order again from README.md and
// NOTES.md, the slow way, and shares no rule with the program. It's for a flat rule curve.
import ./gauges { Reading, Rules, Verdict }
import ./report { Report }
import ./site { Site }
import ./trail { Entry, Judged, Ordered }

// `earlier` is all that the report's station has sent before.
fn verdict_for(rules: Rules, earlier: [Judged], report: Report, now: Moment) -> Verdict {
  highest = earlier.map(each => each.report.sequence).max()
  if highest == report.sequence { return :repeated }
  if highest is some(number) and number > report.sequence { return :out_of_order }

  at = report.measured_at else return :bad_time
  is_overtaken = earlier.any(each => {
    each.verdict is not :repeated | :out_of_order | :from_the_future
      and each.report.measured_at is some(other)
      and other > at
  })

  if is_overtaken { return :out_of_order }
  if at > now + 1s * rules.max_clock_skew_seconds { return :from_the_future }
  if not rules.stations.has(report.station) { return :unknown_station }
  if at < now - 1s * rules.max_age_seconds { return :stale }
  level = report.level else return :bad_level
  if rules.lowest_level <= level <= rules.highest_level { :accepted } else { :bad_level }
}

fn readings_at(rules: Rules, reports: [Judged], now: Moment) -> List<Reading> {
  var readings = List<Reading>()
  for station in rules.stations {
    latest = reports.last_where(
      each => each.report.station == station and each.verdict is :accepted
    ) else continue
    measured_at = latest.report.measured_at else panic("an accepted report has a time")
    level = latest.report.level else panic("an accepted report has a level")
    if -1s * rules.max_clock_skew_seconds <= now - measured_at <= 1s * rules.max_age_seconds {
      readings.push(Reading { station, sequence: latest.report.sequence, measured_at, level })
    }
  }

  readings
}

// Levels are in millimeters, and flows in liters a second.
fn agreed_level(rules: Rules, readings: [Reading]) -> Int? {
  levels = readings.map(reading => Int(reading.level.units))
  median =
    try levels.filter(level => 2 * levels.count(other => other <= level) >= levels.size).min()
  agreeing = levels.count(level => (level - median).abs() <= rules.tolerance.units)
  if agreeing >= rules.quorum and 2 * agreeing > levels.size { median } else { none }
}

pub fn wanted_at(site: Site, level: Int) -> Int {
  rules = site.release
  extra = rules.flow_per_meter.units * (level - site.rule_curve[0].level.units) / 1000
  min(max(rules.normal_flow.units + extra, rules.minimum_flow.units), rules.maximum_flow.units)
}

pub fn one_step(site: Site, from: Int, wanted: Int) -> Int {
  step = site.release.ramp_per_hour.units * site.release.interval_seconds / 3600
  if wanted > from { min(from + step, wanted) } else { max(from - step, wanted) }
}

fn check_decision(site: Site, reports: [Judged], last: Ordered, next: Ordered, now: Moment) {
  expect next.rested_ms is some(rested) and rested >= 1s * site.release.interval_seconds
  readings = readings_at(site.gauges, reports, now)
  expect next.decision.readings == readings
  expect agreed_level(site.gauges, readings) is some(level)
    and next.decision.level?.units == level
    and next.decision.wanted.units == wanted_at(site, level)
    and next.decision.reason.name
      == ["below_target", "on_target", "above_target"][
        (level - site.rule_curve[0].level.units).sign() + 1
      ]

  outflow = one_step(site, last.order.outflow.units, next.decision.wanted.units)
  expect next.order.outflow.units == outflow and outflow != last.order.outflow.units
}

fn check_settings(site: Site, ordered: Ordered) {
  gates = site.release.gates
  expect ordered.order.settings.size == gates.size
  for i, setting in ordered.order.settings {
    left = ordered.order.outflow.units - gates[..i].sum(gate => gate.capacity.units)
    expect setting.gate == gates[i].name
    expect setting.flow.units == min(max(left, 0), gates[i].capacity.units)
  }
}

pub data Findings { reports: List<Judged> = [], orders: List<Ordered> = [] }

// Fails the test at the first entry that doesn't follow from those before it.
pub fn audit(site: Site, entries: [Entry]) -> Findings {
  var found = Findings {}, is_confirmed = false
  for entry in entries {
    match entry.event.value {
      :start(started) => expect started.site == site
      :report(judged) => {
        earlier = found.reports.filter(each => each.report.station == judged.report.station)
        expect judged.verdict == verdict_for(site.gauges, earlier, judged.report, entry.at)
        found.reports.push(judged)
      }
      :order(ordered) => {
        expect ordered.order.number == found.orders.size + 1 and ordered.order.at == entry.at
        check_settings(site, ordered)
        if found.orders.last() is some(last) {
          expect is_confirmed
          check_decision(site, found.reports, last, ordered, entry.at)
        }

        found.orders.push(ordered)
        is_confirmed = false
      }
      :gates(replied) => {
        expect replied.order_number == found.orders.size
        is_confirmed = replied.reply is :confirmed
      }
      :malformed(_) | :unsigned(_) | :flood(_) => {}
    }
  }

  found
}

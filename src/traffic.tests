// Runs the real server on a drawn site, with drawn traffic, gates and restarts. The ramp and the
// minimum are checked at every step as the gates see them, and at the end the trail is audited.
import json
import sim
import time
import server/scenarios {
  checkpoint, close, move_clock, send_sigterm, start, udp_connect_to, wait, write_bytes, write_file,
}
import ./audit {
  Findings, audit, automatic_step, can_meet_limits, passable, step_size, stuck_difference,
  wanted_at,
}
import ./curve { Point }
import ./example { liters }
import ./fake_gates { FakeGates, Fate, Gates, has_kept_to, outflows, run_gates }
import ./gauges
import ./harness {
  command, filed_entries, filed_orders, restart, signed, station_key, stop_somehow, time_in,
  with_server,
}
import ./release { Gate }
import ./report { Report }
import ./site { Site }
import ./units { Level, Meters, Name }

with scenarios, Gates = FakeGates.new()

const stations: List<Name> = ["north", "south", "east", "west", "pond"]

fn between(low: Int, high: Int) -> Int { low + Sim.below(high - low + 1) }
fn millimeters(count: Int) -> Level { Meters.units(count) }

// Its target is always 100 m, and "pond" is never listed.
fn draw_site() -> Site {
  listed = between(1, 4)
  minimum = sim.one_of([0, 1, 5000])
  normal = minimum + between(0, 8000)
  maximum = normal + between(0, 30_000)
  var capacities = List.filled_by(between(0, 2), _ => sim.one_of([0, 700, 6000, 12_345]))
  capacities.push(max(maximum - capacities.sum(), 0) + sim.one_of([0, 9000]))
  Site {
    gauges: gauges.Rules {
      stations: copy stations[..listed],
      lowest_level: 98,
      highest_level: 102,
      max_age_seconds: sim.one_of([600, 45, 20]),
      max_clock_skew_seconds: sim.one_of([30, 1]),
      quorum: between(1, listed),
      tolerance: millimeters(sim.one_of([100, 0, 1000])),
    },
    rule_curve: [Point { month: 1, day: 1, level: 100 }],
    release: release.Rules {
      gates: List.filled_by(capacities.size, i => Gate {
        name: "gate{i}",
        capacity: liters(capacities[i]),
      }),
      minimum_flow: liters(minimum),
      normal_flow: liters(normal),
      maximum_flow: liters(maximum),
      flow_per_meter: liters(sim.one_of([40_000, 3333])),
      ramp_per_hour: liters(sim.one_of([360_000, 3600, 1_234_567, 50_000_000])),
      interval_seconds: sim.one_of([2, 1, 7, 10]),
      deadband: liters(sim.one_of([0, 0, 400, 3000])),
    },
  }
}

// The first is never lost, so that the gates do get something.
fn draw_fates() -> List<Fate> {
  delays = [0, 0, 400, 1500, 6000, 12_000]
  List.filled_by(between(1, 4), i => Fate {
    is_lost: i > 0 and Sim.below(4) == 0,
    arrives_after: sim.one_of(delays),
    moves_for: sim.one_of(delays),
    confirms_after: List.filled_by(sim.one_of([1, 2, 0, 3]), _ => sim.one_of(delays)),
  })
}

fn draw_level() -> Level {
  millimeters(100_000 + sim.one_of([1500, -1500, 0, 50, -101, 2001]))
}

fn now() -> Moment { Moment.from_ms(checkpoint().at) }

// What the stations have sent, in order.
type Traffic { sent: List<Report> = [] }

fn Traffic.send(edit self, report: Report) {
  measured_at = report.measured_at.map(at => time.format(at)) else "ERR"
  level = report.level.map(level => "{level}") else ""
  message = "REPORT {report.station} {report.sequence} {measured_at} {level}"
  _ = write_bytes("stations", signed(message, station_key), 10ms)
  @sent.push(report)
}

// Numbers begin at 100, to leave room below them.
fn Traffic.next_number(self, station: Str) -> u64 {
  (@sent.filter(each => each.station == station).map(each => each.sequence).max() else 99) + 1
}

// Each station reports `lake`, or up to `error` millimeters more.
fn Traffic.measure(edit self, lake: Level, error: Int = 120) {
  for station in stations[..4] {
    level = millimeters(lake.units + between(0, error))
    @send(Report { station, sequence: @next_number(station), measured_at: now(), level })
  }
}

// The report may be repeated, out of order, late, early, garbled or from a station that's not
// listed.
fn Traffic.send_odd_report(edit self) {
  station = sim.one_of(stations)
  @send(Report {
    station,
    sequence: @next_number(station) + 1 - u64(sim.one_of([1, 1, 0, 2, 3])),
    measured_at: if Sim.below(8) == 7 {
      none
    } else {
      now() - 1s * sim.one_of([0, 3, 30, 700, -5, -60])
    },
    level: if Sim.below(8) == 7 { none } else { draw_level() },
  })
}

fn last_order_received() -> Int { Gates.all_moves().last()?.number else 0 }

// Waits as long as it may take to replace a jammed order, which is longer if the total changes.
fn wait_for_replacement(site: Site) {
  if site.release.gates.all(gate => gate.stuck_at is none) { return }
  interval = 1s * site.release.interval_seconds
  wait(interval + 1s)
  if Gates.all_sent().last() is some(sent) and passable(site, sent.outflow()) != sent.outflow() {
    wait(interval + 2m - 1s)
  }
}

// Once all is well again, each interval takes the outflow a full step toward what's wanted,
// until the deadband holds it.
fn Traffic.check_recovery(edit self, site: Site) {
  Gates.set_fates([])
  wait_for_replacement(site)  // The audit times it by the date, which is about to change.
  move_clock(1h)  // No station has sent a time this late, and nothing older is still fresh.
  wait(40s)
  var expected = outflows()
  level = sim.one_of([101_500, 98_500])
  for _ in 0..3 {
    @measure(millimeters(level), error: 0)
    wait(1s * site.release.interval_seconds)
  }

  seen = outflows()
  (last, wanted) = (seen[seen.size - 1], wanted_at(site, level))
  expect seen.size >= expected.size + 2 or automatic_step(site, last, wanted) == last
  while expected.size < seen.size {
    expected.push(automatic_step(site, expected[expected.size - 1], wanted))
  }

  expect seen == expected
}

// `sites` has the site file of each start so far.
type Run { sites: List<Site>, traffic: Traffic = Traffic {} }

fn Run.site(self) -> Site { @sites[@sites.size - 1] }

fn Run.restart(edit self, site: Site) {
  stop_somehow()
  restart(json.encode(site))
  @sites.push(site)
}

fn change_date() { move_clock(1s * sim.one_of([25, -25, 120, -120])) }

// Plays the scene from a first start at a drawn outflow, checks that the server recovers, and
// returns what the audit of its trail found.
fn audit_run(site: Site, scene: fn(edit Run)) -> Findings {
  (minimum, maximum) = (site.release.minimum_flow.units, site.release.maximum_flow.units)
  first_outflow = between(minimum, maximum)
  var run = Run { sites: [site] }, found = Findings {}
  with_server(json.encode(site), "{liters(first_outflow)}", beside: run_gates, () => {
    always(
      () => has_kept_to(minimum, site.release.ramp_per_hour.units),
      () => {
        udp_connect_to("stations", 8091)
        scene(edit run)
        run.traffic.check_recovery(run.site())
        send_sigterm()
        found = audit(run.sites, filed_entries())
      },
    )
  })

  // Each report is in the trail once, and so is each order that the gates were given.
  expect found.reports.map(judged => judged.report) == run.traffic.sent
  expect found.orders[0].order.outflow.units == first_outflow
  expect 0 <= found.orders.size - last_order_received() <= 1
  for move in Gates.all_moves() {
    settings = found.orders[move.number - 1].order.settings
    expect move.flows == settings.map(each => (Text(each.gate), Int(each.flow.units)))
  }

  found
}

table Step {
  measure
  odd_reports
  replay
  change_gates
  change_date
  restart
}

test "any site, traffic, gates and restarts keep the river safe and the trail true" (
  steps: [Step; 12],
) {
  set_time_limit(120s)
  Gates.set_fates(draw_fates())
  _ = audit_run(draw_site(), run => {
    run.traffic.measure(draw_level())
    for step in steps {
      match step {
        :measure => run.traffic.measure(draw_level())
        :odd_reports => for _ in 0..4 { run.traffic.send_odd_report() }
        :replay => run.traffic.send(sim.one_of(run.traffic.sent))
        :change_gates => Gates.set_fates(draw_fates())
        :change_date => change_date()
        :restart => run.restart(run.site())
      }

      wait(1ms * sim.one_of([4000, 0, 900, 11_000]))
    }
  })

  // With no jam, the gates miss no order.
  expect last_order_received() > 0 and Gates.all_moves().size == last_order_received()
}

table JamStep {
  jam
  mend
  measure
  lose_confirmations
  change_gates
  restart
}

fn set_jams(gates: [Gate]) {
  Gates.set_jams(
    gates.filter_map(gate => gate.stuck_at.map(flow => (Text(gate.name), Int(flow.units))))
  )
}

// This is for a site file that a Site couldn't hold, since it may be one to refuse.
fn gate_json(gate: Gate) -> Text {
  fields = json.object().put("name", gate.name).put("capacity", gate.capacity)
  if gate.stuck_at is some(flow) { fields.put("stuck_at", flow).finish() } else { fields.finish() }
}

// Jams or mends one gate, and restarts on a site file that says so. Returns the site that's then in
// force, which is the old one if the server was right to refuse the new.
fn change_jams(site: Site, is_jam: Bool) -> Site {
  send_sigterm()
  last = filed_orders().last()?.order else panic("a start makes an order")

  var gates = copy site.release.gates
  which = Sim.below(gates.size)
  step = step_size(site)
  slip = sim.one_of([-step, step, -1, 1, 0, -step / 2, step / 2, -step - 1, step + 1])
  flow = (last.settings[which].flow.units + slip).clamp(0, gates[which].capacity.units)
  gates[which].stuck_at = if is_jam { liters(flow) } else { none }
  write_file(
    "site.json",
    json.encode(site).replace(gate_json(site.release.gates[which]), gate_json(gates[which])),
  )

  if can_meet_limits(site, gates) and stuck_difference(gates, last) <= step {
    set_jams(gates)
    start([])
    return Site { ..site, release: release.Rules { ..site.release, gates } }
  }

  since = checkpoint()
  start([])
  expect since.exit_codes() == [2]
  restart(json.encode(site))
  site
}

test "whichever gates jam, and however often the server restarts, the sound ones carry on safely" (
  steps: [JamStep; 8],
) {
  set_time_limit(120s)
  _ = audit_run(draw_site(), run => {
    run.traffic.measure(draw_level())
    for step in steps[..] + [JamStep.jam] {
      wait(1ms * sim.one_of([4000, 100, 900, 11_000]))
      match step {
        :jam | :mend => run.sites.push(change_jams(run.site(), is_jam: step is :jam))
        :measure => run.traffic.measure(draw_level())
        :lose_confirmations => Gates.set_fates([Fate { confirms_after: [] }])
        :change_gates => Gates.set_fates(draw_fates())
        :restart => run.restart(run.site())
      }
    }
  })
}

table ManualStep {
  release
  odd_commands
  auto
  replay
  measure
  change_gates
  change_operators
  restart
  upset  // A jam or a change of date. No run has both, since the audit times a jam by the date.
}

// The commands that have been sent, and the verdict of each that was signed.
type Desk { sent: List<Text> = [], answered: List<(Text, Text)> = [] }

fn Desk.send(edit self, site: Site, text: Str) {
  verdict = command(text)
  close("desk")
  @sent.push(text)
  expect (verdict != "unsigned") == site.operators.any(name => text.words().get(1) == name)
  if verdict != "unsigned" { @answered.push((text, verdict)) }
}

fn Desk.next_signer(self) -> Text { "{sim.one_of(["ann", "bob"])} {10 + @sent.size}" }

fn Desk.release(edit self, site: Site) {
  flow = liters(between(site.release.minimum_flow.units, site.release.maximum_flow.units))
  until = time_in(sim.one_of([30m, 100s, 15s, 3s, 50ms]))
  @send(site, "RELEASE {@next_signer()} {time_in(0s)} {until} {flow} Storm {@sent.size}")
}

// Any of its parts may be wrong, or missing.
fn Desk.send_odd_command(edit self, site: Site) {
  signer = sim.one_of([@next_signer(), @next_signer(), "ann 10", "bob x", "eve 1"])
  sent = sim.one_of([time_in(0s), time_in(59s), time_in(-61s), time_in(61s), "now"])
  until = sim.one_of([time_in(20s), time_in(20s), time_in(-1s), time_in(73h), ""])
  (least, most) = (site.release.minimum_flow, site.release.maximum_flow)
  flow = sim.one_of(["{least}", "{most}", "{least - 0.001}", "{most + 0.001}", "much"])
  reason = sim.one_of(["Storm due", "Rescue", ""])
  terms = "{signer} {sent}"
  @send(site, sim.one_of(["RELEASE {terms} {until} {flow} {reason}", "AUTO {terms} {reason}"]))
}

test "whatever the operators send, the river is safe, and the trail shows who asked for what" (
  steps: [ManualStep; 10],
  has_jams: Bool,
) {
  set_time_limit(120s)
  var desk = Desk {}
  found = audit_run(Site { ..draw_site(), operators: ["ann", "bob"] }, run => {
    desk.release(run.site())
    for step in steps {
      wait(1ms * sim.one_of([4000, 100, 900, 11_000]))
      site = run.site()
      match step {
        :release => desk.release(site)
        :odd_commands => for _ in 0..4 { desk.send_odd_command(site) }
        :auto => desk.send(site, "AUTO {desk.next_signer()} {time_in(0s)} Passed")
        :replay => desk.send(site, sim.one_of(desk.sent))
        :measure => run.traffic.measure(draw_level())
        :change_gates => Gates.set_fates(draw_fates())
        :change_operators => {
          operators = ["ann", "bob"].filter(_ => Sim.below(3) > 0).map(name => Name(name))
          run.restart(Site { ..site, operators })
        }
        :restart => run.restart(site)
        :upset if has_jams => run.sites.push(change_jams(site, is_jam: true))
        :upset => change_date()
      }
    }
  })

  expect found.commands.map(each => (each.text, Text(each.verdict.name))) == desk.answered
}

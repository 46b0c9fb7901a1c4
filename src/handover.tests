// Follows the flow from gate to gate after a new site file shares it anew.
import json
import sim
import server/scenarios { wait }
import ./audit { check_handover, check_usual_shares }
import ./controller { Controller }
import ./example { flat_site, liters, noon, stuck_site }
import ./fake_gates { FakeGates, Gates, story, wait_for_order, with_dam }
import ./harness { command, filed_orders, lake_at, release_text, restart }
import ./release { Gate, Rules, Setting }
import ./site { Site }
import ./units { CubicMetersPerSecond }

with scenarios, Gates = FakeGates.new()

// Each order after the first, as the gates were sent it.
fn orders() -> List<Text> {
  Gates.all_sent()[1..].map(sent => {
    sent.flows.map(((gate, flow)) => "{gate}={CubicMetersPerSecond.units(flow)}").join(" ")
  })
}

table Twist {
  plain
  deadband
  silent_stations
  restart
}

test "a mended gate takes the flow back a step at a time, while the total holds" {
  twist = each(Twist.all)
  mended = if twist is :deadband { flat_site(deadband: "0.4") } else { flat_site() }
  with_dam(stuck_site(mended, outlet: "0"), initial_outflow: "5", () => {
    if twist is not :silent_stations { lake_at(1, "95", lasts: 35s) }
    restart(mended)
    if twist is :restart {
      wait_for_order(3)
      restart(mended)
    }

    wait(90s)
    expect orders() == [
      "outlet=1.000 spillway=4.000",
      "outlet=2.000 spillway=3.000",
      "outlet=3.000 spillway=2.000",
      "outlet=4.000 spillway=1.000",
      "outlet=5.000 spillway=0.000",
    ]
    sent = Gates.all_sent()
    expect every i in 1..sent.size { sent[i].began - sent[i - 1].began >= 10s }
  })
}

test "a mended gate takes the flow back during a manual release, and each order names the command" {
  with_dam(stuck_site(flat_site(), outlet: "0"), initial_outflow: "5", () => {
    expect command(release_text("ann 1", "5 Rescue downstream")) == "accepted"
    restart(flat_site())
    lake_at(1, "109", lasts: 90s)
    expect orders() == List.filled_by(5, i => "outlet={i + 1}.000 spillway={4 - i}.000")
    expect story() == List.filled(5, Text("5.000 manual ann 1"))
  })
}

test "a gate that was only taken for mended can be marked as stuck again" {
  stuck = stuck_site(flat_site(), outlet: "0")
  with_dam(stuck, initial_outflow: "5", () => {
    Gates.set_jams([("outlet", 0)])
    lake_at(1, "95", lasts: 35s)
    restart(flat_site())
    wait(1m)
    restart(stuck)
    wait(9s)
    expect orders() == ["outlet=1.000 spillway=4.000"]
    wait(3s)
    expect orders() == ["outlet=1.000 spillway=4.000", "outlet=0.000 spillway=5.000"]
    third = filed_orders()[2]
    expect third.order.number == 3 and third.decision.reason is :gate_stuck
  })
}

test "the total ramps as ever while a mended gate comes back" {
  (level, expected): (Text, List<Text>) = each(
    ("109", ["outlet=1.000 spillway=20.000", "outlet=2.000 spillway=20.000"]),
    ("95", ["outlet=0.000 spillway=19.000", "outlet=0.000 spillway=18.000"]),
  )
  with_dam(stuck_site(flat_site(), outlet: "0"), initial_outflow: "20", () => {
    lake_at(1, level, lasts: 1s)
    restart(flat_site())
    wait_for_order(3)
    expect orders() == expected
  })
}

test "gates that are listed in a new order trade the flow a step at a time" {
  outlet = `{"name": "outlet", "capacity": 12}`
  spillway = `{"name": "spillway", "capacity": 200}`
  with_dam(flat_site(), () => {
    lake_at(1, "100", lasts: 35s)
    restart(flat_site().replace("{outlet}, {spillway}", "{spillway}, {outlet}"))
    wait(2m)
    expect orders() == List.filled_by(10, i => "spillway={i + 1}.000 outlet={9 - i}.000")
  })
}

test "a lowered capacity is met at once" {
  with_dam(flat_site(), () => {
    lake_at(1, "100", lasts: 35s)
    restart(flat_site().replace(`"capacity": 12`, `"capacity": 4`))
    wait(1m)
    expect orders() == ["outlet=4.000 spillway=6.000"]
  })
}

// Its gates are some of five, in any order, and may be stuck near their flows in `settings`. A step
// is 3 liters. Its limits leave just one outflow, which is wanted with no level.
fn draw_site(settings: [Setting]) -> Site {
  var gates = List<Gate>()
  for name in ["a", "b", "c", "d", "e"] {
    flow = settings.filter(each => each.gate == name).sum(each => each.flow.units)
    if flow == 0 and not gates.is_empty() and Sim.below(4) == 0 { continue }
    capacity = sim.one_of([20, 20, 9, 4, 0])
    slipped = (flow + sim.one_of([0, 1, -1, 3, -3])).clamp(0, capacity)
    gates.insert(Sim.below(gates.size + 1), Gate {
      name,
      capacity: liters(capacity),
      stuck_at: if Sim.below(5) == 0 { liters(slipped) } else { none },
    })
  }

  least = gates.sum(gate => gate.stuck_at?.units else 0)
  most = gates.sum(gate => (gate.stuck_at else gate.capacity).units)
  wanted = liters(least + Sim.below(most - least + 1))
  Site {
    ..json.decode<Site>(flat_site()),
    release: Rules {
      gates,
      minimum_flow: wanted,
      normal_flow: wanted,
      maximum_flow: wanted,
      flow_per_meter: 0,
      ramp_per_hour: 1.08,
      interval_seconds: 10,
    },
  }
}

// Has a jammed order replaced, or else confirmed and followed. Returns whether there's a new one.
fn next_order(edit dam: Controller, is_confirmed: Bool) -> Bool {
  last = dam.order
  _ = dam.note_reply(last.number, if is_confirmed { :confirmed } else { :silent })
  is_new = dam.replace_order(noon, 10s) or dam.decide(noon, 10s)
  if is_new { check_handover(dam.site, last, dam.order) }
  is_new
}

test "whatever site files do to the gates, flow passes gradually and ends in the usual shares" (
  runs: [[Bool?; 3]; 12],
) {
  first = draw_site([])
  var dam = Controller.new(first, first.release.normal_flow, noon)
  for turns in runs {
    dam.resume(draw_site(dam.order.settings)) catch _ { continue }
    for turn in turns {
      if turn is some(is_confirmed) { _ = next_order(edit dam, is_confirmed) }
    }
  }

  for _ in 0..100 { _ = next_order(edit dam, is_confirmed: true) }
  expect not next_order(edit dam, is_confirmed: true)
  expect dam.order.outflow == dam.site.release.normal_flow
  check_usual_shares(dam.site, dam.order)
}

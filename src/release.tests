const rules = Rules {
  gates: [Gate { name: "outlet", capacity: 12 }, Gate { name: "spillway", capacity: 200 }],
  minimum_flow: 5,
  normal_flow: 10,
  maximum_flow: 150,
  flow_per_meter: 40,
  ramp_per_hour: 60,
  interval_seconds: 60,
}

test "a high lake gets more outflow and a low one less, within the limits" {
  expect rules.wanted_flow(100, 100) == 10
  expect rules.wanted_flow(100.5, 100) == 30
  expect rules.wanted_flow(99.9, 100) == 6
  expect rules.wanted_flow(-1_000, 10_000) == 5
  expect rules.wanted_flow(10_000, -1_000) == 150
}

test "the ramp limits a change in either direction, and rounds it down" {
  expect rules.ramp(10, 30, 60s) == 11
  expect rules.ramp(10, 5, 60s) == 9
  expect rules.ramp(10, 10.4, 60s) == 10.4
  expect rules.ramp(10, 30, 1s) == 10.016
  expect rules.ramp(10, 5, 1s) == 9.984
  expect rules.ramp(10, 30, -1s) == 10
}

test "a long rest doesn't permit a larger step" { expect rules.ramp(10, 150, 24h * 7) == 11 }

test "the gates open in the order that they're listed" {
  expect rules.settings_for(7).map(setting => setting.flow) == [7, 0]
  expect rules.settings_for(30).map(setting => setting.flow) == [12, 18]
  expect rules.settings_for(212).map(setting => setting.flow) == [12, 200]
}

fn stuck(outlet: Flow?, spillway: Flow?) -> Rules {
  Rules {
    ..rules,
    gates: [
      Gate { ..rules.gates[0], stuck_at: outlet },
      Gate { ..rules.gates[1], stuck_at: spillway },
    ],
  }
}

test "a stuck gate keeps its flow, wherever it's listed, and the others take the rest" {
  expect stuck(4, none).settings_for(30).map(setting => setting.flow) == [4, 26]
  expect stuck(none, 3).settings_for(10).map(setting => setting.flow) == [7, 3]
  expect stuck(4, 3).settings_for(7).map(setting => setting.flow) == [4, 3]
}

// The flows of `first` and two more gates, after an order that gave each of them 5. A step is 1.
fn after_fives(first: Gate, outflow: Flow) -> List<Flow> {
  gates: List<Gate> = [first, Gate { name: "b", capacity: 100 }, Gate { name: "c", capacity: 100 }]
  last = gates.map(gate => Setting { gate: gate.name, flow: 5 })
  Rules { ..rules, gates }.settings_after(last, outflow).map(setting => setting.flow)
}

test "a lowered capacity has each other gate rise a step before the first goes further" {
  expect after_fives(Gate { name: "a", capacity: 3.5 }, 15) == [3.5, 6, 5.5]
  expect after_fives(Gate { name: "a", capacity: 0 }, 15) == [0, 9, 6]
}

test "a gate that's stuck further open has each other fall a step before the last goes further" {
  expect after_fives(Gate { name: "a", capacity: 12, stuck_at: 5.5 }, 14) == [5.5, 4.5, 4]
  expect after_fives(Gate { name: "a", capacity: 12, stuck_at: 7 }, 14) == [7, 4, 3]
}

test "the gates can pass from the stuck flows to those plus the other gates' capacities" {
  expect stuck(none, 3).nearest_passable(2.999) == 3
  expect stuck(none, 3).nearest_passable(9) == 9
  expect stuck(none, 3).nearest_passable(15.001) == 15
}

test "the deadband holds a change of up to its own size, except one out to a limit" {
  banded = Rules { ..rules, deadband: 0.4 }
  expect banded.deadband_holds(10, 10.4) and banded.deadband_holds(10, 9.6)
  expect not banded.deadband_holds(10, 10.401) and not banded.deadband_holds(10, 9.599)
  expect not banded.deadband_holds(10, 10) and not rules.deadband_holds(10, 10.001)
  expect banded.deadband_holds(5.3, 5.001) and not banded.deadband_holds(5.3, 5)
  expect banded.deadband_holds(149.7, 149.999) and not banded.deadband_holds(149.7, 150)
  expect banded.deadband_holds(5, 5.3) and banded.deadband_holds(150, 149.7)
}

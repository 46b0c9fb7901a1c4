// What it means for flow to pass between the gates gradually, and why the sharing does that. None
// of this runs.
part of release

// No step is larger. It's the largest ramp that a Flow can give, for an interval of 24 hours.
const max_step = 1_000_000 * 24

// No list that code holds is longer. A lemma's lists have no limit, so it has to require this one
// before it can pass them to code, such as `flow_of`.
const max_list_size = 1 << 48

// How far the gate has to move from those settings, because it's stuck or its capacity is lower.
spec fn forced_move(gate: Gate, settings: [Setting]) -> CubicMetersPerSecond {
  flow = flow_of(gate, settings)
  if gate.stuck_at is some(stuck_at) {
    (flow - stuck_at).abs()
  } else {
    max(flow - gate.capacity, 0)
  }
}

// Whether no gate moves by more than a step, plus all that the gates are forced to move.
pub spec fn Rules.is_gradual(self, from: [Setting], to: [Setting]) -> Bool {
  forced = @gates.sum(gate => forced_move(gate, from))
  to.size == @gates.size and every i, gate in @gates {
    ((to[i].flow - flow_of(gate, from)).abs() - forced).units * 3600
      <= @ramp_per_hour.units * @interval_seconds
  }
}

// Looking each gate up by name finds all of the flow, in whatever order the gates are listed.
proof fn flows_add_up(gates: [Gate], settings: [Setting]) {
  require gates.all_distinct(gate => gate.name) and names_each_gate_once(settings)
  require settings.size <= max_list_size
  require every setting in settings {
    setting.flow == 0 or gates.any(gate => gate.name == setting.gate)
  }

  claim gates.sum(gate => flow_of(gate, settings).units)
    == settings.sum(setting => setting.flow.units)

  if settings.size > 0 { flows_add_up(gates, settings[1..]) }
}

// Leaving one gate aside, the others can keep up their total, or keep it down, to within what the
// gates are forced to move. So that one never has to make up more than that and a step.
proof fn room_for_a_step(gates: [Gate], last: [Setting], step: CubicMetersPerSecond, at: Int) {
  require 0 <= at < gates.size and 0 <= step <= max_step and last.size <= max_list_size

  spec total = gates.sum(gate => flow_of(gate, last).units)
  spec forced = gates.sum(gate => forced_move(gate, last).units)
  spec one = gates[at]
  claim forced >= forced_move(one, last).units
  claim gates.sum(gate => gate.moved(last, step).units) - one.moved(last, step).units
    >= total - flow_of(one, last).units - forced
  claim gates.sum(gate => gate.moved(last, -step).units) - one.moved(last, -step).units
    <= total - flow_of(one, last).units + forced
}

proof fn sharing_is_gradual(rules: Rules, last: [Setting], outflow: Flow, settings: [Setting]) {
  require names_each_gate_once(last) and rules.lists_open_gates(last) and last.size <= max_list_size
  require rules.can_pass(outflow) and settings == fill(rules.shares_after(last, outflow), outflow)

  spec gates = rules.gates
  spec total = gates.sum(gate => flow_of(gate, last))
  claim total == last.sum(setting => setting.flow)
  claim if (outflow - total).abs() <= rules.step() { rules.is_gradual(last, settings) }

  spec step = rules.step()
  spec shares = rules.shares_after(last, outflow)

  // The gates' last flows add up to the last total, since no gate is listed twice.
  prove gates.map(gate => gate.name).all_distinct(name => name)
  flows_add_up(gates, last)

  // If the gates have to go further than a step, their shares begin where that step ends.
  spec lowest = gates.sum(gate => gate.moved(last, -step))
  spec highest = gates.sum(gate => gate.moved(last, step))
  prove if outflow < lowest { shares.sum(share => share.most) == lowest }
  prove if outflow > highest and outflow >= lowest { shares.sum(share => share.least) == highest }

  spec forced = gates.sum(gate => forced_move(gate, last))
  prove every i in 0..gates.size {
    if (outflow - total).abs() <= step {
      (settings[i].flow - flow_of(gates[i], last)).abs() <= step + forced
    }
  } by {
    room_for_a_step(gates, last, step, i)
  }
}

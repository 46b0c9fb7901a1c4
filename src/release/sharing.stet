// Which gates pass the outflow.
part of release

// Whether there's one setting for each gate, and none is beyond its gate's capacity or moves a gate
// that's stuck.
pub spec fn Rules.fits_gates(self, settings: [Setting]) -> Bool {
  settings.size == @gates.size and every i, gate in @gates {
    settings[i].gate == gate.name
      and settings[i].flow <= gate.capacity
      and if gate.stuck_at is some(stuck_at) { settings[i].flow == stuck_at }
  }
}

pub spec fn names_each_gate_once(settings: [Setting]) -> Bool {
  every i in 0..settings.size {
    every j in 0..i { settings[i].gate != settings[j].gate }
  }
}

pub spec fn Rules.lists_open_gates(self, settings: [Setting]) -> Bool {
  every setting in settings {
    setting.flow == 0 or @gates.any(gate => gate.name == setting.gate)
  }
}

// A gate that the settings leave out is shut.
fn flow_of(gate: Gate, settings: [Setting]) -> Flow {
  settings.first_where(setting => setting.gate == gate.name)?.flow else 0
}

// How far the gate has to move from those settings, because it's stuck or its capacity is lower.
spec fn forced_move(gate: Gate, settings: [Setting]) -> CubicMetersPerSecond {
  flow = flow_of(gate, settings)
  if gate.stuck_at is some(stuck_at) {
    (flow - stuck_at).abs()
  } else {
    max(flow - gate.capacity, 0)
  }
}

// Whether no gate moves by more than a step, plus all that the gates are forced to move.
pub spec fn Rules.is_gradual(self, from: [Setting], to: [Setting]) -> Bool {
  forced = @gates.sum(gate => forced_move(gate, from))
  to.size == @gates.size and every i, gate in @gates {
    ((to[i].flow - flow_of(gate, from)).abs() - forced).units * 3600
      <= @ramp_per_hour.units * @interval_seconds
  }
}

// How far the settings are from the stuck gates' flows, in all.
pub fn Rules.stuck_difference(self, settings: [Setting]) -> CubicMetersPerSecond {
  @gates.sum(gate => {
    if gate.stuck_at is some(stuck_at) { (flow_of(gate, settings) - stuck_at).abs() } else { 0 }
  })
}

pub fn Rules.moves_stuck_gate(self, settings: [Setting]) -> Bool {
  claim result == any gate in @gates {
    gate.stuck_at is some(stuck_at) and stuck_at != flow_of(gate, settings)
  }

  @stuck_difference(settings) > 0
}

pub proof fn fitting_settings_move_no_stuck_gate(rules: Rules, settings: [Setting]) {
  require rules.fits_gates(settings)
  claim not rules.moves_stuck_gate(settings)

  // No gate is listed twice, so looking one up by name finds its own setting.
  prove rules.gates.map(gate => gate.name).all_distinct(name => name)
}

// The least and the most that an order may give a gate.
data Share { gate: Name, least: Flow, most: Flow } where least <= most

fn Gate.share(self, least: Flow, most: Flow) -> Share { Share { gate: @name, least, most } }

// Gives each gate its least, and then fills one after another.
fn fill(shares: [Share], outflow: Flow) -> List<Setting> {
  require shares.sum(share => share.least) <= outflow <= shares.sum(share => share.most)
  claim result.sum(setting => setting.flow) == outflow
  claim result.size == shares.size and every i, share in shares {
    result[i].gate == share.gate and share.least <= result[i].flow <= share.most
  }

  // No gate is further from either end of its share than the total is.
  claim every i, share in shares {
    result[i].flow - share.least <= outflow - shares.sum(each => each.least)
      and share.most - result[i].flow <= shares.sum(each => each.most) - outflow
  }

  var settings = List<Setting>(), left = outflow - shares.sum(share => share.least)
  for done, share in shares {
    invariant settings.sum(setting => setting.flow) + left + shares[done..].sum(rest => rest.least)
      == outflow
    invariant 0 <= left
    invariant left + shares[done..].sum(rest => rest.least) <= shares[done..].sum(rest => rest.most)

    extra = min(left, share.most - share.least)
    settings.push(Setting { gate: share.gate, flow: share.least + extra })
    left -= extra
  }

  settings
}

// The gates' usual shares of an outflow. The stuck ones keep their flows, and each of the others is
// filled before the next one opens.
pub fn Rules.settings_for(self, outflow: Flow) -> List<Setting> {
  require @can_pass(outflow)
  claim result.sum(setting => setting.flow) == outflow
  claim @fits_gates(result)

  fill(@gates.map(gate => gate.share(gate.least_flow(), gate.most_flow())), outflow)
}

// The nearest that the gate can get to moving that far from its flow in `settings`.
fn Gate.moved(self, settings: [Setting], change: CubicMetersPerSecond) -> Flow {
  (flow_of(self, settings) + change).clamp(@least_flow(), @most_flow())
}

// Looking each gate up by name finds all of the flow, in whatever order the gates are listed.
proof fn flows_add_up(gates: [Gate], settings: [Setting]) {
  require gates.all_distinct(gate => gate.name) and names_each_gate_once(settings)
  require settings.size <= 1 << 48
  require every setting in settings {
    setting.flow == 0 or gates.any(gate => gate.name == setting.gate)
  }

  claim gates.sum(gate => flow_of(gate, settings).units)
    == settings.sum(setting => setting.flow.units)

  if settings.size > 0 { flows_add_up(gates, settings[1..]) }
}

// Leaving one gate aside, the others can keep up their total, or keep it down, to within what the
// gates are forced to move. So that one never has to make up more than that and a step.
proof fn room_for_a_step(gates: [Gate], last: [Setting], step: CubicMetersPerSecond, at: Int) {
  require 0 <= at < gates.size and 0 <= step <= 24_000_000 and last.size <= 1 << 48

  spec total = gates.sum(gate => flow_of(gate, last).units)
  spec forced = gates.sum(gate => forced_move(gate, last).units)
  spec one = gates[at]
  claim forced >= forced_move(one, last).units
  claim gates.sum(gate => gate.moved(last, step).units) - one.moved(last, step).units
    >= total - flow_of(one, last).units - forced
  claim gates.sum(gate => gate.moved(last, -step).units) - one.moved(last, -step).units
    <= total - flow_of(one, last).units + forced
}

// Shares an outflow as nearly as usual, while keeping each gate within a step of `last`. If a
// lowered capacity or a stuck gate rules that out, every gate goes a whole step before any goes
// further.
pub fn Rules.settings_after(self, last: [Setting], outflow: Flow) -> List<Setting> {
  require @can_pass(outflow)
  claim result.sum(setting => setting.flow) == outflow
  claim @fits_gates(result)
  spec is_sound = names_each_gate_once(last) and @lists_open_gates(last)
  claim if is_sound and (outflow - last.sum(setting => setting.flow)).abs() <= @step() {
    @is_gradual(last, result)
  }

  step = @step()
  must_fall_further = outflow < @gates.sum(gate => gate.moved(last, -step))
  must_rise_further = outflow > @gates.sum(gate => gate.moved(last, step))
  shares = if must_fall_further {
    @gates.map(gate => gate.share(gate.least_flow(), gate.moved(last, -step)))
  } else if must_rise_further {
    @gates.map(gate => gate.share(gate.moved(last, step), gate.most_flow()))
  } else {
    @gates.map(gate => gate.share(gate.moved(last, -step), gate.moved(last, step)))
  }

  // The gates' last flows add up to the last total, which is within a step of this one.
  prove @gates.map(gate => gate.name).all_distinct(name => name)
  proof if is_sound { flows_add_up(@gates, last) }

  spec total = @gates.sum(gate => flow_of(gate, last))
  spec forced = @gates.sum(gate => forced_move(gate, last))
  prove if must_fall_further {
    shares.sum(share => share.most) == @gates.sum(gate => gate.moved(last, -step))
  }

  prove if must_rise_further and not must_fall_further {
    shares.sum(share => share.least) == @gates.sum(gate => gate.moved(last, step))
  }

  settings = fill(shares, outflow)
  prove every i in 0..@gates.size {
    if (outflow - total).abs() <= step {
      (settings[i].flow - flow_of(@gates[i], last)).abs() <= step + forced
    }
  } by {
    room_for_a_step(@gates, last, step, i)
  }

  settings
}

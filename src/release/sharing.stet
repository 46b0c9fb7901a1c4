// Which gates pass the outflow.
part of release

// Whether there's one setting for each gate, and none is beyond its gate's capacity or moves a gate
// that's stuck.
pub spec fn Rules.fits_gates(self, settings: [Setting]) -> Bool {
  settings.size == @gates.size and every i, gate in @gates {
    settings[i].gate == gate.name
      and settings[i].flow <= gate.capacity
      and if gate.stuck_at is some(stuck_at) { settings[i].flow == stuck_at }
  }
}

pub spec fn names_each_gate_once(settings: [Setting]) -> Bool {
  every i in 0..settings.size {
    every j in 0..i { settings[i].gate != settings[j].gate }
  }
}

pub spec fn Rules.lists_open_gates(self, settings: [Setting]) -> Bool {
  every setting in settings {
    setting.flow == 0 or @gates.any(gate => gate.name == setting.gate)
  }
}

// A gate that the settings leave out is shut.
fn flow_of(gate: Gate, settings: [Setting]) -> Flow {
  settings.first_where(setting => setting.gate == gate.name)?.flow else 0
}

// How far the settings are from the stuck gates' flows, in all.
pub fn Rules.stuck_difference(self, settings: [Setting]) -> CubicMetersPerSecond {
  @gates.sum(gate => {
    if gate.stuck_at is some(stuck_at) { (flow_of(gate, settings) - stuck_at).abs() } else { 0 }
  })
}

pub fn Rules.moves_stuck_gate(self, settings: [Setting]) -> Bool {
  claim result == any gate in @gates {
    gate.stuck_at is some(stuck_at) and stuck_at != flow_of(gate, settings)
  }

  @stuck_difference(settings) > 0
}

pub proof fn fitting_settings_move_no_stuck_gate(rules: Rules, settings: [Setting]) {
  require rules.fits_gates(settings)
  claim not rules.moves_stuck_gate(settings)

  // No gate is listed twice, so looking one up by name finds its own setting.
  prove rules.gates.map(gate => gate.name).all_distinct(name => name)
}

// The least and the most that an order may give a gate.
data Share { gate: Name, least: Flow, most: Flow } where least <= most

fn Gate.share(self, least: Flow, most: Flow) -> Share { Share { gate: @name, least, most } }

// Gives each gate its least, and then fills one after another.
fn fill(shares: [Share], outflow: Flow) -> List<Setting> {
  require shares.sum(share => share.least) <= outflow <= shares.sum(share => share.most)
  claim result.sum(setting => setting.flow) == outflow
  claim result.size == shares.size and every i, share in shares {
    result[i].gate == share.gate and share.least <= result[i].flow <= share.most
  }

  // No gate is further from either end of its share than the total is.
  claim every i, share in shares {
    result[i].flow - share.least <= outflow - shares.sum(each => each.least)
      and share.most - result[i].flow <= shares.sum(each => each.most) - outflow
  }

  var settings = List<Setting>(), left = outflow - shares.sum(share => share.least)
  for done, share in shares {
    invariant settings.sum(setting => setting.flow) + left + shares[done..].sum(rest => rest.least)
      == outflow
    invariant 0 <= left
    invariant left + shares[done..].sum(rest => rest.least) <= shares[done..].sum(rest => rest.most)

    extra = min(left, share.most - share.least)
    settings.push(Setting { gate: share.gate, flow: share.least + extra })
    left -= extra
  }

  settings
}

// The gates' usual shares of an outflow. The stuck ones keep their flows, and each of the others is
// filled before the next one opens.
pub fn Rules.settings_for(self, outflow: Flow) -> List<Setting> {
  require @can_pass(outflow)
  claim result.sum(setting => setting.flow) == outflow
  claim @fits_gates(result)

  fill(@gates.map(gate => gate.share(gate.least_flow(), gate.most_flow())), outflow)
}

// The nearest that the gate can get to moving that far from its flow in `settings`.
fn Gate.moved(self, settings: [Setting], change: CubicMetersPerSecond) -> Flow {
  (flow_of(self, settings) + change).clamp(@least_flow(), @most_flow())
}

// Keeps each gate within a step of `last`. If a lowered capacity or a stuck gate rules that out,
// every gate goes a whole step before any goes further.
fn Rules.shares_after(self, last: [Setting], outflow: Flow) -> List<Share> {
  step = @step()
  must_fall_further = outflow < @gates.sum(gate => gate.moved(last, -step))
  must_rise_further = outflow > @gates.sum(gate => gate.moved(last, step))
  if must_fall_further {
    @gates.map(gate => gate.share(gate.least_flow(), gate.moved(last, -step)))
  } else if must_rise_further {
    @gates.map(gate => gate.share(gate.moved(last, step), gate.most_flow()))
  } else {
    @gates.map(gate => gate.share(gate.moved(last, -step), gate.moved(last, step)))
  }
}

// Shares an outflow as nearly as usual, while passing flow from gate to gate gradually.
pub fn Rules.settings_after(self, last: [Setting], outflow: Flow) -> List<Setting> {
  require @can_pass(outflow)
  claim result.sum(setting => setting.flow) == outflow
  claim @fits_gates(result)
  spec is_sound = names_each_gate_once(last) and @lists_open_gates(last)
  claim if is_sound and (outflow - last.sum(setting => setting.flow)).abs() <= @step() {
    @is_gradual(last, result)
  }

  settings = fill(@shares_after(last, outflow), outflow)
  proof if is_sound { sharing_is_gradual(self, last, outflow, settings) }
  settings
}

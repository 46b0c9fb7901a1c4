// How much water to let out, how fast that may change, and which gates pass it.
import bytes { Bytes }
import json { Json }
import ./units { CubicMetersPerSecond, Flow, Level, Name, Seconds }

// `stuck_at` is the flow that a jammed gate is passing, and can't be moved from.
pub data Gate { name: Name, capacity: Flow, stuck_at: Flow? = none }
  where (stuck_at else 0) <= capacity, "stuck_at can't be more than the gate's capacity"

fn Gate.least_flow(self) -> Flow { @stuck_at else 0 }
fn Gate.most_flow(self) -> Flow { @stuck_at else @capacity }

pub data Rules {
  gates: List<Gate>,
  minimum_flow: Flow,  // The minimum environmental flow.
  normal_flow: Flow,   // The outflow when the lake is on its target.
  maximum_flow: Flow,
  flow_per_meter: Flow,  // How much is added for each meter above the target, or taken off below.
  ramp_per_hour: Flow,  // The most that the outflow may change in an hour.
  interval_seconds: Seconds,  // How long the gates rest between decisions.
  deadband: Flow = 0,  // The largest change that isn't worth moving the gates for.
}
  where minimum_flow <= normal_flow <= maximum_flow,
    "normal_flow must be from minimum_flow to maximum_flow",
    1 <= gates.size <= 100, "there must be 1 to 100 gates",
    Set.of(gates.map(gate => gate.name)).size == gates.size, "a gate is listed twice",
    maximum_flow <= gates.sum(gate => gate.capacity), "the gates can't pass maximum_flow",
    gates.sum(gate => gate.least_flow()) <= maximum_flow,
    "the stuck gates pass more than maximum_flow",
    gates.sum(gate => gate.most_flow()) >= minimum_flow,
    "with some stuck, the gates can't pass minimum_flow",
    ramp_per_hour.units * interval_seconds >= 3600,
    "the ramp allows less than 0.001 in an interval, so the gates could never move"

pub Rules is Json, Bytes

pub data Setting { gate: Name, flow: Flow }

pub fn Rules.interval(self) -> Duration { Duration.from_seconds(@interval_seconds) }

pub fn Rules.capacity(self) -> CubicMetersPerSecond { @gates.sum(gate => gate.capacity) }

fn Rules.least_flow(self) -> CubicMetersPerSecond { @gates.sum(gate => gate.least_flow()) }
fn Rules.most_flow(self) -> CubicMetersPerSecond { @gates.sum(gate => gate.most_flow()) }

// Whether the gates can pass this outflow without moving one that's stuck.
pub fn Rules.can_pass(self, outflow: Flow) -> Bool { @least_flow() <= outflow <= @most_flow() }

pub fn Rules.nearest_passable(self, outflow: Flow) -> Flow {
  spec stuck = @gates.sum(gate => gate.stuck_at else 0)
  spec free = @gates.sum(gate => if gate.stuck_at is none { gate.capacity } else { 0 })
  claim result == min(max(outflow, stuck), stuck + free)
  claim @can_pass(result) and @can_pass(outflow) == (result == outflow)

  outflow.clamp(@least_flow(), @most_flow())
}

// The nearest flow that's from the minimum to the maximum.
pub fn Rules.within_limits(self, flow: CubicMetersPerSecond) -> Flow {
  flow.clamp(@minimum_flow, @maximum_flow)
}

// The nearest flow that's within the limits, and that the gates can pass.
pub fn Rules.nearest_allowed(self, flow: Flow) -> Flow { @nearest_passable(@within_limits(flow)) }

// The outflow that would steer the lake to its target.
pub fn Rules.wanted_flow(self, level: Level, target: Level) -> Flow {
  claim @minimum_flow <= result <= @maximum_flow

  // A high lake is never held back, and a low one is never drained faster.
  claim if level >= target { result >= @normal_flow }
  claim if level <= target { result <= @normal_flow }

  // Between the limits, it's within 0.001 of the control law's exact value.
  spec exact = @normal_flow.units * 1000 + @flow_per_meter.units * (level.units - target.units)
  claim result == @minimum_flow or result.units * 1000 < exact + 1000
  claim result == @maximum_flow or result.units * 1000 > exact - 1000

  extra = CubicMetersPerSecond.units(@flow_per_meter.units * (level - target).units / 1000)
  @within_limits(@normal_flow + extra)
}

// Whether the deadband keeps the outflow from moving to `wanted`.
pub fn Rules.deadband_holds(self, outflow: Flow, wanted: Flow) -> Bool {
  // A new site file can leave the outflow where it mustn't stay, however small the change is.
  if outflow < @minimum_flow or not @can_pass(outflow) { return false }

  // In a drought or a flood, every bit counts.
  if wanted < outflow {
    return outflow - wanted <= @deadband and wanted != @minimum_flow
  }

  wanted > outflow and wanted - outflow <= @deadband and wanted != @maximum_flow
}

// Whether a change of outflow is within the ramp-rate limit times `time`, with no rounding.
pub spec fn Rules.allows_change(self, from: Flow, to: Flow, time: Duration) -> Bool {
  from == to
    or (to.units - from.units).abs() * 3_600_000_000 <= @ramp_per_hour.units * time.micros()
}

// Whether one interval's share of the ramp leaves no room for a change that's 0.001 larger.
pub spec fn Rules.is_full_step(self, from: Flow, to: Flow) -> Bool {
  ((to.units - from.units).abs() + 1) * 3600 > @ramp_per_hour.units * @interval_seconds
}

// Whether a change of this size, up or down, is within one interval's share of the ramp.
pub fn Rules.is_one_step(self, change: CubicMetersPerSecond) -> Bool {
  change.units.abs() <= @ramp_per_hour.units * @interval_seconds / 3600
}

// Moves from `current` toward `wanted`, as far as the ramp allows once the gates have rested for
// that long. Rest beyond one interval isn't saved up, or a quiet week would permit a surge.
pub fn Rules.ramp(self, current: Flow, wanted: Flow, rested: Duration) -> Flow {
  claim @allows_change(current, result, rested) and @allows_change(current, result, @interval())
  claim min(current, wanted) <= result <= max(current, wanted)
  claim if rested >= @interval() and wanted != current { result != current }
  claim if rested >= @interval() { result == wanted or @is_full_step(current, result) }

  counted = min(max(rested, 0s), @interval())
  step = CubicMetersPerSecond.units(@ramp_per_hour.units * counted.ms() / 3_600_000)
  wanted.clamp(current - step, current + step)
}

// Whether there's one setting for each gate, and none is beyond its gate's capacity or moves a gate
// that's stuck.
pub spec fn Rules.fits_gates(self, settings: [Setting]) -> Bool {
  settings.size == @gates.size and every i, gate in @gates {
    settings[i].gate == gate.name
      and settings[i].flow <= gate.capacity
      and if gate.stuck_at is some(stuck_at) { settings[i].flow == stuck_at }
  }
}

pub spec fn names_each_gate_once(settings: [Setting]) -> Bool {
  every i in 0..settings.size {
    every j in 0..i { settings[i].gate != settings[j].gate }
  }
}

pub spec fn Rules.lists_open_gates(self, settings: [Setting]) -> Bool {
  every setting in settings {
    setting.flow == 0 or @gates.any(gate => gate.name == setting.gate)
  }
}

// A gate that the settings leave out is shut.
fn flow_of(gate: Gate, settings: [Setting]) -> Flow {
  settings.first_where(setting => setting.gate == gate.name)?.flow else 0
}

// How far the gate has to move from those settings, because it's stuck or its capacity is lower.
spec fn forced_move(gate: Gate, settings: [Setting]) -> CubicMetersPerSecond {
  flow = flow_of(gate, settings)
  if gate.stuck_at is some(stuck_at) {
    (flow - stuck_at).abs()
  } else {
    max(flow - gate.capacity, 0)
  }
}

// Whether no gate moves by more than a step, plus all that the gates are forced to move.
pub spec fn Rules.is_gradual(self, from: [Setting], to: [Setting]) -> Bool {
  forced = @gates.sum(gate => forced_move(gate, from))
  to.size == @gates.size and every i, gate in @gates {
    ((to[i].flow - flow_of(gate, from)).abs() - forced).units * 3600
      <= @ramp_per_hour.units * @interval_seconds
  }
}

// How far the settings are from the stuck gates' flows, in all.
pub fn Rules.stuck_difference(self, settings: [Setting]) -> CubicMetersPerSecond {
  @gates.sum(gate => {
    if gate.stuck_at is some(stuck_at) { (flow_of(gate, settings) - stuck_at).abs() } else { 0 }
  })
}

pub fn Rules.moves_stuck_gate(self, settings: [Setting]) -> Bool {
  claim result == any gate in @gates {
    gate.stuck_at is some(stuck_at) and stuck_at != flow_of(gate, settings)
  }

  @stuck_difference(settings) > 0
}

pub proof fn fitting_settings_move_no_stuck_gate(rules: Rules, settings: [Setting]) {
  require rules.fits_gates(settings)
  claim not rules.moves_stuck_gate(settings)

  // No gate is listed twice, so looking one up by name finds its own setting.
  prove rules.gates.map(gate => gate.name).all_distinct(name => name)
}

// Shares an outflow among the gates. The stuck ones keep their flows, and each of the others is
// filled before the next one opens.
pub fn Rules.settings_for(self, outflow: Flow) -> List<Setting> {
  require @can_pass(outflow)
  claim result.sum(setting => setting.flow) == outflow
  claim @fits_gates(result)

  var settings = List<Setting>(), left = outflow - @least_flow()
  for done, gate in @gates {
    invariant settings.sum(setting => setting.flow)
        + left
        + @gates[done..].sum(rest => rest.least_flow())
      == outflow
    invariant 0 <= left
    invariant left + @gates[done..].sum(rest => rest.least_flow())
      <= @gates[done..].sum(rest => rest.most_flow())

    share = min(left, gate.most_flow() - gate.least_flow())
    settings.push(Setting { gate: gate.name, flow: gate.least_flow() + share })
    left -= share
  }

  settings
}

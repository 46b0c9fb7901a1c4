// How much water to let out, how fast that may change, and which gates pass it.
import bytes { Bytes }
import json { Json }
import ./units { CubicMetersPerSecond, Flow, Level, Name, Seconds }

// `stuck_at` is the flow that a jammed gate is passing, and can't be moved from.
pub data Gate { name: Name, capacity: Flow, stuck_at: Flow? = none }
  where (stuck_at else 0) <= capacity, "stuck_at can't be more than the gate's capacity"

fn Gate.least_flow(self) -> Flow { @stuck_at else 0 }
fn Gate.most_flow(self) -> Flow { @stuck_at else @capacity }

pub data Rules {
  gates: List<Gate>,
  minimum_flow: Flow,  // The minimum environmental flow.
  normal_flow: Flow,   // The outflow when the lake is on its target.
  maximum_flow: Flow,
  flow_per_meter: Flow,  // How much is added for each meter above the target, or taken off below.
  ramp_per_hour: Flow,  // The most that the outflow may change in an hour.
  interval_seconds: Seconds,  // How long the gates rest between decisions.
  deadband: Flow = 0,  // The largest change that isn't worth moving the gates for.
}
  where minimum_flow <= normal_flow <= maximum_flow,
    "normal_flow must be from minimum_flow to maximum_flow",
    1 <= gates.size <= 100, "there must be 1 to 100 gates",
    Set.of(gates.map(gate => gate.name)).size == gates.size, "a gate is listed twice",
    maximum_flow <= gates.sum(gate => gate.capacity), "the gates can't pass maximum_flow",
    gates.sum(gate => gate.least_flow()) <= maximum_flow,
    "the stuck gates pass more than maximum_flow",
    gates.sum(gate => gate.most_flow()) >= minimum_flow,
    "with some stuck, the gates can't pass minimum_flow",
    ramp_per_hour.units * interval_seconds >= 3600,
    "the ramp allows less than 0.001 in an interval, so the gates could never move"

pub Rules is Json, Bytes

pub data Setting { gate: Name, flow: Flow }

pub fn Rules.interval(self) -> Duration { Duration.from_seconds(@interval_seconds) }

pub fn Rules.capacity(self) -> CubicMetersPerSecond { @gates.sum(gate => gate.capacity) }

fn Rules.least_flow(self) -> CubicMetersPerSecond { @gates.sum(gate => gate.least_flow()) }
fn Rules.most_flow(self) -> CubicMetersPerSecond { @gates.sum(gate => gate.most_flow()) }

// Whether the gates can pass this outflow without moving one that's stuck.
pub fn Rules.can_pass(self, outflow: Flow) -> Bool { @least_flow() <= outflow <= @most_flow() }

pub fn Rules.nearest_passable(self, outflow: Flow) -> Flow {
  spec stuck = @gates.sum(gate => gate.stuck_at else 0)
  spec free = @gates.sum(gate => if gate.stuck_at is none { gate.capacity } else { 0 })
  claim result == min(max(outflow, stuck), stuck + free)
  claim @can_pass(result) and @can_pass(outflow) == (result == outflow)

  outflow.clamp(@least_flow(), @most_flow())
}

// The nearest flow that's from the minimum to the maximum.
pub fn Rules.within_limits(self, flow: CubicMetersPerSecond) -> Flow {
  flow.clamp(@minimum_flow, @maximum_flow)
}

// The nearest flow that's within the limits, and that the gates can pass.
pub fn Rules.nearest_allowed(self, flow: Flow) -> Flow { @nearest_passable(@within_limits(flow)) }

// Whether the limits and the gates both allow this outflow.
pub spec fn Rules.allows_flow(self, flow: CubicMetersPerSecond) -> Bool {
  stuck = @gates.sum(gate => gate.stuck_at else 0)
  free = @gates.sum(gate => if gate.stuck_at is none { gate.capacity } else { 0 })
  @minimum_flow <= flow <= @maximum_flow and stuck <= flow <= stuck + free
}

// The outflow that would steer the lake to its target.
pub fn Rules.wanted_flow(self, level: Level, target: Level) -> Flow {
  claim @minimum_flow <= result <= @maximum_flow

  // A high lake is never held back, and a low one is never drained faster.
  claim if level >= target { result >= @normal_flow }
  claim if level <= target { result <= @normal_flow }

  // Between the limits, it's within 0.001 of the control law's exact value.
  spec exact = @normal_flow.units * 1000 + @flow_per_meter.units * (level.units - target.units)
  claim result == @minimum_flow or result.units * 1000 < exact + 1000
  claim result == @maximum_flow or result.units * 1000 > exact - 1000

  extra = CubicMetersPerSecond.units(@flow_per_meter.units * (level - target).units / 1000)
  @within_limits(@normal_flow + extra)
}

// Whether the deadband keeps the outflow from moving to `wanted`.
pub fn Rules.deadband_holds(self, outflow: Flow, wanted: Flow) -> Bool {
  // A new site file can leave the outflow where it mustn't stay, however small the change is.
  if @nearest_allowed(outflow) != outflow { return false }

  // In a drought or a flood, every bit counts.
  if wanted < outflow {
    return outflow - wanted <= @deadband and wanted != @nearest_allowed(@minimum_flow)
  }

  wanted > outflow and wanted - outflow <= @deadband and wanted != @nearest_allowed(@maximum_flow)
}

// Whether a change of outflow is within the ramp-rate limit times `time`, with no rounding.
pub spec fn Rules.allows_change(self, from: Flow, to: Flow, time: Duration) -> Bool {
  from == to
    or (to.units - from.units).abs() * 3_600_000_000 <= @ramp_per_hour.units * time.micros()
}

// Whether one interval's share of the ramp leaves no room for a change that's 0.001 larger.
pub spec fn Rules.is_full_step(self, from: Flow, to: Flow) -> Bool {
  ((to.units - from.units).abs() + 1) * 3600 > @ramp_per_hour.units * @interval_seconds
}

// One interval's share of the ramp.
fn Rules.step(self) -> CubicMetersPerSecond {
  CubicMetersPerSecond.units(@ramp_per_hour.units * @interval_seconds / 3600)
}

// Whether a change of this size, up or down, is within a step.
pub fn Rules.is_one_step(self, change: CubicMetersPerSecond) -> Bool { change.abs() <= @step() }

// Moves from `current` toward `wanted`, as far as the ramp allows once the gates have rested for
// that long. Rest beyond one interval isn't saved up, or a quiet week would permit a surge.
pub fn Rules.ramp(self, current: Flow, wanted: Flow, rested: Duration) -> Flow {
  claim @allows_change(current, result, rested) and @allows_change(current, result, @interval())
  claim min(current, wanted) <= result <= max(current, wanted)
  claim if rested >= @interval() and wanted != current { result != current }
  claim if rested >= @interval() { result == wanted or @is_full_step(current, result) }

  counted = min(max(rested, 0s), @interval())
  step = CubicMetersPerSecond.units(@ramp_per_hour.units * counted.ms() / 3_600_000)
  wanted.clamp(current - step, current + step)
}

// Whether there's one setting for each gate, and none is beyond its gate's capacity or moves a gate
// that's stuck.
pub spec fn Rules.fits_gates(self, settings: [Setting]) -> Bool {
  settings.size == @gates.size and every i, gate in @gates {
    settings[i].gate == gate.name
      and settings[i].flow <= gate.capacity
      and if gate.stuck_at is some(stuck_at) { settings[i].flow == stuck_at }
  }
}

pub spec fn names_each_gate_once(settings: [Setting]) -> Bool {
  every i in 0..settings.size {
    every j in 0..i { settings[i].gate != settings[j].gate }
  }
}

pub spec fn Rules.lists_open_gates(self, settings: [Setting]) -> Bool {
  every setting in settings {
    setting.flow == 0 or @gates.any(gate => gate.name == setting.gate)
  }
}

// A gate that the settings leave out is shut.
fn flow_of(gate: Gate, settings: [Setting]) -> Flow {
  settings.first_where(setting => setting.gate == gate.name)?.flow else 0
}

// How far the gate has to move from those settings, because it's stuck or its capacity is lower.
spec fn forced_move(gate: Gate, settings: [Setting]) -> CubicMetersPerSecond {
  flow = flow_of(gate, settings)
  if gate.stuck_at is some(stuck_at) {
    (flow - stuck_at).abs()
  } else {
    max(flow - gate.capacity, 0)
  }
}

// Whether no gate moves by more than a step, plus all that the gates are forced to move.
pub spec fn Rules.is_gradual(self, from: [Setting], to: [Setting]) -> Bool {
  forced = @gates.sum(gate => forced_move(gate, from))
  to.size == @gates.size and every i, gate in @gates {
    ((to[i].flow - flow_of(gate, from)).abs() - forced).units * 3600
      <= @ramp_per_hour.units * @interval_seconds
  }
}

// How far the settings are from the stuck gates' flows, in all.
pub fn Rules.stuck_difference(self, settings: [Setting]) -> CubicMetersPerSecond {
  @gates.sum(gate => {
    if gate.stuck_at is some(stuck_at) { (flow_of(gate, settings) - stuck_at).abs() } else { 0 }
  })
}

pub fn Rules.moves_stuck_gate(self, settings: [Setting]) -> Bool {
  claim result == any gate in @gates {
    gate.stuck_at is some(stuck_at) and stuck_at != flow_of(gate, settings)
  }

  @stuck_difference(settings) > 0
}

pub proof fn fitting_settings_move_no_stuck_gate(rules: Rules, settings: [Setting]) {
  require rules.fits_gates(settings)
  claim not rules.moves_stuck_gate(settings)

  // No gate is listed twice, so looking one up by name finds its own setting.
  prove rules.gates.map(gate => gate.name).all_distinct(name => name)
}

// The least and the most that an order may give a gate.
data Share { gate: Name, least: Flow, most: Flow } where least <= most

fn Gate.share(self, least: Flow, most: Flow) -> Share { Share { gate: @name, least, most } }

// Gives each gate its least, and then fills one after another.
fn fill(shares: [Share], outflow: Flow) -> List<Setting> {
  require shares.sum(share => share.least) <= outflow <= shares.sum(share => share.most)
  claim result.sum(setting => setting.flow) == outflow
  claim result.size == shares.size and every i, share in shares {
    result[i].gate == share.gate and share.least <= result[i].flow <= share.most
  }

  // No gate is further from either end of its share than the total is.
  claim every i, share in shares {
    result[i].flow - share.least <= outflow - shares.sum(each => each.least)
      and share.most - result[i].flow <= shares.sum(each => each.most) - outflow
  }

  var settings = List<Setting>(), left = outflow - shares.sum(share => share.least)
  for done, share in shares {
    invariant settings.sum(setting => setting.flow) + left + shares[done..].sum(rest => rest.least)
      == outflow
    invariant 0 <= left
    invariant left + shares[done..].sum(rest => rest.least) <= shares[done..].sum(rest => rest.most)

    extra = min(left, share.most - share.least)
    settings.push(Setting { gate: share.gate, flow: share.least + extra })
    left -= extra
  }

  settings
}

// The gates' usual shares of an outflow. The stuck ones keep their flows, and each of the others is
// filled before the next one opens.
pub fn Rules.settings_for(self, outflow: Flow) -> List<Setting> {
  require @can_pass(outflow)
  claim result.sum(setting => setting.flow) == outflow
  claim @fits_gates(result)

  fill(@gates.map(gate => gate.share(gate.least_flow(), gate.most_flow())), outflow)
}

// The nearest that the gate can get to moving that far from its flow in `settings`.
fn Gate.moved(self, settings: [Setting], change: CubicMetersPerSecond) -> Flow {
  (flow_of(self, settings) + change).clamp(@least_flow(), @most_flow())
}

// Looking each gate up by name finds all of the flow, in whatever order the gates are listed.
proof fn flows_add_up(gates: [Gate], settings: [Setting]) {
  require gates.all_distinct(gate => gate.name) and names_each_gate_once(settings)
  require settings.size <= 1 << 48
  require every setting in settings {
    setting.flow == 0 or gates.any(gate => gate.name == setting.gate)
  }

  claim gates.sum(gate => flow_of(gate, settings).units)
    == settings.sum(setting => setting.flow.units)

  if settings.size > 0 { flows_add_up(gates, settings[1..]) }
}

// Leaving one gate aside, the others can keep up their total, or keep it down, to within what the
// gates are forced to move. So that one never has to make up more than that and a step.
proof fn room_for_a_step(gates: [Gate], last: [Setting], step: CubicMetersPerSecond, at: Int) {
  require 0 <= at < gates.size and 0 <= step <= 24_000_000 and last.size <= 1 << 48

  spec total = gates.sum(gate => flow_of(gate, last).units)
  spec forced = gates.sum(gate => forced_move(gate, last).units)
  spec one = gates[at]
  claim forced >= forced_move(one, last).units
  claim gates.sum(gate => gate.moved(last, step).units) - one.moved(last, step).units
    >= total - flow_of(one, last).units - forced
  claim gates.sum(gate => gate.moved(last, -step).units) - one.moved(last, -step).units
    <= total - flow_of(one, last).units + forced
}

// Shares an outflow as nearly as usual, while keeping each gate within a step of `last`. If a
// lowered capacity or a stuck gate rules that out, every gate goes a whole step before any goes
// further.
pub fn Rules.settings_after(self, last: [Setting], outflow: Flow) -> List<Setting> {
  require @can_pass(outflow)
  claim result.sum(setting => setting.flow) == outflow
  claim @fits_gates(result)
  spec is_sound = names_each_gate_once(last) and @lists_open_gates(last)
  claim if is_sound and (outflow - last.sum(setting => setting.flow)).abs() <= @step() {
    @is_gradual(last, result)
  }

  step = @step()
  must_fall_further = outflow < @gates.sum(gate => gate.moved(last, -step))
  must_rise_further = outflow > @gates.sum(gate => gate.moved(last, step))
  shares = if must_fall_further {
    @gates.map(gate => gate.share(gate.least_flow(), gate.moved(last, -step)))
  } else if must_rise_further {
    @gates.map(gate => gate.share(gate.moved(last, step), gate.most_flow()))
  } else {
    @gates.map(gate => gate.share(gate.moved(last, -step), gate.moved(last, step)))
  }

  // The gates' last flows add up to the last total, which is within a step of this one.
  prove @gates.map(gate => gate.name).all_distinct(name => name)
  proof if is_sound { flows_add_up(@gates, last) }

  spec total = @gates.sum(gate => flow_of(gate, last))
  spec forced = @gates.sum(gate => forced_move(gate, last))
  prove if must_fall_further {
    shares.sum(share => share.most) == @gates.sum(gate => gate.moved(last, -step))
  }

  prove if must_rise_further and not must_fall_further {
    shares.sum(share => share.least) == @gates.sum(gate => gate.moved(last, step))
  }

  settings = fill(shares, outflow)
  prove every i in 0..@gates.size {
    if (outflow - total).abs() <= step {
      (settings[i].flow - flow_of(@gates[i], last)).abs() <= step + forced
    }
  } by {
    room_for_a_step(@gates, last, step, i)
  }

  settings
}

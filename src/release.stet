// The site file's rules for the release, and what its gates can pass. Each part has one job.
part release/wanted, release/ramp, release/sharing, release/gradual

import bytes { Bytes }
import json { Json }
import ./units { CubicMetersPerSecond, Flow, Level, Name, Seconds }

// `stuck_at` is the flow that a jammed gate is passing, and can't be moved from.
pub data Gate { name: Name, capacity: Flow, stuck_at: Flow? = none }
  where (stuck_at else 0) <= capacity, "stuck_at can't be more than the gate's capacity"

fn Gate.least_flow(self) -> Flow { @stuck_at else 0 }
fn Gate.most_flow(self) -> Flow { @stuck_at else @capacity }

pub data Rules {
  gates: List<Gate>,
  minimum_flow: Flow,  // The minimum environmental flow.
  normal_flow: Flow,   // The outflow when the lake is on its target.
  maximum_flow: Flow,
  flow_per_meter: Flow,  // How much is added for each meter above the target, or taken off below.
  ramp_per_hour: Flow,  // The most that the outflow may change in an hour.
  interval_seconds: Seconds,  // How long the gates rest between decisions.
  deadband: Flow = 0,  // The largest change that isn't worth moving the gates for.
}
  where minimum_flow <= normal_flow <= maximum_flow,
    "normal_flow must be from minimum_flow to maximum_flow",
    1 <= gates.size <= 100, "there must be 1 to 100 gates",
    Set.of(gates.map(gate => gate.name)).size == gates.size, "a gate is listed twice",
    maximum_flow <= gates.sum(gate => gate.capacity), "the gates can't pass maximum_flow",
    gates.sum(gate => gate.least_flow()) <= maximum_flow,
    "the stuck gates pass more than maximum_flow",
    gates.sum(gate => gate.most_flow()) >= minimum_flow,
    "with some stuck, the gates can't pass minimum_flow",
    ramp_per_hour.units * interval_seconds >= 3600,
    "the ramp allows less than 0.001 in an interval, so the gates could never move"

pub Rules is Json, Bytes

pub data Setting { gate: Name, flow: Flow }

pub fn Rules.interval(self) -> Duration { Duration.from_seconds(@interval_seconds) }

pub fn Rules.capacity(self) -> CubicMetersPerSecond { @gates.sum(gate => gate.capacity) }

fn Rules.least_flow(self) -> CubicMetersPerSecond { @gates.sum(gate => gate.least_flow()) }
fn Rules.most_flow(self) -> CubicMetersPerSecond { @gates.sum(gate => gate.most_flow()) }

// Whether the gates can pass this outflow without moving one that's stuck.
pub fn Rules.can_pass(self, outflow: Flow) -> Bool { @least_flow() <= outflow <= @most_flow() }

pub fn Rules.nearest_passable(self, outflow: Flow) -> Flow {
  spec stuck = @gates.sum(gate => gate.stuck_at else 0)
  spec free = @gates.sum(gate => if gate.stuck_at is none { gate.capacity } else { 0 })
  claim result == min(max(outflow, stuck), stuck + free)
  claim @can_pass(result) and @can_pass(outflow) == (result == outflow)

  outflow.clamp(@least_flow(), @most_flow())
}

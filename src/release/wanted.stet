// How much water to let out.
part of release

// The nearest flow that's from the minimum to the maximum.
pub fn Rules.within_limits(self, flow: CubicMetersPerSecond) -> Flow {
  flow.clamp(@minimum_flow, @maximum_flow)
}

// The nearest flow that's within the limits, and that the gates can pass.
pub fn Rules.nearest_allowed(self, flow: Flow) -> Flow { @nearest_passable(@within_limits(flow)) }

// Whether the limits and the gates both allow this outflow.
pub spec fn Rules.allows_flow(self, flow: CubicMetersPerSecond) -> Bool {
  stuck = @gates.sum(gate => gate.stuck_at else 0)
  free = @gates.sum(gate => if gate.stuck_at is none { gate.capacity } else { 0 })
  @minimum_flow <= flow <= @maximum_flow and stuck <= flow <= stuck + free
}

// The outflow that would steer the lake to its target.
pub fn Rules.wanted_flow(self, level: Level, target: Level) -> Flow {
  claim @minimum_flow <= result <= @maximum_flow

  // A high lake is never held back, and a low one is never drained faster.
  claim if level >= target { result >= @normal_flow }
  claim if level <= target { result <= @normal_flow }

  // Between the limits, it's within 0.001 of the control law's exact value.
  spec exact = @normal_flow.units * 1000 + @flow_per_meter.units * (level.units - target.units)
  claim result == @minimum_flow or result.units * 1000 < exact + 1000
  claim result == @maximum_flow or result.units * 1000 > exact - 1000

  extra = CubicMetersPerSecond.units(@flow_per_meter.units * (level - target).units / 1000)
  @within_limits(@normal_flow + extra)
}

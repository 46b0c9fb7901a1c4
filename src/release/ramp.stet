// How fast the outflow may change, and which changes aren't worth making.
part of release

// One interval's share of the ramp.
fn Rules.step(self) -> CubicMetersPerSecond {
  CubicMetersPerSecond.units(@ramp_per_hour.units * @interval_seconds / 3600)
}

// Whether a change of this size, up or down, is within a step.
pub fn Rules.is_one_step(self, change: CubicMetersPerSecond) -> Bool { change.abs() <= @step() }

// Whether a change of outflow is within the ramp-rate limit times `time`, with no rounding.
pub spec fn Rules.allows_change(self, from: Flow, to: Flow, time: Duration) -> Bool {
  from == to
    or (to.units - from.units).abs() * 3_600_000_000 <= @ramp_per_hour.units * time.micros()
}

// Whether one interval's share of the ramp leaves no room for a change that's 0.001 larger.
pub spec fn Rules.is_full_step(self, from: Flow, to: Flow) -> Bool {
  ((to.units - from.units).abs() + 1) * 3600 > @ramp_per_hour.units * @interval_seconds
}

// Moves from `current` toward `wanted`, as far as the ramp allows once the gates have rested for
// that long. Rest beyond one interval isn't saved up, or a quiet week would permit a surge.
pub fn Rules.ramp(self, current: Flow, wanted: Flow, rested: Duration) -> Flow {
  claim @allows_change(current, result, rested) and @allows_change(current, result, @interval())
  claim min(current, wanted) <= result <= max(current, wanted)
  claim if rested >= @interval() and wanted != current { result != current }
  claim if rested >= @interval() { result == wanted or @is_full_step(current, result) }

  counted = min(max(rested, 0s), @interval())
  allowance = CubicMetersPerSecond.units(@ramp_per_hour.units * counted.ms() / 3_600_000)
  wanted.clamp(current - allowance, current + allowance)
}

// Whether the deadband keeps the outflow from moving to `wanted`.
pub fn Rules.deadband_holds(self, outflow: Flow, wanted: Flow) -> Bool {
  // A new site file can leave the outflow where it mustn't stay, however small the change is.
  if @nearest_allowed(outflow) != outflow { return false }

  // In a drought or a flood, every bit counts.
  if wanted < outflow {
    return outflow - wanted <= @deadband and wanted != @nearest_allowed(@minimum_flow)
  }

  wanted > outflow and wanted - outflow <= @deadband and wanted != @nearest_allowed(@maximum_flow)
}

// Decides the gate orders. It's the only module that can make one, and it never waits.
import bytes { Bytes }
import json { Json }
import time
import ./curve
import ./gauges { Gauges, Reading, Verdict }
import ./instruction { Instruction }
import ./manual { Ended, Manual, Release }
import ./release { Setting }
import ./report { Report }
import ./site { Site }
import ./units { Flow, Level }

pub type Order {
  pub readonly number: Int,
  pub readonly at: Moment,
  pub readonly outflow: Flow,
  pub readonly settings: List<Setting>,
}
  claim @settings.sum(setting => setting.flow) == @outflow

pub type Reason =
  | first_start
  | above_target
  | below_target
  | on_target
  | no_trusted_level
  | gate_stuck
  | manual

// Why the outflow is what it is. It's short of `wanted` while the ramp or the deadband holds it.
pub data Decision {
  at: Moment,
  reason: Reason,
  wanted: Flow,
  target: Level,
  level: Level? = none,
  readings: List<Reading> = [],
  command: Release? = none,  // The manual release that `wanted` comes from.
}

// Whether the reason is what the command, or else the level and the target, show.
spec fn Decision.has_true_reason(self) -> Bool {
  if @command is not none { return @reason is :manual }
  match @reason {
    :first_start | :gate_stuck | :manual => false
    :above_target => @level is some(level) and level > @target
    :below_target => @level is some(level) and level < @target
    :on_target => @level == @target
    :no_trusted_level => @level is none
  }
}

// What the gates have said about the latest order.
pub type GateReply = awaited | confirmed | silent

pub type Controller {
  pub readonly site: Site,
  pub readonly gauges: Gauges = Gauges.new(),
  pub readonly order: Order,
  pub readonly reply: GateReply = :awaited,
  pub readonly decision: Decision,
  pub readonly manual: Manual = Manual.new(),
}
  claim @order.outflow <= @site.release.gates.sum(gate => gate.capacity)

  // allow(slow-guard): a site has at most 100 gates.
  claim release.names_each_gate_once(@order.settings)
    and @site.release.lists_open_gates(@order.settings)

  // Whichever gates are stuck, the ramp allows a next order that they can carry out.
  claim @site.release.is_one_step(@site.release.nearest_passable(@order.outflow) - @order.outflow)

  // No report, command or restart changes the order.
  claim every method except [decide, replace_order] { @order == old @order }

  // A restart doesn't make it forget what the stations have sent.
  claim every method except [receive] { identical(@gauges, old @gauges) }

  // Nor does it forget the operators' numbers, or their release.
  claim every method except [obey, end_lapsed_release] { identical(@manual, old @manual) }

  // Only the gates' own reply can mark an order as confirmed.
  claim every method except [note_reply] { @reply == old @reply or @reply is :awaited }

  // An outflow that's within the limits stays there, until the site file is changed.
  claim every method except [resume] {
    @site == old @site and if old @is_within_limits() { @is_within_limits() }
  }

pub spec fn Controller.is_within_limits(self) -> Bool {
  @site.release.minimum_flow <= @order.outflow <= @site.release.maximum_flow
}

pub Order is Json, Bytes
pub Decision is Json, Bytes
pub GateReply is Json, Bytes
pub Controller is Bytes

// Why the controller won't start.
pub table Refusal      | message: LogLine {
  no_initial_outflow   | "nothing is saved yet, so give the gates' present outflow as --initial-outflow"
  bad_initial_outflow  | "--initial-outflow must be from minimum_flow to maximum_flow"
  open_gate_missing    | "the site file leaves out a gate that's open"
  too_little_capacity  | "the site file's gates can't pass the outflow that was last ordered"
  stuck_at_first_start | "with some stuck, the gates can't pass --initial-outflow"
  stuck_too_far        | "stuck_at is further from the last order than one interval's ramp. See README.md, A jammed gate"
  too_little_unstuck   | "the gates that aren't stuck have too little capacity to ramp from the last order"
}

// The first order is for what the gates are already passing, since there's nothing to ramp from.
pub fn Controller.new(site: Site, outflow: Flow, now: Moment) -> Controller {
  claim succeeds
    == (site.release.minimum_flow <= outflow <= site.release.maximum_flow
      and site.release.can_pass(outflow))
  claim if succeeds {
    result.order.outflow == outflow and result.is_within_limits()
  }

  claim if succeeds {
    result.site == site
      and result.order.number == 1
      and site.release.fits_gates(result.order.settings)
      and result.reply is :awaited
      and result.decision.reason is :first_start
      and result.manual.release is none
  }

  if site.release.within_limits(outflow) != outflow { fail Refusal.bad_initial_outflow }
  if not site.release.can_pass(outflow) { fail Refusal.stuck_at_first_start }
  target = curve.target(site.rule_curve, time.date(now))
  Controller {
    site,
    order: Order { number: 1, at: now, outflow, settings: site.release.settings_for(outflow) },
    decision: Decision { at: now, reason: :first_start, wanted: outflow, target },
  }
}

// Takes up the site file after a restart, unless the next order couldn't follow on from the last.
pub fn Controller.resume(edit self, site: Site) {
  claim @site == if succeeds { site } else { old @site }
  claim if fails { identical(self, old self) }
  claim succeeds
    == (@order.outflow <= site.release.capacity()
      and site.release.stuck_difference(@order.settings).units * 3600
        <= site.release.ramp_per_hour.units * site.release.interval_seconds
      and site.release.allows_change(
        @order.outflow,
        site.release.nearest_passable(@order.outflow),
        site.release.interval(),
      )
      and site.release.lists_open_gates(@order.settings))

  rules = site.release
  is_open_gate_missing = @order.settings.any(setting => {
    setting.flow > 0 and not rules.gates.any(gate => gate.name == setting.gate)
  })

  if is_open_gate_missing { fail Refusal.open_gate_missing }
  if @order.outflow > rules.capacity() { fail Refusal.too_little_capacity }
  if not rules.is_one_step(rules.stuck_difference(@order.settings)) { fail Refusal.stuck_too_far }

  // The capacity that was checked above includes a stuck gate's, which is of no use.
  if not rules.is_one_step(rules.nearest_passable(@order.outflow) - @order.outflow) {
    fail Refusal.too_little_unstuck
  }

  @site = site
}

pub fn Controller.receive(edit self, report: Report, now: Moment) -> Verdict {
  claim (old @gauges).is_true_verdict(@site.gauges, report, now, result)
  claim identical(@gauges, (old @gauges).after_receiving(@site.gauges, report, now))
  claim @gauges.remembers(old @gauges) and @gauges.has_passed_number(report)
  claim if result is not :accepted { @gauges.has_same_readings(old @gauges) }
  claim identical(self, Controller { ..old self, gauges: @gauges })

  @gauges.receive(@site.gauges, report, now)
}

pub fn Controller.obey(edit self, heard: Instruction, now: Moment) -> manual.Verdict {
  claim identical(self, Controller { ..old self, manual: @manual })

  @manual.obey(@site, heard, now)
}

pub fn Controller.end_lapsed_release(edit self, now: Moment) -> Ended? {
  claim identical(self, Controller { ..old self, manual: @manual })

  @manual.end_if_lapsed(@site, now)
}

// Returns whether that's news.
pub fn Controller.note_reply(edit self, order_number: Int, reply: GateReply) -> Bool {
  // A reply about any other order, such as a late confirmation, counts for nothing.
  claim @reply == if order_number == @order.number { reply } else { old @reply }
  claim result == (@reply != old @reply)

  if order_number != @order.number or reply == @reply { return false }
  @reply = reply
  true
}

// Whether the outflow is one for the deadband to hold. It never holds back a move to the very end
// of what's allowed.
spec fn is_within_deadband(rules: release.Rules, outflow: Flow, decision: Decision) -> Bool {
  (decision.wanted - outflow).abs() <= rules.deadband
    and decision.command is none
    and rules.allows_flow(outflow)
    and (decision.wanted >= outflow or rules.allows_flow(decision.wanted - 0.001))
    and (decision.wanted <= outflow or rules.allows_flow(decision.wanted + 0.001))
}

// Returns whether it made a new order. `rested` is the time since the gates confirmed the last one.
// Until they have, there's no other, or gates that had missed several would take them in one step.
pub fn Controller.decide(edit self, now: Moment, rested: Duration) -> Bool {
  spec rules = old @site.release
  spec before = old @order
  spec had_full_rest = old @reply is :confirmed and rested >= rules.interval()

  // **The level comes from the fresh readings alone,** and from none that the site file now in
  // force calls a gauge's fault.
  claim @decision.readings == @gauges.fresh_readings(@site.gauges, now)
  claim @decision.level
    == gauges.trusted_level(@site.gauges, @gauges.fresh_readings(@site.gauges, now))
  claim every reading in @decision.readings {
    @site.gauges.lowest_level <= reading.level <= @site.gauges.highest_level
  }

  // **Regulators can trace everything.** The decision has today's target and its true reason. It
  // names a manual release until its UNTIL, and no longer.
  claim @decision.at == now and @decision.has_true_reason()
  claim @decision.target == curve.target(@site.rule_curve, time.date(now))
  claim @decision.command
    == if @manual.release is some(asked) and now < asked.until { asked } else { none }

  // **What's wanted is the operator's flow, or else the lake's, or else the present one,** as
  // nearly as the limits and the gates allow. No stuck gate takes it outside the limits.
  claim if @decision.command is some(asked) {
    @decision.wanted
      == rules.nearest_passable(asked.flow.clamp(rules.minimum_flow, rules.maximum_flow))
  } else if @decision.level is some(level) {
    @decision.wanted == rules.nearest_passable(rules.wanted_flow(level, @decision.target))
  } else {
    @decision.wanted
      == rules.nearest_passable(before.outflow.clamp(rules.minimum_flow, rules.maximum_flow))
  }

  claim rules.minimum_flow <= @decision.wanted <= rules.maximum_flow

  // **The outflow moves toward what's wanted, and never past it.** After a full rest it gets there,
  // or goes as far as the ramp allows, unless the deadband holds it.
  claim min(before.outflow, @decision.wanted)
    <= @order.outflow
    <= max(before.outflow, @decision.wanted)
  claim if is_within_deadband(rules, before.outflow, @decision) {
    @order.outflow == before.outflow
  } else if had_full_rest {
    @order.outflow == @decision.wanted or rules.is_full_step(before.outflow, @order.outflow)
  }

  // **A change within the deadband is all that the band ever holds back.** It doesn't keep the
  // gates from a new site file's capacities and stuck flows, or from following an operator.
  claim if had_full_rest {
    rules.fits_gates(@order.settings)
      and (rules.is_full_step(before.outflow, @order.outflow)
        or (@decision.wanted - @order.outflow).abs()
          <= if @decision.command is none { rules.deadband } else { 0 })
  }

  // **No surge.** However long the gates have rested, an order is at most one interval's step.
  claim rules.allows_change(before.outflow, @order.outflow, rested)
  claim rules.allows_change(before.outflow, @order.outflow, rules.interval())

  // **The river never runs short.** If a new site file has left the outflow outside its limits,
  // nothing but the ramp keeps it there.
  claim @order.outflow >= min(before.outflow, rules.minimum_flow)
  claim if had_full_rest {
    @is_within_limits() or rules.is_full_step(before.outflow, @order.outflow)
  }

  // **Nothing new is ordered until the last order is confirmed.** The gates go by an order's
  // number, so a new one has the next.
  claim if result { old @reply is :confirmed and @reply is :awaited } else { @order == before }
  claim if result { @order.number == before.number + 1 and @order.at == now }

  // **No new order asks a stuck gate to move,** or any gate for more than its capacity.
  claim if result { rules.fits_gates(@order.settings) }

  // **Flow passes from gate to gate gradually,** in case the one that gains it is jammed.
  claim if result { rules.is_gradual(before.settings, @order.settings) }

  @decision = @assess(now)
  if @reply is not :confirmed { return false }

  // An outflow that's held may still have to be shared differently among the gates.
  is_held =
    @decision.command is none and @site.release.deadband_holds(@order.outflow, @decision.wanted)
  goal = if is_held { @order.outflow } else { @decision.wanted }
  outflow = @site.release.ramp(@order.outflow, goal, rested)
  if not @site.release.can_pass(outflow) { return false }  // A full rest will reach one that can.

  settings = @site.release.settings_after(@order.settings, outflow)
  if settings == @order.settings { return false }

  @order = Order { number: @order.number + 1, at: now, outflow, settings }
  @reply = :awaited
  true
}

// Replaces an order that a stuck gate keeps from being confirmed, and returns whether it did.
// `rested` is what counts as the gates' rest. If the total stays the same, it's how long that order
// has been sent for. Otherwise it's the time since its last copy could have arrived.
pub fn Controller.replace_order(edit self, now: Moment, rested: Duration) -> Bool {
  spec rules = old @site.release
  spec before = old @order

  claim result
    == (old @reply is not :confirmed
      and rested >= rules.interval()
      and rules.moves_stuck_gate(before.settings))
  claim if not result { identical(self, old self) }
  claim if result {
    @order.number == before.number + 1
      and @order.at == now
      and @order.outflow == rules.nearest_passable(before.outflow)
      and rules.fits_gates(@order.settings)
      and rules.is_gradual(before.settings, @order.settings)
      and @reply is :awaited
      and @decision.reason is :gate_stuck
  }

  // **No surge,** and **the river never runs short.**
  claim rules.allows_change(before.outflow, @order.outflow, rested)
  claim rules.allows_change(before.outflow, @order.outflow, rules.interval())
  claim @order.outflow >= min(before.outflow, rules.minimum_flow)

  // A replacement can't be replaced in turn, unless a new site file has other stuck flows.
  claim if result { not rules.moves_stuck_gate(@order.settings) }

  if @reply is :confirmed or rested < @site.release.interval() { return false }
  if not @site.release.moves_stuck_gate(@order.settings) { return false }

  @decision = Decision { ..@assess(now), reason: :gate_stuck }
  outflow = @site.release.nearest_passable(@order.outflow)
  settings = @site.release.settings_after(@order.settings, outflow)
  proof release.fitting_settings_move_no_stuck_gate(@site.release, settings)
  @order = Order { number: @order.number + 1, at: now, outflow, settings }
  @reply = :awaited
  true
}

// The controller as `decide` would leave it. It's for claims, which can't call a method that edits.
pub fn Controller.after_deciding(self, now: Moment, rested: Duration) -> Controller {
  var next = copy self
  _ = next.decide(now, rested)
  next
}

// The same for `end_lapsed_release`.
pub fn Controller.after_lapsing(self, now: Moment) -> Controller {
  var next = copy self
  _ = next.end_lapsed_release(now)
  next
}

// **Old news never moves the gates.** The next decision and order are the same with the report as
// without it. Nothing calls this, and it's only here to be proved.
pub fn old_news_is_ignored(
  untold: Controller,
  report: Report,
  heard_at: Moment,
  now: Moment,
  rested: Duration,
) -> Bool {
  claim if untold.gauges.is_old_news(report) { result }

  var told = copy untold
  _ = told.receive(report, heard_at)
  proof if untold.gauges.is_old_news(report) {
    gauges.same_readings_are_as_fresh(told.gauges, untold.gauges, told.site.gauges, now)
  }

  (a, b) = (told.after_deciding(now, rested), untold.after_deciding(now, rested))
  prove if untold.gauges.is_old_news(report) { a.decision.readings == b.decision.readings }
  prove if untold.gauges.is_old_news(report) { a.decision.level == b.decision.level }
  prove if untold.gauges.is_old_news(report) { a.decision == b.decision }
  a.order == b.order and a.decision == b.decision
}

fn Controller.assess(self, now: Moment) -> Decision {
  target = curve.target(@site.rule_curve, time.date(now))
  readings = @gauges.fresh_readings(@site.gauges, now)
  trusted = gauges.trusted_level(@site.gauges, readings)
  if @manual.in_force(now) is some(command) {
    wanted = @site.release.nearest_allowed(command.flow)
    return Decision { at: now, reason: :manual, wanted, target, level: trusted, readings, command }
  }

  level = trusted else {
    // The gates hold, unless a new site file has moved the limits past them, or says they're stuck.
    wanted = @site.release.nearest_allowed(@order.outflow)
    return Decision { at: now, reason: :no_trusted_level, wanted, target, readings }
  }

  reason: Reason = if level > target {
    :above_target
  } else if level < target {
    :below_target
  } else {
    :on_target
  }

  Decision {
    at: now,
    reason,
    wanted: @site.release.nearest_passable(@site.release.wanted_flow(level, target)),
    target,
    level,
    readings,
  }
}

// What the operators' screens show: the current release, and the reason for it.
import json { Json }
import time
import ./controller { Controller, Decision, GateReply, Order }
import ./manual { Release }
import ./release { Rules }
import ./units { Flow }

// How much longer than an interval a decision may take, as it waits for the gates and the disk.
const max_decision_delay = 30s

pub data Status {
  summary: Text,
  order: Order,
  gates: GateReply,
  decision: Decision,
  // The decision is overdue, so `gates` and `decision` may no longer be true.
  is_out_of_date: Bool,
  manual: Release? = none,
}

pub Status is Json

pub fn Status.of(controller: Controller, now: Moment) -> Status {
  // If the date has been set back, there's no telling how old the decision is.
  age = now - controller.decision.at
  is_out_of_date =
    age > controller.site.release.interval() + max_decision_delay or age < -max_decision_delay
  rules = controller.site.release
  manual = controller.manual.in_force(now)
  var summary = if is_out_of_date {
    "The last order was for {controller.order.outflow} m3/s."
      + " There has been no decision since {time.format(controller.decision.at)}."
  } else {
    release_sentence(controller, manual)
  }

  if not is_out_of_date and (manual is none or controller.decision.reason is :gate_stuck) {
    summary += " {reason_sentence(controller.decision)}"
  }

  if manual is some(asked) {
    summary += " {manual_sentence(rules, asked)}"
    if not is_out_of_date and called_for(controller) is some(flow) {
      summary += " The lake calls for {flow} m3/s."
    }
  }

  for gate in rules.gates {
    if gate.stuck_at is some(flow) { summary += " The {gate.name} is stuck at {flow} m3/s." }
  }

  if manual is some(asked) {
    flow = rules.within_limits(asked.flow)
    if hindrance(rules, flow) is some(words) { summary += " {words} {flow} m3/s." }
  } else if not is_out_of_date
      and called_for(controller) is some(flow)
      and hindrance(rules, flow) is some(words) {
    summary += " {words} the {flow} m3/s that the lake calls for."
  }

  Status {
    summary,
    order: controller.order,
    gates: controller.reply,
    decision: controller.decision,
    is_out_of_date,
    manual,
  }
}

fn release_sentence(controller: Controller, manual: Release?) -> Text {
  outflow = controller.order.outflow

  // The decision may be from before a manual release began or ended, or before the start that said
  // a gate is stuck.
  wanted = if manual is some(asked) {
    controller.site.release.nearest_allowed(asked.flow)
  } else if controller.decision.command is not none {
    outflow
  } else {
    controller.site.release.nearest_passable(controller.decision.wanted)
  }

  if controller.reply is :silent {
    return "The gates aren't answering the order for {outflow} m3/s."
  }

  if manual is none and controller.site.release.deadband_holds(outflow, wanted) {
    return "Releasing {outflow} m3/s, since the {wanted} that's wanted is within the deadband."
  }

  detail = if outflow < wanted {
    ", rising to {wanted} at the ramp limit"
  } else if outflow > wanted {
    ", falling to {wanted} at the ramp limit"
  } else if outflow == controller.site.release.minimum_flow {
    ", the minimum environmental flow"
  } else if outflow == controller.site.release.maximum_flow {
    ", the maximum"
  } else {
    ""
  }

  "Releasing {outflow} m3/s{detail}."
}

fn manual_sentence(rules: Rules, asked: Release) -> Text {
  sentence = "By hand, {asked.operator} has asked for {asked.flow} m3/s"
    + " until {time.format(asked.until)}: \"{asked.reason}\"."
  if asked.flow > rules.maximum_flow {
    "{sentence} The maximum flow limits that to {rules.maximum_flow} m3/s."
  } else if asked.flow < rules.minimum_flow {
    "{sentence} The minimum environmental flow limits that to {rules.minimum_flow} m3/s."
  } else {
    sentence
  }
}

// What the lake calls for, if the decision had a trusted level.
fn called_for(controller: Controller) -> Flow? {
  controller.site.release.wanted_flow(try controller.decision.level, controller.decision.target)
}

// Begins a sentence, if the stuck gates keep the outflow from `flow`.
fn hindrance(rules: Rules, flow: Flow) -> Text? {
  if rules.can_pass(flow) { return none }

  effect = if rules.nearest_passable(flow) < flow { "back from" } else { "above" }
  "That's holding the outflow {effect}"
}

fn reason_sentence(decision: Decision) -> Text {
  match decision.reason {
    :first_start => "That's the outflow that was given at the first start."
    :above_target => level_sentence(decision, "above")
    :below_target => level_sentence(decision, "below")
    :on_target => level_sentence(decision, "on")
    :gate_stuck => "That replaces an order which a stuck gate couldn't carry out."
    :manual => "The manual release has ended, so the next decision goes by the lake."
    :no_trusted_level => "No level can be trusted, since too few gauges are fresh and agree."
  }
}

fn level_sentence(decision: Decision, relation: Str) -> Text {
  level = decision.level else panic("a comparison with the target has a level")
  "The lake is at {level} m, {relation} its target of {decision.target} m."
}

// What the operators' screens show: the current release, and the reason for it.
import json { Json }
import time
import ./controller { Controller, Decision, GateReply, Order }

// How much longer than an interval a decision may take, as it waits for the gates and the disk.
const max_decision_delay = 30s

pub data Status {
  summary: Text,
  order: Order,
  gates: GateReply,
  decision: Decision,
  // The decision is overdue, so `gates` and `decision` may no longer be true.
  is_out_of_date: Bool,
}

pub Status is Json

pub fn Status.of(controller: Controller, now: Moment) -> Status {
  // If the date has been set back, there's no telling how old the decision is.
  age = now - controller.decision.at
  is_out_of_date =
    age > controller.site.release.interval() + max_decision_delay or age < -max_decision_delay
  var summary = if is_out_of_date {
    "The last order was for {controller.order.outflow} m3/s."
      + " There has been no decision since {time.format(controller.decision.at)}."
  } else {
    "{release_sentence(controller)} {reason_sentence(controller.decision)}"
  }

  for gate in controller.site.release.gates {
    if gate.stuck_at is some(flow) { summary += " The {gate.name} is stuck at {flow} m3/s." }
  }

  if not is_out_of_date and hindrance_sentence(controller) is some(sentence) {
    summary += " {sentence}"
  }

  Status {
    summary,
    order: controller.order,
    gates: controller.reply,
    decision: controller.decision,
    is_out_of_date,
  }
}

fn release_sentence(controller: Controller) -> Text {
  outflow = controller.order.outflow

  // The decision may be from before the start that said a gate is stuck.
  wanted = controller.site.release.nearest_passable(controller.decision.wanted)
  if controller.reply is :silent {
    return "The gates aren't answering the order for {outflow} m3/s."
  }

  detail = if outflow < wanted {
    ", rising to {wanted} at the ramp limit"
  } else if outflow > wanted {
    ", falling to {wanted} at the ramp limit"
  } else if outflow == controller.site.release.minimum_flow {
    ", the minimum environmental flow"
  } else if outflow == controller.site.release.maximum_flow {
    ", the maximum"
  } else {
    ""
  }

  "Releasing {outflow} m3/s{detail}."
}

// Says so if the stuck gates keep the outflow from what the lake calls for.
fn hindrance_sentence(controller: Controller) -> Text? {
  rules = controller.site.release
  called_for = rules.wanted_flow(try controller.decision.level, controller.decision.target)
  if rules.can_pass(called_for) { return none }

  effect = if rules.nearest_passable(called_for) < called_for { "back from" } else { "above" }
  "That's holding the outflow {effect} the {called_for} m3/s that the lake calls for."
}

fn reason_sentence(decision: Decision) -> Text {
  match decision.reason {
    :first_start => "That's the outflow that was given at the first start."
    :above_target => level_sentence(decision, "above")
    :below_target => level_sentence(decision, "below")
    :on_target => level_sentence(decision, "on")
    :gate_stuck => "That replaces an order which a stuck gate couldn't carry out."
    :manual => "That was set by hand."
    :no_trusted_level => "No level can be trusted, since too few gauges are fresh and agree."
  }
}

fn level_sentence(decision: Decision, relation: Str) -> Text {
  level = decision.level else panic("a comparison with the target has a level")
  "The lake is at {level} m, {relation} its target of {decision.target} m."
}

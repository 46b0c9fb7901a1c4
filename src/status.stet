// What the operators' screens show: the current release, and the reason for it.
import json { Json }
import time
import ./controller { Controller, Decision, GateReply, Order }
import ./manual { Release }
import ./release { Rules }
import ./units { Flow }

// How much longer than an interval a decision may take, as it waits for the gates and the disk.
const max_decision_delay = 30s

pub data Status {
  summary: Text,
  order: Order,
  gates: GateReply,
  decision: Decision,
  // The decision is overdue, so `gates` and `decision` may no longer be true.
  is_out_of_date: Bool,
  manual: Release? = none,
}

pub Status is Json

pub fn Status.of(controller: Controller, now: Moment) -> Status {
  // If the date has been set back, there's no telling how old the decision is.
  age = now - controller.decision.at
  is_out_of_date =
    age > controller.site.release.interval() + max_decision_delay or age < -max_decision_delay
  manual = controller.manual.in_force(now)
  Status {
    summary: summary_of(controller, is_out_of_date, manual),
    order: controller.order,
    gates: controller.reply,
    decision: controller.decision,
    is_out_of_date,
    manual,
  }
}

// Each case lists the sentences that come together. One that has nothing to say is none.
fn summary_of(controller: Controller, is_out_of_date: Bool, manual: Release?) -> Text {
  rules = controller.site.release
  match (is_out_of_date, manual) {
    (false, none) => joined([
      automatic_release_sentence(controller),
      reason_sentence(controller.decision),
      stuck_sentences(rules),
      lake_hindrance_sentence(controller),
    ])
    (false, some(asked)) => joined([
      release_sentence(controller, wanted: rules.nearest_allowed(asked.flow)),
      replacement_sentence(controller.decision),
      manual_sentence(rules, asked),
      called_for(controller).map(flow => "The lake calls for {flow} m3/s."),
      stuck_sentences(rules),
      manual_hindrance_sentence(rules, asked),
    ])
    (true, none) => joined([overdue_sentence(controller), stuck_sentences(rules)])
    (true, some(asked)) => joined([
      overdue_sentence(controller),
      manual_sentence(rules, asked),
      stuck_sentences(rules),
      manual_hindrance_sentence(rules, asked),
    ])
  }
}

fn joined(sentences: [Text?]) -> Text {
  var text = ""
  text.reserve(sentences.sum(sentence => (sentence?.size else 0) + 1))
  for sentence in sentences {
    words = sentence else continue
    if not text.is_empty() { text.push(' ') }
    text.add(words)
  }

  text
}

fn overdue_sentence(controller: Controller) -> Text {
  "The last order was for {controller.order.outflow} m3/s."
    + " There has been no decision since {time.format(controller.decision.at)}."
}

fn automatic_release_sentence(controller: Controller) -> Text {
  rules = controller.site.release
  outflow = controller.order.outflow

  // The decision may be from before a manual release ended, or before the start that said a gate is
  // stuck.
  wanted = if controller.decision.command is none {
    rules.nearest_passable(controller.decision.wanted)
  } else {
    outflow
  }

  if controller.reply is not :silent and rules.deadband_holds(outflow, wanted) {
    return "Releasing {outflow} m3/s, since the {wanted} that's wanted is within the deadband."
  }

  release_sentence(controller, wanted)
}

fn release_sentence(controller: Controller, wanted: Flow) -> Text {
  outflow = controller.order.outflow
  if controller.reply is :silent {
    return "The gates aren't answering the order for {outflow} m3/s."
  }

  detail = if outflow < wanted {
    ", rising to {wanted} at the ramp limit"
  } else if outflow > wanted {
    ", falling to {wanted} at the ramp limit"
  } else if outflow == controller.site.release.minimum_flow {
    ", the minimum environmental flow"
  } else if outflow == controller.site.release.maximum_flow {
    ", the maximum"
  } else {
    ""
  }

  "Releasing {outflow} m3/s{detail}."
}

fn manual_sentence(rules: Rules, asked: Release) -> Text {
  sentence = "By hand, {asked.operator} has asked for {asked.flow} m3/s"
    + " until {time.format(asked.until)}: \"{asked.reason}\"."
  if asked.flow > rules.maximum_flow {
    "{sentence} The maximum flow limits that to {rules.maximum_flow} m3/s."
  } else if asked.flow < rules.minimum_flow {
    "{sentence} The minimum environmental flow limits that to {rules.minimum_flow} m3/s."
  } else {
    sentence
  }
}

// What the lake calls for, if the decision had a trusted level.
fn called_for(controller: Controller) -> Flow? {
  controller.site.release.wanted_flow(try controller.decision.level, controller.decision.target)
}

fn stuck_sentences(rules: Rules) -> Text? {
  var sentences = ""
  for gate in rules.gates {
    flow = gate.stuck_at else continue
    if not sentences.is_empty() { sentences.push(' ') }
    sentences.add("The {gate.name} is stuck at {flow} m3/s.")
  }

  if sentences.is_empty() { none } else { sentences }
}

fn lake_hindrance_sentence(controller: Controller) -> Text? {
  flow = try called_for(controller)
  side = try held_side(controller.site.release, flow)
  "That's holding the outflow {side} the {flow} m3/s that the lake calls for."
}

fn manual_hindrance_sentence(rules: Rules, asked: Release) -> Text? {
  flow = rules.within_limits(asked.flow)
  "That's holding the outflow {try held_side(rules, flow)} {flow} m3/s."
}

// The side of `flow` on which the stuck gates hold the outflow, unless they can pass it.
fn held_side(rules: Rules, flow: Flow) -> Str? {
  if rules.can_pass(flow) { return none }
  if rules.nearest_passable(flow) < flow { "back from" } else { "above" }
}

// During a manual release, a replacement is the only reason that's worth giving.
fn replacement_sentence(decision: Decision) -> Text? {
  if decision.reason is :gate_stuck { reason_sentence(decision) } else { none }
}

fn reason_sentence(decision: Decision) -> Text {
  match decision.reason {
    :first_start => "That's the outflow that was given at the first start."
    :above_target => level_sentence(decision, "above")
    :below_target => level_sentence(decision, "below")
    :on_target => level_sentence(decision, "on")
    :gate_stuck => "That replaces an order which a stuck gate couldn't carry out."
    :manual => "The manual release has ended, so the next decision goes by the lake."
    :no_trusted_level => "No level can be trusted, since too few gauges are fresh and agree."
  }
}

fn level_sentence(decision: Decision, relation: Str) -> Text {
  level = decision.level else panic("a comparison with the target has a level")
  "The lake is at {level} m, {relation} its target of {decision.target} m."
}

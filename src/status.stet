// What the operators' screens show: the current release, and the reason for it.
import json { Json }
import ./controller { Controller, Decision, GateReply, Order }

pub data Status { summary: Text, order: Order, gates: GateReply, decision: Decision }

pub Status is Json

pub fn Status.of(controller: Controller) -> Status {
  Status {
    summary: "{release_sentence(controller)} {reason_sentence(controller.decision)}",
    order: controller.order,
    gates: controller.reply,
    decision: controller.decision,
  }
}

fn release_sentence(controller: Controller) -> Text {
  outflow = controller.order.outflow
  wanted = controller.decision.wanted
  if controller.reply is :silent {
    return "The gates aren't answering the order for {outflow} m3/s."
  }

  detail = if outflow < wanted {
    ", rising to {wanted} at the ramp limit"
  } else if outflow > wanted {
    ", falling to {wanted} at the ramp limit"
  } else if outflow == controller.site.release.minimum_flow {
    ", the minimum environmental flow"
  } else if outflow == controller.site.release.maximum_flow {
    ", the maximum"
  } else {
    ""
  }

  "Releasing {outflow} m3/s{detail}."
}

fn reason_sentence(decision: Decision) -> Text {
  match decision.reason {
    :first_start => "That's the outflow that was given at the first start."
    :above_target => level_sentence(decision, "above")
    :below_target => level_sentence(decision, "below")
    :on_target => level_sentence(decision, "on")
    :no_trusted_level => "No level can be trusted, since too few gauges are fresh and agree."
  }
}

fn level_sentence(decision: Decision, relation: Str) -> Text {
  level = decision.level else panic("a comparison with the target has a level")
  "The lake is at {level} m, {relation} its target of {decision.target} m."
}

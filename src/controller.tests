import ./example { banded, example_site, noon, site_stuck_at }
import ./instruction { Mode, Request }
import ./release { Gate }

fn Controller.hear(edit self, sequence: u64, level: Level) {
  for station in @site.gauges.stations.sorted() {
    _ = @receive(Report { station, sequence, measured_at: noon, level }, noon)
  }
}

// Has the gates confirm and rest, and returns the outflow after the next decision.
fn Controller.step(edit self, now: Moment = noon) -> Flow {
  _ = @note_reply(@order.number, :confirmed)
  _ = @decide(now, 10s)
  @order.outflow
}

test "the outflow ramps to what the level calls for, and then there are no more orders" {
  var controller = Controller.new(example_site(), 11, noon)
  controller.hear(1, 100.1)
  for expected in [12, 13, 14, 14] { expect controller.step() == Flow(expected) }

  expect controller.order.number == 4 and controller.decision.reason == :above_target
  expect controller.order.settings.map(setting => setting.flow) == [12, 2]
}

test "a low lake takes the outflow down to the minimum, and no further" {
  var controller = Controller.new(example_site(), 6.5, noon)
  controller.hear(1, 90)
  expect controller.step() == 5.5 and controller.step() == 5 and controller.step() == 5
  expect controller.decision.reason == :below_target
}

test "the gates hold once the readings are too old" {
  var controller = Controller.new(example_site(), 20, noon)
  controller.hear(1, 105)
  expect controller.step(noon + 600s) == 21 and controller.step(noon + 601s) == 21
  expect controller.decision.reason == :no_trusted_level
}

test "there's no new order until the gates have confirmed the last" {
  var controller = Controller.new(example_site(), 20, noon)
  controller.hear(1, 105)
  expect controller.step() == 21
  expect not controller.note_reply(1, :confirmed)
  expect not controller.decide(noon, 10s)
  expect controller.note_reply(2, :silent) and not controller.note_reply(2, :silent)
  expect not controller.decide(noon, 10s)
}

test "the first outflow has to be within the limits" {
  expect Controller.new(example_site(), each(4.999, 150.001), noon) fails :bad_initial_outflow
}

test "a raised minimum is reached by the ramp, even with no level" {
  var site = example_site()
  var controller = Controller.new(site, 5, noon)
  site.release.minimum_flow = 6.5
  controller.resume(site)
  expect controller.step() == 6 and controller.step() == 6.5 and controller.step() == 6.5
}

test "readings that a new site file rules out don't move the gates" {
  var site = example_site()
  var controller = Controller.new(site, 10, noon)
  controller.hear(1, 109.9)
  site.gauges.highest_level = 108
  controller.resume(site)
  expect controller.step() == 10 and controller.decision.reason == :no_trusted_level
}

fn site_with(gates: List<Gate>) -> Site {
  site = example_site()
  Site { ..site, release: release.Rules { ..site.release, gates, maximum_flow: 12 } }
}

test "a gate can be dropped only after a capacity of 0 has closed it" {
  var controller = Controller.new(example_site(), 12, noon)
  spillway = Gate { name: "spillway", capacity: 200 }
  expect controller.resume(site_with([spillway])) fails :open_gate_missing

  controller.resume(site_with([Gate { name: "outlet", capacity: 0 }, spillway]))
  expect controller.step() == 12
  expect controller.order.settings.map(setting => setting.flow) == [0, 12]
  controller.resume(site_with([spillway]))
}

test "the gates can't shrink below the outflow" {
  var controller = Controller.new(example_site(), 13, noon)
  gates: List<Gate> = [
    Gate { name: "outlet", capacity: 12 },
    Gate { name: "spillway", capacity: 0 },
  ]
  expect controller.resume(site_with(gates)) fails :too_little_capacity
}

test "the stuck gates' differences from the last order don't cancel out" {
  var controller = Controller.new(example_site(), 20, noon)
  expect controller.resume(site_stuck_at(11.5, 8.501)) fails :stuck_too_far
  controller.resume(site_stuck_at(11.5, 8.5))
}

test "a stuck gate that's new to the site counts from 0" {
  var controller = Controller.new(example_site(), 12, noon)
  outlet = Gate { name: "outlet", capacity: 12 }
  sluice = Gate { name: "sluice", capacity: 5 }
  expect controller.resume(site_with([
    outlet,
    Gate { ..sluice, stuck_at: 1.001 },
  ])) fails :stuck_too_far
  controller.resume(site_with([outlet, Gate { ..sluice, stuck_at: 1 }]))
}

test "beside a stuck gate, the others can't shrink by more than the ramp allows" {
  var controller = Controller.new(example_site(), 20, noon)
  spillway = Gate { name: "spillway", capacity: 200, stuck_at: 8 }
  expect controller.resume(site_with([
    Gate { name: "outlet", capacity: 10.999 },
    spillway,
  ])) fails :too_little_unstuck

  controller.resume(site_with([Gate { name: "outlet", capacity: 11 }, spillway]))
  _ = controller.note_reply(1, :confirmed)
  expect not controller.decide(noon, 9s)
  expect controller.step() == 19
}

test "with no level, the outflow only moves as far as a stuck gate makes it" {
  var controller = Controller.new(example_site(), 13, noon)
  controller.resume(site_stuck_at(none, 0.5))
  expect controller.step() == 12.5 and controller.step() == 12.5
  expect controller.order.settings.map(setting => setting.flow) == [12, 0.5]
}

fn Controller.command(edit self, number: u64, mode: Mode) {
  request = Request { sent: noon, mode, reason: "Storm due" }
  expect @obey(Instruction { operator: "ann", number, request, text: "" }, noon) is :accepted
}

test "a manual release is ramped to whatever the gauges say, and even with no level" {
  var controller = Controller.new(example_site(), 10, noon)
  controller.hear(1, each(Level(95), 109, 120))
  controller.command(7, :manual(noon + 1h, 11.5))
  expect controller.order.number == 1
  expect controller.step() == 11 and controller.step() == 11.5 and controller.step() == 11.5
  expect controller.decision.reason is :manual
  expect controller.decision.command is some(asked)
    and asked.operator == "ann"
    and asked.number == 7
}

test "from UNTIL on, a decision goes by the lake, or holds if there's no level" {
  var controller = Controller.new(example_site(), 10, noon)
  controller.command(1, :manual(noon + 1m, 20))
  expect controller.step(noon + 1m - 1us) == 11 and controller.step(noon + 1m) == 11
  controller.hear(1, 95)
  expect controller.step(noon + 1m) == 10 and controller.decision.command is none
}

test "a manual release is kept within the limits of a new site file" {
  var site = example_site()
  var controller = Controller.new(site, 10, noon)
  (flow, limited) = each((Flow(5), Flow(9.5)), (150, 10.5))
  controller.command(1, :manual(noon + 1h, flow))
  site.release.minimum_flow = 9.5
  site.release.maximum_flow = 10.5
  controller.resume(site)
  expect controller.step() == limited and controller.step() == limited
}

test "an order that a jam stops during a manual release is replaced as any other" {
  var controller = Controller.new(example_site(), 11, noon)
  controller.command(1, :manual(noon + 1h, 20))
  expect controller.step() == 12
  controller.resume(site_stuck_at(11, none))
  expect controller.replace_order(noon, 10s) and controller.decision.reason is :gate_stuck
  expect controller.step() == 13 and controller.decision.reason is :manual
  expect controller.order.settings.map(setting => setting.flow) == [11, 2]
}

test "a deadband that's wider than a step doesn't make the steps larger" {
  var controller = Controller.new(banded(example_site(), 2.5), 10, noon)
  controller.hear(1, 100.06)
  for _ in 0..5 { expect controller.step() == 10 }

  controller.hear(2, 100.1)
  for expected in [11, 12, 12] { expect controller.step() == Flow(expected) }
}

test "the deadband doesn't leave the river short of a raised minimum" {
  var site = banded(example_site())
  var controller = Controller.new(site, 5.9, noon)
  (level, expected) = each((Level(120), Flow(6)), (95, 6), (99.905, 6.2))
  controller.hear(1, level)
  site.release.minimum_flow = 6
  controller.resume(site)
  expect controller.step() == expected
}

test "an outflow above a lowered maximum comes all the way down, despite the deadband" {
  var site = banded(example_site())
  var controller = Controller.new(site, 21.4, noon)
  site.release.maximum_flow = 20
  controller.resume(site)
  expect controller.step() == 20.4 and controller.step() == 20
}

test "an outflow that the deadband holds is still shared out by a new site file" {
  var controller = Controller.new(banded(example_site()), 10, noon)
  controller.hear(1, 100.01)
  spillway = Gate { name: "spillway", capacity: 200 }
  lowered = site_with([Gate { name: "outlet", capacity: 9.5 }, spillway])
  controller.resume(banded(each(lowered, site_stuck_at(9.5, none))))
  expect controller.step() == 10 and controller.decision.wanted == 10.4
  expect controller.order.settings.map(setting => setting.flow) == [9.5, 0.5]
}

test "the deadband doesn't hold an outflow that a stuck gate rules out" {
  var controller = Controller.new(banded(example_site()), 13, noon)
  controller.hear(1, 109)
  controller.resume(banded(site_stuck_at(none, 0.8)))
  expect controller.step() == 12.8
}

test "the deadband doesn't hold an outflow back from the most that a stuck gate allows" {
  var controller = Controller.new(banded(site_stuck_at(none, 0)), 11.7, noon)
  controller.hear(1, 109)
  expect controller.step() == 12 and controller.decision.wanted == 12
}

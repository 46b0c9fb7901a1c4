import ./example { banded, example_site, noon, site_stuck_at }
import ./instruction { Instruction, Request }
import ./report { Report }
import ./site { Site }
import ./units { Flow, Level }

// The controller after one decision, in which two stations have reported `level`.
fn decided(site: Site, outflow: Flow, level: Level?) -> Controller {
  var controller = Controller.new(site, outflow, noon)
  for station in ["north", "south"] {
    _ = controller.receive(Report { station, sequence: 1, measured_at: noon, level }, noon)
  }

  _ = controller.note_reply(1, :confirmed)
  _ = controller.decide(noon, 10s)
  controller
}

fn summary(outflow: Flow, level: Level?, outlet: Flow? = none, spillway: Flow? = none) -> Text {
  Status.of(decided(site_stuck_at(outlet, spillway), outflow, level), noon).summary
}

test "the summary says what holds the outflow where it is" {
  expect summary(10, 100)
    == "Releasing 10.000 m3/s. The lake is at 100.000 m, on its target of 100.000 m."
  expect summary(10, 101).starts_with("Releasing 11.000 m3/s, rising to 50.000 at the ramp limit.")
  expect summary(10, 99).starts_with("Releasing 9.000 m3/s, falling to 5.000 at the ramp limit.")
  expect summary(5, 99).contains("minimum environmental flow. The lake is at 99.000 m, below its")
  expect summary(150, 109).contains("the maximum. The lake is at 109.000 m, above its")
  expect summary(10, none).starts_with("Releasing 10.000 m3/s. No level can be trusted")
}

test "a decision is out of date 30 seconds after the next was due" {
  controller = Controller.new(example_site([]), 10, noon)
  expect not Status.of(controller, noon + each(40s, -30s)).is_out_of_date

  late = Status.of(controller, noon + each(40s + 1ms, -30s - 1ms))
  expect late.is_out_of_date
  expect late.summary
    == "The last order was for 10.000 m3/s. There has been no decision since 2027-01-15T08:00:00.000Z."
}

test "the summary names each stuck gate, and only blames it when it's in the way" {
  expect summary(11, 109, outlet: 11).ends_with("100.000 m. The outlet is stuck at 11.000 m3/s.")
  expect summary(11, none, outlet: 11).ends_with("agree. The outlet is stuck at 11.000 m3/s.")
  expect summary(10, 100, outlet: 4, spillway: 6)
    .ends_with("The outlet is stuck at 4.000 m3/s. The spillway is stuck at 6.000 m3/s.")
  expect summary(11, 95, outlet: 11).ends_with(
    "11.000 m3/s. That's holding the outflow above the 5.000 m3/s that the lake calls for."
  )
  expect summary(12, 109, spillway: 0)
    == "Releasing 12.000 m3/s. The lake is at 109.000 m, above its target of 100.000 m."
      + " The spillway is stuck at 0.000 m3/s."
      + " That's holding the outflow back from the 150.000 m3/s that the lake calls for."
}

test "a stuck gate is named from the start, and while the gates are silent or decisions overdue" {
  var controller = decided(example_site(), 11, 109)
  controller.resume(site_stuck_at(none, 0))
  fresh = Status.of(controller, noon).summary
  expect fresh.starts_with("Releasing 12.000 m3/s.") and fresh.contains("spillway is stuck")
  expect Status.of(controller, noon + 1h).summary.ends_with("The spillway is stuck at 0.000 m3/s.")

  _ = controller.note_reply(2, :silent)
  silent = Status.of(controller, noon).summary
  expect silent.starts_with("The gates aren't answering") and silent.contains("spillway is stuck")
}

const by_hand =
  `By hand, ann has asked for 40.000 m3/s until 2027-01-15T09:00:00.000Z: "Storm due".`

// The controller after one decision by the lake, and then ann's release for an hour.
fn released(site: Site, level: Level?, flow: Flow = 40) -> Controller {
  var controller = decided(site, 11, level)
  request = Request { sent: noon, mode: :manual(noon + 1h, flow), reason: "Storm due" }
  _ = controller.obey(Instruction { operator: "ann", number: 1, request, text: "" }, noon)
  controller
}

test "a manual release is shown at once, with what the lake calls for if that's known" {
  rising = "m3/s, rising to 40.000 at the ramp limit. {by_hand}"
  site = example_site()
  expect Status.of(released(site, none), noon).summary == "Releasing 11.000 {rising}"

  status = Status.of(released(site, 95), noon)
  expect status.summary == "Releasing 10.000 {rising} The lake calls for 5.000 m3/s."
  expect status.manual
    == Release { operator: "ann", number: 1, flow: 40, until: noon + 1h, reason: "Storm due" }

  overdue = Status.of(released(site, 95), noon + 1m)
  expect overdue.is_out_of_date and overdue.summary.ends_with(by_hand)
}

test "the summary says what's in the way of a manual release, and not of the lake" {
  var site = site_stuck_at(none, 0)
  var controller = released(site, 95)
  stuck = "The lake calls for 5.000 m3/s. The spillway is stuck at 0.000 m3/s."
  expect Status.of(controller, noon).summary
    .ends_with("{by_hand} {stuck} That's holding the outflow back from 40.000 m3/s.")

  site.release.maximum_flow = 12
  controller.resume(site)
  expect Status.of(controller, noon).summary
    .ends_with("{by_hand} The maximum flow limits that to 12.000 m3/s. {stuck}")

  controller = released(site, 109, flow: 5)
  site.release.minimum_flow = 6
  controller.resume(site)
  expect Status.of(controller, noon).summary.contains("environmental flow limits that to 6.000")
  expect Status.of(released(site_stuck_at(none, 0), 109, flow: 5), noon).summary
    .ends_with("The spillway is stuck at 0.000 m3/s.")
  expect Status.of(released(site_stuck_at(11, none), 109, flow: 5), noon).summary
    .ends_with("That's holding the outflow above 5.000 m3/s.")
}

test "once a manual release has ended, the summary doesn't say that the outflow is rising to it" {
  var controller = released(example_site(), none)
  _ = controller.decide(noon + 1h - 1s, 10s)
  status = Status.of(controller, noon + 1h)
  expect status.manual is none and not json.encode(status).contains(`"manual":`)
  expect status.summary
    == "Releasing 12.000 m3/s. The manual release has ended, so the next decision goes by the lake."
}

test "a replacement is explained during a manual release too" {
  var controller = released(example_site(), 109)
  controller.resume(site_stuck_at(11, none))
  _ = controller.replace_order(noon, 10s)
  expect Status.of(controller, noon).summary
    .contains("couldn't carry out. {by_hand} The lake calls")
}

test "the summary gives what's wanted when the deadband holds it back, even at a ramp's end" {
  held = "that's wanted is within the deadband."
  (outflow, level, begins): (Flow, Level, Text) = each(
    (10, 100.01, "10.000 m3/s, since the 10.400 {held} The lake is at 100.010 m, above"),
    (10, 99.99, "10.000 m3/s, since the 9.600 {held} The lake is at 99.990 m, below"),
    (11, 100.06, "12.000 m3/s, since the 12.400 {held}"),
    (10, 100, "10.000 m3/s. The lake"),
    (10, 100.06, "11.000 m3/s, rising to 12.400"),
    (6.3, 95, "5.300 m3/s, falling to 5.000"),
    (148.7, 109, "149.700 m3/s, rising to 150.000"),
  )
  expect Status.of(decided(banded(example_site()), outflow, level), noon).summary
    .starts_with("Releasing {begins}")
}

test "the summary doesn't say that the deadband holds back a manual release" {
  expect Status.of(released(banded(example_site()), none, flow: 11.1), noon).summary
    .starts_with("Releasing 11.000 m3/s, rising to 11.100 at the ramp limit.")
}

test "when the decision is overdue, nothing is said of the lake, but the rest is" {
  overdue = "m3/s. There has been no decision since 2027-01-15T08:00:00.000Z."
  stuck = "The spillway is stuck at 0.000 m3/s."
  expect Status.of(decided(site_stuck_at(none, 0), 11, 109), noon + 1m).summary
    == "The last order was for 12.000 {overdue} {stuck}"
  expect Status.of(released(site_stuck_at(none, 0), 109), noon + 1m).summary
    == "The last order was for 12.000 {overdue} {by_hand} {stuck}"
      + " That's holding the outflow back from 40.000 m3/s."
}

test "silent gates come before the deadband in the summary" {
  var controller = decided(banded(example_site()), 10, 100.01)
  _ = controller.note_reply(1, :silent)
  expect Status.of(controller, noon).summary
    == "The gates aren't answering the order for 10.000 m3/s."
      + " The lake is at 100.010 m, above its target of 100.000 m."
}

import ./report { Report }
import ./site { Site }
import ./units { Flow, Level }

const site_json: Str = embed "../example/site.json"
const noon = Moment.from_seconds(1_800_000_000)

// The summary after one decision, in which two stations have reported `level`.
fn summary(outflow: Flow, level: Level?) -> Text {
  var controller = Controller.new(json.decode<Site>(site_json), outflow, noon)
  for station in ["north", "south"] {
    _ = controller.receive(Report { station, sequence: 1, measured_at: noon, level }, noon)
  }

  _ = controller.note_reply(1, :confirmed)
  _ = controller.decide(noon, 10s)
  Status.of(controller, noon).summary
}

test "the summary says what holds the outflow where it is" {
  expect summary(10, 100)
    == "Releasing 10.000 m3/s. The lake is at 100.000 m, on its target of 100.000 m."
  expect summary(10, 101).starts_with("Releasing 11.000 m3/s, rising to 50.000 at the ramp limit.")
  expect summary(10, 99).starts_with("Releasing 9.000 m3/s, falling to 5.000 at the ramp limit.")
  expect summary(5, 99).contains("minimum environmental flow. The lake is at 99.000 m, below its")
  expect summary(150, 109).contains("the maximum. The lake is at 109.000 m, above its")
  expect summary(10, none).starts_with("Releasing 10.000 m3/s. No level can be trusted")
}

test "a decision is out of date 30 seconds after the next was due" {
  controller = Controller.new(json.decode<Site>(site_json), 10, noon)
  expect not Status.of(controller, noon + each(40s, -30s)).is_out_of_date

  late = Status.of(controller, noon + each(40s + 1ms, -30s - 1ms))
  expect late.is_out_of_date
  expect late.summary
    == "The last order was for 10.000 m3/s. There has been no decision since 2027-01-15T08:00:00.000Z."
}

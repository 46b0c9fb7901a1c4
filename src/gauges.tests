const noon = Moment.from_seconds(1_800_000_000)

fn Gauges.send(edit self, station: Str, sequence: u64, age: Duration, level: Level?) -> Verdict {
  @receive(Report { station, sequence, measured_at: noon - age, level })
}

test "a number that was already sent, or a lower one, changes nothing" {
  var gauges = Gauges.new()
  expect gauges.send("north", 5, 10s, 100) == :accepted
  expect gauges.send("north", 5, 0s, 101) == :repeated
  expect gauges.send("north", 4, 0s, 101) == :out_of_order
  expect gauges.reading("north") == Reading { level: 100, measured_at: noon - 10s }
}

test "a higher number doesn't excuse an older measurement" {
  var gauges = Gauges.new()
  expect gauges.send("north", 5, 10s, 100) == :accepted
  expect gauges.send("north", 6, 11s, 101) == :out_of_order
  expect gauges.send("north", 7, 10s, 102) == :accepted
}

test "a rejected report uses up its number and its time" {
  var gauges = Gauges.new()
  expect gauges.send("north", 5, 10s, none) == :bad_level
  expect gauges.send("north", 5, 10s, 100) == :repeated
  expect gauges.send("north", 6, 11s, 100) == :out_of_order
  expect gauges.reading("north") is none
}

test "each station has its own numbers" {
  var gauges = Gauges.new()
  expect gauges.send("north", 5, 0s, 100) == :accepted
  expect gauges.send("south", 0, 10s, 100) == :accepted
}

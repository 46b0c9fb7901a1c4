const noon = Moment.from_seconds(1_800_000_000)

const rules = Rules {
  stations: ["north", "south", "east", "west"],
  lowest_level: 90,
  highest_level: 110,
  max_age_seconds: 600,
  max_clock_skew_seconds: 30,
}

fn Gauges.send(edit self, station: Str, sequence: u64, age: Duration, level: Level?) -> Verdict {
  @receive(rules, Report { station, sequence, measured_at: noon - age, level }, noon)
}

test "a number that was already sent, or a lower one, changes nothing" {
  var gauges = Gauges.new()
  expect gauges.send("north", 5, 10s, 100) == :accepted
  expect gauges.send("north", 5, 0s, 101) == :repeated
  expect gauges.send("north", 4, 0s, 101) == :out_of_order
  expect gauges.reading("north") == Reading { level: 100, measured_at: noon - 10s }
}

test "a higher number doesn't excuse an older measurement" {
  var gauges = Gauges.new()
  expect gauges.send("north", 5, 10s, 100) == :accepted
  expect gauges.send("north", 6, 11s, 101) == :out_of_order
  expect gauges.send("north", 7, 10s, 102) == :accepted
}

test "a rejected report uses up its number and its time" {
  var gauges = Gauges.new()
  expect gauges.send("north", 5, 10s, none) == :bad_level
  expect gauges.send("north", 5, 10s, 100) == :repeated
  expect gauges.send("north", 6, 11s, 100) == :out_of_order
  expect gauges.reading("north") is none
}

test "each station has its own numbers" {
  var gauges = Gauges.new()
  expect gauges.send("north", 5, 0s, 100) == :accepted
  expect gauges.send("south", 0, 10s, 100) == :accepted
}

test "the limits on age, skew and level are inclusive" {
  var gauges = Gauges.new()
  expect gauges.send("north", 1, 600s + 1ms, 100) == :stale
  expect gauges.send("north", 2, 600s, 90) == :accepted
  expect gauges.send("north", 3, 0s, 89.999) == :bad_level
  expect gauges.send("north", 4, 0s, 110.001) == :bad_level
  expect gauges.send("north", 5, -30s - 1ms, 100) == :from_the_future
  expect gauges.send("north", 6, -30s, 110) == :accepted
}

test "a date far in the future doesn't silence its station" {
  var gauges = Gauges.new()
  expect gauges.send("north", 1, -24h * 36_500, 100) == :from_the_future
  expect gauges.send("north", 2, 0s, 100) == :accepted
}

test "a station that isn't listed doesn't count, but its numbers are remembered" {
  var gauges = Gauges.new()
  expect gauges.send("pond", 1, 0s, 100) == :unknown_station
  expect gauges.send("pond", 1, 0s, 100) == :repeated
  expect gauges.reading("pond") is none
}

import ./example { noon }

const rules = Rules {
  stations: ["north", "south", "east", "west"],
  lowest_level: 90,
  highest_level: 110,
  max_age_seconds: 600,
  max_clock_skew_seconds: 30,
  quorum: 2,
  tolerance: 0.1,
}

fn Gauges.send(edit self, station: Str, sequence: u64, age: Duration, level: Level?) -> Verdict {
  @receive(rules, Report { station, sequence, measured_at: noon - age, level }, noon)
}

test "a number that was already sent, or a lower one, changes nothing" {
  var gauges = Gauges.new()
  expect gauges.send("north", 5, 10s, 100) == :accepted
  expect gauges.send("north", 5, 0s, 101) == :repeated
  expect gauges.send("north", 4, 0s, 101) == :out_of_order
  expect gauges.reading("north")
    == Reading { station: "north", sequence: 5, measured_at: noon - 10s, level: 100 }
}

test "a higher number doesn't excuse an older measurement" {
  var gauges = Gauges.new()
  expect gauges.send("north", 5, 10s, 100) == :accepted
  expect gauges.send("north", 6, 11s, 101) == :out_of_order
  expect gauges.send("north", 7, 10s, 102) == :accepted
}

test "a rejected report uses up its number and its time" {
  var gauges = Gauges.new()
  expect gauges.send("north", 5, 10s, none) == :bad_level
  expect gauges.send("north", 5, 10s, 100) == :repeated
  expect gauges.send("north", 6, 11s, 100) == :out_of_order
  expect gauges.reading("north") is none
}

test "a number that has passed doesn't use up its time, or a replay could silence the station" {
  var gauges = Gauges.new()
  expect gauges.send("north", 5, 20s, 100) == :accepted
  expect gauges.send("north", each(4, 5), 0s, 101) is :out_of_order | :repeated
  expect gauges.send("north", 6, 10s, 100) == :accepted
}

test "each station has its own numbers" {
  var gauges = Gauges.new()
  expect gauges.send("north", 5, 0s, 100) == :accepted
  expect gauges.send("south", 0, 10s, 100) == :accepted
}

test "the limits on age, skew and level are inclusive" {
  var gauges = Gauges.new()
  expect gauges.send("north", 1, 600s + 1ms, 100) == :stale
  expect gauges.send("north", 2, 600s, 90) == :accepted
  expect gauges.send("north", 3, 0s, 89.999) == :bad_level
  expect gauges.send("north", 4, 0s, 110.001) == :bad_level
  expect gauges.send("north", 5, -30s - 1ms, 100) == :from_the_future
  expect gauges.send("north", 6, -30s, 110) == :accepted
}

test "a date far in the future doesn't silence its station" {
  var gauges = Gauges.new()
  expect gauges.send("north", 1, -24h * 36_500, 100) == :from_the_future
  expect gauges.send("north", 2, 0s, 100) == :accepted
}

test "a station that isn't listed doesn't count, but its numbers are remembered" {
  var gauges = Gauges.new()
  expect gauges.send("pond", 1, 0s, 100) == :unknown_station
  expect gauges.send("pond", 1, 0s, 100) == :repeated
  expect gauges.reading("pond") is none
}

// The level that's trusted at noon, after each station has reported one of these.
fn level_from(levels: [Level]) -> Level? {
  var gauges = Gauges.new()
  for i, level in levels {
    expect gauges.send(rules.stations[i], 1, 0s, level) == :accepted
  }

  trusted_level(rules, gauges.fresh_readings(rules, noon))
}

test "the level is the median, so a wild gauge is outvoted" {
  expect level_from([100.02, 109, 100.01]) == 100.02
  expect level_from([100.02, 91, 100.01]) == 100.01
  expect level_from([100.1, 100]) == 100
}

test "there's no level without a quorum and a majority that agree" {
  expect level_from([]) is none
  expect level_from([100]) is none
  expect level_from([100, 100.101]) is none
  expect level_from([100, 100, 105, 105]) is none
}

test "a reading stops counting when it's old, or when its station is taken off the list" {
  var gauges = Gauges.new()
  _ = gauges.send("north", 1, 100s, 100)
  _ = gauges.send("south", 1, 0s, 100)
  expect gauges.fresh_readings(rules, noon + 500s).size == 2
  expect gauges.fresh_readings(rules, noon + 501s).map(reading => reading.station) == ["south"]
  expect gauges.fresh_readings(rules, noon - 1h).is_empty()
  expect gauges.fresh_readings(Rules { ..rules, stations: ["north", "east"] }, noon).size == 1
}

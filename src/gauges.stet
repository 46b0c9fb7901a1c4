// What each station has sent so far, and which of its reports count.
import bytes { Bytes }
import json { Json }
import ./report { Report }
import ./units { Level, Meters, Name, Seconds }

pub data Rules {
  stations: List<Name>,
  lowest_level: Level,  // A level outside these two is a gauge's fault.
  highest_level: Level,
  max_age_seconds: Seconds,
  max_clock_skew_seconds: Seconds,  // How far ahead of ours a station's clock may be.
  quorum: Int,                      // How many stations have to agree on a level.
  tolerance: Meters,                // How far from it they may be.
}
  where lowest_level < highest_level, "lowest_level must be below highest_level",
    Set.of(stations).size == stations.size, "a station is listed twice",
    1 <= quorum <= stations.size, "quorum must be from 1 to the number of stations",
    tolerance >= 0, "tolerance can't be negative"

pub Rules is Json, Bytes

fn Rules.is_stale(self, measured_at: Moment, now: Moment) -> Bool {
  now - measured_at > Duration.from_seconds(@max_age_seconds)
}

fn Rules.is_future(self, measured_at: Moment, now: Moment) -> Bool {
  measured_at - now > Duration.from_seconds(@max_clock_skew_seconds)
}

fn Rules.is_possible(self, level: Level) -> Bool { @lowest_level <= level <= @highest_level }

pub type Verdict =
  | accepted
  | repeated      // It has the station's highest sequence number again.
  | out_of_order  // The station has sent a higher number, or a later measurement.
  | from_the_future
  | unknown_station
  | stale
  | bad_level
  | bad_time  // Its time is missing or can't be read.

pub Verdict is Bytes

// An accepted report.
pub data Reading { station: Name, sequence: u64, measured_at: Moment, level: Level }

// The first two fields cover rejected reports too, so that none of those gets a second chance.
data Station { highest_sequence: u64, newest: Moment? = none, accepted: Reading? = none }

pub type Gauges { stations: Map<Text, Station> = Map() }
  claim every name, station in @stations {
    if station.accepted is some(reading) { reading.station == name }
  }
  claim every method { @remembers(old self) }

// Nothing that a station had sent by `earlier` is forgotten.
pub spec fn Gauges.remembers(self, earlier: Gauges) -> Bool {
  every name, was in earlier.stations {
    @stations.get(name) is some(station)
      and station.highest_sequence >= was.highest_sequence
      and if was.newest is some(newest) { station.newest is some(later) and later >= newest }
  }
}

pub Gauges is Bytes

pub fn Gauges.new() -> Gauges { Gauges {} }

// The station's latest accepted reading.
pub fn Gauges.reading(self, station: Str) -> Reading? { (try @stations.get(station)).accepted }

pub spec fn Gauges.has_passed_number(self, report: Report) -> Bool {
  @stations.get(report.station) is some(known) and report.sequence <= known.highest_sequence
}

spec fn Gauges.has_passed_time(self, report: Report) -> Bool {
  @stations.get(report.station)?.newest is some(newest)
    and report.measured_at is some(measured_at)
    and measured_at < newest
}

pub spec fn Gauges.is_old_news(self, report: Report) -> Bool {
  @has_passed_number(report) or @has_passed_time(report)
}

pub spec fn Gauges.has_same_readings(self, other: Gauges) -> Bool {
  every name: Text { @reading(name) == other.reading(name) }
}

// Whether the verdict is true of the report. More than one of the rejections may be.
pub spec fn Gauges.is_true_verdict(
  self,
  rules: Rules,
  report: Report,
  now: Moment,
  verdict: Verdict,
) -> Bool {
  is_repeat = @stations.get(report.station)?.highest_sequence == report.sequence
  is_early = report.measured_at is some(at)
    and (at - now).micros() > rules.max_clock_skew_seconds * 1_000_000
  is_late =
    report.measured_at is some(at) and (now - at).micros() > rules.max_age_seconds * 1_000_000
  has_good_level =
    report.level is some(level) and rules.lowest_level <= level <= rules.highest_level

  match verdict {
    :accepted => not @is_old_news(report)
      and rules.stations.has(report.station)
      and report.measured_at is not none
      and not is_early
      and not is_late
      and has_good_level
    :repeated => is_repeat
    :out_of_order => @is_old_news(report) and not is_repeat
    :from_the_future => is_early
    :unknown_station => not rules.stations.has(report.station)
    :stale => is_late
    :bad_level => not has_good_level
    :bad_time => report.measured_at is none
  }
}

pub fn Gauges.receive(edit self, rules: Rules, report: Report, now: Moment) -> Verdict {
  // **Old news is rejected,** and so is a report that breaks the site's rules, but no other.
  claim (result is :accepted)
    == (not old @has_passed_number(report)
      and not old @has_passed_time(report)
      and rules.stations.has(report.station)
      and report.measured_at is some(measured_at)
      and -rules.max_clock_skew_seconds * 1_000_000
        <= (now - measured_at).micros()
        <= rules.max_age_seconds * 1_000_000
      and report.level is some(level)
      and rules.lowest_level <= level <= rules.highest_level)
  claim (old self).is_true_verdict(rules, report, now, result)

  // A report whose number has passed changes nothing at all, and none affects another station.
  claim if old @has_passed_number(report) { identical(self, old self) }
  claim every name: Text {
    name == report.station or @stations.get(name) == (old @stations).get(name)
  }

  // A station is never shut out by a number that it didn't send, or a time that hasn't come.
  claim if not old @has_passed_number(report) {
    @stations.get(report.station)?.highest_sequence == report.sequence
  }

  claim @stations.get(report.station)?.newest == (old @stations).get(report.station)?.newest
    or (@stations.get(report.station)?.newest is some(newest)
      and newest == report.measured_at
      and (newest - now).micros() <= rules.max_clock_skew_seconds * 1_000_000)

  // Even a rejected report uses up its number, and its time too unless that's in the future.
  claim @has_passed_number(report)
  claim if not old @has_passed_number(report)
      and result is not :from_the_future
      and report.measured_at is some(measured_at) {
    @stations.get(report.station)?.newest is some(newest) and newest >= measured_at
  }

  // Only an accepted report changes a reading, and only its own station's.
  claim every name: Text {
    if result is :accepted and name == report.station {
      @reading(name) is some(reading)
        and reading.sequence == report.sequence
        and reading.level == report.level
        and reading.measured_at == report.measured_at
    } else {
      @reading(name) == old @reading(name)
    }
  }

  if @stations.get(report.station) is some(known) {
    if report.sequence == known.highest_sequence { return :repeated }
    if report.sequence < known.highest_sequence { return :out_of_order }
  }

  edit station = @stations.get_or_insert(report.station, Station { highest_sequence: 0 })
  station.highest_sequence = report.sequence
  measured_at = report.measured_at else return :bad_time
  if station.newest is some(newest) and measured_at < newest { return :out_of_order }

  // Such a time doesn't become the newest, or one wrong date would silence the station until then.
  if rules.is_future(measured_at, now) { return :from_the_future }
  station.newest = measured_at

  if not rules.stations.has(report.station) { return :unknown_station }
  if rules.is_stale(measured_at, now) { return :stale }
  level = report.level else return :bad_level
  if not rules.is_possible(level) { return :bad_level }

  station.accepted = Reading {
    station: report.station,
    sequence: report.sequence,
    measured_at,
    level,
  }

  :accepted
}

// The gauges as `receive` would leave them. It's for claims, which can't call a method that edits.
pub fn Gauges.after_receiving(self, rules: Rules, report: Report, now: Moment) -> Gauges {
  var next = copy self
  _ = next.receive(rules, report, now)
  next
}

spec fn is_fresh(rules: Rules, reading: Reading, now: Moment) -> Bool {
  -rules.max_clock_skew_seconds * 1_000_000
      <= (now - reading.measured_at).micros()
      <= rules.max_age_seconds * 1_000_000
    and rules.lowest_level <= reading.level <= rules.highest_level
}

// The latest reading of each listed station, if the rules would still accept its time and level.
// It may have grown old, the clock may have been set back, or the site file may have changed.
pub fn Gauges.fresh_readings(self, rules: Rules, now: Moment) -> List<Reading> {
  claim every reading in result {
    rules.stations.has(reading.station)
      and @reading(reading.station) == reading
      and is_fresh(rules, reading, now)
  }

  // No station is counted twice, and none that's fresh is left out.
  claim result.all_distinct(reading => reading.station)
  claim every station in rules.stations {
    if @reading(station) is some(reading) and is_fresh(rules, reading, now) { result.has(reading) }
  }

  rules.stations.filter_map(station => @reading(station)).filter(reading => {
    not rules.is_stale(reading.measured_at, now)
      and not rules.is_future(reading.measured_at, now)
      and rules.is_possible(reading.level)
  })
}

pub proof fn same_readings_are_as_fresh(a: Gauges, b: Gauges, rules: Rules, now: Moment) {
  require a.has_same_readings(b)
  claim a.fresh_readings(rules, now) == b.fresh_readings(rules, now)

  prove identical(
    rules.stations.filter_map(station => a.reading(station)),
    rules.stations.filter_map(station => b.reading(station)),
  )
}

// The middle level, or the lower of the middle two.
fn median_level(readings: [Reading]) -> Level {
  require not readings.is_empty()
  claim 2 * readings.count(reading => reading.level < result) < readings.size
  claim 2 * readings.count(reading => reading.level > result) <= readings.size

  levels = readings.map(reading => reading.level).sorted()
  middle = (readings.size - 1) / 2
  median = levels[middle]

  // Only levels before the middle can be lower, and only those after it can be higher.
  prove levels[middle..].count(level => level < median) == 0
  prove levels[..=middle].count(level => level > median) == 0
  prove levels.count(level => level < median) <= middle
  prove levels.count(level => level > median) < levels.size - middle
  prove levels.count(level => level < median) == readings.count(reading => reading.level < median)
  prove levels.count(level => level > median) == readings.count(reading => reading.level > median)
  median
}

// The median of the readings, if enough of them agree with it.
pub fn trusted_level(rules: Rules, readings: [Reading]) -> Level? {
  claim if result is some(level) {
    spec agreeing = readings.count(reading => (reading.level - level).abs() <= rules.tolerance)
    agreeing >= rules.quorum and 2 * agreeing > readings.size
  }

  if readings.is_empty() { return none }
  median = median_level(readings)
  agreeing = readings.count(reading => (reading.level - median).abs() <= rules.tolerance)
  if agreeing >= rules.quorum and agreeing > readings.size / 2 { median } else { none }
}

// While at least half of the readings are from `low` to `high`, the rest can't take the level more
// than the tolerance outside that range, whatever they say.
pub proof fn bad_gauges_cannot_steer(rules: Rules, readings: [Reading], low: Level, high: Level) {
  require 2 * readings.count(reading => low <= reading.level <= high) >= readings.size
  claim if trusted_level(rules, readings) is some(level) {
    low.units - rules.tolerance.units <= level.units <= high.units + rules.tolerance.units
  }

  // More than half agree with the level, so one of those is in the range.
  if trusted_level(rules, readings) is some(level) {
    counts_overlap(
      readings,
      reading => low <= reading.level <= high,
      reading => (reading.level - level).abs() <= rules.tolerance,
    )
  }
}

// If a quorum and a majority of the readings are within the tolerance of each other, there's a
// level, and it's among theirs. So the rest can't make the gates hold either.
pub proof fn agreeing_gauges_are_trusted(
  rules: Rules,
  readings: [Reading],
  low: Level,
  high: Level,
) {
  require high.units - low.units <= rules.tolerance.units
  require readings.count(reading => low <= reading.level <= high) >= rules.quorum
  require 2 * readings.count(reading => low <= reading.level <= high) > readings.size
  claim trusted_level(rules, readings) is some(level) and low <= level <= high
}

// With a quorum of two or more, one station can't take the level more than the tolerance beyond the
// others' readings, whatever it has sent, and however few of the others are fresh.
pub proof fn one_station_cannot_steer(
  gauges: Gauges,
  rules: Rules,
  now: Moment,
  bad: Text,
  low: Level,
  high: Level,
) {
  require rules.quorum >= 2
  require every station in rules.stations {
    if station != bad
        and gauges.reading(station) is some(reading)
        and is_fresh(rules, reading, now) {
      low <= reading.level <= high
    }
  }

  claim if gauges.fresh_readings(rules, now) returns readings
      and trusted_level(rules, readings) is some(level) {
    low.units - rules.tolerance.units <= level.units <= high.units + rules.tolerance.units
  }

  // At least two stations agree with the level, so one of them isn't the bad one.
  if gauges.fresh_readings(rules, now) returns readings
      and trusted_level(rules, readings) is some(level) {
    prove readings.count(reading => reading.station == bad) <= 1
    counts_overlap(
      readings,
      reading => reading.station != bad,
      reading => (reading.level - level).abs() <= rules.tolerance,
    )
  }
}

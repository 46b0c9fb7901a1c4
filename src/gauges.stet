// What each station has sent so far, and which of its reports count.
import bytes { Bytes }
import json { Json }
import ./report { Report }
import ./units { Level, Meters, Name, Seconds }

pub data Rules {
  stations: List<Name>,
  lowest_level: Level,  // A level outside these two is a gauge's fault.
  highest_level: Level,
  max_age_seconds: Seconds,
  max_clock_skew_seconds: Seconds,  // How far ahead of ours a station's clock may be.
  quorum: Int,                      // How many stations have to agree on a level.
  tolerance: Meters,                // How far from it they may be.
}
  where lowest_level < highest_level, "lowest_level must be below highest_level",
    Set.of(stations).size == stations.size, "a station is listed twice",
    1 <= quorum <= stations.size, "quorum must be from 1 to the number of stations",
    tolerance >= 0, "tolerance can't be negative"

pub Rules is Json, Bytes

fn Rules.is_stale(self, measured_at: Moment, now: Moment) -> Bool {
  now - measured_at > Duration.from_seconds(@max_age_seconds)
}

fn Rules.is_future(self, measured_at: Moment, now: Moment) -> Bool {
  measured_at - now > Duration.from_seconds(@max_clock_skew_seconds)
}

pub type Verdict =
  | accepted
  | repeated      // It has the station's highest sequence number again.
  | out_of_order  // The station has sent a higher number, or a later measurement.
  | from_the_future
  | unknown_station
  | stale
  | bad_level

pub Verdict is Bytes

// An accepted report.
pub data Reading { station: Name, sequence: u64, measured_at: Moment, level: Level }

// The first two fields cover rejected reports too, so that none of those gets a second chance.
data Station { highest_sequence: u64, newest: Moment? = none, accepted: Reading? = none }

pub type Gauges { stations: Map<Text, Station> = Map() }

pub Gauges is Bytes

pub fn Gauges.new() -> Gauges { Gauges {} }

// The station's latest accepted reading.
fn Gauges.reading(self, station: Str) -> Reading? { (try @stations.get(station)).accepted }

pub fn Gauges.receive(edit self, rules: Rules, report: Report, now: Moment) -> Verdict {
  if @stations.get(report.station) is some(known) {
    if report.sequence == known.highest_sequence { return :repeated }
    if report.sequence < known.highest_sequence { return :out_of_order }
  }

  edit station = @stations.get_or_insert(report.station, Station { highest_sequence: 0 })
  station.highest_sequence = report.sequence
  if station.newest is some(newest) and report.measured_at < newest { return :out_of_order }

  // Such a time doesn't become the newest, or one wrong date would silence the station until then.
  if rules.is_future(report.measured_at, now) { return :from_the_future }
  station.newest = report.measured_at

  if not rules.stations.has(report.station) { return :unknown_station }
  if rules.is_stale(report.measured_at, now) { return :stale }
  level = report.level else return :bad_level
  if level < rules.lowest_level or level > rules.highest_level { return :bad_level }

  station.accepted = Reading {
    station: report.station,
    sequence: report.sequence,
    measured_at: report.measured_at,
    level,
  }

  :accepted
}

// The latest reading of each listed station, unless it's too old, or the clock has been set back.
pub fn Gauges.fresh_readings(self, rules: Rules, now: Moment) -> List<Reading> {
  rules.stations.filter_map(station => @reading(station)).filter(reading => {
    not rules.is_stale(reading.measured_at, now) and not rules.is_future(reading.measured_at, now)
  })
}

// The median of the readings, or the lower of the middle two, if enough of them agree with it.
pub fn trusted_level(rules: Rules, readings: [Reading]) -> Level? {
  if readings.is_empty() { return none }
  median = readings.map(reading => reading.level).sorted()[(readings.size - 1) / 2]
  agreeing = readings.count(reading => (reading.level - median).abs() <= rules.tolerance)
  if agreeing >= rules.quorum and agreeing > readings.size / 2 { median } else { none }
}

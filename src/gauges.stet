// What each station has sent so far, and which of its reports count.
import bytes { Bytes }
import ./report { Report }
import ./units { Level }

pub type Verdict =
  | accepted
  | repeated      // It has the station's highest sequence number again.
  | out_of_order  // The station has sent a higher number, or a later measurement.
  | bad_level

pub Verdict is Bytes

pub data Reading { level: Level, measured_at: Moment }

// The first two fields cover rejected reports too, so that none of those gets a second chance.
data Station { highest_sequence: u64, newest: Moment, accepted: Reading? }

pub type Gauges { stations: Map<Text, Station> = Map() }

pub Gauges is Bytes

pub fn Gauges.new() -> Gauges { Gauges {} }

// The station's latest accepted reading.
pub fn Gauges.reading(self, station: Str) -> Reading? { (try @stations.get(station)).accepted }

pub fn Gauges.receive(edit self, report: Report) -> Verdict {
  if @stations.get(report.station) is some(known) {
    if report.sequence == known.highest_sequence { return :repeated }
    if report.sequence < known.highest_sequence { return :out_of_order }
  }

  edit station = @stations.get_or_insert(report.station, Station {
    highest_sequence: report.sequence,
    newest: report.measured_at,
    accepted: none,
  })

  station.highest_sequence = report.sequence
  if report.measured_at < station.newest { return :out_of_order }
  station.newest = report.measured_at

  level = report.level else return :bad_level
  station.accepted = Reading { level, measured_at: report.measured_at }
  :accepted
}

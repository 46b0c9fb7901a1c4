// What a gauge station sends, as in `REPORT north 17 2027-03-01T09:00:00Z 102.350`.
import bytes { Bytes }
import time
import ./units { Level, Meters, Name }

pub data Report {
  station: Name,
  sequence: u64,
  measured_at: Moment,
  level: Level?,  // It's none if it can't be read. Such a report still uses up its number.
}

pub Report is Bytes

pub fn parse(message: [u8]) -> Report? {
  ["REPORT", station, sequence, measured_at, level] =
    (try message.utf8()).words().list()[..] else return none
  Report {
    station: try Name.of(station),
    sequence: try sequence.to_u64(),
    measured_at: try time.parse(measured_at),
    level: parse_level(level),
  }
}

fn parse_level(text: Str) -> Level? { Level.of(try Meters.read(text)) }

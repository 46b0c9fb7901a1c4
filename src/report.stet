// What a gauge station sends, as in `REPORT north 17 2027-03-01T09:00:00Z 102.350`.
import bytes { Bytes }
import time
import ./units { Level, Meters, Name }

// The time and the level are none if they can't be read. Such a report still uses up its number.
pub data Report { station: Name, sequence: u64, measured_at: Moment?, level: Level? }

pub Report is Bytes

// Whatever names a station and a sequence number is a report, since the station has then sent that
// number, however garbled the rest is.
pub fn parse(message: [u8]) -> Report? {
  text = message.utf8_lossy()
  words = text.words().list()
  ["REPORT", station, sequence, ..] = words[..] else return none
  Report {
    station: try Name.of(station),
    sequence: try sequence.to_u64(),
    measured_at: if words.get(3) is some(word) { time.parse(word) } else { none },
    level: if words[3..] is [_, level] { parse_level(level) } else { none },
  }
}

fn parse_level(text: Str) -> Level? { Level.of(try Meters.read(text)) }

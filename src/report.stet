// What a gauge station sends, as in `REPORT north 17 2027-03-01T09:00:00Z 102.350`.
import bytes { Bytes }
import json { Json }
import time
import ./units { Level, Meters, Name }

const excerpt_size = 200

// The time and the level are none if they can't be read. Such a report still uses up its number,
// and `begins` keeps its words.
pub data Report {
  station: Name,
  sequence: u64,
  measured_at: Moment?,
  level: Level?,
  begins: Text? = none,
}

pub Report is Json { skip begins }
pub Report is Bytes

// Whatever names a station and a sequence number is a report, since the station has then sent that
// number, however garbled the rest is.
pub fn parse(message: [u8]) -> Report? {
  text = message.utf8_lossy()
  words = text.words().list()
  ["REPORT", station, sequence, ..] = words[..] else return none
  measured_at = if words.get(3) is some(word) { time.parse(word) } else { none }
  level = if words[3..] is [_, word] { parse_level(word) } else { none }
  Report {
    station: try Name.of(station),
    sequence: try sequence.to_u64(),
    measured_at,
    level,
    begins: if measured_at is none or level is none { excerpt(message) } else { none },
  }
}

// As much as the trail keeps of something that can't be read.
pub fn excerpt(bytes: [u8]) -> Text { bytes.first_items(excerpt_size).utf8_lossy() }

fn parse_level(text: Str) -> Level? { Level.of(try Meters.read(text)) }

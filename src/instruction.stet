// An operator's command, as in `RELEASE ann 7 SENT UNTIL 40.5 Drawing down before the storm` or
// `AUTO ann 8 SENT The storm has passed`.
import bytes { Bytes }
import time
import ./units { CubicMetersPerSecond, Name }

// The flow may be any number, so that one that's out of range isn't taken for a garbled one.
pub type Mode = manual(until: Moment, flow: CubicMetersPerSecond) | auto

pub data Request { sent: Moment, mode: Mode, reason: Text }

// The number and the request are none if they can't be read. `text` is the whole message.
pub data Instruction { operator: Name, number: u64?, request: Request?, text: Text }

pub Instruction is Bytes

// Whether the line is meant as a command, however garbled the rest is.
pub fn is_command(line: [u8]) -> Bool {
  line.utf8_lossy().words().first() is some("RELEASE" | "AUTO")
}

// Returns none unless it's a command with a name.
pub fn parse(message: [u8]) -> Instruction? {
  text = message.utf8_lossy()
  words = text.words().list()
  ["RELEASE" | "AUTO", operator, ..] = words[..] else return none
  Instruction {
    operator: try Name.of(operator),
    number: if words.get(2) is some(word) { word.to_u64() } else { none },
    request: if message.utf8() is none { none } else { parse_request(words) },
    text,
  }
}

fn parse_request(words: [Str]) -> Request? {
  (mode, reason): (Mode, [Str]) = match words {
    ["RELEASE", _, _, _, until, flow, _, ..] =>
      (:manual(try time.parse(until), try CubicMetersPerSecond.read(flow)), words[6..])
    ["AUTO", _, _, _, _, ..] => (:auto, words[4..])
    else => return none
  }

  Request { sent: try time.parse(words[3]), mode, reason: reason.join(" ") }
}

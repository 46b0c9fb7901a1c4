// Whatever a station sends, the trail shows enough of it for a regulator to check the verdict.
import json
import sim
import server/scenarios { send_sigterm }
import ./harness { send, trail_lines, with_server }

with scenarios

// Between them, these can get every verdict, with or without a time and a level.
fn draw_message(noise: Str) -> Text {
  station = sim.one_of(["north", "south", "pond"])
  at = sim.one_of([
    "2027-03-01T09:00:00Z",
    "2027-03-01T08:00:00Z",
    "2027-03-02T09:00:00Z",
    "yesterday",
    "",
    noise,
  ])
  level = sim.one_of(["101", "120", "-9999", "ERR", "101.0005", "", noise])
  rest = sim.one_of(["", "", " extra", " " + "é".repeat(150), " ".repeat(200)])
  "REPORT {station} {Sim.below(4)} {at} {level}{rest}"
}

test "a report's entry has its time and its level, or else its first 200 bytes" (
  noises: [Text; 8],
) {
  messages = noises.map(noise => draw_message(noise))
  with_server(() => {
    for message in messages { _ = send(message) }
    send_sigterm()

    lines = trail_lines().filter(line => line.starts_with(`{"event":"report"`))
    expect lines.size == messages.size
    for i, line in lines {
      entry = json.parse(line)
      is_whole = entry.at("report").at("measured_at").has_value()
        and entry.at("report").at("level").has_value()
      expect entry.at("begins").opt_text()
        == if is_whole { none } else { messages[i].bytes.first_items(200).utf8_lossy() }
    }
  })
}

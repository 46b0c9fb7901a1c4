// What a regulator finds in the trail's files.
import json
import sim
import server/scenarios { move_clock, power_loss, send_sigterm, start, wait }
import ./harness { send, trail_lines, with_server }

with scenarios

test "each datagram is in the trail, even if the power fails before it's filed" {
  with_server(() => {
    _ = send("REPORT north 2 2027-03-01T09:00:00Z 102.5")
    _ = send("REPORT north 1 2027-03-01T09:00:00Z 102.4")
    _ = send("hello\n")
    expect trail_lines().is_empty()
    power_loss()
    start([])
    wait(2s)

    entries = trail_lines().map(line => json.decode<Entry>(line))
    expect entries.map(entry => entry.number) == [1, 2, 3, 4, 5, 6]
    expect trail_lines()[2].ends_with(
      `"report":{"station":"north","sequence":2,"measured_at":"2027-03-01T09:00:00.000Z","level":102.500},"verdict":"accepted"}`
    )
    expect entries[3].event.value is :report(judged) and judged.verdict is :out_of_order
    expect entries[4].event.value is :malformed(discarded) and discarded.begins == "hello\n"
  })
}

test "each day has its own file, and a shutdown leaves nothing unfiled" {
  with_server(() => {
    move_clock(24h)
    _ = send("REPORT north 1 2027-03-02T09:00:00Z 102.5")
    send_sigterm()
    expect trail_lines("2027-03-01").size == 2 and trail_lines("2027-03-02").size == 1
  })
}

test "the trail keeps the words of a report whose time or level can't be read" {
  with_server(() => {
    bad_level = "REPORT north 1 2027-03-01T09:00:00Z -9999"
    bad_time = "REPORT north 2 yesterday 101"
    for message in [bad_level, bad_time, bad_time] { _ = send(message) }
    _ = send("REPORT north 3 2027-03-01T09:00:00Z 120")
    wait(2s)
    expect trail_lines()[2].ends_with(`"verdict":"bad_level","begins":"` + bad_level + `"}`)
    expect trail_lines()[3].ends_with(`"verdict":"bad_time","begins":"` + bad_time + `"}`)
    expect trail_lines()[4].ends_with(`"verdict":"repeated","begins":"` + bad_time + `"}`)
    expect trail_lines()[5].ends_with(`"level":120.000},"verdict":"bad_level"}`)
  })
}

// Between them, these can get every verdict, with or without a time and a level.
fn draw_message(noise: Str) -> Text {
  station = sim.one_of(["north", "south", "pond"])
  at = sim.one_of([
    "2027-03-01T09:00:00Z",
    "2027-03-01T08:00:00Z",
    "2027-03-02T09:00:00Z",
    "yesterday",
    "",
    noise,
  ])
  level = sim.one_of(["101", "120", "-9999", "ERR", "101.0005", "", noise])
  rest = sim.one_of(["", "", " extra", " " + "é".repeat(150), " ".repeat(200)])
  "REPORT {station} {Sim.below(4)} {at} {level}{rest}"
}

// Whatever a station sends, the trail shows enough of it for a regulator to check the verdict.
test "a report's entry has its time and its level, or else its first 200 bytes" (
  noises: [Text; 8],
) {
  messages = noises.map(noise => draw_message(noise))
  with_server(() => {
    for message in messages { _ = send(message) }
    send_sigterm()

    lines = trail_lines().filter(line => line.starts_with(`{"event":"report"`))
    expect lines.size == messages.size
    for i, line in lines {
      entry = json.parse(line)
      is_whole = entry.at("report").at("measured_at").has_value()
        and entry.at("report").at("level").has_value()
      expect entry.at("begins").opt_text()
        == if is_whole { none } else { messages[i].bytes.first_items(200).utf8_lossy() }
    }
  })
}

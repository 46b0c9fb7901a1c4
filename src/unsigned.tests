// How many unsigned messages the real server records, and how it counts the rest.
import tasks
import server/scenarios {
  checkpoint, close, program_is_running, send_sigterm, udp_connect_to, wait, write_bytes,
}
import ./example { site_listing }
import ./harness { command, filed_entries, release_text, send, send_raw, trail_lines, with_server }

with scenarios

fn send_junk(datagrams: Int, commands: Int) {
  udp_connect_to("stranger", 8091)
  for _ in 0..datagrams { _ = write_bytes("stranger", "junk", 1ms) }
  for _ in 0..commands {
    expect write_bytes("forger", "AUTO\n", 1s).is_closed()
    close("forger")
  }
}

test "each port has its own limit and its own count, which begin again each minute" {
  with_server(() => {
    send_junk(datagrams: 63, commands: 65)
    wait(1m)
    send_junk(datagrams: 61, commands: 60)
    send_sigterm()

    var recorded = Map<Text, Int>(), counts = List<Int>()
    for entry in filed_entries() {
      if entry.event.value is :unsigned(discarded) { recorded.increment(discarded.begins) }
      if entry.event.value is :flood(flood) { counts.push(flood.count) }
    }

    expect recorded == Map.of_pairs([("junk", 120), ("AUTO", 120)])
    expect counts.sorted() == [1, 3, 5]
  })
}

test "a stranger can't fill the trail, or crowd out a station" {
  with_server(() => {
    udp_connect_to("stranger", 8091)
    for _ in 0..70 { _ = write_bytes("stranger", "junk", 1ms) }
    expect send("REPORT north 1 2027-03-01T09:00:00Z 102.5").contains("accepted")
    wait(62s)
    expect trail_lines().count(line => line.contains(`"event":"unsigned"`)) == 60
    expect trail_lines().last() is some(line) and line.ends_with(`"count":10}`)
    expect send_raw("junk").contains("bad signature")
  })
}

test "a shutdown doesn't lose the count of a flood" {
  with_server(() => {
    udp_connect_to("stranger", 8091)
    for _ in 0..63 { _ = write_bytes("stranger", "junk", 1ms) }

    send_sigterm()
    expect trail_lines().last() is some(line) and line.ends_with(`"count":3}`)
  })
}

test "unsigned commands are recorded within a limit of their own, and don't crowd out an operator" {
  with_server(site: site_listing(), () => {
    forged = "RELEASE eve 1 " + "x".repeat(400)
    _ = tasks.map_index(70, i => write_bytes("stranger {i}", "{forged}\n", 1s))
    expect send_raw("junk").contains("bad signature")
    expect command(release_text("ann 1", "20 Storm due")) == "accepted"
    if each(true, false) { send_sigterm() } else { wait(62s) }

    recorded = `"sender":"127.0.0.1","begins":"` + forged[..200] + `"}`
    expect trail_lines()
        .count(line => line.starts_with(`{"event":"unsigned"`) and line.ends_with(recorded))
      == 60
    expect trail_lines().last() is some(line) and line.ends_with(`"count":10}`)
    if program_is_running() {
      since = checkpoint()
      expect command(forged, "later") == "unsigned" and since.was_logged("bad signature")
    }
  })
}

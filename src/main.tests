// These tests run the real main on a simulated network, disk and clock.
import server/scenarios { checkpoint, power_loss, start, udp_connect_to, write_bytes }

with scenarios

const arguments = ["--data", "data", "--stations", "127.0.0.1:8090"]

// Sends a datagram, and returns what the server logged about it.
fn send(datagram: Str) -> Text {
  since = checkpoint()
  udp_connect_to("station", 8090)
  _ = write_bytes("station", datagram, 100ms)
  since.log_lines().join("\n")
}

test "a station's sequence number is remembered through a power cut" {
  scenarios.run(main, settings: arguments, () => {
    expect send("REPORT north 1 2027-03-01T09:00:00Z 102.5").contains("accepted")
    power_loss()
    start([])
    expect send("REPORT north 1 2027-03-01T09:00:00Z 102.5").contains("repeated")
    expect send("hello").contains("not a report")
  })
}

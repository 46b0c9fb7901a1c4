// How the real server takes the stations' datagrams.
import json
import tasks
import server/scenarios {
  checkpoint, power_loss, send_sigterm, set_disk_fault, start, udp_connect_to, wait, write_bytes,
}
import ./harness { filed_reports, send, send_raw, signed, station_key, trail_lines, with_server }
import ./trail { Entry }

with scenarios

test "a station's sequence number is remembered through a power cut" {
  with_server(() => {
    expect send("REPORT north 1 2027-03-01T09:00:00Z 102.5").contains("accepted")
    power_loss()
    start([])
    expect send("REPORT north 1 2027-03-01T09:00:00Z 102.5").contains("repeated")
    expect send("hello").contains("not a report")
  })
}

test "a garbled report uses up its number" {
  (rest, verdict) = each(
    ("2027-03-01T09:00:00Z", "bad_level"),
    ("2027-03-01T09:00:00Z ERR", "bad_level"),
    ("2027-03-01T09:00:00Z 100 extra", "bad_level"),
    ("yesterday 100", "bad_time"),
    ("", "bad_time"),
  )
  with_server(() => {
    expect send("REPORT north 9 {rest}").contains(verdict)
    expect send("REPORT north 9 2027-03-01T09:00:00Z 100").contains("repeated")
    expect send("REPORT north 10 2027-03-01T09:00:00Z 100").contains("accepted")
    wait(2s)
    expect json.decode<Entry>(trail_lines()[2]).event.value is :report(judged)
      and judged.verdict.name == verdict
  })
}

test "reports that arrive together each get one entry, and only one of each number counts" {
  with_server(() => {
    set_disk_fault(:slow(300ms))  // While the first is saved, the rest queue up into a batch.
    simulate(only: [], () => {
      _ = tasks.map_index(6, i => {
        udp_connect_to("sender {i}", 8091)
        message = "REPORT {["north", "south"][i % 2]} 7 2027-03-01T09:00:00Z {100 + i}"
        write_bytes("sender {i}", signed(message, station_key), 2s)
      })
    })

    set_disk_fault(:ok)
    send_sigterm()
    reports = filed_reports()
    expect reports.filter_map(judged => judged.report.level).sorted()
      == [100, 101, 102, 103, 104, 105]
    expect reports.size == 6 and Set.of(reports.map(judged => judged.sender)).size == 6
    for _, of_station in reports.group_by(judged => judged.report.station) {
      expect of_station.map(judged => judged.verdict) == [:accepted, :repeated, :repeated]
    }
  })
}

test "a report that can't be saved is logged, and the server recovers" {
  with_server(() => {
    set_disk_fault(:full)
    _ = send("REPORT north 1 2027-03-01T09:00:00Z 102.5")
    since = checkpoint()
    wait(10s)
    expect send("REPORT north 2 2027-03-01T09:00:00Z 102.5").contains("may not have been saved")
    set_disk_fault(:ok)
    wait(10s)
    expect send("REPORT north 3 2027-03-01T09:00:00Z 102.5").contains("accepted")
    expect since.exit_codes().is_empty()
  })
}

test "a forged report doesn't count, and doesn't use up the station's numbers" {
  with_server(() => {
    forged = "REPORT north 999 2027-03-01T09:00:00Z 109"
    tampered =
      signed("REPORT north 999 2027-03-01T09:00:00Z 100", station_key).replace(" 100", " 109")
    for datagram in [
      forged[..],
      "{forged} "[..],
      signed(forged, "some other secret key")[..],
      tampered[..],
    ] {
      expect send_raw(datagram).contains("bad signature")
    }

    expect send("REPORT north 1 2027-03-01T09:00:00Z 102.5").contains("accepted")
  })
}

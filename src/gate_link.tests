// How the real server sends its orders, as gates that are played datagram by datagram see it.
import server/scenarios {
  becomes_true, checkpoint, power_loss, run_command, send_sigterm, set_disk_fault, start,
  udp_listen_at, wait, write_file,
}
import ./controller { Controller }
import ./example { example_site, noon, site_json, site_stuck_at }
import ./harness {
  arguments, confirmation, filed_entries, gate_key, gates_reply, lake_at, send, signed, start_at,
  station_key, trail_lines, with_server,
}
import ./units { Flow }

with scenarios

fn order(terms: Str) -> Text { signed("ORDER {terms}", gate_key) }

test "an order is repeated until it's confirmed, and only then comes the next" {
  with_server(() => {
    lake_at(1, "101", stations: ["north", "south"])
    udp_listen_at("gates", 9000)
    first = "1 outlet=10.000 spillway=0.000"
    expect gates_reply("") == order(first)
    for _ in 0..5 {
      expect gates_reply(signed("CONFIRM {first}", station_key)) == order(first)
      expect gates_reply(confirmation("1 outlet=9.000 spillway=0.000")) == order(first)
      expect gates_reply(order(first)) == order(first)
    }

    since = checkpoint()
    expect gates_reply(confirmation(first)) == order("2 outlet=11.000 spillway=0.000")
    expect checkpoint().at - since.at >= 10_000
    expect since.was_logged(`order=2 outflow=11.000 reason="above_target" stations="north,south"`)
    expect trail_lines().count(line => line.contains(`"reply":"silent"`)) == 1
  })
}

test "with a new GATE_KEY, orders are signed with that, and an old confirmation doesn't count" {
  with_server(() => {
    lake_at(1, "101")
    new_key = "the gates' next secret key"
    start(["GATE_KEY={new_key}"])
    udp_listen_at("gates", 9000)
    first = "1 outlet=10.000 spillway=0.000"
    expect gates_reply("") == signed("ORDER {first}", new_key)
    for _ in 0..15 {
      expect gates_reply(confirmation(first)) == signed("ORDER {first}", new_key)
    }

    expect gates_reply(signed("CONFIRM {first}", new_key))
      == signed("ORDER 2 outlet=11.000 spillway=0.000", new_key)
  })
}

test "after a power cut the last order is sent again, and the ramp goes on from it" {
  with_server(() => {
    lake_at(1, "101")
    udp_listen_at("gates", 9000)
    _ = gates_reply("")
    second = "2 outlet=11.000 spillway=0.000"
    expect gates_reply(confirmation("1 outlet=10.000 spillway=0.000")) == order(second)
    power_loss()
    wait(5m)
    start([])
    expect gates_reply("") == order(second)
    expect gates_reply(confirmation(second)) == order("3 outlet=12.000 spillway=0.000")
  })
}

test "a new site file, or one that's refused, keeps the saved order and the stations' numbers" {
  with_server(() => {
    lake_at(5, "101")
    udp_listen_at("gates", 9000)
    _ = gates_reply("")
    second = "2 outlet=11.000 spillway=0.000"
    expect gates_reply(confirmation("1 outlet=10.000 spillway=0.000")) == order(second)
    if each(true, false) { power_loss() } else { send_sigterm() }

    write_file("site.json", site_json.replace("outlet", "sluice"))
    refused = run_command(arguments)
    expect refused.exit_code == 2 and refused.stderr.contains("leaves out a gate that's open")

    write_file("site.json", site_json.replace(`"ramp_per_hour": 360`, `"ramp_per_hour": 180`))
    start_at("100")
    expect gates_reply("") == order(second)
    expect gates_reply(confirmation(second)) == order("3 outlet=11.500 spillway=0.000")
    expect send("REPORT north 5 2027-03-01T09:00:00Z 90").contains("repeated")
    wait(2s)
    expect filed_entries().count(entry => entry.event.value is :start(_)) == 2
  })
}

test "while the disk is failing the gates hold, and afterward the ramp goes on" {
  with_server(() => {
    lake_at(1, "101")
    udp_listen_at("gates", 9000)
    first = "1 outlet=10.000 spillway=0.000"
    expect gates_reply("") == order(first)
    set_disk_fault(each(:full, :error))
    for _ in 0..4 {
      sent = gates_reply(confirmation(first))
      expect sent == order(first) or sent.is_empty()
    }

    set_disk_fault(:ok)
    expect becomes_true(
      1m,
      () => gates_reply(confirmation(first)) == order("2 outlet=11.000 spillway=0.000"),
    )
  })
}

test "a jammed order is sent for one interval, a socket's worth at a time, and then replaced" {
  order = Controller.new(example_site(), 11, noon).order
  (outlet, spillway, running_for, turn): (Flow?, Flow?, Duration, Turn) = each(
    (none, none, 1h, :send(60)),
    (11, none, 1h, :send(60)),
    (10.5, none, 0s, :send(60)),
    (10.5, none, 74s + 999ms, :send(1)),
    (10.5, none, 75s, :replace_at_once),
    (10.5, 0, 15s - 1us, :send(60)),
    (10.5, 0, 15s, :replace_after_silence(60)),
    (10.5, 0, 1h, :replace_after_silence(0)),
  )
  rules = Rules { ..site_stuck_at(outlet, spillway).release, interval_seconds: 75 }
  expect plan_turn(rules, order, running_for) == turn
}

// What the real server shows on the screens. status.tests has the wording of each summary.
import server/scenarios {
  checkpoint, move_clock, power_loss, send_sigterm, set_disk_fault, start, udp_listen_at, wait,
  write_bytes,
}
import ./fake_gates { FakeGates, Fate, Gates, run_gates }
import ./harness { confirmation, gates_reply, lake_at, status_on, with_server }

with scenarios, Gates = FakeGates.new()

test "the screens show the release, its reason, and whether the gates are answering" {
  with_server(() => {
    expect status_on("a").summary.contains("given at the first start")
    lake_at(1, "101", stations: ["north", "south"])
    udp_listen_at("gates", 9000)
    _ = gates_reply("")
    _ = gates_reply(confirmation("1 outlet=10.000 spillway=0.000"))

    status = status_on("a")
    expect status.order.outflow == 11 and status.gates == :awaited and status.decision.level == 101
    expect status.decision.readings.map(reading => reading.station) == ["north", "south"]
    lake_at(2, "102", stations: ["north", "south"])
    wait(6s)
    expect status_on("b").summary
      .starts_with("The gates aren't answering the order for 11.000 m3/s.")
    expect status_on("b").decision.level == 102

    reply = write_bytes("a", "OPEN spillway\nSTATUS\n", 1s)
    expect reply.bytes() == "\{\"error\":\"send STATUS\"}\n" and reply.is_closed()
  })
}

test "while a full disk holds the gates, the screens don't say that the outflow is rising" {
  with_server(() => {
    lake_at(1, "101")
    udp_listen_at("gates", 9000)
    _ = gates_reply("")
    _ = gates_reply(confirmation("1 outlet=10.000 spillway=0.000"))
    set_disk_fault(:full)
    wait(2m)
    summary = status_on("a").summary
    expect not summary.contains("rising") and summary.contains("no decision since 2027-03-01T09:00")
  })
}

test "a shutdown doesn't wait for a screen, or for the gates" {
  with_server(() => {
    _ = status_on("a")
    since = checkpoint()
    send_sigterm()
    expect since.exit_codes() == [0] and checkpoint().at - since.at < 1000
  })
}

// In some of these the controller can go on deciding.
table Trouble             | can_decide: Bool {
  nothing                 | true
  slow_gates              | true
  silent_gates            | true
  slow_disk               | true
  full_disk               | false
  failing_disk            | false
  power_cut               | false
  power_cut_and_date_lost | false
}

fn suffer(trouble: Trouble) {
  match trouble {
    :nothing => {}
    :slow_gates => Gates.set_fates([Fate { moves_for: 20_000, confirms_after: [4000] }])
    :silent_gates => Gates.set_fates([Fate { is_lost: true }])
    :slow_disk => set_disk_fault(:slow(1s))
    :full_disk => set_disk_fault(:full)
    :failing_disk => set_disk_fault(:error)
    :power_cut | :power_cut_and_date_lost => power_loss()
  }

  wait(1m)
  if trouble is :power_cut_and_date_lost { move_clock(-24h) }
  if trouble is :power_cut | :power_cut_and_date_lost { start([]) }
}

// Whatever has gone wrong, the operators aren't told of a level that the lake has long left.
test "the screens give the lake's level when the controller is deciding, and only then" {
  trouble = each(Trouble.all)
  with_server(beside: run_gates, () => {
    lake_at(1, "101")
    wait(12s)
    lake_at(2, "102")
    suffer(trouble)

    for _ in 0..(if trouble.can_decide { 10 } else { 2 }) {
      reply = write_bytes("screen", "STATUS\n", 5s).bytes().utf8_lossy()
      if trouble.can_decide {
        expect reply.contains("The lake is at 102.000 m")
      } else {
        expect not reply.contains("The lake is at") and not reply.contains("rising")
        expect reply.contains(
          if trouble is :failing_disk { "can't be read" } else { "no decision" }
        )
      }

      wait(3s)
    }
  })
}

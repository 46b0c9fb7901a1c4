// The rules as the river sees them. Fake gates obey the real server, and their history is checked
// at every step, while stations send late, repeated and out-of-order reports.
import sim
import test_peers
import time
import server/scenarios {
  becomes_true, checkpoint, kill, move_clock, power_loss, program_is_running, send_sigterm,
  set_disk_fault, start, udp_connect_to, wait, write_bytes,
}
import ./example { stuck_site }
import ./fake_gates { ArrivalMs, DelayMs, FakeGates, Fate, Gates, outflows, with_dam }
import ./harness {
  filed_orders, filed_reasons, filed_reports, restart, signed, station_key, status_on,
}

with scenarios, Gates = FakeGates.new()

// Each of two stations measures `level`, and its report arrives once after each delay.
data Measurement { sequence: Int, second: Int, level: Text, delays: List<Int> = [0] }

// Seconds count from this call, which lasts until the last report has arrived.
fn play(script: [Measurement]) {
  began = checkpoint().at
  var network = test_peers.new_schedule<Text>(1)
  for each in script {
    measured_at = time.format(Moment.from_ms(began + each.second * 1000))
    for station in ["north", "south"] {
      datagram = signed("REPORT {station} {each.sequence} {measured_at} {each.level}", station_key)
      for delay in each.delays { network.push(each.second + delay, datagram) }
    }
  }

  udp_connect_to("stations", 8091)
  var now = 0
  while network.pop_soonest() is some((second, datagram)) {
    wait(1s * (second - now))
    now = second
    _ = write_bytes("stations", datagram, 1ms)
  }
}

test "late, repeated and out-of-order reports of a flood don't move the gates" {
  with_dam(() => {
    play([
      Measurement { sequence: 1, second: 0, level: "105", delays: [5, 25] },
      Measurement { sequence: 2, second: 2, level: "100", delays: [0, 0, 12] },
      Measurement { sequence: 2, second: 15, level: "105" },
      Measurement { sequence: 3, second: 1, level: "105", delays: [30] },
    ])
    wait(30s)
    expect outflows() == [10_000]
    expect filed_reports().size == 14

    play([Measurement { sequence: 4, second: 0, level: "100.05" }])
    wait(40s)
    expect outflows() == [10_000, 11_000, 12_000]
  })
}

test "a change of date and quick restarts don't hurry the ramp" {
  with_dam(() => {
    play([Measurement { sequence: 1, second: 0, level: "90" }])
    for jump in [2m, -2m, 1m, 1m] {
      wait(12s)
      move_clock(jump)
      power_loss()
      start([])
    }

    wait(1m)
    expect outflows() == [10_000, 9000, 8000, 7000, 6000, 5000]
  })
}

test "slow gates, and confirmations that are lost, late or repeated, don't hurry the ramp" {
  fates: List<Fate> = each(
    [Fate { moves_for: 3000 }],
    [Fate { moves_for: 12_000 }, Fate {}],
    [Fate { arrives_after: 12_000 }, Fate {}],
    [Fate { confirms_after: [0, 500, 10_500] }],
    [Fate { confirms_after: [5500] }],
    [Fate { confirms_after: [4998] }],
    [Fate { confirms_after: [12_000] }, Fate { is_lost: true }, Fate { confirms_after: [4000] }],
    [Fate { is_lost: true }, Fate { is_lost: true }, Fate { moves_for: 900 }],
  )
  with_dam(() => {
    Gates.set_fates(fates)
    play([Measurement { sequence: 1, second: 0, level: "100.1" }])
    wait(2m)
    expect outflows() == [10_000, 11_000, 12_000, 13_000, 14_000]
  })
}

test "gates that keep to the protocol get to the wanted outflow, however slow they always are" (
  arrives_after: DelayMs,
  moves_for: DelayMs,
  confirms_after: DelayMs,
) {
  set_time_limit(120s)
  Gates.set_fates([Fate { arrives_after, moves_for, confirms_after: [confirms_after] }])
  with_dam(() => {
    play([Measurement { sequence: 1, second: 0, level: "100.05" }])
    expect becomes_true(6m, () => outflows() == [10_000, 11_000, 12_000])
  })
}

// Runs the scene from a start that says the spillway is stuck shut. Order 2, for 13, has been sent
// once before that, and each copy meets `fate`.
fn with_jammed_rise(fate: Fate, scene: fn()) {
  with_dam(initial_outflow: "12", () => {
    play([Measurement { sequence: 1, second: 0, level: "109" }])
    wait(2s)
    Gates.set_fates([fate])
    wait(8500ms)
    kill()
    expect Gates.all_sent().size == 2
    Gates.set_jams([("spillway", 0)])
    restart(stuck_site(spillway: "0"))
    scene()
  })
}

test "a jammed order that's slow to arrive is replaced a full interval after the gates get it" {
  with_jammed_rise(Fate { arrives_after: 8000 }, () => {
    wait(9500ms)
    Gates.set_fates([])
    wait(130s)
    expect outflows() == [12_000, 13_000, 12_000]
  })
}

test "a replacement waits for the last copy of a jammed order, however late, or even if it's lost" {
  last =
    each(Fate { arrives_after: 50_000 }, Fate { arrives_after: 59_900 }, Fate { is_lost: true })
  with_jammed_rise(Fate { is_lost: true }, () => {
    wait(8500ms)
    Gates.set_fates([last])
    received = Gates.received_count()
    wait(1s)
    Gates.set_fates([])
    wait(1m)
    expect Gates.received_count() == received + 1
    wait(70s)
    expect outflows() == if last.is_lost { [12_000, 12_000] } else { [12_000, 13_000, 12_000] }
  })
}

test "whichever copies of a jammed order are late or lost, its replacement is safe and on time" (
  delays: [ArrivalMs?; 10],
) {
  set_time_limit(120s)
  with_jammed_rise(Fate { is_lost: true }, () => {
    Gates.set_fates(delays.map(delay => Fate {
      is_lost: delay is none,
      arrives_after: delay else 0,
    }))

    wait(1m)
    Gates.set_fates([])
    wait(80s)
    expect Gates.all_moves().last() is some(last) and last.number == 3 and last.outflow() == 12_000
  })
}

test "a replacement with the same total may reach gates that are still moving" {
  with_dam(initial_outflow: "11", () => {
    play([Measurement { sequence: 1, second: 0, level: "109" }])
    wait(2s)
    Gates.set_fates([Fate { moves_for: 20_000 }])
    wait(8500ms)
    kill()
    Gates.set_jams([("outlet", 11_000)])
    restart(stuck_site(outlet: "11"))
    wait(11s)
    expect outflows() == [11_000, 12_000, 12_000]
  })
}

table Interruption {
  kill
  power_loss
  shutdown
  full_disk
  failing_disk
  later_date
}

fn suffer(interruption: Interruption) {
  since = checkpoint()
  match interruption {
    :kill => kill()
    :power_loss => power_loss()
    :shutdown => {
      send_sigterm()
      expect since.exit_codes() == [0] and checkpoint().at - since.at < 1000
    }
    :full_disk | :failing_disk => {
      set_disk_fault(if interruption is :full_disk { :full } else { :error })
      wait(12s)
      set_disk_fault(:ok)
    }
    :later_date => move_clock(1h)
  }

  if not program_is_running() { start([]) }
}

test "nothing that interrupts a replacement's wait cuts it short" {
  (interruption, after) = (each(Interruption.all), each(15s, 78s))
  with_jammed_rise(Fate { is_lost: true }, () => {
    wait(after)
    Gates.set_fates([Fate { arrives_after: 59_900 }])
    suffer(interruption)
    wait(40s)
    Gates.set_fates([])
    wait(100s)
    expect Gates.all_moves().last() is some(last) and last.number == 3 and last.outflow() == 12_000
  })
}

test "the screens keep up with the lake while a replacement waits" {
  with_jammed_rise(Fate { is_lost: true }, () => {
    wait(1m)
    play([Measurement { sequence: 2, second: 0, level: "108" }])
    wait(6s)
    status = status_on()
    expect status.order.number == 2 and status.gates is :silent
    expect status.decision.level == 108 and not status.is_out_of_date
  })
}

test "a jammed order that's confirmed during the wait isn't replaced" {
  with_jammed_rise(Fate { arrives_after: 40_000 }, () => {
    wait(30s)
    Gates.set_jams([])
    Gates.set_fates([])
    wait(30s)
    expect outflows() == [12_000, 13_000, 12_000]
    wait(80s)
    expect filed_reasons() == [:first_start, :above_target, :above_target]
  })
}

test "whatever fails, the river is safe and the trail has all that happened" {
  set_time_limit(120s)
  with_dam(() => {
    since = checkpoint()
    simulate(() => {
      play([
        Measurement { sequence: 1, second: 0, level: "105", delays: [0, 13] },
        Measurement { sequence: 2, second: 12, level: "95", delays: [0, 2] },
      ])
      wait(8s)
    })

    // The controller still works, and a report that counted once never counts again.
    play([
      Measurement { sequence: 2, second: 0, level: "95" },
      Measurement { sequence: 3, second: 0, level: "105" },
    ])
    wait(30s)
    power_loss()
    start([])
    wait(2s)

    orders = filed_orders().map(ordered => ordered.order)
    for move in Gates.all_moves() {
      expect orders.any(each => each.number == move.number and each.outflow.units == move.outflow())
    }

    accepted = filed_reports()
      .filter(judged => judged.verdict is :accepted)
      .map(judged => (judged.report.station, judged.report.sequence))
    expect Set.of(accepted).size == accepted.size
    logged = since.log_lines().filter(line => line.contains("report accepted"))
    expect 2 <= logged.size <= accepted.size
    for line in logged {
      expect accepted.any(
        ((station, sequence)) => line.contains("\"{station}\" sequence={sequence}")
      )
    }

    expect outflows().last_items(2) is [before, after] and after == before + 1000
  })
}

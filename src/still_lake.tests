// Follows the example site with a deadband, order by order, as the gates and the screens see it.
import sim
import server/scenarios { becomes_true, close, kill, start, wait }
import ./fake_gates { FakeGates, Gates, has_kept_to, run_gates }
import ./harness {
  command, filed_entries, flat_site, lake_at, release_text, status_on, time_in, with_server,
}
import ./status { Status }

with scenarios, Gates = FakeGates.new()

fn with_dam(deadband: Str? = "0.4", initial_outflow: Str = "10", scene: fn()) {
  with_server(
    site: flat_site(deadband: deadband),
    initial_outflow: initial_outflow,
    beside: run_gates,
    () => {
      always(() => has_kept_to(minimum_flow: 5000, ramp_per_hour: 360_000), scene)
    },
  )
}

fn screen() -> Status {
  status = status_on("screen")
  close("screen")
  status
}

// Each order after the first. The gates have had them all.
fn story() -> List<Text> {
  orders = filed_entries().filter_map(entry => match entry.event.value {
    :order(ordered) => ordered
    else => none
  })

  expect Gates.all_moves().map(move => move.outflow())
    == orders.map(each => Int(each.order.outflow.units))
  orders[1..].map(each => "{each.order.outflow} {each.decision.reason.name}")
}

fn expect_held_from(wanted: Str) {
  status = screen()
  expect "{status.decision.wanted}" == wanted
  expect status.summary.contains("{wanted} that's wanted is within the deadband")
  expect not status.summary.contains("rising") and not status.summary.contains("falling")
}

test "ripple on a still lake doesn't move the gates" {
  with_dam(() => {
    lake_at(1, "100.010")
    expect_held_from("10.400")
    lake_at(2, "99.990")
    expect_held_from("9.600")
    expect story() == []
  })
}

test "a change beyond the deadband is ordered in full, and the band then counts from there" {
  with_dam(() => {
    lake_at(1, "100.011")
    expect story() == ["10.440 above_target"]
    lake_at(2, "100.001")
    expect story() == ["10.440 above_target"]
    lake_at(3, "100.000")
    expect story() == ["10.440 above_target", "10.000 on_target"]
  })
}

test "holding saves up no ramp, and a ramp ends within the deadband, even after a restart" {
  with_dam(() => {
    lake_at(1, "100.010", lasts: 1m)
    lake_at(2, "100.060", lasts: 1m)
    expect story() == ["11.000 above_target", "12.000 above_target"]
    expect_held_from("12.400")

    kill()
    received = Gates.received_count()
    start([])
    expect becomes_true(2s, () => Gates.received_count() > received)
    wait(35s)
    expect story() == ["11.000 above_target", "12.000 above_target"]
    expect_held_from("12.400")
  })
}

test "a manual release is followed exactly, and the deadband holds again after it" {
  with_dam(() => {
    lake_at(1, "100.000")
    expect command(release_text("ann 1", "10.1 Fish count")) == "accepted"
    wait(25s)
    expect story() == ["10.100 manual"]
    expect command("AUTO ann 2 {time_in(0s)} Counted") == "accepted"
    wait(35s)
    expect_held_from("10.000")
    expect story() == ["10.100 manual"]
  })
}

test "the deadband doesn't stop the last bit of a fall to the minimum or a rise to the maximum" {
  (outflow, level, order) =
    each(("5.3", "95", "5.000 below_target"), ("149.7", "109", "150.000 above_target"))
  with_dam(initial_outflow: outflow, () => {
    lake_at(1, level)
    expect story() == [order]
  })
}

test "with no deadband, the smallest change is ordered" {
  deadband: Str? = each(none, "0")
  with_dam(deadband: deadband, () => {
    lake_at(1, "100.001")
    expect story() == ["10.040 above_target"]
  })
}

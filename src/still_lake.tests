// Follows the example site with a deadband, order by order, as the gates and the screens see it.
import server/scenarios { becomes_true, close, kill, start, wait, write_file }
import ./example { flat_site, stuck_site }
import ./fake_gates { FakeGates, Gates, story, with_dam }
import ./harness { command, lake_at, release_text, status_on, time_in }

with scenarios, Gates = FakeGates.new()

fn banded_site() -> Text { flat_site(deadband: "0.4") }

fn expect_held_from(wanted: Str) {
  status = status_on("screen")
  close("screen")  // The server would close it before the next look.
  expect "{status.decision.wanted}" == wanted
  expect status.summary.contains("{wanted} that's wanted is within the deadband")
  expect not status.summary.contains("rising") and not status.summary.contains("falling")
}

test "ripple on a still lake doesn't move the gates" {
  with_dam(banded_site(), () => {
    lake_at(1, "100.010", lasts: 35s)
    expect_held_from("10.400")
    lake_at(2, "99.990", lasts: 35s)
    expect_held_from("9.600")
    expect story() == []
  })
}

test "a change beyond the deadband is ordered in full, and the band then counts from there" {
  with_dam(banded_site(), () => {
    lake_at(1, "100.011", lasts: 35s)
    expect story() == ["10.440 above_target"]
    lake_at(2, "100.001", lasts: 35s)
    expect story() == ["10.440 above_target"]
    lake_at(3, "100.000", lasts: 35s)
    expect story() == ["10.440 above_target", "10.000 on_target"]
  })
}

test "holding saves up no ramp, and a ramp ends within the deadband, even after a restart" {
  with_dam(banded_site(), () => {
    lake_at(1, "100.010", lasts: 1m)
    lake_at(2, "100.060", lasts: 1m)
    expect story() == ["11.000 above_target", "12.000 above_target"]
    expect_held_from("12.400")

    kill()
    received = Gates.received_count()
    start([])
    expect becomes_true(2s, () => Gates.received_count() > received)
    wait(35s)
    expect story() == ["11.000 above_target", "12.000 above_target"]
    expect_held_from("12.400")
  })
}

test "a manual release is followed exactly, and the deadband holds again after it" {
  with_dam(banded_site(), () => {
    lake_at(1, "100.000", lasts: 35s)
    expect command(release_text("ann 1", "10.1 Fish count")) == "accepted"
    wait(25s)
    expect story() == ["10.100 manual ann 1"]
    expect command("AUTO ann 2 {time_in(0s)} Counted") == "accepted"
    wait(35s)
    expect_held_from("10.000")
    expect story() == ["10.100 manual ann 1", "auto"]
  })
}

test "the deadband doesn't stop the last bit of a fall to the minimum or a rise to the maximum" {
  (outflow, level, order) =
    each(("5.3", "95", "5.000 below_target"), ("149.7", "109", "150.000 above_target"))
  with_dam(banded_site(), initial_outflow: outflow, () => {
    lake_at(1, level, lasts: 35s)
    expect story() == [order]
  })
}

test "the deadband doesn't hold the outflow above a lowered maximum" {
  (maximum, level, orders): (Text, Text?, List<Text>) = each(
    ("147.7", "109", ["149.000 above_target", "148.000 above_target", "147.700 above_target"]),
    ("149.8", "109", ["149.800 above_target"]),
    ("149.8", none, ["149.800 no_trusted_level"]),
  )
  with_dam(banded_site(), initial_outflow: "150", () => {
    if level is some(reported) { lake_at(1, reported, lasts: 35s) }
    write_file(
      "site.json",
      banded_site().replace(`"maximum_flow": 150`, `"maximum_flow": ` + maximum),
    )
    start([])
    wait(55s)
    expect story() == orders
  })
}

test "the deadband doesn't stop a rise to the most that a stuck gate allows, if that's wanted" {
  (level, last): (Text, List<Text>) =
    each(("109", ["12.000 above_target"]), ("101", ["12.000 above_target"]), ("100.049", []))
  with_dam(stuck_site(banded_site(), spillway: "0"), initial_outflow: "9.7", () => {
    lake_at(1, level, lasts: 55s)
    expect story() == ["10.700 above_target", "11.700 above_target"] + last
    if last.is_empty() { expect_held_from("11.960") }
  })
}

test "the deadband doesn't stop a fall to the least that a stuck gate allows" {
  with_dam(stuck_site(banded_site(), outlet: "7"), initial_outflow: "9.3", () => {
    lake_at(1, "95", lasts: 55s)
    expect story() == ["8.300 below_target", "7.300 below_target", "7.000 below_target"]
  })
}

test "with no deadband, the smallest change is ordered" {
  deadband: Str? = each(none, "0")
  with_dam(flat_site(deadband: deadband), () => {
    lake_at(1, "100.001", lasts: 35s)
    expect story() == ["10.040 above_target"]
  })
}

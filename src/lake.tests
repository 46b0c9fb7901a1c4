// Follows the orders on the example site as the target moves, and as the level is lost.
import time
import server/scenarios { checkpoint, move_clock, wait }
import ./example { flat_site, site_listing }
import ./fake_gates { FakeGates, Gates, outflows, run_gates, story, with_dam }
import ./harness { filed_orders, lake_at, send, start_at, status_on, time_in, with_new_site }

with scenarios, Gates = FakeGates.new()

test "the target moves on at midnight UTC, and the outflow follows it" {
  with_new_site(site_listing(["ann"]), beside: run_gates, () => {
    evening = time.parse("2027-04-16T23:59:00Z") else panic("that's a time")
    move_clock(evening - Moment.from_ms(checkpoint().at))
    start_at("10")
    lake_at(1, "102", lasts: 55s)
    before = status_on().decision
    expect before.target == 102 and before.reason is :on_target and outflows() == [10_000]

    wait(45s)
    expect status_on().decision.target == 102.043 and outflows() == [10_000, 9000, 8280]
    expect filed_orders(["2027-04-16", "2027-04-17"]).map(ordered => ordered.decision.reason)
      == [:first_start, :below_target, :below_target]
  })
}

test "when every gauge reads too high, the last good readings count until they're too old" {
  with_dam(flat_site().replace(`"max_age_seconds": 600`, `"max_age_seconds": 25`), () => {
    lake_at(1, "109")
    for sequence in 2..=12 {
      wait(5s)
      for station in ["north", "south", "east"] {
        expect send("REPORT {station} {sequence} {time_in(0s)} 110.001").contains("bad_level")
      }
    }

    expect story() == ["11.000 above_target", "12.000 above_target"]
    expect status_on().decision.reason is :no_trusted_level
  })
}

// Follows manual releases on the example site, order by order, as the gates and the trail see them.
import server/scenarios { kill, power_loss, start, wait }
import ./example { flat_site, site_listing, stuck_site }
import ./fake_gates { FakeGates, Fate, Gates, outflows, story, wait_for_order, with_dam }
import ./harness { command, lake_at, release_text, restart, status_on, time_in }

with scenarios, Gates = FakeGates.new()

test "a release is ramped to whatever the lake does, until another operator ends it for good" {
  with_dam(site_listing(), () => {
    text = release_text("ann 1", "12.5 Storm due")
    expect command(text) == "accepted"
    expect status_on().manual is some(shown)
      and shown.operator == "ann"
      and shown.flow == 12.5
      and shown.reason == "Storm due"
    wait_for_order(4)
    expect Gates.all_moves()[3].flows == [("outlet", 12_000), ("spillway", 500)]
    lake_at(1, "95")
    wait(30s)
    expect story() == ["11.000 manual ann 1", "12.000 manual ann 1", "12.500 manual ann 1"]
    expect status_on("screen").summary.contains("The lake calls for 5.000")

    expect command(text, "later") == "old_number"
    expect command("AUTO bob 1 {time_in(0s)} Storm passed", "later") == "accepted"
    wait_for_order(5)
    expect story()[3..] == ["auto", "11.500 below_target"]
    expect command("AUTO bob 2 {time_in(0s)} Storm passed", "later") == "not_manual"
    restart()
    expect command(text, "restarted") == "old_number" and status_on("restarted").manual is none
  })
}

test "a release holds back a flood until its UNTIL, which may pass while the server is down" {
  is_killed = each(false, true)
  with_dam(site_listing(), () => {
    expect command(release_text("ann 1", "10 Rescue downstream", lasts: 25s)) == "accepted"
    lake_at(1, "109")
    if is_killed { kill() }
    wait(25s)
    expect outflows() == [10_000]
    if is_killed { start([]) }
    wait_for_order(2)
    expect story() == ["expired", "11.000 above_target"]
  })
}

test "a release that ends before the next decision is accepted, and moves nothing" {
  with_dam(flat_site(), () => {
    lake_at(1, "100")
    expect command(release_text("ann 1", "40 Flush", lasts: 3s)) == "accepted"
    wait(35s)
    expect story() == ["expired"]
  })
}

test "a release survives a restart, but not one that leaves out its operator" {
  with_dam(site_listing(), () => {
    text = release_text("ann 1", "20 Storm due")
    expect command(text) == "accepted"
    wait_for_order(3)
    if each(true, false) { kill() } else { power_loss() }
    received = Gates.received_count()
    start([])
    wait(2s)
    expect Gates.received_count() > received and outflows().size == 3  // It's sent again.
    wait_for_order(4)

    restart(site_listing(["bob"]))
    expect command(release_text("ann 2", "20 Storm due"), "unlisted") == "unsigned"
    wait(30s)
    restart(site_listing())
    expect command(text, "listed") == "old_number" and status_on("listed").manual is none
    wait(30s)
    expect story()
      == ["11.000 manual ann 1", "12.000 manual ann 1", "13.000 manual ann 1", "operator_removed"]
  })
}

test "a release goes as far as a stuck gate, and then a new maximum, allow" {
  with_dam(stuck_site(site_listing(), spillway: "0"), () => {
    expect command(release_text("ann 1", "40 Storm due")) == "accepted"
    wait(45s)
    expect outflows() == [10_000, 11_000, 12_000] and status_on().decision.wanted == 12
    expect status_on().summary
      .contains("The spillway is stuck at 0.000 m3/s. That's holding the outflow back from 40.000")

    restart(site_listing().replace(`"maximum_flow": 150`, `"maximum_flow": 13`))
    wait(45s)
    expect story()[2..] == ["13.000 manual ann 1"]
    expect status_on("restarted").summary.contains("The maximum flow limits that to 13.000")
  })
}

test "a second release doesn't hurry gates that haven't confirmed the first one's order" {
  with_dam(site_listing(), () => {
    expect command(release_text("ann 1", "20 Storm due")) == "accepted"
    wait(3s)
    Gates.set_fates([Fate { confirms_after: [] }])
    wait_for_order(2)
    expect command(release_text("bob 1", "8 Rescue downstream")) == "accepted"
    expect status_on().manual?.operator == "bob"
    wait(30s)
    expect outflows() == [10_000, 11_000]

    Gates.set_fates([])
    wait(10s)
    expect outflows() == [10_000, 11_000]
    wait_for_order(3)
    expect story() == ["11.000 manual ann 1", "10.000 manual bob 1"]
  })
}

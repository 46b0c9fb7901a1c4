// The site files that the server refuses.
import server/scenarios { run_command }
import ./example { flat_site, site_json }
import ./harness { arguments, with_new_site }

with scenarios

test "a site file that makes no sense is refused, with the reason" {
  (good, bad, reason) = each(
    (`"south"`, `"north"`, "a station is listed twice"),
    (`"south"`, `"south bay"`, "letters, digits"),
    (`"lowest_level": 90`, `"lowest_level": 120`, "must be below highest_level"),
    (`"max_age_seconds"`, `"max_age"`, "max_age"),
    (`"quorum": 2`, `"quorum": 4`, "quorum must be"),
    (`"month": 9`, `"month": 6`, "must be in date order"),
    (`"day": 15`, `"day": 31`, "no such day"),
    (`"level": 104`, `"level": 1040`, "must lie between"),
    (`"minimum_flow": 5`, `"minimum_flow": 11`, "normal_flow must be"),
    (`"capacity": 200`, `"capacity": 100`, "the gates can't pass"),
    (`"capacity": 12`, `"capacity": 12, "stuck_at": 12.001`, "stuck_at can't be more"),
    (`"capacity": 12`, `"capacity": 12, "stuck_at": -0.001`, "stuck_at"),
    (`"capacity": 200`, `"capacity": 200, "stuck_at": 150.001`, "more than maximum_flow"),
    (`"spillway"`, `"outlet"`, "a gate is listed twice"),
    (`"ramp_per_hour": 360`, `"ramp_per_hour": 0.3`, "could never move"),
    (`"minimum_flow"`, `"deadband": -1, "minimum_flow"`, "deadband"),
    (`"minimum_flow"`, `"deadband": 0.0001, "minimum_flow"`, "deadband"),
  )
  with_new_site(site_json.replace(good, bad), variables: [], () => {
    outcome = run_command(arguments)
    expect outcome.exit_code == 2 and outcome.stderr.contains(reason)
  })
}

test "a site file with 101 gates is refused" {
  more = List.filled_by(99, i => `{"name": "gate` + "{i}" + `", "capacity": 1}, `).join("")
  with_new_site(flat_site().replace(`"gates": [`, `"gates": [` + more), () => {
    outcome = run_command("{arguments} --initial-outflow 10")
    expect outcome.exit_code == 2 and outcome.stderr.contains("there must be 1 to 100 gates")
  })
}

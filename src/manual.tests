import ./example { example_site, noon }
import ./instruction { Mode, Request }

fn Manual.hear(
  edit self,
  operator: Name,
  number: u64?,
  mode: Mode?,
  sent: Moment = noon,
) -> Verdict {
  request = mode.map(asked => Request { sent, mode: asked, reason: "Storm due" })
  @obey(example_site(["ann", "bob"]), Instruction { operator, number, request, text: "" }, noon)
}

test "a release's times and flow may reach their limits, but not pass them" {
  (sent, until, flow, verdict): (Duration, Duration, units.CubicMetersPerSecond, Verdict) = each(
    (-60s, 1us, 5, :accepted),
    (60s, 72h, 150, :accepted),
    (-60s - 1us, 1h, 10, :bad_time),
    (60s + 1us, 1h, 10, :bad_time),
    (0s, 0s, 10, :bad_time),
    (0s, 72h + 1us, 10, :bad_time),
    (0s, 24h * 365 * 7000, 0, :bad_time),
    (0s, 1h, 4.999, :bad_flow),
    (0s, 1h, 150.001, :bad_flow),
    (0s, 1h, -10, :bad_flow),
    (0s, 1h, 2_000_000, :bad_flow),
  )
  var manual = Manual.new()
  expect manual.hear("ann", 0, :manual(noon + until, flow), noon + sent) == verdict
  expect (manual.release is not none) == (verdict is :accepted)
  expect manual.hear("ann", 0, :manual(noon + 1h, 10)) is :old_number
}

test "an old number comes before any other fault, and each operator has their own numbers" {
  var manual = Manual.new()
  expect manual.hear("ann", 5, none) is :malformed
  expect manual.hear("ann", each(5, 4), none) is :old_number
  expect manual.hear("ann", none, :manual(noon + 1h, 10)) is :malformed
  expect manual.hear("bob", 1, :auto, noon - 2m) is :bad_time
  expect manual.hear("bob", 2, :auto) is :not_manual
  expect manual.hear("eve", 9, :manual(noon + 1h, 10)) is :unsigned
  expect manual.release is none
}

test "any operator can replace or end a release, but not by a refused command" {
  var manual = Manual.new()
  _ = manual.hear("ann", 1, :manual(noon + 2h, 20))
  _ = manual.hear("bob", 1, :manual(noon + 1h, 8))
  _ = manual.hear("ann", 2, :manual(noon + 1h, 0))
  _ = manual.hear("ann", 3, :auto, noon - 2m)
  expect manual.release
    == Release { operator: "bob", number: 1, flow: 8, until: noon + 1h, reason: "Storm due" }
  expect manual.hear("ann", 4, :auto) is :accepted and manual.release is none
}

test "a release lapses at its UNTIL or with its operator, and only once" {
  (operators, after, cause): (List<Name>, Duration, Cause?) = each(
    (["ann"], 1h - 1us, none),
    (["ann"], 1h, :expired),
    (["bob"], 0s, :operator_removed),
    ([], 1h, :expired),
  )
  var manual = Manual.new()
  _ = manual.hear("ann", 1, :manual(noon + 1h, 20))
  expect manual.end_if_lapsed(example_site(operators), noon + after)?.cause == cause
  expect manual.end_if_lapsed(example_site(operators), noon + after) is none
  expect (manual.in_force(noon) is none) == (cause is not none)
}

import json
import ./example { example_site, noon, site_json }
import ./units { Name }

fn start_listing(operators: List<Name>) -> Action { :start(example_site(operators), 10) }

fn command(message: Str) -> Action {
  :obey("192.0.2.1", instruction.parse(message) else panic("it's a command"))
}

// Returns a word for each entry that the action adds.
fn State.run(edit self, after: Duration, action: Action) -> List<Text> {
  @execute(Command { at: noon + after, action }).map(entry => match entry.event.value {
    :command(commanded) => Text(commanded.verdict.name)
    :manual_ended(ended) => Text(ended.cause.name)
    :order(ordered) => Text(ordered.decision.reason.name)
    :start(_) => "start"
    else => "other"
  })
}

// Ann has released 20 for an hour from noon, and the gates are ready for an order.
fn released() -> State {
  var state = State.new()
  _ = state.run(0s, start_listing(["ann", "bob"]))
  _ = state.run(0s, :note_reply(1, :confirmed))
  expect state.run(0s, command("RELEASE ann 1 2027-01-15T08:00:00Z 2027-01-15T09:00:00Z 20 Storm"))
    == ["accepted"]
  state
}

test "whatever comes first after UNTIL ends the release, and an earlier date doesn't undo that" {
  (action, entries): (Action, List<Text>) = each(
    (:decide(10s), ["expired"]),
    (:check_disk, ["expired"]),
    (command("AUTO bob 1 2027-01-15T09:00:00Z Passed"), ["expired", "not_manual"]),
    (start_listing(["ann"]), ["start", "expired"]),
    (start_listing([]), ["start", "expired"]),
  )
  var state = released()
  expect state.run(1h, action) == entries
  expect state.run(0s, start_listing(["ann"])) == ["start"]
  expect state.run(0s, :decide(10s)) == []
}

test "a release that follows an expired one has the old one's end before it" {
  var state = released()
  next = command("RELEASE bob 1 2027-01-15T09:00:00Z 2027-01-15T10:00:00Z 8 Rescue")
  expect state.run(1h, next) == ["expired", "accepted"]
  expect state.run(1h, :decide(10s)) == ["manual"]
}

test "a start that's refused doesn't end a release, even as it files the trail" {
  var state = released()
  site = json.decode<Site>(site_json.replace("outlet", "sluice"))
  after = each(0s, 1h)
  expect state.run(after, :start(site, none)) fails _
  expect state.run(after, :mark_filed(99)) == []
  expect state.run(0s, :decide(10s)) == ["manual"]
}

test "the trail says who ended a release, and which one it was" {
  var state = released()
  action = command("AUTO bob 1 2027-01-15T08:00:00Z Storm passed")
  expect state.execute(Command { at: noon, action }).map(entry => json.encode(entry)) == [
    `{"event":"command","number":5,"at":"2027-01-15T08:00:00.000Z","sender":"192.0.2.1",`
      + `"operator":"bob","text":"AUTO bob 1 2027-01-15T08:00:00Z Storm passed","verdict":"accepted"}`,
    `{"event":"manual_ended","number":6,"at":"2027-01-15T08:00:00.000Z","cause":"auto","manual":`
      + `{"operator":"ann","number":1,"flow":20.000,"until":"2027-01-15T09:00:00.000Z","reason":"Storm"}}`,
  ]
}

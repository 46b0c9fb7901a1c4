// The server only starts if each operator has a key of their own.
import server/scenarios { checkpoint }
import ./example { site_listing }
import ./harness { gate_key, key_of, start_at, station_key, with_new_site }

with scenarios

const link_keys: List<Text> = ["STATION_KEY={station_key}", "GATE_KEY={gate_key}"]

// Starts the server with these variables, and expects it to run unless there's a `refusal`.
fn expect_start(operators: [Text], variables: [Text], refusal: Str? = none) {
  with_new_site(site_listing(operators), variables: link_keys + variables, () => {
    since = checkpoint()
    start_at("10")
    expect since.exit_codes() == if refusal is none { [] } else { [2] }
    if refusal is some(reason) { expect since.was_logged(reason) }
  })
}

test "an operator's key can't be missing, short or the same as any other" {
  bobs = "OPERATOR_KEY_bob={key_of("bob")}"
  (anns, refusal) = each(
    (Text("OPERATOR_KEY_eve={key_of("ann")}"), "isn't set"),
    ("OPERATOR_KEY_ann=fifteen bytes..", "at least 16 bytes"),
    ("OPERATOR_KEY_ann={key_of("bob")}", "must differ"),
    ("OPERATOR_KEY_ann={key_of("bob")}\u{0}", "must differ"),
    ("OPERATOR_KEY_ann={gate_key}", "must differ"),
    ("OPERATOR_KEY_ann={station_key}", "must differ"),
  )
  expect_start(["ann", "bob"], [anns, bobs], refusal)
}

test "an operator's key can't be written as another is, even if that one is in hex" {
  written = "hex:" + "ab".repeat(16)
  expect_start(["ann"], ["GATE_KEY={written}", "OPERATOR_KEY_ann={written}"], "must differ")
}

test "a hyphen in an operator's name is an underscore in the name of their key" {
  expect_start(["Jo-ann"], ["OPERATOR_KEY_Jo_ann=sixteen bytes..."])
}

test "a site lists up to 50 operators, each once" {
  names = List.filled_by(51, i => "operator{i}")
  variables = names.map(name => "OPERATOR_KEY_{name}={key_of(name)}")
  match each(0..3) {
    0 => expect_start(names[..50], variables)
    1 => expect_start(names, variables, "more than 50 operators")
    else => expect_start([names[0], names[0]], variables, "an operator is listed twice")
  }
}

// The server only starts if the stations, the gates and each operator have keys of their own.
import server/scenarios { checkpoint, program_is_running, run_command, udp_listen_at }
import ./example { site_listing }
import ./harness {
  arguments, gate_key, gates_reply, key_of, send_raw, start_at, station_key, with_new_site,
}

with scenarios

test "the server doesn't start without its keys" {
  with_new_site(variables: [], () => {
    outcome = run_command(arguments)
    expect outcome.exit_code == 2 and outcome.stderr.contains("STATION_KEY")
  })
}

test "the server doesn't start if the stations have the gates' key" {
  with_new_site(variables: ["STATION_KEY={gate_key}", "GATE_KEY={gate_key}"], () => {
    outcome = run_command(arguments)
    expect outcome.exit_code == 2 and outcome.stderr.contains("GATE_KEY")
  })
}

test "however the keys are written, a server that runs has a gate key that no station can use" {
  // HMAC pads a key with zeros, so two keys can sign alike and not be equal.
  (stations_have, is_usable) = each(
    (Text(gate_key), false),
    ("{gate_key}\u{0}", false),
    ("{gate_key}2", true),
    (gate_key.upper_ascii(), true),
  )
  with_new_site(variables: ["STATION_KEY={stations_have}", "GATE_KEY={gate_key}"], () => {
    since = checkpoint()
    start_at("10")
    if program_is_running() {
      udp_listen_at("gates", 9000)
      expect send_raw(gates_reply("")).contains("bad signature")
    }

    expect since.exit_codes() == if is_usable { [] } else { [2] }
  })
}

const link_keys: List<Text> = ["STATION_KEY={station_key}", "GATE_KEY={gate_key}"]

// Starts the server with these variables, and expects it to run unless there's a `refusal`.
fn expect_start(operators: [Text], variables: [Text], refusal: Str? = none) {
  with_new_site(site_listing(operators), variables: link_keys + variables, () => {
    since = checkpoint()
    start_at("10")
    expect since.exit_codes() == if refusal is none { [] } else { [2] }
    if refusal is some(reason) { expect since.was_logged(reason) }
  })
}

test "an operator's key can't be missing, short or the same as any other" {
  bobs = "OPERATOR_KEY_bob={key_of("bob")}"
  (anns, refusal) = each(
    (Text("OPERATOR_KEY_eve={key_of("ann")}"), "isn't set"),
    ("OPERATOR_KEY_ann=fifteen bytes..", "at least 16 bytes"),
    ("OPERATOR_KEY_ann={key_of("bob")}", "must differ"),
    ("OPERATOR_KEY_ann={key_of("bob")}\u{0}", "must differ"),
    ("OPERATOR_KEY_ann={gate_key}", "must differ"),
    ("OPERATOR_KEY_ann={station_key}", "must differ"),
  )
  expect_start(["ann", "bob"], [anns, bobs], refusal)
}

test "an operator's key can't be written as another is, even if that one is in hex" {
  written = "hex:" + "ab".repeat(16)
  expect_start(["ann"], ["GATE_KEY={written}", "OPERATOR_KEY_ann={written}"], "must differ")
}

test "a hyphen in an operator's name is an underscore in the name of their key" {
  expect_start(["Jo-ann"], ["OPERATOR_KEY_Jo_ann=sixteen bytes..."])
}

test "a site lists up to 50 operators, each once" {
  names = List.filled_by(51, i => "operator{i}")
  variables = names.map(name => "OPERATOR_KEY_{name}={key_of(name)}")
  match each(0..3) {
    0 => expect_start(names[..50], variables)
    1 => expect_start(names, variables, "more than 50 operators")
    else => expect_start([names[0], names[0]], variables, "an operator is listed twice")
  }
}

// Sends each order to the gates, and paces the decisions. Only saved orders are sent.
import keys { Key }
import logging
import net
import settings
import tasks
import ./controller { Order }
import ./engine
import ./release { Rules }
import ./signing

// The gates count as silent after one round. The socket is kept for a minute's attempts, since a
// slow reply can only come to the one that asked.
const attempts_per_round = 5
const attempts_per_socket = 60
const retry_delay = 1s
const max_datagram_size = 65_535

pub type GateLink { pub address: settings.Peer, pub key: Key }

// Runs until it's canceled.
pub fn GateLink.run(self, rules: Rules) {
  var sending_since = Clock.monotonic()
  while not tasks.is_canceled() {
    @take_turn(rules, waited: Clock.monotonic() - sending_since) catch e {
      if tasks.is_canceled() { return }
      logging.error("the gates are holding after a failure", [("reason", "{e}")])
      _ = tasks.sleep(retry_delay)
      sending_since = Clock.monotonic()  // The order may not have gone out, or its reply been lost.
    }
  }
}

// The order is sent even if it was confirmed before, since the gates may have lost power too. Their
// rest is timed on the steady clock, so neither a restart nor a change of date can shorten it.
// `waited` is how long the link has been running without a failure.
fn GateLink.take_turn(self, rules: Rules, waited: Duration) {
  // Only the saved order is sent, and it's only marked as confirmed if the gates said so.
  claim before GateLink.deliver(_, _, sent) {
    last engine.latest_order returned saved and saved == sent
  }

  claim before engine.execute(action) {
    if action is :note_reply(number, :confirmed) {
      any GateLink.deliver(_, _, sent) returned true { sent.number == number }
    }
  }

  // The rest that's reported is between two readings of the clock, both after the confirmation.
  claim before Clock.monotonic() { GateLink.deliver returned true }
  claim before engine.execute(action) {
    if action is :decide(rested) and rested != 0s {
      any Clock.monotonic() returned began {
        any Clock.monotonic() returned ended { rested <= ended - began }
      }
    }
  }

  claim before engine.execute(action) {
    if action is :replace_order(told) { told <= waited }
  }

  order = engine.latest_order()
  var attempts = attempts_per_socket

  // Only an order from before the start can ask a stuck gate to move. It's given one interval.
  if rules.moves_stuck_gate(order.settings) {
    left = rules.interval() - waited
    if left <= 0s { return replace_order(order, waited) }
    attempts = min(attempts, left.micros().ceil_div(retry_delay.micros()))
  }

  // A new socket can't hear the last turn's spare confirmations.
  :ok(socket) = Udp.connect(@address.host, @address.port) else {
    _ = tasks.sleep(retry_delay)
    return note_silence(order)
  }

  for attempt in 1..=attempts {
    if @deliver(socket, order) { return rest_and_decide(order, rules.interval()) }
    if attempt % attempts_per_round == 0 { note_silence(order) }
  }
}

fn replace_order(jammed: Order, waited: Duration) {
  engine.execute(:note_reply(jammed.number, :silent))  // It may be confirmed from before the start.
  engine.execute(:replace_order(waited))
}

fn note_silence(order: Order) {
  engine.execute(:note_reply(order.number, :silent))
  engine.execute(:decide(rested: 0s))  // This only keeps the screens' level up to date.
}

fn rest_and_decide(confirmed: Order, interval: Duration) {
  confirmed_at = Clock.monotonic()
  engine.execute(:note_reply(confirmed.number, :confirmed))
  if tasks.sleep(interval) is :woke {
    engine.execute(:decide(rested: Clock.monotonic() - confirmed_at))
  }
}

// Sends it once, and returns whether the gates confirmed it before the next attempt is due.
fn GateLink.deliver(self, socket: net.Socket, order: Order) -> Bool {
  claim if succeeds and result { GateLink.wait_for returned true }

  terms = "{order.number} {order.settings.map(each => "{each.gate}={each.flow}").join(" ")}"
  datagram = signing.signed(@key, "ORDER {terms}")
  _ = Udp.write(socket, datagram)  // A write that fails is as good as lost, and is tried again.
  tasks.limit_waits(retry_delay, () => @wait_for(socket, "CONFIRM {terms}"))
}

// Skips everything else, such as a late confirmation of an earlier order.
fn GateLink.wait_for(self, socket: net.Socket, expected: [u8]) -> Bool {
  claim if succeeds and result {
    any signing.verified(key, _) returned message { identical(key, @key) and message == expected }
  }

  loop {
    var datagram = List<u8>()
    match Udp.receive(socket, edit datagram, max_datagram_size) {
      // What has arrived is checked, even if the time for waiting runs out meanwhile.
      :ok(_, _) => if as_cleanup(() => signing.verified(@key, datagram) == expected) { return true }
      :refused => {}  // Nothing listens there yet. Waiting on keeps the attempts apart.
      :timed_out | :canceled | :closed | :malformed => return false
    }
  }
}

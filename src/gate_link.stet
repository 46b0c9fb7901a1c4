// Sends each order to the gates, and paces the decisions. Only saved orders are sent.
import keys { Key }
import logging
import net
import settings
import tasks
import ./controller { Order }
import ./engine
import ./release { Rules }
import ./signing

// The gates count as silent after one round. The socket is kept for a minute's attempts, since a
// slow reply can only come to the one that asked.
const attempts_per_round = 5
const attempts_per_socket = 60
const retry_delay = 1s
const max_datagram_size = 65_535

// README.md promises a shorter round trip, so no copy of an order arrives later than this.
const max_link_delay = 1m

pub type GateLink { pub address: settings.Peer, pub key: Key }

// Runs until it's canceled.
pub fn GateLink.run(self, rules: Rules) {
  var sending_since = Clock.monotonic()
  while not tasks.is_canceled() {
    @take_turn(rules, running_for: Clock.monotonic() - sending_since) catch e {
      if tasks.is_canceled() { return }
      logging.error("the gates are holding after a failure", [("reason", "{e}")])
      _ = tasks.sleep(retry_delay)
      sending_since = Clock.monotonic()  // The order may not have gone out, or its reply been lost.
    }
  }
}

// What the link does with the saved order in one turn. A confirmation of any copy ends the turn
// with a rest and a decision.
type Turn = send(copies: Int) | replace_at_once | replace_after_silence(last_copies: Int)

// Only an order from before the start can ask a stuck gate to move. It's sent for one interval,
// which may take several turns, and then replaced, after a silence if that changes the total.
fn plan_turn(rules: Rules, order: Order, running_for: Duration) -> Turn {
  if not rules.moves_stuck_gate(order.settings) { return :send(attempts_per_socket) }

  copies_left = max(rules.interval() - running_for, 0s).micros().ceil_div(retry_delay.micros())
  if copies_left > attempts_per_socket { return :send(attempts_per_socket) }
  if not rules.can_pass(order.outflow) { return :replace_after_silence(copies_left) }
  if copies_left > 0 { :send(copies_left) } else { :replace_at_once }
}

// Whether two readings of the steady clock are at least this far apart.
spec fn has_timed(time: Duration) -> Bool {
  any Clock.monotonic() returned began {
    any Clock.monotonic() returned ended { time <= ended - began }
  }
}

// The order is sent even if it was confirmed before, since the gates may have lost power too. Their
// rest is timed on the steady clock, so neither a restart nor a change of date can shorten it.
// `running_for` is how long the link has been running without a failure.
fn GateLink.take_turn(self, rules: Rules, running_for: Duration) {
  // Only the saved order is sent, and it's only marked as confirmed if the gates said so.
  claim before GateLink.deliver(_, _, sent) {
    last engine.latest_order returned saved and saved == sent
  }

  claim before engine.execute(action) {
    if action is :note_reply(number, :confirmed) {
      any GateLink.listen(_, _, sent, _) returned true { sent.number == number }
    }
  }

  // The rest that's reported is between two readings of the clock, both after the confirmation.
  claim before engine.execute(action) {
    if action is :decide(rested) and rested != 0s {
      GateLink.listen returned true and after GateLink.listen returned true { has_timed(rested) }
    }
  }

  // **No surge, whichever copies were late or lost.** If a replacement changes the total, its rest
  // only counts from a minute after the last copy was sent.
  claim before engine.execute(action) {
    if action is :replace_order(told) {
      last engine.latest_order returned jammed
        and if rules.can_pass(jammed.outflow) {
          told <= running_for
        } else {
          has_timed(told + 60s) and after Udp.write(_, _) returned _ { has_timed(told + 60s) }
        }
    }
  }

  order = engine.latest_order()
  match plan_turn(rules, order, running_for) {
    :send(copies) => {
      socket = @connect(order) else return
      if @send_copies(socket, order, copies) { rest_and_decide(order, rules.interval()) }
    }
    // With the same total, no late copy can cause a surge, so all of the sending counts as rest.
    :replace_at_once => replace_order(order, rested: running_for)
    :replace_after_silence(last_copies) => {
      socket = @connect(order) else return
      if @send_copies(socket, order, last_copies) {
        rest_and_decide(order, rules.interval())
      } else {
        @wait_and_replace(socket, order, rules.interval())
      }
    }
  }
}

// Each turn has a new socket, which can't hear the last turn's spare confirmations. If there's none
// to be had, the gates count as silent.
fn GateLink.connect(self, order: Order) -> net.Socket? {
  if Udp.connect(@address.host, @address.port) is :ok(socket) { return socket }

  _ = tasks.sleep(retry_delay)
  note_silence(order)
  none
}

// Stops as soon as the gates confirm the order, and returns whether they did.
fn GateLink.send_copies(self, socket: net.Socket, order: Order, copies: Int) -> Bool {
  for attempt in 1..=copies {
    if @deliver(socket, order) { return true }
    if attempt % attempts_per_round == 0 { note_silence(order) }
  }

  false
}

// The last copy may be the only one that gets through, so the gates' rest only begins once that
// can't still be on its way. Nothing is sent meanwhile, but a confirmation on this socket counts.
fn GateLink.wait_and_replace(self, socket: net.Socket, jammed: Order, interval: Duration) {
  stopped_at = Clock.monotonic()
  while not tasks.is_canceled() {
    rested = Clock.monotonic() - stopped_at - max_link_delay
    if rested >= interval { return replace_order(jammed, rested) }
    note_silence(jammed)
    if @listen(socket, jammed, retry_delay * attempts_per_round) {
      return rest_and_decide(jammed, interval)
    }
  }
}

fn replace_order(jammed: Order, rested: Duration) {
  engine.execute(:note_reply(jammed.number, :silent))  // It may be confirmed from before the start.
  engine.execute(:replace_order(rested))
}

fn note_silence(order: Order) {
  engine.execute(:note_reply(order.number, :silent))
  engine.execute(:decide(rested: 0s))  // This only keeps the screens' level up to date.
}

fn rest_and_decide(confirmed: Order, interval: Duration) {
  confirmed_at = Clock.monotonic()
  engine.execute(:note_reply(confirmed.number, :confirmed))
  if tasks.sleep(interval) is :woke {
    engine.execute(:decide(rested: Clock.monotonic() - confirmed_at))
  }
}

// Sends it once, and returns whether the gates confirmed it before the next attempt is due.
fn GateLink.deliver(self, socket: net.Socket, order: Order) -> Bool {
  claim if succeeds and result { GateLink.wait_for returned true }

  datagram = signing.signed(@key, "ORDER {terms(order)}")
  _ = Udp.write(socket, datagram)  // A write that fails is as good as lost, and is tried again.
  @listen(socket, order, retry_delay)
}

// Returns whether the gates confirmed it within that time.
fn GateLink.listen(self, socket: net.Socket, order: Order, time: Duration) -> Bool {
  claim if succeeds and result { GateLink.wait_for returned true }

  expected = "CONFIRM {terms(order)}"
  tasks.limit_waits(time, () => @wait_for(socket, expected))
}

fn terms(order: Order) -> Text {
  "{order.number} {order.settings.map(each => "{each.gate}={each.flow}").join(" ")}"
}

// Skips everything else, such as a late confirmation of an earlier order.
fn GateLink.wait_for(self, socket: net.Socket, expected: [u8]) -> Bool {
  claim if succeeds and result {
    any signing.verified(key, _) returned message { identical(key, @key) and message == expected }
  }

  loop {
    var datagram = List<u8>()
    match Udp.receive(socket, edit datagram, max_datagram_size) {
      // What has arrived is checked, even if the time for waiting runs out meanwhile.
      :ok(_, _) => if as_cleanup(() => signing.verified(@key, datagram) == expected) { return true }
      :refused => {}  // Nothing listens there yet. Waiting on keeps the attempts apart.
      :timed_out | :canceled | :closed | :malformed => return false
    }
  }
}

// Gates that keep to README.md's protocol, however slowly, and remember each move that they made.
import net
import sim
import tasks
import server/scenarios { becomes_true, wait }
import ./example { site_json }
import ./harness { filed_entries, filed_orders, gate_key, signed, with_server }
import ./units { CubicMetersPerSecond }

// Two of these make a round trip of just under the minute that README.md allows.
pub type DelayMs = Int where 0 <= it <= 29_900

// An order may take nearly all of that minute by itself, if the reply doesn't.
pub type ArrivalMs = Int where 0 <= it <= 59_900

// What becomes of one datagram from the controller.
pub data Fate {
  is_lost: Bool = false,
  arrives_after: ArrivalMs = 0,
  moves_for: DelayMs = 0,  // How long the gates take, if it's a new order.
  confirms_after: Confirmations = [0],
}

pub type Confirmations = List<DelayMs> where it.size <= 3

// Flows are in liters a second.
pub data Move { number: Int, flows: List<(Text, Int)>, began: MonotonicTime, ended: MonotonicTime }

pub fn Move.outflow(self) -> Int { @flows.sum(((_, flow)) => flow) }

pub type FakeGates {
  moves: List<Move> = [],
  sent: List<Move> = [],     // Each order, timed by when it first left the controller.
  replaced: List<Int> = [],  // The orders that were jammed when the next one was sent.
  fates: List<Fate> = [],
  received: Int = 0,
  jams: List<(Text, Int)> = [],
}

pub shared port Gates = FakeGates {
  set_fates,
  set_jams,
  next_fate,
  note_sent,
  obey,
  all_moves,
  all_sent,
  received_count,
}

pub fn FakeGates.new() -> FakeGates { FakeGates {} }

// Datagrams meet these fates in turn, over and over. With none, each is obeyed and confirmed at
// once.
fn FakeGates.set_fates(edit self, fates: [Fate]) { @fates = copy fates }

// An order is only confirmed if it gives each of these gates this flow.
fn FakeGates.set_jams(edit self, jams: [(Text, Int)]) { @jams = copy jams }

fn FakeGates.next_fate(edit self) -> Fate {
  @received += 1
  if @fates.is_empty() { Fate {} } else { @fates[(@received - 1) % @fates.size] }
}

fn FakeGates.is_jammed(self, move: Move) -> Bool { not @jams.all(jam => move.flows.has(jam)) }

fn FakeGates.note_sent(edit self, move: Move) {
  if move.number > @sent.size {
    if @sent.last() is some(last) and @is_jammed(last) { @replaced.push(last.number) }
    @sent.push(move)
  }

  // An order that's sent again is unchanged.
  expect move.flows == @sent[move.number - 1].flows
}

// Returns when the gates are set, or none if one is jammed or they've had a later order.
fn FakeGates.obey(edit self, move: Move) -> MonotonicTime? {
  // No order is skipped, unless it was replaced for a jam before any copy got through.
  highest = @moves.last()?.number else 0
  for skipped in (highest + 1)..move.number { expect @replaced.has(skipped) }
  if move.number > highest {
    // Gates that are still moving for a replaced order leave off, and have then had no rest.
    if @replaced.has(highest) and edit @moves.last() is some(last) {
      last.ended = min(last.ended, move.began)
    }

    @moves.push(move)
  }

  if move.number < highest or @is_jammed(move) { return none }
  max(@moves[@moves.size - 1].ended, move.began)
}

fn FakeGates.all_moves(self) -> List<Move> { @moves }
fn FakeGates.all_sent(self) -> List<Move> { @sent }
fn FakeGates.received_count(self) -> Int { @received }

// Whether the gates have kept to both limits, which are in liters a second. The ramp is timed from
// the end of one move to the beginning of the next, which is the least that the river is given.
pub fn has_kept_to(minimum_flow: Int, ramp_per_hour: Int) -> Bool {
  moves = Gates.all_moves()
  moves.all(move => move.outflow() >= minimum_flow) and every i in 1..moves.size {
    (moves[i].outflow() - moves[i - 1].outflow()).abs() * 3_600_000
      <= ramp_per_hour * (moves[i].began - moves[i - 1].ended).ms()
  }
}

// Runs the real server beside these gates, and checks the example site's limits at every step.
pub fn with_dam(site: Str = site_json, initial_outflow: Str = "10", scene: fn()) {
  with_server(site: site, initial_outflow: initial_outflow, beside: run_gates, () => {
    always(() => has_kept_to(minimum_flow: 5000, ramp_per_hour: 360_000), scene)
  })
}

// The total of each move so far, in liters a second.
pub fn outflows() -> List<Int> { Gates.all_moves().map(move => move.outflow()) }

pub fn wait_for_order(number: Int) { expect becomes_true(1m, () => outflows().size == number) }

// Each order after the first, with its reason and who asked for it, and each end of a release. It
// waits for the trail to be filed, and expects the gates to have had just those orders.
pub fn story() -> List<Text> {
  wait(2s)
  expect outflows() == filed_orders().map(ordered => Int(ordered.order.outflow.units))
  filed_entries().filter_map(entry => match entry.event.value {
    :order(ordered) if ordered.order.number > 1 => {
      asker = ordered.decision.command.map(asked => " {asked.operator} {asked.number}") else ""
      "{ordered.order.outflow} {ordered.decision.reason.name}{asker}"
    }
    :manual_ended(ended) => Text(ended.cause.name)
    else => none
  })
}

type Stage = arrive(Fate) | confirm
data Pending { due: MonotonicTime, stage: Stage, order: Text, sender: net.Peer }

pub fn run_gates() {
  :ok(socket) = Udp.listen("127.0.0.1", 9000) else panic("the port is free")
  var pending = List<Pending>()
  while not tasks.is_canceled() {
    soonest = pending.find_min_by(each => each.due)
    timeout = soonest.map(at => pending[at].due - Clock.monotonic()) else 1m
    if soonest is some(at) and timeout <= 0s {
      pending.append(carry_out(socket, pending.remove(at)))
      continue
    }

    var datagram = List<u8>()
    if tasks.limit_waits(timeout, () => Udp.receive(socket, edit datagram, 1000))
        is :ok(_, sender) {
      order = datagram.cut_last(' ').0.utf8_lossy()
      expect datagram == signed(order, gate_key).bytes
      Gates.note_sent(read_move(order, 0s))
      fate = Gates.next_fate()
      due = Clock.monotonic() + 1ms * fate.arrives_after
      if not fate.is_lost {
        pending.push(Pending { due, stage: :arrive(fate), order, sender })
      }
    }
  }
}

// Returns what follows from it.
fn carry_out(socket: net.Socket, pending: Pending) -> List<Pending> {
  :arrive(fate) = pending.stage else {
    _ = Udp.reply(
      socket,
      pending.sender,
      signed(pending.order.replace("ORDER", "CONFIRM"), gate_key),
    )
    return []
  }

  set_at = Gates.obey(read_move(pending.order, 1ms * fate.moves_for)) else return []
  fate.confirms_after.map(delay => Pending {
    ..pending,
    due: set_at + 1ms * delay,
    stage: :confirm,
  })
}

// The move begins now.
fn read_move(order: Str, lasts: Duration) -> Move {
  words = order.words().list()
  began = Clock.monotonic()
  Move {
    number: words[1].to_int() else panic("a number"),
    flows: words[2..].map(word => read_setting(word)),
    began,
    ended: began + lasts,
  }
}

fn read_setting(word: Str) -> (Text, Int) {
  (gate, flow) = word.cut('=')
  (Text(gate), (CubicMetersPerSecond.read(flow else "") else panic("a flow")).units)
}

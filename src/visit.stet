// One meeting of two devices: three messages of news, and then the pieces, each with its ack.
import ./device { Message }
import ./network { Network }
import ./recording { DeviceId, RecordingId }

pub type Kind = news | piece | ack

// The link is cut during the visit's `nth` message of this kind, which is lost. The visit ends
// there.
pub data Cut { kind: Kind, nth: Int } where nth >= 1

pub data Visit { first: DeviceId, second: DeviceId, cut: Cut? = none } where first != second

// `pieces_sent` includes one that was lost.
pub data Transfer { recording: RecordingId, from: DeviceId, to: DeviceId, pieces_sent: Int = 0 }

// `lost` is the kind of message that was on its way, if the link was cut.
pub data Outcome { transfers: List<Transfer> = [], lost: Kind? = none }

// A pair takes turns to send pieces first, so that neither can keep a short link to itself. This
// has the device whose piece was the last to be acknowledged since each pair's last uncut visit.
pub type Turns { last_acknowledged: Map<(DeviceId, DeviceId), DeviceId> = Map() }

type Link {
  cut: Cut?,
  counted: Int = 0,
  last_acknowledged: DeviceId? = none,
  outcome: Outcome = Outcome {},
}

type LinkCut {}

fn pair_of(a: DeviceId, b: DeviceId) -> (DeviceId, DeviceId) { (min(a, b), max(a, b)) }

pub fn Turns.new() -> Turns { Turns {} }

// The two devices, in the order that they send their pieces.
fn Turns.order(self, first: DeviceId, second: DeviceId) -> (DeviceId, DeviceId) {
  has_had_turn = @last_acknowledged.get(pair_of(first, second)) == first
  if has_had_turn { (second, first) } else { (first, second) }
}

fn Turns.note(edit self, visit: Visit, link: Link) {
  pair = pair_of(visit.first, visit.second)
  if link.outcome.lost is none {
    _ = @last_acknowledged.swap_remove(pair)
  } else if link.last_acknowledged is some(device) {
    @last_acknowledged[pair] = device
  }
}

pub spec fn Visit.joins(self, a: DeviceId, b: DeviceId) -> Bool {
  (a == @first and b == @second) or (a == @second and b == @first)
}

fn kind_of(message: Message) -> Kind {
  match message {
    :news(_) => :news
    :piece(_, _) => :piece
    :ack(_, _) => :ack
  }
}

pub fn Visit.run(self, edit network: Network, edit turns: Turns) -> Outcome {
  require network.in_flight.is_empty()
  claim network.follows_visit(old network, @first, @second)

  var link = Link { cut: @cut }
  network.introduce(@first, @second)
  link.converse(edit network, @first, @second, turns) catch LinkCut {} {}
  turns.note(self, link)
  link.outcome
}

// News goes first, so that neither sends a recording that the other knows to be withdrawn. The
// third message carries the receipts that `first` wrote on reading the second.
fn Link.converse(
  edit self,
  edit network: Network,
  first: DeviceId,
  second: DeviceId,
  turns: Turns,
) {
  proved require network.in_flight.is_empty()
  claim network.follows_visit(old network, first, second)

  for (from, to) in [(first, second), (second, first), (first, second)] {
    network.send_news(from, to)
    @carry_messages(edit network, from, to)
  }

  (leader, follower) = turns.order(first, second)
  for (from, to) in [(leader, follower), (follower, leader)] {
    invariant network.follows_visit(old network, first, second) and network.in_flight.is_empty()

    for id in network.devices[from].recordings_for(to) {
      @hand_over(edit network, Transfer { recording: id, from, to })
    }
  }
}

fn Link.hand_over(edit self, edit network: Network, transfer: Transfer) {
  proved require network.in_flight.is_empty()
  claim if succeeds { network.in_flight.is_empty() }
  claim network.follows_visit(old network, transfer.from, transfer.to)

  position = @outcome.transfers.size
  while network.send_piece(transfer.recording, transfer.from, transfer.to) {
    invariant network.follows_visit(old network, transfer.from, transfer.to)

    if @outcome.transfers.size == position { @outcome.transfers.push(transfer) }
    @outcome.transfers[position].pieces_sent += 1
    @carry_messages(edit network, transfer.from, transfer.to)
    @last_acknowledged = transfer.from
  }
}

// Delivers the message that was just sent, and then its reply.
fn Link.carry_messages(edit self, edit network: Network, from: DeviceId, to: DeviceId) {
  proved require network.is_between(from, to)
  claim if succeeds { network.in_flight.is_empty() }
  claim network.completes_only_at(old network, from, to)
  claim network.follows(old network) and identical(network.trail, old network.trail)

  while not network.in_flight.is_empty() {
    invariant network.follows(old network) and identical(network.trail, old network.trail)
    invariant network.is_between(from, to) and network.completes_only_at(old network, from, to)

    if @cut is some(cut) and cut.kind == kind_of(network.in_flight[0].message) {
      @counted += 1
      if @counted == cut.nth {
        @outcome.lost = cut.kind
        network.lose(0)
        fail LinkCut {}
      }
    }

    network.deliver(0)
  }
}

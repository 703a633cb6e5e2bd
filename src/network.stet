// The simulated network: every device, and the messages on their way between them. It decides
// nothing. Its caller chooses who speaks, and which messages arrive and in what order.
import ./changes { Changes }
import ./device { Device, Message }
import ./news { Item }
import ./recording { DeviceId, Recording, RecordingId }

pub data Envelope { from: DeviceId, to: DeviceId, message: Message }

// How a device first came to be sent a recording. `depth` counts the steps from its first device.
pub data Hop { from: DeviceId, depth: Size }

pub type Network {
  pub readonly devices: List<Device>,
  pub readonly archive: DeviceId,
  // Each recording, with the permissions that its speaker gave. No device can see this.
  pub readonly recordings: Map<RecordingId, Recording> = Map(),
  // Every change that a speaker has asked for, whoever has heard of it.
  pub readonly changes: Changes = Changes(),
  pub readonly in_flight: List<Envelope> = [],
  // Every possible holder of each recording: the device that it was made on, and each one that a
  // piece was ever addressed to, whatever became of that piece.
  pub readonly trail: Map<(RecordingId, DeviceId), Hop> = Map(),
}
  claim every id, device in @devices { device.id == id }
  claim @archive < @devices.size and every device in @devices { device.archive == @archive }
  // No device holds any of a recording unless its speaker has listed or allowed that device.
  claim every device in @devices {
    every id, holding in device.holdings {
      @recordings.get(id) == holding.recording
        and was_permitted(holding.recording, device.id, @changes)
    }
  }
  // No piece is even on its way to any other device.
  claim every envelope in @in_flight {
    if envelope.message is :piece(recording, _) {
      @recordings.get(recording.id) == recording and was_permitted(recording, envelope.to, @changes)
    }
  }
  // The trail has every device that holds a piece, or has one on its way.
  claim every device in @devices {
    every id, _ in device.holdings { @trail.has((id, device.id)) }
  }
  claim every envelope in @in_flight {
    if envelope.message is :piece(recording, _) { @trail.has((recording.id, envelope.to)) }
  }
  // Each step of the trail is remembered by its sender, who is nearer the start.
  claim every (id, holder), hop in @trail {
    holder == id.origin
      or (hop.from < @devices.size
        and @devices[hop.from].has_sent(id, holder)
        and @trail.get((id, hop.from)) is some(earlier)
        and earlier.depth < hop.depth)
  }
  // The trail leaves out no first device, and no device that a sender has noted.
  claim every id, _ in @recordings { @trail.has((id, id.origin)) }
  claim every device in @devices {
    every id: RecordingId {
      every peer: DeviceId {
        if device.has_sent(id, peer) { @trail.has((id, peer)) }
      }
    }
  }
  // Only a device that was listed or allowed is ever a possible holder.
  claim every (id, holder), _ in @trail {
    @recordings.get(id) is some(recording) and was_permitted(recording, holder, @changes)
  }
  // Every allow and every receipt is true, wherever it has got to.
  claim every device in @devices {
    every item in device.news.items() { is_true(item, @devices, @changes) }
  }
  claim every envelope in @in_flight {
    every item in envelope.message.items() { is_true(item, @devices, @changes) }
  }
  // The archive first counts a recording as delivered at a moment when it has all of it. No other
  // device does before that, and no message says so.
  claim every method {
    @archive == old @archive and every id in @devices[@archive].news.delivered {
      (old self).is_delivered(id) or @devices[@archive].has_archived(id)
    }
  }
  claim every device in @devices {
    every id in device.news.delivered { @is_delivered(id) }
  }
  claim every envelope in @in_flight {
    every item in envelope.message.items() {
      if item is :delivered(id) { @is_delivered(id) }
    }
  }
  claim every envelope in @in_flight {
    if envelope.message is :ack(id, pieces_held) and envelope.from == @archive {
      @recordings.get(id) is some(recording)
        and (pieces_held != recording.pieces or @is_delivered(id))
    }
  }
  // A device declares a withdrawal complete as soon as it can.
  claim every device in @devices { device.is_prompt() }
  // Nothing is undone: not a speaker's permissions, the trail, a drop, a receipt, a withdrawal or
  // its completion.
  claim every method {
    every id, recording in old @recordings { @recordings.get(id) == recording }
  }
  claim every method {
    every key, _ in old @trail { @trail.has(key) }
  }
  claim every method {
    @devices.size == old @devices.size
      and every id, before in old @devices { remembers(@devices[id], before) }
  }

// The speaker has listed or allowed this device.
pub spec fn was_permitted(recording: Recording, device: DeviceId, changes: Changes) -> Bool {
  recording.permitted.has(device) or changes.is_allowed(recording.id, device)
}

// The archive has received all of the recording. It may have been withdrawn since.
pub spec fn Network.is_delivered(self, id: RecordingId) -> Bool {
  @archive < @devices.size and @devices[@archive].news.delivered.has(id)
}

// Nobody clears a recording before the archive has received all of it, and its first device and the
// archive never do. Any other device that knows the archive has it holds none of it.
pub proof fn clearing_is_safe(network: Network, device: DeviceId, id: RecordingId) {
  require device < network.devices.size

  spec is_carrier = device != network.archive and device != id.origin
  claim if network.devices[device].has_cleared(id) { is_carrier and network.is_delivered(id) }
  claim if is_carrier and network.devices[device].news.delivered.has(id) {
    not network.devices[device].holdings.has(id)
  }
}

// A possible holder is the device that a recording was made on, or one that was sent a piece of it.
pub spec fn Network.may_have_held(self, id: RecordingId, holder: DeviceId) -> Bool {
  (@recordings.has(id) and holder == id.origin)
    or any sender in @devices { sender.has_sent(id, holder) }
}

// The simulation's trail and the senders' own notes have the same possible holders.
pub proof fn trail_is_exact(network: Network, id: RecordingId, holder: DeviceId) {
  claim network.trail.has((id, holder)) == network.may_have_held(id, holder)
}

// What has happened since `before` has made no recording, changed no list, and undone nothing.
pub spec fn Network.follows(self, before: Network) -> Bool {
  identical(@recordings, before.recordings)
    and identical(@changes, before.changes)
    and @devices.size == before.devices.size
    and every id, earlier in before.devices { remembers(@devices[id], earlier) }
}

// Besides that, the trail has only grown by steps between `a` and `b`, and nobody else has a new
// receipt.
pub spec fn Network.follows_visit(self, before: Network, a: DeviceId, b: DeviceId) -> Bool {
  @follows(before) and @only_tells(before, a, b) and every (id, holder), hop in @trail {
    before.trail.get((id, holder)) == hop
      or (hop.from == a and holder == b)
      or (hop.from == b and holder == a)
  }
}

pub spec fn Network.only_tells(self, before: Network, a: DeviceId, b: DeviceId) -> Bool {
  @devices.size == before.devices.size and every id, earlier in before.devices {
    id == a or id == b or identical(@devices[id].news.receipts, earlier.news.receipts)
  }
}

// The only new receipt, if there is one, is the one that `at` has just written for this recording.
pub spec fn Network.only_confirms(self, before: Network, id: RecordingId, at: DeviceId) -> Bool {
  @devices.size == before.devices.size and every device, earlier in before.devices {
    every key, _ in @devices[device].news.receipts {
      earlier.news.receipts.has(key)
        or (device == at and key == (id, at) and not earlier.news.changes.dropped.has(key))
    }
  }
}

// Every message that's on its way is between `a` and `b`.
pub spec fn Network.is_between(self, a: DeviceId, b: DeviceId) -> Bool {
  every envelope in @in_flight {
    (envelope.from == a or envelope.from == b) and (envelope.to == a or envelope.to == b)
  }
}

// A device still knows of a drop, and still has a receipt, that it had before.
pub proof fn drop_is_remembered(
  device: Device,
  before: Device,
  id: RecordingId,
  carrier: DeviceId,
) {
  require remembers(device, before)
  claim if before.news.changes.is_dropped(id, carrier) {
    device.news.changes.is_dropped(id, carrier)
  }

  claim if before.news.has_receipt(id, carrier) { device.news.has_receipt(id, carrier) }
}

pub spec fn remembers(device: Device, before: Device) -> Bool {
  (every id in before.news.withdrawn { device.knows_withdrawn(id) })
    and (every key in before.news.changes.dropped { device.news.changes.dropped.has(key) })
    and before.news.receipts.keys().is_prefix_of(device.news.receipts.keys())
    and (every id, _ in before.complete_withdrawals { device.complete_withdrawals.has(id) })
    and every id: RecordingId {
      if before.was_asked(id) { device.was_asked(id) }
    }
}

spec fn is_true(item: Item, devices: [Device], changes: Changes) -> Bool {
  match item {
    :allowed(id, carrier) => changes.is_allowed(id, carrier)
    :receipt(receipt) =>
      receipt.device < devices.size and devices[receipt.device].stands_by(receipt)
    else => true
  }
}

// Once any device has declared a withdrawal complete, no device has any of that recording. Every
// possible holder has confirmed and given it up for good, so a late piece would be refused.
pub proof fn complete_means_gone(
  network: Network,
  at: DeviceId,
  id: RecordingId,
  device: DeviceId,
) {
  require at < network.devices.size and device < network.devices.size
  require network.devices[at].complete_withdrawals.has(id)

  claim not network.devices[device].holdings.has(id)
  claim if network.trail.has((id, device)) {
    network.devices[at].complete_withdrawals[id].has(device)
      and network.devices[at].news.has_receipt(id, device)
      and network.devices[device].has_given_up(id)
  }

  // Nobody else is said to have confirmed.
  claim if network.devices[at].complete_withdrawals[id].has(device) {
    device == id.origin or network.may_have_held(id, device)
  }

  receipts_are_exact(network, at, id)
  if network.trail.has((id, device)) {
    trail_is_confirmed(network, at, id, network.devices[at].complete_withdrawals[id], device)
    receipt_means_gone(network, at, id, device)
  }
}

// Once any device has a carrier's receipt, that carrier has none of the recording. A receipt is
// never forgotten, so that stays true.
pub proof fn receipt_means_gone(
  network: Network,
  at: DeviceId,
  id: RecordingId,
  carrier: DeviceId,
) {
  require at < network.devices.size and network.devices[at].news.has_receipt(id, carrier)

  claim carrier < network.devices.size
    and network.devices[carrier].has_given_up(id)
    and not network.devices[carrier].holdings.has(id)
}

// A withdrawal is complete exactly when every possible holder's receipt is in, and those are the
// devices that it lists.
pub proof fn completion_is_exact(network: Network, at: DeviceId, id: RecordingId) {
  require at < network.devices.size and network.recordings.has(id)
  require network.devices[at].was_asked(id)

  spec asked = network.devices[at]
  claim asked.complete_withdrawals.has(id) == every holder: DeviceId {
    if network.may_have_held(id, holder) { asked.news.receipts.has((id, holder)) }
  }

  claim if asked.complete_withdrawals.get(id) is some(confirmed) {
    (every holder: DeviceId { confirmed.has(holder) == network.may_have_held(id, holder) })
      and every device in network.devices { not device.holdings.has(id) }
  }

  receipts_are_exact(network, at, id)
  if asked.complete_withdrawals.get(id) is some(confirmed) {
    prove every holder: DeviceId {
      if network.trail.has((id, holder)) { confirmed.has(holder) }
    } by {
      trail_is_confirmed(network, at, id, confirmed, holder)
    }

    prove every position in 0..network.devices.size {
      not network.devices[position].holdings.has(id)
    } by {
      complete_means_gone(network, at, id, position)
    }
  }
}

// A receipt names only possible holders.
pub proof fn receipts_are_exact(network: Network, at: DeviceId, id: RecordingId) {
  require at < network.devices.size

  claim every sender: DeviceId {
    every recipient: DeviceId {
      if network.devices[at].news.names(id, sender, recipient) {
        network.may_have_held(id, recipient)
      }
    }
  }
}

// A device that was asked doesn't stay waiting once everyone that it knows of has confirmed.
pub proof fn confirmed_means_complete(
  network: Network,
  at: DeviceId,
  id: RecordingId,
  holders: [DeviceId],
) {
  require at < network.devices.size

  spec asked = network.devices[at]
  claim if asked.was_asked(id) and asked.news.all_confirmed(id, holders) {
    asked.complete_withdrawals.has(id)
  }

  if asked.news.all_confirmed(id, holders) {
    prove every sender: DeviceId {
      every recipient: DeviceId {
        if asked.news.names(id, sender, recipient) { holders.has(recipient) }
      }
    } by {
      trail_is_confirmed(network, at, id, holders, recipient)
    }
  }
}

// By induction along the trail: a sender that has confirmed names its recipient in its receipt.
proof fn trail_is_confirmed(
  network: Network,
  at: DeviceId,
  id: RecordingId,
  holders: [DeviceId],
  holder: DeviceId,
) {
  require at < network.devices.size and network.devices[at].news.all_confirmed(id, holders)
  require network.trail.has((id, holder))
  decreases network.trail[(id, holder)].depth

  claim holders.has(holder)

  if holder != id.origin {
    trail_is_confirmed(network, at, id, holders, network.trail[(id, holder)].from)
  }
}

pub fn Network.new(device_count: Size, archive: DeviceId) -> Network {
  require archive < device_count
  claim result.archive == archive and every id: RecordingId { not result.is_delivered(id) }

  Network { devices: List.filled_by(device_count, id => Device(id, archive)), archive }
}

pub fn Network.record(edit self, recording: Recording) {
  require not @recordings.has(recording.id)
  claim @recordings.get(recording.id) == recording
  claim every (id, holder), hop in @trail {
    holder == id.origin or (old @trail).get((id, holder)) == hop
  }

  // It completes no withdrawal and no drop.
  claim every at, before in old @devices {
    identical(@devices[at].complete_withdrawals, before.complete_withdrawals)
      and identical(@devices[at].news.receipts, before.news.receipts)
  }

  // allow(slow-guard): it reads one permitted list, once for each recording
  @devices[recording.id.origin].record(recording)
  @recordings[recording.id] = recording
  _ = @trail.get_or_insert((recording.id, recording.id.origin), Hop {
    from: recording.id.origin,
    depth: 0,
  })
}

pub fn Network.withdraw(edit self, id: RecordingId, at: DeviceId) {
  require @recordings.has(id)
  claim at < @devices.size and @devices[at].was_asked(id) and @devices[at].knows_withdrawn(id)

  // It completes no withdrawal but this one.
  claim every device, before in old @devices {
    every other, _ in @devices[device].complete_withdrawals {
      before.complete_withdrawals.has(other) or (other == id and device == at)
    }
  }

  claim @only_confirms(old self, id, at)

  @devices[at].withdraw(id)
}

pub fn Network.allow(edit self, id: RecordingId, carrier: DeviceId, at: DeviceId) {
  require @recordings.has(id)
  claim at < @devices.size and @devices[at].news.changes.is_allowed(id, carrier)
  claim identical(@changes.dropped, old @changes.dropped)
  claim every other: RecordingId {
    every device: DeviceId {
      @changes.is_allowed(other, device)
        == ((old @changes).is_allowed(other, device) or (other == id and device == carrier))
    }
  }

  // It completes no withdrawal and no drop.
  claim every device, before in old @devices {
    identical(@devices[device].complete_withdrawals, before.complete_withdrawals)
      and identical(@devices[device].news.receipts, before.news.receipts)
  }

  @changes.allow(id, carrier)
  @devices[at].allow(id, carrier)
}

pub fn Network.drop(edit self, id: RecordingId, carrier: DeviceId, at: DeviceId) {
  require @recordings.has(id)
  claim at < @devices.size and @devices[at].news.changes.is_dropped(id, carrier)

  // It completes no withdrawal.
  claim every device, before in old @devices {
    identical(@devices[device].complete_withdrawals, before.complete_withdrawals)
  }

  claim @only_confirms(old self, id, at)
  claim if carrier != at {
    identical(@devices[at].news.receipts, (old @devices)[at].news.receipts)
  }

  @changes.drop(id, carrier)
  @devices[at].drop(id, carrier)
}

pub fn Network.introduce(edit self, a: DeviceId, b: DeviceId) {
  @devices[a].meet(b)
  @devices[b].meet(a)
}

// The receiver's request isn't a message of its own, since losing it is like losing the answer.
pub fn Network.send_news(edit self, from: DeviceId, to: DeviceId) {
  message = @devices[from].news_for(@devices[to].news.heard_counts)
  @in_flight.push(Envelope { from, to, message })
}

// Asks `from` to send the next piece, and returns whether it did.
pub fn Network.send_piece(edit self, id: RecordingId, from: DeviceId, to: DeviceId) -> Bool {
  require from < @devices.size
  claim if (old @devices)[from].knows_withdrawn(id) { identical(@in_flight, old @in_flight) }
  claim if (old @devices)[from].news.changes.is_dropped(id, to) {
    identical(@in_flight, old @in_flight)
  }

  message = @devices[from].send_piece(id, to) else return false
  depth = @trail[(id, from)].depth + 1
  _ = @trail.get_or_insert((id, to), Hop { from, depth })
  @in_flight.push(Envelope { from, to, message })
  true
}

// Hands over the message at this position in `in_flight`. A reply joins the end.
pub fn Network.deliver(edit self, position: Size) {
  envelope = @in_flight.remove(position)
  reply = @devices[envelope.to].receive(envelope.from, envelope.message) else return
  @in_flight.push(Envelope { from: envelope.to, to: envelope.from, message: reply })
}

pub fn Network.lose(edit self, position: Size) { _ = @in_flight.remove(position) }

pub fn Network.repeat(edit self, position: Size) { @in_flight.push(copy @in_flight[position]) }

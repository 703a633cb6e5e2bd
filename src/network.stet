// The simulated network: every device, and the messages on their way between them. It decides
// nothing. Its caller chooses who speaks, and which messages arrive and in what order.
part network/promises, network/steps

import ./changes { Changes }
import ./device { Device, Message }
import ./news { Item }
import ./recording { DeviceId, Recording, RecordingId }

pub data Envelope { from: DeviceId, to: DeviceId, message: Message }

// How a device first came to be sent a recording. `depth` counts the steps from its first device.
pub data Hop { from: DeviceId, depth: Size }

pub type Network {
  pub readonly devices: List<Device>,
  pub readonly archive: DeviceId,
  // Each recording, with the permissions that its speaker gave. No device can see this.
  pub readonly recordings: Map<RecordingId, Recording> = Map(),
  // Every change that a speaker has asked for, whoever has heard of it.
  pub readonly changes: Changes = Changes(),
  pub readonly in_flight: List<Envelope> = [],
  // Every possible holder of each recording: the device that it was made on, and each one that a
  // piece was ever addressed to, whatever became of that piece.
  pub readonly trail: Map<(RecordingId, DeviceId), Hop> = Map(),
}
  // README.md rests on the next five promises, and on those in network/promises.stet.
  //
  // No device holds any of a recording unless its speaker has listed or allowed that device.
  claim every device in @devices {
    every id, holding in device.holdings {
      @recordings.get(id) == holding.recording
        and was_permitted(holding.recording, device.id, @changes)
    }
  }
  // No piece is even on its way to any other device.
  claim every envelope in @in_flight {
    if envelope.message is :piece(recording, _) {
      @recordings.get(recording.id) == recording and was_permitted(recording, envelope.to, @changes)
    }
  }
  // Only a device that was listed or allowed is ever a possible holder.
  claim every (id, holder), _ in @trail {
    @recordings.get(id) is some(recording) and was_permitted(recording, holder, @changes)
  }
  // The archive first counts a recording as delivered at a moment when it has all of it.
  claim every method {
    every id in @devices[@archive].news.delivered {
      (old self).is_delivered(id) or @devices[@archive].has_archived(id)
    }
  }
  // No other device does before that.
  claim every device in @devices {
    every id in device.news.delivered { @is_delivered(id) }
  }
  // The remaining claims are steps toward the promises.
  //
  // Each device knows which it is, and which is the archive. Those never change.
  claim every id, device in @devices { device.id == id }
  claim @archive < @devices.size and every device in @devices { device.archive == @archive }
  claim every method {
    @archive == old @archive and @devices.size == old @devices.size
  }
  // The trail has every device that holds a piece, or has one on its way.
  claim every device in @devices {
    every id, _ in device.holdings { @trail.has((id, device.id)) }
  }
  claim every envelope in @in_flight {
    if envelope.message is :piece(recording, _) { @trail.has((recording.id, envelope.to)) }
  }
  // Each step of the trail is remembered by its sender, who is nearer the start.
  claim every (id, holder), hop in @trail {
    holder == id.origin
      or (hop.from < @devices.size
        and @devices[hop.from].has_sent(id, holder)
        and @trail.get((id, hop.from)) is some(earlier)
        and earlier.depth < hop.depth)
  }
  // The trail leaves out no first device, and no device that a sender has noted.
  claim every id, _ in @recordings { @trail.has((id, id.origin)) }
  claim every device in @devices {
    every id: RecordingId {
      every peer: DeviceId {
        if device.has_sent(id, peer) { @trail.has((id, peer)) }
      }
    }
  }
  // Every allow and every receipt is backed by its author, wherever it has got to.
  claim every device in @devices {
    every item in device.news.items() { is_backed_by_author(item, @devices, @changes) }
  }
  claim every envelope in @in_flight {
    every item in envelope.message.items() { is_backed_by_author(item, @devices, @changes) }
  }
  // No news or ack tells of a delivery before the archive has counted it.
  claim every envelope in @in_flight {
    every item in envelope.message.items() {
      if item is :delivered(id) { @is_delivered(id) }
    }
  }
  claim every envelope in @in_flight {
    if envelope.message is :ack(id, pieces_held) and envelope.from == @archive {
      @recordings.get(id) is some(recording)
        and (pieces_held != recording.pieces or @is_delivered(id))
    }
  }
  // A device declares a withdrawal complete as soon as it can.
  claim every device in @devices { device.is_prompt() }
  // Nothing is undone: not a speaker's permissions, a drop, the trail, a receipt, a withdrawal or
  // its completion.
  claim every method {
    every id, recording in old @recordings { @recordings.get(id) == recording }
  }
  claim every method { @changes.keeps_drops_of(old @changes) }
  claim every method {
    every key, _ in old @trail { @trail.has(key) }
  }
  claim every method {
    every id, before in old @devices { keeps_requests_and_receipts(@devices[id], before) }
  }

pub fn Network.new(device_count: Size, archive: DeviceId) -> Network {
  require archive < device_count
  claim result.archive == archive and every id: RecordingId { not result.is_delivered(id) }

  Network { devices: List.filled_by(device_count, id => Device(id, archive)), archive }
}

pub fn Network.record(edit self, recording: Recording) {
  require not @recordings.has(recording.id)
  claim @recordings.get(recording.id) == recording
  claim every (id, holder), hop in @trail {
    holder == id.origin or (old @trail).get((id, holder)) == hop
  }

  // It completes no withdrawal and no drop.
  claim every at, before in old @devices {
    identical(@devices[at].complete_withdrawals, before.complete_withdrawals)
      and identical(@devices[at].news.receipts, before.news.receipts)
  }

  // allow(slow-guard): it reads one permitted list, once for each recording
  @devices[recording.id.origin].record(recording)
  @recordings[recording.id] = recording
  _ = @trail.get_or_insert((recording.id, recording.id.origin), Hop {
    from: recording.id.origin,
    depth: 0,
  })
}

pub fn Network.withdraw(edit self, id: RecordingId, at: DeviceId) {
  require @recordings.has(id)
  claim at < @devices.size and @devices[at].was_asked(id) and @devices[at].knows_withdrawn(id)

  // It completes no withdrawal but this one.
  claim every device, before in old @devices {
    every other, _ in @devices[device].complete_withdrawals {
      before.complete_withdrawals.has(other) or (other == id and device == at)
    }
  }

  claim @no_new_receipt_except(old self, id, at)

  @devices[at].withdraw(id)
}

pub fn Network.allow(edit self, id: RecordingId, carrier: DeviceId, at: DeviceId) {
  require @recordings.has(id)
  claim at < @devices.size and @devices[at].news.changes.is_allowed(id, carrier)
  claim identical(@changes.dropped, old @changes.dropped)
  claim every other: RecordingId {
    every device: DeviceId {
      @changes.is_allowed(other, device)
        == ((old @changes).is_allowed(other, device) or (other == id and device == carrier))
    }
  }

  // It completes no withdrawal and no drop.
  claim every device, before in old @devices {
    identical(@devices[device].complete_withdrawals, before.complete_withdrawals)
      and identical(@devices[device].news.receipts, before.news.receipts)
  }

  @changes.allow(id, carrier)
  @devices[at].allow(id, carrier)
}

pub fn Network.drop(edit self, id: RecordingId, carrier: DeviceId, at: DeviceId) {
  require @recordings.has(id)
  claim at < @devices.size and @devices[at].news.changes.is_dropped(id, carrier)
  claim every other: RecordingId {
    every device: DeviceId {
      @changes.is_dropped(other, device)
        == ((old @changes).is_dropped(other, device) or (other == id and device == carrier))
    }
  }

  // It completes no withdrawal.
  claim every device, before in old @devices {
    identical(@devices[device].complete_withdrawals, before.complete_withdrawals)
  }

  claim @no_new_receipt_except(old self, id, at)
  claim if carrier != at {
    identical(@devices[at].news.receipts, (old @devices)[at].news.receipts)
  }

  @changes.drop(id, carrier)
  @devices[at].drop(id, carrier)
}

pub fn Network.introduce(edit self, a: DeviceId, b: DeviceId) {
  @devices[a].meet(b)
  @devices[b].meet(a)
}

// The receiver's request isn't a message of its own, since losing it is like losing the answer.
pub fn Network.send_news(edit self, from: DeviceId, to: DeviceId) {
  message = @devices[from].news_for(@devices[to].news.heard_counts)
  @in_flight.push(Envelope { from, to, message })
}

// Asks `from` to send the next piece, and returns whether it did.
pub fn Network.send_piece(edit self, id: RecordingId, from: DeviceId, to: DeviceId) -> Bool {
  require from < @devices.size
  claim if (old @devices)[from].knows_withdrawn(id) { identical(@in_flight, old @in_flight) }
  claim if (old @devices)[from].news.changes.is_dropped(id, to) {
    identical(@in_flight, old @in_flight)
  }

  message = @devices[from].send_piece(id, to) else return false
  depth = @trail[(id, from)].depth + 1
  _ = @trail.get_or_insert((id, to), Hop { from, depth })
  @in_flight.push(Envelope { from, to, message })
  true
}

// Hands over the message at this position in `in_flight`. A reply joins the end.
pub fn Network.deliver(edit self, position: Size) {
  envelope = @in_flight.remove(position)
  reply = @devices[envelope.to].receive(envelope.from, envelope.message) else return
  @in_flight.push(Envelope { from: envelope.to, to: envelope.from, message: reply })
}

pub fn Network.lose(edit self, position: Size) { _ = @in_flight.remove(position) }

pub fn Network.repeat(edit self, position: Size) { @in_flight.push(copy @in_flight[position]) }

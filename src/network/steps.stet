// The spec functions and lemmas that are only steps toward a proof. None is a promise in itself.
part of network

// A speaker did ask for this allow, or its writer stands by this receipt.
spec fn is_backed_by_author(item: Item, devices: [Device], changes: Changes) -> Bool {
  match item {
    :allowed(id, carrier) => changes.is_allowed(id, carrier)
    :receipt(receipt) =>
      receipt.device < devices.size and devices[receipt.device].stands_by(receipt)
    else => true
  }
}

// The device still has each withdrawal, drop and receipt that it had, and each speaker's request to
// withdraw. Those that were complete still are.
pub spec fn keeps_requests_and_receipts(device: Device, before: Device) -> Bool {
  (every id in before.news.withdrawn { device.knows_withdrawn(id) })
    and (every key in before.news.changes.dropped { device.news.changes.dropped.has(key) })
    and before.news.receipts.keys().is_prefix_of(device.news.receipts.keys())
    and before.complete_withdrawals.keys().is_prefix_of(device.complete_withdrawals.keys())
    and every id: RecordingId {
      if before.was_asked(id) { device.was_asked(id) }
    }
}

// A device still knows of a withdrawal that it knew of. It's complete if it was before, or if it's
// one of those that have been added since.
pub proof fn withdrawal_is_remembered(device: Device, before: Device, id: RecordingId) {
  require keeps_requests_and_receipts(device, before)
  claim if before.knows_withdrawn(id) { device.knows_withdrawn(id) }
  claim if before.was_asked(id) { device.was_asked(id) }

  spec added = device.complete_withdrawals.keys()[before.complete_withdrawals.size..]
  claim device.complete_withdrawals.has(id)
    == (before.complete_withdrawals.has(id) or added.has(id))
}

// A device still knows of a drop that it knew of. It has the carrier's receipt if it had before, or
// if that's one of those that have been added since.
pub proof fn drop_is_remembered(
  device: Device,
  before: Device,
  id: RecordingId,
  carrier: DeviceId,
) {
  require keeps_requests_and_receipts(device, before)
  claim if before.news.changes.is_dropped(id, carrier) {
    device.news.changes.is_dropped(id, carrier)
  }

  spec added = device.news.receipts.keys()[before.news.receipts.size..]
  claim device.news.has_receipt(id, carrier)
    == (before.news.has_receipt(id, carrier) or added.has((id, carrier)))
}

// What has happened since `before` has made no recording, changed no list, and undone nothing.
pub spec fn Network.follows(self, before: Network) -> Bool {
  identical(@recordings, before.recordings)
    and identical(@changes, before.changes)
    and @devices.size == before.devices.size
    and every id, earlier in before.devices { keeps_requests_and_receipts(@devices[id], earlier) }
}

// Besides that, the trail has only grown by steps between `a` and `b`, and nobody else has a new
// receipt or a newly complete withdrawal.
pub spec fn Network.follows_visit(self, before: Network, a: DeviceId, b: DeviceId) -> Bool {
  @follows(before) and @completes_only_at(before, a, b) and every (id, holder), hop in @trail {
    before.trail.get((id, holder)) == hop
      or (hop.from == a and holder == b)
      or (hop.from == b and holder == a)
  }
}

// No device has a new receipt or a newly complete withdrawal, unless it's `a` or `b`.
pub spec fn Network.completes_only_at(self, before: Network, a: DeviceId, b: DeviceId) -> Bool {
  @devices.size == before.devices.size and every id, earlier in before.devices {
    id == a
      or id == b
      or (identical(@devices[id].news.receipts, earlier.news.receipts)
        and identical(@devices[id].complete_withdrawals, earlier.complete_withdrawals))
  }
}

// No recording or request has been forgotten, and only `a` and `b` can have completed a request.
pub spec fn Network.grew_only_at(self, before: Network, a: DeviceId, b: DeviceId) -> Bool {
  @completes_only_at(before, a, b)
    and (every id, earlier in before.devices { keeps_requests_and_receipts(@devices[id], earlier) })
    and (every id, _ in before.recordings { @recordings.has(id) })
    and @changes.keeps_drops_of(before.changes)
}

// The only new receipt, if there is one, is the one that `at` has just written for this recording.
pub spec fn Network.no_new_receipt_except(
  self,
  before: Network,
  id: RecordingId,
  at: DeviceId,
) -> Bool {
  @devices.size == before.devices.size and every device, earlier in before.devices {
    every key, _ in @devices[device].news.receipts {
      earlier.news.receipts.has(key)
        or (device == at and key == (id, at) and not earlier.news.changes.dropped.has(key))
    }
  }
}

// Every message that's on its way is between `a` and `b`.
pub spec fn Network.is_between(self, a: DeviceId, b: DeviceId) -> Bool {
  every envelope in @in_flight {
    (envelope.from == a or envelope.from == b) and (envelope.to == a or envelope.to == b)
  }
}

// The simulation's trail and the senders' own notes have the same possible holders.
pub proof fn trail_is_exact(network: Network, id: RecordingId, holder: DeviceId) {
  claim network.trail.has((id, holder)) == network.may_have_held(id, holder)
}

// A receipt names only possible holders.
pub proof fn receipts_name_only_holders(network: Network, at: DeviceId, id: RecordingId) {
  require at < network.devices.size

  claim every sender: DeviceId {
    every recipient: DeviceId {
      if network.devices[at].news.names(id, sender, recipient) {
        network.may_have_held(id, recipient)
      }
    }
  }
}

// A device that was asked doesn't stay waiting once everyone that it knows of has confirmed.
pub proof fn confirmed_means_complete(
  network: Network,
  at: DeviceId,
  id: RecordingId,
  holders: [DeviceId],
) {
  require at < network.devices.size

  spec asked = network.devices[at]
  claim if asked.was_asked(id) and asked.news.all_confirmed(id, holders) {
    asked.complete_withdrawals.has(id)
  }

  if asked.news.all_confirmed(id, holders) {
    prove every sender: DeviceId {
      every recipient: DeviceId {
        if asked.news.names(id, sender, recipient) { holders.has(recipient) }
      }
    } by {
      trail_is_confirmed(network, at, id, holders, recipient)
    }
  }
}

// By induction along the trail: a sender that has confirmed names its recipient in its receipt.
proof fn trail_is_confirmed(
  network: Network,
  at: DeviceId,
  id: RecordingId,
  holders: [DeviceId],
  holder: DeviceId,
) {
  require at < network.devices.size and network.devices[at].news.all_confirmed(id, holders)
  require network.trail.has((id, holder))
  decreases network.trail[(id, holder)].depth

  claim holders.has(holder)

  if holder != id.origin {
    sender = network.trail[(id, holder)].from
    trail_is_confirmed(network, at, id, holders, sender)

    // Without this step, the proof takes a long search.
    prove network.devices[at].news.names(id, sender, holder)
  }
}

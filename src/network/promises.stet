// The promises of README.md that follow from the network's claims, and the words that they use.
part of network

// The speaker has listed or allowed this device.
pub spec fn was_permitted(recording: Recording, device: DeviceId, changes: Changes) -> Bool {
  recording.permitted.has(device) or changes.is_allowed(recording.id, device)
}

// The archive has received all of the recording. It may have been withdrawn since.
pub spec fn Network.is_delivered(self, id: RecordingId) -> Bool {
  @archive < @devices.size and @devices[@archive].news.delivered.has(id)
}

// A possible holder is the device that a recording was made on, or one that was sent a piece of it.
pub spec fn Network.may_have_held(self, id: RecordingId, holder: DeviceId) -> Bool {
  (@recordings.has(id) and holder == id.origin)
    or any sender in @devices { sender.has_sent(id, holder) }
}

// Nobody clears a recording before the archive has received all of it, and its first device and the
// archive never do. Any other device that knows the archive has it holds none of it.
pub proof fn clearing_is_safe(network: Network, device: DeviceId, id: RecordingId) {
  require device < network.devices.size

  spec is_carrier = device != network.archive and device != id.origin
  claim if network.devices[device].has_cleared(id) { is_carrier and network.is_delivered(id) }
  claim if is_carrier and network.devices[device].news.delivered.has(id) {
    not network.devices[device].holdings.has(id)
  }
}

// Once any device has a carrier's receipt, that carrier has none of the recording. A receipt is
// never forgotten, so that stays true.
pub proof fn receipt_means_gone(
  network: Network,
  at: DeviceId,
  id: RecordingId,
  carrier: DeviceId,
) {
  require at < network.devices.size and network.devices[at].news.has_receipt(id, carrier)

  claim carrier < network.devices.size
    and network.devices[carrier].has_given_up(id)
    and not network.devices[carrier].holdings.has(id)
}

// A withdrawal is complete exactly when every possible holder's receipt is in, and those are the
// devices that it lists.
pub proof fn completion_is_exact(network: Network, at: DeviceId, id: RecordingId) {
  require at < network.devices.size and network.recordings.has(id)
  require network.devices[at].was_asked(id)

  spec asked = network.devices[at]
  claim asked.complete_withdrawals.has(id) == every holder: DeviceId {
    if network.may_have_held(id, holder) { asked.news.receipts.has((id, holder)) }
  }

  claim if asked.complete_withdrawals.get(id) is some(confirmed) {
    (every holder: DeviceId { confirmed.has(holder) == network.may_have_held(id, holder) })
      and every device in network.devices { not device.holdings.has(id) }
  }

  receipts_are_exact(network, at, id)
  if asked.complete_withdrawals.get(id) is some(confirmed) {
    prove every holder: DeviceId {
      if network.trail.has((id, holder)) { confirmed.has(holder) }
    } by {
      trail_is_confirmed(network, at, id, confirmed, holder)
    }

    prove every position in 0..network.devices.size {
      not network.devices[position].holdings.has(id)
    } by {
      complete_means_gone(network, at, id, position)
    }
  }
}

// Once any device has declared a withdrawal complete, no device has any of that recording. Every
// possible holder has confirmed and given it up for good, so a late piece would be refused.
pub proof fn complete_means_gone(
  network: Network,
  at: DeviceId,
  id: RecordingId,
  device: DeviceId,
) {
  require at < network.devices.size and device < network.devices.size
  require network.devices[at].complete_withdrawals.has(id)

  claim not network.devices[device].holdings.has(id)
  claim if network.trail.has((id, device)) {
    network.devices[at].complete_withdrawals[id].has(device)
      and network.devices[at].news.has_receipt(id, device)
      and network.devices[device].has_given_up(id)
  }

  // Nobody else is said to have confirmed.
  claim if network.devices[at].complete_withdrawals[id].has(device) {
    device == id.origin or network.may_have_held(id, device)
  }

  receipts_are_exact(network, at, id)
  if network.trail.has((id, device)) {
    trail_is_confirmed(network, at, id, network.devices[at].complete_withdrawals[id], device)
    receipt_means_gone(network, at, id, device)
  }
}

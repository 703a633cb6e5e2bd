// The promises of README.md that follow from the network's claims, and the words that they use.
part of network

// The speaker has listed or allowed this device.
pub spec fn was_permitted(recording: Recording, device: DeviceId, changes: Changes) -> Bool {
  recording.permitted.has(device) or changes.is_allowed(recording.id, device)
}

// The archive has received all of the recording. It may have been withdrawn since.
pub spec fn Network.is_delivered(self, id: RecordingId) -> Bool {
  @archive < @devices.size and @devices[@archive].news.delivered.has(id)
}

// A possible holder is the device that a recording was made on, or one that was sent a piece of it.
pub spec fn Network.may_have_held(self, id: RecordingId, holder: DeviceId) -> Bool {
  (@recordings.has(id) and holder == id.origin)
    or any sender in @devices { sender.has_sent(id, holder) }
}

// Nobody clears a recording before the archive has received all of it, and its first device and the
// archive never do. Any other device that knows the archive has it holds none of it.
pub proof fn clearing_is_safe(network: Network, device: DeviceId, id: RecordingId) {
  require device < network.devices.size

  spec is_carrier = device != network.archive and device != id.origin
  claim if network.devices[device].has_cleared(id) { is_carrier and network.is_delivered(id) }
  claim if is_carrier and network.devices[device].news.delivered.has(id) {
    not network.devices[device].holdings.has(id)
  }
}

// Once any device has a carrier's receipt, that carrier has none of the recording. A receipt is
// never forgotten, so that stays true.
pub proof fn receipt_means_gone(
  network: Network,
  at: DeviceId,
  id: RecordingId,
  carrier: DeviceId,
) {
  require at < network.devices.size and network.devices[at].news.has_receipt(id, carrier)

  claim carrier < network.devices.size
    and network.devices[carrier].has_given_up(id)
    and not network.devices[carrier].holdings.has(id)
}

// A withdrawal is complete exactly when every possible holder's receipt is in.
pub proof fn completion_is_exact(network: Network, at: DeviceId, id: RecordingId) {
  require at < network.devices.size and network.recordings.has(id)
  require network.devices[at].was_asked(id)

  spec asked = network.devices[at]
  claim asked.complete_withdrawals.has(id) == every holder: DeviceId {
    if network.may_have_held(id, holder) { asked.news.receipts.has((id, holder)) }
  }

  receipts_name_only_holders(network, at, id)
  if asked.complete_withdrawals.has(id) { complete_means_gone(network, at, id) }
}

// What a complete withdrawal means.
pub proof fn complete_means_gone(network: Network, at: DeviceId, id: RecordingId) {
  require at < network.devices.size and network.devices[at].complete_withdrawals.has(id)

  // No device has any of the recording.
  claim every device in network.devices { not device.holdings.has(id) }

  // Every possible holder has confirmed and given it up for good, so a late piece would be refused.
  claim every holder: DeviceId {
    if network.may_have_held(id, holder) {
      network.devices[at].news.has_receipt(id, holder)
        and holder < network.devices.size
        and network.devices[holder].has_given_up(id)
    }
  }

  // Those are exactly the devices that are said to have confirmed.
  spec confirmed = network.devices[at].complete_withdrawals[id]
  claim every holder: DeviceId {
    confirmed.has(holder) == (holder == id.origin or network.may_have_held(id, holder))
  }

  receipts_name_only_holders(network, at, id)
  prove every holder: DeviceId {
    if network.trail.has((id, holder)) {
      confirmed.has(holder)
        and holder < network.devices.size
        and network.devices[holder].has_given_up(id)
        and not network.devices[holder].holdings.has(id)
    }
  } by {
    trail_is_confirmed(network, at, id, confirmed, holder)
    receipt_means_gone(network, at, id, holder)
  }
}

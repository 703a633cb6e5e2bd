// Where each recording, each allow and each withdrawn copy stands when a simulation ends.
import ./network { Network, confirmed_means_complete, receipts_name_only_holders, trail_is_exact }
import ./recording { DeviceId, Recording, RecordingId }
import ./requests { ListChange, Withdrawal }
import ./scenario { archive }
import ./simulation { Delivery, Simulation }

pub type Status =
  | delivered(Delivery)  // It may have been withdrawn as well.
  | withdrawn
  | archive_not_permitted
  | no_chain
  | waiting  // A chain has met, but hasn't got it through yet.

// Whether `status` is true of the recording. Exactly one is.
pub spec fn is_status(status: Status, recording: Recording, simulation: Simulation) -> Bool {
  is_delivered = simulation.deliveries.has(recording.id)
  is_pending = not is_delivered and not simulation.is_withdrawn(recording.id)
  list = simulation.network.changes.list(recording)
  has_way = list.has(archive)
    and simulation.contacts.links(senders(recording, simulation.network), archive, list)
  match status {
    :delivered(delivery) => simulation.deliveries.get(recording.id) == delivery
    :withdrawn => not is_delivered and simulation.is_withdrawn(recording.id)
    :archive_not_permitted => is_pending and not list.has(archive)
    :no_chain => is_pending and list.has(archive) and not has_way
    :waiting => is_pending and has_way
  }
}

// The listed devices with a whole copy. The first device keeps its own unless it's withdrawn.
pub spec fn senders(recording: Recording, network: Network) -> [DeviceId] {
  network.changes.list(recording).filter(
    carrier => carrier == recording.id.origin
      or (network.devices.get(carrier) is some(device)
        and device.holdings.get(recording.id) is some(holding)
        and holding.pieces == holding.recording.pieces)
  )
}

fn whole_holders(recording: Recording, network: Network) -> List<DeviceId> {
  claim result == senders(recording, network)

  network.changes.carriers(recording).filter(
    carrier => carrier == recording.id.origin
      or network.devices[carrier].holdings.get(recording.id)?.is_whole() == true
  )
}

pub fn status_of(recording: Recording, simulation: Simulation) -> Status {
  claim is_status(result, recording, simulation)

  if simulation.deliveries.get(recording.id) is some(delivery) { return :delivered(delivery) }
  if not simulation.asked_at(recording.id).is_empty() { return :withdrawn }

  // This is the final list, with every change, heard or not.
  carriers = simulation.network.changes.carriers(recording)
  if not carriers.has(archive) { return :archive_not_permitted }
  if simulation.contacts.has_chain(
    whole_holders(recording, simulation.network),
    archive,
    carriers,
  ) {
    :waiting
  } else {
    :no_chain
  }
}

// The devices that would each unblock a recording with no chain, if it alone were allowed.
pub fn ways_round(recording: Recording, simulation: Simulation) -> List<DeviceId> {
  proved require is_status(:no_chain, recording, simulation)

  spec network = simulation.network
  claim every device: DeviceId {
    result.has(device)
      == (device < network.devices.size
        and not network.changes.is_dropped(recording.id, device)
        and simulation.contacts.links(
          senders(recording, network),
          archive,
          network.changes.list(recording) + [device],
        ))
  }

  changes = simulation.network.changes
  holders = whole_holders(recording, simulation.network)
  carriers = changes.carriers(recording)
  bridges = simulation.contacts.bridges(holders, archive, carriers)

  var ways = List<DeviceId>()
  for device in 0..simulation.network.devices.size {
    invariant every other: DeviceId {
      ways.has(other)
        == (other < device and bridges.has(other) and not changes.is_dropped(recording.id, other))
    }

    if bridges.has(device) and not changes.is_dropped(recording.id, device) { ways.push(device) }
  }

  ways
}

// The allows that a speaker should ask for again, in the order asked.
pub fn unheard_allows(simulation: Simulation) -> List<ListChange> {
  // Until a recording is delivered or withdrawn, its first device knows of everyone on its final
  // list, or else each request for that carrier is here.
  claim every event in simulation.played {
    if event.action is :allow(id, carrier, at)
        and simulation.network.recordings.get(id) is some(recording)
        and simulation.network.devices.get(id.origin) is some(first)
        and not simulation.deliveries.has(id)
        and not simulation.is_withdrawn(id)
        and not simulation.network.changes.is_dropped(id, carrier) {
      recording.permitted.has(carrier)
        or first.news.changes.is_allowed(id, carrier)
        or result.has(ListChange { recording: id, carrier, asked_at: at })
    }
  }

  network = simulation.network
  simulation.requests.allows.keys().filter(allow => {
    (id, carrier) = (allow.recording, allow.carrier)
    not simulation.deliveries.has(id)
      and not network.devices[id.origin].news.changes.is_allowed(id, carrier)
      and not network.recordings[id].permitted.has(carrier)
      and not network.changes.is_dropped(id, carrier)
      and simulation.asked_at(id).is_empty()
  })
}

// The possible holders whose receipts the device `at` knows that it's missing.
pub fn awaited(network: Network, id: RecordingId, at: DeviceId) -> List<DeviceId> {
  require at < network.devices.size

  // It has each device on the known trail that hasn't confirmed, and no other.
  spec heard = network.devices[at].news
  claim every holder: DeviceId {
    result.has(holder)
      == (heard.possible_holders(id).has(holder) and not heard.receipts.has((id, holder)))
  }

  // Nobody is awaited who can't have had a copy.
  claim if network.recordings.has(id) {
    every holder in result { network.may_have_held(id, holder) }
  }

  // A withdrawal is never open with nobody to wait for.
  spec asked = network.devices[at]
  claim if asked.was_asked(id) and not asked.complete_withdrawals.has(id) { not result.is_empty() }

  news = network.devices[at].news
  holders = news.possible_holders(id)
  proof receipts_name_only_holders(network, at, id)
  proof confirmed_means_complete(network, at, id, holders)
  holders.filter(holder => not news.has_receipt(id, holder))
}

// This possible holder's receipt is missing for a withdrawal, or for its own drop.
pub spec fn is_owed(simulation: Simulation, id: RecordingId, holder: DeviceId) -> Bool {
  network = simulation.network
  withdrawal_lacks_it = simulation.is_withdrawn(id) and every at, device in network.devices {
    not (simulation.requests.withdrawals.has(Withdrawal { recording: id, asked_at: at })
      and device.news.receipts.has((id, holder)))
  }

  drop_lacks_it = network.changes.is_dropped(id, holder) and every at, device in network.devices {
    not (simulation.requests.drops.has(ListChange { recording: id, carrier: holder, asked_at: at })
      and device.news.receipts.has((id, holder)))
  }

  holder < network.devices.size
    and network.may_have_held(id, holder)
    and (withdrawal_lacks_it or drop_lacks_it)
}

// The possible holders whose receipts haven't reached any device where the speaker asked for them.
// It includes those further down the trail, which those devices don't know of yet.
pub fn unaccounted(simulation: Simulation, id: RecordingId) -> List<DeviceId> {
  // No copy that should have been deleted is left off the list.
  claim every device in simulation.network.devices {
    if device.holdings.has(id)
        and (simulation.is_withdrawn(id) or simulation.network.changes.is_dropped(id, device.id)) {
      result.has(device.id)
    }
  } by {
    holder_owes_receipt(simulation, id, device.id)
  }

  // A possible holder is listed until its receipt arrives, whether or not it has a copy now.
  claim every holder: DeviceId { result.has(holder) == is_owed(simulation, id, holder) }

  asked_at = simulation.asked_at(id)
  var holders = List<DeviceId>()
  for device in 0..simulation.network.devices.size {
    invariant every holder: DeviceId {
      holders.has(holder) == (holder < device and is_owed(simulation, id, holder))
    }

    if owes_receipt(simulation, id, asked_at, device) { holders.push(device) }
  }

  holders
}

// A device that still has a copy hasn't written a receipt, so nobody has one.
proof fn holder_owes_receipt(simulation: Simulation, id: RecordingId, holder: DeviceId) {
  spec network = simulation.network

  require holder < network.devices.size

  claim if network.devices[holder].holdings.has(id)
      and (simulation.is_withdrawn(id) or network.changes.is_dropped(id, holder)) {
    is_owed(simulation, id, holder)
  }

  trail_is_exact(network, id, holder)
  prove every at in 0..network.devices.size {
    if network.devices[at].news.receipts.has((id, holder)) {
      not network.devices[holder].holdings.has(id)
    }
  }
}

fn owes_receipt(
  simulation: Simulation,
  id: RecordingId,
  asked_at: [DeviceId],
  holder: DeviceId,
) -> Bool {
  proved require holder < simulation.network.devices.size
  proved require every at: DeviceId {
    asked_at.has(at)
      == simulation.requests.withdrawals.has(Withdrawal { recording: id, asked_at: at })
  }

  claim result == is_owed(simulation, id, holder)

  network = simulation.network
  withdrawal_lacks_it = not asked_at.is_empty()
    and network.trail.has((id, holder))
    and not asked_at.any(at => network.devices[at].news.has_receipt(id, holder))
  drop_lacks_it = network.changes.is_dropped(id, holder)
    and network.trail.has((id, holder))
    and not network.devices.any(device => {
      drop = ListChange { recording: id, carrier: holder, asked_at: device.id }
      simulation.requests.drops.has(drop) and device.news.has_receipt(id, holder)
    })

  withdrawal_lacks_it or drop_lacks_it
}

// Where each recording and each withdrawn copy stands when a simulation ends.
import ./network { Network, confirmed_means_complete, receipts_are_exact }
import ./recording { DeviceId, Recording, RecordingId }
import ./scenario { archive }
import ./simulation { Delivery, Simulation, trail_is_a_chain }

pub type Status =
  | delivered(Delivery)  // It may have been withdrawn as well.
  | withdrawn
  | archive_not_permitted
  | no_chain
  | waiting  // A chain has met, but not yet in an order that got the recording through.

// Whether `status` is true of the recording. Exactly one is.
pub spec fn is_status(status: Status, recording: Recording, simulation: Simulation) -> Bool {
  is_delivered = simulation.deliveries.has(recording.id)
  is_pending = not is_delivered and not simulation.is_withdrawn(recording.id)
  carriers = simulation.network.changes.carriers(recording)
  has_chain = simulation.contacts.links(recording.id.origin, archive, carriers)
  match status {
    :delivered(delivery) => simulation.deliveries.get(recording.id) == delivery
    :withdrawn => not is_delivered and simulation.is_withdrawn(recording.id)
    :archive_not_permitted => is_pending and not carriers.has(archive)
    :no_chain => is_pending and carriers.has(archive) and not has_chain
    :waiting => is_pending and has_chain
  }
}

pub fn status_of(recording: Recording, simulation: Simulation) -> Status {
  // A recording that the archive has any of, or was ever sent any of, is never called blocked.
  claim if simulation.network.recordings.get(recording.id) == recording
      and (simulation.network.trail.has((recording.id, archive))
        or any device in simulation.network.devices {
          device.id == archive and device.holdings.has(recording.id)
        }) {
    result is not :archive_not_permitted | :no_chain
  }

  claim is_status(result, recording, simulation)

  proof if simulation.network.trail.has((recording.id, archive)) {
    trail_is_a_chain(simulation, recording.id, archive)
  }

  if simulation.deliveries.get(recording.id) is some(delivery) { return :delivered(delivery) }
  if not simulation.asked_at(recording.id).is_empty() { return :withdrawn }

  // This is the final list, with every change, heard or not.
  carriers = simulation.network.changes.carriers(recording)
  if not carriers.has(archive) { return :archive_not_permitted }
  if simulation.contacts.has_chain(recording.id.origin, archive, carriers) {
    :waiting
  } else {
    :no_chain
  }
}

// The possible holders whose receipts the device `at` knows that it's missing.
pub fn awaited(network: Network, id: RecordingId, at: DeviceId) -> List<DeviceId> {
  require at < network.devices.size

  // It has each device on the known trail that hasn't confirmed, and no other.
  spec heard = network.devices[at].news
  claim every holder: DeviceId {
    result.has(holder)
      == (heard.possible_holders(id).has(holder) and not heard.receipts.has((id, holder)))
  }

  // Nobody is awaited who can't have had a copy.
  claim if network.recordings.has(id) {
    every holder in result { network.may_have_held(id, holder) }
  }

  // A withdrawal is never open with nobody to wait for.
  spec asked = network.devices[at]
  claim if asked.was_asked(id) and not asked.complete_withdrawals.has(id) { not result.is_empty() }

  news = network.devices[at].news
  holders = news.possible_holders(id)
  proof receipts_are_exact(network, at, id)
  proof confirmed_means_complete(network, at, id, holders)
  holders.filter(holder => not news.has_receipt(id, holder))
}

pub spec fn is_unaccounted(
  network: Network,
  id: RecordingId,
  asked_at: [DeviceId],
  holder: DeviceId,
) -> Bool {
  holder < network.devices.size and network.may_have_held(id, holder) and every at in asked_at {
    not (at < network.devices.size and network.devices[at].news.receipts.has((id, holder)))
  }
}

// The possible holders whose receipts haven't reached any device where the speaker asked. It
// includes those further down the trail, which those devices don't know of yet.
pub fn unaccounted(network: Network, id: RecordingId, asked_at: [DeviceId]) -> List<DeviceId> {
  // No copy that's still out there is left off the list.
  claim every device in network.devices {
    if device.holdings.has(id) { result.has(device.id) }
  }

  // A possible holder is listed until its receipt arrives, whether or not it has a copy now.
  claim every holder: DeviceId {
    result.has(holder) == is_unaccounted(network, id, asked_at, holder)
  }

  network.devices
    .map(device => device.id)
    .filter(
      holder => network.trail.has((id, holder))
        and not asked_at.any(at => network.devices[at].news.has_receipt(id, holder))
    )
}

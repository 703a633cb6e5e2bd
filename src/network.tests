// All the devices act at once here, on a network that loses, repeats and reorders their messages.
// They're asked to send anything to anyone, whether or not there's a chain.
import random

const device_count = 5
const step_count = 600
const archive = 0

// What someone who watches every message would know. It's kept without the devices' own records.
type Observer {
  addressed: Set<(RecordingId, DeviceId)> = Set(),
  // A recording, a device that a piece of it has reached, and that piece's sender.
  arrived: Set<(RecordingId, DeviceId, DeviceId)> = Set(),
  told_of_withdrawal: Set<(RecordingId, DeviceId)> = Set(),
  requests: List<(RecordingId, DeviceId)> = [],
  allowed: Set<(RecordingId, DeviceId)> = Set(),
  // These have a recording, the dropped carrier, and the device that was told or asked.
  told_of_drop: Set<(RecordingId, DeviceId, DeviceId)> = Set(),
  drops: List<(RecordingId, DeviceId, DeviceId)> = [],
  archived: Set<RecordingId> = Set(),  // The archive has been seen with all of it.
  // The pieces that each had before the last step.
  held: Map<(RecordingId, DeviceId), Size> = Map(),
  // These are only carriers, not the archive or the first device.
  told_of_delivery: Set<(RecordingId, DeviceId)> = Set(),
  told_to_clear: Set<(RecordingId, DeviceId)> = Set(),  // It had some when it was told.
}

fn Observer.was_permitted(self, recording: Recording, device: DeviceId) -> Bool {
  recording.permitted.has(device) or @allowed.has((recording.id, device))
}

fn Observer.told_to_delete(self, id: RecordingId, device: DeviceId) -> Bool {
  @told_of_withdrawal.has((id, device))
    or @told_of_drop.has((id, device, device))
    or @told_to_clear.has((id, device))
}

fn Observer.note_delivery(edit self, id: RecordingId, told: Device) {
  expect @archived.has(id)
  if told.id == archive or told.id == id.origin { return }
  @told_of_delivery.add((id, told.id))
  if told.holdings.has(id) { @told_to_clear.add((id, told.id)) }
}

fn network_with_recordings(edit rng: random.Rng) -> Network {
  var network = Network(device_count, archive)
  for number in 0..3 {
    origin = rng.below(device_count)
    var permitted: List<DeviceId> = [origin]
    for device in 0..device_count {
      if rng.chance(0.7) { permitted.push_unique(device) }
    }

    network.record(Recording {
      id: RecordingId { origin, number },
      permitted,
      pieces: 1 + number % 2,
    })
  }

  network
}

// No device loses a piece unless it was told to, so nobody clears too soon and the keepers never
// do.
fn Observer.note_holdings(edit self, network: Network) {
  for id, recording in network.recordings {
    if network.devices[archive].pieces_held(id) == recording.pieces { @archived.add(id) }
    for device in network.devices {
      before = @held.get((id, device.id)) else 0
      expect device.pieces_held(id) >= before or @told_to_delete(id, device.id)
      @held[(id, device.id)] = device.pieces_held(id)
    }
  }
}

fn heard_by(device: Device) -> List<Item> { device.news.entries.map(entry => entry.item) }

fn last_news(network: Network) -> List<Item> {
  :news(bulletin) = network.in_flight[network.in_flight.size - 1].message else panic("not news")
  bulletin.entries.map(entry => entry.item)
}

// The news that was just sent has all that its receiver lacks, in the order that its sender heard.
fn expect_nothing_left_out(network: Network) {
  Envelope { from, to, .. } = network.in_flight[network.in_flight.size - 1]
  known = heard_by(network.devices[to])
  expect last_news(network).filter(item => not known.has(item))
    == heard_by(network.devices[from]).filter(item => not known.has(item))
}

fn ask_to_send(
  edit network: Network,
  edit observer: Observer,
  id: RecordingId,
  from: DeviceId,
  to: DeviceId,
) -> Bool {
  if not network.send_piece(id, from, to) { return false }
  expect observer.was_permitted(network.recordings[id], to)
  expect not observer.told_to_delete(id, from) and not observer.told_of_drop.has((id, to, from))
  expect to != id.origin and not observer.arrived.has((id, from, to))
  observer.addressed.add((id, to))
  true
}

fn take_step(edit network: Network, edit observer: Observer, edit rng: random.Rng) {
  observer.note_holdings(network)
  id = network.recordings.key_at(rng.below(network.recordings.size))
  from = rng.below(device_count)
  to = (from + 1 + rng.below(device_count - 1)) % device_count
  match rng.below(100) {
    0 => {
      network.withdraw(id, from)
      observer.told_of_withdrawal.add((id, from))
      observer.requests.push((id, from))
    }
    1..=20 => {
      network.send_news(from, to)
      expect_nothing_left_out(network)
    }
    // Many peers are refused, so the others are tried in turn, to keep pieces on their way.
    21..=55 => for offset in 0..device_count {
      peer = (to + offset) % device_count
      if peer != from and ask_to_send(edit network, edit observer, id, from, peer) { break }
    }
    else => if not network.in_flight.is_empty() {
      move_message(edit network, edit observer, edit rng)
    }
  }
}

fn maybe_change_list(edit network: Network, edit observer: Observer, edit rng: random.Rng) {
  id = network.recordings.key_at(rng.below(network.recordings.size))
  (carrier, at) = (rng.below(device_count), rng.below(device_count))
  match rng.below(100) {
    0 | 1 => {
      network.allow(id, carrier, at)
      observer.allowed.add((id, carrier))
    }
    2 => {
      network.drop(id, carrier, at)
      observer.told_of_drop.add((id, carrier, at))
      observer.drops.push((id, carrier, at))
    }
    else => {}
  }
}

fn move_message(edit network: Network, edit observer: Observer, edit rng: random.Rng) {
  // Most messages are prompt, so that news can overtake the ones that linger.
  position = if rng.chance(0.7) {
    network.in_flight.size - 1
  } else {
    rng.below(network.in_flight.size)
  }

  match rng.below(8) {
    0 | 1 => network.lose(position)
    2 => network.repeat(position)
    else => {
      envelope = network.in_flight[position]
      receiver = network.devices[envelope.to]
      if envelope.message is :news(bulletin) {
        for item in bulletin.entries.map(entry => entry.item) {
          if item is :withdrawn(id) { observer.told_of_withdrawal.add((id, envelope.to)) }
          if item is :dropped(id, carrier) { observer.told_of_drop.add((id, carrier, envelope.to)) }
          if item is :delivered(id) { observer.note_delivery(id, receiver) }
        }
      }

      if envelope.message is :piece(recording, _) {
        observer.arrived.add((recording.id, envelope.to, envelope.from))
      }

      if envelope.message is :ack(id, pieces_held)
          and envelope.from == archive
          and pieces_held == network.recordings[id].pieces {
        observer.note_delivery(id, receiver)
      }

      network.deliver(position)
    }
  }
}

fn expect_rules_hold(network: Network, observer: Observer) {
  // Nothing is lost by not sending a recording back, since its sender never needs it again.
  for (id, _, sender) in observer.arrived {
    expect network.devices[sender].pieces_held(id) == network.recordings[id].pieces
      or observer.told_to_delete(id, sender)
  }

  for (id, carrier, at) in observer.drops {
    if network.devices[at].news.has_receipt(id, carrier) {
      expect observer.told_to_delete(id, carrier) and not network.devices[carrier].holdings.has(id)
    }
  }

  for device in network.devices {
    for id, _ in device.holdings {
      expect observer.was_permitted(network.recordings[id], device.id)
      expect not observer.told_to_delete(id, device.id)
      expect not observer.told_of_delivery.has((id, device.id))
    }

    for id, confirmed in device.complete_withdrawals {
      for other in 0..device_count {
        may_have_held = other == id.origin or observer.addressed.has((id, other))
        expect confirmed.has(other) == may_have_held
        expect not may_have_held or observer.told_to_delete(id, other)
        expect not network.devices[other].holdings.has(id)
      }
    }
  }
}

test "the rules hold in any order of events, and withdrawals complete once news gets through" (
  seed: u64,
) {
  var rng = random.new(seed), observer = Observer {}
  var network = network_with_recordings(edit rng)
  do_lists_change = each(false, true)
  for _ in 0..step_count {
    if do_lists_change { maybe_change_list(edit network, edit observer, edit rng) }
    take_step(edit network, edit observer, edit rng)
    expect_rules_hold(network, observer)
  }

  // One round spreads the withdrawals and drops, and the next brings back the receipts.
  for _ in 0..2 {
    for from in 0..device_count {
      for to in 0..device_count {
        network.send_news(from, to)
        network.deliver(network.in_flight.size - 1)
      }
    }
  }

  for (id, carrier) in observer.told_to_clear {
    expect network.devices.all(device => device.news.has_receipt(id, carrier))
  }

  for (id, at) in observer.requests { expect network.devices[at].complete_withdrawals.has(id) }
  for (id, carrier, at) in observer.drops {
    expect network.devices[at].news.has_receipt(id, carrier)
  }
}

// How many of 100 random runs reach a hard case. The test above shows little unless some do.
fn runs_that_reach(
  is_hard_case: fn(Network, Observer) -> Bool,
  do_lists_change: Bool = false,
) -> Int {
  var rng = random.new(1), hard_runs = 0
  for _ in 0..100 {
    var network = network_with_recordings(edit rng), observer = Observer {}, is_hard = false
    for _ in 0..step_count {
      if do_lists_change { maybe_change_list(edit network, edit observer, edit rng) }
      take_step(edit network, edit observer, edit rng)
      is_hard = is_hard or is_hard_case(network, observer)
    }

    if is_hard { hard_runs += 1 }
  }

  hard_runs
}

// Whether a piece is on its way whose recording and recipient pass the test.
fn any_piece_in_flight(network: Network, matches: fn(RecordingId, DeviceId) -> Bool) -> Bool {
  network.in_flight.any(
    envelope => envelope.message is :piece(recording, _) and matches(recording.id, envelope.to)
  )
}

test "in some random runs, a withdrawal completes while a piece is still on its way" {
  hard_runs = runs_that_reach((network, _) => {
    any_piece_in_flight(network, (id, _) => {
      network.devices.any(device => device.complete_withdrawals.has(id))
    })
  })

  expect hard_runs >= 10
}

test "in some random runs, a drop completes while a piece is on its way to that carrier" {
  hard_runs = runs_that_reach((network, observer) => {
    observer.drops.any(((dropped_from, carrier, at)) => {
      network.devices[at].news.has_receipt(dropped_from, carrier)
        and any_piece_in_flight(network, (id, to) => id == dropped_from and to == carrier)
    })
  }, do_lists_change: true)

  expect hard_runs >= 10
}

test "in some random runs, a carrier clears while a piece is on its way to it" {
  hard_runs = runs_that_reach((network, _) => {
    any_piece_in_flight(network, (id, to) => network.devices[to].has_cleared(id))
  })

  expect hard_runs >= 10
}

// Makes a recording, and has one thing happen to it that's news.
fn make_news(edit network: Network, edit rng: random.Rng) {
  count = network.devices.size
  (origin, carrier, at) = (rng.between(1, count - 1), rng.between(1, count - 1), rng.below(count))
  id = RecordingId { origin, number: network.recordings.size }
  network.record(Recording { id, permitted: [origin, carrier, archive], pieces: 1 })
  match rng.below(5) {
    0 => network.withdraw(id, at)
    1 => network.allow(id, carrier, at)
    2 => network.drop(id, carrier, at)
    3 => network.introduce(origin, archive)
    else => for (from, to) in [(origin, carrier), (carrier, archive)] {
      _ = network.send_piece(id, from, to)
      while not network.in_flight.is_empty() { network.deliver(0) }
    }
  }
}

// Otherwise the work grows with the news, times the devices, times their peers.
test "a device is told each item once for each witness, however many peers it has" (seed: u64) {
  count = 20
  var rng = random.new(seed), network = Network(count, archive), told = Map<(DeviceId, Text), Int>()
  for _ in 0..300 {
    if rng.chance(0.1) { make_news(edit network, edit rng) }
    from = rng.below(count)
    to = (from + 1 + rng.below(count - 1)) % count
    network.send_news(from, to)
    for item in last_news(network) {
      // Both devices witness a meeting, and the archive and its sender both witness a delivery.
      witnesses = if item is :met(_, _) | :delivered(_) { 2 } else { 1 }
      edit times = told.get_or_insert((to, "{item}"), 0)
      times += 1
      expect times <= witnesses
    }

    network.deliver(0)
  }
}

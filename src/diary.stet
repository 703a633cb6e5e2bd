// Tells what each event did, by comparing the devices before and after it.
import ./device { Device }
import ./network { Network }
import ./news { Item, Receipt }
import ./recording { DeviceId, RecordingId }
import ./requests { ListChange }
import ./scenario { Action, Event, Scenario }
import ./simulation { Simulation }
import ./visit { Transfer }

// What a device had before an event. Its news and its withdrawals are only added to, so counts will
// do.
type Snapshot { device: DeviceId, heard: Size, complete: Size }

// Plays one event, and returns its entry in the diary.
pub fn play_and_tell(edit simulation: Simulation, scenario: Scenario, event: Event) -> Text {
  claim simulation.played == old simulation.played + [event]

  (first, second) = event.action.participants()
  var snapshots: List<Snapshot> = [snapshot(simulation.network, first)]
  if second != first { snapshots.push(snapshot(simulation.network, second)) }
  drop_count = simulation.requests.drops.size
  outcome = simulation.play(event)

  sent = Set.of(outcome.transfers.map(transfer => transfer.recording))
  var lines = List<Text>()
  for before in snapshots {
    lines.append(discoveries(scenario, simulation.network, before, sent))
  }

  for before in snapshots {
    lines.append(completions(scenario, simulation.network, before))
    for drop in completed_drops(simulation, before, drop_count) {
      lines.push(drop_line(scenario, drop))
    }
  }

  for transfer in outcome.transfers {
    lines.push(transfer_line(scenario, simulation.network, transfer))
    if simulation.network.devices[transfer.from].has_cleared(transfer.recording) {
      name = scenario.device_name(transfer.from)
      lines.push("{name} learns that {cleared(scenario, transfer.recording)}")
    }
  }

  if outcome.lost is some(kind) {
    lines.push("the link drops, and the last {kind.name} is lost")
  }

  var entry = "Day {event.day}: {headline(scenario, event.action)}\n"
  for line in lines { entry.add("  {line}\n") }
  entry
}

fn snapshot(network: Network, id: DeviceId) -> Snapshot {
  device = network.devices[id]
  Snapshot {
    device: id,
    heard: device.news.entries.size,
    complete: device.complete_withdrawals.size,
  }
}

fn headline(scenario: Scenario, action: Action) -> Text {
  match action {
    :record(recording) =>
      "{scenario.device_name(recording.id.origin)} records {scenario.recording_name(recording.id)}"
    :visit(visit) =>
      "{scenario.device_name(visit.first)} meets {scenario.device_name(visit.second)}"
    :withdraw(id, at) => "{scenario.recording_name(id)} is withdrawn at {scenario.device_name(at)}"
    :allow(id, carrier, at) => "{allowed(scenario, id, carrier)} at {scenario.device_name(at)}"
    :drop(id, carrier, at) => "{dropped(scenario, id, carrier)} at {scenario.device_name(at)}"
  }
}

fn allowed(scenario: Scenario, id: RecordingId, carrier: DeviceId) -> Text {
  "{scenario.device_name(carrier)} is allowed for {scenario.recording_name(id)}"
}

fn dropped(scenario: Scenario, id: RecordingId, carrier: DeviceId) -> Text {
  "{scenario.device_name(carrier)} is dropped from {scenario.recording_name(id)}"
}

fn cleared(scenario: Scenario, id: RecordingId) -> Text {
  "{scenario.recording_name(id)} is delivered, and clears its copy"
}

// What the device has heard of speakers' requests, what it did about them, and what it has cleared.
// A recording that was `sent` in this event can only have been cleared by the archive's last ack,
// which is told after that transfer.
fn discoveries(
  scenario: Scenario,
  network: Network,
  before: Snapshot,
  sent: Set<RecordingId>,
) -> List<Text> {
  name = scenario.device_name(before.device)
  device = network.devices[before.device]
  device.news.entries[before.heard..].filter_map(entry => {
    item = entry.item
    fact = match item {
      :withdrawn(id) =>
        "{scenario.recording_name(id)} is withdrawn, and {response(device, id, item)}"
      :allowed(id, carrier) => allowed(scenario, id, carrier)
      :dropped(id, carrier) if carrier == device.id =>
        "it's dropped from {scenario.recording_name(id)}, and {response(device, id, item)}"
      :dropped(id, carrier) => dropped(scenario, id, carrier)
      :delivered(id) if device.has_cleared(id) and not sent.has(id) => cleared(scenario, id)
      :met(_, _) | :delivered(_) | :receipt(_) => return none
    }

    "{name} learns that {fact}"
  })
}

fn response(device: Device, id: RecordingId, reason: Item) -> Str {
  if device.deleted.get(id) == reason { "deletes its copy" } else { "has no copy" }
}

fn completions(scenario: Scenario, network: Network, before: Snapshot) -> List<Text> {
  name = scenario.device_name(before.device)
  completed = network.devices[before.device].complete_withdrawals
  List.filled_by(completed.size - before.complete, index => {
    id = completed.key_at(before.complete + index)
    "{name} declares the withdrawal of {scenario.recording_name(id)} complete"
  })
}

// A drop completes as its receipt arrives, or as it's asked for if the receipt came first. There
// were `drop_count` requests before the event.
fn completed_drops(simulation: Simulation, before: Snapshot, drop_count: Size) -> List<ListChange> {
  news = simulation.network.devices[before.device].news
  if simulation.requests.drops.size > drop_count {
    drop = simulation.requests.drops.key_at(drop_count)
    return if news.has_receipt(drop.recording, drop.carrier) { [drop] } else { [] }
  }

  news.entries[before.heard..].filter_map(entry => {
    :receipt(Receipt { recording, device: carrier, .. }) = entry.item else return none
    drop = ListChange { recording, carrier, asked_at: before.device }
    if simulation.requests.drops.has(drop) { drop } else { none }
  })
}

fn drop_line(scenario: Scenario, drop: ListChange) -> Text {
  (carrier, name) = (scenario.device_name(drop.carrier), scenario.recording_name(drop.recording))
  "{scenario.device_name(drop.asked_at)} declares the drop of {carrier} from {name} complete"
}

fn transfer_line(scenario: Scenario, network: Network, transfer: Transfer) -> Text {
  (from, to) = (scenario.device_name(transfer.from), scenario.device_name(transfer.to))
  name = scenario.recording_name(transfer.recording)
  pieces = transfer.pieces_sent.with_noun("piece", "pieces")
  has = network.devices[transfer.to].holdings.get(transfer.recording)?.amount() else "nothing"
  "{from} sends {pieces} of {name} to {to}, which has {has}"
}

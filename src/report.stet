// The report, in words.
import unicode
import ./device { Device }
import ./findings { awaited, status_of, unaccounted }
import ./network { completion_is_exact }
import ./recording { DeviceId, RecordingId }
import ./scenario { Scenario }
import ./simulation { Simulation }

type Row = List<Text>

pub fn report(scenario: Scenario, simulation: Simulation) -> Text {
  proved require simulation.played == scenario.events

  visits = simulation.visit_count.with_noun("visit", "visits")
  "After day {scenario.last_day}: {visits}, {simulation.cut_count.with_commas()} cut short.\n"
    + recording_sections(scenario, simulation)
    + section("Withdrawals", withdrawal_rows(scenario, simulation))
    + section("Copies unaccounted for", unaccounted_rows(scenario, simulation))
}

fn section(title: Str, rows: [Row]) -> Text {
  var text = "\n{title}: {if rows.is_empty() { "none" } else { rows.size.with_commas() }}\n"
  for line in unicode.format_table(rows, []).lines() { text.add("  {line}\n") }
  text
}

fn recording_sections(scenario: Scenario, simulation: Simulation) -> Text {
  var delivered = List<Row>(), blocked = List<Row>(), waiting = List<Row>()
  for name, recording in scenario.recordings {
    held = "held by {holders(scenario, simulation, recording.id)}"
    match status_of(recording, simulation) {
      :delivered(delivery) => {
        var row: Row = [name, "day {delivery.day}", scenario.list_devices(delivery.route, " > ")]
        if not simulation.asked_at(recording.id).is_empty() { row.push("(withdrawn)") }
        delivered.push(row)
      }
      :withdrawn => {}  // It has a row under Withdrawals.
      :archive_not_permitted => blocked.push([name, "the archive isn't permitted", held])
      :no_chain => blocked.push([name, "no chain of permitted carriers", held])
      :waiting => waiting.push([name, held])
    }
  }

  section("Delivered", delivered) + section("Blocked", blocked) + section("On the way", waiting)
}

fn holders(scenario: Scenario, simulation: Simulation, id: RecordingId) -> Text {
  var names = List<Text>()
  for device in simulation.network.devices {
    holding = device.holdings.get(id) else continue
    name = scenario.device_name(device.id)
    names.push(if holding.is_whole() { name } else { "{name} ({holding.amount()})" })
  }

  names.join(", ")
}

fn withdrawal_rows(scenario: Scenario, simulation: Simulation) -> List<Row> {
  // Each request has a row of its own, which is true.
  claim result.size == simulation.withdrawals.size
  claim every position, (id, at) in simulation.withdrawals.keys() {
    row = result[position]
    withdrawal = simulation.withdrawals[(id, at)]
    row.size == 3
      and row[0] == scenario.recording_name(id)
      and row[1] == "asked at {scenario.device_name(at)} on day {withdrawal.asked_on}"
      and row[2] == progress(scenario, simulation, id, at)
  }

  simulation.withdrawals.keys().map(((id, at)) => [
    scenario.recording_name(id),
    "asked at {scenario.device_name(at)} on day {simulation.withdrawals[(id, at)].asked_on}",
    progress(scenario, simulation, id, at),
  ])
}

fn progress(scenario: Scenario, simulation: Simulation, id: RecordingId, at: DeviceId) -> Text {
  require simulation.withdrawals.has((id, at))

  // A speaker reads "complete" exactly when every possible holder's receipt has reached the device
  // that was asked. No device has any of the recording then.
  spec network = simulation.network
  claim result.starts_with("complete") == every holder: DeviceId {
    if network.may_have_held(id, holder) { network.devices[at].news.receipts.has((id, holder)) }
  }

  claim if result.starts_with("complete") {
    every device in network.devices { not device.holdings.has(id) }
  }

  // The row names exactly the possible holders, or else exactly those that are awaited.
  claim if simulation.withdrawals[(id, at)].completed_on is some(day) {
    network.devices[at].complete_withdrawals.get(id) is some(confirmed)
      and result == "complete on day {day}, confirmed by {scenario.list_devices(confirmed)}"
      and every holder: DeviceId { confirmed.has(holder) == network.may_have_held(id, holder) }
  } else {
    result == "open, waiting for {scenario.list_devices(awaited(network, id, at))}"
  }

  proof completion_is_exact(network, at, id)
  if simulation.withdrawals[(id, at)].completed_on is some(day) {
    confirmed = simulation.network.devices[at].complete_withdrawals[id]
    "complete on day {day}, confirmed by {scenario.list_devices(confirmed)}"
  } else {
    "open, waiting for {scenario.list_devices(awaited(simulation.network, id, at))}"
  }
}

fn unaccounted_rows(scenario: Scenario, simulation: Simulation) -> List<Row> {
  var rows = List<Row>()
  for name, recording in scenario.recordings {
    asked_at = simulation.asked_at(recording.id)
    if asked_at.is_empty() { continue }
    for holder in unaccounted(simulation.network, recording.id, asked_at) {
      truth = what_it_has(simulation.network.devices[holder], recording.id)
      rows.push([name, scenario.device_name(holder), truth])
    }
  }

  rows
}

// Only the simulation can see this. To the device that's waiting, all of these look the same.
fn what_it_has(device: Device, id: RecordingId) -> Text {
  if device.holdings.get(id) is some(holding) { return "still has {holding.amount()}" }
  if device.knows_withdrawn(id) { return "has no copy, and its receipt is on the way" }
  "got nothing from a cut transfer, but hasn't confirmed"
}

// The report, in words.
import unicode
import ./device { Device }
import ./findings {
  awaited, is_owed, is_status, status_of, unaccounted, unheard_allows, ways_round,
}
import ./network { complete_means_gone, completion_is_exact, receipt_means_gone }
import ./recording { DeviceId, Recording, RecordingId }
import ./requests { ListChange, Withdrawal }
import ./scenario { Scenario }
import ./simulation { Simulation }

type Row = List<Text>

pub fn report(scenario: Scenario, simulation: Simulation) -> Text {
  proved require simulation.played == scenario.events

  recordings = recording_rows(scenario, simulation)
  visits = simulation.visit_count.with_noun("visit", "visits")
  "After day {scenario.last_day}: {visits}, {simulation.cut_count.with_commas()} cut short.\n"
    + section("Delivered", recordings.delivered)
    + section("Blocked", recordings.blocked)
    + section("On the way", recordings.waiting)
    + section_if_any("Allows not yet heard", allow_rows(scenario, simulation))
    + section("Withdrawals", withdrawal_rows(scenario, simulation))
    + section_if_any("Dropped carriers", drop_rows(scenario, simulation))
    + section("Copies unaccounted for", unaccounted_rows(scenario, simulation))
}

fn section(title: Str, rows: [Row]) -> Text {
  var text = "\n{title}: {if rows.is_empty() { "none" } else { rows.size.with_commas() }}\n"
  for line in unicode.format_table(rows, []).lines() { text.add("  {line}\n") }
  text
}

fn section_if_any(title: Str, rows: [Row]) -> Text {
  if rows.is_empty() { "" } else { section(title, rows) }
}

data RecordingRows { delivered: List<Row> = [], blocked: List<Row> = [], waiting: List<Row> = [] }

fn recording_rows(scenario: Scenario, simulation: Simulation) -> RecordingRows {
  proved require simulation.played == scenario.events

  // Each recording is under the heading that's true of it, and under no other.
  claim every name, recording in scenario.recordings {
    result.has_placed(name, recording, simulation)
  }

  var rows = RecordingRows {}
  for name, recording in scenario.recordings {
    invariant every other, earlier in scenario.recordings {
      if _rest.has(other) {
        not lists(rows.delivered, other)
          and not lists(rows.blocked, other)
          and not lists(rows.waiting, other)
      } else {
        rows.has_placed(other, earlier, simulation)
      }
    }

    rows.add(scenario, simulation, name, recording)
  }

  rows
}

fn RecordingRows.add(
  edit self,
  scenario: Scenario,
  simulation: Simulation,
  name: Text,
  recording: Recording,
) {
  claim if not lists(old @delivered, name)
      and not lists(old @blocked, name)
      and not lists(old @waiting, name) {
    @has_placed(name, recording, simulation)
  }

  claim every other: Text {
    other == name
      or (lists(@delivered, other) == lists(old @delivered, other)
        and lists(@blocked, other) == lists(old @blocked, other)
        and lists(@waiting, other) == lists(old @waiting, other))
  }

  held = "held by {holders(scenario, simulation, recording.id)}"
  match status_of(recording, simulation) {
    :delivered(delivery) => {
      var row: Row = [name, "day {delivery.day}", scenario.list_devices(delivery.route, " > ")]
      if not simulation.asked_at(recording.id).is_empty() { row.push("(withdrawn)") }
      @delivered.push(row)
    }
    :withdrawn => {}  // It has a row under Withdrawals.
    :archive_not_permitted => @blocked.push([name, "the archive isn't permitted", held])
    :no_chain => {
      var row: Row = [name, "no chain of permitted carriers", held]
      ways = ways_round(recording, simulation)
      if not ways.is_empty() {
        row.push("could go via {scenario.list_devices(ways, " or ")}")
      }

      @blocked.push(row)
    }
    :waiting => @waiting.push([name, held])
  }
}

spec fn RecordingRows.has_placed(
  self,
  name: Str,
  recording: Recording,
  simulation: Simulation,
) -> Bool {
  lists(@delivered, name) == simulation.deliveries.has(recording.id)
    and lists(@waiting, name) == is_status(:waiting, recording, simulation)
    and lists(@blocked, name)
      == (is_status(:no_chain, recording, simulation)
        or is_status(:archive_not_permitted, recording, simulation))
}

spec fn lists(rows: [Row], name: Str) -> Bool {
  any row in rows { row.size > 0 and row[0] == name }
}

fn holders(scenario: Scenario, simulation: Simulation, id: RecordingId) -> Text {
  var names = List<Text>()
  for device in simulation.network.devices {
    holding = device.holdings.get(id) else continue
    name = scenario.device_name(device.id)
    names.push(if holding.is_whole() { name } else { "{name} ({holding.amount()})" })
  }

  names.join(", ")
}

fn allow_rows(scenario: Scenario, simulation: Simulation) -> List<Row> {
  unheard_allows(simulation).map(allow => {
    (carrier, at) = (scenario.device_name(allow.carrier), scenario.device_name(allow.asked_at))
    [
      scenario.recording_name(allow.recording),
      "{carrier} allowed at {at} on day {simulation.requests.allows[allow]}",
      "{scenario.device_name(allow.recording.origin)} hasn't heard",
    ]
  })
}

fn withdrawal_rows(scenario: Scenario, simulation: Simulation) -> List<Row> {
  // Each request has a row of its own, which is true.
  claim result.size == simulation.requests.withdrawals.size
  claim every position, withdrawal in simulation.requests.withdrawals.keys() {
    row = result[position]
    day = simulation.requests.withdrawals[withdrawal].asked_on
    row.size == 3
      and row[0] == scenario.recording_name(withdrawal.recording)
      and row[1] == "asked at {scenario.device_name(withdrawal.asked_at)} on day {day}"
      and row[2] == withdrawal_progress(scenario, simulation, withdrawal)
  }

  simulation.requests.withdrawals.keys().map(withdrawal => {
    day = simulation.requests.withdrawals[withdrawal].asked_on
    [
      scenario.recording_name(withdrawal.recording),
      "asked at {scenario.device_name(withdrawal.asked_at)} on day {day}",
      withdrawal_progress(scenario, simulation, withdrawal),
    ]
  })
}

fn withdrawal_progress(scenario: Scenario, simulation: Simulation, withdrawal: Withdrawal) -> Text {
  require simulation.requests.withdrawals.has(withdrawal)
  spec id = withdrawal.recording
  spec at = withdrawal.asked_at

  // A speaker reads "complete" exactly when every possible holder's receipt has reached the device
  // that was asked. No device has any of the recording then.
  spec network = simulation.network
  claim result.starts_with("complete") == every holder: DeviceId {
    if network.may_have_held(id, holder) { network.devices[at].news.receipts.has((id, holder)) }
  }

  claim if result.starts_with("complete") {
    every device in network.devices { not device.holdings.has(id) }
  }

  // The row names exactly the possible holders, or else exactly those that are awaited.
  claim if simulation.requests.withdrawals[withdrawal].completed_on is some(day) {
    network.devices[at].complete_withdrawals.get(id) is some(confirmed)
      and result == "complete on day {day}, confirmed by {scenario.list_devices(confirmed)}"
      and every holder: DeviceId { confirmed.has(holder) == network.may_have_held(id, holder) }
  } else {
    result == "open, waiting for {scenario.list_devices(awaited(network, id, at))}"
  }

  proof completion_is_exact(network, at, id)
  if simulation.requests.withdrawals[withdrawal].completed_on is some(day) {
    proof complete_means_gone(network, at, id)
    asked = simulation.network.devices[withdrawal.asked_at]
    confirmed = asked.complete_withdrawals[withdrawal.recording]
    "complete on day {day}, confirmed by {scenario.list_devices(confirmed)}"
  } else {
    missing = awaited(simulation.network, withdrawal.recording, withdrawal.asked_at)
    "open, waiting for {scenario.list_devices(missing)}"
  }
}

fn drop_rows(scenario: Scenario, simulation: Simulation) -> List<Row> {
  // Each request has a row of its own, which is true.
  claim result.size == simulation.requests.drops.size
  claim every position, drop in simulation.requests.drops.keys() {
    row = result[position]
    (carrier, at) = (scenario.device_name(drop.carrier), scenario.device_name(drop.asked_at))
    row.size == 3
      and row[0] == scenario.recording_name(drop.recording)
      and row[1] == "{carrier} dropped at {at} on day {simulation.requests.drops[drop].asked_on}"
      and row[2] == drop_progress(scenario, simulation, drop)
  }

  simulation.requests.drops.keys().map(drop => {
    (carrier, at) = (scenario.device_name(drop.carrier), scenario.device_name(drop.asked_at))
    [
      scenario.recording_name(drop.recording),
      "{carrier} dropped at {at} on day {simulation.requests.drops[drop].asked_on}",
      drop_progress(scenario, simulation, drop),
    ]
  })
}

fn drop_progress(scenario: Scenario, simulation: Simulation, drop: ListChange) -> Text {
  require simulation.requests.drops.has(drop)

  // A speaker reads "complete" exactly when the carrier's receipt has reached the device that was
  // asked. The carrier has none of the recording then.
  spec devices = simulation.network.devices
  claim result.starts_with("complete")
    == devices[drop.asked_at].news.receipts.has((drop.recording, drop.carrier))
  claim if result.starts_with("complete") { not devices[drop.carrier].holdings.has(drop.recording) }

  claim if simulation.requests.drops[drop].completed_on is some(day) {
    result == "complete on day {day}"
  } else {
    result == "open, waiting for {scenario.device_name(drop.carrier)}"
  }

  if simulation.requests.drops[drop].completed_on is some(day) {
    proof receipt_means_gone(simulation.network, drop.asked_at, drop.recording, drop.carrier)
    "complete on day {day}"
  } else {
    "open, waiting for {scenario.device_name(drop.carrier)}"
  }
}

fn unaccounted_rows(scenario: Scenario, simulation: Simulation) -> List<Row> {
  // No possible holder is left out while a withdrawal or a drop lacks its receipt.
  claim every name, recording in scenario.recordings {
    every holder: DeviceId {
      if is_owed(simulation, recording.id, holder) {
        any row in result { is_about(row, scenario, name, holder) }
      }
    }
  }

  // There's no other row.
  claim every row in result {
    any name, recording in scenario.recordings {
      any holder: DeviceId {
        is_owed(simulation, recording.id, holder) and is_about(row, scenario, name, holder)
      }
    }
  }

  var rows = List<Row>()
  for name, recording in scenario.recordings {
    rows.append(unaccounted_rows_for(scenario, simulation, name, recording.id))
  }

  rows
}

fn unaccounted_rows_for(
  scenario: Scenario,
  simulation: Simulation,
  name: Str,
  id: RecordingId,
) -> List<Row> {
  claim every holder: DeviceId {
    if is_owed(simulation, id, holder) {
      any row in result { is_about(row, scenario, name, holder) }
    }
  }

  claim every row in result {
    any holder: DeviceId {
      is_owed(simulation, id, holder) and is_about(row, scenario, name, holder)
    }
  }

  unaccounted(simulation, id).map(holder => [
    name,
    scenario.device_name(holder),
    what_it_has(simulation.network.devices[holder], id),
  ])
}

spec fn is_about(row: Row, scenario: Scenario, name: Str, holder: DeviceId) -> Bool {
  row.size == 3 and row[0] == name and scenario.is_named(holder, row[1])
}

// Only the simulation can see this. To the device that's waiting, all of these look the same.
fn what_it_has(device: Device, id: RecordingId) -> Text {
  if device.holdings.get(id) is some(holding) { return "still has {holding.amount()}" }
  if device.has_given_up(id) { return "has no copy, and its receipt is on the way" }
  "got nothing from a cut transfer, but hasn't confirmed"
}

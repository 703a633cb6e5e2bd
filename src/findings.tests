// Whole invented scenarios, checked against what their events alone say should happen.
import ./invent { Sizes, invent }
import ./report { report }
import ./rules/helpers { rows_under }
import ./scenario { Event, Scenario, parse }
import ./simulation { run }
import ./visit { Visit }

const sizes = Sizes { laptops: 7, recordings: 12, days: 12 }

fn pairs_that_met(scenario: Scenario) -> Set<(DeviceId, DeviceId)> {
  var pairs = Set<(DeviceId, DeviceId)>()
  for event in scenario.events {
    if event.action is :visit(visit) { pairs.add((visit.first, visit.second)) }
  }

  pairs
}

// The devices that those meetings link to `start`, using only `allowed` ones.
fn linked(scenario: Scenario, start: DeviceId, allowed: [DeviceId]) -> Set<DeviceId> {
  var reached = Set.of([start])
  pairs = pairs_that_met(scenario)
  for _ in allowed {
    for (a, b) in pairs {
      if allowed.has(a) and allowed.has(b) and (reached.has(a) or reached.has(b)) {
        reached.extend([a, b])
      }
    }
  }

  reached
}

fn is_withdrawn(scenario: Scenario, id: RecordingId) -> Bool {
  scenario.events.any(event => event.action is :withdraw(withdrawn, _) and withdrawn == id)
}

test "if the same pairs keep meeting, all that can be delivered is, and withdrawals complete" (
  seed: Int,
) {
  scenario = parse(invent(sizes, seed))
  var simulation = run(scenario)

  // A round takes anything one step. News has to cross the network, and then copies or receipts do.
  for _ in 0..2 * sizes.laptops {
    for (first, second) in pairs_that_met(scenario) {
      _ = simulation.play(Event { day: 99, action: :visit(Visit { first, second }) })
    }
  }

  for _, recording in scenario.recordings {
    if is_withdrawn(scenario, recording.id) { continue }
    can_arrive = linked(scenario, recording.id.origin, recording.permitted).has(archive)
    expect (simulation.network.devices[archive].pieces_held(recording.id) == recording.pieces)
      == can_arrive
    status = status_of(recording, simulation)
    expect if can_arrive {
      status is :delivered(_)
    } else {
      status is :no_chain | :archive_not_permitted
    }
  }

  everyone: List<DeviceId> = List.filled_by(sizes.laptops + 1, device => device)
  for withdrawal, dates in simulation.requests.withdrawals {
    expect (dates.completed_on is not none)
      == linked(scenario, withdrawal.asked_at, everyone).has(withdrawal.recording.origin)
  }
}

test "the report has every recording, and every copy of a withdrawn one" (seed: Int) {
  scenario = parse(invent(sizes, seed))
  simulation = run(scenario)
  text = report(scenario, simulation)
  delivered = rows_under(text, "Delivered")
  undelivered = rows_under(text, "Blocked") + rows_under(text, "On the way")

  for name, recording in scenario.recordings {
    withdrawn = is_withdrawn(scenario, recording.id)
    expect rows_under(text, "Withdrawals").has(name) == withdrawn
    if withdrawn {
      expect not undelivered.has(name)
      for device in simulation.network.devices {
        if device.holdings.has(recording.id) {
          expect rows_under(text, "Copies", words: 2)
            .has("{name} {scenario.device_name(device.id)}")
        }
      }
    } else {
      is_archived =
        simulation.network.devices[archive].pieces_held(recording.id) == recording.pieces
      expect delivered.has(name) == is_archived and undelivered.has(name) != is_archived
    }
  }
}

test "a delivery's route starts where it was recorded, and has only permitted pairs that met" (
  seed: Int,
) {
  scenario = parse(invent(sizes, seed))
  simulation = run(scenario)
  pairs = pairs_that_met(scenario)
  for id, Delivery { route, .. } in simulation.deliveries {
    expect route.first() == id.origin and route.last() == archive
    for step in 1..route.size {
      expect scenario.recordings.value_at(id.number).permitted.has(route[step])
      expect pairs.has((route[step - 1], route[step])) or pairs.has((route[step], route[step - 1]))
    }
  }
}

// Plays a scenario's events on the network, and notes when things happened. Unlike a device, it
// sees everything, so nothing here is fed back to one.
import ./network { Network }
import ./recording { DeviceId, RecordingId }
import ./routes { Contacts }
import ./scenario { Event, Scenario, archive }
import ./visit { Outcome, Transfer, Visit }

pub data Delivery { day: Int, route: List<DeviceId> }
pub data Withdrawal { asked_on: Int, completed_on: Int? = none }

pub type Simulation {
  pub readonly network: Network,
  pub readonly contacts: Contacts = Contacts(),
  pub readonly visit_count: Int = 0,
  pub readonly cut_count: Int = 0,
  pub readonly deliveries: Map<RecordingId, Delivery> = Map(),
  // By recording, and the device where the speaker asked.
  pub readonly withdrawals: Map<(RecordingId, DeviceId), Withdrawal> = Map(),
  // The way that each whole copy's last piece came.
  routes: Map<(RecordingId, DeviceId), List<DeviceId>> = Map(),
}

pub fn Simulation.new(scenario: Scenario) -> Simulation {
  Simulation { network: Network(scenario.device_names.size, archive) }
}

pub fn run(scenario: Scenario) -> Simulation {
  var simulation = Simulation(scenario)
  for event in scenario.events { _ = simulation.play(event) }
  simulation
}

// The devices where a speaker has asked to withdraw this recording.
pub fn Simulation.asked_at(self, id: RecordingId) -> List<DeviceId> {
  @withdrawals.filter_map(((withdrawn, at), _) => if withdrawn == id { at } else { none })
}

// Returns what was transferred, which is nothing unless the event is a visit.
pub fn Simulation.play(edit self, event: Event) -> Outcome {
  var outcome = Outcome {}
  match event.action {
    :record(recording) => {
      @network.record(recording)
      @note_whole_copy(recording.id, [], recording.id.origin, event.day)
    }
    :visit(visit) => outcome = @play_visit(visit, event.day)
    :withdraw(id, at) => {
      @network.withdraw(id, at)
      _ = @withdrawals.get_or_insert((id, at), Withdrawal { asked_on: event.day })
    }
  }

  for (id, at), edit withdrawal in @withdrawals {
    if withdrawal.completed_on is none and @network.devices[at].complete_withdrawals.has(id) {
      withdrawal.completed_on = event.day
    }
  }

  outcome
}

fn Simulation.play_visit(edit self, visit: Visit, day: Int) -> Outcome {
  outcome = visit.run(edit @network)
  @contacts.add(visit.first, visit.second)
  @visit_count += 1
  if outcome.lost is not none { @cut_count += 1 }

  for Transfer { recording: id, from, to, .. } in outcome.transfers {
    if @network.devices[to].holdings.get(id) is some(holding) and holding.is_whole() {
      @note_whole_copy(id, @routes[(id, from)], to, day)
    }
  }

  outcome
}

fn Simulation.note_whole_copy(
  edit self,
  id: RecordingId,
  came_by: [DeviceId],
  holder: DeviceId,
  day: Int,
) {
  if @routes.has((id, holder)) { return }
  route = came_by + [holder]
  @routes[(id, holder)] = route
  if holder == archive { @deliveries[id] = Delivery { day, route } }
}

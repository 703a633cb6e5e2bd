// Plays a scenario's events on the network, and notes when things happened. Unlike a device, it
// sees everything, so none of its notes is fed back to one.
import ./chains { Contacts }
import ./network { Network }
import ./recording { DeviceId, RecordingId }
import ./requests { Requests, Tally, Withdrawal }
import ./scenario { Event, Scenario, archive, permit_list }
import ./visit { Outcome, Transfer, Turns }

pub data Delivery { day: Int, route: List<DeviceId> }

pub type Simulation {
  pub readonly network: Network,
  turns: Turns = Turns(),
  pub readonly contacts: Contacts = Contacts(),
  pub readonly visit_count: Int = 0,
  pub readonly cut_count: Int = 0,
  pub readonly deliveries: Map<RecordingId, Delivery> = Map(),
  pub readonly requests: Requests = Requests(),
  // The way that each whole copy's last piece came.
  routes: Map<(RecordingId, DeviceId), List<DeviceId>> = Map(),
  // The events so far. Only claims read it, and it isn't stored.
  pub readonly played: ProofOnly<List<Event>> = proof_only([]),
}
  // Each event has had its effect. So a recording's permitted list is the one that's enforced.
  claim every event in @played {
    match event.action {
      :record(recording) => @network.recordings.get(recording.id) == recording
      :visit(visit) => @contacts.have_met(visit.first, visit.second)
        and @contacts.have_met(visit.second, visit.first)
      :allow(id, carrier, _) => @network.changes.is_allowed(id, carrier)
      :withdraw(_, _) | :drop(_, _, _) => true
    }
  }
  // Each withdrawal, allow and drop is noted as a request.
  claim every event in @played { @requests.has(event.action) }
  // Nothing has happened without an event.
  claim every _, recording in @network.recordings {
    any event in @played { event.action is :record(recorded) and recorded == recording }
  }
  claim every a: DeviceId {
    every b: DeviceId {
      if @contacts.have_met(a, b) {
        any event in @played { event.action is :visit(visit) and visit.joins(a, b) }
      }
    }
  }
  claim every id: RecordingId {
    every carrier: DeviceId {
      if @network.changes.is_allowed(id, carrier) {
        any event in @played { event.allows(id, carrier) }
      }
    }
  }
  claim every withdrawal, dates in @requests.withdrawals {
    any event in @played {
      withdrawal.is_asked_in(event) and event.day == dates.asked_on
    }
  }
  claim every drop, dates in @requests.drops {
    any event in @played { drop.is_dropped_in(event) and event.day == dates.asked_on }
  }
  claim every id: RecordingId {
    every carrier: DeviceId {
      if @network.changes.is_dropped(id, carrier) {
        any event in @played { event.drops(id, carrier) }
      }
    }
  }
  // A piece only passes between devices that have met.
  claim every (id, holder), hop in @network.trail {
    holder == id.origin or @contacts.have_met(hop.from, holder)
  }
  // Each request has reached its device, and has a day of completion exactly when it's complete.
  claim @requests.are_up_to_date(@network)

// From a `record` line to the network: a device that isn't named after `permit`, and hasn't been
// allowed so far, holds none of that recording, and has never been sent any.
pub proof fn only_named_devices_get_it(
  scenario: Scenario,
  simulation: Simulation,
  words: [Str],
  device: DeviceId,
) {
  require simulation.played == scenario.events and device < simulation.network.devices.size
  require words.first() == "record" and scenario.has_line(words)
  require every name in permit_list(words) { not scenario.is_named(device, name) }

  spec id = scenario.recordings[words[1]].id

  require every event in simulation.played { not event.allows(id, device) }

  claim not simulation.network.devices[device].holdings.has(id)
  claim not simulation.network.may_have_held(id, device)

  prove simulation.network.recordings.get(id) == scenario.recordings[words[1]]
}

pub fn Simulation.new(scenario: Scenario) -> Simulation {
  claim result.played.is_empty()

  Simulation { network: Network(scenario.device_names.size, archive) }
}

pub fn run(scenario: Scenario) -> Simulation {
  claim result.played == scenario.events

  var simulation = Simulation(scenario)
  for event in scenario.events { _ = simulation.play(event) }
  simulation
}

pub spec fn Simulation.is_withdrawn(self, id: RecordingId) -> Bool {
  any at: DeviceId {
    @requests.withdrawals.has(Withdrawal { recording: id, asked_at: at })
  }
}

// The devices where a speaker has asked to withdraw this recording.
pub fn Simulation.asked_at(self, id: RecordingId) -> List<DeviceId> {
  claim every at: DeviceId {
    result.has(at) == @requests.withdrawals.has(Withdrawal { recording: id, asked_at: at })
  }

  @network.devices
    .map(device => device.id)
    .filter(at => @requests.withdrawals.has(Withdrawal { recording: id, asked_at: at }))
}

// Returns what was transferred, which is nothing unless the event is a visit.
pub fn Simulation.play(edit self, event: Event) -> Outcome {
  claim @played == old @played + [event]

  // A request's dates never change, and it's complete on the day of the event that completes it.
  claim @requests.follow(old @requests, event.day)

  (first, second) = event.action.participants()
  tallies = (Tally(@network.devices[first]), Tally(@network.devices[second]))
  spec before = @network

  var outcome = Outcome {}
  match event.action {
    :record(recording) => @network.record(recording)
    :visit(visit) => {
      outcome = visit.run(edit @network, edit @turns)
      @contacts.add(visit.first, visit.second)
      @visit_count += 1
      if outcome.lost is not none { @cut_count += 1 }
    }
    :withdraw(id, at) => @network.withdraw(id, at)
    :allow(id, carrier, at) => @network.allow(id, carrier, at)
    :drop(id, carrier, at) => @network.drop(id, carrier, at)
  }

  @requests.date_completions(@network, tallies.0, tallies.1, event.day, proof_only(before))
  @requests.add(event, @network)
  @played = proof_only(@played + [event])
  @note_routes(event, outcome)
  outcome
}

fn Simulation.note_routes(edit self, event: Event, outcome: Outcome) {
  if event.action is :record(recording) {
    @note_whole_copy(recording.id, [], recording.id.origin, event.day)
  }

  for Transfer { recording: id, from, to, .. } in outcome.transfers {
    if @network.devices[to].holdings.get(id) is some(holding) and holding.is_whole() {
      @note_whole_copy(id, @routes[(id, from)], to, event.day)
    }
  }
}

fn Simulation.note_whole_copy(
  edit self,
  id: RecordingId,
  came_by: [DeviceId],
  holder: DeviceId,
  day: Int,
) {
  if @routes.has((id, holder)) { return }
  route = came_by + [holder]
  @routes[(id, holder)] = route
  if holder == archive { @deliveries[id] = Delivery { day, route } }
}

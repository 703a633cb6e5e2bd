// Plays a scenario's events on the network, and notes when things happened. Unlike a device, it
// sees everything, so none of its notes is fed back to one.
import ./chains { Contacts }
import ./device { Device }
import ./network { Network, drop_is_remembered, keeps_requests_and_receipts }
import ./recording { DeviceId, RecordingId }
import ./requests { ListChange, Withdrawal }
import ./scenario { Event, Scenario, archive, permit_list }
import ./visit { Outcome, Transfer, Turns, Visit }

pub data Delivery { day: Int, route: List<DeviceId> }

pub data Dates { asked_on: Int, completed_on: Int? = none }

pub type Drops = Map<ListChange, Dates>

pub type Simulation {
  pub readonly network: Network,
  turns: Turns = Turns(),
  pub readonly contacts: Contacts = Contacts(),
  pub readonly visit_count: Int = 0,
  pub readonly cut_count: Int = 0,
  pub readonly deliveries: Map<RecordingId, Delivery> = Map(),
  pub readonly withdrawals: Map<Withdrawal, Dates> = Map(),
  pub readonly drops: Drops = Map(),
  // The day that each allow was first asked for.
  pub readonly allows: Map<ListChange, Int> = Map(),
  // The way that each whole copy's last piece came.
  routes: Map<(RecordingId, DeviceId), List<DeviceId>> = Map(),
  // The events so far. Only claims read it, and it isn't stored.
  pub readonly played: ProofOnly<List<Event>> = proof_only([]),
}
  // Each event has had its effect. So a recording's permitted list is the one that's enforced.
  claim every event in @played {
    match event.action {
      :record(recording) => @network.recordings.get(recording.id) == recording
      :visit(visit) => @contacts.have_met(visit.first, visit.second)
        and @contacts.have_met(visit.second, visit.first)
      :withdraw(id, at) => @withdrawals.has(Withdrawal { recording: id, asked_at: at })
      :allow(id, carrier, at) => @network.changes.is_allowed(id, carrier)
        and @allows.has(ListChange { recording: id, carrier, asked_at: at })
      :drop(id, carrier, at) => @drops.has(ListChange { recording: id, carrier, asked_at: at })
    }
  }
  // Nothing has happened without an event.
  claim every _, recording in @network.recordings {
    any event in @played { event.action is :record(recorded) and recorded == recording }
  }
  claim every a: DeviceId {
    every b: DeviceId {
      if @contacts.have_met(a, b) {
        any event in @played { event.action is :visit(visit) and visit.joins(a, b) }
      }
    }
  }
  claim every id: RecordingId {
    every carrier: DeviceId {
      if @network.changes.is_allowed(id, carrier) {
        any event in @played { event.allows(id, carrier) }
      }
    }
  }
  claim every key, withdrawal in @withdrawals {
    (id, at) = (key.recording, key.asked_at)
    any event in @played {
      event.action == :withdraw(id, at) and event.day == withdrawal.asked_on
    }
  }
  claim every key, request in @drops {
    (id, carrier, at) = (key.recording, key.carrier, key.asked_at)
    any event in @played {
      event.action is :drop(recording, dropped, asked)
        and recording == id
        and dropped == carrier
        and asked == at
        and event.day == request.asked_on
    }
  }
  claim every id: RecordingId {
    every carrier: DeviceId {
      if @network.changes.is_dropped(id, carrier) {
        any event in @played { event.drops(id, carrier) }
      }
    }
  }
  // A piece only passes between devices that have met.
  claim every (id, holder), hop in @network.trail {
    holder == id.origin or @contacts.have_met(hop.from, holder)
  }
  // A withdrawal has reached its device, and has a day of completion exactly when that device has
  // declared it complete.
  claim withdrawals_are_dated(@withdrawals, @network)
  // A drop has reached its device, and has a day of completion exactly when that device has the
  // carrier's receipt.
  claim drops_are_dated(@drops, @network)

spec fn withdrawals_are_dated(withdrawals: Map<Withdrawal, Dates>, network: Network) -> Bool {
  every key, withdrawal in withdrawals {
    (id, at) = (key.recording, key.asked_at)
    at < network.devices.size
      and network.recordings.has(id)
      and network.devices[at].was_asked(id)
      and network.devices[at].knows_withdrawn(id)
      and (withdrawal.completed_on is not none) == network.devices[at].complete_withdrawals.has(id)
  }
}

spec fn drops_are_dated(drops: Drops, network: Network) -> Bool {
  every key, request in drops {
    (id, carrier, at) = (key.recording, key.carrier, key.asked_at)
    at < network.devices.size
      and network.changes.is_dropped(id, carrier)
      and network.devices[at].news.changes.is_dropped(id, carrier)
      and (request.completed_on is not none) == network.devices[at].news.has_receipt(id, carrier)
  }
}

// From a `record` line to the network: a device that isn't named after `permit`, and hasn't been
// allowed so far, holds none of that recording, and has never been sent any.
pub proof fn only_named_devices_get_it(
  scenario: Scenario,
  simulation: Simulation,
  words: [Str],
  device: DeviceId,
) {
  require simulation.played == scenario.events and device < simulation.network.devices.size
  require words.first() == "record" and scenario.has_line(words)
  require every name in permit_list(words) { not scenario.is_named(device, name) }

  spec id = scenario.recordings[words[1]].id

  require every event in simulation.played { not event.allows(id, device) }

  claim not simulation.network.devices[device].holdings.has(id)
  claim not simulation.network.may_have_held(id, device)

  prove simulation.network.recordings.get(id) == scenario.recordings[words[1]]
}

pub fn Simulation.new(scenario: Scenario) -> Simulation {
  claim result.played.is_empty()

  Simulation { network: Network(scenario.device_names.size, archive) }
}

pub fn run(scenario: Scenario) -> Simulation {
  claim result.played == scenario.events

  var simulation = Simulation(scenario)
  for event in scenario.events { _ = simulation.play(event) }
  simulation
}

pub spec fn Simulation.is_withdrawn(self, id: RecordingId) -> Bool {
  any at: DeviceId { @withdrawals.has(Withdrawal { recording: id, asked_at: at }) }
}

// The devices where a speaker has asked to withdraw this recording.
pub fn Simulation.asked_at(self, id: RecordingId) -> List<DeviceId> {
  claim every at: DeviceId {
    result.has(at) == @withdrawals.has(Withdrawal { recording: id, asked_at: at })
  }

  @network.devices
    .map(device => device.id)
    .filter(at => @withdrawals.has(Withdrawal { recording: id, asked_at: at }))
}

// Returns what was transferred, which is nothing unless the event is a visit.
pub fn Simulation.play(edit self, event: Event) -> Outcome {
  claim @played == old @played + [event]

  claim every key, request in @withdrawals {
    request.follows((old @withdrawals).get(key), event.day)
  }

  claim every key, request in @drops { request.follows((old @drops).get(key), event.day) }

  // The dates are proved for each kind of event apart, since the proof is lost for all at once.
  spec before = @network
  var outcome = Outcome {}
  match event.action {
    :record(recording) => {
      @network.record(recording)
      proof drops_stay_dated(@drops, before, @network, recording.id, archive)
      prove withdrawals_are_dated(@withdrawals, @network)
      prove drops_are_dated(@drops, @network)
    }
    :visit(visit) => {
      outcome = run_visit(visit, edit @network, edit @turns, edit @drops, event.day)
      @contacts.add(visit.first, visit.second)
      @visit_count += 1
      if outcome.lost is not none { @cut_count += 1 }
      date_completions(edit @withdrawals, @network, event.day)
      prove withdrawals_are_dated(@withdrawals, @network)
      prove drops_are_dated(@drops, @network)
    }
    :withdraw(id, at) => {
      @network.withdraw(id, at)
      proof drops_stay_dated(@drops, before, @network, id, at)
      edit withdrawal = @withdrawals.get_or_insert(
        Withdrawal { recording: id, asked_at: at },
        Dates { asked_on: event.day },
      )
      withdrawal.date_if_complete(id, @network.devices[at], event.day)
      prove withdrawals_are_dated(@withdrawals, @network)
      prove drops_are_dated(@drops, @network)
    }
    :allow(id, carrier, at) => {
      @network.allow(id, carrier, at)
      _ = @allows.get_or_insert(ListChange { recording: id, carrier, asked_at: at }, event.day)
      proof drops_stay_dated(@drops, before, @network, id, at)
      prove withdrawals_are_dated(@withdrawals, @network)
      prove drops_are_dated(@drops, @network)
    }
    :drop(id, carrier, at) => {
      @network.drop(id, carrier, at)
      proof drops_stay_dated(@drops, before, @network, id, at)
      edit request = @drops.get_or_insert(
        ListChange { recording: id, carrier, asked_at: at },
        Dates { asked_on: event.day },
      )
      if @network.devices[at].news.has_receipt(id, carrier) { request.date(event.day) }
      prove withdrawals_are_dated(@withdrawals, @network)
      prove drops_are_dated(@drops, @network)
    }
  }

  @played = proof_only(@played + [event])
  @note_routes(event, outcome)
  outcome
}

fn date_completions(edit withdrawals: Map<Withdrawal, Dates>, network: Network, day: Int) {
  claim withdrawals.keys() == (old withdrawals).keys()
  claim every key, before in old withdrawals {
    (id, at) = (key.recording, key.asked_at)
    withdrawals.get(key) == before.dated(
      at < network.devices.size and network.devices[at].complete_withdrawals.has(id),
      day,
    )
  }

  for Withdrawal { recording: id, asked_at: at }, edit withdrawal in withdrawals {
    withdrawal.date_if_complete(id, network.devices[at], day)
  }
}

fn Dates.date_if_complete(edit self, id: RecordingId, asked: Device, day: Int) {
  if @completed_on is none and asked.complete_withdrawals.has(id) { @completed_on = day }
}

// Only a visit completes an earlier drop. A device that's asked to drop itself confirms at once, so
// a receipt that it writes later isn't one that it was waiting for.
proof fn drops_stay_dated(
  drops: Drops,
  before: Network,
  network: Network,
  confirmed: RecordingId,
  writer: DeviceId,
) {
  require drops_are_dated(drops, before)
    and network.no_new_receipt_except(before, confirmed, writer)
  require every at, earlier in before.devices {
    keeps_requests_and_receipts(network.devices[at], earlier)
  }

  require every key in before.changes.dropped { network.changes.dropped.has(key) }
  claim drops_are_dated(drops, network)

  prove every key, _ in drops {
    (id, carrier, at) = (key.recording, key.carrier, key.asked_at)
    at < network.devices.size
      and network.devices[at].news.changes.is_dropped(id, carrier)
      and network.devices[at].news.has_receipt(id, carrier)
        == before.devices[at].news.has_receipt(id, carrier)
  } by {
    (id, carrier, at) = (key.recording, key.carrier, key.asked_at)
    drop_is_remembered(network.devices[at], before.devices[at], id, carrier)
  }
}

// Runs a visit, and dates the drops that it completes.
fn run_visit(
  visit: Visit,
  edit network: Network,
  edit turns: Turns,
  edit drops: Drops,
  day: Int,
) -> Outcome {
  proved require drops_are_dated(drops, network)
  claim network.follows_visit(old network, visit.first, visit.second)
  claim drops_are_dated(drops, network)
  claim drops.keys() == (old drops).keys()
  claim every key, request in drops { request.follows((old drops).get(key), day) }

  spec before = network
  spec undated = drops
  known_to_first = network.devices[visit.first].news.receipts.size
  known_to_second = network.devices[visit.second].news.receipts.size
  outcome = visit.run(edit network, edit turns)
  prove every at in 0..network.devices.size {
    every key: (RecordingId, DeviceId) {
      earlier = before.devices[at].news.receipts
      now = network.devices[at].news.receipts
      earlier.size <= now.size
        and now.has(key) == (earlier.has(key) or now.keys()[earlier.size..].has(key))
    }
  } by {
    drop_is_remembered(network.devices[at], before.devices[at], key.0, key.1)
  }

  date_drops(edit drops, network.devices[visit.first], known_to_first, day)
  date_drops(edit drops, network.devices[visit.second], known_to_second, day)
  prove every key, earlier in undated {
    (id, carrier, at) = (key.recording, key.carrier, key.asked_at)
    at < network.devices.size
      and network.devices[at].news.changes.is_dropped(id, carrier)
      and (earlier.completed_on is none or network.devices[at].news.has_receipt(id, carrier))
      and drops.get(key) == earlier.dated(network.devices[at].news.receipts.has((id, carrier)), day)
  } by {
    (id, carrier, at) = (key.recording, key.carrier, key.asked_at)
    drop_is_remembered(network.devices[at], before.devices[at], id, carrier)
    if at == visit.first {
      prove drops.get(key) == earlier.dated(
        network.devices[at].news.receipts.keys()[known_to_first..].has((id, carrier)),
        day,
      )
    }
  }

  outcome
}

// Dates the drops that this device's new receipts complete. It had `known` receipts before, and
// going through the others at each visit would be slow.
fn date_drops(edit drops: Drops, asked: Device, known: Size, day: Int) {
  proved require known <= asked.news.receipts.size
  spec arrived = asked.news.receipts.keys()
  claim drops.keys() == (old drops).keys()
  claim every key, before in old drops {
    (id, carrier, at) = (key.recording, key.carrier, key.asked_at)
    drops.get(key) == before.dated(at == asked.id and arrived[known..].has((id, carrier)), day)
  }

  for position in known..asked.news.receipts.size {
    invariant drops.keys() == (old drops).keys()
    invariant every key, before in old drops {
      (id, carrier, at) = (key.recording, key.carrier, key.asked_at)
      drops.get(key)
        == before.dated(at == asked.id and arrived[known..position].has((id, carrier)), day)
    }

    (id, carrier) = asked.news.receipts.key_at(position)
    if edit drops.get(ListChange { recording: id, carrier, asked_at: asked.id }) is some(request) {
      request.date(day)
    }
  }
}

fn Dates.date(edit self, day: Int) {
  if @completed_on is none { @completed_on = day }
}

// A request's dates never change, and it's complete on the day of the event that completes it.
spec fn Dates.follows(self, before: Dates?, day: Int) -> Bool {
  @asked_on == (before?.asked_on else day)
    and if before is some(earlier) and earlier.completed_on is not none {
      @completed_on == earlier.completed_on
    } else {
      @completed_on is none or @completed_on == day
    }
}

spec fn Dates.dated(self, is_complete: Bool, day: Int) -> Dates {
  if is_complete and @completed_on is none { Dates { ..self, completed_on: day } } else { self }
}

fn Simulation.note_routes(edit self, event: Event, outcome: Outcome) {
  if event.action is :record(recording) {
    @note_whole_copy(recording.id, [], recording.id.origin, event.day)
  }

  for Transfer { recording: id, from, to, .. } in outcome.transfers {
    if @network.devices[to].holdings.get(id) is some(holding) and holding.is_whole() {
      @note_whole_copy(id, @routes[(id, from)], to, event.day)
    }
  }
}

fn Simulation.note_whole_copy(
  edit self,
  id: RecordingId,
  came_by: [DeviceId],
  holder: DeviceId,
  day: Int,
) {
  if @routes.has((id, holder)) { return }
  route = came_by + [holder]
  @routes[(id, holder)] = route
  if holder == archive { @deliveries[id] = Delivery { day, route } }
}

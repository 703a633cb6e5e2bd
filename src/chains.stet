// Who meets whom, and the search for a chain of carriers.
import ./recording { DeviceId }

pub type Contacts { neighbors: Map<DeviceId, List<DeviceId>> = Map() }
  claim every a: DeviceId {
    every b: DeviceId { @have_met(a, b) == @have_met(b, a) }
  }

pub fn Contacts.new() -> Contacts { Contacts {} }

pub fn Contacts.have_met(self, a: DeviceId, b: DeviceId) -> Bool {
  @neighbors.get(a) is some(met) and met.has(b)
}

pub fn Contacts.add(edit self, a: DeviceId, b: DeviceId) {
  // It adds this meeting, both ways round, and changes no other.
  claim every x: DeviceId {
    every y: DeviceId {
      @have_met(x, y) == ((old self).have_met(x, y) or (x == a and y == b) or (x == b and y == a))
    }
  }

  @neighbors.get_or_insert(a, []).push_unique(b)
  @neighbors.get_or_insert(b, []).push_unique(a)
}

// Carriers, each of which has met the next.
pub spec data Chain { devices: List<DeviceId> }

pub spec fn Contacts.is_chain(
  self,
  chain: Chain,
  starts: [DeviceId],
  to: DeviceId,
  carriers: [DeviceId],
) -> Bool {
  chain.devices.size > 0
    and starts.has(chain.devices[0])
    and chain.devices.last() == to
    and (every device in chain.devices { carriers.has(device) })
    and every step in 1..chain.devices.size {
      @have_met(chain.devices[step - 1], chain.devices[step])
    }
}

pub spec fn Contacts.links(self, starts: [DeviceId], to: DeviceId, carriers: [DeviceId]) -> Bool {
  any chain: Chain { @is_chain(chain, starts, to, carriers) }
}

// Whether past meetings link any of `starts` to `to` through carriers alone. Both ends have to be
// carriers.
pub fn Contacts.has_chain(self, starts: [DeviceId], to: DeviceId, carriers: [DeviceId]) -> Bool {
  claim result == @links(starts, to, carriers)

  if not carriers.has(to) { return false }
  if starts.has(to) {
    proof links_itself(self, starts, to, carriers)
    return true
  }

  reached = @search(starts, carriers, to)
  proof link_stays_within(self, starts, to, carriers, reached)
  reached.has(to)
}

// Where there's no chain, the devices that would each make one if it alone became a carrier. Such a
// device has met both sides of the gap, so two searches find them all.
pub fn Contacts.bridges(
  self,
  starts: [DeviceId],
  to: DeviceId,
  carriers: [DeviceId],
) -> Set<DeviceId> {
  proved require carriers.has(to) and not @links(starts, to, carriers)
  proved require every start in starts { carriers.has(start) }
  claim every device: DeviceId {
    result.has(device) == @links(starts, to, carriers + [device])
  }

  near = @search(starts, carriers, none)
  far = @search([to], carriers, none)
  prove every device: DeviceId {
    @links(starts, to, carriers + [device]) == (@any_met(near, device) and @any_met(far, device))
  } by {
    bridge_links(self, starts, to, carriers, near, far, device)
    only_bridge_links(self, starts, to, carriers, near, far, device)
  }

  @met_by(near).intersection(@met_by(far))
}

fn Contacts.met_by(self, devices: [DeviceId]) -> Set<DeviceId> {
  claim every other: DeviceId { result.has(other) == @any_met(devices, other) }

  var met = Set<DeviceId>()
  for device in devices { met.extend(@neighbors.get(device) else []) }
  met
}

spec fn Contacts.any_met(self, devices: [DeviceId], other: DeviceId) -> Bool {
  any device in devices { @have_met(device, other) }
}

// The carriers that `starts` have a chain to. With a goal, it stops when it has found that one.
fn Contacts.search(
  self,
  starts: [DeviceId],
  carriers: [DeviceId],
  goal: DeviceId?,
) -> List<DeviceId> {
  claim every device in result { @links(starts, device, carriers) }
  claim (goal is some(to) and result.has(to)) or @is_closed(result, starts, carriers)

  // This runs for many recordings at each visit, so a device is looked up by its index.
  var is_unreached = List.filled((carriers.max() else 0) + 1, false)
  for carrier in carriers { is_unreached[carrier] = true }

  var reached = List<DeviceId>(), followed = 0
  for position, start in starts {
    invariant marks_the_rest(is_unreached, reached, carriers)
    invariant every earlier in starts[..position] {
      reached.has(earlier) or not carriers.has(earlier)
    }

    if is_unreached.get(start) != true { continue }
    proof links_itself(self, starts, start, carriers)
    is_unreached[start] = false
    reached.push(start)
  }

  while followed < reached.size {
    // Whatever the search finds has a real chain.
    invariant every device in reached { @links(starts, device, carriers) }
    invariant every device in reached[..followed] { @leads_only_to(device, reached, carriers) }

    device = reached[followed]
    met = @neighbors.get(device) else []
    for position, next in met {
      // Without this, the proof needs a long search.
      invariant marks_the_rest(is_unreached, reached, carriers)
      invariant every earlier in met[..position] {
        reached.has(earlier) or not carriers.has(earlier)
      }

      if is_unreached.get(next) != true { continue }
      proof link_goes_on(self, starts, device, next, carriers)
      is_unreached[next] = false
      reached.push(next)
      if goal == next { return reached }
    }

    followed += 1
  }

  reached
}

spec fn marks_the_rest(marks: [Bool], reached: [DeviceId], carriers: [DeviceId]) -> Bool {
  (every carrier in carriers { carrier < marks.size }) and every device in 0..marks.size {
    marks[device] == (carriers.has(device) and not reached.has(device))
  }
}

spec fn Contacts.leads_only_to(
  self,
  device: DeviceId,
  reached: [DeviceId],
  carriers: [DeviceId],
) -> Bool {
  every next in carriers {
    if @have_met(device, next) { reached.has(next) }
  }
}

// `reached` has the carriers among `starts`, and no step leads out of it.
spec fn Contacts.is_closed(
  self,
  reached: [DeviceId],
  starts: [DeviceId],
  carriers: [DeviceId],
) -> Bool {
  (every start in starts { reached.has(start) or not carriers.has(start) })
    and every device in reached { @leads_only_to(device, reached, carriers) }
}

proof fn links_itself(
  contacts: Contacts,
  starts: [DeviceId],
  device: DeviceId,
  carriers: [DeviceId],
) {
  require starts.has(device) and carriers.has(device)
  claim contacts.links(starts, device, carriers)

  prove contacts.is_chain(Chain { devices: [device] }, starts, device, carriers)
}

// A chain goes on to any carrier that its last device has met.
proof fn link_goes_on(
  contacts: Contacts,
  starts: [DeviceId],
  last: DeviceId,
  to: DeviceId,
  carriers: [DeviceId],
) {
  require contacts.links(starts, last, carriers)
    and contacts.have_met(last, to)
    and carriers.has(to)
  claim contacts.links(starts, to, carriers)

  prove every chain: Chain {
    if contacts.is_chain(chain, starts, last, carriers) { contacts.links(starts, to, carriers) }
  } by {
    prove contacts.is_chain(Chain { devices: chain.devices + [to] }, starts, to, carriers)
  }
}

// If no step leads out of what was reached, any chain ends there.
proof fn link_stays_within(
  contacts: Contacts,
  starts: [DeviceId],
  to: DeviceId,
  carriers: [DeviceId],
  reached: [DeviceId],
) {
  claim if contacts.is_closed(reached, starts, carriers) and contacts.links(starts, to, carriers) {
    reached.has(to)
  }

  // Whichever chain links them, it never leaves what was reached.
  prove every chain: Chain {
    if contacts.is_closed(reached, starts, carriers)
        and contacts.is_chain(chain, starts, to, carriers) {
      reached.has(to)
    }
  } by {
    // The chain's last device is `to`.
    chain_stays_within(contacts, chain, starts, to, carriers, reached, chain.devices.size - 1)
  }
}

// By induction along the chain: a search that has every step from each device has all of it.
proof fn chain_stays_within(
  contacts: Contacts,
  chain: Chain,
  starts: [DeviceId],
  to: DeviceId,
  carriers: [DeviceId],
  reached: [DeviceId],
  step: Int,
) {
  require contacts.is_chain(chain, starts, to, carriers) and 0 <= step < chain.devices.size
  require contacts.is_closed(reached, starts, carriers)
  decreases step
  claim reached.has(chain.devices[step])

  if step > 0 {
    chain_stays_within(contacts, chain, starts, to, carriers, reached, step - 1)
  }
}

// A chain is still one with more starts and more carriers.
proof fn link_widens(
  contacts: Contacts,
  starts: [DeviceId],
  to: DeviceId,
  carriers: [DeviceId],
  more_starts: [DeviceId],
  more_carriers: [DeviceId],
) {
  require every start in starts { more_starts.has(start) }
  require every carrier in carriers { more_carriers.has(carrier) }
  claim if contacts.links(starts, to, carriers) { contacts.links(more_starts, to, more_carriers) }
}

// Two chains to the same device join up, since a meeting counts both ways.
proof fn links_join(
  contacts: Contacts,
  starts: [DeviceId],
  middle: DeviceId,
  ends: [DeviceId],
  carriers: [DeviceId],
) {
  require contacts.links(starts, middle, carriers) and contacts.links(ends, middle, carriers)
  claim any end in ends { contacts.links(starts, end, carriers) }

  prove every chain: Chain {
    if contacts.is_chain(chain, ends, middle, carriers) {
      contacts.links(starts, chain.devices[0], carriers)
    }
  } by {
    chain_leads_back(contacts, starts, chain, ends, middle, carriers, chain.devices.size - 1)
  }
}

proof fn chain_leads_back(
  contacts: Contacts,
  starts: [DeviceId],
  chain: Chain,
  ends: [DeviceId],
  middle: DeviceId,
  carriers: [DeviceId],
  step: Int,
) {
  require contacts.is_chain(chain, ends, middle, carriers) and 0 <= step < chain.devices.size
  require contacts.links(starts, chain.devices[step], carriers)
  decreases step
  claim contacts.links(starts, chain.devices[0], carriers)

  if step > 0 {
    link_goes_on(contacts, starts, chain.devices[step], chain.devices[step - 1], carriers)
    chain_leads_back(contacts, starts, chain, ends, middle, carriers, step - 1)
  }
}

// A device that has met both sides of a gap makes a chain.
proof fn bridge_links(
  contacts: Contacts,
  starts: [DeviceId],
  to: DeviceId,
  carriers: [DeviceId],
  near: [DeviceId],
  far: [DeviceId],
  bridge: DeviceId,
) {
  require every device in near { contacts.links(starts, device, carriers) }
  require every device in far { contacts.links([to], device, carriers) }

  spec wider = carriers + [bridge]
  claim if contacts.any_met(near, bridge) and contacts.any_met(far, bridge) {
    contacts.links(starts, to, wider)
  }

  if near.first_where(device => contacts.have_met(device, bridge)) is some(a)
      and far.first_where(device => contacts.have_met(device, bridge)) is some(b) {
    // Each side reaches the bridge, and the two chains join there.
    link_widens(contacts, starts, a, carriers, starts, wider)
    link_goes_on(contacts, starts, a, bridge, wider)
    link_widens(contacts, [to], b, carriers, [to], wider)  // The same, from the other end.
    link_goes_on(contacts, [to], b, bridge, wider)         // So both sides reach the bridge.
    links_join(contacts, starts, bridge, [to], wider)
  }
}

// No other device does, since it would leave one side closed.
proof fn only_bridge_links(
  contacts: Contacts,
  starts: [DeviceId],
  to: DeviceId,
  carriers: [DeviceId],
  near: [DeviceId],
  far: [DeviceId],
  bridge: DeviceId,
) {
  require carriers.has(to) and not contacts.links(starts, to, carriers)
  require every start in starts { carriers.has(start) }
  require every device in near { contacts.links(starts, device, carriers) }
  require every device in far { contacts.links([to], device, carriers) }
  require contacts.is_closed(near, starts, carriers) and contacts.is_closed(far, [to], carriers)

  spec wider = carriers + [bridge]
  claim if contacts.links(starts, to, wider) {
    contacts.any_met(near, bridge) and contacts.any_met(far, bridge)
  }

  if not contacts.any_met(near, bridge) {
    prove contacts.is_closed(near, starts, wider)  // The bridge adds no way out of the near side.
    link_stays_within(contacts, starts, to, wider, near)
  } else if not contacts.any_met(far, bridge) and contacts.links(starts, to, wider) {
    // The chain would run backwards from `to` to a start, without leaving the far side.
    prove contacts.is_closed(far, [to], wider)
    prove every start in starts { not contacts.links([to], start, wider) } by {
      link_stays_within(contacts, [to], start, wider, far)  // So the start is on the far side,
      links_itself(contacts, starts, start, carriers)       // and was linked without the bridge.
      if far.has(start) { links_join(contacts, starts, start, [to], carriers) }
    }

    links_itself(contacts, [to], to, wider)
    links_join(contacts, [to], to, starts, wider)
  }
}

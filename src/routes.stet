// Who meets whom, and the search for a chain of carriers.
import ./recording { DeviceId }

pub type Contacts { neighbors: Map<DeviceId, List<DeviceId>> = Map() }

pub fn Contacts.new() -> Contacts { Contacts {} }

pub fn Contacts.have_met(self, a: DeviceId, b: DeviceId) -> Bool {
  @neighbors.get(a) is some(met) and met.has(b)
}

pub fn Contacts.add(edit self, a: DeviceId, b: DeviceId) {
  // It adds this meeting, both ways round, and changes no other.
  claim every x: DeviceId {
    every y: DeviceId {
      @have_met(x, y) == ((old self).have_met(x, y) or (x == a and y == b) or (x == b and y == a))
    }
  }

  @neighbors.get_or_insert(a, []).push_unique(b)
  @neighbors.get_or_insert(b, []).push_unique(a)
}

// Carriers, each of which has met the next.
pub spec data Chain { devices: List<DeviceId> }

pub spec fn Contacts.is_chain(
  self,
  chain: Chain,
  from: DeviceId,
  to: DeviceId,
  carriers: [DeviceId],
) -> Bool {
  chain.devices.first() == from
    and chain.devices.last() == to
    and (every device in chain.devices { carriers.has(device) })
    and every step in 1..chain.devices.size {
      @have_met(chain.devices[step - 1], chain.devices[step])
    }
}

pub spec fn Contacts.links(self, from: DeviceId, to: DeviceId, carriers: [DeviceId]) -> Bool {
  any chain: Chain { @is_chain(chain, from, to, carriers) }
}

// Whether past meetings link `from` to `to` through carriers alone. Both ends have to be carriers.
pub fn Contacts.has_chain(self, from: DeviceId, to: DeviceId, carriers: [DeviceId]) -> Bool {
  claim result == @links(from, to, carriers)

  if not carriers.has(from) or not carriers.has(to) { return false }

  // This runs for many recordings at each visit, so a device is looked up by its index.
  var is_unreached = List.filled((carriers.max() else from) + 1, false)
  for carrier in carriers { is_unreached[carrier] = carrier != from }

  var reached: List<DeviceId> = [from], followed = 0
  proof links_itself(self, from, carriers)
  while followed < reached.size {
    invariant followed <= reached.size and reached.has(from)
    invariant marks_the_rest(is_unreached, reached, carriers)

    // Whatever the search finds has a real chain.
    invariant every device in reached { @links(from, device, carriers) }
    invariant every device in reached[..followed] {
      device != to and @leads_only_to(device, reached, carriers)
    }

    if not is_unreached[to] { return true }
    device = reached[followed]
    met = @neighbors.get(device) else []
    for position, next in met {
      // Without this, the proof needs a long search.
      invariant marks_the_rest(is_unreached, reached, carriers)
      invariant every earlier in met[..position] {
        reached.has(earlier) or not carriers.has(earlier)
      }

      invariant every other in reached { @links(from, other, carriers) }

      if is_unreached.get(next) != true { continue }
      proof link_goes_on(self, from, device, next, carriers)
      is_unreached[next] = false
      reached.push(next)
    }

    followed += 1
  }

  // No step leads out of what was reached, so any chain would have ended there.
  prove every chain: Chain {
    if @is_chain(chain, from, to, carriers) { reached.has(to) }
  } by {
    chain_stays_within(self, chain, from, to, carriers, reached, chain.devices.size - 1)
  }

  false
}

spec fn marks_the_rest(marks: [Bool], reached: [DeviceId], carriers: [DeviceId]) -> Bool {
  (every carrier in carriers { carrier < marks.size }) and every device in 0..marks.size {
    marks[device] == (carriers.has(device) and not reached.has(device))
  }
}

spec fn Contacts.leads_only_to(
  self,
  device: DeviceId,
  reached: [DeviceId],
  carriers: [DeviceId],
) -> Bool {
  every next in carriers {
    if @have_met(device, next) { reached.has(next) }
  }
}

pub proof fn links_itself(contacts: Contacts, device: DeviceId, carriers: [DeviceId]) {
  require carriers.has(device)
  claim contacts.links(device, device, carriers)

  prove contacts.is_chain(Chain { devices: [device] }, device, device, carriers)
}

// A chain goes on to any carrier that its last device has met.
pub proof fn link_goes_on(
  contacts: Contacts,
  from: DeviceId,
  last: DeviceId,
  to: DeviceId,
  carriers: [DeviceId],
) {
  require contacts.links(from, last, carriers) and contacts.have_met(last, to) and carriers.has(to)
  claim contacts.links(from, to, carriers)

  prove every chain: Chain {
    if contacts.is_chain(chain, from, last, carriers) { contacts.links(from, to, carriers) }
  } by {
    prove contacts.is_chain(Chain { devices: chain.devices + [to] }, from, to, carriers)
  }
}

// By induction along the chain: a search that has every step from each device has all of it.
proof fn chain_stays_within(
  contacts: Contacts,
  chain: Chain,
  from: DeviceId,
  to: DeviceId,
  carriers: [DeviceId],
  reached: [DeviceId],
  step: Int,
) {
  require contacts.is_chain(chain, from, to, carriers) and 0 <= step < chain.devices.size
  require reached.has(from)
    and every device in reached { contacts.leads_only_to(device, reached, carriers) }
  decreases step
  claim reached.has(chain.devices[step])

  if step > 0 {
    chain_stays_within(contacts, chain, from, to, carriers, reached, step - 1)
  }
}

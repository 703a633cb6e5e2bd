// Who meets whom, and the search for a chain of carriers.
import graph
import ./recording { DeviceId }

pub type Contacts { neighbors: Map<DeviceId, List<DeviceId>> = Map() }

pub fn Contacts.new() -> Contacts { Contacts {} }

pub fn Contacts.have_met(self, a: DeviceId, b: DeviceId) -> Bool {
  @neighbors.get(a) is some(met) and met.has(b)
}

pub fn Contacts.add(edit self, a: DeviceId, b: DeviceId) {
  @neighbors.get_or_insert(a, []).push_unique(b)
  @neighbors.get_or_insert(b, []).push_unique(a)
}

// Whether past meetings link `from` to `to` through carriers alone. Both ends have to be carriers.
pub fn Contacts.has_chain(self, from: DeviceId, to: DeviceId, carriers: [DeviceId]) -> Bool {
  if not carriers.has(from) or not carriers.has(to) { return false }
  found = graph.first_reachable(
    [from],
    device => device == to,
    device => (@neighbors.get(device) else []).filter(next => carriers.has(next)),
  )
  found is not none
}

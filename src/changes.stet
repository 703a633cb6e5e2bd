// Changes to permitted lists. A recording's label keeps its original list, so its list now is the
// label's with these applied.
import ./recording { DeviceId, Recording, RecordingId }

// Allows and drops are kept apart and only added to, so the order that they come in doesn't matter.
pub type Changes {
  allowed: Map<RecordingId, List<DeviceId>> = Map(),
  pub readonly dropped: Set<(RecordingId, DeviceId)> = Set(),
}

pub fn Changes.new() -> Changes { Changes {} }

pub fn Changes.is_allowed(self, id: RecordingId, carrier: DeviceId) -> Bool {
  @allowed.get(id) is some(carriers) and carriers.has(carrier)
}

pub fn Changes.is_dropped(self, id: RecordingId, carrier: DeviceId) -> Bool {
  @dropped.has((id, carrier))
}

pub fn Changes.allow(edit self, id: RecordingId, carrier: DeviceId) {
  claim every other: RecordingId {
    every device: DeviceId {
      @is_allowed(other, device)
        == ((old self).is_allowed(other, device) or (other == id and device == carrier))
    }
  }

  @allowed.get_or_insert(id, []).push_unique(carrier)
}

pub fn Changes.drop(edit self, id: RecordingId, carrier: DeviceId) { @dropped.add((id, carrier)) }

pub fn Changes.permits(self, recording: Recording, device: DeviceId) -> Bool {
  (recording.permitted.has(device) or @is_allowed(recording.id, device))
    and not @is_dropped(recording.id, device)
}

// The devices that it permits. One that was both listed and allowed is there twice.
pub fn Changes.carriers(self, recording: Recording) -> List<DeviceId> {
  claim result == @list(recording)

  var carriers = recording.permitted + (@allowed.get(recording.id) else [])
  carriers.retain(carrier => not @is_dropped(recording.id, carrier))
  carriers
}

// The original list, plus allows, less drops.
pub spec fn Changes.list(self, recording: Recording) -> [DeviceId] {
  claim every device: DeviceId { result.has(device) == @permits(recording, device) }

  (recording.permitted + (@allowed.get(recording.id) else [])).filter(
    carrier => not @dropped.has((recording.id, carrier))
  )
}

pub spec fn Changes.keeps_drops_of(self, before: Changes) -> Bool {
  every id: RecordingId {
    every carrier: DeviceId {
      if before.is_dropped(id, carrier) { @is_dropped(id, carrier) }
    }
  }
}

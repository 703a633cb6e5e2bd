// Changes to permitted lists. A recording's label keeps its original list, so its list now is the
// label's with these applied.
import ./recording { DeviceId, Recording, RecordingId }

pub type Changes { allowed: Map<RecordingId, List<DeviceId>> = Map() }

pub fn Changes.new() -> Changes { Changes {} }

pub fn Changes.is_allowed(self, id: RecordingId, carrier: DeviceId) -> Bool {
  @allowed.get(id) is some(carriers) and carriers.has(carrier)
}

pub fn Changes.allow(edit self, id: RecordingId, carrier: DeviceId) {
  claim every other: RecordingId {
    every device: DeviceId {
      @is_allowed(other, device)
        == ((old self).is_allowed(other, device) or (other == id and device == carrier))
    }
  }

  @allowed.get_or_insert(id, []).push_unique(carrier)
}

pub fn Changes.permits(self, recording: Recording, device: DeviceId) -> Bool {
  recording.permitted.has(device) or @is_allowed(recording.id, device)
}

// The devices that it permits. One that was both listed and allowed is there twice.
pub fn Changes.carriers(self, recording: Recording) -> List<DeviceId> {
  recording.permitted + (@allowed.get(recording.id) else [])
}

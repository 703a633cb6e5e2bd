// The rules that each device follows. A device sees only its own state and the messages that reach
// it, and any message may be lost, repeated or late.
import ./recording { DeviceId, Holding, Recording, RecordingId }

pub type Message = piece(Recording, index: Size) | ack(RecordingId, pieces_held: Size)

pub type Device {
  pub readonly id: DeviceId,
  pub readonly holdings: Map<RecordingId, Holding> = Map(),
  // Every device that was ever sent a piece, whether or not it answered.
  pub readonly recipients: Map<RecordingId, List<DeviceId>> = Map(),
  // How many pieces each recipient has acknowledged, which is where a transfer resumes.
  acknowledged: Map<(RecordingId, DeviceId), Size> = Map(),
}

pub fn Device.new(id: DeviceId) -> Device { Device { id } }

pub fn Device.sent_to(self, id: RecordingId) -> List<DeviceId> { @recipients.get(id) else [] }

pub fn Device.pieces_held(self, id: RecordingId) -> Size { @holdings.get(id)?.pieces else 0 }

fn Device.may_hold(self, recording: Recording) -> Bool { recording.permitted.has(@id) }

// Stores a recording that was made on this device.
pub fn Device.record(edit self, recording: Recording) {
  require recording.id.origin == @id and @may_hold(recording)

  @holdings[recording.id] = Holding { recording, pieces: recording.pieces }
}

// Returns the next piece that `peer` lacks, or none if it has them all or mustn't be sent any.
// Nothing else makes a piece, so no mistake in choosing a route can leak a recording.
pub fn Device.send_piece(edit self, id: RecordingId, peer: DeviceId) -> Message? {
  holding = try @holdings.get(id)
  if not holding.is_whole() or not holding.recording.permitted.has(peer) { return none }
  index = @acknowledged.get((id, peer)) else 0
  if index >= holding.pieces { return none }

  // The peer is noted before the piece leaves, since it may arrive and its ack be lost.
  @recipients.get_or_insert(id, []).push_unique(peer)
  :piece(holding.recording, index)
}

// Handles a message, and returns the reply if there is one.
pub fn Device.receive(edit self, from: DeviceId, message: Message) -> Message? {
  match message {
    :piece(recording, index) => {
      if not @may_hold(recording) { return none }
      @store_piece(recording, index)
      :ack(recording.id, @pieces_held(recording.id))
    }
    :ack(id, pieces_held) => {
      edit acknowledged = @acknowledged.get_or_insert((id, from), 0)
      acknowledged = max(acknowledged, pieces_held)  // An old ack may arrive after a newer one.
      none
    }
  }
}

// Any piece but the next one is a repeat. The ack then tells its sender where to go on from.
fn Device.store_piece(edit self, recording: Recording, index: Size) {
  if index != @pieces_held(recording.id) { return }
  @holdings[recording.id] = Holding { recording, pieces: index + 1 }
}

// A recording, and who may hold it. The sound itself isn't simulated, only its length in pieces.

pub type DeviceId = Size
pub type PieceCount = Int where it >= 1

// Identifies a recording without saying what it is. `origin` is the device that it was made on.
pub data RecordingId { origin: DeviceId, number: Size }

// This label travels with every piece, so each carrier knows the speaker's wishes.
pub data Recording { id: RecordingId, permitted: List<DeviceId>, pieces: PieceCount }

// The first `pieces` pieces of a recording. An interrupted transfer can leave fewer than all.
pub data Holding { recording: Recording, pieces: PieceCount }

pub fn Holding.is_whole(self) -> Bool { @pieces == @recording.pieces }

pub fn Holding.amount(self) -> Text {
  if @is_whole() { "a whole copy" } else { "{@pieces} of {@recording.pieces} pieces" }
}

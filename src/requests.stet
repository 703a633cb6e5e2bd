// What speakers have asked for, and when.
import ./recording { DeviceId, RecordingId }

// A speaker may ask for the same thing at several devices, and each is a request of its own.
pub data Withdrawal { recording: RecordingId, asked_at: DeviceId }

// An allow or a drop.
pub data ListChange { recording: RecordingId, carrier: DeviceId, asked_at: DeviceId }

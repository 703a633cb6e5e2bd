// The simulated world: every device, and the messages on their way between them. It decides
// nothing. Its caller chooses who speaks, and which messages arrive and in what order.
import ./device { Device, Message }
import ./recording { DeviceId, Recording, RecordingId }

pub data Envelope { from: DeviceId, to: DeviceId, message: Message }

pub type Network {
  pub readonly devices: List<Device>,
  // Each recording, with the permissions that its speaker gave. No device can see this.
  pub readonly recordings: Map<RecordingId, Recording> = Map(),
  pub readonly in_flight: List<Envelope> = [],
}
  claim every id, device in @devices { device.id == id }
  // No device holds any of a recording unless its speaker permitted that device.
  claim every device in @devices {
    every id, holding in device.holdings {
      @recordings.get(id) == holding.recording and holding.recording.permitted.has(device.id)
    }
  }
  // No piece is even on its way to a device that the speaker didn't permit.
  claim every envelope in @in_flight {
    if envelope.message is :piece(recording, _) {
      @recordings.get(recording.id) == recording and recording.permitted.has(envelope.to)
    }
  }

pub fn Network.new(device_count: Size, archive: DeviceId) -> Network {
  require archive < device_count

  Network { devices: List.filled_by(device_count, id => Device(id, archive)) }
}

pub fn Network.record(edit self, recording: Recording) {
  require not @recordings.has(recording.id)

  @devices[recording.id.origin].record(recording)
  @recordings[recording.id] = recording
}

pub fn Network.withdraw(edit self, id: RecordingId, at: DeviceId) {
  require @recordings.has(id)

  @devices[at].withdraw(id)
}

pub fn Network.introduce(edit self, a: DeviceId, b: DeviceId) {
  @devices[a].meet(b)
  @devices[b].meet(a)
}

pub fn Network.send_news(edit self, from: DeviceId, to: DeviceId) {
  @in_flight.push(Envelope { from, to, message: @devices[from].news_for(to) })
}

// Asks `from` to send the next piece, and returns whether it did.
pub fn Network.send_piece(edit self, id: RecordingId, from: DeviceId, to: DeviceId) -> Bool {
  message = @devices[from].send_piece(id, to) else return false
  @in_flight.push(Envelope { from, to, message })
  true
}

// Hands over the message at this position in `in_flight`. A reply joins the end.
pub fn Network.deliver(edit self, position: Size) {
  envelope = @in_flight.remove(position)
  reply = @devices[envelope.to].receive(envelope.from, envelope.message) else return
  @in_flight.push(Envelope { from: envelope.to, to: envelope.from, message: reply })
}

pub fn Network.lose(edit self, position: Size) { _ = @in_flight.remove(position) }

pub fn Network.repeat(edit self, position: Size) { @in_flight.push(copy @in_flight[position]) }

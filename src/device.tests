const ana = 1
const ben = 2
const cai = 3

const song = RecordingId { origin: ana, number: 0 }

fn song_for(permitted: List<DeviceId>) -> Recording { Recording { id: song, permitted, pieces: 2 } }

fn laptop(id: DeviceId) -> Device { Device(id) }

fn ana_with_song(permitted: List<DeviceId>) -> Device {
  var device = laptop(ana)
  device.record(song_for(permitted))
  device
}

// Sends one piece of the song and its ack, and returns false if there was none to send.
fn pass_piece(edit sender: Device, edit receiver: Device) -> Bool {
  piece = sender.send_piece(song, receiver.id) else return false
  ack = receiver.receive(sender.id, piece) else panic("the piece was refused")
  _ = sender.receive(receiver.id, ack)
  true
}

fn pass_song(edit sender: Device, edit receiver: Device) {
  while pass_piece(edit sender, edit receiver) {}
}

test "a permitted device gets the recording a piece at a time" {
  var sender = ana_with_song([ana, ben]), receiver = laptop(ben)
  expect pass_piece(edit sender, edit receiver) and receiver.pieces_held(song) == 1
  expect pass_piece(edit sender, edit receiver) and receiver.pieces_held(song) == 2
  expect sender.send_piece(song, ben) is none
  expect sender.sent_to(song) == [ben]
}

test "a device that isn't permitted is sent nothing, and would keep nothing" {
  var sender = ana_with_song([ana, ben]), outsider = laptop(cai)
  expect sender.send_piece(song, cai) is none and sender.sent_to(song).is_empty()
  expect outsider.receive(ana, :piece(song_for([ana, ben]), 0)) is none
  expect outsider.holdings.is_empty()
}

test "a recipient is remembered even if it never answers" {
  var sender = ana_with_song([ana, ben])
  _ = sender.send_piece(song, ben)
  expect sender.sent_to(song) == [ben]
}

test "a piece whose ack was lost is sent again, and counted once" {
  var sender = ana_with_song([ana, ben]), receiver = laptop(ben)
  piece = sender.send_piece(song, ben) else panic("no piece")
  _ = receiver.receive(ana, piece)
  expect pass_piece(edit sender, edit receiver) and receiver.pieces_held(song) == 1
  expect sender.send_piece(song, ben) is some(:piece(_, 1))
}

test "a late ack doesn't restart a transfer" {
  var sender = ana_with_song([ana, ben]), receiver = laptop(ben)
  pass_song(edit sender, edit receiver)
  _ = sender.receive(ben, :ack(song, 1))
  expect sender.send_piece(song, ben) is none
}

test "part of a recording isn't passed on, and another carrier can finish it" {
  var first = ana_with_song([ana, ben, cai]), second = laptop(ben), third = laptop(cai)
  expect pass_piece(edit first, edit third)
  expect third.send_piece(song, ben) is none

  pass_song(edit first, edit second)
  pass_song(edit second, edit third)
  expect third.pieces_held(song) == 2
}

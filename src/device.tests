const archive = 0
const ana = 1
const ben = 2
const cai = 3
const dev = 4

const song = RecordingId { origin: ana, number: 0 }

fn song_for(permitted: List<DeviceId>) -> Recording { Recording { id: song, permitted, pieces: 2 } }

fn laptop(id: DeviceId) -> Device { Device(id, archive) }

fn ana_with_song(permitted: List<DeviceId>) -> Device {
  var device = laptop(ana)
  device.record(song_for(permitted))
  device
}

// Sends one piece of the song and its ack, and returns false if there was none to send.
fn pass_piece(edit sender: Device, edit receiver: Device) -> Bool {
  piece = sender.send_piece(song, receiver.id) else return false
  ack = receiver.receive(sender.id, piece) else panic("the piece was refused")
  _ = sender.receive(receiver.id, ack)
  true
}

fn pass_song(edit sender: Device, edit receiver: Device) {
  while pass_piece(edit sender, edit receiver) {}
}

test "a permitted device gets the recording a piece at a time" {
  var sender = ana_with_song([ana, ben]), receiver = laptop(ben)
  expect pass_piece(edit sender, edit receiver) and receiver.pieces_held(song) == 1
  expect pass_piece(edit sender, edit receiver) and receiver.pieces_held(song) == 2
  expect sender.send_piece(song, ben) is none
  expect sender.sent_to(song) == [ben]
}

test "a device that isn't permitted is sent nothing, and would keep nothing" {
  var sender = ana_with_song([ana, ben]), outsider = laptop(cai)
  expect sender.send_piece(song, cai) is none and sender.sent_to(song).is_empty()
  expect outsider.receive(ana, :piece(song_for([ana, ben]), 0)) is none
  expect outsider.holdings.is_empty()
}

test "a recipient is remembered even if it never answers" {
  var sender = ana_with_song([ana, ben])
  _ = sender.send_piece(song, ben)
  expect sender.sent_to(song) == [ben]
}

test "a piece whose ack was lost is sent again, and counted once" {
  var sender = ana_with_song([ana, ben]), receiver = laptop(ben)
  piece = sender.send_piece(song, ben) else panic("no piece")
  _ = receiver.receive(ana, piece)
  expect pass_piece(edit sender, edit receiver) and receiver.pieces_held(song) == 1
  expect sender.send_piece(song, ben) is some(:piece(_, 1))
}

test "a piece that skips ahead isn't counted" {
  var receiver = laptop(ben)
  expect receiver.receive(ana, :piece(song_for([ana, ben]), 1)) == :ack(song, 0)
  expect receiver.holdings.is_empty()
}

test "a late ack doesn't restart a transfer" {
  var sender = ana_with_song([ana, ben]), receiver = laptop(ben)
  pass_song(edit sender, edit receiver)
  _ = sender.receive(ben, :ack(song, 1))
  expect sender.send_piece(song, ben) is none
}

test "part of a recording isn't passed on, and another carrier can finish it" {
  var first = ana_with_song([ana, ben, cai]), second = laptop(ben), third = laptop(cai)
  expect pass_piece(edit first, edit third)
  expect third.send_piece(song, ben) is none

  pass_song(edit first, edit second)
  pass_song(edit second, edit third)
  expect third.pieces_held(song) == 2
}

test "nothing goes to the first device, or to a sender once even a repeated piece has arrived" {
  var first = ana_with_song([ana, ben, cai]), second = laptop(ben), third = laptop(cai)
  pass_song(edit first, edit second)
  pass_song(edit first, edit third)
  piece = second.send_piece(song, cai) else panic("no piece")
  expect third.send_piece(song, ben) is not none

  _ = third.receive(ben, piece)
  expect third.send_piece(song, ben) is none and third.send_piece(song, ana) is none
}

fn tell(sender: Device, edit receiver: Device) {
  _ = receiver.receive(sender.id, sender.news_for(receiver.news.heard_counts))
}

test "a recording is offered once there's news of a chain to the archive" {
  var sender = ana_with_song([ana, ben, archive]), carrier = laptop(ben)
  carrier.meet(archive)
  expect sender.recordings_for(ben).is_empty()
  tell(carrier, edit sender)
  expect sender.recordings_for(ben) == [song]
}

test "a chain through a device that isn't permitted doesn't count" {
  var sender = ana_with_song([ana, ben, archive]), carrier = laptop(ben), outsider = laptop(cai)
  outsider.meet(archive)
  outsider.meet(ben)
  tell(outsider, edit carrier)
  tell(carrier, edit sender)
  expect sender.recordings_for(ben).is_empty() and sender.recordings_for(cai).is_empty()
}

test "a dead end gets no copy, but a longer way round does" {
  var sender = ana_with_song([ana, ben, cai, archive]), carrier = laptop(cai)
  for peer in [ben, cai, archive] { sender.meet(peer) }
  carrier.meet(archive)
  tell(carrier, edit sender)
  expect sender.recordings_for(ben).is_empty() and sender.recordings_for(cai) == [song]
}

test "the archive's last ack, or news of it, stops the copying" {
  var sender = ana_with_song([ana, ben, archive]), carrier = laptop(ben), home = laptop(archive)
  pass_song(edit sender, edit carrier)
  expect pass_piece(edit carrier, edit home) and carrier.recordings_for(archive) == [song]
  expect pass_piece(edit carrier, edit home) and carrier.recordings_for(archive).is_empty()

  expect sender.recordings_for(archive) == [song]
  tell(home, edit sender)
  expect sender.recordings_for(archive).is_empty()
}

fn news_between(teller: Device, listener: Device) -> List<Item> {
  :news(bulletin) = teller.news_for(listener.news.heard_counts) else panic("not news")
  bulletin.entries.map(entry => entry.item)
}

test "news is repeated until the peer says that it has heard" {
  var teller = laptop(ana), listener = laptop(ben)
  teller.meet(cai)
  _ = news_between(teller, listener)
  expect news_between(teller, listener) == [:met(ana, cai)]

  tell(teller, edit listener)
  teller.meet(archive)
  expect news_between(teller, listener) == [:met(ana, archive)]
}

test "news that a peer has heard from another device isn't repeated, or told back" {
  var witness = laptop(ana), teller = laptop(ben), listener = laptop(cai)
  witness.allow(song, ben)
  tell(witness, edit listener)
  witness.allow(song, cai)
  tell(witness, edit teller)
  expect news_between(teller, listener) == [:allowed(song, cai)]
  expect news_between(teller, witness).is_empty()
}

fn is_complete(device: Device) -> Bool { device.complete_withdrawals.has(song) }

test "a recording that never left is withdrawn at once" {
  var device = ana_with_song([ana, ben])
  device.withdraw(song)
  expect device.holdings.is_empty() and device.complete_withdrawals.get(song) == [ana]
  expect device.send_piece(song, ben) is none
}

test "a withdrawal follows a copy to a device that the first never met" {
  var first = ana_with_song([ana, ben, cai]), second = laptop(ben), third = laptop(cai)
  pass_song(edit first, edit second)
  expect pass_piece(edit second, edit third)

  first.withdraw(song)
  tell(first, edit second)
  tell(second, edit first)
  expect second.holdings.is_empty() and not is_complete(first)

  tell(second, edit third)
  expect third.holdings.is_empty()
  tell(third, edit second)
  tell(second, edit first)
  expect first.complete_withdrawals.get(song) == [ana, ben, cai]
}

test "the recipient of an unacknowledged piece has to confirm, and refuses it if it's late" {
  var sender = ana_with_song([ana, ben]), receiver = laptop(ben)
  late_piece = sender.send_piece(song, ben) else panic("no piece")
  sender.withdraw(song)
  expect not is_complete(sender)

  tell(sender, edit receiver)
  tell(receiver, edit sender)
  expect is_complete(sender)
  expect receiver.receive(ana, late_piece) is none and receiver.holdings.is_empty()
}

test "a withdrawal at another device waits for the first device, and what it sent meanwhile" {
  var first = ana_with_song([ana, ben]), carrier = laptop(ben), outsider = laptop(cai)
  outsider.withdraw(song)
  expect not is_complete(outsider)

  pass_song(edit first, edit carrier)
  tell(outsider, edit first)
  tell(first, edit outsider)
  expect not is_complete(outsider)

  tell(outsider, edit carrier)
  tell(carrier, edit outsider)
  expect outsider.complete_withdrawals.get(song) == [ana, ben]
}

test "copies that went round in a circle are each counted once" {
  var first = ana_with_song([ana, ben, cai, dev])
  var second = laptop(ben), third = laptop(cai), fourth = laptop(dev)
  pass_song(edit first, edit second)
  pass_song(edit second, edit third)
  pass_song(edit third, edit fourth)
  expect pass_piece(edit fourth, edit second)

  second.withdraw(song)
  tell(second, edit first)
  tell(first, edit third)
  tell(third, edit fourth)
  tell(fourth, edit second)
  expect second.complete_withdrawals.get(song) == [ana, ben, cai, dev]
}

test "a withdrawal leaves other recordings alone" {
  var device = ana_with_song([ana, ben])
  device.withdraw(RecordingId { origin: ana, number: 1 })
  expect device.send_piece(song, ben) is not none
}

test "an allowed carrier is sent the recording once the sender has heard, and not before" {
  var sender = ana_with_song([ana, archive]), carrier = laptop(ben)
  carrier.meet(archive)
  tell(carrier, edit sender)
  carrier.allow(song, ben)
  expect sender.recordings_for(ben).is_empty() and sender.send_piece(song, ben) is none

  tell(carrier, edit sender)
  expect sender.recordings_for(ben) == [song]
  pass_song(edit sender, edit carrier)
  expect carrier.pieces_held(song) == 2
}

test "no allow revives a withdrawn recording" {
  var device = laptop(ben)
  device.withdraw(song)
  device.allow(song, ben)
  expect device.receive(ana, :piece(song_for([ana]), 0)) is none and device.holdings.is_empty()
}

test "a drop beats an allow, in whichever order they're heard" {
  var sender = ana_with_song([ana])
  for is_drop in each([true, false], [false, true]) {
    if is_drop { sender.drop(song, ben) } else { sender.allow(song, ben) }
  }

  expect sender.send_piece(song, ben) is none
}

test "a chain through a dropped carrier doesn't count" {
  var sender = ana_with_song([ana, ben, cai, archive]), carrier = laptop(cai)
  for peer in [ben, archive] { carrier.meet(peer) }
  tell(carrier, edit sender)
  expect sender.recordings_for(ben) == [song]
  sender.drop(song, cai)
  expect sender.recordings_for(ben).is_empty() and sender.recordings_for(cai).is_empty()
}

test "a dropped carrier carries on until it hears, and then deletes its copy for good" {
  var first = ana_with_song([ana, ben, cai, dev])
  var second = laptop(ben), third = laptop(cai), fourth = laptop(dev)
  pass_song(edit first, edit second)
  pass_song(edit first, edit fourth)
  first.drop(song, ben)
  pass_song(edit second, edit third)

  tell(first, edit second)
  tell(second, edit first)
  expect second.holdings.is_empty() and first.news.receipts[(song, ben)].recipients.value == [cai]

  piece = fourth.send_piece(song, ben) else panic("Dev hasn't heard")
  expect second.receive(dev, piece) is none and second.holdings.is_empty()
  tell(second, edit third)
  tell(second, edit fourth)
  expect third.pieces_held(song) == 2 and fourth.send_piece(song, ben) is none
}

test "the receipt for a drop serves for a later withdrawal, which still follows its copies" {
  var first = ana_with_song([ana, ben, cai]), second = laptop(ben), third = laptop(cai)
  pass_song(edit first, edit second)
  expect pass_piece(edit second, edit third)
  second.drop(song, ben)
  tell(second, edit first)

  first.withdraw(song)
  expect not is_complete(first)
  tell(first, edit third)
  tell(third, edit first)
  expect first.complete_withdrawals.get(song) == [ana, ben, cai]
}

// Has the archive take the whole song from `sender`.
fn archive_after(edit sender: Device) -> Device {
  var home = laptop(archive)
  pass_song(edit sender, edit home)
  home
}

test "a carrier clears at the archive's last ack, and not before" {
  var first = ana_with_song([ana, ben, archive]), carrier = laptop(ben), home = laptop(archive)
  pass_song(edit first, edit carrier)
  expect pass_piece(edit carrier, edit home) and carrier.pieces_held(song) == 2
  expect pass_piece(edit carrier, edit home) and carrier.holdings.is_empty()

  expect not home.news.has_receipt(song, ben)
  tell(carrier, edit home)
  expect home.news.receipts[(song, ben)].recipients.value == [archive]
}

test "news of a delivery clears a whole copy or part of one, and the two keepers keep theirs" {
  var first = ana_with_song([ana, ben, archive]), carrier = laptop(ben)
  for _ in 0..each(1, 2) { expect pass_piece(edit first, edit carrier) }
  var home = archive_after(edit first)
  tell(home, edit carrier)
  expect carrier.holdings.is_empty() and carrier.news.has_receipt(song, ben)

  tell(carrier, edit first)
  tell(carrier, edit home)
  expect first.pieces_held(song) == 2 and home.pieces_held(song) == 2
  expect first.news.receipts.keys() == [(song, ben)] and home.news.receipts.keys() == [(song, ben)]
}

test "a carrier that knows of a delivery refuses a late piece, and only one that had any confirms" {
  var first = ana_with_song([ana, ben, archive]), carrier = laptop(ben)
  late_piece = first.send_piece(song, ben) else panic("no piece")
  had_any = each(false, true)
  if had_any { pass_song(edit first, edit carrier) }
  tell(archive_after(edit first), edit carrier)

  carrier.allow(song, ben)
  expect carrier.receive(ana, late_piece) is none and carrier.holdings.is_empty()
  expect carrier.news.has_receipt(song, ben) == had_any

  carrier.withdraw(song)
  expect carrier.news.has_receipt(song, ben)
}

test "a withdrawal still follows the copies that a carrier passed on before it cleared" {
  var first = ana_with_song([ana, ben, cai, archive]), second = laptop(ben), third = laptop(cai)
  pass_song(edit first, edit second)
  expect pass_piece(edit second, edit third)
  var home = archive_after(edit second)
  tell(second, edit first)

  first.withdraw(song)
  tell(first, edit home)
  tell(home, edit first)
  expect not is_complete(first)
  tell(first, edit third)
  tell(third, edit first)
  expect first.complete_withdrawals.get(song) == [ana, ben, cai, archive]
}

import ./recording { Recording, RecordingId }

const archive = 0
const ana = 1
const ben = 2

const song = RecordingId { origin: ana, number: 0 }

// Runs a visit in which it's the first device's turn.
fn meet(edit network: Network, visit: Visit) -> Outcome {
  var turns = Turns()
  visit.run(edit network, edit turns)
}

// Ana has a song of two pieces, and Ben has been to the archive.
fn village() -> Network {
  var network = Network(3, archive)
  network.record(Recording { id: song, permitted: [ana, ben, archive], pieces: 2 })
  _ = meet(edit network, Visit { first: ben, second: archive })
  network
}

fn ana_meets_ben(edit network: Network, cut: Cut?) -> Outcome {
  meet(edit network, Visit { first: ana, second: ben, cut })
}

fn song_sent(pieces_sent: Int, lost: Kind?) -> Outcome {
  Outcome { transfers: [Transfer { recording: song, from: ana, to: ben, pieces_sent }], lost }
}

test "a visit swaps news, and then hands over what the news shows a way for" {
  var network = village()
  expect ana_meets_ben(edit network, none) == song_sent(2, none)
  expect ana_meets_ben(edit network, none) == Outcome {}
  _ = meet(edit network, Visit { first: archive, second: ben })
  expect network.devices[archive].pieces_held(song) == 2
}

test "a cut transfer resumes at the first piece that wasn't acknowledged" {
  var network = village()
  expect ana_meets_ben(edit network, Cut { kind: :piece, nth: 2 }) == song_sent(2, :piece)
  expect network.devices[ben].pieces_held(song) == 1
  expect ana_meets_ben(edit network, Cut { kind: :ack, nth: 1 }) == song_sent(1, :ack)
  expect network.devices[ben].pieces_held(song) == 2
  expect ana_meets_ben(edit network, none) == song_sent(1, none)
}

test "a visit that ends before its cut isn't cut" {
  var network = village()
  expect ana_meets_ben(edit network, Cut { kind: :piece, nth: 3 }) == song_sent(2, none)
}

test "nothing is handed over if the news is cut" {
  var network = village()
  expect ana_meets_ben(edit network, Cut { kind: :news, nth: each(1..=3) })
    == Outcome { lost: :news }
}

test "a withdrawal that either side knows of stops the transfer, and completes in that visit" {
  var network = village()
  asked = each(ana, ben)
  network.withdraw(song, asked)
  expect ana_meets_ben(edit network, none) == Outcome {}
  expect network.devices[asked].complete_withdrawals.has(song)
}

import ./requests { Dates, ListChange }
import ./scenario { parse }

const ana = 1
const ben = 2

const song = RecordingId { origin: ana, number: 0 }

fn after(events: Str) -> Simulation {
  run(
    parse(
      "archive vault\nlaptops ana ben\nrecord song on ana pieces 2 permit ana ben vault\n{events}"
    )
  )
}

test "a delivery is dated by its last piece, even if the ack is lost" {
  simulation = after("""
    visit ben vault
    visit ana ben
    day 2
    visit ben vault cut piece 2
    day 3
    visit ben vault cut ack
    day 4
    visit ben vault
    """)
  expect simulation.deliveries.get(song) == Delivery { day: 3, route: [ana, ben, archive] }
  expect simulation.visit_count == 5 and simulation.cut_count == 2
}

test "a recording that's made at the archive is delivered that day" {
  simulation = after("day 6\nrecord tale on vault permit vault")
  expect simulation.deliveries.values() == [Delivery { day: 6, route: [archive] }]
}

test "a drop is dated by its receipt, or on the day that it's asked for if that came first" {
  simulation = after("""
    drop ben from song at ana
    day 2
    visit ana ben
    visit ben vault
    day 3
    drop ben from song at vault
    """)
  drops = simulation.requests.drops
  expect drops.get(ListChange { recording: song, carrier: ben, asked_at: ana })
    == Dates { asked_on: 1, completed_on: 2 }
  expect drops.get(ListChange { recording: song, carrier: ben, asked_at: archive })
    == Dates { asked_on: 3, completed_on: 3 }
}

test "a withdrawal is dated from the first time of asking to the last receipt" {
  simulation = after("""
    visit ana vault
    day 2
    withdraw song at ana
    day 3
    withdraw song at ana
    withdraw song at ben
    day 5
    visit ana vault
    day 6
    visit ana vault
    """)
  expect simulation.requests.withdrawals.get(Withdrawal { recording: song, asked_at: ana })
    == Dates { asked_on: 2, completed_on: 5 }
  expect simulation.requests.withdrawals.get(Withdrawal { recording: song, asked_at: ben })
    == Dates { asked_on: 3 }
  expect simulation.network.devices[archive].holdings.is_empty()
}

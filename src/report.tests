import ./rules/helpers { report_after, report_along_chain, report_on, whole_report }
import ./scenario { Mistake }

const valley: [u8] = embed "../examples/valley.txt"

test "an empty scenario has every heading" {
  expect report_on("archive vault") == """
    After day 1: 0 visits, 0 cut short.

    Delivered: none

    Blocked: none

    On the way: none

    Withdrawals: none

    Copies unaccounted for: none

    """
}

test "a lost piece and a lost ack both leave a withdrawal waiting" {
  (cut, truth) = each(
    ("piece", "got nothing from a cut transfer, but hasn't confirmed"),
    ("ack", "still has a whole copy"),
  )
  expect report_after("visit ana ben cut {cut}\nwithdraw song at ana").ends_with("""
    Withdrawals: 1
      song  asked at ana on day 1  open, waiting for ben

    Copies unaccounted for: 1
      song  ben  {truth}

    """)
}

test "a deleted copy is unaccounted for until its receipt arrives, by any device" {
  events = "visit ana ben\nwithdraw song at ana\nvisit ana cai\nvisit cai ben"
  expect report_after(events).ends_with("  song  ben  has no copy, and its receipt is on the way\n")
  expect report_after("{events}\nvisit cai ana").ends_with("Copies unaccounted for: none\n")
}

test "a withdrawal that's complete at one device accounts for every copy" {
  expect report_after("withdraw song at cai\nwithdraw song at ana").ends_with("""
    Withdrawals: 2
      song  asked at cai on day 1  open, waiting for ana
      song  asked at ana on day 1  complete on day 1, confirmed by ana

    Copies unaccounted for: none

    """)
}

test "a possible holder with no copy is unaccounted for, however far along the trail it is" {
  expect report_along_chain("""
    visit ana ben
    visit ben cai
    visit cai dev
    visit dev vault cut piece
    withdraw song at ana
    visit ana ben cut news 2
    visit ben cai
    """)
    .ends_with("""
      Withdrawals: 1
        song  asked at ana on day 1  open, waiting for ben

      Copies unaccounted for: 4
        song  vault  got nothing from a cut transfer, but hasn't confirmed
        song  ben    has no copy, and its receipt is on the way
        song  cai    has no copy, and its receipt is on the way
        song  dev    still has a whole copy

      """)
}

test "an open withdrawal names every device that it's waiting for" {
  events = """
    visit ana ben
    visit ana cai cut piece
    visit ben dev
    visit ana vault cut ack
    withdraw song at ana
    """
  expect report_along_chain(events).contains("  open, waiting for ben, cai, vault\n")
  expect report_along_chain("{events}\nvisit ana ben")
    .contains("  open, waiting for cai, vault, dev\n")
}

test "a recording that the archive has part of is on the way if it has a chain" {
  expect report_along_chain("visit ana dev\nvisit dev vault cut piece 2").contains("""
    Delivered: none

    Blocked: none

    On the way: 1
      song  held by vault (1 of 2 pieces), ana, dev

    """)
}

test "a damaged scenario is reported on or refused, and never crashes" (
  position: u16,
  new_byte: u8?,
) {
  var input = copy valley
  index = Int(position) % input.size
  if new_byte is some(byte) { input[index] = byte } else { input.truncate(index) }
  _ = report_on(input.utf8_lossy()) catch Mistake(mistake) {
    expect 1 <= mistake.line_number <= input.count(byte => byte == '\n') + 1
  }
}

test "an allow opens a way once it's heard, and revives nothing" {
  scenario = """
    archive vault
    laptops ana ben cai
    visit ben vault
    record song on ana permit ana vault
    record ceremony on ana permit ana ben
    record tale on ana permit ana vault
    record gossip on ana permit ana vault
    withdraw gossip at ana
    visit ana ben
    day 2
    allow ben for song at vault  # Ana hears of it through Ben.
    allow vault for ceremony at ana
    allow ben for tale at cai  # Cai meets nobody, so Ana never hears.
    allow ben for gossip at ana
    visit ben vault
    day 3
    visit ana ben
    day 4
    visit ben vault
    """
  expect report_on(scenario) == whole_report("""
    After day 4: 5 visits, 0 cut short.

    Delivered: 2
      song      day 4  ana > ben > vault
      ceremony  day 4  ana > ben > vault

    On the way: 1
      tale  held by ana

    Allows not yet heard: 1
      tale  ben allowed at cai on day 2  ana hasn't heard

    Withdrawals: 1
      gossip  asked at ana on day 1  complete on day 1, confirmed by ana
    """)
}

test "a carrier that confirmed its drop and vanished holds up no withdrawal" {
  scenario = """
    archive vault
    laptops ana ben cai
    visit cai vault
    visit ben cai
    record song on ana permit ana ben vault
    allow cai for song at ana
    visit ana ben
    visit ben cai cut ack
    day 2
    drop ben from song at ana
    visit ana ben  # Ben confirms, and is never seen again.
    day 3
    withdraw song at ana
    day 4
    visit ana cai
    """
  expect report_on(scenario) == whole_report("""
    After day 4: 6 visits, 1 cut short.

    Withdrawals: 1
      song  asked at ana on day 3  complete on day 4, confirmed by ana, ben, cai

    Dropped carriers: 1
      song  ben dropped at ana on day 2  complete on day 2
    """)
}

test "each request to drop a carrier has one row, and the copies that it passed on stay" {
  scenario = """
    archive vault
    laptops ana ben cai
    visit cai vault
    visit ben cai
    record song on ana permit ana ben cai vault
    visit ana ben
    visit ben cai
    day 2
    drop ben from song at ana
    day 3
    visit ana ben  # Cai's copy still has a chain, so the song isn't blocked.
    drop ben from song at ana
    day 4
    drop ben from song at cai
    """
  expect report_on(scenario) == whole_report("""
    After day 4: 5 visits, 0 cut short.

    On the way: 1
      song  held by ana, cai

    Dropped carriers: 2
      song  ben dropped at ana on day 2  complete on day 3
      song  ben dropped at cai on day 4  open, waiting for ben
    """)
}

test "a recording that the archive has part of is blocked as soon as its only chain is dropped" {
  expect report_on("""
    archive vault
    laptops ana ben
    record song on ana pieces 2 permit ana ben vault
    visit ben vault
    visit ana ben
    visit ben vault cut piece 2
    drop ben from song at ana
    """)
    .contains("  song  no chain of permitted carriers  held by vault (1 of 2 pieces), ana, ben\n")
}

test "a chain doesn't count from a dropped carrier, or from one with only part of the recording" {
  events = each("visit ben cai\ndrop cai from song at dev", "visit ben cai cut piece 2")
  expect report_along_chain("visit ana ben\n{events}\ndrop ben from song at dev")
    .contains("  song  no chain of permitted carriers  held by ana, ben, cai")
}

test "a dropped carrier is unaccounted for until its receipt reaches the device that was asked" {
  scenario = """
    archive vault
    laptops ana ben cai dev
    visit ben vault
    record song on ana permit ana vault
    record lament on ana pieces 2 permit ana ben vault
    visit ana ben
    visit ben vault cut piece 2
    day 2
    allow ben for song at cai
    drop ben from song at ana
    drop ben from lament at dev
    day 3
    visit ana cai  # Ana hears of the allow after the drop.
    visit ana ben
    day 4
    visit dev ben cut news 2  # Ben deletes the lament, but Dev doesn't get the receipt.
    visit ben vault
    """
  expect report_on(scenario) == whole_report("""
    After day 4: 7 visits, 2 cut short.

    Blocked: 2
      song    no chain of permitted carriers  held by ana
      lament  no chain of permitted carriers  held by vault (1 of 2 pieces), ana

    Dropped carriers: 2
      song    ben dropped at ana on day 2  complete on day 3
      lament  ben dropped at dev on day 2  open, waiting for ben

    Copies unaccounted for: 1
      lament  ben  has no copy, and its receipt is on the way
    """)
}

test "a holder that's both dropped and withdrawn from is listed once, until both have its receipt" {
  events = "visit ana ben\ndrop ben from song at cai\nwithdraw song at ana"
  expect report_after(events).ends_with("for: 1\n  song  ben  still has a whole copy\n")
  (first, second) = each(("ana", "cai"), ("cai", "ana"))
  expect report_after("{events}\nvisit {first} ben")
    .ends_with("for: 1\n  song  ben  has no copy, and its receipt is on the way\n")
  expect report_after("{events}\nvisit {first} ben\nvisit {second} ben").ends_with("for: none\n")
}

test "a recording with no chain names each device that would alone unblock it" {
  scenario = """
    archive vault
    laptops ana ben cai dev eli
    visit ana dev
    visit ana ben
    visit ben vault
    visit dev vault
    visit eli cai
    visit cai ben
    record song on ana permit ana vault
    record tale on eli permit eli vault
    record riddles on eli permit eli ben vault
    record ceremony on ana permit ana ben
    """
  expect report_on(scenario) == whole_report("""
    After day 1: 6 visits, 0 cut short.

    Blocked: 4
      song      no chain of permitted carriers  held by ana  could go via ben or dev
      tale      no chain of permitted carriers  held by eli
      riddles   no chain of permitted carriers  held by eli  could go via cai
      ceremony  the archive isn't permitted     held by ana
    """)
}

test "a dropped carrier isn't offered as a way round, and is unaccounted for if it was sent any" {
  scenario = """
    archive vault
    laptops ana ben cai dev eli
    visit ben vault
    visit cai vault
    visit eli vault
    visit ana eli
    record song on ana pieces 3 permit ana ben cai dev vault
    visit ana ben cut ack 2
    visit ana cai cut piece
    day 2
    drop cai from song at ana
    drop ben from song at ana
    drop dev from song at ana  # Dev was never sent anything.
    """
  expect report_on(scenario) == whole_report("""
    After day 2: 6 visits, 2 cut short.

    Blocked: 1
      song  no chain of permitted carriers  held by ana, ben (2 of 3 pieces)  could go via eli

    Dropped carriers: 3
      song  cai dropped at ana on day 2  open, waiting for cai
      song  ben dropped at ana on day 2  open, waiting for ben
      song  dev dropped at ana on day 2  open, waiting for dev

    Copies unaccounted for: 2
      song  ben  still has 2 of 3 pieces
      song  cai  got nothing from a cut transfer, but hasn't confirmed
    """)
}

test "the ways round are in the order declared, and may lead from any listed whole copy" {
  expect report_on("""
    archive vault
    laptops ana ben cai dev eli fay
    record song on ana permit ana ben cai vault
    visit cai vault
    visit ben cai
    visit ana ben
    visit fay vault
    visit fay ben
    visit eli vault
    visit eli ana
    visit dev vault
    visit dev ben
    drop cai from song at ana
    """)
    .contains("  held by ana, ben  could go via dev or eli or fay\n")
}

test "a carrier that cleared and vanished holds up no withdrawal" {
  scenario = """
    archive vault
    laptops ana ben
    visit ben vault
    record song on ana permit ana ben vault
    visit ana ben
    day 2
    visit ben vault
    day 3
    visit ana ben  # Ben is never seen again.
    day 4
    withdraw song at ana
    day 5
    visit ana vault
    """
  expect report_on(scenario) == whole_report("""
    After day 5: 5 visits, 0 cut short.

    Delivered: 1
      song  day 2  ana > ben > vault  (withdrawn)

    Withdrawals: 1
      song  asked at ana on day 4  complete on day 5, confirmed by ana, ben, vault
    """)
}

test "a carrier clears at the archive's last ack, and is waited for until word of it arrives" {
  scenario = """
    archive vault
    laptops ana ben
    visit ben vault
    record song on ana permit ana ben vault
    record tale on ana permit ana ben vault
    visit ana ben
    day 2
    visit ben vault cut ack 2  # Ben hears that the song has arrived, but not the tale.
    day 3
    withdraw song at vault
    withdraw tale at vault
    """
  expect report_on(scenario) == whole_report("""
    After day 3: 3 visits, 1 cut short.

    Delivered: 2
      song  day 2  ana > ben > vault  (withdrawn)
      tale  day 2  ana > ben > vault  (withdrawn)

    Withdrawals: 2
      song  asked at vault on day 3  open, waiting for ana
      tale  asked at vault on day 3  open, waiting for ana

    Copies unaccounted for: 4
      song  ana  still has a whole copy
      song  ben  has no copy, and its receipt is on the way
      tale  ana  still has a whole copy
      tale  ben  still has a whole copy
    """)
}

test "word that a carrier has cleared starts with its next news" {
  scenario = """
    archive vault
    laptops ana ben cai
    visit ben vault
    visit cai vault
    record song on ana pieces 2 permit ana ben cai vault
    visit ana cai cut piece 2
    visit ana ben
    day 2
    visit ben vault  # Ben clears after the visit's news.
    visit cai vault  # Cai clears its one piece, and says so in the same visit.
    day 3
    drop cai from song at vault
    drop ben from song at vault
    """
  expect report_on(scenario) == whole_report("""
    After day 3: 6 visits, 1 cut short.

    Delivered: 1
      song  day 2  ana > ben > vault

    Dropped carriers: 2
      song  cai dropped at vault on day 3  complete on day 3
      song  ben dropped at vault on day 3  open, waiting for ben

    Copies unaccounted for: 1
      song  ben  has no copy, and its receipt is on the way
    """)
}

test "a carrier keeps its copy while the archive has only part" {
  scenario = """
    archive vault
    laptops ana ben
    visit ben vault
    record song on ana pieces 2 permit ana ben vault
    visit ana ben
    day 2
    visit ben vault cut piece 2  # The archive has only part, so Ben keeps its copy.
    visit ana ben
    day 3
    drop ben from song at ana
    """
  expect report_on(scenario) == whole_report("""
    After day 3: 4 visits, 1 cut short.

    Blocked: 1
      song  no chain of permitted carriers  held by vault (1 of 2 pieces), ana, ben

    Dropped carriers: 1
      song  ben dropped at ana on day 3  open, waiting for ben

    Copies unaccounted for: 1
      song  ben  still has a whole copy
    """)
}

test "the first device keeps its copy, and a device with none has nothing to clear" {
  scenario = """
    archive vault
    laptops ana dev
    record song on ana permit ana dev vault
    record tale on ana permit ana vault
    visit ana vault
    visit dev vault  # Dev has nothing to clear.
    day 2
    drop dev from song at vault
    withdraw tale at vault
    """
  expect report_on(scenario) == whole_report("""
    After day 2: 2 visits, 0 cut short.

    Delivered: 2
      song  day 1  ana > vault
      tale  day 1  ana > vault  (withdrawn)

    Withdrawals: 1
      tale  asked at vault on day 2  open, waiting for ana

    Dropped carriers: 1
      song  dev dropped at vault on day 2  open, waiting for dev

    Copies unaccounted for: 1
      tale  ana  still has a whole copy
    """)
}

test "news of a delivery and of a clearing both pass through a device that isn't listed" {
  scenario = """
    archive vault
    laptops ana ben cai eli
    visit cai vault
    visit ben cai
    record song on ana permit ana ben cai vault
    visit ana ben
    visit ben cai
    day 2
    visit cai vault
    visit cai eli
    day 3
    visit eli ben  # Eli isn't listed, but carries the news.
    day 4
    withdraw song at ana
    visit ana vault
    day 5
    visit eli ana
    """
  expect report_on(scenario) == whole_report("""
    After day 5: 9 visits, 0 cut short.

    Delivered: 1
      song  day 2  ana > ben > cai > vault  (withdrawn)

    Withdrawals: 1
      song  asked at ana on day 4  complete on day 5, confirmed by ana, ben, cai, vault
    """)
}

test "an allow doesn't put a cleared recording back" {
  scenario = """
    archive vault
    laptops ana ben
    visit ben vault
    record song on ana permit ana ben vault
    visit ana ben
    visit ben vault
    day 2
    allow ben for song at ana
    visit ana ben  # The allow doesn't put the song back on Ben's laptop.
    day 3
    drop ben from song at ana
    """
  expect report_on(scenario) == whole_report("""
    After day 3: 4 visits, 0 cut short.

    Delivered: 1
      song  day 1  ana > ben > vault

    Dropped carriers: 1
      song  ben dropped at ana on day 3  complete on day 3
    """)
}

test "the device named second gets its turn, though the first records more every day" {
  var text = "archive vault\nlaptops ana ben\nvisit ben vault\n"
  text.add("record tale on ben permit ana ben vault\n")
  for day in 1..=365 {
    text.add("day {day}\nrecord song{day} on ana pieces 2 permit ana ben vault\n")
    text.add("visit ana ben cut piece 2\nvisit ana vault\n")
  }

  expect report_on(text).contains("Delivered: 366\n  tale     day 2    ben > ana > vault\n")
}

test "a cut visit with no piece acknowledged doesn't change whose turn it is" {
  scenario = """
    archive vault
    laptops ana ben
    visit ben vault
    record tale on ben permit ana ben vault
    record song on ana pieces 2 permit ana ben vault
    visit ana ben cut piece 2
    visit ana vault
    day 2
    record riddle on ana pieces 2 permit ana ben vault
    visit ana ben cut news  # No piece is acknowledged, so it's still Ben's turn.
    visit ana ben cut piece 2
    visit ana vault
    """
  expect report_on(scenario) == whole_report("""
    After day 2: 6 visits, 3 cut short.

    Delivered: 3
      tale    day 2  ben > ana > vault
      song    day 1  ana > vault
      riddle  day 2  ana > vault
    """)
}

test "a piece whose ack is lost doesn't use up a turn" {
  scenario = """
    archive vault
    laptops ana ben
    visit ana vault
    visit ben vault
    record song on ana permit ana ben vault
    record tale on ben pieces 3 permit ana ben vault
    visit ana ben cut ack 2  # Ben's piece arrives, but only Ana's is acknowledged.
    day 2
    record riddle on ana permit ana ben vault
    visit ana ben cut piece 3
    """
  expect report_on(scenario) == whole_report("""
    After day 2: 4 visits, 2 cut short.

    On the way: 3
      song    held by ana, ben
      tale    held by ana (2 of 3 pieces), ben
      riddle  held by ana
    """)
}

test "after an uncut visit, the first named sends first again" {
  scenario = """
    archive vault
    laptops ana ben
    visit ana vault
    visit ben vault
    record song on ana pieces 2 permit ana ben vault
    visit ana ben cut piece 2
    visit ben ana  # This isn't cut, so the first named sends first again.
    day 2
    record tale on ben permit ana ben vault
    record riddle on ana permit ana ben vault
    visit ana ben cut piece 2
    """
  expect report_on(scenario) == whole_report("""
    After day 2: 5 visits, 2 cut short.

    On the way: 3
      song    held by ana, ben
      tale    held by ben
      riddle  held by ana, ben
    """)
}

test "a recording whose only chain is dropped part of the way through is blocked" {
  scenario = """
    archive vault
    laptops ana ben cai
    visit ben vault
    visit cai vault
    visit ana cai
    record song on ana pieces 2 permit ana ben vault
    record tale on ana pieces 2 permit ana cai vault
    visit ana ben
    visit ben vault cut piece 2
    visit ana cai
    visit cai vault cut piece 2
    day 2
    drop ben from song at ana
    visit ana ben
    """
  expect report_on(scenario) == whole_report("""
    After day 2: 8 visits, 2 cut short.

    Blocked: 1
      song  no chain of permitted carriers  held by vault (1 of 2 pieces), ana  could go via cai

    On the way: 1
      tale  held by vault (1 of 2 pieces), ana, cai

    Dropped carriers: 1
      song  ben dropped at ana on day 2  complete on day 2
    """)
}

test "each allow that the first device hasn't heard has one row, in the order asked" {
  scenario = """
    archive vault
    laptops ana ben cai dev
    visit ana ben
    visit ben vault
    record song on ana permit ana
    record tale on ben permit ben
    allow vault for tale at dev
    allow vault for song at cai
    day 2
    allow vault for song at cai  # The same again.
    allow vault for song at dev
    """
  expect report_on(scenario) == whole_report("""
    After day 2: 2 visits, 0 cut short.

    Blocked: 1
      song  no chain of permitted carriers  held by ana  could go via ben

    On the way: 1
      tale  held by ben

    Allows not yet heard: 3
      tale  vault allowed at dev on day 1  ben hasn't heard
      song  vault allowed at cai on day 1  ana hasn't heard
      song  vault allowed at dev on day 2  ana hasn't heard
    """)
}

test "an allow has no row if its carrier is listed, dropped, or heard of by another request" {
  scenario = """
    archive vault
    laptops ana ben cai dev
    record song on ana permit ana ben vault
    record tale on ana permit ana vault
    allow ben for song at cai  # He's on the original list.
    allow dev for song at cai
    drop dev from song at ana
    allow ben for tale at cai
    allow ben for tale at dev
    visit dev ana  # Ana has now heard that Ben is allowed for the tale.
    """
  expect report_on(scenario) == whole_report("""
    After day 1: 1 visit, 0 cut short.

    Blocked: 2
      song  no chain of permitted carriers  held by ana
      tale  no chain of permitted carriers  held by ana

    Dropped carriers: 1
      song  dev dropped at ana on day 1  complete on day 1
    """)
}

test "a carrier sends nothing back, so a visit that's cut after one piece runs to its end" {
  scenario = """
    archive vault
    laptops ana ben
    visit ana vault
    visit ben vault
    record song on ana permit ana ben vault
    record riddle on ana permit ana ben vault
    visit ana ben cut piece 3
    day 2
    record tale on ben permit ana ben vault
    visit ben ana cut piece 2
    day 3
    visit ana vault
    """
  expect report_on(scenario) == whole_report("""
    After day 3: 5 visits, 0 cut short.

    Delivered: 3
      song    day 3  ana > vault
      riddle  day 3  ana > vault
      tale    day 3  ben > ana > vault
    """)
}

test "a new recording leaves at once, however many its laptop was given by the other" {
  var text = "archive vault\nlaptops ana ben\nvisit ana vault\nvisit ben vault\n"
  for number in 1..=100 {
    text.add("record song{number} on ana permit ana ben vault\n")
  }

  text.add("visit ana ben cut ack 101\nrecord tale on ben permit ana ben vault\n")
  expect report_on("{text}visit ana ben cut piece 2").contains("  tale     held by ana, ben\n")
}

// A drop takes a carrier off a list, and waits for that carrier's receipt.
import ./helpers { report_after, report_on, whole_report }

test "each request to drop a carrier has one row, and the copies that it passed on stay" {
  scenario = """
    archive vault
    laptops ana ben cai
    visit cai vault
    visit ben cai
    record song on ana permit ana ben cai vault
    visit ana ben
    visit ben cai
    day 2
    drop ben from song at ana
    day 3
    visit ana ben  # Cai's copy still has a chain, so the song isn't blocked.
    drop ben from song at ana
    day 4
    drop ben from song at cai
    """
  expect report_on(scenario) == whole_report("""
    After day 4: 5 visits, 0 cut short.

    On the way: 1
      song  held by ana, cai

    Dropped carriers: 2
      song  ben dropped at ana on day 2  complete on day 3
      song  ben dropped at cai on day 4  open, waiting for ben
    """)
}

test "a dropped carrier is unaccounted for until its receipt reaches the device that was asked" {
  scenario = """
    archive vault
    laptops ana ben cai dev
    visit ben vault
    record song on ana permit ana vault
    record lament on ana pieces 2 permit ana ben vault
    visit ana ben
    visit ben vault cut piece 2
    day 2
    allow ben for song at cai
    drop ben from song at ana
    drop ben from lament at dev
    day 3
    visit ana cai  # Ana hears of the allow after the drop.
    visit ana ben
    day 4
    visit dev ben cut news 2  # Ben deletes the lament, but Dev doesn't get the receipt.
    visit ben vault
    """
  expect report_on(scenario) == whole_report("""
    After day 4: 7 visits, 2 cut short.

    Blocked: 2
      song    no chain of permitted carriers  held by ana
      lament  no chain of permitted carriers  held by vault (1 of 2 pieces), ana

    Dropped carriers: 2
      song    ben dropped at ana on day 2  complete on day 3
      lament  ben dropped at dev on day 2  open, waiting for ben

    Copies unaccounted for: 1
      lament  ben  has no copy, and its receipt is on the way
    """)
}

test "a holder that's both dropped and withdrawn from is listed once, until both have its receipt" {
  events = "visit ana ben\ndrop ben from song at cai\nwithdraw song at ana"
  expect report_after(events).ends_with("for: 1\n  song  ben  still has a whole copy\n")
  (first, second) = each(("ana", "cai"), ("cai", "ana"))
  expect report_after("{events}\nvisit {first} ben")
    .ends_with("for: 1\n  song  ben  has no copy, and its receipt is on the way\n")
  expect report_after("{events}\nvisit {first} ben\nvisit {second} ben").ends_with("for: none\n")
}

test "a dropped carrier can be unaccounted for beside a complete withdrawal" {
  scenario = """
    archive vault
    laptops ana ben cai
    visit ben vault cut news  # They still know that they've met.
    record song on ana permit ana ben vault
    record tale on vault permit vault
    visit ana ben cut piece 2  # There's only one piece, so this isn't cut.
    day 2
    drop ben from song at cai
    withdraw song at ana
    withdraw tale at vault
    visit ana ben  # The withdrawal is complete, but Cai lacks Ben's receipt.
    """
  expect report_on(scenario) == whole_report("""
    After day 2: 3 visits, 1 cut short.

    Delivered: 1
      tale  day 1  vault  (withdrawn)

    Withdrawals: 2
      song  asked at ana on day 2    complete on day 2, confirmed by ana, ben
      tale  asked at vault on day 2  complete on day 2, confirmed by vault

    Dropped carriers: 1
      song  ben dropped at cai on day 2  open, waiting for ben

    Copies unaccounted for: 1
      song  ben  has no copy, and its receipt is on the way
    """)
}

test "a carrier that confirmed its drop and vanished holds up no withdrawal" {
  scenario = """
    archive vault
    laptops ana ben cai
    visit cai vault
    visit ben cai
    record song on ana permit ana ben vault
    allow cai for song at ana
    visit ana ben
    visit ben cai cut ack
    day 2
    drop ben from song at ana
    visit ana ben  # Ben confirms, and is never seen again.
    day 3
    withdraw song at ana
    day 4
    visit ana cai
    """
  expect report_on(scenario) == whole_report("""
    After day 4: 6 visits, 1 cut short.

    Withdrawals: 1
      song  asked at ana on day 3  complete on day 4, confirmed by ana, ben, cai

    Dropped carriers: 1
      song  ben dropped at ana on day 2  complete on day 2
    """)
}

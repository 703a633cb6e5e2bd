// A withdrawal waits for every possible holder, and each is unaccounted for until it has confirmed.
import ./helpers { report_after, report_along_chain }

test "a lost piece and a lost ack both leave a withdrawal waiting" {
  (cut, truth) = each(
    ("piece", "got nothing from a cut transfer, but hasn't confirmed"),
    ("ack", "still has a whole copy"),
  )
  expect report_after("visit ana ben cut {cut}\nwithdraw song at ana").ends_with("""
    Withdrawals: 1
      song  asked at ana on day 1  open, waiting for ben

    Copies unaccounted for: 1
      song  ben  {truth}

    """)
}

test "an open withdrawal names every device that it's waiting for" {
  events = """
    visit ana ben
    visit ana cai cut piece
    visit ben dev
    visit ana vault cut ack
    withdraw song at ana
    """
  expect report_along_chain(events).contains("  open, waiting for ben, cai, vault\n")
  expect report_along_chain("{events}\nvisit ana ben")
    .contains("  open, waiting for cai, vault, dev\n")
}

test "a deleted copy is unaccounted for until its receipt arrives, by any device" {
  events = "visit ana ben\nwithdraw song at ana\nvisit ana cai\nvisit cai ben"
  expect report_after(events).ends_with("  song  ben  has no copy, and its receipt is on the way\n")
  expect report_after("{events}\nvisit cai ana").ends_with("Copies unaccounted for: none\n")
}

test "a possible holder with no copy is unaccounted for, however far along the trail it is" {
  expect report_along_chain("""
    visit ana ben
    visit ben cai
    visit cai dev
    visit dev vault cut piece
    withdraw song at ana
    visit ana ben cut news 2
    visit ben cai
    """)
    .ends_with("""
      Withdrawals: 1
        song  asked at ana on day 1  open, waiting for ben

      Copies unaccounted for: 4
        song  vault  got nothing from a cut transfer, but hasn't confirmed
        song  ben    has no copy, and its receipt is on the way
        song  cai    has no copy, and its receipt is on the way
        song  dev    still has a whole copy

      """)
}

test "a withdrawal that's complete at one device accounts for every copy" {
  expect report_after("withdraw song at cai\nwithdraw song at ana").ends_with("""
    Withdrawals: 2
      song  asked at cai on day 1  open, waiting for ana
      song  asked at ana on day 1  complete on day 1, confirmed by ana

    Copies unaccounted for: none

    """)
}

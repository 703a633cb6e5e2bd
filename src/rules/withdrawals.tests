// A withdrawal waits for every possible holder, and each is unaccounted for until it has confirmed.
import ./helpers { report_after, report_along_chain, report_on, whole_report }

test "a lost piece and a lost ack both leave a withdrawal waiting" {
  (cut, truth) = each(
    ("piece", "got nothing from a cut transfer, but hasn't confirmed"),
    ("ack", "still has a whole copy"),
  )
  expect report_after("visit ana ben cut {cut}\nwithdraw song at ana").ends_with("""
    Withdrawals: 1
      song  asked at ana on day 1  open, waiting for ben

    Copies unaccounted for: 1
      song  ben  {truth}

    """)
}

test "an open withdrawal names every device that it's waiting for" {
  events = """
    visit ana ben
    visit ana cai cut piece
    visit ben dev
    visit ana vault cut ack
    withdraw song at ana
    """
  expect report_along_chain(events).contains("  open, waiting for ben, cai, vault\n")
  expect report_along_chain("{events}\nvisit ana ben")
    .contains("  open, waiting for cai, vault, dev\n")
}

test "a deleted copy is unaccounted for until its receipt arrives, by any device" {
  events = "visit ana ben\nwithdraw song at ana\nvisit ana cai\nvisit cai ben"
  expect report_after(events).ends_with("  song  ben  has no copy, and its receipt is on the way\n")
  expect report_after("{events}\nvisit cai ana").ends_with("Copies unaccounted for: none\n")
}

test "a possible holder with no copy is unaccounted for, however far along the trail it is" {
  expect report_along_chain("""
    visit ana ben
    visit ben cai
    visit cai dev
    visit dev vault cut piece
    withdraw song at ana
    visit ana ben cut news 2
    visit ben cai
    """)
    .ends_with("""
      Withdrawals: 1
        song  asked at ana on day 1  open, waiting for ben

      Copies unaccounted for: 4
        song  vault  got nothing from a cut transfer, but hasn't confirmed
        song  ben    has no copy, and its receipt is on the way
        song  cai    has no copy, and its receipt is on the way
        song  dev    still has a whole copy

      """)
}

test "a withdrawal that's complete at one device accounts for every copy" {
  expect report_after("withdraw song at cai\nwithdraw song at ana").ends_with("""
    Withdrawals: 2
      song  asked at cai on day 1  open, waiting for ana
      song  asked at ana on day 1  complete on day 1, confirmed by ana

    Copies unaccounted for: none

    """)
}

test "two requests can each wait for a receipt that the other has, with no copy unaccounted for" {
  scenario = """
    archive vault
    laptops ana ben cai
    visit ben vault
    record song on ana permit ana ben vault
    visit ana ben
    day 2
    withdraw song at ana
    withdraw song at cai
    visit cai ben  # Ana has her own receipt, and Cai has Ben's.
    day 3
    withdraw song at ana  # Asking again changes nothing.
    """
  expect report_on(scenario) == whole_report("""
    After day 3: 3 visits, 0 cut short.

    Withdrawals: 2
      song  asked at ana on day 2  open, waiting for ben
      song  asked at cai on day 2  open, waiting for ana
    """)
}

test "a withdrawal follows a recording along a line of 18 laptops, and gathers every receipt" {
  laptops: List<Text> = List.filled_by(18, index => "l{index + 1}")
  var outward = List<Text>()
  for index, laptop in laptops {
    nearer = if index == 0 { "vault" } else { laptops[index - 1] }
    outward.push("visit {laptop} {nearer}\n")
  }

  scenario = """
    archive vault
    laptops {laptops.join(" ")}
    {outward.join("")}
    day 2
    record song on l18 permit vault {laptops.join(" ")}
    record tale on l17 permit l17 l16 vault
    record riddle on l18 permit vault {laptops.filter(laptop => laptop != "l16").join(" ")}
    {outward.reversed().join("")}
    day 3
    withdraw song at vault
    {outward.join("")}
    day 4
    {outward.reversed().join("")}
    """
  route = laptops.reversed() + ["vault"]
  expect report_on(scenario) == whole_report("""
    After day 4: 72 visits, 0 cut short.

    Delivered: 1
      song  day 2  {route.join(" > ")}  (withdrawn)

    Blocked: 2
      tale    no chain of permitted carriers  held by l17
      riddle  no chain of permitted carriers  held by l18  could go via l16

    Withdrawals: 1
      song  asked at vault on day 3  complete on day 4, confirmed by {route.join(", ")}
    """)
}

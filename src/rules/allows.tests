// An allow adds a carrier to a list, and has a row until the recording's first device hears of it.
import ./helpers { report_on, whole_report }

test "an allow opens a way once it's heard, and revives nothing" {
  scenario = """
    archive vault
    laptops ana ben cai
    visit ben vault
    record song on ana permit ana vault
    record ceremony on ana permit ana ben
    record tale on ana permit ana vault
    record gossip on ana permit ana vault
    withdraw gossip at ana
    visit ana ben
    day 2
    allow ben for song at vault  # Ana hears of it through Ben.
    allow vault for ceremony at ana
    allow ben for tale at cai  # Cai meets nobody, so Ana never hears.
    allow ben for gossip at ana
    visit ben vault
    day 3
    visit ana ben
    day 4
    visit ben vault
    """
  expect report_on(scenario) == whole_report("""
    After day 4: 5 visits, 0 cut short.

    Delivered: 2
      song      day 4  ana > ben > vault
      ceremony  day 4  ana > ben > vault

    On the way: 1
      tale  held by ana

    Allows not yet heard: 1
      tale  ben allowed at cai on day 2  ana hasn't heard

    Withdrawals: 1
      gossip  asked at ana on day 1  complete on day 1, confirmed by ana
    """)
}

test "each allow that the first device hasn't heard has one row, in the order asked" {
  scenario = """
    archive vault
    laptops ana ben cai dev
    visit ana ben
    visit ben vault
    record song on ana permit ana
    record tale on ben permit ben
    allow vault for tale at dev
    allow vault for song at cai
    day 2
    allow vault for song at cai  # The same again.
    allow vault for song at dev
    """
  expect report_on(scenario) == whole_report("""
    After day 2: 2 visits, 0 cut short.

    Blocked: 1
      song  no chain of permitted carriers  held by ana  could go via ben

    On the way: 1
      tale  held by ben

    Allows not yet heard: 3
      tale  vault allowed at dev on day 1  ben hasn't heard
      song  vault allowed at cai on day 1  ana hasn't heard
      song  vault allowed at dev on day 2  ana hasn't heard
    """)
}

test "an allow has no row if its carrier is listed, dropped, or heard of by another request" {
  scenario = """
    archive vault
    laptops ana ben cai dev
    record song on ana permit ana ben vault
    record tale on ana permit ana vault
    allow ben for song at cai  # He's on the original list.
    allow dev for song at cai
    drop dev from song at ana
    allow ben for tale at cai
    allow ben for tale at dev
    visit dev ana  # Ana has now heard that Ben is allowed for the tale.
    """
  expect report_on(scenario) == whole_report("""
    After day 1: 1 visit, 0 cut short.

    Blocked: 2
      song  no chain of permitted carriers  held by ana
      tale  no chain of permitted carriers  held by ana

    Dropped carriers: 1
      song  dev dropped at ana on day 1  complete on day 1
    """)
}

// A recording is blocked if its final list leaves it no chain, and its row names the ways round.
import ./helpers { report_along_chain, report_on, whole_report }

test "a recording that the archive has part of is on the way if it has a chain" {
  expect report_along_chain("visit ana dev\nvisit dev vault cut piece 2").contains("""
    Delivered: none

    Blocked: none

    On the way: 1
      song  held by vault (1 of 2 pieces), ana, dev

    """)
}

test "a recording that the archive has part of is blocked as soon as its only chain is dropped" {
  expect report_on("""
    archive vault
    laptops ana ben
    record song on ana pieces 2 permit ana ben vault
    visit ben vault
    visit ana ben
    visit ben vault cut piece 2
    drop ben from song at ana
    """)
    .contains("  song  no chain of permitted carriers  held by vault (1 of 2 pieces), ana, ben\n")
}

test "a recording whose only chain is dropped part of the way through is blocked" {
  scenario = """
    archive vault
    laptops ana ben cai
    visit ben vault
    visit cai vault
    visit ana cai
    record song on ana pieces 2 permit ana ben vault
    record tale on ana pieces 2 permit ana cai vault
    visit ana ben
    visit ben vault cut piece 2
    visit ana cai
    visit cai vault cut piece 2
    day 2
    drop ben from song at ana
    visit ana ben
    """
  expect report_on(scenario) == whole_report("""
    After day 2: 8 visits, 2 cut short.

    Blocked: 1
      song  no chain of permitted carriers  held by vault (1 of 2 pieces), ana  could go via cai

    On the way: 1
      tale  held by vault (1 of 2 pieces), ana, cai

    Dropped carriers: 1
      song  ben dropped at ana on day 2  complete on day 2
    """)
}

test "a chain doesn't count from a dropped carrier, or from one with only part of the recording" {
  events = each("visit ben cai\ndrop cai from song at dev", "visit ben cai cut piece 2")
  expect report_along_chain("visit ana ben\n{events}\ndrop ben from song at dev")
    .contains("  song  no chain of permitted carriers  held by ana, ben, cai")
}

test "a recording with no chain names each device that would alone unblock it" {
  scenario = """
    archive vault
    laptops ana ben cai dev eli
    visit ana dev
    visit ana ben
    visit ben vault
    visit dev vault
    visit eli cai
    visit cai ben
    record song on ana permit ana vault
    record tale on eli permit eli vault
    record riddles on eli permit eli ben vault
    record ceremony on ana permit ana ben
    """
  expect report_on(scenario) == whole_report("""
    After day 1: 6 visits, 0 cut short.

    Blocked: 4
      song      no chain of permitted carriers  held by ana  could go via ben or dev
      tale      no chain of permitted carriers  held by eli
      riddles   no chain of permitted carriers  held by eli  could go via cai
      ceremony  the archive isn't permitted     held by ana
    """)
}

test "the ways round are in the order declared, and may lead from any listed whole copy" {
  expect report_on("""
    archive vault
    laptops ana ben cai dev eli fay
    record song on ana permit ana ben cai vault
    visit cai vault
    visit ben cai
    visit ana ben
    visit fay vault
    visit fay ben
    visit eli vault
    visit eli ana
    visit dev vault
    visit dev ben
    drop cai from song at ana
    """)
    .contains("  held by ana, ben  could go via dev or eli or fay\n")
}

test "a dropped carrier isn't offered as a way round, and is unaccounted for if it was sent any" {
  scenario = """
    archive vault
    laptops ana ben cai dev eli
    visit ben vault
    visit cai vault
    visit eli vault
    visit ana eli
    record song on ana pieces 3 permit ana ben cai dev vault
    visit ana ben cut ack 2
    visit ana cai cut piece
    day 2
    drop cai from song at ana
    drop ben from song at ana
    drop dev from song at ana  # Dev was never sent anything.
    """
  expect report_on(scenario) == whole_report("""
    After day 2: 6 visits, 2 cut short.

    Blocked: 1
      song  no chain of permitted carriers  held by ana, ben (2 of 3 pieces)  could go via eli

    Dropped carriers: 3
      song  cai dropped at ana on day 2  open, waiting for cai
      song  ben dropped at ana on day 2  open, waiting for ben
      song  dev dropped at ana on day 2  open, waiting for dev

    Copies unaccounted for: 2
      song  ben  still has 2 of 3 pieces
      song  cai  got nothing from a cut transfer, but hasn't confirmed
    """)
}

// A carrier deletes its copy once it hears that the archive has all of it, and writes a receipt.
import ./helpers { report_on, whole_report }

test "a carrier clears at the archive's last ack, and is waited for until word of it arrives" {
  scenario = """
    archive vault
    laptops ana ben
    visit ben vault
    record song on ana permit ana ben vault
    record tale on ana permit ana ben vault
    visit ana ben
    day 2
    visit ben vault cut ack 2  # Ben hears that the song has arrived, but not the tale.
    day 3
    withdraw song at vault
    withdraw tale at vault
    """
  expect report_on(scenario) == whole_report("""
    After day 3: 3 visits, 1 cut short.

    Delivered: 2
      song  day 2  ana > ben > vault  (withdrawn)
      tale  day 2  ana > ben > vault  (withdrawn)

    Withdrawals: 2
      song  asked at vault on day 3  open, waiting for ana
      tale  asked at vault on day 3  open, waiting for ana

    Copies unaccounted for: 4
      song  ana  still has a whole copy
      song  ben  has no copy, and its receipt is on the way
      tale  ana  still has a whole copy
      tale  ben  still has a whole copy
    """)
}

test "a carrier keeps its copy while the archive has only part" {
  scenario = """
    archive vault
    laptops ana ben
    visit ben vault
    record song on ana pieces 2 permit ana ben vault
    visit ana ben
    day 2
    visit ben vault cut piece 2  # The archive has only part, so Ben keeps its copy.
    visit ana ben
    day 3
    drop ben from song at ana
    """
  expect report_on(scenario) == whole_report("""
    After day 3: 4 visits, 1 cut short.

    Blocked: 1
      song  no chain of permitted carriers  held by vault (1 of 2 pieces), ana, ben

    Dropped carriers: 1
      song  ben dropped at ana on day 3  open, waiting for ben

    Copies unaccounted for: 1
      song  ben  still has a whole copy
    """)
}

test "the first device keeps its copy, and a device with none has nothing to clear" {
  scenario = """
    archive vault
    laptops ana dev
    record song on ana permit ana dev vault
    record tale on ana permit ana vault
    visit ana vault
    visit dev vault  # Dev has nothing to clear.
    day 2
    drop dev from song at vault
    withdraw tale at vault
    """
  expect report_on(scenario) == whole_report("""
    After day 2: 2 visits, 0 cut short.

    Delivered: 2
      song  day 1  ana > vault
      tale  day 1  ana > vault  (withdrawn)

    Withdrawals: 1
      tale  asked at vault on day 2  open, waiting for ana

    Dropped carriers: 1
      song  dev dropped at vault on day 2  open, waiting for dev

    Copies unaccounted for: 1
      tale  ana  still has a whole copy
    """)
}

test "word that a carrier has cleared starts with its next news" {
  scenario = """
    archive vault
    laptops ana ben cai
    visit ben vault
    visit cai vault
    record song on ana pieces 2 permit ana ben cai vault
    visit ana cai cut piece 2
    visit ana ben
    day 2
    visit ben vault  # Ben clears after the visit's news.
    visit cai vault  # Cai clears its one piece, and says so in the same visit.
    day 3
    drop cai from song at vault
    drop ben from song at vault
    """
  expect report_on(scenario) == whole_report("""
    After day 3: 6 visits, 1 cut short.

    Delivered: 1
      song  day 2  ana > ben > vault

    Dropped carriers: 2
      song  cai dropped at vault on day 3  complete on day 3
      song  ben dropped at vault on day 3  open, waiting for ben

    Copies unaccounted for: 1
      song  ben  has no copy, and its receipt is on the way
    """)
}

test "news of a delivery and of a clearing both pass through a device that isn't listed" {
  scenario = """
    archive vault
    laptops ana ben cai eli
    visit cai vault
    visit ben cai
    record song on ana permit ana ben cai vault
    visit ana ben
    visit ben cai
    day 2
    visit cai vault
    visit cai eli
    day 3
    visit eli ben  # Eli isn't listed, but carries the news.
    day 4
    withdraw song at ana
    visit ana vault
    day 5
    visit eli ana
    """
  expect report_on(scenario) == whole_report("""
    After day 5: 9 visits, 0 cut short.

    Delivered: 1
      song  day 2  ana > ben > cai > vault  (withdrawn)

    Withdrawals: 1
      song  asked at ana on day 4  complete on day 5, confirmed by ana, ben, cai, vault
    """)
}

test "a carrier that cleared and vanished holds up no withdrawal" {
  scenario = """
    archive vault
    laptops ana ben
    visit ben vault
    record song on ana permit ana ben vault
    visit ana ben
    day 2
    visit ben vault
    day 3
    visit ana ben  # Ben is never seen again.
    day 4
    withdraw song at ana
    day 5
    visit ana vault
    """
  expect report_on(scenario) == whole_report("""
    After day 5: 5 visits, 0 cut short.

    Delivered: 1
      song  day 2  ana > ben > vault  (withdrawn)

    Withdrawals: 1
      song  asked at ana on day 4  complete on day 5, confirmed by ana, ben, vault
    """)
}

test "an allow doesn't put a cleared recording back" {
  scenario = """
    archive vault
    laptops ana ben
    visit ben vault
    record song on ana permit ana ben vault
    visit ana ben
    visit ben vault
    day 2
    allow ben for song at ana
    visit ana ben  # The allow doesn't put the song back on Ben's laptop.
    day 3
    drop ben from song at ana
    """
  expect report_on(scenario) == whole_report("""
    After day 3: 4 visits, 0 cut short.

    Delivered: 1
      song  day 1  ana > ben > vault

    Dropped carriers: 1
      song  ben dropped at ana on day 3  complete on day 3
    """)
}

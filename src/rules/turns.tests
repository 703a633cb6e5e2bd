// After a cut visit, a pair takes turns to send its pieces first.
import ./helpers { report_on, whole_report }

test "the device named second gets its turn, though the first records more every day" {
  var text = "archive vault\nlaptops ana ben\nvisit ben vault\n"
  text.add("record tale on ben permit ana ben vault\n")
  for day in 1..=365 {
    text.add("day {day}\nrecord song{day} on ana pieces 2 permit ana ben vault\n")
    text.add("visit ana ben cut piece 2\nvisit ana vault\n")
  }

  expect report_on(text).contains("Delivered: 366\n  tale     day 2    ben > ana > vault\n")
}

test "a cut visit with no piece acknowledged doesn't change whose turn it is" {
  scenario = """
    archive vault
    laptops ana ben
    visit ben vault
    record tale on ben permit ana ben vault
    record song on ana pieces 2 permit ana ben vault
    visit ana ben cut piece 2
    visit ana vault
    day 2
    record riddle on ana pieces 2 permit ana ben vault
    visit ana ben cut news  # No piece is acknowledged, so it's still Ben's turn.
    visit ana ben cut piece 2
    visit ana vault
    """
  expect report_on(scenario) == whole_report("""
    After day 2: 6 visits, 3 cut short.

    Delivered: 3
      tale    day 2  ben > ana > vault
      song    day 1  ana > vault
      riddle  day 2  ana > vault
    """)
}

test "a piece whose ack is lost doesn't use up a turn" {
  scenario = """
    archive vault
    laptops ana ben
    visit ana vault
    visit ben vault
    record song on ana permit ana ben vault
    record tale on ben pieces 3 permit ana ben vault
    visit ana ben cut ack 2  # Ben's piece arrives, but only Ana's is acknowledged.
    day 2
    record riddle on ana permit ana ben vault
    visit ana ben cut piece 3
    """
  expect report_on(scenario) == whole_report("""
    After day 2: 4 visits, 2 cut short.

    On the way: 3
      song    held by ana, ben
      tale    held by ana (2 of 3 pieces), ben
      riddle  held by ana
    """)
}

test "after an uncut visit, the first named sends first again" {
  scenario = """
    archive vault
    laptops ana ben
    visit ana vault
    visit ben vault
    record song on ana pieces 2 permit ana ben vault
    visit ana ben cut piece 2
    visit ben ana  # This isn't cut, so the first named sends first again.
    day 2
    record tale on ben permit ana ben vault
    record riddle on ana permit ana ben vault
    visit ana ben cut piece 2
    """
  expect report_on(scenario) == whole_report("""
    After day 2: 5 visits, 2 cut short.

    On the way: 3
      song    held by ana, ben
      tale    held by ben
      riddle  held by ana, ben
    """)
}

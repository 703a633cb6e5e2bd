// Nothing is sent to a recording's first device, or back to a device that a piece came from.
import ./helpers { report_on, whole_report }

test "a carrier sends nothing back, so a visit that's cut after one piece runs to its end" {
  scenario = """
    archive vault
    laptops ana ben
    visit ana vault
    visit ben vault
    record song on ana permit ana ben vault
    record riddle on ana permit ana ben vault
    visit ana ben cut piece 3
    day 2
    record tale on ben permit ana ben vault
    visit ben ana cut piece 2
    day 3
    visit ana vault
    """
  expect report_on(scenario) == whole_report("""
    After day 3: 5 visits, 0 cut short.

    Delivered: 3
      song    day 3  ana > vault
      riddle  day 3  ana > vault
      tale    day 3  ben > ana > vault
    """)
}

test "a new recording leaves at once, however many its laptop was given by the other" {
  var text = "archive vault\nlaptops ana ben\nvisit ana vault\nvisit ben vault\n"
  for number in 1..=100 {
    text.add("record song{number} on ana permit ana ben vault\n")
  }

  text.add("visit ana ben cut ack 101\nrecord tale on ben permit ana ben vault\n")
  expect report_on("{text}visit ana ben cut piece 2").contains("  tale     held by ana, ben\n")
}

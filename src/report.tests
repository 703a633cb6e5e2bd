// The report as a whole. The tests of each rule that it shows are in rules/.
import ./rules/helpers { report_on }
import ./scenario { Mistake }

const valley: [u8] = embed "../examples/valley.txt"

test "an empty scenario has every heading" {
  expect report_on("archive vault") == """
    After day 1: 0 visits, 0 cut short.

    Delivered: none

    Blocked: none

    On the way: none

    Withdrawals: none

    Copies unaccounted for: none

    """
}

test "a damaged scenario is reported on or refused, and never crashes" (
  position: u16,
  new_byte: u8?,
) {
  var input = copy valley
  index = Int(position) % input.size
  if new_byte is some(byte) { input[index] = byte } else { input.truncate(index) }
  _ = report_on(input.utf8_lossy()) catch Mistake(mistake) {
    expect 1 <= mistake.line_number <= input.count(byte => byte == '\n') + 1
  }
}

// The report as a whole. The tests of each rule that it shows are in rules/.
import ./rules/helpers { report_on }
import ./scenario { Mistake }

const valley: [u8] = embed "../examples/valley.txt"
const song: [u8] = embed "../examples/song.txt"
const readme: [u8] = embed "../README.md"

test "an empty scenario has every heading" {
  expect report_on("archive vault") == """
    After day 1: 0 visits, 0 cut short.

    Delivered: none

    Blocked: none

    On the way: none

    Withdrawals: none

    Copies unaccounted for: none

    """
}

test "a damaged scenario is reported on or refused, and never crashes" (
  position: u16,
  new_byte: u8?,
) {
  var input = copy valley
  index = Int(position) % input.size
  if new_byte is some(byte) { input[index] = byte } else { input.truncate(index) }
  _ = report_on(input.utf8_lossy()) catch Mistake(mistake) {
    expect 1 <= mistake.line_number <= input.count(byte => byte == '\n') + 1
  }
}

// The text as README.md shows a file or a report: a whole block, with its lines indented.
fn as_block(text: Str) -> Text {
  lines = text.lines().map(line => if line.is_empty() { "" } else { "    {line}" })
  "\n\n{lines.join("\n")}\n\n"
}

test "README.md shows its scenario as it is, and the reports that it gives" {
  (shown, scenario) = (readme.utf8_lossy(), song.utf8_lossy())
  changes = "allow ben for tale at cai\ndrop cai from tale at ana\n"
  for text in [scenario, report_on(scenario), changes, report_on(scenario + changes)] {
    expect shown.contains(as_block(text))
  }
}

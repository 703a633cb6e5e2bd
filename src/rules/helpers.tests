// For tests that play a scenario and read its report.
import /src/report { report }
import /src/scenario { parse }
import /src/simulation { run }

pub fn report_on(text: Str) -> Text {
  scenario = parse(text)
  report(scenario, run(scenario))
}

// Ana's song is on offer to Ben, who has been to the vault.
pub fn report_after(events: Str) -> Text {
  report_on("""
    archive vault
    laptops ana ben cai
    record song on ana permit ana ben vault
    visit ben vault
    {events}
    """)
}

// The song can go from Ana to Ben, Cai, Dev and the vault, and each of them has heard so.
pub fn report_along_chain(events: Str) -> Text {
  report_on("""
    archive vault
    laptops ana ben cai dev
    visit dev vault
    visit cai dev
    visit ben cai
    record song on ana pieces 2 permit ana ben cai dev vault
    {events}
    """)
}

table Section | heading: Str             | is_always_shown: Bool {
  delivered   | "Delivered"              | true
  blocked     | "Blocked"                | true
  on_the_way  | "On the way"             | true
  allows      | "Allows not yet heard"   | false
  withdrawals | "Withdrawals"            | true
  drops       | "Dropped carriers"       | false
  unaccounted | "Copies unaccounted for" | true
}

// The whole report that has this first line and these sections, and nothing in any other. So a test
// shows only the rows that matter, and still checks every byte.
pub fn whole_report(shown: Str) -> Text {
  parts = shown.split_text("\n\n").list()
  var text = "{parts[0]}\n", next = 1
  for section in Section.all {
    if parts.get(next) is some(part) and part.starts_with("{section.heading}: ") {
      text.add("\n{part}\n")
      next += 1
    } else if section.is_always_shown {
      text.add("\n{section.heading}: none\n")
    }
  }

  expect next == parts.size
  text
}

// The first `words` words of each row under a heading, which the report has to have.
pub fn rows_under(text: Str, heading: Str, words: Int = 1) -> List<Text> {
  section = text.split_text("\n\n").first_where(part => part.starts_with(heading))
    else panic("no {heading}")
  section.lines()[1..].map(line => line.words().list()[..words].join(" "))
}

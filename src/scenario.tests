const opening = "archive vault\nlaptops ana ben\nday 2\nrecord song on ana permit ana\n"

// The message for a mistake in the line that follows the opening.
fn mistake_in(line: Str) -> Text {
  _ = parse("{opening}{line}\n") catch mistake {
    expect mistake.line_number == 5
    return mistake.message
  }

  "no mistake"
}

test "every kind of line is read" {
  scenario = parse("""
    # A comment, and then a blank line.

    archive vault
    laptops ana
    laptops Kaʻiu  # Names needn't be ASCII.
    record song on ana pieces 3 permit ana vault ana
    day 4
    visit ana Kaʻiu
    visit vault ana cut ack 2
    visit vault ana cut news
    withdraw song at Kaʻiu
    day 9
    """)
  song = RecordingId { origin: 1, number: 0 }
  expect scenario.device_names.keys() == ["vault", "ana", "Kaʻiu"] and scenario.last_day == 9
  expect scenario.events == [
    Event { day: 1, action: :record(Recording { id: song, permitted: [1, 0], pieces: 3 }) },
    Event { day: 4, action: :visit(Visit { first: 1, second: 2 }) },
    Event {
      day: 4,
      action: :visit(Visit { first: 0, second: 1, cut: Cut { kind: :ack, nth: 2 } }),
    },
    Event {
      day: 4,
      action: :visit(Visit { first: 0, second: 1, cut: Cut { kind: :news, nth: 1 } }),
    },
    Event { day: 4, action: :withdraw(song, 2) },
  ]
}

test "a file from Windows is read" {
  expect parse("\u{feff}archive vault\r\nlaptops ana\r\n").device_names.keys() == ["vault", "ana"]
}

test "the archive comes first" {
  expect parse(each("", "laptops ana", "archive", "archive a b")) fails Mistake {
    line_number: 1,
    message: "a scenario has to begin with `archive NAME`",
  }
}

test "each mistake is named" {
  expect mistake_in("archive other") == "there can be only one archive"
  expect mistake_in("meet ana ben")
    == "expected laptops, day, record, visit, withdraw, allow or drop, not `meet`"
  expect mistake_in("laptops") == "expected `laptops NAME...`"
  expect mistake_in("laptops vault") == "there's already a device named `vault`"
  expect mistake_in("laptops a\u{1b}b") == "the line has a control character"
  expect mistake_in("day") == "expected `day N`"
  expect mistake_in("day 1") == "day 1 can't come after day 2"
  expect mistake_in("record tale on ana permit")
    == "expected `record NAME on DEVICE [pieces N] permit DEVICE...`"
  expect mistake_in("record song on ben permit ben") == "there's already a recording named `song`"
  expect mistake_in("record tale on ana permit ben")
    == "`tale` is recorded on `ana`, which it doesn't permit"
  expect mistake_in("record tale on ana permit ana Ben") == "there's no device named `Ben`"
  expect mistake_in("visit ana") == "expected `visit DEVICE DEVICE [cut news|piece|ack [N]]`"
  expect mistake_in("visit ana ana") == "`ana` can't visit itself"
  expect mistake_in("visit ana ben cut short") == "expected news, piece or ack, not `short`"
  expect mistake_in("withdraw song") == "expected `withdraw RECORDING at DEVICE`"
  expect mistake_in("withdraw tale at ana") == "`tale` hasn't been recorded"
}

test "each mistake in an allow is named" {
  expect mistake_in(
    each("allow ben", "allow ben from song at ana", "allow ben for song at ana ben")
  ) == "expected `allow CARRIER for RECORDING at DEVICE`"
  expect mistake_in("allow cai for song at ana") == "there's no device named `cai`"
  expect mistake_in("allow ben for tale at ana") == "`tale` hasn't been recorded"
  expect mistake_in("allow ben for song at cai") == "there's no device named `cai`"
  expect mistake_in("allow ana for song at ben") == "no mistake"
}

test "each mistake in a drop is named" {
  expect mistake_in(each("drop ben", "drop ben for song at ana", "drop ben from song at ana ben"))
    == "expected `drop CARRIER from RECORDING at DEVICE`"
  expect mistake_in("drop cai from song at ana") == "there's no device named `cai`"
  expect mistake_in("drop ben from tale at ana") == "`tale` hasn't been recorded"
  expect mistake_in("drop ben from song at cai") == "there's no device named `cai`"
  expect mistake_in("drop vault from song at ana")
    == "`vault` is the archive, which can't be dropped: withdraw `song` instead"
  expect mistake_in("drop ana from song at ana")
    == "`ana` is the recording's first device, which can't be dropped: withdraw `song` instead"
  expect mistake_in("drop ben from song at ana")
    == "`ben` hasn't been permitted or allowed for `song`"
}

test "the first device can't be dropped, whoever else is allowed" {
  expect parse("""
    archive vault
    laptops ana ben
    record song on ana permit ana vault
    allow ben for song at ana
    drop ana from song at ben
    """) fails Mistake { line_number: 5, .. }
}

test "a dropped carrier can't be allowed again, at any device" {
  expect parse("""
    archive vault
    laptops ana ben cai
    record song on ana permit ana ben vault
    drop ben from song at ana
    allow ben for song at cai
    """) fails Mistake {
    line_number: 5,
    message: "`ben` was dropped from `song`, and a drop is final",
  }
}

test "an allow or a drop counts for the lines after it, and for that recording alone" {
  story = "{opening}record tale on ana permit ana\nallow ben for song at vault\n"
  expect parse("{story}drop ben from tale at ana") fails Mistake { line_number: 7, .. }
  twice = "drop ben from song at ana\n".repeat(2)
  expect parse("{story}{twice}allow ben for tale at ana") succeeds
}

test "numbers are checked where they come in" {
  number = each("0", "-1", "1.5", "9223372036854775808")
  line = each(
    "day {number}",
    "visit ana ben cut ack {number}",
    "record tale on ana pieces {number} permit ana",
  )
  expect mistake_in(line) == "expected a whole number from 1 to 9223372036854775807, not `{number}`"
}

test "a # inside a name doesn't begin a comment" {
  expect parse("archive lab#1 #lab#2").device_names.keys() == ["lab#1"]
}

test "a line break that isn't LF can't hide a line" {
  message = "the line has a line break in it that isn't LF or CR LF"
  expect mistake_in("# She has changed her mind.\rwithdraw song at ana") == message
  expect mistake_in("laptops cai\rwithdraw song at dev") == message
  expect parse("archive vault  # in town\rlaptops ana\r") fails Mistake { line_number: 1, .. }
}

// Everything that Unicode counts as the end of a line, and what a botched conversion leaves.
const line_breaks: List<Text> = [
  "\n",
  "\r\n",
  "\r",
  "\u{b}",
  "\u{c}",
  "\u{85}",
  "\u{2028}",
  "\u{2029}",
  "\r\r\n",
  "\n\r",
]

test "whatever ends a line, the scenario is either read in full or refused at that line" {
  lines: List<Text> = [
    "archive vault  # in town",
    "laptops ana ben",
    "day 2",
    "# Recordings",
    "record song on ana permit ana vault",
    "laptops cai",
    "withdraw song at vault",
    "visit ana ben  # at the market",
    "withdraw song at ben",
  ]
  (count, line_break) = (each(1..lines.size), line_breaks[each(0..line_breaks.size)])
  text = "{lines[..count].join("\n")}{line_break}{lines[count..].join("\n")}"
  scenario = parse(text) catch mistake {
    expect not line_break.has('\n') and mistake.line_number == count
    return
  }

  expect scenario == parse(lines.join("\n"))
}

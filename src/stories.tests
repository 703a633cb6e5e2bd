// Whole scenarios, whose diary and report have to be the plain model's, byte for byte. A
// story is the text of a random one.
import random { Rng }
import ./diary
import ./invent { Sizes, invent }
import ./model { Printed, printed_for }
import ./report { report }
import ./rules/helpers { report_on, rows_under }
import ./scenario { parse }
import ./simulation { Simulation, run }

const valley: [u8] = embed "../examples/valley.txt"

// Some names begin with others, or are keywords, so that reading one for another would show.
const devices: List<Text> = ["vault", "ana", "anabel", "Ana", "permit", "on", "cai"]

fn expect_same_as_model(text: Str) {
  scenario = parse(text)
  var simulation = Simulation(scenario), entries = ""
  for event in scenario.events {
    entries.add(diary.play_and_tell(edit simulation, scenario, event))
  }

  expected = printed_for(text)
  expect Printed { diary: entries, report: report(scenario, simulation) } == expected
  expect report(scenario, run(scenario)) == expected.report
}

// Unlike `invent`, this withdraws a recording several times, records at the archive, and permits a
// device twice. It stops at any point, so it often leaves work half done.
fn random_story(edit rng: Rng) -> Text {
  var text = "archive {devices[0]}\nlaptops {devices[1..].join(" ")}\n", day = 1, recordings = 0

  // Most stories begin with news of the whole line of devices, so that copies travel far.
  if rng.chance(0.7) {
    for index in 1..devices.size { text.add("visit {devices[index]} {devices[index - 1]}\n") }
  }

  chance_of_cut = [0.3, 0.7, 0.95][rng.below(3)]
  for _ in 0..rng.below(70) {
    match rng.below(20) {
      0 | 1 => {
        day += rng.below(3)
        text.add("day {day}\n")
      }
      2 if recordings > 0 =>
        text.add("withdraw song{rng.below(recordings)} at {devices[rng.below(devices.size)]}\n")
      roll if recordings == 0 or roll == 3 => {
        text.add(random_record("song{recordings}", edit rng))
        recordings += 1
      }
      else => text.add(random_visit(chance_of_cut, edit rng))
    }
  }

  text
}

fn random_record(name: Str, edit rng: Rng) -> Text {
  origin = devices[rng.below(devices.size)]
  var permitted = devices.filter(_ => rng.chance(0.85)) + [origin]
  rng.shuffle(edit permitted)
  pieces = if rng.chance(0.3) { "" } else { " pieces {rng.between(1, 5)}" }
  "record {name} on {origin}{pieces} permit {permitted.join(" ")}\n"
}

// Neighbors in the list meet most often.
fn random_visit(chance_of_cut: F64, edit rng: Rng) -> Text {
  index = rng.between(1, devices.size - 1)
  var pair = [devices[index], devices[if rng.chance(0.7) { index - 1 } else { rng.below(index) }]]
  rng.shuffle(edit pair)
  kind = ["news", "piece", "ack"][rng.below(3)]
  cut = if rng.chance(chance_of_cut) { " cut {kind} {rng.between(1, 3)}" } else { "" }
  "visit {pair[0]} {pair[1]}{cut}\n"
}

test "the example agrees with the model, wherever it's stopped" {
  lines = valley.utf8_lossy().lines().map(line => "{line}")
  for count in 2..=lines.size { expect_same_as_model(lines[..count].join("\n")) }
}

test "an invented scenario agrees with the model" (seed: Int) {
  expect_same_as_model(invent(Sizes { laptops: 7, recordings: 12, days: 12 }, seed))
}

test "a scenario with long lists and long sections agrees with the model" {
  set_time_limit(120s)
  expect_same_as_model(invent(Sizes { laptops: 60, recordings: 300, days: 50 }, 1))
}

test "a random story agrees with the model" (seed: Int) {
  var rng = random.new(seed)
  expect_same_as_model(random_story(edit rng))
}

test "600 stories agree with the model, and each hard case is in several of them" {
  set_time_limit(120s)
  var rng = random.new(1), reports = List<Text>(), diaries = List<Text>()
  for _ in 0..600 {
    story = random_story(edit rng)
    expect_same_as_model(story)
    printed = printed_for(story)
    reports.push(printed.report)
    diaries.push(printed.diary)
  }

  expect diaries.count(text => text.count("clears its copy") >= 3) >= 5

  for phrase in [
    "(withdrawn)",
    "the archive isn't permitted",
    "no chain of permitted carriers",
    "held by vault (",
    "has no copy, and its receipt is on the way",
    "got nothing from a cut transfer",
    " pieces\n",
  ] {
    expect reports.count(text => text.contains(phrase)) >= 5
  }

  rows = reports.flat_map(text => text.lines().map(line => "{line}"))
  expect rows.count(row => row.contains("open, waiting for") and row.count(", ") >= 2) >= 5
  expect rows.count(row => row.contains("confirmed by") and row.count(", ") >= 4) >= 5
  expect rows.count(row => row.count(" > ") >= 3) >= 5
}

// A `record` line. Its opening is the words up to and including `permit`.
data RecordLine { name: Text, origin: Text, opening: List<Text>, permitted: List<Text> }

fn record_line(words: [Text]) -> RecordLine? {
  ["record", name, "on", origin, ..] = words else return none

  // A device may be named "permit" too, so the first one may not be the keyword.
  up_to_origin: List<Text> = ["record", name, "on", origin]
  list_start = up_to_origin.size + (try words[up_to_origin.size..].find("permit")) + 1
  RecordLine { name, origin, opening: words[..list_start], permitted: words[list_start..] }
}

fn RecordLine.with_list(self, permitted: [Text]) -> Text { "{(@opening + permitted).join(" ")}\n" }

// A recording's list, as the lines so far have left it.
data Listed { name: Text, origin: Text, permitted: List<Text>, dropped: List<Text> = [] }

// Puts `allow` and `drop` lines among a story's. Some carriers are taken off the original lists
// first, so that there are some to allow.
fn with_changes(story: Str, edit rng: Rng) -> Text {
  var text = "", lists = List<Listed>()
  has_withdrawals = rng.chance(0.7)  // Without them, only a drop can leave a copy unaccounted for.
  for line in story.lines() {
    words = line.words().map(word => "{word}")

    // This visit tells its second device of the drop, and loses the receipt.
    if line.ends_with("cut news 2") {
      for edit list in lists {
        if list.may_drop(words[2]) {
          list.dropped.push(words[2])
          text.add("drop {words[2]} from {list.name} at {words[1]}\n")
        }
      }
    }

    if record_line(words) is some(record) {
      permitted = record.permitted.filter(device => device == record.origin or rng.chance(0.85))
      lists.push(Listed { name: record.name, origin: record.origin, permitted })
      text.add(record.with_list(permitted))
    } else if has_withdrawals or words.first() != "withdraw" {
      text.add("{line}\n")
    }

    while not lists.is_empty() and rng.chance(0.2) {
      index = rng.below(lists.size)
      text.add(random_change(edit lists[index], edit rng))
    }
  }

  // Some stories end by dropping most carriers, which strands the copies that are on their way.
  if rng.chance(0.5) {
    for list in lists {
      for carrier in list.permitted {
        if list.may_drop(carrier) and rng.chance(0.7) {
          text.add("drop {carrier} from {list.name} at {list.origin}\n")
        }
      }
    }
  }

  text
}

fn Listed.may_drop(self, carrier: Text) -> Bool {
  @permitted.has(carrier) and carrier != devices[0] and carrier != @origin
}

// It may repeat an earlier change, or allow a device that's listed.
fn random_change(edit list: Listed, edit rng: Rng) -> Text {
  (carrier, at) = (devices[rng.below(devices.size)], devices[rng.below(devices.size)])
  if list.dropped.has(carrier) or (list.may_drop(carrier) and rng.chance(0.4)) {
    list.dropped.push(carrier)
    return "drop {carrier} from {list.name} at {at}\n"
  }

  list.permitted.push(carrier)
  "allow {carrier} for {list.name} at {at}\n"
}

test "a random story with allows and drops agrees with the model" (seed: Int) {
  var rng = random.new(seed)
  story = random_story(edit rng)
  expect_same_as_model(with_changes(story, edit rng))
}

test "600 stories with allows and drops agree with the model, and each hard case is in several" {
  set_time_limit(120s)
  var rng = random.new(1), outputs = List<Text>()
  for _ in 0..600 {
    plain = random_story(edit rng)
    story = with_changes(plain, edit rng)
    expect_same_as_model(story)
    printed = printed_for(story)
    outputs.push(printed.diary + printed.report)
  }

  lines = outputs.flat_map(text => text.lines().map(line => "{line}"))
  for (first, second) in [
    ("it's dropped", "deletes its copy"),
    ("it's dropped", "has no copy"),
    (" dropped at ", "complete on day"),
    (" dropped at ", "open, waiting for"),
    (" allowed at ", "hasn't heard"),
    ("could go via", " or "),
    ("no chain", " pieces)"),
  ] {
    expect lines.count(line => line.contains(first) and line.contains(second)) >= 5
  }

  only_dropped = outputs.filter(text => text.contains("Withdrawals: none"))
  for phrase in ["still has", "its receipt is on the way", "got nothing from a cut transfer"] {
    expect only_dropped.count(text => text.contains(phrase)) >= 3
  }
}

// Random stories seldom strand a recording that the archive has part of.
test "stories that leave part of a recording at the archive agree with the model, blocked or not" {
  var rng = random.new(1), blocked = 0, waiting = 0
  for _ in 0..200 {
    var plain = "archive {devices[0]}\nlaptops {devices[1..].join(" ")}\n"
    for index in 1..devices.size { plain.add("visit {devices[index]} {devices[index - 1]}\n") }
    plain.add(random_record("song", edit rng))
    for index in reverse 2..devices.size {
      plain.add("visit {devices[index]} {devices[index - 1]}\n")
    }

    plain.add("visit {devices[1]} {devices[0]} cut piece 2\n")

    story = with_changes(plain, edit rng)
    expect_same_as_model(story)
    output = printed_for(story).report
    blocked += output.count("no chain of permitted carriers  held by vault (")
    waiting += output.count("song  held by vault (")
  }

  expect blocked >= 5 and waiting >= 5
}

test "with allows and drops, if everyone keeps meeting, all that can be done is" (seed: Int) {
  var rng = random.new(seed)
  plain = random_story(edit rng)
  var text = with_changes(plain, edit rng)
  for _ in 0..3 {
    for index, first in devices {
      for second in devices[..index] { text.add("visit {first} {second}\n") }
    }
  }

  output = report_on(text)
  expect not output.contains("open, waiting") and not output.contains("no chain")
  expect output.contains("On the way: none") and output.ends_with("unaccounted for: none\n")
}

// One laptop meets nobody, and each recording has a device that's allowed there and not listed.
fn story_with_loner(edit rng: Rng) -> Text {
  loner = devices[rng.between(1, devices.size - 1)]
  var text = ""
  for line in random_story(edit rng).lines() {
    words = line.words().map(word => "{word}")
    if record_line(words) is some(record) {
      carrier = devices[rng.below(devices.size)]
      permitted = record.permitted.filter(device => device == record.origin or device != carrier)
      text.add(record.with_list(permitted))
      text.add("allow {carrier} for {record.name} at {loner}\n")
    } else if words[0] != "visit" or not words.has(loner) {
      text.add("{line}\n")
    }
  }

  text
}

test "a recording that will never arrive isn't left on the way with nothing for its speaker to do" {
  var rng = random.new(1), stuck = 0
  for _ in 0..300 {
    plain = story_with_loner(edit rng)
    var text = with_changes(plain, edit rng)

    // The same pairs go on meeting, until news and then copies have had time to cross.
    visits = Set.of(
      plain.lines()
        .filter(line => line.starts_with("visit"))
        .map(line => line.words().list()[..3].join(" "))
    )
    text.add("{visits.keys().join("\n")}\n".repeat(2 * devices.size))

    output = report_on(text)
    for name in rows_under(output, "On the way") {
      expect rows_under(output, "Allows not yet heard").has(name)
      stuck += 1
    }
  }

  expect stuck >= 5
}

// A visit that gets the news and up to three pieces with their acks through. One that gets no ack
// through may come before it.
fn short_visits(near: Str, far: Str, chance_near_is_first: F64, edit rng: Rng) -> Text {
  var cuts = List<Text>(), text = ""
  if rng.chance(0.3) { cuts.push(["news", "news 3", "piece", "ack"][rng.below(4)]) }
  cuts.push("{["piece", "ack"][rng.below(2)]} {rng.between(2, 4)}")
  for cut in cuts {
    pair = if rng.chance(chance_near_is_first) { "{near} {far}" } else { "{far} {near}" }
    text.add("visit {pair} cut {cut}\n")
  }

  text
}

test "a recording crosses short links, however much the other devices have to send" (seed: Int) {
  var rng = random.new(seed)
  pieces = rng.between(1, 6)
  chance_near_is_first = [0.0, 0.5, 1.0][rng.below(3)]
  var text = "archive vault\nlaptops ana ben cai\n"
  for laptop in ["ana", "ben", "cai"] { text.add("visit {laptop} vault\n") }
  text.add("record tale on cai pieces {pieces} permit cai ben ana vault\n")

  // The tale has two short links to cross, and may wait out every other day at each.
  for day in 1..=4 * pieces {
    for (near, far) in [("ben", "cai"), ("ana", "ben")] {
      text.add("record {near}{day} on {near} pieces 5 permit {near} {far} vault\n")
      text.add(short_visits(near, far, chance_near_is_first, edit rng))
    }

    text.add("visit ana vault\n")
  }

  scenario = parse(text)
  expect run(scenario).deliveries.has(scenario.recordings["tale"].id)
  expect_same_as_model(text)
}

// A scenario is the story to simulate. README.md describes its text, which is read a line at a
// time.
import ./recording { DeviceId, Recording, RecordingId }
import ./visit { Cut, Kind, Visit }

pub type Action = record(Recording) | visit(Visit) | withdraw(RecordingId, at: DeviceId)
pub data Event { day: Int, action: Action }

pub type Scenario {
  pub readonly device_names: Set<Text> = Set(),           // A name's position is its DeviceId.
  pub readonly recordings: Map<Text, Recording> = Map(),  // Its position is its id's number.
  pub readonly events: List<Event> = [],
  pub readonly last_day: Int = 1,
}

// The archive is declared first.
pub const archive: DeviceId = 0

pub data Mistake { line_number: Int, message: Text }

type BadLine { message: Text }

pub fn Scenario.device_name(self, id: DeviceId) -> Str { @device_names.key_at(id) }

pub fn Scenario.list_devices(self, ids: [DeviceId], separator: Str = ", ") -> Text {
  ids.map(id => @device_name(id)).join(separator)
}

pub fn Scenario.recording_name(self, id: RecordingId) -> Str { @recordings.key_at(id.number) }

pub fn parse(text: Str) -> Scenario {
  var scenario = Scenario {}
  for index, line in text.trim_prefix("\u{feff}").lines() {
    scenario.read_line(words_of(line)) catch BadLine(bad) {
      fail Mistake { line_number: index + 1, message: bad.message }
    }
  }

  if scenario.device_names.is_empty() { fail Mistake { line_number: 1, message: archive_first } }
  scenario
}

// A word that starts with # begins a comment. A # inside a word is part of that name.
fn words_of(line: Str) -> List<Str> {
  var words = line.words().list()
  if words.find_where(word => word.starts_with("#")) is some(comment) { words.truncate(comment) }
  words
}

const archive_first = "a scenario has to begin with `archive NAME`"

fn Scenario.read_line(edit self, words: [Str]) {
  keyword = words.first() else return
  if words.any(word => word.chars.any(char => char.is_unsafe_to_print())) {
    fail BadLine { message: "the line has a control character" }
  }

  if @device_names.is_empty() {
    ["archive", name] = words else fail BadLine { message: archive_first }
    @add_device(name)
    return
  }

  match keyword {
    "archive" => fail BadLine { message: "there can be only one archive" }
    "laptops" => @read_laptops(words)
    "day" => @read_day(words)
    "record" => @read_record(words)
    "visit" => @read_visit(words)
    "withdraw" => @read_withdraw(words)
    else => fail BadLine {
      message: "expected laptops, day, record, visit or withdraw, not `{keyword}`",
    }
  }
}

fn Scenario.read_laptops(edit self, words: [Str]) {
  if words.size < 2 { fail expected("laptops NAME...") }
  for name in words[1..] { @add_device(name) }
}

fn Scenario.read_day(edit self, words: [Str]) {
  [_, number] = words else fail expected("day N")
  day = count_from(number)
  if day < @last_day {
    fail BadLine { message: "day {day} can't come after day {@last_day}" }
  }

  @last_day = day
}

fn Scenario.read_record(edit self, words: [Str]) {
  (pieces, first_permitted) = match words {
    [_, _, "on", _, "permit", _, ..] => (1, 5)
    [_, _, "on", _, "pieces", number, "permit", _, ..] => (count_from(number), 7)
    else => fail expected("record NAME on DEVICE [pieces N] permit DEVICE...")
  }

  name = words[1]
  if @recordings.has(name) {
    fail BadLine { message: "there's already a recording named `{name}`" }
  }

  origin = @device(words[3])
  var permitted = List<DeviceId>()
  for word in words[first_permitted..] { permitted.push_unique(@device(word)) }
  if not permitted.has(origin) {
    fail BadLine { message: "`{name}` is recorded on `{words[3]}`, which it doesn't permit" }
  }

  recording = Recording { id: RecordingId { origin, number: @recordings.size }, permitted, pieces }
  @recordings[name] = recording
  @add_event(:record(recording))
}

fn Scenario.read_visit(edit self, words: [Str]) {
  cut: Cut? = match words {
    [_, _, _] => none
    [_, _, _, "cut", kind] => Cut { kind: kind_from(kind), nth: 1 }
    [_, _, _, "cut", kind, number] => Cut { kind: kind_from(kind), nth: count_from(number) }
    else => fail expected("visit DEVICE DEVICE [cut news|piece|ack [N]]")
  }

  (first, second) = (@device(words[1]), @device(words[2]))
  if first == second { fail BadLine { message: "`{words[1]}` can't visit itself" } }
  @add_event(:visit(Visit { first, second, cut }))
}

fn Scenario.read_withdraw(edit self, words: [Str]) {
  [_, name, "at", device] = words else fail expected("withdraw RECORDING at DEVICE")
  recording = @recordings.get(name) else fail BadLine { message: "`{name}` hasn't been recorded" }
  @add_event(:withdraw(recording.id, @device(device)))
}

fn Scenario.add_device(edit self, name: Str) {
  if not @device_names.add(name) {
    fail BadLine { message: "there's already a device named `{name}`" }
  }
}

fn Scenario.add_event(edit self, take action: Action) {
  @events.push(Event { day: @last_day, action })
}

fn Scenario.device(self, name: Str) -> DeviceId {
  @device_names.position(name) else fail BadLine { message: "there's no device named `{name}`" }
}

fn kind_from(word: Str) -> Kind {
  Kind.from_name(word) else fail BadLine { message: "expected news, piece or ack, not `{word}`" }
}

fn count_from(word: Str) -> Int {
  if word.to_int() is some(number) and number >= 1 { return number }
  fail BadLine { message: "expected a whole number from 1 to {Int.max_value()}, not `{word}`" }
}

fn expected(form: Str) -> BadLine { BadLine { message: "expected `{form}`" } }

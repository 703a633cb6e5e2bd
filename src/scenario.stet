// A scenario is the events to simulate. README.md describes its text, which is read a line at a
// time.
import ./changes { Changes }
import ./recording { DeviceId, Recording, RecordingId }
import ./visit { Cut, Kind, Visit }

pub type Action =
  | record(Recording)
  | visit(Visit)
  | withdraw(RecordingId, at: DeviceId)
  | allow(RecordingId, carrier: DeviceId, at: DeviceId)
  | drop(RecordingId, carrier: Laptop, at: DeviceId)

pub data Event { day: Int, action: Action }

pub type Scenario {
  pub readonly device_names: Set<Text> = Set(),           // A name's position is its DeviceId.
  pub readonly recordings: Map<Text, Recording> = Map(),  // Its position is its id's number.
  pub readonly events: List<Event> = [],
  pub readonly last_day: Int = 1,
  changes: Changes = Changes(),  // What the lines so far have allowed and dropped.
}
  // Each recording is numbered by its position, and has an event with the same permitted list.
  claim every number, recording in @recordings.values() {
    recording.id.number == number
      and any event in @events { event.action is :record(recorded) and recorded == recording }
  }
  claim every event in @events {
    if event.action is :record(recording) {
      @recordings.values().get(recording.id.number) == recording
    }
  }

// The devices that take part. They're one and the same, except in a visit.
pub fn Action.participants(self) -> (DeviceId, DeviceId) {
  match self {
    :record(recording) => (recording.id.origin, recording.id.origin)
    :visit(visit) => (visit.first, visit.second)
    :withdraw(_, at) | :allow(_, _, at) | :drop(_, _, at) => (at, at)
  }
}

pub spec fn Event.allows(self, id: RecordingId, device: DeviceId) -> Bool {
  @action is :allow(recording, carrier, _) and recording == id and carrier == device
}

pub spec fn Event.drops(self, id: RecordingId, device: DeviceId) -> Bool {
  @action is :drop(recording, carrier, _) and recording == id and carrier == device
}

// The archive is declared first.
pub const archive: DeviceId = 0

pub type Laptop = DeviceId where it != archive

pub data Mistake { line_number: Int, message: Text }

type BadLine { message: Text }

pub fn Scenario.device_name(self, id: DeviceId) -> Str {
  claim @is_named(id, result)

  @device_names.key_at(id)
}

pub fn Scenario.list_devices(self, ids: [DeviceId], separator: Str = ", ") -> Text {
  // Every one of them is named, in order.
  claim result == ids.map(id => @device_names.keys().get(id) else "").join(separator)

  ids.map(id => @device_name(id)).join(separator)
}

pub fn Scenario.recording_name(self, id: RecordingId) -> Str {
  claim every name, recording in @recordings {
    if recording.id == id { result == name }
  }

  @recordings.key_at(id.number)
}

pub spec fn Scenario.is_named(self, device: DeviceId, name: Str) -> Bool {
  @device_names.keys().get(device) is some(known) and known == name
}

// The names that follow `permit` on a `record` line.
pub spec fn permit_list(words: [Str]) -> [Str] {
  if words.size < 6 {
    []
  } else if words[4] == "permit" {
    words[5..]
  } else {
    words[min(7, words.size)..]
  }
}

// `devices` has each device that's named, and no other.
pub spec fn Scenario.are_named(self, devices: [DeviceId], names: [Str]) -> Bool {
  (every device in devices {
    any name in names { @is_named(device, name) }
  })
    and every name in names {
      any device in devices { @is_named(device, name) }
    }
}

// If these words are one of a speaker's lines, the scenario has what they say.
pub spec fn Scenario.has_line(self, words: [Str]) -> Bool {
  if words.first() == "record" {
    words.size >= 6
      and @recordings.get(words[1]) is some(recording)
      and @is_named(recording.id.origin, words[3])
      and @are_named(recording.permitted, permit_list(words))
  } else if words.first() == "withdraw" {
    words.size == 4 and @recordings.get(words[1]) is some(recording) and any event in @events {
      event.action is :withdraw(id, at) and id == recording.id and @is_named(at, words[3])
    }
  } else if words.first() == "allow" {
    any event in @events {
      event.action is :allow(id, carrier, at) and @names_change(words, id, carrier, at)
    }
  } else if words.first() == "drop" {
    any event in @events {
      event.action is :drop(id, carrier, at) and @names_change(words, id, carrier, at)
    }
  } else {
    true
  }
}

// The words of an `allow` or `drop` line name this recording, this carrier and the device asked.
pub spec fn Scenario.names_change(
  self,
  words: [Str],
  id: RecordingId,
  carrier: DeviceId,
  at: DeviceId,
) -> Bool {
  words.size == 6
    and @is_named(carrier, words[1])
    and @recordings.get(words[3])?.id == id
    and @is_named(at, words[5])
}

// If the event allows a carrier, these words are an `allow` line that says so.
spec fn Scenario.backs(self, words: [Str], event: Event) -> Bool {
  if event.action is :allow(id, carrier, at) {
    words.first() == "allow" and @names_change(words, id, carrier, at)
  } else {
    true
  }
}

// Reading on only adds names, recordings and events.
spec fn Scenario.extends(self, before: Scenario) -> Bool {
  before.device_names.keys().is_prefix_of(@device_names.keys())
    and before.events.is_prefix_of(@events)
    and every name, recording in before.recordings { @recordings.get(name) == recording }
}

proof fn line_is_kept(before: Scenario, after: Scenario, words: [Str]) {
  require after.extends(before) and before.has_line(words)
  claim after.has_line(words)
}

fn lines_of(text: Str) -> List<Str> { text.trim_prefix("\u{feff}").lines() }

pub fn parse(text: Str) -> Scenario {
  claim if succeeds {
    every line in lines_of(text) { result.has_line(words_of(line)) }
  }

  // No other line allows a carrier.
  claim if succeeds {
    every event in result.events {
      any line in lines_of(text) { result.backs(words_of(line), event) }
    }
  }

  var scenario = Scenario {}
  lines = lines_of(text)
  for index, line in lines {
    if has_stray_break(line) {
      fail Mistake { line_number: index + 1, message: stray_break }
    }

    spec before = scenario
    scenario.read_line(words_of(line)) catch BadLine(bad) {
      fail Mistake { line_number: index + 1, message: bad.message }
    }

    prove every earlier in lines[..index] { scenario.has_line(words_of(earlier)) } by {
      line_is_kept(before, scenario, words_of(earlier))
    }
  }

  if scenario.device_names.is_empty() { fail Mistake { line_number: 1, message: archive_first } }
  scenario
}

const stray_break = "the line has a line break in it that isn't LF or CR LF"

// An editor may show what follows one of these as a line of its own. Here it would be lost in a
// comment, or read as more names.
fn has_stray_break(line: Str) -> Bool {
  line.trim().chars
    .any(char => char is '\r' | '\u{b}' | '\u{c}' | '\u{85}' | '\u{2028}' | '\u{2029}')
}

// A word that starts with # begins a comment. A # inside a word is part of that name.
fn words_of(line: Str) -> List<Str> {
  var words = line.words().list()
  if words.find_where(word => word.starts_with("#")) is some(comment) { words.truncate(comment) }
  words
}

const archive_first = "a scenario has to begin with `archive NAME`"

fn Scenario.read_line(edit self, words: [Str]) {
  claim @extends(old self)
  claim if succeeds { @has_line(words) }
  claim every event in @events { (old @events).has(event) or @backs(words, event) }

  keyword = words.first() else return
  if words.any(word => word.chars.any(char => char.is_unsafe_to_print())) {
    fail BadLine { message: "the line has a control character" }
  }

  if @device_names.is_empty() {
    ["archive", name] = words else fail BadLine { message: archive_first }
    @add_device(name)
    return
  }

  match keyword {
    "archive" => fail BadLine { message: "there can be only one archive" }
    "laptops" => @read_laptops(words)
    "day" => @read_day(words)
    "record" => @read_record(words)
    "visit" => @read_visit(words)
    "withdraw" => @read_withdraw(words)
    "allow" => @read_allow(words)
    "drop" => @read_drop(words)
    else => fail BadLine {
      message: "expected laptops, day, record, visit, withdraw, allow or drop, not `{keyword}`",
    }
  }
}

fn Scenario.read_laptops(edit self, words: [Str]) {
  if words.size < 2 { fail expected("laptops NAME...") }
  for name in words[1..] { @add_device(name) }
}

fn Scenario.read_day(edit self, words: [Str]) {
  [_, number] = words else fail expected("day N")
  day = count_from(number)
  if day < @last_day {
    fail BadLine { message: "day {day} can't come after day {@last_day}" }
  }

  @last_day = day
}

fn Scenario.read_record(edit self, words: [Str]) {
  claim @extends(old self)
  claim if succeeds and words.first() == "record" { @has_line(words) }

  (pieces, first_permitted) = match words {
    [_, _, "on", _, "permit", _, ..] => (1, 5)
    [_, _, "on", _, "pieces", number, "permit", _, ..] => (count_from(number), 7)
    else => fail expected("record NAME on DEVICE [pieces N] permit DEVICE...")
  }

  name = words[1]
  if @recordings.has(name) {
    fail BadLine { message: "there's already a recording named `{name}`" }
  }

  origin = @device(words[3])
  permitted = @devices(words[first_permitted..])
  if not permitted.has(origin) {
    fail BadLine { message: "`{name}` is recorded on `{words[3]}`, which it doesn't permit" }
  }

  recording = Recording { id: RecordingId { origin, number: @recordings.size }, permitted, pieces }
  @recordings[name] = recording
  @events.push(Event { day: @last_day, action: :record(recording) })
}

fn Scenario.read_visit(edit self, words: [Str]) {
  cut: Cut? = match words {
    [_, _, _] => none
    [_, _, _, "cut", kind] => Cut { kind: kind_from(kind), nth: 1 }
    [_, _, _, "cut", kind, number] => Cut { kind: kind_from(kind), nth: count_from(number) }
    else => fail expected("visit DEVICE DEVICE [cut news|piece|ack [N]]")
  }

  (first, second) = (@device(words[1]), @device(words[2]))
  if first == second { fail BadLine { message: "`{words[1]}` can't visit itself" } }
  @add_event(:visit(Visit { first, second, cut }))
}

fn Scenario.read_withdraw(edit self, words: [Str]) {
  claim @extends(old self)
  claim if succeeds and words.first() == "withdraw" { @has_line(words) }

  [_, name, "at", device] = words else fail expected("withdraw RECORDING at DEVICE")
  @add_event(:withdraw(@recording(name).id, @device(device)))
}

fn Scenario.read_allow(edit self, words: [Str]) {
  claim @extends(old self)
  claim if succeeds and words.first() == "allow" { @has_line(words) }
  claim if words.first() == "allow" {
    every event in @events { (old @events).has(event) or @backs(words, event) }
  }

  [_, carrier_name, "for", name, "at", device] =
    words else fail expected("allow CARRIER for RECORDING at DEVICE")
  (carrier, id, at) = (@device(carrier_name), @recording(name).id, @device(device))
  if @changes.is_dropped(id, carrier) {
    fail BadLine { message: "`{carrier_name}` was dropped from `{name}`, and a drop is final" }
  }

  @changes.allow(id, carrier)
  @add_event(:allow(id, carrier, at))
}

fn Scenario.read_drop(edit self, words: [Str]) {
  claim @extends(old self)
  claim if succeeds and words.first() == "drop" { @has_line(words) }

  [_, carrier_name, "from", name, "at", device] =
    words else fail expected("drop CARRIER from RECORDING at DEVICE")
  (carrier, recording, at) = (@device(carrier_name), @recording(name), @device(device))
  id = recording.id
  if carrier == archive or carrier == id.origin {
    role = if carrier == archive { "the archive" } else { "the recording's first device" }
    fail BadLine {
      message: "`{carrier_name}` is {role}, which can't be dropped: withdraw `{name}` instead",
    }
  }

  if not recording.permitted.has(carrier) and not @changes.is_allowed(id, carrier) {
    fail BadLine { message: "`{carrier_name}` hasn't been permitted or allowed for `{name}`" }
  }

  @changes.drop(id, carrier)
  @add_event(:drop(id, carrier, at))
}

fn Scenario.add_device(edit self, name: Str) {
  if not @device_names.add(name) {
    fail BadLine { message: "there's already a device named `{name}`" }
  }
}

fn Scenario.add_event(edit self, take action: Action) {
  proved require action is not :record(_)

  @events.push(Event { day: @last_day, action })
}

fn Scenario.devices(self, names: [Str]) -> List<DeviceId> {
  claim if succeeds { @are_named(result, names) }

  var devices = List<DeviceId>()
  for name in names { devices.push_unique(@device(name)) }
  devices
}

fn Scenario.device(self, name: Str) -> DeviceId {
  claim if succeeds { @is_named(result, name) }

  @device_names.position(name) else fail BadLine { message: "there's no device named `{name}`" }
}

fn Scenario.recording(self, name: Str) -> read Recording {
  @recordings.get(name) else fail BadLine { message: "`{name}` hasn't been recorded" }
}

fn kind_from(word: Str) -> Kind {
  Kind.from_name(word) else fail BadLine { message: "expected news, piece or ack, not `{word}`" }
}

fn count_from(word: Str) -> Int {
  if word.to_int() is some(number) and number >= 1 { return number }
  fail BadLine { message: "expected a whole number from 1 to {Int.max_value()}, not `{word}`" }
}

fn expected(form: Str) -> BadLine { BadLine { message: "expected `{form}`" } }

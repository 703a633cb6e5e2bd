// A slow, plain version of the whole command, written from README.md and NOTES.md. It goes from a
// valid scenario's text to its diary and report, knows everything by name, and calls none of the
// program's code. Keep it that way, or one slip would change both.

type Fact =
  | met(Text, Text)
  | delivered(Text)
  | withdrawn(Text)
  | allowed(recording: Text, carrier: Text)
  | dropped(recording: Text, carrier: Text)
  | receipt(recording: Text, device: Text)

data Label { origin: Text, pieces: Int, permitted: List<Text> }
data Request { recording: Text, at: Text, asked_on: Int, completed_on: Int? = none }
data Allow { recording: Text, carrier: Text, at: Text, asked_on: Int }
data Drop { recording: Text, carrier: Text, at: Text, asked_on: Int, completed_on: Int? = none }

type Laptop {
  knows: Set<Fact> = Set(),
  pieces: Map<Text, Int> = Map(),
  acknowledged: Map<(Text, Text), Int> = Map(),  // By recording and peer.
  arrived_from: Set<(Text, Text)> = Set(),       // A recording, and the sender of a piece.
  routes: Map<Text, List<Text>> = Map(),
  cleared: Set<Text> = Set(),
}

type World {
  day: Int = 1,
  laptops: Map<Text, Laptop> = Map(),  // The first is the archive.
  labels: Map<Text, Label> = Map(),
  sent: Set<(Text, Text, Text)> = Set(),  // A recording, its sender and its recipient.
  meetings: Set<Fact> = Set(),
  changes: Set<Fact> = Set(),
  requests: List<Request> = [],
  completed: List<(Text, Text)> = [],  // A recording, and the device that declared it.
  allows: List<Allow> = [],
  drops: List<Drop> = [],
  completed_drops: List<Drop> = [],
  delivered_on: Map<Text, Int> = Map(),
  visits: Int = 0,
  cuts: Int = 0,
  // The kind of message that the visit under way is cut at, and how many more of them get through.
  cut_kind: Text = "",
  before_cut: Int = 0,
  // For each pair, in alphabetical order, whose piece was the last to be acknowledged since their
  // last uncut visit.
  last_acknowledged: Map<List<Text>, Text> = Map(),
  diary: Text = "",
}

pub data Printed { diary: Text, report: Text }

pub fn printed_for(scenario: Str) -> Printed {
  var world = World {}
  for line in scenario.lines() { world.play(line.cut('#').0.words().map(word => "{word}")) }

  Printed { diary: world.diary, report: world.report() }
}

fn number(word: Str) -> Int { word.to_int() else panic("the scenario should be valid") }

fn World.archive(self) -> Text { @laptops.key_at(0) }

fn World.knows(self, device: Text, fact: Fact) -> Bool { @laptops[device].knows.has(fact) }

fn World.held(self, device: Text, name: Text) -> Int { @laptops[device].pieces.get(name) else 0 }

// A recording's list, for someone who knows these facts.
fn World.list(self, name: Text, facts: Set<Fact>) -> List<Text> {
  @laptops.keys().filter(
    device => (@labels[name].permitted.has(device) or facts.has(:allowed(name, device)))
      and not facts.has(:dropped(name, device))
  )
}

fn World.play(edit self, words: [Text]) {
  match words.first() else "" {
    "archive" | "laptops" => for name in words[1..] { @laptops[name] = Laptop {} }
    "day" => @day = number(words[1])
    "record" => {
      (name, origin) = (words[1], words[3])
      (pieces, list) = if words[4] == "pieces" { (number(words[5]), 7) } else { (1, 5) }
      @diary.add("Day {@day}: {origin} records {name}\n")
      @labels[name] = Label { origin, pieces, permitted: words[list..] }
      @store(origin, name, pieces, [])
    }
    "withdraw" => {
      (name, at) = (words[1], words[3])
      @diary.add("Day {@day}: {name} is withdrawn at {at}\n")
      before = @snapshot([at])
      if not @requests.any(request => request.recording == name and request.at == at) {
        @requests.push(Request { recording: name, at, asked_on: @day })
      }

      @learn(at, :withdrawn(name))
      @complete_requests()
      @tell_changes(before, [at])
    }
    "allow" => {
      (carrier, name, at) = (words[1], words[3], words[5])
      @diary.add("Day {@day}: {carrier} is allowed for {name} at {at}\n")
      before = @snapshot([at])
      if not @allows.any(
        allow => (allow.recording, allow.carrier, allow.at) == (name, carrier, at)
      ) {
        @allows.push(Allow { recording: name, carrier, at, asked_on: @day })
      }

      @changes.add(:allowed(name, carrier))
      @learn(at, :allowed(name, carrier))
      @tell_changes(before, [at])
    }
    "drop" => {
      (carrier, name, at) = (words[1], words[3], words[5])
      @diary.add("Day {@day}: {carrier} is dropped from {name} at {at}\n")
      before = @snapshot([at])
      if not @drops.any(drop => (drop.recording, drop.carrier, drop.at) == (name, carrier, at)) {
        @drops.push(Drop { recording: name, carrier, at, asked_on: @day })
      }

      @changes.add(:dropped(name, carrier))
      @learn(at, :dropped(name, carrier))
      @complete_drops()
      @tell_changes(before, [at])
    }
    "visit" => {
      @cut_kind = words.get(4) else ""
      @before_cut = number(words.get(5) else "1") - 1
      @visit(words[1], words[2])
    }
    else => {}
  }
}

fn World.store(edit self, device: Text, name: Text, pieces: Int, came_by: List<Text>) {
  @laptops[device].pieces[name] = pieces
  if pieces < @labels[name].pieces { return }
  @laptops[device].routes[name] = came_by + [device]
  if device == @archive() {
    @delivered_on[name] = @day
    @learn(device, :delivered(name))
  }
}

fn World.learn(edit self, device: Text, fact: Fact) {
  @laptops[device].knows.add(fact)
  if must_delete(device, fact) is some(name) { @delete(device, name) }
  if fact is :delivered(name)
      and device != @archive()
      and device != @labels[name].origin
      and @held(device, name) > 0 {
    @laptops[device].cleared.add(name)
    @delete(device, name)
  }
}

fn World.delete(edit self, device: Text, name: Text) {
  @laptops[device].pieces.retain((held, _) => held != name)
  @laptops[device].knows.add(:receipt(name, device))
}

fn must_delete(device: Text, fact: Fact) -> Text? {
  match fact {
    :withdrawn(name) => name
    :dropped(name, carrier) if carrier == device => name
    else => none
  }
}

fn World.complete_drops(edit self) {
  for index, drop in copy @drops {
    if drop.completed_on is none and @knows(drop.at, :receipt(drop.recording, drop.carrier)) {
      @drops[index].completed_on = @day
      @completed_drops.push(drop)
    }
  }
}

type LinkCut {}

fn World.carry(edit self, kind: Str) {
  if kind != @cut_kind { return }
  if @before_cut == 0 { fail LinkCut {} }
  @before_cut -= 1
}

fn World.visit(edit self, first: Text, second: Text) {
  @diary.add("Day {@day}: {first} meets {second}\n")
  @visits += 1
  @meetings.add(:met(first, second))
  for device in [first, second] { @learn(device, :met(first, second)) }
  {
    @swap_news(first, second)
    var turns = [(first, second), (second, first)]
    if @last_acknowledged.get([first, second].sorted()) == first { turns.reverse() }
    for (from, to) in turns {
      for name in @laptops[from].pieces.keys() { @hand_over(name, from, to) }
    }

    _ = @last_acknowledged.swap_remove([first, second].sorted())
  } catch LinkCut {} {
    @cuts += 1
    @diary.add("  the link drops, and the last {@cut_kind} is lost\n")
  }
}

// Each message has all that its sender knows.
fn World.swap_news(edit self, first: Text, second: Text) {
  before = @snapshot([first, second])
  for (from, to) in [(first, second), (second, first), (first, second)] {
    @carry("news") catch cut {
      @tell_changes(before, [first, second])
      fail cut
    }

    for fact in @laptops[from].knows.keys() {
      is_new = not @knows(to, fact)
      @learn(to, fact)
      if is_new { @complete_drops() }
    }

    @complete_requests()
  }

  @tell_changes(before, [first, second])
}

fn World.snapshot(self, devices: [Text]) -> World {
  World {
    laptops: Map.of(devices, device => (device, @laptops[device])),
    completed: @completed,
    completed_drops: @completed_drops,
  }
}

fn World.tell_changes(edit self, before: World, devices: [Text]) {
  for device in devices {
    var gone = Set<Text>()
    for fact in @laptops[device].knows.keys() {
      if before.knows(device, fact) { continue }
      is_deletion =
        must_delete(device, fact) is some(name) and before.held(device, name) > 0 and gone.add(name)
      response = if is_deletion { "deletes its copy" } else { "has no copy" }
      news = match fact {
        :withdrawn(name) => "{name} is withdrawn, and {response}"
        :allowed(name, carrier) => "{carrier} is allowed for {name}"
        :dropped(name, carrier) if carrier == device => "it's dropped from {name}, and {response}"
        :dropped(name, carrier) => "{carrier} is dropped from {name}"
        :delivered(name) if @laptops[device].cleared.has(name) => {
          gone.add(name)
          "{name} is delivered, and clears its copy"
        }
        else => continue
      }

      @diary.add("  {device} learns that {news}\n")
    }
  }

  for device in devices {
    for (name, at) in @completed[before.completed.size..] {
      if at == device {
        @diary.add("  {device} declares the withdrawal of {name} complete\n")
      }
    }

    for Drop {
      recording: name,
      carrier,
      at,
      ..,
    } in @completed_drops[before.completed_drops.size..] {
      if at == device {
        @diary.add("  {device} declares the drop of {carrier} from {name} complete\n")
      }
    }
  }
}

// The program's devices follow receipts to find the possible holders. The model just knows them.
fn World.complete_requests(edit self) {
  for index, Request { recording: name, at, completed_on, .. } in copy @requests {
    if completed_on is none
        and @possible_holders(name).all(holder => @knows(at, :receipt(name, holder))) {
      @requests[index].completed_on = @day
      @completed.push((name, at))
    }
  }
}

fn World.hand_over(edit self, name: Text, from: Text, to: Text) {
  label = copy @labels[name]
  others = @list(name, @laptops[from].knows).filter(device => device != from)
  if @held(from, name) < label.pieces
      or to == label.origin
      or @laptops[from].arrived_from.has((name, to))
      or @knows(from, :delivered(name))
      or not is_linked(to, @archive(), others, @laptops[from].knows) {
    return
  }

  var count = 0, is_cut = false
  {
    while (@laptops[from].acknowledged.get((name, to)) else 0) < label.pieces {
      index = @laptops[from].acknowledged.get((name, to)) else 0
      count += 1
      @sent.add((name, from, to))
      @carry("piece")
      @laptops[to].arrived_from.add((name, from))
      if index == @held(to, name) { @store(to, name, index + 1, @laptops[from].routes[name]) }
      @carry("ack")
      @last_acknowledged[[from, to].sorted()] = from
      @laptops[from].acknowledged[(name, to)] = @held(to, name)
      if to == @archive() and @held(to, name) == label.pieces { @learn(from, :delivered(name)) }
    }
  } catch LinkCut {} {
    is_cut = true
  }

  if count > 0 {
    pieces = if count == 1 { "1 piece" } else { "{count} pieces" }
    @diary.add("  {from} sends {pieces} of {name} to {to}, which has {@amount(to, name)}\n")
  }

  if @held(from, name) == 0 {
    @diary.add("  {from} learns that {name} is delivered, and clears its copy\n")
  }

  if is_cut { fail LinkCut {} }
}

fn is_linked(from: Text, to: Text, carriers: [Text], facts: Set<Fact>) -> Bool {
  var reached = Set.of(carriers.filter(carrier => carrier == from)), size_before = 0
  while reached.size > size_before {
    size_before = reached.size
    for fact in facts {
      if fact is :met(a, b)
          and carriers.has(a)
          and carriers.has(b)
          and (reached.has(a) or reached.has(b)) {
        reached.extend([a, b])
      }
    }
  }

  reached.has(to)
}

fn World.amount(self, device: Text, name: Text) -> Text {
  (held, all) = (@held(device, name), @labels[name].pieces)
  if held == 0 {
    "nothing"
  } else if held == all {
    "a whole copy"
  } else {
    "{held} of {all} pieces"
  }
}

// The first device, and each one that a piece was ever sent to.
fn World.possible_holders(self, name: Text) -> List<Text> {
  @laptops.keys().filter(
    device => device == @labels[name].origin
      or @sent.any(((sent, _, to)) => sent == name and to == device)
  )
}

// The first device, and then those that the receipts at `at` lead to, nearest first.
fn World.known_holders(self, name: Text, at: Text) -> List<Text> {
  var known: List<Text> = [@labels[name].origin]
  for index in 0..@laptops.size {
    for (sent, from, to) in @sent {
      if sent == name and known.get(index) == from and @knows(at, :receipt(name, from)) {
        known.push_unique(to)
      }
    }
  }

  known
}

fn World.report(self) -> Text {
  var delivered = List<List<Text>>(), blocked = List<List<Text>>(), waiting = List<List<Text>>()
  for name, _ in @labels {
    is_withdrawn = @requests.any(request => request.recording == name)
    if @delivered_on.get(name) is some(day) {
      route = @laptops[@archive()].routes[name].join(" > ")
      delivered.push([name, "day {day}", route, if is_withdrawn { "(withdrawn)" } else { "" }])
    } else if is_withdrawn {
      continue
    } else if not @list(name, @changes).has(@archive()) {
      blocked.push([name, "the archive isn't permitted", @held_by(name), ""])
    } else if @has_chain(name, @list(name, @changes)) {
      waiting.push([name, @held_by(name)])
    } else {
      blocked.push([name, "no chain of permitted carriers", @held_by(name), @ways_round(name)])
    }
  }

  unheard = @allows.filter_map(allow => @unheard_row(allow))
  visits = "{@visits.with_commas()} visit{if @visits == 1 { "" } else { "s" }}"
  "After day {@day}: {visits}, {@cuts.with_commas()} cut short.\n"
    + section("Delivered", delivered)
    + section("Blocked", blocked)
    + section("On the way", waiting)
    + (if unheard.is_empty() { "" } else { section("Allows not yet heard", unheard) })
    + section("Withdrawals", @requests.map(request => @request_row(request)))
    + (if @drops.is_empty() { "" } else { section("Dropped carriers", @drops.map(drop_row)) })
    + section("Copies unaccounted for", @labels.keys().flat_map(name => @unaccounted_rows(name)))
}

fn World.has_chain(self, name: Text, list: [Text]) -> Bool {
  list.any(
    device => @held(device, name) == @labels[name].pieces
      and is_linked(device, @archive(), list, @meetings)
  )
}

fn World.ways_round(self, name: Text) -> Text {
  ways = @laptops.keys().filter(
    device => not @changes.has(:dropped(name, device))
      and @has_chain(name, @list(name, @changes) + [device])
  )
  if ways.is_empty() { "" } else { "could go via {ways.join(" or ")}" }
}

fn World.held_by(self, name: Text) -> Text {
  holders = @laptops.keys().filter(device => @held(device, name) > 0).map(device => {
    amount = @amount(device, name)
    if amount == "a whole copy" { device } else { "{device} ({amount})" }
  })

  "held by {holders.join(", ")}"
}

fn World.unheard_row(self, allow: Allow) -> List<Text>? {
  Allow { recording: name, carrier, at, asked_on } = allow
  label = @labels[name]
  if @knows(label.origin, :allowed(name, carrier))
      or @delivered_on.has(name)
      or @requests.any(request => request.recording == name)
      or label.permitted.has(carrier)
      or @changes.has(:dropped(name, carrier)) {
    return none
  }

  row: List<Text> = [
    name,
    "{carrier} allowed at {at} on day {asked_on}",
    "{label.origin} hasn't heard",
  ]
  row
}

fn World.request_row(self, request: Request) -> List<Text> {
  Request { recording: name, at, asked_on, completed_on } = request
  known = @known_holders(name, at)
  progress = if completed_on is some(day) {
    "complete on day {day}, confirmed by {known.join(", ")}"
  } else {
    "open, waiting for {known.filter(holder => not @knows(at, :receipt(name, holder))).join(", ")}"
  }

  [name, "asked at {at} on day {asked_on}", progress]
}

fn drop_row(drop: Drop) -> List<Text> {
  progress = if drop.completed_on is some(day) {
    "complete on day {day}"
  } else {
    "open, waiting for {drop.carrier}"
  }

  [drop.recording, "{drop.carrier} dropped at {drop.at} on day {drop.asked_on}", progress]
}

// Some of these devices were asked, and none of them has the holder's receipt.
fn World.all_lack(self, asked: [Text], name: Text, holder: Text) -> Bool {
  not asked.is_empty() and not asked.any(at => @knows(at, :receipt(name, holder)))
}

fn World.unaccounted_rows(self, name: Text) -> List<List<Text>> {
  requests = @requests.filter(request => request.recording == name)
  drops = @drops.filter(drop => drop.recording == name)
  if requests.is_empty() and drops.is_empty() { return [] }
  @possible_holders(name)
    .filter(
      holder => @all_lack(requests.map(request => request.at), name, holder)
        or @all_lack(
          drops.filter(drop => drop.carrier == holder).map(drop => drop.at),
          name,
          holder,
        )
    )
    .map(holder => {
      truth: Text = if @held(holder, name) > 0 {
        "still has {@amount(holder, name)}"
      } else if @knows(holder, :withdrawn(name))
          or @knows(holder, :dropped(name, holder))
          or @laptops[holder].cleared.has(name) {
        "has no copy, and its receipt is on the way"
      } else {
        "got nothing from a cut transfer, but hasn't confirmed"
      }

      [name, holder, truth]
    })
}

// It counts bytes, so it only lines up ASCII names.
fn section(title: Str, rows: [List<Text>]) -> Text {
  var text = if rows.is_empty() { "\n{title}: none\n" } else { "\n{title}: {rows.size}\n" }
  for row in rows {
    var line = ""
    for column, cell in row {
      line.add("  {cell.pad_end(rows.map(other => other[column].size).max() else 0)}")
    }

    text.add("{line.trim_end()}\n")
  }

  text
}

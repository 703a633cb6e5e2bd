// Makes up a scenario. The same sizes and seed always give the same text.
import random { Rng }
import ./visit { Kind }

pub type AtLeastOne = Int where it >= 1
pub data Sizes { laptops: AtLeastOne, recordings: Size, days: AtLeastOne }

// These are chosen so that a small scenario has some of every outcome.
const chance_of_second_contact = 0.5
const chance_of_visit = 0.25  // For each pair of contacts, on each day.
const chance_of_cut = 0.4
const chance_laptop_is_permitted = 0.7
const chance_archive_is_permitted = 0.9
const chance_of_withdrawal = 0.35
const chance_withdrawn_elsewhere = 0.25
const most_pieces = 3

pub fn invent(sizes: Sizes, seed: Int) -> Text {
  var rng = random.new(seed)
  devices = ["vault"] + List.filled_by(sizes.laptops, laptop_name)
  pairs = regular_contacts(devices, edit rng)
  requests = speakers_requests(devices, sizes, edit rng)

  var text = "archive {devices[0]}\nlaptops {devices[1..].join(" ")}\n"
  for day in 1..=sizes.days {
    text.add("\nday {day}\n")
    if requests.get(day) is some(lines) { text.add(lines) }

    var visits = pairs.filter(_ => rng.chance(chance_of_visit))
    rng.shuffle(edit visits)
    for pair in visits { text.add("visit {pair}{maybe_cut(edit rng)}\n") }
  }

  text
}

const names: List<Text> = ["ana", "ben", "cai", "dev", "eli", "fay", "gus", "hana", "ivo", "jun"]
const genres: List<Text> = ["song", "story", "lullaby", "riddle", "recipe", "prayer", "wordlist"]

fn laptop_name(index: Int) -> Text {
  name = names[index % names.size]
  if index < names.size { name } else { "{name}{index / names.size + 1}" }
}

// Each laptop meets a device that's listed before it, so all of them are linked to the archive.
fn regular_contacts(devices: [Text], edit rng: Rng) -> List<Text> {
  var pairs = List<Text>()
  for index in 1..devices.size {
    count = if rng.chance(chance_of_second_contact) { 2 } else { 1 }
    for contact in rng.sample(devices[..index], count) { pairs.push("{devices[index]} {contact}") }
  }

  pairs
}

// The `record` and `withdraw` lines for each day.
fn speakers_requests(devices: [Text], sizes: Sizes, edit rng: Rng) -> Map<Int, Text> {
  var requests = Map<Int, Text>()
  for index in 0..sizes.recordings {
    name = "{genres[index % genres.size]}-{index + 1}"
    origin = rng.between(1, sizes.laptops)
    pieces = rng.between(1, most_pieces)
    permitted = permitted_devices(devices, origin, edit rng).join(" ")
    day = rng.between(1, sizes.days)
    requests.get_or_insert(day, "")
      .add("record {name} on {devices[origin]} pieces {pieces} permit {permitted}\n")

    if rng.chance(chance_of_withdrawal) {
      at = if rng.chance(chance_withdrawn_elsewhere) { rng.below(devices.size) } else { origin }
      requests.get_or_insert(rng.between(day, sizes.days), "")
        .add("withdraw {name} at {devices[at]}\n")
    }
  }

  requests
}

fn permitted_devices(devices: [Text], origin: Int, edit rng: Rng) -> List<Text> {
  var permitted = List<Text>()
  for index, device in devices {
    chance = if index == 0 { chance_archive_is_permitted } else { chance_laptop_is_permitted }
    if index == origin or rng.chance(chance) { permitted.push(device) }
  }

  permitted
}

fn maybe_cut(edit rng: Rng) -> Text {
  if not rng.chance(chance_of_cut) { return "" }
  " cut {Kind.all[rng.below(Kind.all.size)].name} {rng.between(1, most_pieces)}"
}

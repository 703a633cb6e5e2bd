// What a device has heard. News passes through every device, so it never holds a recording.
import ./recording { DeviceId, RecordingId }
import ./routes { Contacts }

pub type Item =
  | met(DeviceId, DeviceId)
  | delivered(RecordingId)  // The archive has received all of it.

// Items are only ever added, so a count says how much of them a peer has heard. The other fields
// index them.
pub type News {
  pub readonly items: List<Item> = [],
  pub readonly contacts: Contacts = Contacts(),
  pub readonly delivered: Set<RecordingId> = Set(),
}

pub fn News.new() -> News { News {} }

fn News.has(self, item: Item) -> Bool {
  match item {
    :met(a, b) => @contacts.have_met(a, b)
    :delivered(id) => @delivered.has(id)
  }
}

pub fn News.add(edit self, item: Item) {
  if @has(item) { return }
  @items.push(item)
  match item {
    :met(a, b) => @contacts.add(a, b)
    :delivered(id) => @delivered.add(id)
  }
}

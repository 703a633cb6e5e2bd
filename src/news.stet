// What a device has heard. News passes through every device, so it never holds a recording.
import ./chains { Contacts }
import ./changes { Changes }
import ./recording { DeviceId, RecordingId }

// `device` has deleted its copy, if it had one, and will never send or accept another. So
// `recipients` is final: it has every device that this one ever sent a piece to. It's frozen so
// that the many copies of a receipt can share one list.
pub data Receipt { recording: RecordingId, device: DeviceId, recipients: Frozen<List<DeviceId>> }

pub type Item =
  | met(DeviceId, DeviceId)
  | delivered(RecordingId)  // The archive has received all of it.
  | withdrawn(RecordingId)
  | allowed(RecordingId, carrier: DeviceId)
  | dropped(RecordingId, carrier: DeviceId)
  | receipt(Receipt)

// An item, the device that first noted it, and its position in that device's news. News is passed
// on in order, so whoever has heard an entry has also heard all that its witness had before it.
pub data Entry { item: Item, witness: DeviceId, position: Size }

// How many of each device's entries are known to have been heard, from it or through others. The
// counts are in pages: a Map of single ones slows a long chain of laptops, and one list would take
// room for every device that was never heard of.
pub type HeardCounts { pages: Map<Int, [Size; page_size]> = Map() }

const page_size = 16

// The news that a peer isn't known to have heard.
pub data Bulletin {
  entries: List<Frozen<Entry>>,
  total: Size,  // The number of entries that the sender has.
}

// Entries are only ever added, and are frozen so that all the devices can share them. The fields
// after `heard_counts` index them.
pub type News {
  owner: DeviceId,
  pub readonly entries: List<Frozen<Entry>> = [],
  pub readonly heard_counts: HeardCounts = HeardCounts {},
  pub readonly contacts: Contacts = Contacts(),
  pub readonly delivered: Set<RecordingId> = Set(),
  pub readonly withdrawn: Set<RecordingId> = Set(),
  pub readonly changes: Changes = Changes(),
  pub readonly receipts: Map<(RecordingId, DeviceId), Receipt> = Map(),
}
  claim every key, receipt in @receipts {
    key == (receipt.recording, receipt.device) and @items().has(:receipt(receipt))
  }
  claim every id: RecordingId {
    every carrier: DeviceId {
      if @changes.is_allowed(id, carrier) { @items().has(:allowed(id, carrier)) }
    }
  }
  claim every item in @items() {
    if item is :delivered(id) { @delivered.has(id) }
  }
  claim every method { (old @receipts).keys().is_prefix_of(@receipts.keys()) }

pub spec fn items_of(entries: [Frozen<Entry>]) -> [Item] { entries.map(entry => entry.item) }

pub spec fn News.items(self) -> [Item] { items_of(@entries) }

fn HeardCounts.count(self, device: DeviceId) -> Size {
  page = @pages.get(device / page_size) else return 0
  page[device % page_size]
}

fn HeardCounts.advance(edit self, device: DeviceId, count: Size) {
  edit page = @pages.get_or_insert(device / page_size, [0; page_size])
  edit known = page[device % page_size]
  known = max(known, count)  // An old bulletin may arrive after a newer one.
}

pub fn News.new(owner: DeviceId) -> News { News { owner } }

pub fn News.has_receipt(self, id: RecordingId, device: DeviceId) -> Bool {
  @receipts.has((id, device))
}

fn News.has(self, item: Item) -> Bool {
  match item {
    :met(a, b) => @contacts.have_met(a, b)
    :delivered(id) => @delivered.has(id)
    :withdrawn(id) => @withdrawn.has(id)
    :allowed(id, carrier) => @changes.is_allowed(id, carrier)
    :dropped(id, carrier) => @changes.is_dropped(id, carrier)
    :receipt(receipt) => @has_receipt(receipt.recording, receipt.device)
  }
}

// The entry for something that this device has just witnessed. It has to be the next one added.
pub fn News.witnessed(self, take item: Item) -> Frozen<Entry> {
  Frozen.of(Entry { item, witness: @owner, position: @entries.size })
}

pub fn News.add(edit self, entry: Frozen<Entry>) {
  if @has(entry.item) { return }
  @entries.push(entry)
  if entry.witness == @owner { @heard_counts.advance(@owner, @entries.size) }
  match entry.item {
    :met(a, b) => @contacts.add(a, b)
    :delivered(id) => @delivered.add(id)
    :withdrawn(id) => @withdrawn.add(id)
    :allowed(id, carrier) => @changes.allow(id, carrier)
    :dropped(id, carrier) => @changes.drop(id, carrier)
    :receipt(receipt) => @receipts[(receipt.recording, receipt.device)] = receipt
  }
}

// Leaves out what the peer has heard from anyone, or each device would hear everything from every
// peer.
pub fn News.bulletin_for(self, peer: HeardCounts) -> Bulletin {
  unheard =
    @entries[peer.count(@owner)..].filter(entry => entry.position >= peer.count(entry.witness))
  Bulletin { entries: unheard, total: @entries.size }
}

// Notes that all of a bulletin has been heard, including what was already known.
pub fn News.note_heard(edit self, from: DeviceId, bulletin: Bulletin) {
  for entry in bulletin.entries { @heard_counts.advance(entry.witness, entry.position + 1) }
  @heard_counts.advance(from, bulletin.total)
}

// Follows the receipts from the device that a recording was made on, and returns that device and
// each one that they name. The trail stops at a device whose receipt hasn't arrived, so the list is
// only known to be complete when everyone on it has confirmed.
pub fn News.possible_holders(self, id: RecordingId) -> List<DeviceId> {
  claim result.has(id.origin)
  claim every holder in result {
    if @receipts.get((id, holder)) is some(receipt) {
      every recipient in receipt.recipients.value { result.has(recipient) }
    }
  }

  // It lists nobody else, and nobody twice.
  claim every position, holder in result {
    not result[..position].has(holder)
      and (holder == id.origin or any sender in result[..position] { @names(id, sender, holder) })
  }

  var holders: List<DeviceId> = [id.origin], followed = 0
  while followed < holders.size {
    if @receipts.get((id, holders[followed])) is some(receipt) {
      for recipient in receipt.recipients.value { holders.push_unique(recipient) }
    }

    followed += 1
  }

  holders
}

// The receipt of `sender` is here, and says that it sent a piece to `recipient`.
pub spec fn News.names(self, id: RecordingId, sender: DeviceId, recipient: DeviceId) -> Bool {
  @receipts.get((id, sender)) is some(receipt) and receipt.recipients.value.has(recipient)
}

// The first device's receipt is missing, or that of a device that another receipt names.
pub spec fn News.lacks_receipt(self, id: RecordingId) -> Bool {
  not @receipts.has((id, id.origin)) or any sender: DeviceId {
    any recipient: DeviceId {
      @names(id, sender, recipient) and not @receipts.has((id, recipient))
    }
  }
}

// Each of `holders` has a receipt here, and they're the first device and all that those name.
pub spec fn News.all_confirmed(self, id: RecordingId, holders: [DeviceId]) -> Bool {
  holders.has(id.origin) and every holder in holders {
    @receipts.get((id, holder)) is some(receipt)
      and (every recipient in receipt.recipients.value { holders.has(recipient) })
      and (holder == id.origin or any sender in holders { @names(id, sender, holder) })
  }
}

// The rules that each device follows. A device sees only its own state and the messages that reach
// it, and any message may be lost, repeated or late.
import ./news { Bulletin, Entry, Item, News, HeardCounts, Receipt, items_of }
import ./recording { DeviceId, Holding, Recording, RecordingId }

pub type Message =
  | news(Bulletin)
  | piece(Recording, index: Size)
  | ack(RecordingId, pieces_held: Size)

// What a peer is to this device, for one recording.
type Role =
  | source                        // It's the first device, or a piece has arrived from it.
  | receiver(acknowledged: Size)  // It has said that it has this many pieces.

pub type Device {
  pub readonly id: DeviceId,
  pub readonly archive: DeviceId,
  pub readonly holdings: Map<RecordingId, Holding> = Map(),
  // What it holds and hasn't heard was delivered, in the order that it got them. Others linger here
  // until the next bulletin.
  outbox: List<RecordingId> = [],
  // The recordings that it has deleted a copy of, and the news that made it do so.
  pub readonly deleted: Map<RecordingId, Item> = Map(),
  // Every device that was ever sent a piece, whether or not it answered.
  pub readonly recipients: Map<RecordingId, List<DeviceId>> = Map(),
  // The role of each peer from which a piece or an ack has arrived.
  roles: Map<(RecordingId, DeviceId), Role> = Map(),
  pub readonly news: News,
  // The withdrawals that speakers asked for here. A complete one lists the devices that confirmed.
  open_withdrawals: Set<RecordingId> = Set(),
  pub readonly complete_withdrawals: Map<RecordingId, List<DeviceId>> = Map(),
}
  // It stays the same device, with the same archive.
  claim every method { @id == old @id and @archive == old @archive }
  // Each holding is filed under its own recording.
  claim every id, holding in @holdings { holding.recording.id == id }
  // A device holds only what its list permits, as it has heard it.
  claim every _, holding in @holdings { @news.changes.permits(holding.recording, @id) }
  // It holds nothing that it knows to be withdrawn.
  claim every id, _ in @holdings { not @news.withdrawn.has(id) }
  // A carrier that knows the archive has a recording holds none of it.
  claim every id, _ in @holdings { @is_keeper(id) or not @news.delivered.has(id) }
  // Only a carrier clears a recording, and only once it knows that. It writes its receipt at once.
  claim every id, reason in @deleted {
    if reason is :delivered(_) {
      not @is_keeper(id) and @news.delivered.has(id) and @news.has_receipt(id, @id)
    }
  }
  // The archive knows of each recording that it has all of.
  claim every id, holding in @holdings {
    if @id == @archive and holding.is_whole() { @news.delivered.has(id) }
  }
  // No recording leaves the outbox while it still has to be passed on.
  claim every id, _ in @holdings { @outbox.has(id) or @news.delivered.has(id) }
  // It knows that a recording is withdrawn while it waits for that recording's receipts.
  claim every id in @open_withdrawals { @news.withdrawn.has(id) }
  // A withdrawal is complete only when it has a receipt from everyone that the receipts lead to.
  claim every id, holders in @complete_withdrawals { @news.all_confirmed(id, holders) }
  // A complete withdrawal stays complete, and new ones come after the old.
  claim every method {
    (old @complete_withdrawals).keys().is_prefix_of(@complete_withdrawals.keys())
  }
  // A device never forgets a recipient, and adds none once it has given the recording up.
  claim every method {
    every id: RecordingId {
      every peer: DeviceId {
        if (old self).has_sent(id, peer) or (old self).has_given_up(id) {
          @has_sent(id, peer) == (old self).has_sent(id, peer)
        }
      }
    }
  }
  // It never forgets a source, or how much a receiver has acknowledged.
  claim every method {
    every (id, peer), before in old @roles { @role_of(id, peer).follows(before) }
  }
  // It never takes back a recording that it has given up.
  claim every method {
    every id: RecordingId {
      if (old self).has_given_up(id) { @has_given_up(id) and not @holdings.has(id) }
    }
  }
  // A recording leaves a device in no other way.
  claim every method {
    every id, _ in old @holdings { @holdings.has(id) or @has_given_up(id) }
  }
  // A speaker's request is never forgotten.
  claim every method {
    every id: RecordingId {
      if (old self).was_asked(id) { @was_asked(id) }
    }
  }
  // A withdrawal is never forgotten.
  claim every method {
    every id in old @news.withdrawn { @news.withdrawn.has(id) }
  }
  // A delivery is never forgotten.
  claim every method {
    every id in old @news.delivered { @news.delivered.has(id) }
  }
  // A drop is never forgotten.
  claim every method {
    every key in old @news.changes.dropped { @news.changes.dropped.has(key) }
  }
  // A receipt is never forgotten, and new ones come after the old.
  claim every method {
    (old @news.receipts).keys().is_prefix_of(@news.receipts.keys())
  }

pub fn Device.new(id: DeviceId, archive: DeviceId) -> Device {
  Device { id, archive, news: News(id) }
}

pub fn Device.sent_to(self, id: RecordingId) -> List<DeviceId> { @recipients.get(id) else [] }

pub spec fn Device.has_sent(self, id: RecordingId, peer: DeviceId) -> Bool {
  @recipients.get(id) is some(recipients) and recipients.has(peer)
}

pub fn Device.pieces_held(self, id: RecordingId) -> Size { @holdings.get(id)?.pieces else 0 }

fn Device.role_of(self, id: RecordingId, peer: DeviceId) -> Role {
  if peer == id.origin { :source } else { @roles.get((id, peer)) else :receiver(0) }
}

spec fn Role.follows(self, before: Role) -> Bool {
  self is :source or (self is :receiver(now) and before is :receiver(earlier) and now >= earlier)
}

pub fn Device.knows_withdrawn(self, id: RecordingId) -> Bool { @news.withdrawn.has(id) }

// The archive and a recording's first device keep it after it's delivered. The others only carry
// it.
pub fn Device.is_keeper(self, id: RecordingId) -> Bool { @id == @archive or @id == id.origin }

// It deleted what it had of the recording on hearing that the archive has all of it.
pub fn Device.has_cleared(self, id: RecordingId) -> Bool { @deleted.get(id) is some(:delivered(_)) }

// It knows that the recording is withdrawn or that it's dropped from it, or it has cleared it. Each
// is for good.
pub fn Device.has_given_up(self, id: RecordingId) -> Bool {
  @knows_withdrawn(id) or @news.changes.is_dropped(id, @id) or @has_cleared(id)
}

// If the item tells of a delivery, a withdrawal or a drop, this device knows of it.
pub spec fn Device.has_heeded(self, item: Item) -> Bool {
  match item {
    :delivered(id) => @news.delivered.has(id)
    :withdrawn(id) => @knows_withdrawn(id)
    :dropped(id, carrier) => @news.changes.is_dropped(id, carrier)
    else => true
  }
}

// The receipt is this device's, and what it says is so.
pub spec fn Device.stands_by(self, receipt: Receipt) -> Bool {
  receipt.device == @id and @has_given_up(receipt.recording) and every peer: DeviceId {
    receipt.recipients.value.has(peer) == @has_sent(receipt.recording, peer)
  }
}

// Each allow that it has is in `known` or `heard`, and so is each receipt but its own.
pub spec fn Device.invents_nothing(self, known: [Item], heard: [Item]) -> Bool {
  every item in @news.items() {
    known.has(item) or heard.has(item) or match item {
      :allowed(_, _) => false
      :receipt(receipt) => @stands_by(receipt)
      else => true
    }
  }
}

// It's the archive, and has all of the recording.
pub spec fn Device.has_archived(self, id: RecordingId) -> Bool {
  @id == @archive and @holdings.get(id) is some(holding) and holding.is_whole()
}

// The message is the archive's ack for the last piece of a recording that this device holds.
pub spec fn Device.is_last_ack(self, from: DeviceId, message: Message, id: RecordingId) -> Bool {
  from == @archive
    and @holdings.get(id) is some(holding)
    and message is :ack(acked, pieces_held)
    and acked == id
    and pieces_held == holding.recording.pieces
}

// A speaker has asked here, and the withdrawal is either open or complete.
pub spec fn Device.was_asked(self, id: RecordingId) -> Bool {
  @open_withdrawals.has(id) or @complete_withdrawals.has(id)
}

// No withdrawal is left open once its last receipt is in.
pub spec fn Device.is_prompt(self) -> Bool {
  every id in @open_withdrawals { @news.lacks_receipt(id) }
}

pub spec fn Message.items(self) -> [Item] {
  if self is :news(bulletin) { items_of(bulletin.entries) } else { [] }
}

fn Device.may_hold(self, recording: Recording) -> Bool {
  @news.changes.permits(recording, @id)
    and not @knows_withdrawn(recording.id)
    and (@is_keeper(recording.id) or not @news.delivered.has(recording.id))
}

// Stores a recording that was made on this device.
pub fn Device.record(edit self, recording: Recording) {
  require recording.id.origin == @id and @may_hold(recording)

  @store(Holding { recording, pieces: recording.pieces })
}

// Takes a speaker's request. This device needn't hold the recording, or be permitted to.
pub fn Device.withdraw(edit self, id: RecordingId) {
  claim @knows_withdrawn(id) and @was_asked(id)
  claim if (old self).is_prompt() { @is_prompt() }
  claim @invents_nothing((old @news).items(), [])

  @hear(@news.witnessed(:withdrawn(id)))
  @review_withdrawal(id)
}

// Takes a speaker's request to add a carrier to the list.
pub fn Device.allow(edit self, id: RecordingId, carrier: DeviceId) {
  claim @news.changes.is_allowed(id, carrier)
  claim @invents_nothing((old @news).items(), [:allowed(id, carrier)])

  @hear(@news.witnessed(:allowed(id, carrier)))
}

// Takes a speaker's request to drop a carrier. It's complete once that carrier's receipt is here.
pub fn Device.drop(edit self, id: RecordingId, carrier: DeviceId) {
  claim @news.changes.is_dropped(id, carrier)
  claim if (old self).is_prompt() { @is_prompt() }
  claim @invents_nothing((old @news).items(), [])

  @hear(@news.witnessed(:dropped(id, carrier)))
}

pub fn Device.meet(edit self, peer: DeviceId) {
  claim if (old self).is_prompt() { @is_prompt() }

  if not @news.contacts.have_met(@id, peer) { @news.add(@news.witnessed(:met(@id, peer))) }
}

// A peer asks for news by saying how much it has heard.
pub fn Device.news_for(self, peer: HeardCounts) -> Message {
  claim result is :news(_)

  :news(@news.bulletin_for(peer))
}

// The recordings that are worth sending to `peer`, in the order that this device got them.
pub fn Device.recordings_for(self, peer: DeviceId) -> List<RecordingId> {
  @outbox.filter(
    id => @holdings.get(id) is some(holding)
      and @may_be_needed(holding.recording, peer)
      and @is_way_forward(holding.recording, peer)
  )
}

// This is asked first, since a search costs much more.
fn Device.may_be_needed(self, recording: Recording, peer: DeviceId) -> Bool {
  @next_piece_for(recording, peer) is not none and not @news.delivered.has(recording.id)
}

// The first piece that `peer` hasn't acknowledged, unless it mustn't be sent any.
fn Device.next_piece_for(self, recording: Recording, peer: DeviceId) -> Size? {
  // Nothing is sent back to a source. It had all of it, since only a whole copy is passed on.
  :receiver(acknowledged) = @role_of(recording.id, peer) else return none
  if acknowledged >= recording.pieces or not @news.changes.permits(recording, peer) { return none }
  acknowledged
}

// A peer is a way forward if permitted carriers link it to the archive without coming back through
// this device. Its chain needn't be the shortest, since a pair that met once may never meet again.
fn Device.is_way_forward(self, recording: Recording, peer: DeviceId) -> Bool {
  var others = @news.changes.carriers(recording)
  others.retain(carrier => carrier != @id)
  @news.contacts.has_chain([peer], @archive, others)
}

// Returns the next piece that `peer` lacks, or none if it has them all or mustn't be sent any.
// Nothing else makes a piece, so no mistake in choosing a chain can leak a recording.
pub fn Device.send_piece(edit self, id: RecordingId, peer: DeviceId) -> Message? {
  // A device that knows of a withdrawal never passes that recording on.
  claim if old @knows_withdrawn(id) { result is none }

  // A device that knows of a drop never sends that carrier the recording.
  claim if old @news.changes.is_dropped(id, peer) { result is none }

  // It never sends a recording back to a source, such as its first device.
  claim if peer == id.origin or (old self).role_of(id, peer) is :source { result is none }

  // It sends no more to a peer that has acknowledged every piece.
  claim if result is some(:piece(recording, _)) {
    (old self).role_of(id, peer) is :receiver(acknowledged) and acknowledged < recording.pieces
  }

  // A piece goes only to a device that was listed or allowed, which is remembered.
  claim if result is some(message) {
    message is :piece(recording, _)
      and (old @holdings).get(id)?.recording == recording
      and (recording.permitted.has(peer) or @news.changes.is_allowed(id, peer))
      and @has_sent(id, peer)
  }

  holding = try @holdings.get(id)
  if not holding.is_whole() { return none }
  index = try @next_piece_for(holding.recording, peer)

  // The peer is noted before the piece leaves, since it may arrive and its ack be lost.
  @recipients.get_or_insert(id, []).push_unique(peer)
  :piece(holding.recording, index)
}

// Handles a message, and returns the reply if there is one.
pub fn Device.receive(edit self, from: DeviceId, message: Message) -> Message? {
  // A device knows of each delivery, each withdrawal and each drop that it's told of.
  claim if message is :news(bulletin) {
    every item in items_of(bulletin.entries) { @has_heeded(item) }
  }

  claim every id: RecordingId {
    if (old self).is_last_ack(from, message, id) { @news.delivered.has(id) }
  }

  // It knows of no other delivery, unless it's the archive and has all of that recording.
  claim every id in @news.delivered {
    (old @news.delivered).has(id)
      or message.items().has(:delivered(id))
      or (old self).is_last_ack(from, message, id)
      or @has_archived(id)
  }

  // Once a piece has arrived, its sender is a source, and so is never sent that recording.
  claim if message is :piece(recording, _) { @role_of(recording.id, from) is :source }

  // Only a piece brings a device a recording that it didn't have.
  claim every id, holding in @holdings {
    (old @holdings).get(id) == holding
      or (message is :piece(recording, _) and holding.recording == recording)
  }

  claim @invents_nothing((old @news).items(), message.items())

  claim if (old self).is_prompt() { @is_prompt() }

  // The only reply is an ack, which says how much the device has.
  claim result is none
    or (result is some(:ack(id, pieces_held)) and pieces_held == @pieces_held(id))

  match message {
    :news(bulletin) => {
      @read_bulletin(from, bulletin)
      none
    }
    :piece(recording, index) => {
      @roles[(recording.id, from)] = :source  // Even if the piece is a repeat, or is refused.
      if not @may_hold(recording) { return none }
      @store_piece(recording, index)
      :ack(recording.id, @pieces_held(recording.id))
    }
    :ack(id, pieces_held) => {
      @note_ack(from, id, pieces_held)
      none
    }
  }
}

fn Device.read_bulletin(edit self, from: DeviceId, bulletin: Bulletin) {
  claim every item in items_of(bulletin.entries) { @has_heeded(item) }

  claim every id, holding in @holdings { (old @holdings).get(id) == holding }

  claim every id in @news.delivered {
    (old @news.delivered).has(id) or items_of(bulletin.entries).has(:delivered(id))
  }

  claim @invents_nothing((old @news).items(), items_of(bulletin.entries))
  claim @is_prompt()

  for position, entry in bulletin.entries {
    invariant @invents_nothing((old @news).items(), items_of(bulletin.entries))
    invariant every earlier in bulletin.entries[..position] { @has_heeded(earlier.item) }

    invariant every id, holding in @holdings { (old @holdings).get(id) == holding }
    invariant every id, _ in old @holdings { @holdings.has(id) or @has_given_up(id) }

    invariant every id in @news.delivered {
      (old @news.delivered).has(id) or items_of(bulletin.entries).has(:delivered(id))
    }

    @hear(entry)
  }

  @news.note_heard(from, bulletin)
  @declare_complete()
  @outbox.retain(id => @holdings.has(id) and not @news.delivered.has(id))
}

fn Device.hear(edit self, entry: Frozen<Entry>) {
  match entry.item {
    :withdrawn(id) => @give_up(id, entry)
    :dropped(id, carrier) if carrier == @id => @give_up(id, entry)
    :delivered(id) if not @is_keeper(id) and @holdings.has(id) => @give_up(id, entry)
    else => @news.add(entry)
  }
}

// For a withdrawal or a drop, a device that never saw the recording writes a receipt too, since it
// can't know whether a piece was sent to it and lost, or is still on its way. A carrier that clears
// writes the same receipt, so that a withdrawal can still follow the copies that it passed on. That
// one receipt serves for any later reason too.
fn Device.give_up(edit self, id: RecordingId, reason: Frozen<Entry>) {
  proved require reason.item == :withdrawn(id)
    or reason.item == :dropped(id, @id)
    or (reason.item == :delivered(id) and not @is_keeper(id) and @holdings.has(id))

  if @has_given_up(id) { return @news.add(reason) }
  receipt = Receipt { recording: id, device: @id, recipients: Frozen.of(@sent_to(id)) }
  @news.add(reason)
  if @holdings.swap_remove(id) is not none { @deleted[id] = reason.item }
  @news.add(@news.witnessed(:receipt(receipt)))
}

// Declares each open withdrawal complete if all of its possible holders have confirmed.
fn Device.declare_complete(edit self) {
  claim @is_prompt()

  for id in replace(edit @open_withdrawals, Set()) { @review_withdrawal(id) }
}

fn Device.review_withdrawal(edit self, id: RecordingId) {
  proved require @knows_withdrawn(id)

  holders = @news.possible_holders(id)
  if holders.all(holder => @news.has_receipt(id, holder)) {
    @complete_withdrawals[id] = holders
  } else {
    @open_withdrawals.add(id)
  }
}

// Any piece but the next one is a repeat. The ack then tells its sender where to go on from.
fn Device.store_piece(edit self, recording: Recording, index: Size) {
  proved require @may_hold(recording)

  if index == @pieces_held(recording.id) { @store(Holding { recording, pieces: index + 1 }) }
}

fn Device.store(edit self, holding: Holding) {
  proved require @may_hold(holding.recording)

  if not @holdings.has(holding.recording.id) { @outbox.push(holding.recording.id) }
  @holdings[holding.recording.id] = holding
  if @id == @archive and holding.is_whole() {
    @news.add(@news.witnessed(:delivered(holding.recording.id)))
  }
}

fn Device.note_ack(edit self, from: DeviceId, id: RecordingId, pieces_held: Size) {
  edit role = @roles.get_or_insert((id, from), :receiver(0))

  // An old ack may arrive after a newer one.
  if role is :receiver(known) and known < pieces_held { role = :receiver(pieces_held) }
  if from == @archive and @holdings.get(id)?.recording.pieces == pieces_held {
    @hear(@news.witnessed(:delivered(id)))
  }
}

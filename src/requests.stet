// What speakers have asked for, on which day, and when each request was complete.
part requests/specs

import ./device { Device }
import ./network { Network, drop_is_remembered, withdrawal_is_remembered }
import ./recording { DeviceId, RecordingId }
import ./scenario { Action, Event }

// A speaker may ask for the same thing at several devices, and each is a request of its own.
pub data Withdrawal { recording: RecordingId, asked_at: DeviceId }

// An allow or a drop.
pub data ListChange { recording: RecordingId, carrier: DeviceId, asked_at: DeviceId }

pub data Dates { asked_on: Int, completed_on: Int? = none }

// Each is in the order that it was first asked for.
pub type Requests {
  pub readonly withdrawals: Map<Withdrawal, Dates> = Map(),
  pub readonly drops: Map<ListChange, Dates> = Map(),
  pub readonly allows: Map<ListChange, Int> = Map(),  // The day that it was asked for.
}

// How much a device had before an event. Both only grow, so whatever comes after these is new.
// Going through all the open requests at each event would be slow.
pub data Tally { device: DeviceId, complete_withdrawals: Size, receipts: Size }

pub fn Tally.new(device: Device) -> Tally {
  Tally {
    device: device.id,
    complete_withdrawals: device.complete_withdrawals.size,
    receipts: device.news.receipts.size,
  }
}

pub fn Requests.new() -> Requests { Requests {} }

// Adds the event, if it's a request. Asking again at the same device keeps the first day.
pub fn Requests.add(edit self, event: Event, network: Network) {
  proved require @are_up_to_date(network) and has_reached(event.action, network)
  claim @are_up_to_date(network) and @follow(old self, event.day)

  // It has the event's request and those that it had, and no other.
  claim @has(event.action) and @includes(old self)
  claim every key, _ in @withdrawals { (old @withdrawals).has(key) or key.is_asked_in(event) }
  claim every key, _ in @drops { (old @drops).has(key) or key.is_dropped_in(event) }

  asked = Dates { asked_on: event.day }
  match event.action {
    :record(_) | :visit(_) => {}
    :withdraw(recording, asked_at) => {
      edit dates = @withdrawals.get_or_insert(Withdrawal { recording, asked_at }, asked)
      if network.devices[asked_at].complete_withdrawals.has(recording) { dates.complete(event.day) }
    }
    :drop(recording, carrier, asked_at) => {
      edit dates = @drops.get_or_insert(ListChange { recording, carrier, asked_at }, asked)
      if network.devices[asked_at].news.has_receipt(recording, carrier) {
        dates.complete(event.day)
      }
    }
    :allow(recording, carrier, asked_at) =>
      _ = @allows.get_or_insert(ListChange { recording, carrier, asked_at }, event.day)
  }
}

// Dates the requests that an event has completed. `first` and `second` are the tallies of its
// devices, in the network as it was `before`.
pub fn Requests.date_completions(
  edit self,
  network: Network,
  first: Tally,
  second: Tally,
  day: Int,
  before: ProofOnly<Network>,
) {
  proved require @are_up_to_date(before)
    and network.grew_only_at(before, first.device, second.device)
  proved require first.is_of(before) and second.is_of(before)
  claim @are_up_to_date(network) and @follow(old self, day) and @has_keys_of(old self)
  claim @includes(old self)

  spec undated = self
  @date_at(network.devices[first.device], first, day)
  @date_at(network.devices[second.device], second, day)

  prove every key, dates in @withdrawals {
    key.is_up_to_date(dates, network) and dates.follow(undated.withdrawals.get(key), day)
  } by {
    (now, earlier) = (network.devices[key.asked_at], before.devices[key.asked_at])
    prove undated.withdrawals.get(key) is some(was) and key.is_up_to_date(was, before)
    withdrawal_is_remembered(now, earlier, key.recording)
    prove dates
      == undated.withdrawals[key].completed_if(now.complete_withdrawals.has(key.recording), day)
  }

  prove every key, dates in @drops {
    key.is_up_to_date(dates, network) and dates.follow(undated.drops.get(key), day)
  } by {
    (now, earlier) = (network.devices[key.asked_at], before.devices[key.asked_at])
    prove undated.drops.get(key) is some(was) and key.is_up_to_date(was, before)
    drop_is_remembered(now, earlier, key.recording, key.carrier)
    prove dates
      == undated.drops[key].completed_if(now.news.has_receipt(key.recording, key.carrier), day)
  }
}

fn Requests.date_at(edit self, asked: Device, had: Tally, day: Int) {
  proved require had.complete_withdrawals <= asked.complete_withdrawals.size
  proved require had.receipts <= asked.news.receipts.size

  date_withdrawals(edit @withdrawals, asked, had.complete_withdrawals, day)
  date_drops(edit @drops, asked, had.receipts, day)
}

// Dates the withdrawals that this device has declared complete, after the first `known`.
fn date_withdrawals(
  edit withdrawals: Map<Withdrawal, Dates>,
  asked: Device,
  known: Size,
  day: Int,
) {
  proved require known <= asked.complete_withdrawals.size
  spec declared = asked.complete_withdrawals.keys()
  claim withdrawals.keys() == (old withdrawals).keys()
  claim every key, dates in old withdrawals {
    is_new = key.asked_at == asked.id and declared[known..].has(key.recording)
    withdrawals.get(key) == dates.completed_if(is_new, day)
  }

  for position in known..asked.complete_withdrawals.size {
    invariant withdrawals.keys() == (old withdrawals).keys()
    invariant every key, dates in old withdrawals {
      is_new = key.asked_at == asked.id and declared[known..position].has(key.recording)
      withdrawals.get(key) == dates.completed_if(is_new, day)
    }

    recording = asked.complete_withdrawals.key_at(position)
    withdrawal = Withdrawal { recording, asked_at: asked.id }
    if edit withdrawals.get(withdrawal) is some(dates) { dates.complete(day) }
  }
}

// Dates the drops whose receipts have reached this device, after the first `known`.
fn date_drops(edit drops: Map<ListChange, Dates>, asked: Device, known: Size, day: Int) {
  proved require known <= asked.news.receipts.size
  spec arrived = asked.news.receipts.keys()
  claim drops.keys() == (old drops).keys()
  claim every key, dates in old drops {
    is_new = key.asked_at == asked.id and arrived[known..].has((key.recording, key.carrier))
    drops.get(key) == dates.completed_if(is_new, day)
  }

  for position in known..asked.news.receipts.size {
    invariant drops.keys() == (old drops).keys()
    invariant every key, dates in old drops {
      is_new =
        key.asked_at == asked.id and arrived[known..position].has((key.recording, key.carrier))
      drops.get(key) == dates.completed_if(is_new, day)
    }

    (recording, carrier) = asked.news.receipts.key_at(position)
    drop = ListChange { recording, carrier, asked_at: asked.id }
    if edit drops.get(drop) is some(dates) { dates.complete(day) }
  }
}

fn Dates.complete(edit self, day: Int) {
  if @completed_on is none { @completed_on = day }
}

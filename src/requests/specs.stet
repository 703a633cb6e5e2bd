// The spec functions that the claims about requests use.
part of requests

pub spec fn Requests.are_up_to_date(self, network: Network) -> Bool {
  (every withdrawal, dates in @withdrawals { withdrawal.is_up_to_date(dates, network) })
    and every drop, dates in @drops { drop.is_up_to_date(dates, network) }
}

// A withdrawal has reached its device, and has a day of completion exactly when that device has
// declared it complete.
spec fn Withdrawal.is_up_to_date(self, dates: Dates, network: Network) -> Bool {
  network.recordings.has(@recording)
    and network.devices.get(@asked_at) is some(asked)
    and asked.was_asked(@recording)
    and asked.knows_withdrawn(@recording)
    and (dates.completed_on is not none) == asked.complete_withdrawals.has(@recording)
}

// A drop has reached its device, and has a day of completion exactly when that device has the
// carrier's receipt.
spec fn ListChange.is_up_to_date(self, dates: Dates, network: Network) -> Bool {
  network.changes.is_dropped(@recording, @carrier)
    and network.devices.get(@asked_at) is some(asked)
    and asked.news.changes.is_dropped(@recording, @carrier)
    and (dates.completed_on is not none) == asked.news.has_receipt(@recording, @carrier)
}

// A request's dates never change, and any that's new since `before` is `day`.
pub spec fn Requests.follow(self, before: Requests, day: Int) -> Bool {
  (every key, dates in @withdrawals { dates.follow(before.withdrawals.get(key), day) })
    and every key, dates in @drops { dates.follow(before.drops.get(key), day) }
}

spec fn Dates.follow(self, before: Dates?, day: Int) -> Bool {
  @asked_on == (before?.asked_on else day)
    and if before is some(earlier) and earlier.completed_on is not none {
      @completed_on == earlier.completed_on
    } else {
      @completed_on is none or @completed_on == day
    }
}

// If the action is a request, it's here.
pub spec fn Requests.has(self, action: Action) -> Bool {
  match action {
    :record(_) | :visit(_) => true
    :withdraw(recording, asked_at) => @withdrawals.has(Withdrawal { recording, asked_at })
    :drop(recording, carrier, asked_at) => @drops.has(ListChange { recording, carrier, asked_at })
    :allow(recording, carrier, asked_at) => @allows.has(ListChange { recording, carrier, asked_at })
  }
}

pub spec fn Requests.includes(self, before: Requests) -> Bool {
  every action: Action {
    if before.has(action) { @has(action) }
  }
}

pub spec fn Withdrawal.is_asked_in(self, event: Event) -> Bool {
  event.action == :withdraw(@recording, @asked_at)
}

pub spec fn ListChange.is_dropped_in(self, event: Event) -> Bool {
  event.action is :drop(recording, carrier, asked_at)
    and self == ListChange { recording, carrier, asked_at }
}

// If the action is a withdrawal or a drop, its device has taken the request.
pub spec fn has_reached(action: Action, network: Network) -> Bool {
  match action {
    :withdraw(id, at) => network.recordings.has(id)
      and network.devices.get(at) is some(asked)
      and asked.was_asked(id)
      and asked.knows_withdrawn(id)
    :drop(id, carrier, at) => network.changes.is_dropped(id, carrier)
      and network.devices.get(at) is some(asked)
      and asked.news.changes.is_dropped(id, carrier)
    else => true
  }
}

pub spec fn Tally.is_of(self, network: Network) -> Bool {
  network.devices.get(@device) is some(device) and self == Tally(device)
}

pub spec fn Requests.has_keys_of(self, before: Requests) -> Bool {
  @withdrawals.keys() == before.withdrawals.keys()
    and @drops.keys() == before.drops.keys()
    and identical(@allows, before.allows)
}

spec fn Dates.completed_if(self, is_complete: Bool, day: Int) -> Dates {
  if is_complete and @completed_on is none { Dates { ..self, completed_on: day } } else { self }
}

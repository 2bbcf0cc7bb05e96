// Keeps the books: which calls there are, and how much they have reserved on each link. It knows
// nothing of capacities.

must only panic explicitly

// A call's bandwidth, in kilobits a second.
pub type Kbps = Int where it >= 1

// A total or a capacity, in kilobits a second.
pub type Amount = Int where it >= 0

// Identifies a reservation. A network never gives out the same one twice.
pub type CallId = distinct Int

// From the lowest to the highest.
pub type Priority = low | normal | high | emergency

claim Int(Priority.low) < Int(Priority.normal) < Int(Priority.high) < Int(Priority.emergency)

pub fn Priority.is_below(self, other: Priority) -> Bool { Int(self) < Int(other) }

// `name` is the controller's own label for the call. It's only shown, and needn't be unique.
pub data Request { name: Text, from: Text, to: Text, kbps: Kbps, priority: Priority = :normal }

// `path` has the names of the links, in order.
pub data Call { request: Request, path: List<Text> }

// What a call of `kbps` puts on a link by following `path`, which may cross it more than once.
pub spec fn load(path: [Text], kbps: Int, link: Text) -> Int {
  path.sum(hop => if hop == link { kbps } else { 0 })
}

// The loads of two amounts add up to the load of their sum.
pub proof fn loads_add_up(path: [Text], kbps: Int, extra: Int) {
  claim every link: Text {
    load(path, kbps + extra, link) == load(path, kbps, link) + load(path, extra, link)
  }
}

pub spec fn Call.share(self, link: Text) -> Int { load(@path, @request.kbps, link) }

// Whether this is the call `before`, with nothing altered but that it now has `kbps`.
pub spec fn Call.is_changed_from(self, before: Call, kbps: Kbps) -> Bool {
  @path == before.path and @request == Request { ..before.request, kbps }
}

// The call's share of a link, if it has this priority.
pub spec fn Call.share_at(self, link: Text, priority: Priority) -> Int {
  if @request.priority == priority { @share(link) } else { 0 }
}

// The call's share of a link, if it has this priority or a higher one.
pub spec fn Call.share_from(self, link: Text, lowest: Priority) -> Int {
  if Int(@request.priority) >= Int(lowest) { @share(link) } else { 0 }
}

// Whether the first call has the higher priority, or the same one and was admitted earlier.
pub spec fn outranks(id: CallId, call: Call, other_id: CallId, other: Call) -> Bool {
  Int(call.request.priority) > Int(other.request.priority)
    or (call.request.priority == other.request.priority and Int(id) < Int(other_id))
}

// How much of a link the calls of each priority have reserved.
pub data ByPriority { low: Amount = 0, normal: Amount = 0, high: Amount = 0, emergency: Amount = 0 }

pub fn ByPriority.of(self, priority: Priority) -> edit Amount {
  match priority {
    :low => @low
    :normal => @normal
    :high => @high
    :emergency => @emergency
  }
}

spec fn ByPriority.sum(self) -> Int { @low + @normal + @high + @emergency }

pub type Ledger {
  pub readonly calls: Map<CallId, Call> = Map(),
  totals: Map<Text, ByPriority> = Map(),
}
  // A link's total is what the calls that cross it need, so no call holds just a part of its path,
  // and nothing is held for a call that's gone.
  claim every link: Text {
    total_on(@totals, link).sum() == @calls.values().sum(call => call.share(link))
  }

  // So is each priority's part of it.
  claim every link: Text {
    every priority: Priority {
      total_on(@totals, link).of(priority)
        == @calls.values().sum(call => call.share_at(link, priority))
    }
  }

  claim every link: Text { total_on(@totals, link).sum() <= Int.max_value() }

pub fn Ledger.new() -> Ledger {
  claim result.calls.is_empty()

  Ledger {}
}

pub fn Ledger.by_priority(self, link: Str) -> ByPriority { @totals.get(link) else ByPriority {} }

pub fn Ledger.reserved(self, link: Str) -> Amount {
  claim result == @calls.values().sum(call => call.share(link))

  @reserved_from(link, :low)
}

// What the calls of this priority and above have reserved.
pub fn Ledger.reserved_from(self, link: Str, lowest: Priority) -> Amount {
  claim result == @calls.values().sum(call => call.share_from(link, lowest))

  total = @by_priority(link)
  match lowest {
    :low => total.low + total.normal + total.high + total.emergency
    :normal => total.normal + total.high + total.emergency
    :high => total.high + total.emergency
    :emergency => total.emergency
  }
}

// Reserves the call's bandwidth on each link of its path.
pub fn Ledger.add(edit self, id: CallId, take call: Call) {
  proved require not @calls.has(id)
  proved require every link: Text { @reserved(link) + call.share(link) <= Int.max_value() }
  claim @calls.get(id) == old call
  claim every other: CallId { other == id or @calls.get(other) == (old @calls).get(other) }
  claim every link: Text {
    @reserved(link) == (old self).reserved(link) + (old call).share(link)
  }

  claim identical(
    @calls.entry_list(),
    (old @calls).entry_list() + [MapEntry { key: id, value: old call }],
  )

  for at, hop in call.path {
    invariant every link: Text {
      every priority: Priority {
        total_on(@totals, link).of(priority)
          == (old self).by_priority(link).of(priority)
            + if priority == call.request.priority {
              load(call.path[..at], call.request.kbps, link)
            } else {
              0
            }
      }
    }

    invariant every link: Text {
      total_on(@totals, link).sum()
        == (old self).reserved(link) + load(call.path[..at], call.request.kbps, link)
    }

    @totals.get_or_insert(hop, ByPriority {}).of(call.request.priority) += call.request.kbps
  }

  @calls[id] = call
}

// Puts `kbps` in place of the call's bandwidth, on each link of its path.
pub fn Ledger.change_bandwidth(edit self, id: CallId, kbps: Kbps) {
  proved require @calls.has(id)
  spec before = old @calls[id]
  proved require every link: Text {
    @reserved(link) - @calls[id].share(link) + load(@calls[id].path, kbps, link) <= Int.max_value()
  }

  claim @calls.get(id) is some(call) and call.is_changed_from(before, kbps)
  claim every other: CallId { other == id or @calls.get(other) == (old @calls).get(other) }
  claim every link: Text {
    @reserved(link)
      == (old self).reserved(link) - before.share(link) + load(before.path, kbps, link)
  }

  var call = @remove(id) else never
  call.request.kbps = kbps
  @add(id, call)
}

// Removes each of these calls.
pub fn Ledger.remove_all(edit self, ids: [CallId]) {
  claim every id: CallId {
    @calls.get(id) == if ids.has(id) { none } else { (old @calls).get(id) }
  }

  claim every link: Text { @reserved(link) <= (old self).reserved(link) }

  for next in ids { _ = @remove(next) }
}

// Gives back what the call reserved and returns the call, or returns none if it isn't here.
pub fn Ledger.remove(edit self, id: CallId) -> Call? {
  claim result == (old @calls).get(id) and not @calls.has(id)
  claim every other: CallId { other == id or @calls.get(other) == (old @calls).get(other) }
  claim if result is some(call) {
    every link: Text {
      @reserved(link) == (old self).reserved(link) - call.share(link)
    }
  } else {
    identical(self, old self)
  }

  claim if result is some(call) {
    every link: Text {
      every lowest: Priority {
        @reserved_from(link, lowest)
          == (old self).reserved_from(link, lowest) - call.share_from(link, lowest)
      }
    }
  }

  call = try @calls.swap_remove(id)
  for at, hop in call.path {
    invariant every link: Text {
      every priority: Priority {
        total_on(@totals, link).of(priority)
          == @calls.values().sum(other => other.share_at(link, priority))
            + if priority == call.request.priority {
              load(call.path[at..], call.request.kbps, link)
            } else {
              0
            }
      }
    }

    invariant every link: Text {
      total_on(@totals, link).sum()
        == @calls.values().sum(other => other.share(link))
          + load(call.path[at..], call.request.kbps, link)
    }

    invariant every link: Text { total_on(@totals, link).sum() <= Int.max_value() }

    @totals[hop].of(call.request.priority) -= call.request.kbps
  }

  call
}

// Like `Ledger.by_priority`, for use where the ledger's claims aren't yet known to hold.
spec fn total_on(totals: Map<Text, ByPriority>, link: Text) -> ByPriority {
  totals.get(link) else ByPriority {}
}

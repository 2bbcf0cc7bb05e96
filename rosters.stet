// Lists the calls of each priority on each link in the order of admission, so that a bump can start
// from the last in line, and needn't look at the rest.
//
// A call that ends isn't struck off, so a release or a drop costs nothing here. Its id stays until
// a bump passes over it or its list has doubled.

must only panic explicitly

import ./ledger { Call, CallId, Ledger, Priority, outranks }

// `swept_size` is how many ids were left when all of them were last swept.
type Roster { ids: List<CallId> = [], swept_size: Size = 0 }
  claim every later in 0..@ids.size {
    every earlier in 0..later { Int(@ids[earlier]) < Int(@ids[later]) }
  }

pub type Rosters { by_link: Map<(Text, Priority), Roster> = Map() }

pub fn Rosters.new() -> Rosters {
  claim every time: Int { result.has_none_after(time) }

  Rosters {}
}

// Lists a call as the newest on each of its links.
pub fn Rosters.add(edit self, id: CallId, call: Call, ledger: Ledger) {
  proved require @has_none_after(Int(id) - 1)
  claim @has_none_after(Int(id))
  claim @lists(id, call.path, call.request.priority)
  claim every other, held in ledger.calls {
    if other != id and (old self).lists(other, held.path, held.request.priority) {
      @lists(other, held.path, held.request.priority)
    }
  }

  for at, hop in call.path {
    invariant @has_none_after(Int(id))
    invariant @lists(id, call.path[..at], call.request.priority)
    invariant every other, _ in ledger.calls {
      every link: Text {
        every priority: Priority {
          other == id or @has(link, priority, other) == (old self).has(link, priority, other)
        }
      }
    }

    @by_link.get_or_insert((hop, call.request.priority), Roster {}).add(id, ledger)
  }
}

// Returns the calls on the link that are last in line, until they have `kbps` between them or no
// more are below `priority`. That's from the lowest priority up, and the newest first.
pub fn Rosters.last_in_line(
  edit self,
  link: Text,
  priority: Priority,
  kbps: Int,
  ledger: Ledger,
) -> List<CallId> {
  proved require @agrees_with(ledger)
  claim @agrees_with(ledger) and @has_only_lost_below(priority, old self)
  claim are_last_in_line(result, link, priority, kbps, ledger)

  var found = List<CallId>(), wanted = kbps
  for rank in 0..Int(priority) {
    invariant @agrees_with(ledger) and @has_only_lost_below(priority, old self)
    invariant wanted == kbps - found.sum(id => kbps_of(id, ledger))
    invariant are_last_in_line(found, link, Priority.all[rank], kbps, ledger)

    edit roster = @by_link.get((link, Priority.all[rank])) else continue
    found.append(roster.newest(edit wanted, ledger))
  }

  found
}

fn Roster.add(edit self, id: CallId, ledger: Ledger) {
  proved require every other in @ids { Int(other) <= Int(id) }
  claim @ids.has(id)
  claim every other in @ids { other == id or (old @ids).has(other) }
  claim every other in old @ids { @ids.has(other) or not ledger.calls.has(other) }

  if @ids.last() == id { return }  // A path may cross a link twice.

  if @ids.size >= 2 * @swept_size {
    @sweep(0, ledger)
    @swept_size = @ids.size
  }

  @ids.push(id)
}

// Returns the newest calls that are held, and takes their bandwidth off `wanted` until that's met.
fn Roster.newest(edit self, edit wanted: Int, ledger: Ledger) -> List<CallId> {
  claim @is_swept_from(old self, ledger)
  claim result.all_distinct(id => id)
  claim every id in result { (old @ids).has(id) and ledger.calls.has(id) }
  claim wanted == old wanted - result.sum(id => kbps_of(id, ledger))
  claim if old wanted <= 0 { result.is_empty() }
  claim every other in old @ids {
    if ledger.calls.has(other) and not result.has(other) {
      wanted <= 0 and every id in result { Int(other) < Int(id) }
    }
  }

  var found = List<CallId>(), from = @ids.size
  while wanted > 0 and from > 0 {
    invariant every id in found { @ids[from..].has(id) and ledger.calls.has(id) }

    from -= 1
    call = ledger.calls.get(@ids[from]) else continue
    found.push(@ids[from])
    wanted -= call.request.kbps
  }

  @sweep(from, ledger)
  found
}

// Strikes off the calls that have ended, from this position on.
fn Roster.sweep(edit self, from: Size, ledger: Ledger) {
  proved require from <= @ids.size
  claim @is_swept_from(old self, ledger)

  var swept = @ids.split_off(from)
  swept.retain(id => ledger.calls.has(id))
  @ids.append(swept)
}

// Whether this has the ids that `before` has, apart from some of calls that have ended.
spec fn Roster.is_swept_from(self, before: Roster, ledger: Ledger) -> Bool {
  (every id in @ids { before.ids.has(id) })
    and every id in before.ids { @ids.has(id) or not ledger.calls.has(id) }
}

pub spec fn Rosters.has(self, link: Text, priority: Priority, id: CallId) -> Bool {
  @by_link.get((link, priority)) is some(roster) and roster.ids.has(id)
}

// Whether the id is listed on each link of this path with this priority, and nowhere else.
pub spec fn Rosters.lists(self, id: CallId, path: [Text], priority: Priority) -> Bool {
  every link: Text {
    every each: Priority {
      @has(link, each, id) == (each == priority and path.has(link))
    }
  }
}

pub spec fn Rosters.agrees_with(self, ledger: Ledger) -> Bool {
  every id, call in ledger.calls { @lists(id, call.path, call.request.priority) }
}

pub spec fn Rosters.has_none_after(self, time: Int) -> Bool {
  every link: Text {
    every priority: Priority {
      every id: CallId { not @has(link, priority, id) or Int(id) <= time }
    }
  }
}

// Whether no id has been added since `before`, and any that were struck off were below `priority`.
pub spec fn Rosters.has_only_lost_below(self, priority: Priority, before: Rosters) -> Bool {
  every link: Text {
    every each: Priority {
      every id: CallId {
        @has(link, each, id) == before.has(link, each, id)
          or (Int(each) < Int(priority) and not @has(link, each, id))
      }
    }
  }
}

pub spec fn kbps_of(id: CallId, ledger: Ledger) -> Int {
  if ledger.calls.get(id) is some(call) { call.request.kbps } else { 0 }
}

// Whether these are calls on the link that are below `priority`, and that every other call there
// outranks. They have to have `kbps` between them, or else be all of the calls below `priority`.
pub spec fn are_last_in_line(
  ids: [CallId],
  link: Text,
  priority: Priority,
  kbps: Int,
  ledger: Ledger,
) -> Bool {
  ids.all_distinct(id => id)
    and (every id in ids {
      ledger.calls.get(id) is some(call)
        and call.path.has(link)
        and Int(call.request.priority) < Int(priority)
    })
    and every other, held in ledger.calls {
      if held.path.has(link) and not ids.has(other) {
        (Int(held.request.priority) >= Int(priority) or ids.sum(id => kbps_of(id, ledger)) >= kbps)
          and every id in ids {
            ledger.calls.get(id) is some(call) and outranks(other, held, id, call)
          }
      }
    }
}

// Makes room for a call by bumping calls of lower priority.

must only panic explicitly

import ./ledger { Amount, Call, CallId, Ledger, Priority, load, outranks }
import ./links { Links }
import ./outcomes { Bump, Drop }
import ./rosters { Rosters, are_last_in_line, kbps_of }

// A call that may have to make way.
data Rival { id: CallId, call: Call }

// Adds a call that would fit with every call of lower priority gone, and returns the drops of those
// that it bumps. Those that may have to go are taken out, and then put back in turn if they fit.
pub fn make_way(
  edit ledger: Ledger,
  edit rosters: Rosters,
  links: Links,
  id: CallId,
  call: Call,
) -> List<Drop> {
  proved require not ledger.calls.has(id) and rosters.agrees_with(ledger)
  proved require every link in call.path {
    ledger.reserved_from(link, call.request.priority) + call.share(link) <= links.capacity(link)
  }

  claim rosters.agrees_with(old ledger) and rosters.has_no_more_than(old rosters)
  claim ledger.calls.get(id) == call
  claim every other: CallId {
    other == id
      or ledger.calls.get(other)
        == if result.any(drop => drop.id == other) { none } else { (old ledger).calls.get(other) }
  }

  claim every link: Text {
    ledger.reserved(link)
      <= if call.path.has(link) { links.capacity(link) } else { (old ledger).reserved(link) }
  }

  claim every drop in result {
    (old ledger).calls.get(drop.id) is some(lost) and any link in lost.path {
      call.path.has(link) and is_crowded_out(link, drop.id, lost, ledger, links)
    }
  }

  claim result.all_distinct(drop => drop.id)
  claim every drop in result {
    (old ledger).calls.get(drop.id) is some(lost)
      and lost.request == drop.request
      and is_fair_bump(drop, lost, id, call, ledger, links)
  }

  crossed = Set.of(call.path)
  at_risk = find_at_risk(edit rosters, ledger, links, call)
  rivals = take_rivals(edit ledger, call.request.priority, at_risk)
  prove every link in call.path { are_enough_rivals(link, call, rivals, ledger, links) } by {
    prove every last: List<CallId> {
      if are_last_in_line(
        last,
        link,
        call.request.priority,
        lack(link, call, old ledger, links),
        old ledger,
      ) and every each in last { at_risk.has(each) } {
        are_enough_rivals(link, call, rivals, ledger, links)
      }
    } by {
      the_last_in_line_are_enough(last, link, call, rivals, old ledger, ledger, links)
    }
  }

  ledger.add(id, call)
  prove every link: Text { crossed.has(link) or call.share(link) == 0 }
  prove every link: Text {
    crossed.has(link)
      or ledger.reserved(link) + rivals.sum(rival => rival.call.share(link))
        == (old ledger).reserved(link)
  }

  bumped = put_back(edit ledger, links, rivals, crossed)
  prove every other: CallId {
    other == id
      or ledger.calls.get(other)
        == if bumped.any(lost => lost.id == other) { none } else { (old ledger).calls.get(other) }
  }

  // The link is only named now, since a call that was put back later may have filled an earlier
  // one.
  bumped.map(rival => {
    link = first_full_link(ledger, links, rival.call, crossed) else never
    cause = Bump { id, request: call.request, link }
    Drop { id: rival.id, request: rival.call.request, cause: :bumped(cause) }
  })
}

// Returns the calls that may have to make way for this one, with repeats. On each link that
// lacks room, those are the last in line, up to what it lacks. Any other call fits even if all that
// outrank it stay.
fn find_at_risk(edit rosters: Rosters, ledger: Ledger, links: Links, call: Call) -> List<CallId> {
  proved require rosters.agrees_with(ledger)
  proved require every link in call.path { call.share(link) <= links.capacity(link) }
  claim rosters.agrees_with(ledger) and rosters.has_no_more_than(old rosters)
  claim every id in result {
    ledger.calls.get(id) is some(held) and held.request.priority.is_below(call.request.priority)
  }

  claim every link in call.path { has_last_in_line(result, link, call, ledger, links) }

  var at_risk = List<CallId>()
  needs = needs_of(call)
  for link, need in needs {
    invariant rosters.agrees_with(ledger) and rosters.has_no_more_than(old rosters)
    invariant every id in at_risk {
      ledger.calls.get(id) is some(held) and held.request.priority.is_below(call.request.priority)
    }

    invariant every done in call.path {
      _rest.has(done) or has_last_in_line(at_risk, done, call, ledger, links)
    }

    lacking = ledger.reserved(link) - (links.capacity(link) - need)
    at_risk.append(rosters.last_in_line(link, call.request.priority, lacking, ledger))
  }

  at_risk
}

// Adds each rival in turn, if it fits on those of its links that are among `crossed`. Returns the
// rest.
fn put_back(edit ledger: Ledger, links: Links, rivals: [Rival], crossed: Set<Text>) -> List<Rival> {
  proved require rivals.all_distinct(rival => rival.id)
  proved require every rival in rivals {
    not ledger.calls.has(rival.id) and is_countable(rival.call)
  }

  proved require every link: Text {
    if crossed.has(link) {
      ledger.reserved(link) <= links.capacity(link)
    } else {
      ledger.reserved(link) + rivals.sum(rival => rival.call.share(link)) <= Int.max_value()
    }
  }

  proved require is_in_order(rivals)

  // No call that was left in keeps out a rival that outranks it.
  proved require every id, call in ledger.calls {
    every link in call.path {
      if crossed.has(link) {
        ledger.reserved(link) + wanted_ahead(link, id, call, rivals) <= links.capacity(link)
      }
    }
  }

  claim every lost in result {
    any link in lost.call.path {
      crossed.has(link) and is_crowded_out(link, lost.id, lost.call, ledger, links)
    }
  }

  claim result.all_distinct(lost => lost.id)
  claim every lost in result { rivals.has(lost) and not ledger.calls.has(lost.id) }
  claim every id, call in (old ledger).calls { ledger.calls.get(id) == call }
  claim every id, call in ledger.calls {
    (old ledger).calls.has(id) or rivals.has(Rival { id, call })
  }

  claim every rival in rivals {
    ledger.calls.get(rival.id) == rival.call or result.has(rival)
  }

  claim every link: Text {
    ledger.reserved(link)
      <= if crossed.has(link) {
        links.capacity(link)
      } else {
        (old ledger).reserved(link) + rivals.sum(rival => rival.call.share(link))
      }
  }

  var bumped = List<Rival>()
  for at, rival in rivals {
    invariant every later in rivals[at..] { not ledger.calls.has(later.id) }
    invariant every lost in bumped { rivals[..at].has(lost) and not ledger.calls.has(lost.id) }
    invariant bumped.all_distinct(lost => lost.id)
    invariant every id, call in (old ledger).calls { ledger.calls.get(id) == call }
    invariant every id, call in ledger.calls {
      (old ledger).calls.has(id) or rivals[..at].has(Rival { id, call })
    }

    invariant every earlier in rivals[..at] {
      ledger.calls.get(earlier.id) == earlier.call or bumped.has(earlier)
    }

    invariant every link: Text {
      ledger.reserved(link)
        <= if crossed.has(link) {
          links.capacity(link)
        } else {
          (old ledger).reserved(link) + rivals[..at].sum(earlier => earlier.call.share(link))
        }
    }

    invariant every id, call in ledger.calls {
      every link in call.path {
        if crossed.has(link) {
          ledger.reserved(link) + wanted_ahead(link, id, call, rivals[at..]) <= links.capacity(link)
        }
      }
    }

    invariant every lost in bumped {
      any link in lost.call.path {
        crossed.has(link) and is_crowded_out(link, lost.id, lost.call, ledger, links)
      }
    }

    prove every link: Text {
      wanted_ahead(link, rival.id, rival.call, rivals[at + 1..]) == 0
    }

    prove every id, call in ledger.calls {
      every link: Text {
        if outranks(rival.id, rival.call, id, call) {
          wanted_ahead(link, id, call, rivals[at..])
            == rival.call.share(link) + wanted_ahead(link, id, call, rivals[at + 1..])
        } else {
          wanted_ahead(link, id, call, rivals[at + 1..]) == 0
        }
      }
    }

    prove every link: Text {
      if crossed.has(link) and lacks_room(link, rival.call, ledger, links) {
        reserved_ahead(link, rival.id, rival.call, ledger) == ledger.reserved(link)
      }
    }

    if first_full_link(ledger, links, rival.call, crossed) is none {
      ledger.add(rival.id, rival.call)
    } else {
      bumped.push(rival)
    }
  }

  bumped
}

// Removes these calls, which are below `priority`. Returns them from the highest priority to the
// lowest, and within a priority from the first admitted to the last.
fn take_rivals(edit ledger: Ledger, priority: Priority, ids: [CallId]) -> List<Rival> {
  proved require every id in ids {
    ledger.calls.get(id) is some(call) and call.request.priority.is_below(priority)
  }

  claim result.all_distinct(rival => rival.id) and is_in_order(result)
  claim every rival in result {
    (old ledger).calls.get(rival.id) == rival.call
      and rival.call.request.priority.is_below(priority)
      and not ledger.calls.has(rival.id)
      and is_countable(rival.call)
  }

  claim every id, call in ledger.calls { (old ledger).calls.get(id) == call and not ids.has(id) }
  claim every id, _ in (old ledger).calls {
    ledger.calls.has(id) or result.any(rival => rival.id == id)
  }

  claim every link: Text {
    ledger.reserved(link) + result.sum(rival => rival.call.share(link))
      == (old ledger).reserved(link)
  }

  claim every link: Text {
    ledger.reserved_from(link, priority) == (old ledger).reserved_from(link, priority)
  }

  var rivals = List<Rival>()
  for at, id in ids {
    invariant every rival in rivals {
      (old ledger).calls.get(rival.id) == rival.call and ids[..at].has(rival.id)
    }

    invariant every gone in ids[..at] { rivals.any(rival => rival.id == gone) }
    invariant every other: CallId {
      ledger.calls.get(other)
        == if ids[..at].has(other) { none } else { (old ledger).calls.get(other) }
    }

    invariant every link: Text {
      ledger.reserved(link) + rivals.sum(gone => gone.call.share(link))
        == (old ledger).reserved(link)
    }

    if ledger.remove(id) is some(call) { rivals.push(Rival { id, call }) }
  }

  rivals.sort_with(goes_before)
  rivals
}

fn goes_before(a: Rival, b: Rival) -> Bool {
  b.call.request.priority.is_below(a.call.request.priority)
    or (a.call.request.priority == b.call.request.priority and Int(a.id) < Int(b.id))
}

// Returns the first link of the call's path that's among `crossed`, and has no room to add it.
fn first_full_link(ledger: Ledger, links: Links, call: Call, crossed: Set<Text>) -> Text? {
  proved require is_countable(call)
  claim result
    == call.path.first_where(link => crossed.has(link) and lacks_room(link, call, ledger, links))

  needs = needs_of(call)
  call.path.first_where(
    hop => crossed.has(hop) and links.capacity(hop) - ledger.reserved(hop) < needs[hop]
  )
}

// Returns what the call puts on each link of its path, which may cross one twice.
fn needs_of(call: Call) -> Map<Text, Amount> {
  proved require is_countable(call)
  claim every link: Text {
    result.get(link) == if call.path.has(link) { some(call.share(link)) } else { none }
  }

  var needs = Map<Text, Amount>()
  for at, hop in call.path {
    invariant every link: Text {
      (needs.get(link) else 0) == load(call.path[..at], call.request.kbps, link)
    }

    invariant every link: Text { needs.has(link) == call.path[..at].has(link) }

    needs.get_or_insert(hop, 0) += call.request.kbps
  }

  needs
}

// Whether `drop` says that `lost` made way for `winner`, which outranks it, and names the first
// link of its path that both cross and that has no room to put it back.
pub spec fn is_fair_bump(
  drop: Drop,
  lost: Call,
  winner_id: CallId,
  winner: Call,
  ledger: Ledger,
  links: Links,
) -> Bool {
  drop.cause is :bumped(bump)
    and bump.id == winner_id
    and bump.request == winner.request
    and Int(lost.request.priority) < Int(winner.request.priority)
    and lost.path.first_where(
      link => winner.path.has(link) and lacks_room(link, lost, ledger, links)
    ) == bump.link
}

// How far past its capacity the link would be with the call on it.
spec fn lack(link: Text, call: Call, ledger: Ledger, links: Links) -> Int {
  ledger.reserved(link) + call.share(link) - links.capacity(link)
}

spec fn lacks_room(link: Text, call: Call, ledger: Ledger, links: Links) -> Bool {
  lack(link, call, ledger, links) > 0
}

// Whether the call's share of each link fits in an Int, as it does if the call has ever been held.
spec fn is_countable(call: Call) -> Bool {
  every link: Text { call.share(link) <= Int.max_value() }
}

spec fn is_in_order(rivals: [Rival]) -> Bool {
  every later in 0..rivals.size {
    every earlier in 0..later {
      outranks(rivals[earlier].id, rivals[earlier].call, rivals[later].id, rivals[later].call)
    }
  }
}

// How much of the link is held by calls that outrank this one.
spec fn reserved_ahead(link: Text, id: CallId, call: Call, ledger: Ledger) -> Int {
  claim result <= ledger.reserved(link)

  ledger.calls.entry_list()
    .sum(held => if outranks(held.key, held.value, id, call) { held.value.share(link) } else { 0 })
}

// Whether the call wouldn't fit on the link even if it only had to share with those that outrank
// it.
pub spec fn is_crowded_out(
  link: Text,
  id: CallId,
  call: Call,
  ledger: Ledger,
  links: Links,
) -> Bool {
  reserved_ahead(link, id, call, ledger) + call.share(link) > links.capacity(link)
}

// How much of the link is wanted by the rivals that outrank this call.
spec fn wanted_ahead(link: Text, id: CallId, call: Call, rivals: [Rival]) -> Int {
  claim result >= 0

  rivals.sum(rival => if outranks(rival.id, rival.call, id, call) {
    rival.call.share(link)
  } else {
    0
  })
}

// Whether `ids` include the calls that are last in line on the link, up to what it lacks.
spec fn has_last_in_line(
  ids: [CallId],
  link: Text,
  call: Call,
  ledger: Ledger,
  links: Links,
) -> Bool {
  any last: List<CallId> {
    are_last_in_line(last, link, call.request.priority, lack(link, call, ledger, links), ledger)
      and every id in last { ids.has(id) }
  }
}

// Whether no more calls need to be taken off the link. It has room for the new call, and would
// still have with each rival back that outranks a call that was left on it.
spec fn are_enough_rivals(
  link: Text,
  call: Call,
  rivals: [Rival],
  ledger: Ledger,
  links: Links,
) -> Bool {
  lack(link, call, ledger, links) <= 0 and every id, held in ledger.calls {
    if held.path.has(link) {
      lack(link, call, ledger, links) + wanted_ahead(link, id, held, rivals) <= 0
    }
  }
}

// `after` is `before` with the rivals taken out, and they include those that are last in line.
proof fn the_last_in_line_are_enough(
  last: [CallId],
  link: Text,
  call: Call,
  rivals: [Rival],
  before: Ledger,
  after: Ledger,
  links: Links,
) {
  spec priority = call.request.priority

  require are_last_in_line(last, link, priority, lack(link, call, before, links), before)
  require every id in last {
    not after.calls.has(id) and any rival in rivals { rival.id == id }
  }

  require every rival in rivals {
    before.calls.get(rival.id) == rival.call and rival.call.request.priority.is_below(priority)
  }

  require every id, held in after.calls { before.calls.get(id) == held }
  require after.reserved(link) + rivals.sum(rival => rival.call.share(link))
    == before.reserved(link)
  require after.reserved_from(link, priority) + call.share(link) <= links.capacity(link)

  claim are_enough_rivals(link, call, rivals, after, links)

  if last.sum(id => kbps_of(id, before)) >= lack(link, call, before, links) {
    some_weigh_no_more(last, rivals, id => kbps_of(id, before), rival => rival.call.share(link))
    prove every id, held in after.calls {
      if held.path.has(link) {
        lack(link, call, after, links) + wanted_ahead(link, id, held, rivals) <= 0
      }
    } by {
      some_weigh_no_more(
        last,
        rivals,
        each => kbps_of(each, before),
        rival => if outranks(rival.id, rival.call, id, held) { 0 } else { rival.call.share(link) },
      )
    }
  } else {
    prove every _, held in after.calls { held.share(link) == held.share_from(link, priority) }
    prove after.reserved(link) == after.reserved_from(link, priority)
  }
}

// Some of the rivals, each counted once and for no more than its weight, weigh no more than all.
proof fn some_weigh_no_more(
  ids: [CallId],
  rivals: [Rival],
  part: fn(CallId) -> Int,
  weight: fn(Rival) -> Int,
) {
  require ids.all_distinct(id => id) and every rival in rivals { weight(rival) >= 0 }
  require every id in ids {
    any rival in rivals { rival.id == id and part(id) <= weight(rival) }
  }

  claim ids.sum(part) <= rivals.sum(weight)

  id = ids.last() else return
  at = rivals.find_where(rival => rival.id == id and part(id) <= weight(rival)) else return
  some_weigh_no_more(ids[..ids.size - 1], rivals.without(at), part, weight)
}

// Makes room for a call by bumping calls of lower priority.
//
// One call *outranks* another if its priority is higher, or is the same and it was admitted
// earlier. That puts the calls on each link in a line. Those that outrank a call are *ahead* of it,
// and the newest of the lowest priority are *last in line*.
//
// On each link that lacks room for the new call, the last in line are *at risk*, as many as it
// takes to cover what the link lacks. Any other call fits even if all that are ahead of it stay.
// The calls at risk are taken out of the ledger, and are then *rivals* for the room that the new
// call leaves. Each is put back in order of rank if it fits. The rest are bumped, and each of those
// is *crowded out*: on some link, the calls ahead of it leave it no room.
//
// The lemmas, and the terms that only the helpers' claims use, are in proofs/bumping.stet.

part proofs/bumping

must only panic explicitly

import ./ledger { Amount, Call, CallId, Ledger, Priority, load, outranks }
import ./links { Links }
import ./outcomes { Bump, Drop }
import ./rosters { Rosters, are_last_in_line, kbps_of }

data Rival { id: CallId, call: Call }

// Adds a call that would fit with every call of lower priority gone, and returns the drops of those
// that it bumps.
pub fn make_way(
  edit ledger: Ledger,
  edit rosters: Rosters,
  links: Links,
  id: CallId,
  call: Call,
) -> List<Drop> {
  proved require not ledger.calls.has(id) and rosters.agrees_with(ledger)
  proved require every link in call.path {
    ledger.reserved_from(link, call.request.priority) + call.share(link) <= links.capacity(link)
  }

  claim rosters.agrees_with(old ledger)
  claim rosters.has_only_lost_below(call.request.priority, old rosters)
  claim ledger.calls.get(id) == call
  claim every other: CallId {
    other == id
      or ledger.calls.get(other)
        == if result.any(drop => drop.id == other) { none } else { (old ledger).calls.get(other) }
  }

  claim every link: Text {
    ledger.reserved(link)
      <= if call.path.has(link) { links.capacity(link) } else { (old ledger).reserved(link) }
  }

  claim every drop in result {
    (old ledger).calls.get(drop.id) is some(lost) and any link in lost.path {
      call.path.has(link) and is_crowded_out(link, drop.id, lost, ledger, links)
    }
  }

  claim result.all_distinct(drop => drop.id)
  claim every drop in result {
    (old ledger).calls.get(drop.id) is some(lost)
      and lost.request == drop.request
      and is_fair_bump(drop, lost, id, call, ledger, links)
  }

  crossed = Set.of(call.path)
  at_risk = find_at_risk(edit rosters, ledger, links, call)
  rivals = take_rivals(edit ledger, call.request.priority, at_risk)
  proof those_at_risk_are_enough(at_risk, call, rivals, old ledger, ledger, links)

  ledger.add(id, call)
  bumped = put_back(edit ledger, links, rivals, crossed)
  prove has_lost_just(bumped, id, old ledger, ledger)

  // The link is only named now, since a call that was put back later may have filled an earlier
  // one.
  bumped.map(rival => {
    link = first_full_link(ledger, links, rival.call, crossed) else never
    cause = Bump { id, request: call.request, link }
    Drop { id: rival.id, request: rival.call.request, cause: :bumped(cause) }
  })
}

// Returns the calls that this one puts at risk. One that's at risk on several links is repeated.
fn find_at_risk(edit rosters: Rosters, ledger: Ledger, links: Links, call: Call) -> List<CallId> {
  proved require rosters.agrees_with(ledger)
  proved require every link in call.path { call.share(link) <= links.capacity(link) }
  claim rosters.agrees_with(ledger)
  claim rosters.has_only_lost_below(call.request.priority, old rosters)
  claim every id in result {
    ledger.calls.get(id) is some(held) and held.request.priority.is_below(call.request.priority)
  }

  claim every link in call.path { has_last_in_line(result, link, call, ledger, links) }

  var at_risk = List<CallId>()
  needs = needs_of(call)
  for link, need in needs {
    invariant rosters.agrees_with(ledger)
    invariant rosters.has_only_lost_below(call.request.priority, old rosters)
    invariant every id in at_risk {
      ledger.calls.get(id) is some(held) and held.request.priority.is_below(call.request.priority)
    }

    invariant every done in call.path {
      _rest.has(done) or has_last_in_line(at_risk, done, call, ledger, links)
    }

    lacking = ledger.reserved(link) - (links.capacity(link) - need)
    at_risk.append(rosters.last_in_line(link, call.request.priority, lacking, ledger))
  }

  at_risk
}

// Removes these calls, which are below `priority`. Returns them from the highest priority to the
// lowest, and within a priority from the first admitted to the last.
fn take_rivals(edit ledger: Ledger, priority: Priority, ids: [CallId]) -> List<Rival> {
  proved require every id in ids {
    ledger.calls.get(id) is some(call) and call.request.priority.is_below(priority)
  }

  claim result.all_distinct(rival => rival.id) and is_in_order(result)
  claim every rival in result {
    (old ledger).calls.get(rival.id) == rival.call
      and rival.call.request.priority.is_below(priority)
      and not ledger.calls.has(rival.id)
      and is_countable(rival.call)
  }

  claim every id, call in ledger.calls { (old ledger).calls.get(id) == call and not ids.has(id) }
  claim every id, _ in (old ledger).calls {
    ledger.calls.has(id) or result.any(rival => rival.id == id)
  }

  claim every link: Text {
    ledger.reserved(link) + result.sum(rival => rival.call.share(link))
      == (old ledger).reserved(link)
  }

  claim every link: Text {
    ledger.reserved_from(link, priority) == (old ledger).reserved_from(link, priority)
  }

  var rivals = List<Rival>()
  for at, id in ids {
    invariant every other: CallId {
      ledger.calls.get(other)
        == if ids[..at].has(other) { none } else { (old ledger).calls.get(other) }
    }

    if ledger.remove(id) is some(call) { rivals.push(Rival { id, call }) }
  }

  rivals.sort_with(goes_before)
  rivals
}

fn goes_before(a: Rival, b: Rival) -> Bool {
  b.call.request.priority.is_below(a.call.request.priority)
    or (a.call.request.priority == b.call.request.priority and Int(a.id) < Int(b.id))
}

// Adds each rival in turn, if it fits on those of its links that are among `crossed`. Returns the
// rest.
fn put_back(edit ledger: Ledger, links: Links, rivals: [Rival], crossed: Set<Text>) -> List<Rival> {
  proved require rivals.all_distinct(rival => rival.id)
  proved require every rival in rivals {
    not ledger.calls.has(rival.id) and is_countable(rival.call)
  }

  proved require every link: Text {
    if crossed.has(link) {
      ledger.reserved(link) <= links.capacity(link)
    } else {
      ledger.reserved(link) + rivals.sum(rival => rival.call.share(link)) <= Int.max_value()
    }
  }

  proved require is_in_order(rivals) and keeps_no_rival_out(rivals, crossed, ledger, links)
  claim are_back_or_bumped(rivals, result, old ledger, ledger)
  claim are_crowded_out(result, crossed, ledger, links)
  claim overfills_no_link(rivals, crossed, old ledger, ledger, links)

  var bumped = List<Rival>()
  for at, rival in rivals {
    invariant every later in rivals[at..] { not ledger.calls.has(later.id) }
    invariant keeps_no_rival_out(rivals[at..], crossed, ledger, links)
    invariant are_back_or_bumped(rivals[..at], bumped, old ledger, ledger)
    invariant are_crowded_out(bumped, crossed, ledger, links)
    invariant overfills_no_link(rivals[..at], crossed, old ledger, ledger, links)

    if first_full_link(ledger, links, rival.call, crossed) is none {
      spec before = ledger
      ledger.add(rival.id, rival.call)
      proof a_rival_that_fits_does_no_harm(rivals[at..], crossed, before, ledger, links)
    } else {
      proof a_rival_without_room_is_crowded_out(rivals[at..], crossed, ledger, links)
      bumped.push(rival)
    }
  }

  bumped
}

// Returns the first link of the call's path that's among `crossed`, and has no room to add it.
fn first_full_link(ledger: Ledger, links: Links, call: Call, crossed: Set<Text>) -> Text? {
  proved require is_countable(call)
  claim result
    == call.path.first_where(link => crossed.has(link) and lacks_room(link, call, ledger, links))

  needs = needs_of(call)
  call.path.first_where(
    hop => crossed.has(hop) and links.capacity(hop) - ledger.reserved(hop) < needs[hop]
  )
}

// Returns what the call puts on each link of its path, which may cross one twice.
fn needs_of(call: Call) -> Map<Text, Amount> {
  proved require is_countable(call)
  claim every link: Text {
    result.get(link) == if call.path.has(link) { some(call.share(link)) } else { none }
  }

  var needs = Map<Text, Amount>()
  for at, hop in call.path {
    invariant every link: Text {
      (needs.get(link) else 0) == load(call.path[..at], call.request.kbps, link)
    }

    invariant every link: Text { needs.has(link) == call.path[..at].has(link) }

    needs.get_or_insert(hop, 0) += call.request.kbps
  }

  needs
}

// Whether `drop` says that `lost` made way for `winner`, which outranks it, and names the first
// link of its path that both cross and that has no room to put it back.
pub spec fn is_fair_bump(
  drop: Drop,
  lost: Call,
  winner_id: CallId,
  winner: Call,
  ledger: Ledger,
  links: Links,
) -> Bool {
  drop.cause is :bumped(bump)
    and bump.id == winner_id
    and bump.request == winner.request
    and Int(lost.request.priority) < Int(winner.request.priority)
    and lost.path.first_where(
      link => winner.path.has(link) and lacks_room(link, lost, ledger, links)
    ) == bump.link
}

// How far past its capacity the link would be with the call on it.
spec fn lack(link: Text, call: Call, ledger: Ledger, links: Links) -> Int {
  ledger.reserved(link) + call.share(link) - links.capacity(link)
}

spec fn lacks_room(link: Text, call: Call, ledger: Ledger, links: Links) -> Bool {
  lack(link, call, ledger, links) > 0
}

// Whether the call wouldn't fit on the link even if it only had to share with those that outrank
// it.
pub spec fn is_crowded_out(
  link: Text,
  id: CallId,
  call: Call,
  ledger: Ledger,
  links: Links,
) -> Bool {
  reserved_ahead(link, id, call, ledger) + call.share(link) > links.capacity(link)
}

// How much of the link is held by calls that outrank this one.
spec fn reserved_ahead(link: Text, id: CallId, call: Call, ledger: Ledger) -> Int {
  claim result <= ledger.reserved(link)

  ledger.calls.entry_list()
    .sum(held => if outranks(held.key, held.value, id, call) { held.value.share(link) } else { 0 })
}

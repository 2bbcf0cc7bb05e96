// Makes room for a call by bumping calls of lower priority.

must only panic explicitly

import ./ledger { Amount, Call, CallId, Ledger, Priority }
import ./links { Links }
import ./outcomes { Bump, Drop }

// A call that may have to make way.
data Rival { id: CallId, call: Call }

// Adds a call that would fit with every call of lower priority gone, and returns the drops of those
// that it bumps. All that are in its way are taken out, and then put back in turn if they fit.
pub fn make_way(edit ledger: Ledger, links: Links, id: CallId, call: Call) -> List<Drop> {
  crossed = Set.of(call.path)
  rivals = take_rivals(edit ledger, call.request.priority, crossed)
  ledger.add(id, call)

  var bumped = List<Rival>()
  for rival in rivals {
    if first_full_link(ledger, links, rival.call, crossed) is none {
      ledger.add(rival.id, rival.call)
    } else {
      bumped.push(rival)
    }
  }

  // The link is only named now, since a call that was put back later may have filled an earlier
  // one.
  bumped.map(rival => {
    link = first_full_link(ledger, links, rival.call, crossed) else panic("links only got fuller")
    cause = Bump { id, request: call.request, link }
    Drop { id: rival.id, request: rival.call.request, cause: :bumped(cause) }
  })
}

// Removes the calls below `priority` that cross any of these links. Returns them from the highest
// priority to the lowest, and within a priority from the first admitted to the last.
fn take_rivals(edit ledger: Ledger, priority: Priority, crossed: Set<Text>) -> List<Rival> {
  var rivals = ledger.calls.filter_map((id, call) => {
    is_rival = call.request.priority.is_below(priority) and call.path.any(hop => crossed.has(hop))
    if is_rival { Rival { id, call } } else { none }
  })

  rivals.sort_with(goes_before)
  ledger.remove_all(rivals.map(rival => rival.id))
  rivals
}

fn goes_before(a: Rival, b: Rival) -> Bool {
  b.call.request.priority.is_below(a.call.request.priority)
    or (a.call.request.priority == b.call.request.priority and Int(a.id) < Int(b.id))
}

// Returns the first link of the call's path that's among `crossed`, and has no room to add it.
fn first_full_link(ledger: Ledger, links: Links, call: Call, crossed: Set<Text>) -> Text? {
  // A path may cross a link twice.
  var needs = Map<Text, Amount>()
  for hop in call.path { needs.get_or_insert(hop, 0) += call.request.kbps }

  call.path.first_where(
    hop => crossed.has(hop) and links.capacity(hop) - ledger.reserved(hop) < needs[hop]
  )
}

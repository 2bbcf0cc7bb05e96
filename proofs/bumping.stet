// Why bumping.stet works: the terms that its helpers' claims use, and then the lemmas.

part of bumping

// Whether the call's share of each link fits in an Int, as it does if the call has ever been held.
spec fn is_countable(call: Call) -> Bool {
  every link: Text { call.share(link) <= Int.max_value() }
}

spec fn is_in_order(rivals: [Rival]) -> Bool {
  every later in 0..rivals.size {
    every earlier in 0..later {
      outranks(rivals[earlier].id, rivals[earlier].call, rivals[later].id, rivals[later].call)
    }
  }
}

// How much of the link is wanted by the rivals that outrank this call.
spec fn wanted_ahead(link: Text, id: CallId, call: Call, rivals: [Rival]) -> Int {
  claim result >= 0

  rivals.sum(rival => if outranks(rival.id, rival.call, id, call) {
    rival.call.share(link)
  } else {
    0
  })
}

// Whether `ids` include the calls that are last in line on the link, up to what it lacks.
spec fn has_last_in_line(
  ids: [CallId],
  link: Text,
  call: Call,
  ledger: Ledger,
  links: Links,
) -> Bool {
  any last: List<CallId> {
    are_last_in_line(last, link, call.request.priority, lack(link, call, ledger, links), ledger)
      and every id in last { ids.has(id) }
  }
}

// Whether `after` is `before` without the rivals, which are below `priority` and include `ids`.
spec fn are_taken_out(
  ids: [CallId],
  rivals: [Rival],
  priority: Priority,
  before: Ledger,
  after: Ledger,
) -> Bool {
  (every id in ids {
    not after.calls.has(id) and any rival in rivals { rival.id == id }
  })
    and (every rival in rivals {
      before.calls.get(rival.id) == rival.call and rival.call.request.priority.is_below(priority)
    })
    and (every id, held in after.calls { before.calls.get(id) == held })
    and every link: Text {
      after.reserved(link) + rivals.sum(rival => rival.call.share(link)) == before.reserved(link)
    }
}

// Whether no more calls need to be taken off the link. It has room for the new call, and would
// still have with each rival back that outranks a call that was left on it.
spec fn are_enough_rivals(
  link: Text,
  call: Call,
  rivals: [Rival],
  ledger: Ledger,
  links: Links,
) -> Bool {
  lack(link, call, ledger, links) <= 0 and every id, held in ledger.calls {
    if held.path.has(link) {
      lack(link, call, ledger, links) + wanted_ahead(link, id, held, rivals) <= 0
    }
  }
}

// Whether no call in the ledger takes up room on these links that a rival ahead of it could need.
spec fn keeps_no_rival_out(
  rivals: [Rival],
  crossed: Set<Text>,
  ledger: Ledger,
  links: Links,
) -> Bool {
  every id, call in ledger.calls {
    every link in call.path {
      if crossed.has(link) {
        ledger.reserved(link) + wanted_ahead(link, id, call, rivals) <= links.capacity(link)
      }
    }
  }
}

// Whether `after` is `before` with some of the rivals added, and `bumped` has each of the rest
// once.
spec fn are_back_or_bumped(
  rivals: [Rival],
  bumped: [Rival],
  before: Ledger,
  after: Ledger,
) -> Bool {
  bumped.all_distinct(lost => lost.id)
    and (every lost in bumped { rivals.has(lost) and not after.calls.has(lost.id) })
    and (every id, call in before.calls { after.calls.get(id) == call })
    and (every id, call in after.calls { before.calls.has(id) or rivals.has(Rival { id, call }) })
    and (every rival in rivals { after.calls.get(rival.id) == rival.call or bumped.has(rival) })
}

spec fn are_crowded_out(bumped: [Rival], crossed: Set<Text>, ledger: Ledger, links: Links) -> Bool {
  every lost in bumped {
    any link in lost.call.path {
      crossed.has(link) and is_crowded_out(link, lost.id, lost.call, ledger, links)
    }
  }
}

// Whether each link among `crossed` is within its capacity, and no other has gained more than the
// rivals' shares.
spec fn overfills_no_link(
  rivals: [Rival],
  crossed: Set<Text>,
  before: Ledger,
  after: Ledger,
  links: Links,
) -> Bool {
  every link: Text {
    after.reserved(link)
      <= if crossed.has(link) {
        links.capacity(link)
      } else {
        before.reserved(link) + rivals.sum(rival => rival.call.share(link))
      }
  }
}

// Whether `after` has the calls of `before` that weren't bumped, and no others but the new one.
spec fn has_lost_just(bumped: [Rival], new: CallId, before: Ledger, after: Ledger) -> Bool {
  every id: CallId {
    id == new
      or after.calls.get(id)
        == if bumped.any(lost => lost.id == id) { none } else { before.calls.get(id) }
  }
}

// Taking out the calls at risk clears enough of every link. `after` is `before` without the rivals.
proof fn those_at_risk_are_enough(
  at_risk: [CallId],
  call: Call,
  rivals: [Rival],
  before: Ledger,
  after: Ledger,
  links: Links,
) {
  spec priority = call.request.priority

  require every link in call.path { has_last_in_line(at_risk, link, call, before, links) }
  require are_taken_out(at_risk, rivals, priority, before, after)
  require every link in call.path {
    after.reserved_from(link, priority) + call.share(link) <= links.capacity(link)
  }

  claim every link in call.path { are_enough_rivals(link, call, rivals, after, links) } by {
    prove every last: List<CallId> {
      if are_last_in_line(last, link, priority, lack(link, call, before, links), before)
          and every each in last { at_risk.has(each) } {
        are_enough_rivals(link, call, rivals, after, links)
      }
    } by {
      the_last_in_line_are_enough(last, link, call, rivals, before, after, links)
    }
  }
}

// The same for one link. Either the last in line cover what it lacks, or no lower call is left on
// it.
proof fn the_last_in_line_are_enough(
  last: [CallId],
  link: Text,
  call: Call,
  rivals: [Rival],
  before: Ledger,
  after: Ledger,
  links: Links,
) {
  spec priority = call.request.priority

  require are_last_in_line(last, link, priority, lack(link, call, before, links), before)
  require are_taken_out(last, rivals, priority, before, after)
  require after.reserved_from(link, priority) + call.share(link) <= links.capacity(link)

  claim are_enough_rivals(link, call, rivals, after, links)

  if last.sum(id => kbps_of(id, before)) >= lack(link, call, before, links) {
    some_weigh_no_more(last, rivals, id => kbps_of(id, before), rival => rival.call.share(link))
    prove every id, held in after.calls {
      if held.path.has(link) {
        lack(link, call, after, links) + wanted_ahead(link, id, held, rivals) <= 0
      }
    } by {
      some_weigh_no_more(
        last,
        rivals,
        each => kbps_of(each, before),
        rival => if outranks(rival.id, rival.call, id, held) { 0 } else { rival.call.share(link) },
      )
    }
  } else {
    prove every _, held in after.calls { held.share(link) == held.share_from(link, priority) }
    prove after.reserved(link) == after.reserved_from(link, priority)
  }
}

// Some of the rivals, each counted once and for no more than its weight, weigh no more than all.
proof fn some_weigh_no_more(
  ids: [CallId],
  rivals: [Rival],
  part: fn(CallId) -> Int,
  weight: fn(Rival) -> Int,
) {
  require ids.all_distinct(id => id) and every rival in rivals { weight(rival) >= 0 }
  require every id in ids {
    any rival in rivals { rival.id == id and part(id) <= weight(rival) }
  }

  claim ids.sum(part) <= rivals.sum(weight)

  id = ids.last() else return
  at = rivals.find_where(rival => rival.id == id and part(id) <= weight(rival)) else return
  some_weigh_no_more(ids[..ids.size - 1], rivals.without(at), part, weight)
}

// Putting back the first of the waiting rivals overfills no link, and keeps out none that's ahead
// of another call. `after` is `before` with that rival added.
proof fn a_rival_that_fits_does_no_harm(
  waiting: [Rival],
  crossed: Set<Text>,
  before: Ledger,
  after: Ledger,
  links: Links,
) {
  require waiting.size > 0 and is_in_order(waiting)

  spec rival = waiting[0]
  spec rest = waiting[1..]

  require keeps_no_rival_out(waiting, crossed, before, links)
  require every link in rival.call.path {
    not (crossed.has(link) and lacks_room(link, rival.call, before, links))
  }

  require every id, call in after.calls {
    before.calls.get(id) == call or rival == Rival { id, call }
  }

  require every link: Text {
    after.reserved(link) == before.reserved(link) + rival.call.share(link)
  }

  claim keeps_no_rival_out(rest, crossed, after, links)
  claim every link: Text {
    if crossed.has(link) {
      after.reserved(link) <= max(links.capacity(link), before.reserved(link))
    }
  }

  prove every link: Text { wanted_ahead(link, rival.id, rival.call, rest) == 0 }
  prove every id, call in before.calls {
    every link: Text {
      if outranks(rival.id, rival.call, id, call) {
        wanted_ahead(link, id, call, waiting)
          == rival.call.share(link) + wanted_ahead(link, id, call, rest)
      } else {
        wanted_ahead(link, id, call, rest) == 0
      }
    }
  }
}

// If the first of the waiting rivals lacks room on a link, every call that's there is ahead of it.
proof fn a_rival_without_room_is_crowded_out(
  waiting: [Rival],
  crossed: Set<Text>,
  ledger: Ledger,
  links: Links,
) {
  require waiting.size > 0 and keeps_no_rival_out(waiting, crossed, ledger, links)

  spec rival = waiting[0]

  require not ledger.calls.has(rival.id)

  claim every link: Text {
    if crossed.has(link) and lacks_room(link, rival.call, ledger, links) {
      reserved_ahead(link, rival.id, rival.call, ledger) == ledger.reserved(link)
    }
  }

  prove every id, call in ledger.calls {
    every link: Text {
      if outranks(rival.id, rival.call, id, call) {
        wanted_ahead(link, id, call, waiting) >= rival.call.share(link)
      }
    }
  }
}

// Decides which calls are admitted and dropped. Each method is one step that no other task can
// interrupt, and none of them talks to the service.

pub module

must only panic explicitly

import ./bumping
import ./ledger { Amount, Call, CallId, Kbps, Ledger, Priority, Request, load }
import ./links { Links, Listing, Report, Tick }
import ./outcomes { Cause, Drop, LinkUse, NotChanged, Reason, Refusal, Shortage, Trouble }
import ./rosters { Rosters }

pub port type State {
  ledger: Ledger = Ledger.new(),
  rosters: Rosters = Rosters.new(),
  links: Links = Links.new(),
  refusals: List<Refusal> = [],
  drops: List<Drop> = [],
  now: Tick = 0,
  listed_at: Tick = 0,  // When the latest list of all links arrived.
}
  // A call's id is the time of the answer that admitted it, so no id is used twice.
  claim every id, _ in @ledger.calls { Int(id) <= @now }
  claim every method { @now >= old @now }

  // A call is in line on each link of its path, and nowhere else.
  claim @rosters.agrees_with(@ledger) and @rosters.has_none_after(@now)

  // No report is dated in the future, and only an answer changes what's known of the links.
  claim every link: Text { @links.is_quiet_since(link, @now) }
  claim every method except [admit, review, hear] { identical(@links, old @links) }

  // Only a list of all links counts as one, and it never passes for newer than a later question.
  claim @listed_at <= @now
  claim every method except [review] { @listed_at == old @listed_at }

  // No call holds a link that's down.
  claim every _, call in @ledger.calls {
    every link in call.path { @links.is_up(link) }
  }

  // Unless it's released or changed, a call stays as it is or its controller is told.
  claim every method except [release, change_bandwidth] {
    every id, call in old @ledger.calls {
      @ledger.calls.get(id) == call or any drop in @drops { drop.id == id }
    }
  }

  // Only an admission adds a call or a refusal.
  claim every method except [admit] {
    every id, _ in @ledger.calls { (old @ledger).calls.has(id) }
  }

  claim every method except [admit, refuse, take_refusals] { @refusals == old @refusals }

  // A drop or a refusal stays on its list, in order, until it's taken.
  claim every method except [take_drops] { begins_with(@drops, old @drops) }
  claim every method except [take_refusals] { begins_with(@refusals, old @refusals) }

  // A controller is never told to hang up a call that has its bandwidth, or told of one twice.
  claim every drop in @drops { Int(drop.id) <= @now and not @ledger.calls.has(drop.id) }
  claim @drops.all_distinct(drop => drop.id)

  claim every method except [take_drops] {
    every drop in @drops[(old @drops).size..] {
      (old @ledger).calls.get(drop.id) is some(call) and call.request == drop.request
    }
  }

  // A drop names the first link of the call's path that's down. `admit` has its own claims for
  // this, since it can also bump.
  claim every method except [take_drops, lose_service, admit] {
    every drop in @drops[(old @drops).size..] {
      (old @ledger).calls.get(drop.id) is some(call) and @is_first_down(drop.cause, call.path)
    }
  }

  // No step takes a link past its capacity, or adds to one that's already past it.
  claim every method {
    every link: Text {
      @ledger.reserved(link) <= max(@links.capacity(link), (old @ledger).reserved(link))
    }
  }

pub fn State.new() -> State { State {} }

// Returns the time. Read it just before asking the service, and pass it in with the answer.
internal fn State.now(self) -> Tick {
  claim result == @now

  @now
}

// Reserves the call's bandwidth on every link of `path`, which is the service's answer to a
// question that was asked at `asked_at`, and bumps calls of lower priority if that's the only way.
// If it can't, it reserves nothing and records why.
internal fn State.admit(edit self, request: Request, path: [Report], asked_at: Tick) -> CallId
    fails Refusal {
  require asked_at <= @now
  spec names = path.map(report => report.name)

  claim if succeeds {
    Int(result) > old @now
      and @ledger.calls.get(result) is some(call)
      and call.request == request
      and call.path == names
  }

  // No call is squeezed in, going by the service's own words.
  claim if succeeds {
    every report in path {
      report.is_up and @ledger.reserved(report.name) <= report.capacity
    }
  }

  // Nor is one turned away that fits by those words with the calls of lower priority gone, unless
  // other news of its links overlapped them.
  claim succeeds or any report in path {
    not report.is_up
      or (old @ledger).reserved_from(report.name, request.priority)
          + load(names, request.kbps, report.name)
        > report.capacity
      or not (old @links).is_quiet_since(report.name, asked_at)
  }

  claim @has_heard(path, asked_at, old self) and @links.differs_only_on(old @links, path)

  // A call is only refused for a real obstacle, and then it holds nothing.
  claim if fails Refusal(refusal) {
    refusal.request == request
      and @is_first_obstacle(refusal.reason, names, request.kbps, request.priority)
      and @refusals == old @refusals + [refusal]
  }

  claim every id, _ in @ledger.calls {
    (old @ledger).calls.has(id) or if succeeds { id == result } else { false }
  }

  claim if succeeds { @refusals == old @refusals }

  // A refused call bumps nobody, though its answer may show that a link is down.
  claim if fails {
    @drops_only_for(path, old @ledger) and every drop in @drops[(old @drops).size..] {
      (old @ledger).calls.get(drop.id) is some(call) and @is_first_down(drop.cause, call.path)
    }
  }

  // An admitted one only ends calls of lower priority, for which one of its links has no room.
  claim if succeeds {
    every drop in @drops[(old @drops).size..] {
      (old @ledger).calls.get(drop.id) is some(lost)
        and bumping.is_fair_bump(drop, lost, result, @ledger.calls[result], @ledger, @links)
    }
  }

  // No call is bumped to leave room for one of lower priority, or for an equal that came after it.
  claim if succeeds {
    every drop in @drops[(old @drops).size..] {
      (old @ledger).calls.get(drop.id) is some(lost) and any link in lost.path {
        names.has(link) and bumping.is_crowded_out(link, drop.id, lost, @ledger, @links)
      }
    }
  }

  // A call that fits ends none.
  claim if succeeds and every link in names {
    (old @ledger).reserved(link) + load(names, request.kbps, link) <= @links.capacity(link)
  } {
    @drops == old @drops
  }

  @hear(path, asked_at)
  call = Call { request, path: path.map(report => report.name) }
  fits = @find_obstacle(call.path, request.kbps) is none
  if not fits
      and @find_obstacle(call.path, request.kbps, lowest: request.priority) is some(reason) {
    refusal = Refusal { request, reason }
    @refusals.push(refusal)
    fail refusal
  }

  // The rosters come first, while the ledger is whole. Adding to one may strike off the calls that
  // aren't in the ledger, and `make_way` adds this one while it has others out that may yet stay.
  id = CallId(@now)
  @rosters.add(id, call, @ledger)
  if fits {
    @ledger.add(id, call)
  } else {
    @drops.append(bumping.make_way(edit @ledger, edit @rosters, @links, id, call))
  }

  id
}

// Records a refusal that was decided without a path.
internal fn State.refuse(edit self, take refusal: Refusal) {
  claim identical(self, State { ..old self, refusals: @refusals })
  claim @refusals == old @refusals + [old refusal]

  @refusals.push(refusal)
}

// Gives the call `kbps` in place of what it has, if its links have room for any extra. It bumps
// nobody.
internal fn State.change_bandwidth(edit self, id: CallId, kbps: Kbps) fails NotChanged {
  // A change that's made alters the call's bandwidth, and nothing else about it or any other call.
  claim if succeeds {
    (old @ledger).calls.get(id) is some(before)
      and @ledger.calls.get(id) is some(after)
      and after.is_changed_from(before, kbps)
  }

  claim every other: CallId {
    other == id or @ledger.calls.get(other) == (old @ledger).calls.get(other)
  }

  claim identical(self, State { ..old self, ledger: @ledger })

  // One that isn't made alters nothing.
  claim if fails { identical(self, old self) }

  // A call that's held can always keep its amount or lower it, and can have more just if that fits.
  claim if (old @ledger).calls.get(id) is some(before) {
    succeeds
      == (kbps <= before.request.kbps or every link in before.path {
        (old @ledger).reserved(link) - before.share(link) + load(before.path, kbps, link)
          <= @links.capacity(link)
      })
  }

  // The reason that's given is the real one.
  claim if fails NotChanged(why) {
    match why {
      :gone => not @ledger.calls.has(id)
      :no_room(shortage) => @ledger.calls.get(id) is some(held)
        and @is_first_obstacle(
          :no_room(shortage),
          held.path,
          kbps - held.request.kbps,
          lowest: :low,
        )
    }
  }

  call = @ledger.calls.get(id) else fail :gone

  // Asking for no more is always allowed, even on a link that's over its capacity.
  extra = kbps - call.request.kbps
  proof ledger.loads_add_up(call.path, call.request.kbps, extra)
  if extra > 0 and @find_obstacle(call.path, extra) is some(reason) {
    :no_room(shortage) = reason else never  // No call holds a link that's down.
    fail :no_room(shortage)
  }

  @ledger.change_bandwidth(id, kbps)
}

// Gives back what the call reserved. Returns false, and changes nothing, if it's already gone.
internal fn State.release(edit self, id: CallId) -> Bool {
  claim result == (old @ledger).calls.has(id) and not @ledger.calls.has(id)
  claim every other: CallId {
    other == id or @ledger.calls.get(other) == (old @ledger).calls.get(other)
  }

  claim if (old @ledger).calls.get(id) is some(call) {
    every link: Text {
      @ledger.reserved(link) == (old @ledger).reserved(link) - call.share(link)
    }
  } else {
    identical(self, old self)
  }

  @ledger.remove(id) is not none
}

// Takes in the service's list of all links. A link that it no longer lists counts as down, and so
// does one whose entry is odd.
internal fn State.review(edit self, listed: Listing, asked_at: Tick) {
  require asked_at <= @now

  // An odd entry counts as a report that its link is down, with the capacity that it had.
  spec odd =
    listed.odd.map(name => Report { name, capacity: (old @links).capacity(name), is_up: false })
  claim @has_heard(listed.reports + odd, asked_at, old self)

  // It's newer than every question that's still waiting, however long ago it was asked for.
  claim @listed_at > old @now

  // The links that it rules out are down, and it drops the calls on those and no others.
  claim every link: Text {
    if (old self).is_ruled_out(link, listed, asked_at) { not @links.is_up(link) }
  }

  claim every id, call in old @ledger.calls {
    @ledger.calls.has(id)
      == every link in call.path { not (old self).is_ruled_out(link, listed, asked_at) }
  }

  names = Set.of(listed.reports.map(report => report.name))

  // A link that has been reported since the question was asked may be newer than the list.
  unlisted =
    @links.names().filter(name => not names.has(name) and @links.is_quiet_since(name, asked_at))
  presumed_down = (listed.odd + unlisted).map(name => Report {
    name,
    capacity: @links.capacity(name),
    is_up: false,
  })

  reports = listed.reports + presumed_down
  prove every link: Text {
    if @is_ruled_out(link, listed, asked_at) and @links.is_up(link) {
      any report in reports { report.name == link and not report.is_up }
    }
  }

  @hear(reports, asked_at)
  @listed_at = @now
}

// Drops the calls that were there at `asked_at`, when the service was asked in vain. One that has
// been admitted since then has had a later answer, and so have all of them if a list has arrived.
internal fn State.lose_service(edit self, trouble: Trouble, asked_at: Tick) {
  // No call is hung up for want of an answer if a list arrived while that was awaited.
  claim if old @listed_at > asked_at { identical(self, old self) }

  claim if old @listed_at <= asked_at {
    every id: CallId {
      @ledger.calls.get(id) == if Int(id) <= asked_at { none } else { (old @ledger).calls.get(id) }
    }
  }

  claim every drop in @drops[(old @drops).size..] { drop.cause == :service_failed(trouble) }

  if @listed_at > asked_at { return }
  drop_calls(edit @ledger, edit @drops, (id, _) => if Int(id) <= asked_at {
    :service_failed(trouble)
  } else {
    none
  })
}

internal fn State.holds(self, id: CallId) -> Bool {
  claim result == @ledger.calls.has(id)

  @ledger.calls.has(id)
}

internal fn State.usage(self) -> List<LinkUse> {
  claim every row in result {
    row.is_up == @links.is_up(row.name)
      and row.capacity == @links.capacity(row.name)
      and row.reserved == @ledger.calls.values().sum(call => call.share(row.name))
      and row.headroom == if row.is_up { row.capacity - row.reserved } else { 0 }
  }

  claim every row in result {
    every priority: Priority {
      row.by_priority.of(priority)
        == @ledger.calls.values().sum(call => call.share_at(row.name, priority))
    }
  }

  claim result.all_distinct(row => row.name) and result.map(row => row.name) == @links.names()
  claim every link: Text {
    if @links.is_up(link) {
      any row in result { row.name == link }
    }
  }

  @links.names().map(name => LinkUse {
    name,
    is_up: @links.is_up(name),
    capacity: @links.capacity(name),
    reserved: @ledger.reserved(name),
    headroom: if @links.is_up(name) { @headroom(name) } else { 0 },
    by_priority: @ledger.by_priority(name),
  })
}

internal fn State.refusals(self) -> List<Refusal> {
  claim result == @refusals

  @refusals
}

internal fn State.take_refusals(edit self) -> List<Refusal> {
  claim result == old @refusals and identical(self, State { ..old self, refusals: [] })

  replace(edit @refusals, [])
}

// Returns the calls that have been dropped since this was last called.
internal fn State.take_drops(edit self) -> List<Drop> {
  claim result == old @drops and identical(self, State { ..old self, drops: [] })

  replace(edit @drops, [])
}

// Takes in one answer from the service, and drops the calls on any link that has gone down.
fn State.hear(edit self, reports: [Report], asked_at: Tick) {
  proved require asked_at <= @now
  claim @now == old @now + 1 and @refusals == old @refusals
  claim every id, call in @ledger.calls { (old @ledger).calls.get(id) == call }
  claim @drops_only_for(reports, old @ledger)
  claim if reports.all(report => report.is_up) {
    identical(@ledger, old @ledger) and @drops == old @drops
  }

  claim @has_heard(reports, asked_at, old self) and @links.differs_only_on(old @links, reports)

  has_link_failed = reports.any(report => not report.is_up and @links.is_up(report.name))
  @now += 1
  @links.hear_all(reports, asked_at, @now)

  if has_link_failed {
    drop_calls(
      edit @ledger,
      edit @drops,
      (_, call) => call.path
        .first_where(link => not @links.is_up(link))
        .map(link => Cause.link_down(link)),
    )
  }
}

// Frees each call for which there's a cause, and adds it to `drops`.
fn drop_calls(
  edit ledger: Ledger,
  edit drops: List<Drop>,
  cause_of: pure fn(CallId, Call) -> Cause?,
) {
  proved require every drop in drops { not ledger.calls.has(drop.id) }
  proved require drops.all_distinct(drop => drop.id)
  claim drops.all_distinct(drop => drop.id)
  claim every id, call in (old ledger).calls {
    ledger.calls.has(id) == (cause_of(id, call) is none)
  }

  claim every id, call in ledger.calls {
    (old ledger).calls.get(id) == call and cause_of(id, call) is none
  }

  dropped = ledger.calls.filter_map((id, call) => Drop {
    id,
    request: call.request,
    cause: try cause_of(id, call),
  })

  prove dropped.all_distinct(drop => drop.id)
  prove every drop in dropped { ledger.calls.has(drop.id) }
  ledger.remove_all(dropped.map(drop => drop.id))
  drops.append(dropped)
}

// What the link has left. Here and below, `lowest` is the lowest priority that counts, as if any
// calls below it were gone. If it's left out, every call counts.
fn State.headroom(self, link: Str, lowest: Priority = :low) -> Int {
  @links.capacity(link) - @ledger.reserved_from(link, lowest)
}

// Returns what stops a call at the first link of its path that couldn't carry it.
fn State.find_obstacle(self, path: [Text], kbps: Kbps, lowest: Priority = :low) -> Reason? {
  claim if result is some(reason) {
    @is_first_obstacle(reason, path, kbps, lowest)
  } else {
    @can_carry(path, kbps, lowest)
  }

  // What the call would use of each link so far, since a path may cross one twice.
  var planned = Map<Text, Amount>()
  for at, hop in path {
    invariant every link: Text { (planned.get(link) else 0) == load(path[..at], kbps, link) }
    invariant @can_carry(path[..at], kbps, lowest)

    if not @links.is_up(hop) { return :link_down(hop) }
    edit used = planned.get_or_insert(hop, 0)
    headroom = @headroom(hop, lowest) - used
    if headroom < kbps { return :no_room(Shortage { link: hop, headroom }) }
    used += kbps
  }

  none
}

// Whether each call that's gone from `before` crossed a link that these reports say is down.
spec fn State.drops_only_for(self, reports: [Report], before: Ledger) -> Bool {
  every id, call in before.calls {
    @ledger.calls.has(id)
      or any report in reports { not report.is_up and call.path.has(report.name) }
  }
}

// Whether the links' statuses are what they should be, after an answer with these reports. Its bad
// news is always believed, and so is the rest unless other news arrived while it was awaited.
spec fn State.has_heard(self, reports: [Report], asked_at: Tick, before: State) -> Bool {
  @links.keeps_news(before.links, asked_at) and every report in reports {
    @links.is_no_better_than(report)
      and @links.has_fresh(report, before.now)
      and if before.links.is_quiet_since(report.name, asked_at) {
        @links.is_as_in(reports, report.name)
      }
  }
}

// Whether the list says that the link is down, has an odd entry for it, or leaves it out although
// it's no newer than the list.
spec fn State.is_ruled_out(self, link: Text, listed: Listing, asked_at: Tick) -> Bool {
  if listed.odd.has(link) { return true }
  if any report in listed.reports { report.name == link } {
    any report in listed.reports { report.name == link and not report.is_up }
  } else {
    @links.is_quiet_since(link, asked_at)
  }
}

// Whether `cause` names a link of the path that's down, with none before it that is.
spec fn State.is_first_down(self, cause: Cause, path: [Text]) -> Bool {
  cause is :link_down(link) and not @links.is_up(link) and any at in 0..path.size {
    path[at] == link and every earlier in path[..at] { @links.is_up(earlier) }
  }
}

// Whether every link of the path is up, and would be within its capacity with the call on it and
// the calls below `lowest` gone.
spec fn State.can_carry(self, path: [Text], kbps: Int, lowest: Priority) -> Bool {
  every link in path {
    @links.is_up(link)
      and @ledger.reserved_from(link, lowest) + load(path, kbps, link) <= @links.capacity(link)
  }
}

// Whether the call could get as far as some link of its path, and `reason` says why it can't cross
// that one, even with the calls below `lowest` gone.
spec fn State.is_first_obstacle(
  self,
  reason: Reason,
  path: [Text],
  kbps: Int,
  lowest: Priority,
) -> Bool {
  any at in 0..path.size {
    @can_carry(path[..at], kbps, lowest) and match reason {
      :no_path | :service_failed(_) => false
      :link_down(link) => link == path[at] and not @links.is_up(link)
      :no_room(Shortage { link, headroom }) => link == path[at]
        and headroom < kbps
        and headroom
          == @links.capacity(link)
            - @ledger.reserved_from(link, lowest)
            - load(path[..at], kbps, link)
    }
  }
}

spec fn begins_with<T: Exact>(items: [T], start: [T]) -> Bool {
  start.size <= items.size and identical(items[..start.size], start)
}

// Several callers at once, while requests and answers are lost, held up and reordered.

import bandwidth { CallId, Drop, Priority, Request }
import cores
import grants
import sim
import tasks
import ./campus { try_change }
import ./faults { starting_at, unreliable }

with bandwidth

// Two paths that cross the same links in opposite orders, with room for two calls.
fn set_up_room_for_two() {
  grants.Site.set_link("wide", 1000)
  grants.Site.set_link("narrow", 250)
  grants.Site.set_path("0", "bo", ["wide", "narrow"])
  grants.Site.set_path("1", "bo", ["narrow", "wide"])
}

fn request(caller: Int, priority: Priority = :normal) -> Request {
  Request { name: "call {caller}", from: "{caller % 2}", to: "bo", kbps: 100, priority }
}

fn try_call(caller: Int) -> CallId? { try_with_priority(caller, :normal) }

fn try_with_priority(caller: Int, priority: Priority) -> CallId? {
  pending = bandwidth.reserve(request(caller, priority)) catch _ { return none }
  _ = tasks.sleep(10ms)
  pending.confirm() catch _ { none }
}

fn has_exactly(calls: Int) -> Bool { bandwidth.usage().all(link => link.reserved == 100 * calls) }

test "callers who race for the last room get exactly what there is" {
  set_up_room_for_two()
  ids = simulate(only: [], () => tasks.map_index(4, try_call)).filter_map(id => id)
  expect ids.size == 2 and has_exactly(2)
  expect bandwidth.refusals().map(refusal => "{refusal.reason}")
    == List.filled(2, "link narrow has 50 kbps of headroom")
}

test "however callers race for a full link, the highest two end up with it" {
  set_up_room_for_two()
  lows = [bandwidth.admit(request(0, :low)), bandwidth.admit(request(1, :low))]
  priorities: List<Priority> = [:low, :normal, :high, :emergency]
  ids = simulate(
    only: [],
    () => tasks.map_index(4, caller => try_with_priority(caller, priorities[caller])),
  )

  expect ids.map(id => id is some(call) and bandwidth.holds(call)) == [false, false, true, true]
  expect has_exactly(2)

  // The normal call was either refused or bumped, and nobody was told twice.
  drops = bandwidth.take_drops()
  lost = drops.map(drop => drop.request) + bandwidth.refusals().map(refusal => refusal.request)
  expect lost.map(each => each.priority).sorted_by(each => Int(each)) == [:low, :low, :low, :normal]
  expect lows.all(id => drops.any(drop => drop.id == id and drop.cause is :bumped(_)))
}

test "of the cores whose calls grow into the last room at once, only one gets it" {
  set_up_room_for_two()
  ids = [bandwidth.admit(request(0)), bandwidth.admit(request(1))]
  made = simulate(only: [], () => cores.map(ids, id => try_change(id, 150) == "made"))
  expect made.count(is_made => is_made) == 1 and ids.all(bandwidth.holds)
  expect bandwidth.usage().all(link => link.reserved == 250)
}

test "a change that races with an admission and a release leaves nothing behind" {
  set_up_room_for_two()
  first = bandwidth.admit(request(0))
  (_, second, is_freed) = simulate(
    only: [],
    () => tasks.all(
      () => try_change(first, 200),
      () => try_call(1),
      () => bandwidth.release(first),
    ),
  )

  expect is_freed and not bandwidth.holds(first) and has_exactly(if second is none { 0 } else { 1 })
}

test "of the cores that release one call at once, only one frees it" {
  set_up_room_for_two()
  id = bandwidth.admit(request(0))
  _ = bandwidth.admit(request(1))
  freed = simulate(only: [], () => cores.map([id, id, id], each => bandwidth.release(each)))
  expect freed.count(is_freed => is_freed) == 1 and has_exactly(1)
}

test "of the tasks that ask for drops at once, just one is told of each" {
  set_up_room_for_two()
  ids = [bandwidth.admit(request(0)), bandwidth.admit(request(1))]
  if each(true, false) { grants.Site.take_down("narrow") } else { grants.Site.fail_after(0) }
  drops = simulate(only: [], () => tasks.map_index(3, task => if task == 0 {
    bandwidth.take_drops()
  } else {
    bandwidth.refresh()
  }))

  told = drops.flat_map(list => list.map(drop => drop.id))
  expect told.size == 2 and Set.of(told) == Set.of(ids) and has_exactly(0)
}

test "whatever fails, each call is either held in full or reported as dropped" {
  set_up_room_for_two()
  first = bandwidth.admit(request(0))
  (later, drops, _) = simulate(
    () => tasks.all(
      () => tasks.map_index(
        3,
        caller => tasks.limit_waits(sim.one_of([1m, 5ms]), () => try_call(caller)),
      ),
      () => bandwidth.refresh() catch _ { [] },
      () => match Sim.below(3) {
        0 => grants.Site.take_down("narrow")
        1 => grants.Site.fail_after(1, :hang_up)
        else => {}
      },
    )
  )

  told = (drops + bandwidth.take_drops()).map(drop => drop.id)
  ids = [first].list() + later.filter_map(id => id)
  expect ids.all(id => told.count(each => each == id) == if bandwidth.holds(id) { 0 } else { 1 })

  held = ids.filter(bandwidth.holds)
  expect held.size <= 2 and has_exactly(held.size)
  for id in ids { bandwidth.release(id) }
  expect has_exactly(0)
}

// Calls `overtake` while the answer to a caller is on its way, and returns what each of them did.
fn during_slow_call<T: Owned, E>(
  caller: Int,
  priority: Priority,
  overtake: fn() -> T fails E,
) -> (CallId?, T) {
  tasks.all(
    () => with grants.Site = unreliable([:slow_answer(1s)]) { try_with_priority(caller, priority) },
    () => starting_at(500ms, overtake),
  )
}

// The same, for the answer to a refresh.
fn during_slow_refresh<T: Owned>(overtake: fn() -> T) -> (List<Drop>, T) {
  tasks.all(
    () => with grants.Site = unreliable([:slow_answer(1s)]) { bandwidth.refresh() },
    () => starting_at(500ms, overtake),
  )
}

test "a slow answer doesn't admit a call onto a link that has since gone down or shrunk" {
  set_up_room_for_two()
  is_down = each(true, false)
  (id, _) = during_slow_call(0, :normal, () => {
    if is_down { grants.Site.take_down("narrow") } else { grants.Site.set_link("narrow", 99) }
    bandwidth.refresh()
  })

  expect id is none and has_exactly(0)
  expect bandwidth.refusals().map(refusal => "{refusal.reason}")
    == [if is_down { "link narrow is down" } else { "link narrow has 99 kbps of headroom" }]
}

test "a call bumps those that are held when its answer arrives" {
  set_up_room_for_two()
  ended = bandwidth.admit(request(0, :low))
  kept = bandwidth.admit(request(1))
  (urgent, later) = during_slow_call(2, :emergency, () => {
    bandwidth.release(ended)
    bandwidth.admit(request(3))
  })

  drops = bandwidth.take_drops()
  expect drops.map(drop => drop.id) == [later] and bandwidth.holds(kept) and has_exactly(2)
  expect drops[0].cause is :bumped(bump) and urgent == bump.id and bump.link == "narrow"
}

test "an admission counts a change that was made while its answer was awaited" {
  set_up_room_for_two()
  first = bandwidth.admit(request(0))
  (second, is_made) = during_slow_call(1, :normal, () => try_change(first, 200) == "made")

  expect is_made and second is none and has_exactly(2)
}

test "a slow list of links doesn't undo newer bad news" {
  set_up_room_for_two()
  is_down = each(true, false)
  (_, id) = during_slow_refresh(() => {
    if is_down { grants.Site.take_down("narrow") } else { grants.Site.set_link("narrow", 99) }
    try_call(0)
  })

  expect id is none
  expect bandwidth.usage().map(link => (link.is_up, link.capacity))
    == [(true, 1000), if is_down { (false, 250) } else { (true, 99) }]
}

test "a link that's first reported while a refresh waits isn't taken to be down" {
  set_up_room_for_two()
  (drops, id) = during_slow_refresh(() => {
    grants.Site.set_link("new", 100)
    grants.Site.set_path("0", "bo", ["new"])
    try_call(0)
  })

  expect drops.is_empty() and id is some(call) and bandwidth.holds(call)
  expect bandwidth.usage().all(link => link.is_up)
}

test "an unanswered refresh spares the call that was admitted while it waited" {
  set_up_room_for_two()
  earlier = bandwidth.admit(request(0))
  grants.Site.fail_after(0, :hang_up)
  (drops, later) = during_slow_refresh(() => {
    grants.Site.fail_after(1, :hang_up)
    try_call(1)
  })

  expect drops.map(drop => drop.id) == [earlier]
  expect later is some(call) and bandwidth.holds(call) and has_exactly(1)
}

test "an unanswered refresh doesn't spare a call that was changed while it waited" {
  set_up_room_for_two()
  id = bandwidth.admit(request(0))
  grants.Site.fail_after(0, :hang_up)
  (drops, is_made) = during_slow_refresh(() => try_change(id, 64) == "made")
  expect is_made and drops.map(drop => (drop.id, drop.request.kbps)) == [(id, 64)]
  expect has_exactly(0)
}

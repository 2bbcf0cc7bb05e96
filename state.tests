fn up(name: Str, capacity: Amount) -> Report { Report { name, capacity, is_up: true } }

fn down(name: Str) -> Report { Report { name, capacity: 1000, is_up: false } }

fn State.try_call(edit self, kbps: Kbps, path: [Report]) -> CallId {
  @admit(Request { name: "call", from: "ann", to: "bo", kbps }, path, @now)
}

fn State.headrooms(self) -> List<Int> { @usage().map(link => link.headroom) }

fn no_room(link: Str, headroom: Int) -> Reason { :no_room(Shortage { link, headroom }) }

fn State.reasons(self) -> List<Reason> { @refusals().map(refusal => refusal.reason) }

test "a link can be filled exactly, and no further" {
  var state = State.new()
  path = [up("a", 1000), up("b", 100)]
  _ = state.try_call(100, path)
  expect state.try_call(1, path) fails Refusal { .. }
  expect state.headrooms() == [900, 0]
}

test "a refused call holds nothing, and the first link that lacked room is recorded" {
  var state = State.new()
  expect state.try_call(500, [up("a", 1000), up("b", 400), up("c", 10), down("d")]) fails Refusal {
    ..,
  }

  expect state.try_call(500, [up("a", 1000), down("d"), up("c", 10)]) fails Refusal { .. }
  expect state.headrooms() == [1000, 400, 10, 0]
  expect state.reasons() == [no_room("b", 400), :link_down("d")]

  expect state.take_refusals().map(refusal => "{refusal}") == [
    "refused call (ann to bo, 500 kbps): link b has 400 kbps of headroom",
    "refused call (ann to bo, 500 kbps): link d is down",
  ]

  expect state.refusals().is_empty()
}

test "after a capacity is lowered below its use, calls are refused until the use falls" {
  var state = State.new()
  first = state.try_call(400, [up("a", 1000)])
  second = state.try_call(400, [up("a", 1000)])

  expect state.try_call(1, [up("a", 500)]) fails Refusal { .. }
  expect state.reasons() == [no_room("a", -300)]
  expect state.holds(first) and state.holds(second)

  expect state.release(first)
  _ = state.try_call(100, [up("a", 500)])
  expect state.headrooms() == [0]
}

test "a second release doesn't free the call that came next" {
  var state = State.new()
  first = state.try_call(100, [up("a", 100)])
  expect state.release(first)
  second = state.try_call(100, [up("a", 100)])
  expect not state.release(first)
  expect state.holds(second) and state.headrooms() == [0]
}

test "a path that crosses a link twice needs room for both, by the worse report" {
  var state = State.new()
  expect state.try_call(60, [up("a", 100), up("b", 100), up("a", 900)]) fails Refusal { .. }
  expect state.reasons() == [no_room("a", 40)]
  _ = state.try_call(50, [up("a", 100), up("b", 100), up("a", 100)])
  expect state.headrooms() == [0, 50]
}

test "the largest numbers don't overflow" {
  var state = State.new()
  most = Int.max_value()
  expect state.try_call(most, [up("a", most), up("a", most)]) fails Refusal { .. }
  _ = state.try_call(most, [up("a", most)])
  expect state.try_call(most, [up("a", 0)]) fails Refusal { .. }
  expect state.reasons() == [no_room("a", 0), no_room("a", -most)]
}

test "news of a link that's down drops the calls that cross it, on all of their links" {
  var state = State.new()
  crossing = state.try_call(100, [up("a", 1000), up("b", 1000)])
  elsewhere = state.try_call(30, [up("a", 1000), up("c", 1000)])

  expect state.try_call(1, [down("b")]) fails Refusal { .. }
  expect state.holds(elsewhere) and state.headrooms() == [970, 0, 970]

  drops = state.take_drops()
  expect drops.map(drop => drop.id) == [crossing]
  expect "{drops[0]}" == "dropped call (ann to bo, 100 kbps): link b is down"
  expect state.take_drops().is_empty()
}

test "a drop names the first link that's down on the call's own path" {
  var state = State.new()
  eastward = state.try_call(1, [up("a", 10), up("b", 10), up("c", 10), up("d", 10)])
  westward = state.try_call(1, [up("d", 10), up("c", 10), up("b", 10), up("a", 10)])

  state.review(Listing { reports: [up("a", 10), down("c"), down("b"), up("d", 10)] }, state.now())
  expect Map.of(state.take_drops(), drop => (drop.id, drop.cause))
    == Map.of_pairs([(eastward, Cause.link_down("b")), (westward, :link_down("c"))])
}

test "releasing a dropped call changes nothing, even after its link is back and full" {
  var state = State.new()
  dropped = state.try_call(100, [up("a", 100)])
  expect state.try_call(1, [down("a")]) fails Refusal { .. }
  _ = state.try_call(100, [up("a", 100)])

  expect not state.release(dropped)
  expect state.headrooms() == [0]
}

test "a link that's no longer listed is down, unless it may be newer than the list" {
  var state = State.new()
  stale = state.try_call(10, [up("old", 100)])
  asked_at = state.now()
  fresh = state.try_call(10, [up("new", 100)])

  state.review(Listing { reports: [up("other", 5)] }, asked_at)
  expect not state.holds(stale) and state.holds(fresh)
  expect state.usage().map(link => (link.is_up, link.capacity))
    == [(false, 100), (true, 100), (true, 5)]
}

test "an odd entry takes its link down, even if that was reported while the list was awaited" {
  var state = State.new()
  asked_at = state.now()
  id = state.try_call(10, [up("new", 100)])

  state.review(Listing { reports: [up("other", 5)], odd: ["new"] }, asked_at)
  expect not state.holds(id)
  expect state.usage().map(link => (link.is_up, link.capacity)) == [(false, 100), (true, 5)]
}

test "an unanswered question doesn't drop a call that was admitted in the meantime" {
  var state = State.new()
  earlier = state.try_call(10, [up("a", 100)])
  asked_at = state.now()
  _ = state.try_call(30, [up("a", 100)])

  state.lose_service(:no_answer("timed out"), asked_at)
  expect state.take_drops().map(drop => drop.id) == [earlier]
  expect state.headrooms() == [70]
}

// Priorities and bumping, through what a controller sees.

import bandwidth { Bump, ByPriority, Cause, Drop, Gone, Priority, Refusal, Request }
import grants
import ./campus {
  by_priority, causes, headrooms, over, place, set_up_empty_links, set_up_two_calls,
}

with bandwidth

fn why_refused(path: Str, name: Str, kbps: Int, priority: Priority = :normal) -> Text {
  _ = place(path, name, kbps, priority) catch refusal { return "{refusal.reason}" }
  "admitted"
}

// Takes the drops, and returns each as the bumped call, the link and the call that it made way for.
fn take_bumps() -> List<Text> {
  bumps = bandwidth.take_drops().map(drop => match drop.cause {
    :bumped(bump) => "{drop.request.name} off {bump.link} for {bump.request.name}"
    :link_down(_) | :service_failed(_) => "{drop}"
  })

  bumps.sorted()
}

test "a call is normal unless it says otherwise" {
  expect Request { name: "X", from: "ann", to: "bo", kbps: 1 }.priority == :normal
}

test "the service isn't told of a call's priority" {
  set_up_empty_links()
  for priority in Priority.all { _ = place("a", "X", 1, priority) }
  expect grants.Site.send.calls.map(sent => sent.args.path) == List.filled(4, "/path?from=X&to=bo")
}

test "a refusal or a drop shows any priority but normal" {
  set_up_empty_links()
  (priority, shown) = each(
    (Priority.low, ", low priority"),
    (Priority.normal, ""),
    (Priority.high, ", high priority"),
    (Priority.emergency, ", emergency priority"),
  )

  _ = place("a", "X", 600, priority)
  expect place("a", "Y", 600, priority) fails Refusal { .. }
  expect bandwidth.refusals().map(refusal => "{refusal}")
    == ["refused Y (Y to bo, 600 kbps{shown}): link a has 400 kbps of headroom"]

  grants.Site.take_down("a")
  expect bandwidth.refresh().map(drop => "{drop}")
    == ["dropped X (X to bo, 600 kbps{shown}): link a is down"]
}

test "each link shows how much each priority has reserved" {
  set_up_empty_links()
  _ = place("a b", "L", 1, :low)
  _ = place("a", "X", 20)
  high = place("a b a", "H", 150, :high)
  _ = place("a", "E", 400, :emergency)
  expect by_priority() == [
    ByPriority { low: 1, normal: 20, high: 300, emergency: 400 },
    ByPriority { low: 1, high: 150 },
  ]

  expect bandwidth.usage().map(link => link.reserved) == [721, 151]

  bandwidth.release(high)
  expect by_priority() == [ByPriority { low: 1, normal: 20, emergency: 400 }, ByPriority { low: 1 }]
}

test "an emergency bumps the newest call from a full link, which stays gone" {
  set_up_empty_links()
  _ = [place("a", "X", 400), place("a", "Y", 400)]
  z = place("a", "Z", 200)
  expect why_refused("a", "N", 100) == "link a has 0 kbps of headroom"

  request = over("a", "E", 100, :emergency)
  e = bandwidth.admit(request)
  drops = bandwidth.take_drops()
  cause = Bump { id: e, request, link: "a" }
  expect drops == [Drop { id: z, request: over("a", "Z", 200), cause: :bumped(cause) }]
  expect "{drops[0]}"
    == "dropped Z (Z to bo, 200 kbps): "
      + "bumped from link a by E (E to bo, 100 kbps, emergency priority)"
  expect bandwidth.take_drops().is_empty()

  usage = bandwidth.usage()
  expect by_priority() == [ByPriority { normal: 800, emergency: 100 }] and headrooms() == [100]
  expect not bandwidth.release(z) and bandwidth.usage() == usage

  expect bandwidth.release(e) and headrooms() == [200]
  expect bandwidth.refresh().is_empty() and not bandwidth.holds(z)
}

test "a call stays if it fits, although an older one was bumped" {
  set_up_empty_links()
  ids = [place("a", "X", 300), place("a", "Y", 600), place("a", "Z", 100)]
  _ = place("a", "E", 500, :emergency)
  expect take_bumps() == ["Y off a for E"]
  expect ids.map(bandwidth.holds) == [true, false, true] and headrooms() == [100]
}

test "the lowest priority goes first, and equals never bump each other" {
  set_up_empty_links()
  _ = [place("a", "L", 300, :low), place("a", "X", 400)]
  h = place("a", "H", 300, :high)
  e = place("a", "E", 200, :emergency)
  expect take_bumps() == ["L off a for E"]
  f = place("a", "F", 400, :emergency)
  expect take_bumps() == ["X off a for F"]

  expect why_refused("a", "G", 200, :high) == "link a has 100 kbps of headroom"
  expect [h, e, f].all(bandwidth.holds) and take_bumps().is_empty()
}

test "a refused call bumps nobody, and is told what the link would have had for it" {
  set_up_empty_links()
  ids = [place("a", "X", 1000), place("b", "E", 700, :emergency), place("b", "Y", 300)]
  expect why_refused("a b", "F", 400, :emergency) == "link b has 300 kbps of headroom"
  expect ids.all(bandwidth.holds) and take_bumps().is_empty() and headrooms() == [0, 0]
}

test "a bumped call frees all of its path, and its drop goes by the order of its own" {
  set_up_empty_links()
  _ = [place("a", "X", 500), place("b", "Y", 500), place("c b a", "Z", 500)]
  _ = place("a b", "E", 300, :emergency)
  expect take_bumps() == ["Z off b for E"] and headrooms() == [200, 200, 1000]
}

test "a call brings its own links within a lowered capacity, and no others" {
  set_up_empty_links()
  x = place("a b", "X", 400)
  _ = [place("a", "Y", 400), place("a", "Z", 200)]
  grants.Site.set_link("a", 500)
  grants.Site.set_link("b", 100)
  expect bandwidth.refresh().is_empty()

  _ = place("a", "E", 100, :emergency)
  expect take_bumps() == ["Y off a for E", "Z off a for E"]
  expect bandwidth.holds(x) and headrooms() == [0, -300, 1000]
}

test "a ringing call bumps at once, and can be bumped" {
  set_up_empty_links()
  _ = place("a", "X", 500)
  y = bandwidth.reserve(over("a b a", "Y", 250))
  h = bandwidth.reserve(over("a", "H", 100, :high)) catch refusal {
    y.release()
    fail refusal
  }

  bumps = take_bumps()
  confirmed = some(y.confirm()) catch Gone(_) { none }
  h.release()
  expect bumps == ["Y off a for H"] and confirmed is none and headrooms() == [500, 1000]
}

test "no priority saves a call from a link that's down or a service that has failed" {
  set_up_empty_links()
  x = place("a", "X", 900)
  grants.Site.take_down("b")
  expect why_refused("a b", "E", 200, :emergency) == "link b is down" and bandwidth.holds(x)
  f = place("a", "F", 100, :emergency)
  expect take_bumps().is_empty()

  grants.Site.fail_after(0, :server_error)
  drops = bandwidth.refresh()
  expect drops.size == 2 and Set.of(drops.map(drop => drop.id)) == Set.of([x, f])
  expect drops.all(drop => drop.cause == :service_failed(:bad_answer("status 503")))
}

test "a drop names a link that was only filled by a call that was considered later" {
  set_up_empty_links()
  _ = [place("a b", "X", 500), place("a", "Y", 300), place("b", "H", 400, :high)]
  _ = place("a b", "E", 300, :emergency)
  expect take_bumps() == ["X off a for E"] and headrooms() == [400, 300]
}

test "a link that's crossed twice counts twice, for either call" {
  set_up_empty_links()
  _ = [place("a", "X", 400), place("b", "Y", 700), place("a b a", "Z", 300)]
  _ = place("b a", "E", 100, :emergency)
  expect take_bumps() == ["Z off a for E"]

  expect why_refused("a a", "H", 451, :high) == "link a has 449 kbps of headroom"
  _ = place("a a", "H", 251, :high)
  expect take_bumps() == ["X off a for H"] and headrooms() == [398, 200]
}

test "the newest call is the one to go, however others have come and gone" {
  set_up_empty_links()
  first = place("a", "W", 250)
  _ = [place("a", "X", 250), place("a", "Y", 250), place("a", "Z", 250)]
  bandwidth.release(first)
  _ = place("a", "E", 500, :emergency)
  expect take_bumps() == ["Z off a for E"]
}

test "the calls that were dropped with a link count for nothing in a bump once it's back" {
  (x, _) = set_up_two_calls()
  p = place("a", "P", 900, :low)
  grants.Site.take_down("a")
  expect causes(bandwidth.refresh()) == Map.of([x, p], id => (id, Cause.link_down("a")))

  grants.Site.bring_up("a")
  _ = place("a", "R", 600)
  _ = place("a", "S", 400)
  _ = place("a", "E", 300, :emergency)
  expect take_bumps() == ["S off a for E"] and headrooms() == [100, 900]
}

test "the largest calls can bump and be bumped" {
  most = Int.max_value()
  grants.Site.set_link("a", most)
  _ = [place("a a", "L", most / 2, :low), place("a", "X", 1)]
  _ = place("a", "H", most, :high)
  expect take_bumps() == ["L off a for H", "X off a for H"] and headrooms() == [0]
  expect why_refused("a a", "E", most, :emergency) == "link a has 0 kbps of headroom"
}

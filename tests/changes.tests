// Changing a call's bandwidth, through what a controller sees.

import bandwidth { ByPriority, Drop, Refusal, Shortage }
import grants
import ./campus {
  by_priority, headrooms, over, place, set_up_empty_links, set_up_two_calls, try_change,
}

with bandwidth

test "a call is changed on each of its links without asking the service, and keeps its id" {
  set_up_empty_links()
  x = place("a b", "X", 64)
  bandwidth.change_bandwidth(x, 600)
  expect grants.Site.send.calls.size == 1
  expect by_priority() == List.filled(2, ByPriority { normal: 600 }) and headrooms() == [400, 400]

  expect bandwidth.release(x) and headrooms() == [1000, 1000]
  expect bandwidth.change_bandwidth(x, 64) fails :gone
  expect not bandwidth.holds(x) and headrooms() == [1000, 1000]
}

test "what a call gives up is free for others" {
  set_up_empty_links()
  x = place("a", "X", 900)
  expect place("a", "Y", 500) fails Refusal { .. }
  bandwidth.change_bandwidth(x, 64)
  _ = place("a", "Y", 500)
  expect headrooms() == [436]
}

test "a change counts on each crossing, at the call's priority, and can be repeated" {
  set_up_empty_links()
  x = place("a b a", "X", 100, :high)
  for _ in 0..2 {
    bandwidth.change_bandwidth(x, 300)
    expect by_priority() == [ByPriority { high: 600 }, ByPriority { high: 300 }]
    expect headrooms() == [400, 700]
  }
}

test "a changed call keeps its place in the order of admission" {
  set_up_empty_links()
  x = place("a", "X", 200)
  y = place("a", "Y", 400)
  bandwidth.change_bandwidth(x, 500)
  _ = place("a", "E", 300, :emergency)
  expect bandwidth.take_drops().map(drop => drop.id) == [y]
  expect bandwidth.holds(x) and headrooms() == [200]
}

test "a call that got in by bumping can be changed, and then bumped in its turn" {
  (x, _) = set_up_two_calls()
  l = place("a", "L", 900, :low)
  n = place("a", "N", 500)
  expect bandwidth.take_drops().map(drop => drop.id) == [l]

  m = place("a", "M", 300)
  expect try_change(n, 600) == "made" and headrooms() == [0, 900]
  _ = place("a", "H", 400, :high)
  expect bandwidth.take_drops().map(drop => drop.id) == [n]
  expect [x, m].all(bandwidth.holds) and headrooms() == [200, 900]
}

test "a call can shrink on a link that stays over its capacity" {
  set_up_empty_links()
  x = place("a", "X", 500)
  y = place("a", "Y", 400)
  grants.Site.set_link("a", 500)
  expect bandwidth.refresh().is_empty()

  bandwidth.change_bandwidth(x, 300)
  expect headrooms()[0] == -200
  bandwidth.change_bandwidth(y, 64)
  expect headrooms()[0] == 136
  expect [x, y].all(bandwidth.holds) and bandwidth.take_drops().is_empty()
}

test "a ringing call can be changed, and its drop shows the new amount" {
  set_up_empty_links()
  ringing = bandwidth.reserve(over("a", "X", 500))
  answer = try_change(ringing.id, 64)
  x = ringing.confirm()
  expect answer == "made" and headrooms() == [936]

  grants.Site.take_down("a")
  drops = bandwidth.refresh()
  expect drops == [Drop { id: x, request: over("a", "X", 64), cause: :link_down("a") }]
  expect "{drops[0]}" == "dropped X (X to bo, 64 kbps): link a is down"

  expect try_change(x, 100) == "the call is gone"
  expect bandwidth.usage().all(link => link.reserved == 0)
}

test "a changed call keeps its path, although the service has rerouted it" {
  set_up_empty_links()
  x = place("a", "X", 100)
  grants.Site.set_path("X", "bo", ["c"])
  bandwidth.change_bandwidth(x, 400)
  expect headrooms() == [600]
  expect bandwidth.refresh().is_empty() and headrooms() == [600, 1000, 1000]
}

test "a call can grow until a link is full, and a change past that alters nothing" {
  set_up_empty_links()
  x = place("a b c", "X", 100)
  _ = [place("b", "Y", 400), place("c", "Z", 450)]
  usage = bandwidth.usage()
  expect bandwidth.change_bandwidth(x, 601) fails :no_room(Shortage { link: "b", headroom: 500 })
  expect try_change(x, 551) == "link c has 450 kbps of headroom"
  expect bandwidth.holds(x) and bandwidth.usage() == usage and bandwidth.refusals().is_empty()

  bandwidth.change_bandwidth(x, 550)
  expect headrooms() == [450, 50, 0]
}

test "a call that crosses a link twice needs room to grow twice" {
  set_up_empty_links()
  x = place("a b a", "X", 100)
  expect try_change(x, 501) == "link a has 399 kbps of headroom" and headrooms() == [800, 900]
  expect try_change(x, 500) == "made" and headrooms() == [0, 500]
}

test "not even an emergency bumps a call in order to grow" {
  set_up_empty_links()
  ids = [place("a", "L", 900, :low), place("a", "E", 64, :emergency)]
  expect try_change(ids[1], 500) == "link a has 36 kbps of headroom"
  expect ids.all(bandwidth.holds) and bandwidth.take_drops().is_empty() and headrooms() == [36]
}

test "on a link that's over its capacity, a call can keep its amount but not grow" {
  set_up_empty_links()
  x = place("a", "X", 900)
  grants.Site.set_link("a", 500)
  expect bandwidth.refresh().is_empty()

  expect [900, 901, 600, 601].map(kbps => try_change(x, kbps))
    == ["made", "link a has -400 kbps of headroom", "made", "link a has -100 kbps of headroom"]
}

test "a call is bumped by its new amount, and no change brings it back" {
  set_up_empty_links()
  x = place("a", "X", 100)
  bandwidth.change_bandwidth(x, 800)
  _ = place("a", "E", 300, :emergency)
  expect try_change(x, each(64, 800)) == "the call is gone" and headrooms() == [700]
  expect bandwidth.take_drops().map(drop => drop.request) == [over("a", "X", 800)]
}

test "a change to the largest amount doesn't overflow" {
  most = Int.max_value()
  grants.Site.set_link("a", most)
  x = place("a a", "X", 1)
  expect try_change(x, most) == "link a has {most - 2} kbps of headroom"
  expect try_change(x, most / 2 + 1) == "link a has {most / 2 - 1} kbps of headroom"
  expect try_change(x, most / 2) == "made" and headrooms() == [1]
  expect try_change(place("", "Y", 1), most) == "made" and headrooms() == [1]
}

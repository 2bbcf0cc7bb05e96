// Priorities and bumping, through what a controller sees.

import bandwidth { ByPriority, CallId, Priority, Request }
import grants

with bandwidth

fn set_up_links() {
  for link in ["a", "b", "c"] { grants.Site.set_link(link, 1000) }
}

// A request that the service will route over `path`, which is the links' names with spaces between.
fn over(path: Str, name: Str, kbps: Int, priority: Priority = :normal) -> Request {
  grants.Site.set_path(name, "bo", path.words().map(link => "{link}"))
  Request { name, from: name, to: "bo", kbps, priority }
}

fn place(path: Str, name: Str, kbps: Int, priority: Priority = :normal) -> CallId {
  bandwidth.admit(over(path, name, kbps, priority))
}

fn by_priority() -> List<ByPriority> { bandwidth.usage().map(link => link.by_priority) }

test "a call is normal unless it says otherwise" {
  expect Request { name: "X", from: "ann", to: "bo", kbps: 1 }.priority == :normal
}

test "the service isn't told of a call's priority" {
  set_up_links()
  for priority in Priority.all { _ = place("a", "X", 1, priority) }
  expect grants.Site.send.calls.map(sent => sent.args.path) == List.filled(4, "/path?from=X&to=bo")
}

test "a refusal or a drop shows any priority but normal" {
  set_up_links()
  (priority, shown) = each(
    (Priority.low, ", low priority"),
    (Priority.normal, ""),
    (Priority.high, ", high priority"),
    (Priority.emergency, ", emergency priority"),
  )

  _ = place("a", "X", 600, priority)
  expect place("a", "Y", 600, priority) fails bandwidth.Refusal { .. }
  expect bandwidth.refusals().map(refusal => "{refusal}")
    == ["refused Y (Y to bo, 600 kbps{shown}): link a has 400 kbps of headroom"]

  grants.Site.take_down("a")
  expect bandwidth.refresh().map(drop => "{drop}")
    == ["dropped X (X to bo, 600 kbps{shown}): link a is down"]
}

test "each link shows how much each priority has reserved" {
  set_up_links()
  _ = place("a b", "L", 1, :low)
  _ = place("a", "X", 20)
  high = place("a b a", "H", 150, :high)
  _ = place("a", "E", 400, :emergency)
  expect by_priority() == [
    ByPriority { low: 1, normal: 20, high: 300, emergency: 400 },
    ByPriority { low: 1, high: 150 },
  ]

  expect bandwidth.usage().map(link => link.reserved) == [721, 151]

  bandwidth.release(high)
  expect by_priority() == [ByPriority { low: 1, normal: 20, emergency: 400 }, ByPriority { low: 1 }]
}

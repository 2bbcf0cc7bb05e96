// Helpers that set up the fake service, place calls and read what a controller sees.

import bandwidth { ByPriority, CallId, Cause, Drop, Priority, Request }
import grants
import sim

with bandwidth

// Links a, b and c have 1000 kbps each.
pub fn set_up_empty_links() {
  for link in ["a", "b", "c"] { grants.Site.set_link(link, 1000) }
}

// Links a and b have 1000 kbps each. Returns X, which holds 100 on a, and Y, which holds 100 on b.
// No timer fires late from here on, so a test can expect exact times.
pub fn set_up_two_calls() -> (CallId, CallId) {
  sim.set_max_delay(0ms)
  for link in ["a", "b"] { grants.Site.set_link(link, 1000) }
  (place("a", "X", 100), place("b", "Y", 100))
}

// A request that the service will route over `path`, which is the links' names with spaces between.
// This talks to the fake service, so call it outside any `with grants.Site` of the test's own.
pub fn over(path: Str, name: Str, kbps: Int, priority: Priority = :normal) -> Request {
  grants.Site.set_path(name, "bo", path.words().map(link => "{link}"))
  Request { name, from: name, to: "bo", kbps, priority }
}

pub fn place(path: Str, name: Str, kbps: Int, priority: Priority = :normal) -> CallId {
  bandwidth.admit(over(path, name, kbps, priority))
}

// Returns "made", or why the change wasn't.
pub fn try_change(id: CallId, kbps: Int) -> Text {
  bandwidth.change_bandwidth(id, kbps) catch why { return "{why}" }
  "made"
}

pub fn by_priority() -> List<ByPriority> { bandwidth.usage().map(link => link.by_priority) }

pub fn headrooms() -> List<Int> { bandwidth.usage().map(link => link.headroom) }

// Drops come in no particular order, so tests compare them as a Map.
pub fn causes(drops: [Drop]) -> Map<CallId, Cause> {
  by_call = Map.of(drops, drop => (drop.id, drop.cause))
  expect by_call.size == drops.size
  by_call
}

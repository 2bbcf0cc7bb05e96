// A controller that refreshes on a timer, so that its refreshes overlap.

import bandwidth { CallId, Drop, Request }
import grants
import sim
import tasks
import web

with bandwidth

const no_answer = bandwidth.Cause.service_failed(:no_answer("no response in time"))

// Links a and b have 1000 kbps each. Returns a call on each of them.
fn set_up_campus() -> (CallId, CallId) {
  sim.set_max_delay(0ms)
  for link in ["a", "b"] {
    grants.Site.set_link(link, 1000)
    grants.Site.set_path(link, "bo", [link])
  }

  (admit("a", 100), admit("b", 100))
}

fn admit(link: Str, kbps: bandwidth.Kbps) -> CallId {
  bandwidth.admit(Request { name: "call", from: link, to: "bo", kbps })
}

fn headrooms() -> List<Int> { bandwidth.usage().map(link => link.headroom) }

fn causes(drops: [Drop]) -> Map<CallId, bandwidth.Cause> {
  Map.of(drops, drop => (drop.id, drop.cause))
}

fn starting_at<T: Owned, E>(time: Duration, act: fn() -> T fails E) -> T fails E {
  _ = tasks.sleep(time)
  act()
}

// Loses every request.
type Lost {}

Lost is grants.Site {
  fn send(self, _service: Str, _path: Str, request: web.Request) -> grants.Site.send {
    _ = tasks.sleep(request.timeout else forever)
    :ok(:timed_out)
  }
}

// It ends after 6.2s.
fn lost_refresh() -> List<Drop> {
  with grants.Site = Lost {} { bandwidth.refresh() }
}

test "a lost refresh drops nothing if another got a list while it waited" {
  (x, y) = set_up_campus()
  (lost, answered) = tasks.all(lost_refresh, () => starting_at(5s, () => bandwidth.refresh()))

  expect lost.is_empty() and answered.is_empty()
  expect bandwidth.holds(x) and bandwidth.holds(y) and headrooms() == [900, 900]
}

test "a list that overtakes a lost refresh only drops the calls on links that are down" {
  (x, y) = set_up_campus()
  grants.Site.take_down("a")
  (lost, answered) = tasks.all(lost_refresh, () => starting_at(5s, () => bandwidth.refresh()))

  expect causes(answered) == Map.of_pairs([(x, bandwidth.Cause.link_down("a"))])
  expect lost.is_empty() and bandwidth.holds(y)
}

test "a lost refresh that a list overtook still returns the drops that are waiting" {
  (x, y) = set_up_campus()
  (lost, _) = tasks.all(lost_refresh, () => starting_at(5s, () => {
    expect bandwidth.refresh().is_empty()
    grants.Site.take_down("a")
    expect admit("a", 1) fails bandwidth.Refusal { .. }
  }))

  expect causes(lost) == Map.of_pairs([(x, bandwidth.Cause.link_down("a"))])
  expect bandwidth.holds(y)
}

test "a list spares nothing from a lost refresh that begins after it" {
  (x, y) = set_up_campus()
  start = Clock.monotonic()
  (_, _, third) = tasks.all(
    () => {
      expect lost_refresh().is_empty() and Clock.monotonic() - start == 6.2s
      expect bandwidth.holds(x) and bandwidth.holds(y)
    },
    () => starting_at(5s, () => bandwidth.refresh()),
    () => starting_at(5.5s, lost_refresh),
  )

  expect Clock.monotonic() - start == 11.7s
  expect causes(third) == Map.of_pairs([(x, no_answer), (y, no_answer)])
  expect headrooms() == [1000, 1000]
}

test "of two refreshes that fail, the one that ends first drops the calls" {
  (x, y) = set_up_campus()
  grants.Site.fail_after(0, :server_error)
  (lost, refused) = tasks.all(lost_refresh, () => starting_at(5s, () => bandwidth.refresh()))

  cause = bandwidth.Cause.service_failed(:bad_answer("status 503"))
  expect causes(refused) == Map.of_pairs([(x, cause), (y, cause)]) and lost.is_empty()
}

test "an admission during a lost refresh spares only its own call" {
  (x, y) = set_up_campus()
  (lost, z) = tasks.all(lost_refresh, () => starting_at(3s, () => admit("a", 50)))

  expect causes(lost) == Map.of_pairs([(x, no_answer), (y, no_answer)])
  expect bandwidth.holds(z) and headrooms() == [950, 1000]
}

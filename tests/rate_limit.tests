// A host whose client has a `max_rate`. This uses the real HTTP client on a simulated network,
// since no fake makes a request wait for its turn.

import bandwidth { Priority, Request }
import client
import fake_net
import grants
import rate_limit
import tasks
import test_peers { with_peers }
import web

with fake_net, Http = client.new_pool(quiet: true), bandwidth.Network = bandwidth.new_network()

const core = `{"links":[{"name":"core","capacity_kbps":1000000,"up":true}]}`
const request = Request { name: "call", from: "ann", to: "bo", kbps: 1 }

fn limited_to(per_second: Int) -> grants.SiteGrant {
  api = web.Client {
    site: web.site("http://link-status:80"),
    max_rate: rate_limit.WindowLimit { n: per_second, per: 1s },
  }

  grants.allow(api, [
    grants.get("/links").max_calls(1000),
    grants.get("/path?from=ann&to=bo").max_calls(1000),
  ])
}

// What the service does with one request. `pause` is a 503 that asks for a wait, in seconds.
type Reply = links | pause(u16) | silence

fn Reply.steps(self) -> List<test_peers.Step> {
  match self {
    :links => test_peers.response_steps(1, 200, core)
    :pause(seconds) => [
      test_peers.send(
        1,
        "HTTP/1.1 503 Busy\r\nretry-after: {seconds}\r\ncontent-length: 0\r\n\r\n",
      ),
    ]
    :silence => []
  }
}

// Runs `host` against a service that gives these replies in turn, and then works.
fn with_service<T: Owned + Copy>(replies: [Reply], host: concurrent fn() -> T) -> T {
  var requests = 0
  outcome = with_peers(240h, [test_peers.Server { port: 80 }], [], (_, received) => {
    if test_peers.read_http_message(edit received) is none { return [] }
    requests += 1
    (replies.get(requests - 1) else Reply.links).steps()
  }, host)

  outcome.result else panic("the host never finished")
}

// Returns how long a caller waits to be admitted or refused.
fn time_admission() -> Duration {
  start = Clock.monotonic()
  _ = bandwidth.admit(request) catch _ {}
  Clock.monotonic() - start
}

test "a service that asks for an hour's pause doesn't keep a caller waiting"
    with grants.Site = limited_to(100) {
  expect with_service([:pause(3600)], () => time_admission()) < 7s
  expect bandwidth.refusals().map(refusal => "{refusal.reason}") == [
    "the link-status service didn't answer: not in time, counting any wait for the rate limit or a Retry-After",
  ]
}

test "callers who can get their turns in time are all admitted" with grants.Site = limited_to(20) {
  with_service([], () => tasks.each_index(120, _ => { _ = bandwidth.admit(request) }))
  expect bandwidth.usage().map(link => link.reserved) == [120]
}

test "a refresh waits out each pause, and only drops calls if every attempt fails"
    with grants.Site = limited_to(100) {
  failures = each(1..=3)
  drops = with_service([Reply.links].list() + List.filled(failures, Reply.pause(3600)), () => {
    _ = bandwidth.admit(request)
    bandwidth.refresh()
  })

  expect drops.size == if failures == 3 { 1 } else { 0 }
}

test "a refresh whose deadline comes before the end of a pause drops nothing"
    with grants.Site = limited_to(100) {
  with_service([:links, :pause(3600)], () => {
    id = bandwidth.admit(request)
    start = Clock.monotonic()
    expect tasks.limit_waits(10s, () => bandwidth.refresh()) fails :canceled
    expect Clock.monotonic() - start < 11s
    expect bandwidth.holds(id) and bandwidth.take_drops().is_empty()
  })
}

// `delay` is in tenths of a second.
data Caller { is_refresh: Bool, delay: u8 }
type Replies = List<Reply> where it.size <= 8
type Callers = List<Caller> where it.size <= 20

test "no admission outlasts its attempts, whatever the service and the other callers do" (
  replies: Replies,
  callers: Callers,
) with grants.Site = limited_to(1) {
  with_service(replies, () => tasks.each_index(callers.size, at => {
    _ = tasks.sleep(100ms * Int(callers[at].delay))
    if callers[at].is_refresh { _ = bandwidth.refresh() } else { expect time_admission() < 7s }
  }))
}

test "a refresh with a timeout of zero doesn't blame a healthy service"
    with grants.Site = limited_to(100) {
  with_service([], () => {
    id = bandwidth.admit(request)
    expect bandwidth.refresh(bandwidth.Service { timeout: 0s }) fails :not_asked(_)
    expect bandwidth.holds(id)
  })
}

// This is README.md's way to keep a share of the rate for emergencies.
fn client_for(priority: Priority, site: web.Site) -> web.Client {
  per_second = if priority == :emergency { 5 } else { 15 }
  web.Client { site, max_rate: rate_limit.WindowLimit { n: per_second, per: 1s } }
}

// Runs `act` `times` times, `gap` apart and each in its own task. Returns how many returned true.
fn count_every(gap: Duration, times: Int, act: concurrent fn() -> Bool) -> Int {
  tasks.map_index(times, n => tasks.sleep(gap * n) is :woke and act()).count(is_done => is_done)
}

fn is_admitted(priority: Priority, api: web.Client) -> Bool {
  with grants.Site = grants.allow(api, [grants.get("/path?from=ann&to=bo").max_calls(3)]) {
    _ = bandwidth.admit(Request { ..request, priority }) catch _ { return false }
  }

  true
}

fn is_refreshed(api: web.Client) -> Bool {
  with grants.Site = grants.allow(api, [grants.get("/links").max_calls(3)]) {
    tasks.limit_waits(7s, () => bandwidth.refresh()).is_empty() catch _ { false }
  }
}

// For 30 s, a low call arrives every 25 ms and an emergency every 500 ms, and there's a refresh
// every 3 s. Returns how many of each succeed.
fn flood(everyday: web.Client, urgent: web.Client) -> (Int, Int, Int) {
  with_service(
    [],
    () => tasks.all(
      () => count_every(25ms, 1200, () => is_admitted(:low, everyday)),
      () => count_every(500ms, 60, () => is_admitted(:emergency, urgent)),
      () => count_every(3s, 10, () => is_refreshed(urgent)),
    ),
  )
}

test "in the queue of one client, priority counts for nothing" {
  api = web.Client {
    site: web.site("http://link-status:80"),
    max_rate: rate_limit.WindowLimit { n: 20, per: 1s },
  }

  (lows, emergencies, _) = flood(api, api)
  expect emergencies < 60 < lows
}

test "a client of their own gets every emergency through a flood of low calls" {
  site = web.site("http://link-status:80")
  (lows, emergencies, refreshes) = flood(client_for(:low, site), client_for(:emergency, site))
  expect emergencies == 60 and refreshes == 10 and lows >= 15 * 30
  expect bandwidth.usage().map(link => link.by_priority)
    == [bandwidth.ByPriority { low: lows, emergency: 60 }]
}

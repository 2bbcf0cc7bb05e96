// What a refresh makes of a list of links that isn't as it should be.

import bandwidth { CallId, Cause, Drop, Refusal, Request }
import grants
import sim
import web

with bandwidth

const a = `{"name":"a","capacity_kbps":1000,"up":true}`
const b = `{"name":"b","capacity_kbps":1000,"up":true}`
const spare = `{"name":"spare","capacity_kbps":null,"up":false}`

// Links a and b have 1000 kbps each. Returns a call on each of them.
fn set_up_campus() -> (CallId, CallId) {
  sim.set_max_delay(0ms)
  for link in ["a", "b"] {
    grants.Site.set_link(link, 1000)
    grants.Site.set_path(link, "bo", [link])
  }

  (admit("a"), admit("b"))
}

fn admit(link: Str) -> CallId {
  bandwidth.admit(Request { name: "call", from: link, to: "bo", kbps: 100 })
}

// Has the service give these entries to the next `requests` requests.
fn answer_with(entries: [Text], requests: Int = 3) {
  for _ in 0..requests {
    grants.Site.send.answer_next(:ok(web.reply(200, "\{\"links\":[{entries.join(",")}]\}")))
  }
}

fn lists_asked_for() -> Int {
  grants.Site.send.calls.count(sent => sent.args.path == "/links")
}

fn causes(drops: [Drop]) -> Map<CallId, Cause> { Map.of(drops, drop => (drop.id, drop.cause)) }

fn links() -> List<Text> {
  bandwidth.usage().map(link => {
    "{link.name} {if link.is_up { "up" } else { "down" }}, {link.headroom} of {link.capacity}"
  })
}

test "an odd entry for an unused link ends no call" {
  (x, y) = set_up_campus()
  answer_with([a, b, spare])
  expect bandwidth.refresh().is_empty() and lists_asked_for() == 1
  expect links() == ["a up, 900 of 1000", "b up, 900 of 1000", "spare down, 0 of 0"]
  expect bandwidth.holds(x) and bandwidth.holds(y)
}

test "an entry with no name is skipped" {
  _ = set_up_campus()
  answer_with([a, b, `{"capacity_kbps":5,"up":true}`])
  expect bandwidth.refresh().is_empty() and lists_asked_for() == 1
  expect links() == ["a up, 900 of 1000", "b up, 900 of 1000"]
}

test "an odd entry takes its own link down, until the service reports it again" {
  (x, y) = set_up_campus()
  grants.Site.set_link("a", 800)
  grants.Site.set_link("b", -1)
  expect causes(bandwidth.refresh()) == Map.of_pairs([(y, Cause.link_down("b"))])
  expect lists_asked_for() == 1 and bandwidth.holds(x)
  expect links() == ["a up, 700 of 800", "b down, 0 of 1000"]

  expect admit("b") fails Refusal { reason: :service_failed(:bad_answer(_)), .. }

  grants.Site.set_link("b", 1000)
  expect bandwidth.holds(admit("b")) and links() == ["a up, 700 of 800", "b up, 900 of 1000"]
}

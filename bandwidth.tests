with bandwidth

// Ann and Cy each reach Bo through the core.
fn set_up_campus() {
  grants.Site.set_link("north", 1000)
  grants.Site.set_link("core", 500)
  grants.Site.set_link("south", 1000)
  grants.Site.set_path("ann", "bo", ["north", "core"])
  grants.Site.set_path("cy", "bo", ["south", "core"])
  grants.Site.set_path("cy", "di", ["south"])
}

fn call(from: Str, to: Str, kbps: Kbps) -> Request { Request { name: "call", from, to, kbps } }

fn reserved_on(name: Str) -> Int {
  usage().filter(link => link.name == name).sum(link => link.reserved)
}

fn total_reserved() -> Int { usage().sum(link => link.reserved) }

test "a call holds its path until it's released" {
  set_up_campus()
  id = admit(call("ann", "bo", 300))
  expect usage() == [
    LinkUse { name: "north", is_up: true, capacity: 1000, reserved: 300, headroom: 700 },
    LinkUse { name: "core", is_up: true, capacity: 500, reserved: 300, headroom: 200 },
  ]

  expect holds(id) and release(id)
  expect not holds(id) and total_reserved() == 0
}

test "operators see why each call was refused" {
  set_up_campus()
  _ = admit(call("ann", "bo", 300))
  expect admit(call("cy", "bo", 300)) fails Refusal { reason: :no_room(_), .. }
  expect admit(call("cy", "nobody", 1)) fails Refusal { reason: :no_path, .. }
  grants.Site.take_down("south")
  expect admit(call("cy", "di", 1)) fails Refusal { reason: :link_down("south"), .. }
  grants.Site.fail_after(0, :server_error)
  expect admit(call("ann", "bo", 1)) fails Refusal { reason: :service_failed(_), .. }

  expect refusals().size == 4 and total_reserved() == 600
  expect take_refusals().map(refusal => "{refusal.reason}") == [
    "link core has 200 kbps of headroom",
    "there's no path between the endpoints",
    "link south is down",
    "the link-status service gave a bad answer: status 503",
  ]

  expect refusals().is_empty()
}

test "a service that fails during an admission leaves that call nothing, and the others theirs" {
  set_up_campus()
  grants.Site.fail_after(1, each(Fault.all))
  first = admit(call("ann", "bo", 100))
  expect admit(call("cy", "bo", 100)) fails Refusal { reason: :service_failed(_), .. }
  expect holds(first) and total_reserved() == 200

  grants.Site.recover()
  expect admit(call("cy", "bo", 100)) succeeds
}

test "a silent service is waited for no longer than its attempts allow" {
  grants.Site.fail_after(0, :silence)
  start = Clock.monotonic()
  expect admit(call("ann", "bo", 1)) fails Refusal { reason: :service_failed(:no_answer(_)), .. }
  expect 6s <= Clock.monotonic() - start < 7s
}

test "any text can name an endpoint" (from: Text, to: Text) {
  grants.Site.set_link("only", 1)
  grants.Site.set_path(from, to, ["only"])
  expect admit(call(from, to, 1)) succeeds
}

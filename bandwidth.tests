import sim
import web

with bandwidth

// Ann and Cy each reach Bo through the core.
fn set_up_shared_core() {
  grants.Site.set_link("north", 1000)
  grants.Site.set_link("core", 500)
  grants.Site.set_link("south", 1000)
  grants.Site.set_path("ann", "bo", ["north", "core"])
  grants.Site.set_path("cy", "bo", ["south", "core"])
  grants.Site.set_path("cy", "di", ["south"])
}

fn call(from: Str, to: Str, kbps: Kbps) -> Request { Request { name: "call", from, to, kbps } }

fn reserved_on(name: Str) -> Int {
  usage().filter(link => link.name == name).sum(link => link.reserved)
}

fn total_reserved() -> Int { usage().sum(link => link.reserved) }

test "a call holds its path until it's released" {
  set_up_shared_core()
  id = admit(call("ann", "bo", 300))
  by_priority = ByPriority { normal: 300 }
  expect usage() == [
    LinkUse {
      name: "north",
      is_up: true,
      capacity: 1000,
      reserved: 300,
      headroom: 700,
      by_priority,
    },
    LinkUse { name: "core", is_up: true, capacity: 500, reserved: 300, headroom: 200, by_priority },
  ]

  expect holds(id) and release(id)
  expect not holds(id) and total_reserved() == 0
}

test "operators see why each call was refused" {
  set_up_shared_core()
  _ = admit(call("ann", "bo", 300))
  expect admit(call("cy", "bo", 300)) fails Refusal { reason: :no_room(_), .. }
  expect admit(call("cy", "nobody", 1)) fails Refusal { reason: :no_path, .. }
  grants.Site.take_down("south")
  expect admit(call("cy", "di", 1)) fails Refusal { reason: :link_down("south"), .. }
  grants.Site.fail_after(0, :server_error)
  expect admit(call("ann", "bo", 1)) fails Refusal { reason: :service_failed(_), .. }

  expect refusals().size == 4 and total_reserved() == 600
  expect take_refusals().map(refusal => "{refusal.reason}") == [
    "link core has 200 kbps of headroom",
    "there's no path between the endpoints",
    "link south is down",
    "the link-status service gave a bad answer: status 503",
  ]

  expect refusals().is_empty()
}

test "a refusal tells an operator whether the fault was the service's" {
  request = call("ann", "bo", 1)
  troubles: List<Trouble> = [:no_answer("why"), :not_asked("why"), :canceled]
  expect troubles.map(trouble => "{Refusal { request, reason: :service_failed(trouble) }}") == [
    "refused call (ann to bo, 1 kbps): the link-status service didn't answer: why",
    "refused call (ann to bo, 1 kbps): the link-status service couldn't be asked: why",
    "refused call (ann to bo, 1 kbps): the wait for the link-status service was canceled",
  ]
}

test "a service that fails during an admission leaves that call nothing, and the others theirs" {
  set_up_shared_core()
  grants.Site.fail_after(1, each(Fault.all))
  first = admit(call("ann", "bo", 100))
  expect admit(call("cy", "bo", 100)) fails Refusal { reason: :service_failed(_), .. }
  expect holds(first) and total_reserved() == 200

  grants.Site.recover()
  expect admit(call("cy", "bo", 100)) succeeds
}

test "a silent service is waited for no longer than its attempts allow" {
  grants.Site.fail_after(0, :silence)
  start = Clock.monotonic()
  expect admit(call("ann", "bo", 1)) fails Refusal {
    reason: :service_failed(:no_answer("no response in time")),
    ..,
  }

  expect 6s <= Clock.monotonic() - start < 7s
}

test "an admission that the caller's deadline cuts short isn't blamed on the service" {
  grants.Site.fail_after(0, :silence)
  expect tasks.limit_waits(
    each(0s, 1s, 2050ms, 5s),
    () => admit(call("ann", "bo", 1)),
  ) fails Refusal { reason: :service_failed(:canceled), .. }
}

test "an admission can be given all the time and attempts there are" {
  set_up_shared_core()
  patient = Service { timeout: each(2s, forever), attempts: each(1, Int.max_value()) }
  expect admit(call("ann", "bo", 1), patient) succeeds
}

test "the host's name, timeout and attempts are the ones that are used" {
  sim.set_max_delay(0ms)
  grants.Site.fail_after(0, :silence)
  noc = Service { name: "noc", timeout: 10s, attempts: 2 }
  request = call("ann", "bo", 1)
  start = Clock.monotonic()
  match each("admit", "reserve", "refresh") {
    "admit" => expect admit(request, noc) fails Refusal { .. }
    "reserve" => reserve(request, noc).release() catch _ {}
    else => expect refresh(noc).is_empty()
  }

  expect grants.Site.send.calls.map(sent => sent.args.service) == ["noc", "noc"]
  expect Clock.monotonic() - start == 2 * 10s + 100ms
}

test "the defaults are the ones that README.md gives" {
  expect Service {} == Service { name: "link-status", timeout: 2s, attempts: 3 }
}

test "any text can name an endpoint" (from: Text, to: Text) {
  grants.Site.set_link("only", 1)
  grants.Site.set_path(from, to, ["only"])
  expect admit(call(from, to, 1)) succeeds
}

test "a refresh drops the calls on a link that has gone down, and no others" {
  set_up_shared_core()
  crossing = admit(call("ann", "bo", 100))
  elsewhere = admit(call("cy", "di", 30))
  expect refresh().is_empty()

  grants.Site.take_down("core")
  expect refresh()
    == [Drop { id: crossing, request: call("ann", "bo", 100), cause: :link_down("core") }]
  expect holds(elsewhere) and total_reserved() == 30
  expect not release(crossing) and refresh().is_empty()
}

test "a refresh also returns the calls that an admission dropped" {
  set_up_shared_core()
  id = admit(call("ann", "bo", 100))
  grants.Site.take_down("core")
  expect admit(call("cy", "bo", 100)) fails Refusal { .. }
  expect total_reserved() == 0

  grants.Site.bring_up("core")
  expect refresh().map(drop => drop.id) == [id]
}

test "a drop is kept until it's returned, whatever else is called, and is returned once" {
  set_up_shared_core()
  id = admit(call("ann", "bo", 100))
  grants.Site.take_down("north")
  expect admit(call("ann", "bo", 100)) fails Refusal { .. }

  expect take_refusals().size == 1 and not release(id)
  expect admit(call("cy", "nobody", 1)) fails Refusal { .. }
  reserve(call("cy", "di", 1)).release()
  release(reserve(call("cy", "di", 1)).confirm())
  expect tasks.limit_waits(0s, () => refresh()) fails :canceled

  drops = if each(true, false) { refresh() } else { take_drops() }
  expect drops.map(drop => drop.id) == [id]
  expect take_drops().is_empty() and refresh().is_empty() and refusals().size == 1
}

test "a refresh shows a lowered capacity, and keeps the calls" {
  set_up_shared_core()
  id = admit(call("ann", "bo", 300))
  grants.Site.set_link("core", 200)
  expect refresh().is_empty() and holds(id)
  expect usage().map(link => link.headroom) == [700, -100, 1000]
}

test "a service that fails in the middle of a call frees what the call held" {
  set_up_shared_core()
  grants.Site.fail_after(2, each(Fault.all))
  id = admit(call("ann", "bo", 500))
  expect refresh().is_empty()

  drops = refresh()
  expect drops.map(drop => drop.id) == [id] and drops[0].cause is :service_failed(_)
  expect total_reserved() == 0

  grants.Site.recover()
  _ = admit(call("cy", "bo", 500))
  expect not release(id) and reserved_on("core") == 500
}

test "a refresh drops every call after three unusable answers, of any kind" {
  set_up_shared_core()
  id = admit(call("ann", "bo", 100))
  outcome = each(
    web.SendResult.too_large(200, each(web.TooLarge.all)),
    :truncated(200, :stalled),
    :lost(:bad_headers),
    :timed_out,
    :not_sent(:timed_out),
    :not_sent(:refused(:no_such_host)),
    :not_sent(:untrusted(:wrong_host)),
    web.reply(
      each(201, 302, 401, 404, 429, 500),
      `{"links":[{"name":"core","capacity_kbps":500,"up":true}]}`,
    ),
    web.reply(200, `{"links":[]}`),
  )

  for _ in 0..3 { grants.Site.send.answer_next(:ok(outcome)) }
  drops = refresh()
  expect drops.map(drop => drop.id) == [id] and total_reserved() == 0
  expect drops[0].cause is :service_failed(trouble) and match outcome {
    :too_large(_, _) | :response(_) => trouble is :bad_answer(_)
    else => trouble is :no_answer(_)
  }
}

test "a request that can't leave the program isn't tried again, and drops nothing" {
  set_up_shared_core()
  id = admit(call("ann", "bo", 100))
  outcome = each(
    web.SendResult.invalid("no such address"),
    :not_sent(:not_granted),
    :not_sent(:denied),
    :not_sent(:too_many),
    :not_sent(:no_credential),
    :not_sent(:tls_unavailable),
  )

  grants.Site.send.answer_next(:ok(outcome))
  expect refresh() fails :not_asked(_)
  expect holds(id)
}

test "one lost request drops nothing, if the program then lacks the means to ask again" {
  set_up_shared_core()
  id = admit(call("ann", "bo", 100))
  grants.Site.send.answer_next(:ok(:lost(:no_response)))
  grants.Site.send.answer_next(:ok(:not_sent(each(:too_many, :no_credential, :denied))))
  expect refresh() fails :not_asked(_)
  expect holds(id) and take_drops().is_empty()
}

test "a timeout of zero or less sends nothing, and ends no call" {
  set_up_shared_core()
  ids = [admit(call("ann", "bo", 100)), admit(call("cy", "di", 100))]
  hasty = Service { timeout: each(0s, -1us, -1s, -forever) }

  expect refresh(hasty) fails :not_asked(_)
  expect admit(call("ann", "bo", 1), hasty) fails Refusal {
    reason: :service_failed(:not_asked(_)),
    ..,
  }

  expect grants.Site.send.calls.size == ids.size and refusals().size == 1
  expect ids.all(holds) and take_drops().is_empty()
}

test "the shortest positive timeout is accepted" {
  set_up_shared_core()
  brief = Service { timeout: 1us }
  expect holds(admit(call("ann", "bo", 100), brief)) and refresh(brief).is_empty()
}

test "a refresh that's cut short or isn't allowed drops nothing" {
  set_up_shared_core()
  id = admit(call("ann", "bo", 100))
  grants.Site.fail_after(0, :silence)
  expect tasks.limit_waits(each(0s, 1s, 2050ms, 5s), () => refresh()) fails :canceled

  grants.Site.send.answer_next(:ok(:not_sent(:not_granted)))
  expect refresh() fails :not_asked(_)
  expect holds(id) and total_reserved() == 200
}

test "a refresh that's cut short while a retry waits for the host's rate limit drops nothing" {
  set_up_shared_core()
  id = admit(call("ann", "bo", 100))
  grants.Site.send.answer_next(:ok(web.reply(503)))
  grants.Site.send.answer_next(:ok(:not_sent(:no_turn(each(:timed_out, :by_sibling)))))
  expect refresh() fails :canceled
  expect holds(id) and take_drops().is_empty()
}

test "a ringing call has its bandwidth, and keeps it only if it's confirmed" {
  set_up_shared_core()
  unanswered = reserve(call("ann", "bo", 500))
  is_rival_admitted = {
    _ = admit(call("cy", "bo", 1))
    true
  } catch _ {
    false
  }

  unanswered.release()
  expect not is_rival_admitted and total_reserved() == 0

  id = reserve(call("ann", "bo", 500)).confirm()
  expect holds(id) and total_reserved() == 1000
}

test "a call that's dropped while it rings can't be confirmed" {
  set_up_shared_core()
  pending = reserve(call("ann", "bo", 500))
  id = pending.id
  if each(true, false) { grants.Site.take_down("north") } else { grants.Site.fail_after(0) }
  drops = refresh() catch _ { [] }

  expect pending.confirm() fails Gone { id }
  expect drops.map(drop => drop.id) == [id] and total_reserved() == 0
}

test "a panic while a call rings gives its bandwidth back, but not a confirmed call's" {
  sim.allow_panics(1)
  set_up_shared_core()
  expect tasks.isolated(() => {
    _ = reserve(call("cy", "di", 30)).confirm()
    pending = reserve(call("ann", "bo", 500))
    if total_reserved() == 1030 { panic("a bug in the controller") }
    _ = pending.confirm()
  }) fails tasks.StopReport(_)

  expect total_reserved() == 30
}

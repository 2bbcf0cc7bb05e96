// Compares the package with a plain model that's written from the spec, through what a user sees.

import bandwidth { CallId, Drop, Request }
import grants

with bandwidth

type Link = a | b | c
type Small = Int where 0 <= it <= 6
type Route = List<Link> where it.size <= 4

type Step =
  | admit(Route, Small)
  | ring_and_give_up(Route, Small)
  | release(Small)
  | set_capacity(Link, Small)
  | set_up(Link, Bool)
  | set_answering(Bool)
  | refresh
  | take_drops
  | take_refusals

const outage = "the link-status service gave a bad answer: status 503"

data ModelCall { id: CallId, route: List<Link>, kbps: Int }

type Model {
  capacities: List<Int> = [10, 10, 10],
  are_up: List<Bool> = [true, true, true],
  is_answering: Bool = true,
  calls: List<ModelCall> = [],
  every_id: List<CallId> = [],
  untold: Map<CallId, Text> = Map(),
  refusals: List<Text> = [],
}

fn Model.reserved(self, link: Link) -> Int {
  @calls.sum(call => call.kbps * call.route.count(hop => hop == link))
}

fn Model.drop_where(edit self, cause_of: fn(ModelCall) -> Text?) {
  for call in @calls {
    if cause_of(call) is some(cause) {
      @untold[call.id] = "dropped call (x to y, {call.kbps} kbps): {cause}"
    }
  }

  @calls.retain(call => cause_of(call) is none)
}

fn Model.learn_of(edit self, links: [Link]) {
  down = links.filter(link => not @are_up[Int(link)])
  @drop_where(
    call => call.route.first_where(hop => down.has(hop)).map(hop => "link {hop.name} is down")
  )
}

fn Model.expect_told(edit self, drops: [Drop]) {
  expect drops.size == @untold.size and Map.of(drops, drop => (drop.id, "{drop}")) == @untold
  @untold.clear()
}

// Asks about a call, and returns why it has to be refused.
fn Model.ask(edit self, route: [Link], kbps: Int) -> Text? {
  if not @is_answering { return outage }

  @learn_of(route)
  for at, link in route {
    if not @are_up[Int(link)] { return "link {link.name} is down" }
    left = @capacities[Int(link)] - @reserved(link) - kbps * route[..at].count(hop => hop == link)
    if left < kbps { return "link {link.name} has {left} kbps of headroom" }
  }

  none
}

fn place(edit model: Model, route: [Link], kbps: Int, is_answered: Bool) {
  grants.Site.set_path("x", "y", route.map(link => "{link.name}"))
  expected = model.ask(route, kbps)
  pending = bandwidth.reserve(Request { name: "call", from: "x", to: "y", kbps }) catch refusal {
    expect expected == "{refusal.reason}"
    model.refusals.push("{refusal.reason}")
    return
  }

  id = pending.id
  if is_answered {
    model.calls.push(ModelCall { id: pending.confirm(), route, kbps })
  } else {
    pending.release()
  }

  expect expected is none and not model.every_id.has(id)
  model.every_id.push(id)
}

fn take_step(edit model: Model, step: Step) {
  match step {
    :admit(route, size) => place(edit model, route, size + 1, is_answered: true)
    :ring_and_give_up(route, size) => place(edit model, route, size + 1, is_answered: false)
    :release(age) => if model.every_id.reversed().get(age) is some(id) {
      expect bandwidth.release(id) == model.calls.any(call => call.id == id)
      model.calls.retain(call => call.id != id)
    }
    :set_capacity(link, size) => {
      model.capacities[Int(link)] = size * 3
      grants.Site.set_link(link.name, size * 3)
    }
    :set_up(link, is_up) => {
      model.are_up[Int(link)] = is_up
      if is_up { grants.Site.bring_up(link.name) } else { grants.Site.take_down(link.name) }
    }
    :set_answering(is_answering) => {
      model.is_answering = is_answering
      if is_answering { grants.Site.recover() } else { grants.Site.fail_after(0, :server_error) }
    }
    :refresh => refresh(edit model)
    :take_drops => model.expect_told(bandwidth.take_drops())
    :take_refusals => {
      expect bandwidth.take_refusals().map(refusal => "{refusal.reason}") == model.refusals
      model.refusals.clear()
    }
  }
}

fn refresh(edit model: Model) {
  if model.is_answering { model.learn_of(Link.all) } else { model.drop_where(_ => outage) }
  model.expect_told(bandwidth.refresh())

  if not model.is_answering { return }
  for link in Link.all {
    headroom = model.capacities[Int(link)] - model.reserved(link)
    expect bandwidth.usage().first_where(each => each.name == link.name)?.headroom
      == if model.are_up[Int(link)] { headroom } else { 0 }
  }
}

test "the package agrees with a plain list of calls" (steps: List<Step>) {
  var model = Model {}
  for link in Link.all { grants.Site.set_link(link.name, 10) }

  for step in steps + [:refresh] {
    take_step(edit model, step)

    expect bandwidth.refusals().map(refusal => "{refusal.reason}") == model.refusals
    expect model.every_id.filter(bandwidth.holds) == model.calls.map(call => call.id)
    for link in Link.all {
      shown = bandwidth.usage().filter(each => each.name == link.name)
      expect shown.sum(each => each.reserved) == model.reserved(link)
    }
  }
}

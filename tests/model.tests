// Compares the package with a plain model that's written from the spec, through what a user sees.

import bandwidth { CallId, Drop, Priority, Request }
import grants
import random

with bandwidth

type Link = a | b | c
type Small = Int where 0 <= it <= 6
type Route = List<Link> where it.size <= 4

type Step =
  | admit(Route, Small, Priority)
  | ring_and_give_up(Route, Small, Priority)
  | change(Small, Small)
  | release(Small)
  | set_capacity(Link, Small)
  | set_up(Link, Bool)
  | set_answering(Bool)
  | refresh
  | take_drops
  | take_refusals

const outage = "the link-status service gave a bad answer: status 503"

const highest_first: List<Priority> = [:emergency, :high, :normal, :low]

data ModelCall { id: CallId, route: List<Link>, kbps: Int, priority: Priority }

fn ModelCall.describe(self) -> Text {
  shown = if @priority == :normal { "" } else { ", {@priority.name} priority" }
  "call (x to y, {@kbps} kbps{shown})"
}

fn priorities_below(priority: Priority) -> List<Priority> {
  highest_first[(highest_first.find(priority) else panic("it isn't listed")) + 1..]
}

fn use_of(link: Link, calls: [ModelCall]) -> Int {
  calls.sum(call => call.kbps * call.route.count(hop => hop == link))
}

type Model {
  capacities: List<Int> = [10, 10, 10],
  reported_capacities: List<Int> = [0, 0, 0],
  are_up: List<Bool> = [true, true, true],
  is_answering: Bool = true,
  calls: List<ModelCall> = [],
  every_id: List<CallId> = [],
  untold: Map<CallId, Text> = Map(),
  refusals: List<Text> = [],
}

fn Model.reserved(self, link: Link) -> Int { use_of(link, @calls) }

fn Model.not_below(self, priority: Priority) -> List<ModelCall> {
  @calls.filter(call => not priorities_below(priority).has(call.priority))
}

fn Model.drop_where(edit self, cause_of: fn(ModelCall) -> Text?) {
  for call in @calls {
    if cause_of(call) is some(cause) { @untold[call.id] = "dropped {call.describe()}: {cause}" }
  }

  @calls.retain(call => cause_of(call) is none)
}

fn Model.learn_of(edit self, links: [Link]) {
  for link in links { @reported_capacities[Int(link)] = @capacities[Int(link)] }
  down = links.filter(link => not @are_up[Int(link)])
  @drop_where(
    call => call.route.first_where(hop => down.has(hop)).map(hop => "link {hop.name} is down")
  )
}

fn Model.expect_told(edit self, drops: [Drop]) {
  expect drops.size == @untold.size and Map.of(drops, drop => (drop.id, "{drop}")) == @untold
  @untold.clear()
}

// Asks about a call, and returns why it has to be refused.
fn Model.ask(edit self, route: [Link], kbps: Int, priority: Priority) -> Text? {
  if not @is_answering { return outage }

  @learn_of(route)
  for at, link in route {
    if not @are_up[Int(link)] { return "link {link.name} is down" }
    used = use_of(link, @not_below(priority)) + kbps * route[..at].count(hop => hop == link)
    left = @capacities[Int(link)] - used
    if left < kbps { return "link {link.name} has {left} kbps of headroom" }
  }

  none
}

// Drops the calls that have to make way for a new one. `calls` is in the order of admission.
fn Model.bump_for(edit self, new: ModelCall) {
  var staying = @not_below(new.priority) + [new]
  for priority in priorities_below(new.priority) {
    for call in @calls.filter(call => call.priority == priority) {
      if @lacks_room(call, new, staying) is none { staying.push(call) }
    }
  }

  before = self
  @drop_where(call => if staying.has(call) {
    none
  } else {
    link = before.lacks_room(call, new, staying) else panic("it was bumped for nothing")
    "bumped from link {link.name} by {new.describe()}"
  })
}

// Returns the first link that the call shares with the new one, and where it wouldn't fit.
fn Model.lacks_room(self, call: ModelCall, new: ModelCall, staying: [ModelCall]) -> Link? {
  call.route.first_where(
    link => new.route.has(link)
      and use_of(link, staying) + use_of(link, [call]) > @capacities[Int(link)]
  )
}

// Changes a call's bandwidth, or returns why that can't be done.
fn Model.change(edit self, id: CallId, kbps: Int) -> Text? {
  place = @calls.find_where(call => call.id == id) else return "the call is gone"
  call = @calls[place]
  extra = kbps - call.kbps
  for at, link in call.route {
    used = @reserved(link) + extra * call.route[..at].count(hop => hop == link)
    left = @reported_capacities[Int(link)] - used
    if extra > 0 and left < extra { return "link {link.name} has {left} kbps of headroom" }
  }

  @calls[place].kbps = kbps
  none
}

fn change(edit model: Model, id: CallId, kbps: Int) {
  expected = model.change(id, kbps)
  bandwidth.change_bandwidth(id, kbps) catch why {
    expect expected == "{why}"
    return
  }

  expect expected is none
}

fn place(edit model: Model, route: [Link], kbps: Int, priority: Priority, is_answered: Bool) {
  grants.Site.set_path("x", "y", route.map(link => "{link.name}"))
  expected = model.ask(route, kbps, priority)
  request = Request { name: "call", from: "x", to: "y", kbps, priority }
  pending = bandwidth.reserve(request) catch refusal {
    expect expected == "{refusal.reason}"
    model.refusals.push("{refusal.reason}")
    return
  }

  id = pending.id
  model.bump_for(ModelCall { id, route, kbps, priority })
  if is_answered {
    model.calls.push(ModelCall { id: pending.confirm(), route, kbps, priority })
  } else {
    pending.release()
  }

  expect expected is none and not model.every_id.has(id)
  model.every_id.push(id)
}

fn take_step(edit model: Model, step: Step) {
  match step {
    :admit(route, size, priority) => place(edit model, route, size + 1, priority, is_answered: true)
    :ring_and_give_up(route, size, priority) =>
      place(edit model, route, size + 1, priority, is_answered: false)
    :change(age, size) => if model.every_id.reversed().get(age) is some(id) {
      change(edit model, id, size + 1)
    }
    :release(age) => if model.every_id.reversed().get(age) is some(id) {
      expect bandwidth.release(id) == model.calls.any(call => call.id == id)
      model.calls.retain(call => call.id != id)
    }
    :set_capacity(link, size) => {
      model.capacities[Int(link)] = size * 3
      grants.Site.set_link(link.name, size * 3)
    }
    :set_up(link, is_up) => {
      model.are_up[Int(link)] = is_up
      if is_up { grants.Site.bring_up(link.name) } else { grants.Site.take_down(link.name) }
    }
    :set_answering(is_answering) => {
      model.is_answering = is_answering
      if is_answering { grants.Site.recover() } else { grants.Site.fail_after(0, :server_error) }
    }
    :refresh => refresh(edit model)
    :take_drops => model.expect_told(bandwidth.take_drops())
    :take_refusals => {
      expect bandwidth.take_refusals().map(refusal => "{refusal.reason}") == model.refusals
      model.refusals.clear()
    }
  }
}

fn refresh(edit model: Model) {
  if model.is_answering { model.learn_of(Link.all) } else { model.drop_where(_ => outage) }
  model.expect_told(bandwidth.refresh())

  if not model.is_answering { return }
  for link in Link.all {
    headroom = model.capacities[Int(link)] - model.reserved(link)
    expect bandwidth.usage().first_where(each => each.name == link.name)?.headroom
      == if model.are_up[Int(link)] { headroom } else { 0 }
  }
}

fn expect_agreement(steps: [Step]) {
  var model = Model {}
  for link in Link.all { grants.Site.set_link(link.name, 10) }

  for step in steps {
    take_step(edit model, step)

    expect bandwidth.refusals().map(refusal => "{refusal.reason}") == model.refusals
    expect model.every_id.filter(bandwidth.holds) == model.calls.map(call => call.id)
    for link in Link.all {
      shown = bandwidth.usage().filter(each => each.name == link.name)
      expect shown.sum(each => each.reserved) == model.reserved(link)
      for priority in Priority.all {
        expect shown.sum(each => each.by_priority.of(priority))
          == use_of(link, model.calls.filter(call => call.priority == priority))
      }
    }
  }
}

test "the package agrees with a plain list of calls" (steps: List<Step>) {
  expect_agreement(steps + [:refresh])
}

// This keeps the links crowded, so that many admissions have several calls to choose from.
test "the package agrees with the list about who is bumped from crowded links" (seed: Int) {
  var rng = random.new(seed), steps = List<Step>()
  for link in Link.all { steps.push(:set_capacity(link, 6)) }
  for _ in 0..40 {
    route = List.filled_by(1 + rng.below(3), _ => Link.all[rng.below(3)])
    steps.push(:admit(route, rng.below(5), Priority.all[rng.below(4)]))
    if rng.below(2) == 0 { steps.push(:change(rng.below(7), rng.below(7))) }
    if rng.below(3) == 0 { steps.push(:release(rng.below(7))) }
    if rng.below(9) == 0 {
      steps.push(:set_capacity(Link.all[rng.below(3)], 3 + rng.below(4)))
    }
  }

  expect_agreement(steps + [:refresh])
}

// Runs far more calls and links than a campus has, against a service in the same process.

import bandwidth { CallId, Priority, Request }
import grants
import web

const buildings = 5000
const calls = 200_000
const crowd = 100_000
const hops = 300_000  // Nearly all that an answer of 16 MiB can hold.

fn reply_with(links: [Text]) -> web.SendResult {
  :response(web.Response { status: 200, body: "\{\"links\":[{links.join(",")}]\}".into_bytes() })
}

// Each building has one link to the core. Link 0 is down if `is_first_down` is set.
type Campus { is_first_down: Bool = false, is_answering: Bool = true }

fn Campus.answer(self, links: [Int]) -> web.SendResult {
  items = links.map(link => {
    is_up = link != 0 or not @is_first_down
    "\{\"name\":\"link {link}\",\"capacity_kbps\":1000000,\"up\":{is_up}\}"
  })

  reply_with(items)
}

Campus is grants.Site {
  fn send(self, _service: Str, path: Str, _request: web.Request) -> grants.Site.send {
    if not @is_answering { return :ok(:lost(:no_response)) }
    if path == "/links" { return :ok(@answer(List.filled_by(buildings, link => link))) }
    :ok(@answer(path.split_in(ascii_set("=&")).filter_map(word => word.to_int())))
  }
}

// Answers with a path that goes round one link many times, each time with more capacity.
type Loop { hops: Int }

Loop is grants.Site {
  fn send(self, _service: Str, _path: Str, _request: web.Request) -> grants.Site.send {
    items = List.filled_by(
      @hops,
      hop => "\{\"name\":\"loop\",\"capacity_kbps\":{@hops + hop},\"up\":true\}",
    )
    :ok(reply_with(items))
  }
}

// Answers with a path from a building's own link through three that every call shares, and that
// `crowd` calls of 1 kbps fill.
type Backbone {}

Backbone is grants.Site {
  fn send(self, _service: Str, path: Str, _request: web.Request) -> grants.Site.send {
    :ok(
      reply_with(
        [path, "in", "core", "out"].map(
          name => "\{\"name\":\"{name}\",\"capacity_kbps\":{crowd},\"up\":true\}"
        )
      )
    )
  }
}

fn check(what: Str, actual: Int, expected: Int) {
  if actual != expected { panic("{what}: {actual}, and not {expected}") }
}

fn total_reserved() -> Int { bandwidth.usage().sum(link => link.reserved) }

fn call_from(building: Int, kbps: Int, priority: Priority) -> Request {
  Request { name: "from {building}", from: "{building}", to: "0", kbps, priority }
}

fn check_time<E>(what: Str, limit: Duration, work: fn() fails E) fails E {
  start = Clock.monotonic()
  work()
  took = Clock.monotonic() - start
  Console.print("{what}: {took}")
  if took > limit { panic("{what} took over {limit}") }
}

fn bump_half_of_a_crowd() {
  with bandwidth.Network = bandwidth.new_network(), grants.Site = Backbone {} {
    ids = List.filled_by(
      crowd,
      n => bandwidth.admit(call_from(n % buildings, 1, Priority.all[n % 3])),
    )

    // Neither a refusal nor a call that fits may visit the calls that are held.
    check_time(
      "10,000 refusals, and as many calls that fit",
      5s,
      () => for n in 0..10_000 {
        _ = bandwidth.admit(call_from(0, crowd, :high)) catch _ { ids[0] }
        bandwidth.release(ids[n])
        _ = bandwidth.admit(call_from(n % buildings, 1, Priority.all[n % 3]))
      },
    )

    check("refused", bandwidth.take_refusals().size, 10_000)
    check_time("bumping half", 1s, () => {
      _ = bandwidth.admit(call_from(0, crowd / 2, :emergency))
    })

    check("bumped", bandwidth.take_drops().size, crowd / 2)
  }
}

// Goes round `held` calls, doubling the bandwidth of each and halving it again.
fn change_calls_among(held: Int) {
  with bandwidth.Network = bandwidth.new_network(), grants.Site = Campus {} {
    ids = List.filled_by(held, n => bandwidth.admit(call_from(1 + n % 10, 1, :normal)))
    check_time(
      "200,000 changes with {held} calls held",
      5s,
      () => for n in 0..100_000 {
        bandwidth.change_bandwidth(ids[n % held], 2)
        bandwidth.change_bandwidth(ids[n % held], 1)
      },
    )

    check("reserved after the changes", total_reserved(), held * 2)
  }
}

// Keeps `held` calls, ending the oldest and admitting another again and again.
fn replace_calls_among(held: Int) {
  with bandwidth.Network = bandwidth.new_network(), grants.Site = Campus {} {
    var ids = List.filled_by(held, n => bandwidth.admit(call_from(1 + n % 10, 1, :low)))
    check_time(
      "200,000 releases and admissions with {held} calls held",
      5s,
      () => for n in 0..200_000 {
        bandwidth.release(ids[n % held])
        ids[n % held] = bandwidth.admit(call_from(1 + n % 10, 1, :low))
      },
    )

    check("reserved after the replacements", total_reserved(), held * 2)
  }
}

fn main() {
  bump_half_of_a_crowd()

  // A change may not visit the calls that are held, or the second would take minutes.
  change_calls_among(10)
  change_calls_among(crowd)

  // Nor may a release, or an admission that fits.
  replace_calls_among(10)
  replace_calls_among(crowd)

  with bandwidth.Network = bandwidth.new_network() {
    var ids = List<CallId>()
    with grants.Site = Campus {} {
      for n in 0..calls {
        (from, to) = (n % buildings, (n + 1) % buildings)
        ids.push(bandwidth.admit(Request { name: "{n}", from: "{from}", to: "{to}", kbps: 64 }))
      }
    }

    check("reserved", total_reserved(), calls * 2 * 64)

    on_first = calls / buildings * 2
    with grants.Site = Campus { is_first_down: true } {
      check("dropped with one link", bandwidth.refresh().size, on_first)
    }

    check("released", ids[..calls / 2].count(id => bandwidth.release(id)), (calls - on_first) / 2)
    with grants.Site = Campus { is_answering: false } {
      check("dropped with the service", bandwidth.refresh().size, (calls - on_first) / 2)
    }

    check("left reserved", total_reserved(), 0)

    start = Clock.monotonic()
    with grants.Site = Loop { hops } {
      id = bandwidth.admit(Request { name: "loop", from: "0", to: "0", kbps: 1 })
      check_time("changing the loop", 30s, () => {
        bandwidth.change_bandwidth(id, 1)
        bandwidth.change_bandwidth(id, 2) catch :no_room(_) {}  // The loop has filled its link.
      })
    }

    check("reserved by the loop", total_reserved(), hops)
    took = Clock.monotonic() - start
    if took > 30s { panic("one answer took {took}") }

    // One such call bumps another.
    with grants.Site = Loop { hops } {
      check_time("bumping the loop", 30s, () => { _ = bandwidth.admit(call_from(0, 1, :high)) })
    }

    check("bumped by the loop", bandwidth.take_drops().size, 1)
  }
}

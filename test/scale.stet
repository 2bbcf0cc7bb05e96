// Runs far more calls and links than a campus has, against a service in the same process.

import bandwidth { CallId, Request }
import grants
import web

const buildings = 5000
const calls = 200_000
const hops = 300_000  // Nearly all that an answer of 16 MiB can hold.

fn reply_with(links: [Text]) -> web.SendResult {
  :response(web.Response { status: 200, body: "\{\"links\":[{links.join(",")}]\}".into_bytes() })
}

// Each building has one link to the core. Link 0 is down if `is_first_down` is set.
type Campus { is_first_down: Bool = false, is_answering: Bool = true }

fn Campus.answer(self, links: [Int]) -> web.SendResult {
  items = links.map(link => {
    is_up = link != 0 or not @is_first_down
    "\{\"name\":\"link {link}\",\"capacity_kbps\":1000000,\"up\":{is_up}\}"
  })

  reply_with(items)
}

Campus is grants.Site {
  fn send(self, _service: Str, path: Str, _request: web.Request) -> grants.Site.send {
    if not @is_answering { return :ok(:lost(:no_response)) }
    if path == "/links" { return :ok(@answer(List.filled_by(buildings, link => link))) }
    :ok(@answer(path.split_in(ascii_set("=&")).filter_map(word => word.to_int())))
  }
}

// Answers with a path that goes round one link many times, each time with more capacity.
type Loop { hops: Int }

Loop is grants.Site {
  fn send(self, _service: Str, _path: Str, _request: web.Request) -> grants.Site.send {
    items = List.filled_by(
      @hops,
      hop => "\{\"name\":\"loop\",\"capacity_kbps\":{@hops + hop},\"up\":true\}",
    )
    :ok(reply_with(items))
  }
}

fn check(what: Str, actual: Int, expected: Int) {
  if actual != expected { panic("{what}: {actual}, and not {expected}") }
}

fn total_reserved() -> Int { bandwidth.usage().sum(link => link.reserved) }

fn main() {
  with bandwidth.Network = bandwidth.new_network() {
    var ids = List<CallId>()
    with grants.Site = Campus {} {
      for n in 0..calls {
        (from, to) = (n % buildings, (n + 1) % buildings)
        ids.push(bandwidth.admit(Request { name: "{n}", from: "{from}", to: "{to}", kbps: 64 }))
      }
    }

    check("reserved", total_reserved(), calls * 2 * 64)

    on_first = calls / buildings * 2
    with grants.Site = Campus { is_first_down: true } {
      check("dropped with one link", bandwidth.refresh().size, on_first)
    }

    check("released", ids[..calls / 2].count(id => bandwidth.release(id)), (calls - on_first) / 2)
    with grants.Site = Campus { is_answering: false } {
      check("dropped with the service", bandwidth.refresh().size, (calls - on_first) / 2)
    }

    check("left reserved", total_reserved(), 0)

    start = Clock.monotonic()
    with grants.Site = Loop { hops } {
      _ = bandwidth.admit(Request { name: "loop", from: "0", to: "0", kbps: 1 })
    }

    check("reserved by the loop", total_reserved(), hops)
    took = Clock.monotonic() - start
    if took > 30s { panic("one answer took {took}") }
  }
}

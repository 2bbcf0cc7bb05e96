// Times runs of admissions that each bump a call or two, with 100,000 calls held.

import bandwidth { ByPriority, CallId, Priority, Request }
import grants
import web

const crowd = 100_000
const run = 2000
const time_limit = 3s

// A call's `from` is its path: the links' names, with dashes between.
type Campus { capacities: Map<Text, Int> }

Campus is grants.Site {
  fn send(self, _service: Str, path: Str, _request: web.Request) -> grants.Site.send {
    links = path.trim_prefix("/path?from=")
      .cut('&').0
      .split('-')
      .map(name => "\{\"name\":\"{name}\",\"capacity_kbps\":{@capacities[name]},\"up\":true\}")

    body = "\{\"links\":[{links.join(",")}]\}".into_bytes()
    :ok(:response(web.Response { status: 200, body }))
  }
}

fn admit(path: Str, kbps: Int, priority: Priority) -> CallId {
  bandwidth.admit(Request { name: "call", from: path, to: "bo", kbps, priority })
}

// Takes `run` steps, and panics if they don't fit in the time limit.
fn time_run<E>(what: Str, step: fn(Int) fails E) fails E {
  start = Clock.monotonic()
  var done = 0
  while done < run and Clock.monotonic() - start < time_limit {
    step(done)
    done += 1
  }

  Console.print("{what}: {done} admissions in {Clock.monotonic() - start}")
  if done < run { panic("that was too slow") }
}

fn bump_on_a_full_backbone() {
  campus = Campus { capacities: Map.of(["in", "core", "out"], link => ("{link}", crowd)) }
  with bandwidth.Network = bandwidth.new_network(), grants.Site = campus {
    ids = List.filled_by(crowd, _ => admit("in-core-out", 1, :low))
    time_run("a full backbone", n => {
      _ = admit("in-core-out", 1, :normal)
      if bandwidth.take_drops().map(drop => drop.id) != [ids[crowd - 1 - n]] {
        panic("call {n} didn't bump just the newest low call")
      }
    })

    shown = bandwidth.usage().map(link => (link.by_priority, link.headroom))
    if shown != List.filled(3, (ByPriority { low: crowd - run, normal: run }, 0)) {
      panic("the links show {shown}")
    }
  }
}

fn main() { bump_on_a_full_backbone() }

// What the timing scripts share: a service in the same process, and ways to check their work.

import bandwidth { CallId, Priority, Request }
import grants
import json { Json }
import web

// Stands in for the link-status service, since a script can't use the tests' fake.
pub data StandIn {
  capacities: Map<Text, Int>,
  down: Set<Text> = Set(),
  is_answering: Bool = true,
  laps: Int = 1,  // How often each path is gone round. Each lap reports 1 kbps more than the last.
}

data Answer is Json { links: List<Entry> }
data Entry is Json { name: Text, capacity_kbps: Int, up: Bool }

// Returns a service whose links all have this capacity.
pub fn StandIn.new(links: [Text], capacity: Int) -> StandIn {
  StandIn { capacities: Map.of(links, link => (link, capacity)) }
}

pub StandIn is grants.Site {
  fn send(self, _service: Str, url: Str, _request: web.Request) -> grants.Site.send {
    if not @is_answering { return :ok(:lost(:no_response)) }
    body = json.encode(Answer { links: @entries_at(url) }).into_bytes()
    :ok(:response(web.Response { status: 200, body }))
  }
}

fn StandIn.entries_at(self, url: Str) -> List<Entry> {
  if url == "/links" { return @capacities.map((link, _) => @entry(link)) }

  path = url.trim_prefix("/path?from=").cut('&').0
  var entries = List<Entry>()
  for lap in 0..@laps {
    for link in path.split('-') { entries.push(@entry(link, lap)) }
  }

  entries
}

fn StandIn.entry(self, link: Str, lap: Int = 0) -> Entry {
  Entry { name: link, capacity_kbps: @capacities[link] + lap, up: not @down.has(link) }
}

// `path` is the links' names with dashes between. The stand-in reads it from the call's `from`.
pub fn admit(path: Str, kbps: Int, priority: Priority = :normal) -> CallId {
  bandwidth.admit(Request { name: "call", from: path, to: "bo", kbps, priority })
}

pub fn check(what: Str, actual: Int, expected: Int) {
  if actual != expected { panic("{what}: {actual}, and not {expected}") }
}

// Takes this many steps and prints how long they took, or panics as soon as that's over the limit.
pub fn check_time<E>(what: Str, limit: Duration, steps: Int, step: fn(Int) fails E) fails E {
  start = Clock.monotonic()
  for n in 0..steps {
    step(n)
    if Clock.monotonic() - start > limit {
      panic("{what}: over {limit} by step {n + 1} of {steps}")
    }
  }

  Console.print("{what}: {Clock.monotonic() - start}")
}

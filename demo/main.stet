// A small call controller. It places some calls, shows what an operator would see, and then watches
// the links until its calls have been dropped. README.md says how to run it.

import bandwidth { CallId, Drop, Request }
import grants
import settings
import tasks
import web

// This is how often the package tries a request, unless it's given a `bandwidth.Service`.
const attempts = 3

// A grant counts its requests and keeps them, so each call into the package gets a new one.
fn place(api: web.Client, request: Request) -> CallId {
  rule = grants.get("/path?from={request.from}&to={request.to}").max_calls(attempts)
  with grants.Site = grants.allow(api, [rule]) { bandwidth.admit(request) }
}

fn refresh(api: web.Client) -> List<Drop> {
  rule = grants.get("/links").max_calls(attempts)
  with grants.Site = grants.allow(api, [rule]) { bandwidth.refresh() }
}

fn print_links() {
  for link in bandwidth.usage() {
    status = if link.is_up { "{link.headroom} of {link.capacity} kbps free" } else { "down" }
    Console.print("  {link.name}: {status}")
  }
}

fn run(api: web.Client) {
  var calls = Map<CallId, Text>()
  for (name, kbps) in [("lecture", 2000), ("seminar", 2000), ("tutorial", 2000), ("voice", 64)] {
    id = place(api, Request { name, from: "library", to: "dorms", kbps }) catch refusal {
      Console.print("{refusal}")
      continue
    }

    calls[id] = name
    Console.print("admitted {name}")
  }

  if calls.keys().first() is some(id) {
    bandwidth.release(id)
    Console.print("ended {calls[id]}")
    calls.swap_remove(id)
  }

  print_links()
  Console.print("watching {calls.size.with_noun("call", "calls")}")
  while not calls.is_empty() and tasks.sleep(1s) is :woke {
    for drop in refresh(api) {
      Console.print("{drop}")
      calls.swap_remove(drop.id)  // A real controller hangs up here.
    }
  }

  print_links()
}

fn main() {
  url = settings.url("LINK_STATUS_URL")
    else fail settings.invalid("LINK_STATUS_URL", "it isn't set")
  with bandwidth.Network = bandwidth.new_network() { run(web.Client { site: web.site(url) }) }
}

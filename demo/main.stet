// A small call controller. It places some calls, one of them an emergency, shows what an operator
// would see, and then watches the links until its calls have been dropped. README.md says how to
// run it.

import bandwidth { CallId, Drop, Priority, Request }
import grants
import settings
import tasks
import web

// This is how often the package tries a request, unless it's given a `bandwidth.Service`.
const attempts = 3

// The video calls fill the link to the dorms, so the last call has to bump one.
const schedule: List<(Text, Int, Priority)> = [
  ("lecture", 2000, :normal),
  ("seminar", 2000, :normal),
  ("tutorial", 2000, :normal),
  ("voice", 64, :normal),
  ("security", 1000, :emergency),
]

// A grant counts its requests and keeps them, so each call into the package gets a new one.
fn place(api: web.Client, request: Request) -> CallId {
  rule = grants.get("/path?from={request.from}&to={request.to}").max_calls(attempts)
  with grants.Site = grants.allow(api, [rule]) { bandwidth.admit(request) }
}

fn refresh(api: web.Client) -> List<Drop> {
  rule = grants.get("/links").max_calls(attempts)
  with grants.Site = grants.allow(api, [rule]) { bandwidth.refresh() }
}

fn hang_up(edit calls: Map<CallId, Text>, drops: [Drop]) {
  for drop in drops {
    Console.print("{drop}")
    calls.swap_remove(drop.id)  // A real controller hangs up here.
  }
}

fn print_links() {
  for link in bandwidth.usage() {
    status = if link.is_up { "{link.headroom} of {link.capacity} kbps free" } else { "down" }
    Console.print("  {link.name}: {status}")
  }
}

fn run(api: web.Client) {
  var calls = Map<CallId, Text>()
  for (name, kbps, priority) in schedule {
    {
      calls[place(api, Request { name, from: "library", to: "dorms", kbps, priority })] = name
      Console.print("admitted {name}")
    } catch refusal {
      Console.print("{refusal}")
    }

    // A bumped call crowds its links until it's hung up, so this doesn't wait for a refresh.
    hang_up(edit calls, bandwidth.take_drops())
  }

  if calls.keys().first() is some(id) {
    bandwidth.release(id)
    Console.print("ended {calls[id]}")
    calls.swap_remove(id)
  }

  print_links()
  Console.print("watching {calls.size.with_noun("call", "calls")}")
  while not calls.is_empty() and tasks.sleep(1s) is :woke { hang_up(edit calls, refresh(api)) }

  print_links()
}

fn main() {
  url = settings.url("LINK_STATUS_URL")
    else fail settings.invalid("LINK_STATUS_URL", "it isn't set")
  with bandwidth.Network = bandwidth.new_network() { run(web.Client { site: web.site(url) }) }
}

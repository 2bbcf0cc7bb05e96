// An admission has all the attempts that the host gave it, and each has all of its timeout.

import bandwidth { Service }
import grants
import tasks
import web
import ./campus { headrooms, over, set_up_two_calls }

with bandwidth

// Loses this many requests, and then takes `lag` to pass one on to the fake service.
type Lossy { losses: Int, lag: Duration = 0s }

Lossy is grants.Site {
  fn send(edit self, service: Str, path: Str, sent: web.Request) -> grants.Site.send {
    is_lost = @losses > 0
    @losses -= 1
    end = tasks.sleep(if is_lost { sent.timeout else forever } else { @lag })
    if is_lost or end is not :woke { return :ok(:timed_out) }
    grants.Site.send(service, path, sent)
  }
}

test "a call is admitted on the fifth of five attempts" {
  _ = set_up_two_calls()
  request = over("a", "Z", 100)
  start = Clock.monotonic()
  id = with grants.Site = Lossy { losses: 4 } { bandwidth.admit(request, Service { attempts: 5 }) }

  expect Clock.monotonic() - start == 8.4s
  expect bandwidth.holds(id) and headrooms() == [800, 900]
}

type Attempts = Int where 1 <= it <= 200
type Milliseconds = Int where 1 <= it <= 60_000

test "a call is admitted if its last attempt is answered at the last moment" (
  attempts: Attempts,
  milliseconds: Milliseconds,
) {
  _ = set_up_two_calls()
  request = over("a", "Z", 100)
  timeout = 1ms * milliseconds
  with grants.Site = Lossy { losses: attempts - 1, lag: timeout - 1ms } {
    expect bandwidth.admit(request, Service { timeout, attempts }) succeeds
  }
}

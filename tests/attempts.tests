// An admission has all the attempts that the host gave it, and each has all of its timeout.

import bandwidth { Service }
import grants
import ./campus { headrooms, over, set_up_two_calls }
import ./faults { Fate, Unreliable, unreliable }

with bandwidth

// Loses this many requests, and then takes `lag` to pass one on.
fn losing(requests: Int, lag: Duration = 0s) -> Unreliable {
  unreliable(List.filled(requests, Fate.lost) + [Fate.slow_request(lag)])
}

test "a call is admitted on the fifth of five attempts" {
  _ = set_up_two_calls()
  request = over("a", "Z", 100)
  start = Clock.monotonic()
  id = with grants.Site = losing(4) { bandwidth.admit(request, Service { attempts: 5 }) }

  expect Clock.monotonic() - start == 8.4s
  expect bandwidth.holds(id) and headrooms() == [800, 900]
}

type Attempts = Int where 1 <= it <= 200
type Milliseconds = Int where 1 <= it <= 60_000

test "a call is admitted if its last attempt is answered at the last moment" (
  attempts: Attempts,
  milliseconds: Milliseconds,
) {
  _ = set_up_two_calls()
  request = over("a", "Z", 100)
  timeout = 1ms * milliseconds
  with grants.Site = losing(attempts - 1, lag: timeout - 1ms) {
    expect bandwidth.admit(request, Service { timeout, attempts }) succeeds
  }
}

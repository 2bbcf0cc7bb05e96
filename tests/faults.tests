// Delays and fails requests on their way to the fake service. The fake's own `fail_after` affects
// every caller, but `with grants.Site = unreliable(…)` only affects the code inside it.

import grants
import tasks
import web

// What becomes of one request.
pub type Fate =
  // It takes this long to reach the service, so its answer is fresh.
  | slow_request(Duration)
  // It reaches the service at once, so its answer is this old when it arrives.
  | slow_answer(Duration)
  // It never reaches the service, and ends like this after this long.
  | failure(web.SendResult, Duration)
  // It never reaches the service, and the caller waits out its timeout.
  | lost

pub type Unreliable {
  fates: List<Fate>,
  lasts: Duration,
  start: MonotonicTime,
  pub readonly asked_at: List<Duration> = [],  // Its age when each request came.
}

// Requests meet these fates in turn, and the last one repeats. Those that come once `lasts` is over
// go straight to the service.
pub fn unreliable(take fates: List<Fate>, lasts: Duration = forever) -> Unreliable {
  Unreliable { fates, lasts, start: Clock.monotonic() }
}

pub fn Unreliable.age(self) -> Duration { Clock.monotonic() - @start }

pub Unreliable is grants.Site {
  fn send(edit self, service: Str, path: Str, request: web.Request) -> grants.Site.send {
    fate = @fates[min(@asked_at.size, @fates.size - 1)]
    @asked_at.push(@age())
    if @age() >= @lasts { return grants.Site.send(service, path, request) }

    match fate {
      :slow_request(lag) => after(lag, () => grants.Site.send(service, path, request))
      :slow_answer(lag) => {
        answer = grants.Site.send(service, path, request)
        after(lag, () => answer)
      }
      :failure(outcome, lag) => after(lag, () => :ok(outcome))
      :lost => after(request.timeout else forever, () => :ok(:timed_out))
    }
  }
}

// As with a real request, a wait that's cut short looks like a timeout.
fn after(lag: Duration, finish: fn() -> grants.Site.send) -> grants.Site.send {
  if tasks.sleep(lag) is :woke { finish() } else { :ok(:timed_out) }
}

// Lets one task act while another's request is under way.
pub fn starting_at<T: Owned, E>(time: Duration, act: fn() -> T fails E) -> T fails E {
  _ = tasks.sleep(time)
  act()
}

// A refresh outlasts a short fault of the service, and still notices one that lasts.

import bandwidth { Service }
import grants
import tasks
import web
import ./campus { causes, over, set_up_two_calls }
import ./faults { Fate, unreliable }

with bandwidth

const bad_answer = bandwidth.Cause.service_failed(:bad_answer("status 503"))

test "a fault of 3 s ends no call" {
  (x, y) = set_up_two_calls()
  fault = each(web.reply(503), :lost(:no_response), web.reply(429, "", [("retry-after", "1")]))
  var outage = unreliable([:failure(fault, 0s)], lasts: 3s)
  with grants.Site = edit outage { expect bandwidth.refresh().is_empty() }
  expect outage.asked_at == [0s, 2.1s, 4.2s] and [x, y].all(bandwidth.holds)
}

test "a service that stays broken ends the calls, with no wait after the last attempt" {
  (x, y) = set_up_two_calls()
  (settings, took) = each(
    (Service {}, 4.2s),
    (Service { timeout: 60s }, 4.2s),
    (Service { timeout: forever }, 4.2s),
    (Service { timeout: 300ms }, 800ms),
    (Service { attempts: 1 }, 0s),
  )

  var outage = unreliable([:failure(web.reply(503), 0s)])
  drops = with grants.Site = edit outage { bandwidth.refresh(settings) }
  expect causes(drops) == Map.of_pairs([(x, bad_answer), (y, bad_answer)])
  expect outage.age() == took and outage.asked_at.size == settings.attempts
}

test "a deadline that comes between two attempts cancels the refresh" {
  (x, y) = set_up_two_calls()
  with grants.Site = unreliable([:failure(web.reply(503), 0s)]) {
    expect tasks.limit_waits(3s, () => bandwidth.refresh()) fails :canceled
  }

  expect [x, y].all(bandwidth.holds) and bandwidth.take_drops().is_empty()
}

test "an admission doesn't wait for a fault to pass" {
  _ = set_up_two_calls()
  request = over("a", "Z", 100)
  var outage = unreliable([:failure(web.reply(503), 0s)])
  with grants.Site = edit outage {
    expect bandwidth.admit(request) fails bandwidth.Refusal {
      reason: :service_failed(:bad_answer("status 503")),
      ..,
    }
  }

  expect outage.asked_at == [0s, 100ms, 200ms] and outage.age() == 200ms
}

type Milliseconds = Int where 0 <= it <= 2000
type ErrorStatus = u16 where 400 <= it <= 599
type Failure = status(ErrorStatus) | garbage | hang_up | half_answer | timed_out

fn Failure.outcome(self) -> web.SendResult {
  match self {
    :status(code) => web.reply(code)
    :garbage => web.reply(200, "<html>")
    :hang_up => :lost(:no_response)
    :half_answer => :truncated(200, :ended_early)
    :timed_out => :timed_out
  }
}

// How each of three requests would fail, and how long that would take.
type Failures = [(Failure, Milliseconds); 3]

fn fates_of(failures: Failures) -> List<Fate> {
  failures.map(((failure, lag)) => Fate.failure(failure.outcome(), 1ms * lag))
}

// How many milliseconds before the 4 s are up the service is back.
type Spare = Int where 0 <= it <= 4000

test "no call is ended if the service works from 4 s on, however it fails until then" (
  failures: Failures,
  spare: Spare,
) {
  (x, y) = set_up_two_calls()
  with grants.Site = unreliable(fates_of(failures), lasts: 4s - 1ms * spare) {
    expect bandwidth.refresh().is_empty() and [x, y].all(bandwidth.holds)
  }
}

test "a deadline of just over 6.2 s is enough to notice a dead service, however it fails" (
  failures: Failures,
) {
  (x, y) = set_up_two_calls()
  with grants.Site = unreliable(fates_of(failures)) {
    drops = tasks.limit_waits(6201ms, () => bandwidth.refresh())
    expect Set.of(drops.map(drop => drop.id)) == Set.of([x, y]) and not [x, y].any(bandwidth.holds)
  }
}

// A refresh outlasts a short fault of the service, and still notices one that lasts.

import bandwidth { Bump, Cause, Service }
import grants
import tasks
import web
import ./campus { causes, headrooms, over, place, set_up_two_calls }
import ./faults { Fate, starting_at, unreliable }

with bandwidth

const bad_answer = Cause.service_failed(:bad_answer("status 503"))

test "a fault of 3 s ends no call" {
  (x, y) = set_up_two_calls()
  fault = each(web.reply(503), :lost(:no_response), web.reply(429, "", [("retry-after", "1")]))
  var outage = unreliable([:failure(fault, 0s)], lasts: 3s)
  with grants.Site = edit outage { expect bandwidth.refresh().is_empty() }
  expect outage.asked_at == [0s, 2.1s, 4.2s] and [x, y].all(bandwidth.holds)
}

test "a service that stays broken ends the calls, with no wait after the last attempt" {
  (x, y) = set_up_two_calls()
  (settings, took) = each(
    (Service {}, 4.2s),
    (Service { timeout: 60s }, 4.2s),
    (Service { timeout: forever }, 4.2s),
    (Service { timeout: 300ms }, 800ms),
    (Service { attempts: 1 }, 0s),
  )

  var outage = unreliable([:failure(web.reply(503), 0s)])
  drops = with grants.Site = edit outage { bandwidth.refresh(settings) }
  expect causes(drops) == Map.of_pairs([(x, bad_answer), (y, bad_answer)])
  expect outage.age() == took and outage.asked_at.size == settings.attempts
}

test "the drops give the trouble of the last attempt" {
  (x, y) = set_up_two_calls()
  var outage = unreliable([
    :failure(:lost(:no_response), 0s),
    :failure(web.reply(503), 0s),
    :failure(web.reply(200, `{"links":[]}`), 0s),
  ])

  drops = with grants.Site = edit outage { bandwidth.refresh() }
  cause = Cause.service_failed(:bad_answer("the list of links is empty"))
  expect causes(drops) == Map.of_pairs([(x, cause), (y, cause)]) and outage.age() == 4.2s
  expect "{cause}" == "the link-status service gave a bad answer: the list of links is empty"
}

test "under a grant of one request, a refresh waits once and then gives that request's trouble" {
  (x, y) = set_up_two_calls()
  var outage = unreliable([:failure(web.reply(503), 0s), :failure(:not_sent(:not_granted), 0s)])
  drops = with grants.Site = edit outage { bandwidth.refresh() }
  expect causes(drops) == Map.of_pairs([(x, bad_answer), (y, bad_answer)]) and outage.age() == 2.1s
}

test "a refresh that gives up returns a bump from while it waited, and spares the new call" {
  (x, y) = set_up_two_calls()
  request = over("a", "E", 950, :emergency)
  start = Clock.monotonic()
  (drops, e) = tasks.all(
    () => with grants.Site = unreliable([:failure(web.reply(503), 0s)]) { bandwidth.refresh() },
    () => starting_at(1s, () => bandwidth.admit(request)),
  )

  bumped = Cause.bumped(Bump { id: e, request, link: "a" })
  expect causes(drops) == Map.of_pairs([(x, bumped), (y, bad_answer)])
  expect Clock.monotonic() - start == 4.2s and bandwidth.holds(e) and headrooms() == [50, 1000]
}

test "a call on no links outlasts every link, but not the service" {
  (x, y) = set_up_two_calls()
  z = place("", "Z", 100)
  for link in ["a", "b"] { grants.Site.take_down(link) }
  expect causes(bandwidth.refresh())
    == Map.of_pairs([(x, Cause.link_down("a")), (y, Cause.link_down("b"))])
  expect bandwidth.holds(z)

  grants.Site.fail_after(0, :server_error)
  expect causes(bandwidth.refresh()) == Map.of_pairs([(z, bad_answer)])
}

test "a deadline that comes between two attempts cancels the refresh" {
  (x, y) = set_up_two_calls()
  with grants.Site = unreliable([:failure(web.reply(503), 0s)]) {
    expect tasks.limit_waits(3s, () => bandwidth.refresh()) fails :canceled
  }

  expect [x, y].all(bandwidth.holds) and bandwidth.take_drops().is_empty()
}

test "an admission doesn't wait for a fault to pass" {
  _ = set_up_two_calls()
  request = over("a", "Z", 100)
  var outage = unreliable([:failure(web.reply(503), 0s)])
  with grants.Site = edit outage {
    expect bandwidth.admit(request) fails bandwidth.Refusal {
      reason: :service_failed(:bad_answer("status 503")),
      ..,
    }
  }

  expect outage.asked_at == [0s, 100ms, 200ms] and outage.age() == 200ms
}

type Milliseconds = Int where 0 <= it <= 2000
type ErrorStatus = u16 where 400 <= it <= 599
type Failure = status(ErrorStatus) | garbage | hang_up | half_answer | timed_out

fn Failure.outcome(self) -> web.SendResult {
  match self {
    :status(code) => web.reply(code)
    :garbage => web.reply(200, "<html>")
    :hang_up => :lost(:no_response)
    :half_answer => :truncated(200, :ended_early)
    :timed_out => :timed_out
  }
}

// How each of three requests would fail, and how long that would take.
type Failures = [(Failure, Milliseconds); 3]

fn fates_of(failures: Failures) -> List<Fate> {
  failures.map(((failure, lag)) => Fate.failure(failure.outcome(), 1ms * lag))
}

// How many milliseconds before the 4 s are up the service is back.
type Spare = Int where 0 <= it <= 4000

test "no call is ended if the service works from 4 s on, however it fails until then" (
  failures: Failures,
  spare: Spare,
) {
  (x, y) = set_up_two_calls()
  with grants.Site = unreliable(fates_of(failures), lasts: 4s - 1ms * spare) {
    expect bandwidth.refresh().is_empty() and [x, y].all(bandwidth.holds)
  }
}

test "a deadline of just over 6.2 s is enough to notice a dead service, however it fails" (
  failures: Failures,
) {
  (x, y) = set_up_two_calls()
  with grants.Site = unreliable(fates_of(failures)) {
    drops = tasks.limit_waits(6201ms, () => bandwidth.refresh())
    expect Set.of(drops.map(drop => drop.id)) == Set.of([x, y]) and not [x, y].any(bandwidth.holds)
  }
}

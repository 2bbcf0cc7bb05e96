// A controller that refreshes on a timer, so that its refreshes overlap.

import bandwidth { CallId, Drop }
import grants
import tasks
import web
import ./campus { causes, headrooms, over, place, set_up_two_calls }
import ./faults { Fate, starting_at, unreliable }

with bandwidth

const no_answer = bandwidth.Cause.service_failed(:no_answer("no response in time"))

// It ends after 6.2s.
fn lost_refresh() -> List<Drop> {
  with grants.Site = unreliable([:lost]) { bandwidth.refresh() }
}

test "a lost refresh drops nothing if another got a list while it waited" {
  (x, y) = set_up_two_calls()
  (lost, answered) = tasks.all(lost_refresh, () => starting_at(5s, () => bandwidth.refresh()))

  expect lost.is_empty() and answered.is_empty()
  expect bandwidth.holds(x) and bandwidth.holds(y) and headrooms() == [900, 900]
}

test "a list that overtakes a lost refresh only drops the calls on links that are down" {
  (x, y) = set_up_two_calls()
  grants.Site.take_down("a")
  (lost, answered) = tasks.all(lost_refresh, () => starting_at(5s, () => bandwidth.refresh()))

  expect causes(answered) == Map.of_pairs([(x, bandwidth.Cause.link_down("a"))])
  expect lost.is_empty() and bandwidth.holds(y)
}

test "a lost refresh that a list overtook still returns the drops that are waiting" {
  (x, y) = set_up_two_calls()
  (lost, _) = tasks.all(lost_refresh, () => starting_at(5s, () => {
    expect bandwidth.refresh().is_empty()
    grants.Site.take_down("a")
    expect place("a", "Z", 1) fails bandwidth.Refusal { .. }
  }))

  expect causes(lost) == Map.of_pairs([(x, bandwidth.Cause.link_down("a"))])
  expect bandwidth.holds(y)
}

test "a list spares nothing from a lost refresh that begins after it" {
  (x, y) = set_up_two_calls()
  start = Clock.monotonic()
  (_, _, third) = tasks.all(
    () => {
      expect lost_refresh().is_empty() and Clock.monotonic() - start == 6.2s
      expect bandwidth.holds(x) and bandwidth.holds(y)
    },
    () => starting_at(5s, () => bandwidth.refresh()),
    () => starting_at(5.5s, lost_refresh),
  )

  expect Clock.monotonic() - start == 11.7s
  expect causes(third) == Map.of_pairs([(x, no_answer), (y, no_answer)])
  expect headrooms() == [1000, 1000]
}

test "of two refreshes that fail, the one that ends first drops the calls" {
  (x, y) = set_up_two_calls()
  grants.Site.fail_after(0, :server_error)
  start = Clock.monotonic()
  ((lost, lost_at), (refused, refused_at)) = tasks.all(
    () => (lost_refresh(), Clock.monotonic() - start),
    () => starting_at(5s, () => (bandwidth.refresh(), Clock.monotonic() - start)),
  )

  expect causes(lost) == Map.of_pairs([(x, no_answer), (y, no_answer)]) and lost_at == 6.2s
  expect refused.is_empty() and refused_at == 9.2s
}

test "an admission during a lost refresh spares only its own call" {
  (x, y) = set_up_two_calls()
  (lost, z) = tasks.all(lost_refresh, () => starting_at(3s, () => place("a", "Z", 50)))

  expect causes(lost) == Map.of_pairs([(x, no_answer), (y, no_answer)])
  expect bandwidth.holds(z) and headrooms() == [950, 1000]
}

type Action = admission | answered_refresh | refused_refresh | lost_refresh

// `start` and `lag` are in halves of a second.
data Job { action: Action, start: Int where 0 <= it <= 16, lag: Int where 0 <= it <= 3 }
type Jobs = List<Job> where it.size <= 8

// `calls` has the one that was admitted, or those that were dropped.
data Run { action: Action, began: MonotonicTime, ended: MonotonicTime, calls: List<CallId> }

fn run(job: Job) -> Run {
  began = Clock.monotonic()
  request = over("a", "Z", 1)
  fate: Fate = match job.action {
    :admission | :answered_refresh => :slow_request(500ms * job.lag)
    :refused_refresh => :failure(web.reply(503), 500ms * job.lag)
    :lost_refresh => :lost
  }

  calls: List<CallId> = with grants.Site = unreliable([fate]) {
    if job.action == :admission {
      [bandwidth.admit(request)]
    } else {
      bandwidth.refresh().map(drop => drop.id)
    }
  }

  Run { action: job.action, began, ended: Clock.monotonic(), calls }
}

test "a failed refresh drops the calls from before it, unless a list arrives while it waits" (
  jobs: Jobs,
) {
  (x, y) = set_up_two_calls()
  var admitted_at = Map.of([x, y], id => (id, Clock.monotonic()))

  // Each job has an offset of its own, so that no two act at the same moment.
  runs = tasks.map_index(
    jobs.size,
    at => starting_at(500ms * jobs[at].start + 10ms * (at + 1), () => run(jobs[at])),
  )

  lists = runs.filter(done => done.action == :answered_refresh).map(done => done.ended)
  for done in runs.sorted_by(each => each.ended) {
    if done.action == :admission {
      admitted_at[done.calls[0]] = done.ended
    } else if lists.any(arrived => done.began <= arrived <= done.ended) {
      expect done.calls.is_empty()
    } else {
      expect Set.of(done.calls)
        == Set.of(admitted_at.keys().filter(id => admitted_at[id] < done.began))
      admitted_at.retain((_, time) => time > done.began)
    }
  }

  expect admitted_at.keys().all(bandwidth.holds)
}

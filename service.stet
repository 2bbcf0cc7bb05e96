// Asks the link-status service. This is the package's only way out, and it goes through
// `grants.Site`, so the host program chooses the address and the requests that are allowed.

import grants
import json { Json }
import tasks
import web
import ./ledger { Amount }
import ./links { Listing, Report }
import ./outcomes { Trouble }

// The wait between two attempts.
const pause = 100ms

// An attempt of a refresh that fails early is waited out to this length, or to its timeout if
// that's less. Otherwise a service that's restarting could use up all of the attempts at once.
const refresh_attempt_length = 2s

pub type Attempts = Int where it >= 1

// `name` is what the host's grant calls the service, and `timeout` limits each attempt. With one of
// zero or less, nothing is sent and the trouble is `:not_asked`.
pub data Service { name: Text = "link-status", timeout: Duration = 2s, attempts: Attempts = 3 }

// A path is read whole, so one odd entry spoils it.
data PathAnswer is Json { links: List<LinkJson> }

// The entries in a list of all links are read one by one, so that an odd one doesn't spoil the
// rest.
data ListAnswer is Json { links: List<json.RawJson> }

// A usable entry. No field has a default, since a guess could admit a call that doesn't fit.
data LinkJson is Json { name: Text, capacity_kbps: Amount, up: Bool }

// All that's read of an odd entry.
data NameJson is Json { name: Text }

// The host's grant doesn't allow the request, or doesn't allow it again.
data NotGranted { detail: Text }

// Returns the links between two endpoints in order, or none if there's no path.
internal fn Service.path(self, from: Str, to: Str) -> List<Report>? fails Trouble {
  claim if succeeds {
    last Service.get returned response
      and if result is some(reports) {
        path_in(response) returned reports
      } else {
        response.status == 404
      }
  }

  // A request's timeout leaves out its wait for the host's rate limit, which the service can
  // stretch to a day with a Retry-After. Someone is waiting for this call, so that counts too.
  tasks.limit_waits((@timeout + pause) * @attempts, () => @with_retries(() => {
    response = @get("/path?from={from}&to={to}")
    if response.status == 404 { none } else { some(path_in(response)) }
  })) catch :canceled {
    if tasks.is_canceled() { fail Trouble.canceled }
    fail Trouble.no_answer("not in time, counting any wait for the rate limit or a Retry-After")
  }
}

internal fn Service.all_links(self) -> Listing fails Trouble {
  claim if succeeds {
    last Service.get returned response and listing_in(response) returned result
  }

  // A service that's out of reach never passes for one that wasn't asked. Nor does one that failed
  // all the requests that the grant allows.
  claim if fails :not_asked(_) {
    @has_own_fault()
      or (Service.get.calls.size == 1 and grants.Site.send returned :ok(:not_sent(:not_granted)))
  }

  @with_retries(
    () => listing_in(@get("/links")),
    shortest_attempt: min(@timeout, refresh_attempt_length),
  )
}

// Asks until there's an answer. An attempt that fails early is waited out to `shortest_attempt`.
//
// `web.Retry` wouldn't ask again after a garbled answer, and it silently stops early when the
// caller's deadline is near. Either would have calls dropped for a single fault.
fn Service.with_retries<T: Owned>(
  self,
  ask: fn() -> T fails Trouble | NotGranted,
  shortest_attempt: Duration = 0s,
) -> T fails Trouble {
  if @timeout <= 0s {
    fail :not_asked("a timeout of {@timeout} leaves it no time to answer")
  }

  var last_trouble: Trouble? = none, wait_before_retry = 0s
  for attempt in 0..@attempts {
    invariant attempt == 0 or last_trouble is not none

    if attempt > 0 and tasks.sleep(wait_before_retry) is not :woke { fail :canceled }

    began = Clock.monotonic()
    return ask() catch e {
      match e {
        // If the host allows fewer requests than there are attempts, the last real one decides.
        NotGranted(_) if attempt > 0 => break
        NotGranted(refused) => fail :not_asked(refused.detail)
        Trouble(trouble) if trouble is :not_asked(_) | :canceled => fail trouble
        Trouble(trouble) => last_trouble = trouble
      }

      took = Clock.monotonic() - began
      wait_before_retry = max(shortest_attempt - took, 0s) + pause
      continue
    }
  }

  if tasks.is_canceled() { fail :canceled }  // The caller's own deadline looks like a timeout.
  fail last_trouble else never
}

fn Service.get(self, path: Href) -> web.Response fails Trouble | NotGranted {
  proved require @timeout > 0s
  claim before grants.Site.send(name, _, request) { name == @name and request.timeout == @timeout }

  // The service always has some time to answer, or its silence would mean nothing.
  claim before grants.Site.send(_, _, request) { request.timeout is some(time) and time > 0s }

  // A request that may have reached the service never passes for one that wasn't made.
  claim if fails Trouble(:not_asked(_)) { @has_own_fault() }

  // Nor does a service that's silent or out of reach pass for a cancel, which would drop nothing.
  claim if fails Trouble(:canceled) {
    grants.Site.send never returned :ok(
      :timed_out | :lost(_) | :truncated(_, _) | :not_sent(:timed_out | :refused(_))
    )
  }

  outcome = grants.SiteClient { service: @name, timeout: @timeout }.send(path, web.Request {})
  match outcome {
    :response(response) => response
    :too_large(_, _) => fail :bad_answer(outcome.describe())
    :not_sent(:not_granted) => fail NotGranted { detail: outcome.describe() }
    :invalid(_) | :not_sent(:denied | :too_many | :no_credential | :tls_unavailable) =>
      fail :not_asked(outcome.describe())
    // `no_turn` means that the caller can't wait for the host's rate limit.
    :canceled(_) | :not_sent(:no_turn(_)) => fail :canceled
    :not_sent(_) | :truncated(_, _) | :lost(_) | :timed_out => fail :no_answer(outcome.describe())
  }
}

fn path_in(response: web.Response) -> List<Report> fails Trouble {
  claim succeeds == (response.status == 200 and json.decode<PathAnswer> returned _)
  claim if succeeds {
    last json.decode<PathAnswer>(response.body) returned answer
      and result.map(report => (report.name, report.capacity, report.is_up))
        == answer.links.map(link => (link.name, link.capacity_kbps, link.up))
  }

  decode_answer<PathAnswer>(response).links.map(link => link.report())
}

fn listing_in(response: web.Response) -> Listing fails Trouble {
  claim if succeeds {
    response.status == 200
      and last json.decode<ListAnswer>(response.body) returned answer
      and result.reports.map(report => (report.name, report.capacity, report.is_up))
        == answer.links
          .filter_map(entry => json.try_decode<LinkJson>(entry.text()))
          .map(link => (link.name, link.capacity_kbps, link.up))
  }

  var listing = Listing { reports: [] }
  for entry in decode_answer<ListAnswer>(response).links {
    if json.try_decode<LinkJson>(entry.text()) is some(link) {
      listing.reports.push(link.report())
    } else if json.try_decode<NameJson>(entry.text()) is some(named) {
      listing.odd.push(named.name)
    }
  }

  // A service that has just restarted may know of no links yet, which doesn't mean that all are
  // down.
  if listing.reports.is_empty() { fail :bad_answer(why_nothing_is_usable(response)) }
  listing
}

// A list is written as a path is, so reading it as strictly finds the fault in its first entry.
fn why_nothing_is_usable(response: web.Response) -> Text {
  fault = json.find_read_error<PathAnswer>(response.body) else return "the list of links is empty"
  "{fault}"
}

fn decode_answer<T: Json + Owned>(response: web.Response) -> T fails Trouble {
  if response.status != 200 { fail :bad_answer("status {response.status}") }
  json.decode<T>(response.body) catch e { fail :bad_answer("{e}") }
}

fn LinkJson.report(self) -> Report { Report { name: @name, capacity: @capacity_kbps, is_up: @up } }

// Whether a request couldn't be sent for want of something in this program.
internal spec fn Service.has_own_fault(self) -> Bool {
  @timeout <= 0s
    or grants.Site.send returned :ok(
      :invalid(_) | :not_sent(:denied | :too_many | :no_credential | :tls_unavailable)
    )
}

// What a refresh makes of a list of links that isn't as it should be.

import bandwidth { CallId, Cause, Refusal }
import grants
import tasks
import web
import ./campus { causes, place, set_up_two_calls }

with bandwidth

const a = `{"name":"a","capacity_kbps":1000,"up":true}`
const b = `{"name":"b","capacity_kbps":1000,"up":true}`
const spare = `{"name":"spare","capacity_kbps":null,"up":false}`

// Has the service give these entries to the next `requests` requests.
fn answer_with(entries: [Text], requests: Int = 1) {
  for _ in 0..requests {
    grants.Site.send.answer_next(:ok(web.reply(200, "\{\"links\":[{entries.join(",")}]\}")))
  }
}

fn lists_asked_for() -> Int {
  grants.Site.send.calls.count(sent => sent.args.path == "/links")
}

fn links() -> List<Text> {
  bandwidth.usage().map(link => {
    "{link.name} {if link.is_up { "up" } else { "down" }}, {link.headroom} of {link.capacity}"
  })
}

test "an odd entry for an unused link ends no call" {
  (x, y) = set_up_two_calls()
  answer_with([a, b, spare])
  expect bandwidth.refresh().is_empty() and lists_asked_for() == 1
  expect links() == ["a up, 900 of 1000", "b up, 900 of 1000", "spare down, 0 of 0"]
  expect bandwidth.holds(x) and bandwidth.holds(y)
}

test "an entry with no name is skipped" {
  _ = set_up_two_calls()
  answer_with([a, b, `{"capacity_kbps":5,"up":true}`])
  expect bandwidth.refresh().is_empty() and lists_asked_for() == 1
  expect links() == ["a up, 900 of 1000", "b up, 900 of 1000"]
}

test "an odd entry takes its own link down, until the service reports it again" {
  (x, y) = set_up_two_calls()
  grants.Site.set_link("a", 800)
  grants.Site.set_link("b", -1)
  expect causes(bandwidth.refresh()) == Map.of_pairs([(y, Cause.link_down("b"))])
  expect lists_asked_for() == 1 and bandwidth.holds(x)
  expect links() == ["a up, 700 of 800", "b down, 0 of 1000"]

  expect place("b", "Z", 100) fails Refusal { reason: :service_failed(:bad_answer(_)), .. }

  grants.Site.set_link("b", 1000)
  expect bandwidth.holds(place("b", "Z", 100))
    and links() == ["a up, 700 of 800", "b up, 900 of 1000"]
}

test "a link with both a healthy and an odd entry is down, whichever comes first" {
  (x, y) = set_up_two_calls()
  odd = `{"name":"b","capacity_kbps":500,"up":"yes"}`
  if each(true, false) { answer_with([odd, a, b]) } else { answer_with([a, b, odd]) }
  expect causes(bandwidth.refresh()) == Map.of_pairs([(y, Cause.link_down("b"))])
  expect bandwidth.holds(x) and links() == ["a up, 900 of 1000", "b down, 0 of 1000"]
}

// Each way to write a field, and what it says if it's usable.
table Name | json: Str               | link: Str? {
  a        | `"name":"a"`            | "a"
  b        | `"name":"b"`            | "b"
  new      | `"name":"new"`          | "new"
  blank    | `"name":""`             | ""
  missing  | `"id":"a"`              | none
  null     | `"name":null`           | none
  number   | `"name":5`              | none
  twice    | `"name":"a","name":"b"` | none
}

table Capacity | json: Str                             | kbps: Int? {
  whole        | `"capacity_kbps":800`                 | 800
  point        | `"capacity_kbps":1200.0`              | 1200
  zero         | `"capacity_kbps":0`                   | 0
  missing      | `"capacity":800`                      | none
  null         | `"capacity_kbps":null`                | none
  negative     | `"capacity_kbps":-1`                  | none
  fraction     | `"capacity_kbps":0.5`                 | none
  places       | `"capacity_kbps":800.00`              | none
  exponent     | `"capacity_kbps":1e5`                 | none
  quoted       | `"capacity_kbps":"800"`               | none
  huge         | `"capacity_kbps":9223372036854775808` | none
}

table Status | json: Str             | is_up: Bool? {
  up         | `"up":true`           | true
  down       | `"up":false`          | false
  missing    | `"status":[{}]`       | none
  null       | `"up":null`           | none
  number     | `"up":1`              | none
  twice      | `"up":true,"up":true` | none
}

type Entry = healthy(Name) | any_object(Name, Capacity, Status) | null | list
type Entries = List<Entry> where it.size <= 5

fn Entry.fields(self) -> (Name, Capacity, Status)? {
  match self {
    :healthy(name) => (name, Capacity.whole, Status.up)
    :any_object(name, capacity, status) => (name, capacity, status)
    :null | :list => none
  }
}

fn Entry.is_usable(self) -> Bool {
  (name, capacity, status) = @fields() else return false
  name.link is not none and capacity.kbps is not none and status.is_up is not none
}

fn Entry.json(self) -> Text {
  (name, capacity, status) = @fields()
    else return if self == :null { "null" } else { `["a",5,true]` }
  "\{{name.json},{capacity.json},{status.json}\}"
}

// Returns the link's state and capacity by each entry that names it. `last` is its last capacity.
fn said_of(link: Str, last: Int, entries: [Entry]) -> List<(Bool, Int)> {
  entries.filter_map(entry => {
    (name, capacity, status) = try entry.fields()
    if name.link != link { return none }
    if capacity.kbps is some(kbps) and status.is_up is some(is_up) { return (is_up, kbps) }
    (false, last)
  })
}

test "whatever else is in a usable list, a link goes by its own entries" (
  before: Entries,
  after: Entries,
) {
  (x, y) = set_up_two_calls()
  entries = before + [Entry.healthy(each(Name.a, Name.b, Name.new))] + after
  answer_with(entries.map(entry => entry.json()))
  drops = bandwidth.refresh()
  expect lists_asked_for() == 1

  var expected = Map<Text, (Bool, Int)>(), lost = Map<CallId, Cause>()
  for (link, last, call) in [
    ("a", 1000, some(x)),
    ("b", 1000, y),
    ("new", 0, none),
    ("", 0, none),
  ] {
    said = said_of(link, last, entries)
    if said.is_empty() and call is none { continue }
    is_up = not said.is_empty() and said.all(each => each.0)
    expected[link] = (is_up, said.map(each => each.1).min() else last)
    if call is some(id) {
      expect bandwidth.holds(id) == is_up
      if not is_up { lost[id] = :link_down(link) }
    }
  }

  expect causes(drops) == lost
  expect Map.of(bandwidth.usage(), link => (link.name, (link.is_up, link.capacity))) == expected
}

test "a path is only accepted if each of its entries is wholly usable" (entries: Entries) {
  is_usable = entries.all(entry => entry.is_usable())
  answer_with(entries.map(entry => entry.json()), requests: if is_usable { 1 } else { 3 })
  _ = place("", "X", 100) catch _ {}  // The entries take the place of this path.
  expect is_usable != bandwidth.refusals().any(refusal => refusal.reason is :service_failed(_))
}

test "an empty list is asked for again" {
  _ = set_up_two_calls()
  answer_with([])
  start = Clock.monotonic()
  expect bandwidth.refresh().is_empty() and Clock.monotonic() - start == 2.1s
  expect links() == ["a up, 900 of 1000", "b up, 900 of 1000"]
}

test "three lists with nothing usable end the calls for a bad answer, and change no link" {
  (x, y) = set_up_two_calls()
  answer_with(if each(true, false) { [] } else { [spare] }, requests: 3)
  start = Clock.monotonic()
  drops = bandwidth.refresh()
  expect Set.of(drops.map(drop => drop.id)) == Set.of([x, y]) and Clock.monotonic() - start == 4.2s
  expect drops.all(drop => drop.cause is :service_failed(:bad_answer(_)))
  expect links() == ["a up, 1000 of 1000", "b up, 1000 of 1000"]
}

test "a list with one usable entry is believed, even if that says down" {
  (x, y) = set_up_two_calls()
  answer_with([`{"name":"a","capacity_kbps":1000,"up":false}`])
  expect causes(bandwidth.refresh())
    == Map.of_pairs([(x, Cause.link_down("a")), (y, Cause.link_down("b"))])
}

test "a list with no wholly usable entry says nothing of any link" (entries: Entries) {
  (x, y) = set_up_two_calls()
  before = links()
  answer_with(entries.filter(entry => not entry.is_usable()).map(entry => entry.json()))

  // The second attempt is canceled, so only the first could have changed anything.
  expect tasks.limit_waits(1s, () => bandwidth.refresh()) fails :canceled
  expect links() == before and bandwidth.holds(x) and bandwidth.holds(y)
}

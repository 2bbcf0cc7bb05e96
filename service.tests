import grants { FakeSite }

with grants.Site = FakeSite {}

const two_links = `{"links":[{"name":"a","capacity_kbps":100,"up":true,"vendor":"x"},{"name":"b","capacity_kbps":0,"up":false}]}`

test "a path is asked of the named service, and read in order" {
  grants.Site.replies = [web.reply(200, two_links)]
  expect Service { name: "noc" }.path("sip:ann@x", "b&to=c d") == [
    Report { name: "a", capacity: 100, is_up: true },
    Report { name: "b", capacity: 0, is_up: false },
  ]

  expect grants.Site.sent.map(sent => "{sent.service} {sent.method} {sent.path}")
    == ["noc GET /path?from=sip%3Aann%40x&to=b%26to%3Dc%20d"]
}

test "a 404 means that there's no path, but is no answer about the links" {
  expect Service {}.path("ann", "bo") is none
  expect Service {}.all_links() fails :bad_answer("status 404")
}

test "no other status means that there's no path, or is read as one" {
  status: u16 = each(201, 302, 400, 401, 403, 410, 429, 500, 503)
  grants.Site.replies = List.filled(3, web.reply(status, two_links))
  expect Service {}.path("ann", "bo") fails :bad_answer("status {status}")
}

test "a path with no links is a path" {
  grants.Site.replies = [web.reply(200, `{"links":[]}`)]
  expect Service {}.path("ann", "ann") is some([])
}

test "a path that leaves anything to guess is rejected whole" {
  body = each(
    "",
    `{}`,
    `{"links":null}`,
    `{"links":[{"name":"a","up":true}]}`,
    `{"links":[{"name":"a","capacity_kbps":5}]}`,
    `{"links":[{"name":"a","capacity_kbps":-1,"up":true}]}`,
    `{"links":[{"name":"a","capacity_kbps":99999999999999999999,"up":true}]}`,
    two_links[..70],
  )

  grants.Site.replies = List.filled(3, web.reply(200, body))
  expect Service {}.path("ann", "bo") fails :bad_answer(_)
}

test "an operator is told why a list of links had nothing usable" {
  (body, why) = each(
    (`{"links":[]}`, "the list of links is empty"),
    (`{"links":[5,null]}`, `"links[0]": must be an object`),
    (
      `{"links":[{"name":"a","capacity_kbps":null,"up":true}]}`,
      `"links[0].capacity_kbps": is null`,
    ),
  )

  grants.Site.replies = [web.reply(200, body)]
  expect Service { attempts: 1 }.all_links() fails :bad_answer(why)
}

test "an answer over 16 MiB is unusable, even if it's valid" {
  padded = two_links + " ".repeat((16 << 20) - two_links.size)
  grants.Site.replies = [web.reply(200, padded), web.reply(200, padded + " ")]
  expect Service { attempts: 1 }.all_links().reports.size == 2
  expect Service { attempts: 1 }.all_links() fails :bad_answer(_)
}

test "a passing fault is tried again, without waiting as long as the service asks" {
  fault = each(
    web.SendResult.timed_out,
    :lost(:no_response),
    :not_sent(:peer_closed),
    web.reply(500),
    web.reply(200, "<html>"),
    web.reply(503, "", [("retry-after", "3600")]),
  )

  grants.Site.replies = [fault, fault, web.reply(200, two_links)]
  start = Clock.monotonic()
  expect Service {}.all_links().reports.size == 2
  expect Clock.monotonic() - start < 7s
}

test "the service is given up on after the last attempt" {
  grants.Site.replies = [:lost(:no_response), :lost(:no_response), web.reply(200, two_links)]
  expect Service { attempts: 2 }.all_links() fails :no_answer(_)
  expect grants.Site.sent.size == 2
}

test "the last attempt's trouble is the one that's reported" {
  grants.Site.replies = [:lost(:no_response), web.reply(500), web.reply(503)]
  expect Service {}.all_links() fails :bad_answer("status 503")
}

test "there's always at least one attempt" { expect Attempts.of(0) is none }

test "a request that the host doesn't allow isn't the service's fault" {
  grants.Site.rules = []
  expect Service {}.all_links() fails :not_asked(_)
}

test "if the host allows no second attempt, the first one decides" {
  grants.Site.rules = [grants.get("/links")]
  grants.Site.replies = [:lost(:no_response)]
  expect Service {}.all_links() fails :no_answer(_)
}

test "the caller's own deadline isn't the service's fault" {
  grants.Site.replies = [web.reply(503), web.reply(503), web.reply(503)]
  expect tasks.limit_waits(10ms, () => Service {}.all_links()) fails :canceled
}

# Reviews

## 2027-01-07, at ce0ca1f
One bug, of speed. I found no wrong answer, lost reservation or panic.

I read the code and its claims, and called the package from a controller and from tests that aren't committed. Against a real HTTP server I tried README.md's example, 17 odd endpoint names, odd JSON, a redirect, a 429, 300 refreshes whose deadline came in the middle of a request, and bursts of callers while a refresh ran. Against the fake I tried slow answers that overlap, 1,000 equal calls that were changed and then bumped, a ringing call that's changed, and the largest amount.

### Bug: a run of small bumps on a busy link takes minutes, and holds up emergency calls
- **Input:** every path is `in`, `core`, `out`, each of 100,000 kbps. Admit 100,000 low calls of 1 kbps, which fills them. Then admit 2,000 normal calls of 1 kbps, one after another. Each has to bump just one call. I used `stet build`, and a service in the same process as test/scale.stet does.
- **Right answer:** a few seconds at most. The priorities ticket expects 100,000 calls to be held, and a full link is what priorities are for. At that size, 20,000 admissions that bump nobody take 0.04 s in all, and one that bumps 50,000 takes 0.13 s.
- **What it did:** it bumped 2,000 calls, and took 156 s. Bumping one call costs 65 to 80 ms, about half of what bumping 50,000 does. With 10,000 calls held it costs 6 ms. Each admission alone is within the ticket's second, and README.md says that it looks through all of the calls, but not that this adds up.
- **Other callers wait too.** With the same calls held and a healthy HTTP service, 1,200 such admissions arrived over 30 s, each in its own task. An emergency call among them took 18.6 s to be admitted, though an admission's limit is 6.3 s. One `refresh` took 36 s, during which a failed link would have gone unnoticed. With 600 over 20 s the emergency call took 7.7 s, and 0.08 s when the others were low calls that were refused. No call was wrongly dropped in any run.

### For the owner to decide
README.md or NOTES.md gives each of these rules, so they aren't counted as bugs. I saw each happen, and each could hurt a user. The worst is first.
1. **A fault of 0.2 s ends every call.** If `/links` answers 429 with `Retry-After: 1`, and the client has no `max_rate`, a default `refresh` uses its three attempts in 202 ms and drops everything. Under a grant without `max_calls`, one bad answer does it.
2. **One odd entry in `/links` ends every call,** even on links that it reports as healthy. I saw it with an unused link `{"name":"spare","capacity_kbps":null,"up":false}`, and with capacities written as `1e5`. (`100000.0` is accepted.)
3. **An id from before a restart acts on somebody else's call.** README.md warns that it can free one. It can now also change one: a stale id cut another call from 900 kbps to 1, and that call's controller wasn't told.
4. **An emergency call can't grow into room that low calls hold.** On a link of 1000 kbps with a low call of 900, an emergency call can't go from 64 to 500, though a new emergency call of 500 gets in. Operators don't see it in `refusals()`. This is NOTES.md's open question.
5. **A call can grow onto a link that has already shrunk.** The service lowered a link from 1000 to 100, and before the next `refresh` a call went from 64 to 1000. It then kept that, with -900 of headroom.
6. **A slow list of links can end a newer call.** A list that said "down" took 1 s to arrive. Meanwhile the link came back and an emergency call was admitted on it, which the list then dropped. The other way round, a slow path admits a call onto a new link that a later list has left out, until the next `refresh`.
7. **A call that's never answered can end a high one, while a low one stays.** On a link of 1000 with high 900 and low 100, a ringing emergency call of 200 bumps the high call alone, and for good. The priorities ticket asks for this.

### What's called proved
I made four slips in a copy of service.stet, and `stet prove` passed them all: a good list counted as a bad answer, so did a good path, a 503 was passed on as a 404 and any other status as a 200, and a silent service counted as a cancel and so dropped nothing. The tests fail on the first three, made together, and on the fourth. README.md could be read as calling these proved, and now says that they're only tested. It also said that no call is bumped in favor of a lower one, which reads as ruling out 7 above.

## 2027-01-07, at a2e95a2
I found no new bug. The code hasn't changed since the review above, so its bug still stands.

I looked where that review didn't, from a separate project that adds the package as README.md says. None of this is committed. These all behaved as documented:
- **Real cores.** 80 tasks on 4 cores admitted, bumped, changed, released and refreshed against a real HTTP server. Each of the 13,688 admitted calls ended exactly once, no link went over its capacity, and nothing was left reserved.
- **Ringing calls.** I stopped a loop of `reserve` and `release` 300 times by a CPU limit, and 500 times by a memory limit. Nothing was left reserved. The compiler refused each of five ways to forget a `Pending`.
- **The controller's own troubles.** No call was dropped when it ran out of file descriptors, when its TLS helper was killed, or when 5,000 admissions hung on `/path` while `/links` worked.
- **HTTP.** I tried a chunked answer after a 103, an answer with no length, a byte order mark, a doubled body, a 408, a server that closes each connection, and timeouts from 1 µs to `forever`. 528 endpoint names reached the service intact through README.md's grant, including the empty one, each of the first 256 characters, and one of 9,000 bytes.
- **Size.** Memory stayed at 14 MB over 300,000 rounds of admit, release and refresh. With 100,000 calls held, a `refresh` of 100,000 links takes 42 ms, or 97 ms if it drops 99,000 calls.
- **The fake service,** from a user's tests: each fault, five callers at once, deadlines, and recovering in the middle of a `refresh`.

### For the owner to decide
I saw each of these happen, and each could hurt a user. They aren't counted as bugs, since the first five follow from rules in README.md or NOTES.md, and the last two give their own reasons. The worst is first.
1. **Under `max_rate`, low calls crowd out emergency calls, even on empty links.** With a limit of 20 requests a second and a healthy service, 1,200 calls of 1 kbps arrived at random over 30 s, and 60 were emergencies. 24 of those 60 were refused after 6.3 s, while 624 low calls were admitted. Each refused emergency was overtaken by 11 to 19 low calls that arrived after it. A second run refused 25. The refusal begins "the link-status service didn't answer". README.md gives the 6.3 s, and says that requests "wait their turn". It doesn't say that priority counts for nothing in that wait, or that later callers can go first.
2. **A `refresh` with a deadline under 6.2 s never notices a silent service.** README.md suggests a deadline, and doesn't say how long it has to be. With the default `Service` and `tasks.limit_waits(5s, …)`, four refreshes in a row failed with `:canceled` against a service that hung, and the call kept its bandwidth. One with no deadline then dropped it.
3. **Under `max_rate`, one Retry-After shuts out every call.** One low call's `/path` got a 429 with `Retry-After: 3600`, and the service was healthy from then on. An emergency call was then refused at once. A `refresh` with a deadline of 20 s failed at once too, so a call stayed on a link that had gone down. That a `refresh` waits is settled, but the ticket that settled it came before there were emergency calls.
4. **One short list of links ends calls at once, with no second attempt.** `{"links":[]}`, which a service that has just restarted might send, dropped the call on links `a` and `b` in under a millisecond, as "link a is down". A first page that listed only `a`, with a `next` field, dropped every call that crossed `b`. An empty answer to `/path` goes the other way: the call is admitted and reserves nothing.
5. **A rejected token ends every call.** Three 401s dropped them in 0.2 s. NOTES.md says that nothing is dropped for want of a token, but that only covers one that the controller couldn't get.
6. **An admission that finds a link down looks through every call,** as one that bumps does. With 100,000 calls held, 1,000 admissions that each found another link down took 7.7 s, and 2 ms once those links were known to be down. README.md says that a refused admission "only looks at its own path", which isn't so here. It happens once for each link that fails, and the next `refresh` ends it, so I haven't counted it as a second bug.
7. **If the controller's own TLS helper hangs, the service is blamed.** I suspended that process for 8 s, with an https service that needs a new connection for each request, and a `refresh` dropped the call. NOTES.md says that nothing is dropped for want of TLS. But the HTTP client reports this as a handshake that timed out, so the package can't tell it from a silent service.

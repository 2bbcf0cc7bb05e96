# Reviews

## 2027-01-07, at ce0ca1f
One bug, of speed. I found no wrong answer, lost reservation or panic.

I read the code and its claims, and called the package from a controller and from tests that aren't committed. Against a real HTTP server I tried README.md's example, 17 odd endpoint names, odd JSON, a redirect, a 429, 300 refreshes whose deadline came in the middle of a request, and bursts of callers while a refresh ran. Against the fake I tried slow answers that overlap, 1,000 equal calls that were changed and then bumped, a ringing call that's changed, and the largest amount.

### Bug: a run of small bumps on a busy link takes minutes, and holds up emergency calls
- **Input:** every path is `in`, `core`, `out`, each of 100,000 kbps. Admit 100,000 low calls of 1 kbps, which fills them. Then admit 2,000 normal calls of 1 kbps, one after another. Each has to bump just one call. I used `stet build`, and a service in the same process as test/scale.stet does.
- **Right answer:** a few seconds at most. The priorities ticket expects 100,000 calls to be held, and a full link is what priorities are for. At that size, 20,000 admissions that bump nobody take 0.04 s in all, and one that bumps 50,000 takes 0.13 s.
- **What it did:** it bumped 2,000 calls, and took 156 s. Bumping one call costs 65 to 80 ms, about half of what bumping 50,000 does. With 10,000 calls held it costs 6 ms. Each admission alone is within the ticket's second, and README.md says that it looks through all of the calls, but not that this adds up.
- **Other callers wait too.** With the same calls held and a healthy HTTP service, 1,200 such admissions arrived over 30 s, each in its own task. An emergency call among them took 18.6 s to be admitted, though an admission's limit is 6.3 s. One `refresh` took 36 s, during which a failed link would have gone unnoticed. With 600 over 20 s the emergency call took 7.7 s, and 0.08 s when the others were low calls that were refused. No call was wrongly dropped in any run.

### For the owner to decide
README.md or NOTES.md gives each of these rules, so they aren't counted as bugs. I saw each happen, and each could hurt a user. The worst is first.
1. **A fault of 0.2 s ends every call.** If `/links` answers 429 with `Retry-After: 1`, and the client has no `max_rate`, a default `refresh` uses its three attempts in 202 ms and drops everything. Under a grant without `max_calls`, one bad answer does it.
2. **One odd entry in `/links` ends every call,** even on links that it reports as healthy. I saw it with an unused link `{"name":"spare","capacity_kbps":null,"up":false}`, and with capacities written as `1e5`. (`100000.0` is accepted.)
3. **An id from before a restart acts on somebody else's call.** README.md warns that it can free one. It can now also change one: a stale id cut another call from 900 kbps to 1, and that call's controller wasn't told.
4. **An emergency call can't grow into room that low calls hold.** On a link of 1000 kbps with a low call of 900, an emergency call can't go from 64 to 500, though a new emergency call of 500 gets in. Operators don't see it in `refusals()`. This is NOTES.md's open question.
5. **A call can grow onto a link that has already shrunk.** The service lowered a link from 1000 to 100, and before the next `refresh` a call went from 64 to 1000. It then kept that, with -900 of headroom.
6. **A slow list of links can end a newer call.** A list that said "down" took 1 s to arrive. Meanwhile the link came back and an emergency call was admitted on it, which the list then dropped. The other way round, a slow path admits a call onto a new link that a later list has left out, until the next `refresh`.
7. **A call that's never answered can end a high one, while a low one stays.** On a link of 1000 with high 900 and low 100, a ringing emergency call of 200 bumps the high call alone, and for good. The priorities ticket asks for this.

### What's called proved
I made four slips in a copy of service.stet, and `stet prove` passed them all: a good list counted as a bad answer, so did a good path, a 503 was passed on as a 404 and any other status as a 200, and a silent service counted as a cancel and so dropped nothing. The tests fail on the first three, made together, and on the fourth. README.md could be read as calling these proved, and now says that they're only tested. It also said that no call is bumped in favor of a lower one, which reads as ruling out 7 above.

# Notes

## Open questions about the spec
1. **What happens to the calls on a link whose capacity is lowered below its use?** SPEC.md says that a link's reserved total never exceeds its capacity, and also that the service may lower a capacity below current use. Both can't hold unless calls are cut off. It says that new calls are refused "until use falls", so the calls that are there stay, and the link's headroom is negative until enough of them end.
2. **What does the link-status service speak?** SPEC.md gives no protocol, so this package defines two JSON requests, which README.md gives.
3. **Does "partway through" mean the admission or the conversation?** Both are covered. A failed admission holds nothing, and a `refresh` that gets no usable answer frees the calls in progress. So an outage of the service that outlasts the attempts ends every call on the campus.
4. **What if the service reroutes a call in progress?** SPEC.md doesn't say. A call keeps the path that it was admitted on, and its path is never asked for again.
5. **Should a service that asks for a pause end the calls in progress?** If the host's client has `max_rate`, it obeys a Retry-After of up to a day. A `refresh` waits that out, so the calls keep their bandwidth unwatched, and are only dropped if every attempt fails. The alternative is to drop them at once, but then a single 429 would end every call.
6. **Can a call's id outlive its network?** Each network counts its ids from 1, so releasing one from another network, or from before a restart, can free somebody else's call. The alternative is to put a random mark in each id, for which the host would have to grant `Random`.

## Rules that must always hold
1. A call holds its bandwidth on every link of its path, or on none.
2. No call is squeezed onto a link that lacks room for it, even after the link's capacity was lowered.
3. Releasing a call gives back exactly what it reserved. Releasing one that's already gone changes nothing.
4. No call keeps its bandwidth once one of its links is reported down, or the service is found to have stopped answering, and the controller is told of each call that's dropped. A `refresh` that begins after the last usable list of links, and fails all of its attempts, drops every call from before it.
5. A pending reservation is never forgotten: it's confirmed, released or handed back.
6. A call that fits is admitted, and an admission has all the attempts that the host gave it. Operators can see why any other was refused, and the first link that lacked room.
7. The package calls the service that the host names, and nothing else.
8. No call is dropped for want of an answer if a usable list of links arrived while that answer was awaited.

## Other rules
- A path that crosses a link twice reserves the bandwidth there twice. A path with no links is admitted, and reserves nothing.
- A link has one capacity for both directions.
- A call needs at least 1 kbps. Its name is only a label, so admitting the same request twice reserves twice.
- A pending call counts as any other: it keeps its bandwidth when a capacity is lowered, it can be dropped, and it has no time limit. A panic in the code that holds it releases it.
- A failure of the service during an admission refuses that call, and drops no other.
- A link that `/links` no longer lists counts as down, and keeps its last capacity, unless it was reported while that list was awaited. A list says nothing of a link that has never been reported, so a slower answer can still admit a call onto it, until the next `refresh`. A link that's down shows a headroom of 0.
- If answers overlap in time, or one lists a link twice, the lower capacity counts and "down" beats "up", until a later question is answered. A question dates from its first attempt, so a retry doesn't overrule bad news that arrived since then.
- An answer is unusable if its status is unexpected, a field is missing, a capacity is negative, or it's over the HTTP client's 16 MiB. It's asked for again as a lost one is, after 100 ms. Its Retry-After is only obeyed if the host's client has `max_rate`.
- A `refresh` fails and drops nothing if it's canceled, or if one of its requests can't leave the program, as for want of a socket, a token or TLS. It counts as canceled if its deadline comes before its turn under the host's rate limit.
- An admission's time limit is `attempts` times the sum of `timeout` and the 100 ms pause. Waits for the rate limit and timers that fire late count against it, so once those add up to 100 ms they cut into its last attempts.
- A grant that allows fewer requests than there are attempts lowers the number of attempts. So under one without `max_calls`, a single lost request ends every call. If it allows none, nothing is dropped.
- A `timeout` that's positive but too short for the service counts as no answer, so a `refresh` with one ends every call.
- An admission that succeeds while an unanswered `refresh` waits spares its own call and no other, since it says nothing of the other links.
- Calls that are dropped together are returned in no particular order.
- Reservations are only kept in memory, so a restarted controller starts with none, and two processes don't share them.

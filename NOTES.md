# Notes

## Open questions
- Is a link healthy if one list has both a healthy entry and an odd one for it? The odd entry says that it's down, and "down" beats "up" when a link is listed twice. So it's taken to be down, by rule 4, and rule 14 doesn't save its calls.

## Rules that must always hold
1. A call holds its bandwidth on every link of its path, or on none.
2. Whatever its priority, no call is squeezed onto a link that lacks room for it, or grows on one, even after the link's capacity was lowered.
3. Releasing a call gives back exactly what it has reserved, as last changed. Releasing one that's already gone changes nothing.
4. Whatever its priority, no call keeps its bandwidth once one of its links is reported down, or the service is found to have stopped answering, and the controller is told of each call that's dropped. A `refresh` that begins after the last usable list of links, and fails all of its attempts, drops every call from before it.
5. A pending reservation is never forgotten: it's confirmed, released or handed back.
6. A call that fits is admitted, and an admission has all the attempts that the host gave it, within the time limit below. Operators can see why each refused call was refused, and the first link that lacked room.
7. The package calls the service that the host names, and nothing else.
8. No call is dropped for want of an answer if a usable list of links arrived while that answer was awaited.
9. A call is only bumped for one of higher priority that's admitted in the same step, and only if some link that both cross then lacks room for it. A refused call bumps nobody.
10. No call is refused admission for want of room that calls of lower priority hold.
11. A change of bandwidth alters nothing about a call but its bandwidth, and leaves every other call as it was. It never brings back a call that's gone.
12. A change that isn't made leaves the call as it was.
13. With the default settings, and all its attempts allowed, a `refresh` never gives up on a service that works from 4 s after it began. One that stays broken still ends the calls.
14. An odd entry in an otherwise usable list ends no call whose own links that list reports as healthy.

## Other rules
- If a link's capacity is lowered below its use, the calls on it stay, and its headroom is negative until enough of them end. A new call only gets onto it by bumping enough to bring it within its capacity, with the new call on it.
- A call keeps the path that it was admitted on, even if the service reroutes it.
- A path that crosses a link twice reserves the bandwidth there twice. A path with no links is admitted, and reserves nothing.
- A refusal follows the path a crossing at a time, so its headroom is what the link had left after the call's earlier crossings.
- The link in a bumped call's drop is judged once the whole step is done, with every call that stays counted, and with all of the bumped call's crossings of it counted together.
- Calls count as admitted in the order that the service's answers arrive, and a ringing call from when it's reserved.
- A change to the same amount or less is always made if the call is held, even on a link that stays over its capacity. A change to more needs room for the extra on every crossing, by the capacities that were last reported.
- A change that lacks room follows the path a crossing at a time, as a refusal does. Its headroom is what the link had left with the call still on it, less the extra for the call's earlier crossings.
- A change that isn't made is only reported to its caller. It isn't a refused call, so it isn't listed with the refusals.
- A change says nothing of the service, so it doesn't spare its call from an unanswered `refresh`.
- A link has one capacity for both directions.
- A call needs at least 1 kbps. Its name is only a label, so admitting the same request twice reserves twice.
- A pending call counts as any other: it keeps its bandwidth when a capacity is lowered, it can be dropped or bumped, and it has no time limit. It bumps others as soon as it's reserved, and they stay gone even if it's never answered. A panic in the code that holds it releases it.
- A failure of the service during an admission refuses that call, and drops no other. But an outage that outlasts the attempts of a `refresh` ends every call on the campus.
- A link that `/links` no longer lists counts as down, and keeps its last capacity, unless it was reported while that list was awaited. A list says nothing of a link that has never been reported, so a slower answer can still admit a call onto it, until the next `refresh`. A link that's down shows a headroom of 0.
- An odd entry takes its link down even if that was reported while the list was awaited. It changes no capacity, even if only its `up` is unusable. An entry that's skipped for want of a name leaves its link out of the list.
- If answers overlap in time, or one lists a link twice, the lower capacity counts and "down" beats "up", until a later question is answered. A question dates from its first attempt, so a retry doesn't overrule bad news that arrived since then.
- An answer is unusable if its status is unexpected, it isn't JSON with a list of `links`, its entries aren't as README.md says, or it's over the HTTP client's 16 MiB. It's asked for again as a lost one is. Its Retry-After is only obeyed if the host's client has `max_rate`.
- A `refresh` fails and drops nothing if it's canceled, or if one of its requests can't leave the program, as for want of a socket, a token or TLS. It counts as canceled if its deadline comes before its turn under the host's rate limit.
- An admission's time limit is `attempts` times the sum of `timeout` and the 100 ms pause. Waits for the rate limit and timers that fire late count against it, so once those add up to 100 ms they cut into its last attempts.
- A grant that allows fewer requests than there are attempts lowers the number of attempts. The package only learns that by trying again, so it still waits once after the last request that's allowed. If the grant allows none, nothing is dropped.
- An attempt's wait for the host's rate limit counts as time that it lasted, when a `refresh` works out how long to wait before the next.
- A `timeout` that's positive but too short for the service counts as no answer, so a `refresh` with one ends every call.
- An admission that succeeds while an unanswered `refresh` waits spares its own call and no other, since it says nothing of the other links.
- Calls that are dropped together are returned in no particular order.
- Reservations are only kept in memory, so a restarted controller starts with none, and two processes don't share them. An id only means something to the network that gave it.

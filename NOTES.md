# Notes

## Rules that must always hold
1. A call holds its bandwidth on every link of its path, or on none.
2. Whatever its priority, no call is squeezed onto a link that lacks room for it, or grows on one, even after the link's capacity was lowered.
3. A call is admitted if it would fit with the calls of lower priority gone, and an admission has all the attempts that the host gave it, within the time limit below. Operators can see why each refused call was refused, and the first link that lacked room.
4. A call is only bumped for one of higher priority that's admitted in the same step, and only if some link that both cross then lacks room for it.
5. A change of bandwidth alters nothing but its own call's bandwidth, and nothing at all if it isn't made. It never brings back a call that's gone.
6. Releasing a call gives back exactly what it has reserved, as last changed. Releasing one that's already gone changes nothing.
7. A pending reservation is never forgotten: it's confirmed, released or handed back.
8. Whatever its priority, no call keeps its bandwidth once one of its links is reported down, or the service is found to have stopped answering, and the controller is told of each call that's dropped.
9. An odd entry in an otherwise usable list takes down no link but its own. That link is down even if the list also has a healthy entry for it.
10. A `refresh` that fails all of its attempts drops every call from before it, unless a usable list of links arrived while it waited. Then it drops none, and succeeds.
11. With the default settings, and all its attempts allowed, a `refresh` never gives up on a service that works from 4 s after it began.
12. The package calls the service that the host names, and nothing else.

## Other rules

### Calls
- A call needs at least 1 kbps, also after a change. Its name is only a label, so admitting the same request twice reserves twice.
- A call keeps the path that it was admitted on, even if the service reroutes it. A path with no links is admitted, and reserves nothing.
- A path that crosses a link twice reserves the bandwidth there twice. A refusal, or a change that lacks room, follows the path a crossing at a time, so its headroom is what was left after the earlier crossings had what they asked for.
- A change that lacks room is told of the first such link, and what that had left for the extra, with the call still on it. It isn't listed with the refusals.
- The link in a bumped call's drop is judged once the whole step is done, with every call that stays counted, and with all of the bumped call's crossings of it counted together.
- Calls count as admitted in the order that the service's answers arrive.
- A pending call counts as any other from when it's reserved, and has no time limit. The calls that it bumps stay gone even if it's never answered. A panic in the code that holds it releases it.
- A bump only looks at the calls that are last in line on each full link, until they add up to what it lacks. Any other admission, a change or a release takes about as long however many calls are held, but the first admission to learn that a link is down looks through them all.
- A drop shows its call's amount as last changed, and one for a link that's down names the first such link on the call's path. Calls that are dropped together are returned in no particular order.

### Links
- A link has one capacity for both directions.
- If a link's capacity is lowered below its use, the calls on it stay, and its headroom is negative until enough of them end. A new call only gets onto it by bumping enough to bring it within its capacity, with the new call on it.
- A link that's down shows a headroom of 0.
- If answers overlap in time, or one lists a link twice, the lower capacity counts and "down" beats "up", until a later question is answered. A question dates from its first attempt, so a retry doesn't overrule bad news that arrived since then.
- An entry in a list is skipped if it has no usable name.
- A link that a list leaves out, or only has an odd entry for, keeps its last capacity, or has 0 if it's new. The capacity in an odd entry is never used.
- If a link was reported while a list was awaited, being left out doesn't take it down, though an odd entry does.
- A list says nothing of a link that has never been reported, so a slower answer can still admit a call onto it, until the next `refresh`.

### Asking the service
- The service isn't told of a call's priority.
- An answer is unusable if its status is unexpected (even a 401), it isn't as README.md describes, or it's over the HTTP client's 16 MiB. It says nothing of any link, and is asked for again as a lost one is. Its Retry-After is ignored unless the host's client has `max_rate`.
- A failure of the service during an admission refuses that call, and drops no other.
- While an unanswered `refresh` waits, an admission that succeeds spares only its own call, and a change spares none.
- A `refresh` fails and drops nothing if one of its requests can't leave the program, as for want of a socket, a token or TLS. It counts as canceled if its deadline comes before its turn under the host's rate limit.
- An admission's time limit is `attempts` times the sum of `timeout` and the 100 ms pause. Waits for the rate limit and timers that fire late count against it, so once those add up to 100 ms they cut into its last attempts.
- A grant that allows fewer requests than there are attempts lowers the number of attempts. The package only learns that by trying again, so it still waits once after the last request that's allowed. If the grant allows none, nothing is dropped.
- An attempt's wait for the host's rate limit counts as time that it lasted, when a `refresh` works out how long to wait before the next.
- A `timeout` that's positive but too short for the service counts as no answer, so a `refresh` with one ends every call.

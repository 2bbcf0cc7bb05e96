# Notes

## Open questions about the spec
1. **What happens to the calls on a link whose capacity is lowered below its use?** SPEC.md says that a link's reserved total never exceeds its capacity, and also that the service may lower a capacity below current use. Both can't hold unless calls are cut off. It says that new calls are refused "until use falls", so the calls that are there stay, and the link's headroom is negative until enough of them end.
2. **What does the link-status service speak?** SPEC.md gives no protocol, so this package defines two JSON requests.
3. **Does "partway through" mean the admission or the conversation?** Both are covered. A failed admission holds nothing, and a check of the links that gets no usable answer frees the calls in progress.

## Rules that must always hold
1. A call holds its bandwidth on every link of its path, or on none.
2. No call is squeezed onto a link that lacks room for it, even after the link's capacity was lowered.
3. Releasing a call gives back exactly what it reserved. Releasing one that's already gone changes nothing.
4. No call keeps its bandwidth once one of its links is reported down, or the service is found to have stopped answering, and the controller is told of each call that's dropped.
5. A pending reservation is never forgotten: it's confirmed, released or handed back.
6. A call that fits is admitted. Operators can see why any other was refused, and the first link that lacked room.
7. The package calls the service that the host names, and nothing else.

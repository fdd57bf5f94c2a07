# Notes
## Open questions about the spec
- **What does "could still be resumed again" mean exactly?** No machine can know what a program will
  do. Here it means that something still holds the continuation: a local that some path will read,
  a handler's state, or a pair or continuation that one of those holds.
- **Is a handler still in place once it has resumed?** The spec doesn't say. Here it is (handlers are
  deep), since state and search both need that.
- **Where does a state handler keep its state,** if each resumption starts with the locals as they
  were? Here each installed handler has one value, which its clause receives and `resume` replaces.

## Rules that must always hold
1. My request goes to the nearest enclosing handler for its kind.
2. A handler's own requests go outward, never to itself or to a handler inside it.
3. Each resumption starts with the locals exactly as they were captured, whatever the others did.
4. My segments are copied only when the paused work could still be resumed again.
5. A handler that simply answers and resumes costs about as much as a call.
6. Work that can never be resumed gives its memory back.
7. A mistake in my program is reported to me. It never crashes the host or gives a wrong number.

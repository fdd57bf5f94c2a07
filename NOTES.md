# Notes
## Open questions about the spec
None.

## Rules that must always hold
1. My request goes to the nearest enclosing handler for its kind.
2. A handler's own requests go outward, never to itself or to a handler inside it.
3. Each resumption starts with the locals exactly as they were captured, whatever the others did.
4. My segments are copied only when the paused work could still be resumed again.
5. A handler that simply answers and resumes costs about as much as a call that isn't inlined.
6. Work that can never be resumed gives its memory back.
7. Overflow, a value of the wrong kind or a malformed function is reported to me, and never gives a
   wrong answer.
8. Paused work "could still be resumed again" when something still holds its continuation: a local
   that some path will read, a handler's state, or a pair or continuation that one of those holds.
9. A handler is still in place once it has resumed (handlers are deep).
10. Each installed handler has one value as its state, which its clause receives and `resume`
    replaces.
11. My request gets the same answer at any call depth, whatever its number of arguments and however
    many locals my functions have.
12. Running work never disturbs work that's paused.
13. No program that the builder accepts makes my host program panic.
14. A kept copy takes about as much memory as a new task that's paused at the same place, whatever
    ran before. A run that keeps copies takes at most twice the `peak_bytes`, plus 100,000, of the
    same run with as many new tasks.

## Other rules
- Overflow, division by zero, a value of the wrong kind and an unhandled request each stop the whole
  run. A program's handlers can't catch them.
- Division rounds toward zero, and a remainder has the sign of the dividend.
- A function that could read a local before it's set, or could reach its end without returning, is
  refused. Every path counts, even one that its conditions rule out.
- An id from another builder is refused if it doesn't fit, but otherwise names whatever has the same
  number.
- A `Body` that's put in the place of another function's is refused if it doesn't fit, as when it has
  a different number of parameters.
- A run has no limit on time, and none on memory unless the host gives `max_bytes`. That's tested
  just after each allocation, and leaves out the spare room in the machine's lists.
- Building and compiling have no limit on memory. If they, or a run with no `max_bytes`, need more
  than the computer has, the host stops as it would for any other allocation.
- A continuation that's returned to the host can't be resumed there.
- A run's statistics count what the machine did with the compiled program. Inlining can save a
  capture or a segment, so they aren't a count of the instructions as written. Work that has been
  moved to smaller segments may have more of them to copy.
- The route to a handler is remembered if it's more than three handlers out. Each handler on the way
  keeps room for up to 64 effects' routes. That doubles whenever they keep displacing each other,
  until every effect has its own.

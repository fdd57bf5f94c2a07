# Notes
## Open questions about the spec
None.

## Rules that must always hold
These are in the words of someone who uses the package.

### Requests
1. My request goes to the nearest enclosing handler for its kind. It comes to my host just when my
   host takes its effect and no enclosing handler does.
2. A handler's own requests go outward, never to itself or to a handler inside it.
3. A handler is still in place once it has resumed (handlers are deep). Each installed handler has
   one value as its state, which its clause receives and `resume` replaces.
4. My request gets the same answer at any call depth, whatever its number of arguments and however
   many locals my functions have.
5. A handler that simply answers and resumes costs about as much as a call that isn't inlined.

### Paused work
6. Each resumption starts with the locals exactly as they were captured. Neither another resumption
   nor any other running work disturbs work that's paused.
7. My paused work is copied only for a branch that resumes it, and only if it could still be resumed
   again. That means that something still holds its continuation: a local that some path will read, a
   handler's state, my host, or a pair or continuation that one of those holds. So returning a
   resumption's result at once never costs much more than adding 0 to it.
8. Work that can never be resumed gives its memory back.
9. A kept copy takes about as much memory as a new task that's paused at the same place, whatever
   ran before. A run that keeps copies takes at most twice the `peak_bytes`, plus 100,000, of the
   same run with as many new tasks.

### Mistakes
10. Overflow, a value of the wrong kind or a malformed function is reported to me, and never gives a
    wrong answer.
11. No program that the builder accepts, and no use of a waiting run, makes my host panic.
12. A local or a label works only in the one writing of a function that made it, even if that failed.
13. A mistake that's refused leaves the run as it was.

### My host
14. Memory limits aside, a run gives the same result or fault as it would under an outermost handler
    that gave my host's answers. Waiting and answering count as neither a capture nor a copy.
15. My host may use a request's arguments until it answers, and a kept value until it lets that go.
    It may use a part of a pair while it may use any pair that it has read that part from, or has
    built it into and kept. To have the part outlast those, it keeps the part itself. Any other pair
    or continuation is refused, even if its memory is reused.
16. A value that my host may still use never changes. A value from another run is refused, or names
    one that my host may use in this one.
17. A copy of a waiting run and its original never affect each other, and the values that my host
    could use before work in both.
18. A request to my host for a number and its answer cost at most 25 calls that aren't inlined,
    however deep the run is and however much it holds. Waiting runs share their compiled program.

### `max_bytes`
19. No program takes its run far past `max_bytes`, which is tested just before each allocation. It
    leaves out the spare room in the machine's lists, the record of which values my host may use, and
    the check that an answer fits.
20. My host's new pairs never end a run that's waiting. An answer or a kept value is refused with
    `too_large` just when its new pairs would take the run past `max_bytes`, and it has no other
    mistake. That holds even if the program never reads it. A value with no new pairs is never too
    large.
21. An answer may use the room of every pair that answering frees, even one that paused work held.
    The time to find out whether it fits doesn't depend on what else the run holds.

## Other rules
- Overflow, division by zero, a value of the wrong kind and an unhandled request each stop the whole
  run. A program's handlers can't catch them.
- Division rounds toward zero, and a remainder has the sign of the dividend.
- A function that could read a local before it's set, or could reach its end without returning, is
  refused. Every path counts, even one that its conditions rule out.
- A `Body` that's put in the place of another function's is refused if it doesn't fit, as when it has
  a different number of parameters. Otherwise it goes on with its own writing, locals and labels.
- A continuation in a run's result can't be resumed.
- A value that's kept twice has to be let go twice. Letting go of a pair or a continuation that isn't
  itself kept is refused. Keeping or letting go of a number does nothing.
- A run's statistics count what the machine did with the compiled program. Inlining can save a
  capture or a segment, so they aren't a count of the instructions as written. Work that has been
  moved to smaller segments may have more of them to copy. Detaching a clause counts as a capture.
- The route to a handler or to the host is remembered if it's more than three handlers out, so only
  the first request pays for the search. Each handler on the way keeps room for up to 64 effects'
  routes. That doubles whenever they keep displacing each other, until every effect has its own.

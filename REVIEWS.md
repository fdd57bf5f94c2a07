# Reviews
Bugs 1 to 5 below have been fixed. The points for the owner to decide are still open.

## 2027-01-08, at 0c96ffc
Two bugs, both about memory. I found no wrong result, needless copy or leak.

I read the compiler and the machine, and tried these from callers that aren't committed:
- 378,000 random programs against the model, for results, faults, copies and leaks. They had extra
  jumps and copies of locals, effects 64 apart, and an earlier phase that kept copies. All agreed.
  So did 3,000 new random hosts, and their refusals at `max_bytes`.
- Both of README.md's examples, answers that nest 5 million deep, and answers at the very limit.
- Compiling 15 shapes of program at three sizes, and requests past many handlers among many effects.

### Bug 1: a run with a `max_bytes` of 20 MB makes the host take 1.7 GB
**Input.** Declare 2,049 effects with no arguments. Handler `top` answers the first and the last with
1, and handler `idle` has no clauses. `nest(depth, rounds)` handles itself with `idle` until it's
`depth` handlers deep, and there requests the first and the last effect in turn, `rounds` times.
Under `top`, call `nest(4, 2000)` and then `nest(50000, 1)`. Run it with `max_bytes: 20_000_000`.

**Right answer.** It returns or stops with `out_of_memory`, with the host near 20 MB. README.md says
that `max_bytes` limits the memory, and NOTES.md that it's "tested just after each allocation". What
NOTES.md leaves out of the count doesn't explain it: with a high limit, `peak_bytes` is 1,658,066,272.

**What it did.** The host reached 1,662 MB, 83 times the limit, before `out_of_memory`. With 1,025
effects it reached 840 MB, and with 4,097 it reached 3,301 MB (both after `nest(4, 20000)`). So a
program can exhaust a host that has set a limit. With `nest(50000, 0)` the host takes 20 MB.

### Bug 2: a loop that shifts 4,000 variables takes 1.9 GB to compile
**Input.** A delay line, in one function with one loop and no early exit. `read` has no arguments.
```stet
v = List.filled_by(n, _ => f.variable(number(0)))
f.repeat_while(:equal(v[0], number(0)), (edit step) => {
  for i in 0..n - 1 { step.set(v[i], v[i + 1]) }
  step.set(v[n - 1], step.perform(read_effect, []))
})
f.return_with(v[0])
```
**Right answer.** A few MB and milliseconds. README.md says that compiling grows with a function's
length times a logarithm, and this is none of its three quadratic shapes. If the variables start as a
parameter, in place of 0, n = 4,000 takes 7 MB and 5 ms.

**What it did.** `Program(builder)` took 88 MB for n = 1,000, 410 MB for 2,000, and 1,881 MB and 2.5 s
for 4,000. With each `set` under a `when`, 4,000 took 2,243 MB and 6 s. The results were right.

### For the owner to decide
README.md or NOTES.md names each of these, but each could hurt a user.
1. **A long line that just fits can still end the run, later.** With a `max_bytes` of 100,000, main
   reads a list and drops it, and then recurses 100 deep. After a list of 4,140 it ends with
   `out_of_memory`. After one of 5,000, which is refused, it finishes in 2,432 bytes. Should freed
   pairs make room for segments, or should `too_large` leave a margin?
2. **Freed tasks don't make room for tasks of another size,** though NOTES.md reads as if any freed
   segment would do. Thirty phases each pause 10,000 tasks and then finish them all, with 1, 3, … 59
   locals. `peak_bytes` is 94 MB. If every phase has 59, it's 5.7 MB. Does rule 6 allow that?
3. **Two effects that once displaced each other make every later distant request dearer.** Bug 1's
   program needs 1,658 MB after `nest(4, 20000)`, and 45 MB without. Four new handlers and two
   requests take 2.8 µs, against 0.3 µs with 2,048 effects. Does rule 5 allow that?
4. **Another run's handle reads the wrong value, with no error.** Two runs wait with the lists 1, 2 and
   8, 9. Given the first's handle, the second's `numbers` returns 8, 9. A host with a run for each
   client wouldn't notice the mix-up.
5. **A program that loops for ever never gives control back,** from `answer` either, whatever its
   `max_bytes`. Should a host be able to limit its steps?
6. **Many early exits** take 503 MB to compile for 4,000 items, and four times that for each doubling.

## 2027-01-08, a second review, at 1e06a31
Three more bugs, of which the first is serious and the others are small. The code hasn't changed
since the review above. No well-formed program got a wrong result or leaked.

I read the compiler and the machine, and tried these from callers that aren't committed:
- 207,000 programs from a new generator, against the model, for results and leaks. They had up to 262
  parameters, arguments and locals in real use, blocks in shuffled order, and loops with two ways in.
  Each also ran with `max_bytes` at its `peak_bytes`, and at three lower limits. For 10,000 of them I
  compared the number of copies too. All agreed.
- How much a copy takes with it, which the model doesn't measure.
- The limits of inlining, building on after a failure, and ids from another builder or outcome.
- Compiling state machines, dispatch loops and 80,000 handlers, and the host's memory at `max_bytes`.

### Bug 3: work that's resumed once is copied 100,000 times, so 21 ms becomes 139 s
**Input.** A clause picks its answer by a search, for a request that comes from deep in a recursion.
Neither effect has arguments, and both states are 0. In outline, with n = 100,000:
```
down(d):           if d == 0 return perform pick; return down(d - 1) + d
picker on pick:    x = perform choose; if x != n return 0; return resume(k, x)
search on choose:  return the sum of resume(k, i) for each i below n, in a loop, plus resume(k, n)
inner():           return handle picker around down(1,000,000)
start():           return handle search around inner()
```
**Right answer.** 500,000,600,000, in milliseconds. `picker` resumes `down`'s frames just once, on the
last choice, when nothing else holds them. SPEC.md opens by saying that segments are copied "only when
they're resumed again". If `picker` ends with `return resume(k, x) + 0`, the run takes 21 ms, and
`segments_copied` is 100,000, which is one for each rejected choice.

**What it did.** It gave that result after 139 s, and `segments_copied` was 53,100,000. So every
rejected choice copied all of `down`'s frames, and dropped them unused. With `down(100,000)` it took
10 s, against 7 ms. `continuations_copied` is 100,000 either way.

It costs memory too. Take `down(100,000)` and n = 1,000, have `picker` pause just after `choose`, and
have `search` keep each paused branch in a list. `peak_bytes` is 1,740,921,752, though `down` is never
resumed at all. With the `+ 0` it's 2,098,488.

### Bug 4: a local of a function that failed is accepted in the next one, and reads another value
**Input.** In `builder.function("a", 0, …)`, save `stale = f.variable(number(111))` in a variable of the
host's, and then fail with the host's own error. Catch that. On the same builder, add function `b`,
which does `_ = f.variable(number(222))` and `f.return_with(stale)`. Run `b`.

**Right answer.** `b` is refused with `foreign_name`, as it is when `a` succeeds. NOTES.md's rule 7 says
that a malformed function is reported, and its exception is only for another builder's ids.

**What it did.** `b` was accepted, and returned 222.

### Bug 5: a clause that resumes through a small helper can capture on every request
**Input.** `mix(x)` adds 1 to x 25 times, and `reply(k, x)` returns `resume(k, x, x)`. A clause sets x to
its state, which is 0. If x is below 0, it does `x = mix(x)` seven times in a row. It then returns
`reply(k, x)`. Request its effect 10 million times.

**Right answer.** `continuations_captured` is 0. README.md says, with no exception, that functions of up
to 32 instructions are inlined, "so a clause that resumes through a small helper still answers in place".

**What it did.** It captured 10,000,000 times, although the calls of `mix` never ran. With six of them
it captured nothing, and took about half as long.

### For the owner to decide
README.md or NOTES.md names each of these too.
1. **Kept lists take the host to over three times `max_bytes`.** With a limit of 100 MB, keeping lists of
   1,000 numbers until `too_large` took the host to 329 MB. A program that fills the same limit with its
   own pairs takes 99 MB. Should the record of the host's values count?
2. **A row of states that can each go back one compiles like a deep nest of loops.** State i adds a pair
   to its own variable, which starts as 0, makes a request, and by the answer goes back a state or on.
   1,000 states take 166 MB to compile, 2,000 take 812 MB, and 4,000 take 3.8 GB and 18 s. A user might
   not know that for the "very deeply nested loops" that README.md warns of.
3. **Routes can take quadratic memory.** Nest 8,000 handlers that each take their own effect, and
   request each effect just once from inside them all. `peak_bytes` is 134 MB, and 34 MB for 4,000.
4. **Another builder's function id runs the wrong function, with no error,** and another outcome's pair
   id can make `split` panic. I saw both with two programs of one function each.

# Reviews
## 2027-01-08, at 0c96ffc
Two bugs, both about memory. I found no wrong result, needless copy or leak.

I read the compiler and the machine, and tried these from callers that aren't committed:
- 378,000 random programs against the model, for results, faults, copies and leaks. They had extra
  jumps and copies of locals, effects 64 apart, and an earlier phase that kept copies. All agreed.
  So did 3,000 new random hosts, and their refusals at `max_bytes`.
- Both of README.md's examples, answers that nest 5 million deep, and answers at the very limit.
- Compiling 15 shapes of program at three sizes, and requests past many handlers among many effects.

### Bug 1: a run with a `max_bytes` of 20 MB makes the host take 1.7 GB
**Input.** Declare 2,049 effects with no arguments. Handler `top` answers the first and the last with
1, and handler `idle` has no clauses. `nest(depth, rounds)` handles itself with `idle` until it's
`depth` handlers deep, and there requests the first and the last effect in turn, `rounds` times.
Under `top`, call `nest(4, 2000)` and then `nest(50000, 1)`. Run it with `max_bytes: 20_000_000`.

**Right answer.** It returns or stops with `out_of_memory`, with the host near 20 MB. README.md says
that `max_bytes` limits the memory, and NOTES.md that it's "tested just after each allocation". What
NOTES.md leaves out of the count doesn't explain it: with a high limit, `peak_bytes` is 1,658,066,272.

**What it did.** The host reached 1,662 MB, 83 times the limit, before `out_of_memory`. With 1,025
effects it reached 840 MB, and with 4,097 it reached 3,301 MB (both after `nest(4, 20000)`). So a
program can exhaust a host that has set a limit. With `nest(50000, 0)` the host takes 20 MB.

### Bug 2: a loop that shifts 4,000 variables takes 1.9 GB to compile
**Input.** A delay line, in one function with one loop and no early exit. `read` has no arguments.
```stet
v = List.filled_by(n, _ => f.variable(number(0)))
f.repeat_while(:equal(v[0], number(0)), (edit step) => {
  for i in 0..n - 1 { step.set(v[i], v[i + 1]) }
  step.set(v[n - 1], step.perform(read_effect, []))
})
f.return_with(v[0])
```
**Right answer.** A few MB and milliseconds. README.md says that compiling grows with a function's
length times a logarithm, and this is none of its three quadratic shapes. If the variables start as a
parameter, in place of 0, n = 4,000 takes 7 MB and 5 ms.

**What it did.** `Program(builder)` took 88 MB for n = 1,000, 410 MB for 2,000, and 1,881 MB and 2.5 s
for 4,000. With each `set` under a `when`, 4,000 took 2,243 MB and 6 s. The results were right.

### For the owner to decide
README.md or NOTES.md names each of these, but each could hurt a user.
1. **A long line that just fits can still end the run, later.** With a `max_bytes` of 100,000, main
   reads a list and drops it, and then recurses 100 deep. After a list of 4,140 it ends with
   `out_of_memory`. After one of 5,000, which is refused, it finishes in 2,432 bytes. Should freed
   pairs make room for segments, or should `too_large` leave a margin?
2. **Freed tasks don't make room for tasks of another size,** though NOTES.md reads as if any freed
   segment would do. Thirty phases each pause 10,000 tasks and then finish them all, with 1, 3, … 59
   locals. `peak_bytes` is 94 MB. If every phase has 59, it's 5.7 MB. Does rule 6 allow that?
3. **Two effects that once displaced each other make every later distant request dearer.** Bug 1's
   program needs 1,658 MB after `nest(4, 20000)`, and 45 MB without. Four new handlers and two
   requests take 2.8 µs, against 0.3 µs with 2,048 effects. Does rule 5 allow that?
4. **Another run's handle reads the wrong value, with no error.** Two runs wait with the lists 1, 2 and
   8, 9. Given the first's handle, the second's `numbers` returns 8, 9. A host with a run for each
   client wouldn't notice the mix-up.
5. **A program that loops for ever never gives control back,** from `answer` either, whatever its
   `max_bytes`. Should a host be able to limit its steps?
6. **Many early exits** take 503 MB to compile for 4,000 items, and four times that for each doubling.

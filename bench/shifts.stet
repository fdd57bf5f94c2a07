// Builds, compiles and runs a loop that shifts many variables along by one, until the answer to a
// request reaches the first. It's given a way to shift and a count, and fails if the host takes too
// much memory or time. The whole process is measured, so a run has one loop.

import effects { Body, Builder, Operand, Program, number }
import ../support/checks { peak_memory }

type Shift = plain | conditional

type Problem = bad_arguments | wrong_result | too_much_memory | too_slow

fn Shift.write(self, edit f: Body, to: Operand, from: Operand) {
  match self {
    :plain => f.set(to, from)
    :conditional => f.when(:equal(f.parameter(0), number(0)), (edit then) => then.set(to, from))
  }
}

// Returns how long it took to compile.
fn run(shift: Shift, count: Size) -> Duration {
  var builder = Builder()
  (input, seven) = (builder.effect("read", 0), builder.handler("seven"))
  builder.on(seven, input, (edit f, request) => {
    f.return_with(f.resume(request.continuation, number(7), request.state))
  })

  delay = builder.function("delay", 1, (edit f) => {
    line = List.filled_by(count, _ => f.variable(number(0)))
    f.repeat_while(:equal(line[0], number(0)), (edit step) => {
      for at in 0..count - 1 { shift.write(edit step, line[at], line[at + 1]) }
      step.set(line[count - 1], step.perform(input, []))
    })

    f.return_with(line[0])
  })

  main = builder.function("main", 0, (edit f) => {
    f.return_with(f.handle(seven, number(0), delay, [number(0)]))
  })

  start = Clock.monotonic()
  program = Program(builder)
  elapsed = Clock.monotonic() - start
  if program.run(main).number() != 7 { fail Problem.wrong_result }
  elapsed
}

fn main() {
  [name, size] = Env.args() else fail Problem.bad_arguments
  count = size.to_int() else fail Problem.bad_arguments
  shift = Shift.all.first_where(kind => name == kind.name) else fail Problem.bad_arguments
  elapsed = run(shift, count)
  peak = peak_memory()
  Console.print("{count} variables, {name}: {peak / 1_000_000} MB, {elapsed.ms()} ms to compile")
  if peak > if count <= 4000 { 50_000_000 } else { 200_000_000 } { fail Problem.too_much_memory }
  if count <= 4000 and elapsed > 500ms { fail Problem.too_slow }
}

// Runs the machine at sizes that the tests are too slow for.

import effects { Builder, Program, number }
import ../bench/workloads { Workload }
import ../support/checks { check }
import ../support/programs { add_keeper, keep_from_inlining }

fn check_sizes() {
  for (workload, n) in [(Workload.recursion, 20_000_000), (:nested_handlers, 1_000_000)] {
    compiled = workload.compile()
    check(compiled.program.run(compiled.main, [n]).number() == n, "{workload.title}, {n} deep")
  }

  for workload in [Workload.answer, :resume_once, :resume_copy, :early_exit] {
    compiled = workload.compile()
    outcome = compiled.program.run(compiled.main, [10_000_000], max_bytes: 2000)
    check(outcome.number() == 10_000_000, "{workload.title}, ten million times in 2 KB")
  }
}

// Each continuation is in a frame of the next, so freeing the last frees them all.
fn check_long_chain() {
  var builder = Builder()
  pause = builder.effect("pause", 0)
  keeper = add_keeper(edit builder, pause)
  link = builder.function("link", 1, (edit f) => {
    f.perform(pause, [])
    f.return_with(f.parameter(0))
  })

  main = builder.function("main", 1, (edit f) => {
    (left, chain) = (f.parameter(0), f.variable(number(0)))
    f.repeat_while(:less(number(0), left), (edit step) => {
      step.set(chain, step.handle(keeper, number(0), link, [chain]))
      step.set(left, step.subtract(left, number(1)))
    })

    f.return_with(number(0))
  })

  counts = Program(builder).run(main, [1_000_000]).statistics
  check(counts.segments_left == 0, "a chain of a million continuations is freed")
}

fn check_long_function() {
  var builder = Builder()
  next = builder.function("next", 1, (edit f) => f.return_with(f.add(f.parameter(0), number(1))))
  main = builder.function("main", 0, (edit f) => {
    count = f.variable(number(0))
    for wanted in 0..200_000 {
      f.when(:equal(count, number(wanted)), (edit then) => then.set(count, then.call(next, [
        count,
      ])))
    }

    f.return_with(count)
  })

  check(Program(builder).run(main).number() == 200_000, "a function with 200,000 branches compiles")
}

// Each call reads the state on its way down, so requests are made at the end of each new segment.
fn check_reading(argument_count: Size, depth: Int) {
  var builder = Builder()
  (get, cell) = (builder.effect("get", argument_count), builder.handler("cell"))
  builder.on(cell, get, (edit f, request) => {
    f.return_with(f.resume(request.continuation, request.state, request.state))
  })

  ask = builder.function("ask", 0, (edit f) => {
    keep_from_inlining(edit f)
    f.return_with(f.perform(get, List.filled_by(argument_count, number)))
  })

  sum = builder.declare("sum", 1)
  builder.define(sum, (edit f) => {
    keep_from_inlining(edit f)
    n = f.parameter(0)
    f.when(:equal(n, number(0)), (edit then) => then.return_with(n))
    read_state = f.call(ask, [])
    f.return_with(f.add(f.call(sum, [f.subtract(n, number(1))]), read_state))
  })

  main = builder.function("main", 0, (edit f) => {
    f.return_with(f.handle(cell, number(7), sum, [number(depth)]))
  })

  check(
    Program(builder).run(main).number() == 7 * depth,
    "a request with {argument_count} arguments, at every depth to {depth}",
  )
}

fn main() {
  check_sizes()
  check_long_chain()
  check_long_function()
  check_reading(0, 20_000_000)
  check_reading(100_000, 2000)
}

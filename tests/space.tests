// How much memory a program takes.

import effects { Builder, Fault, FunctionId, Program, number }
import ../support/programs { add_keeper }
import ./helpers { asker, counter, deep_caller, run_under, wrap }

// Expects `function` to return its argument, and to need no more memory for a larger one.
fn expect_constant_space(builder: Builder, function: FunctionId) {
  program = Program(builder)
  (short, long) = (program.run(function, [10]), program.run(function, [5000]))
  expect short.number() == 10 and long.number() == 5000
  expect long.statistics.peak_bytes == short.statistics.peak_bytes
  expect long.statistics.segments_copied == 0
}

test "a call whose result is returned takes no stack, even by way of a variable and a jump" {
  var builder = Builder()
  count = builder.declare("count", 2)
  builder.define(count, (edit f) => {
    (left, done) = (f.parameter(0), f.parameter(1))
    f.when(:less(number(0), left), (edit then) => {
      then.set(done, then.call(count, [then.subtract(left, number(1)), then.add(done, number(1))]))
    })

    f.return_with(done)
  })

  main = builder.function("main", 1, (edit f) => {
    f.return_with(f.call(count, [f.parameter(0), number(0)]))
  })

  expect_constant_space(builder, main)
}

test "a clause can abandon its body and start another, over and over" {
  var builder = Builder()
  (retry, retrier) = (builder.effect("retry", 2), builder.handler("retrier"))
  attempt = builder.function("attempt", 2, (edit f) => {
    (wanted, made) = (f.parameter(0), f.parameter(1))
    f.when(:less(made, wanted), (edit then) => {
      then.perform(retry, [wanted, then.add(made, number(1))])
    })

    f.return_with(made)
  })

  builder.on(retrier, retry, (edit f, request) => {
    f.return_with(f.handle(retrier, number(0), attempt, request.arguments))
  })

  main = builder.function("main", 1, (edit f) => {
    f.return_with(f.handle(retrier, number(0), attempt, [f.parameter(0), number(0)]))
  })

  expect_constant_space(builder, main)
}

test "two coroutines can take turns for ever" {
  var builder = Builder()
  (pass, turns) = (builder.effect("pass", 0), builder.handler("turns"))
  player = builder.function("player", 1, (edit f) => {
    played = f.variable(number(0))
    f.repeat_while(:less(played, f.parameter(0)), (edit step) => {
      step.perform(pass, [])
      step.set(played, step.add(played, number(1)))
    })

    f.return_with(played)
  })

  // The state is the other player, or at first the number to start it with.
  builder.on(turns, pass, (edit f, request) => {
    f.when(:is_number(request.state), (edit then) => {
      then.return_with(then.handle(turns, request.continuation, player, [request.state]))
    })

    f.return_with(f.resume(request.state, number(0), request.continuation))
  })

  main = builder.function("main", 1, (edit f) => {
    f.return_with(f.handle(turns, f.parameter(0), player, [f.parameter(0)]))
  })

  expect_constant_space(builder, main)
}

test "a paused task takes little more than its frame, even if it has been deeper" {
  (depth, most_bytes) = each((0, 150), (100, 500))
  var builder = Builder()
  pause = builder.effect("pause", 0)
  keeper = add_keeper(edit builder, pause)
  zero = builder.function("zero", 0, (edit f) => f.return_with(number(0)))
  dive = deep_caller(edit builder, depth, zero)
  task = builder.function("task", 0, (edit f) => {
    if depth > 0 { f.call(dive, []) }
    f.return_with(f.perform(pause, []))
  })

  main = builder.function("main", 1, (edit f) => {
    (left, tasks) = (f.parameter(0), f.variable(number(0)))
    f.repeat_while(:less(number(0), left), (edit step) => {
      step.set(tasks, step.pair(step.handle(keeper, number(0), task, []), tasks))
      step.set(left, step.subtract(left, number(1)))
    })

    f.return_with(tasks)
  })

  expect Program(builder).run(main, [500]).statistics.peak_bytes < 500 * most_bytes
}

test "a request that's passed outward by many handlers takes no stack for them" {
  var builder = Builder()
  (ask, relay) = (builder.effect("ask", 1), builder.handler("relay"))
  builder.on(relay, ask, (edit f, request) => {
    answer = f.perform(ask, [f.add(request.arguments[0], number(1))])
    f.return_with(f.resume(request.continuation, answer, request.state))
  })

  echo = builder.handler("echo")
  builder.on(echo, ask, (edit f, request) => {
    f.return_with(f.resume(request.continuation, request.arguments[0], request.state))
  })

  // It goes under n relays, and makes a request there if it's told to.
  nest = builder.declare("nest", 2)
  builder.define(nest, (edit f) => {
    (left, is_asking) = (f.parameter(0), f.parameter(1))
    f.when(:less(number(0), left), (edit then) => {
      then.return_with(then.handle(relay, number(0), nest, [
        then.subtract(left, number(1)),
        is_asking,
      ]))
    })

    f.when(:equal(is_asking, number(0)), (edit then) => then.return_with(number(0)))
    f.return_with(f.perform(ask, [number(0)]))
  })

  main = builder.function("main", 1, (edit f) => {
    f.return_with(f.handle(echo, number(0), nest, [number(500), f.parameter(0)]))
  })

  program = Program(builder)
  (asking, silent) = (program.run(main, [1]), program.run(main, [0]))
  expect asking.number() == 500 and asking.statistics.peak_bytes == silent.statistics.peak_bytes
}

type Runaway = calls | handlers | pairs | copies

test "a program that would take all of the memory is stopped at max_bytes" {
  runaway = each(Runaway.all)
  var builder = Builder()
  pause = builder.effect("pause", 0)
  keeper = add_keeper(edit builder, pause)

  // It resumes what it's given, with the same again, and so runs inside a copy of itself.
  echo = builder.function("echo", 0, (edit f) => {
    given = f.perform(pause, [])
    f.return_with(f.resume(given, given, number(0)))
  })

  main = builder.declare("main", 1)
  builder.define(main, (edit f) => {
    given = f.parameter(0)
    f.return_with(match runaway {
      :calls => f.add(f.call(main, [given]), number(1))
      :handlers => f.handle(keeper, number(0), main, [given])
      :pairs => f.call(main, [f.pair(given, given)])
      :copies => {
        paused = f.handle(keeper, number(0), echo, [])
        f.resume(paused, paused, number(0))
      }
    })
  })

  expect Program(builder).run(main, [0], max_bytes: 100_000) fails Fault {
    cause: :out_of_memory,
    ..,
  }
}

test "the routes that a finished handler remembered give their memory back" {
  var builder = Builder()
  next = builder.effect("next", 0)
  (count, idle) = (counter(edit builder, next), builder.handler("idle"))
  var distant = asker(edit builder, next)
  for _ in 0..8 { distant = wrap(edit builder, idle, 0, distant) }
  body = builder.function("body", 0, (edit f) => {
    got = f.variable(number(0))
    f.repeat_while(:less(got, number(1000)), (edit step) => step.set(got, step.call(distant, [])))
    f.return_with(got)
  })

  outcome = run_under(builder, count, body)
  expect outcome.number() == 1000 and outcome.statistics.peak_bytes < 5000
}

// Clauses that answer and resume, and so run in place.

import effects { Builder, EffectId, Fault, FunctionId, Program, number }
import ./helpers { asker, counter, holds_nothing, repeater, run_under, summer, wrap }

test "a handler that simply answers captures nothing" {
  var builder = Builder()
  next = builder.effect("next", 0)
  (handler, body) = (counter(edit builder, next), summer(edit builder, next, 1000))
  outcome = run_under(builder, handler, body)
  expect outcome.number() == 999 * 1000 / 2 and outcome.statistics.continuations_captured == 0
}

test "nor does one that first puts its continuation in a variable" {
  var builder = Builder()
  (next, handler) = (builder.effect("next", 0), builder.handler("saver"))
  builder.on(handler, next, (edit f, request) => {
    saved = f.variable(request.continuation)
    f.return_with(f.resume(saved, number(2), request.state))
  })

  body = summer(edit builder, next, 10)
  outcome = run_under(builder, handler, body)
  expect outcome.number() == 20 and outcome.statistics.continuations_captured == 0
}

test "a sum can be both the answer and the new state, and its overflow is the clause's" {
  var builder = Builder()
  (next, handler) = (builder.effect("next", 0), builder.handler("stepper"))
  builder.on(handler, next, (edit f, request) => {
    sum = f.add(request.state, number(1))
    f.return_with(f.resume(request.continuation, sum, sum))
  })

  body = summer(edit builder, next, 3)
  main = builder.function("main", 1, (edit f) => {
    f.return_with(f.handle(handler, f.parameter(0), body, []))
  })

  program = Program(builder)
  expect program.run(main, [10]).number() == 11 + 12 + 13
  expect program.run(main, [(1 << 62) - 1]) fails Fault { name, cause: :overflow }
    and name.contains("stepper")
}

test "a clause that sometimes answers captures only when it doesn't" {
  var builder = Builder()
  (next, rationed) = (builder.effect("next", 0), builder.handler("rationed"))
  builder.on(rationed, next, (edit f, request) => {
    used = f.add(request.state, number(1))
    f.when(
      :equal(used, number(50)),
      (edit then) => then.return_with(then.subtract(number(0), used)),
    )
    f.return_with(f.resume(request.continuation, number(1), used))
  })

  (times, expected, captured) = each((49, 49, 0), (1000, -50, 1))
  body = summer(edit builder, next, times)
  outcome = run_under(builder, rationed, body)
  expect outcome.number() == expected and holds_nothing(outcome)
  expect outcome.statistics.continuations_captured == captured
}

test "an answering clause's requests go outward, though the inner handlers are still on the stack" {
  var builder = Builder()
  (ask, next) = (builder.effect("ask", 0), builder.effect("next", 0))
  (relay, count) = (builder.handler("relay"), counter(edit builder, next))
  builder.on(relay, ask, (edit f, request) => {
    f.return_with(f.resume(request.continuation, f.perform(next, []), request.state))
  })

  body = builder.function("body", 0, (edit f) => {
    f.return_with(f.pair(f.perform(ask, []), f.pair(f.perform(next, []), number(0))))
  })

  inner = wrap(edit builder, count, 10, body)
  main = wrap(edit builder, count, 20, wrap(edit builder, relay, 0, inner))
  outcome = Program(builder).run(main)
  expect outcome.numbers() == [20, 10] and outcome.statistics.continuations_captured == 0
}

test "a clause that's copied while it runs in place answers its own copy of the request" {
  var builder = Builder()
  (next, pick) = (builder.effect("next", 0), builder.effect("pick", 0))
  skipper = builder.handler("skipper")
  builder.on(skipper, next, (edit f, request) => {
    state = f.add(f.multiply(request.state, number(10)), f.perform(pick, []))
    f.return_with(f.resume(request.continuation, state, state))
  })

  ask = asker(edit builder, next)
  body = builder.function("body", 0, (edit f) => {
    f.call(ask, [])
    f.return_with(f.call(ask, []))
  })

  (twice, inner) = (repeater(edit builder, pick, 2), wrap(edit builder, skipper, 0, body))
  outcome = run_under(builder, twice, inner)
  expect outcome.number() == 11 + 12 + 21 + 22 and holds_nothing(outcome)
}

test "an answer from further out can be both a clause's answer and its new state" {
  var builder = Builder()
  (ask, next) = (builder.effect("ask", 0), builder.effect("next", 0))
  (cache, count) = (builder.handler("cache"), counter(edit builder, next))
  builder.on(cache, ask, (edit f, request) => {
    fetched = f.perform(next, [])
    f.return_with(f.resume(request.continuation, fetched, fetched))
  })

  builder.on_return(cache, (edit f, state, value) => f.return_with(f.multiply(state, value)))
  body = wrap(edit builder, count, 7, wrap(edit builder, cache, 1, asker(edit builder, ask)))
  expect Program(builder).run(body).number() == 7 * 7
}

// Where a request goes.

import effects { BuildError, Builder, EffectId, Fault, FunctionId, HandlerId, Program, number }
import ../support/programs { add_keeper }
import ./helpers { counter, deep_caller, holds_nothing, run_main, run_under, wrap }

// A handler that never resumes, and returns its state plus the request's argument.
fn catcher(edit builder: Builder, effect: EffectId) -> HandlerId {
  handler = builder.handler("catcher")
  builder.on(handler, effect, (edit f, request) => {
    f.return_with(f.add(request.state, request.arguments[0]))
  })

  handler
}

fn thrower(edit builder: Builder, effect: EffectId) -> FunctionId {
  builder.function("thrower", 0, (edit f) => {
    f.return_with(f.divide(f.perform(effect, [number(1)]), number(0)))
  })
}

test "a request goes to the nearest handler for its kind, and passes the others" {
  var builder = Builder()
  (red, blue) = (builder.effect("red", 1), builder.effect("blue", 1))
  (on_red, on_blue) = (catcher(edit builder, red), catcher(edit builder, blue))
  (effect, expected) = each((red, 21), (blue, 11))
  var body = thrower(edit builder, effect)
  for (handler, state) in [(on_blue, 10), (on_red, 20), (on_blue, 30), (on_red, 40)] {
    body = wrap(edit builder, handler, state, body)
  }

  expect Program(builder).run(body).number() == expected
}

test "a clause's own request goes outward, past its handler and those inside it" {
  var builder = Builder()
  throw = builder.effect("throw", 1)
  other = builder.effect("other", 1)
  rethrow = builder.handler("rethrow")
  (effect, expected) = each((throw, 207), (other, 307))
  builder.on(rethrow, throw, (edit f, _) => f.return_with(f.perform(effect, [number(7)])))

  var body = thrower(edit builder, throw)
  body = wrap(edit builder, catcher(edit builder, other), 100, body)
  body = wrap(edit builder, rethrow, 0, body)
  body = wrap(edit builder, catcher(edit builder, throw), 200, body)
  body = wrap(edit builder, catcher(edit builder, other), 300, body)
  expect Program(builder).run(body).number() == expected
}

test "a return clause gets the state and the result, and its requests go outward too" {
  var builder = Builder()
  throw = builder.effect("throw", 1)
  inner = catcher(edit builder, throw)
  builder.on_return(inner, (edit f, state, value) => {
    f.return_with(f.perform(throw, [f.subtract(state, value)]))
  })

  var body = builder.function("three", 0, (edit f) => f.return_with(number(3)))
  body = wrap(edit builder, inner, 10, body)
  body = wrap(edit builder, catcher(edit builder, throw), 100, body)
  expect Program(builder).run(body).number() == 107
}

test "a handler that has finished takes no more requests" {
  var builder = Builder()
  throw = builder.effect("throw", 1)
  (handler, body) = (catcher(edit builder, throw), thrower(edit builder, throw))
  expect run_main(builder, [], (edit f) => {
    f.handle(handler, number(0), body, [])
    f.return_with(f.call(body, []))
  }) fails Fault { name: "thrower", cause: :unhandled("throw") }
}

test "work that's never resumed is freed without being copied, with all that it held" {
  var builder = Builder()
  throw = builder.effect("throw", 1)
  idle = builder.handler("idle")
  inner = deep_caller(edit builder, 3000, thrower(edit builder, throw))
  middle = builder.function("middle", 0, (edit f) => {
    f.return_with(f.handle(idle, f.pair(number(1), number(2)), inner, []))
  })

  body = deep_caller(edit builder, 3000, middle)
  handler = catcher(edit builder, throw)
  outcome = run_under(builder, handler, body)
  expect outcome.number() == 1 and holds_nothing(outcome)
}

test "each of very many effects finds its own handler, time after time" {
  var builder = Builder()
  kinds = List.filled_by(130, index => builder.effect("effect {index}", 0))
  var body = builder.function("body", 0, (edit f) => {
    var list = number(0)
    for index in [0, 64, 128, 129, 0, 64] { list = f.pair(f.perform(kinds[index], []), list) }
    f.return_with(list)
  })

  for index, kind in kinds {
    body = wrap(edit builder, counter(edit builder, kind), index, body)
  }

  expect Program(builder).run(body).numbers() == [65, 1, 129, 128, 64, 0]
}

test "they still do when they're asked so often that each needs a route of its own" {
  var builder = Builder()
  kinds = List.filled_by(140, index => builder.effect("effect {index}", 0))
  var body = builder.function("body", 0, (edit f) => {
    (list, round) = (f.variable(number(0)), f.variable(number(0)))
    f.repeat_while(:at_most(round, number(300)), (edit step) => {
      step.set(list, number(0))
      for index in [10, 74, 138] {
        step.set(list, step.pair(step.perform(kinds[index], []), list))
      }

      step.set(round, step.add(round, number(1)))
    })

    f.return_with(list)
  })

  for index, kind in kinds {
    body = wrap(edit builder, counter(edit builder, kind), index, body)
  }

  expect Program(builder).run(body).numbers() == [438, 374, 310]
}

test "work that's moved, without a copy, stops asking the handler that it used to" {
  var builder = Builder()
  (next, pause) = (builder.effect("next", 0), builder.effect("pause", 0))
  (count, escape) = (counter(edit builder, next), add_keeper(edit builder, pause))
  body = builder.function("body", 0, (edit f) => {
    before = f.perform(next, [])
    f.perform(pause, [])
    f.return_with(f.pair(before, f.pair(f.perform(next, []), number(0))))
  })

  // Past a few handlers, the route is remembered.
  var inner = body
  for _ in 0..each(1, 2, 3, 10) {
    inner = wrap(edit builder, builder.handler("idle"), 0, inner)
  }

  start = wrap(edit builder, escape, 0, inner)
  finish = builder.function("finish", 1, (edit f) => {
    f.return_with(f.resume(f.parameter(0), number(0), number(0)))
  })

  middle = builder.function("middle", 0, (edit f) => {
    f.return_with(f.handle(count, number(500), finish, [f.call(start, [])]))
  })

  outcome = run_under(builder, count, middle)
  expect outcome.numbers() == [0, 500] and outcome.statistics.continuations_copied == 0
}

test "so does deep work that was paused by one of its own handlers' clauses" {
  var builder = Builder()
  (next, tell) = (builder.effect("next", 0), builder.effect("tell", 0))
  (count, pause) = (counter(edit builder, next), builder.effect("pause", 0))
  (escape, listener) = (add_keeper(edit builder, pause), builder.handler("listener"))

  // This runs in place, on top of the handlers that have the routes.
  builder.on(listener, tell, (edit f, request) => {
    f.perform(pause, [])
    f.return_with(f.resume(request.continuation, number(0), request.state))
  })

  var inner = builder.function("body", 0, (edit f) => {
    f.perform(next, [])
    f.perform(tell, [])
    f.return_with(f.perform(next, []))
  })

  depth = each(0, 200)
  for _ in 0..5 {
    buried = deep_caller(edit builder, depth, inner)
    inner = wrap(edit builder, builder.handler("idle"), 0, buried)
  }

  start = wrap(edit builder, escape, 0, wrap(edit builder, listener, 0, inner))
  finish = builder.function("finish", 1, (edit f) => {
    f.return_with(f.resume(f.parameter(0), number(0), number(0)))
  })

  middle = builder.function("middle", 0, (edit f) => {
    f.return_with(f.handle(count, number(500), finish, [f.call(start, [])]))
  })

  outcome = run_under(builder, count, middle)
  expect outcome.number() == 500 + 5 * depth and outcome.statistics.continuations_copied == 0
}

test "another builder's id can't be used to call a clause" {
  var other = Builder(), builder = Builder()
  foreign = other.declare("foreign", 2)
  _ = counter(edit builder, builder.effect("next", 0))
  expect Program(builder).run(foreign, [1, 2]) fails Fault { cause: :foreign_function, .. }
  expect run_main(builder, [], (edit f) => f.return_with(f.call(foreign, [
    number(1),
    number(2),
  ]))) fails BuildError { mistake: :foreign_name, .. }
}

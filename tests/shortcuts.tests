// The clauses that a request does the work of itself.

import effects { Body, Builder, Operand, number }
import ./helpers { holds_nothing, run_main, wrap }

type Shape =
  | read
  | write
  | exit_with_argument
  | exit_with_state
  | pause
  | pause_first
  | pause_second

// Returns n, or a pair that has it.
fn boxed(edit f: Body, n: Int, is_boxed: Bool) -> Operand {
  if is_boxed { f.pair(number(n), number(0)) } else { number(n) }
}

fn unboxed(edit f: Body, value: Operand) -> Operand {
  local = f.variable(value)
  f.when(:is_pair(local), (edit then) => then.set(local, then.split(local).0))
  local
}

test "each simple clause does the same with a number as with a pair" {
  (shape, wanted, captured) = each(
    (Shape.read, 20 + 100 * 20, 0),
    (Shape.write, 1 + 100 * 3, 0),
    (Shape.exit_with_argument, 3, 1),
    (Shape.exit_with_state, 20, 1),
    (Shape.pause, 5 + 100 * 6, 1),
    (Shape.pause_first, 3 + 100 * 6, 1),
    (Shape.pause_second, 20 + 100 * 6, 1),
  )

  (is_state_boxed, is_argument_boxed) = (each(false, true), each(false, true))

  // A request that has to search for its handler takes another way through the machine.
  distance = each(0, 5)
  var builder = Builder()
  (ask, handler) = (builder.effect("ask", 1), builder.handler("handler"))
  builder.on(handler, ask, (edit f, request) => {
    (paused, state, argument) = (request.continuation, request.state, request.arguments[0])
    f.return_with(match shape {
      :read => f.resume(paused, state, state)
      :write => f.resume(paused, number(1), argument)
      :exit_with_argument => argument
      :exit_with_state => state
      :pause => paused
      :pause_first => f.pair(paused, argument)
      :pause_second => f.pair(state, paused)
    })
  })

  builder.on_return(handler, (edit f, state, value) => {
    f.return_with(f.add(unboxed(edit f, value), f.multiply(number(100), unboxed(edit f, state))))
  })

  var body = builder.function("body", 0, (edit f) => {
    held = f.pair(number(0), number(0))
    answer = f.perform(ask, [boxed(edit f, 3, is_argument_boxed)])
    f.return_with(f.add(unboxed(edit f, answer), f.split(held).0))
  })

  idle = builder.handler("idle")
  for _ in 0..distance { body = wrap(edit builder, idle, 0, body) }
  outcome = run_main(builder, [], (edit f) => {
    got = f.handle(handler, boxed(edit f, 20, is_state_boxed), body, [])
    f.return_with(match shape {
      :pause => f.resume(got, number(5), number(6))
      :pause_first | :pause_second => {
        (first, second) = f.split(got)
        (paused, value) = if shape == :pause_first { (first, second) } else { (second, first) }
        f.resume(paused, value, number(6))
      }
      else => unboxed(edit f, got)
    })
  })

  expect outcome.number() == wanted and holds_nothing(outcome)
  expect outcome.statistics.continuations_captured == captured
}

test "a read of a pair holds it only if its result is used" {
  var builder = Builder()
  (get, cell) = (builder.effect("get", 0), builder.handler("cell"))
  builder.on(cell, get, (edit f, request) => {
    f.return_with(f.resume(request.continuation, request.state, request.state))
  })

  body = builder.function("body", 0, (edit f) => {
    f.perform(get, [])
    f.return_with(f.add(f.split(f.perform(get, [])).0, f.split(f.perform(get, [])).0))
  })

  outcome = run_main(builder, [], (edit f) => {
    f.return_with(f.handle(cell, f.pair(number(20), number(0)), body, []))
  })

  expect outcome.number() == 40 and holds_nothing(outcome)
}

// Four control features, each written as a handler: state, early exit, search and generators.

import effects { Builder, FunctionId, HandlerId, Program, number }

// Adds up 1 to n in a variable that only `get` and `put` can reach.
fn state(edit builder: Builder) -> FunctionId {
  (get, put) = (builder.effect("get", 0), builder.effect("put", 1))
  cell = builder.handler("cell")
  builder.on(cell, get, (edit f, request) => {
    f.return_with(f.resume(request.continuation, request.state, request.state))
  })

  builder.on(cell, put, (edit f, request) => {
    f.return_with(f.resume(request.continuation, number(0), request.arguments[0]))
  })

  builder.on_return(cell, (edit f, contents, _) => f.return_with(contents))

  add_up = builder.function("add_up", 1, (edit f) => {
    n = f.parameter(0)
    f.repeat_while(:less(number(0), n), (edit step) => {
      step.perform(put, [step.add(step.perform(get, []), n)])
      step.set(n, step.subtract(n, number(1)))
    })

    f.return_with(number(0))
  })

  under(edit builder, cell, add_up)
}

// Multiplies n, n - 1 and so on, by a recursion that has no base case, and leaves it at the 0.
fn early_exit(edit builder: Builder) -> FunctionId {
  (exit, block) = (builder.effect("exit", 1), builder.handler("block"))
  builder.on(block, exit, (edit f, request) => f.return_with(request.arguments[0]))

  product = builder.declare("product", 1)
  builder.define(product, (edit f) => {
    n = f.parameter(0)
    f.when(:equal(n, number(0)), (edit then) => then.perform(exit, [number(0)]))
    f.return_with(f.multiply(n, f.call(product, [f.subtract(n, number(1))])))
  })

  under(edit builder, block, product)
}

// Counts the ways to put n queens on a board. The body places them just once, and the handler tries
// every choice.
fn search(edit builder: Builder) -> FunctionId {
  (choose, reject) = (builder.effect("choose", 1), builder.effect("reject", 0))
  count_all = builder.handler("count_all")
  builder.on_return(count_all, (edit f, _, _) => f.return_with(number(1)))
  builder.on(count_all, reject, (edit f, _) => f.return_with(number(0)))
  builder.on(count_all, choose, (edit f, request) => {
    (choice, found) = (request.arguments[0], f.variable(number(0)))
    f.repeat_while(:less(number(1), choice), (edit step) => {
      step.set(found, step.add(found, step.resume(request.continuation, choice, number(0))))
      step.set(choice, step.subtract(choice, number(1)))
    })

    // The last resumption is outside the loop, where it's plainly the last, so it needs no copy.
    f.return_with(f.add(found, f.resume(request.continuation, choice, number(0))))
  })

  queens = builder.function("queens", 1, (edit f) => {
    (n, row, placed) = (f.parameter(0), f.variable(number(0)), f.variable(number(0)))
    f.repeat_while(:less(row, n), (edit next) => {
      column = next.perform(choose, [n])
      (rest, distance) = (next.variable(placed), next.variable(number(1)))
      next.repeat_while(:is_pair(rest), (edit check) => {
        (other, earlier) = check.split(rest)
        for attacked in [other, check.add(other, distance), check.subtract(other, distance)] {
          check.when(:equal(column, attacked), (edit then) => then.perform(reject, []))
        }

        check.set(rest, earlier)
        check.set(distance, check.add(distance, number(1)))
      })

      next.set(placed, next.pair(column, placed))
      next.set(row, next.add(row, number(1)))
    })

    f.return_with(placed)
  })

  under(edit builder, count_all, queens)
}

// Takes n numbers from an endless generator, and returns them with the last one first.
fn generator(edit builder: Builder) -> FunctionId {
  (emit, pull) = (builder.effect("emit", 1), builder.handler("pull"))
  builder.on(pull, emit, (edit f, request) => {
    f.return_with(f.pair(request.arguments[0], request.continuation))
  })

  fibonacci = builder.declare("fibonacci", 2)
  builder.define(fibonacci, (edit f) => {
    (a, b) = (f.parameter(0), f.parameter(1))
    f.perform(emit, [a])
    f.return_with(f.call(fibonacci, [b, f.add(a, b)]))
  })

  builder.function("take", 1, (edit f) => {
    (left, taken) = (f.parameter(0), f.variable(number(0)))
    paused = f.handle(pull, number(0), fibonacci, [number(1), number(1)])
    f.repeat_while(:less(number(0), left), (edit step) => {
      (item, rest) = step.split(paused)
      step.set(taken, step.pair(item, taken))
      step.set(paused, step.resume(rest, number(0), number(0)))
      step.set(left, step.subtract(left, number(1)))
    })

    f.return_with(taken)
  })
}

// Adds a function that passes its argument to `body`, under a handler whose state starts as 0.
fn under(edit builder: Builder, handler: HandlerId, body: FunctionId) -> FunctionId {
  builder.function("main", 1, (edit f) => {
    f.return_with(f.handle(handler, number(0), body, [f.parameter(0)]))
  })
}

fn main() {
  var builder = Builder()
  examples = [
    ("state: the sum to", state(edit builder), 1000),
    ("early exit: the product down from", early_exit(edit builder), 100_000),
    ("search: queens on a board of", search(edit builder), 8),
    ("generator: Fibonacci numbers, the first", generator(edit builder), 8),
  ]

  program = Program(builder)
  for (title, function, n) in examples {
    outcome = program.run(function, [n])
    answer = if outcome.number() is some(value) {
      "{value}"
    } else {
      "{(outcome.numbers() else panic("each example returns a number or a list")).reversed()}"
    }

    counts = outcome.statistics
    Console.print("{title} {n} => {answer}")
    Console.print(
      "  captured {counts.continuations_captured}, copied {counts.continuations_copied}"
    )
  }
}

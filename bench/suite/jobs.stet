// The jobs of a language designer's benchmark suite. Each is a function that takes its size.

import effects { Body, BuildError, Builder, FunctionId, HandlerId, Operand, number }
import ../../support/programs { Descent, add_down, add_keeper, repeat, under }

pub table Job    | size: Int  | answer: Int {
  counter        | 20_000_000 | 20_000_000
  counter_saving | 20_000_000 | 20_000_000
  counter_helped | 20_000_000 | 20_000_000
  fibonacci      | 38         | 39_088_169
  queens         | 12         | 14_200
  generator      | 24         | 33_554_406
  tasks          | 100_000    | 30_000_000
  exits          | 5_000_000  | 12_499_997_500_000
  sieve          | 60_000     | 171_848_738
}

const task_rounds = 300
const exit_depth = 20

pub fn Job.add_to(self, edit builder: Builder) -> FunctionId {
  match self {
    :counter => counter(edit builder, (edit f, given) => f.resume(given[0], given[1], given[2]))
    :counter_saving => counter(edit builder, (edit f, given) => {
      f.resume(f.variable(given[0]), given[1], given[2])
    })
    :counter_helped => {
      helper = builder.function("go_on", 3, (edit f) => {
        f.return_with(f.resume(f.parameter(0), f.parameter(1), f.parameter(2)))
      })

      counter(edit builder, (edit f, given) => f.call(helper, given))
    }
    :fibonacci => fibonacci(edit builder)
    :queens => queens(edit builder)
    :generator => generator(edit builder)
    :tasks => tasks(edit builder)
    :exits => exits(edit builder)
    :sieve => sieve(edit builder)
  }
}

// Counts to n in a handler's state. `resume` is given a continuation, a value and a state.
fn counter(
  edit builder: Builder,
  resume: fn(edit Body, [Operand]) -> Operand fails BuildError,
) -> FunctionId {
  (get, put, cell) = (builder.effect("get", 0), builder.effect("put", 1), builder.handler("cell"))
  builder.on(cell, get, (edit f, request) => {
    f.return_with(resume(edit f, [request.continuation, request.state, request.state]))
  })

  builder.on(cell, put, (edit f, request) => {
    f.return_with(resume(edit f, [request.continuation, number(0), request.arguments[0]]))
  })

  count = builder.function("count", 1, (edit f) => {
    repeat(edit f, f.parameter(0), (edit step, _) => {
      step.perform(put, [step.add(step.perform(get, []), number(1))])
    })

    f.return_with(f.perform(get, []))
  })

  under(edit builder, cell, count)
}

fn fibonacci(edit builder: Builder) -> FunctionId {
  id = builder.declare("fibonacci", 1)
  builder.define(id, (edit f) => {
    n = f.parameter(0)
    f.when(:less(n, number(2)), (edit then) => then.return_with(n))
    first = f.call(id, [f.subtract(n, number(1))])
    f.return_with(f.add(first, f.call(id, [f.subtract(n, number(2))])))
  })

  id
}

// Counts the ways to put n queens on a board.
fn queens(edit builder: Builder) -> FunctionId {
  (choose, reject) = (builder.effect("choose", 1), builder.effect("reject", 0))
  count_all = builder.handler("count_all")
  builder.on_return(count_all, (edit f, _, _) => f.return_with(number(1)))
  builder.on(count_all, reject, (edit f, _) => f.return_with(number(0)))
  builder.on(count_all, choose, (edit f, request) => {
    found = f.variable(number(0))
    repeat(edit f, request.arguments[0], (edit step, column) => {
      step.set(found, step.add(found, step.resume(request.continuation, column, number(0))))
    })

    f.return_with(found)
  })

  // Returns 1 if no queen in a list attacks a column, when the first is a given distance away.
  is_safe = builder.declare("is_safe", 3)
  builder.define(is_safe, (edit f) => {
    (column, placed, distance) = (f.parameter(0), f.parameter(1), f.parameter(2))
    f.when(:is_number(placed), (edit then) => then.return_with(number(1)))
    (other, earlier) = f.split(placed)
    f.when(:equal(column, other), (edit then) => then.return_with(number(0)))
    f.when(:equal(column, f.add(other, distance)), (edit then) => then.return_with(number(0)))
    f.when(:equal(column, f.subtract(other, distance)), (edit then) => then.return_with(number(0)))
    f.return_with(f.call(is_safe, [column, earlier, f.add(distance, number(1))]))
  })

  place = builder.function("place", 1, (edit f) => {
    (n, placed) = (f.parameter(0), f.variable(number(0)))
    repeat(edit f, n, (edit step, _) => {
      column = step.perform(choose, [n])
      step.when(:equal(step.call(is_safe, [column, placed, number(1)]), number(0)), (edit then) => {
        then.perform(reject, [])
      })

      step.set(placed, step.pair(column, placed))
    })

    f.return_with(placed)
  })

  under(edit builder, count_all, place)
}

// Adds up the heights of the nodes in a tree that's n deep. A node's two children are the same.
fn generator(edit builder: Builder) -> FunctionId {
  (emit, pull) = (builder.effect("emit", 1), builder.handler("pull"))
  builder.on(pull, emit, (edit f, request) => {
    f.return_with(f.pair(request.arguments[0], request.continuation))
  })

  walk = builder.declare("walk", 1)
  builder.define(walk, (edit f) => {
    tree = f.parameter(0)
    f.when(:is_pair(tree), (edit then) => {
      (height, children) = then.split(tree)
      (left, right) = then.split(children)
      then.call(walk, [left])
      then.perform(emit, [height])
      then.call(walk, [right])
    })

    f.return_with(number(0))
  })

  builder.function("sum_tree", 1, (edit f) => {
    (tree, sum) = (f.variable(number(0)), f.variable(number(0)))
    repeat(edit f, f.parameter(0), (edit step, below) => {
      step.set(tree, step.pair(step.add(below, number(1)), step.pair(tree, tree)))
    })

    next = f.handle(pull, number(0), walk, [tree])
    f.repeat_while(:is_pair(next), (edit step) => {
      (height, paused) = step.split(next)
      step.set(sum, step.add(sum, height))
      step.set(next, step.resume(paused, number(0), number(0)))
    })

    f.return_with(sum)
  })
}

// Resumes n tasks in turn, and adds up the number of turns that each of them had.
fn tasks(edit builder: Builder) -> FunctionId {
  pause = builder.effect("pause", 0)
  keeper = add_keeper(edit builder, pause)
  task = builder.function("task", 1, (edit f) => {
    turns = f.variable(number(0))
    repeat(edit f, f.parameter(0), (edit step, _) => {
      step.set(turns, step.add(turns, step.perform(pause, [])))
    })

    f.return_with(turns)
  })

  builder.function("schedule", 1, (edit f) => {
    (waiting, turns) = (f.variable(number(0)), f.variable(number(0)))
    repeat(edit f, f.parameter(0), (edit step, _) => {
      paused = step.handle(keeper, number(0), task, [number(task_rounds)])
      step.set(waiting, step.pair(paused, waiting))
    })

    f.repeat_while(:is_pair(waiting), (edit round) => {
      rest = round.variable(waiting)
      round.set(waiting, number(0))
      round.repeat_while(:is_pair(rest), (edit step) => {
        (paused, others) = step.split(rest)
        step.set(rest, others)
        next = step.resume(paused, number(1), number(0))
        step.when(:is_number(next), (edit then) => then.set(turns, then.add(turns, next)))
        step.when(:is_continuation(next), (edit then) => {
          then.set(waiting, then.pair(next, waiting))
        })
      })
    })

    f.return_with(turns)
  })
}

// Adds up the numbers below n, each of which is thrown from deep in a recursion.
fn exits(edit builder: Builder) -> FunctionId {
  (exit, block) = (builder.effect("exit", 1), builder.handler("block"))
  builder.on(block, exit, (edit f, request) => f.return_with(request.arguments[0]))
  descend =
    add_down(edit builder, Descent { passed: 1 }, (edit f) => { f.perform(exit, [f.parameter(1)]) })

  builder.function("exits", 1, (edit f) => {
    sum = f.variable(number(0))
    repeat(edit f, f.parameter(0), (edit step, i) => {
      thrown = step.handle(block, number(0), descend, [number(exit_depth), i])
      step.set(sum, step.add(sum, thrown))
    })

    f.return_with(sum)
  })
}

// Adds up the primes below n. Each prime is the state of a handler.
fn sieve(edit builder: Builder) -> FunctionId {
  is_prime = builder.effect("is_prime", 1)
  (trust, divisor) = (builder.handler("trust"), builder.handler("divisor"))
  builder.on(trust, is_prime, (edit f, request) => {
    f.return_with(f.resume(request.continuation, number(1), request.state))
  })

  builder.on(divisor, is_prime, (edit f, request) => {
    f.when(:equal(f.remainder(request.arguments[0], request.state), number(0)), (edit then) => {
      then.return_with(then.resume(request.continuation, number(0), request.state))
    })

    answer = f.perform(is_prime, request.arguments)
    f.return_with(f.resume(request.continuation, answer, request.state))
  })

  primes = builder.declare("primes", 3)
  builder.define(primes, (edit f) => {
    (i, n, sum) = (f.parameter(0), f.parameter(1), f.parameter(2))
    f.when(:at_most(n, i), (edit then) => then.return_with(sum))
    next = f.add(i, number(1))
    f.when(:equal(f.perform(is_prime, [i]), number(1)), (edit then) => {
      then.return_with(then.handle(divisor, i, primes, [next, n, then.add(sum, i)]))
    })

    f.return_with(f.call(primes, [next, n, sum]))
  })

  builder.function("sieve", 1, (edit f) => {
    f.return_with(f.handle(trust, number(0), primes, [number(2), f.parameter(0), number(0)]))
  })
}

// Pieces of programs that the tests and the benchmarks both write.

import effects { Body, BuildError, Builder, EffectId, FunctionId, HandlerId, Operand, number }

// Makes a function too long to be inlined, without changing what it compiles to.
pub fn keep_from_inlining(edit f: Body) {
  for _ in 0..40 { f.place(f.label()) }
}

// Writes a loop whose step is given each number from 0 up to `count`.
pub fn repeat(edit f: Body, count: Operand, write: fn(edit Body, Operand) fails BuildError) {
  i = f.variable(number(0))
  f.repeat_while(:less(i, count), (edit step) => {
    write(edit step, i)
    step.set(i, step.add(i, number(1)))
  })
}

// Writes a loop that lists what `item` makes of each number from 1 to `count`.
pub fn list_of(
  edit f: Body,
  count: Int,
  item: fn(edit Body, Operand) -> Operand fails BuildError,
) -> Operand {
  (list, n) = (f.variable(number(0)), f.variable(number(1)))
  f.repeat_while(:at_most(n, number(count)), (edit step) => {
    step.set(list, step.pair(item(edit step, n), list))
    step.set(n, step.add(n, number(1)))
  })

  list
}

// Writes a loop that uses up a list.
pub fn drain(edit f: Body, list: Operand, visit: fn(edit Body, Operand) fails BuildError) {
  f.repeat_while(:is_pair(list), (edit step) => {
    (item, rest) = step.split(list)
    step.set(list, rest)
    visit(edit step, item)
  })
}

// Adds a handler that takes an effect by returning its continuation.
pub fn add_keeper(edit builder: Builder, effect: EffectId) -> HandlerId {
  keeper = builder.handler("keeper")
  builder.on(keeper, effect, (edit f, request) => f.return_with(request.continuation))
  keeper
}

// Adds a function that passes its argument to `body`, under a handler whose state starts as 0.
pub fn under(edit builder: Builder, handler: HandlerId, body: FunctionId) -> FunctionId {
  builder.function("under", 1, (edit f) => {
    f.return_with(f.handle(handler, number(0), body, [f.parameter(0)]))
  })
}

// The same, under some handlers that take nothing.
pub fn under_idle_handlers(edit builder: Builder, count: Int, body: FunctionId) -> FunctionId {
  idle = builder.handler("idle")
  var wrapped = body
  for _ in 0..count { wrapped = under(edit builder, idle, wrapped) }
  wrapped
}

// Adds a function that passes its argument to `body` by way of a clause. The request comes from
// under some idle handlers, and the clause answers it with the result.
pub fn in_clause(edit builder: Builder, idle_count: Int, body: FunctionId) -> FunctionId {
  (work, worker) = (builder.effect("work", 1), builder.handler("worker"))
  builder.on(worker, work, (edit f, request) => {
    f.return_with(f.resume(request.continuation, f.call(body, request.arguments), request.state))
  })

  ask = builder.function("ask", 1, (edit f) => f.return_with(f.perform(work, [f.parameter(0)])))
  under(edit builder, worker, under_idle_handlers(edit builder, idle_count, ask))
}

// What each level of a recursion does about the one below it.
pub type Level =
  | adding(Int)          // Calls it, and adds a number to its result.
  | adding_depth         // Calls it, and adds its own depth.
  | holding_pair         // Holds a pair while it calls it, and adds 1.
  | handling(HandlerId)  // Calls it under a handler, and adds 0.

// A way to go many calls deep. Each level passes on `passed` parameters besides its depth.
pub data Descent { level: Level = :adding(1), may_inline: Bool = true, passed: Size = 0 }

// Adds `down(depth, …)`, which goes that deep and there returns what `bottom` writes.
pub fn add_down(
  edit builder: Builder,
  descent: Descent,
  bottom: fn(edit Body) -> Operand fails BuildError,
) -> FunctionId {
  down = builder.declare("down", 1 + descent.passed)
  builder.define(down, (edit f) => {
    if not descent.may_inline { keep_from_inlining(edit f) }
    (depth, passed) = (f.parameter(0), List.filled_by(descent.passed, at => f.parameter(1 + at)))
    f.when(:equal(depth, number(0)), (edit then) => then.return_with(bottom(edit then)))
    held = if descent.level is :holding_pair { f.pair(number(1), number(0)) } else { number(0) }
    arguments = [f.subtract(depth, number(1))] + passed
    f.return_with(match descent.level {
      :adding(n) => f.add(f.call(down, arguments), number(n))
      :adding_depth => f.add(f.call(down, arguments), depth)
      :holding_pair => f.add(f.call(down, arguments), f.split(held).0)
      :handling(handler) => f.add(f.handle(handler, number(0), down, arguments), number(0))
    })
  })

  down
}

// Adds a function that calls such a `down` with a fixed depth.
pub fn add_descent(
  edit builder: Builder,
  descent: Descent,
  depth: Int,
  bottom: fn(edit Body) -> Operand fails BuildError,
) -> FunctionId {
  down = add_down(edit builder, descent, bottom)
  builder.function("descent", descent.passed, (edit f) => {
    passed = List.filled_by(descent.passed, at => f.parameter(at))
    f.return_with(f.call(down, [number(depth)] + passed))
  })
}

// Adds a function that reads numbers until it gets 0, prints the total after each other one, and
// returns their count.
pub fn add_adder(edit builder: Builder, input: EffectId, print: EffectId) -> FunctionId {
  builder.function("adder", 0, (edit f) => {
    (total, count, n) = (f.variable(number(0)), f.variable(number(0)), f.perform(input, []))
    f.repeat_while(:not_equal(n, number(0)), (edit step) => {
      step.set(total, step.add(total, n))
      step.set(count, step.add(count, number(1)))
      step.perform(print, [total])
      step.set(n, step.perform(input, []))
    })

    f.return_with(count)
  })
}

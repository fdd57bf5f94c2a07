// Pieces of programs that the tests and the benchmarks both write.

import effects { Body, BuildError, Builder, EffectId, FunctionId, HandlerId, Operand, number }

// Makes a function too long to be inlined, without changing what it compiles to.
pub fn keep_from_inlining(edit f: Body) {
  for _ in 0..40 { f.place(f.label()) }
}

// Adds a handler that takes an effect by returning its continuation.
pub fn add_keeper(edit builder: Builder, effect: EffectId) -> HandlerId {
  keeper = builder.handler("keeper")
  builder.on(keeper, effect, (edit f, request) => f.return_with(request.continuation))
  keeper
}

// What each level of a recursion does about the one below it.
pub type Level =
  | adding(Int)          // Calls it, and adds a number to its result.
  | adding_depth         // Calls it, and adds its own depth.
  | holding_pair         // Holds a pair while it calls it, and adds 1.
  | handling(HandlerId)  // Calls it under a handler, and adds 0.

// A way to go many calls deep. Each level passes on `passed` parameters besides its depth.
pub data Descent { level: Level = :adding(1), may_inline: Bool = true, passed: Size = 0 }

// Adds `down(depth, …)`, which goes that deep and there returns what `bottom` writes.
pub fn add_down(
  edit builder: Builder,
  descent: Descent,
  bottom: fn(edit Body) -> Operand fails BuildError,
) -> FunctionId {
  down = builder.declare("down", 1 + descent.passed)
  builder.define(down, (edit f) => {
    if not descent.may_inline { keep_from_inlining(edit f) }
    (depth, passed) = (f.parameter(0), List.filled_by(descent.passed, at => f.parameter(1 + at)))
    f.when(:equal(depth, number(0)), (edit then) => then.return_with(bottom(edit then)))
    held = if descent.level is :holding_pair { f.pair(number(1), number(0)) } else { number(0) }
    arguments = [f.subtract(depth, number(1))] + passed
    f.return_with(match descent.level {
      :adding(n) => f.add(f.call(down, arguments), number(n))
      :adding_depth => f.add(f.call(down, arguments), depth)
      :holding_pair => f.add(f.call(down, arguments), f.split(held).0)
      :handling(handler) => f.add(f.handle(handler, number(0), down, arguments), number(0))
    })
  })

  down
}

// Adds a function that calls such a `down` with a fixed depth.
pub fn add_descent(
  edit builder: Builder,
  descent: Descent,
  depth: Int,
  bottom: fn(edit Body) -> Operand fails BuildError,
) -> FunctionId {
  down = add_down(edit builder, descent, bottom)
  builder.function("descent", descent.passed, (edit f) => {
    passed = List.filled_by(descent.passed, at => f.parameter(at))
    f.return_with(f.call(down, [number(depth)] + passed))
  })
}

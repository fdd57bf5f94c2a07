// Pieces of programs that the tests and the benchmarks both write.

import effects { Body, BuildError, Builder, EffectId, FunctionId, HandlerId, Operand, number }

// Makes a function too long to be inlined, without changing what it compiles to.
pub fn keep_from_inlining(edit f: Body) {
  for _ in 0..40 { f.place(f.label()) }
}

// Adds a handler that takes an effect by returning its continuation.
pub fn add_keeper(edit builder: Builder, effect: EffectId) -> HandlerId {
  keeper = builder.handler("keeper")
  builder.on(keeper, effect, (edit f, request) => f.return_with(request.continuation))
  keeper
}

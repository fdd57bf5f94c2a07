// Reading state from inside a recursion, whose depth decides where in a segment that happens.

import effects { Builder, FunctionId, HandlerId, Outcome, Program, number }
import ../support/programs { Descent, add_down, add_keeper, keep_from_inlining }
import ./helpers { asker, holds_nothing }

// `cell` answers with its state. `sum(n)` asks it from n calls down, and adds n + 1 to the answer.
data Reading { cell: HandlerId, sum: FunctionId }

fn add_reading(edit builder: Builder, argument_count: Size, captures: Bool) -> Reading {
  (get, cell) = (builder.effect("get", argument_count), builder.handler("cell"))
  builder.on(cell, get, (edit f, request) => {
    resumed = f.resume(request.continuation, request.state, request.state)
    f.return_with(if captures { f.add(resumed, number(0)) } else { resumed })
  })

  is_inlined = each(false, true)
  ask = builder.function("ask", 0, (edit f) => {
    if not is_inlined { keep_from_inlining(edit f) }
    f.return_with(f.perform(get, List.filled_by(argument_count, number)))
  })

  sum = add_down(edit builder, Descent { may_inline: is_inlined }, (edit f) => {
    f.add(f.call(ask, []), number(1))
  })

  Reading { cell, sum }
}

fn expect_uncopied(outcome: Outcome, answer: Int, captured: Int) {
  expect outcome.number() == answer and holds_nothing(outcome)
  expect outcome.statistics.continuations_captured == captured
  expect outcome.statistics.continuations_copied == 0
}

test "state reads the same at every depth" {
  (argument_count, captures) = (each(0, 1, 3), each(false, true))
  var builder = Builder()
  Reading { cell, sum } = add_reading(edit builder, argument_count, captures)
  main = builder.function("main", 1, (edit f) => {
    f.return_with(f.handle(cell, number(7), sum, [f.parameter(0)]))
  })

  program = Program(builder)
  for n in 0..=300 {
    expect_uncopied(program.run(main, [n]), n + 8, Int(captures))
  }
}

test "reading state at any depth leaves a paused task as it was" {
  (argument_count, state) = (each(0, 1, 3), each(1, 0, 7))
  var builder = Builder()
  Reading { cell, sum } = add_reading(edit builder, argument_count, false)
  pause = builder.effect("pause", 0)
  keep = add_keeper(edit builder, pause)
  builder.on_return(keep, (edit f, _, value) => f.return_with(f.add(value, number(500))))
  task = asker(edit builder, pause)
  both = builder.function("both", 3, (edit f) => {
    paused = f.handle(keep, number(0), task, [])
    resumed = f.resume(paused, f.call(sum, [f.parameter(0)]), number(0))
    f.return_with(f.add(resumed, number(1000)))
  })

  main = builder.function("main", 1, (edit f) => {
    f.return_with(f.handle(cell, number(state), both, [f.parameter(0), number(0), number(0)]))
  })

  program = Program(builder)
  for n in 0..=129 { expect_uncopied(program.run(main, [n]), n + state + 1501, 1) }
}

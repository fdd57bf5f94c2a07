// How much memory it takes to keep many copies of paused work.

import effects {
  Body, BuildError, Builder, EffectId, FunctionId, HandlerId, Operand, Outcome, Program, number,
}
import random { Rng }
import ./helpers { add_down, asker, drain, holds_nothing, keep_from_inlining, widen_frame, wrap }

// `keeper` returns the continuation of a `pause`.
data Parts { pause: EffectId, keeper: HandlerId, down: FunctionId }

fn add_parts(edit builder: Builder) -> Parts {
  (pause, keeper) = (builder.effect("pause", 0), builder.handler("keeper"))
  builder.on(keeper, pause, (edit f, request) => f.return_with(request.continuation))
  Parts { pause, keeper, down: add_down(edit builder) }
}

// Writes a loop that lists what `item` makes of each number from 1 to `count`.
fn list_of(
  edit f: Body,
  count: Int,
  item: fn(edit Body, Operand) -> Operand fails BuildError,
) -> Operand {
  (list, n) = (f.variable(number(0)), f.variable(number(1)))
  f.repeat_while(:at_most(n, number(count)), (edit step) => {
    step.set(list, step.pair(item(edit step, n), list))
    step.set(n, step.add(n, number(1)))
  })

  list
}

// Resumes each continuation in a list with 0, and returns the sum of the results.
fn finish_all(edit f: Body, waiting: Operand) {
  sum = f.variable(number(0))
  drain(edit f, waiting, (edit step, paused) => {
    step.set(sum, step.add(sum, step.resume(paused, number(0), number(0))))
  })

  f.return_with(sum)
}

// Keeps 100,000 copies of a task at its second pause, and then finishes them.
fn keep_copies(depth_before: Int, depth_after: Int?, max_bytes: Int) -> Outcome {
  var builder = Builder()
  Parts { pause, keeper, down } = add_parts(edit builder)
  task = builder.function("task", 0, (edit f) => {
    var answer = f.perform(pause, [])
    f.perform(pause, [])
    if depth_after is some(depth) { answer = f.add(answer, f.call(down, [number(depth)])) }
    f.return_with(answer)
  })

  main = builder.function("main", 0, (edit f) => {
    f.call(down, [number(depth_before)])
    first = f.handle(keeper, number(0), task, [])
    kept = list_of(edit f, 100_000, (edit step, n) => step.resume(first, n, number(0)))
    finish_all(edit f, kept)
  })

  Program(builder).run(main, [], max_bytes)
}

test "an earlier recursion doesn't make kept copies larger" {
  (depth, max_bytes) = each((30, 21_000_000), (100_000, 23_000_000))
  expect keep_copies(depth, none, max_bytes).number() == 5_000_050_000
}

test "nor copies of copies" {
  var builder = Builder()
  Parts { pause, keeper, down } = add_parts(edit builder)
  task = builder.function("task", 0, (edit f) => {
    var sum = number(0)
    for _ in 0..17 { sum = f.add(sum, f.perform(pause, [])) }
    f.perform(pause, [])
    f.return_with(sum)
  })

  main = builder.function("main", 0, (edit f) => {
    f.call(down, [number(30)])
    waiting = f.pair(f.handle(keeper, number(0), task, []), number(0))
    for _ in 0..17 {
      next = f.variable(number(0))
      drain(edit f, waiting, (edit step, paused) => {
        for answer in [0, 1] {
          step.set(next, step.pair(step.resume(paused, number(answer), number(0)), next))
        }
      })

      f.set(waiting, next)
    }

    finish_all(edit f, waiting)
  })

  outcome = Program(builder).run(main, max_bytes: 32_000_000)
  expect outcome.number() == 1_114_112 and outcome.statistics.continuations_copied == 131_071
}

test "a small copy can still go deep" {
  set_time_limit(120s)
  expect keep_copies(30, 1000, 80_000_000).number() == 5_100_050_000
}

// Something that a task does on its way to a pause. A call and a tail call are made by a frame with
// that many more locals.
type Layer = recursion(u8) | call(u8) | tail_call(u8) | pair | handler | clause

// A task pauses once by way of `first`, and then by way of `later` until it's answered with 0. It
// does all that inside `outer`. Before it starts, a recursion and some other tasks have finished.
data Keeping {
  outer: [Layer?; 2],
  first: [Layer?; 3],
  later: [Layer?; 3],
  depth_before: u8,
  tasks_before: u8,
}

type Kept = new_tasks | copies | copies_of_copies

const kept_count = 300

// The answer that makes a task pause again. It's more than the layers add to an answer.
const again = 1_000_000

// Adds a function that reaches `inner` by way of a layer.
fn Layer.around(self, edit builder: Builder, inner: FunctionId) -> FunctionId {
  match self {
    :recursion(depth) => {
      descend = builder.declare("descend", 1)
      builder.define(descend, (edit f) => {
        keep_from_inlining(edit f)
        n = f.parameter(0)
        f.when(:equal(n, number(0)), (edit then) => then.return_with(then.call(inner, [])))
        f.return_with(f.add(f.call(descend, [f.subtract(n, number(1))]), n))
      })

      builder.function("start", 0, (edit f) => f.return_with(f.call(descend, [number(depth)])))
    }
    :call(count) => builder.function("call", 0, (edit f) => {
      locals = List.filled_by(count, n => f.variable(number(n)))
      var sum = f.call(inner, [])
      for local in locals { sum = f.add(sum, local) }
      f.return_with(sum)
    })
    :tail_call(count) => builder.function("tail_call", 0, (edit f) => {
      widen_frame(edit f, count)
      f.return_with(f.call(inner, []))
    })
    :pair => builder.function("pair", 0, (edit f) => {
      held = f.pair(number(7), number(0))
      f.return_with(f.add(f.call(inner, []), f.split(held).0))
    })
    :handler => wrap(edit builder, builder.handler("idle"), 0, inner)
    :clause => {
      (ask, answerer) = (builder.effect("ask", 0), builder.handler("answerer"))
      builder.on(answerer, ask, (edit f, request) => {
        f.return_with(f.resume(request.continuation, f.call(inner, []), request.state))
      })

      wrap(edit builder, answerer, 0, asker(edit builder, ask))
    }
  }
}

fn add_layers(edit builder: Builder, layers: [Layer?], inner: FunctionId) -> FunctionId {
  var function = inner
  for place in reverse layers {
    if place is some(layer) { function = layer.around(edit builder, function) }
  }

  function
}

fn Keeping.add_task(self, edit builder: Builder, pause: EffectId) -> FunctionId {
  pauser = asker(edit builder, pause)
  first = add_layers(edit builder, @first, pauser)
  later = add_layers(edit builder, @later, pauser)
  task = builder.function("task", 0, (edit f) => {
    (at_first, got) = (f.call(first, []), f.variable(number(again)))
    f.repeat_while(:at_most(number(again), got), (edit step) => step.set(got, step.call(later, [])))
    f.return_with(f.add(at_first, got))
  })

  add_layers(edit builder, @outer, task)
}

// Keeps many tasks at their later pause, and then finishes them.
fn Keeping.run(self, kept: Kept) -> Outcome {
  var builder = Builder()
  Parts { pause, keeper, down } = add_parts(edit builder)
  start = wrap(edit builder, keeper, 0, @add_task(edit builder, pause))
  main = builder.function("main", 0, (edit f) => {
    f.call(down, [number(@depth_before)])
    _ = list_of(edit f, @tasks_before, (edit step, _) => step.call(start, []))
    original = f.call(start, [])
    waiting = list_of(edit f, kept_count, (edit step, _) => {
      next = step.resume(original, number(again), number(0))
      match kept {
        :new_tasks => step.set(original, step.call(start, []))
        :copies => {}
        :copies_of_copies => step.set(original, next)
      }

      next
    })

    finish_all(edit f, waiting)
  })

  Program(builder).run(main)
}

fn Keeping.expect_small_copies(self) {
  fresh = @run(:new_tasks)
  expect fresh.statistics.continuations_copied == 0
  for (kept, count) in [(Kept.copies, kept_count), (:copies_of_copies, kept_count - 1)] {
    copied = @run(kept)
    expect copied.number() == fresh.number() and holds_nothing(copied)
    expect copied.statistics.continuations_copied == count
    expect copied.statistics.peak_bytes <= 2 * fresh.statistics.peak_bytes + 100_000
  }
}

test "kept copies take about as much memory as new tasks, wherever they're paused" (
  keeping: Keeping,
) {
  keeping.expect_small_copies()
}

fn draw_layer(edit rng: Rng) -> Layer? {
  size = u8(rng.below(if rng.chance(0.5) { 40 } else { 256 }))
  layers: List<Layer> = [:recursion(size), :call(size), :tail_call(size), :pair, :handler, :clause]
  if rng.chance(0.5) { layers[rng.below(layers.size)] } else { none }
}

test "so do those of some fixed tasks, which start after a short recursion" {
  set_time_limit(120s)
  var rng = random.new(1)
  for _ in 0..200 {
    Keeping {
      outer: [draw_layer(edit rng), draw_layer(edit rng)],
      first: [draw_layer(edit rng), draw_layer(edit rng), draw_layer(edit rng)],
      later: [draw_layer(edit rng), draw_layer(edit rng), draw_layer(edit rng)],
      depth_before: u8(30 + rng.below(200)),
      tasks_before: u8(rng.below(8)),
    }.expect_small_copies()
  }
}

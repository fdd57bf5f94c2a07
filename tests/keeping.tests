// How much memory it takes to keep many copies of paused work.

import effects {
  Body, BuildError, Builder, EffectId, FunctionId, HandlerId, Operand, Outcome, Program, number,
}
import random
import ../support/programs { Descent, add_down, add_keeper, drain, list_of }
import ./helpers { asker, holds_nothing, wrap }
import ./layers { Layer, add_layers, draw_layer }

// `keeper` returns the continuation of a `pause`.
data Parts { pause: EffectId, keeper: HandlerId, down: FunctionId }

fn add_parts(edit builder: Builder) -> Parts {
  pause = builder.effect("pause", 0)
  keeper = add_keeper(edit builder, pause)
  Parts { pause, keeper, down: add_down(edit builder, Descent {}, (edit _) => number(0)) }
}

// Resumes each continuation in a list with 0, and returns the sum of the results.
fn finish_all(edit f: Body, waiting: Operand) {
  sum = f.variable(number(0))
  drain(edit f, waiting, (edit step, paused) => {
    step.set(sum, step.add(sum, step.resume(paused, number(0), number(0))))
  })

  f.return_with(sum)
}

// Keeps 100,000 copies of a task at its second pause, and then finishes them.
fn keep_copies(depth_before: Int, depth_after: Int?, max_bytes: Int) -> Outcome {
  var builder = Builder()
  Parts { pause, keeper, down } = add_parts(edit builder)
  task = builder.function("task", 0, (edit f) => {
    var answer = f.perform(pause, [])
    f.perform(pause, [])
    if depth_after is some(depth) { answer = f.add(answer, f.call(down, [number(depth)])) }
    f.return_with(answer)
  })

  main = builder.function("main", 0, (edit f) => {
    f.call(down, [number(depth_before)])
    first = f.handle(keeper, number(0), task, [])
    kept = list_of(edit f, 100_000, (edit step, n) => step.resume(first, n, number(0)))
    finish_all(edit f, kept)
  })

  Program(builder).run(main, [], max_bytes)
}

test "an earlier recursion doesn't make kept copies larger" {
  (depth, max_bytes) = each((30, 21_000_000), (100_000, 23_000_000))
  expect keep_copies(depth, none, max_bytes).number() == 5_000_050_000
}

test "nor copies of copies" {
  var builder = Builder()
  Parts { pause, keeper, down } = add_parts(edit builder)
  task = builder.function("task", 0, (edit f) => {
    var sum = number(0)
    for _ in 0..17 { sum = f.add(sum, f.perform(pause, [])) }
    f.perform(pause, [])
    f.return_with(sum)
  })

  main = builder.function("main", 0, (edit f) => {
    f.call(down, [number(30)])
    waiting = f.pair(f.handle(keeper, number(0), task, []), number(0))
    for _ in 0..17 {
      next = f.variable(number(0))
      drain(edit f, waiting, (edit step, paused) => {
        for answer in [0, 1] {
          step.set(next, step.pair(step.resume(paused, number(answer), number(0)), next))
        }
      })

      f.set(waiting, next)
    }

    finish_all(edit f, waiting)
  })

  outcome = Program(builder).run(main, max_bytes: 32_000_000)
  expect outcome.number() == 1_114_112 and outcome.statistics.continuations_copied == 131_071
}

test "a small copy can still go deep" {
  set_time_limit(120s)
  expect keep_copies(30, 1000, 80_000_000).number() == 5_100_050_000
}

// A task pauses once by way of `first`, and then by way of `later` until it's answered with 0. It
// does all that inside `outer`. Before it starts, a recursion and some other tasks have finished.
data Keeping {
  outer: [Layer?; 2],
  first: [Layer?; 3],
  later: [Layer?; 3],
  depth_before: u8,
  tasks_before: u8,
}

type Kept = new_tasks | copies | copies_of_copies

const kept_count = 300

// The answer that makes a task pause again. It's more than the layers add to an answer.
const again = 1_000_000

fn Keeping.add_task(self, edit builder: Builder, pause: EffectId) -> FunctionId {
  pauser = asker(edit builder, pause)
  first = add_layers(edit builder, @first, pauser)
  later = add_layers(edit builder, @later, pauser)
  task = builder.function("task", 0, (edit f) => {
    (at_first, got) = (f.call(first, []), f.variable(number(again)))
    f.repeat_while(:at_most(number(again), got), (edit step) => step.set(got, step.call(later, [])))
    f.return_with(f.add(at_first, got))
  })

  add_layers(edit builder, @outer, task)
}

// Keeps many tasks at their later pause, and then finishes them.
fn Keeping.run(self, kept: Kept) -> Outcome {
  var builder = Builder()
  Parts { pause, keeper, down } = add_parts(edit builder)
  start = wrap(edit builder, keeper, 0, @add_task(edit builder, pause))
  main = builder.function("main", 0, (edit f) => {
    f.call(down, [number(@depth_before)])
    _ = list_of(edit f, @tasks_before, (edit step, _) => step.call(start, []))
    original = f.call(start, [])
    waiting = list_of(edit f, kept_count, (edit step, _) => {
      next = step.resume(original, number(again), number(0))
      match kept {
        :new_tasks => step.set(original, step.call(start, []))
        :copies => {}
        :copies_of_copies => step.set(original, next)
      }

      next
    })

    finish_all(edit f, waiting)
  })

  Program(builder).run(main)
}

fn Keeping.expect_small_copies(self) {
  fresh = @run(:new_tasks)
  expect fresh.statistics.continuations_copied == 0

  // The work that's waiting for a paused clause may be copied by itself, as each copy answers.
  clauses = (@outer[..] + @first[..] + @later[..]).count(layer => layer == :clause)
  for (kept, count) in [(Kept.copies, kept_count), (:copies_of_copies, kept_count - 1)] {
    copied = @run(kept)
    expect copied.number() == fresh.number() and holds_nothing(copied)
    expect count <= copied.statistics.continuations_copied <= count * (1 + clauses)
    expect copied.statistics.peak_bytes <= 2 * fresh.statistics.peak_bytes + 100_000
  }
}

test "kept copies take about as much memory as new tasks, wherever they're paused" (
  keeping: Keeping,
) {
  keeping.expect_small_copies()
}

test "so do those of some fixed tasks, which start after a short recursion" {
  set_time_limit(120s)
  var rng = random.new(1)
  for _ in 0..200 {
    Keeping {
      outer: [draw_layer(edit rng), draw_layer(edit rng)],
      first: [draw_layer(edit rng), draw_layer(edit rng), draw_layer(edit rng)],
      later: [draw_layer(edit rng), draw_layer(edit rng), draw_layer(edit rng)],
      depth_before: u8(30 + rng.below(200)),
      tasks_before: u8(rng.below(8)),
    }.expect_small_copies()
  }
}

// What a resumption starts with, and when that takes a copy.

import effects { Builder, Fault, FunctionId, Program, number }
import ../support/programs { add_keeper }
import ./helpers {
  asker, counter, deep_caller, evaluate, holds_nothing, repeater, run_main, run_under, wrap,
}

test "each resumption starts with the locals as they were captured" {
  var builder = Builder()
  pick = builder.effect("pick", 0)
  body = builder.function("body", 0, (edit f) => {
    (count, list) = (f.variable(number(100)), f.pair(number(1000), number(0)))
    picked = f.perform(pick, [])
    f.set(count, f.add(count, picked))
    f.set(list, f.pair(f.add(f.split(list).0, count), list))
    f.return_with(f.split(list).0)
  })

  handler = repeater(edit builder, pick, 3)
  outcome = run_under(builder, handler, body)
  expect outcome.number() == 1101 + 1102 + 1103 and holds_nothing(outcome)
}

test "every resumption but the last makes a copy, however many segments there are" {
  (times, depth) = (each(0, 1, 2, 5), each(0, 2000))
  var builder = Builder()
  pick = builder.effect("pick", 0)
  body = deep_caller(edit builder, depth, asker(edit builder, pick))
  handler = repeater(edit builder, pick, times)
  outcome = run_under(builder, handler, body)
  expect outcome.number() == times * depth + times * (times + 1) / 2 and holds_nothing(outcome)
  expect outcome.statistics.continuations_copied == max(times - 1, 0)
  expect (outcome.statistics.segments_copied == 0) == (times <= 1)
}

test "a state inside the paused work is restored with it, and one outside goes on" {
  var builder = Builder()
  (pick, next) = (builder.effect("pick", 0), builder.effect("next", 0))
  (twice, count) = (repeater(edit builder, pick, 2), counter(edit builder, next))
  body = builder.function("body", 0, (edit f) => {
    f.perform(next, [])
    f.perform(pick, [])
    f.return_with(f.perform(next, []))
  })

  inside = wrap(edit builder, twice, 0, wrap(edit builder, count, 10, body))
  outside = wrap(edit builder, count, 10, wrap(edit builder, twice, 0, body))
  program = Program(builder)
  expect program.run(inside).number() == 11 + 11 and program.run(outside).number() == 11 + 12
}

// Adds a function that returns a continuation. Resuming it goes on to `after`, and adds the value.
fn pauser(edit builder: Builder, after: FunctionId) -> FunctionId {
  pause = builder.effect("pause", 0)
  escape = add_keeper(edit builder, pause)
  body = builder.function("body", 0, (edit f) => {
    value = f.perform(pause, [])
    f.return_with(f.add(value, f.call(after, [])))
  })

  wrap(edit builder, escape, 0, body)
}

test "a continuation can outlive its clause, and asks the handlers where it's resumed" {
  var builder = Builder()
  next = builder.effect("next", 0)
  count = counter(edit builder, next)
  start = wrap(edit builder, count, 7, pauser(edit builder, asker(edit builder, next)))
  finish = builder.function("finish", 1, (edit f) => {
    f.return_with(f.resume(f.parameter(0), number(1), number(0)))
  })

  outcome = run_main(builder, [], (edit f) => {
    paused = f.call(start, [])
    first = f.handle(count, number(100), finish, [paused])
    f.return_with(f.pair(first, f.pair(f.handle(count, number(200), finish, [paused]), number(0))))
  })

  expect outcome.numbers() == [101, 201] and outcome.statistics.continuations_copied == 1
}

test "a holder that's in a pair counts only on the path that may still read it" {
  is_needed_again = each(0, 1)
  var builder = Builder()
  start = pauser(edit builder, builder.function("zero", 0, (edit f) => f.return_with(number(0))))
  outcome = run_main(builder, [is_needed_again], (edit f) => {
    paused = f.call(start, [])
    box = f.pair(paused, number(0))
    f.when(:equal(f.parameter(0), number(0)), (edit then) => {
      then.return_with(then.add(then.resume(paused, number(1), number(0)), number(10)))
    })

    first = f.resume(paused, number(1), number(0))
    f.return_with(f.add(first, f.resume(f.split(box).0, number(10), number(0))))
  })

  expect outcome.number() == 11 and holds_nothing(outcome)
  expect outcome.statistics.continuations_copied == is_needed_again
}

test "only a continuation can be resumed" {
  expect evaluate(
    [],
    (edit f) => f.return_with(f.resume(number(3), number(0), number(0))),
  ) fails Fault { cause: :not_a_continuation, .. }
}

// A host whose new pairs may not fit in `max_bytes`, and are then refused with `too_large`.

import effects { Builder, Fault, Given, HostValue, Program, Run, number }
import ../support/programs { Descent, add_down }
import ./echo { Echo }
import ./helpers { asked, deep_caller, ended, halves, holds_nothing, padded, widen_frame }

const limit = 100_000

fn one_to(last: Size) -> Given { Given.list(List.filled_by(last, at => at + 1)) }

// Main reads lists until it gets 0, and returns the sum of all their items.
fn start_summing(max_bytes: Int = limit) -> Run {
  var builder = Builder()
  input = builder.effect("read", 0)
  main = builder.function("main", 0, (edit f) => {
    (sum, list) = (f.variable(number(0)), f.perform(input, []))
    f.repeat_while(:is_pair(list), (edit step) => {
      (head, tail) = step.split(list)
      step.set(sum, step.add(sum, head))
      step.set(list, tail)
      step.when(:is_number(list), (edit then) => then.set(list, then.perform(input, [])))
    })

    f.return_with(sum)
  })

  Program(builder).start(main, [], [input], max_bytes)
}

test "an answer that's too large is refused, and the host can give another" {
  var run = start_summing()
  expect run.answer(one_to(10_000)) fails :too_large
  run.answer(one_to(1000))
  run.answer(:number(0))
  expect ended(run).number() == 500_500

  run = start_summing(Int.max_value())
  run.answer(one_to(10_000))
  run.answer(:number(0))
  expect ended(run).number() == 50_005_000
}

test "a second list can be kept once the first is let go" {
  var run = start_summing()
  first = run.keep(one_to(3000))
  expect run.keep(one_to(3000)) fails :too_large
  run.let_go(first)
  second = run.keep(one_to(3000))
  run.answer(:value(second))
  run.answer(:number(0))
  expect ended(run).number() == 4_501_500 and holds_nothing(ended(run))
}

test "any other mistake comes before too_large" {
  var run = start_summing()
  expect run.answer(Given.list(List.filled(9999, 1) + [1 << 62])) fails :number_out_of_range

  (long, kept) = (one_to(10_000), run.keep(one_to(1)))
  expect run.answer(long, letting_go: [kept, kept]) fails :not_kept
  run.let_go(kept)
  expect run.answer(long, letting_go: [kept]) fails :already_let_go
  expect run.answer(:pair(long, :value(kept))) fails :already_let_go
  expect run.keep(:pair(long, :value(kept))) fails :already_let_go
  run.answer(:number(0))
  expect run.answer(long) fails :run_ended
  expect run.keep(long) fails :run_ended
}

test "a thousand refusals leave no trace" {
  var run = start_summing(), unrefused = start_summing()
  long = one_to(10_000)
  for _ in 0..1000 {
    expect run.answer(long) fails :too_large
    run.answer(one_to(3))
    unrefused.answer(one_to(3))
  }

  run.answer(:number(0))
  unrefused.answer(:number(0))
  expect ended(run).number() == 6000 and ended(run).statistics == ended(unrefused).statistics
}

test "a program that needs too much after an answer still runs out of memory" {
  var builder = Builder()
  input = builder.effect("read", 0)
  main = builder.function("main", 0, (edit f) => {
    (n, list) = (f.perform(input, []), f.variable(number(0)))
    f.repeat_while(:less(number(0), n), (edit step) => {
      step.set(list, step.pair(n, list))
      step.set(n, step.subtract(n, number(1)))
    })

    f.return_with(list)
  })

  var run = Program(builder).start(main, [], [input], limit)
  run.answer(:number(10_000))
  expect run.outcome() fails Fault { cause: :out_of_memory, .. }
}

test "so does a run whose starting arguments don't fit" {
  var builder = Builder()
  main = builder.function("main", 1, (edit f) => f.return_with(f.parameter(0)))
  run = Program(builder).start(main, [one_to(10_000)], [], each(limit, 0, Int.min_value()))
  expect run.outcome() fails Fault { cause: :out_of_memory, .. }
}

test "an answer that's never read has to fit, and its freed pairs make no room for calls" {
  var builder = Builder()
  input = builder.effect("read", 0)
  sum = add_down(edit builder, Descent { level: :adding_depth }, (edit _) => number(0))
  main = builder.function("main", 0, (edit f) => {
    f.perform(input, [])
    f.return_with(f.call(sum, [number(3000)]))
  })

  program = Program(builder)
  var run = program.start(main, [], [input], limit)
  run.answer(one_to(4000))
  expect run.outcome() fails Fault { cause: :out_of_memory, .. }

  run = program.start(main, [], [input], limit)
  expect run.answer(one_to(5000)) fails :too_large
  run.answer(:number(0))
  expect ended(run).number() == 4_501_500
}

test "the host's pairs count toward max_bytes and the statistics" {
  (echo, long) = (Echo(), Given.list(List.filled(1000, 1)))
  expect echo.start(long, max_bytes: 20_000).outcome() fails Fault { cause: :out_of_memory, .. }

  var run = echo.start(:number(0), max_bytes: 20_000)
  expect run.answer(long) fails :too_large
  expect run.outcome() is none

  // The argument's pairs are reused for the answer.
  run = echo.start(long, max_bytes: 25_000)
  run.answer(long)
  run.answer(:number(0))
  expect ended(run).statistics.peak_bytes > 24_000
}

test "keeping more new pairs than max_bytes allows is refused, and the run goes on" {
  var run = Echo().start(:number(0), max_bytes: 20_000)
  expect run.keep(Given.list(List.filled(1000, 1))) fails :too_large
  expect run.keep(Given.list(List.filled(1000, 1) + [1 << 62])) fails :number_out_of_range
  expect run.keep(:number(0)) == :number(0)
  for _ in 0..2 { run.answer(:number(0)) }
  expect holds_nothing(ended(run)) and ended(run).statistics.peak_bytes < 1000
}

test "a kept value may take the last byte, and then one with no new pairs can still be kept" {
  (echo, ten) = (Echo(), Given.list([1; 10]))
  var unlimited = echo.start(ten)
  unlimited.keep(ten)
  for _ in 0..2 { unlimited.answer(:number(0)) }
  needed = ended(unlimited).statistics.peak_bytes

  var run = echo.start(ten, max_bytes: needed - 1)
  expect run.keep(ten) fails :too_large

  run = echo.start(ten, max_bytes: needed + each(0, 23))
  kept = run.keep(ten)
  expect run.keep(Given.list([1])) fails :too_large
  for value in [kept, asked(run, echo.print)[0], :number(1)] {
    expect run.keep(:value(value)) == value
  }
}

// Keeps new pairs until there's no room for another.
fn fill(edit run: Run) {
  for size in [1000, 100, 10, 1] {
    loop {
      _ = run.keep(one_to(size)) catch :too_large { break }
    }
  }
}

// The most new pairs that a full run takes in front of a value, as its last answer.
fn most_accepted(
  take run: Run,
  value: HostValue = :number(0),
  letting_go: [HostValue] = [],
) -> Int {
  fill(edit run)
  for count in reverse 0..100 {
    run.answer(padded(count, :value(value)), letting_go) catch :too_large { continue }
    expect holds_nothing(ended(run)) and limit - 24 < ended(run).statistics.peak_bytes <= limit
    return count
  }

  panic("a value with no new pairs is never too large")
}

test "an answer has the room of just those pairs that it frees" {
  var builder = Builder()
  print = builder.effect("print", 3)
  main = builder.function("main", 2, (edit f) => {
    f.perform(print, [f.parameter(0), f.parameter(1), f.parameter(1)])
    f.return_with(f.split(f.parameter(0)).0)
  })

  // Main goes on holding the first list, and only the request holds the second.
  var run = Program(builder).start(main, [one_to(30), one_to(10)], [print], limit)
  list = asked(run, print)[1]
  tail = halves(edit run, list).1
  expect most_accepted(run) == 10
  expect most_accepted(run, tail) == 1 and most_accepted(run, list) == 0

  other = run.keep(padded(5, :value(tail)))
  expect most_accepted(run) == 1 and most_accepted(run, letting_go: [other]) == 15
  expect most_accepted(run, tail, [other]) == 6 and most_accepted(run, other, [other]) == 1

  run.keep(:value(other))
  expect most_accepted(run, letting_go: [other]) == 1
  expect most_accepted(run, letting_go: [other, other]) == 15
}

test "that includes the pairs in a paused task's frames and states" {
  var builder = Builder()
  (pause, park) = (builder.effect("pause", 0), builder.effect("park", 1))
  (parker, inner) = (builder.handler("parker"), builder.handler("inner"))
  builder.on(parker, pause, (edit f, request) => {
    f.perform(park, [request.continuation])
    f.return_with(number(0))
  })

  width = each(0, 20, 300)
  bottom = builder.function("bottom", 0, (edit f) => {
    held = List.filled_by(20, _ => f.pair(number(1), number(0)))
    widen_frame(edit f, width)
    var sum = f.perform(pause, [])
    for pair in held { sum = f.add(sum, f.split(pair).0) }
    f.return_with(sum)
  })

  deep = deep_caller(edit builder, 50, bottom)
  task = builder.function("task", 1, (edit f) => {
    f.return_with(f.handle(inner, f.parameter(0), deep, []))
  })

  main = builder.function("main", 1, (edit f) => {
    f.return_with(f.handle(parker, number(0), task, [f.parameter(0)]))
  })

  var run = Program(builder).start(main, [one_to(7)], [park], limit)
  paused = asked(run, park)[0]
  expect most_accepted(run) == 20 + 50 + 7 and most_accepted(run, paused) == 0
  run.keep(:value(paused))
  expect most_accepted(run) == 0 and most_accepted(run, letting_go: [paused]) == 20 + 50 + 7
}

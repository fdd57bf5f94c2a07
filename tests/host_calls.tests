// Worked examples of each call that a host makes to start a run and answer its requests. Those
// about `max_bytes` are in too_large.tests.

import effects { Builder, EffectId, Fault, FunctionId, Given, Program, Refusal, Run, number }
import ../support/programs { add_adder }
import ./echo { Echo }
import ./helpers { asked, ended, halves, holds_nothing, widen_frame, wrap }

data Adder { program: Program, main: FunctionId, input: EffectId, print: EffectId }

fn Adder.new() -> Adder {
  var builder = Builder()
  (input, print) = (builder.effect("read", 0), builder.effect("print", 1))
  main = add_adder(edit builder, input, print)
  Adder { program: Program(builder), main, input, print }
}

fn Adder.start(self) -> Run { @program.start(@main, [], [@input, @print]) }

// Answers some reads, and returns what's printed.
fn Adder.feed(self, edit run: Run, numbers: [Int]) -> List<Int> {
  var printed = List<Int>()
  for n in numbers {
    expect asked(run, @input).is_empty() and run.outcome() is none
    run.answer(:number(n))
    if run.request() is none { break }
    [:number(total)] = asked(run, @print) else panic("main prints a number")
    printed.push(total)
    run.answer(:number(0))
  }

  printed
}

test "a host reads and prints, and nothing is captured" {
  adder = Adder()
  var run = adder.start()
  expect adder.feed(edit run, [5, 7, 30, 0]) == [5, 12, 42]
  expect run.answer(:number(0)) fails :run_ended
  expect ended(run).number() == 3 and holds_nothing(ended(run))
  counts = ended(run).statistics
  expect counts.continuations_captured == 0 and counts.continuations_copied == 0
}

test "an effect that the host doesn't take is unhandled" {
  adder = Adder()
  var run = adder.program.start(adder.main, [], [adder.input])
  run.answer(:number(5))
  expect run.answer(:number(0)) fails :run_ended
  expect run.request() is none
  expect run.outcome() fails Fault { name: "adder", cause: :unhandled("print") }
}

test "a copy of a waiting run is answered by itself" {
  adder = Adder()
  var run = adder.start()
  expect adder.feed(edit run, [5]) == [5]
  var other = copy run
  expect adder.feed(edit run, [7, 0]) == [12] and ended(run).number() == 2
  expect adder.feed(edit other, [100, 1, 0]) == [105, 106] and ended(other).number() == 3
}

test "waiting runs outlast their program, and are answered in any order" {
  adder = Adder()
  var runs = List.filled_by(3, _ => Adder().start()), totals = [0, 0, 0]
  for n, index in [2, 0, 2, 1, 0, 1] {
    totals[index] += n + 1
    expect adder.feed(edit runs[index], [n + 1]) == [totals[index]]
  }
}

test "a clause's request reaches the host once it has passed every handler" {
  var builder = Builder()
  (print, doubler) = (builder.effect("print", 1), builder.handler("doubler"))
  builder.on(doubler, print, (edit f, request) => {
    answer = f.perform(print, [f.multiply(number(2), request.arguments[0])])
    f.return_with(f.resume(request.continuation, f.add(answer, number(1)), request.state))
  })

  var main = builder.function("task", 0, (edit f) => f.return_with(f.perform(print, [number(3)])))
  for _ in 0..2 { main = wrap(edit builder, doubler, 0, main) }
  var run = Program(builder).start(main, [], [print])
  expect asked(run, print) == [:number(12)]
  run.answer(:number(100))
  expect ended(run).number() == 102
}

test "a handler can take every request for an effect, and ask the host once as it returns" {
  var builder = Builder()
  (print, buffer) = (builder.effect("print", 1), builder.handler("buffer"))
  builder.on(buffer, print, (edit f, request) => {
    total = f.add(request.state, request.arguments[0])
    f.return_with(f.resume(request.continuation, number(0), total))
  })

  builder.on_return(buffer, (edit f, total, value) => {
    f.return_with(f.add(f.perform(print, [total]), value))
  })

  body = builder.function("body", 0, (edit f) => {
    for n in [3, 4] { f.perform(print, [number(n)]) }
    f.return_with(number(5))
  })

  main = wrap(edit builder, buffer, 0, body)
  var run = Program(builder).start(main, [], [print])
  expect asked(run, print) == [:number(7)]
  run.answer(:number(100))
  expect ended(run).number() == 105
  counts = ended(run).statistics
  expect counts.continuations_captured == 0 and counts.continuations_copied == 0
}

test "each resumption makes its own requests of the host" {
  var builder = Builder()
  (flip, print, both) =
    (builder.effect("flip", 0), builder.effect("print", 1), builder.handler("both"))
  builder.on(both, flip, (edit f, request) => {
    tails = f.resume(request.continuation, number(0), request.state)
    f.return_with(f.add(tails, f.resume(request.continuation, number(1), request.state)))
  })

  task = builder.function("task", 0, (edit f) => {
    (a, b) = (f.perform(flip, []), f.perform(flip, []))
    f.return_with(f.perform(print, [f.add(f.multiply(number(2), a), b)]))
  })

  main = wrap(edit builder, both, 0, task)
  var run = Program(builder).start(main, [], [print])
  for n in 0..4 {
    expect asked(run, print) == [:number(n)]
    run.answer(:number(10 * n))
  }

  expect ended(run).number() == 60 and ended(run).statistics.continuations_copied == 3
}

test "the host sees all of a request's arguments, from a frame of any size" {
  (count, width) = (each(0, 1, 2, 3, 300), each(0, 20, 300))
  var builder = Builder()
  ask = builder.effect("ask", count)
  main = builder.function("main", 0, (edit f) => {
    widen_frame(edit f, width)
    f.return_with(f.perform(ask, List.filled_by(count, at => f.pair(number(at), number(0)))))
  })

  var run = Program(builder).start(main, [], [ask])
  expect asked(run, ask).size == count
  for at, argument in asked(run, ask) { expect run.numbers(argument) == [at] }
  run.answer(:number(9))
  expect ended(run).number() == 9 and holds_nothing(ended(run))
}

test "an answer is made of new pairs and parts of an argument, and the rest is let go" {
  echo = Echo()
  var run = echo.start(Given.list([1, 2, 3]))
  list = asked(run, echo.print)[0]
  (head, tail) = halves(edit run, list)
  expect head == :number(1)
  run.answer(:pair(:number(7), :value(tail)))
  expect run.numbers(asked(run, echo.print)[0]) == [7, 2, 3]

  // The new pair is where the first one was, and the tail is still in the run.
  for stale in [list, tail] {
    expect run.numbers(stale) fails :already_let_go
    expect halves(edit run, stale) fails :already_let_go
    expect run.answer(:pair(:number(1), :value(stale))) fails :already_let_go
    expect echo.start(:value(stale)) fails :already_let_go
  }

  run.answer(Given.list([4]))
  expect ended(run).numbers() == [4] and ended(run).statistics.pairs_left == 1
  expect halves(edit run, list) fails :run_ended
}

test "a number is refused just if it needs more than 63 bits, even inside a pair" {
  echo = Echo()
  var run = echo.start(:number(0))
  n = each(1 << 62, -(1 << 62) - 1, Int.max_value(), Int.min_value())
  for given in [Given.number(n), :value(:number(n)), Given.list([1, n, 2])] {
    expect run.answer(given) fails :number_out_of_range
    expect echo.start(given) fails :number_out_of_range
  }

  run.answer(Given.list([(1 << 62) - 1, -(1 << 62)]))
  expect run.numbers(asked(run, echo.print)[0]) == [(1 << 62) - 1, -(1 << 62)]
  run.answer(:number(0))
  expect holds_nothing(ended(run))
}

test "a start is refused for an effect or a function that isn't in the program, or a wrong count" {
  (echo, adder) = (Echo(), Adder())
  expect echo.program.start(
    echo.main,
    [:number(0)],
    [echo.print, adder.print],
  ) fails :foreign_effect
  expect echo.program.start(echo.main, [], []) fails :wrong_argument_count
  expect Program(Builder()).start(echo.main, [], []) fails :foreign_function
}

test "a kept value and its parts can be used until it's let go as often as it was kept" {
  echo = Echo()
  var run = echo.start(Given.list([1, 2, 3]))
  list = asked(run, echo.print)[0]
  tail = halves(edit run, list).1
  for _ in 0..2 { expect run.keep(:value(list)) == list }
  run.answer(Given.list([8, 9]))

  run.let_go(list)
  expect run.let_go(tail) fails :not_kept
  expect run.answer(:number(0), letting_go: [list, list]) fails :not_kept
  expect run.numbers(list) == [1, 2, 3] and run.numbers(tail) == [2, 3]

  last = run.keep(:value(halves(edit run, tail).1))
  run.let_go(list)
  for stale in [list, tail] {
    expect run.keep(:value(stale)) fails Refusal(:already_let_go)
    expect run.let_go(stale) fails :already_let_go
  }

  run.answer(:value(last))
  expect ended(run).numbers() == [3] and ended(run).statistics.pairs_left == 1
}

test "new pairs can be kept, along with what they're made of" {
  echo = Echo()
  var run = echo.start(Given.list([3]))
  argument = asked(run, echo.print)[0]
  kept = run.keep(:pair(:number(1), :pair(:number(2), :value(argument))))
  run.let_go(run.keep(:number(5)))
  run.answer(:number(0))
  expect run.numbers(kept) == [1, 2, 3] and run.numbers(argument) == [3]
  run.answer(:number(0))
  expect holds_nothing(ended(run))
  expect run.numbers(kept) fails :run_ended
}

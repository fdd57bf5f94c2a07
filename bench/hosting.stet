// Checks what a host pays in time and memory to answer requests, for test/costs.sh.

import effects {
  Body, BuildError, Builder, EffectId, Fault, FunctionId, Given, HostValue, Operand, Outcome,
  Program, Run, number,
}
import ../support/checks { Failed, check, peak_memory }
import ../support/programs { Descent, add_adder, add_descent, drain, repeat }
import ./workloads { Workload }

fn argument(run: Run) -> HostValue {
  (run.request() else panic("the run is waiting")).arguments[0]
}

fn ended(run: Run) -> read Outcome { run.outcome() else panic("the run has ended") }

// This measures the whole process, so it has to come first.
fn check_many_runs() {
  var builder = Builder()
  (input, print) = (builder.effect("read", 0), builder.effect("print", 1))
  functions = List.filled_by(2001, _ => add_adder(edit builder, input, print))
  program = Program(builder)
  var runs = List.filled_by(10_000, _ => program.start(functions[0], [], [input, print]))
  for index in reverse 0..runs.size { runs[index].answer(:number(index + 1)) }
  check(
    runs.size.all_below(index => argument(runs[index]) == :number(index + 1)),
    "10,000 runs wait at once",
  )
  peak = peak_memory()
  check(peak <= 200_000_000, "they take under 200 MB ({peak / 1_000_000})")
}

fn check_long_list() {
  var builder = Builder()
  print = builder.effect("print", 1)
  main = builder.function("main", 1, (edit f) => {
    (list, sum) = (f.perform(print, [f.parameter(0)]), f.variable(number(0)))
    drain(edit f, list, (edit step, item) => step.set(sum, step.add(sum, item)))
    f.return_with(sum)
  })

  (program, items) = (Program(builder), List.filled_by(1_000_000, at => at + 1))
  var run = program.start(main, [Given.list(items)], [print])
  var seen = List<Int>(), rest = argument(run)
  while rest is :pair(pair) and run.split(pair) is (:number(head), tail) {
    seen.push(head)
    rest = tail
  }

  check(seen == items and run.numbers(argument(run)) == items, "a list of a million is read back")
  :pair(whole) = argument(run) else panic("the list isn't empty")
  second = run.split(whole).1
  run.answer(:pair(:number(7), :value(second)))
  check(
    ended(run).number() == 500_000_500_006 and ended(run).statistics.pairs_left == 0,
    "its second half is part of an answer",
  )

  _ = program.start(main, [Given.list(items)], [print], max_bytes: 1_000_000)
      .outcome() catch Fault(fault) {
    return check(fault.cause is :out_of_memory, "it counts toward max_bytes")
  }

  fail Failed { what: "a million pairs fit in a million bytes" }
}

fn check_churn() {
  var builder = Builder()
  (print, ten) = (builder.effect("print", 1), List.filled_by(10, at => at + 1))
  main = builder.function("main", 0, (edit f) => {
    repeat(edit f, number(1_000_000), (edit step, _) => {
      var list = number(0)
      for n in reverse ten { list = step.pair(number(n), list) }
      step.perform(print, [list])
    })

    f.return_with(number(0))
  })

  var run = Program(builder).start(main, [], [print], max_bytes: 100_000)
  var kept = run.keep(Given.list(ten))
  while run.request() is not none {
    if run.numbers(kept) != ten { fail Failed { what: "a kept list has changed" } }
    run.let_go(kept)
    kept = run.keep(:value(argument(run)))
    run.answer(Given.list([0; 10]))
  }

  check(ended(run).statistics.pairs_left == 0, "a million lists go each way in 100 KB")
}

fn check_deep_reads() {
  (rounds, each_round) = (200, 50_000)
  var builder = Builder()
  (input, flip, coin) =
    (builder.effect("read", 0), builder.effect("flip", 0), builder.handler("coin"))
  builder.on(coin, flip, (edit f, request) => {
    f.return_with(f.resume(request.continuation, number(0), request.state))
  })

  reader = builder.function("reader", 0, (edit f) => {
    sum = f.variable(number(0))
    repeat(edit f, number(rounds * each_round), (edit step, _) => {
      step.set(sum, step.add(sum, step.perform(input, [])))
    })

    f.return_with(sum)
  })

  (calls, handlers) = (Descent { level: :adding(0) }, Descent { level: :handling(coin) })
  deep = add_descent(edit builder, calls, 100_000, (edit f) => f.call(reader, []))
  nested = add_descent(edit builder, handlers, 1000, (edit f) => f.call(deep, []))
  main = builder.function("main", 1, (edit f) => {
    sum = f.call(nested, [])
    f.return_with(f.add(sum, f.split(f.parameter(0)).0))
  })

  // Short rounds, and many, so that some go undisturbed on a busy computer.
  var run = Program(builder).start(main, [Given.list(List.filled(1_000_000, 0))], [input])
  var call = F64.infinity(), request = F64.infinity()
  calling = Workload.call.compile()
  for _ in 0..rounds {
    call = min(call, calling.time(10 * each_round))
    start = Clock.monotonic()
    for _ in 0..each_round {
      if run.request()?.effect == input { run.answer(:number(1)) }
    }

    request = min(request, (Clock.monotonic() - start).float_seconds() * 1e9 / F64(each_round))
  }

  check(
    ended(run).number() == 10_000_000,
    "ten million reads, from under 100,000 calls and 1,000 handlers",
  )
  check(
    request <= 25.0 * call,
    "each costs at most 25 calls ({request.to_fixed(1)} ns against {call.to_fixed(1)})",
  )
}

// Returns the nanoseconds for each of some answers that are a new list.
fn time_answers(edit run: Run, items: [Int], count: Size) -> F64 {
  start = Clock.monotonic()
  for _ in 0..count { run.answer(Given.list(items)) }
  (Clock.monotonic() - start).float_seconds() * 1e9 / F64(count)
}

// Main holds its parameter, and prints each answer until one is a number.
fn check_full_run() {
  var builder = Builder()
  print = builder.effect("print", 1)
  main = builder.function("main", 1, (edit f) => {
    list = f.perform(print, [number(0)])
    f.repeat_while(:is_pair(list), (edit step) => step.set(list, step.perform(print, [list])))
    f.return_with(f.split(f.parameter(0)).0)
  })

  (program, million, hundred) = (Program(builder), List.filled(1_000_000, 1), List.filled(100, 1))
  var full = program.start(main, [Given.list(million)], [print], max_bytes: 24_003_000)
  var roomy = program.start(main, [Given.list(million)], [print])
  var tight = F64.infinity(), loose = F64.infinity()
  for _ in 0..200 {
    tight = min(tight, time_answers(edit full, hundred, 200))
    loose = min(loose, time_answers(edit roomy, hundred, 200))
  }

  check(
    tight <= 2.0 * loose,
    "an answer that needs its argument's room costs little more ({(tight / loose).to_fixed(2)}x)",
  )

  full.answer(Given.list(million)) catch :too_large {
    return check(full.numbers(argument(full)) == hundred, "a second million is refused")
  }

  fail Failed { what: "two million pairs fit in the room for one" }
}

fn main() {
  check_many_runs()
  check_long_list()
  check_churn()
  check_deep_reads()
  check_full_run()
}

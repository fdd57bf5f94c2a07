// Calls that the compiler replaces with the callee's code, or with a jump.

import effects { BuildError, Body, Builder, FunctionId, Operand, Outcome, Program, number }
import ./helpers { summer, asker, holds_nothing, run_main, run_under }

test "a clause that resumes through a helper captures nothing" {
  var builder = Builder()
  (ask, handler) = (builder.effect("ask", 0), builder.handler("handler"))
  go_on = builder.function("go_on", 2, (edit f) => {
    f.return_with(f.resume(f.parameter(0), f.parameter(1), number(0)))
  })

  builder.on(handler, ask, (edit f, request) => {
    f.return_with(f.call(go_on, [request.continuation, number(42)]))
  })

  body = asker(edit builder, ask)
  outcome = run_under(builder, handler, body)
  expect outcome.number() == 42 and outcome.statistics.continuations_captured == 0
}

// Adds a function that adds 1 to its parameter some number of times.
fn add_mix(edit builder: Builder, times: Int) -> FunctionId {
  builder.function("mix", 1, (edit f) => {
    var x = f.parameter(0)
    for _ in 0..times { x = f.add(x, number(1)) }
    f.return_with(x)
  })
}

test "so does one that also has many calls of another small function" {
  var builder = Builder()
  (ask, handler) = (builder.effect("ask", 0), builder.handler("handler"))
  (mix, calls) = (add_mix(edit builder, 25), each(7, 100))
  reply = builder.function("reply", 2, (edit f) => {
    f.return_with(f.resume(f.parameter(0), f.parameter(1), f.parameter(1)))
  })

  builder.on(handler, ask, (edit f, request) => {
    x = f.variable(request.state)
    f.when(:less(x, number(0)), (edit then) => {
      for _ in 0..calls { then.set(x, then.call(mix, [x])) }
    })

    f.return_with(f.call(reply, [request.continuation, x]))
  })

  body = builder.function("body", 0, (edit f) => {
    sum = f.variable(number(0))
    f.repeat_while(:less(sum, number(10_000_000)), (edit step) => {
      step.set(sum, step.add(sum, step.add(step.perform(ask, []), number(1))))
    })

    f.return_with(sum)
  })

  outcome = run_under(builder, handler, body)
  expect outcome.number() == 10_000_000 and outcome.statistics.continuations_captured == 0
}

// How a helper passes its continuation on, to a resumption or to the next helper.
type Helper = directly | by_variable | reusing_parameter | after_other_calls | after_a_loop

// What else a clause or a helper does, some number of times. Each leaves x as it was.
type Other = small_calls(u8) | swaps | nested_calls

// A clause has some `others`, and then `ways` branches that each resume through a chain of helpers.
data Helped { others: [(Other, u8); 2], ways: u8, first: Helper, rest: [Helper?; 7], saves: Bool }

fn Other.write(self, edit f: Body, callee: FunctionId, x: Operand) {
  result = f.call(callee, [x])
  if self is :swaps {
    was = f.variable(x)
    f.set(x, f.add(result, x))
    f.set(x, f.subtract(f.add(was, x), x))
  }
}

fn Other.add_callee(self, edit builder: Builder) -> FunctionId {
  if self is :small_calls(size) { return add_mix(edit builder, size % 30) }
  var callee = add_mix(edit builder, 1)
  for _ in 0..if self is :nested_calls { 8 } else { 0 } {
    callee = builder.function("nested", 1, (edit f) => {
      f.return_with(f.call(callee, [f.call(callee, [f.parameter(0)])]))
    })
  }

  callee
}

// Adds a helper of a continuation and a value, which adds 1 to the value.
fn Helper.add_to(self, edit builder: Builder, next: FunctionId?) -> FunctionId {
  mix = add_mix(edit builder, 25)
  builder.function("helper", 2, (edit f) => {
    var k = f.parameter(0)
    x = f.add(f.parameter(1), number(1))
    match self {
      :directly | :reusing_parameter => {}
      :by_variable => k = f.variable(k)
      :after_other_calls => for _ in 0..10 { f.call(mix, [x]) }
      :after_a_loop => f.repeat_while(:less(x, number(0)), (edit step) => step.set(x, number(0)))
    }

    result = if next is some(helper) { f.call(helper, [k, x]) } else { f.resume(k, x, x) }
    if self is :reusing_parameter { f.set(k, result) }
    f.return_with(if self is :reusing_parameter { k } else { result })
  })
}

test "so does any that resumes through small helpers, whatever else it calls" (helped: Helped) {
  var builder = Builder()
  (ask, handler) = (builder.effect("ask", 0), builder.handler("handler"))
  chain = helped.rest.filter_map(helper => helper)
  var first = helped.first.add_to(edit builder, none)
  for helper in chain { first = helper.add_to(edit builder, first) }
  callees = helped.others.map(((other, _)) => other.add_callee(edit builder))
  builder.on(handler, ask, (edit f, request) => {
    x = f.variable(request.state)
    for index, (other, times) in helped.others {
      for _ in 0..times { other.write(edit f, callees[index], x) }
    }

    k = if helped.saves { f.variable(request.continuation) } else { request.continuation }
    for way in 0..Int(helped.ways % 6) {
      f.when(:equal(x, number(way)), (edit then) => then.return_with(then.call(first, [k, x])))
    }

    f.return_with(f.call(first, [k, x]))
  })

  body = summer(edit builder, ask, 10)
  outcome = run_under(builder, handler, body)
  expect outcome.number() == 55 * (1 + chain.size) and holds_nothing(outcome)
  expect outcome.statistics.continuations_captured == 0
}

// Runs a clause that has `ways` calls of a helper, after many copies of its own.
fn run_helped(take builder: Builder, helper: FunctionId, ways: Int) -> Outcome {
  (ask, handler) = (builder.effect("ask", 0), builder.handler("handler"))
  mix = add_mix(edit builder, 1)
  builder.on(handler, ask, (edit f, request) => {
    (k, x) = (request.continuation, request.state)
    for _ in 0..200 { Other.swaps.write(edit f, mix, x) }
    for way in reverse 0..ways {
      f.when(:equal(x, number(way)), (edit then) => then.return_with(then.call(helper, [k, x])))
    }

    f.return_with(x)
  })

  body = asker(edit builder, ask)
  run_under(builder, handler, body)
}

test "the limits that README.md gives for helpers can be reached" {
  (kind, depth, ways) = each(
    (Helper.directly, 16, 1),
    (Helper.directly, 16, 100),
    (Helper.reusing_parameter, 1, 60),
    (Helper.reusing_parameter, 15, 4),
  )

  var builder = Builder()
  var helper = kind.add_to(edit builder, none)
  for _ in 1..depth { helper = kind.add_to(edit builder, helper) }
  outcome = run_helped(builder, helper, ways)
  expect outcome.number() == depth and outcome.statistics.continuations_captured == 0
}

test "helpers that each call several more don't take exponential time to compile" {
  var builder = Builder()
  var helper = Helper.directly.add_to(edit builder, none)
  for _ in 0..40 {
    helper = builder.function("fork", 2, (edit f) => {
      given = [f.parameter(0), f.parameter(1)]
      for n in 1..4 {
        f.when(
          :equal(given[1], number(n)),
          (edit then) => then.return_with(then.call(helper, given)),
        )
      }

      f.return_with(f.call(helper, given))
    })
  }

  outcome = run_helped(builder, helper, 1)
  expect outcome.number() == 1 and holds_nothing(outcome)
}

test "a callee that sets its parameter leaves the caller's local alone" {
  var builder = Builder()
  double = builder.function("double", 1, (edit f) => {
    f.set(f.parameter(0), f.add(f.parameter(0), f.parameter(0)))
    f.return_with(f.parameter(0))
  })

  outcome = run_main(builder, [5], (edit f) => {
    f.return_with(f.subtract(f.call(double, [f.parameter(0)]), f.parameter(0)))
  })

  expect outcome.number() == 5
}

test "a function that calls itself last can swap its parameters" {
  var builder = Builder()
  swap_times = builder.declare("swap_times", 3)
  builder.define(swap_times, (edit f) => {
    (a, b, left) = (f.parameter(0), f.parameter(1), f.parameter(2))
    f.when(:equal(left, number(0)), (edit then) => then.return_with(then.split(a).0))
    f.return_with(f.call(swap_times, [b, a, f.subtract(left, number(1))]))
  })

  times = each(0..4)
  outcome = run_main(builder, [times], (edit f) => {
    (a, b) = (f.pair(number(10), number(0)), f.pair(number(20), number(0)))
    f.return_with(f.call(swap_times, [a, b, f.parameter(0)]))
  })

  expect outcome.number() == [10, 20][times % 2] and holds_nothing(outcome)
}

test "two functions that call each other last take no stack" {
  var builder = Builder()
  (is_even, is_odd) = (builder.declare("is_even", 1), builder.declare("is_odd", 1))
  for (function, other, at_zero) in [(is_even, is_odd, 1), (is_odd, is_even, 0)] {
    builder.define(function, (edit f) => {
      f.when(:equal(f.parameter(0), number(0)), (edit then) => then.return_with(number(at_zero)))
      f.return_with(f.call(other, [f.subtract(f.parameter(0), number(1))]))
    })
  }

  expect Program(builder).run(is_even, [5001], max_bytes: 1000).number() == 0
}

test "a malformed callee is the one that's refused, after any malformed function before it" {
  is_caller_malformed = each(false, true)
  var builder = Builder()
  (caller, callee) = (builder.declare("caller", 0), builder.declare("callee", 0))
  builder.define(caller, (edit f) => {
    value = f.call(callee, [])
    if not is_caller_malformed { f.return_with(value) }
  })

  builder.define(callee, (edit f) => { _ = f.variable(number(1)) })
  name = if is_caller_malformed { "caller" } else { "callee" }
  expect Program(builder) fails BuildError { name: refused, mistake: :missing_return }
    and refused == name
}

// Frames with more locals than a link can describe, which is 12, or an op can name, which is about
// 250. Each local has a value of its own, so one that's lost or overwritten shows.

import effects { Body, Builder, Operand, number }
import ../support/programs { keep_from_inlining }
import ./helpers { asker, holds_nothing, repeater, run_main, run_under, widen_frame, wrap }

const widths: List<Int> = [11, 12, 13, 247, 248, 249, 250, 251, 252, 253, 254, 255, 256, 257, 600]

// Returns locals that hold the pairs (1, 0), (2, 0) and so on.
fn numbered_pairs(edit f: Body, count: Int) -> List<Operand> {
  List.filled_by(count, at => f.pair(number(at + 1), number(0)))
}

// Adds up each pair's first half times its position, so that a swap changes the result.
fn weigh(edit f: Body, pairs: [Operand]) -> Operand {
  var sum = number(0)
  for at, pair in pairs {
    sum = f.add(sum, f.multiply(f.split(pair).0, number(at + 1)))
  }

  sum
}

fn weight_of(count: Int) -> Int { count * (count + 1) * (2 * count + 1) / 6 }

test "a wide frame has all of its pairs on each resumption, and frees them if there's none" {
  (width, times) = (each(widths), each(0, 1, 3))
  var builder = Builder()
  pick = builder.effect("pick", 0)
  body = builder.function("body", 0, (edit f) => {
    pairs = numbered_pairs(edit f, width)
    picked = f.perform(pick, [])
    f.return_with(f.add(weigh(edit f, pairs), picked))
  })

  handler = repeater(edit builder, pick, times)
  outcome = run_under(builder, handler, body)
  expect outcome.number() == times * weight_of(width) + times * (times + 1) / 2
  expect holds_nothing(outcome)
}

test "a split in a wide frame keeps its halves apart" {
  width = each(widths)
  outcome = run_main(Builder(), [], (edit f) => {
    pairs = numbered_pairs(edit f, width)
    whole = f.pair(number(7), number(3))
    (first, second) = f.split(whole)
    digits = f.add(f.multiply(first, number(10)), second)
    f.return_with(f.add(f.multiply(digits, f.split(whole).0), weigh(edit f, pairs)))
  })

  expect outcome.number() == 73 * 7 + weight_of(width) and holds_nothing(outcome)
}

test "a wide clause that only sometimes answers keeps its locals either way" {
  (width, does_answer) = (each(widths), each(false, true))
  var builder = Builder()
  (ask, handler) = (builder.effect("ask", 0), builder.handler("handler"))
  builder.on(handler, ask, (edit f, request) => {
    pairs = numbered_pairs(edit f, width)
    f.when(:equal(request.state, number(1)), (edit then) => {
      then.return_with(then.resume(request.continuation, weigh(edit then, pairs), number(0)))
    })

    resumed = f.resume(request.continuation, number(0), number(0))
    f.return_with(f.add(resumed, weigh(edit f, pairs)))
  })

  body = asker(edit builder, ask)
  outcome = run_main(builder, [], (edit f) => {
    f.return_with(f.handle(handler, number(Int(does_answer)), body, []))
  })

  expect outcome.number() == weight_of(width) and holds_nothing(outcome)
  expect outcome.statistics.continuations_captured == Int(not does_answer)
}

// The last two are requests, named for what their clause does.
type Passing = call | handle | answer | capture

test "hundreds of arguments each arrive in their place" {
  (width, passing, is_tail) = (each(widths), each(Passing.all), each(false, true))
  var builder = Builder()
  callee = builder.function("callee", width, (edit f) => {
    keep_from_inlining(edit f)
    f.return_with(weigh(edit f, List.filled_by(width, at => f.parameter(at))))
  })

  (ask, handler) = (builder.effect("ask", width), builder.handler("handler"))
  builder.on(handler, ask, (edit f, request) => {
    resumed = f.resume(request.continuation, weigh(edit f, request.arguments), number(0))
    f.return_with(if passing == :answer { resumed } else { f.add(resumed, number(0)) })
  })

  body = builder.function("body", 0, (edit f) => {
    pairs = numbered_pairs(edit f, width)
    got = match passing {
      :call => f.call(callee, pairs)
      :handle => f.handle(handler, number(0), callee, pairs)
      else => f.perform(ask, pairs)
    }

    f.return_with(if is_tail { got } else { f.add(got, number(0)) })
  })

  outcome = run_under(builder, handler, body)
  expect outcome.number() == weight_of(width) and holds_nothing(outcome)
}

test "so do those of a run, and of a tail call that needs a new segment" {
  width = each(widths)
  var builder = Builder()
  callee = builder.function("callee", width, (edit f) => {
    widen_frame(edit f, 5000)
    f.return_with(weigh(edit f, List.filled_by(width, at => f.pair(f.parameter(at), number(0)))))
  })

  outcome = run_main(builder, List.filled_by(width, at => at + 1), (edit f) => {
    f.return_with(f.call(callee, List.filled_by(width, at => f.parameter(at))))
  })

  expect outcome.number() == weight_of(width)
}

// The ops that take a value and a state.
type Ending = answer | forward | resume | tail_resume

test "an op's operands are kept apart when each is far, or is a constant that doesn't fit in it" {
  (ending, is_far) = (each(Ending.all), each(false, true))
  var builder = Builder()
  (ask, echo) = (builder.effect("ask", 0), builder.effect("echo", 1))
  (inner, outer) = (builder.handler("inner"), builder.handler("outer"))
  builder.on(outer, echo, (edit f, request) => {
    f.return_with(f.resume(request.continuation, request.arguments[0], request.state))
  })

  finish = builder.function("finish", 1, (edit f) => {
    keep_from_inlining(edit f)
    pairs = numbered_pairs(edit f, if is_far { 300 } else { 0 })

    // The box keeps the parameter's slot, so the continuation is far too.
    box = f.pair(f.parameter(0), number(0))
    paused = f.split(box).0
    (value, state) = operands(edit f, pairs)
    _ = f.split(box)
    resumed = f.resume(paused, value, state)
    f.return_with(if ending == :resume { f.add(resumed, number(0)) } else { resumed })
  })

  builder.on(inner, ask, (edit f, request) => {
    if ending is (:resume | :tail_resume) {
      return f.return_with(f.call(finish, [request.continuation]))
    }

    (value, state) = operands(edit f, numbered_pairs(edit f, if is_far { 300 } else { 0 }))
    answer = if ending == :forward { f.perform(echo, [value]) } else { value }
    f.return_with(f.resume(request.continuation, answer, state))
  })

  builder.on_return(inner, (edit f, state, value) => f.return_with(f.subtract(state, value)))
  body = wrap(edit builder, inner, 0, asker(edit builder, ask))
  outcome = run_under(builder, outer, body)
  expect outcome.number() == 5000 - 300 and holds_nothing(outcome)
}

// Returns 300 and 5000. If there are any pairs, these are locals that come after all of those.
fn operands(edit f: Body, pairs: [Operand]) -> (Operand, Operand) {
  if pairs.is_empty() { return (number(300), number(5000)) }
  locals = (f.variable(number(300)), f.variable(number(5000)))
  _ = weigh(edit f, pairs)
  locals
}

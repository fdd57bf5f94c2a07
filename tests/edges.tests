// Runs each instruction alone in a frame that ends at every distance from the end of its segment.
// One that used a word past that end would disturb the paused task in the next segment, or panic
// when there's no next segment.

import effects { Body, BuildError, Builder, HandlerId, Operand, number }
import ../support/programs { add_keeper, keep_from_inlining }
import ./helpers { asker, holds_nothing, run_under, widen_frame }

// Each of these passes arguments. The last three are requests, named for what their clause does.
type Passing = call | handle | answer | capture_at_once | capture_later

type Using = set | multiply | compare | pair | resume | return_with

// Expects `write` to compute `wanted`, in a function that has up to 70 extra locals, or about as
// many as an op can name. Its parameters are 1 and a continuation that adds 500 to its answer. A
// small frame goes in the segment before a paused task's, and a larger one in the last segment.
fn expect_at_every_edge(
  take builder: Builder,
  handler: HandlerId,
  wanted: Int,
  write: fn(edit Body) -> Operand fails BuildError,
) {
  pause = builder.effect("pause", 0)
  keeper = add_keeper(edit builder, pause)
  builder.on_return(keeper, (edit f, _, value) => f.return_with(f.add(value, number(500))))
  task = asker(edit builder, pause)
  is_tail = each(false, true)
  for extra_locals in List.filled_by(71, count => count)
      + List.filled_by(16, count => 244 + count) {
    var trial = copy builder
    subject = trial.function("subject", 2, (edit f) => {
      keep_from_inlining(edit f)
      widen_frame(edit f, extra_locals)
      value = write(edit f)
      f.return_with(if is_tail { value } else { f.add(value, number(0)) })
    })

    body = trial.function("body", 0, (edit f) => {
      paused = f.handle(keeper, number(0), task, [])
      given = [number(1), f.handle(keeper, number(0), task, [])]
      f.return_with(f.add(f.resume(paused, f.call(subject, given), number(0)), number(1000)))
    })

    outcome = run_under(trial, handler, body)
    expect outcome.number() == wanted + 1500 and holds_nothing(outcome)
  }
}

// Returns 100 plus the sum of the values.
fn total(edit f: Body, values: [Operand]) -> Operand {
  var sum = f.variable(number(100))
  for value in values { sum = f.add(sum, value) }
  sum
}

test "any number of arguments can be passed from the end of a segment" {
  (passing, count) = (each(Passing.all), each(0..=4))
  var builder = Builder()
  callee = builder.function("callee", count, (edit f) => {
    keep_from_inlining(edit f)
    f.return_with(total(edit f, List.filled_by(count, at => f.parameter(at))))
  })

  (add_up, adder) = (builder.effect("add_up", count), builder.handler("adder"))
  builder.on(adder, add_up, (edit f, request) => {
    sum = total(edit f, request.arguments)
    if passing == :capture_later {
      // It starts in place, for the sake of an answer that it never gives.
      f.when(:is_pair(sum), (edit then) => {
        then.return_with(then.resume(request.continuation, sum, sum))
      })
    }

    resumed = f.resume(request.continuation, sum, request.state)
    f.return_with(if passing == :answer { resumed } else { f.add(resumed, number(0)) })
  })

  arguments = List.filled_by(count, at => number(1 << at))
  expect_at_every_edge(builder, adder, 99 + (1 << count), (edit f) => match passing {
    :call => f.call(callee, arguments)
    :handle => f.handle(adder, number(0), callee, arguments)
    else => f.perform(add_up, arguments)
  })
}

test "the other instructions work at the end of a segment, on locals or constants" {
  (using, is_constant) = (each(Using.all), each(false, true))
  var builder = Builder()
  idle = builder.handler("idle")
  expect_at_every_edge(builder, idle, if using == :resume { 501 } else { 1 }, (edit f) => {
    one = if is_constant { number(1) } else { f.parameter(0) }
    match using {
      :set => f.variable(one)
      :multiply => f.multiply(one, one)
      :compare => {
        is_equal = f.variable(number(0))
        f.when(:equal(one, one), (edit then) => then.set(is_equal, one))
        is_equal
      }
      :pair => f.split(f.pair(one, one)).1
      :resume => f.resume(f.parameter(1), one, one)
      :return_with => one
    }
  })
}

// The most parameters that a function or a clause can have.

import effects { BuildError, Builder, number }
import ./helpers { run_main, run_under }

test "a function can have 100,000 parameters" {
  arguments = List.filled_by(100_000, at => at + 1)
  outcome = run_main(Builder(), arguments, (edit f) => f.return_with(f.parameter(99_999)))
  expect outcome.number() == 100_000
}

test "a clause can have 100,000 arguments" {
  var builder = Builder()
  (ask, last) = (builder.effect("ask", 100_000), builder.handler("last"))
  builder.on(last, ask, (edit f, request) => {
    f.return_with(f.resume(request.continuation, request.arguments[99_999], request.state))
  })

  body = builder.function("body", 0, (edit f) => {
    f.return_with(f.perform(ask, List.filled_by(100_000, at => number(at + 1))))
  })

  expect run_under(builder, last, body).number() == 100_000
}

test "a function with more is refused" {
  var builder = Builder()
  count = each(100_001, 1_000_000_000, 1 << 56)
  expect builder.function("f", count, (edit f) => f.return_with(number(0))) fails BuildError {
    name: "f",
    mistake: :too_many_parameters,
  }
}

type Way = at_once | declared | clause

fn refusal(way: Way, count: Size) -> BuildError? {
  var builder = Builder()
  (handler, effect) = (builder.handler("h"), builder.effect("e", count))
  declared = builder.declare("f", count)
  {
    match way {
      :at_once => _ = builder.function("f", count, (edit f) => f.return_with(number(0)))
      :declared => builder.define(declared, (edit f) => f.return_with(number(0)))
      :clause => builder.on(handler, effect, (edit f, _) => f.return_with(number(0)))
    }
  } catch error {
    return error
  }

  none
}

test "a count is refused just if it's over 100,000, however it's given" (drawn: Size) {
  way = each(Way.all)
  wanted = BuildError {
    name: if way is :clause { "h.e" } else { "f" },
    mistake: :too_many_parameters,
  }

  near: List<Size> = [99_999, 100_000, 100_001, 100_002, drawn % 200_000]
  far: List<Size> = [1_000_000_000, 1 << 32, (1 << 56) - 2, 1 << 56, max(drawn, 1 << 32), drawn]
  for count in near + far {
    expect refusal(way, count) == if count > 100_000 { wanted } else { none }
  }
}

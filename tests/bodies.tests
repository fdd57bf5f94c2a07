// A Body is a value, so a host can keep a copy of one and put it in the place of another.

import effects { Body, BuildError, Builder, Outcome, number }
import ./helpers { holds_nothing, run_main }

// The body of a function that returns 100 plus its last parameter, if it has one.
fn kept_body(parameter_count: Size) -> Body {
  var builder = Builder(), kept = List<Body>()
  _ = builder.function("kept", parameter_count, (edit f) => {
    last = if parameter_count == 0 { number(0) } else { f.parameter(parameter_count - 1) }
    f.return_with(f.add(last, number(100)))
    kept.push(f)
  })

  kept[0]
}

test "a function can't be given more parameters than its callers pass" {
  var builder = Builder()
  narrow = builder.declare("narrow", 0)
  _ = builder.function("main", 0, (edit f) => f.return_with(f.call(narrow, [])))
  expect builder.define(narrow, (edit f) => { f = kept_body(100) }) fails BuildError {
    name: "narrow",
    mistake: :foreign_name,
  }
}

// The ways to give a builder a body, which are named for its methods.
type Way = define | function | on | on_return

// Runs `body` where it's passed two parameters, of which the second is 7.
fn run_as(way: Way, body: Body) -> Outcome {
  var builder = Builder()
  (ask, handler) = (builder.effect("ask", 0), builder.handler("handler"))
  var start = builder.declare("start", 2)
  builder.define(start, (edit f) => match way {
    :define => f = copy body
    :on => f.return_with(f.perform(ask, []))
    else => f.return_with(f.parameter(1))
  })

  match way {
    :define => {}
    :function => start = builder.function("other", 2, (edit f) => { f = copy body })
    :on => builder.on(handler, ask, (edit f, _) => { f = copy body })
    :on_return => builder.on_return(handler, (edit f, _, _) => { f = copy body })
  }

  run_main(builder, [], (edit f) => {
    f.return_with(f.handle(handler, number(7), start, [number(0), number(7)]))
  })
}

test "wherever another function's body is put, it works if it fits and is refused if not" {
  (way, parameter_count) = (each(Way.all), each(2, 0, 1, 3, 100))
  body = kept_body(parameter_count)
  if parameter_count == 2 {
    outcome = run_as(way, body)
    expect outcome.number() == 107 and holds_nothing(outcome)
  } else {
    expect run_as(way, body) fails BuildError { mistake: :foreign_name, .. }
  }
}

test "a body that's marked as a clause's doesn't fit a function" {
  var builder = Builder(), other = Builder(), kept = List<Body>()
  (ask, handler) = (builder.effect("ask", 0), builder.handler("handler"))
  builder.on(handler, ask, (edit _, _) => {})
  builder.define(other.declare("the empty clause", 2), (edit f) => {
    f.return_with(f.resume(f.parameter(0), number(0), number(0)))
    kept.push(f)
  })

  expect run_as(each(:define, :function, :on_return), kept[0]) fails BuildError {
    mistake: :foreign_name,
    ..,
  }
}

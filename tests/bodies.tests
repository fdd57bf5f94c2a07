// A Body is a value, so a host can keep a copy of one and put it in the place of another.

import effects { Body, BuildError, Builder, number }

// The body of a function that returns 100 plus its last parameter, if it has one.
fn kept_body(parameter_count: Size) -> Body {
  var builder = Builder(), kept = List<Body>()
  _ = builder.function("kept", parameter_count, (edit f) => {
    last = if parameter_count == 0 { number(0) } else { f.parameter(parameter_count - 1) }
    f.return_with(f.add(last, number(100)))
    kept.push(f)
  })

  kept[0]
}

test "a function can't be given more parameters than its callers pass" {
  var builder = Builder()
  narrow = builder.declare("narrow", 0)
  _ = builder.function("main", 0, (edit f) => f.return_with(f.call(narrow, [])))
  expect builder.define(narrow, (edit f) => { f = kept_body(100) }) fails BuildError {
    name: "narrow",
    mistake: :foreign_name,
  }
}

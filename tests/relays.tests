// Handlers that answer the requests which match their state, and pass the rest outward.

import effects { Builder, Condition, Fault, Outcome, number }
import ./helpers { holds_nothing, run_under, wrap }

type Matching = equal | divisible

fn matches(matching: Matching, argument: Int, state: Int) -> Bool {
  if matching == :equal { argument == state } else { argument % state == 0 }
}

// Makes a request under a relay for each state, innermost first, and a handler that answers 0 if
// `is_caught`. A relay answers with its state. A state of none is a pair, and an idle handler goes
// outside each state that's 5.
fn ask_under(matching: Matching, states: [Int?], argument: Int, is_caught: Bool = true) -> Outcome {
  var builder = Builder()
  ask = builder.effect("ask", 1)
  (relay, idle, last) = (builder.handler("relay"), builder.handler("idle"), builder.handler("last"))
  builder.on(last, ask, (edit f, request) => {
    f.return_with(f.resume(request.continuation, number(0), number(0)))
  })

  builder.on(relay, ask, (edit f, request) => {
    (given, state) = (request.arguments[0], request.state)
    condition: Condition = if matching == :equal {
      :equal(given, state)
    } else {
      :equal(f.remainder(given, state), number(0))
    }

    f.when(
      condition,
      (edit then) => then.return_with(then.resume(request.continuation, state, state)),
    )
    f.return_with(f.resume(request.continuation, f.perform(ask, [given]), state))
  })

  var body =
    builder.function("body", 0, (edit f) => f.return_with(f.perform(ask, [number(argument)])))
  for state in states {
    body = builder.function("wrapper", 0, (edit f) => {
      given = if state is some(n) { number(n) } else { f.pair(number(0), number(0)) }
      f.return_with(f.handle(relay, given, body, []))
    })

    if state == 5 { body = wrap(edit builder, idle, 0, body) }
  }

  run_under(builder, if is_caught { last } else { idle }, body)
}

test "a request is answered by the nearest relay that it matches" {
  matching = each(Matching.all)
  states = [7, 5, -3, 1 << 40, 11, 5, 13, 2]
  for argument in [0, 1, 2, 3, -3, 5, 7, 13, 26, 77, -26, 1 << 40, (1 << 40) + 1, (1 << 31) + 5] {
    outcome = ask_under(matching, states.map(state => some(state)), argument)
    wanted = states.first_where(state => matches(matching, argument, state)) else 0
    expect outcome.number() == wanted and holds_nothing(outcome)
  }
}

test "a relay's faults are its own" {
  matching = each(Matching.all)
  expect ask_under(matching, [3, 7, none, 2], 1) fails Fault {
    name: "relay.ask",
    cause: :not_a_number,
  }

  expect ask_under(matching, [3, 5, 7], 1, is_caught: false) fails Fault {
    name: "relay.ask",
    cause: :unhandled("ask"),
  }

  expect ask_under(:divisible, [3, 0, 2], 2) fails Fault {
    name: "relay.ask",
    cause: :division_by_zero,
  }
}

import effects {
  Body, BuildError, Builder, EffectId, FunctionId, Given, HandlerId, HostValue, Operand, Outcome,
  Program, Run, number,
}
import ../support/programs { Descent, add_descent, keep_from_inlining }

// Adds a function called main, and runs it.
pub fn run_main(
  take builder: Builder,
  arguments: [Int],
  write: fn(edit Body) fails BuildError,
) -> Outcome {
  main = builder.function("main", arguments.size, write)
  Program(builder).run(main, arguments)
}

// The result of a program that has only a main, and returns a number.
pub fn evaluate(arguments: [Int], write: fn(edit Body) fails BuildError) -> Int? {
  run_main(Builder(), arguments, write).number()
}

// Runs `body` under a handler whose state starts as 0.
pub fn run_under(take builder: Builder, handler: HandlerId, body: FunctionId) -> Outcome {
  run_main(builder, [], (edit f) => f.return_with(f.handle(handler, number(0), body, [])))
}

// Adds a function that runs `body` under a handler.
pub fn wrap(edit builder: Builder, handler: HandlerId, state: Int, body: FunctionId) -> FunctionId {
  builder.function("wrapper", 0, (edit f) => {
    f.return_with(f.handle(handler, number(state), body, []))
  })
}

// Adds a function that goes `depth` calls down, each holding a pair, and calls `bottom` there. It
// returns that result plus `depth`.
pub fn deep_caller(edit builder: Builder, depth: Int, bottom: FunctionId) -> FunctionId {
  descent = Descent { level: :holding_pair, may_inline: false }
  add_descent(edit builder, descent, depth, (edit f) => f.call(bottom, []))
}

// Adds a function that requests an effect from `depth` calls down, each of which adds its own
// depth.
pub fn deep_asker(edit builder: Builder, depth: Int, effect: EffectId) -> FunctionId {
  descent = Descent { level: :adding_depth }
  add_descent(edit builder, descent, depth, (edit f) => f.perform(effect, []))
}

pub fn holds_nothing(outcome: Outcome) -> Bool {
  outcome.statistics.pairs_left == 0 and outcome.statistics.segments_left == 0
}

// A handler that resumes with 1, 2, ... `times`, and adds up the results.
pub fn repeater(edit builder: Builder, effect: EffectId, times: Int) -> HandlerId {
  handler = builder.handler("repeater")
  builder.on(handler, effect, (edit f, request) => {
    var sum = number(0)
    for n in 1..=times {
      sum = f.add(sum, f.resume(request.continuation, number(n), request.state))
    }

    f.return_with(sum)
  })

  handler
}

// A handler that answers with its state, and adds 1 to it.
pub fn counter(edit builder: Builder, effect: EffectId) -> HandlerId {
  handler = builder.handler("counter")
  builder.on(handler, effect, (edit f, request) => {
    f.return_with(f.resume(request.continuation, request.state, f.add(request.state, number(1))))
  })

  handler
}

pub fn asker(edit builder: Builder, effect: EffectId) -> FunctionId {
  builder.function("asker", 0, (edit f) => f.return_with(f.perform(effect, [])))
}

// Adds a function that adds up the answers to `times` requests.
pub fn summer(edit builder: Builder, effect: EffectId, times: Int) -> FunctionId {
  builder.function("summer", 0, (edit f) => {
    (asked, sum) = (f.variable(number(0)), f.variable(number(0)))
    f.repeat_while(:less(asked, number(times)), (edit step) => {
      step.set(sum, step.add(sum, step.perform(effect, [])))
      step.set(asked, step.add(asked, number(1)))
    })

    f.return_with(sum)
  })
}

// Makes a function's frame larger, by needing `count` more locals at once.
pub fn widen_frame(edit f: Body, count: Size) {
  locals = List.filled_by(count, _ => f.variable(number(1)))
  for local in locals { _ = f.add(local, local) }
}

// The arguments of the request that a run has to be waiting at.
pub fn asked(run: Run, effect: EffectId) -> List<HostValue> {
  request = run.request() else panic("the run is waiting")
  expect request.effect == effect
  request.arguments
}

pub fn ended(run: Run) -> Outcome { run.outcome() else panic("the run has ended") }

pub fn halves(edit run: Run, value: HostValue) -> (HostValue, HostValue) {
  :pair(pair) = value else panic("the value is a pair")
  run.split(pair)
}

// Puts `count` new pairs in front of a value.
pub fn padded(count: Size, take given: Given) -> Given {
  for _ in 0..count { given = :pair(:number(1), given) }
  given
}

// Runs a program that's greedy for memory, and fails if that takes the host far past `max_bytes`.
// It's given the kind of program. The whole process is measured, so a run has one program.

import effects { Builder, Fault, FunctionId, Program, number }
import unix

table Greed   | max_bytes: Int | most_bytes: Int | answer: Int {
  wide_routes | 20_000_000     | 40_000_000      | 4002
  deep_routes | 200_000_000    | 250_000_000     | 2
}

type Problem = bad_arguments | wrong_ending | unmeasured | too_much_memory

// For each of some depths, goes that many handlers deep, and there requests the first and the last
// effect in turn for some rounds. The result is the number of requests.
fn add_nests(edit builder: Builder, effect_count: Size, nests: [(Int, Int)]) -> FunctionId {
  declared = List.filled_by(effect_count, index => builder.effect("effect {index}", 0))
  (top, idle) = (builder.handler("top"), builder.handler("idle"))
  asked = [declared[0], declared[effect_count - 1]]
  for effect in asked {
    builder.on(top, effect, (edit f, request) => {
      f.return_with(f.resume(request.continuation, number(1), request.state))
    })
  }

  nest = builder.declare("nest", 2)
  builder.define(nest, (edit f) => {
    (depth, rounds, sum) = (f.parameter(0), f.parameter(1), f.variable(number(0)))
    f.when(:less(number(0), depth), (edit then) => {
      then.return_with(then.handle(idle, number(0), nest, [
        then.subtract(depth, number(1)),
        rounds,
      ]))
    })

    f.repeat_while(:less(number(0), rounds), (edit step) => {
      for effect in asked { step.set(sum, step.add(sum, step.perform(effect, []))) }
      step.set(rounds, step.subtract(rounds, number(1)))
    })

    f.return_with(sum)
  })

  body = builder.function("body", 0, (edit f) => {
    var sum = number(0)
    for (depth, rounds) in nests {
      sum = f.add(sum, f.call(nest, [number(depth), number(rounds)]))
    }

    f.return_with(sum)
  })

  builder.function("main", 0, (edit f) => f.return_with(f.handle(top, number(0), body, [])))
}

fn Greed.add_to(self, edit builder: Builder) -> FunctionId {
  match self {
    :wide_routes => add_nests(edit builder, 2049, [(4, 2000), (50_000, 1)])
    :deep_routes => add_nests(edit builder, 40, [(500_000, 1)])
  }
}

// Whether the run gives its answer, or else stops for lack of memory.
fn Greed.ends_well(self) -> Bool {
  var builder = Builder()
  main = @add_to(edit builder)
  program = Program(builder)
  outcome = program.run(main, max_bytes: @max_bytes) catch Fault(fault) {
    return fault.cause is :out_of_memory
  }

  outcome.number() == @answer
}

fn main() {
  [name] = Env.args() else fail Problem.bad_arguments
  greed = Greed.all.first_where(kind => name == kind.name) else fail Problem.bad_arguments
  if not greed.ends_well() { fail Problem.wrong_ending }
  :ok(_, _, peak) = Process.resource_usage() else fail Problem.unmeasured
  Console.print("{name}: {peak / 1_000_000} MB, with a limit of {greed.max_bytes / 1_000_000}")
  if peak > greed.most_bytes { fail Problem.too_much_memory }
}

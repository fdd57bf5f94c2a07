// Runs a program that's greedy for memory, and fails if that takes the host far past `max_bytes`.
// It's given the kind of program. The whole process is measured, so a run has one program.

import effects { Body, BuildError, Builder, Fault, FunctionId, HandlerId, Operand, Program, number }
import ../support/checks { peak_memory }
import ../support/programs { add_keeper, in_clause, keep_from_inlining, list_of }

// One with no answer would go on for ever.
table Greed       | max_bytes: Int | most_bytes: Int | answer: Int? {
  wide_routes     | 20_000_000     | 40_000_000      | 4002
  the_same_freely | 1 << 60        | 2_000_000_000   | 4002
  deep_routes     | 200_000_000    | 250_000_000     | 2
  widening_routes | 100_000_000    | 110_000_000     | 2000
  calls           | 100_000_000    | 110_000_000     | none
  handlers        | 100_000_000    | 110_000_000     | none
  pairs           | 100_000_000    | 110_000_000     | none
  freed_pairs     | 100_000_000    | 110_000_000     | 0
  copies          | 100_000_000    | 110_000_000     | none
  repacked_calls  | 100_000_000    | 110_000_000     | 0
  detached_calls  | 100_000_000    | 110_000_000     | 0
}

type Problem = bad_arguments | wrong_ending | too_much_memory

// For each of some depths, goes that many handlers deep, and there requests the first and the last
// effect in turn for some rounds. The result is the number of requests.
fn add_nests(edit builder: Builder, effect_count: Size, nests: [(Int, Int)]) -> FunctionId {
  declared = List.filled_by(effect_count, index => builder.effect("effect {index}", 0))
  (top, idle) = (builder.handler("top"), builder.handler("idle"))
  asked = [declared[0], declared[effect_count - 1]]
  for effect in asked {
    builder.on(top, effect, (edit f, request) => {
      f.return_with(f.resume(request.continuation, number(1), request.state))
    })
  }

  nest = builder.declare("nest", 2)
  builder.define(nest, (edit f) => {
    (depth, rounds, sum) = (f.parameter(0), f.parameter(1), f.variable(number(0)))
    f.when(:less(number(0), depth), (edit then) => {
      then.return_with(then.handle(idle, number(0), nest, [
        then.subtract(depth, number(1)),
        rounds,
      ]))
    })

    f.repeat_while(:less(number(0), rounds), (edit step) => {
      for effect in asked { step.set(sum, step.add(sum, step.perform(effect, []))) }
      step.set(rounds, step.subtract(rounds, number(1)))
    })

    f.return_with(sum)
  })

  body = builder.function("body", 0, (edit f) => {
    var sum = number(0)
    for (depth, rounds) in nests {
      sum = f.add(sum, f.call(nest, [number(depth), number(rounds)]))
    }

    f.return_with(sum)
  })

  builder.function("main", 0, (edit f) => f.return_with(f.handle(top, number(0), body, [])))
}

// Adds a function that calls itself for ever, by what `recurse` writes.
fn add_endless(
  edit builder: Builder,
  recurse: fn(edit Body, FunctionId, Operand) -> Operand fails BuildError,
) -> FunctionId {
  again = builder.declare("again", 1)
  builder.define(again, (edit f) => f.return_with(recurse(edit f, again, f.parameter(0))))
  builder.function("main", 0, (edit f) => f.return_with(f.call(again, [number(0)])))
}

// `task(depth)` pauses twice from that many calls down, and `keeper` returns its continuation.
data Tasks { keeper: HandlerId, task: FunctionId }

fn add_tasks(edit builder: Builder) -> Tasks {
  pause = builder.effect("pause", 0)
  keeper = add_keeper(edit builder, pause)
  task = builder.declare("task", 1)
  builder.define(task, (edit f) => {
    keep_from_inlining(edit f)
    f.when(:equal(f.parameter(0), number(0)), (edit then) => {
      then.perform(pause, [])
      then.return_with(then.perform(pause, []))
    })

    f.call(task, [f.subtract(f.parameter(0), number(1))])
    f.return_with(number(0))
  })

  Tasks { keeper, task }
}

// Pauses `body` at a depth, and keeps some copies of it. Enough copies of a small task come in
// between that no more segments can be borrowed.
fn Tasks.add_copying(
  self,
  edit builder: Builder,
  body: FunctionId,
  depth: Int,
  count: Int,
) -> FunctionId {
  builder.function("main", 0, (edit f) => {
    deep = f.handle(@keeper, number(0), body, [number(depth)])
    small = f.handle(@keeper, number(0), @task, [number(50)])
    kept = list_of(edit f, 100, (edit step, _) => step.resume(small, number(0), number(0)))
    copies = list_of(edit f, count, (edit step, _) => step.resume(deep, number(0), number(0)))
    _ = f.pair(kept, copies)
    f.return_with(number(0))
  })
}

fn Greed.add_to(self, edit builder: Builder) -> FunctionId {
  match self {
    :wide_routes | :the_same_freely => add_nests(edit builder, 2049, [(4, 2000), (50_000, 1)])
    :deep_routes => add_nests(edit builder, 40, [(500_000, 1)])
    :widening_routes => add_nests(edit builder, 2049, [(50_000, 1000)])
    :calls => add_endless(edit builder, (edit f, again, x) => f.add(f.call(again, [x]), x))
    :handlers => {
      idle = builder.handler("idle")
      add_endless(edit builder, (edit f, again, x) => f.handle(idle, x, again, [x]))
    }
    :pairs => add_endless(edit builder, (edit f, again, x) => f.call(again, [f.pair(x, x)]))
    :freed_pairs => builder.function("main", 0, (edit f) => {
      _ = list_of(edit f, 2_080_000, (edit step, _) => step.pair(number(0), number(0)))
      f.return_with(number(0))
    })
    :copies => {
      tasks = add_tasks(edit builder)
      tasks.add_copying(edit builder, tasks.task, 0, 1 << 60)
    }
    :repacked_calls => {
      tasks = add_tasks(edit builder)
      tasks.add_copying(edit builder, tasks.task, 3_000_000, 1)
    }
    :detached_calls => {
      tasks = add_tasks(edit builder)
      body = in_clause(edit builder, 0, tasks.task)
      tasks.add_copying(edit builder, body, 3_000_000, 1)
    }
  }
}

// Whether the run gives its answer, or else stops for lack of memory.
fn Greed.ends_well(self) -> Bool {
  var builder = Builder()
  main = @add_to(edit builder)
  program = Program(builder)
  outcome = program.run(main, max_bytes: @max_bytes) catch Fault(fault) {
    return fault.cause is :out_of_memory
  }

  outcome.number() == @answer
}

fn main() {
  [name] = Env.args() else fail Problem.bad_arguments
  greed = Greed.all.first_where(kind => name == kind.name) else fail Problem.bad_arguments
  if not greed.ends_well() { fail Problem.wrong_ending }
  peak = peak_memory()
  Console.print("{name}: {peak / 1_000_000} MB, with a limit of {greed.max_bytes / 1_000_000}")
  if peak > greed.most_bytes { fail Problem.too_much_memory }
}

// Small programs that each do one thing n times, and return n.

import effects {
  Body, BuildError, Builder, EffectId, FunctionId, HandlerId, Operand, Program, number,
}
import ../support/programs {
  Descent, add_descent, add_down, add_keeper, in_clause, keep_from_inlining, under,
  under_idle_handlers,
}

pub table Workload | title: Str {
  empty_loop       | "the loop alone"
  call             | "call and return"
  crossing_call    | "the same, onto a new segment each time"
  answer           | "request and answer"
  distant_answer   | "the same, past 1,000 other handlers"
  keyed_answer     | "an answer by a clause that might have passed it on"
  pair_state       | "read a state that's a pair"
  resume_once      | "capture and resume once"
  resume_deep      | "the same, 100,000 calls deep"
  move_once        | "ask far out, pause, and resume under four new handlers"
  move_deep        | "the same, a million calls deep"
  move_clause      | "the same, by a clause that will answer"
  move_clause_deep | "the same, for a request from under 1,000 handlers"
  resume_copy      | "resume a copy"
  early_exit       | "handle, request and abandon"
  recursion        | "call and return, all nested"
  nested_handlers  | "handle and ask the outermost, all nested"
}

pub data Compiled { program: Program, main: FunctionId }

// `step` asks for its argument plus 1.
type Kit { builder: Builder, step: EffectId }

pub fn Workload.compile(self) -> Compiled {
  var builder = Builder()
  step = builder.effect("step", 1)
  var kit = Kit { builder, step }
  main = match self {
    :empty_loop => kit.counting((edit f, count) => f.add(count, number(1)))
    :call => kit.calling()
    :crossing_call => kit.crossing()
    :answer => under(edit kit.builder, kit.answerer(), kit.requesting())
    :distant_answer => {
      (answerer, body) = (kit.answerer(), kit.requesting())
      under(edit kit.builder, answerer, under_idle_handlers(edit kit.builder, 1000, body))
    }
    :keyed_answer => under(edit kit.builder, kit.keyed_answerer(), kit.requesting())
    :pair_state => kit.reading_pair()
    :resume_once => kit.pulling(kit.requesting())
    :resume_deep => kit.pulling(kit.under_calls(100_000, kit.requesting()))
    :move_once => kit.moving((edit own, task) => own.under_calls(0, task))
    :move_deep => kit.moving((edit own, task) => own.under_calls(1_000_000, task))
    :move_clause => kit.moving((edit own, task) => in_clause(edit own.builder, 0, task))
    :move_clause_deep => kit.moving((edit own, task) => in_clause(edit own.builder, 1000, task))
    :resume_copy => kit.replaying()
    :early_exit => kit.exiting()
    :recursion => add_down(edit kit.builder, Descent { may_inline: false }, (edit _) => number(0))
    :nested_handlers => under(edit kit.builder, kit.answerer(), kit.nesting())
  }

  Compiled { program: Program(kit.builder), main }
}

// Runs a workload, and returns how long each of its n steps took, in nanoseconds.
pub fn Compiled.time(self, n: Int) -> F64 {
  start = Clock.monotonic()
  outcome = @program.run(@main, [n])
  elapsed = Clock.monotonic() - start
  if outcome.number() != n { panic("a workload returns its argument") }
  if outcome.statistics.segments_left != 0 { panic("a workload leaves nothing allocated") }
  elapsed.float_seconds() * 1e9 / F64(n)
}

// Times workloads in turn, so that a busy spell on the machine slows them all alike, and returns
// the best time of each.
pub fn best_times(chosen: [Workload], n: Int, rounds: Int) -> List<F64> {
  programs = chosen.map(workload => workload.compile())
  var best = List.filled(chosen.size, F64.infinity())
  for _ in 0..rounds {
    for index, compiled in programs { best[index] = min(best[index], compiled.time(n)) }
  }

  best
}

// Adds a function that counts to its argument, by what `increment` writes.
fn Kit.counting(
  edit self,
  increment: fn(edit Body, Operand) -> Operand fails BuildError,
) -> FunctionId {
  @builder.function("count", 1, (edit f) => {
    count = f.variable(number(0))
    f.repeat_while(:less(count, f.parameter(0)), (edit each_time) => {
      each_time.set(count, increment(edit each_time, count))
    })

    f.return_with(count)
  })
}

fn Kit.calling(edit self) -> FunctionId {
  next = @builder.function("next", 1, (edit f) => {
    keep_from_inlining(edit f)
    f.return_with(f.add(f.parameter(0), number(1)))
  })

  @counting((edit f, count) => f.call(next, [count]))
}

// The callee needs more room than a first segment has, for a call that it never makes.
fn Kit.crossing(edit self) -> FunctionId {
  wide = @builder.function("wide", 40, (edit f) => {
    keep_from_inlining(edit f)
    f.return_with(number(0))
  })

  next = @builder.function("next", 1, (edit f) => {
    keep_from_inlining(edit f)
    count = f.add(f.parameter(0), number(1))
    f.when(:less(count, number(0)), (edit then) => then.call(wide, List.filled(40, count)))
    f.return_with(count)
  })

  @counting((edit f, count) => f.call(next, [count]))
}

fn Kit.requesting(edit self) -> FunctionId {
  step = @step
  @counting((edit f, count) => f.perform(step, [count]))
}

fn Kit.answerer(edit self) -> HandlerId {
  handler = @builder.handler("answerer")
  @builder.on(handler, @step, (edit f, request) => {
    next = f.add(request.arguments[0], number(1))
    f.return_with(f.resume(request.continuation, next, request.state))
  })

  handler
}

// A handler that answers if the argument is its state, as it always is, and otherwise asks outward.
fn Kit.keyed_answerer(edit self) -> HandlerId {
  (step, handler) = (@step, @builder.handler("keyed"))
  @builder.on(handler, step, (edit f, request) => {
    f.when(:not_equal(request.arguments[0], request.state), (edit then) => {
      answer = then.perform(step, request.arguments)
      then.return_with(then.resume(request.continuation, answer, request.state))
    })

    next = f.add(request.state, number(1))
    f.return_with(f.resume(request.continuation, next, next))
  })

  handler
}

fn Kit.reading_pair(edit self) -> FunctionId {
  (get, cell) = (@builder.effect("get", 0), @builder.handler("cell"))
  @builder.on(cell, get, (edit f, request) => {
    f.return_with(f.resume(request.continuation, request.state, request.state))
  })

  body = @counting((edit f, count) => {
    f.perform(get, [])
    f.add(count, number(1))
  })

  @builder.function("with_pair", 1, (edit f) => {
    f.return_with(f.handle(cell, f.pair(number(1), number(0)), body, [f.parameter(0)]))
  })
}

fn Kit.pulling(edit self, body: FunctionId) -> FunctionId {
  handler = add_keeper(edit @builder, @step)
  @builder.function("pull", 1, (edit f) => {
    (paused, count) = (f.handle(handler, number(0), body, [f.parameter(0)]), f.variable(number(0)))
    f.repeat_while(:is_continuation(paused), (edit each_time) => {
      each_time.set(count, each_time.add(count, number(1)))
      each_time.set(paused, each_time.resume(paused, count, number(0)))
    })

    f.return_with(paused)
  })
}

// The work learns a route each time that it runs, which is no good where it's next resumed.
fn Kit.moving(
  edit self,
  wrap: fn(edit Kit, FunctionId) -> FunctionId fails BuildError,
) -> FunctionId {
  (step, pause) = (@step, @builder.effect("pause", 0))
  keeper = add_keeper(edit @builder, pause)
  task = @counting((edit f, count) => {
    f.perform(pause, [])
    f.perform(step, [count])
  })

  resume = @builder.function("resume", 1, (edit f) => {
    f.return_with(f.resume(f.parameter(0), number(0), number(0)))
  })

  (body, go_on) = (wrap(edit self, task), under_idle_handlers(edit @builder, 4, resume))
  move = @builder.function("move", 1, (edit f) => {
    paused = f.handle(keeper, number(0), body, [f.parameter(0)])
    f.repeat_while(:is_continuation(paused), (edit each_time) => {
      each_time.set(paused, each_time.call(go_on, [paused]))
    })

    f.return_with(paused)
  })

  under(edit @builder, @answerer(), move)
}

fn Kit.asking_once(edit self) -> FunctionId {
  step = @step
  @builder.function("ask", 1, (edit f) => {
    f.return_with(f.add(f.perform(step, [f.parameter(0)]), number(1)))
  })
}

fn Kit.replaying(edit self) -> FunctionId {
  (handler, body) = (add_keeper(edit @builder, @step), @asking_once())
  @builder.function("replay", 1, (edit f) => {
    (paused, count) = (f.handle(handler, number(0), body, [number(0)]), f.variable(number(0)))
    f.repeat_while(:less(count, f.parameter(0)), (edit each_time) => {
      each_time.set(count, each_time.resume(paused, count, number(0)))
    })

    f.return_with(count)
  })
}

fn Kit.exiting(edit self) -> FunctionId {
  (handler, body) = (@builder.handler("block"), @asking_once())
  @builder.on(handler, @step, (edit f, request) => {
    f.return_with(f.add(request.arguments[0], number(1)))
  })

  @counting((edit f, count) => f.handle(handler, number(0), body, [count]))
}

fn Kit.nesting(edit self) -> FunctionId {
  (step, idle, descend) = (@step, @builder.handler("idle"), @builder.declare("descend", 1))
  @builder.define(descend, (edit f) => {
    f.when(:equal(f.parameter(0), number(0)), (edit then) => then.return_with(number(0)))
    below = f.handle(idle, number(0), descend, [f.subtract(f.parameter(0), number(1))])
    f.return_with(f.perform(step, [below]))
  })

  descend
}

fn Kit.under_calls(edit self, depth: Int, body: FunctionId) -> FunctionId {
  descent = Descent { level: :adding(0), may_inline: false, passed: 1 }
  add_descent(edit @builder, descent, depth, (edit f) => f.call(body, [f.parameter(1)]))
}

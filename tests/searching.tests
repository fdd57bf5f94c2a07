// Clauses that may answer, and whose own requests are captured and resumed many times.

import effects {
  Body, Builder, EffectId, Fault, FunctionId, HandlerId, Operand, Outcome, Program, number,
}
import random
import ../support/programs { add_keeper, drain }
import ./helpers { asker, deep_asker, holds_nothing, run_under, summer, wrap }
import ./layers { Layer, add_layers, draw_layer }

// The handler resumes a request for `choose` with each number from 0 to n, and adds up the results.
// If it's keeping branches, it first lets each one run as far as a `pause`.
data Search { choose: EffectId, pause: EffectId, handler: HandlerId }

fn add_search(edit builder: Builder, n: Int, keeps_branches: Bool) -> Search {
  (choose, pause) = (builder.effect("choose", 0), builder.effect("pause", 0))
  handler = add_keeper(edit builder, pause)
  builder.on(handler, choose, (edit f, request) => {
    (i, found) = (f.variable(number(0)), f.variable(number(0)))
    f.repeat_while(:less(i, number(n)), (edit step) => {
      gather(edit step, found, step.resume(request.continuation, i, number(0)), keeps_branches)
      step.set(i, step.add(i, number(1)))
    })

    gather(edit f, found, f.resume(request.continuation, number(n), number(0)), keeps_branches)
    f.return_with(if keeps_branches { finish_oldest_first(edit f, found) } else { found })
  })

  Search { choose, pause, handler }
}

fn gather(edit f: Body, found: Operand, next: Operand, is_list: Bool) {
  f.set(found, if is_list { f.pair(next, found) } else { f.add(found, next) })
}

fn finish_oldest_first(edit f: Body, newest_first: Operand) -> Operand {
  (branches, sum) = (f.variable(number(0)), f.variable(number(0)))
  drain(edit f, newest_first, (edit step, branch) => gather(edit step, branches, branch, true))
  drain(edit f, branches, (edit step, branch) => {
    gather(edit step, sum, step.resume(branch, number(0), number(0)), false)
  })

  sum
}

// `picker` rejects the choices below `least`, and asks for one from `choice_depth` calls down.
data Picking { n: Int, depth: Int, least: Int, choice_depth: Int = 0, keeps_branches: Bool = false }

fn Picking.run(self, max_bytes: Int = Int.max_value()) -> Outcome {
  var builder = Builder()
  search = add_search(edit builder, @n, @keeps_branches)
  (pick, picker) = (builder.effect("pick", 0), builder.handler("picker"))
  chooser = deep_asker(edit builder, @choice_depth, search.choose)
  builder.on(picker, pick, (edit f, request) => {
    x = if @choice_depth == 0 {
      f.perform(search.choose, [])
    } else {
      f.subtract(f.call(chooser, []), number(@choice_depth * (@choice_depth + 1) / 2))
    }

    if @keeps_branches { f.perform(search.pause, []) }
    f.when(:less(x, number(@least)), (edit then) => then.return_with(number(0)))
    f.return_with(f.resume(request.continuation, x, number(0)))
  })

  inner = wrap(edit builder, picker, 0, deep_asker(edit builder, @depth, pick))
  start = wrap(edit builder, search.handler, 0, inner)
  Program(builder).run(start, [], max_bytes)
}

test "a choice that's rejected doesn't copy the work that asked for it" {
  n = 100_000
  outcome = Picking { n, depth: 100_000, least: n, choice_depth: each(0, 3) }.run()
  expect outcome.number() == 5_000_150_000 and holds_nothing(outcome)
  expect outcome.statistics.segments_copied <= 300_000
}

test "nor does a branch that's kept" {
  outcome = Picking { n: 1000, depth: 100_000, least: 1000, keeps_branches: true }.run(5_000_000)
  expect outcome.number() == 5_000_051_000 and holds_nothing(outcome)
}

test "each choice that's accepted resumes the work as it was" {
  outcome = Picking { n: 3, depth: 1000, least: 0 }.run()
  expect outcome.number() == 2_002_006 and holds_nothing(outcome)
}

// `picker` answers with 10 divided by a choice, which is first 1 and then `second`.
fn divide_by_choices(second: Int) -> Outcome {
  var builder = Builder()
  (choose, pick) = (builder.effect("choose", 0), builder.effect("pick", 0))
  (both, picker) = (builder.handler("both"), builder.handler("picker"))
  builder.on(both, choose, (edit f, request) => {
    first = f.resume(request.continuation, number(1), request.state)
    f.return_with(f.add(first, f.resume(request.continuation, number(second), request.state)))
  })

  builder.on(picker, pick, (edit f, request) => {
    answer = f.divide(number(10), f.perform(choose, []))
    f.return_with(f.resume(request.continuation, answer, request.state))
  })

  body = wrap(edit builder, picker, 0, deep_asker(edit builder, 1000, pick))
  run_under(builder, both, body)
}

test "a clause that has been detached computes with each choice, and its faults are its own" {
  expect divide_by_choices(2).number() == 1_001_015
  expect divide_by_choices(0) fails Fault { name: "picker.pick", cause: :division_by_zero }
}

test "a clause whose own requests are simply answered captures nothing" {
  var builder = Builder()
  (choose, pick) = (builder.effect("choose", 0), builder.effect("pick", 0))
  (search, picker) = (builder.handler("search"), builder.handler("picker"))
  builder.on(search, choose, (edit f, request) => {
    f.return_with(f.resume(request.continuation, number(1), number(0)))
  })

  builder.on(picker, pick, (edit f, request) => {
    x = f.add(f.perform(choose, []), number(1))
    f.return_with(f.resume(request.continuation, x, number(0)))
  })

  inner = wrap(edit builder, picker, 0, summer(edit builder, pick, 10_000_000))
  outcome = run_under(builder, search, inner)
  expect outcome.number() == 20_000_000 and outcome.statistics.continuations_captured == 0
}

// A handler whose clause asks further out by way of some layers. Unless it `accepts_all`, it then
// answers only the last choice. `outside` is what's between it and the handler that it asks.
data Picker { way: [Layer?; 2], outside: Layer?, accepts_all: Bool }

// Deep work asks the first picker, each picker asks the next, and the last asks a search.
data Chain { work: [Layer?; 2], first: Picker, others: [Picker?; 2], keeps_branches: Bool }

const last_choice = 40

// A choice is counted in millions, which is more than the layers add to it.
fn Chain.run(self, adds_zero: Bool) -> Outcome {
  var builder = Builder()
  search = add_search(edit builder, last_choice, @keeps_branches)
  choose = builder.function("choose", 0, (edit f) => {
    x = f.perform(search.choose, [])
    if @keeps_branches { f.perform(search.pause, []) }
    f.return_with(f.multiply(x, number(1_000_000)))
  })

  var effect = builder.effect("pick", 0)
  var body = add_layers(edit builder, @work, deep_asker(edit builder, 5000, effect))
  pickers = [@first] + @others.filter_map(other => other)
  for index, picker in pickers {
    (handler, next) = (builder.handler("picker"), builder.effect("pick", 0))
    is_last = index == pickers.size - 1
    ask = add_layers(
      edit builder,
      picker.way,
      if is_last { choose } else { asker(edit builder, next) },
    )

    builder.on(handler, effect, (edit f, request) => {
      x = f.call(ask, [])
      if not picker.accepts_all {
        f.when(:less(x, number(last_choice * 1_000_000)), (edit then) => then.return_with(x))
      }

      sum = f.resume(request.continuation, x, request.state)
      f.return_with(if adds_zero { f.add(sum, number(0)) } else { sum })
    })

    body = add_layers(edit builder, [picker.outside], wrap(edit builder, handler, 0, body))
    effect = next
  }

  run_under(builder, search.handler, body)
}

fn Chain.expect_no_dearer(self) {
  (at_once, plain) = (@run(false), @run(true))
  expect at_once.number() == plain.number() and holds_nothing(at_once)

  // Frames that have been moved may take three small segments in place of a borrowed one.
  expect at_once.statistics.segments_copied <= 3 * plain.statistics.segments_copied
  expect at_once.statistics.peak_bytes <= 2 * plain.statistics.peak_bytes
}

test "returning a resumption's result at once copies little more than adding 0 to it" (
  chain: Chain,
) {
  chain.expect_no_dearer()
}

fn draw_picker(edit rng: random.Rng) -> Picker {
  Picker {
    way: [draw_layer(edit rng), draw_layer(edit rng)],
    outside: draw_layer(edit rng),
    accepts_all: rng.chance(0.3),
  }
}

test "nor does it in some fixed programs" {
  set_time_limit(120s)
  var rng = random.new(1)
  for _ in 0..200 {
    Chain {
      work: [draw_layer(edit rng), draw_layer(edit rng)],
      first: draw_picker(edit rng),
      others: [
        if rng.chance(0.5) { draw_picker(edit rng) } else { none },
        if rng.chance(0.5) { draw_picker(edit rng) } else { none },
      ],
      keeps_branches: rng.chance(0.5),
    }.expect_no_dearer()
  }
}

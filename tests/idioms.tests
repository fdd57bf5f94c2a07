// Makes random programs for the model out of short functions, which may call themselves, and short
// clauses. Those are what the compiler inlines, fuses and makes shortcuts of.

import random { Rng }
import ./model { Argument, Arithmetic, Code, Comparison, Handler, Kind, Script, Step }

const function_count = 4
const handler_count = 3
const argument_counts: List<Int> = [0, 1, 1, 2]

// Constants near the limits of what fits in an op, and of a number.
const edges: List<Int> = [
  63,
  64,
  -64,
  -65,
  16_383,
  16_384,
  -16_385,
  1 << 30,
  (1 << 62) - 1,
  -(1 << 62),
]

// Every function's first parameter is how much deeper it may go. Main runs function 1 under a last
// handler, which answers every effect.
pub fn idiomatic_script(seed: u64) -> Script {
  var writer = Writer { rng: random.new(seed) }, handlers = List<Handler>()
  main = [
    Step.handle(0, handler_count, 1, [:number(1), :number(4), :number(6)]),
    :return_with(:local(0)),
  ]
  var code: List<Code> = [Code { parameter_count: 0, steps: main }]
  for function in 1..function_count { code.push(writer.function(function)) }
  for handler in 0..=handler_count {
    var clauses = List<Int?>()
    for effect, count in argument_counts {
      is_last = handler == handler_count
      if not is_last and writer.rng.chance(0.3) {
        clauses.push(none)
        continue
      }

      clauses.push(code.size)
      code.push(writer.clause(effect, count, is_last))
    }

    handlers.push(Handler { clauses, on_return: none })
  }

  Script { code, function_count, argument_counts, handlers }
}

type Writer { rng: Rng, steps: List<Step> = [] }

fn Writer.function(edit self, own: Int) -> Code {
  @unless(:greater, :local(0), :number(0), :return_with(@argument(1)))
  for _ in 0..1 + @rng.below(3) { @statement(own) }
  if @rng.chance(0.5) { @add(:compute(1, @arithmetic(), :local(1), @argument(1))) }
  @add(:return_with(:local(1 + @rng.below(2))))
  Code { parameter_count: 2, steps: @steps.take() }
}

fn Writer.statement(edit self, own: Int) {
  to = 1 + @rng.below(2)
  match @rng.below(10) {
    0 | 1 | 2 => {
      @add(:compute(3, :subtract, :local(0), :number(1)))
      callee = if @rng.chance(0.5) { own } else { 1 + @rng.below(function_count - 1) }
      @add(
        if @rng.chance(0.6) {
          :call(to, callee, [:local(3), @argument(1)])
        } else {
          :handle(to, @rng.below(handler_count), callee, [@argument(1), :local(3), @argument(1)])
        }
      )

      // Paused work may come back by itself or in a pair.
      if @rng.chance(0.6) {
        @if_kind(:pair, to, :split(3 - to, to, :local(to)))
        @if_kind(:continuation, to, :resume(to, [:local(to), @constant(), @constant()]))
      }
    }
    3 | 4 | 5 => {
      effect = @rng.below(argument_counts.size)
      @add(:perform(to, effect, List.filled_by(argument_counts[effect], _ => @argument(1))))
    }
    6 => @add(:pair(to, @argument(1), @argument(1)))
    7 => {
      @add(:set(4, :number(0)))
      start = @steps.size
      @add(:compute(to, @arithmetic(), :local(to), @argument(1)))
      @add(:compute(4, :add, :local(4), :number(1)))
      @add(:jump_if(:less, :local(4), if @rng.chance(0.5) { :local(0) } else { :number(2) }, start))
    }
    else => @test(to, :return_with(@argument(1)))
  }
}

// Local 0 is the continuation, 1 is the state and 2 is the first argument, or else 0.
fn Writer.clause(edit self, effect: Int, count: Int, is_last: Bool) -> Code {
  match @rng.below(if is_last { 3 } else { 9 }) {
    0 | 1 => @answer(@argument(1), @argument(1))
    2 => {
      @add(:compute(4, :add, :local(1 + @rng.below(2)), @argument(1)))
      @answer(@argument(1, 4), @argument(1, 4))
    }
    3 => @add(:return_with(@argument(0)))
    4 => {
      @add(:pair(4, @argument(0), @argument(0)))
      @add(:return_with(:local(4)))
    }
    else => @relay(effect)
  }

  Code { parameter_count: 2 + count, steps: @steps.take() }
}

// Answers some requests, and passes the rest outward.
fn Writer.relay(edit self, own_effect: Int) {
  start = @steps.size
  match @rng.below(4) {
    0 => {
      @add(:compute(4, :remainder, :local(2), :local(1)))
      @add(:jump_if(:not_equal, :local(4), :number(0), start + 4))
    }
    1 => @add(:jump_if(@comparison(), :local(2), :local(1), start + 3))
    2 => @add(:jump_if(:not_equal, @argument(1), @argument(1), start + 3))
    else => @add(:jump(start + 3))
  }

  @answer(@argument(1), @argument(1))
  effect = if @rng.chance(0.7) { own_effect } else { @rng.below(argument_counts.size) }
  is_plain = @rng.chance(0.7)
  @add(:perform(5, effect, List.filled_by(argument_counts[effect], _ => if is_plain {
    :local(2)
  } else {
    @argument(1)
  })))

  @answer(:local(5), if is_plain { :local(1) } else { @argument(1, 5) })
}

fn Writer.answer(edit self, value: Argument, state: Argument) {
  @add(:resume(0, [:local(0), value, state]))
  @add(:return_with(:local(0)))
}

// Computes a number, and skips a step or not by comparing it.
fn Writer.test(edit self, to: Int, step: Step) {
  @add(:compute(to, @arithmetic(), @argument(1), @argument(1)))
  other = @argument(1)
  if @rng.chance(0.5) {
    @unless(@comparison(), :local(to), other, step)
  } else {
    @unless(@comparison(), other, :local(to), step)
  }
}

fn Writer.unless(edit self, comparison: Comparison, a: Argument, b: Argument, step: Step) {
  @add(:jump_if(comparison, a, b, @steps.size + 2))
  @add(step)
}

fn Writer.if_kind(edit self, kind: Kind, local: Int, step: Step) {
  start = @steps.size
  @steps.extend([:jump_if_kind(kind, :local(local), start + 2), :jump(start + 3), step])
}

// A constant, a local from `first` to 2, or `extra`.
fn Writer.argument(edit self, first: Int, extra: Int = 1) -> Argument {
  match @rng.below(8) {
    0 | 1 | 2 => @constant()
    3 | 4 => :local(extra)
    else => :local(@rng.between(first, 2))
  }
}

fn Writer.constant(edit self) -> Argument {
  :number(if @rng.chance(0.15) { edges[@rng.below(edges.size)] } else { @rng.between(-1, 4) })
}

fn Writer.arithmetic(edit self) -> Arithmetic { Arithmetic.all[@rng.below(7) % 5] }

fn Writer.comparison(edit self) -> Comparison { Comparison.all[@rng.below(Comparison.all.size)] }

fn Writer.add(edit self, step: Step) { @steps.push(step) }

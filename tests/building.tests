// Writes a model's script as a program for the machine.

import effects { Body, Builder, Condition, EffectId, FunctionId, HandlerId, Operand, number }
import random { Rng }
import ./helpers { widen_frame }
import ./model { Argument, Code, Comparison, Script, Step }

// `distant` has each function again, under enough idle handlers that its routes are remembered.
data Names {
  functions: List<FunctionId>,
  effects: List<EffectId>,
  handlers: List<HandlerId>,
  distant: List<FunctionId> = [],
}

// How the frames are shaped, which mustn't affect the result. `wide_share` is the chance that a
// function which isn't plain has about as many locals as an op can name, or more.
pub data Shaping { seed: u64, wide_share: F64 = 0.04 }

// Returns a builder that has the script's code, and its main function.
pub fn build(script: Script, shaping: Shaping) -> (Builder, FunctionId) {
  var builder = Builder(), rng = random.new(shaping.seed)
  var names = Names {
    functions: List.filled_by(script.function_count, index => {
      builder.declare("function {index}", script.code[index].parameter_count)
    }),
    effects: List.filled_by(script.argument_counts.size, index => {
      builder.effect("effect {index}", script.argument_counts[index])
    }),
    handlers: List.filled_by(script.handlers.size, index => builder.handler("handler {index}")),
  }

  idle = builder.handler("idle")
  names.distant = List.filled_by(names.functions.size, index => {
    count = script.code[index].parameter_count
    descend = builder.declare("descend", count + 1)
    builder.define(descend, (edit f) => {
      (given, left) = (List.filled_by(count, at => f.parameter(at)), f.parameter(count))
      f.when(:equal(left, number(0)), (edit then) => {
        then.return_with(then.call(names.functions[index], given))
      })

      f.return_with(f.handle(idle, number(0), descend, given + [f.subtract(left, number(1))]))
    })

    builder.function("distant", count, (edit f) => {
      given = List.filled_by(count, at => f.parameter(at))
      f.return_with(f.call(descend, given + [number(1 + rng.below(5))]))
    })
  })

  for index, id in names.functions {
    code = script.code[index]
    builder.define(id, (edit f) => {
      parameters = List.filled_by(code.parameter_count, at => f.parameter(at))
      write_code(edit f, edit rng, shaping.wide_share, names, code, parameters)
    })
  }

  for index, handler in script.handlers {
    for effect, clause in handler.clauses {
      code = script.code[clause else continue]
      builder.on(names.handlers[index], names.effects[effect], (edit f, request) => {
        parameters = [request.continuation, request.state] + request.arguments
        write_code(edit f, edit rng, shaping.wide_share, names, code, parameters)
      })
    }

    on_return = script.code[handler.on_return else continue]
    builder.on_return(names.handlers[index], (edit f, state, value) => {
      write_code(edit f, edit rng, shaping.wide_share, names, on_return, [state, value])
    })
  }

  (builder, names.functions[0])
}

fn write_code(
  edit f: Body,
  edit rng: Rng,
  wide_share: F64,
  names: Names,
  code: Code,
  take locals: List<Operand>,
) {
  // Plain code stays short enough to be inlined.
  is_plain = rng.chance(0.5)
  if not is_plain and rng.chance(0.5) { widen_frame(edit f, rng.below(32)) }

  // These are checked at some returns, so they push the other locals to higher slots. Some go past
  // the slots that a link can describe, and some past those that an op can name.
  ballast_size = if is_plain {
    0
  } else if rng.chance(wide_share) {
    240 + rng.below(if rng.chance(0.7) { 20 } else { 60 })
  } else {
    rng.below(14)
  }

  ballast = Ballast(edit f, ballast_size, rng.chance(0.5))

  // A constant takes room past the frame, which would hide another instruction's need for it.
  var factor = number(31), modulus = number(10_007)
  if not is_plain and rng.chance(0.7) {
    factor = f.variable(factor)
    modulus = f.variable(modulus)
  }

  while locals.size < model.local_count { locals.push(f.variable(number(0))) }
  labels = List.filled_by(code.steps.size, _ => f.label())
  for at, step in code.steps {
    if not is_plain or code.steps.any(other => target_of(other) == at) { f.place(labels[at]) }
    given = step.arguments().map(argument => operand(edit f, locals, argument))
    match step {
      :set(to, _) => f.set(locals[to], given[0])
      :blend(to, _, _) => {
        sum = f.add(f.multiply(factor, given[0]), given[1])
        f.set(locals[to], f.remainder(sum, modulus))
      }
      :compute(to, arithmetic, _, _) => f.set(locals[to], match arithmetic {
        :add => f.add(given[0], given[1])
        :subtract => f.subtract(given[0], given[1])
        :multiply => f.multiply(given[0], given[1])
        :divide => f.divide(given[0], given[1])
        :remainder => f.remainder(given[0], given[1])
      })
      :pair(to, _, _) => f.set(locals[to], f.pair(given[0], given[1]))
      :split(first, second, _) => {
        halves = f.split(given[0])
        f.set(locals[first], halves.0)
        f.set(locals[second], halves.1)
      }
      :call(to, callee, _) => f.set(locals[to], f.call(names.functions[callee], given))
      :handle(to, handler, body, _) => {
        start = if rng.chance(0.3) { names.distant[body] } else { names.functions[body] }
        f.set(locals[to], f.handle(names.handlers[handler], given[0], start, given[1..]))
      }
      :perform(to, effect, _) => f.set(locals[to], f.perform(names.effects[effect], given))
      :resume(to, _) => f.set(locals[to], f.resume(given[0], given[1], given[2]))
      :jump_if_kind(:number, _, target) => f.jump_if(:is_number(given[0]), labels[target])
      :jump_if_kind(:pair, _, target) => f.jump_if(:is_pair(given[0]), labels[target])
      :jump_if_kind(:continuation, _, target) =>
        f.jump_if(:is_continuation(given[0]), labels[target])
      :jump_if(comparison, _, _, target) =>
        f.jump_if(condition(comparison, given[0], given[1]), labels[target])
      :jump(target) => f.jump(labels[target])
      :return_with(_) => {
        if rng.chance(0.5) { ballast.check(edit f) }
        f.return_with(given[0])
      }
    }
  }
}

// Locals that hold the numbers from 1 up, each in a pair if `is_boxed`.
data Ballast { locals: List<Operand>, is_boxed: Bool }

fn Ballast.new(edit f: Body, size: Int, is_boxed: Bool) -> Ballast {
  locals = List.filled_by(size, at => {
    if is_boxed { f.pair(number(at + 1), number(0)) } else { f.variable(number(at + 1)) }
  })

  Ballast { locals, is_boxed }
}

// Stops the run at a fault that the model doesn't have, unless the numbers add up as they did.
fn Ballast.check(self, edit f: Body) {
  size = @locals.size
  if size == 0 { return }
  var sum = number(0)
  for local in @locals {
    sum = f.add(sum, if @is_boxed { f.split(local).0 } else { local })
  }

  f.when(:not_equal(sum, number(size * (size + 1) / 2)), (edit then) => { _ = then.split(sum) })
}

fn target_of(step: Step) -> Int? {
  match step {
    :jump(target) | :jump_if_kind(_, _, target) | :jump_if(_, _, _, target) => target
    else => none
  }
}

fn condition(comparison: Comparison, a: Operand, b: Operand) -> Condition {
  match comparison {
    :less => :less(a, b)
    :at_most => :at_most(a, b)
    :greater => :less(b, a)
    :equal => :equal(a, b)
    :not_equal => :not_equal(a, b)
  }
}

fn operand(edit f: Body, locals: [Operand], argument: Argument) -> Operand {
  match argument {
    :local(local) => locals[local]
    :number(value) => number(value)
    :boxed(local) => f.pair(locals[local], number(0))
  }
}

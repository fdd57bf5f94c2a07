// Collects a program's functions, effects and handlers.

import ./body { Body, Operand }
import ./packing
import ./source {
  Action, BuildError, Effect, Function, Handler, Source, clause_parameters, most_parameters,
}

// An id is only for the builder that made it, and for the programs compiled from that builder.
pub type FunctionId { internal index: Size }
pub type EffectId { internal index: Size }
pub type HandlerId { internal index: Size }

pub EffectId is Equal

// What a clause is given. The continuation is the paused work, from the request out to and
// including the handler.
pub data Request { continuation: Operand, state: Operand, arguments: List<Operand> }

// `writings` counts the bodies that it has started, including those that failed.
pub type Builder { internal source: Source, writings: Size = 0 }

pub fn Builder.new() -> Builder { Builder { source: Source {} } }

// Declares a function, so that it can be called before it's defined, as by itself.
pub fn Builder.declare(edit self, name: Str, parameter_count: Size) -> FunctionId {
  @source.functions.push(Function { name, parameter_count })
  FunctionId { index: @source.functions.size - 1 }
}

// Gives a declared function the instructions that `write` appends. If it fails, the function is
// left undefined.
pub fn Builder.define<E>(edit self, id: FunctionId, write: fn(edit Body) fails BuildError | E)
    fails BuildError | E {
  declared = @source.functions.get(id.index)
    else fail BuildError { name: "a definition", mistake: :foreign_name }

  if declared.packed is not none { fail declared.error(:defined_twice) }
  check_parameter_count(declared.name, declared.parameter_count)
  var body = Body(@next_writing(), declared)
  write(edit body)
  @source.functions[id.index] = @checked(declared, body)
}

// Declares and defines a function.
pub fn Builder.function<E>(
  edit self,
  name: Str,
  parameter_count: Size,
  write: fn(edit Body) fails BuildError | E,
) -> FunctionId fails BuildError | E {
  check_parameter_count(name, parameter_count)
  @add_function(name, parameter_count, write)
}

fn Builder.add_function<E>(
  edit self,
  name: Str,
  parameter_count: Size,
  write: fn(edit Body) fails BuildError | E,
) -> FunctionId fails BuildError | E {
  proved require parameter_count <= clause_parameters + most_parameters

  declared = Function { name, parameter_count }
  var body = Body(@next_writing(), declared)
  write(edit body)
  @source.functions.push(@checked(declared, body))
  FunctionId { index: @source.functions.size - 1 }
}

// Declares a kind of request.
pub fn Builder.effect(edit self, name: Str, argument_count: Size) -> EffectId {
  @source.effects.push(Effect { name, argument_count })
  EffectId { index: @source.effects.size - 1 }
}

// Declares a handler, which takes no requests until `on` gives it clauses.
pub fn Builder.handler(edit self, name: Str) -> HandlerId {
  @source.handlers.push(Handler { name })
  HandlerId { index: @source.handlers.size - 1 }
}

// Gives a handler its clause for an effect. The clause runs outside the handler, and what it
// returns is the result of the `handle` or the `resume` that was running the body.
pub fn Builder.on<E>(
  edit self,
  handler: HandlerId,
  effect: EffectId,
  write: fn(edit Body, Request) fails BuildError | E,
) fails BuildError | E {
  Effect { name: effect_name, argument_count } = @source.effects.get(effect.index)
    else fail BuildError { name: "a clause", mistake: :foreign_name }

  name = "{@declared(handler).name}.{effect_name}"
  if @declared(handler).clauses.has(effect.index) {
    fail BuildError { name, mistake: :defined_twice }
  }

  count = argument_count
  check_parameter_count(name, count)
  clause = @add_function(name, clause_parameters + count, (edit body) => {
    arguments = List.filled_by(count, position => body.parameter(clause_parameters + position))
    write(edit body, Request {
      continuation: body.parameter(0),
      state: body.parameter(1),
      arguments,
    })
  })

  @source.functions[clause.index].is_clause = true
  @source.handlers[handler.index].clauses[effect.index] = clause.index
}

// Gives a handler the clause that runs when its body returns. `write` is passed the handler's state
// and the body's result. Without one, the body's result is the handler's.
pub fn Builder.on_return<E>(
  edit self,
  handler: HandlerId,
  write: fn(edit Body, Operand, Operand) fails BuildError | E,
) fails BuildError | E {
  name = "{@declared(handler).name}.return"
  if @declared(handler).on_return is not none { fail BuildError { name, mistake: :defined_twice } }
  clause = @function(name, 2, (edit body) => {
    (state, value) = (body.parameter(0), body.parameter(1))
    write(edit body, state, value)
  })

  @source.handlers[handler.index].on_return = clause.index
}

fn Builder.next_writing(edit self) -> Size { replace(edit @writings, @writings + 1) }

fn check_parameter_count(name: Str, count: Int) {
  if count > most_parameters { fail BuildError { name, mistake: :too_many_parameters } }
}

fn Builder.declared(self, handler: HandlerId) -> read Handler {
  @source.handlers.get(handler.index)
    else fail BuildError { name: "a clause", mistake: :foreign_name }
}

fn Builder.checked(self, declared: Function, take body: Body) -> Function {
  // `write` may have replaced the body with another function's.
  if body.function.parameter_count != declared.parameter_count
      or body.function.is_clause != declared.is_clause {
    fail declared.error(:foreign_name)
  }

  if body.has_unplaced_target() { fail body.function.error(:label_never_placed) }
  var passed = 0
  for instruction in body.code.instructions {
    if instruction.action is :pass(_) {
      passed += 1
      continue
    }

    if instruction.action is :perform(_) and instruction.inputs[0] is not :unused { passed += 1 }
    wanted = @argument_count(instruction.action) else fail body.function.error(:foreign_name)
    if replace(edit passed, 0) != wanted { fail body.function.error(:wrong_argument_count) }
  }

  if body.code.instructions.is_empty() { return body.function }
  Function { ..body.function, packed: packing.pack(body.code) }
}

// How many arguments an action should have, or none if it names something that isn't declared.
fn Builder.argument_count(self, action: Action) -> Int? {
  match action {
    :call(callee) => @parameter_count_of(callee)
    :handle(handler, body) if handler < @source.handlers.size => @parameter_count_of(body)
    :handle(_, _) => none
    :perform(effect) => @source.effects.get(effect)?.argument_count
    else => 0
  }
}

// Only another builder's id can name a clause, which wouldn't work if it were called.
fn Builder.parameter_count_of(self, callee: Size) -> Int? {
  function = try @source.functions.get(callee)
  if function.is_clause { none } else { function.parameter_count }
}

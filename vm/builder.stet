// Collects a program's functions.

import ./body { Body }
import ./source { BuildError, Function, Instruction, Source }

// An id is only for the builder that made it, and for the programs compiled from that builder.
pub type FunctionId { internal index: Size }

pub type Builder { internal source: Source }

pub fn Builder.new() -> Builder { Builder { source: Source {} } }

// Declares a function, so that it can be called before it's defined, as by itself.
pub fn Builder.declare(edit self, name: Str, parameter_count: Size) -> FunctionId {
  @source.functions.push(Function { name, parameter_count })
  FunctionId { index: @source.functions.size - 1 }
}

// Gives a declared function the instructions that `write` appends. If it fails, the function is
// left undefined.
pub fn Builder.define<E>(edit self, id: FunctionId, write: fn(edit Body) fails BuildError | E)
    fails BuildError | E {
  declared = @source.functions.get(id.index)
    else fail BuildError { name: "a definition", mistake: :foreign_name }

  if not declared.instructions.is_empty() { fail declared.error(:defined_twice) }
  var body = Body(id.index, declared)
  write(edit body)
  @source.functions[id.index] = @checked(body)
}

// Declares and defines a function.
pub fn Builder.function<E>(
  edit self,
  name: Str,
  parameter_count: Size,
  write: fn(edit Body) fails BuildError | E,
) -> FunctionId fails BuildError | E {
  var body = Body(@source.functions.size, Function { name, parameter_count })
  write(edit body)
  @source.functions.push(@checked(body))
  FunctionId { index: @source.functions.size - 1 }
}

fn Builder.checked(self, take body: Body) -> Function {
  if body.has_unplaced_target() { fail body.function.error(:label_never_placed) }
  for instruction in body.function.instructions {
    wanted = @input_count(instruction) else fail body.function.error(:foreign_name)
    if instruction.inputs.size != wanted { fail body.function.error(:wrong_argument_count) }
  }

  body.function
}

// How many inputs an instruction should have, or none if it names something that isn't declared.
fn Builder.input_count(self, instruction: Instruction) -> Int? {
  match instruction.action {
    :call(callee) => @source.functions.get(callee)?.parameter_count
    else => instruction.inputs.size
  }
}

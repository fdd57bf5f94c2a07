// A compiled program.

import ./bounds { Checked }
import ./builder { Builder, EffectId, FunctionId }
import ./fault { Fault }
import ./fusing
import ./given { Given }
import ./lower
import ./machine { Machine }
import ./memory { Memory }
import ./outcome { Outcome }
import ./refusal { Refusal }
import ./run { Run }
import ./source { BuildError }
import ./word { Number }

// Running a program doesn't change it, so it can be run any number of times.
pub type Program { code: Checked }
  claim @code.bytecode.value.has_all_far_locals()

// Compiles everything that the builder has been given.
pub fn Program.new(builder: Builder) -> Program fails BuildError {
  var bytecode = lower.lower(builder.source)
  fusing.fuse(edit bytecode.ops)
  Program { code: Checked.of(bytecode) else panic("compiled code keeps to its frames") }
}

// Calls a function on a new machine. The run stops if its `peak_bytes` would pass `max_bytes`,
// so set that if the program might recurse or allocate for ever.
pub fn Program.run(
  self,
  function: FunctionId,
  arguments: [Int] = [],
  max_bytes: Int = Int.max_value(),
) -> Outcome fails Fault {
  bytecode = @code.bytecode
  if not @has(function) {
    fail Fault { name: "the function to run", cause: :foreign_function }
  }

  routine = bytecode.routines[function.index]
  name = bytecode.names[function.index]
  if arguments.size != routine.parameter_count { fail Fault { name, cause: :wrong_argument_count } }
  words = arguments.map(argument => {
    word.of_number(Number.of(argument) else fail Fault { name, cause: :number_out_of_range })
  })

  var machine = Machine(@code, Memory(bytecode, max_bytes))
  :returned(result) = machine.run(function.index, words) else panic("the host takes no effect")
  Outcome(result, take machine.memory)
}

// Like `run`, but a request for one of `effects` that no handler takes waits for the host. This
// goes on until the run returns, has a fault or waits, and fails only if it can't be started.
pub fn Program.start(
  self,
  function: FunctionId,
  arguments: [Given],
  effects: [EffectId],
  max_bytes: Int = Int.max_value(),
) -> Run fails Refusal {
  bytecode = @code.bytecode
  if not @has(function) { fail :foreign_function }
  if arguments.size != bytecode.routines[function.index].parameter_count {
    fail :wrong_argument_count
  }

  if effects.any(effect => effect.index >= bytecode.effects.size) { fail :foreign_effect }
  hosted = Set.of(effects.map(effect => u32(effect.index)))
  Run(@code, Memory(bytecode, max_bytes, hosted), function.index, arguments)
}

fn Program.has(self, function: FunctionId) -> Bool {
  @code.bytecode.routines.get(function.index) is some(routine) and not routine.is_clause
}

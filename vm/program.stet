// A compiled program, and what comes of running it.

import ./builder { Builder, FunctionId }
import ./bytecode { Bytecode }
import ./fault { Fault }
import ./lower
import ./machine { Machine }
import ./source { BuildError }
import ./word { Number, Word }

// Running a program doesn't change it, so it can be run any number of times.
pub type Program { bytecode: Bytecode }

pub type Outcome { result: Word }

// Compiles everything that the builder has been given.
pub fn Program.new(builder: Builder) -> Program fails BuildError {
  Program { bytecode: lower.lower(builder.source) }
}

// Calls a function on a new machine.
pub fn Program.run(self, function: FunctionId, arguments: [Int] = []) -> Outcome fails Fault {
  routine = @bytecode.routines.get(function.index)
    else fail Fault { name: "the function to run", cause: :foreign_function }

  name = @bytecode.names[function.index]
  if arguments.size != routine.parameter_count { fail Fault { name, cause: :wrong_argument_count } }
  words = arguments.map(argument => {
    word.of_number(Number.of(argument) else fail Fault { name, cause: :number_out_of_range })
  })

  var machine = Machine(@bytecode)
  Outcome { result: machine.run(routine, words) }
}

// The function's result, if that's a number.
pub fn Outcome.number(self) -> Int? {
  if word.is_number(@result) { word.number_in(@result) } else { none }
}

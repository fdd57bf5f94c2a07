// A program as the builder records it, before it's compiled. Locals, labels and functions are
// referred to by number.

import ./word { Number }

pub type Input = local(Size) | number(Number)
pub type Arithmetic = add | subtract | multiply | divide | remainder
pub type Comparison = less | at_most | greater | at_least | equal | not_equal

pub type Action =
  | set
  | compute(Arithmetic)
  | label(Size)
  | jump(Size)
  | jump_if(Comparison, Size)
  | call(Size)
  | return_with

// An instruction reads all of its inputs before it writes any of its outputs.
pub data Instruction { action: Action, inputs: List<Input> = [], outputs: List<Size> = [] }

// The parameters are the first locals. There are no instructions until the function is defined.
pub data Function {
  name: Text,
  parameter_count: Size,
  local_count: Size = 0,
  label_count: Size = 0,
  instructions: List<Instruction> = [],
}

pub data Source { functions: List<Function> = [] }

pub table Mistake      | description: Str {
  defined_twice        | "is defined twice"
  never_defined        | "has no instructions"
  missing_return       | "can reach its end without returning"
  unset_local          | "can read a local before it's set"
  foreign_name         | "uses something that was made for another function or builder"
  no_such_parameter    | "reads a parameter that it doesn't have"
  number_out_of_range  | "has a number that needs more than 63 bits"
  sets_a_number        | "sets a number instead of a local"
  label_placed_twice   | "places a label twice"
  label_never_placed   | "jumps to a label that it never places"
  wrong_argument_count | "passes the wrong number of arguments"
}

// Why a program couldn't be built, and the name of the function that's at fault.
pub data BuildError { name: Text, mistake: Mistake }

BuildError is Shown {
  fn text(self) -> Text { "{@name} {@mistake.description}" }
}

pub table Comparison.negated(self) -> Comparison {
  :less      => :at_least
  :at_most   => :greater
  :greater   => :at_most
  :at_least  => :less
  :equal     => :not_equal
  :not_equal => :equal
}

// The same test, for when its two sides are swapped.
pub table Comparison.mirrored(self) -> Comparison {
  :less      => :greater
  :at_most   => :at_least
  :greater   => :less
  :at_least  => :at_most
  :equal     => :equal
  :not_equal => :not_equal
}

// The label that an action may jump to.
pub fn Action.target(self) -> Size? {
  match self {
    :jump(label) | :jump_if(_, label) => label
    else => none
  }
}

pub fn Action.falls_through(self) -> Bool { self is not (:jump(_) | :return_with) }

pub fn Instruction.locals_read(self) -> List<Size> {
  @inputs.filter_map(input => if input is :local(local) { some(local) } else { none })
}

pub fn Function.error(self, mistake: Mistake) -> BuildError { BuildError { name: @name, mistake } }

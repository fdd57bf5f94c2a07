// A program as the builder records it, before it's compiled. Locals, labels, functions,
// effects and handlers are referred to by number.

import ./meaning { is_true }
import ./packing { Packed }
import ./word { Kind, Number }

pub type Input = local(Size) | number(Number) | unused
pub type Arithmetic = add | subtract | multiply | divide | remainder
pub type Comparison = less | at_most | greater | at_least | equal | not_equal

pub type Test = compare(Comparison) | is_a(Kind) | is_not_a(Kind)

// A call, a handle or a request comes straight after a `pass` for each of its arguments, except
// that a request's first argument is its own input.
pub type Action =
  | set
  | compute(Arithmetic)
  | pair
  | split
  | label(Size)
  | jump(Size)
  | jump_if(Test, Size)
  | pass(Size)  // The number of the parameter that gets the input.
  | call(Size)
  | handle(Size, Size)  // A handler and its body. The input is the handler's state.
  | perform(Size)
  | resume
  | return_with

// An instruction reads all of its inputs before it writes any of its outputs.
pub data Instruction {
  action: Action,
  inputs: [Input; 3] = [:unused, :unused, :unused],
  outputs: [Size?; 2] = [none, none],

  // If it has been inlined, the function that it came from, which is named if it faults.
  origin: Size? = none,
}

// The parameters are the first locals.
pub data Code {
  parameter_count: Size,
  local_count: Size,
  label_count: Size = 0,
  instructions: List<Instruction> = [],
}

// `packed` is none until the function has some instructions.
pub data Function {
  name: Text,
  parameter_count: Size,
  is_clause: Bool = false,
  packed: Packed? = none,
}

pub data Effect { name: Text, argument_count: Size }

// A clause is a function, whose parameters are a continuation, the handler's state and then the
// request's arguments. Those of `on_return` are the state and the body's result.
pub data Handler { name: Text, clauses: Map<Size, Size> = Map(), on_return: Size? = none }

pub const clause_parameters = 2

// The most parameters of a function, or arguments of a clause, which has `clause_parameters` too.
pub const most_parameters = 100_000

pub data Source {
  functions: List<Function> = [],
  effects: List<Effect> = [],
  handlers: List<Handler> = [],
}

pub table Mistake      | description: Str {
  defined_twice        | "is defined twice"
  never_defined        | "has no instructions"
  missing_return       | "can reach its end without returning"
  unset_local          | "can read a local before it's set"
  foreign_name         | "uses something that was made for another function or builder"
  no_such_parameter    | "reads a parameter that it doesn't have"
  number_out_of_range  | "has a number that needs more than 63 bits"
  sets_a_number        | "sets a number instead of a local"
  label_placed_twice   | "places a label twice"
  label_never_placed   | "jumps to a label that it never places"
  wrong_argument_count | "passes the wrong number of arguments"
  too_many_parameters  | "has more parameters than a frame can hold"
}

// Why a program couldn't be built, and the name of the function that's at fault.
pub data BuildError { name: Text, mistake: Mistake }

BuildError is Shown {
  fn text(self) -> Text { "{@name} {@mistake.description}" }
}

pub fn Test.negated(self) -> Test {
  match self {
    :compare(comparison) => :compare(comparison.negated())
    :is_a(kind) => :is_not_a(kind)
    :is_not_a(kind) => :is_a(kind)
  }
}

table Comparison.negated(self) -> Comparison {
  :less      => :at_least
  :at_most   => :greater
  :greater   => :at_most
  :at_least  => :less
  :equal     => :not_equal
  :not_equal => :equal
}

pub fn Comparison.holds(self, a: Int, b: Int) -> Bool {
  claim result == is_true(self, a, b)

  match self {
    :less => a < b
    :at_most => a <= b
    :greater => a > b
    :at_least => a >= b
    :equal => a == b
    :not_equal => a != b
  }
}

// The same test, for when its two sides are swapped.
pub table Comparison.mirrored(self) -> Comparison {
  :less      => :greater
  :at_most   => :at_least
  :greater   => :less
  :at_least  => :at_most
  :equal     => :equal
  :not_equal => :not_equal
}

claim every comparison: Comparison {
  every a: Int {
    every b: Int {
      is_true(comparison.mirrored(), b, a) == is_true(comparison, a, b)
        and is_true(comparison.negated(), a, b) != is_true(comparison, a, b)
    }
  }
}

// The label that an action may jump to.
pub fn Action.target(self) -> Size? {
  match self {
    :jump(label) | :jump_if(_, label) => label
    else => none
  }
}

pub fn Action.falls_through(self) -> Bool { self is not (:jump(_) | :return_with) }

// Whether the action passes its inputs on, so that it needs to hold each of them.
pub fn Action.takes_inputs(self) -> Bool { self is not (:compute(_) | :jump_if(_, _)) }

// Whether the run stops at the action unless its inputs are numbers.
pub fn Action.checks_numbers(self) -> Bool { self is (:compute(_) | :jump_if(:compare(_), _)) }

pub fn Action.may_fault(self) -> Bool {
  @checks_numbers() or self is (:split | :perform(_) | :resume)
}

// The local that has to be a number, given whether the instruction jumps.
pub fn Instruction.number_shown(self, is_taken: Bool) -> Size? {
  :jump_if(tested, _) = @action else return none
  :local(local) = @inputs[0] else return none
  if tested == (if is_taken { Test.is_a(:number) } else { :is_not_a(:number) }) {
    local
  } else {
    none
  }
}

pub fn Instruction.reads(self, local: Size) -> Bool { @inputs.has(:local(local)) }

pub fn Instruction.writes(self, local: Size) -> Bool { @outputs.has(local) }

pub fn Instruction.output(self) -> Size { @outputs[0] else panic("the action has a result") }

pub inline fn Instruction.each_read(self, visit: fn(Size)) {
  for input in @inputs {
    if input is :local(local) { visit(local) }
  }
}

pub inline fn Instruction.each_written(self, visit: fn(Size)) {
  for output in @outputs {
    if output is some(local) { visit(local) }
  }
}

pub inline fn Instruction.rename(edit self, new_name: fn(Size) -> Size) {
  for edit input in @inputs {
    if edit input is :local(local) { local = new_name(local) }
  }

  for edit output in @outputs {
    if edit output is some(local) { local = new_name(local) }
  }
}

// Returns the first of the new locals.
pub fn Code.add_locals(edit self, count: Size) -> Size {
  replace(edit @local_count, @local_count + count)
}

pub fn Code.calls(self, function: Size) -> Bool {
  @instructions.any(each => each.action == :call(function))
}

// A label that isn't placed is given 0.
pub fn Code.label_positions(self) -> List<Size> {
  var positions = List<Size>.filled(@label_count, 0)
  for at, instruction in @instructions {
    if instruction.action is :label(label) { positions[label] = at }
  }

  positions
}

// Keeps the instructions whose positions pass a test.
pub inline fn Code.keep_where(edit self, is_kept: fn(Size) -> Bool) {
  var kept: Size = 0
  for at in 0..@instructions.size {
    if not is_kept(at) { continue }
    if kept != at { @instructions[kept] = @instructions[at] }
    kept += 1
  }

  @instructions.truncate(kept)
}

pub fn Function.error(self, mistake: Mistake) -> BuildError { BuildError { name: @name, mistake } }

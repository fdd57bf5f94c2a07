// The calls that write one function's instructions.

import ./builder { EffectId, FunctionId, HandlerId }
import ./source {
  Action, Arithmetic, BuildError, Code, Function, Input, Instruction, Test, clause_parameters,
  most_parameters,
}
import ./word { Number }

// A number, or a local of one function.
pub type Operand { origin: Origin }

type Origin = literal(Int) | local(Name)

// A local or a label remembers which writing of a function made it, so that using it in another one
// can be refused.
data Name { writing: Size, index: Size }

pub type Label { label: Name }

// A comparison needs two numbers.
pub type Condition =
  | less(Operand, Operand)
  | at_most(Operand, Operand)
  | equal(Operand, Operand)
  | not_equal(Operand, Operand)
  | is_number(Operand)
  | is_pair(Operand)
  | is_continuation(Operand)

// A function that's being written. Each method appends to it, and one that computes a value returns
// a new local that holds the value.
pub type Body {
  writing: Size,
  internal function: Function,
  internal code: Code,
  is_placed: List<Bool> = [],
}

pub fn number(value: Int) -> Operand { Operand { origin: :literal(value) } }

internal fn Body.new(writing: Size, function: Function) -> Body {
  // Compiling takes memory for each parameter, even one that's never used.
  proved require function.parameter_count <= most_parameters + clause_parameters

  count = function.parameter_count
  Body { writing, function, code: Code { parameter_count: count, local_count: count } }
}

// Returns a parameter, counting from 0.
pub fn Body.parameter(self, position: Int) -> Operand fails BuildError {
  if not 0 <= position < @function.parameter_count { fail @function.error(:no_such_parameter) }
  @operand(position)
}

// Returns a new local that starts with this value.
pub fn Body.variable(edit self, value: Operand) -> Operand fails BuildError {
  @produce(:set, [value])
}

pub fn Body.set(edit self, local: Operand, value: Operand) fails BuildError {
  :local(output) = @input(local) else fail @function.error(:sets_a_number)
  @append(:set, [value], [output, none])
}

pub fn Body.add(edit self, a: Operand, b: Operand) -> Operand fails BuildError {
  @produce(:compute(:add), [a, b])
}

pub fn Body.subtract(edit self, a: Operand, b: Operand) -> Operand fails BuildError {
  @produce(:compute(:subtract), [a, b])
}

pub fn Body.multiply(edit self, a: Operand, b: Operand) -> Operand fails BuildError {
  @produce(:compute(:multiply), [a, b])
}

// Rounds toward zero.
pub fn Body.divide(edit self, a: Operand, b: Operand) -> Operand fails BuildError {
  @produce(:compute(:divide), [a, b])
}

// The result has the sign of `a`.
pub fn Body.remainder(edit self, a: Operand, b: Operand) -> Operand fails BuildError {
  @produce(:compute(:remainder), [a, b])
}

// Returns a pair, which never changes. A list is a chain of pairs that ends with 0.
pub fn Body.pair(edit self, first: Operand, second: Operand) -> Operand fails BuildError {
  @produce(:pair, [first, second])
}

// Returns both halves of a pair.
pub fn Body.split(edit self, pair: Operand) -> (Operand, Operand) fails BuildError {
  first = @code.local_count
  @append(:split, [pair], [first, first + 1])
  @code.local_count += 2
  (@operand(first), @operand(first + 1))
}

pub fn Body.call(edit self, function: FunctionId, arguments: [Operand]) -> ignorable Operand
    fails BuildError {
  @pass(arguments, 0)
  @produce(:call(function.index), [])
}

// Calls `body` under a handler, which starts with `state`. The result is what one of the handler's
// clauses returns.
pub fn Body.handle(
  edit self,
  handler: HandlerId,
  state: Operand,
  body: FunctionId,
  arguments: [Operand],
) -> ignorable Operand fails BuildError {
  _ = @input(state)
  @pass(arguments, 0)
  @produce(:handle(handler.index, body.index), [state])
}

// Makes a request of the nearest enclosing handler for the effect. The result is the value that the
// handler resumes with.
pub fn Body.perform(edit self, effect: EffectId, arguments: [Operand]) -> ignorable Operand
    fails BuildError {
  [first, ..] = arguments else return @produce(:perform(effect.index), [])
  _ = @input(first)
  @pass(arguments[1..], clause_parameters + 1)
  @produce(:perform(effect.index), [first])
}

// Goes on with paused work, whose request gets `value` and whose handler now has `state`. The
// result is what one of that handler's clauses returns.
pub fn Body.resume(
  edit self,
  continuation: Operand,
  value: Operand,
  state: Operand,
) -> ignorable Operand fails BuildError {
  @produce(:resume, [continuation, value, state])
}

pub fn Body.return_with(edit self, value: Operand) fails BuildError {
  @append(:return_with, [value])
}

// Returns a new label, which can be jumped to both before and after it's placed.
pub fn Body.label(edit self) -> Label {
  @is_placed.push(false)
  @code.label_count += 1
  Label { label: Name { writing: @writing, index: @is_placed.size - 1 } }
}

pub fn Body.place(edit self, label: Label) fails BuildError {
  index = @label_index(label)
  if @is_placed[index] { fail @function.error(:label_placed_twice) }
  @is_placed[index] = true
  @append(:label(index), [])
}

pub fn Body.jump(edit self, label: Label) fails BuildError {
  @append(:jump(@label_index(label)), [])
}

pub fn Body.jump_if(edit self, condition: Condition, label: Label) fails BuildError {
  @branch(condition, true, label)
}

// What `then` writes is run only if the condition holds.
pub fn Body.when<E>(edit self, condition: Condition, then: fn(edit Body) fails BuildError | E)
    fails BuildError | E {
  end = @label()
  @branch(condition, false, end)
  then(edit self)
  @place(end)
}

// What `step` writes is run for as long as the condition holds. Only the test is repeated, and not
// the instructions that computed its operands, so `step` should `set` one of them.
pub fn Body.repeat_while<E>(
  edit self,
  condition: Condition,
  step: fn(edit Body) fails BuildError | E,
) fails BuildError | E {
  @when(condition, (edit body) => {
    start = body.label()
    body.place(start)
    step(edit body)
    body.jump_if(condition, start)
  })
}

internal fn Body.has_unplaced_target(self) -> Bool {
  @code.instructions.any(each => each.action.target() is some(label) and not @is_placed[label])
}

// Jumps if the condition comes out as `wanted`.
fn Body.branch(edit self, condition: Condition, wanted: Bool, label: Label) {
  (tested, operands) = condition.parts()
  @append(:jump_if(if wanted { tested } else { tested.negated() }, @label_index(label)), operands)
}

fn Condition.parts(self) -> (Test, List<Operand>) {
  match self {
    :less(a, b) => (:compare(:less), [a, b])
    :at_most(a, b) => (:compare(:at_most), [a, b])
    :equal(a, b) => (:compare(:equal), [a, b])
    :not_equal(a, b) => (:compare(:not_equal), [a, b])
    :is_number(value) => (:is_a(:number), [value])
    :is_pair(value) => (:is_a(:pair), [value])
    :is_continuation(value) => (:is_a(:continuation), [value])
  }
}

fn Body.produce(edit self, action: Action, operands: [Operand]) -> Operand {
  output = @code.local_count
  @append(action, operands, [output, none])
  @code.local_count += 1
  @operand(output)
}

// A host may carry on after a failure, so a call checks all of its operands before it passes any.
fn Body.pass(edit self, arguments: [Operand], first_parameter: Size) {
  for argument in arguments { _ = @input(argument) }
  for position, argument in arguments { @append(:pass(first_parameter + position), [argument]) }
}

fn Body.append(edit self, action: Action, operands: [Operand], outputs: [Size?; 2] = [none, none]) {
  var instruction = Instruction { action, outputs }
  for position, operand in operands { instruction.inputs[position] = @input(operand) }
  @code.instructions.push(instruction)
}

fn Body.operand(self, local: Size) -> Operand {
  Operand { origin: :local(Name { writing: @writing, index: local }) }
}

fn Body.input(self, operand: Operand) -> Input {
  match operand.origin {
    :literal(value) => :number(Number.of(value) else fail @function.error(:number_out_of_range))
    :local(local) => :local(@own_index(local, @code.local_count))
  }
}

fn Body.label_index(self, label: Label) -> Size { @own_index(label.label, @is_placed.size) }

fn Body.own_index(self, name: Name, count: Size) -> Size {
  if name.writing != @writing or name.index >= count { fail @function.error(:foreign_name) }
  name.index
}

// A plain version of the machine, written from the spec. Its stack is one list, a request copies
// part of that list, and nothing is ever freed. It shares no code with the package.

pub const local_count = 6

pub type Kind = number | pair | continuation
pub type Arithmetic = add | subtract | multiply | divide | remainder
pub type Comparison = less | at_most | greater | equal | not_equal

// `boxed` is a new pair of a local and 0.
pub type Argument = local(Int) | number(Int) | boxed(Int)

// A step's first fields are the locals that it sets. `blend` is (31a + b) % 10,007.
pub type Step =
  | set(Int, Argument)
  | blend(Int, Argument, Argument)
  | compute(Int, Arithmetic, Argument, Argument)
  | pair(Int, Argument, Argument)
  | split(Int, Int, Argument)
  | call(Int, Int, List<Argument>)
  | handle(Int, Int, Int, List<Argument>)  // The handler and the body. The state comes first.
  | perform(Int, Int, List<Argument>)
  | resume(Int, List<Argument>)
  | jump_if_kind(Kind, Argument, Int)
  | jump_if(Comparison, Argument, Argument, Int)
  | jump(Int)
  | return_with(Argument)

// A local that isn't a parameter starts as 0.
pub data Code { parameter_count: Int, steps: List<Step> }

// The numbers are indexes into the script's code.
pub data Handler { clauses: List<Int?>, on_return: Int? }

// The first `function_count` of the code are functions, starting with main, and the rest are
// clauses. There's an argument count for each effect.
pub data Script {
  code: List<Code>,
  function_count: Int,
  argument_counts: List<Int>,
  handlers: List<Handler>,
}

pub type Value = number(Int) | pair(Int) | continuation(Int)
pub type Stop = wrong_kind | overflow | division_by_zero | unhandled | out_of_fuel

// `at` is the next step, and `result` is the local that's waiting for a value, if one is.
data Frame { code: Int, at: Int, locals: List<Value>, result: Int? = none }

type Entry = frame(Frame) | handler(Int, Value)

pub type Model {
  script: Script,
  stack: List<Entry> = [],
  pub readonly pairs: List<(Value, Value)> = [],
  continuations: List<List<Entry>> = [],

  // How many resumptions left their continuation where the program could still get at it.
  pub readonly resumed_while_held: Int = 0,

  // The code that took the last step.
  pub readonly running: Int = 0,

  // The effects that the host takes, what it's keeping, and the request that it has yet to answer.
  hosted: List<Int>,
  pub kept: List<Value> = [],
  pub readonly request: (Int, List<Value>)? = none,
}

pub fn Model.new(script: Script, hosted: [Int] = []) -> Model {
  var model = Model { script, hosted }
  model.start(0, [])
  model
}

pub fn Model.run(edit self, fuel: Int) -> Value fails Stop {
  @go_on(fuel) else panic("the host takes no effect")
}

// Returns the result, or none if the run waits for the host.
pub fn Model.go_on(edit self, fuel: Int) -> Value? fails Stop {
  for _ in 0..fuel {
    some(:frame(frame)) = @stack.pop() else panic("a frame is always on top")
    if @step(frame) is some(result) { return result }
    if @request is not none { return none }
  }

  fail :out_of_fuel
}

pub fn Model.answer(edit self, value: Value) {
  @request = none
  _ = @give(value)
}

// Takes one step of a frame that's been popped. Returns the result if the run is over.
fn Model.step(edit self, take frame: Frame) -> Value? {
  step = copy @script.code[frame.code].steps[frame.at]
  values = step.arguments().map(argument => @evaluate(frame, argument))
  frame.at += 1
  @running = frame.code
  match step {
    :set(to, _) => frame.locals[to] = values[0]
    :blend(to, _, _) => {
      frame.locals[to] = :number((31 * number_in(values[0]) + number_in(values[1])) % 10_007)
    }
    :compute(to, arithmetic, _, _) =>
      frame.locals[to] = :number(compute(arithmetic, values[0], values[1]))
    :pair(to, _, _) => frame.locals[to] = @pair(values[0], values[1])
    :split(first, second, _) => {
      :pair(index) = values[0] else fail Stop.wrong_kind
      frame.locals[first] = @pairs[index].0
      frame.locals[second] = @pairs[index].1
    }
    :jump_if_kind(kind, _, target) => if kind_of(values[0]) == kind { frame.at = target }
    :jump_if(comparison, _, _, target) => if compare(comparison, values[0], values[1]) {
      frame.at = target
    }
    :jump(target) => frame.at = target
    :return_with(_) => return @give(values[0])
    :call(to, _, _) | :handle(to, _, _, _) | :perform(to, _, _) | :resume(to, _) =>
      frame.result = to
  }

  @stack.push(:frame(frame))
  match step {
    :call(_, function, _) => @start(function, values)
    :handle(_, handler, body, _) => {
      @stack.push(:handler(handler, values[0]))
      @start(body, values[1..])
    }
    :perform(_, effect, _) => @perform(effect, values)
    :resume(_, _) => @resume(values[0], values[1], values[2])
    else => {}
  }

  none
}

fn Model.start(edit self, code: Int, arguments: [Value]) {
  var locals = copy arguments
  locals.grow_to(local_count, :number(0))
  @stack.push(:frame(Frame { code, at: 0, locals }))
}

// Passes a value down the stack, and returns it if nothing is there to take it.
fn Model.give(edit self, value: Value) -> Value? {
  while @stack.pop() is some(entry) {
    match entry {
      :frame(waiting) => {
        var frame = Frame { ..waiting, result: none }
        frame.locals[waiting.result else panic("a frame that's below another is waiting")] = value
        @stack.push(:frame(frame))
      }
      :handler(handler, state) => {
        @start(@script.handlers[handler].on_return else continue, [state, value])
      }
    }

    return none
  }

  value
}

fn Model.perform(edit self, effect: Int, arguments: [Value]) {
  for depth in reverse 0..@stack.size {
    :handler(handler, state) = copy @stack[depth] else continue
    clause = @script.handlers[handler].clauses[effect] else continue
    @stack[depth] = :handler(handler, :number(0))
    @continuations.push(@stack.split_off(depth))
    var given: List<Value> = [:continuation(@continuations.size - 1), state]
    given.extend(arguments)
    return @start(clause, given)
  }

  if not @hosted.has(effect) { fail Stop.unhandled }
  @request = (effect, copy arguments)
}

fn Model.resume(edit self, continuation: Value, value: Value, state: Value) {
  :continuation(index) = continuation else fail Stop.wrong_kind
  if @reaches(@held_by(@stack) + @kept + [value, state], continuation) { @resumed_while_held += 1 }

  :handler(handler, _) = copy @continuations[index][0] else panic("it begins with its handler")
  @stack.push(:handler(handler, state))
  @stack.extend(@continuations[index][1..])
  _ = @give(value)
}

fn Model.reaches(self, take pending: List<Value>, wanted: Value) -> Bool {
  var seen = Set<Value>()
  while pending.pop() is some(value) {
    if not seen.add(value) { continue }
    match value {
      :number(_) => {}
      :pair(index) => pending.extend([@pairs[index].0, @pairs[index].1])
      :continuation(index) => pending.append(@held_by(@continuations[index]))
    }
  }

  seen.has(wanted)
}

fn Model.held_by(self, entries: [Entry]) -> List<Value> {
  var held = List<Value>()
  for entry in entries {
    match entry {
      :handler(_, state) => held.push(state)
      :frame(frame) => for local, value in frame.locals {
        if value is :number(_) or frame.result == local { continue }
        if may_read(@script.code[frame.code].steps, frame.at, local) { held.push(value) }
      }
    }
  }

  held
}

// Whether some path from a step reads a local before it sets it.
fn may_read(steps: [Step], from: Int, local: Int) -> Bool {
  var seen = Set<Int>(), pending: List<Int> = [from]
  while pending.pop() is some(at) {
    if not seen.add(at) { continue }
    step = steps[at]
    if step.arguments().any(each => each == :local(local) or each == :boxed(local)) { return true }
    match step {
      :return_with(_) => {}
      :jump(target) => pending.push(target)
      :jump_if_kind(_, _, target) | :jump_if(_, _, _, target) => pending.extend([at + 1, target])
      :split(first, second, _) => if first != local and second != local { pending.push(at + 1) }
      :set(to, _)
        | :blend(to, _, _)
        | :compute(to, _, _, _)
        | :pair(to, _, _)
        | :call(to, _, _)
        | :handle(to, _, _, _)
        | :perform(to, _, _)
        | :resume(to, _) => if to != local { pending.push(at + 1) }
    }
  }

  false
}

pub fn Step.arguments(self) -> List<Argument> {
  match self {
    :jump(_) => []
    :set(_, a) | :split(_, _, a) | :jump_if_kind(_, a, _) | :return_with(a) => [a]
    :blend(_, a, b) | :compute(_, _, a, b) | :pair(_, a, b) | :jump_if(_, a, b, _) => [a, b]
    :call(_, _, list) | :handle(_, _, _, list) | :perform(_, _, list) | :resume(_, list) => list
  }
}

fn Model.evaluate(edit self, frame: Frame, argument: Argument) -> Value {
  match argument {
    :local(local) => frame.locals[local]
    :number(number) => :number(number)
    :boxed(local) => @pair(frame.locals[local], :number(0))
  }
}

pub fn Model.pair(edit self, first: Value, second: Value) -> Value {
  @pairs.push((first, second))
  :pair(@pairs.size - 1)
}

fn compute(arithmetic: Arithmetic, left: Value, right: Value) -> Int {
  if arithmetic is (:divide | :remainder) and right == :number(0) { fail Stop.division_by_zero }
  (a, b) = (i128(number_in(left)), i128(number_in(right)))
  exact = match arithmetic {
    :add => a + b
    :subtract => a - b
    :multiply => a * b
    :divide => a / b
    :remainder => a % b
  }

  if not -(1 << 62) <= exact < 1 << 62 { fail Stop.overflow }
  Int(exact)
}

fn compare(comparison: Comparison, left: Value, right: Value) -> Bool {
  (a, b) = (number_in(left), number_in(right))
  match comparison {
    :less => a < b
    :at_most => a <= b
    :greater => a > b
    :equal => a == b
    :not_equal => a != b
  }
}

fn number_in(value: Value) -> Int {
  :number(number) = value else fail Stop.wrong_kind
  number
}

fn kind_of(value: Value) -> Kind {
  match value {
    :number(_) => :number
    :pair(_) => :pair
    :continuation(_) => :continuation
  }
}

test "the model resumes twice, and knows that only the first leaves a holder" {
  main = [Step.handle(0, 0, 1, [:number(0)]), :return_with(:local(0))]
  body = [Step.perform(0, 0, [:number(5)]), :return_with(:local(0))]
  clause = [
    Step.resume(3, [:local(0), :local(2), :number(0)]),
    :resume(4, [:local(0), :number(2), :number(0)]),
    :blend(3, :local(3), :local(4)),
    :return_with(:local(3)),
  ]

  var model = Model(Script {
    code: [
      Code { parameter_count: 0, steps: main },
      Code { parameter_count: 0, steps: body },
      Code { parameter_count: 3, steps: clause },
    ],
    function_count: 2,
    argument_counts: [1],
    handlers: [Handler { clauses: [2], on_return: none }],
  })

  expect model.run(100) == :number(31 * 5 + 2) and model.resumed_while_held == 1
}

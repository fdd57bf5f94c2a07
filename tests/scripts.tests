// Makes random programs for the model. Most steps are guarded by a test of their value's kind, so
// that few programs stop at a fault.

import random { Rng }
import ./model { Argument, Code, Handler, Kind, Script, Step }

const function_count = 6
const handler_count = 4

// How many arguments each effect has.
const argument_counts: List<Int> = [0, 1, 2, 3]

// These two locals are always numbers, and the four below them can be anything.
const digest = 4
const counter = 5

// Main runs function 1 under a last handler, which takes every effect. It blends what it's asked
// into its state, so the result depends on which requests reached it, and in what order.
pub fn random_script(seed: u64) -> Script {
  var rng = random.new(seed)
  main = [
    Step.handle(0, handler_count, 1, [:number(0), :number(1), :number(2)]),
    :return_with(:local(0)),
  ]
  var code: List<Code> = [Code { parameter_count: 0, steps: main }], handlers = List<Handler>()
  for function in 1..function_count { code.push(random_code(edit rng, none, function + 1)) }
  for _ in 0..handler_count {
    clauses = argument_counts.map(count => maybe_clause(edit rng, edit code, count))
    handlers.push(Handler { clauses, on_return: maybe_clause(edit rng, edit code, none) })
  }

  record = [
    Step.jump_if_kind(:pair, :local(2), 3),
    :jump_if_kind(:continuation, :local(2), 3),
    :blend(1, :local(1), :local(2)),
    :resume(0, [:local(0), :local(1), :local(1)]),
    :return_with(:local(0)),
  ]

  var clauses = List<Int?>()
  for count in argument_counts {
    clauses.push(code.size)
    code.push(Code { parameter_count: 2 + count, steps: record })
  }

  code.push(Code {
    parameter_count: 2,
    steps: [:pair(0, :local(0), :local(1)), :return_with(:local(0))],
  })

  handlers.push(Handler { clauses, on_return: code.size - 1 })
  Script { code, function_count, argument_counts, handlers }
}

// A random script with some of its steps turned into jumps to anywhere, and perhaps an effect that
// the last handler doesn't take. It may skip its guards, and so stop at a fault.
pub fn careless_script(seed: u64) -> Script {
  var script = random_script(seed), rng = random.new(~seed)
  for edit code in script.code[1..] {
    size = code.steps.size
    for edit step in code.steps[..size - 1] {
      if not rng.chance(0.05) { continue }
      step = :jump_if_kind(Kind.all[rng.below(3)], :local(rng.below(4)), rng.below(size))
    }
  }

  if rng.chance(0.2) {
    script.handlers[handler_count].clauses[rng.below(argument_counts.size)] = none
  }

  script
}

// A random script whose clauses each start with a request for one more effect. Only the last
// handler takes that, and it resumes twice if its state is even.
pub fn searching_script(seed: u64) -> Script {
  var script = random_script(seed)
  for edit handler in script.handlers[..handler_count] {
    for clause in handler.clauses {
      script.code[clause else continue].steps[0] = :perform(digest, argument_counts.size, [])
    }

    handler.clauses.push(none)
  }

  script.argument_counts.push(0)
  script.handlers[handler_count].clauses.push(script.code.size)
  script.code.push(Code {
    parameter_count: 2,
    steps: [
      :compute(2, :remainder, :local(1), :number(2)),
      :compute(1, :add, :local(1), :number(1)),
      :jump_if(:not_equal, :local(2), :number(0), 7),
      :resume(2, [:local(0), :number(1), :local(1)]),
      :resume(3, [:local(0), :number(3000), :local(1)]),
      :pair(0, :local(2), :local(3)),
      :return_with(:local(0)),
      :resume(0, [:local(0), :local(1), :local(1)]),
      :return_with(:local(0)),
    ],
  })

  script
}

// Takes the clauses for requests away from a script's last handler, so that those reach the host.
pub fn leave_to_host(edit script: Script) {
  for edit clause in script.handlers[script.handlers.size - 1].clauses { clause = none }
}

fn maybe_clause(edit rng: Rng, edit code: List<Code>, argument_count: Int?) -> Int? {
  if rng.chance(0.4) { return none }

  // A clause that calls anything multiplies the work, so few do, and they call only the last
  // function.
  first_callee = if rng.chance(0.3) { function_count - 1 } else { function_count }
  code.push(random_code(edit rng, argument_count, first_callee))
  code.size - 1
}

// A function calls only those from `first_callee` on. `keeps_continuation` says that local 0 is a
// clause's continuation and is never set.
type Writer { rng: Rng, first_callee: Int, keeps_continuation: Bool, steps: List<Step> = [] }

// All code has two parameters, and a clause for a request has that request's arguments too.
fn random_code(edit rng: Rng, argument_count: Int?, first_callee: Int) -> Code {
  keeps_continuation = argument_count is not none and rng.chance(0.9)
  var writer = Writer { rng: random.new(rng.next()), first_callee, keeps_continuation }
  writer.steps.push(:set(digest, :number(rng.below(100))))
  if argument_count is none and rng.chance(0.5) { writer.resume_parameter() }
  writer.block(0)
  writer.ending()
  Code { parameter_count: 2 + (argument_count else 0), steps: writer.steps }
}

fn Writer.block(edit self, depth: Int) {
  size = if @keeps_continuation or depth > 0 { @rng.below(4) } else { 1 + @rng.below(5) }
  for _ in 0..size { @statement(depth) }
}

fn Writer.statement(edit self, depth: Int) {
  (to, from) = (@target(), @rng.below(4))
  match @rng.below(16) {
    0 => @add(:set(to, @argument()))
    1 => @add(:pair(to, @argument(), @argument()))
    2 => @guarded(:pair, from, :split(to, @target(), :local(from)))
    3 | 4 => @guarded(:continuation, from, :resume(to, [:local(from), @argument(), @argument()]))
    5 | 6 if depth < 2 => @branch(depth)
    7 if depth == 0 => @repeat()
    8 | 9 if @first_callee < function_count => @hand_over(to)
    else => @add(@control(to))
  }

  if @rng.chance(0.6) {
    @guarded(:number, to, :blend(digest, :local(digest), :local(to)))
  }
}

fn Writer.branch(edit self, depth: Int) {
  start = @steps.size
  @add(:jump(0))
  @block(depth + 1)
  if @rng.chance(0.4) { @ending() }
  @steps[start] = if @rng.chance(0.5) {
    :jump_if(:less, :local(digest), :number(@rng.choice([50, 2000]) else 0), @steps.size)
  } else {
    :jump_if_kind(Kind.all[@rng.below(3)], :local(@target()), @steps.size)
  }
}

fn Writer.repeat(edit self) {
  @add(:set(counter, :number(0)))
  start = @steps.size
  @block(1)
  @add(:blend(counter, :local(counter), :number(1)))
  @add(:jump_if(:less, :local(counter), :number(100), start))
}

// Handles one body, and passes its result to another under a different handler. With
// `resume_parameter`, and clauses that return their continuations, that moves paused work about.
fn Writer.hand_over(edit self, to: Int) {
  for _ in 0..2 {
    callee = @rng.between(@first_callee, function_count - 1)
    @add(:handle(to, @rng.below(handler_count), callee, [:local(digest), :local(to), @argument()]))
  }
}

fn Writer.resume_parameter(edit self) {
  @guarded(:continuation, 0, :resume(0, [:local(0), :local(digest), :local(1)]))
}

fn Writer.ending(edit self) {
  if @keeps_continuation and @rng.chance(0.25) { return @add(:return_with(:local(0))) }
  if @rng.chance(0.4) { return @add(:return_with(@argument())) }
  to = @target()
  if @keeps_continuation and @rng.chance(0.8) {
    @add(@own_resume(to))
  } else if @rng.chance(0.5) {
    from = @rng.below(4)
    @guarded(:continuation, from, :resume(to, [:local(from), @argument(), @argument()]))
  } else {
    @add(@control(to))
  }

  @add(:return_with(:local(to)))
}

// A call, a handle, a request or a resumption.
fn Writer.control(edit self, to: Int) -> Step {
  if @keeps_continuation and @rng.chance(0.4) { return @own_resume(to) }
  if @first_callee == function_count or @rng.chance(0.4) {
    effect = @rng.below(argument_counts.size)
    return :perform(to, effect, List.filled_by(argument_counts[effect], _ => @argument()))
  }

  callee = min(@first_callee + @rng.below(2), function_count - 1)
  if @rng.chance(0.3) { return :call(to, callee, [@argument(), @argument()]) }
  :handle(to, @rng.below(handler_count), callee, [@argument(), @argument(), @argument()])
}

fn Writer.own_resume(edit self, to: Int) -> Step {
  :resume(to, [:local(0), @argument(), @argument()])
}

fn Writer.guarded(edit self, kind: Kind, local: Int, step: Step) {
  start = @steps.size
  @steps.extend([:jump_if_kind(kind, :local(local), start + 2), :jump(start + 3), step])
}

fn Writer.argument(edit self) -> Argument {
  match @rng.below(10) {
    0 => :number(@rng.below(100))
    1 => :boxed(@rng.below(4))
    2..=4 => :local(digest)
    5 => :local(0)
    else => :local(@target())
  }
}

fn Writer.target(edit self) -> Int {
  if @keeps_continuation { 1 + @rng.below(3) } else { @rng.below(4) }
}

fn Writer.add(edit self, step: Step) { @steps.push(step) }

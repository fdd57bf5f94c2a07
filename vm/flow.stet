// Works out where control can go in a function, and which locals will still be read at each point.
//
// A local holds its value only for as long as it's live. After that its slot is never looked at, so
// the count of a value's holders is exactly the number of places that may still use it.

import ./source { BuildError, Function, Instruction }

pub type Flow {
  // The instructions that can be reached.
  pub readonly instructions: List<Instruction>,
  pub readonly label_positions: List<Size?>,

  // For each instruction, the locals that some path from there reads before it sets them, in order.
  pub readonly live: List<List<Size>> = [],

  // The live locals that aren't known to be numbers, and so may hold a pair or a continuation.
  pub readonly holding: List<List<Size>> = [],
}

pub fn Flow.new(function: Function) -> Flow fails BuildError {
  if function.instructions.is_empty() { fail function.error(:never_defined) }
  instructions = without_needless_sets(reachable(function), function.local_count)
  var flow = Flow {
    instructions,
    label_positions: label_positions(instructions, function.label_count),
  }

  flow.live = flow.find_live(function.local_count)
  if flow.live[0].any(local => local >= function.parameter_count) {
    fail function.error(:unset_local)
  }

  flow.holding = flow.find_holding(function)
  flow
}

pub fn Flow.is_live(self, at: Size, local: Size) -> Bool { holds(@live[at], local) }

pub fn Flow.is_holding(self, at: Size, local: Size) -> Bool { holds(@holding[at], local) }

// Whether the value that a local has before an instruction may be read after it.
pub fn Flow.outlives(self, at: Size, local: Size) -> Bool {
  not @instructions[at].writes(local) and @successors(at).any(next => @is_live(next, local))
}

// The locals that stop holding a value on the way from an instruction to one that follows it. That
// leaves out an input which the instruction takes.
pub fn Flow.dropped(self, at: Size, next: Size) -> List<Size> {
  instruction = @instructions[at]
  candidates = if instruction.action is :jump_if(_, _) {
    @holding[at].filter(local => not instruction.checks_number(local))
  } else {
    instruction.outputs
      .filter_map(local => local)
      .filter(_ => not instruction.outputs_only_numbers())
  }

  candidates.filter(local => not @is_live(next, local))
}

// Whether all that's left after an instruction is to return its result.
pub fn Flow.is_tail(self, at: Size) -> Bool {
  var result_local = @instructions[at].output(), next = at + 1

  // A longer path would be a loop.
  for _ in 0..@instructions.size {
    Instruction { action, inputs, .. } = @instructions[next]
    match action {
      :label(_) | :jump(_) => {}
      :set if inputs[0] == :local(result_local) => result_local = @instructions[next].output()
      :return_with => return inputs[0] == :local(result_local)
      else => return false
    }

    next = @successors(next)[0]
  }

  false
}

pub fn Flow.successors(self, at: Size) -> List<Size> {
  successors(@instructions, @label_positions, at)
}

pub fn Flow.position_of(self, label: Size) -> Size { position_of(@label_positions, label) }

pub fn Flow.predecessors(self) -> List<List<Size>> {
  var before = List.filled(@instructions.size, List<Size>())
  for at in 0..@instructions.size {
    for next in @successors(at) { before[next].push(at) }
  }

  before
}

// Walks back from each read of a local to the instructions that set it. Taking one local at a time
// keeps the work in proportion to the answer, however many short-lived locals there are.
fn Flow.find_live(self, local_count: Size) -> List<List<Size>> {
  var readers = List.filled(local_count, List<Size>())
  for at, instruction in @instructions { instruction.each_read(local => readers[local].push(at)) }

  before = @predecessors()
  var live = List.filled(@instructions.size, List<Size>())
  for local in 0..local_count {
    var pending = readers[local].take()
    while pending.pop() is some(at) {
      if live[at].last() == local { continue }
      live[at].push(local)
      for previous in before[at] {
        if not @instructions[previous].writes(local) { pending.push(previous) }
      }
    }
  }

  live
}

// Walks forward from each place where a local may be given something other than a number.
fn Flow.find_holding(self, function: Function) -> List<List<Size>> {
  var starts = List.filled(function.local_count, List<Size>())
  for parameter in 0..function.parameter_count { starts[parameter].push(0) }
  for at, instruction in @instructions {
    if instruction.outputs_only_numbers() { continue }
    instruction.each_written(local => starts[local].push(at + 1))
  }

  var holding = List.filled(@instructions.size, List<Size>())
  for local in 0..function.local_count {
    var pending = starts[local].take()
    while pending.pop() is some(at) {
      if holding[at].last() == local or not @is_live(at, local) { continue }
      holding[at].push(local)
      instruction = @instructions[at]
      if not instruction.writes(local) and not instruction.checks_number(local) {
        pending.append(@successors(at))
      }
    }
  }

  holding
}

fn reachable(function: Function) -> List<Instruction> {
  instructions = function.instructions
  labels = label_positions(instructions, function.label_count)
  var is_reached = List.filled(instructions.size, false)
  var pending: List<Size> = [0]
  while pending.pop() is some(at) {
    if at == instructions.size { fail function.error(:missing_return) }
    if not replace(edit is_reached[at], true) {
      pending.append(successors(instructions, labels, at))
    }
  }

  var kept = List<Instruction>()
  for at, instruction in instructions {
    if is_reached[at] { kept.push(instruction) }
  }

  kept
}

// Turns `t = a + b; x = t` into `x = a + b`, where nothing else mentions t.
fn without_needless_sets(
  take instructions: List<Instruction>,
  local_count: Size,
) -> List<Instruction> {
  var mentions = List.filled(local_count, 0)
  for instruction in instructions {
    instruction.each_read(local => { mentions[local] += 1 })
    instruction.each_written(local => { mentions[local] += 1 })
  }

  var kept = List<Instruction>()
  for instruction in take instructions {
    if instruction.action is :set
        and instruction.inputs[0] is :local(temporary)
        and mentions[temporary] == 2
        and kept.last() is some(last)
        and last.outputs[0] == temporary
        and last.outputs[1] is none {
      kept[kept.size - 1].outputs = instruction.outputs
    } else {
      kept.push(instruction)
    }
  }

  kept
}

fn label_positions(instructions: [Instruction], label_count: Size) -> List<Size?> {
  var positions = List<Size?>.filled(label_count, none)
  for at, instruction in instructions {
    if instruction.action is :label(label) { positions[label] = at }
  }

  positions
}

fn successors(instructions: [Instruction], labels: [Size?], at: Size) -> List<Size> {
  action = instructions[at].action
  var next = List<Size>()
  if action.falls_through() { next.push(at + 1) }
  if action.target() is some(label) { next.push(position_of(labels, label)) }
  next
}

fn position_of(labels: [Size?], label: Size) -> Size {
  labels[label] else panic("the builder refuses a jump to a label that's never placed")
}

fn holds(sorted: [Size], local: Size) -> Bool {
  sorted.get(sorted.partition_point(each => each < local)) == local
}

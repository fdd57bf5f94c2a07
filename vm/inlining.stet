// Replaces calls of small functions with their code.
//
// That saves the calls, and lets a clause that resumes through a helper answer in place.

import ./carriers
import ./flow { Flow }
import ./source { Code, Input, Instruction }

// A function may double in size. One that's likely to run often may grow by this much more.
const hot_allowance = 160

// How deep inlined calls may nest.
const most_rounds = 6

// How many helpers may be inlined for each one that a clause calls itself, and how deep they may
// nest. Helpers that each call several others could otherwise make it exponentially longer.
const most_helpers = 16

// Turns a function's tail calls of itself into jumps to its start. Returns whether there were any.
pub fn make_loops(edit code: Code, flow: Flow, function: Size) -> Bool {
  var tail_calls = List<Size>()
  for index, block in flow.blocks {
    for at in block.start..block.end {
      if code.instructions[at].action == :call(function) and flow.is_tail(code, index, at) {
        tail_calls.push(at)
      }
    }
  }

  if tail_calls.is_empty() { return false }

  // The arguments are all read before any parameter is set, so they go by way of new locals.
  (start, count) = (code.label_count, code.parameter_count)
  var written: List<Instruction> = [Instruction { action: :label(start) }], copied: Size = 0
  for at in tail_calls {
    written.extend(code.instructions[copied..at - count])
    first = code.add_locals(count)
    for position in 0..count {
      written.push(set(first + position, code.instructions[at - count + position].inputs[0]))
    }

    for position in 0..count { written.push(set(position, :local(first + position))) }
    written.push(Instruction { action: :jump(start) })
    copied = at + 1
  }

  written.extend(code.instructions[copied..])
  code.instructions = written
  code.label_count += 1
  true
}

// `code_of` returns a callee's code, if it may be inlined. Returns whether any call was.
pub fn inline_calls(edit code: Code, is_hot: Bool, code_of: fn(Size) -> Code?) -> Bool {
  most_size = 2 * code.instructions.size + if is_hot { hot_allowance } else { 0 }
  for round in 0..most_rounds {
    if not inline_once(edit code, find_calls(code, _ => true), most_size, code_of) {
      return round > 0
    }
  }

  true
}

// The same for a clause's *helpers*, which are the callees that it passes its continuation to. The
// clause can't answer in place without them, so they don't compete with its other calls for room.
pub fn inline_helpers(edit code: Code, code_of: fn(Size) -> Code?) -> Bool {
  var calls = find_helper_calls(code), allowance = most_helpers * calls.size
  for round in 0..most_helpers {
    has_inlined = inline_once(edit code, calls, Int.max_value(), function => {
      if allowance == 0 { return none }
      callee = try code_of(function)
      allowance -= 1
      callee
    })

    if not has_inlined { return round > 0 }
    calls = find_helper_calls(code)
  }

  true
}

fn find_helper_calls(code: Code) -> List<Size> {
  locals = carriers.of_continuation(code)
  find_calls(
    code,
    passes => passes.any(pass => pass.inputs[0] is :local(local) and locals.has(local)),
  )
}

// The positions of the calls whose `pass` instructions meet a test.
fn find_calls(code: Code, is_wanted: fn([Instruction]) -> Bool) -> List<Size> {
  var calls = List<Size>(), first_pass: Size = 0
  for at, instruction in code.instructions {
    if instruction.action is :call(_) and is_wanted(code.instructions[first_pass..at]) {
      calls.push(at)
    }

    if instruction.action is not :pass(_) { first_pass = at + 1 }
  }

  calls
}

fn inline_once(edit code: Code, calls: [Size], most_size: Int, code_of: fn(Size) -> Code?) -> Bool {
  var written = List<Instruction>(), copied: Size = 0
  for at in calls {
    :call(function) = code.instructions[at].action else panic("there's a call there")
    callee = code_of(function) else continue
    if written.size + code.instructions.size - copied + callee.instructions.size > most_size {
      break
    }

    first_pass = at - callee.parameter_count
    written.extend(code.instructions[copied..first_pass])
    arguments = code.instructions[first_pass..at].map(pass => pass.inputs[0])
    output = code.instructions[at].output()
    splice(edit written, edit code, function, callee, arguments, output)
    copied = at + 1
  }

  if copied == 0 { return false }
  written.extend(code.instructions[copied..])
  code.instructions = written
  true
}

// Writes a callee's instructions, with new locals and labels from `code`.
fn splice(
  edit written: List<Instruction>,
  edit code: Code,
  function: Size,
  callee: Code,
  arguments: [Input],
  output: Size,
) {
  (first_local, first_label) = (code.add_locals(callee.local_count), code.label_count)
  end = first_label + callee.label_count
  code.label_count = end + 1

  // A parameter that's never set just stands for its argument.
  var inputs = List<Input>.filled_by(callee.local_count, local => :local(first_local + local))
  for position, argument in arguments {
    if callee.instructions.any(each => each.writes(position)) {
      written.push(set(first_local + position, argument))
    } else {
      inputs[position] = argument
    }
  }

  for original in callee.instructions {
    var instruction = Instruction { ..original, origin: function }
    instruction.rename(local => first_local + local)
    for position, input in original.inputs {
      if input is :local(local) { instruction.inputs[position] = inputs[local] }
    }

    match edit instruction.action {
      :label(label) | :jump(label) | :jump_if(_, label) => label += first_label
      :return_with => {
        written.extend([set(output, instruction.inputs[0]), Instruction { action: :jump(end) }])
        continue
      }
      else => {}
    }

    written.push(instruction)
  }

  written.push(Instruction { action: :label(end) })
}

fn set(local: Size, input: Input) -> Instruction {
  Instruction { action: :set, inputs: [input, :unused, :unused], outputs: [local, none] }
}

// Replaces calls of small functions with their code.
//
// That saves the calls, and lets a clause that resumes through a helper answer in place.

import ./carriers
import ./flow { Flow }
import ./source { Code, Input, Instruction }

// Which of a function's calls to inline, and how deep those may nest. A clause's *helpers* are the
// callees that it passes its continuation to. It can't answer in place without them, so they don't
// compete with its other calls for room. A function is *hot* if it's likely to run often.
pub table Calls | deepest: Int {
  to_helpers    | 16
  in_hot_code   | 6
  in_cold_code  | 6
}

// How long the function may become, or how many more calls may be inlined.
type Budget = instructions(Int) | calls(Int)

// A function may double in size, and a hot one may grow by this much more.
const hot_allowance = 160

// How many helpers may be inlined for each one that a clause calls itself. Helpers that each call
// several others could otherwise make it exponentially longer.
const helpers_per_call = 16

// Turns a function's tail calls of itself into jumps to its start. Returns whether there were any.
pub fn make_loops(edit code: Code, flow: Flow, function: Size) -> Bool {
  var tail_calls = List<Size>()
  for index, block in flow.blocks {
    for at in block.start..block.end {
      if code.instructions[at].action == :call(function) and flow.is_tail(code, index, at) {
        tail_calls.push(at)
      }
    }
  }

  if tail_calls.is_empty() { return false }

  // The arguments are all read before any parameter is set, so they go by way of new locals.
  (start, count) = (code.label_count, code.parameter_count)
  var written: List<Instruction> = [Instruction { action: :label(start) }], copied: Size = 0
  for at in tail_calls {
    written.extend(code.instructions[copied..at - count])
    first = code.add_locals(count)
    for position in 0..count {
      written.push(set(first + position, code.instructions[at - count + position].inputs[0]))
    }

    for position in 0..count { written.push(set(position, :local(first + position))) }
    written.push(Instruction { action: :jump(start) })
    copied = at + 1
  }

  written.extend(code.instructions[copied..])
  code.instructions = written
  code.label_count += 1
  true
}

// `code_of` returns a callee's code, if it may be inlined. Returns whether any call was.
pub fn inline_calls(edit code: Code, wanted: Calls, code_of: fn(Size) -> Code?) -> Bool {
  var calls = wanted.find_in(code), budget = wanted.budget(code, calls.size)
  for depth in 0..wanted.deepest {
    if depth > 0 { calls = wanted.find_in(code) }
    if not inline_once(edit code, calls, edit budget, code_of) { return depth > 0 }
  }

  true
}

fn Calls.budget(self, code: Code, call_count: Size) -> Budget {
  match self {
    :to_helpers => :calls(helpers_per_call * call_count)
    :in_hot_code => :instructions(2 * code.instructions.size + hot_allowance)
    :in_cold_code => :instructions(2 * code.instructions.size)
  }
}

// Pays for inlining a call, which would leave `new_size` instructions. Returns false if it can't.
fn Budget.spend(edit self, new_size: Int) -> Bool {
  match edit self {
    :instructions(most) => new_size <= most
    :calls(0) => false
    :calls(left) => {
      left -= 1
      true
    }
  }
}

fn Calls.find_in(self, code: Code) -> List<Size> {
  if self is not :to_helpers { return find_calls(code, _ => true) }
  locals = carriers.of_continuation(code)
  find_calls(code, passes => {
    passes.any(pass => pass.inputs[0] is :local(local) and locals.has(local))
  })
}

// The positions of the calls whose `pass` instructions meet a test.
fn find_calls(code: Code, is_wanted: fn([Instruction]) -> Bool) -> List<Size> {
  var calls = List<Size>(), first_pass: Size = 0
  for at, instruction in code.instructions {
    if instruction.action is :call(_) and is_wanted(code.instructions[first_pass..at]) {
      calls.push(at)
    }

    if instruction.action is not :pass(_) { first_pass = at + 1 }
  }

  calls
}

fn inline_once(
  edit code: Code,
  calls: [Size],
  edit budget: Budget,
  code_of: fn(Size) -> Code?,
) -> Bool {
  var written = List<Instruction>(), copied: Size = 0
  for at in calls {
    :call(function) = code.instructions[at].action else panic("there's a call there")
    callee = code_of(function) else continue
    new_size = written.size + code.instructions.size - copied + callee.instructions.size
    if not budget.spend(new_size) { break }
    first_pass = at - callee.parameter_count
    written.extend(code.instructions[copied..first_pass])
    arguments = code.instructions[first_pass..at].map(pass => pass.inputs[0])
    output = code.instructions[at].output()
    splice(edit written, edit code, function, callee, arguments, output)
    copied = at + 1
  }

  if copied == 0 { return false }
  written.extend(code.instructions[copied..])
  code.instructions = written
  true
}

// Writes a callee's instructions, with new locals and labels from `code`.
fn splice(
  edit written: List<Instruction>,
  edit code: Code,
  function: Size,
  callee: Code,
  arguments: [Input],
  output: Size,
) {
  (first_local, first_label) = (code.add_locals(callee.local_count), code.label_count)
  end = first_label + callee.label_count
  code.label_count = end + 1

  // A parameter that's never set just stands for its argument.
  var inputs = List<Input>.filled_by(callee.local_count, local => :local(first_local + local))
  for position, argument in arguments {
    if callee.instructions.any(each => each.writes(position)) {
      written.push(set(first_local + position, argument))
    } else {
      inputs[position] = argument
    }
  }

  for original in callee.instructions {
    var instruction = Instruction { ..original, origin: function }
    instruction.rename(local => first_local + local)
    for position, input in original.inputs {
      if input is :local(local) { instruction.inputs[position] = inputs[local] }
    }

    match edit instruction.action {
      :label(label) | :jump(label) | :jump_if(_, label) => label += first_label
      :return_with => {
        written.extend([set(output, instruction.inputs[0]), Instruction { action: :jump(end) }])
        continue
      }
      else => {}
    }

    written.push(instruction)
  }

  written.push(Instruction { action: :label(end) })
}

fn set(local: Size, input: Input) -> Instruction {
  Instruction { action: :set, inputs: [input, :unused, :unused], outputs: [local, none] }
}

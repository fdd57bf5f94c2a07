// Finds the part of a clause that can run in place, on top of the requester's stack like a callee.
//
// A clause *answers* if it ends by resuming its own continuation. Until it does anything else with
// the continuation, it makes no difference whether that has been cut off the stack. So the cut is
// put off for as long as the clause may still answer, and an answer is then just a return.

import ./flow { Flow }

// A clause's first parameter.
pub const continuation = 0

pub fn is_answer(flow: Flow, at: Size) -> Bool {
  instruction = flow.instructions[at]
  instruction.action is :resume
    and instruction.inputs[0] == :local(continuation)
    and not instruction.inputs[1..].has(:local(continuation))
    and flow.is_tail(at)
}

// For each instruction of a clause, whether some path from there answers without first using the
// continuation in another way.
pub fn find_in_place(flow: Flow) -> List<Bool> {
  var pending = List<Size>()
  for at in 0..flow.instructions.size {
    if is_answer(flow, at) { pending.push(at) }
  }

  before = flow.predecessors()
  var in_place = List.filled(flow.instructions.size, false)
  while pending.pop() is some(at) {
    if replace(edit in_place[at], true) { continue }
    for previous in before[at] {
      instruction = flow.instructions[previous]
      if instruction.reads(continuation) or instruction.writes(continuation) { continue }

      pending.push(previous)
    }
  }

  in_place
}

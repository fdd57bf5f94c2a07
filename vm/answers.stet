// Finds the part of a clause that can run in place, on top of the requester's stack like a callee.
//
// A clause *answers* if it ends by resuming its own continuation. Until it does anything else with
// the continuation, it makes no difference whether that has been cut off the stack. So the cut is
// put off for as long as the clause may still answer, and an answer is then just a return. If the
// clause is itself paused before then, the machine may have to make the cut (see
// memory/detaching.stet).

import ./flow { Flow }
import ./source { Code, Input }

// A clause's first parameter.
pub const continuation = 0

pub fn is_answer(code: Code, flow: Flow, block: Size, at: Size) -> Bool {
  instruction = code.instructions[at]
  instruction.action is :resume
    and instruction.inputs[0] == :local(continuation)
    and not instruction.inputs[1..].has(:local(continuation))
    and flow.is_tail(code, block, at)
}

// If a clause answers with the result of a request, and does nothing else in between, returns the
// state that it resumes with. The answer can then go straight to the first requester.
pub fn forwarded_state(code: Code, flow: Flow, block: Size, at: Size) -> Input? {
  (next_block, next) = try flow.after(code, block, at)
  answer = code.instructions[at].output()
  [_, value, state] = code.instructions[next].inputs
  if value != :local(answer) or state == :local(answer) { return none }
  if is_answer(code, flow, next_block, next) { state } else { none }
}

// For each block of a clause, whether some path from its start answers without first using the
// continuation in another way.
pub fn find_in_place(code: Code, flow: Flow) -> List<Bool> {
  var pending = List<Size>(), is_untouched = List<Bool>()
  for index, block in flow.blocks {
    first_use = code.instructions[block.start..block.end].find_where(instruction => {
      instruction.reads(continuation) or instruction.writes(continuation)
    })

    is_untouched.push(first_use is none)
    if first_use is some(offset) and is_answer(code, flow, index, block.start + offset) {
      pending.push(index)
    }
  }

  var in_place = List.filled(flow.blocks.size, false)
  while pending.pop() is some(block) {
    if replace(edit in_place[block], true) { continue }
    for previous in flow.predecessors.get(block) {
      if is_untouched[previous] { pending.push(previous) }
    }
  }

  in_place
}

// Checks a function's code, and rewrites it to do the same with fewer instructions.

import ./copies
import ./flow { Flow }
import ./jumps
import ./packing
import ./source { BuildError, Code, Function }

pub data Analyzed { code: Code, flow: Flow }

// Each pass can make work for the others, but a few rounds get nearly all that there is.
const most_rounds = 4

pub fn simplified(function: Function) -> Analyzed fails BuildError {
  var analyzed = checked(function)
  for _ in 0..most_rounds {
    analyzed.straighten()
    if not copies.drop_copies(edit analyzed.code, analyzed.flow) { break }
    analyzed.flow = Flow(analyzed.code)
  }

  analyzed
}

fn Analyzed.straighten(edit self) {
  if not @code.instructions.any(each => each.action is :jump(_)) { return }
  jumps.thread(edit @code)
  _ = drop_unreachable(edit @code)
  jumps.tidy(edit @code)
  drop_needless_sets(edit @code)
  @flow = Flow(@code)
}

// Returns the code that can be reached, unless the function is malformed.
pub fn checked(function: Function) -> Analyzed fails BuildError {
  if function.packed.is_empty() { fail function.error(:never_defined) }
  var code = packing.unpack(function.packed)
  if not drop_unreachable(edit code) { fail function.error(:missing_return) }
  drop_needless_sets(edit code)
  flow = Flow(code)
  if flow.live.get(0).any(local => local >= code.parameter_count) {
    fail function.error(:unset_local)
  }

  Analyzed { code, flow }
}

// Returns false if some path reaches the end of the code.
fn drop_unreachable(edit code: Code) -> Bool {
  positions = code.label_positions()
  var is_reached = List.filled(code.instructions.size, false), pending: List<Size> = [0]
  while pending.pop() is some(start) {
    for at in start..=is_reached.size {
      if at == is_reached.size { return false }
      if replace(edit is_reached[at], true) { break }
      action = code.instructions[at].action
      if action.target() is some(label) { pending.push(positions[label]) }
      if not action.falls_through() { break }
    }
  }

  code.keep_where(at => is_reached[at])
  true
}

// Turns `t = a + b; x = t` into `x = a + b`, where nothing else mentions t.
fn drop_needless_sets(edit code: Code) {
  var mentions = List.filled(code.local_count, 0)
  for instruction in code.instructions {
    instruction.each_read(local => { mentions[local] += 1 })
    instruction.each_written(local => { mentions[local] += 1 })
  }

  var is_needed = List.filled(code.instructions.size, true)
  for at in reverse 1..code.instructions.size {
    instruction = code.instructions[at]
    if instruction.action is :set
        and instruction.inputs[0] is :local(temporary)
        and mentions[temporary] == 2
        and code.instructions[at - 1].outputs == [some(temporary), none] {
      code.instructions[at - 1].outputs = instruction.outputs
      is_needed[at] = false
    }
  }

  code.keep_where(at => is_needed[at])
}

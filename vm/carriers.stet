// Finds the *carriers* of a value, which are the locals that `set` instructions may copy it to.

import ./answers
import ./groups { Groups, Member }
import ./source { Code }

// Some locals, and then each other one that their values may be copied to, whatever the order of
// the instructions.
pub fn of(code: Code, take locals: List<Size>) -> Set<Size> {
  var sets = List<Member>()
  for instruction in code.instructions {
    if instruction.action is :set and instruction.inputs[0] is :local(from) {
      sets.push(Member { group: from, item: instruction.output() })
    }
  }

  copies = Groups(code.local_count, sets)
  var found = Set.of(locals), done = 0
  while done < locals.size {
    for to in copies.get(locals[done]) {
      if found.add(to) { locals.push(to) }
    }

    done += 1
  }

  found
}

// Those of a clause's own continuation.
pub fn of_continuation(code: Code) -> Set<Size> { of(code, [answers.continuation]) }

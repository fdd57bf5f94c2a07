// Finds the live locals that aren't known to be numbers, and so may hold a pair or a continuation.
// Only those have to be counted as holders.

import ./flow { Flow, Usage }
import ./source { Code, Instruction }

// It's moved through a block an instruction at a time.
pub type Holding {
  // For each block's live locals in turn, whether that one may be holding as the block starts.
  at_starts: List<Bool>,

  // The locals that may be holding now, and where each local is among them, or -1.
  pub readonly locals: List<Size> = [],
  places: List<Int>,
}

pub fn Holding.new(code: Code, flow: Flow) -> Holding {
  var holding = Holding {
    at_starts: List.filled(flow.live.offset(flow.blocks.size), false),
    places: List.filled(code.local_count, -1),
  }

  holding.at_starts[..flow.live.offset(1)].fill(true)
  var pending = Deque<Size>(), is_pending = List.filled(flow.blocks.size, true)
  for index in 0..flow.blocks.size { pending.push_back(index) }
  while pending.pop_front() is some(index) {
    is_pending[index] = false
    block = flow.blocks[index]
    holding.enter(flow, index)
    for at in block.start..block.end { holding.step(code.instructions[at], flow.usage[at]) }
    last = code.instructions[block.end - 1]
    for (successor, is_taken) in [(block.next, false), (block.target, true)] {
      next = successor else continue
      if holding.spread_to(flow, next, last.number_shown(is_taken))
          and not replace(edit is_pending[next], true) {
        pending.push_back(next)
      }
    }
  }

  holding
}

pub inline fn Holding.has(self, local: Size) -> Bool { @places[local] >= 0 }

// Moves to the start of a block.
pub fn Holding.enter(edit self, flow: Flow, block: Size) {
  while @locals.pop() is some(local) { @places[local] = -1 }
  offset = flow.live.offset(block)
  for position, local in flow.live.get(block) {
    if @at_starts[offset + position] { @add(local) }
  }
}

// Whether an instruction that's about to run may give its outputs anything but numbers.
pub inline fn Holding.may_fill(self, instruction: Instruction) -> Bool {
  match instruction.action {
    :set => instruction.inputs[0] is :local(local) and @has(local)
    :compute(_) => false
    else => true
  }
}

// Moves past an instruction. A local whose kind it tests stays, even if that's its last use.
pub inline fn Holding.step(edit self, instruction: Instruction, usage: Usage) {
  may_fill = @may_fill(instruction)
  for position, input in instruction.inputs {
    :local(local) = input else continue
    if instruction.action.checks_numbers()
        or (usage.is_last_read[position] and instruction.action.takes_inputs()) {
      @remove(local)
    }
  }

  for position, output in instruction.outputs {
    local = output else break
    if may_fill and usage.is_read_later[position] { @add(local) }
  }
}

// Returns whether the block gains a local that may be holding.
fn Holding.spread_to(edit self, flow: Flow, block: Size, number: Size?) -> Bool {
  offset = flow.live.offset(block)
  var has_gained = false
  for position, local in flow.live.get(block) {
    if @has(local) and number != local and not replace(edit @at_starts[offset + position], true) {
      has_gained = true
    }
  }

  has_gained
}

inline fn Holding.add(edit self, local: Size) {
  if @has(local) { return }
  @places[local] = @locals.size
  @locals.push(local)
}

inline fn Holding.remove(edit self, local: Size) {
  place = @places[local]
  if place < 0 { return }
  @places[@locals[@locals.size - 1]] = place
  @places[local] = -1
  @locals.swap_remove(place)
}

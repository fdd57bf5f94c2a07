// Finds the live locals that aren't known to be numbers, and so may hold a pair or a continuation.
// Only those have to be counted as holders.

import ./carriers
import ./flow { Flow, Usage }
import ./sets { SetId, Sets, empty }
import ./source { Code, Instruction }
import ./worklist { Worklist }

// A chain of copies in a loop may take a round for each copy, so the exact search gives up after
// this many.
const most_exact_rounds = 6

// It's moved through a block an instruction at a time.
pub type Holding {
  // These start as the flow's, so that its sets of live locals are here too.
  pub sets: Sets,

  // The locals that may be holding as each block starts, and those that may be now.
  at_starts: List<SetId>,
  pub readonly locals: SetId = empty,

  // The locals whose copies are presumed to be holding.
  presumed: Set<Size>,
}

pub fn Holding.new(code: Code, flow: Flow) -> Holding {
  find_exactly(code, flow) else find_by_presuming(code, flow)
}

// Returns none if it takes too many rounds.
fn find_exactly(code: Code, flow: Flow) -> Holding? {
  var holding = Holding.at_entry(flow, Set()), pending = Worklist(flow.postorder.reversed())
  while pending.next() is some(block) {
    if pending.rounds_done() == most_exact_rounds { return none }
    holding.spread_from(code, flow, block, edit pending)
  }

  holding
}

// Presumes that a copy fills its local if its original could be holding anywhere, so a chain of
// copies needs no more rounds than one copy does.
fn find_by_presuming(code: Code, flow: Flow) -> Holding {
  var holding = Holding.at_entry(flow, possible_holders(code))
  var pending = Worklist(flow.postorder.reversed())
  while pending.next() is some(block) { holding.spread_from(code, flow, block, edit pending) }
  holding
}

// The locals that are ever given anything but a number, whatever the order of the instructions.
fn possible_holders(code: Code) -> Set<Size> {
  var filled = List<Size>.filled_by(code.parameter_count, local => local)
  for instruction in code.instructions {
    if instruction.action is (:set | :compute(_)) { continue }
    instruction.each_written(local => filled.push(local))
  }

  carriers.of(code, filled)
}

// A search starts by knowing only of the parameters.
fn Holding.at_entry(flow: Flow, take presumed: Set<Size>) -> Holding {
  var at_starts = List.filled(flow.blocks.size, empty)
  at_starts[0] = flow.live[0]
  Holding { sets: flow.sets, at_starts, presumed }
}

// Passes on what a block leaves holding to the blocks that follow it. Each that gains a local is
// visited again.
inline fn Holding.spread_from(
  edit self,
  code: Code,
  flow: Flow,
  index: Size,
  edit pending: Worklist,
) {
  block = flow.blocks[index]
  if block.next is none and block.target is none { return }
  @enter(index)
  for at in block.start..block.end { @step(code.instructions[at], flow.usage[at]) }
  for (successor, is_taken) in [(block.next, false), (block.target, true)] {
    next = successor else continue
    kept = @kept(code, flow, index, next, @leaving(code, flow, index, is_taken))
    merged = @sets.union(@at_starts[next], kept)
    if replace(edit @at_starts[next], merged) != merged { pending.add(next) }
  }
}

pub inline fn Holding.has(self, local: Size) -> Bool { @sets.has(@locals, local) }

// Moves to the start of a block.
pub fn Holding.enter(edit self, block: Size) { @locals = @at_starts[block] }

// Whether an instruction that's about to run may give its outputs anything but numbers.
pub inline fn Holding.may_fill(self, instruction: Instruction) -> Bool {
  match instruction.action {
    :set => instruction.inputs[0] is :local(local) and (@has(local) or @presumed.has(local))
    :compute(_) => false
    else => true
  }
}

// Moves past an instruction. A local whose kind it tests stays, even if that's its last use.
pub inline fn Holding.step(edit self, instruction: Instruction, usage: Usage) {
  claim @sets.keeps_all(old @sets)

  may_fill = @may_fill(instruction)
  for position, input in instruction.inputs {
    :local(local) = input else continue
    if instruction.action.checks_numbers()
        or (usage.is_last_read[position] and instruction.action.takes_inputs()) {
      @locals = @sets.without(@locals, local)
    }
  }

  for position, output in instruction.outputs {
    local = output else break
    if may_fill and usage.is_read_later[position] { @locals = @sets.adding(@locals, local) }
  }
}

// The locals to release on the way to another block, from the one that has just been gone through.
pub fn Holding.dropped(
  edit self,
  code: Code,
  flow: Flow,
  from: Size,
  to: Size,
  is_taken: Bool,
) -> List<Size> {
  claim @sets.keeps_all(old @sets)

  leaving = @leaving(code, flow, from, is_taken)
  kept = @kept(code, flow, from, to, leaving)
  @sets.members(@sets.difference(leaving, kept))
}

// The locals that may be holding as a block ends, given whether it jumps.
inline fn Holding.leaving(edit self, code: Code, flow: Flow, from: Size, is_taken: Bool) -> SetId {
  last = code.instructions[flow.blocks[from].end - 1]
  @sets.without(@locals, last.number_shown(is_taken) else return @locals)
}

// Those of the leaving locals that are live in the next block. Any other is needed only by the way
// that isn't taken, or has just been tested, so there's no need to look at them all.
fn Holding.kept(edit self, code: Code, flow: Flow, from: Size, to: Size, leaving: SetId) -> SetId {
  block = flow.blocks[from]
  var kept = leaving
  block.each_successor(other => if other != to {
    kept = @sets.difference(kept, @sets.difference(flow.live[other], flow.live[to]))
  })

  code.instructions[block.end - 1].each_read(local => if not flow.is_live(to, local) {
    kept = @sets.without(kept, local)
  })

  kept
}

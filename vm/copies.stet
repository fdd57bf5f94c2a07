// Gets rid of `set` instructions. One whose local is never read is dropped. Otherwise its two
// locals become one, unless they ever need to have different values.

import ./carriers
import ./flow { Flow }
import ./sets { each_bit }
import ./source { Code, Instruction }

// Each local that's considered has a bit of a word, so a larger function takes several rounds.
const most_considered = 64

type Candidates {
  // Each local's bit, or 0.
  bits: List<u64>,
  locals: List<Size> = [],

  // For each candidate, the ones that are live where it's written, and the ones that it's merged
  // with, itself included.
  conflicts: [u64; most_considered] = [0; most_considered],
  groups: List<u64> = [],
}

// Returns whether it changed anything.
pub fn drop_copies(edit code: Code, flow: Flow, is_clause: Bool) -> Bool {
  if not code.instructions.any(each => each.action is :set) { return false }
  var candidates = Candidates { bits: List<u64>.filled(code.local_count, 0) }

  // A clause can't answer in place through a copy of its continuation, so those come first.
  if is_clause {
    for local in carriers.of_continuation(code) { _ = candidates.consider(local) }
  }

  var copies = List<(Size, Size)>()
  for at, instruction in code.instructions {
    if instruction.action is :set
        and instruction.inputs[0] is :local(from)
        and flow.usage[at].is_read_later[0]
        and candidates.consider(from)
        and candidates.consider(instruction.output()) {
      copies.push((from, instruction.output()))
    }
  }

  if not copies.is_empty() {
    candidates.find_conflicts(code, flow)
    for (from, to) in copies { candidates.merge(from, to) }
    for edit instruction in code.instructions {
      instruction.rename(local => candidates.name_of(local))
    }
  }

  size = code.instructions.size
  is_needed = List.filled_by(size, at => {
    instruction = code.instructions[at]
    instruction.action is not :set
      or (flow.usage[at].is_read_later[0] and not instruction.reads(instruction.output()))
  })

  code.keep_where(at => is_needed[at])
  code.instructions.size < size
}

// Returns false if there's no bit left for the local.
fn Candidates.consider(edit self, local: Size) -> Bool {
  if @bits[local] != 0 { return true }
  if @locals.size == most_considered { return false }
  @bits[local] = u64(1) << @locals.size
  @groups.push(@bits[local])
  @locals.push(local)
  true
}

fn Candidates.find_conflicts(edit self, code: Code, flow: Flow) {
  var parameters: u64 = 0
  for local in 0..code.parameter_count { parameters |= @bits[local] }
  for local in 0..code.parameter_count { @add_conflicts(local, parameters) }
  at_starts = flow.live.map(set => flow.sets.which_of(set, @locals))
  for block in flow.blocks {
    var live: u64 = 0
    block.each_successor(next => { live |= at_starts[next] })
    for at in reverse block.start..block.end {
      instruction = code.instructions[at]
      if instruction.action is :set and not flow.usage[at].is_read_later[0] { continue }
      live = @live_before(instruction, live)
    }
  }
}

// Notes an instruction's conflicts. A copy has none with its original.
inline fn Candidates.live_before(edit self, instruction: Instruction, live: u64) -> u64 {
  var reads: u64 = 0, writes: u64 = 0
  instruction.each_read(local => { reads |= @bits[local] })
  instruction.each_written(local => { writes |= @bits[local] })
  others = if instruction.action is :set { live & ~reads } else { live | writes }
  instruction.each_written(local => @add_conflicts(local, others))
  (live & ~writes) | reads
}

inline fn Candidates.add_conflicts(edit self, local: Size, others: u64) {
  bit = @bits[local]
  if bit != 0 { @conflicts[bit.trailing_zeros()] |= others & ~bit }
}

fn Candidates.merge(edit self, a: Size, b: Size) {
  group = @group_of(a) | @group_of(b)
  var conflicts: u64 = 0
  each_bit(group, index => { conflicts |= @conflicts[index] })
  if (conflicts & group) == 0 {
    each_bit(group, index => { @groups[index] = group })
  }
}

fn Candidates.group_of(self, local: Size) -> u64 { @groups[@bits[local].trailing_zeros()] }

// A group takes its lowest local's number, so that a parameter keeps its own.
inline fn Candidates.name_of(self, local: Size) -> Size {
  if @bits[local] == 0 { return local }
  var name = local
  each_bit(@group_of(local), index => { name = min(name, @locals[index]) })
  name
}

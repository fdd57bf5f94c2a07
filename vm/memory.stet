// All that a run allocates. Each job that's done with it has a file in memory/.

part memory/copying, memory/detaching, memory/forecast, memory/freeing, memory/holders
part memory/limit, memory/moving, memory/pausing, memory/repacking, memory/walking

import hint
import ./bytecode { Asker, Bytecode, continuation_slot }
import ./fault { Fault }
import ./links { Link }
import ./pairs { Pair, Pairs }
import ./routes { Routes, no_memo }
import ./sizes { SizeClass }
import ./stack { Point, Segment, SegmentId, Stack, Surroundings, outermost }
import ./word { Kind, Word }

// It borrows nothing, so that a waiting run can be stored anywhere.
pub type Memory {
  bytecode: Frozen<Bytecode>,
  max_bytes: Int,
  pub routes: Routes,
  pub stack: Stack = Stack(),
  pub pairs: Pairs = Pairs(),
  pub readonly continuations_captured: Int = 0,
  pub readonly continuations_copied: Int = 0,
  pub readonly segments_copied: Int = 0,

  // The first of the values that have lost their last holder, and have yet to be freed, or else 0.
  // Each has the next in place of its count of holders, so freeing needs no memory or recursion.
  pending: Word = 0,

  // While a continuation is being copied, the segment that stands for each of its own in the copy.
  twins: List<SegmentId> = [],
}

// `hosted` is the effects that the host takes.
pub fn Memory.new(
  take bytecode: Frozen<Bytecode>,
  max_bytes: Int,
  take hosted: Set<u32> = Set(),
) -> Memory {
  routes = Routes(bytecode.effects.size, hosted)
  Memory { bytecode, max_bytes, routes }
}

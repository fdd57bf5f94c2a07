// A scope is one installation of a handler. Its body runs on segments of its own, so a request can
// cut the stack there by changing a few links.
//
// A continuation is a scope that has been cut off, along with everything above it. It's known by
// that scope's index, so capturing one allocates nothing.

import ./clauses { Row, no_clauses }
import ./routes { MemoId, no_memo }
import ./stack { Point, nowhere }
import ./word { Word }

// The scope that a run starts in. It has no handler.
pub const outermost = 0

pub data Scope {
  row: Row,

  // It's 0 from the time a clause is given the state until the scope is resumed.
  state: Word,

  // The scope that's asked next, for a request that this one doesn't handle.
  parent: u32,
  memo: MemoId = no_memo,

  // The body's first segment. What's below that is waiting for the handler's result.
  base: Size = 0,

  // The scope that made the request which this one has yet to answer. There's at most one, since no
  // request can reach this scope meanwhile.
  requester: Size = 0,

  // While this scope is a continuation: where the request was made, and how many holders could
  // resume it.
  paused_at: Point = nowhere,
  holders: Int = 0,

  // While a continuation is being copied, the scope that stands for this one in the copy.
  twin: Size = 0,
}

pub type Scopes {
  pub all: List<Scope> = [Scope { row: no_clauses, state: 0, parent: outermost }],

  // The first vacant scope. Each one's `parent` is the next, and the last one's is `outermost`.
  vacant: u32 = outermost,
}

pub fn Scopes.new() -> Scopes { Scopes {} }

// Adds a scope, which has no memo.
pub inline fn Scopes.add(edit self, scope: Scope) -> Size {
  id = if @vacant == outermost { @grow() } else { replace(edit @vacant, @all[@vacant].parent) }
  @all[id] = Scope { ..scope, memo: no_memo }
  id
}

pub inline fn Scopes.free(edit self, id: Size) { @all[id].parent = replace(edit @vacant, u32(id)) }

fn Scopes.grow(edit self) -> u32 {
  @all.push(@all[outermost])
  u32(@all.size - 1)
}

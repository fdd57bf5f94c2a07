// A scope is one installation of a handler. Its body runs on segments of its own, so a request can
// cut the stack there by changing a few links.
//
// A continuation is a scope that has been cut off, along with everything above it. It's known by
// that scope's index, so capturing one allocates nothing.

import ./bytecode { Bytecode }
import ./stack { Point, nowhere }
import ./word { Word }

// The scope that a run starts in. It has no handler.
pub const outermost = 0

pub data Scope {
  handler: u32,

  // It's 0 from the time a clause is given the state until the scope is resumed.
  state: Word,

  // The scope that's asked next, for a request that this one doesn't handle.
  parent: Size,

  // The body's first segment. What's below that is waiting for the handler's result.
  base: Size = 0,

  // The scope that made the request which this one has yet to answer. There's at most one, since no
  // request can reach this scope meanwhile.
  requester: Size = 0,

  // While this scope is a continuation: where the request was made, and how many holders could
  // resume it.
  paused_at: Point = nowhere,
  holders: Int = 0,

  // While a continuation is being copied, the scope that stands for this one in the copy.
  twin: Size = 0,
}

// The scope that handles a request, and the number of the routine that's its clause.
pub data Route { scope: Size, clause: Size }

pub type Scopes {
  pub all: List<Scope> = [Scope { handler: 0, state: 0, parent: outermost }],

  // The first vacant scope. Each one's `parent` is the next, and the last one's is `outermost`.
  vacant: Size = outermost,
}

pub fn Scopes.new() -> Scopes { Scopes {} }

pub inline fn Scopes.add(edit self, scope: Scope) -> Size {
  if @vacant == outermost {
    @all.push(scope)
    return @all.size - 1
  }

  id = @vacant
  @vacant = replace(edit @all[id], scope).parent
  id
}

pub inline fn Scopes.free(edit self, id: Size) { @all[id].parent = replace(edit @vacant, id) }

// Finds the nearest handler for an effect, starting with the scope `from`.
pub fn Scopes.route(self, bytecode: Bytecode, from: Size, effect: Size) -> Route? {
  var id = from
  while id != outermost {
    if bytecode.handlers[@all[id].handler].clauses.get(effect) is some(clause) {
      return Route { scope: id, clause }
    }

    id = @all[id].parent
  }

  none
}

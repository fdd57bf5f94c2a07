// A scope is one installation of a handler. Its body runs on segments of its own, so a request can
// cut the stack there by changing a few links.
//
// A continuation is a scope that has been cut off, along with everything above it. It's known by
// that scope's index, so capturing one allocates nothing.
//
// Each scope remembers where its requests went, so that a distant handler costs no more than a near
// one. What it remembers is marked with its stamp, and a new stamp makes it forget.

import ./source { Handler }
import ./stack { Point, nowhere }
import ./word { Word }

// The scope that a run starts in. It has no handler.
pub const outermost = 0

// A scope has a place to remember each effect's route, unless there are more effects than this.
// Then they share places, so that a scope's size has a bound.
const widest_row = 64

pub data Scope {
  handler: u32,

  // It's 0 from the time a clause is given the state until the scope is resumed.
  state: Word,

  // The scope that's asked next, for a request that this one doesn't handle.
  parent: Size,

  // No two scopes ever have the same stamp, and it changes when the scopes around this one do.
  stamp: Int = 0,

  // The body's first segment. What's below that is waiting for the handler's result.
  base: Size = 0,

  // The scope that made the request which this one has yet to answer. There's at most one, since no
  // request can reach this scope meanwhile.
  requester: Size = 0,

  // While this scope is a continuation: where the request was made, how many holders could resume
  // it, and the stamp of the parent that it was cut from.
  paused_at: Point = nowhere,
  holders: Int = 0,
  parent_stamp: Int = 0,

  // While a continuation is being copied, the scope that stands for this one in the copy.
  twin: Size = 0,
}

// The scope that handles a request, and the number of the routine that's its clause.
pub data Route { scope: u32, clause: u32 }

// The key is a stamp plus an effect's number. Stamps are far enough apart for that to identify
// both.
data Remembered { key: Int, route: Route }

const forgotten = Remembered { key: -1, route: Route { scope: 0, clause: 0 } }

pub type Scopes {
  pub all: List<Scope>,

  // A row for each scope. Its width is a power of two.
  routes: List<Remembered>,
  row_width: Size,
  effect_count: Size,
  last_stamp: Int = 0,

  // The first vacant scope. Each one's `parent` is the next, and the last one's is `outermost`.
  vacant: Size = outermost,
}

pub fn Scopes.new(effect_count: Size) -> Scopes {
  row_width = min(1 << max(effect_count - 1, 0).bit_width(), widest_row)
  Scopes {
    all: [Scope { handler: 0, state: 0, parent: outermost }],
    routes: List.filled(row_width, forgotten),
    row_width,
    effect_count,
  }
}

pub inline fn Scopes.bytes(self) -> Int { 88 * @all.size + 16 * @routes.size }

// Adds a scope, and gives it a new stamp.
pub inline fn Scopes.add(edit self, scope: Scope) -> Size {
  id = if @vacant == outermost { @grow() } else { replace(edit @vacant, @all[@vacant].parent) }
  @all[id] = scope
  @forget_routes(id)
  id
}

pub inline fn Scopes.free(edit self, id: Size) { @all[id].parent = replace(edit @vacant, id) }

pub inline fn Scopes.forget_routes(edit self, id: Size) {
  @last_stamp += @effect_count
  @all[id].stamp = @last_stamp
}

// Finds the nearest handler for an effect, starting with the scope `from`.
pub inline fn Scopes.route(edit self, handlers: [Handler], from: Size, effect: u32) -> Route? {
  @recall(from, effect) else @search(handlers, from, effect)
}

// Walks outward to a scope that knows the route, and then tells all the scopes that it passed.
fn Scopes.search(edit self, handlers: [Handler], from: Size, effect: u32) -> Route? {
  var last = from
  while last != outermost {
    if (@recall(last, effect) else @own_route(handlers, last, effect)) is some(route) {
      var id = from
      while id != @all[last].parent {
        @routes[@place_of(id, effect)] = Remembered { key: @all[id].stamp + effect, route }
        id = @all[id].parent
      }

      return route
    }

    last = @all[last].parent
  }

  none
}

fn Scopes.own_route(self, handlers: [Handler], id: Size, effect: u32) -> Route? {
  Route { scope: u32(id), clause: u32(try handlers[@all[id].handler].clauses.get(effect)) }
}

inline fn Scopes.recall(self, id: Size, effect: u32) -> Route? {
  remembered = @routes[@place_of(id, effect)]
  if remembered.key == @all[id].stamp + effect { remembered.route } else { none }
}

inline fn Scopes.place_of(self, id: Size, effect: u32) -> Int {
  id * @row_width + (Int(effect) & (@row_width - 1))
}

fn Scopes.grow(edit self) -> Size {
  @all.push(@all[outermost])
  @routes.grow_by(@row_width, forgotten)
  @all.size - 1
}

// Finds the scope that takes a request.
//
// A search that goes far leaves a memo in each scope that it passed, so that a distant handler
// costs no more than a near one. Other scopes have no memo, and so take no memory here.

import hint
import ./clauses { Clause, column_of }
import ./stack { Segment, SegmentId, outermost }

// The most steps that a search takes without leaving memos. Following a memo is one step.
pub const near = 3

// A memo has a place for each effect's route, unless there are more effects than this. Then they
// share places, so that its size has a bound.
const widest_memo = 64

pub type MemoId = u32

pub const no_memo: MemoId = 0

// No two memos ever have the same stamp. If any of its routes lead out of its scope, the parent has
// a memo too, and the routes are good only under the one that's stamped `parent_stamp`.
data Memo { stamp: Int = 0, parent_stamp: Int? = none }

data Route { effect: u32, scope: SegmentId }

const unknown = Route { effect: u32.max_value(), scope: outermost }

pub type Routes {
  width: u8,

  // The first is `no_memo`, which knows nothing. These stay empty until a memo is needed.
  memos: List<Memo> = [],
  places: List<Route> = [],
  vacant: List<MemoId> = [],
  last_stamp: Int = 0,
}

pub fn Routes.new(effect_count: Size) -> Routes {
  Routes { width: u8(min(1 << max(effect_count - 1, 0).bit_width(), widest_memo)) }
}

pub fn Routes.bytes(self) -> Int { 24 * @memos.size + 8 * @places.size }

// Returns the nearest scope that takes an effect, starting with `from`, or else `outermost`.
pub fn Routes.search(
  edit self,
  edit scopes: [Segment],
  table: [Clause],
  from: SegmentId,
  effect: u32,
) -> SegmentId {
  var id = from, passed = 0
  while id != outermost {
    scope = scopes[id]
    found = if clauses.has(table, scope.row, column_of(effect)) {
      id
    } else {
      @recall(scope.memo, effect, outermost)
    }

    if found != outermost {
      if passed + Int(found != id) > near {
        @remember(edit scopes, from, id, Route { effect, scope: found })
      }

      return found
    }

    id = scope.parent
    passed += 1
  }

  outermost
}

// Returns the scope to ask after one that doesn't take an effect.
pub inline fn Routes.next(self, scope: Segment, effect: u32) -> SegmentId {
  @recall(scope.memo, effect, scope.parent)
}

// Whether a scope's routes are good, if its parent is to be the scope that has `parent_memo`.
pub inline fn Routes.are_good_under(self, memo: MemoId, parent_memo: MemoId) -> Bool {
  stamp = @memos[memo].parent_stamp else return true
  stamp == @memos[parent_memo].stamp
}

pub inline fn Routes.forget(edit self, edit memo: MemoId) {
  if memo == no_memo { return }
  hint.cold_path()
  @vacant.push(replace(edit memo, no_memo))
}

inline fn Routes.recall(self, memo: MemoId, effect: u32, otherwise: SegmentId) -> SegmentId {
  place = @place_of(memo, effect)
  if place < @places.size and @places[place].effect == effect {
    @places[place].scope
  } else {
    otherwise
  }
}

// Tells a route to each scope from `from` out to `last`, which knows it already.
fn Routes.remember(
  edit self,
  edit scopes: [Segment],
  from: SegmentId,
  last: SegmentId,
  route: Route,
) {
  hint.no_inline()
  var id = from
  while id != last {
    parent = scopes[id].parent
    (memo, parent_memo) = (@memo_of(edit scopes[id]), @memo_of(edit scopes[parent]))
    @places[@place_of(memo, route.effect)] = route
    @memos[memo].parent_stamp = @memos[parent_memo].stamp
    id = parent
  }
}

// Returns a scope's memo, which is new if it had none.
fn Routes.memo_of(edit self, edit scope: Segment) -> MemoId {
  if scope.memo != no_memo { return scope.memo }
  scope.memo = @vacant.pop() else @grow()
  @last_stamp += 1
  @memos[scope.memo] = Memo { stamp: @last_stamp }
  start = @place_of(scope.memo, 0)
  @places[start..start + @width].fill(unknown)
  scope.memo
}

fn Routes.grow(edit self) -> MemoId {
  @memos.grow_to(max(@memos.size, 1) + 1, Memo {})
  @places.grow_to(@memos.size * @width, unknown)
  u32(@memos.size - 1)
}

inline fn Routes.place_of(self, memo: MemoId, effect: u32) -> Int {
  Int(memo) * Int(@width) + (Int(effect) & (Int(@width) - 1))
}

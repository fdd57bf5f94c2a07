// Finds the scope that takes a request.
//
// A search that goes far leaves a memo in each scope that it passed, so that a distant handler
// costs no more than a near one. Other scopes have no memo, and so take no memory here. A route to
// the host is one to `outermost`.

part proofs/routes

import hint
import ./clauses { Clause, column_of }
import ./fault { Fault }
import ./nesting { differ_only_in_memos, is_nested, nearest, takes }
import ./stack { Segment, SegmentId, outermost }

// The most steps that a search takes without leaving memos. Following a memo is one step.
pub const near = 3

// A memo has a place for each effect's route, unless there are more effects than this. Then they
// share places, until that has cost more than wider memos would.
const widest_at_first = 64

// The limit saves a guard on finding a memo's places.
type Width = u32 where it <= 1 << 30

pub type MemoId = u32

pub const no_memo: MemoId = 0

// No two memos ever have the same stamp. If any of its routes lead out of its scope, the parent has
// a memo too, and the routes are good only under the one that's stamped `parent_stamp`.
data Memo { stamp: Int = 0, parent_stamp: Int? = none }

data Route { effect: u32, scope: SegmentId }

// What each of those counts for in a run's `peak_bytes`.
const memo_bytes = 24
const route_bytes = 8

const unknown = Route { effect: u32.max_value(), scope: outermost }

// A route that the memo with some stamp has been told.
data Told { stamp: Int, route: Route }

pub type Routes {
  // The effects that the host takes.
  pub readonly hosted: Set<u32>,
  width: Width,

  // How many times a route has taken the place of another effect's.
  displaced: Int = 0,

  // The first is `no_memo`, which knows nothing. These stay empty until a memo is needed.
  memos: List<Memo> = [],
  places: List<Route> = [],
  vacant: List<MemoId> = [],
  last_stamp: Int = 0,

  // A route stays here when another takes its place, since other memos may have learned it from
  // this.
  told: ProofOnly<List<Told>> = proof_only([]),
}
  claim @places.size == @memos.size * @width

pub fn Routes.new(effect_count: Size, take hosted: Set<u32> = Set()) -> Routes {
  claim every table: List<Clause> { result.are_sound([], table) }

  Routes { hosted, width: u32(min(1 << max(effect_count - 1, 0).bit_width(), widest_at_first)) }
}

// Whether the memos agree with each other. This doesn't depend on how the scopes are linked, so
// capturing and resuming can't make it false.
pub spec fn Routes.are_sound(self, scopes: [Segment], table: [Clause]) -> Bool {
  opaque
  @are_tidy(scopes) and @are_all_told(scopes) and @are_grounded_but(scopes, table, -1, unknown)
}

// Whether the scopes from `id` outward end at the outermost one, and each one's routes were learned
// under the parent that it has now.
pub spec fn Routes.are_current(self, scopes: [Segment], id: SegmentId, steps: Int) -> Bool {
  scope = scopes.get(id) else return false
  if id == outermost { return true }
  steps > 0 and @fit_parent(scopes, id) and @are_current(scopes, scope.parent, steps - 1)
}

pub spec fn Routes.fit_parent(self, scopes: [Segment], id: Int) -> Bool {
  scope = scopes.get(id) else return false
  parent = scopes.get(scope.parent) else return false
  if @parent_stamp_of(scope) is some(stamp) { stamp == @stamp_of(parent) } else { true }
}

// Whether the scopes whose routes fitted their parents before still do.
pub spec fn Routes.still_fit(
  self,
  scopes: [Segment],
  before: Routes,
  scopes_before: [Segment],
) -> Bool {
  every id in 0..scopes.size {
    if before.fit_parent(scopes_before, id) { @fit_parent(scopes, id) }
  }
}

pub fn Routes.bytes(self) -> Int { bytes_for(@memos.size, @places.size) }

fn bytes_for(memo_count: Size, place_count: Size) -> Int {
  memo_bytes * memo_count + route_bytes * place_count
}

// Returns the nearest scope that takes an effect, starting with `from`, or else `outermost`. It
// fails if remembering the way would take the routes past `room`, which is the most bytes that they
// may have in all.
pub fn Routes.search(
  edit self,
  edit scopes: [Segment],
  table: [Clause],
  from: SegmentId,
  effect: u32,
  room: Int,
) -> SegmentId fails Fault {
  spec steps = (old scopes).size
  spec is_ready =
    (old self).are_sound(old scopes, table) and (old self).are_current(old scopes, from, steps)

  // An empty place would pass for this effect's route to the host.
  require effect != unknown.effect

  claim @bytes() <= max((old self).bytes(), room)
  claim if fails Fault(stop) { stop.cause is :out_of_memory }
  claim if is_ready and succeeds { result == nearest(old scopes, table, from, effect, steps) }
  claim if is_ready and succeeds {
    @are_sound(scopes, table) and @still_fit(scopes, old self, old scopes)
  }

  claim differ_only_in_memos(scopes, old scopes)

  var id = from, passed = 0
  spec var path: [SegmentId] = [from]
  loop {
    invariant if is_ready {
      @are_current(scopes, id, steps - passed)
        and nearest(scopes, table, id, effect, steps - passed)
          == nearest(scopes, table, from, effect, steps)
        and @lead_past(scopes, table, path, effect)
    }

    invariant path.size > 0 and path[0] == from and path[path.size - 1] == id
    invariant every at in 0..path.size - 1 { path[at] != outermost }

    scope = scopes[id]
    known = if id == outermost or clauses.has(table, scope.row, column_of(effect)) {
      some(id)
    } else {
      @recall(scope.memo, effect)
    }

    if known is some(found) {
      route = Route { effect, scope: found }
      proof if is_ready and id != outermost and not takes(table, scope, effect) {
        told_is_nearest(self, scopes, table, id, route, steps - passed)
      }

      // Memos for an unhandled request could only turn its fault into `out_of_memory`.
      if passed + Int(found != id) > near and (found != outermost or @hosted.has(effect)) {
        @remember(edit scopes, from, id, route, room, proof_only(table), proof_only(path))
        if @displaced > @places.size { @widen(room) }
      }

      return found
    }

    id = scope.parent
    passed += 1
    spec path = path + [id]
  }
}

// Returns the scope to ask after one that doesn't take an effect.
pub inline fn Routes.next(self, scope: Segment, effect: u32) -> SegmentId {
  @recall(scope.memo, effect) else scope.parent
}

// Whether a scope's routes are good, if its parent is to be the scope that has `parent_memo`.
pub inline fn Routes.are_good_under(self, memo: MemoId, parent_memo: MemoId) -> Bool {
  stamp = @memos[memo].parent_stamp else return true
  stamp == @memos[parent_memo].stamp
}

pub inline fn Routes.forget(edit self, edit scopes: [Segment], id: SegmentId) {
  claim differ_only_in_memos(scopes, old scopes) and scopes[id].memo == no_memo
  claim every table: List<Clause> {
    if (old self).are_sound(old scopes, table) { @are_sound(scopes, table) }
  }

  if scopes[id].memo == no_memo { return }
  hint.cold_path()
  @vacant.push(replace(edit scopes[id].memo, no_memo))
}

inline fn Routes.recall(self, memo: MemoId, effect: u32) -> SegmentId? {
  place = @place_of(memo, effect)
  if place < @places.size and @places[place].effect == effect { @places[place].scope } else { none }
}

// Tells a route to each scope from `from` out to `last`, which knows it already. `path` is those
// scopes.
fn Routes.remember(
  edit self,
  edit scopes: [Segment],
  from: SegmentId,
  last: SegmentId,
  route: Route,
  room: Int,
  table: ProofOnly<[Clause]>,
  path: ProofOnly<[SegmentId]>,
) {
  spec is_ready = (old self).are_sound(old scopes, table)
    and (old self).lead_past(old scopes, table, path, route.effect)
    and path.size > 0
    and (every at in 0..path.size - 1 { path[at] != outermost })
    and path[0] == from
    and path[path.size - 1] == last
    and (old self).has_grounds(old scopes, table, last, route)

  claim @bytes() <= max((old self).bytes(), room)
  claim if is_ready and succeeds {
    @are_sound(scopes, table) and @still_fit(scopes, old self, old scopes)
  }

  claim differ_only_in_memos(scopes, old scopes)

  hint.no_inline()
  var id = from
  spec var done = 0
  while id != last {
    invariant if is_ready { 0 <= done < path.size and path[done] == id }
    invariant if is_ready { @are_tidy(scopes) and @are_all_told(scopes) }
    invariant if is_ready { @are_grounded_but(scopes, table, id, route) }
    invariant if is_ready { @still_fit(scopes, old self, old scopes) }
    invariant if is_ready { @has_grounds(scopes, table, last, route) }

    parent = scopes[id].parent
    spec earlier = self
    spec earlier_scopes = scopes
    prove if is_ready {
      @fit_parent(scopes, id) and not takes(table, scopes[id], route.effect)
    }

    @give_memo(edit scopes, id, room)
    @give_memo(edit scopes, parent, room)
    prove if is_ready { @still_fit(scopes, earlier, earlier_scopes) }
    prove if is_ready { @are_grounded_but(scopes, table, id, route) }
    prove if is_ready { @has_grounds(scopes, table, last, route) }
    @tell(scopes, id, route, table)
    id = parent
    spec done += 1
  }
}

// Tells a scope a route that its parent knows, or is about to. Both have to have memos.
inline fn Routes.tell(
  edit self,
  scopes: [Segment],
  id: SegmentId,
  route: Route,
  table: ProofOnly<[Clause]>,
) {
  spec is_ready = (old self).are_tidy(scopes)
    and (old self).fit_parent(scopes, id)
    and scopes[id].memo != no_memo
    and scopes[scopes[id].parent].memo != no_memo

  claim if is_ready { @are_tidy(scopes) }
  claim if is_ready { @still_fit(scopes, old self, scopes) }
  claim if is_ready and (old self).are_all_told(scopes) { @are_all_told(scopes) }
  claim if is_ready
      and (old self).are_grounded_but(scopes, table, id, route)
      and id != outermost
      and not takes(table, scopes[id], route.effect) {
    @are_grounded_but(scopes, table, scopes[id].parent, route)
  }

  claim every other in 0..scopes.size {
    if is_ready and (old self).has_grounds(scopes, table, other, route) {
      @has_grounds(scopes, table, other, route)
    }
  }

  memo = scopes[id].memo
  parent_stamp = @memos[scopes[scopes[id].parent].memo].stamp
  previous = replace(edit @places[@place_of(memo, route.effect)], route)
  if previous != unknown { @displaced += 1 }
  @memos[memo].parent_stamp = parent_stamp
  @told = proof_only(
    @told + [Told { stamp: @memos[memo].stamp, route }, Told { stamp: parent_stamp, route }]
  )
}

// Gives a scope a new memo, unless it has one.
fn Routes.give_memo(edit self, edit scopes: [Segment], id: SegmentId, room: Int) {
  spec was_tidy = (old self).are_tidy(old scopes)

  claim @bytes() <= max((old self).bytes(), room)
  claim differ_only_in_memos(scopes, old scopes) and @told == old @told
  claim if was_tidy and succeeds { @are_tidy(scopes) and scopes[id].memo != no_memo }
  claim if was_tidy and (old self).are_all_told(old scopes) { @are_all_told(scopes) }
  claim if was_tidy and succeeds {
    every other in 0..scopes.size {
      (before, after) = ((old scopes)[other], scopes[other])
      @parent_stamp_of(after) == (old self).parent_stamp_of(before)
        and if other == id and before.memo == no_memo {
          @stamp_of(after) > old @last_stamp
        } else {
          after.memo == before.memo and @stamp_of(after) == (old self).stamp_of(before)
        }
    }
  }

  claim @last_stamp >= old @last_stamp

  if scopes[id].memo != no_memo { return }
  memo = @vacant.pop() else @grow(room)
  scopes[id].memo = memo
  @last_stamp += 1
  @memos[memo] = Memo { stamp: @last_stamp }
  start = @place_of(memo, 0)
  @places[start..start + @width].fill(unknown)
}

// Doubles each memo's places, and forgets the routes that they had. None is displaced once every
// effect has a place of its own, so it stops there.
fn Routes.widen(edit self, room: Int) {
  hint.no_inline()
  @resize(@memos.size, 2 * @width, room)
  @places.fill(unknown)
}

fn Routes.grow(edit self, room: Int) -> MemoId {
  @resize(max(@memos.size, 1) + 1, @width, room)
  u32(@memos.size - 1)
}

inline fn Routes.resize(edit self, memo_count: Size, width: Width, room: Int) {
  proved require memo_count >= @memos.size and width >= @width

  place_count = memo_count * width
  if bytes_for(memo_count, place_count) > room { fail fault.out_of_memory() }
  @width = width
  @memos.grow_to(memo_count, Memo {})
  @places.grow_to(place_count, unknown)
}

inline fn Routes.place_of(self, memo: MemoId, effect: u32) -> Int {
  claim if effect == 0 { result == memo * @width }
  claim if @width >= 1 { memo * @width <= result < (memo + 1) * @width }

  Int(memo) * Int(@width) + (Int(effect) & (Int(@width) - 1))
}

// Which scope a request belongs to, by the plainest search: ask each in turn, from the inside out.
// Only claims use this.
//
// `steps` bounds a walk outward. It makes no difference, so long as it's enough to reach the end.

import ./clauses { Clause }
import ./relays { Filter }
import ./stack { Segment, SegmentId, outermost }

pub spec fn takes(table: [Clause], scope: Segment, effect: u32) -> Bool {
  table.get(scope.row + 1 + effect) is some(clause) and clause.row == scope.row
}

// The first scope from `id` outward that takes an effect, or else `outermost`.
pub spec fn nearest(
  scopes: [Segment],
  table: [Clause],
  id: SegmentId,
  effect: u32,
  steps: Int,
) -> SegmentId {
  claim result == outermost or (scopes.get(result) is some(found) and takes(table, found, effect))

  scope = scopes.get(id) else return outermost
  if id == outermost or steps <= 0 { return outermost }
  if takes(table, scope, effect) {
    id
  } else {
    nearest(scopes, table, scope.parent, effect, steps - 1)
  }
}

// The first scope from `id` outward that takes a request and isn't a relay that would pass it on,
// or else `outermost`.
pub spec fn receiver(
  scopes: [Segment],
  table: [Clause],
  id: SegmentId,
  effect: u32,
  argument: Int,
  steps: Int,
) -> SegmentId {
  scope = scopes.get(id) else return outermost
  if id == outermost or steps <= 0 { return outermost }
  is_passed =
    filter_in(table, scope, effect) is some(filter) and filter.passes(argument, scope.state)
  if takes(table, scope, effect) and not is_passed { return id }
  receiver(scopes, table, scope.parent, effect, argument, steps - 1)
}

// A scope's filter, if it's a relay for an effect.
pub spec fn filter_in(table: [Clause], scope: Segment, effect: u32) -> Filter? {
  clause = table.get(scope.row + 1 + effect) else return none
  if clause.row == scope.row and clause.start is :relay(filter) { filter } else { none }
}

// Whether the scopes from `id` outward end at the outermost one, as running work's do.
pub spec fn is_nested(scopes: [Segment], id: SegmentId, steps: Int) -> Bool {
  scope = scopes.get(id) else return false
  id == outermost or (steps > 0 and is_nested(scopes, scope.parent, steps - 1))
}

// Whether two lists of scopes differ in nothing but their memos.
pub spec fn differ_only_in_memos(a: [Segment], b: [Segment]) -> Bool {
  a.size == b.size and every id in 0..a.size { a[id] == Segment { ..b[id], memo: a[id].memo } }
}

pub proof fn more_steps_change_nothing(
  scopes: [Segment],
  table: [Clause],
  id: SegmentId,
  effect: u32,
  steps: Int,
  more: Int,
) {
  require is_nested(scopes, id, steps), steps <= more
  claim is_nested(scopes, id, more) and depth(scopes, id, more) == depth(scopes, id, steps)
  claim nearest(scopes, table, id, effect, more) == nearest(scopes, table, id, effect, steps)
}

// How many handlers enclose the work in a scope, its own included.
pub spec fn depth(scopes: [Segment], id: SegmentId, steps: Int) -> Int {
  claim result >= 0

  scope = scopes.get(id) else return 0
  if id == outermost or steps <= 0 { 0 } else { 1 + depth(scopes, scope.parent, steps - 1) }
}

// A request that starts at a handler's parent, as its clause's do, never comes to that handler or
// to one inside it.
pub proof fn own_requests_go_outward(
  scopes: [Segment],
  table: [Clause],
  id: SegmentId,
  effect: u32,
  steps: Int,
) {
  require is_nested(scopes, id, steps), id != outermost

  spec taker = nearest(scopes, table, scopes[id].parent, effect, steps - 1)
  claim depth(scopes, taker, steps) < depth(scopes, id, steps)

  nearest_is_no_deeper(scopes, table, scopes[id].parent, effect, steps - 1, steps)
}

proof fn nearest_is_no_deeper(
  scopes: [Segment],
  table: [Clause],
  id: SegmentId,
  effect: u32,
  steps: Int,
  more: Int,
) {
  require is_nested(scopes, id, steps), steps <= more
  decreases max(steps, 0)
  claim depth(scopes, nearest(scopes, table, id, effect, steps), more) <= depth(scopes, id, steps)

  more_steps_change_nothing(scopes, table, id, effect, steps, more)
  if id != outermost {
    nearest_is_no_deeper(scopes, table, scopes[id].parent, effect, steps - 1, more)
  }
}

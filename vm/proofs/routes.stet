// Why a remembered route leads to the nearest handler.
//
// Each route that a memo has been told has grounds: its scope takes the effect or is the outermost,
// or else the memo that it was learned under was told the same. So while each scope is still under
// that memo, the grounds lead outward one scope at a time, as a plain search would.

part of routes

// This is 0 for a scope that has no memo.
spec fn Routes.stamp_of(self, scope: Segment) -> Int { @memos.get(scope.memo)?.stamp else 0 }

spec fn Routes.parent_stamp_of(self, scope: Segment) -> Int? {
  if @memos.get(scope.memo) is some(memo) { memo.parent_stamp } else { none }
}

// Whether each memo is vacant or one scope's, and has places and a stamp of its own.
spec fn Routes.are_tidy(self, scopes: [Segment]) -> Bool {
  @width >= 1
    and @last_stamp >= 0
    and @places.size == @memos.size * @width
    and (if @memos.size > 0 { @memos[0] == Memo {} })
    and (every memo in @memos { memo.parent_stamp != 0 })
    and (every told in @told { 1 <= told.stamp <= @last_stamp })
    and (every memo in @vacant { no_memo < memo < @memos.size })
    and (every j in 0..@vacant.size {
      every i in 0..j { @vacant[i] != @vacant[j] }
    })
    and (every scope in scopes {
      scope.memo == no_memo
        or (scope.memo < @memos.size
          and not @vacant.has(scope.memo)
          and 1 <= @stamp_of(scope) <= @last_stamp)
    })
    and every a in 0..scopes.size {
      every b in 0..scopes.size {
        if a != b and scopes[a].memo != no_memo { @stamp_of(scopes[a]) != @stamp_of(scopes[b]) }
      }
    }
}

// Whether each route in a scope's places is one that its memo was told.
spec fn Routes.are_all_told(self, scopes: [Segment]) -> Bool {
  (every place in 0..min(Int(@width), @places.size) { @places[place] == unknown })
    and every scope in scopes {
      every place in 0..@places.size {
        if scope.memo * @width <= place < (scope.memo + 1) * @width and @places[place] != unknown {
          @was_told(@stamp_of(scope), @places[place])
        }
      }
    }
}

// Whether all that the memos were told has grounds, except perhaps for one scope's route.
spec fn Routes.are_grounded_but(
  self,
  scopes: [Segment],
  table: [Clause],
  pending: Int,
  route: Route,
) -> Bool {
  every id in 0..scopes.size {
    every told in @told {
      if told.stamp == @stamp_of(scopes[id]) and not (id == pending and told.route == route) {
        @has_grounds(scopes, table, id, told.route)
      }
    }
  }
}

// Whether each scope of a path but the last leaves an effect to the next, which is its parent.
spec fn Routes.lead_past(
  self,
  scopes: [Segment],
  table: [Clause],
  path: [SegmentId],
  effect: u32,
) -> Bool {
  every at in 1..path.size {
    scopes.get(path[at - 1]) is some(scope)
      and scope.parent == path[at]
      and not takes(table, scope, effect)
      and @fit_parent(scopes, path[at - 1])
  }
}

spec fn Routes.has_grounds(
  self,
  scopes: [Segment],
  table: [Clause],
  id: Int,
  route: Route,
) -> Bool {
  scope = scopes.get(id) else return false
  if id == outermost or takes(table, scope, route.effect) { return route.scope == id }
  @parent_stamp_of(scope) is some(stamp) and @was_told(stamp, route)
}

spec fn Routes.was_told(self, stamp: Int, route: Route) -> Bool {
  any told in @told { told.stamp == stamp and told.route == route }
}

proof fn told_is_nearest(
  routes: Routes,
  scopes: [Segment],
  table: [Clause],
  id: SegmentId,
  route: Route,
  steps: Int,
) {
  require routes.are_sound(scopes, table), routes.are_current(scopes, id, steps)
  require routes.was_told(routes.stamp_of(scopes[id]), route)
  decreases max(steps, 0)
  claim nearest(scopes, table, id, route.effect, steps) == route.scope

  if id != outermost and not takes(table, scopes[id], route.effect) {
    told_is_nearest(routes, scopes, table, scopes[id].parent, route, steps - 1)
  }
}

// The scopes outside a current one are current too.
pub proof fn parent_is_current(
  routes: Routes,
  scopes: [Segment],
  table: [Clause],
  id: SegmentId,
  effect: u32,
) {
  require routes.are_current(scopes, id, scopes.size), id != outermost

  spec (parent, steps) = (scopes[id].parent, scopes.size)
  claim routes.are_current(scopes, parent, steps)
  claim takes(table, scopes[id], effect)
    or nearest(scopes, table, parent, effect, steps) == nearest(scopes, table, id, effect, steps)

  current_is_nested(routes, scopes, parent, steps - 1, steps)
  nesting.more_steps_change_nothing(scopes, table, parent, effect, steps - 1, steps)
}

pub proof fn current_is_nested(
  routes: Routes,
  scopes: [Segment],
  id: SegmentId,
  steps: Int,
  more: Int,
) {
  require routes.are_current(scopes, id, steps), steps <= more
  claim routes.are_current(scopes, id, more) and is_nested(scopes, id, steps)
}

// Following a route skips no scope that takes the effect.
pub proof fn next_skips_no_taker(
  routes: Routes,
  scopes: [Segment],
  table: [Clause],
  id: SegmentId,
  effect: u32,
) {
  require routes.are_sound(scopes, table), routes.are_current(scopes, id, scopes.size)
  require id != outermost, not takes(table, scopes[id], effect)

  spec next = routes.next(scopes[id], effect)
  claim next == outermost
    or next == nearest(scopes, table, id, effect, scopes.size)
    or (routes.are_current(scopes, next, scopes.size)
      and nearest(scopes, table, next, effect, scopes.size)
        == nearest(scopes, table, id, effect, scopes.size))

  parent_is_current(routes, scopes, table, id, effect)
  if next != outermost and next != scopes[id].parent {
    told_is_nearest(routes, scopes, table, id, Route { effect, scope: next }, scopes.size)
  }
}

pub proof fn stay_current(
  routes: Routes,
  scopes: [Segment],
  before: Routes,
  scopes_before: [Segment],
  id: SegmentId,
  steps: Int,
) {
  require differ_only_in_memos(scopes, scopes_before),
    routes.still_fit(scopes, before, scopes_before)
  require before.are_current(scopes_before, id, steps)
  claim routes.are_current(scopes, id, steps)
}

// The memos stay sound however scopes are linked, cut off, started or copied, if a new one has no
// memo.
pub proof fn links_change_no_soundness(
  routes: Routes,
  scopes: [Segment],
  before: [Segment],
  table: [Clause],
) {
  require routes.are_sound(before, table)
  require every id, scope in scopes {
    scope.memo == no_memo
      or (before.get(id) is some(was) and scope.memo == was.memo and scope.row == was.row)
  }

  claim routes.are_sound(scopes, table)
}

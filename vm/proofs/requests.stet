// Lemmas about where a request goes. Most show that one which goes past relays ends up where it
// would have if each of them had run.

part of machine

proof fn nearest_may_start(machine: Machine, from: SegmentId, effect: u32, argument: Int) {
  require machine.is_settled(from)

  spec nearest = machine.nearest(from, effect)
  claim nearest == outermost
    or (machine.is_settled(nearest) and machine.may_start(nearest, from, effect, argument))

  spec scopes = machine.memory.stack.segments
  nearest_is_on_the_way(
    machine.memory.routes, scopes, machine.clauses, from, effect, argument, scopes.size,
    scopes.size,
  )
}

proof fn nearest_is_on_the_way(
  memos: Routes,
  scopes: [Segment],
  table: [Clause],
  id: SegmentId,
  effect: u32,
  argument: Int,
  steps: Int,
  more: Int,
) {
  require memos.are_current(scopes, id, steps), steps <= more
  decreases max(steps, 0)

  spec nearest = nesting.nearest(scopes, table, id, effect, steps)
  claim nearest == outermost
    or (memos.are_current(scopes, nearest, more)
      and nesting.receiver(scopes, table, nearest, effect, argument, more)
        == nesting.receiver(scopes, table, id, effect, argument, steps))

  routes.current_is_nested(memos, scopes, id, steps, more)
  more_steps_change_no_receiver(scopes, table, id, effect, argument, steps, more)
  if id != outermost and not takes(table, scopes[id], effect) {
    nearest_is_on_the_way(
      memos,
      scopes,
      table,
      scopes[id].parent,
      effect,
      argument,
      steps - 1,
      more,
    )
  }
}

proof fn more_steps_change_no_receiver(
  scopes: [Segment],
  table: [Clause],
  id: SegmentId,
  effect: u32,
  argument: Int,
  steps: Int,
  more: Int,
) {
  require nesting.is_nested(scopes, id, steps), steps <= more
  claim nesting.receiver(scopes, table, id, effect, argument, more)
    == nesting.receiver(scopes, table, id, effect, argument, steps)
}

proof fn memos_change_no_receiver(a: Machine, b: Machine, effect: u32, argument: Int) {
  require nesting.differ_only_in_memos(a.memory.stack.segments, b.memory.stack.segments),
    a.clauses == b.clauses
  claim every id: SegmentId {
    a.receiver(id, effect, argument) == b.receiver(id, effect, argument)
  } by {
    same_receiver(
      a.memory.stack.segments, b.memory.stack.segments, a.clauses, id, effect, argument,
      a.memory.stack.segments.size,
    )
  }
}

proof fn same_receiver(
  a: [Segment],
  b: [Segment],
  table: [Clause],
  id: SegmentId,
  effect: u32,
  argument: Int,
  steps: Int,
) {
  require nesting.differ_only_in_memos(a, b)
  claim nesting.receiver(a, table, id, effect, argument, steps)
    == nesting.receiver(b, table, id, effect, argument, steps)
}

proof fn relay_passes_it_on(machine: Machine, id: SegmentId, effect: u32, argument: Int) {
  spec scopes = machine.memory.stack.segments

  require machine.is_settled(id),
    machine.filter_at(id, effect) is some(filter) and filter.passes(argument, scopes[id].state)

  spec parent = scopes[id].parent
  claim machine.is_settled(parent)
  claim machine.receiver(parent, effect, argument) == machine.receiver(id, effect, argument)

  routes.current_is_nested(machine.memory.routes, scopes, parent, scopes.size - 1, scopes.size)
  more_steps_change_no_receiver(
    scopes,
    machine.clauses,
    parent,
    effect,
    argument,
    scopes.size - 1,
    scopes.size,
  )
}

proof fn relays_pass_it_on(
  machine: Machine,
  filter: Filter,
  path: [SegmentId],
  effect: u32,
  argument: Int,
  count: Int,
) {
  require filter.carries(machine.memory.stack.segments, argument, path), 0 <= count < path.size
  require machine.is_settled(path[0]), machine.filter_at(path[0], effect) == filter
  claim machine.is_settled(path[count]) and machine.filter_at(path[count], effect) == filter
  claim machine.may_start(path[count], path[0], effect, argument)

  if count > 0 {
    relays_pass_it_on(machine, filter, path, effect, argument, count - 1)
    relay_passes_it_on(machine, path[count - 1], effect, argument)
  }
}

proof fn states_change_no_route(a: Machine, b: Machine, effect: u32) {
  spec (now, before) = (a.memory.stack.segments, b.memory.stack.segments)

  require a.scope == b.scope, a.clauses == b.clauses, identical(a.memory.routes, b.memory.routes)
  require b.is_settled(b.scope), now.size == before.size
  require every id in 0..now.size { now[id] == Segment { ..before[id], state: now[id].state } }

  claim a.is_settled(a.scope) and a.nearest(a.scope, effect) == b.nearest(b.scope, effect)

  same_route(a.memory.routes, now, before, a.clauses, a.scope, effect, now.size)
}

proof fn same_route(
  memos: Routes,
  now: [Segment],
  before: [Segment],
  table: [Clause],
  id: SegmentId,
  effect: u32,
  steps: Int,
) {
  require memos.are_current(before, id, steps), now.size == before.size
  require every at in 0..now.size { now[at] == Segment { ..before[at], state: now[at].state } }
  claim memos.are_current(now, id, steps)
  claim nesting.nearest(now, table, id, effect, steps)
    == nesting.nearest(before, table, id, effect, steps)
}

// Copies a continuation that has another holder. The copy of a segment is its *twin*.

part of memory

// Returns a copy that has no routes.
inline fn Memory.copy_continuation(edit self, id: SegmentId) -> SegmentId {
  @continuations_copied += 1
  paused = @stack.segments[id]
  (top, borrowed) = (paused.paused_at(), Int(paused.is_borrowed()))
  is_small = top.segment == id and @stack.can_lend_to_copy(borrowed)
  if is_small { @copy_with_one_segment(top) } else { @shrink_and_copy(id) }
}

// First takes out of the original what no copy should have: the work that's waiting for its
// clauses, and any borrowed segments that can't be spared.
fn Memory.shrink_and_copy(edit self, id: SegmentId) -> SegmentId {
  claim @keeps_to_limit(old self)

  hint.no_inline()
  @detach_clauses(id)
  if not @stack.can_lend_to_copy(@count_borrowed(id)) { @repack(id) }
  top = @stack.segments[@stack.segments[id].paused_at().segment]
  if top.base == id { @copy_with_one_scope(id) } else { @copy_with_inner_scopes(id) }
}

// Copies a continuation's own segment, up to a point, as a whole continuation that's paused there.
inline fn Memory.copy_with_one_segment(edit self, point: Point) -> SegmentId {
  // The copy stops at its own top, asks its own handler first, and has no routes.
  claim if succeeds {
    (original, twin) = ((old @stack.segments)[point.segment], @stack.segments[result])
    twin.paused_at().segment == result
      and twin.requester() == result
      and twin.base == result
      and twin.memo == no_memo
      and twin.end - twin.paused_at().top == original.end - point.top
  }

  twin = @make_twin(point)
  edit segment = @stack.segments[twin.segment]
  segment.set_paused_at(twin)
  segment.requester() = twin.segment
  segment.base = twin.segment
  twin.segment
}

// Copies a continuation that has no other scope inside it.
inline fn Memory.copy_with_one_scope(edit self, id: SegmentId) -> SegmentId {
  var point = @stack.segments[id].paused_at(), lowest = point
  while lowest.segment != id { lowest = @stack.segments[lowest.segment].link() }
  scope = @copy_with_one_segment(lowest)

  // Each twin goes on top of the scope's segment, and so below the twins that there are already.
  bottom = @stack.segments[scope].paused_at()
  var above: SegmentId? = none
  while point.segment != id {
    twin = @make_twin(point)
    if above is some(previous) {
      @stack.segments[previous].relink(twin)
    } else {
      @stack.segments[scope].set_paused_at(twin)
    }

    above = twin.segment
    edit segment = @stack.segments[twin.segment]
    segment.base = scope
    point = segment.relink(bottom)
  }

  scope
}

// Copies a continuation that has other scopes inside it.
inline fn Memory.copy_with_inner_scopes(edit self, id: SegmentId) -> SegmentId {
  // The segments refer to each other, so their twins are all made first.
  @twins.grow_to(@stack.segments.size, outermost)
  @each_segment(id, (edit memory, point) => {
    memory.twins[point.segment] = memory.make_twin(point).segment
    if point.segment != id { memory.retain(memory.stack.segments[point.segment].state) }
  })

  @each_segment(id, (edit memory, point) => memory.finish_twin(id, point.segment))
  @twins[id]
}

// Returns the same point in a copy of a segment, whose frames are holders of their values too.
inline fn Memory.make_twin(edit self, point: Point) -> Point {
  @make_vacant(@stack.segments[point.segment].class)
  @segments_copied += 1
  @each_held(point.top, (edit memory, value) => memory.retain(value))
  @stack.make_twin(point)
}

// Makes the twin of one of a continuation's segments refer to the other twins.
fn Memory.finish_twin(edit self, id: SegmentId, segment: SegmentId) {
  (original, twin) = (@stack.segments[segment], @twins[segment])
  if segment == id {
    @stack.segments[twin].set_paused_at(@twin_of(original.paused_at()))
    @stack.segments[twin].requester() = @twins[original.requester()]
  } else {
    @stack.segments[twin].relink(@twin_of(original.link()))
    @stack.segments[twin].parent = @twins[original.parent]
  }

  @stack.segments[twin].base = @twins[original.base]
}

fn Memory.twin_of(self, point: Point) -> Point {
  twin = @twins[point.segment]
  Point {
    segment: twin,
    top: point.top + @stack.segments[twin].end - @stack.segments[point.segment].end,
  }
}

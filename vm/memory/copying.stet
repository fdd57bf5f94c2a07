// Copies a continuation that has another holder. The copy of a segment is its *twin*.

part of memory

fn Memory.copy_segments(edit self, id: SegmentId) -> SegmentId {
  claim @keeps_to_limit(old self)

  hint.no_inline()
  @detach_clauses(id)
  if not @stack.can_lend_to_copy(@count_borrowed(id)) { @repack(id) }
  if @stack.segments[@stack.segments[id].paused_at().segment].base == id { return @copy_body(id) }

  // The segments refer to each other, so their twins are all made first.
  @twins.grow_to(@stack.segments.size, outermost)
  @each_segment(id, (edit memory, point) => {
    memory.twins[point.segment] = memory.duplicate(point).segment
    if point.segment != id { memory.retain(memory.stack.segments[point.segment].state) }
  })

  @each_segment(id, (edit memory, point) => memory.finish_twin(id, point.segment))
  @twins[id]
}

// Copies a continuation that's one segment.
inline fn Memory.copy_segment(edit self, point: Point) -> SegmentId {
  // The copy stops at its own top, asks its own handler first, and has no routes.
  claim if succeeds {
    (original, twin) = ((old @stack.segments)[point.segment], @stack.segments[result])
    twin.paused_at().segment == result
      and twin.requester() == result
      and twin.base == result
      and twin.memo == no_memo
      and twin.end - twin.paused_at().top == original.end - point.top
  }

  twin = @duplicate(point)
  edit segment = @stack.segments[twin.segment]
  segment.set_paused_at(twin)
  segment.requester() = twin.segment
  segment.base = twin.segment
  twin.segment
}

// Copies a continuation that has no other scope inside it.
inline fn Memory.copy_body(edit self, id: SegmentId) -> SegmentId {
  var point = @stack.segments[id].paused_at(), lowest = point
  while lowest.segment != id { lowest = @stack.segments[lowest.segment].link() }
  scope = @copy_segment(lowest)

  // Each twin goes on top of the scope's segment, and so below the twins that there are already.
  bottom = @stack.segments[scope].paused_at()
  var above: SegmentId? = none
  while point.segment != id {
    twin = @duplicate(point)
    if above is some(previous) {
      @stack.segments[previous].relink(twin)
    } else {
      @stack.segments[scope].set_paused_at(twin)
    }

    above = twin.segment
    edit segment = @stack.segments[twin.segment]
    segment.base = scope
    point = segment.relink(bottom)
  }

  scope
}

// Returns the same point in a copy of a segment, whose frames are holders of their values too.
inline fn Memory.duplicate(edit self, point: Point) -> Point {
  @make_vacant(@stack.segments[point.segment].class)
  @segments_copied += 1
  @each_held(point.top, (edit memory, value) => memory.retain(value))
  @stack.duplicate(point)
}

// Makes the twin of one of a continuation's segments refer to the other twins.
fn Memory.finish_twin(edit self, id: SegmentId, segment: SegmentId) {
  (original, twin) = (@stack.segments[segment], @twins[segment])
  if segment == id {
    @stack.segments[twin].set_paused_at(@twin_of(original.paused_at()))
    @stack.segments[twin].requester() = @twins[original.requester()]
  } else {
    @stack.segments[twin].relink(@twin_of(original.link()))
    @stack.segments[twin].parent = @twins[original.parent]
  }

  @stack.segments[twin].base = @twins[original.base]
}

fn Memory.twin_of(self, point: Point) -> Point {
  twin = @twins[point.segment]
  Point {
    segment: twin,
    top: point.top + @stack.segments[twin].end - @stack.segments[point.segment].end,
  }
}

// Moves paused work off the segments that it has borrowed.
//
// A copy has the same sizes of segment as its original, which makes copying fast. So before there
// can be many copies, the original is *repacked*, once: its frames are stacked again, as a new task
// that borrowed nothing would have them. Just leaving the spare room out of each copy wouldn't do,
// since a copy may go on to pause somewhere much shallower.

part of memory

inline fn Memory.count_borrowed(edit self, id: SegmentId) -> Size {
  var count: Size = 0
  @each_segment(id, (edit memory, point) => {
    count += Int(memory.stack.segments[point.segment].is_borrowed())
  })

  count
}

// The continuation's scopes keep their ids, so nothing that refers to one has to change.
pub fn Memory.repack(edit self, id: SegmentId) fails Fault {
  claim @keeps_to_limit(old self)

  hint.no_inline()
  var top = @repack_body(@stack.segments[id].paused_at())
  @stack.segments[id].set_paused_at(top)
  while @stack.segments[top.segment].base != id {
    scope = @stack.segments[top.segment].base
    top = @repack_body(@stack.segments[scope].link())
    @stack.segments[scope].relink(top)
  }
}

// Repacks the frames from `top` down to the floor of their scope, and returns their new top.
fn Memory.repack_body(edit self, top: Point) -> Point {
  scope = @stack.segments[top.segment].base
  var spans = List<Span>(), emptied = List<SegmentId>(), point = top
  loop {
    spans.push(@span_below(point))
    if point.segment == scope { break }
    emptied.push(point.segment)
    point = @stack.segments[point.segment].link()
  }

  @stack.trim(scope)
  @restack_all(spans, emptied, Point { segment: scope, top: @stack.segments[scope].start() })
}

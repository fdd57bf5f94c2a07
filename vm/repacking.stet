// Moves paused work off the segments that it has borrowed.
//
// A copy has the same sizes of segment as its original, which makes copying fast. So before there
// can be many copies, the original is *repacked*, once: its frames are stacked again, as a new task
// that borrowed nothing would have them. Just leaving the spare room out of each copy wouldn't do,
// since a copy may go on to pause somewhere much shallower.

part of memory

// A waiting frame, whose link is at `top`.
data WaitingFrame { top: Int, size: u32, extent: u32 }

// The frames between two positions in one segment.
data Span { top: Int, bottom: Int }

inline fn Memory.count_borrowed(edit self, id: SegmentId) -> Size {
  var count: Size = 0
  @each_segment(id, (edit memory, point) => {
    count += Int(memory.stack.segments[point.segment].is_borrowed())
  })

  count
}

// The continuation's scopes keep their ids, so nothing that refers to one has to change.
pub fn Memory.repack(edit self, id: SegmentId) fails Fault {
  claim @keeps_to_limit(old self)

  hint.no_inline()
  var top = @repack_body(@stack.segments[id].paused_at())
  @stack.segments[id].set_paused_at(top)
  while @stack.segments[top.segment].base != id {
    scope = @stack.segments[top.segment].base
    top = @repack_body(@stack.segments[scope].link())
    @stack.segments[scope].relink(top)
  }
}

// Repacks the frames from `top` down to the floor of their scope, and returns their new top.
fn Memory.repack_body(edit self, top: Point) -> Point {
  scope = @stack.segments[top.segment].base
  var spans = List<Span>(), emptied = List<SegmentId>(), point = top
  loop {
    spans.push(@span_below(point))
    if point.segment == scope { break }
    emptied.push(point.segment)
    point = @stack.segments[point.segment].link()
  }

  @stack.trim(scope)
  @restack_all(spans, emptied, Point { segment: scope, top: @stack.segments[scope].start() })
}

// The frames from a point down to the floor of its segment.
fn Memory.span_below(self, point: Point) -> Span {
  Span { top: point.top, bottom: @stack.segments[point.segment].start() }
}

// Moves some spans, which come innermost first, to the top of a stack, and frees the segments that
// this empties. Returns the new top. A list of all their frames could be larger than the stack.
fn Memory.restack_all(edit self, spans: [Span], emptied: [SegmentId], below: Point) -> Point {
  claim @keeps_to_limit(old self)

  var point = below
  for span in reverse spans {
    for frame in reverse @frames_in(span) { point = @restack(frame, point) }
  }

  for id in emptied { @free_segment(id) }
  point
}

// The innermost comes first.
fn Memory.frames_in(self, span: Span) -> List<WaitingFrame> {
  var frames = List<WaitingFrame>(), top = span.top
  while top > span.bottom {
    frame = @waiting_at(top)
    frames.push(frame)
    top -= frame.size
  }

  frames
}

fn Memory.waiting_at(self, top: Int) -> WaitingFrame {
  link = Link(@stack.words[top])
  WaitingFrame { top, size: @frame_size(link), extent: @bytecode.routine_at(link.next()).extent }
}

// Moves a frame to the top of a stack, and returns the new top.
fn Memory.restack(edit self, frame: WaitingFrame, below: Point) -> Point {
  start = @room_above(below, frame.extent)
  link = Link(@stack.words[frame.top])
  @stack.move_words(frame.top - frame.size + 1, start.top + 1, frame.size - 1)

  // A link also speaks for the frames below it in its segment, which may now be other ones.
  top = start.top + frame.size
  @stack.words[top] = Link.new(link.site(), link.next(), Link(@stack.words[start.top])).word()
  Point { segment: start.segment, top }
}

// Returns where a frame goes, which is `below` unless that needs a new segment.
fn Memory.room_above(edit self, below: Point, extent: u32) -> Point {
  if below.top + extent <= @stack.segments[below.segment].end { return below }
  class = @stack.class_above(below.segment, extent)
  @make_vacant(class)
  @stack.begin(:segment, below, class, class)
}

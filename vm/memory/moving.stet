// Moves waiting frames to the top of another stack, adding segments to it as they're needed. Both
// detaching and repacking do that.

part of memory

// A waiting frame, whose link is at `top`.
data WaitingFrame { top: Int, size: u32, extent: u32 }

// The frames between two positions in one segment.
data Span { top: Int, bottom: Int }

// The frames from a point down to the floor of its segment.
fn Memory.span_below(self, point: Point) -> Span {
  Span { top: point.top, bottom: @stack.segments[point.segment].start() }
}

// Moves some spans, which come innermost first, to the top of a stack, and frees the segments that
// this empties. Returns the new top. A list of all their frames could be larger than the stack.
fn Memory.restack_all(edit self, spans: [Span], emptied: [SegmentId], below: Point) -> Point {
  claim @keeps_to_limit(old self)

  var point = below
  for span in reverse spans {
    for frame in reverse @frames_in(span) { point = @restack(frame, point) }
  }

  for id in emptied { @free_segment(id) }
  point
}

// The innermost comes first.
fn Memory.frames_in(self, span: Span) -> List<WaitingFrame> {
  var frames = List<WaitingFrame>(), top = span.top
  while top > span.bottom {
    frame = @waiting_at(top)
    frames.push(frame)
    top -= frame.size
  }

  frames
}

fn Memory.waiting_at(self, top: Int) -> WaitingFrame {
  link = Link(@stack.words[top])
  WaitingFrame { top, size: @frame_size(link), extent: @bytecode.routine_at(link.next()).extent }
}

// Moves a frame to the top of a stack, and returns the new top.
fn Memory.restack(edit self, frame: WaitingFrame, below: Point) -> Point {
  start = @room_above(below, frame.extent)
  link = Link(@stack.words[frame.top])
  @stack.move_words(frame.top - frame.size + 1, start.top + 1, frame.size - 1)

  // A link also speaks for the frames below it in its segment, which may now be other ones.
  top = start.top + frame.size
  @stack.words[top] = Link.new(link.site(), link.next(), Link(@stack.words[start.top])).word()
  Point { segment: start.segment, top }
}

// Returns where a frame goes, which is `below` unless that needs a new segment.
fn Memory.room_above(edit self, below: Point, extent: u32) -> Point {
  if below.top + extent <= @stack.segments[below.segment].end { return below }
  class = @stack.class_above(below.segment, extent)
  @make_vacant(class)
  @stack.begin(:segment, below, class, class)
}

// Visits the segments of paused work, their frames, and the values that those hold.

part of memory

// Visits the top of each of a continuation's segments, innermost first. `visit` may free it.
inline fn Memory.each_segment<E>(edit self, id: SegmentId, visit: fn(edit Memory, Point) fails E)
    fails E {
  var point = @stack.segments[id].paused_at()
  loop {
    below = @stack.segments[point.segment].link()
    visit(edit self, point)
    if point.segment == id { return }
    point = below
  }
}

// Visits the position and the link of each frame from `top` down, until the rest of the segment's
// need no attention.
inline fn Memory.each_frame(edit self, top: Int, visit: fn(edit Memory, Int, Link)) {
  var frame = top
  loop {
    link = Link(@stack.words[frame])
    if not link.holds() { return }
    frame -= @frame_size(link)
    visit(edit self, frame, link)
  }
}

// Visits the values that a segment's frames hold, from `top` down.
inline fn Memory.each_held(edit self, top: Int, visit: fn(edit Memory, Word)) {
  @each_frame(top, (edit memory, frame, link) => {
    if link.is_large() {
      hint.cold_path()
      bytecode = copy memory.bytecode
      bytecode.value.each_far_slot(
        link,
        slot => visit(edit memory, memory.stack.words[frame + slot]),
      )
    }

    link.each_held(slot => visit(edit memory, memory.stack.words[frame + slot]))
  })
}

// Visits the values that one segment of a continuation holds, in its frames and as a state.
inline fn Memory.each_paused(edit self, id: SegmentId, point: Point, visit: fn(edit Memory, Word)) {
  @each_held(point.top, visit)
  if point.segment != id { visit(edit self, @stack.segments[point.segment].state) }
}

inline fn Memory.frame_size(self, link: Link) -> u32 {
  if link.is_large() { @large_frame_size(link) } else { link.site().frame_size() }
}

fn Memory.large_frame_size(self, link: Link) -> u32 {
  hint.no_inline()
  @bytecode.large_frames[link.next()].size
}

// Frees a value that has no holder left, and all that only it was holding.

part of memory

// Frees a continuation that has just been captured, and so has one holder.
pub inline fn Memory.abandon(edit self, id: SegmentId) {
  paused_at = @stack.segments[id].paused_at()
  if paused_at.segment == id and not Link(@stack.words[paused_at.top]).holds() {
    return @free_segment(id)
  }

  @free_all(word.of_continuation(id))
}

pub inline fn Memory.free_segment(edit self, id: SegmentId) {
  claim @stack.segments[id].memo == no_memo

  @routes.forget(edit @stack.segments, id)
  @stack.free(id)
}

// Frees a value that has no holders, and then all that's left without one.
fn Memory.free_all(edit self, first: Word) {
  hint.no_inline()
  var value = first
  loop {
    index = word.index_in(value)
    if Kind.pair.includes(value) { @free_pair(index) } else { @free_continuation(u32(index)) }
    if @pending == 0 { return }
    value = @pending
    @pending = replace(edit @holders_of(value), 0)
  }
}

inline fn Memory.free_pair(edit self, index: Int) {
  Pair { first, second, .. } = @pairs.cells[index]
  @pairs.free(index)
  @release_later(first)
  @release_later(second)
}

inline fn Memory.free_continuation(edit self, id: SegmentId) {
  @each_segment(id, (edit memory, point) => {
    memory.each_paused(id, point, Memory.release_later)
    memory.free_segment(point.segment)
  })
}

inline fn Memory.release_later(edit self, value: Word) {
  if not word.is_number(value) and @lose_holder(value) {
    next = replace(edit @pending, value)
    @holders_of(value) = next
  }
}

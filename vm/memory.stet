// All that a run allocates, and the counting of who holds it.

import ./bytecode { Asker, Bytecode, Site, continuation_slot }
import ./fault { Fault }
import ./pairs { Pairs }
import ./routes { Routes, no_memo }
import ./stack { Point, SegmentId, Stack, outermost }
import ./word { Word }

pub type Memory {
  sites: [Site],
  max_bytes: Int,
  pub routes: Routes,
  pub stack: Stack = Stack(),
  pub pairs: Pairs = Pairs(),
  pub continuations_captured: Int = 0,
  pub readonly continuations_copied: Int = 0,
  pub readonly segments_copied: Int = 0,

  // Values that `release` has yet to let go of. A list of any length is freed without recursion.
  pending: List<Word> = [],

  // While a continuation is being copied, the segment that stands for each of its own in the copy.
  twins: List<SegmentId> = [],
}

pub fn Memory.new(bytecode: Bytecode, max_bytes: Int) -> Memory {
  Memory { sites: bytecode.sites, max_bytes, routes: Routes(bytecode.effects.size) }
}

// The size of the stack, the pairs and the routes. Freed ones are kept for reuse, so it never
// falls.
pub fn Memory.bytes(self) -> Int { @stack.bytes() + 24 * @pairs.cells.size + @routes.bytes() }

// Call this after anything that may have grown the memory.
pub inline fn Memory.check_size(self) fails Fault {
  if @bytes() > @max_bytes { fail Fault { name: "the program", cause: :out_of_memory } }
}

pub inline fn Memory.pair(edit self, first: Word, second: Word) -> Word fails Fault {
  index = @pairs.add(first, second)
  if index == @pairs.cells.size - 1 { @check_size() }
  word.of_pair(index)
}

// Counts one more holder of a value.
pub inline fn Memory.retain(edit self, value: Word) {
  match word.kind_of(value) {
    :number => {}
    :pair => @pairs.cells[word.index_in(value)].holders += 1
    :continuation => @stack.segments[word.index_in(value)].holders() += 1
  }
}

// Counts one less, and frees all that's left without a holder.
pub inline fn Memory.release(edit self, value: Word) {
  if not word.is_number(value) { @release_all(value) }
}

// Gives up a pair in exchange for its halves.
pub inline fn Memory.split(edit self, index: Int) -> (Word, Word) {
  halves = (@pairs.cells[index].first, @pairs.cells[index].second)
  if not @pairs.let_go(index) {
    @retain(halves.0)
    @retain(halves.1)
  }

  halves
}

// Gives up a continuation in exchange for paused work that nothing else can resume. That's the
// continuation itself unless it has another holder.
pub inline fn Memory.claim_continuation(edit self, id: SegmentId) -> SegmentId fails Fault {
  if @stack.segments[id].holders() == 1 { return id }
  @stack.segments[id].holders() -= 1
  twin = @copy_continuation(id)
  @check_size()
  twin
}

// Makes a continuation's scopes forget their routes, unless those are good under `parent`.
pub fn Memory.check_routes(edit self, id: SegmentId, parent: SegmentId) {
  if @routes.are_good_under(@stack.segments[id].memo, @stack.segments[parent].memo) { return }
  @each_segment(id, (edit memory, point) => {
    memory.routes.forget(edit memory.stack.segments[point.segment].memo)
  })
}

pub inline fn Memory.free_segment(edit self, id: SegmentId) {
  @routes.forget(edit @stack.segments[id].memo)
  @stack.free(id)
}

fn Memory.copy_continuation(edit self, id: SegmentId) -> SegmentId {
  @continuations_copied += 1

  // The segments refer to each other, so their twins are all made first.
  @twins.grow_to(@stack.segments.size, outermost)
  @each_segment(id, (edit memory, point) => {
    memory.twins[point.segment] = memory.stack.duplicate(point).segment
    memory.segments_copied += 1
  })

  @each_segment(id, (edit memory, point) => {
    memory.finish_twin(memory.twins[point.segment])
    memory.share_frames(memory.twin_of(point))
    if point.segment != id { memory.retain(memory.stack.segments[point.segment].state) }
  })

  @twins[id]
}

// Makes the copied frames below `point` holders of their values.
fn Memory.share_frames(edit self, point: Point) {
  @each_frame(point, (edit memory, frame, site) => {
    for slot in site.held { memory.retain(memory.stack.words[frame + slot]) }
    if site.is_in_place {
      edit slot = memory.stack.words[frame + continuation_slot]
      Asker { scope, requester } = Asker.of(slot)
      slot = Asker { scope: memory.twins[scope], requester: memory.twins[requester] }.word()
    }
  })
}

// Makes a copied segment refer to the other copies, and not to their originals.
fn Memory.finish_twin(edit self, twin: SegmentId) {
  link = @twin_of(@stack.segments[twin].link())
  edit segment = @stack.segments[twin]
  segment.relink(link)
  segment.parent = @twins[segment.parent]
}

fn Memory.twin_of(self, point: Point) -> Point {
  twin = @twins[point.segment]
  Point {
    segment: twin,
    top: point.top + @stack.segments[twin].end - @stack.segments[point.segment].end,
  }
}

// Visits the top of each of a continuation's segments, innermost first. `visit` may free it.
inline fn Memory.each_segment(edit self, id: SegmentId, visit: fn(edit Memory, Point)) {
  var point = @stack.segments[id].link()
  loop {
    below = @stack.segments[point.segment].link()
    visit(edit self, point)
    if point.segment == id { return }
    point = below
  }
}

// Visits the position and the site of each frame in a segment, from `point` down.
inline fn Memory.each_frame(edit self, point: Point, visit: fn(edit Memory, Int, Site)) {
  (bottom, sites) = (@stack.segments[point.segment].start(), @sites)
  var top = point.top
  while top > bottom {
    site = sites[@stack.words[top]]
    top -= site.frame_size
    visit(edit self, top, site)
  }
}

fn Memory.release_all(edit self, first: Word) {
  var value = first
  loop {
    index = word.index_in(value)
    if word.kind_of(value) == :pair {
      @release_pair(index)
    } else {
      @release_continuation(u32(index))
    }

    value = @pending.pop() else return
  }
}

fn Memory.release_pair(edit self, index: Int) {
  halves = [@pairs.cells[index].first, @pairs.cells[index].second]
  if not @pairs.let_go(index) { return }
  for half in halves { @postpone(half) }
}

fn Memory.release_continuation(edit self, id: SegmentId) {
  @stack.segments[id].holders() -= 1
  if @stack.segments[id].holders() > 0 { return }
  @each_segment(id, (edit memory, point) => {
    memory.empty_frames(point)
    if point.segment != id { memory.postpone(memory.stack.segments[point.segment].state) }
    memory.free_segment(point.segment)
  })
}

fn Memory.empty_frames(edit self, point: Point) {
  @each_frame(point, (edit memory, frame, site) => {
    for slot in site.held { memory.postpone(memory.stack.words[frame + slot]) }
  })
}

inline fn Memory.postpone(edit self, value: Word) {
  if not word.is_number(value) { @pending.push(value) }
}

// All that a run allocates, and the counting of who holds it.

part detaching, forecast, repacking

import hint
import ./bytecode { Asker, Bytecode, continuation_slot }
import ./fault { Fault }
import ./links { Link }
import ./pairs { Pair, Pairs }
import ./routes { Routes, no_memo }
import ./sizes { SizeClass }
import ./stack { Point, Segment, SegmentId, Stack, Surroundings, outermost }
import ./word { Kind, Word }

const pair_bytes = 24

// It borrows nothing, so that a waiting run can be stored anywhere.
pub type Memory {
  bytecode: Frozen<Bytecode>,
  max_bytes: Int,
  pub routes: Routes,
  pub stack: Stack = Stack(),
  pub pairs: Pairs = Pairs(),
  pub readonly continuations_captured: Int = 0,
  pub readonly continuations_copied: Int = 0,
  pub readonly segments_copied: Int = 0,

  // The first of the values that have lost their last holder, and have yet to be freed, or else 0.
  // Each has the next in place of its count of holders, so freeing needs no memory or recursion.
  pending: Word = 0,

  // While a continuation is being copied, the segment that stands for each of its own in the copy.
  twins: List<SegmentId> = [],
}

// `hosted` is the effects that the host takes.
pub fn Memory.new(
  take bytecode: Frozen<Bytecode>,
  max_bytes: Int,
  take hosted: Set<u32> = Set(),
) -> Memory {
  routes = Routes(bytecode.effects.size, hosted)
  Memory { bytecode, max_bytes, routes }
}

// The size of the stack, the pairs and the routes. Freed ones are kept for reuse, so it never
// falls.
pub fn Memory.bytes(self) -> Int {
  @stack.bytes() + pair_bytes * @pairs.cells.size + @routes.bytes()
}

pub spec fn Memory.is_within_limit(self) -> Bool { @bytes() <= @max_bytes }

// Whether the memory is still within the limit that it had. This holds even of a run that stops
// with `out_of_memory`, since nothing is allocated unless it fits.
pub spec fn Memory.keeps_to_limit(self, before: Memory) -> Bool {
  @max_bytes == before.max_bytes and if before.is_within_limit() { @is_within_limit() }
}

// How many more pairs a run can have without passing `max_bytes`, if it hasn't already.
pub fn Memory.room_for_pairs(self) -> Int {
  @pairs.vacant_count() + (@max_bytes - @bytes()) / pair_bytes
}

// Call this before growing the memory.
inline fn Memory.check_room(self, bytes: Int) {
  if @bytes() + bytes > @max_bytes { fail fault.out_of_memory() }
}

// The most that the routes may take, beside the stack and the pairs that there are now.
pub inline fn Memory.room_for_routes(self) -> Int { @max_bytes - (@bytes() - @routes.bytes()) }

// There has to be a vacant cell, which `grow_pairs` adds.
pub inline fn Memory.pair(edit self, first: Word, second: Word) -> Word {
  word.of_pair(@pairs.add(first, second))
}

// Counts one more holder of a value.
pub inline fn Memory.retain(edit self, value: Word) {
  match word.kind_of(value) {
    :number => {}
    :pair => @pairs.cells[word.index_in(value)].holders += 1
    :continuation => @stack.segments[word.index_in(value)].holders() += 1
  }
}

// Counts one less, and frees all that's left without a holder.
pub inline fn Memory.release(edit self, value: Word) {
  if not word.is_number(value) and @lose_holder(value) { @free_all(value) }
}

// This is `release`, for where it's seldom needed.
pub fn Memory.discard(edit self, value: Word) {
  hint.no_inline()
  @release(value)
}

// Makes a continuation of the work from a request out to its handler. Returns what was around that.
pub inline fn Memory.capture(edit self, asker: Asker, paused_at: Point) -> Surroundings {
  left = @stack.segments[asker.scope].cut_off(paused_at, asker.requester)
  @continuations_captured += 1
  left
}

// Frees a continuation that has just been captured, and so has one holder.
pub inline fn Memory.abandon(edit self, id: SegmentId) {
  paused_at = @stack.segments[id].paused_at()
  if paused_at.segment == id and not Link(@stack.words[paused_at.top]).holds() {
    return @free_segment(id)
  }

  @free_all(word.of_continuation(id))
}

// Gives up a pair in exchange for its halves.
pub inline fn Memory.split(edit self, index: Int) -> (Word, Word) {
  Pair { first, second, holders } = @pairs.cells[index]
  if holders == 1 {
    @pairs.free(index)
  } else {
    @pairs.cells[index].holders = holders - 1
    @retain(first)
    @retain(second)
  }

  (first, second)
}

// Becomes a holder of a pair's halves, as well as of the pair.
pub inline fn Memory.share_halves(edit self, index: Int) -> (Word, Word) {
  Pair { first, second, .. } = @pairs.cells[index]
  @retain(first)
  @retain(second)
  (first, second)
}

// Gives up a continuation in exchange for paused work that nothing else can resume, and whose
// routes are good under `parent`. That's the continuation itself unless it has another holder.
pub inline fn Memory.claim_continuation(edit self, id: SegmentId, parent: SegmentId) -> SegmentId
    fails Fault {
  spec holders = (old @stack.segments)[id].holders()

  claim @continuations_copied == old @continuations_copied + Int(holders > 1)
  claim if holders <= 1 { Stack.duplicate never called }
  claim if holders <= 1 and succeeds { result == id }
  claim if holders <= 1 and Memory.move_clauses never called {
    succeeds and @stack.words == old @stack.words
  }

  claim if holders > 1 and succeeds { Stack.duplicate called }

  // Without a copy, or a clause to detach, it makes no difference how many calls deep the work is.
  claim if holders <= 1 {
    Memory.each_segment never called and Memory.each_frame never called
  }

  // Work that's resumed somewhere else doesn't keep its routes to the handlers that it has left.
  claim if holders <= 1 and succeeds and parent != id {
    memo = @stack.segments[id].memo
    memo == no_memo or @routes.are_good_under(memo, @stack.segments[parent].memo)
  }

  edit paused = @stack.segments[id]
  if paused.holders() > 1 {
    paused.holders() -= 1
    @continuations_copied += 1
    (top, borrowed) = (paused.paused_at(), Int(paused.is_borrowed()))
    is_simple = top.segment == id and @stack.can_lend_to_copy(borrowed)
    return if is_simple { @copy_segment(top) } else { @copy_segments(id) }
  }

  if paused.memo != no_memo
      and not @routes.are_good_under(paused.memo, @stack.segments[parent].memo) {
    @detach_clauses(id)
    @forget_routes(id)
  }

  id
}

// Forgets the routes of each of a continuation's scopes.
fn Memory.forget_routes(edit self, id: SegmentId) {
  var scope = @stack.segments[id].requester()
  loop {
    @routes.forget(edit @stack.segments, scope)
    if scope == id { return }
    scope = @stack.segments[scope].parent
  }
}

pub inline fn Memory.free_segment(edit self, id: SegmentId) {
  claim @stack.segments[id].memo == no_memo

  @routes.forget(edit @stack.segments, id)
  @stack.free(id)
}

pub inline fn Memory.make_vacant(edit self, class: SizeClass) fails Fault {
  if @stack.has_vacant(class) { return }
  hint.cold_path()
  @grow_stack(class)
}

fn Memory.grow_stack(edit self, class: SizeClass) {
  hint.no_inline()
  @check_room(stack.bytes_of(class))
  @stack.carve(class)
}

pub fn Memory.grow_pairs(edit self) fails Fault {
  hint.no_inline()
  @check_room(pair_bytes)
  @pairs.grow()
}

// Makes sure that `count` cells are vacant.
pub inline fn Memory.reserve_pairs(edit self, count: Size) fails Fault {
  claim if count <= (old self).room_for_pairs() { succeeds }
  claim if succeeds and (old self).is_within_limit() {
    count <= (old self).room_for_pairs() and @is_within_limit()
  }

  while @pairs.vacant_count() < count { @grow_pairs() }
}

// Returns the same point in a copy of a segment, whose frames are holders of their values too.
inline fn Memory.duplicate(edit self, point: Point) -> Point {
  @make_vacant(@stack.segments[point.segment].class)
  @segments_copied += 1
  @each_held(point.top, (edit memory, value) => memory.retain(value))
  @stack.duplicate(point)
}

// Copies a continuation that's one segment.
inline fn Memory.copy_segment(edit self, point: Point) -> SegmentId {
  // The copy stops at its own top, asks its own handler first, and has no routes.
  claim if succeeds {
    (original, twin) = ((old @stack.segments)[point.segment], @stack.segments[result])
    twin.paused_at().segment == result
      and twin.requester() == result
      and twin.base == result
      and twin.memo == no_memo
      and twin.end - twin.paused_at().top == original.end - point.top
  }

  twin = @duplicate(point)
  edit segment = @stack.segments[twin.segment]
  segment.set_paused_at(twin)
  segment.requester() = twin.segment
  segment.base = twin.segment
  twin.segment
}

fn Memory.copy_segments(edit self, id: SegmentId) -> SegmentId {
  claim @keeps_to_limit(old self)

  hint.no_inline()
  @detach_clauses(id)
  if not @stack.can_lend_to_copy(@count_borrowed(id)) { @repack(id) }
  if @stack.segments[@stack.segments[id].paused_at().segment].base == id { return @copy_body(id) }

  // The segments refer to each other, so their twins are all made first.
  @twins.grow_to(@stack.segments.size, outermost)
  @each_segment(id, (edit memory, point) => {
    memory.twins[point.segment] = memory.duplicate(point).segment
    if point.segment != id { memory.retain(memory.stack.segments[point.segment].state) }
  })

  @each_segment(id, (edit memory, point) => memory.finish_twin(id, point.segment))
  @twins[id]
}

// Copies a continuation that has no other scope inside it.
inline fn Memory.copy_body(edit self, id: SegmentId) -> SegmentId {
  var point = @stack.segments[id].paused_at(), lowest = point
  while lowest.segment != id { lowest = @stack.segments[lowest.segment].link() }
  scope = @copy_segment(lowest)

  // Each twin goes on top of the scope's segment, and so below the twins that there are already.
  bottom = @stack.segments[scope].paused_at()
  var above: SegmentId? = none
  while point.segment != id {
    twin = @duplicate(point)
    if above is some(previous) {
      @stack.segments[previous].relink(twin)
    } else {
      @stack.segments[scope].set_paused_at(twin)
    }

    above = twin.segment
    edit segment = @stack.segments[twin.segment]
    segment.base = scope
    point = segment.relink(bottom)
  }

  scope
}

// Makes the twin of one of a continuation's segments refer to the other twins.
fn Memory.finish_twin(edit self, id: SegmentId, segment: SegmentId) {
  (original, twin) = (@stack.segments[segment], @twins[segment])
  if segment == id {
    @stack.segments[twin].set_paused_at(@twin_of(original.paused_at()))
    @stack.segments[twin].requester() = @twins[original.requester()]
  } else {
    @stack.segments[twin].relink(@twin_of(original.link()))
    @stack.segments[twin].parent = @twins[original.parent]
  }

  @stack.segments[twin].base = @twins[original.base]
}

fn Memory.twin_of(self, point: Point) -> Point {
  twin = @twins[point.segment]
  Point {
    segment: twin,
    top: point.top + @stack.segments[twin].end - @stack.segments[point.segment].end,
  }
}

// Visits the top of each of a continuation's segments, innermost first. `visit` may free it.
inline fn Memory.each_segment<E>(edit self, id: SegmentId, visit: fn(edit Memory, Point) fails E)
    fails E {
  var point = @stack.segments[id].paused_at()
  loop {
    below = @stack.segments[point.segment].link()
    visit(edit self, point)
    if point.segment == id { return }
    point = below
  }
}

// Visits the position and the link of each frame from `top` down, until the rest of the segment's
// need no attention.
inline fn Memory.each_frame(edit self, top: Int, visit: fn(edit Memory, Int, Link)) {
  var frame = top
  loop {
    link = Link(@stack.words[frame])
    if not link.holds() { return }
    frame -= @frame_size(link)
    visit(edit self, frame, link)
  }
}

inline fn Memory.frame_size(self, link: Link) -> u32 {
  if link.is_large() { @large_frame_size(link) } else { link.site().frame_size() }
}

fn Memory.large_frame_size(self, link: Link) -> u32 {
  hint.no_inline()
  @bytecode.large_frames[link.next()].size
}

// Visits the values that a segment's frames hold, from `top` down.
inline fn Memory.each_held(edit self, top: Int, visit: fn(edit Memory, Word)) {
  @each_frame(top, (edit memory, frame, link) => {
    if link.is_large() {
      hint.cold_path()
      bytecode = copy memory.bytecode
      bytecode.value.each_far_slot(
        link,
        slot => visit(edit memory, memory.stack.words[frame + slot]),
      )
    }

    link.each_held(slot => visit(edit memory, memory.stack.words[frame + slot]))
  })
}

// Visits the values that one segment of a continuation holds, in its frames and as a state.
inline fn Memory.each_paused(edit self, id: SegmentId, point: Point, visit: fn(edit Memory, Word)) {
  @each_held(point.top, visit)
  if point.segment != id { visit(edit self, @stack.segments[point.segment].state) }
}

// Returns whether that was the value's last holder.
inline fn Memory.lose_holder(edit self, value: Word) -> Bool {
  edit holders = @holders_of(value)
  holders -= 1
  holders == 0
}

inline fn Memory.holders_of(self, value: Word) -> edit Int {
  if Kind.pair.includes(value) {
    @pairs.cells[word.index_in(value)].holders
  } else {
    @stack.segments[word.index_in(value)].holders()
  }
}

// Frees a value that has no holders, and then all that's left without one.
fn Memory.free_all(edit self, first: Word) {
  hint.no_inline()
  var value = first
  loop {
    index = word.index_in(value)
    if Kind.pair.includes(value) { @free_pair(index) } else { @free_continuation(u32(index)) }
    if @pending == 0 { return }
    value = @pending
    @pending = replace(edit @holders_of(value), 0)
  }
}

inline fn Memory.free_pair(edit self, index: Int) {
  Pair { first, second, .. } = @pairs.cells[index]
  @pairs.free(index)
  @release_later(first)
  @release_later(second)
}

inline fn Memory.free_continuation(edit self, id: SegmentId) {
  @each_segment(id, (edit memory, point) => {
    memory.each_paused(id, point, Memory.release_later)
    memory.free_segment(point.segment)
  })
}

inline fn Memory.release_later(edit self, value: Word) {
  if not word.is_number(value) and @lose_holder(value) {
    next = replace(edit @pending, value)
    @holders_of(value) = next
  }
}

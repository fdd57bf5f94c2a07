// All that a run allocates, and the counting of who holds it.

import ./bytecode { Bytecode, Site, continuation_slot }
import ./fault { Fault }
import ./pairs { Pairs }
import ./routes { Routes, no_memo }
import ./scopes { Scope, Scopes }
import ./stack { Point, Segment, Stack }
import ./word { Word }

pub type Memory {
  sites: [Site],
  max_bytes: Int,
  pub routes: Routes,
  pub scopes: Scopes = Scopes(),
  pub stack: Stack = Stack(),
  pub pairs: Pairs = Pairs(),
  pub continuations_captured: Size = 0,
  pub readonly continuations_copied: Size = 0,

  // Values that `release` has yet to let go of. A list of any length is freed without recursion.
  pending: List<Word> = [],
}

pub fn Memory.new(bytecode: Bytecode, max_bytes: Int) -> Memory {
  Memory { sites: bytecode.sites, max_bytes, routes: Routes(bytecode.effects.size) }
}

// The size of the stack, the pairs and the scopes. Freed ones are kept for reuse, so it never
// falls.
pub inline fn Memory.bytes(self) -> Int {
  8 * @stack.words.size
    + 48 * @stack.segments.size
    + 24 * @pairs.cells.size
    + 72 * @scopes.all.size
    + @routes.bytes()
}

// Call this after anything that may have grown the memory.
pub inline fn Memory.check_size(self) fails Fault {
  if @bytes() > @max_bytes { fail Fault { name: "the program", cause: :out_of_memory } }
}

pub inline fn Memory.pair(edit self, first: Word, second: Word) -> Word fails Fault {
  index = @pairs.add(first, second)
  if index == @pairs.cells.size - 1 { @check_size() }
  word.of_pair(index)
}

// Counts one more holder of a value.
pub inline fn Memory.retain(edit self, value: Word) { retain(edit @pairs, edit @scopes, value) }

// Counts one less, and frees all that's left without a holder.
pub inline fn Memory.release(edit self, value: Word) {
  if not word.is_number(value) { @release_all(value) }
}

// Gives up a pair in exchange for its halves.
pub inline fn Memory.split(edit self, index: Int) -> (Word, Word) {
  halves = (@pairs.cells[index].first, @pairs.cells[index].second)
  if not @pairs.let_go(index) {
    @retain(halves.0)
    @retain(halves.1)
  }

  halves
}

// Gives up a continuation in exchange for paused work that nothing else can resume. That's the
// continuation itself unless it has another holder.
pub inline fn Memory.claim_continuation(edit self, id: Size) -> Size fails Fault {
  if @scopes.all[id].holders == 1 { return id }
  @scopes.all[id].holders -= 1
  twin = @copy_continuation(id)
  @check_size()
  twin
}

// Puts a continuation's scopes inside `parent`. Their routes stay good if that's where they were.
pub inline fn Memory.adopt(edit self, id: Size, parent: Size) {
  @scopes.all[id].parent = u32(parent)
  memo = @scopes.all[id].memo
  if memo != no_memo and not @routes.are_good_under(memo, @scopes.all[parent].memo) {
    @each_scope(
      id,
      (edit memory, scope) => memory.routes.forget(edit memory.scopes.all[scope].memo),
    )
  }
}

pub inline fn Memory.free_scope(edit self, id: Size) {
  @routes.forget(edit @scopes.all[id].memo)
  @scopes.free(id)
}

fn Memory.copy_continuation(edit self, id: Size) -> Size {
  @continuations_copied += 1

  // The scopes refer to each other, so their twins are all made first.
  @each_scope(id, (edit memory, scope) => {
    twin = memory.scopes.add(memory.scopes.all[scope])
    memory.scopes.all[scope].twin = twin
  })

  var original = @scopes.all[id].paused_at
  var twin = @copy_segment(original)
  @scopes.all[@twin_of(id)].paused_at = twin
  loop {
    Segment { scope, below, .. } = @stack.segments[original.segment]
    if @scopes.all[scope].base == original.segment {
      @finish_twin(scope, twin.segment)
      if scope == id { return @twin_of(id) }
    }

    original = below
    above = replace(edit twin, @copy_segment(original))
    @stack.segments[above.segment].below = twin
  }
}

// The outermost twin's parent means nothing until it's resumed, and nor does the requester of a
// scope that has no request to answer.
fn Memory.finish_twin(edit self, scope: Size, base: Size) {
  Scope { state, parent, requester, twin, .. } = @scopes.all[scope]
  @retain(state)
  @scopes.all[twin].base = base
  @scopes.all[twin].parent = u32(@twin_of(parent))
  @scopes.all[twin].requester = @twin_of(requester)
}

fn Memory.copy_segment(edit self, point: Point) -> Point {
  twin = @stack.duplicate(point, @twin_of(@stack.segments[point.segment].scope))
  @stack.each_frame(@sites, twin, (edit frame, site) => {
    for slot in site.held { retain(edit @pairs, edit @scopes, frame[slot]) }
    if site.is_in_place {
      scope = word.index_in(frame[continuation_slot])
      frame[continuation_slot] = word.of_continuation(@scopes.all[scope].twin)
    }
  })

  twin
}

inline fn Memory.twin_of(self, scope: Size) -> Size { @scopes.all[scope].twin }

// Visits each scope of a continuation, innermost first. It follows the segments, since the parents
// skip the scopes that are under a clause which is running in place.
inline fn Memory.each_scope(edit self, id: Size, visit: fn(edit Memory, Size)) {
  var segment = @scopes.all[id].paused_at.segment
  loop {
    scope = @stack.segments[segment].scope
    visit(edit self, scope)
    if scope == id { return }
    segment = @stack.segments[@scopes.all[scope].base].below.segment
  }
}

fn Memory.release_all(edit self, first: Word) {
  var value = first
  loop {
    index = word.index_in(value)
    if word.kind_of(value) == :pair { @release_pair(index) } else { @release_continuation(index) }
    value = @pending.pop() else return
  }
}

fn Memory.release_pair(edit self, index: Int) {
  halves = [@pairs.cells[index].first, @pairs.cells[index].second]
  if not @pairs.let_go(index) { return }
  for half in halves { postpone(edit @pending, half) }
}

fn Memory.release_continuation(edit self, id: Size) {
  @scopes.all[id].holders -= 1
  if @scopes.all[id].holders > 0 { return }

  var point = @scopes.all[id].paused_at
  loop {
    @stack.each_frame(@sites, point, (edit frame, site) => {
      for slot in site.held { postpone(edit @pending, frame[slot]) }
    })

    segment = @stack.segments[point.segment]
    @stack.free(point.segment)
    if @scopes.all[segment.scope].base == point.segment {
      postpone(edit @pending, @scopes.all[segment.scope].state)
      @free_scope(segment.scope)
      if segment.scope == id { return }
    }

    point = segment.below
  }
}

inline fn retain(edit pairs: Pairs, edit scopes: Scopes, value: Word) {
  match word.kind_of(value) {
    :number => {}
    :pair => pairs.cells[word.index_in(value)].holders += 1
    :continuation => scopes.all[word.index_in(value)].holders += 1
  }
}

inline fn postpone(edit pending: List<Word>, value: Word) {
  if not word.is_number(value) { pending.push(value) }
}

// Stack segments, which are all carved from one list of words.
//
// A stack grows by linking a new segment on top, so growing moves no frame. The first word of a
// segment is its floor, which is where its first frame returns to. Leaving a segment is then an
// ordinary return.
//
// A *scope* is one installation of a handler. Its body starts on a new segment, which stands for
// the scope, so a request can cut the stack there by changing one link. A *continuation* is a scope
// that has been cut off, along with everything above it, so capturing one allocates nothing.

part continuations

import ./bytecode { Floor, window }
import ./clauses { Row, no_clauses }
import ./routes { MemoId, no_memo }
import ./sizes { SizeClass, class_count, roomy, size_of }
import ./word { Word }

// Stacks stop taking roomy segments early once there are this many, so that very many of them don't
// each keep one.
const most_borrowed = 16

// Copies go on borrowing until there are this many, which is 84 KB. A search that backtracks needs
// only one for each choice that it's in the middle of.
const most_borrowed_by_copies = 40

// What a word and a `Segment` record count for in a run's `peak_bytes`.
const word_bytes = 8
const segment_bytes = 48

pub type SegmentId = u32

// The segment and the scope that a run starts in. It has no handler.
pub const outermost: SegmentId = 0

// The top of a stack that's waiting for a value. The word at `top` says where that goes, and is
// also slot 0 of any frame that's pushed there.
pub data Point { segment: SegmentId, top: Int }

// If the segment is a continuation's own, it has no link, parent or state. Use the methods in
// continuations.stet in place of those.
pub data Segment {
  end: Int,
  class: SizeClass,

  // The class that its stack asked for. It's smaller than `class` if the segment is *borrowed*.
  wanted: SizeClass,

  // What's below, and is waiting for this segment's result. A vacant one links to the next.
  link_segment: SegmentId = outermost,
  link_top: Int = 0,

  // The scope whose body this segment is part of. That's the segment itself, if it's a scope.
  base: SegmentId = outermost,

  // The rest keep these values unless the segment is a scope. Its parent is asked next, for a
  // request that it doesn't take. The state is 0 while a clause has it.
  parent: SegmentId = outermost,
  row: Row = no_clauses,
  memo: MemoId = no_memo,
  state: Word = 0,
}

pub inline fn Segment.link(self) -> Point { Point { segment: @link_segment, top: @link_top } }

// Links the segment to a point, and returns what it was linked to.
pub inline fn Segment.relink(edit self, point: Point) -> ignorable Point {
  Point {
    segment: replace(edit @link_segment, point.segment),
    top: replace(edit @link_top, point.top),
  }
}

pub inline fn Segment.start(self) -> Int { @end - size_of(@class) }

pub inline fn Segment.is_borrowed(self) -> Bool { @wanted != @class }

pub spec fn Segment.has(self, position: Int) -> Bool { @end - size_of(@class) <= position < @end }

pub type Stack {
  // The last `window` words are in no segment, so that any frame has that many after its start.
  pub words: List<Word>,
  pub segments: List<Segment> = [],

  // The first vacant segment of each class, or `outermost`.
  vacant: [SegmentId; class_count] = [outermost; class_count],
  roomy_count: Int = 0,
  pub readonly in_use: Int = 0,
}

// There's room for a few small segments, so that a short run never moves its words.
pub fn Stack.new() -> Stack {
  claim result.is_laid_out()

  var words = List<Word>()
  words.reserve(window + 64)
  words.grow_by(window, 0)
  Stack { words }
}

// Whether no two segments share a word, and none has a word of the last window.
pub spec fn Stack.is_laid_out(self) -> Bool {
  @words.size >= window
    and (every segment in @segments {
      size_of(segment.class) <= segment.end <= @words.size - window
    })
    and every later in 0..@segments.size {
      every earlier in 0..later {
        @segments[earlier].end <= @segments[later].end - size_of(@segments[later].class)
      }
    }
}

// Whether each segment that there was is still where it was.
pub spec fn Stack.keeps_layout(self, before: Stack) -> Bool {
  @segments.size >= before.segments.size
    and (every id, was in before.segments {
      @segments[id].end == was.end and @segments[id].class == was.class
    })
    and if before.is_laid_out() { @is_laid_out() }
}

// Whether the words that there were are the same, except perhaps for those from `from` up to `to`.
pub spec fn Stack.keeps_words_outside(self, before: Stack, from: Int, to: Int) -> Bool {
  @words.size >= before.words.size and every position in 0..before.words.size {
    from <= position < to or @words[position] == before.words[position]
  }
}

pub fn Stack.bytes(self) -> Int {
  word_bytes * (@words.size - window) + segment_bytes * @segments.size
}

// How much carving a segment adds to a stack's bytes.
pub fn bytes_of(class: SizeClass) -> Int { word_bytes * size_of(class) + segment_bytes }

// Links a vacant segment to `below`, and returns where its first frame goes.
pub inline fn Stack.begin(
  edit self,
  floor: Floor,
  below: Point,
  class: SizeClass,
  wanted: SizeClass,
) -> Point {
  claim @keeps_layout(old self)
  claim @segments.get(result.segment) is some(begun)
    and begun.class == class
    and result.top == begun.start()
  claim @keeps_words_outside(old self, result.top, result.top + 1)

  id = @allocate(class)
  base = if floor is :segment { @segments[below.segment].base } else { id }
  edit segment = @segments[id]
  segment = Segment {
    end: segment.end,
    class,
    wanted,
    link_segment: below.segment,
    link_top: below.top,
    base,
  }

  top = segment.start()
  @words[top] = floor.link().word()
  Point { segment: id, top }
}

// The class for a handler's body that asks for `wanted`. A roomy segment is only vacant once some
// stack has outgrown its first, so a program whose bodies do that is saved from doing it each time.
pub inline fn Stack.class_to_start(self, wanted: SizeClass) -> SizeClass {
  claim size_of(result) >= size_of(wanted)

  if wanted < roomy and @has_vacant(roomy) and @roomy_count < most_borrowed {
    roomy
  } else {
    wanted
  }
}

// The class that a frame asks for if it has no room in a segment.
pub fn Stack.class_above(self, id: SegmentId, extent: u32) -> SizeClass {
  claim size_of(result) >= extent

  max(sizes.doubled(@segments[id].class), sizes.class_for(extent))
}

// The class for a stack that has outgrown a segment, and asks for `wanted`.
pub inline fn Stack.class_to_grow(self, wanted: SizeClass) -> SizeClass {
  claim size_of(result) >= size_of(wanted)

  if @roomy_count < most_borrowed { max(wanted, roomy) } else { wanted }
}

// Whether work that has `count` borrowed segments may be copied as it is.
pub inline fn Stack.can_lend_to_copy(self, count: Size) -> Bool {
  count == 0 or @roomy_count <= most_borrowed_by_copies - count
}

// Cuts a segment down to the size that its stack asked for. The words past its new end are never
// used again, which is little to lose since so few segments are ever borrowed.
pub fn Stack.trim(edit self, id: SegmentId) {
  require size_of(@segments[id].wanted) <= size_of(@segments[id].class)
  claim if (old self).is_laid_out() { @is_laid_out() }
  claim @segments[id].start() == (old @segments)[id].start() and @words == old @words

  edit segment = @segments[id]
  segment.end = segment.start() + size_of(segment.wanted)
  segment.class = segment.wanted
}

// Copies the part of a segment that's in use, which ends at `point`, to a vacant one. Returns the
// same point in the copy. That has the same links, and no memo.
pub inline fn Stack.make_twin(edit self, point: Point) -> Point {
  spec original = (old @segments)[point.segment]

  claim @keeps_layout(old self)
  claim @segments.get(result.segment) is some(twin)
    and twin == Segment { ..original, end: twin.end, memo: no_memo }
  claim if original.has(point.top)
      and (old self).is_laid_out()
      and result.segment != point.segment {
    twin = @segments[result.segment]
    @keeps_words_outside(old self, twin.start(), twin.end)
      and twin.end - result.top == original.end - point.top
      and every below in 0..=point.top - original.start() {
        @words[result.top - below] == (old @words)[point.top - below]
      }
  }

  source = @segments[point.segment]
  id = @allocate(source.class)
  edit twin = @segments[id]
  twin = Segment { ..source, end: twin.end, memo: no_memo }
  (start, distance) = (source.start(), twin.end - source.end)
  @move_words(start, start + distance, point.top + 1 - start)
  Point { segment: id, top: point.top + distance }
}

// The segment's memo has to be forgotten first.
pub inline fn Stack.free(edit self, id: SegmentId) {
  claim @keeps_layout(old self)

  edit segment = @segments[id]
  segment.link_segment = replace(edit @vacant[segment.class], id)
  @in_use -= 1
}

// Copies words down, or to another segment. Most runs are too short for a call to pay.
pub inline fn Stack.move_words(edit self, from: Int, to: Int, count: Int) {
  claim if count > 0 { 0 <= to and to + count <= @words.size and 0 <= from }
  claim @keeps_words_outside(old self, to, to + count) and @words.size == old @words.size
  claim if to <= from or from + count <= to {
    every offset in 0..count { @words[to + offset] == (old @words)[from + offset] }
  }

  if count > 8 { return @words.copy_items(from, to, count) }
  for offset in 0..count { @words[to + offset] = @words[from + offset] }
}

pub inline fn Stack.has_vacant(self, class: SizeClass) -> Bool { @vacant[class] != outermost }

// Adds a vacant segment. The first is `outermost`, and has to be used at once.
pub fn Stack.carve(edit self, class: SizeClass) {
  claim @keeps_layout(old self)
  claim @bytes() == (old self).bytes() + bytes_of(class)

  @words.grow_by(size_of(class), 0)
  @segments.push(Segment { end: @words.size - window, class, wanted: class })
  @vacant[class] = u32(@segments.size - 1)
  @roomy_count += Int(class == roomy)
}

inline fn Stack.allocate(edit self, class: SizeClass) -> SegmentId {
  // Only a segment that's used after it's freed could break this.
  require @segments[@vacant[class]].class == class

  @in_use += 1
  replace(edit @vacant[class], @segments[@vacant[class]].link_segment)
}

// Stack segments, which are all carved from one list of words.
//
// A stack grows by linking a new segment on top, so a frame stays where it is. The first two words
// of a segment are its floor: a frame of one slot, and the site where that frame waits. Returning
// from the segment's first real frame is then an ordinary return, into the floor.

import ./bytecode { Floor, Site }
import ./word { Word }

// A segment of class c has `smallest << c` words. Each new segment of a stack is twice as large as
// the last, up to `usual_largest_class`, so a shallow stack is small and a deep one has few links.
const smallest = 32
const usual_largest_class = 7
const class_count = 29

type SizeClass = Int where 0 <= it < class_count

// The top of a stack that's waiting for a value. The word at `top` is the number of its Site, and
// is also slot 0 of any frame that's pushed there.
pub data Point { segment: Size, top: Size }

// For a link that's never followed.
pub const nowhere = Point { segment: 0, top: 0 }

// `scope` is the one whose body the segment belongs to.
pub data Segment { start: Size, end: Size, class: SizeClass, scope: Size, below: Point }

pub type Stack {
  pub words: List<Word> = [],
  pub segments: List<Segment> = [],

  // The first vacant segment of each class. Each one's `below.segment` is the next, or itself.
  vacant: [Size?; class_count] = [none; class_count],
  pub readonly in_use: Size = 0,
  pub readonly copied: Size = 0,
}

pub fn Stack.new() -> Stack { Stack {} }

// Begins a small stack with room for a frame of `extent` slots, and returns where that frame goes.
pub fn Stack.begin(edit self, floor: Floor, scope: Size, below: Point, extent: u32) -> Point {
  @link(floor, scope, below, class_for(extent))
}

// Returns where a frame goes that has no room at `below`.
pub fn Stack.extend(edit self, below: Point, extent: u32) -> Point {
  doubled = min(@segments[below.segment].class + 1, usual_largest_class)
  @link(:segment, @segments[below.segment].scope, below, max(doubled, class_for(extent)))
}

// Copies the part of a segment that's in use, which ends at `point`, and returns the same point in
// the copy. The caller has to say what's below it.
pub fn Stack.duplicate(edit self, point: Point, scope: Size) -> Point {
  Segment { start, class, .. } = @segments[point.segment]
  id = @allocate(class)
  edit twin = @segments[id]
  twin.scope = scope
  @words.copy_items(start, twin.start, point.top + 1 - start)
  @copied += 1
  Point { segment: id, top: twin.start + point.top - start }
}

// Calls `visit` with the slots and the site of each frame in a segment, from `point` down.
pub inline fn Stack.each_frame(
  edit self,
  sites: [Site],
  point: Point,
  visit: fn(edit [Word], Site),
) {
  bottom = @segments[point.segment].start + 1
  var top = Int(point.top)
  while top > bottom {
    site = sites[@words[top]]
    visit(edit @words[top - site.frame_size..top], site)
    top -= site.frame_size
  }
}

pub inline fn Stack.free(edit self, id: Size) {
  edit segment = @segments[id]
  segment.below.segment = @vacant[segment.class] else id
  @vacant[segment.class] = id
  @in_use -= 1
}

inline fn Stack.link(
  edit self,
  floor: Floor,
  scope: Size,
  below: Point,
  class: SizeClass,
) -> Point {
  id = @allocate(class)
  edit segment = @segments[id]
  segment.scope = scope
  segment.below = below
  @words[segment.start + 1] = Int(floor)
  Point { segment: id, top: segment.start + 1 }
}

inline fn Stack.allocate(edit self, class: SizeClass) -> Size {
  @in_use += 1
  id = @vacant[class] else return @carve(class)
  next = @segments[id].below.segment
  @vacant[class] = if next == id { none } else { next }
  id
}

fn Stack.carve(edit self, class: SizeClass) -> Size {
  start = @words.size
  @words.grow_by(smallest << class, 0)
  @segments.push(Segment { start, end: @words.size, class, scope: 0, below: nowhere })
  @segments.size - 1
}

// The smallest class that has room for a floor and a frame.
fn class_for(extent: u32) -> SizeClass {
  claim 1 + extent <= smallest << result

  (Int(extent) / smallest).bit_width()
}

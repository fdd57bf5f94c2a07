// Parts a paused clause from the work that it's running on top of.
//
// A clause that's running in place may be paused by a request of its own, with its requester's
// frames still below it. That costs nothing until the paused work is copied, or resumed under other
// handlers, which would go through those frames too. So the clause is first *detached*, once: its
// requester's work becomes a continuation that it holds, as if it had never run in place.

part of memory

// Detaches each clause that's running in place in a continuation.
pub fn Memory.detach_clauses(edit self, id: SegmentId) fails Fault {
  claim if Memory.move_clauses never called { succeeds and identical(self, old self) }
  claim @keeps_to_limit(old self)

  hint.no_inline()
  paused_at = @stack.segments[id].paused_at()
  var scope = @stack.segments[id].requester()
  if @is_in_clause(paused_at, scope) {
    moved = @move_clauses(paused_at, scope)
    @stack.segments[id].set_paused_at(moved)
  }

  // A clause may also have installed any of the handlers that are inside the continuation.
  while scope != id {
    (below, parent) = (@stack.segments[scope].link(), @stack.segments[scope].parent)
    if @is_in_clause(below, parent) {
      moved = @move_clauses(below, parent)
      @stack.segments[scope].relink(moved)
    }

    scope = parent
  }
}

// Work is on top of the body of the scope that it asks first, unless a clause is in between.
inline fn Memory.is_in_clause(self, work: Point, asks: SegmentId) -> Bool {
  @stack.segments[work.segment].base != asks
}

// Moves the frames of some clauses, and of their callees, from `top` to the body of the scope that
// they run under. Returns their new top.
fn Memory.move_clauses(edit self, top: Point, scope: SegmentId) -> Point {
  require @is_in_clause(top, scope)

  var spans = List<Span>(), emptied = List<SegmentId>(), point = top
  while @is_in_clause(point, scope) {
    if @find_clause(point) is some(clause) {
      bottom = clause.top - clause.size
      spans.push(Span { top: point.top, bottom })
      point = @capture_below(clause, Point { segment: point.segment, top: bottom })
    } else {
      spans.push(@span_below(point))
      emptied.push(point.segment)
      point = @stack.segments[point.segment].link()
    }
  }

  @restack_all(spans, emptied, point)
}

// The innermost frame that's running in place, from a point down to the floor of its segment.
fn Memory.find_clause(self, point: Point) -> WaitingFrame? {
  var top = point.top
  while top > @stack.segments[point.segment].start() {
    frame = @waiting_at(top)
    if Link(@stack.words[top]).is_in_place() { return frame }
    top -= frame.size
  }

  none
}

// Captures the work that's waiting below a clause's frame, and has the clause go on in the version
// of its ops that holds a continuation. Returns the top of what's left.
fn Memory.capture_below(edit self, clause: WaitingFrame, below: Point) -> Point {
  edit slot = @stack.words[below.top + continuation_slot]
  asker = Asker.of(slot)
  slot = word.of_continuation(asker.scope)
  edit link = @stack.words[clause.top]
  link = @bytecode.detached_links[Link(link).next()].word()
  @capture(asker, below).below
}

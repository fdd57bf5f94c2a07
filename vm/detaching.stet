// Parts a paused clause from the work that it's running on top of.
//
// A clause that's running in place may be paused by a request of its own, with its requester's
// frames still below it. That costs nothing until the paused work is copied, or resumed under other
// handlers, which would go through those frames too. So the clause is first *detached*, once: its
// requester's work becomes a continuation that it holds, as if it had never run in place.

part of memory

// Detaches each clause that's running in place in a continuation.
pub fn Memory.detach_clauses(edit self, id: SegmentId) fails Fault {
  claim if Memory.move_clauses never called { succeeds and identical(self, old self) }
  claim @keeps_to_limit(old self)

  hint.no_inline()
  var above = id
  loop {
    // Work is on top of the body of the scope that it asks first, unless a clause is in between.
    (top, scope) = (@stack.segments[above].link(), @stack.segments[above].parent)
    if @stack.segments[top.segment].base != scope {
      moved = @move_clauses(top, scope)
      @stack.segments[above].relink(moved)
    }

    if scope == id { return }
    above = scope
  }
}

// Moves the frames of some clauses, and of their callees, from `top` to the body of the scope that
// they run under. Returns their new top.
fn Memory.move_clauses(edit self, top: Point, scope: SegmentId) -> Point {
  require @stack.segments[top.segment].base != scope

  var spans = List<Span>(), emptied = List<SegmentId>(), point = top
  while @stack.segments[point.segment].base != scope {
    if @find_clause(point) is some(clause) {
      bottom = clause.top - clause.size
      spans.push(Span { top: point.top, bottom })
      point = @capture_below(clause, Point { segment: point.segment, top: bottom })
    } else {
      spans.push(@span_below(point))
      emptied.push(point.segment)
      point = @stack.segments[point.segment].link()
    }
  }

  @restack_all(spans, emptied, point)
}

// The innermost frame that's running in place, from a point down to the floor of its segment.
fn Memory.find_clause(self, point: Point) -> WaitingFrame? {
  var top = point.top
  while top > @stack.segments[point.segment].start() {
    frame = @waiting_at(top)
    if Link(@stack.words[top]).is_in_place() { return frame }
    top -= frame.size
  }

  none
}

// Captures the work that's waiting below a clause's frame, and has the clause go on in the version
// of its ops that holds a continuation. Returns the top of what's left.
fn Memory.capture_below(edit self, clause: WaitingFrame, below: Point) -> Point {
  edit slot = @stack.words[below.top + continuation_slot]
  Asker { scope, requester } = Asker.of(slot)
  slot = word.of_continuation(scope)
  edit link = @stack.words[clause.top]
  link = @bytecode.detached_links[Link(link).next()].word()

  edit paused = @stack.segments[scope]
  paused.parent = requester
  paused.holders() = 1
  @continuations_captured += 1
  paused.relink(below)
}

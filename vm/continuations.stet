// A scope while it's cut off from the stack, as a continuation.
//
// It then has nothing below it, no parent and no state. To keep every segment small, it has its own
// three facts in those fields. Only this file knows which is where.

part of stack

// The top of the paused work, where its request is waiting for an answer.
pub inline fn Segment.paused_at(self) -> Point { @link() }

// Records that the paused work has been moved, or that this is a copy of it.
pub inline fn Segment.set_paused_at(edit self, point: Point) { @relink(point) }

// The scope that made the request, and that the work asks first once it's resumed. It's the
// continuation's own scope, or one whose parents lead out to that.
pub inline fn Segment.requester(self) -> edit SegmentId { @parent }

// How many holders the continuation has.
pub inline fn Segment.holders(self) -> edit Int { @state }

// Where a scope is on the stack: what's waiting for its result, and the scope that's asked next.
pub data Surroundings { below: Point, parent: SegmentId }

// Turns a scope into a continuation that has one holder, and returns where it was. Something else
// has to have taken its state.
pub inline fn Segment.cut_off(edit self, paused_at: Point, requester: SegmentId) -> Surroundings {
  claim @is_cut_from(old self, paused_at, requester)

  left = Surroundings { below: @relink(paused_at), parent: replace(edit @parent, requester) }
  @holders() = 1
  left
}

// Turns a continuation back into a scope. It has to have no other holder.
pub inline fn Segment.put_back(edit self, around: Surroundings, state: Word) {
  (@state, @parent) = (state, around.parent)
  @relink(around.below)
}

// Whether this is a new continuation, and is otherwise the scope that it was.
pub spec fn Segment.is_cut_from(
  self,
  scope: Segment,
  paused_at: Point,
  requester: SegmentId,
) -> Bool {
  @paused_at() == paused_at
    and @requester() == requester
    and @holders() == 1
    and @as_scope(scope.link(), scope.parent, scope.state) == scope
}

pub spec fn Segment.as_scope(self, below: Point, parent: SegmentId, state: Word) -> Segment {
  Segment { ..self, link_segment: below.segment, link_top: below.top, parent, state }
}

pub spec fn Segment.differs_only_in_holders(self, other: Segment) -> Bool {
  self == Segment { ..other, state: @state }
}

// Makes a continuation, and gets one ready to be resumed.

part of memory

// Makes a continuation of the work from a request out to its handler. Returns what was around that.
pub inline fn Memory.capture(edit self, asker: Asker, paused_at: Point) -> Surroundings {
  left = @stack.segments[asker.scope].cut_off(paused_at, asker.requester)
  @continuations_captured += 1
  left
}

// Gives up a continuation in exchange for paused work that nothing else can resume, and whose
// routes are good under `parent`. That's the continuation itself unless it has another holder.
pub inline fn Memory.prepare_to_resume(edit self, id: SegmentId, parent: SegmentId) -> SegmentId
    fails Fault {
  spec holders = (old @stack.segments)[id].holders()

  claim @continuations_copied == old @continuations_copied + Int(holders > 1)
  claim if holders <= 1 { Stack.make_twin never called }
  claim if holders <= 1 and succeeds { result == id }
  claim if holders <= 1 and Memory.move_clauses never called {
    succeeds and @stack.words == old @stack.words
  }

  claim if holders > 1 and succeeds { Stack.make_twin called }

  // Without a copy, or a clause to detach, it makes no difference how many calls deep the work is.
  claim if holders <= 1 {
    Memory.each_segment never called and Memory.each_frame never called
  }

  // Work that's resumed somewhere else doesn't keep its routes to the handlers that it has left.
  claim if holders <= 1 and succeeds and parent != id {
    memo = @stack.segments[id].memo
    memo == no_memo or @routes.are_good_under(memo, @stack.segments[parent].memo)
  }

  edit paused = @stack.segments[id]
  if paused.holders() > 1 {
    paused.holders() -= 1
    return @copy_continuation(id)
  }

  if paused.memo != no_memo
      and not @routes.are_good_under(paused.memo, @stack.segments[parent].memo) {
    // The scopes below a clause that's running in place have routes too. Once it's detached, those
    // are another continuation's, and are checked when that's resumed.
    @detach_clauses(id)
    @forget_routes(id)
  }

  id
}

// Forgets the routes of each of a continuation's scopes.
fn Memory.forget_routes(edit self, id: SegmentId) {
  var scope = @stack.segments[id].requester()
  loop {
    @routes.forget(edit @stack.segments, scope)
    if scope == id { return }
    scope = @stack.segments[scope].parent
  }
}

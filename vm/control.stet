// The common cases of the ops that call, return, and cut and join stacks. One that returns none has
// changed nothing that matters, and leaves the op to rare.stet.

part of machine

inline fn Machine.call(edit self, at: Cursor, site: Site, callee: Callee) -> Cursor? {
  proved require @may_wait(at, site)
  proved require bounds.starts_with(@rooms, callee.entry, callee.extent)
  claim @is_in_bounds(result else at)
  claim if (old self).has_window(at) { @has_window(result else at) }
  claim (old self).state_at(at).has_called(@state_at(result else at), site, callee)

  top = @wait(at, site)
  if @has_room(top, callee.extent) { @cursor(callee.entry, top) } else { none }
}

inline fn Machine.tail_call(edit self, at: Cursor, frame_size: u32, callee: Routine) -> Cursor? {
  proved require @is_in_bounds(at)
    and @may_write(at.frame, 1)
    and bounds.routine_fits(@rooms, callee)
  claim @is_in_bounds(result else at)
  claim if (old self).has_window(at) { @has_window(result else at) }

  if not @has_room(at.frame, callee.extent) { return none }
  @move_words(at.frame + frame_size + 1, at.frame + 1, callee.parameter_count)
  at.jump_if(true, callee.entry)
}

inline fn Machine.has_room(self, top: Int, extent: u32) -> Bool { top + extent <= @limit }

// Makes the running frame wait at a site, and returns the top of the stack.
inline fn Machine.wait(edit self, at: Cursor, site: Site) -> Int {
  proved require @may_write(at.frame + site.frame_size(), 1)

  link = Link.new(site, u32(at.address + 1), Link(@get(at, 0)))
  @set(at, site.frame_size(), link.word())
  at.frame + site.frame_size()
}

// Continues the frame that waits below `top`.
inline fn Machine.deliver(edit self, top: Int, value: Word) -> Cursor {
  claim @is_in_bounds(result) and @has_window(result)
  claim if value % 2 == 0 { @memory.stack.segments == old @memory.stack.segments }
  claim @state_at(result).continues(old @memory.stack.words[top], top, value)

  link = Link(@memory.stack.words[top])
  at = @cursor(link.next(), top - link.site().frame_size())
  @is_intact = proof_only(
    @is_in_bounds(at) and @may_write(at.frame + link.site().result_slot(), 1) and @is_intact
  )
  @set(at, link.site().result_slot(), value)
  if link.must_release(value) {
    hint.cold_path()
    @memory.discard(value)
  }

  at
}

// Frees the running segment, and returns the top of the one below.
inline fn Machine.pop_segment(edit self) -> Int {
  id = @segment
  below = @memory.stack.segments[id].link()
  top = @return_to(below)
  @memory.free_segment(id)
  top
}

inline fn Machine.switch_to(edit self, segment: SegmentId) {
  // The claims about writes are in terms of these two, so they have to be the segment's own.
  claim every position: Int {
    (@start <= position < @limit) == @memory.stack.segments[segment].has(position)
  }

  @segment = segment
  @limit = @memory.stack.segments[segment].end
  @start = proof_only(max(@limit - size_of(@memory.stack.segments[segment].class), Int.min_value()))
}

// Goes back to the segment of a stack that has been waiting, and returns its top.
inline fn Machine.return_to(edit self, point: Point) -> Int {
  @switch_to(point.segment)
  @is_intact = proof_only(@may_write(point.top, 1) and @is_intact)
  point.top
}

// Starts a handler's body in a new scope, whose result goes to `top`.
inline fn Machine.install(
  edit self,
  top: Int,
  arguments: Int,
  row: Row,
  state: Word,
  body: Routine,
) -> Cursor? {
  proved require bounds.routine_fits(@rooms, body)
  claim if result is some(next) {
    @is_in_bounds(next) and @has_window(next)
  } else {
    identical(self, old self)
  }

  // The body asks its own handler first, and then those that its caller would have.
  claim if result is not none {
    installed = @memory.stack.segments[@scope]
    installed.row == row and installed.state == state and installed.parent == old @scope
  }

  class = @memory.stack.class_to_start(body.class)
  if not @memory.stack.has_vacant(class) { return none }
  start = @memory.stack.begin(:scope, Point { segment: @segment, top }, class, body.class)
  edit scope = @memory.stack.segments[start.segment]
  (scope.row, scope.state, scope.parent) = (row, state, replace(edit @scope, start.segment))
  @switch_to(start.segment)
  @move_words(arguments, start.top + 1, body.parameter_count)
  @cursor(body.entry, start.top)
}

// The scope that takes a request, with its state and its clause.
data Taker { scope: SegmentId, state: Word, clause: Clause }

// Finds what takes an effect, unless that needs a search.
inline fn Machine.taker(self, effect: u32) -> Taker? {
  claim if result is some(taker) {
    @memory.stack.segments.get(taker.scope) is some(scope)
      and takes(@clauses, scope, effect)
      and taker.state == scope.state
      and taker.clause == @clauses[scope.row + 1 + effect]
  }

  claim if @is_settled(@scope) and result is some(taker) {
    taker.scope == @nearest(@scope, effect) and taker.scope != outermost
  }

  var id = @scope, passed = 0
  loop {
    invariant if @is_settled(@scope) {
      id == outermost
        or id == @nearest(@scope, effect)
        or (@is_settled(id) and @nearest(id, effect) == @nearest(@scope, effect))
    }

    scope = @memory.stack.segments[id]
    if clauses.find(@clauses, scope.row, column_of(effect)) is some(clause) {
      return Taker { scope: id, state: scope.state, clause }
    }

    hint.cold_path()
    if passed >= routes.near { return none }
    proof if @is_settled(@scope) and id != outermost {
      routes.next_skips_no_taker(@memory.routes, @memory.stack.segments, @clauses, id, effect)
    }

    id = @memory.routes.next(scope, effect)
    passed += 1
  }
}

inline fn Machine.asker(self, taker: Taker) -> Asker {
  Asker { scope: taker.scope, requester: @scope }
}

// Any arguments after the first are already in their places past the frame.
inline fn Machine.perform(edit self, at: Cursor, request: CompiledRequest) -> Cursor? {
  proved require @may_wait(at, request.site)
  claim @is_in_bounds(result else at)
  claim if (old self).has_window(at) { @has_window(result else at) }
  claim if (old self).is_settled(old @scope) and result is some(next) {
    @has_started(old self, (old self).nearest(old @scope, request.effect), request.effect, next)
  }

  taker = try @taker(request.effect)
  proof clause_is_checked(self, taker.scope, request.effect)
  top = @wait(at, request.site)
  argument = @value(at, request.argument)
  if not @can_call(taker, top, argument) { return none }
  @start_in_place(@cursor(taker.clause.entry, top), @asker(taker), argument)
}

// Whether a request that waits at `top` can start its clause right there, like a callee.
inline fn Machine.can_call(self, taker: Taker, top: Int, argument: Word) -> Bool {
  taker.clause.start.is_called(argument, taker.state) and @has_room(top, taker.clause.extent)
}

// These are `perform` for an effect that's likely to have a certain shortcut (see shortcuts.stet).

inline fn Machine.perform_read(edit self, at: Cursor, request: CompiledRequest) -> Cursor? {
  proved require @may_wait(at, request.site)
  claim @is_in_bounds(result else at)
  claim if (old self).has_window(at) { @has_window(result else at) }

  claim if (old self).is_settled(old @scope) and result is not none {
    nearest = (old self).nearest(old @scope, request.effect)
    @get(at, request.site.result_slot()) == (old @memory.stack.segments)[nearest].state
  }

  taker = try @taker(request.effect)
  if taker.clause.start is not :read { return none }
  if not word.is_number(taker.state) {
    hint.cold_path()
    if not request.site.is_discarding() { @memory.retain(taker.state) }
  }

  @put(at, request.site.result_slot(), taker.state)
}

inline fn Machine.perform_write(edit self, at: Cursor, request: CompiledRequest) -> Cursor? {
  proved require @may_wait(at, request.site)
  claim @is_in_bounds(result else at)
  claim if (old self).has_window(at) { @has_window(result else at) }

  // Only the nearest handler changes, if its old state was a number and so frees nothing.
  claim if (old self).is_settled(old @scope) and result is not none {
    (before, nearest) = (old @memory.stack.segments, (old self).nearest(old @scope, request.effect))
    written = Segment { ..before[nearest], state: (old self).value(at, request.argument) }
    before[nearest].state % 2 != 0
      or @memory.stack.segments == before.with_item_at(nearest, written)
  }

  taker = try @taker(request.effect)
  :write(value) = taker.clause.start else return none
  @memory.stack.segments[taker.scope].state = @value(at, request.argument)
  if not word.is_number(taker.state) {
    hint.cold_path()
    @memory.discard(taker.state)
  }

  @put(at, request.site.result_slot(), value)
}

inline fn Machine.perform_pause(edit self, at: Cursor, request: CompiledRequest) -> Cursor? {
  proved require @may_wait(at, request.site)
  claim @is_in_bounds(result else at)
  claim if (old self).has_window(at) { @has_window(result else at) }

  taker = try @taker(request.effect)
  if taker.clause.start is not :pause or not word.is_number(taker.state) { return none }
  @pause(@wait(at, request.site), @asker(taker))
}

inline fn Machine.perform_pause_with(edit self, at: Cursor, request: CompiledRequest) -> Cursor? {
  proved require @may_wait(at, request.site)
  claim @is_in_bounds(result else at)
  claim if (old self).has_window(at) { @has_window(result else at) }

  taker = try @taker(request.effect)
  :pause_with(pairing) = taker.clause.start else return none
  argument = @value(at, request.argument)
  if not word.are_numbers(taker.state, argument) or not @memory.pairs.has_vacant() { return none }
  (first, second) = pairing.halves(word.of_continuation(taker.scope), argument, taker.state)
  pair = @memory.pair(first, second)
  @deliver(@capture(@wait(at, request.site), @asker(taker)), pair)
}

inline fn Machine.perform_exit(edit self, at: Cursor, request: CompiledRequest) -> Cursor? {
  proved require @may_wait(at, request.site)
  claim @is_in_bounds(result else at)
  claim if (old self).has_window(at) { @has_window(result else at) }

  taker = try @taker(request.effect)
  :exit(piece) = taker.clause.start else return none
  argument = @value(at, request.argument)
  if not word.are_numbers(taker.state, argument) { return none }
  value = piece.value(argument, taker.state)
  @exit(@wait(at, request.site), @asker(taker), value)
}

// From here on, requests go to the handlers outside the clause's own.
inline fn Machine.start_in_place(edit self, at: Cursor, asker: Asker, argument: Word) -> Cursor {
  proved require @may_write(at.frame, argument_slot + 1)

  edit scope = @memory.stack.segments[asker.scope]
  @scope = scope.parent
  @give_parameters(at, [asker.word(), replace(edit scope.state, 0), argument])
}

inline fn Machine.give_parameters(edit self, at: Cursor, given: [Word; 3]) -> Cursor {
  proved require @may_write(at.frame, argument_slot + 1)

  @set(at, continuation_slot, given[0])
  @set(at, state_slot, given[1])
  @set(at, argument_slot, given[2])
  at
}

// What the running clause is for, if it's running in place.
inline fn Machine.own_asker(self, at: Cursor) -> Asker { Asker.of(@get(at, continuation_slot)) }

// Answers a request that waits at `top`, and hasn't been captured.
inline fn Machine.answer(edit self, top: Int, asker: Asker, value: Word, state: Word) -> Cursor {
  claim @is_in_bounds(result) and @has_window(result)
  claim @scope == asker.requester
  claim @state_at(result).continues(old @memory.stack.words[top], top, value)
  claim if value % 2 == 0 { @memory.stack.segments[asker.scope].state == state }

  @memory.stack.segments[asker.scope].state = state
  @scope = asker.requester
  @deliver(top, value)
}

// Ends a clause that has run in place, by making a request whose answer goes to its own requester.
inline fn Machine.forward(
  edit self,
  at: Cursor,
  effect: u32,
  argument: Word,
  state: Word,
) -> Cursor? {
  proved require @is_in_bounds(at) and @may_write(at.frame, 1)
  claim @is_in_bounds(result else at)
  claim if (old self).has_window(at) { @has_window(result else at) }
  claim if (old self).is_settled(old @scope) and result is some(next) {
    @has_started(old self, (old self).nearest(old @scope, effect), effect, next)
  }

  Asker { scope, requester } = @own_asker(at)
  @memory.stack.segments[scope].state = state
  proof if (old self).is_settled(@scope) { states_change_no_route(self, old self, effect) }
  taker = try @taker(effect)
  if not @can_call(taker, at.frame, argument) { return none }
  @start_in_place(
    at.jump_if(true, taker.clause.entry),
    Asker { scope: taker.scope, requester },
    argument,
  )
}

inline fn Machine.pause(edit self, top: Int, asker: Asker) -> Cursor {
  @deliver(@capture(top, asker), word.of_continuation(asker.scope))
}

inline fn Machine.exit(edit self, top: Int, asker: Asker, value: Word) -> Cursor {
  at = @deliver(@capture(top, asker), value)
  @memory.abandon(asker.scope)
  at
}

// Cuts off the stack between a request at `top` and its handler, as a continuation. Returns the top
// of what's left.
inline fn Machine.capture(edit self, top: Int, asker: Asker) -> Int {
  spec before = old @memory.stack.segments
  spec scope = before[asker.scope]

  // What runs next is outside the handler, and so are its requests.
  claim @scope == scope.parent and @segment == scope.link_segment and result == scope.link_top

  // The work is left just as it was, and only its handler's scope records where it stopped.
  claim @memory.stack.words == old @memory.stack.words
  claim @memory.stack.segments.get(asker.scope) is some(paused)
    and paused.is_cut_from(scope, Point { segment: old @segment, top }, asker.requester)
    and @memory.stack.segments == before.with_item_at(asker.scope, paused)

  left = @memory.capture(asker, Point { segment: @segment, top })
  @scope = left.parent
  @return_to(left.below)
}

// The resumption's result goes to `top`.
inline fn Machine.resume(edit self, at: Cursor, top: Int, resumption: Resumption) -> Cursor? {
  claim if succeeds {
    if result is some(next) {
      @is_in_bounds(next) and @has_window(next)
    } else {
      identical(self, old self)
    }
  }

  // Work that something else can resume is never run itself, and nor is work whose routes may be
  // stale.
  claim if succeeds and result is not none {
    resumed = (old @memory.stack.segments)[(old self).get(at, resumption.continuation) / 4]
    resumed.holders() == 1 and resumed.memo == no_memo
  }

  id = @continuation(at, resumption.continuation)
  paused = @memory.stack.segments[id]
  if paused.holders() != 1 or paused.memo != no_memo { return none }
  @link(top, id, @value(at, resumption.value), @value(at, resumption.state))
}

// Links paused work on top of the stack, and answers its request. It has to have no other holder,
// and routes that are good here.
inline fn Machine.link(edit self, top: Int, id: SegmentId, value: Word, state: Word) -> Cursor {
  spec before = old @memory.stack.segments
  spec paused = before[id]
  spec waiting = paused.paused_at()

  claim @scope == paused.requester() and @segment == waiting.segment
  claim @state_at(result).continues(old @memory.stack.words[waiting.top], waiting.top, value)
  claim if value % 2 == 0 {
    scope = paused.as_scope(Point { segment: old @segment, top }, old @scope, state)
    @memory.stack.segments == before.with_item_at(id, scope)
  }

  edit resumed = @memory.stack.segments[id]
  (paused_at, requester) = (resumed.paused_at(), resumed.requester())
  resumed.put_back(Surroundings { below: Point { segment: @segment, top }, parent: @scope }, state)
  @scope = requester
  @switch_to(paused_at.segment)
  @deliver(paused_at.top, value)
}

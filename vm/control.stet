// The ops that call, return, and cut and join stacks.
//
// Each has a common case that's inlined in the machine's loop. A rare case is finished by a
// function that isn't, or does what's needed and has the op run again. If it rejoined the common
// case partway, that would have to keep its values out of the way of the call.

part of machine

inline fn Machine.call(edit self, at: Cursor, site: Site, callee: Callee) -> Cursor {
  @enter(@wait(at, site), callee.entry, callee.extent)
}

// Makes the running frame wait at a site, and returns the top of the stack.
inline fn Machine.wait(edit self, at: Cursor, site: Site) -> Int {
  link = Link.new(site, u32(at.address + 1), Link(@get(at, 0)))
  @set(at, site.frame_size(), link.word())
  at.frame + site.frame_size()
}

// Continues the frame that waits below `top`.
inline fn Machine.deliver(edit self, top: Int, value: Word) -> Cursor {
  link = Link(@memory.stack.words[top])
  at = @cursor(link.next(), top - link.site().frame_size())
  @set(at, link.site().result_slot(), value)
  if link.must_release(value) {
    hint.cold_path()
    @memory.release(value)
  }

  at
}

// Starts a routine whose arguments are just above `top`.
inline fn Machine.enter(edit self, top: Int, entry: Address, extent: u32) -> Cursor {
  if top + extent <= @limit { return @cursor(entry, top) }
  hint.cold_path()
  @cursor(entry, @enter_new_segment(top, extent))
}

// Returns the new frame. A call doesn't say how many arguments it has, so this moves all the words
// that could be one.
fn Machine.enter_new_segment(edit self, top: Int, extent: u32) -> Int {
  hint.no_inline()
  count = @limit - top - 1
  frame = @push_segment(top, extent)
  @memory.stack.move_words(top + 1, frame + 1, count)
  frame
}

// Returns where a frame goes, which is `top` unless that needs a new segment.
inline fn Machine.room_at(edit self, top: Int, extent: u32) -> Int {
  if top + extent <= @limit { top } else { @push_segment(top, extent) }
}

// Returns where the new segment's first frame goes.
fn Machine.push_segment(edit self, top: Int, extent: u32) -> Int {
  hint.no_inline()
  class = @memory.stack.class_above(@segment, extent)
  @memory.make_vacant(class)
  point = @memory.stack.begin(:segment, Point { segment: @segment, top }, class)
  @switch_to(point.segment)
  point.top
}

// Frees the running segment, and returns the top of the one below.
inline fn Machine.pop_segment(edit self) -> Int {
  id = @segment
  below = @memory.stack.segments[id].link()
  @switch_to(below.segment)
  @memory.free_segment(id)
  below.top
}

inline fn Machine.switch_to(edit self, segment: SegmentId) {
  @segment = segment
  @limit = @memory.stack.segments[segment].end
}

// Starts a handler's body in a new scope, whose result goes to `top`.
inline fn Machine.install(
  edit self,
  at: Cursor,
  top: Int,
  arguments: Int,
  row: Row,
  state: Word,
  body: Routine,
) -> Cursor {
  class = @memory.stack.class_to_start(body.class)
  if not @memory.stack.has_vacant(class) {
    hint.cold_path()
    @memory.make_vacant(class)
    return @cursor(at.address, at.frame)
  }

  start = @memory.stack.begin(:scope, Point { segment: @segment, top }, class)
  edit scope = @memory.stack.segments[start.segment]
  (scope.row, scope.state, scope.parent) = (row, state, replace(edit @scope, start.segment))
  @switch_to(start.segment)
  @memory.stack.move_words(arguments, start.top + 1, body.parameter_count)
  @cursor(body.entry, start.top)
}

// Ends the running scope, whose body has returned.
fn Machine.leave_scope(edit self, value: Word) -> Cursor {
  hint.no_inline()
  Segment { row, state, parent, .. } = @memory.stack.segments[@scope]
  @scope = parent
  top = @pop_segment()
  if not clauses.has(@clauses, row, return_column) {
    @memory.release(state)
    return @deliver(top, value)
  }

  clause = @clauses[row + return_column]
  at = @cursor(clause.entry, @room_at(top, clause.extent))
  @set(at, 1, state)
  @set(at, 2, value)
  at
}

// The nearest scope's clause for an effect, if it has one.
inline fn Machine.nearest(self, effect: u32) -> Clause? {
  clauses.find(@clauses, @memory.stack.segments[@scope].row, column_of(effect))
}

inline fn Machine.state(self) -> edit Word { @memory.stack.segments[@scope].state }

// Makes a request. Any `more` arguments after the first are in their places past the frame.
inline fn Machine.perform(edit self, at: Cursor, request: Request, more: u32) -> Cursor {
  (top, argument) = (@wait(at, request.site), @value(at, request.argument))
  if @nearest(request.effect) is some(clause)
      and clause.start is :in_place
      and top + clause.extent <= @limit {
    return @start_in_place(
      @cursor(clause.entry, top),
      Asker { scope: @scope, requester: @scope },
      argument,
    )
  }

  @checked(@ask(at.address, top, @scope, request.effect, argument, more))
}

// These are `perform` for an effect that's likely to have a certain shortcut (see shortcuts.stet).

inline fn Machine.perform_read(edit self, at: Cursor, request: Request) -> Cursor {
  if @nearest(request.effect) is some(clause)
      and clause.start is :read
      and word.is_number(@state()) {
    return @put(at, request.site.result_slot(), @state())
  }

  @perform_anyhow(at, request)
}

inline fn Machine.perform_write(edit self, at: Cursor, request: Request) -> Cursor {
  if @nearest(request.effect) is some(clause)
      and clause.start is :write(value)
      and word.is_number(@state()) {
    @state() = @value(at, request.argument)
    return @put(at, request.site.result_slot(), value)
  }

  @perform_anyhow(at, request)
}

inline fn Machine.perform_pause(edit self, at: Cursor, request: Request) -> Cursor {
  if @nearest(request.effect) is some(clause)
      and clause.start is :pause
      and word.are_numbers(@state(), @value(at, request.argument)) {
    return @pause(@wait(at, request.site), Asker { scope: @scope, requester: @scope })
  }

  @perform_anyhow(at, request)
}

inline fn Machine.perform_pause_with(edit self, at: Cursor, request: Request) -> Cursor {
  argument = @value(at, request.argument)
  if @nearest(request.effect) is some(clause)
      and clause.start is :pause_with(pairing)
      and word.are_numbers(@state(), argument)
      and @memory.pairs.has_vacant() {
    halves = pairing.halves(word.of_continuation(@scope), argument, @state())
    pair = @memory.pair(halves.0, halves.1)
    return @deliver(
      @capture(@wait(at, request.site), Asker { scope: @scope, requester: @scope }),
      pair,
    )
  }

  @perform_anyhow(at, request)
}

inline fn Machine.perform_exit(edit self, at: Cursor, request: Request) -> Cursor {
  argument = @value(at, request.argument)
  if @nearest(request.effect) is some(clause)
      and clause.start is :exit(piece)
      and word.are_numbers(@state(), argument) {
    return @exit(
      @wait(at, request.site),
      Asker { scope: @scope, requester: @scope },
      piece.value(argument, @state()),
    )
  }

  @perform_anyhow(at, request)
}

inline fn Machine.perform_anyhow(edit self, at: Cursor, request: Request) -> Cursor {
  hint.cold_path()
  top = @wait(at, request.site)
  @checked(@ask(at.address, top, @scope, request.effect, @value(at, request.argument), 0))
}

// Makes any request, which waits at `top`. `address` is the op to blame if it's unhandled.
fn Machine.ask(
  edit self,
  address: Int,
  top: Int,
  requester: SegmentId,
  effect: u32,
  argument: Word,
  more: u32,
) -> Cursor {
  hint.no_inline()
  var id = @search(@scope, effect)
  if id == outermost {
    fail @fault(address, :unhandled(@bytecode.effects[effect].name))
  }

  if @clause(id, effect).start is :relay(_) and word.is_number(argument) {
    id = @past_relays(id, effect, argument)
  }

  asker = Asker { scope: id, requester }
  (clause, state) = (@clause(id, effect), @memory.stack.segments[id].state)
  if word.are_numbers(argument, state) {
    match clause.start {
      :read => return @answer(top, asker, state, state)
      :write(value) => return @answer(top, asker, value, argument)
      :pause => return @pause(top, asker)
      :pause_with(pairing) => {
        halves = pairing.halves(word.of_continuation(id), argument, state)
        if not @memory.pairs.has_vacant() { @memory.grow_pairs() }
        return @deliver(@capture(top, asker), @memory.pair(halves.0, halves.1))
      }
      :exit(piece) => return @exit(top, asker, piece.value(argument, state))
      :in_place | :captured | :relay(_) => {}
    }
  }

  @start_clause(top, asker, clause, argument, more)
}

// Returns the first scope, from `first` outward, whose clause has to run. If nothing takes the
// request, that's the last relay, so that the fault is its own.
fn Machine.past_relays(edit self, first: SegmentId, effect: u32, argument: Word) -> SegmentId {
  hint.no_inline()
  var id = first
  while @clause(id, effect).start is :relay(filter) {
    (last, is_passed) = filter.skip(@memory.stack.segments, id, argument)
    if not is_passed { return last }
    id = @search(@memory.stack.segments[last].parent, effect)
    if id == outermost { return last }
  }

  id
}

inline fn Machine.clause(self, scope: SegmentId, effect: u32) -> Clause {
  @clauses[@memory.stack.segments[scope].row + column_of(effect)]
}

// Returns the nearest scope that takes an effect, starting with `from`, or else `outermost`.
inline fn Machine.search(edit self, from: SegmentId, effect: u32) -> SegmentId {
  if clauses.has(@clauses, @memory.stack.segments[from].row, column_of(effect)) { return from }
  id = @memory.routes.search(edit @memory.stack.segments, @clauses, from, effect)
  @memory.check_size()
  id
}

inline fn Machine.start_clause(
  edit self,
  top: Int,
  asker: Asker,
  clause: Clause,
  argument: Word,
  more: u32,
) -> Cursor {
  at = if clause.start.is_in_place() {
    @start_in_place(@cursor(clause.entry, @room_at(top, clause.extent)), asker, argument)
  } else {
    state = @memory.stack.segments[asker.scope].state
    start = @cursor(clause.entry, @room_at(@capture(top, asker), clause.extent))
    @give_parameters(start, word.of_continuation(asker.scope), state, argument)
  }

  if more > 0 and at.frame != top {
    @memory.stack.move_words(top + argument_slot + 1, at.frame + argument_slot + 1, more)
  }

  at
}

// From here on, requests go to the handlers outside the clause's own.
inline fn Machine.start_in_place(edit self, at: Cursor, asker: Asker, argument: Word) -> Cursor {
  edit scope = @memory.stack.segments[asker.scope]
  @scope = scope.parent
  @give_parameters(at, asker.word(), replace(edit scope.state, 0), argument)
}

inline fn Machine.give_parameters(
  edit self,
  at: Cursor,
  continuation: Word,
  state: Word,
  argument: Word,
) -> Cursor {
  @set(at, continuation_slot, continuation)
  @set(at, state_slot, state)
  @set(at, argument_slot, argument)
  at
}

// Answers a request that waits at `top`, and hasn't been captured.
inline fn Machine.answer(edit self, top: Int, asker: Asker, value: Word, state: Word) -> Cursor {
  @memory.stack.segments[asker.scope].state = state
  @scope = asker.requester
  @deliver(top, value)
}

// Ends a clause that has run in place, by making a request whose answer goes to its own requester.
inline fn Machine.forward(
  edit self,
  at: Cursor,
  effect: u32,
  argument: Word,
  state: Word,
) -> Cursor {
  Asker { scope, requester } = Asker.of(@get(at, continuation_slot))
  @memory.stack.segments[scope].state = state
  if @nearest(effect) is some(clause)
      and clause.start is :in_place
      and at.frame + clause.extent <= @limit {
    return @start_in_place(
      at.jump_if(true, clause.entry),
      Asker { scope: @scope, requester },
      argument,
    )
  }

  @checked(@ask(at.address, at.frame, requester, effect, argument, 0))
}

inline fn Machine.pause(edit self, top: Int, asker: Asker) -> Cursor {
  @deliver(@capture(top, asker), word.of_continuation(asker.scope))
}

inline fn Machine.exit(edit self, top: Int, asker: Asker, value: Word) -> Cursor {
  at = @deliver(@capture(top, asker), value)
  @memory.abandon(asker.scope)
  at
}

// Cuts off the stack between a request at `top` and its handler, as a continuation. Returns the top
// of what's left.
inline fn Machine.capture(edit self, top: Int, asker: Asker) -> Int {
  edit scope = @memory.stack.segments[asker.scope]
  below = scope.relink(Point { segment: @segment, top })
  @scope = replace(edit scope.parent, asker.requester)
  scope.holders() = 1
  @memory.continuations_captured += 1
  @switch_to(below.segment)
  below.top
}

// Captures the continuation of a clause that has been running in place. Its frame moves down to
// what's left of the stack, and this returns where.
fn Machine.capture_late(edit self, frame: Int, frame_size: u32, extent: u32) -> Int {
  hint.no_inline()
  asker = Asker.of(@memory.stack.words[frame + continuation_slot])
  @memory.stack.words[frame + continuation_slot] = word.of_continuation(asker.scope)
  moved = @room_at(@capture(frame, asker), extent)
  @memory.stack.move_words(frame + 1, moved + 1, frame_size - 1)
  moved
}

// Links paused work on top of the stack, at `top`, and answers its request.
inline fn Machine.resume(edit self, at: Cursor, top: Int, resumption: Resumption) -> Cursor {
  id = @continuation(at, resumption.continuation)
  paused = @memory.stack.segments[id]
  if paused.holders() == 1 and paused.memo == no_memo {
    return @link(top, u32(id), @value(at, resumption.value), @value(at, resumption.state))
  }

  hint.cold_path()
  @checked(@resume_anyhow(top, u32(id), @value(at, resumption.value), @value(at, resumption.state)))
}

fn Machine.resume_anyhow(edit self, top: Int, id: SegmentId, value: Word, state: Word) -> Cursor {
  hint.no_inline()
  @link(top, @memory.claim_continuation(id, @scope), value, state)
}

// Resumes a continuation that has no other holder, and whose routes are good.
inline fn Machine.link(edit self, top: Int, id: SegmentId, value: Word, state: Word) -> Cursor {
  edit scope = @memory.stack.segments[id]
  scope.state = state
  swap(edit scope.parent, edit @scope)
  paused_at = scope.relink(Point { segment: @segment, top })
  @switch_to(paused_at.segment)
  @deliver(paused_at.top, value)
}

// Runs an op that the machine's loop has left, because it may need memory or a search.

part of machine

// Returns the next op, which is the same one if all that it lacked was memory, or none if the run
// is over or waits for the host.
fn Machine.run_rare(edit self, address: Int, frame: Int) -> Cursor? {
  proved require @is_in_bounds(Cursor { address, frame })
  claim if succeeds and result is some(next) { @is_in_bounds(next) }
  claim @memory.keeps_to_limit(old @memory)
  claim if @bytecode.ops[address] is not (:resume(_, _) | :tail_resume(_)) {
    Stack.make_twin never called
  }

  hint.no_inline()
  at = @cursor(address, frame)
  match @bytecode.ops[address] {
    :pair(_, _, _) => {
      @memory.grow_pairs()
      at
    }
    :handle(_, _, _, body) | :tail_handle(_, _, _, body) => {
      @memory.make_vacant(@routines[body].class)
      at
    }
    :call(site, callee) => {
      // A call doesn't say how many arguments it has, so this moves all that could be one.
      top = @wait(at, site)
      @start_above(top, callee, top + 1, min(@limit - top, callee.extent) - 1)
    }
    :tail_call(frame_size, callee) => {
      Routine { entry, extent, parameter_count, .. } = @routines[callee]
      @start_above(frame, Callee { entry, extent }, frame + frame_size + 1, parameter_count)
    }
    :perform(request)
        | :perform_read(request)
        | :perform_write(request)
        | :perform_pause(request)
        | :perform_pause_with(request)
        | :perform_exit(request) => {
      @ask(address, @wait(at, request.site), @scope, request.effect, @value(at, request.argument))
    }
    :forward(argument, _, effect) =>
      @ask(address, frame, @own_asker(at).requester, effect, @value(at, argument))
    :resume(resumption, site) => @resume_any(at, @wait(at, site), resumption)
    :tail_resume(resumption) => @resume_any(at, frame, resumption)
    :capture(frame_size, routine) => @capture_late(at, frame_size, @routines[routine].extent)
    :leave_scope => @leave_scope(@get(at, 0))
    :halt => none
    else => panic("the loop finishes every other op")
  }
}

// Starts a callee on a new segment, whose result goes to `top`.
fn Machine.start_above(edit self, top: Int, callee: Callee, arguments: Int, count: Int) -> Cursor {
  proved require bounds.starts_with(@rooms, callee.entry, callee.extent) and count < callee.extent
  claim if succeeds { @is_in_bounds(result) }

  frame = @push_segment(top, callee.extent)
  @move_words(arguments, frame + 1, count)
  Cursor { address: callee.entry, frame }
}

// Returns where a frame goes, which is `top` unless that needs a new segment.
inline fn Machine.room_at(edit self, top: Int, extent: u32) -> Int {
  proved require @may_write(top, 1)
  claim if succeeds { @may_write(result, extent) }

  if @has_room(top, extent) { top } else { @push_segment(top, extent) }
}

// Returns where the new segment's first frame goes.
fn Machine.push_segment(edit self, top: Int, extent: u32) -> Int {
  claim if succeeds { @start == result and result + extent <= @limit }
  claim if succeeds {
    @memory.stack.keeps_words_outside(old @memory.stack, result, result + 1)
  }

  wanted = @memory.stack.class_above(@segment, extent)
  class = @memory.stack.class_to_grow(wanted)
  @memory.make_vacant(class)
  point = @memory.stack.begin(:segment, Point { segment: @segment, top }, class, wanted)
  @switch_to(point.segment)
  point.top
}

// Ends the running scope, whose body has returned.
fn Machine.leave_scope(edit self, value: Word) -> Cursor {
  claim if succeeds { @is_in_bounds(result) }

  // The return clause's requests go outward too.
  claim @scope == (old @memory.stack.segments)[old @scope].parent

  Segment { row, state, parent, .. } = @memory.stack.segments[@scope]
  @scope = parent
  top = @pop_segment()
  clause = clauses.find(@clauses, row, return_column) else {
    @memory.release(state)
    return @deliver(top, value)
  }

  proof return_clause_is_checked(self, row)
  at = @cursor(clause.entry, @room_at(top, clause.extent))
  @set(at, 1, state)
  @set(at, 2, value)
  at
}

// Makes any request, which waits at `top`. `address` is the op to blame if it's unhandled. Returns
// none if it's for the host.
fn Machine.ask(
  edit self,
  address: Int,
  top: Int,
  requester: SegmentId,
  effect: u32,
  argument: Word,
) -> Cursor? {
  proved require @may_write(top, 1)
  claim if succeeds and result is some(next) { @is_in_bounds(next) }
  claim @memory.keeps_to_limit(old @memory)

  // A run waits just if no handler takes the request, and that changes no local and no handler.
  claim if succeeds and (old self).is_settled(old @scope) {
    (result is none) == ((old self).nearest(old @scope, effect) == outermost)
  }

  claim if succeeds and result is none {
    @question
        == Question { effect, argument, requester, point: Point { segment: old @segment, top } }
      and @memory.stack.words == old @memory.stack.words
      and nesting.differ_only_in_memos(@memory.stack.segments, old @memory.stack.segments)
      and @memory.continuations_captured == old @memory.continuations_captured
  }

  // Whichever way the request is met, it's by the scope that the search found.
  claim before Machine.start_clause(asker: given) {
    given.requester == requester and Machine.find_receiver returned given.scope
  }

  claim before Machine.answer(asker: given) {
    given.requester == requester and Machine.find_receiver returned given.scope
  }

  claim before Machine.capture(asker: given) {
    given.requester == requester and Machine.find_receiver returned given.scope
  }

  id = @find_receiver(address, effect, argument)
  if id == outermost {
    @question = Question { effect, argument, requester, point: Point { segment: @segment, top } }
    return none
  }

  asker = Asker { scope: id, requester }
  (clause, state) = (@clause(id, effect), @memory.stack.segments[id].state)
  proof clause_is_checked(self, id, effect)
  if word.are_numbers(argument, state) {
    match clause.start {
      :read => return @answer(top, asker, state, state)
      :write(value) => return @answer(top, asker, value, argument)
      :pause => return @pause(top, asker)
      :pause_with(pairing) => {
        (first, second) = pairing.halves(word.of_continuation(id), argument, state)
        if not @memory.pairs.has_vacant() { @memory.grow_pairs() }
        return @deliver(@capture(top, asker), @memory.pair(first, second))
      }
      :exit(piece) => return @exit(top, asker, piece.value(argument, state))
      :in_place | :captured | :relay(_) => {}
    }
  }

  at = @start_clause(top, asker, clause, argument)
  more = @bytecode.effects[effect].argument_count - 1
  if more > 0 and at.frame != top {
    @move_words(top + argument_slot + 1, at.frame + argument_slot + 1, more)
  }

  at
}

inline fn Machine.start_clause(
  edit self,
  top: Int,
  asker: Asker,
  clause: Clause,
  argument: Word,
) -> Cursor {
  proved require @may_write(top, 1) and clause.extent > argument_slot
  claim if succeeds { @may_write(result.frame, clause.extent) }

  // The clause's own requests go outward, whether it runs in place or not.
  claim if succeeds {
    scopes = if clause.start.is_in_place() {
      @memory.stack.segments
    } else {
      old @memory.stack.segments
    }

    result.address == clause.entry and @scope == scopes[asker.scope].parent
  }

  if clause.start.is_in_place() {
    return @start_in_place(@cursor(clause.entry, @room_at(top, clause.extent)), asker, argument)
  }

  state = @memory.stack.segments[asker.scope].state
  start = @cursor(clause.entry, @room_at(@capture(top, asker), clause.extent))
  @give_parameters(start, [word.of_continuation(asker.scope), state, argument])
}

// Returns the scope whose clause a request starts. That's the nearest that takes the effect, unless
// the request can go past that and some others, which would only pass it on. It's `outermost` if
// the request is for the host.
inline fn Machine.find_receiver(edit self, address: Int, effect: u32, argument: Word) -> SegmentId {
  spec before = old self
  spec is_settled = before.is_settled(before.scope)
  spec nearest = before.nearest(before.scope, effect)

  claim nesting.differ_only_in_memos(@memory.stack.segments, before.memory.stack.segments)
  claim if is_settled and fails Fault { cause: :unhandled(_), .. } {
    nearest == outermost and not before.memory.routes.hosted.has(effect)
  }

  // The host gets just the requests that it takes and no handler does.
  claim if is_settled and succeeds and result == outermost {
    before.memory.routes.hosted.has(effect)
  }

  claim if is_settled and succeeds { (result == outermost) == (nearest == outermost) }

  claim if is_settled and succeeds and nearest != outermost {
    before.may_start(result, before.scope, effect, argument)
      and (result == nearest or before.filter_at(nearest, effect) is not none)
  }

  id = @search(@scope, effect)
  if id == outermost {
    if @memory.routes.hosted.has(effect) { return outermost }
    fail @fault(address, :unhandled(@bytecode.effects[effect].name))
  }

  proof if is_settled {
    nearest_may_start(before, before.scope, effect, argument)
    memos_change_no_receiver(self, before, effect, argument)
  }

  if @clause(id, effect).start is :relay(_) and word.is_number(argument) {
    @past_relays(id, effect, argument)
  } else {
    id
  }
}

// Returns the first scope, from `first` outward, whose clause has to run. If nothing takes the
// request, that's the last relay, so that the fault or the question for the host is its own.
fn Machine.past_relays(edit self, first: SegmentId, effect: u32, argument: Word) -> SegmentId {
  spec before = old self
  spec is_ready = argument % 2 == 0
    and before.is_settled(first)
    and before.may_start(first, first, effect, argument)

  claim nesting.differ_only_in_memos(@memory.stack.segments, before.memory.stack.segments)
  claim if is_ready and succeeds { before.may_start(result, first, effect, argument) }
  claim never fails Fault { cause: :unhandled(_), .. }
  claim @memory.keeps_to_limit(old @memory)

  hint.no_inline()
  var id = first
  while @clause(id, effect).start is :relay(filter) {
    invariant if is_ready {
      @is_settled(id) and before.may_start(id, first, effect, argument)
    }

    Skipped { last, is_passed, path } = filter.skip(@memory.stack.segments, id, argument)
    proof if is_ready {
      memos_change_no_receiver(self, before, effect, argument)
      relays_pass_it_on(self, filter, path, effect, argument, path.size - 1)
    }

    if not is_passed { return last }
    parent = @memory.stack.segments[last].parent
    proof if is_ready {
      relay_passes_it_on(self, last, effect, argument)
      nearest_may_start(self, parent, effect, argument)
    }

    id = @search(parent, effect)
    if id == outermost { return last }
  }

  id
}

inline fn Machine.clause(self, scope: SegmentId, effect: u32) -> Clause {
  clauses.find(@clauses, @memory.stack.segments[scope].row, column_of(effect))
    else panic("the scope takes the effect")
}

// Returns the nearest scope that takes an effect, starting with `from`, or else `outermost`.
inline fn Machine.search(edit self, from: SegmentId, effect: u32) -> SegmentId {
  claim nesting.differ_only_in_memos(@memory.stack.segments, old @memory.stack.segments)
  claim if succeeds and (old self).is_settled(from) { result == (old self).nearest(from, effect) }
  claim every id: SegmentId {
    if succeeds and (old self).is_settled(from) and (old self).is_settled(id) { @is_settled(id) }
  }

  if clauses.has(@clauses, @memory.stack.segments[from].row, column_of(effect)) { return from }
  room = @memory.room_for_routes()
  id = @memory.routes.search(edit @memory.stack.segments, @clauses, from, effect, room)
  prove every other: SegmentId {
    if (old self).is_settled(from) and (old self).is_settled(other) { @is_settled(other) }
  } by {
    routes.stay_current(
      @memory.routes,
      @memory.stack.segments,
      old @memory.routes,
      old @memory.stack.segments,
      other,
      @memory.stack.segments.size,
    )
  }

  id
}

// Captures the continuation of a clause that has been running in place. Its frame moves down to
// what's left of the stack.
fn Machine.capture_late(edit self, at: Cursor, frame_size: u32, extent: u32) -> Cursor {
  proved require @may_write(at.frame + continuation_slot, 1) and frame_size <= extent
  proved require bounds.starts_with(@rooms, at.address + 1, extent)
  claim if succeeds { @is_in_bounds(result) }

  // The clause is still outside its own handler.
  claim if succeeds {
    @scope == (old @memory.stack.segments)[(old self).own_asker(at).scope].parent
  }

  // The clause keeps all of its locals, however many it has. The first is now a real continuation.
  claim if succeeds
      and (result.frame + frame_size <= at.frame or at.frame + frame_size <= result.frame) {
    every slot in 2..frame_size {
      at.frame + slot >= old @memory.stack.words.size
        or @memory.stack.words[result.frame + slot] == (old @memory.stack.words)[at.frame + slot]
    }
  }

  asker = @own_asker(at)
  @set(at, continuation_slot, word.of_continuation(asker.scope))
  frame = @room_at(@capture(at.frame, asker), extent)
  @move_words(at.frame + 1, frame + 1, frame_size - 1)
  Cursor { address: at.address + 1, frame }
}

inline fn Machine.resume_any(edit self, at: Cursor, top: Int, resumption: Resumption) -> Cursor {
  spec named = (old self).get(at, resumption.continuation) / 4

  claim if succeeds { @is_in_bounds(result) }
  claim if Stack.make_twin called { (old @memory.stack.segments)[named].holders() > 1 }
  claim if succeeds and (old @memory.stack.segments)[named].holders() > 1 { Stack.make_twin called }

  // What runs is what was prepared, with routes that are good under the scope that resumes it.
  claim before Machine.link(id: linked) {
    Memory.prepare_to_resume(parent: old @scope) returned linked
  }

  (value, state) = (@value(at, resumption.value), @value(at, resumption.state))
  id = @memory.prepare_to_resume(@continuation(at, resumption.continuation), @scope)
  @link(top, id, value, state)
}

// Runs bytecode. A Machine is used for one run, so nothing has to be tidied up after a fault.

import hint
import ./bytecode {
  Address, Asker, Bytecode, Callee, Match, Op, Operand, Routine, Slot, Step, argument_slot,
  continuation_slot, state_slot, window,
}
import ./clauses { Clause, Row, column_of, return_column }
import ./fault { Cause, Fault }
import ./links { Link, Site }
import ./memory { Memory }
import ./routes { no_memo }
import ./stack { Point, Segment, SegmentId, outermost }
import ./word { Kind, Word }

pub type Machine {
  routines: [Routine],
  clauses: [Clause],
  bytecode: read Bytecode,
  pub memory: Memory,

  // The scope that a request asks first.
  scope: SegmentId = outermost,

  // The segment of the running frame, and where that segment ends.
  segment: SegmentId = outermost,
  limit: Int = 0,
}

// The address of an op, and the position in the stack's words of the frame that runs it.
data Cursor { address: Int, frame: Int }

pub fn Machine.new(bytecode: Bytecode, max_bytes: Int) -> Machine {
  Machine {
    routines: bytecode.routines,
    clauses: bytecode.clauses,
    bytecode,
    memory: Memory(bytecode, max_bytes),
  }
}

pub fn Machine.run(edit self, routine: Routine, arguments: [Word]) -> Word fails Fault {
  below = Point { segment: outermost, top: 0 }
  start = @memory.begin(:program, below, routine.class)
  @switch_to(start.segment)
  for position, argument in arguments { @memory.stack.words[start.top + 1 + position] = argument }
  @execute(@bytecode.ops, routine.entry, start.top)
}

// The cursor is passed by value, and never to a function that isn't inlined, so that it stays in
// registers.
fn Machine.execute(edit self, ops: [Op], entry: Address, frame: Int) -> Word {
  hint.no_inline()
  var at = @cursor(entry, frame)
  loop {
    // This is why reading or writing a slot needs no test of its own.
    invariant 0 <= at.frame and at.frame + window <= @memory.stack.words.size

    at = match ops[at.address] {
      :load(to, value) => @put(at, to, value)
      :move(to, from) => @put(at, to, @get(at, from))
      :load_far(to, value) => {
        @memory.stack.words[at.frame + to] = value
        at.advanced()
      }
      :move_far(to, from) => {
        @memory.stack.words[at.frame + to] = @memory.stack.words[at.frame + from]
        at.advanced()
      }
      :slide(distance) => @cursor(at.address + 1, at.frame + distance)
      :add(to, a, b) => @put(at, to, @compute(at, a, @get(at, b), word.add))
      :add_small(to, a, n) => @put(at, to, @add_small(at, a, n))
      :subtract(to, a, b) => @put(at, to, @compute(at, a, @get(at, b), word.subtract))
      :multiply(to, a, b) => @put(at, to, @compute(at, a, @get(at, b), word.multiply))
      :divide(to, a, b) => @put(at, to, @compute(at, a, @divisor(at, b), word.divide))
      :remainder(to, a, b) => @put(at, to, @compute(at, a, @divisor(at, b), word.remainder))
      :retain(slot) => {
        @memory.retain(@get(at, slot))
        at.advanced()
      }
      :release(slot) => {
        @memory.release(@get(at, slot))
        at.advanced()
      }
      :pair(to, a, b) => @put(at, to, @memory.pair(@value(at, a), @value(at, b)))
      :split(first, second, from) => @put_halves(at, first, second, @memory.split(@pair(at, from)))
      :jump(target) => at.jump_if(true, target)
      :jump_if_less(a, b, target) => at.jump_if(@number(at, a) < @number(at, b), target)
      :jump_if_at_most(a, b, target) => at.jump_if(@number(at, a) <= @number(at, b), target)
      :jump_if_equal(a, b, target) => at.jump_if(@number(at, a) == @number(at, b), target)
      :jump_if_not_equal(a, b, target) => at.jump_if(@number(at, a) != @number(at, b), target)
      :jump_if_below(a, n, target) => at.jump_if(@number(at, a) < n, target)
      :jump_if_above(a, n, target) => at.jump_if(@number(at, a) > n, target)
      :jump_if_is(a, n, target) => at.jump_if(@number(at, a) == n, target)
      :jump_if_is_not(a, n, target) => at.jump_if(@number(at, a) != n, target)
      :jump_if_kind(kind, a, target) => at.jump_if(kind.includes(@get(at, a)), target)
      :jump_unless_kind(kind, a, target) => at.jump_if(not kind.includes(@get(at, a)), target)
      :call(site, callee) => @call(at, site, callee)
      :handle(state, site, row, body) => {
        top = @wait(at, site)
        @install(top, top + 1, row, @value(at, state), @routines[body])
      }
      :perform(argument, site, effect, more) =>
        @perform(at, site, effect, @value(at, argument), more)
      :resume(continuation, value, state, site) => {
        @resume(at, @wait(at, site), @get(at, continuation), @value(at, value), @value(at, state))
      }
      :return_with(value) => @deliver(at.frame, @value(at, value))
      :tail_call(frame_size, callee) => {
        routine = @routines[callee]
        @memory.stack.move_words(at.frame + frame_size + 1, at.frame + 1, routine.parameter_count)
        @enter(at.frame, routine.entry, routine.extent)
      }
      :tail_handle(state, frame_size, row, body) => {
        @install(at.frame, at.frame + frame_size + 1, row, @value(at, state), @routines[body])
      }
      :tail_resume(continuation, value, state) => {
        @resume(at, at.frame, @get(at, continuation), @value(at, value), @value(at, state))
      }
      :answer(value, state) => @answer(at, @value(at, value), @value(at, state))
      :forward(argument, state, effect) =>
        @forward(at, effect, @value(at, argument), @value(at, state))
      :capture(frame_size, routine) => {
        @cursor(at.address + 1, @capture_late(at.frame, frame_size, @routines[routine].extent))
      }
      :step_below(step, n, target) => at.advanced().jump_if(@step(at, step) < n, target)
      :step_above(step, n, target) => at.advanced().jump_if(@step(at, step) > n, target)
      :step_is(step, n, target) => at.advanced().jump_if(@step(at, step) == n, target)
      :step_is_not(step, n, target) => at.advanced().jump_if(@step(at, step) != n, target)
      :step_less(step, b, target) =>
        at.advanced().jump_if(@step(at, step) < @number(at.advanced(), b), target)
      :step_at_most(step, b, target) =>
        at.advanced().jump_if(@step(at, step) <= @number(at.advanced(), b), target)
      :step_return(step) => @deliver(at.frame, @add_small(at, step.from, step.by))
      :step_call(to, a, n, site, callee) => @call(@put(at, to, @add_small(at, a, n)), site, callee)
      :add_return(a, b) => @deliver(at.frame, @compute(at, a, @get(at, b), word.add))
      :add_jump(to, a, b, jump) =>
        @put_and_match(at, to, @compute(at, a, @get(at, b), word.add), jump)
      :subtract_jump(to, a, b, jump) =>
        @put_and_match(at, to, @compute(at, a, @get(at, b), word.subtract), jump)
      :remainder_jump(to, a, b, wants_zero, target) => {
        value = @compute(at, a, @divisor(at, b), word.remainder)
        @put(at, to, value).jump_if((value == 0) == wants_zero, target)
      }
      :move_move(to, from, next_to, next_from) => {
        next = @put(at, to, @get(at, from))
        @put(next, next_to, @get(next, next_from))
      }
      :move_call(to, from, site, callee) => @call(@put(at, to, @get(at, from)), site, callee)
      :retain_move(to, from) => {
        @memory.retain(@get(at, from))
        @put(at.advanced(), to, @get(at, from))
      }
      :retain_split(first, second, from) => {
        next = at.advanced()
        @put_halves(next, first, second, @memory.share_halves(@pair(next, from)))
      }
      :release_jump(slot, target) => {
        @memory.release(@get(at, slot))
        at.jump_if(true, target)
      }
      :jump_splitting(first, second, from, ways) => {
        value = @get(at, from)
        if Kind.pair.includes(value) {
          @put_halves(at, first, second, @memory.split(word.index_in(value)))
            .jump_if(true, ways.if_pair)
        } else {
          at.jump_if(
            true,
            if word.is_number(value) { ways.if_number } else { ways.if_continuation },
          )
        }
      }
      :leave_segment => @deliver(@pop_segment(), @get(at, 0))
      :leave_scope => @leave_scope(@get(at, 0))
      :halt => {
        @memory.free_segment(@segment)
        return @get(at, 0)
      }
    }
  }
}

inline fn Machine.cursor(self, address: Int, frame: Int) -> Cursor {
  require 0 <= frame and frame + window <= @memory.stack.words.size

  Cursor { address, frame }
}

inline fn Cursor.advanced(self) -> Cursor { Cursor { ..self, address: @address + 1 } }

inline fn Cursor.jump_if(self, is_taken: Bool, target: Int) -> Cursor {
  if is_taken { Cursor { ..self, address: target } } else { @advanced() }
}

inline fn Machine.get(self, at: Cursor, slot: Slot) -> Word { @memory.stack.words[at.frame + slot] }

inline fn Machine.set(edit self, at: Cursor, slot: Slot, value: Word) {
  @memory.stack.words[at.frame + slot] = value
}

// Writes an op's result, and moves on to the next op.
inline fn Machine.put(edit self, at: Cursor, slot: Slot, value: Word) -> Cursor {
  @set(at, slot, value)
  at.advanced()
}

inline fn Machine.value(self, at: Cursor, operand: Operand) -> Word {
  match operand {
    :slot(slot) => @get(at, slot)
    :number(value) => value
  }
}

inline fn Machine.number(self, at: Cursor, slot: Slot) -> Word {
  value = @get(at, slot)
  if not word.is_number(value) { fail @fault(at.address, :not_a_number) }
  value
}

inline fn Machine.divisor(self, at: Cursor, slot: Slot) -> Word {
  value = @get(at, slot)
  if value == 0 { fail @fault(at.address, :division_by_zero) }
  value
}

// Returns the index of the pair in a slot.
inline fn Machine.pair(self, at: Cursor, slot: Slot) -> Int {
  value = @get(at, slot)
  if not Kind.pair.includes(value) { fail @fault(at.address, :not_a_pair) }
  word.index_in(value)
}

inline fn Machine.compute(
  self,
  at: Cursor,
  left: Slot,
  b: Word,
  operation: fn(Word, Word) -> Word?,
) -> Word {
  a = @get(at, left)
  if not word.are_numbers(a, b) { fail @fault(at.address, :not_a_number) }
  operation(a, b) else fail @fault(at.address, :overflow)
}

// `n` is a number's word.
inline fn Machine.add_small(self, at: Cursor, slot: Slot, n: Word) -> Word {
  @number(at, slot).checked_add(n) else fail @fault(at.address, :overflow)
}

// Returns the sum, as well as writing it.
inline fn Machine.step(edit self, at: Cursor, step: Step) -> Word {
  sum = @add_small(at, step.from, step.by)
  @set(at, step.to, sum)
  sum
}

inline fn Machine.put_and_match(
  edit self,
  at: Cursor,
  slot: Slot,
  value: Word,
  jump: Match,
) -> Cursor {
  next = @put(at, slot, value)
  next.jump_if((value == @number(next, jump.other)) == jump.wanted, jump.target)
}

inline fn Machine.put_halves(
  edit self,
  at: Cursor,
  first: Slot,
  second: Slot,
  halves: (Word, Word),
) -> Cursor {
  @set(at, first, halves.0)
  @put(at, second, halves.1)
}

inline fn Machine.call(edit self, at: Cursor, site: Site, callee: Callee) -> Cursor {
  @enter(@wait(at, site), callee.entry, callee.extent)
}

// Makes the running frame wait at a site, and returns the top of the stack.
inline fn Machine.wait(edit self, at: Cursor, site: Site) -> Int {
  link = Link.new(site, u32(at.address + 1), Link(@get(at, 0)))
  @set(at, site.frame_size(), link.word())
  at.frame + site.frame_size()
}

// Continues the frame that waits below `top`.
inline fn Machine.deliver(edit self, top: Int, value: Word) -> Cursor {
  link = Link(@memory.stack.words[top])
  at = @cursor(link.next(), top - link.site().frame_size())
  @set(at, link.site().result_slot(), value)
  if link.must_release(value) {
    hint.cold_path()
    @memory.release(value)
  }

  at
}

// Starts a routine whose arguments are just above `top`.
inline fn Machine.enter(edit self, top: Int, entry: Address, extent: u32) -> Cursor {
  if top + extent <= @limit { return @cursor(entry, top) }
  hint.cold_path()
  @cursor(entry, @enter_new_segment(top, extent))
}

// Returns the new frame. A call doesn't say how many arguments it has, so this moves all the words
// that could be one.
fn Machine.enter_new_segment(edit self, top: Int, extent: u32) -> Int {
  hint.no_inline()
  count = @limit - top - 1
  frame = @push_segment(top, extent)
  @memory.stack.move_words(top + 1, frame + 1, count)
  frame
}

// Returns the start of a clause whose frame is at `top`, unless that needs a new segment.
inline fn Machine.start_at(edit self, top: Int, clause: Clause) -> Cursor {
  if top + clause.extent <= @limit { return @cursor(clause.entry, top) }
  hint.cold_path()
  @cursor(clause.entry, @push_segment(top, clause.extent))
}

// Returns where the new segment's first frame goes.
fn Machine.push_segment(edit self, top: Int, extent: u32) -> Int {
  hint.no_inline()
  class = @memory.stack.class_above(@segment, extent)
  point = @memory.begin(:segment, Point { segment: @segment, top }, class)
  @switch_to(point.segment)
  point.top
}

// Frees the running segment, and returns the top of the one below.
inline fn Machine.pop_segment(edit self) -> Int {
  below = @memory.stack.segments[@segment].link()
  @memory.free_segment(@segment)
  @switch_to(below.segment)
  below.top
}

inline fn Machine.switch_to(edit self, segment: SegmentId) {
  @segment = segment
  @limit = @memory.stack.segments[segment].end
}

// Starts a handler's body in a new scope, whose result goes to `top`.
inline fn Machine.install(
  edit self,
  top: Int,
  arguments: Int,
  row: Row,
  state: Word,
  body: Routine,
) -> Cursor {
  class = @memory.stack.class_to_start(body.class)
  start = @memory.begin(:scope, Point { segment: @segment, top }, class)
  edit scope = @memory.stack.segments[start.segment]
  (scope.row, scope.state, scope.parent) = (row, state, replace(edit @scope, start.segment))
  @switch_to(start.segment)
  @memory.stack.move_words(arguments, start.top + 1, body.parameter_count)
  @cursor(body.entry, start.top)
}

// Ends the running scope, whose body has returned.
inline fn Machine.leave_scope(edit self, value: Word) -> Cursor {
  Segment { row, state, parent, .. } = @memory.stack.segments[@scope]
  @scope = parent
  top = @pop_segment()
  if not clauses.has(@clauses, row, return_column) {
    @memory.release(state)
    return @deliver(top, value)
  }

  at = @start_at(top, @clauses[row + return_column])
  @set(at, 1, state)
  @set(at, 2, value)
  at
}

// Makes a request. Any `more` arguments after the first are in their places past the frame.
inline fn Machine.perform(
  edit self,
  at: Cursor,
  site: Site,
  effect: u32,
  argument: Word,
  more: u32,
) -> Cursor {
  id = @route(at.address, effect)
  edit scope = @memory.stack.segments[id]
  (start, state) = (@clauses[scope.row + column_of(effect)].start, scope.state)
  if word.are_numbers(argument, state) {
    if start is :read { return @put(at, site.result_slot(), state) }
    if start is :write(value) {
      scope.state = argument
      return @put(at, site.result_slot(), value)
    }

    if start is :pause {
      return @deliver(@pause(at, site, id), word.of_continuation(id))
    }

    if start is :pause_with(is_continuation_first, piece) {
      (continuation, value) = (word.of_continuation(id), piece.value(argument, state))
      pair = if is_continuation_first {
        @memory.pair(continuation, value)
      } else {
        @memory.pair(value, continuation)
      }

      return @deliver(@pause(at, site, id), pair)
    }

    if start is :exit(piece) {
      top = @pause(at, site, id)
      @memory.abandon(id)
      return @deliver(top, piece.value(argument, state))
    }
  }

  @start_clause(@wait(at, site), Asker { scope: id, requester: @scope }, effect, argument, more)
}

// Captures the running frame's request to a scope, and returns the top of what's left.
inline fn Machine.pause(edit self, at: Cursor, site: Site, scope: SegmentId) -> Int {
  @capture(@wait(at, site), Asker { scope, requester: @scope })
}

// Starts the clause for a request that waits at `top`. From here on, requests go to the handlers
// outside the clause's own.
inline fn Machine.start_clause(
  edit self,
  top: Int,
  asker: Asker,
  effect: u32,
  argument: Word,
  more: u32,
) -> Cursor {
  edit scope = @memory.stack.segments[asker.scope]
  clause = @clauses[scope.row + column_of(effect)]
  state = replace(edit scope.state, 0)
  @scope = scope.parent
  (base, continuation) = if clause.start.is_in_place() {
    (top, asker.word())
  } else {
    (@capture(top, asker), word.of_continuation(asker.scope))
  }

  at = @start_at(base, clause)
  @set(at, continuation_slot, continuation)
  @set(at, state_slot, state)
  @set(at, argument_slot, argument)
  if more > 0 and at.frame != top {
    @memory.stack.move_words(top + argument_slot + 1, at.frame + argument_slot + 1, more)
  }

  at
}

// Returns the nearest scope that takes an effect.
inline fn Machine.route(edit self, address: Int, effect: u32) -> SegmentId {
  is_nearest = clauses.has(@clauses, @memory.stack.segments[@scope].row, column_of(effect))
  if is_nearest { @scope } else { @search(address, effect) }
}

fn Machine.search(edit self, address: Int, effect: u32) -> SegmentId {
  hint.no_inline()
  id = @memory.routes.search(edit @memory.stack.segments, @clauses, @scope, effect)
  if id == outermost {
    fail @fault(address, :unhandled(@bytecode.effects[effect].name))
  }

  @memory.check_size()
  id
}

// Ends a clause that has run in place.
inline fn Machine.answer(edit self, at: Cursor, value: Word, state: Word) -> Cursor {
  Asker { scope, requester } = Asker.of(@get(at, continuation_slot))
  @memory.stack.segments[scope].state = state
  @scope = requester
  @deliver(at.frame, value)
}

// Ends a clause that has run in place, by making a request whose answer goes to its own requester.
inline fn Machine.forward(
  edit self,
  at: Cursor,
  effect: u32,
  argument: Word,
  state: Word,
) -> Cursor {
  Asker { scope, requester } = Asker.of(@get(at, continuation_slot))
  @memory.stack.segments[scope].state = state
  @start_clause(
    at.frame,
    Asker { scope: @route(at.address, effect), requester },
    effect,
    argument,
    0,
  )
}

// Cuts off the stack between a request at `top` and its handler, as a continuation. Returns the top
// of what's left.
inline fn Machine.capture(edit self, top: Int, asker: Asker) -> Int {
  edit scope = @memory.stack.segments[asker.scope]
  below = scope.relink(Point { segment: @segment, top })
  @scope = replace(edit scope.parent, asker.requester)
  scope.holders() = 1
  @memory.continuations_captured += 1
  @switch_to(below.segment)
  below.top
}

// Captures the continuation of a clause that has been running in place. Its frame moves down to
// what's left of the stack, and this returns where.
fn Machine.capture_late(edit self, frame: Int, frame_size: u32, extent: u32) -> Int {
  asker = Asker.of(@memory.stack.words[frame + continuation_slot])
  @memory.stack.words[frame + continuation_slot] = word.of_continuation(asker.scope)
  top = @capture(frame, asker)
  moved = if top + extent <= @limit { top } else { @push_segment(top, extent) }
  @memory.stack.move_words(frame + 1, moved + 1, frame_size - 1)
  moved
}

// Links paused work on top of the stack, at `top`, and answers its request.
inline fn Machine.resume(
  edit self,
  at: Cursor,
  top: Int,
  continuation: Word,
  value: Word,
  state: Word,
) -> Cursor {
  if not Kind.continuation.includes(continuation) { fail @fault(at.address, :not_a_continuation) }
  var id = u32(word.index_in(continuation))
  paused = @memory.stack.segments[id]
  if paused.holders() != 1 or paused.memo != no_memo { id = @memory.claim_continuation(id, @scope) }
  edit scope = @memory.stack.segments[id]
  scope.state = state
  swap(edit scope.parent, edit @scope)
  paused_at = scope.relink(Point { segment: @segment, top })
  @switch_to(paused_at.segment)
  @deliver(paused_at.top, value)
}

fn Machine.fault(self, address: Int, cause: Cause) -> Fault {
  hint.no_inline()
  Fault { name: @bytecode.name_at(address), cause }
}

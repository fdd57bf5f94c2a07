// Runs bytecode. A Machine is used for one run, so nothing has to be tidied up after a fault.

import ./bytecode {
  Asker, Bytecode, Caller, Op, Routine, Site, Slot, continuation_slot, state_slot,
}
import ./clauses { Row, column_of, return_column }
import ./fault { Cause, Fault }
import ./memory { Memory }
import ./routes { no_memo }
import ./stack { Point, Segment, SegmentId, class_for, outermost }
import ./word { Word }

pub type Machine {
  ops: [Op],
  sites: [Site],
  routines: [Routine],
  bytecode: read Bytecode,
  pub memory: Memory,

  // The scope that a request asks first.
  scope: SegmentId = outermost,

  // The segment of the running frame, and where that segment ends.
  segment: SegmentId = outermost,
  limit: Size = 0,
}

// The address of an op, and the position in the stack's words of the frame that runs it.
data Cursor { address: Int, frame: Int }

pub fn Machine.new(bytecode: Bytecode, max_bytes: Int) -> Machine {
  Machine {
    ops: bytecode.ops,
    sites: bytecode.sites,
    routines: bytecode.routines,
    bytecode,
    memory: Memory(bytecode, max_bytes),
  }
}

pub fn Machine.run(edit self, routine: Routine, arguments: [Word]) -> Word fails Fault {
  start =
    @memory.stack.begin(:program, Point { segment: outermost, top: 0 }, class_for(routine.extent))
  @memory.check_size()
  @switch_to(start.segment)
  for position, argument in arguments { @memory.stack.words[start.top + 1 + position] = argument }
  @execute(Cursor { address: routine.entry, frame: start.top })
}

// The cursor is passed by value, and never to a function that isn't inlined as `edit`, so that it
// stays in registers.
fn Machine.execute(edit self, start: Cursor) -> Word {
  var at = start
  loop {
    at = match @ops[at.address] {
      :load(to, value) => @put(at, to, value)
      :move(to, from) => @put(at, to, @get(at, from))
      :add(to, a, b) => @compute(at, to, @get(at, a), @get(at, b), word.add)
      :add_small(to, a, n) => @compute(at, to, @get(at, a), n, word.add)
      :subtract(to, a, b) => @compute(at, to, @get(at, a), @get(at, b), word.subtract)
      :multiply(to, a, b) => @compute(at, to, @get(at, a), @get(at, b), word.multiply)
      :divide(to, a, b) => @compute(at, to, @get(at, a), @divisor(at, b), word.divide)
      :remainder(to, a, b) => @compute(at, to, @get(at, a), @divisor(at, b), word.remainder)
      :retain(slot) => {
        @memory.retain(@get(at, slot))
        at.advanced()
      }
      :release(slot) => {
        @memory.release(@get(at, slot))
        at.advanced()
      }
      :pair(to, a, b) => @put(at, to, @memory.pair(@get(at, a), @get(at, b)))
      :split(first, second, from) => @split(at, first, second, @get(at, from))
      :jump(target) => at.jump_if(true, target)
      :jump_if_less(a, b, target) => at.jump_if(@number(at, a) < @number(at, b), target)
      :jump_if_at_most(a, b, target) => at.jump_if(@number(at, a) <= @number(at, b), target)
      :jump_if_equal(a, b, target) => at.jump_if(@number(at, a) == @number(at, b), target)
      :jump_if_not_equal(a, b, target) => at.jump_if(@number(at, a) != @number(at, b), target)
      :jump_if_below(a, n, target) => at.jump_if(@number(at, a) < n, target)
      :jump_if_above(a, n, target) => at.jump_if(@number(at, a) > n, target)
      :jump_if_is(a, n, target) => at.jump_if(@number(at, a) == n, target)
      :jump_if_is_not(a, n, target) => at.jump_if(@number(at, a) != n, target)
      :jump_if_kind(kind, a, target) => at.jump_if(word.kind_of(@get(at, a)) == kind, target)
      :jump_unless_kind(kind, a, target) => at.jump_if(word.kind_of(@get(at, a)) != kind, target)
      :call(caller, callee) => @enter(@pause(at, caller), @routines[callee])
      :handle(site, handler, body) => {
        top = @pause(at, @caller(site))
        @install(top, top + 1, handler, @routines[body])
      }
      :perform(caller, effect) => @perform(at, @pause(at, caller), effect)
      :resume(site, continuation, value) => {
        top = @pause(at, @caller(site))
        @resume(at, top, @get(at, continuation), @get(at, value), @memory.stack.words[top + 1])
      }
      :return_with(from) => @deliver(at.frame, @get(at, from))
      :tail_call(frame_size, callee) => {
        routine = @routines[callee]
        @memory.stack.words.copy_items(
          at.frame + frame_size + 1,
          at.frame + 1,
          routine.parameter_count,
        )
        @enter(at.frame, routine)
      }
      :tail_handle(frame_size, handler, body) => {
        @install(at.frame, at.frame + frame_size + 1, handler, @routines[body])
      }
      :tail_resume(continuation, value, state) => {
        @resume(at, at.frame, @get(at, continuation), @get(at, value), @get(at, state))
      }
      :answer(value, state) => @answer(at, @get(at, value), @get(at, state))
      :capture(frame_size, routine) => {
        Cursor {
          ..at.advanced(),
          frame: @capture(at.frame, frame_size - 1, @routines[routine].extent),
        }
      }
      :leave_segment => @deliver(@pop_segment(), @get(at, 0))
      :leave_scope => @leave_scope(@get(at, 0))
      :halt => {
        @memory.stack.free(@segment)
        return @get(at, 0)
      }
    }
  }
}

inline fn Cursor.advanced(self) -> Cursor { Cursor { ..self, address: @address + 1 } }

inline fn Cursor.jump_if(self, is_taken: Bool, target: Int) -> Cursor {
  if is_taken { Cursor { ..self, address: target } } else { @advanced() }
}

inline fn Machine.get(self, at: Cursor, slot: Slot) -> Word { @memory.stack.words[at.frame + slot] }

// Writes an op's result, and moves on to the next op.
inline fn Machine.put(edit self, at: Cursor, slot: Slot, value: Word) -> Cursor {
  @memory.stack.words[at.frame + slot] = value
  at.advanced()
}

inline fn Machine.number(self, at: Cursor, slot: Slot) -> Word {
  value = @get(at, slot)
  if not word.is_number(value) { fail @fault(at, :not_a_number) }
  value
}

inline fn Machine.divisor(self, at: Cursor, slot: Slot) -> Word {
  value = @get(at, slot)
  if value == 0 { fail @fault(at, :division_by_zero) }
  value
}

inline fn Machine.compute(
  edit self,
  at: Cursor,
  to: Slot,
  a: Word,
  b: Word,
  operation: fn(Word, Word) -> Word?,
) -> Cursor {
  value = operation(a, b)
    else fail @fault(at, if word.are_numbers(a, b) { :overflow } else { :not_a_number })

  @put(at, to, value)
}

inline fn Machine.split(edit self, at: Cursor, first: Slot, second: Slot, pair: Word) -> Cursor {
  if word.kind_of(pair) != :pair { fail @fault(at, :not_a_pair) }
  halves = @memory.split(word.index_in(pair))
  _ = @put(at, first, halves.0)
  @put(at, second, halves.1)
}

inline fn Machine.caller(self, site: u32) -> Caller {
  Caller { site, frame_size: @sites[site].frame_size }
}

// Makes the running frame wait at a site, and returns the top of the stack.
inline fn Machine.pause(edit self, at: Cursor, caller: Caller) -> Int {
  top = at.frame + caller.frame_size
  @memory.stack.words[top] = caller.site
  top
}

// Continues the frame that waits below `top`.
inline fn Machine.deliver(edit self, top: Int, value: Word) -> Cursor {
  site = @sites[@memory.stack.words[top]]
  frame = top - site.frame_size
  @memory.stack.words[frame + site.result] = value
  Cursor { address: site.next, frame }
}

// Starts a routine whose arguments are just above `top`.
inline fn Machine.enter(edit self, top: Int, routine: Routine) -> Cursor {
  frame = @room_at(top, routine.extent)
  if frame != top {
    @memory.stack.words.copy_items(top + 1, frame + 1, routine.parameter_count)
  }

  Cursor { address: routine.entry, frame }
}

// Returns where a new frame goes, which is `top` unless that needs a new segment.
inline fn Machine.room_at(edit self, top: Int, extent: u32) -> Int {
  if top + extent <= @limit { top } else { @push_segment(top, extent) }
}

fn Machine.push_segment(edit self, top: Int, extent: u32) -> Int {
  point = @memory.stack.extend(Point { segment: @segment, top }, extent)
  @memory.check_size()
  @switch_to(point.segment)
  point.top
}

// Frees the running segment, and returns the top of the one below.
inline fn Machine.pop_segment(edit self) -> Int {
  below = @memory.stack.segments[@segment].link()
  @memory.free_segment(@segment)
  @switch_to(below.segment)
  below.top
}

inline fn Machine.switch_to(edit self, segment: SegmentId) {
  @segment = segment
  @limit = @memory.stack.segments[segment].end
}

// Starts a handler's body in a new scope, whose result goes to `top`. The body's arguments are at
// `arguments`, and are followed by the handler's state.
fn Machine.install(edit self, top: Int, arguments: Int, row: Row, body: Routine) -> Cursor {
  state = @memory.stack.words[arguments + body.parameter_count]
  start = @memory.stack.begin(:scope, Point { segment: @segment, top }, class_for(body.extent))
  @memory.check_size()
  edit scope = @memory.stack.segments[start.segment]
  (scope.row, scope.state, scope.parent) = (row, state, replace(edit @scope, start.segment))
  @switch_to(start.segment)
  @memory.stack.words.copy_items(arguments, start.top + 1, body.parameter_count)
  Cursor { address: body.entry, frame: start.top }
}

// Ends the running scope, whose body has returned.
fn Machine.leave_scope(edit self, value: Word) -> Cursor {
  Segment { row, state, parent, .. } = @memory.stack.segments[@scope]
  @scope = parent
  top = @pop_segment()
  if not clauses.has(@bytecode.clauses, row, return_column) {
    @memory.release(state)
    return @deliver(top, value)
  }

  clause = @bytecode.clauses[row + return_column].routine
  frame = @room_at(top, clause.extent)
  @memory.stack.words[frame + 1] = state
  @memory.stack.words[frame + 2] = value
  Cursor { address: clause.entry, frame }
}

// Starts the clause for a request, whose arguments are above `top`. From here on, requests go to
// the handlers outside the clause's own.
inline fn Machine.perform(edit self, at: Cursor, top: Int, effect: u32) -> Cursor {
  var id = @scope
  if not clauses.has(@bytecode.clauses, @memory.stack.segments[id].row, column_of(effect)) {
    id = @memory.routes.search(edit @memory.stack.segments, @bytecode.clauses, id, effect)
    if id == outermost { fail @fault(at, :unhandled(@bytecode.effects[effect].name)) }
    @memory.check_size()
  }

  edit scope = @memory.stack.segments[id]
  @memory.stack.words[top + continuation_slot] =
    Asker { scope: id, requester: replace(edit @scope, scope.parent) }.word()
  @memory.stack.words[top + state_slot] = replace(edit scope.state, 0)

  clause = @bytecode.clauses[scope.row + column_of(effect)].routine
  if clause.starts_in_place { return @enter(top, clause) }
  Cursor { address: clause.entry, frame: @capture(top, clause.parameter_count, clause.extent) }
}

// Ends a clause that has run in place.
inline fn Machine.answer(edit self, at: Cursor, value: Word, state: Word) -> Cursor {
  Asker { scope, requester } = Asker.of(@get(at, continuation_slot))
  @memory.stack.segments[scope].state = state
  @scope = requester
  @deliver(at.frame, value)
}

// Cuts off the stack between a clause's frame and its handler, as a continuation. The frame's
// `local_count` locals move down to what's left, and this returns their new frame.
fn Machine.capture(edit self, frame: Int, local_count: u32, extent: u32) -> Int {
  asker = Asker.of(@memory.stack.words[frame + continuation_slot])
  @memory.stack.words[frame + continuation_slot] = word.of_continuation(asker.scope)
  edit scope = @memory.stack.segments[asker.scope]
  below = scope.relink(Point { segment: @segment, top: frame })
  scope.parent = asker.requester
  scope.holders() = 1
  @memory.continuations_captured += 1

  @switch_to(below.segment)
  moved = @room_at(below.top, extent)
  @memory.stack.words.copy_items(frame + 1, moved + 1, local_count)
  moved
}

// Links paused work on top of the stack, at `top`, and answers its request.
fn Machine.resume(
  edit self,
  at: Cursor,
  top: Int,
  continuation: Word,
  value: Word,
  state: Word,
) -> Cursor {
  if word.kind_of(continuation) != :continuation { fail @fault(at, :not_a_continuation) }
  id = @memory.claim_continuation(u32(word.index_in(continuation)))
  if @memory.stack.segments[id].memo != no_memo { @memory.check_routes(id, @scope) }
  edit scope = @memory.stack.segments[id]
  scope.state = state
  swap(edit scope.parent, edit @scope)
  paused_at = scope.relink(Point { segment: @segment, top })
  @switch_to(paused_at.segment)
  @deliver(paused_at.top, value)
}

fn Machine.fault(self, at: Cursor, cause: Cause) -> Fault {
  Fault { name: @bytecode.name_at(at.address), cause }
}

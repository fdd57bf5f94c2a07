// Runs bytecode. A Machine is used for one run, so nothing has to be tidied up after a fault.

part control, rare

import hint
import ./bytecode {
  Address, Asker, Bytecode, Callee, Match, Op, Operand, Request, Resumption, Routine, Slot, Step,
  argument_slot, continuation_slot, state_slot, window,
}
import ./clauses { Clause, Row, column_of, return_column }
import ./fault { Cause, Fault }
import ./links { Link, Site }
import ./memory { Memory }
import ./routes { no_memo }
import ./stack { Point, Segment, SegmentId, outermost }
import ./word { Kind, Word }

pub type Machine {
  routines: [Routine],
  clauses: [Clause],
  bytecode: read Bytecode,
  pub memory: Memory,

  // The scope that a request asks first.
  scope: SegmentId = outermost,

  // The segment of the running frame, and where that segment ends.
  segment: SegmentId = outermost,
  limit: Int = 0,
}

// The address of an op, and the position in the stack's words of the frame that runs it.
data Cursor { address: Int, frame: Int }

pub fn Machine.new(bytecode: Bytecode, max_bytes: Int) -> Machine {
  Machine {
    routines: bytecode.routines,
    clauses: bytecode.clauses,
    bytecode,
    memory: Memory(bytecode, max_bytes),
  }
}

pub fn Machine.run(edit self, routine: Routine, arguments: [Word]) -> Word fails Fault {
  below = Point { segment: outermost, top: 0 }
  @memory.make_vacant(routine.class)
  start = @memory.stack.begin(:program, below, routine.class)
  @switch_to(start.segment)
  for position, argument in arguments { @memory.stack.words[start.top + 1 + position] = argument }
  ops = @bytecode.ops
  var at = Cursor { address: routine.entry, frame: start.top }
  loop {
    at = @execute(ops, at.address, at.frame)
    if ops[at.address] is :halt { break }
    at = @run_rare(ops[at.address], at.address, at.frame)
  }

  @memory.free_segment(@segment)
  @get(at, 0)
}

// Runs ops until it comes to one that it leaves to its caller, and returns that. Nothing here moves
// the stack's words, so their address stays in a register along with the cursor.
inline fn Machine.execute(edit self, ops: [Op], entry: Int, frame: Int) -> Cursor {
  require ops.size < u32.max_value() - 2

  var at = @cursor(entry, frame)
  loop {
    // This is why reading or writing a slot needs no test of its own.
    invariant 0 <= at.frame and at.frame + window <= @memory.stack.words.size

    at = match ops[at.address] {
      :load(to, value) => @put(at, to, value)
      :move(to, from) => @put(at, to, @get(at, from))
      :load_far(to, value) => {
        @memory.stack.words[at.frame + to] = value
        at.advanced()
      }
      :move_far(to, from) => {
        @memory.stack.words[at.frame + to] = @memory.stack.words[at.frame + from]
        at.advanced()
      }
      :slide(distance) => @cursor(at.address + 1, at.frame + distance)
      :add(to, a, b) => @put(at, to, @compute(at, a, @get(at, b), word.add))
      :add_small(to, a, n) => @put(at, to, @add_small(at, a, n))
      :subtract(to, a, b) => @put(at, to, @compute(at, a, @get(at, b), word.subtract))
      :multiply(to, a, b) => @put(at, to, @compute(at, a, @get(at, b), word.multiply))
      :divide(to, a, b) => @put(at, to, @compute(at, a, @divisor(at, b), word.divide))
      :remainder(to, a, b) => @put(at, to, @compute(at, a, @divisor(at, b), word.remainder))
      :retain(slot) => {
        @memory.retain(@get(at, slot))
        at.advanced()
      }
      :release(slot) => {
        @memory.release(@get(at, slot))
        at.advanced()
      }
      :pair(to, a, b) => {
        if not @memory.pairs.has_vacant() { return at }
        @put(at, to, @memory.pair(@value(at, a), @value(at, b)))
      }
      :split(first, second, from) => @put_halves(at, first, second, @memory.split(@pair(at, from)))
      :jump(target) => at.jump_if(true, target)
      :jump_if_less(a, b, target) => at.jump_if(@number(at, a) < @number(at, b), target)
      :jump_if_at_most(a, b, target) => at.jump_if(@number(at, a) <= @number(at, b), target)
      :jump_if_equal(a, b, target) => at.jump_if(@number(at, a) == @number(at, b), target)
      :jump_if_not_equal(a, b, target) => at.jump_if(@number(at, a) != @number(at, b), target)
      :jump_if_below(a, n, target) => at.jump_if(@number(at, a) < n, target)
      :jump_if_above(a, n, target) => at.jump_if(@number(at, a) > n, target)
      :jump_if_is(a, n, target) => at.jump_if(@number(at, a) == n, target)
      :jump_if_is_not(a, n, target) => at.jump_if(@number(at, a) != n, target)
      :jump_if_kind(kind, a, target) => at.jump_if(kind.includes(@get(at, a)), target)
      :jump_unless_kind(kind, a, target) => at.jump_if(not kind.includes(@get(at, a)), target)
      :call(site, callee) => @call(at, site, callee) else return at
      :handle(state, site, row, body) => {
        top = @wait(at, site)
        @install(top, top + 1, row, @value(at, state), @routines[body]) else return at
      }
      :perform(request) => @perform(at, request) else return at
      :perform_read(request) => @perform_read(at, request) else return at
      :perform_write(request) => @perform_write(at, request) else return at
      :perform_pause(request) => @perform_pause(at, request) else return at
      :perform_pause_with(request) => @perform_pause_with(at, request) else return at
      :perform_exit(request) => @perform_exit(at, request) else return at
      :resume(resumption, site) => @resume(at, @wait(at, site), resumption) else return at
      :return_with(slot) => @deliver(at.frame, @get(at, slot))
      :return_number(value) => @deliver(at.frame, value)
      :tail_call(frame_size, callee) => @tail_call(at, frame_size, @routines[callee]) else return at
      :tail_handle(state, frame_size, row, body) => {
        arguments = at.frame + frame_size + 1
        @install(at.frame, arguments, row, @value(at, state), @routines[body]) else return at
      }
      :tail_resume(resumption) => @resume(at, at.frame, resumption) else return at
      :answer(value, state) =>
        @answer(at.frame, @own_asker(at), @value(at, value), @value(at, state))
      :forward(argument, state, effect) =>
        @forward(at, effect, @value(at, argument), @value(at, state)) else return at
      :step_below(step, n, target) => at.advanced().jump_if(@step(at, step) < n, target)
      :step_above(step, n, target) => at.advanced().jump_if(@step(at, step) > n, target)
      :step_is(step, n, target) => at.advanced().jump_if(@step(at, step) == n, target)
      :step_is_not(step, n, target) => at.advanced().jump_if(@step(at, step) != n, target)
      :step_less(step, b, target) =>
        at.advanced().jump_if(@step(at, step) < @number(at.advanced(), b), target)
      :step_at_most(step, b, target) =>
        at.advanced().jump_if(@step(at, step) <= @number(at.advanced(), b), target)
      :step_return(step) => @deliver(at.frame, @add_small(at, step.from, step.by))
      :step_answer(step, state) =>
        @answer(at.frame, @own_asker(at), @step(at, step), @value(at, state))
      :step_call(to, a, n, site, callee) => {
        next = @put(at, to, @add_small(at, a, n))
        @call(next, site, callee) else return next
      }
      :add_return(a, b) => @deliver(at.frame, @compute(at, a, @get(at, b), word.add))
      :add_jump(to, a, b, jump) =>
        @put_and_match(at, to, @compute(at, a, @get(at, b), word.add), jump)
      :subtract_jump(to, a, b, jump) =>
        @put_and_match(at, to, @compute(at, a, @get(at, b), word.subtract), jump)
      :remainder_jump(to, a, b, wants_zero, target) => {
        value = @compute(at, a, @divisor(at, b), word.remainder)
        @put(at, to, value).jump_if((value == 0) == wants_zero, target)
      }
      :move_move(to, from, next_to, next_from) => {
        next = @put(at, to, @get(at, from))
        @put(next, next_to, @get(next, next_from))
      }
      :move_call(to, from, site, callee) => {
        next = @put(at, to, @get(at, from))
        @call(next, site, callee) else return next
      }
      :retain_move(to, from) => {
        @memory.retain(@get(at, from))
        @put(at.advanced(), to, @get(at, from))
      }
      :retain_split(first, second, from) => {
        next = at.advanced()
        @put_halves(next, first, second, @memory.share_halves(@pair(next, from)))
      }
      :release_jump(slot, target) => {
        @memory.release(@get(at, slot))
        at.jump_if(true, target)
      }
      :jump_splitting(first, second, from, ways) => {
        value = @get(at, from)
        if Kind.pair.includes(value) {
          @put_halves(at, first, second, @memory.split(word.index_in(value)))
            .jump_if(true, ways.if_pair)
        } else {
          at.jump_if(
            true,
            if word.is_number(value) { ways.if_number } else { ways.if_continuation },
          )
        }
      }
      :leave_segment => @deliver(@pop_segment(), @get(at, 0))
      :capture(_, _) | :leave_scope | :halt => return at
    }
  }
}

inline fn Machine.cursor(self, address: Int, frame: Int) -> Cursor {
  require 0 <= frame and frame + window <= @memory.stack.words.size

  Cursor { address, frame }
}

inline fn Cursor.advanced(self) -> Cursor { Cursor { ..self, address: @address + 1 } }

inline fn Cursor.jump_if(self, is_taken: Bool, target: Int) -> Cursor {
  if is_taken { Cursor { ..self, address: target } } else { @advanced() }
}

inline fn Machine.get(self, at: Cursor, slot: Slot) -> Word { @memory.stack.words[at.frame + slot] }

inline fn Machine.set(edit self, at: Cursor, slot: Slot, value: Word) {
  @memory.stack.words[at.frame + slot] = value
}

// Writes an op's result, and moves on to the next op.
inline fn Machine.put(edit self, at: Cursor, slot: Slot, value: Word) -> Cursor {
  @set(at, slot, value)
  at.advanced()
}

inline fn Machine.value(self, at: Cursor, operand: Operand) -> Word {
  (@get(at, operand.slot) & operand.mask) | operand.number
}

inline fn Machine.number(self, at: Cursor, slot: Slot) -> Word {
  value = @get(at, slot)
  if not word.is_number(value) { fail @fault(at.address, :not_a_number) }
  value
}

inline fn Machine.divisor(self, at: Cursor, slot: Slot) -> Word {
  value = @get(at, slot)
  if value == 0 { fail @fault(at.address, :division_by_zero) }
  value
}

// Returns the index of the pair in a slot.
inline fn Machine.pair(self, at: Cursor, slot: Slot) -> Int {
  value = @get(at, slot)
  if not Kind.pair.includes(value) { fail @fault(at.address, :not_a_pair) }
  word.index_in(value)
}

inline fn Machine.continuation(self, at: Cursor, slot: Slot) -> SegmentId {
  value = @get(at, slot)
  if not Kind.continuation.includes(value) { fail @fault(at.address, :not_a_continuation) }
  u32(word.index_in(value))
}

inline fn Machine.compute(
  self,
  at: Cursor,
  left: Slot,
  b: Word,
  operation: fn(Word, Word) -> Word?,
) -> Word {
  a = @get(at, left)
  if not word.are_numbers(a, b) { fail @fault(at.address, :not_a_number) }
  operation(a, b) else fail @fault(at.address, :overflow)
}

// `n` is a number's word.
inline fn Machine.add_small(self, at: Cursor, slot: Slot, n: Word) -> Word {
  @number(at, slot).checked_add(n) else fail @fault(at.address, :overflow)
}

// Returns the sum, as well as writing it.
inline fn Machine.step(edit self, at: Cursor, step: Step) -> Word {
  sum = @add_small(at, step.from, step.by)
  @set(at, step.to, sum)
  sum
}

inline fn Machine.put_and_match(
  edit self,
  at: Cursor,
  slot: Slot,
  value: Word,
  jump: Match,
) -> Cursor {
  next = @put(at, slot, value)
  next.jump_if((value == @number(next, jump.other)) == jump.wanted, jump.target)
}

inline fn Machine.put_halves(
  edit self,
  at: Cursor,
  first: Slot,
  second: Slot,
  halves: (Word, Word),
) -> Cursor {
  @set(at, first, halves.0)
  @put(at, second, halves.1)
}

fn Machine.fault(self, address: Int, cause: Cause) -> Fault {
  hint.no_inline()
  Fault { name: @bytecode.name_at(address), cause }
}

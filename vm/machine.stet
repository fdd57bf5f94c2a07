// Runs bytecode. A Machine is used until its run ends or waits for the host, so nothing has to be
// tidied up after a fault.

part control, rare, proofs/requests, proofs/resuming, proofs/writes

import hint
import ./bounds { Checked, Room }
import ./bytecode {
  Address, Asker, Bytecode, Callee, Match, Op, SlotOrNumber, CompiledRequest, Resumption, Routine,
  Slot, Step, argument_slot, continuation_slot, state_slot, window,
}
import ./clauses { Clause, Row, column_of, no_clauses, return_column }
import ./fault { Cause, Fault }
import ./links { Link, Site }
import ./meaning { State, calculate }
import ./memory { Memory }
import ./nesting { takes }
import ./relays { Filter, Skipped }
import ./routes { Routes, no_memo }
import ./sizes { size_of }
import ./source { Arithmetic }
import ./stack { Point, Segment, SegmentId, Stack, Surroundings, outermost }
import ./word { Kind, Word }

pub type Machine {
  routines: [Routine],
  clauses: [Clause],
  bytecode: read Bytecode,
  pub memory: Memory,

  // The scope that a request asks first.
  scope: SegmentId = outermost,

  // The segment of the running frame, and where that segment ends.
  segment: SegmentId = outermost,
  limit: Int = 0,

  // This is set as the machine stops, if the run isn't over.
  question: Question? = none,

  // Where the running segment starts, and the room that each op counts on.
  start: ProofOnly<Int> = proof_only(0),
  rooms: ProofOnly<List<Room>>,

  // Whether each frame that has gone on after waiting was found as it was left, inside its segment.
  // The claims about writes hold for as long as this does. It isn't proved, but machine.tests
  // checks it.
  is_intact: ProofOnly<Bool> = proof_only(true),
}
  claim @routines == @bytecode.routines and @clauses == @bytecode.clauses
  claim is_checked(@bytecode, @rooms)

// The address of an op, and the position in the stack's words of the frame that runs it.
data Cursor { address: Int, frame: Int }

// A request that waits for the host. With the memory, it's all that a new machine needs to go on.
pub type Question { pub readonly effect: u32, argument: Word, requester: SegmentId, point: Point }

pub type Stop = returned(Word) | waiting(Question)

// The request holds each of its arguments, which are where a clause would have found them.
pub fn Question.argument_at(self, memory: Memory, position: Size) -> Word {
  if position == 0 { @argument } else { memory.stack.words[@point.top + argument_slot + position] }
}

pub fn Machine.new(code: Checked, take memory: Memory) -> Machine {
  bytecode = code.bytecode.value
  Machine {
    routines: bytecode.routines,
    clauses: bytecode.clauses,
    bytecode,
    memory,
    rooms: code.rooms,
  }
}

pub fn Machine.run(edit self, function: Size, arguments: [Word]) -> Stop fails Fault {
  claim @memory.keeps_to_limit(old @memory)

  @run_from(@enter(function, arguments))
}

// Goes on with a run that has been waiting, which takes over the answer.
pub fn Machine.go_on(edit self, question: Question, answer: Word) -> Stop fails Fault {
  claim @memory.keeps_to_limit(old @memory)

  @run_from(@take_answer(question, answer))
}

inline fn Machine.take_answer(edit self, question: Question, answer: Word) -> Cursor {
  claim @is_in_bounds(result)

  // The request gets its result under the handlers that it had, and their states are as they were.
  claim @scope == question.requester and @segment == question.point.segment
  claim @state_at(result)
    .continues(old @memory.stack.words[question.point.top], question.point.top, answer)
  claim if answer % 2 == 0 { @memory.stack.segments == old @memory.stack.segments }

  @scope = question.requester
  @switch_to(question.point.segment)
  @deliver(question.point.top, answer)
}

fn Machine.run_from(edit self, first: Cursor) -> Stop {
  proved require @is_in_bounds(first)
  claim @memory.keeps_to_limit(old @memory)

  ops = @bytecode.ops
  var at = first
  loop {
    // Each op has its room, which is how each write is proved to stay in the running segment.
    invariant @is_in_bounds(at)

    at = @execute(ops, at.address, at.frame)

    // Reading the op here, and not in `run_rare`, would cost an instruction for every op.
    at = @run_rare(at.address, at.frame) else break
  }

  if @question.take() is some(question) { return :waiting(question) }
  @memory.free_segment(@segment)
  :returned(@get(at, 0))
}

// Starts the run's first frame.
inline fn Machine.enter(edit self, function: Size, arguments: [Word]) -> Cursor {
  require arguments.size == @routines[function].parameter_count
  claim if succeeds { @is_in_bounds(result) }

  routine = @routines[function]
  below = Point { segment: outermost, top: 0 }
  @memory.make_vacant(routine.class)
  start = @memory.stack.begin(:program, below, routine.class, routine.class)
  @switch_to(start.segment)
  at = Cursor { address: routine.entry, frame: start.top }
  for position, argument in arguments { @write(at.frame + 1 + position, argument) }
  at
}

// Runs ops until it comes to one that it leaves to its caller, and returns that. Nothing here moves
// the stack's words, so their address stays in a register along with the cursor.
inline fn Machine.execute(edit self, ops: [Op], entry: Int, frame: Int) -> Cursor {
  require ops.size < u32.max_value() - 2
  proved require ops == @bytecode.ops and @is_in_bounds(Cursor { address: entry, frame })
  claim if succeeds { @is_in_bounds(result) }

  var at = @cursor(entry, frame)
  loop {
    // This is why reading or writing a slot needs no test of its own.
    invariant 0 <= at.frame and at.frame + window <= @memory.stack.words.size

    at = @run_op(ops, at) else return at
  }
}

// Returns the next op, or none if this one is left to `run_rare`.
inline fn Machine.run_op(edit self, ops: [Op], at: Cursor) -> Cursor? {
  spec before = (old self).state_at(at)
  spec meaning = before.meaning_of(ops[at.address])

  proved require ops == @bytecode.ops and @is_in_bounds(at)
  claim if succeeds { @is_in_bounds(result else at) }
  claim if (old self).has_window(at) and succeeds { @has_window(result else at) }
  claim Stack.make_twin never called

  claim if meaning is :goes_on(state) {
    succeeds and result is some(next) and @state_at(next) == state
  }

  claim if meaning is :stops(address, wanted) {
    fails Fault(fault) and (old self).blames(fault, address, wanted)
  }

  claim if meaning is (:returns(value) | :answers(value, _)) {
    succeeds and result is some(next) and @state_at(next).continues(before.get(0), at.frame, value)
  }

  claim if meaning is :answers(value, state) and value % 2 == 0 {
    @memory.stack.segments.get((old self).own_asker(at).scope)?.state == state
  }

  claim if meaning is :calls(state, site, callee) {
    succeeds and state.has_called(@state_at(result else at), site, callee)
  }

  proof op_is_checked(self, at.address)
  match ops[at.address] {
    :load(to, value) => @put(at, to, value)
    :move(to, from) => @put(at, to, @get(at, from))
    :load_far(to, value) => {
      @write(at.frame + to, value)
      at.advanced()
    }
    :move_far(to, from) => {
      @write(at.frame + to, @memory.stack.words[at.frame + from])
      at.advanced()
    }
    :slide(distance) => @cursor(at.address + 1, at.frame + distance)
    :add(to, a, b) => @put(at, to, @compute(at, :add, a, b))
    :add_small(to, a, n) => @put(at, to, @add_small(at, a, n))
    :subtract(to, a, b) => @put(at, to, @compute(at, :subtract, a, b))
    :multiply(to, a, b) => @put(at, to, @compute(at, :multiply, a, b))
    :divide(to, a, b) => @put(at, to, @compute(at, :divide, a, b))
    :remainder(to, a, b) => @put(at, to, @compute(at, :remainder, a, b))
    :retain(slot) => {
      @memory.retain(@get(at, slot))
      at.advanced()
    }
    :release(slot) => {
      @memory.release(@get(at, slot))
      at.advanced()
    }
    :pair(to, a, b) => {
      if not @memory.pairs.has_vacant() { return none }
      @put(at, to, @memory.pair(@value(at, a), @value(at, b)))
    }
    :split(first, second, from) => @put_halves(at, first, second, @memory.split(@pair(at, from)))
    :jump(target) => at.jump_if(true, target)
    :jump_if_less(a, b, target) => at.jump_if(@number(at, a) < @number(at, b), target)
    :jump_if_at_most(a, b, target) => at.jump_if(@number(at, a) <= @number(at, b), target)
    :jump_if_equal(a, b, target) => at.jump_if(@number(at, a) == @number(at, b), target)
    :jump_if_not_equal(a, b, target) => at.jump_if(@number(at, a) != @number(at, b), target)
    :jump_if_below(a, n, target) => at.jump_if(@number(at, a) < n, target)
    :jump_if_above(a, n, target) => at.jump_if(@number(at, a) > n, target)
    :jump_if_is(a, n, target) => at.jump_if(@number(at, a) == n, target)
    :jump_if_is_not(a, n, target) => at.jump_if(@number(at, a) != n, target)
    :jump_if_kind(kind, a, target) => at.jump_if(kind.includes(@get(at, a)), target)
    :jump_unless_kind(kind, a, target) => at.jump_if(not kind.includes(@get(at, a)), target)
    :call(site, callee) => @call(at, site, callee)
    :handle(state, site, row, body) => {
      top = @wait(at, site)
      @install(top, top + 1, row, @value(at, state), @routines[body])
    }
    :perform(request) => @perform(at, request)
    :perform_read(request) => @perform_read(at, request)
    :perform_write(request) => @perform_write(at, request)
    :perform_pause(request) => @perform_pause(at, request)
    :perform_pause_with(request) => @perform_pause_with(at, request)
    :perform_exit(request) => @perform_exit(at, request)
    :resume(resumption, site) => @resume(at, @wait(at, site), resumption)
    :return_with(slot) => @deliver(at.frame, @get(at, slot))
    :return_number(value) => @deliver(at.frame, value)
    :tail_call(frame_size, callee) => @tail_call(at, frame_size, @routines[callee])
    :tail_handle(state, frame_size, row, body) => {
      arguments = at.frame + frame_size + 1
      @install(at.frame, arguments, row, @value(at, state), @routines[body])
    }
    :tail_resume(resumption) => @resume(at, at.frame, resumption)
    :answer(value, state) => @answer(at.frame, @own_asker(at), @value(at, value), @value(at, state))
    :forward(argument, state, effect) =>
      @forward(at, effect, @value(at, argument), @value(at, state))
    :step_below(step, n, target) => at.advanced().jump_if(@step(at, step) < n, target)
    :step_above(step, n, target) => at.advanced().jump_if(@step(at, step) > n, target)
    :step_is(step, n, target) => at.advanced().jump_if(@step(at, step) == n, target)
    :step_is_not(step, n, target) => at.advanced().jump_if(@step(at, step) != n, target)
    :step_less(step, b, target) =>
      at.advanced().jump_if(@step(at, step) < @number(at.advanced(), b), target)
    :step_at_most(step, b, target) =>
      at.advanced().jump_if(@step(at, step) <= @number(at.advanced(), b), target)
    :step_return(step) => @deliver(at.frame, @add_small(at, step.from, step.by))
    :step_answer(step, state) =>
      @answer(at.frame, @own_asker(at), @step(at, step), @value(at, state))
    :step_call(to, a, n, site, callee) => {
      next = @put(at, to, @add_small(at, a, n))
      @call(next, site, callee) else next
    }
    :add_return(a, b) => @deliver(at.frame, @compute(at, :add, a, b))
    :add_jump(to, a, b, jump) => @put_and_match(at, to, @compute(at, :add, a, b), jump)
    :subtract_jump(to, a, b, jump) => @put_and_match(at, to, @compute(at, :subtract, a, b), jump)
    :remainder_jump(to, a, b, wants_zero, target) => {
      value = @compute(at, :remainder, a, b)
      @put(at, to, value).jump_if((value == 0) == wants_zero, target)
    }
    :move_move(to, from, next_to, next_from) => {
      next = @put(at, to, @get(at, from))
      @put(next, next_to, @get(next, next_from))
    }
    :move_call(to, from, site, callee) => {
      next = @put(at, to, @get(at, from))
      @call(next, site, callee) else next
    }
    :retain_move(to, from) => {
      @memory.retain(@get(at, from))
      @put(at.advanced(), to, @get(at, from))
    }
    :retain_split(first, second, from) => {
      next = at.advanced()
      @put_halves(next, first, second, @memory.share_halves(@pair(next, from)))
    }
    :release_jump(slot, target) => {
      @memory.release(@get(at, slot))
      at.jump_if(true, target)
    }
    :jump_splitting(first, second, from, ways) => {
      value = @get(at, from)
      if Kind.pair.includes(value) {
        @put_halves(at, first, second, @memory.split(word.index_in(value)))
          .jump_if(true, ways.if_pair)
      } else {
        at.jump_if(true, if word.is_number(value) { ways.if_number } else { ways.if_continuation })
      }
    }
    :leave_segment => @deliver(@pop_segment(), @get(at, 0))
    :capture(_, _) | :leave_scope | :halt => none
  }
}

spec fn Machine.has_window(self, at: Cursor) -> Bool {
  0 <= at.frame and at.frame + window <= @memory.stack.words.size
}

spec fn Machine.may_write(self, position: Int, count: Int) -> Bool {
  if @is_intact { @start <= position and position + count <= @limit }
}

// Whether the running segment has all the room that an op counts on.
spec fn Machine.is_in_bounds(self, at: Cursor) -> Bool {
  if @is_intact { @has_room_for(at.address, at.frame) }
}

// Whether a frame has room for its link and its result, and for the op that it goes on with.
spec fn Machine.may_wait(self, at: Cursor, site: Site) -> Bool {
  @is_in_bounds(at)
    and (if @is_intact { @has_room_for(at.address + 1, at.frame) })
    and @may_write(at.frame + site.frame_size(), 1)
    and @may_write(at.frame + site.result_slot(), 1)
}

spec fn Machine.has_room_for(self, address: Int, frame: Int) -> Bool {
  @rooms.get(address) is some(room)
    and @start <= frame - room.behind
    and frame + room.ahead <= @limit
}

spec fn Machine.state_at(self, at: Cursor) -> State {
  State { address: at.address, frame: at.frame, words: @memory.stack.words }
}

// What the claims about requests take as given, of the scopes from one outward: that they end at
// the outermost, which has no handler, and that their routes were learned where they are now.
spec fn Machine.is_settled(self, id: SegmentId) -> Bool {
  scopes = @memory.stack.segments
  @memory.routes.are_sound(scopes, @clauses)
    and @memory.routes.are_current(scopes, id, scopes.size)
    and scopes.first() is some(last)
    and last.parent == outermost
    and last.row == no_clauses
    and every clause in @clauses { clause.row != no_clauses }
}

spec fn Machine.nearest(self, id: SegmentId, effect: u32) -> SegmentId {
  nesting.nearest(@memory.stack.segments, @clauses, id, effect, @memory.stack.segments.size)
}

spec fn Machine.receiver(self, id: SegmentId, effect: u32, argument: Int) -> SegmentId {
  nesting.receiver(
    @memory.stack.segments, @clauses, id, effect, argument, @memory.stack.segments.size,
  )
}

spec fn Machine.filter_at(self, id: SegmentId, effect: u32) -> Filter? {
  scope = @memory.stack.segments.get(id) else return none
  nesting.filter_in(@clauses, scope, effect)
}

// Whether a scope has a clause for a request that's made at `from`, and starting that one leads to
// the same receiver as starting each relay on the way.
spec fn Machine.may_start(
  self,
  id: SegmentId,
  from: SegmentId,
  effect: u32,
  argument: Int,
) -> Bool {
  id != outermost
    and @memory.stack.segments.get(id) is some(scope)
    and takes(@clauses, scope, effect)
    and @receiver(id, effect, argument) == @receiver(from, effect, argument)
}

// Whether `at` is the start of a scope's clause, whose own requests go to the scopes outside that
// one.
spec fn Machine.has_started(self, before: Machine, id: SegmentId, effect: u32, at: Cursor) -> Bool {
  scope = before.memory.stack.segments.get(id) else return false
  @scope == scope.parent
    and @clauses.get(scope.row + 1 + effect) is some(clause)
    and at.address == clause.entry
}

spec fn Machine.blames(self, fault: Fault, address: Int, cause: Cause) -> Bool {
  fault.cause == cause and if 0 <= address < 1 << 56 { fault.name == @bytecode.name_at(address) }
}

inline fn Machine.cursor(self, address: Int, frame: Int) -> Cursor {
  require 0 <= frame and frame + window <= @memory.stack.words.size

  Cursor { address, frame }
}

inline fn Cursor.advanced(self) -> Cursor { Cursor { ..self, address: @address + 1 } }

inline fn Cursor.jump_if(self, is_taken: Bool, target: Int) -> Cursor {
  if is_taken { Cursor { ..self, address: target } } else { @advanced() }
}

inline fn Machine.get(self, at: Cursor, slot: Slot) -> Word { @memory.stack.words[at.frame + slot] }

// The machine writes words only through this and `move_words`, and so only in the running segment.
inline fn Machine.write(edit self, position: Int, value: Word) {
  proved require @may_write(position, 1)

  @memory.stack.words[position] = value
}

inline fn Machine.move_words(edit self, from: Int, to: Int, count: Int) {
  proved require count <= 0 or @may_write(to, count)

  @memory.stack.move_words(from, to, count)
}

inline fn Machine.set(edit self, at: Cursor, slot: Slot, value: Word) {
  proved require @may_write(at.frame + slot, 1)

  @write(at.frame + slot, value)
}

// Writes an op's result, and moves on to the next op.
inline fn Machine.put(edit self, at: Cursor, slot: Slot, value: Word) -> Cursor {
  proved require @may_write(at.frame + slot, 1)

  @set(at, slot, value)
  at.advanced()
}

inline fn Machine.value(self, at: Cursor, operand: SlotOrNumber) -> Word {
  claim result == @state_at(at).value(operand)

  (@get(at, operand.slot) & operand.mask) | operand.number
}

inline fn Machine.number(self, at: Cursor, slot: Slot) -> Word {
  value = @get(at, slot)
  if not word.is_number(value) { fail @fault(at.address, :not_a_number) }
  value
}

// Returns the index of the pair in a slot.
inline fn Machine.pair(self, at: Cursor, slot: Slot) -> Int {
  value = @get(at, slot)
  if not Kind.pair.includes(value) { fail @fault(at.address, :not_a_pair) }
  word.index_in(value)
}

inline fn Machine.continuation(self, at: Cursor, slot: Slot) -> SegmentId {
  value = @get(at, slot)
  if not Kind.continuation.includes(value) { fail @fault(at.address, :not_a_continuation) }
  u32(word.index_in(value))
}

inline fn Machine.compute(
  self,
  at: Cursor,
  arithmetic: Arithmetic,
  left: Slot,
  right: Slot,
) -> Word {
  spec wanted = calculate(arithmetic, @state_at(at).get(left), @state_at(at).get(right))

  claim if succeeds { wanted is :gives(value) and result == value }
  claim if fails Fault(fault) {
    wanted is :stops(cause) and @blames(fault, at.address, cause)
  }

  (a, b) = (@get(at, left), @get(at, right))
  if arithmetic is (:divide | :remainder) and b == 0 { fail @fault(at.address, :division_by_zero) }
  if not word.are_numbers(a, b) { fail @fault(at.address, :not_a_number) }
  value = match arithmetic {
    :add => word.add(a, b)
    :subtract => word.subtract(a, b)
    :multiply => word.multiply(a, b)
    :divide => word.divide(a, b)
    :remainder => word.remainder(a, b)
  }

  value else fail @fault(at.address, :overflow)
}

// `n` is a number's word.
inline fn Machine.add_small(self, at: Cursor, slot: Slot, n: Word) -> Word {
  spec wanted = calculate(:add, @state_at(at).get(slot), n)

  claim if n % 2 == 0 and succeeds { wanted is :gives(value) and result == value }
  claim if n % 2 == 0 and fails Fault(fault) {
    wanted is :stops(cause) and @blames(fault, at.address, cause)
  }

  @number(at, slot).checked_add(n) else fail @fault(at.address, :overflow)
}

// Returns the sum, as well as writing it.
inline fn Machine.step(edit self, at: Cursor, step: Step) -> Word {
  proved require @may_write(at.frame + step.to, 1)

  sum = @add_small(at, step.from, step.by)
  @set(at, step.to, sum)
  sum
}

inline fn Machine.put_and_match(
  edit self,
  at: Cursor,
  slot: Slot,
  value: Word,
  jump: Match,
) -> Cursor {
  proved require @may_write(at.frame + slot, 1)

  next = @put(at, slot, value)
  next.jump_if((value == @number(next, jump.other)) == jump.wanted, jump.target)
}

inline fn Machine.put_halves(
  edit self,
  at: Cursor,
  first: Slot,
  second: Slot,
  halves: (Word, Word),
) -> Cursor {
  proved require @may_write(at.frame + first, 1) and @may_write(at.frame + second, 1)

  @set(at, first, halves.0)
  @put(at, second, halves.1)
}

fn Machine.fault(self, address: Int, cause: Cause) -> Fault {
  hint.no_inline()
  Fault { name: @bytecode.name_at(address), cause }
}

// Checks that compiled code keeps to the room that its frames are given.
//
// The machine makes sure that a frame has its routine's extent as it starts, and then writes its
// slots with no test. So a slip in the compiler could overwrite paused work in the next segment.
// This check doesn't trust the compiler, and the machine's claims show that it's enough.

import ./bytecode { Bytecode, Callee, Op, Routine, argument_slot, continuation_slot }
import ./clauses { Clause, column_of }
import ./links { Site }
import ./sizes { size_of }

// How many words of its segment an op can count on, before and from the start of its frame. Only a
// wide frame that has slid has any before.
pub data Room { behind: Int, ahead: Int }

// Bytecode that has passed the check, and the room for each of its ops. Its copies share both.
pub type Checked {
  pub readonly bytecode: Frozen<Bytecode>,
  pub readonly rooms: ProofOnly<List<Room>>,
}
  claim are_enough(@bytecode.value, @rooms)

pub fn Checked.of(take bytecode: Bytecode) -> Checked? {
  rooms = rooms_of(bytecode)
  if not are_enough(bytecode, rooms) { return none }
  Checked { bytecode: Frozen.of(bytecode), rooms: proof_only(rooms) }
}

// The machine's own ops, which come first, have no room.
pub fn rooms_of(bytecode: Bytecode) -> List<Room> {
  var rooms = List.filled(bytecode.ops.size, Room { behind: 0, ahead: 0 })
  for index, routine in bytecode.routines {
    var slid = 0
    for offset, op in bytecode.ops_of(index) {
      rooms[routine.entry + offset] = Room { behind: slid, ahead: routine.extent - slid }
      if op is :slide(distance) { slid += distance }
    }
  }

  rooms
}

pub fn are_enough(bytecode: Bytecode, rooms: [Room]) -> Bool {
  rooms.size == bytecode.ops.size
    and rooms.size.all_below(address => op_fits(bytecode, rooms, address))
    and bytecode.routines.all(routine => routine_fits(rooms, routine))
    and bytecode.clauses.size.all_below(index => clause_fits(bytecode, rooms, index))
}

// Whether an op writes only in its room, and goes on only to ops that count on no more.
pub fn op_fits(bytecode: Bytecode, rooms: [Room], address: Size) -> Bool {
  at = Place { rooms, address }
  at.room().behind >= 0 and match bytecode.ops[address] {
    :load(to, _)
      | :move(to, _)
      | :add(to, _, _)
      | :add_small(to, _, _)
      | :subtract(to, _, _)
      | :multiply(to, _, _)
      | :divide(to, _, _)
      | :remainder(to, _, _)
      | :pair(to, _, _) => at.has(to) and at.skips(1)
    :load_far(to, _) | :move_far(to, _) => at.has(to) and at.skips(1)
    :slide(distance) => rooms.get(address + 1) is some(next)
      and next.behind - at.room().behind == distance
      and at.room().ahead - next.ahead == distance
    :retain(_) | :release(_) => at.skips(1)
    :split(first, second, _) => at.has(first) and at.has(second) and at.skips(1)
    :jump(target) | :release_jump(_, target) => at.reaches(target)
    :jump_if_less(_, _, target)
      | :jump_if_at_most(_, _, target)
      | :jump_if_equal(_, _, target)
      | :jump_if_not_equal(_, _, target)
      | :jump_if_below(_, _, target)
      | :jump_if_above(_, _, target)
      | :jump_if_is(_, _, target)
      | :jump_if_is_not(_, _, target)
      | :jump_if_kind(_, _, target)
      | :jump_unless_kind(_, _, target) => at.reaches(target) and at.skips(1)
    :call(site, callee) => at.calls(site, callee)
    :handle(_, site, _, _) | :resume(_, site) => at.waits(site)
    :perform(request)
      | :perform_read(request)
      | :perform_write(request)
      | :perform_pause(request)
      | :perform_pause_with(request)
      | :perform_exit(request) => at.waits(request.site)
    :tail_call(_, _) | :tail_handle(_, _, _, _) | :tail_resume(_) | :forward(_, _, _) => at.has(0)
    :capture(frame_size, routine) => bytecode.routines.get(routine) is some(clause)
      and frame_size <= clause.extent
      and at.has(continuation_slot)
      and starts_with(rooms, address + 1, clause.extent)
    :step_below(step, _, target)
      | :step_above(step, _, target)
      | :step_is(step, _, target)
      | :step_is_not(step, _, target)
      | :step_less(step, _, target)
      | :step_at_most(step, _, target) => at.has(step.to) and at.reaches(target) and at.skips(2)
    :step_answer(step, _) => at.has(step.to)
    :step_call(to, _, _, site, callee) | :move_call(to, _, site, callee) =>
      at.has(to) and at.skips(1) and Place { rooms, address: address + 1 }.calls(site, callee)
    :add_jump(to, _, _, jump) | :subtract_jump(to, _, _, jump) =>
      at.has(to) and at.reaches(jump.target) and at.skips(2)
    :remainder_jump(to, _, _, _, target) => at.has(to) and at.reaches(target) and at.skips(2)
    :move_move(first, _, second, _) | :retain_split(first, second, _) =>
      at.has(first) and at.has(second) and at.skips(2)
    :retain_move(to, _) => at.has(to) and at.skips(2)
    :jump_splitting(first, second, _, ways) => at.has(first)
      and at.has(second)
      and at.reaches(ways.if_pair)
      and at.reaches(ways.if_number)
      and at.reaches(ways.if_continuation)
    :return_with(_)
      | :return_number(_)
      | :answer(_, _)
      | :step_return(_)
      | :add_return(_, _)
      | :leave_segment
      | :leave_scope
      | :halt => true
  }
}

pub fn routine_fits(rooms: [Room], routine: Routine) -> Bool {
  starts_with(rooms, routine.entry, routine.extent)
    and routine.parameter_count < routine.extent <= size_of(routine.class)
}

// A return clause gets two parameters. Any other has room for its arguments, or for one if it has
// none.
pub fn clause_fits(bytecode: Bytecode, rooms: [Room], index: Size) -> Bool {
  clause = bytecode.clauses[index]
  if clause.row > index { return true }
  starts_with(rooms, clause.entry, clause.extent)
    and if clause.row == index {
      clause.extent > 2
    } else {
      bytecode.effects.get(index - clause.row - column_of(0)) is some(effect)
        and clause.extent >= argument_slot + max(effect.argument_count, 1)
    }
}

pub fn starts_with(rooms: [Room], address: Int, extent: u32) -> Bool {
  rooms.get(address) is some(room) and room.behind == 0 and room.ahead == extent
}

type Place { rooms: [Room], address: Size }

inline fn Place.room(self) -> Room { @rooms[@address] }

inline fn Place.has(self, slot: Int) -> Bool { slot < @room().ahead }

inline fn Place.reaches(self, target: Int) -> Bool { @rooms.get(target) == @room() }

inline fn Place.skips(self, count: Int) -> Bool { @reaches(@address + count) }

inline fn Place.waits(self, site: Site) -> Bool {
  @has(site.frame_size()) and @has(site.result_slot()) and @skips(1)
}

inline fn Place.calls(self, site: Site, callee: Callee) -> Bool {
  @waits(site) and starts_with(@rooms, callee.entry, callee.extent)
}

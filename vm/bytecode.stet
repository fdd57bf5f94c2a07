// A compiled program.
//
// A frame is a run of slots. Slot 0 has the number of the Site to return to, and the locals follow.
// A caller puts its arguments just past its own frame, where they become the callee's parameters.

import ./clauses { Clause }
import ./source { Effect, Source }
import ./word { Kind, Word }

pub type Slot = u32
pub type Address = u32

// A Word that's small enough to go in an op beside two other fields.
pub type Small = i32

// An op's first fields are the slots that it writes. One that stores or passes a value takes it
// over from its slot, so a value that's needed again is retained first.
pub type Op =
  | load(Slot, Word)
  | move(Slot, Slot)
  | add(Slot, Slot, Slot)
  | add_small(Slot, Slot, Small)
  | subtract(Slot, Slot, Slot)
  | multiply(Slot, Slot, Slot)
  | divide(Slot, Slot, Slot)
  | remainder(Slot, Slot, Slot)
  | retain(Slot)
  | release(Slot)
  | pair(Slot, Slot, Slot)
  | split(Slot, Slot, Slot)
  | jump(Address)
  | jump_if_less(Slot, Slot, Address)
  | jump_if_at_most(Slot, Slot, Address)
  | jump_if_equal(Slot, Slot, Address)
  | jump_if_not_equal(Slot, Slot, Address)
  | jump_if_below(Slot, Small, Address)
  | jump_if_above(Slot, Small, Address)
  | jump_if_is(Slot, Small, Address)
  | jump_if_is_not(Slot, Small, Address)
  | jump_if_kind(Kind, Slot, Address)
  | jump_unless_kind(Kind, Slot, Address)
  | call(Caller, u32)
  | handle(u32, u32, u32)  // A site, a handler's row and its body. The state follows the arguments.
  | perform(Caller, u32)  // The arguments leave two slots free, for the continuation and the state.
  | resume(u32, Slot, Slot)  // A site, a continuation and a value. The state is the first argument.
  | return_with(Slot)
  // These end their frame first. They have its size in place of a site, to find their arguments.
  | tail_call(u32, u32)
  | tail_handle(u32, u32, u32)
  | tail_resume(Slot, Slot, Slot)  // A continuation, a value and a state.
  // The two ways that a clause stops running in place.
  | answer(Slot, Slot)             // A value and a state.
  | capture(u32, u32)              // The size of the clause's frame, and its routine.
  // The machine's own ops, which it reaches by returning from the first frame of a segment.
  | leave_segment
  | leave_scope
  | halt

// What an op needs to pause its frame: the number of its Site, and a copy of that Site's frame
// size, which saves looking it up.
pub data Caller { site: u32, frame_size: u32 }

// A place where a frame waits for a value, which goes in the slot `result`. `held` is the slots
// that may hold a pair or a continuation meanwhile. In a clause that's running in place, the
// continuation hasn't been made, so its slot has an Asker, and isn't held.
pub data Site {
  next: Address,
  frame_size: u32,
  result: Slot,
  held: List<Slot> = [],
  is_in_place: Bool = false,
}

// What a clause that's running in place has for its continuation: the scope that it belongs to, and
// the scope that made the request.
pub data Asker { scope: u32, requester: u32 }

pub inline fn Asker.word(self) -> Word { Int.wrap((u64(@requester) << 32) | @scope) }

pub inline fn Asker.of(packed: Word) -> Asker {
  Asker { scope: u32.wrap(packed), requester: u32.wrap(packed >> 32) }
}

// Where a clause has its first two parameters.
pub const continuation_slot: Slot = 1
pub const state_slot: Slot = 2

// `extent` is how many slots a call needs, which are the frame and the arguments that it passes.
// A request's include the continuation and the state. A word past these may be another segment's.
pub data Routine {
  entry: Address = 0,
  extent: u32 = 0,
  parameter_count: u32 = 0,
  is_clause: Bool = false,
  starts_in_place: Bool = false,
}

// A segment's floor is a frame of no size, which waits at one of these sites.
pub table Floor | op: Op {
  segment       | :leave_segment
  scope         | :leave_scope
  program       | :halt
}

// The routines, and their names, are in the order of the source's functions.
pub data Bytecode {
  ops: List<Op>,
  sites: List<Site>,
  effects: List<Effect>,
  clauses: List<Clause> = [],
  routines: List<Routine> = [],
  names: List<Text> = [],
}

// Returns bytecode that has no routines yet.
pub fn Bytecode.new(source: Source) -> Bytecode {
  Bytecode {
    ops: Floor.all.map(floor => floor.op),
    sites: Floor.all.map(floor => Site { next: u32(Int(floor)), frame_size: 0, result: 0 }),
    effects: source.effects,
  }
}

// The name of the function that an op was compiled from.
pub fn Bytecode.name_at(self, address: Size) -> Str {
  @names[@routines.partition_point(routine => routine.entry <= address) - 1]
}

// If the op jumps, replaces its target with that entry of `addresses`.
pub fn Op.resolve(edit self, addresses: [Address]) {
  match edit self {
    :jump(target)
      | :jump_if_less(_, _, target)
      | :jump_if_at_most(_, _, target)
      | :jump_if_equal(_, _, target)
      | :jump_if_not_equal(_, _, target)
      | :jump_if_below(_, _, target)
      | :jump_if_above(_, _, target)
      | :jump_if_is(_, _, target)
      | :jump_if_is_not(_, _, target)
      | :jump_if_kind(_, _, target)
      | :jump_unless_kind(_, _, target) => target = addresses[target]
    else => {}
  }
}

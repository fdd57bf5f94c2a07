// A compiled program.
//
// A frame is a run of slots. Slot 0 has the link to return by, and the locals follow.
// A caller puts its arguments just past its own frame, where they become the callee's parameters.

import ./clauses { Clause }
import ./links { Link, Site }
import ./sets { SetId, Sets }
import ./sizes { SizeClass }
import ./source { Effect, Source }
import ./word { Kind, Word }

// How many slots an op can name. See frames.stet for the rest.
pub const window = 256

pub type Slot = u8
pub type Address = u32

// A Word that's small enough to go in an op beside two other fields.
pub type Small = i32

// A slot, or the word of a tiny number. Either is read as `(frame[slot] & mask) | number`, which
// needs no branch.
pub type SlotOrNumber { pub readonly slot: Slot, pub readonly mask: i8, pub readonly number: i8 }
  claim (@mask == 0 and @slot == 0) or (@mask == -1 and @number == 0)

pub fn SlotOrNumber.of_slot(slot: Slot) -> SlotOrNumber {
  SlotOrNumber { slot, mask: -1, number: 0 }
}

pub fn SlotOrNumber.of_number(number: i8) -> SlotOrNumber {
  SlotOrNumber { slot: 0, mask: 0, number }
}

// An op's first fields are the slots that it writes. One that stores or passes a value takes it
// over from its slot, so a value that's needed again is retained first.
pub type Op =
  | load(Slot, Word)
  | move(Slot, Slot)
  | load_far(u32, Word)
  | move_far(u32, u32)
  | slide(Int)  // Moves the start of the frame.
  | add(Slot, Slot, Slot)
  | add_small(Slot, Slot, Small)
  | subtract(Slot, Slot, Slot)
  | multiply(Slot, Slot, Slot)
  | divide(Slot, Slot, Slot)
  | remainder(Slot, Slot, Slot)
  | retain(Slot)
  | release(Slot)
  | pair(Slot, SlotOrNumber, SlotOrNumber)
  | split(Slot, Slot, Slot)
  | jump(Address)
  | jump_if_less(Slot, Slot, Address)
  | jump_if_at_most(Slot, Slot, Address)
  | jump_if_equal(Slot, Slot, Address)
  | jump_if_not_equal(Slot, Slot, Address)
  | jump_if_below(Slot, Small, Address)
  | jump_if_above(Slot, Small, Address)
  | jump_if_is(Slot, Small, Address)
  | jump_if_is_not(Slot, Small, Address)
  | jump_if_kind(Kind, Slot, Address)
  | jump_unless_kind(Kind, Slot, Address)
  | call(Site, Callee)
  | handle(SlotOrNumber, Site, u32, u32)  // A state, a site, a handler's row and its body.
  | perform(CompiledRequest)
  // These are for an effect that has a clause with that shortcut.
  | perform_read(CompiledRequest)
  | perform_write(CompiledRequest)
  | perform_pause(CompiledRequest)
  | perform_pause_with(CompiledRequest)
  | perform_exit(CompiledRequest)
  | resume(Resumption, Site)
  | return_with(Slot)
  | return_number(Word)
  // These end their frame first. They have its size in place of a site, to find their arguments.
  | tail_call(u32, u32)
  | tail_handle(SlotOrNumber, u32, u32, u32)
  | tail_resume(Resumption)
  // The ways that a clause stops running in place.
  | answer(SlotOrNumber, SlotOrNumber)  // A value and a state.
  // An argument, a state and the effect to ask for the answer.
  | forward(SlotOrNumber, SlotOrNumber, u32)
  | capture(u32, u32)  // The size of the clause's frame, and its routine.
  // These are fused (see fusing.stet), and most are named for their two ops. A `step` adds a small
  // number.
  | step_below(Step, Small, Address)
  | step_above(Step, Small, Address)
  | step_is(Step, Small, Address)
  | step_is_not(Step, Small, Address)
  | step_less(Step, Slot, Address)
  | step_at_most(Step, Slot, Address)
  | step_return(Step)
  | step_answer(Step, SlotOrNumber)  // The sum is the answer, and the other is the state.
  | step_call(Slot, Slot, i8, Site, Callee)
  | add_return(Slot, Slot)
  | add_jump(Slot, Slot, Slot, Match)
  | subtract_jump(Slot, Slot, Slot, Match)
  | remainder_jump(Slot, Slot, Slot, Bool, Address)  // Whether it jumps on 0, or on anything else.
  | move_move(Slot, Slot, Slot, Slot)
  | move_call(Slot, Slot, Site, Callee)
  | retain_move(Slot, Slot)
  | retain_split(Slot, Slot, Slot)
  | release_jump(Slot, Address)
  | jump_splitting(Slot, Slot, Slot, Ways)  // Splits a value if it's a pair, and jumps by its kind.
  // The machine's own ops, which it reaches by returning from the first frame of a segment.
  | leave_segment
  | leave_scope
  | halt

// Only the first argument is here. Any others are past the frame.
pub data CompiledRequest { argument: SlotOrNumber, site: Site, effect: u32 }

pub data Resumption { continuation: Slot, value: SlotOrNumber, state: SlotOrNumber }
pub data Step { to: Slot, from: Slot, by: i16 }

// A jump that's taken if whether a result equals the `other` slot is as `wanted`.
pub data Match { other: Slot, wanted: Bool, target: Address }

pub data Ways { if_pair: Address, if_number: Address, if_continuation: Address }

// Until every function is compiled, `entry` is the number of the routine.
pub data Callee { entry: Address, extent: u32 = 0 }

// A waiting frame that its link can't describe. `held` is the locals that may hold a pair or a
// continuation, besides any that the link has. They're found by that entry of `far_locals`.
// `original` is the sets and slots that the compiler had when it described the frame.
pub data LargeFrame { size: u32, held: SetId, far_locals: u32, original: ProofOnly<FarLocals> }

// A routine's sets of locals, and the slot of each local.
pub data FarLocals { sets: Sets, slots: List<Size> }

// What a clause that's running in place has for its continuation: the scope that it belongs to, and
// the scope that made the request.
pub data Asker { scope: u32, requester: u32 }

pub inline fn Asker.word(self) -> Word {
  claim Asker.of(result).scope == @scope by bits
  claim Asker.of(result).requester == @requester by bits

  Int.wrap((u64(@requester) << 32) | @scope)
}

pub inline fn Asker.of(packed: Word) -> Asker {
  Asker { scope: u32.wrap(packed), requester: u32.wrap(packed >> 32) }
}

// Where a clause has its first parameters. It has room for an argument even if it takes none.
pub const continuation_slot: Slot = 1
pub const state_slot: Slot = 2
pub const argument_slot: Slot = 3

// `extent` is how many slots a call needs, which are the frame and the arguments that it passes.
// A word past these may be another segment's.
pub data Routine {
  entry: Address = 0,
  extent: u32 = 0,
  parameter_count: u32 = 0,
  class: SizeClass = 0,
  is_clause: Bool = false,
  starts_in_place: Bool = false,
}

// A segment's floor is a frame of no size, which waits at one of these ops.
pub table Floor | op: Op {
  segment       | :leave_segment
  scope         | :leave_scope
  program       | :halt
}

pub inline fn Floor.link(self) -> Link { Link.new(Site.new(0, 0), u32(Int(self)), Link(0)) }

// The ops from an address up to the next origin's were compiled from this function.
pub data Origin { start: Address, function: u32 }

// The routines, and their names, are in the order of the source's functions.
pub data Bytecode {
  ops: List<Op>,
  effects: List<Effect>,
  clauses: List<Clause> = [],

  // By the address where each one continues.
  large_frames: Map<Address, LargeFrame> = Map(),
  far_locals: List<FarLocals> = [],

  // For each address where a clause that's running in place continues, the link that it waits by
  // once it has been detached.
  detached_links: Map<Address, Link> = Map(),
  routines: List<Routine> = [],
  names: List<Text> = [],
  origins: List<Origin> = [],
}

// Returns bytecode that has no routines yet.
pub fn Bytecode.new(source: Source) -> Bytecode {
  Bytecode { ops: Floor.all.map(floor => floor.op), effects: source.effects }
}

// The name of the function that an op was compiled from.
pub fn Bytecode.name_at(self, address: Size) -> Str {
  @names[@origins[@origins.partition_point(origin => origin.start <= address) - 1].function]
}

// Whether a large frame's entry of `far_locals` still says what the compiler meant.
pub spec fn has_far_locals(all: [FarLocals], frame: LargeFrame) -> Bool {
  frame.held == sets.empty
    or (all.get(frame.far_locals) is some(far) and frame.is_described_by(far.sets, far.slots))
}

pub spec fn LargeFrame.is_described_by(self, all_sets: Sets, slots: [Size]) -> Bool {
  slots == @original.slots and all_sets.keeps_all(@original.sets)
}

pub spec fn Bytecode.has_all_far_locals(self) -> Bool {
  every _, frame in @large_frames { has_far_locals(@far_locals, frame) }
}

// Visits the slots of a large frame that may hold a pair or a continuation, and aren't in its link.
pub fn Bytecode.each_far_slot(self, link: Link, visit: fn(Size)) {
  claim if @has_all_far_locals() {
    large = @large_frames[link.next()]
    every local: Size {
      not large.original.sets.includes(large.held, local)
        or sets.was_visited(large.original.slots, local)
    }
  }

  frame = @large_frames[link.next()]
  if frame.held == sets.empty { return }
  far = @far_locals[frame.far_locals]
  far.sets.each_entry(frame.held, far.slots, visit)
}

// The routine that an op is part of.
pub fn Bytecode.routine_at(self, address: Address) -> Routine {
  @routines[@routines.partition_point(routine => routine.entry <= address) - 1]
}

pub fn Bytecode.ops_of(self, routine: Size) -> [Op] {
  @ops[@routines[routine].entry..(@routines.get(routine + 1)?.entry else u32(@ops.size))]
}

// What may run on top of a frame, in the same segment.
pub type Visitor = callee(u32) | clause_for(u32) | any_clause

// Only use this while callees are known by their numbers.
pub inline fn Op.visitor(self) -> Visitor? {
  match self {
    :call(_, callee) => :callee(callee.entry)
    :tail_call(_, callee) => :callee(callee)
    :perform(CompiledRequest { effect, .. }) | :forward(_, _, effect) => :clause_for(effect)
    :handle(_, _, _, _) | :tail_handle(_, _, _, _) | :resume(_, _) | :tail_resume(_) => :any_clause
    else => none
  }
}

// If the op jumps, replaces its target with that entry of `addresses`.
pub fn Op.resolve(edit self, addresses: [Address]) {
  match edit self {
    :jump(target)
      | :jump_if_less(_, _, target)
      | :jump_if_at_most(_, _, target)
      | :jump_if_equal(_, _, target)
      | :jump_if_not_equal(_, _, target)
      | :jump_if_below(_, _, target)
      | :jump_if_above(_, _, target)
      | :jump_if_is(_, _, target)
      | :jump_if_is_not(_, _, target)
      | :jump_if_kind(_, _, target)
      | :jump_unless_kind(_, _, target) => target = addresses[target]
    else => {}
  }
}

// Fuses ops that often come together, since choosing the next op costs more than most ops do.
//
// A fused op does its own work and the next one's, and then skips that one. The next op stays where
// it is, so a jump may still go there, and a fault still has its own address.

import ./bytecode { Address, Match, Op, SlotOrNumber, Slot, Step, Ways }
import ./meaning { State, parts_of }
import ./word { Kind }

pub fn fuse(edit ops: [Op]) {
  fuse_neighbors(edit ops)
  for at in 0..ops.size {
    if splitting_jump(ops, at) is some(op) { ops[at] = op }
  }
}

fn fuse_neighbors(edit ops: [Op]) {
  claim every at in 0..ops.size {
    ops[at] == (old ops)[at]
      or (at + 1 < ops.size and does_both(ops[at], (old ops)[at], (old ops)[at + 1]))
  }

  // Going forward means that each op is fused with a plain one.
  for at in 0..ops.size - 1 {
    if fused(ops[at], ops[at + 1]) is some(op) { ops[at] = op }
  }
}

// Whether an op means the same as two others in turn, whatever the slots hold.
spec fn does_both(op: Op, first: Op, second: Op) -> Bool {
  opaque
  every state: State {
    wanted = state.meaning_of_both(first, second)
    if state.has(1) and wanted is not :unspecified { state.meaning_of(op) == wanted }
  }
}

inline fn fused(op: Op, next: Op) -> Op? {
  claim if result is some(both) { does_both(both, op, next) }

  // That leaves out the counting of holders, and any op that has no meaning. So the parts have to
  // be these very ops, unless both are among those whose meaning is all that they do.
  claim if result is some(both) {
    parts_of(both) == (op, next)
      or (op is (:add(_, _, _) | :subtract(_, _, _))
        and next is (:return_with(_) | :jump_if_equal(_, _, _) | :jump_if_not_equal(_, _, _)))
  }

  match op {
    :add_small(to, a, n) => after_add_small(to, a, try i16.of(n), next)
    :add(to, a, b) if next == :return_with(to) => :add_return(a, b)
    :add(to, a, b) => :add_jump(to, a, b, try match_of(to, next))
    :subtract(to, a, b) => :subtract_jump(to, a, b, try match_of(to, next))
    :remainder(to, a, b) => match next {
      :jump_if_is(tested, 0, target) if tested == to => :remainder_jump(to, a, b, true, target)
      :jump_if_is_not(tested, 0, target) if tested == to => :remainder_jump(to, a, b, false, target)
      else => none
    }
    :move(to, from) => match next {
      :move(next_to, next_from) => :move_move(to, from, next_to, next_from)
      :call(site, callee) => :move_call(to, from, site, callee)
      else => none
    }
    :retain(slot) => match next {
      :move(to, from) if from == slot => :retain_move(to, from)
      :split(first, second, from) if from == slot => :retain_split(first, second, from)
      else => none
    }
    :release(slot) if next is :jump(target) => :release_jump(slot, target)
    else => none
  }
}

fn after_add_small(to: Slot, a: Slot, n: i16, next: Op) -> Op? {
  step = Step { to, from: a, by: n }
  match next {
    :jump_if_below(tested, limit, target) if tested == to => :step_below(step, limit, target)
    :jump_if_above(tested, limit, target) if tested == to => :step_above(step, limit, target)
    :jump_if_is(tested, limit, target) if tested == to => :step_is(step, limit, target)
    :jump_if_is_not(tested, limit, target) if tested == to => :step_is_not(step, limit, target)
    :jump_if_less(tested, limit, target) if tested == to => :step_less(step, limit, target)
    :jump_if_at_most(tested, limit, target) if tested == to => :step_at_most(step, limit, target)
    :return_with(value) if value == to => :step_return(step)
    :answer(value, state) if value == SlotOrNumber.of_slot(to) => :step_answer(step, state)
    :call(site, callee) => :step_call(to, a, try i8.of(n), site, callee)
    else => none
  }
}

// If an op jumps by whether a slot equals another, describes that.
fn match_of(slot: Slot, op: Op) -> Match? {
  (:jump_if_equal(a, b, target) | :jump_if_not_equal(a, b, target)) = op else return none
  if a != slot and b != slot { return none }
  Match { other: if a == slot { b } else { a }, wanted: op is :jump_if_equal(_, _, _), target }
}

// If the op tests a value's kind, and a pair is then split, returns an op that does both.
fn splitting_jump(ops: [Op], at: Size) -> Op? {
  claim if result is some(op) {
    op is :jump_splitting(first, second, slot, ways)
      and way_of(ops, at, slot, :pair) == ways.if_pair - 1
      and ops[ways.if_pair - 1] == :split(first, second, slot)
      and way_of(ops, at, slot, :continuation) == ways.if_continuation
      and way_of(ops, at, slot, :number) is some(way)
      and only_releases(ops, way, ways.if_number, slot)
  }

  (:jump_if_kind(kind, slot, target) | :jump_unless_kind(kind, slot, target)) =
    ops[at] else return none
  (if_kind, otherwise) = if ops[at] is :jump_if_kind(_, _, _) {
    (target, u32(at + 1))
  } else {
    (u32(at + 1), target)
  }

  // Where each kind of value goes.
  var next = [otherwise; 3]
  next[Int(kind)] = if_kind
  :split(first, second, from) = ops[next[Int(Kind.pair)]] else return none
  if from != slot { return none }
  :jump_splitting(first, second, from, Ways {
    if_pair: next[Int(Kind.pair)] + 1,
    if_number: past_release(ops, next[Int(Kind.number)], slot),
    if_continuation: next[Int(Kind.continuation)],
  })
}

// Where the op at a position sends a value of some kind, if it tests a slot's kind.
spec fn way_of(ops: [Op], at: Int, slot: Slot, kind: Kind) -> Int? {
  match ops.get(at) {
    some(:jump_if_kind(tested, from, target)) if from == slot => if kind == tested {
      target
    } else {
      at + 1
    }
    some(:jump_unless_kind(tested, from, target)) if from == slot => if kind != tested {
      target
    } else {
      at + 1
    }
    else => none
  }
}

// Whether all that happens between two addresses is a jump, or the release of one slot, or both.
spec fn only_releases(ops: [Op], from: Int, to: Address, slot: Slot) -> Bool {
  from == to
    or ops.get(from) == :jump(to)
    or ops.get(from) == :release_jump(slot, to)
    or (ops.get(from) == :release(slot) and to == from + 1)
}

// Releasing a number does nothing.
fn past_release(ops: [Op], at: Address, number: Slot) -> Address {
  match ops[at] {
    :release(slot) if slot == number => at + 1
    :release_jump(slot, target) if slot == number => target
    :jump(target) => target
    else => at
  }
}

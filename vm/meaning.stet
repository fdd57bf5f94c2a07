// What the ops that compute, compare and move words have to do, in exact arithmetic. Only claims
// use this. The compiler's say that it chooses ops with the right meaning, and the machine's say
// that it does what they mean.
//
// A fused op has no meaning of its own. It means one plain op and then another.

import ./bytecode { Callee, Match, Op, SlotOrNumber, Slot, Step }
import ./fault { Cause }
import ./links { Link, Site }
import ./source { Arithmetic, Comparison }

// The address of an op, and the stack's words with the position in them of the running frame.
pub spec data State { address: Int, frame: Int, words: [Int] }

pub spec type Meaning =
  | goes_on(State)
  | calls(State, Site, Callee)
  | returns(Int)
  | answers(Int, Int)  // A value and a state.
  | stops(Int, Cause)  // With the address that's to blame.
  | unspecified

pub spec fn State.meaning_of(self, op: Op) -> Meaning {
  if parts_of(op) is some((first, second)) { @meaning_of_both(first, second) } else { @plainly(op) }
}

pub spec fn State.meaning_of_both(self, first: Op, second: Op) -> Meaning {
  meaning = @plainly(first)
  if meaning is :goes_on(next) { next.plainly(second) } else { meaning }
}

// The meaning of an op that isn't fused. Counting holders changes none of the words.
pub spec fn State.plainly(self, op: Op) -> Meaning {
  match op {
    :load(to, value) => @put(to, value)
    :move(to, from) => @put(to, @get(from))
    :retain(_) | :release(_) => @jump_if(false, 0)
    :add(to, a, b) => @compute(:add, to, @get(a), @get(b))
    :add_small(to, a, n) if n % 2 == 0 => @compute(:add, to, @get(a), n)
    :subtract(to, a, b) => @compute(:subtract, to, @get(a), @get(b))
    :multiply(to, a, b) => @compute(:multiply, to, @get(a), @get(b))
    :divide(to, a, b) => @compute(:divide, to, @get(a), @get(b))
    :remainder(to, a, b) => @compute(:remainder, to, @get(a), @get(b))
    :jump(target) => @jump_if(true, target)
    :jump_if_less(a, b, target) => @compare(:less, @get(a), @get(b), target)
    :jump_if_at_most(a, b, target) => @compare(:at_most, @get(a), @get(b), target)
    :jump_if_equal(a, b, target) => @compare(:equal, @get(a), @get(b), target)
    :jump_if_not_equal(a, b, target) => @compare(:not_equal, @get(a), @get(b), target)
    :jump_if_below(a, n, target) => @test(@get(a), @get(a) < n, target)
    :jump_if_above(a, n, target) => @test(@get(a), @get(a) > n, target)
    :jump_if_is(a, n, target) => @test(@get(a), @get(a) == n, target)
    :jump_if_is_not(a, n, target) => @test(@get(a), @get(a) != n, target)
    :call(site, callee) => :calls(self, site, callee)
    :return_with(slot) => :returns(@get(slot))
    :return_number(value) => :returns(value)
    :answer(value, state) => :answers(@value(value), @value(state))
    else => :unspecified
  }
}

pub spec fn parts_of(op: Op) -> (Op, Op)? {
  match op {
    :step_below(step, n, target) => (op_of(step), :jump_if_below(step.to, n, target))
    :step_above(step, n, target) => (op_of(step), :jump_if_above(step.to, n, target))
    :step_is(step, n, target) => (op_of(step), :jump_if_is(step.to, n, target))
    :step_is_not(step, n, target) => (op_of(step), :jump_if_is_not(step.to, n, target))
    :step_less(step, b, target) => (op_of(step), :jump_if_less(step.to, b, target))
    :step_at_most(step, b, target) => (op_of(step), :jump_if_at_most(step.to, b, target))
    :step_return(step) => (op_of(step), :return_with(step.to))
    :step_answer(step, state) => (op_of(step), :answer(SlotOrNumber.of_slot(step.to), state))
    :step_call(to, a, n, site, callee) => (:add_small(to, a, n), :call(site, callee))
    :add_return(a, b) => (:add(1, a, b), :return_with(1))
    :add_jump(to, a, b, jump) => (:add(to, a, b), jump_of(to, jump))
    :subtract_jump(to, a, b, jump) => (:subtract(to, a, b), jump_of(to, jump))
    :remainder_jump(to, a, b, true, target) => (:remainder(to, a, b), :jump_if_is(to, 0, target))
    :remainder_jump(to, a, b, false, target) =>
      (:remainder(to, a, b), :jump_if_is_not(to, 0, target))
    :move_move(to, from, next_to, next_from) => (:move(to, from), :move(next_to, next_from))
    :move_call(to, from, site, callee) => (:move(to, from), :call(site, callee))
    :retain_move(to, from) => (:retain(from), :move(to, from))
    :retain_split(first, second, from) => (:retain(from), :split(first, second, from))
    :release_jump(slot, target) => (:release(slot), :jump(target))
    else => none
  }
}

spec fn op_of(step: Step) -> Op { :add_small(step.to, step.from, step.by) }

spec fn jump_of(slot: Slot, jump: Match) -> Op {
  if jump.wanted {
    :jump_if_equal(slot, jump.other, jump.target)
  } else {
    :jump_if_not_equal(slot, jump.other, jump.target)
  }
}

pub spec fn State.compute(self, arithmetic: Arithmetic, to: Slot, a: Int, b: Int) -> Meaning {
  match calculate(arithmetic, a, b) {
    :gives(value) => @put(to, value)
    :stops(cause) => :stops(@address, cause)
  }
}

pub spec type Calculation = gives(Int) | stops(Cause)

// This takes and gives words. A number's is the number doubled, and any other is odd.
pub spec fn calculate(arithmetic: Arithmetic, a: Int, b: Int) -> Calculation {
  opaque
  if arithmetic is (:divide | :remainder) and b == 0 { return :stops(:division_by_zero) }
  if a % 2 != 0 or b % 2 != 0 { return :stops(:not_a_number) }
  exact = match arithmetic {
    :add => a / 2 + b / 2
    :subtract => a / 2 - b / 2
    :multiply => (a / 2) * (b / 2)
    :divide => (a / 2) / (b / 2)
    :remainder => (a / 2) % (b / 2)
  }

  if -(1 << 62) <= exact < 1 << 62 { :gives(2 * exact) } else { :stops(:overflow) }
}

pub spec fn State.compare(self, comparison: Comparison, a: Int, b: Int, target: Int) -> Meaning {
  if b % 2 != 0 { return :stops(@address, :not_a_number) }
  @test(a, is_true(comparison, a / 2, b / 2), target)
}

pub spec fn is_true(comparison: Comparison, a: Int, b: Int) -> Bool {
  match comparison {
    :less => a < b
    :at_most => a <= b
    :greater => b < a
    :at_least => b <= a
    :equal => a == b
    :not_equal => not a == b
  }
}

spec fn State.test(self, tested: Int, is_taken: Bool, target: Int) -> Meaning {
  if tested % 2 == 0 { @jump_if(is_taken, target) } else { :stops(@address, :not_a_number) }
}

spec fn State.jump_if(self, is_taken: Bool, target: Int) -> Meaning {
  :goes_on(State { ..self, address: if is_taken { target } else { @address + 1 } })
}

// Slot 0 has the link to return by, so no op is meant to write there.
spec fn State.put(self, slot: Slot, value: Int) -> Meaning {
  if slot == 0 or not @has(slot) { return :unspecified }
  :goes_on(State {
    ..self,
    address: @address + 1,
    words: @words.with_item_at(@frame + slot, value),
  })
}

// Whether this is where the frame that left a link at `top` goes on, with a value as its result.
pub spec fn State.continues(self, link_word: Int, top: Int, value: Int) -> Bool {
  opaque
  link = Link(Int.wrap(link_word))
  @address == link.next()
    and @frame == top - link.site().frame_size()
    and @get(link.site().result_slot()) == value
}

// Whether `after` is the callee's start, or else still the call, and only the link has been
// written.
pub spec fn State.has_called(self, after: State, site: Site, callee: Callee) -> Bool {
  opaque
  size = site.frame_size()
  if not @has(size) or after.words.size != @words.size { return false }
  link = Link(Int.wrap(after.words[@frame + size]))
  after.words == @words.with_item_at(@frame + size, link.word())
    and link.next() == @address + 1
    and link.site().frame_size() == size
    and link.site().result_slot() == site.result_slot()
    and ((after.address == callee.entry and after.frame == @frame + size)
      or (after.address == @address and after.frame == @frame))
}

// Whether each word fits in 64 bits, as the machine's do.
pub spec fn State.has_words(self) -> Bool {
  every each in @words { -(1 << 63) <= each < 1 << 63 }
}

pub spec fn State.has(self, slot: Slot) -> Bool { 0 <= @frame + slot < @words.size }

pub spec fn State.get(self, slot: Slot) -> Int {
  if @has(slot) { @words[@frame + slot] } else { 0 }
}

pub spec fn State.value(self, operand: SlotOrNumber) -> Int {
  if operand.mask == 0 { operand.number } else { @get(operand.slot) }
}

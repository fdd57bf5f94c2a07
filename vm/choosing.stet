// Chooses the op for a calculation or a comparison.

import ./bytecode { Address, Op, Slot, Small }
import ./meaning { State }
import ./source { Arithmetic, Comparison }
import ./word { Number }

pub fn compute(arithmetic: Arithmetic, to: Slot, a: Slot, b: Slot) -> Op {
  claim every state: State {
    state.meaning_of(result) == state.compute(arithmetic, to, state.get(a), state.get(b))
  }

  match arithmetic {
    :add => :add(to, a, b)
    :subtract => :subtract(to, a, b)
    :multiply => :multiply(to, a, b)
    :divide => :divide(to, a, b)
    :remainder => :remainder(to, a, b)
  }
}

// Returns none if the number has to be put in a slot.
pub fn compute_with_number(arithmetic: Arithmetic, to: Slot, a: Slot, b: Number) -> Op? {
  claim if result is some(op) {
    every state: State {
      state.meaning_of(op) == state.compute(arithmetic, to, state.get(a), 2 * b)
    }
  }

  match arithmetic {
    :add => :add_small(to, a, try small(b))
    :subtract => :add_small(to, a, -(try small(b)))
    :multiply | :divide | :remainder => none
  }
}

pub fn compare(comparison: Comparison, a: Slot, b: Slot, target: Address) -> Op {
  claim every state: State {
    state.meaning_of(result) == state.compare(comparison, state.get(a), state.get(b), target)
  }

  match comparison {
    :less => :jump_if_less(a, b, target)
    :at_most => :jump_if_at_most(a, b, target)
    :greater => :jump_if_less(b, a, target)
    :at_least => :jump_if_at_most(b, a, target)
    :equal => :jump_if_equal(a, b, target)
    :not_equal => :jump_if_not_equal(a, b, target)
  }
}

// Returns none if the number has to be put in a slot.
pub fn compare_with_number(comparison: Comparison, a: Slot, b: Number, target: Address) -> Op? {
  claim if result is some(op) {
    every state: State {
      state.meaning_of(op) == state.compare(comparison, state.get(a), 2 * b, target)
    }
  }

  // Numbers are even words, so n + 1 lies between n and the next number.
  n = try small(b)
  match comparison {
    :less => :jump_if_below(a, n, target)
    :at_most => :jump_if_below(a, n + 1, target)
    :greater => :jump_if_above(a, n, target)
    :at_least => :jump_if_above(a, n - 1, target)
    :equal => :jump_if_is(a, n, target)
    :not_equal => :jump_if_is_not(a, n, target)
  }
}

// Returns a number's word if it fits in an op, even when it's negated or changed by 1.
fn small(number: Number) -> Small? {
  if -(1 << 30) < number < 1 << 30 { i32(word.of_number(number)) } else { none }
}

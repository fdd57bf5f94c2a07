// Recognizes a clause that tests its argument against its state, and passes a request that isn't
// its own outward unchanged. A request can go past a long run of those without starting any.

import hint
import ./bytecode { Address, Op, SlotOrNumber, argument_slot, state_slot }
import ./meaning { State }
import ./stack { Segment, SegmentId }
import ./word { Word }

// The arguments that a relay passes on.
pub type Filter = unequal | indivisible

// These are words.
pub spec fn Filter.passes(self, argument: Int, state: Int) -> Bool {
  argument % 2 == 0 and state % 2 == 0 and match self {
    :unequal => argument != state
    :indivisible => state != 0 and (argument / 2) % (state / 2) != 0
  }
}

// Whether all that a clause does, in some number of ops, is to pass its request outward unchanged.
spec fn forwards(ops: [Op], from: State, effect: u32, steps: Int) -> Bool {
  op = ops.get(from.address) else return false
  if op is :forward(argument, state, asked) {
    return asked == effect
      and argument == SlotOrNumber.of_slot(argument_slot)
      and state == SlotOrNumber.of_slot(state_slot)
  }

  :goes_on(next) = from.plainly(op) else return false
  steps > 0
    and (every slot in 0..=argument_slot { next.get(slot) == from.get(slot) })
    and forwards(ops, next, effect, steps - 1)
}

// Returns the filter of the clause at `entry`, if it's a relay for an effect.
pub fn filter_of(ops: [Op], entry: Address, effect: u32) -> Filter? {
  claim if result is some(filter) {
    every given: State {
      if given.address == entry
          and given.has(0)
          and given.has(255)
          and given.has_words()
          and filter.passes(given.get(argument_slot), given.get(state_slot)) {
        forwards(ops, given, effect, 2)
      }
    }
  }

  (filter, passing) = match ops[entry..] {
    [:jump_if_equal(a, b, _), ..] if are_argument_and_state(a, b) => (Filter.unequal, entry + 1)
    [:jump_if_not_equal(a, b, target), ..] if are_argument_and_state(a, b) =>
      (Filter.unequal, target)
    [:remainder(to, a, b), jump, ..]
      if (a, b) == (argument_slot, state_slot) and to > argument_slot => match jump {
        :jump_if_is(tested, 0, _) if tested == to => (Filter.indivisible, entry + 2)
        :jump_if_is_not(tested, 0, target) if tested == to => (Filter.indivisible, target)
        else => return none
      }
    else => return none
  }

  unchanged =
    Op.forward(SlotOrNumber.of_slot(argument_slot), SlotOrNumber.of_slot(state_slot), effect)
  if ops[passing] == unchanged { filter } else { none }
}

fn are_argument_and_state(a: u8, b: u8) -> Bool {
  (min(a, b), max(a, b)) == (state_slot, argument_slot)
}

// The last scope that a request reached, whether that one would pass it on too, and the way there.
pub data Skipped { last: SegmentId, is_passed: Bool, path: ProofOnly<List<SegmentId>> }

// Goes outward from a relay's scope through those of the same handler, while they'd pass a number
// on. A scope whose state isn't suited to the quick test stops it, and is left to its clause.
pub fn Filter.skip(self, scopes: [Segment], first: SegmentId, argument: Word) -> Skipped {
  claim result.path.first() == first and result.path.last() == result.last
  claim if argument % 2 == 0 and first < scopes.size { @carries(scopes, argument, result.path) }
  claim if argument % 2 == 0 and result.is_passed { @passes(argument, scopes[result.last].state) }

  match self {
    :unequal => Filter.unequal.skip_while_passing(scopes, first, argument)
    :indivisible if u32.of(argument) is none => Skipped {
      last: first,
      is_passed: false,
      path: proof_only([first]),
    }
    :indivisible => Filter.indivisible.skip_while_passing(scopes, first, argument)
  }
}

// Whether a path goes outward through the scopes of one handler, and each but the last passes a
// number.
pub spec fn Filter.carries(self, scopes: [Segment], argument: Int, path: [SegmentId]) -> Bool {
  path.size > 0 and (every id in path { id < scopes.size }) and every at in 1..path.size {
    inner = scopes[path[at - 1]]
    inner.parent == path[at]
      and inner.row == scopes[path[at]].row
      and @passes(argument, inner.state)
  }
}

inline fn Filter.skip_while_passing(
  self,
  scopes: [Segment],
  first: SegmentId,
  argument: Word,
) -> Skipped {
  claim result.path.first() == first and result.path.last() == result.last
  claim if argument % 2 == 0 and first < scopes.size { @carries(scopes, argument, result.path) }
  claim if argument % 2 == 0 and result.is_passed { @passes(argument, scopes[result.last].state) }

  row = scopes[first].row
  var id = first
  spec var path: [SegmentId] = [first]
  while @quickly_passes(argument, scopes[id].state) {
    // Each scope that's been left behind would have passed the request on.
    invariant if argument % 2 == 0 { @carries(scopes, argument, path) }
    invariant id < scopes.size and scopes[id].row == row

    // A parent was usually made just before its child. Testing for that lets the processor go on
    // without waiting to read where it is.
    parent = scopes[id].parent
    if parent == Int(id) - 1 and scopes[id - 1].row == row {
      id -= 1
      spec path = path + [id]
      continue
    }

    hint.cold_path()
    if scopes[parent].row != row {
      return Skipped { last: id, is_passed: true, path: proof_only(path) }
    }

    id = parent
    spec path = path + [id]
  }

  Skipped { last: id, is_passed: false, path: proof_only(path) }
}

// Whether `skip` would go past a relay that has this state.
pub inline fn Filter.skips(self, argument: Word, state: Word) -> Bool {
  (self is :unequal or u32.of(argument) is not none) and @quickly_passes(argument, state)
}

inline fn Filter.quickly_passes(self, argument: Word, state: Word) -> Bool {
  claim if result and argument % 2 == 0 { @passes(argument, state) }

  word.is_number(state) and match self {
    :unequal => state != argument
    // Both words are doubled, and so is their remainder. Small ones divide faster.
    :indivisible => 0 < state <= u32.max_value() and u32(argument) % u32(state) != 0
  }
}

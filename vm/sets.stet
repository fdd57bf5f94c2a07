// Many sets of numbers, which share the parts that they have in common.
//
// A set never changes. Making one that differs from it by a member adds a few nodes, however large
// it is, so the compiler can keep a set of locals for each point in a function.

// An id is good in the Sets that made it, and in any later copy of that.
pub type SetId = u32

pub const empty: SetId = 0

// A leaf has a bit for each of the 64 numbers in a *chunk*. A branch that's n below the root parts
// its chunks by their bit n.
type Node = nothing | leaf(chunk: u32, bits: u64) | branch(SetId, SetId)

type Combination = union | difference

pub type Sets { nodes: List<Node> }

pub fn Sets.new() -> Sets { Sets { nodes: [:nothing] } }

pub inline fn Sets.has(self, set: SetId, number: Size) -> Bool {
  var id = set, path = number / 64
  loop {
    match @nodes[id] {
      :nothing => return false
      :leaf(chunk, bits) => return chunk == number / 64 and (bits & bit_for(number)) != 0
      :branch(even, odd) => id = if path % 2 == 0 { even } else { odd }
    }

    path /= 2
  }
}

// Visits a set's members, in no particular order.
pub fn Sets.each(self, set: SetId, visit: fn(Size)) {
  match @nodes[set] {
    :nothing => {}
    :leaf(chunk, bits) => each_bit(bits, bit => visit(64 * Int(chunk) + bit))
    :branch(even, odd) => {
      @each(even, visit)
      @each(odd, visit)
    }
  }
}

pub fn Sets.members(self, set: SetId) -> List<Size> {
  var members = List<Size>()
  @each(set, number => members.push(number))
  members
}

pub inline fn Sets.adding(edit self, set: SetId, number: Size) -> SetId {
  if @has(set, number) { set } else { @union(set, @single(number)) }
}

pub inline fn Sets.without(edit self, set: SetId, number: Size) -> SetId {
  if @has(set, number) { @difference(set, @single(number)) } else { set }
}

// Returns `a` itself if `b` adds nothing to it.
pub inline fn Sets.union(edit self, a: SetId, b: SetId) -> SetId { @combine(:union, a, b, 0) }

pub inline fn Sets.difference(edit self, a: SetId, b: SetId) -> SetId {
  @combine(:difference, a, b, 0)
}

// This takes no time for a part that the two sets share, or that only one of them has.
fn Sets.combine(edit self, how: Combination, a: SetId, b: SetId, depth: Size) -> SetId {
  if b == empty { return a }
  if a == empty or a == b {
    return if how is :union { b } else { empty }
  }

  if (@nodes[a], @nodes[b]) is (:leaf(chunk, a_bits), :leaf(other, b_bits)) and chunk == other {
    bits = if how is :union { a_bits | b_bits } else { a_bits & ~b_bits }
    if bits == a_bits { return a }
    if bits == b_bits { return b }
    return if bits == 0 { empty } else { @add(:leaf(chunk, bits)) }
  }

  (a_halves, b_halves) = (@halves(a, depth), @halves(b, depth))
  even = @combine(how, a_halves.0, b_halves.0, depth + 1)
  odd = @combine(how, a_halves.1, b_halves.1, depth + 1)
  if (even, odd) == a_halves { return a }
  if (even, odd) == b_halves { return b }

  // A leaf that's alone needs no branch above it.
  alone = if even == empty { odd } else { even }
  if @nodes[alone] is not :branch(_, _) and @halves(alone, depth) == (even, odd) { return alone }
  @add(:branch(even, odd))
}

inline fn Sets.halves(self, set: SetId, depth: Size) -> (SetId, SetId) {
  match @nodes[set] {
    :nothing => (empty, empty)
    :leaf(chunk, _) => if (chunk >> depth) % 2 == 0 { (set, empty) } else { (empty, set) }
    :branch(even, odd) => (even, odd)
  }
}

inline fn Sets.single(edit self, number: Size) -> SetId {
  @add(:leaf(u32(number / 64), bit_for(number)))
}

inline fn Sets.add(edit self, node: Node) -> SetId {
  @nodes.push(node)
  u32(@nodes.size - 1)
}

inline fn bit_for(number: Size) -> u64 { u64(1) << (number % 64) }

pub inline fn each_bit(bits: u64, visit: fn(Int)) {
  var rest = bits
  while rest != 0 {
    visit(rest.trailing_zeros())
    rest &= rest - 1
  }
}

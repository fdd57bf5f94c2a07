// Many sets of numbers, which share the parts that they have in common.
//
// A set never changes. Making one that differs from it by a member adds a few nodes, however large
// it is, so the compiler can keep a set of locals for each point in a function.

part proofs/sets

// An id is good in the Sets that made it, and in any later copy of that. It has the bits for the
// numbers below 64 itself, so most functions need no nodes.
pub type SetId { low: u64, root: NodeId }

pub const empty = SetId { low: 0, root: no_node }

// A leaf has a bit for each of the 64 numbers in a *chunk*. A branch that's n below the root parts
// its chunks by their bit n.
type Node = nothing | leaf(chunk: u32, bits: u64) | branch(NodeId, NodeId)
type NodeId = u32

const no_node: NodeId = 0

type Combination = union | difference

// Two nodes to combine, which are `depth` below their roots.
data Job { how: Combination, a: NodeId, b: NodeId, depth: u8 }

// What came of a job. Two large sets may have little in common, but the two at the next point in a
// function are then nearly the same two, so most of that work needn't be done again.
data Done { job: Job, node: NodeId }

// `recent` doubles whenever there are more nodes than this for each of its places.
const nodes_per_place = 64

pub type Sets { nodes: List<Node>, recent: List<Done> = [] }
  claim every done in @recent { done.job.gives(done.node, @nodes) }
  claim @nodes.first() == :nothing
  claim every id, node in @nodes {
    if node is :branch(even, odd) { even < id and odd < id }
  }

pub fn Sets.new() -> Sets { Sets { nodes: [:nothing] } }

pub spec fn Sets.includes(self, set: SetId, number: Size) -> Bool {
  has_bit(
    if number < 64 { set.low } else { bits_in(@nodes, set.root, number / 64, 0) },
    number % 64,
  )
}

pub inline fn Sets.has(self, set: SetId, number: Size) -> Bool {
  claim result == @includes(set, number)

  (@bits_of(set, number / 64) & bit_for(number)) != 0
}

// Returns a bit for each of up to 64 numbers, which is set if that one is a member.
pub fn Sets.which_of(self, set: SetId, numbers: [Size]) -> u64 {
  var found: u64 = 0, chunk = 0, bits = set.low
  for position, number in numbers {
    if replace(edit chunk, number / 64) != number / 64 { bits = @bits_of(set, chunk) }
    if (bits & bit_for(number)) != 0 { found |= u64(1) << position }
  }

  found
}

// Visits a set's members, in no particular order.
pub inline fn Sets.each(self, set: SetId, visit: fn(Size)) { @each_except(set, empty, visit) }

// Visits those that aren't in another set, taking no time for a part that the two share.
pub inline fn Sets.each_except(self, set: SetId, other: SetId, visit: fn(Size)) {
  each_bit(set.low & ~other.low, bit => visit(bit))
  if set.root != no_node { @each_under(set.root, other.root, 0, visit) }
}

// Visits a table's entry for each of a set's members.
pub inline fn Sets.each_entry(self, set: SetId, table: [Size], visit: fn(Size)) {
  claim every n: Size { not @includes(set, n) or was_visited(table, n) }

  each_entry_in_chunk(set.low, 0, table, visit)
  if set.root != no_node { @each_entry_under(set.root, 0, table, visit) }
}

pub spec fn was_visited(table: [Size], n: Size) -> Bool {
  n < table.size and visit_entry(entry: table[n]) called
}

// A claim can't name a closure's calls, so they go through this.
pub inline fn visit_entry(entry: Size, visit: fn(Size)) { visit(entry) }

pub inline fn Sets.members(self, set: SetId) -> List<Size> {
  var members = List<Size>()
  @each(set, number => members.push(number))
  members
}

pub inline fn Sets.any_member(self, set: SetId) -> Size? {
  claim if result is none {
    every number: Size { not @includes(set, number) }
  }

  if set == empty { return none }
  if set.low != 0 { set.low.trailing_zeros() } else { @any_under(set.root) }
}

pub inline fn Sets.adding(edit self, set: SetId, number: Size) -> SetId {
  claim every n: Size {
    @includes(result, n) == ((old self).includes(set, n) or n == number)
  }

  claim @keeps_all(old self)

  if number < 64 { return SetId { ..set, low: set.low | bit_for(number) } }
  if @has(set, number) { set } else { @union(set, @single(number)) }
}

pub inline fn Sets.without(edit self, set: SetId, number: Size) -> SetId {
  claim every n: Size {
    @includes(result, n) == ((old self).includes(set, n) and n != number)
  }

  claim @keeps_all(old self)

  if number < 64 { return SetId { ..set, low: set.low & ~bit_for(number) } }
  if @has(set, number) { @difference(set, @single(number)) } else { set }
}

// Returns `a` itself if `b` adds nothing to it.
pub inline fn Sets.union(edit self, a: SetId, b: SetId) -> SetId {
  claim every n: Size {
    @includes(result, n) == ((old self).includes(a, n) or (old self).includes(b, n))
  }

  claim @keeps_all(old self)

  root = if b.root == no_node { a.root } else { @combine(:union, a.root, b.root, 0) }
  SetId { low: a.low | b.low, root }
}

pub inline fn Sets.difference(edit self, a: SetId, b: SetId) -> SetId {
  claim every n: Size {
    @includes(result, n) == ((old self).includes(a, n) and not (old self).includes(b, n))
  }

  claim @keeps_all(old self)

  root = if b.root == no_node { a.root } else { @combine(:difference, a.root, b.root, 0) }
  SetId { low: a.low & ~b.low, root }
}

inline fn Sets.bits_of(self, set: SetId, chunk: Size) -> u64 {
  if chunk == 0 { set.low } else { @bits_under(set.root, chunk, 0) }
}

inline fn Sets.bits_under(self, node: NodeId, wanted: Size, depth: Size) -> u64 {
  claim node < @nodes.size and result == bits_in(@nodes, node, wanted, depth)

  var id = node, level = depth
  loop {
    // Each step goes to the half that would have the chunk.
    invariant bits_in(@nodes, id, wanted, level) == bits_in(@nodes, node, wanted, depth)
    invariant id == node or node < @nodes.size
    decreases id

    match @nodes[id] {
      :nothing => return 0
      :leaf(chunk, bits) => return if chunk == wanted { bits } else { 0 }
      :branch(even, odd) => id = if is_odd(wanted, level) { odd } else { even }
    }

    level += 1
  }
}

fn Sets.each_under(self, id: NodeId, other: NodeId, depth: Size, visit: fn(Size)) {
  claim terminates
  decreases id

  if id == other { return }
  match @nodes[id] {
    :nothing => {}
    :leaf(chunk, bits) =>
      each_bit(bits & ~@bits_under(other, chunk, depth), bit => visit(64 * Int(chunk) + bit))
    :branch(even, odd) => {
      (other_even, other_odd) = @halves(other, depth)

      // allow(deep-input): a set has at most one level for each bit of a chunk's number.
      @each_under(even, other_even, depth + 1, visit)
      @each_under(odd, other_odd, depth + 1, visit)
    }
  }
}

fn Sets.each_entry_under(self, id: NodeId, depth: Size, table: [Size], visit: fn(Size)) {
  claim every n: Size {
    not has_bit(bits_in(@nodes, id, n / 64, depth), n % 64) or was_visited(table, n)
  }

  claim terminates
  decreases id

  match @nodes[id] {
    :nothing => {}
    :leaf(chunk, bits) => each_entry_in_chunk(bits, chunk, table, visit)
    :branch(even, odd) => {
      // allow(deep-input): a set has at most one level for each bit of a chunk's number.
      @each_entry_under(even, depth + 1, table, visit)
      @each_entry_under(odd, depth + 1, table, visit)
    }
  }
}

inline fn each_entry_in_chunk(bits: u64, chunk: u32, table: [Size], visit: fn(Size)) {
  claim every n: Size {
    not (n / 64 == chunk and has_bit(bits, n % 64)) or was_visited(table, n)
  }

  var rest = bits
  while rest != 0 {
    invariant every n: Size {
      not (n / 64 == chunk and has_bit(bits, n % 64))
        or has_bit(rest, n % 64)
        or was_visited(table, n)
    }

    decreases rest

    visit_entry(table[64 * Int(chunk) + take_lowest(edit rest)], visit)
  }
}

inline fn take_lowest(edit bits: u64) -> Int {
  require bits != 0
  claim bits < old bits by bits
  claim every bit in 0..64 {
    bit == result or has_bit(bits, bit) == has_bit(old bits, bit)
  } by bits

  lowest = bits.trailing_zeros()
  bits &= bits - 1
  lowest
}

fn Sets.any_under(self, id: NodeId) -> Size {
  claim terminates
  decreases id

  match @nodes[id] {
    :nothing => panic("a branch has a member")
    :leaf(chunk, bits) => 64 * Int(chunk) + bits.trailing_zeros()
    // allow(deep-input): a set has at most one level for each bit of a chunk's number.
    :branch(even, odd) => @any_under(if even == no_node { odd } else { even })
  }
}

// This takes no time for a part that the two sets share, or that only one of them has.
fn Sets.combine(edit self, how: Combination, a: NodeId, b: NodeId, depth: Size) -> NodeId {
  require a < @nodes.size and b < @nodes.size and depth <= 32
  claim result < @nodes.size and @keeps_all(old self)
  claim every chunk: Size {
    bits_in(@nodes, result, chunk, depth) == how.bits_of(old @nodes, a, b, chunk, depth)
  }

  decreases 2 * (32 - depth) + 1

  if b == no_node { return a }
  if a == no_node or a == b {
    return if how is :union { b } else { no_node }
  }

  if (@nodes[a], @nodes[b]) is (:leaf(chunk, a_bits), :leaf(other, b_bits)) and chunk == other {
    bits = if how is :union { a_bits | b_bits } else { a_bits & ~b_bits }
    if bits == a_bits { return a }
    if bits == b_bits { return b }
    return if bits == 0 { no_node } else { @add(:leaf(chunk, bits)) }
  }

  job = Job { how, a, b, depth: u8(depth) }
  if @recall(job) is some(known) { return known }
  node = @combine_halves(how, a, b, depth)
  @remember(Done { job, node })
  node
}

inline fn Sets.combine_halves(
  edit self,
  how: Combination,
  a: NodeId,
  b: NodeId,
  depth: Size,
) -> NodeId {
  require depth < 32
  proved require a < @nodes.size and b < @nodes.size
  claim result < @nodes.size and @keeps_all(old self)
  claim every chunk: Size {
    bits_in(@nodes, result, chunk, depth) == how.bits_of(old @nodes, a, b, chunk, depth)
  }

  decreases 2 * (32 - depth)

  (a_halves, b_halves) = (@halves(a, depth), @halves(b, depth))
  even = @combine(how, a_halves.0, b_halves.0, depth + 1)
  odd = @combine(how, a_halves.1, b_halves.1, depth + 1)
  if (even, odd) == a_halves { return a }
  if (even, odd) == b_halves { return b }
  @joined(even, odd, depth)
}

inline fn Sets.recall(self, job: Job) -> NodeId? {
  known = try @recent.get(@place_of(job))
  if known.job == job { known.node } else { none }
}

inline fn Sets.remember(edit self, done: Done) {
  proved require done.job.gives(done.node, @nodes)

  if @nodes.size > nodes_per_place * @recent.size { @recent.grow_by(@recent.size + 1, done) }
  @recent[@place_of(done.job)] = done
}

inline fn Sets.place_of(self, job: Job) -> Size {
  (31 * Int(job.a) + Int(job.b)) % max(@recent.size, 1)
}

inline fn Sets.joined(edit self, even: NodeId, odd: NodeId, depth: Size) -> NodeId {
  proved require even < @nodes.size and odd < @nodes.size

  // A leaf that's alone needs no branch above it.
  alone = if even == no_node { odd } else { even }
  if @nodes[alone] is not :branch(_, _) and @halves(alone, depth) == (even, odd) { return alone }
  @add(:branch(even, odd))
}

inline fn Sets.halves(self, set: NodeId, depth: Size) -> (NodeId, NodeId) {
  match @nodes[set] {
    :nothing => (no_node, no_node)
    :leaf(chunk, _) => if is_odd(chunk, depth) { (no_node, set) } else { (set, no_node) }
    :branch(even, odd) => (even, odd)
  }
}

inline fn Sets.single(edit self, number: Size) -> SetId {
  require number >= 64

  SetId { low: 0, root: @add(:leaf(u32(number / 64), bit_for(number))) }
}

inline fn Sets.add(edit self, node: Node) -> NodeId {
  proved require if node is :branch(even, odd) { even < @nodes.size and odd < @nodes.size }
  claim @nodes == old @nodes + [node] and result == old @nodes.size and @keeps_all(old self)

  prove every id: NodeId {
    every chunk: Int {
      every depth: Int {
        id >= @nodes.size
          or bits_in(@nodes + [node], id, chunk, depth) == bits_in(@nodes, id, chunk, depth)
      }
    }
  } by {
    new_node_changes_none(@nodes, node, id, chunk, depth)
  }

  @nodes.push(node)
  u32(@nodes.size - 1)
}

inline fn is_odd(chunk: Size, depth: Size) -> Bool {
  claim result == has_bit(u64(chunk), depth)

  ((u64(chunk) >> depth) & 1) == 1
}

inline fn bit_for(number: Size) -> u64 { u64(1) << (number % 64) }

pub inline fn each_bit(bits: u64, visit: fn(Int)) {
  var rest = bits
  while rest != 0 {
    visit(rest.trailing_zeros())
    rest &= rest - 1
  }
}

// Measures a run's memory, and grows it only if that fits within `max_bytes`.

part of memory

const pair_bytes = 24

// The size of the stack, the pairs and the routes. Freed ones are kept for reuse, so it never
// falls.
pub fn Memory.bytes(self) -> Int {
  @stack.bytes() + pair_bytes * @pairs.cells.size + @routes.bytes()
}

pub spec fn Memory.is_within_limit(self) -> Bool { @bytes() <= @max_bytes }

// Whether the memory is still within the limit that it had. This holds even of a run that stops
// with `out_of_memory`, since nothing is allocated unless it fits.
pub spec fn Memory.keeps_to_limit(self, before: Memory) -> Bool {
  @max_bytes == before.max_bytes and if before.is_within_limit() { @is_within_limit() }
}

// How many more pairs a run can have without passing `max_bytes`, if it hasn't already.
pub fn Memory.room_for_pairs(self) -> Int {
  @pairs.vacant_count() + (@max_bytes - @bytes()) / pair_bytes
}

// The most that the routes may take, beside the stack and the pairs that there are now.
pub inline fn Memory.room_for_routes(self) -> Int { @max_bytes - (@bytes() - @routes.bytes()) }

pub inline fn Memory.make_vacant(edit self, class: SizeClass) fails Fault {
  if @stack.has_vacant(class) { return }
  hint.cold_path()
  @grow_stack(class)
}

// Makes sure that `count` cells are vacant.
pub inline fn Memory.reserve_pairs(edit self, count: Size) fails Fault {
  claim if count <= (old self).room_for_pairs() { succeeds }
  claim if succeeds and (old self).is_within_limit() {
    count <= (old self).room_for_pairs() and @is_within_limit()
  }

  while @pairs.vacant_count() < count { @grow_pairs() }
}

pub fn Memory.grow_pairs(edit self) fails Fault {
  hint.no_inline()
  @check_room(pair_bytes)
  @pairs.grow()
}

fn Memory.grow_stack(edit self, class: SizeClass) {
  hint.no_inline()
  @check_room(stack.bytes_of(class))
  @stack.carve(class)
}

// Call this before growing the memory.
inline fn Memory.check_room(self, bytes: Int) {
  if @bytes() + bytes > @max_bytes { fail fault.out_of_memory() }
}

// Finds out how many pairs a release would free, and changes nothing.
//
// It counts holders down as freeing would, but frees nothing, and then counts them back up. So its
// time doesn't depend on what else the run holds. A table of counts on the side would double the
// time of an answer whose arguments share many of their parts.
//
// The list of what it has counted down is outside `max_bytes`, or an answer that fits could be
// refused.

part of memory

// Whether retaining some values, and then releasing others, would free at least `wanted` pairs.
pub fn Memory.would_free(
  edit self,
  wanted: Int,
  retained: [Word],
  take released: List<Word>,
) -> Bool {
  claim identical(self, old self)

  @add_holders(retained, 1)
  spec before = self
  var done: Size = 0, freed = 0
  while freed < wanted and done < released.size {
    invariant done <= released.size and @has_added(before, released[..done], -1)

    value = released[done]
    done += 1
    if word.is_number(value) or not @lose_holder(value) { continue }
    freed += Int(Kind.pair.includes(value))
    @each_part(value, part => if not word.is_number(part) { released.push(part) })
  }

  @add_holders(released[..done], 1)
  @add_holders(retained, -1)
  freed >= wanted
}

// Whether the pairs and segments are as they were, but for `change` more holders each time that one
// is listed.
spec fn Memory.has_added(self, before: Memory, values: [Word], change: Int) -> Bool {
  @pairs.cells.size == before.pairs.cells.size
    and @stack.segments.size == before.stack.segments.size
    and (every index, was in before.pairs.cells {
      now = @pairs.cells[index]
      now == Pair { ..was, holders: now.holders }
        and now.holders == was.holders + change * values.count(value => value == 4 * index + 1)
    })
    and every id, was in before.stack.segments {
      now = @stack.segments[id]
      now.differs_only_in_holders(was)
        and now.holders() == was.holders() + change * values.count(value => value == 4 * id + 3)
    }
}

fn Memory.add_holders(edit self, values: [Word], change: Int) {
  claim @has_added(old self, values, change)

  for at, value in values {
    invariant @has_added(old self, values[..at], change)

    if not word.is_number(value) { @holders_of(value) += change }
  }
}

// Visits what a pair or a continuation holds.
inline fn Memory.each_part(edit self, value: Word, visit: fn(Word)) {
  index = word.index_in(value)
  if Kind.pair.includes(value) {
    visit(@pairs.cells[index].first)
    visit(@pairs.cells[index].second)
  } else {
    @each_segment(u32(index), (edit memory, point) => {
      memory.each_paused(u32(index), point, (edit _, held) => visit(held))
    })
  }
}

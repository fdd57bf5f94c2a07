// Finds out how many pairs a release would free, and changes nothing.
//
// It counts holders down as freeing would, but frees nothing, and then counts them back up. So it
// takes no longer for whatever else the run holds. A table of counts on the side would double the
// time of an answer whose arguments share many of their parts.

part of memory

// Whether retaining some values, and then releasing others, would free at least `wanted` pairs.
pub fn Memory.would_free(
  edit self,
  wanted: Int,
  retained: [Word],
  take released: List<Word>,
) -> Bool {
  @add_holders(retained, 1)
  var done: Size = 0, freed = 0
  while freed < wanted and done < released.size {
    value = released[done]
    done += 1
    if word.is_number(value) or not @lose_holder(value) { continue }
    freed += Int(Kind.pair.includes(value))
    @each_part(value, part => if not word.is_number(part) { released.push(part) })
  }

  @add_holders(released[..done], 1)
  @add_holders(retained, -1)
  freed >= wanted
}

fn Memory.add_holders(edit self, values: [Word], change: Int) {
  for value in values {
    if not word.is_number(value) { @holders_of(value) += change }
  }
}

// Visits what a pair or a continuation holds.
inline fn Memory.each_part(edit self, value: Word, visit: fn(Word)) {
  index = word.index_in(value)
  if Kind.pair.includes(value) {
    visit(@pairs.cells[index].first)
    visit(@pairs.cells[index].second)
  } else {
    @each_segment(u32(index), (edit memory, point) => {
      memory.each_paused(u32(index), point, (edit _, held) => visit(held))
    })
  }
}

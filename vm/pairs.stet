// The heap of pairs. A pair never changes, so there are no cycles, and counting each one's holders
// is enough to free it as soon as nothing can reach it.

import ./word { Kind, Word }

pub data Pair { first: Word, second: Word, holders: Int }

pub type Pairs {
  pub cells: List<Pair> = [],

  // The first vacant cell, or -1. Each one's `first` is the next.
  vacant: Int = -1,
  pub readonly in_use: Int = 0,
}

pub fn Pairs.new() -> Pairs { Pairs {} }

pub inline fn Pairs.has_vacant(self) -> Bool { @vacant >= 0 }

pub inline fn Pairs.vacant_count(self) -> Int { @cells.size - @in_use }

pub fn Pairs.grow(edit self) {
  @cells.push(Pair { first: replace(edit @vacant, @cells.size), second: 0, holders: 0 })
}

// Fills a vacant cell with a pair that has one holder, and returns its index.
pub inline fn Pairs.add(edit self, first: Word, second: Word) -> Size {
  @in_use += 1
  index = @vacant
  @vacant = replace(edit @cells[index], Pair { first, second, holders: 1 }).first
  index
}

pub inline fn Pairs.free(edit self, index: Int) {
  @cells[index].first = replace(edit @vacant, index)
  @in_use -= 1
}

// A value's items, if it's a list of numbers that ends with 0.
pub fn numbers_in(cells: [Pair], list: Word) -> List<Int>? {
  var numbers = List<Int>(), rest = list
  while Kind.pair.includes(rest) {
    Pair { first, second, .. } = cells[word.index_in(rest)]
    if not word.is_number(first) { return none }
    numbers.push(word.number_in(first))
    rest = second
  }

  if rest == word.of_number(0) { numbers } else { none }
}

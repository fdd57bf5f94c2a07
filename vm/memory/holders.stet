// Counts the holders of each pair and continuation.

part of memory

// There has to be a vacant cell, which `grow_pairs` adds.
pub inline fn Memory.pair(edit self, first: Word, second: Word) -> Word {
  word.of_pair(@pairs.add(first, second))
}

// Counts one more holder of a value.
pub inline fn Memory.retain(edit self, value: Word) {
  match word.kind_of(value) {
    :number => {}
    :pair => @pairs.cells[word.index_in(value)].holders += 1
    :continuation => @stack.segments[word.index_in(value)].holders() += 1
  }
}

// Counts one less, and frees all that's left without a holder.
pub inline fn Memory.release(edit self, value: Word) {
  if not word.is_number(value) and @lose_holder(value) { @free_all(value) }
}

// This is `release`, for where it's seldom needed.
pub fn Memory.discard(edit self, value: Word) {
  hint.no_inline()
  @release(value)
}

// Gives up a pair in exchange for its halves.
pub inline fn Memory.split(edit self, index: Int) -> (Word, Word) {
  Pair { first, second, holders } = @pairs.cells[index]
  if holders == 1 {
    @pairs.free(index)
  } else {
    @pairs.cells[index].holders = holders - 1
    @retain(first)
    @retain(second)
  }

  (first, second)
}

// Becomes a holder of a pair's halves, as well as of the pair.
pub inline fn Memory.share_halves(edit self, index: Int) -> (Word, Word) {
  Pair { first, second, .. } = @pairs.cells[index]
  @retain(first)
  @retain(second)
  (first, second)
}

// Returns whether that was the value's last holder.
inline fn Memory.lose_holder(edit self, value: Word) -> Bool {
  edit holders = @holders_of(value)
  holders -= 1
  holders == 0
}

inline fn Memory.holders_of(self, value: Word) -> edit Int {
  if Kind.pair.includes(value) {
    @pairs.cells[word.index_in(value)].holders
  } else {
    @stack.segments[word.index_in(value)].holders()
  }
}

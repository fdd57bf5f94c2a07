// All that a run allocates, and the counting of who holds it.

import hint
import ./pairs { Pairs }
import ./stack { Stack }
import ./word { Word }

pub type Memory {
  pub stack: Stack = Stack(),
  pub pairs: Pairs = Pairs(),

  // Values that `release` has yet to let go of. A list of any length is freed without recursion.
  pending: List<Word> = [],
}

pub fn Memory.new() -> Memory { Memory {} }

// Counts one more holder of a value.
pub inline fn Memory.retain(edit self, value: Word) {
  if word.kind_of(value) == :pair { @pairs.cells[word.index_in(value)].holders += 1 }
}

// Counts one less, and frees all that's left without a holder.
pub inline fn Memory.release(edit self, value: Word) {
  if not word.is_number(value) { @release_all(value) }
}

// Gives up a pair in exchange for its halves.
pub inline fn Memory.split(edit self, index: Int) -> (Word, Word) {
  halves = (@pairs.cells[index].first, @pairs.cells[index].second)
  if not @pairs.let_go(index) {
    @retain(halves.0)
    @retain(halves.1)
  }

  halves
}

fn Memory.release_all(edit self, first: Word) {
  hint.no_inline()
  var value = first
  loop {
    @release_pair(word.index_in(value))
    value = @pending.pop() else return
  }
}

fn Memory.release_pair(edit self, index: Int) {
  halves = [@pairs.cells[index].first, @pairs.cells[index].second]
  if not @pairs.let_go(index) { return }
  for half in halves {
    if not word.is_number(half) { @pending.push(half) }
  }
}

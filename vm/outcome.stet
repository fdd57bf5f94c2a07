// What a run returns.

import ./memory { Memory }
import ./pairs { Pair }
import ./word { Word }

// A continuation can't be resumed once its run is over.
pub type Value = number(Int) | pair(PairId) | continuation

// An id is only for the Outcome that it came from.
pub type PairId { index: Int }

pub data Statistics {
  // How many requests cut the stack. One whose clause simply answers and resumes doesn't, unless
  // the clause is itself paused and then *detached* from its requester's work. That happens before
  // it's first copied, and may happen when it's resumed under other handlers.
  continuations_captured: Int,

  // How many resumptions had to copy their continuation, and how many segments those had in all.
  // A detached clause and its requester's work are two continuations, and are copied separately.
  continuations_copied: Int,
  segments_copied: Int,

  // The memory that the run needed for its segments, its pairs, and the routes that it remembered
  // to distant handlers. This is what `max_bytes` limits.
  peak_bytes: Int,

  // What was still allocated at the end, which is just what the result holds.
  pairs_left: Int,
  segments_left: Int,
}

// The pairs stay as the machine left them. Made into a tree, those that share their halves could
// take exponential space.
pub type Outcome { result: Word, pairs: List<Pair>, pub readonly statistics: Statistics }

internal fn Outcome.new(result: Word, take memory: Memory) -> Outcome {
  statistics = Statistics {
    continuations_captured: memory.continuations_captured,
    continuations_copied: memory.continuations_copied,
    segments_copied: memory.segments_copied,
    peak_bytes: memory.bytes(),
    pairs_left: memory.pairs.in_use,
    segments_left: memory.stack.in_use,
  }

  Outcome { result, pairs: take memory.pairs.cells, statistics }
}

// The function's result.
pub fn Outcome.value(self) -> Value { value_of(@result) }

pub fn Outcome.split(self, id: PairId) -> (Value, Value) {
  pair = @pairs[id.index]
  (value_of(pair.first), value_of(pair.second))
}

// The result, if it's a number.
pub fn Outcome.number(self) -> Int? {
  if @value() is :number(number) { number } else { none }
}

// The result, if it's a list of numbers that ends with 0.
pub fn Outcome.numbers(self) -> List<Int>? { pairs.numbers_in(@pairs, @result) }

fn value_of(value: Word) -> Value {
  match word.kind_of(value) {
    :number => :number(word.number_in(value))
    :pair => :pair(PairId { index: word.index_in(value) })
    :continuation => :continuation
  }
}

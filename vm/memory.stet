// All that a run allocates, and the counting of who holds it.

import hint
import ./bytecode { Site }
import ./pairs { Pairs }
import ./scopes { Scopes }
import ./stack { Stack }
import ./word { Word }

pub type Memory {
  sites: [Site],
  pub scopes: Scopes = Scopes(),
  pub stack: Stack = Stack(),
  pub pairs: Pairs = Pairs(),

  // Values that `release` has yet to let go of. A list of any length is freed without recursion.
  pending: List<Word> = [],
}

pub fn Memory.new(sites: [Site]) -> Memory { Memory { sites } }

// Counts one more holder of a value.
pub inline fn Memory.retain(edit self, value: Word) {
  match word.kind_of(value) {
    :number => {}
    :pair => @pairs.cells[word.index_in(value)].holders += 1
    :continuation => @scopes.all[word.index_in(value)].holders += 1
  }
}

// Counts one less, and frees all that's left without a holder.
pub inline fn Memory.release(edit self, value: Word) {
  if not word.is_number(value) { @release_all(value) }
}

// Gives up a pair in exchange for its halves.
pub inline fn Memory.split(edit self, index: Int) -> (Word, Word) {
  halves = (@pairs.cells[index].first, @pairs.cells[index].second)
  if not @pairs.let_go(index) {
    @retain(halves.0)
    @retain(halves.1)
  }

  halves
}

fn Memory.release_all(edit self, first: Word) {
  hint.no_inline()
  var value = first
  loop {
    index = word.index_in(value)
    if word.kind_of(value) == :pair { @release_pair(index) } else { @release_continuation(index) }
    value = @pending.pop() else return
  }
}

fn Memory.release_pair(edit self, index: Int) {
  halves = [@pairs.cells[index].first, @pairs.cells[index].second]
  if not @pairs.let_go(index) { return }
  for half in halves { postpone(edit @pending, half) }
}

fn Memory.release_continuation(edit self, id: Size) {
  @scopes.all[id].holders -= 1
  if @scopes.all[id].holders > 0 { return }

  var point = @scopes.all[id].paused_at
  loop {
    @stack.each_frame(@sites, point, (frame, site) => {
      for slot in site.held { postpone(edit @pending, @stack.words[frame + slot]) }
    })

    segment = @stack.segments[point.segment]
    @stack.free(point.segment)
    if @scopes.all[segment.scope].base == point.segment {
      postpone(edit @pending, @scopes.all[segment.scope].state)
      @scopes.free(segment.scope)
      if segment.scope == id { return }
    }

    point = segment.below
  }
}

inline fn postpone(edit pending: List<Word>, value: Word) {
  if not word.is_number(value) { pending.push(value) }
}

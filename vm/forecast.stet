// Finds out how many pairs a release would free, and changes nothing.
//
// This goes only where freeing would, so it takes no longer for whatever else the run holds.

part of memory

// `lost` is how many holders each value has lost so far, less those that it has gained. `unheld`
// has those that have lost them all, and have yet to give up their own parts.
pub type Forecast { lost: Map<Word, Int> = Map(), unheld: List<Word> = [] }

pub fn Forecast.new() -> Forecast { Forecast {} }

// Supposes that a value gains a holder. This has to come before any `release`.
pub inline fn Forecast.retain(edit self, value: Word) {
  if not word.is_number(value) { @lost.get_or_insert(value, 0) -= 1 }
}

// Supposes that a value loses a holder.
pub inline fn Forecast.release(edit self, memory: Memory, value: Word) {
  if not word.is_number(value) and @lose_holder(value, memory.holders_of(value)) {
    @unheld.push(value)
  }
}

// Whether at least `wanted` pairs would be freed. The memory is `edit` only because the walks that
// this shares with freeing need that.
pub fn Forecast.frees(take self, edit memory: Memory, wanted: Int) -> Bool {
  var freed = 0
  while freed < wanted {
    value = @unheld.pop() else return false
    index = word.index_in(value)
    if Kind.pair.includes(value) {
      Pair { first, second, .. } = memory.pairs.cells[index]
      freed += 1
      @release(memory, first)
      @release(memory, second)
    } else {
      memory.each_segment(u32(index), (edit walked, point) => {
        walked.each_paused(u32(index), point, (edit holder, held) => @release(holder, held))
      })
    }
  }

  true
}

// Returns whether that was the value's last holder.
inline fn Forecast.lose_holder(edit self, value: Word, holders: Int) -> Bool {
  // Most values have one holder, so they won't come up again and need no entry.
  if holders == 1 { return not @lost.has(value) }
  edit lost = @lost.get_or_insert(value, 0)
  lost += 1
  lost == holders
}

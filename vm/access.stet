// Which pairs and continuations the host may use.
//
// A handle works only while it matches an entry here. So whatever handle the host presents, even
// another run's, it can't get at anything else. Parts get entries as they're read, so a request
// costs the same however large its arguments are.

import ./pairs { Pair }
import ./refusal { Refusal }
import ./word { Number, Word }

// A value in a waiting run, as the host sees it.
pub type HostValue = number(Int) | pair(PairHandle) | continuation(ContinuationHandle)

pub type PairHandle { index: Size, stamp: Int }
pub type ContinuationHandle { index: Size, stamp: Int }

pub PairHandle is Equal
pub ContinuationHandle is Equal

// No stamp is used twice, which tells a value from an earlier one in the same memory. A pair that
// has been split grants its halves for as long as it has grants of its own. `keeps` is
// how many of the grants are for keeping it.
data Entry { stamp: Int, grants: Int = 0, keeps: Int = 0, is_split: Bool = false }

pub type Access { entries: Map<Word, Entry> = Map(), last_stamp: Int = 0 }
  claim every _, entry in @entries { entry.stamp <= @last_stamp }

  // A handle that has been given out, and has stopped working, never works again.
  claim every pub method {
    @last_stamp >= old @last_stamp and every value: HostValue {
      if (old self).has_issued(value) and @allows(value) { (old self).allows(value) }
    }
  }

pub fn Access.new() -> Access { Access {} }

pub spec fn Access.allows(self, value: HostValue) -> Bool {
  match value {
    :number(number) => -(1 << 62) <= number < 1 << 62
    :pair(handle) => @entries.get(4 * handle.index + 1)?.stamp == handle.stamp
    :continuation(handle) => @entries.get(4 * handle.index + 3)?.stamp == handle.stamp
  }
}

pub spec fn Access.has_issued(self, value: HostValue) -> Bool {
  match value {
    :number(_) => true
    :pair(handle) => handle.stamp <= @last_stamp
    :continuation(handle) => handle.stamp <= @last_stamp
  }
}

// The word for a value that the host may use.
pub fn Access.word_of(self, value: HostValue) -> Word fails Refusal {
  claim succeeds == @allows(value)
  claim if succeeds { @has_issued(value) and @value_of(result) == value }

  (named, stamp) = match value {
    :number(number) => return word.of_number(Number.of(number) else fail :number_out_of_range)
    :pair(handle) => (word.of_pair(handle.index), handle.stamp)
    :continuation(handle) => (word.of_continuation(handle.index), handle.stamp)
  }

  if @entries.get(named)?.stamp != stamp { fail :already_let_go }
  named
}

// Lets the host use a value. Something has to hold it until the grant is revoked.
pub fn Access.grant(edit self, value: Word) -> ignorable HostValue {
  claim @allows(result)
  claim every other: HostValue {
    if (old self).allows(other) { @allows(other) }
  }

  if not word.is_number(value) {
    @last_stamp += 1
    @entries.get_or_insert(value, Entry { stamp: @last_stamp }).grants += 1
  }

  @value_of(value)
}

// Takes back one grant. If that was the last, the value's parts lose those that it gave them.
pub fn Access.revoke(edit self, cells: [Pair], first: Word) {
  var value = first, pending = List<Word>()
  loop {
    if edit @entries.get(value) is some(entry) {
      entry.grants -= 1
      if entry.grants == 0 and @entries.swap_remove(value)?.is_split == true {
        pair = cells[word.index_in(value)]
        pending.extend([pair.second, pair.first])
      }
    }

    value = pending.pop() else return
  }
}

// Returns the halves of a pair that has been granted.
pub fn Access.split(edit self, cells: [Pair], pair: Word) -> ignorable (HostValue, HostValue) {
  Pair { first, second, .. } = cells[word.index_in(pair)]
  if replace(edit @entries[pair].is_split, true) {
    (@value_of(first), @value_of(second))
  } else {
    (@grant(first), @grant(second))
  }
}

// Grants a value until it's let go.
pub fn Access.keep(edit self, value: Word) -> HostValue {
  kept = @grant(value)
  if not word.is_number(value) { @entries[value].keeps += 1 }
  kept
}

// The words for some values other than numbers, if each is kept as many times as it's listed.
pub fn Access.kept_words(self, values: [HostValue]) -> List<Word> fails Refusal {
  var words = List<Word>(), counts = Map<Word, Int>()
  for value in values {
    named = @word_of(value)
    if word.is_number(named) { continue }
    counts.increment(named)
    if counts[named] > @entries[named].keeps { fail :not_kept }
    words.push(named)
  }

  words
}

pub fn Access.let_go(edit self, cells: [Pair], kept: Word) {
  @entries[kept].keeps -= 1
  @revoke(cells, kept)
}

// Visits each value as many times as it's kept.
pub fn Access.each_kept(self, visit: fn(Word)) {
  for value, entry in @entries {
    for _ in 0..entry.keeps { visit(value) }
  }
}

fn Access.value_of(self, value: Word) -> HostValue {
  index = word.index_in(value)
  match word.kind_of(value) {
    :number => :number(word.number_in(value))
    :pair => :pair(PairHandle { index, stamp: @entries[value].stamp })
    :continuation => :continuation(ContinuationHandle { index, stamp: @entries[value].stamp })
  }
}

// The values that a host gives to a run.

import ./access { Access, HostValue }
import ./fault { Fault }
import ./memory { Memory }
import ./refusal { Refusal }
import ./word { Word }

// A number, a value that's in the run already, or a new pair.
pub type Given = number(Int) | value(HostValue) | pair(Given, Given)

// A new list, which ends with 0.
pub fn Given.list(numbers: [Int]) -> Given {
  var list = Given.number(0)
  for number in reverse numbers { list = :pair(:number(number), list) }
  list
}

// A Given that has been checked, so that a mistake anywhere in it is found before the run changes.
// Each pair comes before its halves. The last piece is apart, so that one alone needs no list.
pub type Plan { pieces: List<Piece>, last: Word }

type Piece = value(Word) | pair

// This doesn't recurse, since a list nests as deeply as it's long.
pub fn Plan.new(given: Given, access: Access) -> Plan fails Refusal {
  claim never fails :too_large
  claim if succeeds and given is not :pair(_, _) { result.pair_count() == 0 }

  var pieces = List<Piece>(), later = List<read Given>(), next: read Given = given
  loop {
    value = match next {
      :number(number) => access.word_of(:number(number))
      :value(known) => access.word_of(known)
      :pair(first, second) => {
        pieces.push(:pair)
        later.push(second)
        next = first
        continue
      }
    }

    next = later.pop() else return Plan { pieces, last: value }
    pieces.push(:value(value))
  }
}

// There's one more value than there are new pairs, and that's `last`.
pub fn Plan.pair_count(self) -> Size { @pieces.size / 2 }

// Whether there's room for the new pairs, with nothing freed.
pub inline fn Plan.fits(self, memory: Memory) -> Bool {
  @pair_count() == 0 or @pair_count() <= memory.room_for_pairs()
}

// Visits all that isn't a new pair, as many times as it's used.
pub inline fn Plan.each_value(self, visit: fn(Word)) {
  visit(@last)
  for piece in @pieces {
    if piece is :value(value) { visit(value) }
  }
}

// Becomes a holder of the values that are in the run already.
pub fn Plan.retain(self, edit memory: Memory) { @each_value(value => memory.retain(value)) }

// Makes the new pairs out of what `retain` has held, and returns the whole value. `made` is told
// of each pair, after any that are inside it.
pub fn Plan.build(self, edit memory: Memory, made: fn(Word)) -> Word fails Fault {
  // `fits` says just when the pairs can be built without passing `max_bytes`.
  claim if @fits(old memory) { succeeds }
  claim if succeeds and (old memory).is_within_limit() {
    @fits(old memory) and memory.is_within_limit()
  }

  if @pair_count() == 0 { return @last }
  memory.reserve_pairs(@pair_count())
  var top = @last, below = List<Word>()
  for piece in reverse @pieces {
    match piece {
      :value(value) => below.push(replace(edit top, value))
      :pair => {
        top = memory.pair(top, below.pop() else panic("a pair has two halves"))
        made(top)
      }
    }
  }

  top
}

// A value in 64 bits, as it's kept in a frame. The low bits say what it is:
//
//     ...0  a number, which is the other 63 bits
//     ..01  a pair, by its index
//     ..11  a continuation, by its index
//
// A number is stored doubled, so two of them are added and compared without being unpacked.

pub type Word = Int
pub type Number = Int where -(1 << 62) <= it < 1 << 62

// A word is of a kind if its bits in `mask` are `tag`.
pub table Kind | mask: Int | tag: Int {
  number       | 1         | 0
  pair         | 3         | 1
  continuation | 3         | 3
}

pub fn of_number(number: Number) -> Word {
  claim is_number(result) and number_in(result) == number

  number * 2
}

pub fn of_pair(index: Size) -> Word {
  claim kind_of(result) == :pair and index_in(result) == index

  index * 4 + 1
}

pub fn of_continuation(index: Size) -> Word {
  claim kind_of(result) == :continuation and index_in(result) == index

  index * 4 + 3
}

pub fn is_number(word: Word) -> Bool {
  claim result == (word % 2 == 0)

  (word & 1) == 0
}

pub fn are_numbers(a: Word, b: Word) -> Bool {
  claim result == (is_number(a) and is_number(b)) by bits

  ((a | b) & 1) == 0
}

pub fn kind_of(word: Word) -> Kind {
  if is_number(word) { :number } else if (word & 2) == 0 { :pair } else { :continuation }
}

pub inline fn Kind.includes(self, word: Word) -> Bool {
  claim result == (kind_of(word) == self)

  (word & @mask) == @tag
}

pub fn number_in(word: Word) -> Number {
  claim if is_number(word) { 2 * result == word }

  word >> 1
}

pub fn index_in(word: Word) -> Int { word >> 2 }

// Each operation returns none unless it's given numbers and the exact answer is a Number.

pub inline fn add(a: Word, b: Word) -> Word? {
  claim if are_numbers(a, b) { holds(result, number_in(a) + number_in(b)) } else { result is none }

  if are_numbers(a, b) { a.checked_add(b) } else { none }
}

pub inline fn subtract(a: Word, b: Word) -> Word? {
  claim if are_numbers(a, b) { holds(result, number_in(a) - number_in(b)) } else { result is none }

  if are_numbers(a, b) { a.checked_sub(b) } else { none }
}

pub inline fn multiply(a: Word, b: Word) -> Word? {
  claim if are_numbers(a, b) { holds(result, number_in(a) * number_in(b)) } else { result is none }

  if are_numbers(a, b) { a.checked_mul(number_in(b)) } else { none }
}

pub inline fn divide(a: Word, b: Word) -> Word? {
  claim if are_numbers(a, b) and b != 0 {
    holds(result, number_in(a) / number_in(b))
  } else {
    result is none
  }

  if not are_numbers(a, b) or b == 0 { return none }
  of_number(try Number.of(number_in(a) / number_in(b)))
}

pub inline fn remainder(a: Word, b: Word) -> Word? {
  claim if are_numbers(a, b) and b != 0 {
    holds(result, number_in(a) % number_in(b))
  } else {
    result is none
  }

  if not are_numbers(a, b) or b == 0 { return none }
  of_number(number_in(a) % number_in(b))
}

// Whether an answer is the word for `exact`, or is none because `exact` needs more than 63 bits.
pub spec fn holds(answer: Word?, exact: Int) -> Bool {
  match answer {
    some(word) => is_number(word) and number_in(word) == exact
    none => not -(1 << 62) <= exact < 1 << 62
  }
}

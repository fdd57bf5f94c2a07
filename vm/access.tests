// Pairs 1 and 2 both have pair 0 as their second half.
const cells: List<Pair> = [
  Pair { first: 2, second: 0, holders: 2 },
  Pair { first: 4, second: word.of_pair(0), holders: 1 },
  Pair { first: 6, second: word.of_pair(0), holders: 1 },
]

test "a handle doesn't work again when its memory is reused" {
  var access = Access()
  value = each(word.of_pair(1), word.of_continuation(1))
  first = access.grant(value)
  expect access.word_of(first) == value

  access.revoke(cells, value)
  second = access.grant(value)
  expect access.word_of(second) == value
  expect access.word_of(first) fails :already_let_go
}

test "a part lasts as long as any pair that it was read from, however often that was" {
  var access = Access()
  (one, other) = (word.of_pair(1), word.of_pair(2))
  for pair in [one, other] { access.grant(pair) }
  tail = access.split(cells, one).1
  for _ in 0..3 { expect access.split(cells, other) == (:number(3), tail) }

  access.revoke(cells, one)
  expect access.word_of(tail) == word.of_pair(0)
  access.revoke(cells, other)
  expect access.word_of(tail) fails :already_let_go
  expect access.entries.is_empty()
}

const largest = (1 << 62) - 1
const smallest = -(1 << 62)

test "arithmetic reaches both ends of the range, and doesn't wrap past them" {
  expect add(of_number(largest - 1), of_number(1)) == of_number(largest)
  expect add(of_number(largest), of_number(1)) is none
  expect subtract(of_number(-1), of_number(largest)) == of_number(smallest)
  expect subtract(of_number(smallest), of_number(1)) is none
  expect multiply(of_number(1 << 31), of_number(-(1 << 31))) == of_number(smallest)
  expect multiply(of_number(1 << 31), of_number(1 << 31)) is none
  expect divide(of_number(smallest), of_number(-1)) is none
  expect remainder(of_number(smallest), of_number(-1)) == of_number(0)
}

test "division rounds toward zero, and refuses a zero divisor" {
  expect divide(of_number(-7), of_number(2)) == of_number(-3)
  expect remainder(of_number(-7), of_number(2)) == of_number(-1)
  expect divide(of_number(7), of_number(0)) is none
  expect remainder(of_number(7), of_number(0)) is none
}

test "a pair or a continuation isn't taken for a number" {
  expect add(of_pair(1), of_continuation(1)) is none
  expect multiply(of_number(0), of_pair(0)) is none
}

test "the largest parts of a word don't run into each other" {
  word = pack(15, (1 << 28) - 1, max_address)
  expect tag_of(word) == 15 and detail_of(word) == (1 << 28) - 1 and address_of(word) == max_address
}

test "no number is mistaken for a thunk" (number: Number) {
  expect not is_thunk(from_number(number))
}

test "arithmetic stops at the ends of the range" {
  lowest = from_number(min_number)
  highest = from_number(max_number)
  expect sum(highest, lowest) == from_number(-1)
  expect sum(highest, from_number(1)) is none
  expect difference(lowest, from_number(1)) is none
  expect product(from_number(-(1 << 31)), from_number(1 << 31)) == lowest
  expect product(from_number(1 << 31), from_number(1 << 31)) is none
  expect quotient(lowest, from_number(-1)) is none
  expect remainder(lowest, from_number(-1)) == from_number(0)
}

test "division rounds toward zero" {
  expect quotient(from_number(-7), from_number(2)) == from_number(-3)
  expect remainder(from_number(-7), from_number(2)) == from_number(-1)
}

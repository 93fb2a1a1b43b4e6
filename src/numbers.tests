test "the numbers of the common codes are accepted" {
  expect is_number(each("3", "305.4.1", "P2603.5", "15-2", "13.04.010", "210.8(A)(1)", "12a"))
}

test "other text isn't a number" {
  expect not is_number(each("", "Scope", "305.", ".5", "305..4", "1/2", "1,000", "305 4", "(1)"))
}

test "a subsection is within its section, and a longer number isn't" {
  expect is_within(each("305.4", "305.4.1", "305.4(A)", "305.4-2"), "305.4")
  expect not is_within(each("305", "305.40", "305.4a", "1305.4"), "305.4")
}

test "numbers sort as they do in a book" {
  numbers = ["9", "305", "305.2", "305.2(A)", "305.2(B)", "305.9", "305.9.1", "305.10", "A101"]
  expect numbers.reversed().sorted_by(number => sort_key(number)) == numbers
  expect sort_key("Ord. 9") < sort_key("Ord. 010")
  expect sort_key("Ord. 10") < sort_key("Ord. 99999999999999999999999")
}

test "any name has a key" (name: Text) { expect sort_key(name).size <= name.size }

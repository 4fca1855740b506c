// The proofs would hold for other tables too. These published examples tie this one to Damm's.
test "the published examples" {
  expect check_digit([5, 7, 2]) == 4
  expect passes([5, 7, 2, 4]) and not passes([5, 7, 2, 7])
  expect passes([1, 1, 2, 9, 4, 6]) and not passes([1, 1, 2, 9, 4, 9])
}

test "the swap of 0 and 9, which the Luhn check misses, is caught" {
  last = check_digit([1, 0, 9])
  expect passes([1, 0, 9, last]) and not passes([1, 9, 0, last])
}

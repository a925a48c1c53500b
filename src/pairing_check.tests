import ./pairing { one_spot }

test "the best pairing passes, even if it leaves a demand unfilled" {
  expect check([one_spot([0]), one_spot([0, 1]), one_spot([1])], [0, 1])
}

test "a later demand may not take what an earlier one needs" {
  expect not check([one_spot([0]), one_spot([0])], [1])
}

test "a demand may not go unfilled while a chain of moves would fill it" {
  expect not check([one_spot([0])], [none])
  expect not check([one_spot([0, 1]), one_spot([0])], [0, none])
  expect not check([one_spot([0, 1]), one_spot([0]), one_spot([1])], [0, 2])
}

test "the check doesn't trust a trace that overlooks an unfilled demand" {
  expect not check_blocked([one_spot([0])], [none], [1])
}

test "a demand may not hold too many airings, or one that doesn't fit" {
  expect not check([one_spot([0, 1])], [0, 0])
  expect not check([one_spot([0])], [none, 0])
  expect not check([one_spot([0])], [0, 1])
}

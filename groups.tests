test "groups are numbered with no gaps, whichever lines gave them their labels" {
  expect number_groups([3, 1, 3, 3, 1, 5]) == ([0, 1, 0, 0, 1, 2], 3)
  expect number_groups([]) == ([], 0)
}

test "a group's members keep their order" {
  expect gather([0, 1, 0, 0, 1], 3) == ([[0, 2, 3], [1, 4], []], [0, 0, 1, 2, 1])
}

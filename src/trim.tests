test "the longest run may wrap around" {
  expect longest_run([0, none, 5, 5, none, 0, 0]) == Gap { color: 0, size: 3, end: 1 }
  expect longest_run([none, 0, 5, 5, none]) == Gap { color: 5, size: 2, end: 4 }
  expect longest_run([none, 0, none, 0]) == Gap { color: 0, size: 1, end: 0 }
  expect longest_run([none, none]) is none and longest_run([3]) is none
}

test "margins are equal, and leave a motif" {
  expect margins([0, 0, 0, none, 0, 0]) == Gap { color: 0, size: 4, end: 2 }
  expect margins([0, 0, 0, 0]) == Gap { color: 0, size: 2, end: 1 }
  expect margins([0, none, 1]) is none and margins([0, 0]) is none
}

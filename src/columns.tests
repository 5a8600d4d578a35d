fn ends(size: Size, spans: [(Size, Size)], height: Height) -> List<Size> {
  returns = spans.map(((from, to)) => Return { from, to, is_reversal: from == to + 1 })
  split(size, returns, height).map(column => column.end)
}

test "columns are filled from the first" {
  expect ends(7, [], 3) == [3, 6, 7]
  expect ends(2, [(1, 0)], 1) == [1, 2]
  expect ends(3, [], Int.max_value()) == [3]
}

test "a column ends early to keep a return whole" {
  expect ends(8, [(4, 3)], 4) == [3, 7, 8]
  expect ends(6, [(4, 2)], 4) == [2, 6]
}

test "a return is split if the column would be less than half full" {
  expect ends(6, [(4, 1)], 4) == [4, 6]
}

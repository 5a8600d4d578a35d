import ./symbols { Symbols }

fn textbook_levels(runs: [Run]) -> List<Size> { assign(runs, Symbols.textbook().levels) }

test "runs side by side share the first series" {
  expect textbook_levels([[2, 0], [5, 3]]) == [0, 0]
}

test "a run takes the series after the last one inside it" {
  expect textbook_levels([[4, 2], [5, 1], [8, 6], [9, 0], [12, 10]]) == [0, 1, 0, 2, 0]
}

test "a series that's too short is passed over" {
  expect textbook_levels([[9, 7], [10, 5, 3]]) == [0, 1]
  expect textbook_levels([[9, 7], [10, 5, 3, 1]]) == [0, 2]
  expect textbook_levels([[9, 7], [10, 5, 3, 1], [11, 0]]) == [0, 2, 3]
}

test "it fails when the series run out" {
  expect textbook_levels([[6, 4], [7, 3], [8, 2], [9, 1], [10, 0]]) fails NoSeries {
    run: 4,
    lowest: 4,
  }

  expect textbook_levels([[20, 18, 16, 14, 12, 10, 8, 6, 4, 2, 0]]) fails NoSeries {
    run: 0,
    lowest: 0,
  }
}

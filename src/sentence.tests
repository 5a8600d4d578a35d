fn three() -> List<Character> { ["青", "於", "藍"].map(glyph => Character { glyph }) }

test "a character is either read or silent" {
  expect Sentence(three(), [2, 0], [1]).marked_order == [2, 0]
  expect Sentence(three(), [], [0, 1, 2]).marked_order.is_empty()
}

test "an order that doesn't account for each character once is refused" {
  expect Sentence(three(), [2, 0], []) fails Mistake.left_out(1)
  expect Sentence(three(), [2, 0, 2], [1]) fails Mistake.no_second_reading(2)
  expect Sentence(three(), [2, 1, 0], [1]) fails Mistake.repeated(1)
  expect Sentence(three(), [3, 0], [1]) fails Mistake.out_of_range(3)
  expect Sentence(three(), [2, 1, 0], [7]) fails Mistake.out_of_range(7)
}

// Three characters, with a second reading for those at these positions.
fn twice(positions: [Size]) -> List<Character> {
  var characters = three()
  for at in positions { characters[at].kana.second_reading = "ず" }
  characters
}

test "the order for the marks leaves out the first readings" {
  expect Sentence(twice([0]), [0, 2, 1, 0], []).marked_order == [2, 1, 0]
  expect Sentence(twice([0, 1]), [0, 1, 2, 1, 0], []).marked_order == [2, 1, 0]
  expect Sentence(twice([1]), [1, 2, 1, 0], []).readings == [1, 2, 1, 0]
}

test "a character is named twice exactly when it has a second reading" {
  expect Sentence(twice([0]), [2, 1, 0], []) fails Mistake.not_named_twice(0)
  expect Sentence(twice([0]), [2, 1], []) fails Mistake.not_named_twice(0)
  expect Sentence(twice([0]), [0, 2, 0, 1, 0], []) fails Mistake.not_named_twice(0)
  expect Sentence(twice([0]), [0, 2, 1], [0]) fails Mistake.silent_with_kana(0)
  expect Sentence(twice([1]), [0, 1, 2, 1, 0], []) fails Mistake.no_second_reading(0)
}

test "a first reading has to come on the way down" {
  expect Sentence(twice([0]), [2, 0, 1, 0], []) fails Mistake.first_reading_misplaced(0)
  expect Sentence(twice([0]), [0, 0, 1, 2], []) fails Mistake.first_reading_misplaced(0)
  expect Sentence(twice([1]), [1, 0, 2, 1], []) fails Mistake.first_reading_misplaced(1)
  expect Sentence(twice([2]), [0, 2, 1, 2], []) fails Mistake.first_reading_misplaced(2)
}

fn three() -> List<Character> { ["青", "於", "藍"].map(glyph => Character { glyph }) }

test "a character is either read or silent" {
  expect Sentence(three(), [2, 0], [1]).order == [2, 0]
  expect Sentence(three(), [], [0, 1, 2]).order.is_empty()
}

test "an order that doesn't account for each character once is refused" {
  expect Sentence(three(), [2, 0], []) fails Mistake.left_out(1)
  expect Sentence(three(), [2, 0, 2], [1]) fails Mistake.repeated(2)
  expect Sentence(three(), [2, 1, 0], [1]) fails Mistake.repeated(1)
  expect Sentence(three(), [3, 0], [1]) fails Mistake.out_of_range(3)
  expect Sentence(three(), [2, 1, 0], [7]) fails Mistake.out_of_range(7)
}

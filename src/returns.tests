import ./samples { sample }

test "reading straight down needs no return" {
  expect find(sample("学而時習", [1, 3, 4])).is_empty()
}

test "only a return to the very next character up is a reversal" {
  expect find(sample("読書", [2, 1])) == [Return { from: 1, to: 0, is_reversal: true }]
  expect find(sample("青於藍", [3, 1])) == [Return { from: 2, to: 0, is_reversal: false }]
}

test "a compound word is returned to, and left, at its first character" {
  expect find(sample("不三省吾身", [4, 5, 2, 3, 1])) == [
    Return { from: 4, to: 1, word_size: 2, is_reversal: false },
    Return { from: 1, to: 0, is_reversal: false },
  ]
}

test "returns that would cross are refused" {
  expect find(sample("abcd", [3, 1, 4, 2])) fails Crossing { from: 2, to: 0, over: 1 }
  expect find(sample("abcd", [4, 1, 2, 3]))
    == [Return { from: 3, to: 0, word_size: 3, is_reversal: false }]
  expect find(sample("abcd", [4, 1, 3, 2])) fails Crossing { from: 3, to: 0, over: 2 }
}

test "a run goes on through long returns, and a reversal ends it" {
  expect runs(find(sample("abcde", [2, 4, 5, 3, 1]))) == [[4, 2, 0]]
  expect runs(find(sample("abcdef", [2, 5, 6, 4, 3, 1]))) == [[5, 3], [2, 0]]
  expect runs(find(sample("abcdef", [2, 3, 1, 5, 6, 4]))) == [[2, 0], [5, 3]]
}

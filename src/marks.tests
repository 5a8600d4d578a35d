const plain = Mark {}
const reversed = Mark { is_reversed: true }
const silent = Mark { is_silent: true }

fn numbered(level: Size, place: Size) -> Mark { Mark { numeral: Numeral { level, place } } }

test "unmarked characters are read from the top, without the silent ones" {
  expect follow([]).is_empty()
  expect follow([plain, silent, plain]) == [0, 2]
}

test "reversals chain, as in 不レ可レ忘" { expect follow([reversed, reversed, plain]) == [2, 1, 0] }

test "a long return passes over a silent character, as in 青二於藍一" {
  expect follow([numbered(0, 1), silent, numbered(0, 0)]) == [2, 0]
}

test "an outer series waits for an inner one, as in 不下為二児孫一買中美田上" {
  marks = [
    numbered(1, 2),
    numbered(0, 1),
    plain,
    numbered(0, 0),
    numbered(1, 1),
    plain,
    numbered(1, 0),
  ]

  expect follow(marks) == [2, 3, 1, 5, 6, 4, 0]
}

test "a reversal comes before its numeral, as in 従二心所一レ欲" {
  both = Mark { ..numbered(0, 0), is_reversed: true }
  expect follow([numbered(0, 1), plain, both, plain]) == [1, 3, 2, 0]
}

test "linked characters are read together, as in 三二-省吾身一" {
  head = Mark { ..numbered(0, 1), is_linked: true }
  expect follow([head, plain, plain, numbered(0, 0)]) == [2, 3, 0, 1]
}

test "a character that nothing leads back to isn't read" {
  expect follow([plain, reversed]) == [0]
  expect follow([reversed, silent, plain]) == [2]
  expect follow([numbered(0, 1), plain, numbered(1, 0)]) == [1, 2]
  expect follow([numbered(0, 1), numbered(1, 1), numbered(0, 0), numbered(1, 0)]) == [2, 3, 1]
}

import ./columns { Height }
import ./samples { sample, texts_of }
import ./symbols { Symbols }

// Returns each column's drawing.
fn guided(text: Str, order: [Int], height: Height) -> List<Text> {
  marked = marking.derive(sample(text, order), Symbols.textbook())
  split = columns.split(marked.marks.size, marked.returns, height)
  var drawings = split.map(column => {
    typeset.draw_column(marked, column, Symbols.textbook(), :beginner)
  })

  _ = add(marked, split, typeset.reach(marked.sentence.characters), edit drawings)
  drawings.map(drawing => drawing.body.xml())
}

test "each character has its place in the order, or a cross if it's silent" {
  expect guided("学而時習之", [1, 3, 5, 4], 3).map(body => texts_of("number", body))
    == ["1 × 2", "4 3"]
}

test "an arrow goes from a character up its lane to the one that's read next" {
  expect guided("読書", [2, 1], 10)[0].contains(`d="M25 83H35Q41 83 41 77V33Q41 27 35 27H30"`)
}

test "an arrow that's split has a part in each column, labeled at each break" {
  bodies = guided("abcde", [2, 3, 4, 5, 1], 2)
  expect bodies.map(body => body.count(`class="arrow"`)) == [1, 1, 1]
  expect bodies.map(body => texts_of("continued", body)) == ["5", "5 5", "5"]
}

test "a character that's read twice has both numbers, and a split arrow to it has the second" {
  bodies = guided("未知生", [1, 3, 2, 1], 1)
  expect bodies.map(body => texts_of("number", body)) == ["1 4", "3", "2"]
  expect bodies.map(body => texts_of("continued", body)) == ["4", "3 4", "3"]
}

import ./samples { Move, nested_sentence, sample }

fn lanes_of(text: Str, order: [Int]) -> List<Size> {
  assign(returns.find(sample(text, order)), text.char_count())
}

test "arrows that follow on from each other share a lane" {
  expect lanes_of("不入虎穴", [3, 4, 2, 1]) == [0, 0]
}

test "an arrow goes outside only those that it passes" {
  expect lanes_of("不為児孫買美田", [3, 4, 2, 6, 7, 5, 1]) == [0, 0, 1]
}

// An arrow reaches out from the text to its lane at both ends, so it would cut any arrow in the
// same or a nearer lane that passes one of those ends.
test "no arrow crosses another" (moves: List<Move>) {
  sentence = nested_sentence(moves)
  arrows = returns.find(sentence)
  lanes = assign(arrows, sentence.characters.size)
  for i, arrow in arrows {
    for j, other in arrows {
      if other.to < arrow.from < other.from or other.to < arrow.to < other.from {
        expect lanes[j] > lanes[i]
      }
    }
  }
}

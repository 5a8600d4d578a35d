// Decides where a sentence's punctuation comes in its written-out reading.
import ./sentence { Character, Sentence }

// A punctuation mark, and how many of the sentence's characters are above it.
pub data Punctuation { text: Text, above: Size }

// Lists the marks from the top.
pub fn list(characters: [Character]) -> List<Punctuation> {
  var marks = List<Punctuation>()
  for at, character in characters {
    for text in character.before { marks.push(Punctuation { text, above: at }) }
    for text in character.after { marks.push(Punctuation { text, above: at + 1 }) }
  }

  marks
}

// Returns, for each of the marks, how many readings come before it.
pub fn place(marks: [Punctuation], sentence: Sentence) -> List<Size> {
  var steps = List<Size>(), step = 0
  for mark in marks {
    while step < sentence.readings.size and sentence.readings[step] < mark.above { step += 1 }
    steps.push(step)
  }

  steps
}

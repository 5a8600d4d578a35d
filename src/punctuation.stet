// Decides where a sentence's punctuation comes in its written-out reading.
import ./characters { is_closing, is_opening }
import ./sentence { Character, Sentence }

// A punctuation mark, and how many of the sentence's characters are above it.
pub data Punctuation { text: Text, above: Size }

// All the punctuation, as it comes in the text.
pub spec fn in_text(characters: [Character]) -> [Text] {
  characters.flat_map(character => character.before + character.after)
}

pub fn list(characters: [Character]) -> List<Punctuation> {
  claim result.map(mark => mark.text) == in_text(characters)

  var marks = List<Punctuation>()
  for at, character in characters {
    marks.append(character.before.map(text => Punctuation { text, above: at }))
    marks.append(character.after.map(text => Punctuation { text, above: at + 1 }))
  }

  marks
}

// Returns, for each of the marks, how many readings come before it.
pub fn place(marks: [Punctuation], sentence: Sentence) -> List<Size> {
  claim result.size == marks.size and every step in result { step <= sentence.readings.size }

  var steps = before_lower_readings(marks, sentence.readings)
  for index, end in pair_ends(marks, sentence) {
    if end is some(step) { steps[index] = min(steps[index], step) }
  }

  // A bracket that comes sooner takes along whatever is still due before it.
  for index in reverse 1..steps.size { steps[index - 1] = min(steps[index - 1], steps[index]) }
  steps
}

// For each mark, the step at which a character below it is first read, or else the end.
fn before_lower_readings(marks: [Punctuation], readings: [Size]) -> List<Size> {
  var steps = List<Size>(), step = 0
  for mark in marks {
    while step < readings.size and readings[step] < mark.above { step += 1 }
    steps.push(step)
  }

  steps
}

// For each mark that closes a pair with something read inside, the step after the last such
// reading.
fn pair_ends(marks: [Punctuation], sentence: Sentence) -> List<Size?> {
  var ends = List<Size?>.filled(marks.size, none)
  var finished = List.filled(sentence.characters.size, Size(0))  // It stays 0 if it's silent.
  for step, at in sentence.readings { finished[at] = step + 1 }

  // For each pair that's still open, when all that has been passed inside it is finished.
  var open = List<Size>(), passed = 0
  for index, mark in marks {
    if edit open.last() is some(inside) {
      for at in passed..mark.above { inside = max(inside, finished[at]) }
    }

    passed = mark.above
    if is_opening(mark.text) {
      open.push(0)
    } else if is_closing(mark.text) and open.pop() is some(inside) and inside > 0 {
      ends[index] = inside
      if edit open.last() is some(outer) { outer = max(outer, inside) }
    }
  }

  ends
}

// Decides where a sentence's punctuation comes in its written-out reading.
import ./characters { is_closing, is_opening }
import ./sentence { Character, Sentence }

// A punctuation mark, and how many of the sentence's characters are above it.
pub data Punctuation { text: Text, above: Size }

// All the punctuation, as it comes in the text.
pub spec fn in_text(characters: [Character]) -> [Text] {
  characters.flat_map(character => character.before + character.after)
}

pub fn list(characters: [Character]) -> List<Punctuation> {
  claim result.map(mark => mark.text) == in_text(characters)

  var marks = List<Punctuation>()
  for at, character in characters {
    marks.append(character.before.map(text => Punctuation { text, above: at }))
    marks.append(character.after.map(text => Punctuation { text, above: at + 1 }))
  }

  marks
}

// Returns, for each of the marks, how many readings come before it.
pub fn place(marks: [Punctuation], sentence: Sentence) -> List<Size> {
  claim result.size == marks.size and every step in result { step <= sentence.readings.size }

  paired = pairs(marks, sentence)
  var steps = before_lower_readings(marks, sentence.readings)
  for pair in paired {
    steps[pair.closing] = min(steps[pair.closing], pair.inside.end)
  }

  // A bracket that comes sooner takes along whatever is still due before it.
  for index in reverse 1..steps.size { steps[index - 1] = min(steps[index - 1], steps[index]) }

  for pair in paired {
    steps[pair.opening] = max(steps[pair.opening], pair.inside.start)
    steps[pair.closing] = max(steps[pair.closing], pair.inside.end)
  }

  // A bracket that waits holds back all that follows it, even a bracket that came sooner.
  for index in 1..steps.size { steps[index] = max(steps[index], steps[index - 1]) }
  steps
}

// For each mark, the step at which a character below it is first read, or else the end.
fn before_lower_readings(marks: [Punctuation], readings: [Size]) -> List<Size> {
  var steps = List<Size>(), step = 0
  for mark in marks {
    while step < readings.size and readings[step] < mark.above { step += 1 }
    steps.push(step)
  }

  steps
}

// The step of the first of some readings, and the step after the last.
data Span { start: Size, end: Size }

fn join(a: Span?, b: Span?) -> Span? {
  some(first) = a else return b
  some(second) = b else return a
  Span { start: min(first.start, second.start), end: max(first.end, second.end) }
}

// Two brackets, by their indexes among the marks, and when the characters between them are read.
data Pair { opening: Size, closing: Size, inside: Span }

// A pair that isn't closed yet. `inside` covers what has been passed in it so far.
data OpenPair { opening: Size, inside: Span? = none }

// Leaves out the pairs that have nothing read inside.
fn pairs(marks: [Punctuation], sentence: Sentence) -> List<Pair> {
  var spans = List<Span?>.filled(sentence.characters.size, none)  // It stays none if it's silent.
  for step, at in sentence.readings {
    spans[at] = join(spans[at], Span { start: step, end: step + 1 })
  }

  var paired = List<Pair>(), open = List<OpenPair>(), passed = 0
  for index, mark in marks {
    if edit open.last() is some(pair) {
      for at in passed..mark.above { pair.inside = join(pair.inside, spans[at]) }
    }

    passed = mark.above
    if is_opening(mark.text) {
      open.push(OpenPair { opening: index })
    } else if is_closing(mark.text) and open.pop() is some(pair) and pair.inside is some(inside) {
      paired.push(Pair { opening: pair.opening, closing: index, inside })
      if edit open.last() is some(outer) { outer.inside = join(outer.inside, inside) }
    }
  }

  paired
}

// Decides where a sentence's punctuation comes in its written-out reading.
import ./characters { is_closing, is_opening }
import ./sentence { Character, Sentence }

// One sign of punctuation, and how many of the sentence's characters are above it.
pub data Sign { text: Text, above: Size }

// All the punctuation, as it comes in the text.
pub spec fn in_text(characters: [Character]) -> [Text] {
  characters.flat_map(character => character.before + character.after)
}

// Whether the signs go down a text of this many characters.
pub spec fn run_down(signs: [Sign], size: Int) -> Bool {
  (every sign in signs { sign.above <= size }) and every later in 0..signs.size {
    every earlier in 0..later { signs[earlier].above <= signs[later].above }
  }
}

pub fn list(characters: [Character]) -> List<Sign> {
  claim result.map(sign => sign.text) == in_text(characters)
  claim run_down(result, characters.size)

  var signs = List<Sign>()
  for at, character in characters {
    invariant run_down(signs, at)

    signs.append(character.before.map(text => Sign { text, above: at }))
    signs.append(character.after.map(text => Sign { text, above: at + 1 }))
  }

  signs
}

// Returns, for each of the signs, how many readings come before it.
pub fn place(signs: [Sign], sentence: Sentence) -> List<Size> {
  proved require run_down(signs, sentence.characters.size)
  claim result.size == signs.size and every step in result { step <= sentence.readings.size }
  claim every index in 1..result.size { result[index - 1] <= result[index] }

  // No pair opens before the first reading inside it, or closes before the last.
  claim every pair in pairs(signs, sentence) {
    is_pair_in(pair, signs, sentence.readings)
      and result[pair.opening] >= pair.inside.start
      and result[pair.closing] >= pair.inside.end
  }

  paired = pairs(signs, sentence)
  var steps = before_lower_readings(signs, sentence.readings)
  for pair in paired {
    steps[pair.closing] = min(steps[pair.closing], pair.inside.end)
  }

  // A bracket that comes sooner takes along whatever is still due before it.
  for index in reverse 1..steps.size { steps[index - 1] = min(steps[index - 1], steps[index]) }

  for pair in paired {
    steps[pair.opening] = max(steps[pair.opening], pair.inside.start)
    steps[pair.closing] = max(steps[pair.closing], pair.inside.end)
  }

  // A bracket that waits holds back all that follows it, even a bracket that came sooner.
  for index in 1..steps.size { steps[index] = max(steps[index], steps[index - 1]) }
  steps
}

// For each sign, the step at which a character below it is first read, or else the end.
fn before_lower_readings(signs: [Sign], readings: [Size]) -> List<Size> {
  claim result.size == signs.size and every step in result { step <= readings.size }

  var steps = List<Size>(), step = 0
  for sign in signs {
    while step < readings.size and readings[step] < sign.above { step += 1 }
    steps.push(step)
  }

  steps
}

// The step of the first of some readings, and the step after the last.
data Span { start: Size, end: Size }

// Whether it's the span of the readings of the characters in `from..to`, or none if there are none.
spec fn is_span_of(span: Span?, readings: [Size], from: Int, to: Int) -> Bool {
  some(found) = span else return every at in readings { not (from <= at < to) }
  found.start < found.end <= readings.size
    and from <= readings[found.start] < to
    and from <= readings[found.end - 1] < to
    and every step, at in readings {
      if from <= at < to { found.start <= step < found.end }
    }
}

fn join(a: Span?, b: Span?) -> Span? {
  some(first) = a else return b
  some(second) = b else return a
  Span { start: min(first.start, second.start), end: max(first.end, second.end) }
}

// Two brackets, by their indexes among the signs, and when the characters between them are read.
data Pair { opening: Size, closing: Size, inside: Span }

spec fn is_pair_in(pair: Pair, signs: [Sign], readings: [Size]) -> Bool {
  pair.opening < pair.closing < signs.size
    and is_span_of(pair.inside, readings, signs[pair.opening].above, signs[pair.closing].above)
}

// A pair that isn't closed yet. `inside` covers what has been passed in it so far.
data OpenPair { opening: Size, inside: Span? = none }

// Each open pair covers the characters down to the next one, and the last those down to `passed`.
spec fn reach_down_to(passed: Int, open: [OpenPair], signs: [Sign], readings: [Size]) -> Bool {
  pair = open.last() else return true
  pair.opening < signs.size
    and signs[pair.opening].above <= passed
    and is_span_of(pair.inside, readings, signs[pair.opening].above, passed)
    and reach_down_to(signs[pair.opening].above, open[..open.size - 1], signs, readings)
}

// Leaves out the pairs that have nothing read inside.
fn pairs(signs: [Sign], sentence: Sentence) -> List<Pair> {
  proved require run_down(signs, sentence.characters.size)
  claim every pair in result { is_pair_in(pair, signs, sentence.readings) }

  spans = character_spans(sentence)
  var paired = List<Pair>(), open = List<OpenPair>(), passed = 0
  for index, sign in signs {
    invariant passed == if index == 0 { 0 } else { signs[index - 1].above }
    invariant reach_down_to(passed, open, signs, sentence.readings)

    if edit open.last() is some(pair) {
      for at in passed..sign.above {
        invariant is_span_of(pair.inside, sentence.readings, signs[pair.opening].above, at)

        pair.inside = join(pair.inside, spans[at])
      }
    }

    passed = sign.above
    prove reach_down_to(passed, open, signs, sentence.readings)
    if is_opening(sign.text) {
      open.push(OpenPair { opening: index })
    } else if is_closing(sign.text) and open.pop() is some(pair) and pair.inside is some(inside) {
      paired.push(Pair { opening: pair.opening, closing: index, inside })
      if edit open.last() is some(outer) { outer.inside = join(outer.inside, inside) }
    }
  }

  paired
}

// For each character, when it's read, or none if it's silent.
fn character_spans(sentence: Sentence) -> List<Span?> {
  claim result.size == sentence.characters.size
  claim every at, span in result { is_span_of(span, sentence.readings, at, at + 1) }

  var spans = List<Span?>.filled(sentence.characters.size, none)
  for step, at in sentence.readings {
    invariant every other, span in spans {
      is_span_of(span, sentence.readings[..step], other, other + 1)
    }

    spans[at] = join(spans[at], Span { start: step, end: step + 1 })
  }

  spans
}

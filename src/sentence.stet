// A sentence with its reading order. Positions count its characters from 0, without punctuation.
import ./kana { Kana }
import ./order_terms { has_no_repeats, reached_by, step_of }

part proofs/sentence

// A character, with its kana and the punctuation that stays beside it when a column ends.
pub data Character {
  glyph: Text,
  before: List<Text> = [],
  after: List<Text> = [],
  kana: Kana = Kana {},
}

pub fn Character.is_read_twice(self) -> Bool { not @kana.second_reading.is_empty() }

pub type Sentence {
  pub readonly characters: List<Character>,

  // The order: line, which has a character twice if it's read twice.
  pub readonly readings: List<Size>,

  // What the marks and arrows have to give. It leaves out the first of a character's two readings,
  // which needs no mark.
  pub readonly marked_order: List<Size>,
  pub readonly silent: List<Size>,
}
  claim with_first_readings(@characters, @marked_order) == @readings

  // The rule for the order: line. Without it, a character could have a second reading and be read
  // only once, or be silent and have kana.
  claim names_each(@characters, @readings, @silent)

  // The rule for the marks. The two above would let both of a character's readings be in
  // `marked_order`, though marks can only have it read once.
  claim accounts_for(@characters.size, @marked_order, @silent)

// Each of these holds the position that's at fault.
pub type Mistake =
  | out_of_range(Size)
  | repeated(Size)
  | left_out(Size)
  | silent_with_kana(Size)
  | no_second_reading(Size)
  | not_named_twice(Size)
  | first_reading_misplaced(Size)

// Every character is in the marked order once, or else silent once, and nothing else is in either.
pub spec fn accounts_for(size: Int, marked_order: [Size], silent: [Size]) -> Bool {
  (every at in marked_order { at < size })
    and (every at in silent { at < size })
    and every at in 0..size { times(marked_order, at) + times(silent, at) == 1 }
}

spec fn have_no_kana(characters: [Character], silent: [Size]) -> Bool {
  every at in silent { at < characters.size and characters[at].kana.is_empty() }
}

spec fn times(positions: [Size], at: Int) -> Int { positions.count(other => other == at) }

// What a pupil reads who goes through an order, and on the way down to each of its characters gives
// a first reading to any that they pass with a second one printed beside it.
pub spec fn with_first_readings(characters: [Character], marked_order: [Size]) -> [Int] {
  last = marked_order.last() else return []
  earlier = marked_order[..marked_order.size - 1]
  passed = read_twice_in(characters, reached_by(earlier, earlier.size), last)
  with_first_readings(characters, earlier) + passed + [last]
}

spec fn read_twice_in(characters: [Character], start: Int, end: Int) -> [Int] {
  decreases max(end - start, 0)

  if end <= start { return [] }
  above = read_twice_in(characters, start, end - 1)
  if characters.get(end - 1)?.is_read_twice() == true { above + [end - 1] } else { above }
}

// Each character is read once, or twice if it has a second reading, or else is declared silent.
spec fn names_each(characters: [Character], readings: [Size], silent: [Size]) -> Bool {
  (every at in readings { at < characters.size })
    and have_no_kana(characters, silent)
    and every at, character in characters {
      times(readings, at) + times(silent, at) == if character.is_read_twice() { 2 } else { 1 }
    }
}

// Whether the character that's read at this step is read again later.
spec fn is_first_reading(readings: [Size], step: Int) -> Bool {
  require 0 <= step < readings.size

  any later in step + 1..readings.size { readings[later] == readings[step] }
}

// Whether all that's read earlier is above this step's character, and the next thing is below it.
spec fn is_on_the_way_down(readings: [Size], step: Int) -> Bool {
  0 <= step < readings.size - 1
    and readings[step] < readings[step + 1]
    and every earlier in 0..step { readings[earlier] < readings[step] }
}

spec fn has_first_readings_in_place(readings: [Size]) -> Bool {
  every step in 0..readings.size {
    if is_first_reading(readings, step) { is_on_the_way_down(readings, step) }
  }
}

pub fn Sentence.new(characters: [Character], readings: [Size], silent: [Size]) -> Sentence {
  claim succeeds
    == (names_each(characters, readings, silent) and has_first_readings_in_place(readings))
  claim if succeeds {
    result.characters == characters and result.readings == readings and result.silent == silent
  }

  check_mentions(characters, readings, silent)
  marked_order = without_first_readings(characters, readings)
  Sentence { characters, readings, marked_order, silent }
}

// Leaves off the kana that a pupil is to supply. Second readings stay, since no mark says that a
// character is read twice, and a pupil would miss its first reading.
pub fn Sentence.as_exercise(self) -> Sentence {
  claim result.readings == @readings and result.silent == @silent
  claim result.characters.size == @characters.size and every at, character in result.characters {
    character == Character { ..@characters[at], kana: character.kana }
      and character.kana.furigana.is_empty()
      and character.kana.okurigana.is_empty()
      and character.kana.second_reading == @characters[at].kana.second_reading
  }

  characters = @characters.map(character => {
    Character { ..character, kana: Kana { second_reading: character.kana.second_reading } }
  })

  Sentence { ..self, characters }
}

fn check_mentions(characters: [Character], readings: [Size], silent: [Size]) {
  claim succeeds == names_each(characters, readings, silent)

  var mentions = List.filled(characters.size, 0)
  count_mentions(edit mentions, readings)
  count_mentions(edit mentions, silent)
  if silent.first_where(at => not characters[at].kana.is_empty()) is some(at) {
    fail Mistake.silent_with_kana(at)
  }

  for at, character in characters {
    if character.is_read_twice() {
      if mentions[at] != 2 { fail Mistake.not_named_twice(at) }
    } else if mentions[at] > 1 {
      fail if silent.has(at) { Mistake.repeated(at) } else { Mistake.no_second_reading(at) }
    }
  }

  if mentions.find_where(count => count < 1) is some(at) { fail Mistake.left_out(at) }
}

fn without_first_readings(characters: [Character], readings: [Size]) -> List<Size> {
  proved require suit_kana(characters, readings)
  claim succeeds == has_first_readings_in_place(readings)
  claim if succeeds { with_first_readings(characters, result) == readings }
  claim if succeeds {
    (every at in result { at < characters.size })
      and every at in 0..characters.size { times(result, at) == min(times(readings, at), 1) }
  }

  var marked_order = List<Size>(), is_begun = List.filled(characters.size, false), reached = 0
  for step, at in readings {
    invariant reached == reached_by(readings, step)
    invariant has_counted(characters, readings[..step], is_begun, marked_order)
    invariant is_in_place_so_far(characters, marked_order, readings, step)

    proof takes_step(characters, marked_order, readings, step)
    if not characters[at].is_read_twice() or is_begun[at] {
      marked_order.push(at)
    } else if at < reached or readings[step + 1] <= at {
      fail Mistake.first_reading_misplaced(at)
    }

    is_begun[at] = true
    reached = max(reached, at + 1)
  }

  marked_order
}

fn count_mentions(edit mentions: List<Int>, positions: [Size]) {
  claim mentions.size == (old mentions).size
  claim succeeds == every at in positions { at < mentions.size }
  claim if succeeds {
    every at in 0..mentions.size { mentions[at] == (old mentions)[at] + times(positions, at) }
  }

  for position in positions {
    if position >= mentions.size { fail Mistake.out_of_range(position) }
    mentions[position] += 1
  }
}

pub fn Mistake.explain(self, characters: [Character]) -> Text {
  match self {
    :out_of_range(at) => "there's no character {at + 1}"
    :repeated(at) => "{name(characters, at)} is named more than once in order: and silent:"
    :left_out(at) => "{name(characters, at)} is neither read nor silent"
    :silent_with_kana(at) => "{name(characters, at)} is silent, so it can't have kana"
    :no_second_reading(at) =>
      "{name(characters, at)} is named more than once in order:, but has no second reading in kana:"
    :not_named_twice(at) =>
      "{name(characters, at)} has a second reading in kana:, so order: has to name it just twice"
    :first_reading_misplaced(at) => "{name(characters, at)} has to have its first reading on the way down: after only characters above it, and straight before one below it"
  }
}

// Names a character for the editor, who counts from 1.
pub fn name(characters: [Character], at: Size) -> Text { "{characters[at].glyph} ({at + 1})" }

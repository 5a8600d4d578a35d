// Lemmas for the claims in sentence.stet.
part of sentence

// Restates `accounts_for` in the terms of order_terms.stet: each character has just one step in the
// marked order, unless it's silent and has none.
pub proof fn has_steps(sentence: Sentence) {
  claim has_no_repeats(sentence.marked_order)
  claim every at in 0..sentence.characters.size {
    sentence.silent.has(at) == (step_of(sentence.marked_order, at) < 0)
  }

  prove every step, at in sentence.marked_order { step_of(sentence.marked_order, at) == step } by {
    first = step_of(sentence.marked_order, at)
    if first < step { counts_both(sentence.marked_order, first, step) }
  }
}

proof fn counts_both(positions: [Size], first: Int, second: Int) {
  require 0 <= first < second < positions.size, positions[first] == positions[second]
  claim times(positions, positions[first]) >= 2
}

// Whether the readings name each character as often as its kana allow.
spec fn suit_kana(characters: [Character], readings: [Size]) -> Bool {
  (every at in readings { at < characters.size }) and every at, character in characters {
    if character.is_read_twice() { times(readings, at) == 2 } else { times(readings, at) <= 1 }
  }
}

// Which readings are first readings can be told from what has been read so far.
proof fn is_first_if_new(characters: [Character], readings: [Size], step: Int) {
  spec at = readings[step]

  require suit_kana(characters, readings), 0 <= step < readings.size

  claim is_first_reading(readings, step)
    == (characters[at].is_read_twice() and times(readings[..step], at) == 0)

  prove readings == readings[..step] + [at] + readings[step + 1..]
}

// Whether `marked_order` gives the readings before this step, but for any first readings that have
// been passed on the way down to its next character.
spec fn gives_readings(
  characters: [Character],
  marked_order: [Size],
  readings: [Size],
  step: Int,
) -> Bool {
  require 0 <= step <= readings.size

  (start, end) = (reached_by(marked_order, marked_order.size), reached_by(readings, step))
  with_first_readings(characters, marked_order) + read_twice_in(characters, start, end)
      == readings[..step]
    and (start == end or (start < end and step < readings.size and end <= readings[step]))
}

// Whether `is_begun` says which characters are in `done`, and `marked_order` has all those readings
// but the first ones.
spec fn has_counted(
  characters: [Character],
  done: [Size],
  is_begun: [Bool],
  marked_order: [Size],
) -> Bool {
  is_begun.size == characters.size and every at, character in characters {
    is_begun[at] == (times(done, at) > 0)
      and times(marked_order, at)
        == times(done, at) - Int(is_begun[at] and character.is_read_twice())
  }
}

// Whether each first reading before this step was on the way down. If the rest are too, a pupil who
// has followed `marked_order` so far has read just what the editor has.
spec fn is_in_place_so_far(
  characters: [Character],
  marked_order: [Size],
  readings: [Size],
  step: Int,
) -> Bool {
  require 0 <= step <= readings.size

  (every done in 0..step {
    if is_first_reading(readings, done) { is_on_the_way_down(readings, done) }
  })
    and (not has_first_readings_in_place(readings)
      or gives_readings(characters, marked_order, readings, step))
}

// Each turn of the loop in `without_first_readings` keeps `is_in_place_so_far` true.
proof fn takes_step(characters: [Character], marked_order: [Size], readings: [Size], step: Int) {
  require suit_kana(characters, readings), 0 <= step < readings.size
  require is_in_place_so_far(characters, marked_order, readings, step)
  claim if not is_first_reading(readings, step) {
    is_in_place_so_far(characters, marked_order + [readings[step]], readings, step + 1)
  } else if is_on_the_way_down(readings, step) {
    is_in_place_so_far(characters, marked_order, readings, step + 1)
  }

  if has_first_readings_in_place(readings) { goes_on(characters, marked_order, readings, step) }
}

proof fn goes_on(characters: [Character], marked_order: [Size], readings: [Size], step: Int) {
  require suit_kana(characters, readings), has_first_readings_in_place(readings)
  require 0 <= step < readings.size, gives_readings(characters, marked_order, readings, step)
  claim if is_first_reading(readings, step) {
    gives_readings(characters, marked_order, readings, step + 1)
  } else {
    gives_readings(characters, marked_order + [readings[step]], readings, step + 1)
  }

  at = readings[step]
  (start, end) = (reached_by(marked_order, marked_order.size), reached_by(readings, step))
  if end <= at { passes_none(characters, readings, step, start, at) }
}

// The readings never go down past a character that's read twice without reading it.
proof fn passes_none(characters: [Character], readings: [Size], step: Int, start: Int, end: Int) {
  require suit_kana(characters, readings), has_first_readings_in_place(readings)
  require 0 <= step < readings.size, start <= reached_by(readings, step) <= end <= readings[step]
  decreases end
  claim read_twice_in(characters, start, end)
    == read_twice_in(characters, start, reached_by(readings, step))

  if reached_by(readings, step) < end {
    passes_none(characters, readings, step, start, end - 1)
    if characters[end - 1].is_read_twice() {
      first = readings.find_where(at => at == end - 1) else -1
      prove first > step
      is_first_if_new(characters, readings, first)
      prove is_first_reading(readings, first)
    }
  }
}

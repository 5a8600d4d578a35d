// Lemmas for the claims in sentence.stet.
part of sentence

// Whether the readings name each character as often as its kana allow.
spec fn suit_kana(characters: [Character], readings: [Size]) -> Bool {
  (every at in readings { at < characters.size }) and every at, character in characters {
    if character.is_read_twice() { times(readings, at) == 2 } else { times(readings, at) <= 1 }
  }
}

// Which readings are first readings can be told from what has been read so far.
proof fn is_first_if_new(characters: [Character], readings: [Size], step: Int) {
  spec at = readings[step]

  require suit_kana(characters, readings), 0 <= step < readings.size

  claim is_first_reading(readings, step)
    == (characters[at].is_read_twice() and times(readings[..step], at) == 0)

  prove readings == readings[..step] + [at] + readings[step + 1..]
}

// Whether `marked_order` gives the readings before this step, but for any first readings that have
// been passed on the way down to its next character.
spec fn gives_readings(
  characters: [Character],
  marked_order: [Size],
  readings: [Size],
  step: Int,
) -> Bool {
  require 0 <= step <= readings.size

  (start, end) = (reached_by(marked_order, marked_order.size), reached_by(readings, step))
  with_first_readings(characters, marked_order) + read_twice_in(characters, start, end)
      == readings[..step]
    and (start == end or (start < end and step < readings.size and end <= readings[step]))
}

proof fn goes_on(characters: [Character], marked_order: [Size], readings: [Size], step: Int) {
  require suit_kana(characters, readings), has_first_readings_in_place(readings)
  require 0 <= step < readings.size, gives_readings(characters, marked_order, readings, step)
  claim if is_first_reading(readings, step) {
    gives_readings(characters, marked_order, readings, step + 1)
  } else {
    gives_readings(characters, marked_order + [readings[step]], readings, step + 1)
  }

  at = readings[step]
  (start, end) = (reached_by(marked_order, marked_order.size), reached_by(readings, step))
  if end <= at { passes_none(characters, readings, step, start, at) }
}

// The readings never go down past a character that's read twice without reading it.
proof fn passes_none(characters: [Character], readings: [Size], step: Int, start: Int, end: Int) {
  require suit_kana(characters, readings), has_first_readings_in_place(readings)
  require 0 <= step < readings.size, start <= reached_by(readings, step) <= end <= readings[step]
  decreases end
  claim read_twice_in(characters, start, end)
    == read_twice_in(characters, start, reached_by(readings, step))

  if reached_by(readings, step) < end {
    passes_none(characters, readings, step, start, end - 1)
    if characters[end - 1].is_read_twice() {
      first = readings.find_where(at => at == end - 1) else -1
      prove first > step
      is_first_if_new(characters, readings, first)
      prove is_first_reading(readings, first)
    }
  }
}

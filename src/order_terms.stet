// Terms for claims about a sentence's `marked_order`. A step is an index into that order, and all
// else is a position in the text. None of this is built into the program.

// The step at which a character is read, or -1 if it never is.
pub spec fn step_of(order: [Size], at: Int) -> Int {
  opaque

  claim if result < 0 {
    result == -1 and every other in order { other != at }
  }

  claim if result >= 0 { result < order.size and order[result] == at }

  order.find_where(other => other == at) else -1
}

pub spec fn has_no_repeats(order: [Size]) -> Bool {
  every step, at in order { step_of(order, at) == step }
}

// Whether no two returns cross: a reader who has gone back over something that's still unread
// carries straight on to the next character, as part of the same word.
pub spec fn nests(order: [Size]) -> Bool {
  opaque

  every c in 0..order.size {
    every b in 0..c {
      every a in 0..b {
        if order[b] < order[c] < order[a] { order[b + 1] == order[b] + 1 }
      }
    }
  }
}

// How far down the text the reader has been before this step: the position after the lowest read.
pub spec fn reached_by(order: [Size], step: Int) -> Int {
  require 0 <= step <= order.size
  claim result >= 0 and every earlier in 0..step { order[earlier] < result }
  claim result == 0 or any earlier in 0..step { order[earlier] == result - 1 }

  if step == 0 { 0 } else { max(reached_by(order, step - 1), order[step - 1] + 1) }
}

// Whether a character is read after one that's below it.
pub spec fn is_late(order: [Size], at: Int) -> Bool {
  step_of(order, at) >= 0 and at < reached_by(order, step_of(order, at))
}

// Whether a late character is read straight after the one above it, and so is in the same word.
pub spec fn is_joined(order: [Size], at: Int) -> Bool {
  is_late(order, at)
    and step_of(order, at - 1) >= 0
    and step_of(order, at) == step_of(order, at - 1) + 1
}

pub spec fn starts_word(order: [Size], at: Int) -> Bool {
  step_of(order, at) >= 0 and not is_joined(order, at)
}

// Whether a return leads to this character.
pub spec fn is_target(order: [Size], at: Int) -> Bool {
  is_late(order, at) and not is_joined(order, at)
}

// The first character of the word that this one is in.
pub spec fn word_of(order: [Size], at: Int) -> Int {
  decreases max(at, 0)
  claim result <= at and not is_joined(order, result)
  claim step_of(order, at) - step_of(order, result) == at - result
  claim result == at or is_late(order, result)

  if is_joined(order, at) { word_of(order, at - 1) } else { at }
}

// The character that's read just before this one, or -1.
pub spec fn previous(order: [Size], at: Int) -> Int { order.get(step_of(order, at) - 1) else -1 }

// The word from which the reader comes to this character.
pub spec fn source_of(order: [Size], at: Int) -> Int { word_of(order, previous(order, at)) }

// A return that passes a character that's still unread is a crossing.
pub proof fn crossing_does_not_nest(order: [Size], step: Int, over: Int) {
  require 0 <= step < order.size, step_of(order, over) > step
  require order[step] < over < reached_by(order, step)
  require order[step + 1] != order[step] + 1
  claim not nests(order)
}

// Whether the reader has already read all that they've passed below this step's character.
pub spec fn leaves_none_behind(order: [Size], step: Int) -> Bool {
  require 0 <= step < order.size

  order.get(step + 1) == order[step] + 1
    or every at in order[step] + 1..reached_by(order, step) { step_of(order, at) < step }
}

pub proof fn nests_by_steps(order: [Size]) {
  require has_no_repeats(order)
  require every step in 0..order.size { leaves_none_behind(order, step) }
  claim nests(order)
}

// A late character is read only once all the words that were skipped below it have been.
pub proof fn nearest_comes_first(order: [Size], at: Int, below: Int) {
  require has_no_repeats(order), nests(order), is_late(order, at), starts_word(order, below)
  require at < below < reached_by(order, step_of(order, at))
  decreases below - at
  claim step_of(order, below) < step_of(order, at)

  step = step_of(order, at)
  if step_of(order, below) > step {
    if order[step + 1] == at + 1 {
      nearest_comes_first(order, at + 1, below)
    } else {
      // The word ends here with `below` unread, which is a crossing.
      crossing_does_not_nest(order, step, below)
    }
  }
}

// No word starts inside another.
pub proof fn word_is_whole(order: [Size], at: Int, start: Int) {
  require has_no_repeats(order),
    starts_word(order, start),
    step_of(order, start) <= step_of(order, at)
  decreases max(at, 0)
  claim step_of(order, start) <= step_of(order, word_of(order, at))

  if is_joined(order, at) { word_is_whole(order, at - 1, start) }
}

// A return comes from the word that was read last, which is further down.
pub proof fn source_is_below(order: [Size], at: Int) {
  spec source = source_of(order, at)

  require has_no_repeats(order), nests(order), is_target(order, at)

  claim starts_word(order, source) and step_of(order, source) < step_of(order, at)
  claim at < source <= previous(order, at) < reached_by(order, step_of(order, at))

  step = step_of(order, at)
  prove step >= 1
    and previous(order, at) == order[step - 1]
    and step_of(order, order[step - 1]) == step - 1
  if source < at {
    prove is_late(order, source)
    nearest_comes_first(order, source, at)
  }
}

// No word is read between a return's two ends.
pub proof fn source_is_latest(order: [Size], at: Int, start: Int) {
  require has_no_repeats(order),
    starts_word(order, start),
    step_of(order, start) < step_of(order, at)
  claim step_of(order, start) <= step_of(order, source_of(order, at))

  word_is_whole(order, order[step_of(order, at) - 1], start)
}

// Characters that are read straight on from a late one are in its word.
pub proof fn reads_word(order: [Size], step: Int, size: Int) {
  require has_no_repeats(order), 0 <= step, size >= 1, step + size <= order.size
  require order[step] < reached_by(order, step), not is_joined(order, order[step])
  require every i in step..step + size { order[i] == order[step] + i - step }
  claim order[step] + size < reached_by(order, step)
  claim every i in step..=step + size { reached_by(order, i) == reached_by(order, step) }
  claim every at in order[step]..order[step] + size {
    step_of(order, at) == step + at - order[step]
  }

  claim every at in order[step] + 1..order[step] + size { is_joined(order, at) }
  claim word_of(order, order[step] + size - 1) == order[step]

  if size > 1 { reads_word(order, step, size - 1) }
  prove order[step + size - 1] == order[step] + size - 1
}

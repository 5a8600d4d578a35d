// Finds where a reading order goes back up the text.
import ./order_terms {
  is_joined, is_late, is_target, leaves_none_behind, nests, previous, reached_by, source_of,
  step_of, word_of,
}
import ./sentence { Sentence, has_steps }

part proofs/returns

// A move back from one word to another, each named by its first character. A word is a single
// character, unless it's returned to and those below it are then read straight on, as with 三省.
pub data Return {
  from: Size,
  to: Size,
  word_size: Size = 1,  // How many characters are read at `to`.
  is_reversal: Bool,    // Whether the character that was read last is just below `to`.
} where to < from

// The order goes back from one character to another, over a third that's still to be read. The
// return to that one would cross this return, and marks can only nest.
pub data Crossing { from: Size, to: Size, over: Size }

// Whether the order really does what a Crossing says.
pub spec fn is_crossing(order: [Size], crossing: Crossing) -> Bool {
  crossing.to < crossing.over < crossing.from
    and previous(order, crossing.to) == crossing.from
    and step_of(order, crossing.over) > step_of(order, crossing.to)
}

// Whether the order makes this return.
pub spec fn is_made(order: [Size], back: Return) -> Bool {
  is_target(order, back.to)
    and back.from == source_of(order, back.to)
    and back.is_reversal == (previous(order, back.to) == back.to + 1)
    and back.word_size >= 1
    and (every at in back.to + 1..back.to + back.word_size { is_joined(order, at) })
    and not is_joined(order, back.to + back.word_size)
}

// Whether these are all the returns that the order makes before a step, in the order that it does.
pub spec fn are_made_by(order: [Size], step: Int, found: [Return]) -> Bool {
  (every back in found { is_made(order, back) and step_of(order, back.to) < step })
    and (every j in 0..found.size {
      every i in 0..j { step_of(order, found[i].to) < step_of(order, found[j].to) }
    })
    and every at in order {
      if is_target(order, at) and step_of(order, at) < step {
        any back in found { back.to == at }
      }
    }
}

// Whether each return is wholly below an earlier one, wholly above it or right around it, or else
// starts where the one just before it ended.
pub spec fn are_nested(found: [Return]) -> Bool {
  every j in 0..found.size {
    every i in 0..j {
      found[i].from < found[j].to
        or found[j].from < found[i].to
        or (found[j].to < found[i].to and found[i].from < found[j].from)
        or (found[j].from == found[i].to and j == i + 1)
    }
  }
}

// Lists the returns in the order that they're made.
pub fn find(sentence: Sentence) -> List<Return> {
  claim never panics
  claim succeeds == nests(sentence.marked_order)
  claim if fails crossing { is_crossing(sentence.marked_order, crossing) }
  claim if succeeds {
    are_made_by(sentence.marked_order, sentence.marked_order.size, result)
  }

  claim if succeeds {
    are_nested(result) and every back in result { back.from < sentence.characters.size }
  }

  proof has_steps(sentence)
  order = sentence.marked_order
  silent = Set.of(sentence.silent)
  var found = List<Return>(), skipped = List<Size>()
  var step = 0, reached = 0, word = 0
  while step < order.size {
    invariant 0 <= step <= order.size
      and reached == reached_by(order, step)
      and reached <= sentence.characters.size
    invariant holds_unread(order, step, reached, skipped)
    invariant step == 0 or word == word_of(order, order[step - 1])
    invariant step == order.size or not is_joined(order, order[step])
    invariant step == 0 or every at in order[step - 1] + 1..reached { step_of(order, at) < step }
    invariant every done in 0..step { leaves_none_behind(order, done) }
    invariant are_made_by(order, step, found)

    at = order[step]
    if at >= reached {
      for passed in reached..at {
        invariant holds_unread(order, step, passed, skipped)

        if not silent.has(passed) { skipped.push(passed) }
      }

      reached = at + 1
      step += 1
    } else {
      word_size = count_consecutive(order[step..])
      from = order[step - 1]
      proof order_terms.reads_word(order, step, word_size)
      prove skipped.has(at + word_size - 1)
      nearest = skipped.last() else panic("an unread character above the reader was skipped")
      if nearest != at + word_size - 1 {
        proof order_terms.crossing_does_not_nest(order, step + word_size - 1, nearest)
        fail Crossing { from, to: at, over: nearest }
      }

      proof ends_with_word(order, step, reached, skipped, word_size)
      skipped.truncate(skipped.size - word_size)
      found.push(Return { from: word, to: at, word_size, is_reversal: from == at + 1 })
      step += word_size
    }

    word = at
  }

  // No step left an unread character behind, so no two returns cross.
  proof order_terms.nests_by_steps(order)
  proof made_returns_nest(order, found)
  found
}

fn count_consecutive(positions: [Size]) -> Size {
  proved require positions.size > 0
  claim 1 <= result <= positions.size
  claim every i in 0..result { positions[i] == positions[0] + i }
  claim result == positions.size or positions[result] != positions[0] + result

  var count = 1
  while count < positions.size and positions[count] == positions[0] + count { count += 1 }
  count
}

// Long returns that follow straight on from each other, and so share a series, as in 一 二 三.
// It lists the words that carry its marks, from the bottom up.
pub type Run = List<Size> where it.size >= 2

// The index of the return that a run starts with.
pub spec fn first_of(found: [Return], run: Run) -> Int {
  found.find_where(back => back.from == run[0]) else -1
}

// Whether a run is made of long returns that follow straight on from each other.
pub spec fn is_chain(found: [Return], run: Run) -> Bool {
  first = first_of(found, run)
  first >= 0 and first + run.size - 1 <= found.size and every i in first..first + run.size - 1 {
    not found[i].is_reversal
      and found[i].from == run[i - first]
      and found[i].to == run[i - first + 1]
  }
}

// Whether the runs hold each of the first `count` returns that's long, once and in order, and none
// starts where another ends.
pub spec fn are_runs_of(found: [Return], count: Int, chains: [Run]) -> Bool {
  count <= found.size
    and (every run in chains {
      is_chain(found, run) and first_of(found, run) + run.size - 1 <= count
    })
    and (every j in 0..chains.size {
      every i in 0..j {
        first_of(found, chains[i]) + chains[i].size - 1 <= first_of(found, chains[j])
          and chains[i][chains[i].size - 1] != chains[j][0]
      }
    })
    and every i in 0..count {
      found[i].is_reversal or any run in chains { 0 <= i - first_of(found, run) < run.size - 1 }
    }
}

// Whether the runs go up the text, and no character is in two of them.
pub spec fn are_apart(chains: [Run]) -> Bool {
  (every run in chains {
    every j in 0..run.size {
      every i in 0..j { run[j] < run[i] }
    }
  })
    and every j in 0..chains.size {
      every i in 0..j {
        every at in chains[i] {
          every other in chains[j] { at != other }
        }
      }
    }
}

// Lists the runs in the order that they're followed.
pub fn runs(found: [Return]) -> List<Run> {
  proved require are_nested(found)
  claim never panics
  claim are_runs_of(found, found.size, result)
  claim are_apart(result)

  var chains = List<Run>()
  for done, back in found {
    invariant are_runs_of(found, done, chains)

    if back.is_reversal { continue }
    if edit chains.last() is some(run) and run.last() == back.from {
      run.push(back.to)
    } else {
      chains.push([back.from, back.to])
    }
  }

  proof runs_are_apart(found, chains)
  chains
}

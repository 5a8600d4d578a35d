// Finds where a reading order goes back up the text.
import ./sentence { Sentence }

// A move back from one word to another, each named by its first character. A word is a single
// character, unless it's returned to and those below it are then read straight on, as with 三省.
pub data Return {
  from: Size,
  to: Size,
  word_size: Size = 1,  // How many characters are read at `to`.
  is_reversal: Bool,    // Whether the character that was read last is just below `to`.
} where to < from

// The order goes back from one character to another, over a third that's still to be read. The
// return to that one would cross this return, and marks can only nest.
pub data Crossing { from: Size, to: Size, over: Size }

// Lists the returns in the order that they're made.
pub fn find(sentence: Sentence) -> List<Return> {
  order = sentence.order
  silent = Set.of(sentence.silent)
  var returns = List<Return>(), skipped = List<Size>()
  var step = 0, reached = 0, word = 0
  while step < order.size {
    at = order[step]
    if at >= reached {
      for passed in reached..at {
        if not silent.has(passed) { skipped.push(passed) }
      }

      reached = at + 1
      step += 1
    } else {
      word_size = count_consecutive(order[step..])
      from = order[step - 1]
      nearest = skipped.last() else panic("an unread character above the reader was skipped")
      if nearest != at + word_size - 1 { fail Crossing { from, to: at, over: nearest } }

      skipped.truncate(skipped.size - word_size)
      returns.push(Return { from: word, to: at, word_size, is_reversal: from == at + 1 })
      step += word_size
    }

    word = at
  }

  returns
}

fn count_consecutive(positions: [Size]) -> Size {
  var count = 1
  while count < positions.size and positions[count] == positions[0] + count { count += 1 }
  count
}

// Long returns that follow straight on from each other, and so share a series, as in 一 二 三.
// It lists the words that carry its marks, from the bottom up.
pub type Run = List<Size> where it.size >= 2

// Lists the runs in the order that they're followed.
pub fn runs(returns: [Return]) -> List<Run> {
  var found = List<Run>()
  for back in returns {
    if back.is_reversal { continue }
    if edit found.last() is some(run) and run.last() == back.from {
      run.push(back.to)
    } else {
      found.push([back.from, back.to])
    }
  }

  found
}

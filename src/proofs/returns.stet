// Lemmas for the claims in returns.stet.
part of returns

// Whether `skipped` has just the characters above `end` that are still to be read, from the top.
spec fn holds_unread(order: [Size], step: Int, end: Int, skipped: [Size]) -> Bool {
  (every at in skipped { at < end and step_of(order, at) >= step })
    and (every j in 0..skipped.size {
      every i in 0..j { skipped[i] < skipped[j] }
    })
    and every at in 0..end {
      if step_of(order, at) >= step { skipped.has(at) }
    }
}

// Characters that are read straight on from a late one are in its word.
proof fn reads_word(order: [Size], step: Int, size: Int) {
  require reading.has_no_repeats(order), 0 <= step, size >= 1, step + size <= order.size
  require order[step] < reached_by(order, step), not is_joined(order, order[step])
  require every i in step..step + size { order[i] == order[step] + i - step }
  claim order[step] + size < reached_by(order, step)
  claim every i in step..=step + size { reached_by(order, i) == reached_by(order, step) }
  claim every at in order[step]..order[step] + size {
    step_of(order, at) == step + at - order[step]
  }

  claim every at in order[step] + 1..order[step] + size { is_joined(order, at) }
  claim word_of(order, order[step] + size - 1) == order[step]

  if size > 1 { reads_word(order, step, size - 1) }
  prove order[step + size - 1] == order[step] + size - 1
}

// If a whole word is unread, and its last character is the last one skipped, the rest come before
// it.
proof fn ends_with_word(order: [Size], step: Int, end: Int, skipped: [Size], size: Int) {
  require holds_unread(order, step, end, skipped), size >= 1, skipped.size > 0
  require skipped[skipped.size - 1] - size + 1 >= 0
  require every at in skipped[skipped.size - 1] - size + 1..=skipped[skipped.size - 1] {
    step_of(order, at) >= step
  }

  claim size <= skipped.size
    and skipped[skipped.size - size] == skipped[skipped.size - 1] - size + 1

  if size > 1 {
    ends_with_word(order, step, end, skipped, size - 1)
    prove skipped.has(skipped[skipped.size - 1] - size + 1)
  }
}

// Why `follow` gives any order that the marks suit. `done` is what it has read so far.
part of marks

// The positions of the word that starts here.
spec fn word_at(marks: [Mark], start: Int) -> [Int] {
  decreases max(marks.size - start, 0)
  claim every i, at in result { at == start + i and 0 <= at < marks.size }
  claim every at in start..start + result.size - 1 { marks[at].is_linked }
  claim if 0 <= start < marks.size {
    result.size >= 1
      and (start + result.size == marks.size or not marks[start + result.size - 1].is_linked)
  }

  mark = marks.get(start) else return []
  if mark.is_linked { [start] + word_at(marks, start + 1) } else { [start] }
}

// Whether the reader has kept to the order above `end`, and has skipped just the words there that
// are still to be returned to.
spec fn is_on_track(order: [Size], done: [Int], skipped: [Int], end: Int) -> Bool {
  done.is_prefix_of(order)
    and reached_by(order, done.size) <= end
    and (every at in skipped {
      at < end and is_target(order, at) and step_of(order, at) >= done.size
    })
    and (every j in 0..skipped.size {
      every i in 0..j { skipped[i] < skipped[j] }
    })
    and every at in 0..end {
      if starts_word(order, at) and step_of(order, at) >= done.size { skipped.has(at) }
    }
}

// The reader has come down to `at`, and no return is due.
spec fn is_going_down(order: [Size], done: [Int], skipped: [Int], at: Int) -> Bool {
  is_on_track(order, done, skipped, at)
    and (done.size == order.size or not is_late(order, order[done.size]))
}

// The reader has been down to `at`, and has just read the whole of `word`.
spec fn has_read(order: [Size], done: [Int], skipped: [Int], at: Int, word: Int) -> Bool {
  is_on_track(order, done, skipped, at + 1)
    and done.size > 0
    and reached_by(order, done.size) == at + 1
    and word == word_of(order, order[done.size - 1])
    and (every waiting in skipped { waiting < word })
    and (done.size == order.size or not is_joined(order, order[done.size]))
}

// Whatever the marks say to do at this character, the reader stays on track.
spec fn can_go_down(marks: [Mark], order: [Size], done: [Int], skipped: [Int], at: Int) -> Bool {
  require 0 <= at < marks.size

  if marks[at].is_silent or (at > 0 and marks[at - 1].is_linked) {
    is_going_down(order, done, skipped, at + 1)
  } else if marks[at].says_skip() {
    is_going_down(order, done, skipped + [at], at + 1)
  } else {
    has_read(order, done + word_at(marks, at), skipped, at, at)
  }
}

proof fn goes_down(marks: [Mark], order: [Size], done: [Int], skipped: [Int], at: Int) {
  require suit(marks, order), 0 <= at < marks.size, is_going_down(order, done, skipped, at)
  claim can_go_down(marks, order, done, skipped, at)

  if starts_word(order, at) {
    prove step_of(order, at) >= done.size

    // A word that isn't late is the next to be read, and is a single character.
    if not is_late(order, at) {
      prove order[done.size] >= at
      prove order[done.size] == at
      prove not marks[at].is_linked
      prove word_at(marks, at) == [at]
      prove has_read(order, done + [at], skipped, at, at)
    }
  }
}

// If a return is due, it's to the word that was skipped last.
proof fn due_is_last(order: [Size], done: [Int], skipped: [Int], at: Int, word: Int) {
  require has_no_repeats(order), nests(order), has_read(order, done, skipped, at, word)
  require done.size < order.size, is_late(order, order[done.size])
  claim skipped.last() == order[done.size] and source_of(order, order[done.size]) == word

  due = order[done.size]
  last = skipped[skipped.size - 1]
  if due < last { order_terms.nearest_comes_first(order, due, last) }
}

// If the marks don't lead back, no return was due.
proof fn stops_going_back(
  marks: [Mark],
  order: [Size],
  done: [Int],
  skipped: [Int],
  at: Int,
  word: Int,
) {
  require suit(marks, order), 0 <= word <= at < marks.size, has_read(order, done, skipped, at, word)
  require not (skipped.last() is some(next) and leads_back(marks, word, next))
  claim is_going_down(order, done, skipped, at + 1)

  if done.size < order.size and is_late(order, order[done.size]) {
    due_is_last(order, done, skipped, at, word)
  }
}

// If the marks lead back, it's to the word that the order has next.
proof fn goes_back(marks: [Mark], order: [Size], done: [Int], skipped: [Int], at: Int, word: Int) {
  require suit(marks, order), 0 <= word <= at < marks.size, has_read(order, done, skipped, at, word)
  require skipped.size > 0, leads_back(marks, word, skipped[skipped.size - 1])
  claim has_read(
    order,
    done + word_at(marks, skipped[skipped.size - 1]),
    skipped[..skipped.size - 1],
    at,
    skipped[skipped.size - 1],
  )

  next = skipped[skipped.size - 1]
  if is_late(order, order[done.size]) {
    due_is_last(order, done, skipped, at, word)
  } else {
    // The return to `next` would then come from further down, so `word` couldn't lead to it.
    order_terms.source_is_below(order, next)
    order_terms.source_is_latest(order, next, order[done.size])
    prove source_of(order, next) > at
    prove is_first_to_lead_back(marks, source_of(order, next), next)
  }

  size = word_at(marks, next).size
  word_is_in_order(marks, order, next, size)
  order_terms.reads_word(order, done.size, size)
  prove not is_joined(order, next + size)
}

proof fn word_is_in_order(marks: [Mark], order: [Size], start: Int, size: Int) {
  require suit(marks, order), step_of(order, start) >= 0, 1 <= size <= word_at(marks, start).size
  claim step_of(order, start) + size <= order.size
  claim every i in step_of(order, start)..step_of(order, start) + size {
    order[i] == start + i - step_of(order, start)
  }

  if size > 1 {
    word_is_in_order(marks, order, start, size - 1)
    prove marks[start + size - 2].is_linked and is_joined(order, start + size - 1)
  }
}

// The rest is why no marks at all give returns that cross.

spec fn is_start(marks: [Mark], at: Int) -> Bool {
  0 <= at < marks.size and (at == 0 or not marks[at - 1].is_linked)
}

// Whether nothing in the word at `start` has been read, and the reader hasn't gone back over it.
spec fn is_untouched(marks: [Mark], done: [Int], start: Int) -> Bool {
  (every at in done { at < start or at >= start + word_at(marks, start).size })
    and every b in 0..done.size {
      every a in 0..b {
        if done[a] >= start { done[b] >= start }
      }
    }
}

spec fn keeps_words_apart(marks: [Mark], done: [Int], skipped: [Int], end: Int) -> Bool {
  crosses_only_by_links(marks, done)
    and (every at in skipped {
      at < end and is_start(marks, at) and is_untouched(marks, done, at)
    })
    and (every j in 0..skipped.size {
      every i in 0..j { skipped[i] < skipped[j] }
    })
    and every start in end..marks.size {
      if is_start(marks, start) {
        every at in done { at < start }
      }
    }
}

proof fn can_read_last(marks: [Mark], done: [Int], skipped: [Int], end: Int) {
  require keeps_words_apart(marks, done, skipped, end), skipped.size > 0
  claim keeps_words_apart(
    marks,
    done + word_at(marks, skipped[skipped.size - 1]),
    skipped[..skipped.size - 1],
    end,
  )
}

// Return marks, and what they mean to a reader who knows nothing of the intended order.
import ./order_terms {
  has_no_repeats, is_joined, is_late, is_target, nests, reached_by, source_of, starts_word, step_of,
  word_of,
}

part proofs/marks

// A symbol for a long return: its series, and its place there. A run of them starts from place 0,
// and each later one is on the character that the reader returns to next.
pub data Numeral { level: Size, place: Size }

// All that's printed with one character. With both a numeral and a reversal, as in 一レ, the
// reversal says when the character is read, and the numeral says where to go from it.
pub data Mark {
  numeral: Numeral? = none,
  is_reversed: Bool = false,  // It's read just after the character below it.
  is_linked: Bool = false,    // It's one word with the character below it.
  is_silent: Bool = false,
}

pub fn Mark.says_skip(self) -> Bool {
  @is_reversed or (@numeral is some(numeral) and numeral.place > 0)
}

// Whether the marks send a reader who has just read the word at `from` back to the one at `to`.
pub fn leads_back(marks: [Mark], from: Size, to: Size) -> Bool {
  require from < marks.size and to < marks.size

  if marks[to].is_reversed { return to + 1 == from }
  some(here) = marks[from].numeral else return false
  some(there) = marks[to].numeral else return false
  there.level == here.level and there.place > here.place
}

// Whether the marks suit an order, character by character. Each one that's returned to is skipped,
// and its mark answers to the word that's read before it, and to nothing nearer.
pub spec fn suit(marks: [Mark], order: [Size]) -> Bool {
  marks.size <= 1 << 48  // As in any real list, so that `leads_back` can be given it.
    and has_no_repeats(order)
    and nests(order)
    and (every at in order { at < marks.size })
    and (every at, mark in marks {
      mark.is_silent == (step_of(order, at) < 0) and mark.is_linked == is_joined(order, at + 1)
    })
    and (every at, mark in marks {
      if starts_word(order, at) { mark.says_skip() == is_late(order, at) }
    })
    and every at in 0..marks.size {
      if is_target(order, at) { is_first_to_lead_back(marks, source_of(order, at), at) }
    }
}

pub spec fn is_first_to_lead_back(marks: [Mark], from: Int, to: Int) -> Bool {
  0 <= to < from < marks.size
    and leads_back(marks, from, to)
    and every nearer in to + 1..from { not leads_back(marks, nearer, to) }
}

// Whether a reader who has gone back over something that's still unread only does so for a linked
// word, and carries straight on with it.
pub spec fn crosses_only_by_links(marks: [Mark], order: [Int]) -> Bool {
  every c in 0..order.size {
    every b in 0..c {
      every a in 0..b {
        if order[b] < order[c] < order[a] {
          order[b + 1] == order[b] + 1 and marks.get(order[b])?.is_linked == true
        }
      }
    }
  }
}

// Returns the positions in the order that the marks have them read. Returns nest, so only the word
// that was skipped last can be returned to, and one that nothing leads back to is never read.
pub fn follow(marks: [Mark]) -> List<Size> {
  claim never panics
  claim terminates

  // This is how `marking.derive` knows that its marks read rightly.
  claim every intended: List<Size> {
    if suit(marks, intended) { result == intended }
  }

  // Whatever the marks are, they never give returns that cross.
  claim crosses_only_by_links(marks, result)

  var order = List<Size>(), skipped = List<Size>()
  for at, mark in marks {
    invariant keeps_words_apart(marks, order, skipped, at)
    invariant every intended: List<Size> {
      if suit(marks, intended) { is_going_down(intended, order, skipped, at) }
    }

    prove every intended: List<Size> {
      if suit(marks, intended) { can_go_down(marks, intended, order, skipped, at) }
    } by {
      goes_down(marks, intended, order, skipped, at)
    }

    if mark.is_silent or (at > 0 and marks[at - 1].is_linked) { continue }

    if mark.says_skip() {
      skipped.push(at)
      continue
    }

    var word = at
    proof can_read_last(marks, order, skipped + [at], at + 1)
    read_word(marks, word, edit order)
    while skipped.last() is some(next) and leads_back(marks, word, next) {
      invariant 0 <= word <= at and every waiting in skipped { waiting < at }
      invariant every intended: List<Size> {
        if suit(marks, intended) { has_read(intended, order, skipped, at, word) }
      }

      prove every intended: List<Size> {
        if suit(marks, intended) {
          has_read(intended, order + word_at(marks, next), skipped[..skipped.size - 1], at, next)
        }
      } by {
        goes_back(marks, intended, order, skipped, at, word)
      }

      // The last word skipped is below the others, so reading it crosses none of them.
      proof can_read_last(marks, order, skipped, at + 1)
      word = next
      _ = skipped.pop()
      read_word(marks, word, edit order)
    }

    prove every intended: List<Size> {
      if suit(marks, intended) { is_going_down(intended, order, skipped, at + 1) }
    } by {
      stops_going_back(marks, intended, order, skipped, at, word)
    }
  }

  order
}

fn read_word(marks: [Mark], start: Size, edit order: List<Size>) {
  claim order == old order + word_at(marks, start)

  for at in start..marks.size {
    order.push(at)
    if not marks[at].is_linked { break }
  }
}

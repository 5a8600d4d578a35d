// Return marks, and what they mean to a reader who knows nothing of the intended order.

// A symbol for a long return: its series, and its place there. A run of them starts from place 0,
// and each later one is on the character that the reader returns to next.
pub data Numeral { level: Size, place: Size }

// All that's printed with one character. With both a numeral and a reversal, as in 一レ, the
// reversal says when the character is read, and the numeral says where to go from it.
pub data Mark {
  numeral: Numeral? = none,
  is_reversed: Bool = false,  // It's read just after the character below it.
  is_linked: Bool = false,    // It's one word with the character below it.
  is_silent: Bool = false,
}

fn Mark.says_skip(self) -> Bool {
  @is_reversed or (@numeral is some(numeral) and numeral.place > 0)
}

// Whether the marks send a reader who has just read the word at `from` back to the one at `to`.
fn leads_back(marks: [Mark], from: Size, to: Size) -> Bool {
  if marks[to].is_reversed { return to + 1 == from }
  some(here) = marks[from].numeral else return false
  some(there) = marks[to].numeral else return false
  there.level == here.level and there.place > here.place
}

// Returns the positions in the order that the marks have them read. Returns nest, so only the word
// that was skipped last can be returned to, and one that nothing leads back to is never read.
pub fn follow(marks: [Mark]) -> List<Size> {
  var order = List<Size>(), skipped = List<Size>()
  for at, mark in marks {
    if mark.is_silent or (at > 0 and marks[at - 1].is_linked) { continue }
    if mark.says_skip() {
      skipped.push(at)
      continue
    }

    var word = at
    read_word(marks, word, edit order)
    while skipped.last() is some(next) and leads_back(marks, word, next) {
      word = next
      _ = skipped.pop()
      read_word(marks, word, edit order)
    }
  }

  order
}

fn read_word(marks: [Mark], start: Size, edit order: List<Size>) {
  for at in start..marks.size {
    order.push(at)
    if not marks[at].is_linked { break }
  }
}

import ./samples { Move, ample_symbols, each_sentence, nested_sentence, sample, try_sample }

// Writes each character with its marks in brackets, and a hyphen for a link.
fn notation(text: Str, order: [Int], supplied: Symbols) -> Text {
  marked = derive(sample(text, order), supplied)
  var written = ""
  for at, mark in marked.marks {
    written.add(marked.sentence.characters[at].glyph)
    texts = supplied.printed(mark).map(symbol => symbol.text)
    if not texts.is_empty() { written.add("[{texts.join("")}]") }
    if mark.is_linked { written.add("-") }
  }

  written
}

fn textbook(text: Str, order: [Int]) -> Text { notation(text, order, Symbols.textbook()) }

fn with_link(text: Str, order: [Int]) -> Text {
  notation(text, order, Symbols { ..Symbols.textbook(), link: "-" })
}

test "well-known sentences get the marks that textbooks print" {
  expect textbook("学而時習之", [1, 3, 5, 4]) == "学而時習[レ]之"
  expect textbook("一寸光陰不可軽", [1, 2, 3, 4, 7, 6, 5]) == "一寸光陰不[レ]可[レ]軽"
  expect textbook("青取之於藍而青於藍", [1, 3, 5, 2, 9, 7]) == "青取[二]之於藍[一]而青[二]於藍[一]"
  expect textbook("不入虎穴不得虎子", [3, 4, 2, 1, 7, 8, 6, 5])
    == "不[レ]入[二]虎穴[一]不[レ]得[二]虎子[一]"
  expect textbook("従心所欲", [2, 4, 3, 1]) == "従[二]心所[一レ]欲"
  expect textbook("不為児孫買美田", [3, 4, 2, 6, 7, 5, 1]) == "不[下]為[二]児孫[一]買[中]美田[上]"
  expect textbook("勿以悪小而為之", [3, 4, 2, 7, 6, 1]) == "勿[下]以[二]悪小[一]而為[上レ]之"
  expect textbook("使人知其意", [2, 4, 5, 3, 1]) == "使[三]人知[二]其意[一]"
}

test "a series that waits behind a reversal encloses what's read before that reversal" {
  order = [2, 5, 6, 4, 3, 9, 10, 14, 15, 12, 11, 8, 1]
  expect textbook("知我不羞小節而恥功名不顕于天下也", order)
    == "知[下]我不[レ]羞[二]小節[一]而恥[中]功名不[上レ]顕[二]于天下[一]也"
}

test "a character that's read twice has the marks of its second reading" {
  expect textbook("未知生", [1, 3, 2, 1]) == "未[レ]知[レ]生"
  expect textbook("不知老之将至", [3, 4, 5, 6, 5, 2, 1]) == "不[レ]知[二]老之将[一レ]至"
  expect textbook("当惜寸陰", [1, 3, 4, 2, 1]) == "当[レ]惜[二]寸陰[一]"
}

test "a return to a compound word needs a link" {
  order = [1, 2, 5, 6, 3, 4]
  expect with_link("吾日三省吾身", order) == "吾日三[二]-省吾身[一]"
  expect with_link("不三省吾身", [4, 5, 2, 3, 1]) == "不[三]三[二]-省吾身[一]"
  expect textbook("吾日三省吾身", order) fails Refusal.no_link(Return { to: 2, word_size: 2, .. })
}

test "a character that's read twice can't be in a linked word, whether or not there's a link" {
  supplied = Symbols { ..Symbols.textbook(), link: each(none, "-") }
  expect notation("未省身", [1, 3, 1, 2], supplied) fails Refusal.links_twice_read(0)
  expect notation("三未身", [2, 3, 1, 2], supplied) fails Refusal.links_twice_read(1)
  expect with_link("未三省身", [1, 4, 2, 3, 1]) == "未[三]三[二]-省身[一]"
}

test "all four series nest, and a fifth level is refused" {
  expect textbook("abcdefghi", [5, 6, 4, 7, 3, 8, 2, 9, 1])
    == "a[地]b[乙]c[下]d[二]ef[一]g[上]h[甲]i[天]"
  expect textbook("abcdefghijk", [6, 7, 5, 8, 4, 9, 3, 10, 2, 11, 1]) fails Refusal.no_series(
    [10, 0],
    4,
  )
}

test "crossing returns are refused" {
  expect with_link("abcd", [3, 1, 4, 2]) fails Refusal.crossing(_)
}

// The rest is a model, which shares no code with the program.

// Whether nested returns can give this order. They can't if it goes back from a character to an
// earlier one, and only later reads one between the two, unless that's part of the same word.
fn can_nest(order: [Size], allows_compounds: Bool) -> Bool {
  for a in 0..order.size {
    for b in a + 1..order.size {
      for c in b + 1..order.size {
        if not (order[b] < order[c] < order[a]) { continue }
        is_one_word = every i in b..c { order[i + 1] == order[i] + 1 }
        if not (allows_compounds and is_one_word) { return false }
      }
    }
  }

  true
}

// A pupil, who obeys whichever mark applies, and doesn't assume that returns nest.
type Pupil {
  marks: List<Mark>,
  order: List<Size> = [],
  finished: List<Size> = [],  // The characters that have had their last reading.
  long_returns: List<LongReturn> = [],
}

data LongReturn { from: Size, to: Size, level: Size }

fn Pupil.read_from(edit self, start: Size) {
  var end = start
  while @marks[end].is_linked { end += 1 }
  for at in start..=end {
    @order.push(at)
    @finished.push(at)
  }

  if start > 0 and @marks[start - 1].is_reversed { return @read_from(start - 1) }
  some(here) = @marks[start].numeral else return
  for at in reverse 0..start {
    if @marks[at].numeral is some(there)
        and there.level == here.level
        and there.place > here.place
        and not @finished.has(at) {
      @long_returns.push(LongReturn { from: start, to: at, level: here.level })
      return @read_from(at)
    }
  }
}

fn expect_rules_hold(sentence: Sentence, marks: [Mark]) {
  var pupil = Pupil { marks }
  for at, mark in marks {
    if sentence.characters[at].kana.second_reading != "" { pupil.order.push(at) }
    is_deferred = mark.is_reversed or (mark.numeral is some(numeral) and numeral.place > 0)
    continues_word = at > 0 and marks[at - 1].is_linked
    if not (sentence.silent.has(at) or is_deferred or continues_word) { pupil.read_from(at) }
  }

  expect pupil.order == sentence.readings
  for at in sentence.silent { expect marks[at] == Mark { is_silent: true } }
  for outer in pupil.long_returns {
    for inner in pupil.long_returns {
      if inner != outer and outer.to <= inner.to and inner.from <= outer.from {
        expect outer.level > inner.level
      }
    }
  }
}

test "every order of up to 7 characters is marked rightly, or can't be" {
  set_time_limit(120s)
  allows_compounds = each(false, true)
  var supplied = ample_symbols(7)
  if not allows_compounds { supplied.link = none }
  each_sentence(each(0..=7), sentence => {
    if can_nest(sentence.marked_order, allows_compounds) {
      expect_rules_hold(sentence, derive(sentence, supplied).marks)
    } else {
      expect derive(sentence, supplied) fails Refusal.crossing(_) | Refusal.no_link(_)
    }
  })
}

test "long nested orders are marked rightly" (moves: List<Move>) {
  sentence = nested_sentence(moves)
  expect_rules_hold(sentence, derive(sentence, ample_symbols(moves.size)).marks)
}

test "the textbook's symbols are enough for any nested order of 7 characters" {
  set_time_limit(120s)
  supplied = Symbols { ..Symbols.textbook(), link: "-" }
  each_sentence(7, sentence => {
    if can_nest(sentence.marked_order, true) {
      expect_rules_hold(sentence, derive(sentence, supplied).marks)
    }
  })
}

// Whether each character that's named twice is first read after only those above it, and straight
// before one below it.
fn has_first_readings_going_down(numbers: [Int]) -> Bool {
  every step, number in numbers {
    if numbers[step + 1..].has(number) {
      numbers[step + 1] > number and numbers[..step].all(earlier => earlier < number)
    }
  }
}

// Whether the order goes back to a character that's read twice and one beside it, as one word.
fn links_twice_read(numbers: [Int]) -> Bool {
  any step in 1..numbers.size {
    (head, tail) = (numbers[step - 1], numbers[step])
    tail == head + 1
      and numbers[..step].any(earlier => earlier > tail)
      and numbers.count(number => number == head or number == tail) > 2
  }
}

test "every order of up to 6 characters, each read up to twice, is marked rightly or can't be" {
  set_time_limit(120s)
  size = each(1..=6)
  supplied = ample_symbols(size)
  var orders: List<List<Int>> = [[]]
  while orders.pop() is some(numbers) {
    if not has_first_readings_going_down(numbers) {
      expect try_sample("字".repeat(size), numbers) fails sentence.Mistake.first_reading_misplaced(
        _
      )
      continue
    }

    given = sample("字".repeat(size), numbers)
    var last_readings = List<Size>()
    for step, number in numbers {
      if not numbers[step + 1..].has(number) { last_readings.push(Size(number - 1)) }
    }

    if not can_nest(last_readings, true) {
      expect derive(given, supplied) fails Refusal.crossing(_)
    } else if links_twice_read(numbers) {
      expect derive(given, supplied) fails Refusal.links_twice_read(_)
    } else {
      marks = derive(given, supplied).marks
      expect_rules_hold(given, marks)
      once = sample("字".repeat(size), last_readings.map(at => at + 1))
      expect marks == derive(once, supplied).marks
    }

    for number in 1..=size {
      if numbers.count(other => other == number) < 2 { orders.push(numbers + [number]) }
    }
  }
}

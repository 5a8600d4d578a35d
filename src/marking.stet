// Derives the marks for a sentence from its reading order.
import ./levels { fits }
import ./marks {
  Mark, Numeral, crosses_only_by_links, follow, is_first_to_lead_back, leads_back, suit,
}
import ./order_terms {
  has_no_repeats, is_joined, is_late, is_target, nests, source_of, starts_word, step_of,
}
import ./returns { Return, Run, are_apart, are_made_by, are_nested, are_runs_of, first_of }
import ./sentence { Character, Sentence, has_steps, with_first_readings }
import ./symbols { Series, Symbols }

part proofs/marking

// Only `derive` makes one, so nothing can be drawn with marks that read wrongly.
pub type Marked {
  pub readonly sentence: Sentence,
  pub readonly marks: List<Mark>,  // One for each character.
  pub readonly returns: List<Return>,
}
  claim follow(@marks) == @sentence.marked_order
  claim with_first_readings(@sentence.characters, follow(@marks)) == @sentence.readings
  claim not links_twice_read(@marks, @sentence.characters)
  claim @marks.size == @sentence.characters.size
  claim every at, mark in @marks { mark.is_silent == @sentence.silent.has(at) }

  // The returns, which become the arrows, are just those that the order makes.
  claim are_made_by(@sentence.marked_order, @sentence.marked_order.size, @returns)
  claim are_nested(@returns) and every back in @returns { back.from < @marks.size }
  claim every back in @returns {
    leads_back(@marks, back.from, back.to) and @marks[back.to].is_reversed == back.is_reversal
  }

  // Each long return has one series at both ends, and only earlier ones between them.
  claim every back in @returns { back.is_reversal or has_own_series(@marks, back) }

pub fn Marked.as_exercise(self) -> Marked {
  claim result.marks == @marks and result.returns == @returns
  claim result.sentence == @sentence.as_exercise()

  Marked { ..self, sentence: @sentence.as_exercise() }
}

spec fn is_in_linked_word(marks: [Mark], at: Int) -> Bool {
  marks.get(at)?.is_linked == true or marks.get(at - 1)?.is_linked == true
}

spec fn links_twice_read(marks: [Mark], characters: [Character]) -> Bool {
  any at, character in characters { character.is_read_twice() and is_in_linked_word(marks, at) }
}

spec fn has_own_series(marks: [Mark], back: Return) -> Bool {
  marks.get(back.from)?.numeral is some(here)
    and marks.get(back.to)?.numeral is some(there)
    and here.level == there.level
    and here.place < there.place
    and every at in back.to + 1..back.from {
      if marks[at].numeral is some(inner) { inner.level < there.level }
    }
}

spec fn has_chosen_symbols(marks: [Mark], run: Run, level: Size, series: Series) -> Bool {
  run.size <= series.size and every step, at in run {
    marks.get(at)?.numeral == Numeral { level, place: symbols.choose(series, run.size)[step] }
  }
}

// Whether the editor supplied a symbol for each part of a mark.
spec fn can_print(mark: Mark, supplied: Symbols) -> Bool {
  (supplied.link is not none or not mark.is_linked) and has_symbol(mark, supplied.levels)
}

spec fn has_symbol(mark: Mark, series: [Series]) -> Bool {
  if mark.numeral is some(Numeral { level, place }) {
    level < series.size and place < series[level].size
  }
}

// Why the marks can't express an order.
pub type Refusal =
  | crossing(returns.Crossing)
  | links_twice_read(Size)
  | no_link(Return)
  | no_series(run: Run, lowest_level: Size)

pub fn derive(sentence: Sentence, supplied: Symbols) -> Marked {
  claim never panics
  claim terminates
  claim if succeeds { result.sentence == sentence }
  claim if succeeds {
    every mark in result.marks { can_print(mark, supplied) }
  }

  // Each run has the series that `levels.assign` chooses, which is the first that will do, and the
  // symbols of it that `symbols.choose` does.
  claim if succeeds {
    runs = returns.runs(result.returns)
    levels.assign(runs, supplied.levels) returns assigned and every i, run in runs {
      has_chosen_symbols(result.marks, run, assigned[i], supplied.levels[assigned[i]])
    }
  }

  // An order is only refused as crossing if no marks at all would give it.
  claim every other: List<Mark> {
    if follow(other) == sentence.marked_order { never fails :crossing(_) }
  }

  // It's only refused for want of a link if there's none, and no marks would give it without one.
  claim every other: List<Mark> {
    if follow(other) == sentence.marked_order
        and (supplied.link is not none or every mark in other { not mark.is_linked }) {
      never fails :no_link(_)
    }
  }

  // It's only refused for linking a character that's read twice if any marks that gave it would.
  claim if fails :links_twice_read(at) {
    sentence.characters.get(at)?.is_read_twice() == true and every other: List<Mark> {
      if follow(other) == sentence.marked_order { is_in_linked_word(other, at) }
    }
  }

  // It's only refused for want of a series if there's no way to choose them for its runs.
  claim if returns.find(sentence) returns found {
    every chosen: List<Size> {
      if fits(returns.runs(found), supplied.levels, chosen) { never fails :no_series(_, _) }
    }
  }

  // There are no other grounds: an order that the marks can express is accepted.
  claim every other: List<Mark> {
    every chosen: List<Size> {
      if follow(other) == sentence.marked_order
          and not links_twice_read(other, sentence.characters)
          and (supplied.link is not none or every mark in other { not mark.is_linked })
          and returns.find(sentence) returns found
          and fits(returns.runs(found), supplied.levels, chosen) {
        succeeds
      }
    }
  }

  // The characters that a refusal names are really at fault.
  claim if fails :crossing(crossing) { returns.is_crossing(sentence.marked_order, crossing) }
  claim if fails :no_link(back) {
    returns.is_made(sentence.marked_order, back) and back.word_size > 1
  }

  found = returns.find(sentence) catch crossing { fail Refusal.crossing(crossing) }
  proof words_need_links(sentence.marked_order, found)
  if find_twice_read_in_word(sentence.characters, found) is some(at) {
    fail Refusal.links_twice_read(at)
  }

  if supplied.link is none and found.first_where(back => back.word_size > 1) is some(back) {
    fail Refusal.no_link(back)
  }

  var marks = mark_words(sentence, found)
  runs = returns.runs(found)
  add_numerals(edit marks, runs, supplied.levels)
  proof derived_marks_suit(sentence, marks, found, runs, supplied.levels)

  // This is proved never to happen. It's kept so that a slip shows up in the tests too.
  if follow(marks) != sentence.marked_order {
    panic("the derived marks don't give the reading order")
  }

  Marked { sentence, marks, returns: found }
}

// Returns the position of a character that's read twice, if one is in a compound word.
fn find_twice_read_in_word(characters: [Character], found: [Return]) -> Size? {
  proved require every back in found { back.to + back.word_size <= characters.size }
  claim if result is some(at) {
    at < characters.size and characters[at].is_read_twice() and any back in found {
      back.word_size != 1 and back.to <= at < back.to + back.word_size
    }
  }

  claim if result is none {
    every back in found {
      back.word_size == 1
        or every at in back.to..back.to + back.word_size { not characters[at].is_read_twice() }
    }
  }

  for back in found {
    if back.word_size == 1 { continue }
    for at in back.to..back.to + back.word_size {
      if characters[at].is_read_twice() { return at }
    }
  }

  none
}

// Makes all the marks but the numerals.
fn mark_words(sentence: Sentence, found: [Return]) -> List<Mark> {
  proved require are_made_by(sentence.marked_order, sentence.marked_order.size, found)
  proved require every back in found { back.from < sentence.characters.size }
  claim result.size == sentence.characters.size and has_words(result, found, found.size)
  claim every at, mark in result {
    mark.is_silent == sentence.silent.has(at) and mark.numeral is none
  }

  var marks = List.filled(sentence.characters.size, Mark {})
  for at in sentence.silent { marks[at].is_silent = true }
  for back in found {
    marks[back.to].is_reversed = back.is_reversal
    for at in back.to..back.to + back.word_size - 1 { marks[at].is_linked = true }
  }

  marks
}

fn add_numerals(edit marks: List<Mark>, runs: [Run], series: [Series]) {
  proved require are_apart(runs) and every run in runs {
    every at in run { at < marks.size }
  }

  proved require every mark in marks { mark.numeral is none }
  claim marks.size == (old marks).size
  claim every at, mark in marks { Mark { ..mark, numeral: none } == (old marks)[at] }
  claim if succeeds {
    levels.assign(runs, series) returns assigned and are_numbered(marks, runs, runs.size, assigned)
  }

  claim if succeeds {
    levels.assign(runs, series) returns assigned and every i, run in runs {
      has_chosen_symbols(marks, run, assigned[i], series[assigned[i]])
    }
  }

  claim every mark in marks { has_symbol(mark, series) }
  claim every chosen: List<Size> {
    if fits(runs, series, chosen) { succeeds }
  }

  claim succeeds or fails Refusal.no_series(_, _)

  assigned = levels.assign(runs, series) catch e { fail Refusal.no_series(runs[e.run], e.lowest) }
  for index, run in runs {
    invariant are_numbered(marks, runs, index, assigned)

    spec before = marks
    level = assigned[index]
    number_run(edit marks, run, level, series[level])
    prove every i in 0..index {
      every at in runs[i] { marks[at] == before[at] }
    }
  }
}

fn number_run(edit marks: List<Mark>, run: Run, level: Size, series: Series) {
  proved require run.size <= series.size and every at in run { at < marks.size }
  proved require every j in 0..run.size {
    every i in 0..j { run[j] < run[i] }
  }

  claim marks.size == (old marks).size and is_numbered(marks, run, level)
  claim every at, mark in marks {
    mark == (old marks)[at]
      or (run.has(at) and mark == Mark { ..(old marks)[at], numeral: mark.numeral })
  }

  claim every at in run { place_at(marks, at) < series.size }
  claim has_chosen_symbols(marks, run, level, series)

  places = symbols.choose(series, run.size)
  for step, place in places {
    invariant every i in 0..step { marks[run[i]].numeral == Numeral { level, place: places[i] } }

    marks[run[step]].numeral = Numeral { level, place }
  }
}

// Tells the editor what's in the way, and what would help.
pub fn Refusal.explain(self, characters: [Character]) -> Text {
  match self {
    :crossing(crossing) => {
      from = sentence.name(characters, crossing.from)
      to = sentence.name(characters, crossing.to)
      over = sentence.name(characters, crossing.over)
      "it returns from {from} to {to} while {over} is still unread, so two returns would cross"
    }
    :links_twice_read(at) =>
      "{sentence.name(characters, at)} is read twice, so it can't be part of a linked word"
    :no_link(back) => {
      word = characters[back.to..back.to + back.word_size].map(each => each.glyph).join("")
      "it returns to {sentence.name(characters, back.to)} and reads {word} as one word, which needs a link: symbol"
    }
    :no_series(run, lowest_level) => {
      from = sentence.name(characters, run[0])
      to = sentence.name(characters, run[run.size - 1])
      "the way back from {from} to {to} needs a series of {run.size} symbols at level {lowest_level + 1} or later"
    }
  }
}

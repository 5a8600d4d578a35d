// Lemmas for the claims in marking.stet.
part of marking

// The place of a character's numeral in its series, or -1 if it has none.
spec fn place_at(marks: [Mark], at: Int) -> Int { marks.get(at)?.numeral?.place else -1 }

// Whether a run's characters have numerals of this level, which count up from the first.
spec fn is_numbered(marks: [Mark], run: Run, level: Int) -> Bool {
  (every at in run {
    at < marks.size and marks[at].numeral is some(numeral) and numeral.level == level
  })
    and place_at(marks, run[0]) == 0
    and every step in 1..run.size { place_at(marks, run[step - 1]) < place_at(marks, run[step]) }
}

// Whether the first `count` runs have their numerals, and nothing else has one.
spec fn are_numbered(marks: [Mark], runs: [Run], count: Int, assigned: [Size]) -> Bool {
  count <= runs.size == assigned.size
    and (every i in 0..count { is_numbered(marks, runs[i], assigned[i]) })
    and every at, mark in marks {
      mark.numeral is none or any i in 0..count { runs[i].has(at) }
    }
}

// The levels that were chosen for the runs hold of each return's marks.
proof fn series_nest(
  marks: [Mark],
  found: [Return],
  runs: [Run],
  series: [Series],
  assigned: [Size],
) {
  require are_nested(found), are_runs_of(found, found.size, runs), are_apart(runs)
  require fits(runs, series, assigned), are_numbered(marks, runs, runs.size, assigned)
  claim every back in found { back.is_reversal or has_own_series(marks, back) }

  prove every index, back in found {
    every outer, run in runs {
      if 0 <= index - first_of(found, run) < run.size - 1 { has_own_series(marks, back) }
    }
  } by {
    return_has_own_series(marks, found, runs, series, assigned, index, outer)
  }
}

proof fn return_has_own_series(
  marks: [Mark],
  found: [Return],
  runs: [Run],
  series: [Series],
  assigned: [Size],
  index: Int,
  outer: Int,
) {
  require are_nested(found), are_runs_of(found, found.size, runs), are_apart(runs)
  require fits(runs, series, assigned), are_numbered(marks, runs, runs.size, assigned)
  require 0 <= index < found.size,
    0 <= outer < runs.size,
    0 <= index - first_of(found, runs[outer]) < runs[outer].size - 1
  claim has_own_series(marks, found[index])

  back = found[index]
  step = index - first_of(found, runs[outer]) + 1
  prove back.from == runs[outer][step - 1] and back.to == runs[outer][step]
  prove levels.top(runs[outer]) <= back.to
  prove every inner, run in runs {
    every i, at in run {
      if back.to < at < back.from { assigned[inner] < assigned[outer] }
    }
  } by {
    returns.run_stays_inside(found, index, run, i)
  }
}

// Whether the marks have the reversals and links of the first `count` returns, and no others.
spec fn has_words(marks: [Mark], found: [Return], count: Int) -> Bool {
  count <= found.size
    and (every at, mark in marks {
      mark.is_reversed == any i in 0..count { found[i].is_reversal and found[i].to == at }
    })
    and every at, mark in marks {
      mark.is_linked
        == any i in 0..count { found[i].to <= at < found[i].to + found[i].word_size - 1 }
    }
}

// What `derive` has made by its end keeps the rules of `Marked`.
proof fn derived_marks_suit(
  sentence: Sentence,
  marks: [Mark],
  found: [Return],
  runs: [Run],
  series: [Series],
) {
  spec order = sentence.marked_order

  require nests(order), are_made_by(order, order.size, found), are_nested(found)
  require are_runs_of(found, found.size, runs), are_apart(runs)
  require marks.size == sentence.characters.size, has_words(marks, found, found.size)
  require every at, mark in marks { mark.is_silent == sentence.silent.has(at) }
  require levels.assign(runs, series) returns assigned
    and are_numbered(marks, runs, runs.size, assigned)

  claim suit(marks, order)
  claim every back in found { back.is_reversal or has_own_series(marks, back) }
  claim every back in found {
    is_first_to_lead_back(marks, back.from, back.to)
      and marks[back.to].is_reversed == back.is_reversal
  }

  if levels.assign(runs, series) returns assigned {
    has_steps(sentence)
    series_nest(marks, found, runs, series, assigned)
    marks_suit(marks, order, found)
  }
}

// Marks that show just an order's returns suit it, so `follow` gives that order.
proof fn marks_suit(marks: [Mark], order: [Size], found: [Return]) {
  require has_no_repeats(order), nests(order), are_made_by(order, order.size, found)
  require marks.size <= 1 << 48, every at in order { at < marks.size }
  require every at, mark in marks { mark.is_silent == (step_of(order, at) < 0) }
  require has_words(marks, found, found.size)
  require every back in found { back.is_reversal or has_own_series(marks, back) }
  require every at in 0..marks.size {
    if place_at(marks, at) > 0 {
      any back in found { back.to == at }
    }
  }

  claim suit(marks, order)
  claim every back in found {
    is_first_to_lead_back(marks, back.from, back.to)
      and marks[back.to].is_reversed == back.is_reversal
  }

  prove every back in found {
    is_first_to_lead_back(marks, back.from, back.to)
      and marks[back.to].is_reversed == back.is_reversal
  }

  prove every at, mark in marks { mark.is_linked == is_joined(order, at + 1) } by {
    if is_joined(order, at + 1) { is_in_a_word(order, found, at + 1) }
  }

  prove every at, mark in marks {
    if starts_word(order, at) { mark.says_skip() == is_late(order, at) }
  } by {
    prove place_at(marks, at) > 0 or mark.is_reversed or not mark.says_skip()
  }
}

// A joined character is in the word of some return.
proof fn is_in_a_word(order: [Size], found: [Return], at: Int) {
  require are_made_by(order, order.size, found), is_joined(order, at)
  decreases at
  claim any back in found { back.to < at < back.to + back.word_size }

  if is_joined(order, at - 1) { is_in_a_word(order, found, at - 1) }
}

// The reader goes back over a compound word's later characters, which only links allow. So any
// marks that give the order link every such word.
proof fn words_need_links(order: [Size], found: [Return]) {
  require are_made_by(order, order.size, found)
  claim every back in found {
    every other: List<Mark> {
      if back.word_size > 1 and crosses_only_by_links(other, order) { is_linked_word(other, back) }
    }
  } by {
    word_needs_links(other, order, back)
  }
}

spec fn is_linked_word(marks: [Mark], back: Return) -> Bool {
  (any mark in marks { mark.is_linked })
    and every at in back.to..back.to + back.word_size { is_in_linked_word(marks, at) }
}

proof fn word_needs_links(marks: [Mark], order: [Size], back: Return) {
  require crosses_only_by_links(marks, order), returns.is_made(order, back)
  require back.word_size > 1
  claim is_linked_word(marks, back)

  prove every at in back.to + 1..back.to + back.word_size { is_in_linked_word(marks, at) } by {
    joined_needs_link(marks, order, at)
  }
}

proof fn joined_needs_link(marks: [Mark], order: [Size], at: Int) {
  require crosses_only_by_links(marks, order), is_joined(order, at)
  claim marks.get(at - 1)?.is_linked == true
}

// A sentence with its reading order. Positions count its characters from 0, without punctuation.
import ./kana { Kana }
import ./reading { has_no_repeats, step_of }

// A character, with its kana and the punctuation that stays beside it when a column ends.
pub data Character {
  glyph: Text,
  before: List<Text> = [],
  after: List<Text> = [],
  kana: Kana = Kana {},
}

pub type Sentence {
  pub readonly characters: List<Character>,
  pub readonly order: List<Size>,  // The positions, in the order that they're read.
  pub readonly silent: List<Size>,
}
  claim accounts_for(@characters.size, @order, @silent)
  claim have_no_kana(@characters, @silent)

// Each of these holds the position that's at fault.
pub type Mistake = out_of_range(Size) | repeated(Size) | left_out(Size) | silent_with_kana(Size)

// Every character is either read once or declared silent once, and nothing else is named.
pub spec fn accounts_for(size: Int, order: [Size], silent: [Size]) -> Bool {
  (every at in order { at < size })
    and (every at in silent { at < size })
    and every at in 0..size { times(order, at) + times(silent, at) == 1 }
}

spec fn have_no_kana(characters: [Character], silent: [Size]) -> Bool {
  every at in silent { at < characters.size and characters[at].kana.is_empty() }
}

spec fn times(positions: [Size], at: Int) -> Int { positions.count(other => other == at) }

// The same, by the step at which each character is read.
pub proof fn has_steps(sentence: Sentence) {
  claim has_no_repeats(sentence.order)
  claim every at in 0..sentence.characters.size {
    sentence.silent.has(at) == (step_of(sentence.order, at) < 0)
  }

  prove every step, at in sentence.order { step_of(sentence.order, at) == step } by {
    first = step_of(sentence.order, at)
    if first < step { counts_both(sentence.order, first, step) }
  }
}

proof fn counts_both(positions: [Size], first: Int, second: Int) {
  require 0 <= first < second < positions.size, positions[first] == positions[second]
  claim times(positions, positions[first]) >= 2
}

pub fn Sentence.new(characters: [Character], order: [Size], silent: [Size]) -> Sentence {
  claim succeeds
    == (accounts_for(characters.size, order, silent) and have_no_kana(characters, silent))
  claim if succeeds {
    result.characters == characters and result.order == order and result.silent == silent
  }

  var mentions = List.filled(characters.size, 0)
  count_mentions(edit mentions, order)
  count_mentions(edit mentions, silent)
  if silent.first_where(at => not characters[at].kana.is_empty()) is some(at) {
    fail Mistake.silent_with_kana(at)
  }

  if mentions.find_where(count => count > 1) is some(at) { fail Mistake.repeated(at) }
  if mentions.find_where(count => count < 1) is some(at) { fail Mistake.left_out(at) }
  Sentence { characters, order, silent }
}

fn count_mentions(edit mentions: List<Int>, positions: [Size]) {
  claim mentions.size == (old mentions).size
  claim succeeds == every at in positions { at < mentions.size }
  claim if succeeds {
    every at in 0..mentions.size { mentions[at] == (old mentions)[at] + times(positions, at) }
  }

  for position in positions {
    if position >= mentions.size { fail Mistake.out_of_range(position) }
    mentions[position] += 1
  }
}

pub fn Mistake.explain(self, characters: [Character]) -> Text {
  match self {
    :out_of_range(at) => "there's no character {at + 1}"
    :repeated(at) => "{name(characters, at)} is named more than once in order: and silent:"
    :left_out(at) => "{name(characters, at)} is neither read nor silent"
    :silent_with_kana(at) => "{name(characters, at)} is silent, so it can't have kana"
  }
}

// Names a character for the editor, who counts from 1.
pub fn name(characters: [Character], at: Size) -> Text { "{characters[at].glyph} ({at + 1})" }

// Writes a sentence's Japanese reading out as text (書き下し文).
import ./kana { to_hiragana }
import ./marking { Marked }
import ./punctuation
import ./sentence { Character, Sentence }

// Gives a line for each sentence.
pub fn write_all(sentences: [Marked]) -> Text {
  sentences.map(marked => write(marked.sentence) + "\n").join("")
}

fn write(sentence: Sentence) -> Text {
  marks = punctuation.list(sentence.characters)
  steps = punctuation.place(marks, sentence)
  words = spell_readings(sentence)
  var line = "", written = 0
  for index, mark in marks {
    line.add(words[written..steps[index]].join("") + mark.text)
    written = steps[index]
  }

  line + words[written..].join("")
}

fn spell_readings(sentence: Sentence) -> List<Text> {
  var words = List<Text>(), is_begun = List.filled(sentence.characters.size, false)
  for at in sentence.readings {
    words.push(spell(sentence.characters[at], is_second: is_begun[at]))
    is_begun[at] = true
  }

  words
}

fn spell(character: Character, is_second: Bool) -> Text {
  kana = character.kana
  if is_second { return to_hiragana(kana.second_reading) }
  stem = if kana.replaces_character { to_hiragana(kana.furigana) } else { character.glyph }
  stem + to_hiragana(kana.okurigana)
}

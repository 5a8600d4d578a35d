// Writes a sentence's Japanese reading out as text (書き下し文), for --reading.
import ./kana { to_hiragana }
import ./marking { Marked }
import ./punctuation
import ./sentence { Character, Sentence }

// Gives a line for each sentence.
pub fn write_all(sentences: [Marked]) -> Text {
  sentences.map(marked => write(marked.sentence) + "\n").join("")
}

data Piece { text: Text, is_punctuation: Bool }

fn write(sentence: Sentence) -> Text { arrange(sentence).map(piece => piece.text).join("") }

spec fn texts_of(pieces: [Piece], is_punctuation: Bool) -> [Text] {
  pieces.filter(piece => piece.is_punctuation == is_punctuation).map(piece => piece.text)
}

fn arrange(sentence: Sentence) -> List<Piece> {
  // No reading or punctuation sign is dropped, repeated or out of its order.
  claim texts_of(result, is_punctuation: false) == spell_readings(sentence)
  claim texts_of(result, is_punctuation: true) == punctuation.in_text(sentence.characters)

  signs = punctuation.list(sentence.characters)
  steps = punctuation.place(signs, sentence)
  words = spell_readings(sentence)
  var pieces = List<Piece>(), step = 0, sign = 0
  while step < words.size or sign < signs.size {
    invariant 0 <= step <= words.size and texts_of(pieces, false) == words[..step]
    invariant 0 <= sign <= signs.size
      and texts_of(pieces, true) == signs[..sign].map(each => each.text)

    if sign < signs.size and steps[sign] <= step {
      pieces.push(Piece { text: signs[sign].text, is_punctuation: true })
      sign += 1
    } else {
      pieces.push(Piece { text: words[step], is_punctuation: false })
      step += 1
    }
  }

  pieces
}

fn spell_readings(sentence: Sentence) -> List<Text> {
  claim result.size == sentence.readings.size
  claim every step, at in sentence.readings {
    result[step] == spell(sentence.characters[at], is_second: sentence.readings[..step].has(at))
  }

  var words = List<Text>(), is_begun = List.filled(sentence.characters.size, false)
  for step, at in sentence.readings {
    invariant every other, has_begun in is_begun {
      has_begun == sentence.readings[..step].has(other)
    }

    invariant words.size == step and every done in 0..step {
      words[done] == spell(
        sentence.characters[sentence.readings[done]],
        sentence.readings[..done].has(sentence.readings[done]),
      )
    }

    words.push(spell(sentence.characters[at], is_second: is_begun[at]))
    is_begun[at] = true
  }

  words
}

fn spell(character: Character, is_second: Bool) -> Text {
  kana = character.kana
  if is_second { return to_hiragana(kana.second_reading) }
  stem = if kana.replaces_character { to_hiragana(kana.furigana) } else { character.glyph }
  stem + to_hiragana(kana.okurigana)
}
